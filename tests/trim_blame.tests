// Which misses are put down to a trim.

import lagviews { Cause, IncrementalCost, Miss, Reason, View }
import ./helpers/office {
  Office, after_trimming_sales, dash, full, report, sales, usual_views, with_incremental_report,
}
import ./helpers/shop { at, cause, version }

// Its period is 450s, which is shorter than its full refresh.
fn with_hurried_report() -> List<View> {
  var views = with_incremental_report()
  views[report].max_lag = 10m
  views
}

// The report's full refresh takes 19m more than its usual one.
fn dearer_report(reason: Reason) -> Cause { cause("report", reason, 19m) }

test "a full refresh that's late after a trim blames the trimmed view's changes" {
  var office = after_trimming_sales(9110, with_hurried_report())
  expect office.period("report") == 450s and office.planner.release() == [version("sales", 9000)]
  if each(false, true) { office.restart() }
  office.run_to(10_651)
  causes = [dearer_report(:changes_missing("sales"))]
  expect office.misses == [] and office.planner.overdue(office.now)[0].causes == causes

  office.run_to(10_652)
  expect office.refreshes("report")[0] == full(9450)
  expect office.misses == [Miss { view: "report", deadline: at(9600), late_by: 1052s, causes }]

  // It's still late while it catches up.
  office.run_to(20_000)
  expect office.misses.size > 1 and office.planner.overdue(office.now) == []
  for miss in office.misses {
    expect miss.view == "report" and miss.causes.all(each => each.reason == causes[0].reason)
  }
}

test "another input isn't blamed for being let go, or for a later trim" {
  var views = with_hurried_report()
  views[report].inputs = each<List<Text>>(["stock", "sales"], ["sales", "stock"])
  views.push(View { ..views[sales], name: "stock" })
  var office = after_trimming_sales(9110, views)
  if each(false, true) { _ = office.planner.release() }
  office.run_to(9210)
  if each(false, true) { office.planner.trim("stock") }
  office.run_to(10_652)
  expect office.misses.map(miss => miss.causes) == [[dearer_report(:changes_missing("sales"))]]
}

test "the layer above blames it too, and is full only if the reader left no record of changes" {
  var views = with_hurried_report()
  records_changes = each(false, true)
  views[report].full_refresh_records_changes = records_changes
  views.push(View { ..views[dash], name: "top", inputs: ["report"], max_lag: 10m })
  var office = after_trimming_sales(9110, views)
  office.run_to(10_670)
  expect (office.refreshes("top")[0] == full(9450)) == not records_changes
  miss = office.misses.first_where(each => each.view == "top") else panic("it's late")
  expect miss.causes[0] == dearer_report(:changes_missing("sales"))
}

test "if the reader is on time, the layer above blames only the reader's missing changes" {
  var office = after_trimming_sales(20_000, [
    usual_views()[sales],
    View { ..usual_views()[dash], name: "report", max_lag: 10m },
    View {
      name: "top",
      inputs: ["report"],
      max_lag: 1h,
      full_cost: 1h,
      incremental_cost: IncrementalCost { fixed: 1m },
    },
  ])

  office.run_to(25_444)
  causes = [cause("top", :changes_missing("report"), 3540s)]
  expect office.misses == [Miss { view: "top", deadline: at(22_320), late_by: 3124s, causes }]
}

test "the trim is still blamed after a redeclaration that moves the views, or rebuilds the input" {
  var views = with_hurried_report()
  var office = after_trimming_sales(9110, views)
  if each(false, true) { views[sales].revision = "2" }
  office.redeclare([View { ..views[sales], name: "first" }] + views)
  office.run_to(10_652)
  miss = office.misses.first_where(each => each.view == "report") else panic("it's late")
  expect miss.causes[0] == dearer_report(:changes_missing("sales"))
}

test "but not once the reader has been changed to do without the trimmed view" {
  var views = with_hurried_report()
  var office = after_trimming_sales(9110, views)
  views[report].inputs = ["orders"]
  office.redeclare([views[report]])
  expect office.planner.release().count(each => each == version("sales", 9000)) == 1
  office.run_to(10_652)
  expect office.misses[0].causes == [dearer_report(:redeclared)]
}
