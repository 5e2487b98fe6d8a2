// Which misses are put down to a redeclaration.

import lagviews { Cause, IncrementalCost, Miss, Reason, View }
import ./helpers/office { Office, dash, full, report, sales, usual_views }
import ./helpers/shop { at, cause }

fn causes(misses: [Miss], view: Str) -> List<List<Cause>> {
  misses.filter(miss => miss.view == view).map(miss => miss.causes)
}

test "a shortened lag applies at once" {
  var office = Office.after(10_010), views = usual_views()
  views[report].max_lag = 1h
  office.redeclare(views)
  if each(false, true) { office.restart() }
  expect office.period("report") == 2000s
  expect office.planner.overdue(at(10_010)) == [
    Miss {
      view: "report",
      deadline: at(3600),
      late_by: 6410s,
      causes: [cause("report", :redeclared, 8010s)],
    },
  ]

  office.run_to(15_000)
  expect office.refreshes("report") == [full(10_010), full(12_000), full(14_000)]
  expect office.misses.map(miss => miss.causes) == [[cause("report", :redeclared, 8010s)]]
}

test "it's blamed for a refresh that was planned in time for the old one" {
  var office = Office.after(76_600), views = usual_views()
  views[report].max_lag = 1h
  office.redeclare(views)
  office.run_to(85_000)
  expect office.misses.map(miss => miss.causes) == [[cause("report", :redeclared, 74_550s)]]
}

test "it shares the blame for a delay that the old one had room for, though the period stays" {
  var views = usual_views()
  views[sales].max_lag = 1h
  var office = Office.after(1310, views)
  office.now = at(1600)
  office.redeclare(usual_views())
  expect causes(office.planner.overdue(at(1600)), "sales")
    == [[cause("sales", :started_late, 250s), cause("sales", :redeclared, 240s)]]

  office.run_to(1610)
  expect causes(office.planner.overdue(at(1700)), "sales") == [[cause("sales", :started_late, 50s)]]
}

test "an outage before a redeclaration is still the caller's" {
  var office = Office.after(1310), views = usual_views()
  views[dash].max_lag = 30s
  office.now = at(1600)
  office.redeclare(views)
  office.run_to(1700)
  expect causes(office.misses, "dash")
    == [[cause("dash", :started_late, 250s), cause("dash", :redeclared, 30s)]]
}

test "a changed view's full refresh is blamed by its readers too, and a later loss isn't hidden" {
  var office = Office.after(1340), views = usual_views()
  views[sales].revision = "2"
  views[sales].full_cost = 25s
  office.redeclare(views)
  office.run_to(1410)
  expect causes(office.misses, "sales") == [[cause("sales", :redeclared, 23s)]]
  expect causes(office.misses, "dash")
    == [[cause("sales", :redeclared, 23s), cause("dash", :redeclared, 8s)]]

  office.planner.report_lost_changes("orders", through: at(1410))
  office.run_to(1490)
  expect causes(office.misses, "dash")[1] == [
    cause("sales", :changes_missing("orders"), 23s),
    cause("dash", :changes_missing("sales"), 8s),
  ]
}

test "the full refresh after gaining an incremental cost is blamed on the redeclaration" {
  var view = View { name: "v", inputs: ["orders"], max_lag: 1m, full_cost: 20s }
  var office = Office.after(30, [view])
  view.incremental_cost = IncrementalCost { fixed: 2s }
  office.redeclare([view])
  office.run_to(300)
  expect causes(office.misses, "v") == [[cause("v", :redeclared, 18s)]]
}

test "so is the backlog from a turn that a new period brings early" {
  var view = View { name: "v", inputs: ["orders"], max_lag: 1m, full_cost: 25s }
  var office = Office.after(29, [view])
  view.max_lag = 62s
  office.redeclare([view])
  office.run_to(110)
  expect office.refreshes("v")[..2] == [full(30), full(60)]
  expect causes(office.misses, "v") == [[cause("v", :redeclared, 19s)]]
}

test "a new view's lag counts from the redeclaration, and a long build is a first build" {
  incremental_cost = IncrementalCost { fixed: 2s }
  big = View { name: "big", inputs: ["sales"], max_lag: 1m, full_cost: 70s, incremental_cost }
  var office = Office.after(1310)
  office.redeclare(usual_views() + [big])
  office.run_to(1382)
  expect office.misses == [
    Miss {
      view: "big",
      deadline: at(1370),
      late_by: 12s,
      causes: [cause("big", :first_build, 68s)],
    },
  ]
}

test "an input that hangs is still blamed once its reader's refreshes are canceled" {
  var office = Office.after(1351), views = usual_views()
  office.hang_refresh("sales", until: 9000)
  office.run_to(5010)
  views[dash].revision = "2"
  office.redeclare(views)
  expect causes(office.planner.overdue(at(5010)), "dash") == [[cause("sales", :ran_long, 3660s)]]
}

test "a refresh that was running in full as usual isn't put down to missing changes" {
  var views = usual_views()
  views[sales].incremental_cost = none
  views[report].incremental_cost = IncrementalCost { fixed: 1m }
  var office = Office.after(77_000, views)
  expect office.jobs.any(job => job.refresh.view == "report")
  views[sales].full_refresh_records_changes = true
  views[report].max_lag = 1h
  office.redeclare(views)
  expect causes(office.planner.overdue(at(77_000)), "report")[0].map(each => each.reason)
    == [Reason.redeclared]
}

test "a full refresh that catches up after a rebuild is blamed on the redeclaration too" {
  var views = usual_views()
  views[sales].full_cost = 3m
  views[dash].incremental_cost = IncrementalCost { fixed: 0s, per_hour: 10m }
  views.push(View { ..views[sales], name: "top", inputs: ["dash"] })
  var office = Office.after(5000, views)
  views[sales].revision = "2"
  office.redeclare(views)
  office.run_to(7000)
  expect office.refreshes("top").count(refresh => refresh.1 == :full) > 1
  expect office.misses.all(miss => miss.causes.all(each => each.reason == :redeclared))
}
