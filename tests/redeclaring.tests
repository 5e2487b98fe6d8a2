// What a redeclaration keeps, rebuilds and refuses, and when each view is then due.

import lagviews {
  IncrementalCost, Options, Planner, RedeclarationError, ScheduleError, Source, UnknownName, View,
}
import ./helpers/office { Office, dash, full, incremental, orders, report, sales, usual_views }
import ./helpers/shop { at, start, version }

fn with_extra(max_lag: Duration) -> List<View> {
  usual_views() + [View { name: "extra", inputs: ["sales"], max_lag, full_cost: 2s }]
}

test "a new view is built at once, and the others keep their turns" {
  var office = Office.after(1310)
  office.redeclare(with_extra(1m))
  expect ["sales", "dash", "report"].map(view => office.period(view)) == [50s, 50s, 76_550s]
  office.run_to(76_600)
  expect office.refreshes("sales")[0] == incremental(1310, from: 1300)
  expect office.refreshes("extra")[0] == full(1310)
  expect office.refreshes("dash")[0] == incremental(1350, from: 1300)
  expect office.refreshes("report") == [full(76_550)]
}

test "a new view may change every period" {
  var office = Office.after(1310)
  office.redeclare(with_extra(30s))
  expect ["extra", "sales", "dash", "report"].map(view => office.period(view))
    == [23s, 23s, 46s, 76_544s]
}

test "either way it costs no miss and no full refresh" {
  var office = Office.after(1310)
  office.redeclare(with_extra(each(1m, 30s)))
  office.run_to(1310 + 86_400)
  expect office.misses == []
  expect (office.refreshes("sales") + office.refreshes("dash")).all(refresh => refresh.1 != :full)
}

fn after_revising_sales() -> Office {
  var views = usual_views()
  views[sales].full_refresh_records_changes = true
  var office = Office.after(1310, views)
  views[sales].revision = "2"
  office.redeclare(views)
  office
}

test "a new revision rebuilds the view and its readers at once" {
  var office = after_revising_sales()
  office.run_to(3000)
  for view in ["sales", "dash"] {
    expect office.refreshes(view)[..2] == [full(1310), incremental(1350, from: 1310)]
  }

  expect office.refreshes("report") == [full(1310)] and office.misses == []
}

test "a rebuild that fails is still owed after a restart" {
  var office = after_revising_sales()
  office.planner.report_failure(start(edit office.planner, "sales", 1310), at(1311))
  office.restart()
  office.now = at(1311)
  office.run_to(1349)
  expect office.refreshes("sales") == [full(1316)] and office.refreshes("dash") == [full(1316)]
}

test "a refusal changes nothing" {
  var office = Office.after(110)
  before = office.planner.save()
  var revised = usual_views(), hurried = usual_views()
  revised[report].revision = "2"
  hurried[dash].max_lag = 3s
  office.now = at(each(110, 140))
  expect office.redeclare(usual_views()[..report]) fails RedeclarationError(
    :still_running("report")
  )
  expect office.redeclare(revised) fails RedeclarationError(:still_running("report"))
  expect office.redeclare(hurried) fails ScheduleError(:lag_too_short("dash"))
  expect office.planner.redeclare(orders, usual_views(), office.now, Options {
    tick: 2s,
  }) fails RedeclarationError(:tick_changed)

  expect office.planner.save() == before
}

test "declaring the same again, in any order, changes nothing" {
  var office = Office.after(101)
  before = office.planner.save()
  office.now = at(500)
  office.redeclare(each(usual_views(), usual_views().reversed()))
  expect office.planner.save() == before
}

test "a removed view's version is released once" {
  var office = Office.after(1310)
  office.redeclare(usual_views()[..report])
  if each(false, true) { office.restart() }
  expect office.planner.release() == [version("report", 0)] and office.planner.release() == []
  expect office.planner.oldest_needed("report") fails UnknownName { .. }
  office.run_to(1360)
  expect office.planner.release() == [version("sales", 1300), version("dash", 1300)]
  for view in ["sales", "dash"] {
    expect office.refreshes(view) == [incremental(1350, from: 1300)]
  }
}

test "a view that's removed and declared again is new, and never reuses a moment" {
  var office = Office.after(0, views: [])
  office.redeclare(usual_views())
  _ = office.planner.report_success(start(edit office.planner, "sales", 0), at(0))
  office.redeclare([])
  expect office.planner.next_wakeup() is none
  office.redeclare(usual_views())
  office.run_to(30)
  expect office.refreshes("sales") == [full(1)]
    and office.planner.release() == [version("sales", 0)]
}

test "a longer retention only helps if it comes before the changes expire" {
  (raised_at, refresh) = each((at(1310), incremental(1600, from: 1300)), (at(1600), full(1600)))
  var office = Office.after(1310, sources: [Source { name: "orders", change_retention: 2m }])
  office.now = raised_at
  office.redeclare(usual_views(), [Source { name: "orders", change_retention: 24h }])
  if each(false, true) { office.restart() }
  office.now = at(1600)
  office.run_to(1600)
  expect office.refreshes("sales") == [refresh]
}

test "a loss far in the future outlasts an earlier one, and the removal of its source" {
  views = [usual_views()[sales]]
  var office = Office.after(1310, views)
  office.planner.report_lost_changes("orders", through: at(1_310_000))
  office.planner.report_lost_changes("orders", through: at(1300))
  office.redeclare([], sources: [])
  office.redeclare(views)
  office.run_to(1310 + 86_400)
  expect office.period("sales") == 52s and office.started.size == 1662
  expect office.started.all(refresh => refresh.method == :full)
}

test "a view that gains an incremental cost refreshes in full once more" {
  var office = Office.after(1310), views = usual_views()
  views[report].incremental_cost = IncrementalCost { fixed: 1m }
  office.redeclare(views)
  office.run_to(2 * 86_400)
  [first, second] = office.refreshes("report") else panic("it's refreshed daily")
  expect first.1 == :full and second.1 == :incremental(first.0)
}

test "a changed view's waiting refresh is canceled, and its input's goes on" {
  var office = Office.after(1351), views = usual_views()
  views[dash].inputs.push("orders")
  office.redeclare(views)
  expect office.planner.planned() == [version("sales", 1350)]
  office.run_to(1390)
  expect office.refreshes("dash") == [full(1351)]
}

test "a new view waits if its input's first build has left no time for it" {
  (build, built_as_of) = each<(Duration, u32)>((48s, 10), (49s, 50))
  var views = with_extra(1m)
  views[sales].full_cost = build
  var office = Office.after(10, views[..=report])
  office.redeclare(views)
  office.run_to(60)
  expect office.refreshes("extra")[0] == full(built_as_of)
}

test "new options apply, and stay until others are given" {
  var office = Office.after(1310)
  office.planner.redeclare(orders, usual_views(), at(1310), Options {
    headroom_percent: 0,
    retry_delay: 9s,
  })

  expect office.period("sales") == 56s
  office.redeclare(with_extra(1m))
  office.planner.report_failure(start(edit office.planner, "sales", 1310), at(1311))
  expect office.period("sales") == 56s and office.planner.next_wakeup() == at(1320)
}

test "a busy new view waits for its first turn just if a build before it would cost it its lag" {
  // Its turns are 29s apart, and the next is at 1,334.
  (now, built_as_of) = each<(u32, u32)>((1319, 1319), (1320, 1334))
  var office = Office.after(now, views: [])
  office.redeclare([View { name: "busy", inputs: ["orders"], max_lag: 1m, full_cost: 25s }])
  office.run_to(2000)
  expect office.refreshes("busy")[0] == full(built_as_of) and office.misses == []
}

// Runs a slow view until `now`, and then adds `live`, which takes three quarters of each tick.
fn with_live(tick: Duration, now: Moment) -> Office {
  slow = View { ..usual_views()[sales], max_lag: 1h }
  var office = Office.new([slow], options: Options { tick })
  office.run_to(1259)
  office.now = now
  office.redeclare([
    slow,
    View { name: "live", inputs: ["orders"], max_lag: tick * 2, full_cost: tick * 3 / 4 },
  ])
  office.run_to(2000)
  office
}

test "so does one that's added late in a tick that would have been its turn" {
  now = each(1260..1320)
  office = with_live(tick: 1m, now: at(u32(now)))
  expect office.misses == []
  expect office.refreshes("live")[0] == full(if now <= 1290 { 1260 } else { 1320 })
}

test "and it does with the default tick too" {
  office = with_live(tick: 1s, now: at(1310) + 900ms)
  expect office.misses == [] and office.refreshes("live")[0] == full(1311)
}

test "a new view waits too if the refresh behind its build would be skipped" {
  incremental_cost = IncrementalCost { fixed: 19s }
  views = [
    View {
      name: "a",
      inputs: ["orders"],
      max_lag: 100s,
      full_cost: 20s,
      full_refresh_records_changes: true,
    },
    View { name: "b", inputs: ["a"], max_lag: 84s, full_cost: 22s, incremental_cost },
  ]

  options = Options { tick: 10s, headroom_percent: 0 }
  var office = Office.new([], orders, options)
  office.run_to(119)
  office.redeclare(views)
  office.run_to(400)
  expect office.misses == [] and office.refreshes("b")[0] == full(120)
}

test "a new view waits too if building it at once would delay a new reader into a miss" {
  (added_at, built_as_of) = each<(u32, u32)>((388, 388), (389, 396))
  var office = Office.after(added_at, views: [])
  office.redeclare([
    View { name: "a", inputs: ["orders"], max_lag: 1h, full_cost: 25s },
    View { name: "b", inputs: ["a"], max_lag: 100s, full_cost: 29s },
  ])

  if each(false, true) { office.restart() }
  expect office.period("a") == 36s and office.period("b") == 36s
  office.run_to(4000)
  expect office.refreshes("a")[0] == full(built_as_of) and office.refreshes("b")[0] == full(396)
  expect office.misses == []
}

test "a failure doesn't cancel a refresh that only depends on it since a redeclaration" {
  var views = [("slow", "orders"), ("middle", "orders"), ("top", "middle")].map(((name, input)) => {
    View { name, inputs: [input], max_lag: 1m, full_cost: 1s }
  })

  var planner = Planner.new(orders, views, at(0))
  slow = start(edit planner, "slow", 0)
  _ = planner.report_success(start(edit planner, "middle", 0), at(1))
  views[1].inputs = ["slow"]
  planner.redeclare(orders, views, at(1))
  planner.report_failure(slow, at(1))
  expect planner.planned() == [version("top", 0)]
}
