// Examples of the planner's everyday calls.

import lagviews { Method, NotRunning, Options, Planner, Refresh, Source, UnknownName, View }
import ./helpers/office { Office }
import ./helpers/shop { at, built_shop, run_due, shop, start, version }

expect shop().timings.map(timing => timing.period) == [50s, 50s, 3500s]

test "one refresh of a shared input serves both of its readers" {
  var planner = shop()
  sales = start(edit planner, "sales", 0)
  expect sales == Refresh { view: "sales", as_of: at(0), method: :full, estimated_cost: 20s }
  expect planner.start_next(at(1)) is none
  expect planner.planned() == [version("sales", 0), version("live", 0), version("report", 0)]

  _ = planner.report_success(sales, at(20))
  expect run_due(edit planner, 20) == [version("live", 0), version("report", 0)]
  expect planner.next_wakeup() == at(50)
  expect start(edit planner, "sales", 50).method == :incremental(at(0))
}

test "ready refreshes start in order of their moment plus their period" {
  views = [
    View { name: "slow", inputs: ["s"], max_lag: 61s, full_cost: 1s },
    View { name: "fast", inputs: ["s"], max_lag: 11s, full_cost: 1s },
  ]

  // The slow view's first refresh is needed by 60, and the fast one's second 10s after it's
  // planned.
  (seconds, next) = each<(u32, Str)>((40, "fast"), (55, "slow"))
  var planner = Planner.new([Source { name: "s" }], views, at(0), Options { headroom_percent: 0 })
  _ = planner.report_success(start(edit planner, "fast", 0), at(1))
  expect planner.start_next(at(seconds))?.view == next
}

test "a busy view stays within its lag, whichever second its planner is made at" {
  started = u32(each(0..60))
  views = [View { name: "v", inputs: ["s"], max_lag: 1m, full_cost: 25s }]
  var office = Office.new(views, [Source { name: "s" }], seconds: started)
  office.run_to(600)
  expect office.misses == []
}

test "a busy view stays within its lag, though its planner is made late in a tick" {
  views = [View { name: "v", inputs: ["s"], max_lag: 140s, full_cost: 50s }]
  var office = Office.new(views, [Source { name: "s" }], Options { tick: 1m }, seconds: 55)
  office.run_to(600)
  expect office.misses == []
}

test "a slow refresh keeps its input's version while newer ones come and go" {
  var planner = shop()
  _ = planner.report_success(start(edit planner, "sales", 0), at(20))
  _ = planner.report_success(start(edit planner, "live", 20), at(28))
  report = start(edit planner, "report", 28)
  run_due(edit planner, 50)
  run_due(edit planner, 100)
  expect planner.versions_to_keep()
    == [version("sales", 0), version("sales", 100), version("live", 100)]
  expect planner.release() == [version("sales", 50), version("live", 0), version("live", 50)]
  expect planner.oldest_needed("orders") == at(0) and planner.oldest_needed("sales") == at(0)

  _ = planner.report_success(report, at(110))
  expect planner.release() == [version("sales", 0)] and planner.release() == []
  expect planner.oldest_needed("orders") == at(100) and planner.oldest_needed("report") == at(0)
}

test "before the first round, history is needed from a tick before it" {
  planner = shop()
  expect planner.oldest_needed(each("orders", "sales", "report")) == at(0) - 1s
}

test "lost changes make the next refreshes full, all the way up" {
  var planner = built_shop()
  planner.report_lost_changes("orders", through: at(10))
  sales = start(edit planner, "sales", 50)
  _ = planner.report_success(sales, at(50))
  expect sales.method == :full and start(edit planner, "live", 50).method == :full
}

test "a change that's lost just after a view's moment counts, and one at that moment doesn't" {
  (through, method) = each<(Moment, Method)>((at(0) + 1us, :full), (at(0), :incremental(at(0))))
  (input, reader) = each(("orders", "sales"), ("sales", "live"))
  var planner = built_shop()
  planner.report_lost_changes(input, through)
  if reader == "live" {
    _ = planner.report_success(start(edit planner, "sales", 50), at(50))
  }

  expect start(edit planner, reader, 50).method == method
}

test "a second report of a refresh is refused, even while the view's next one runs" {
  var planner = shop()
  first = start(edit planner, "sales", 0)
  _ = planner.report_success(first, at(1))
  expect planner.report_success(first, at(2)) fails NotRunning { view: "sales", as_of: at(0) }

  run_due(edit planner, 2)
  second = start(edit planner, "sales", 50)
  expect planner.report_success(first, at(51)) fails NotRunning { .. }
  expect planner.report_success(Refresh { ..second, view: "orders" }, at(51)) fails NotRunning {
    ..,
  }

  expect planner.report_success(Refresh { ..second, method: :full }, at(51)) fails NotRunning { .. }
}

test "an unknown name is refused" {
  var planner = shop()
  expect planner.oldest_needed("order") fails UnknownName { name: "order" }
  expect planner.report_lost_changes("order", at(0)) fails UnknownName { name: "order" }
}

test "a clock that goes back plans nothing twice" {
  var planner = built_shop()
  run_due(edit planner, 100)
  expect run_due(edit planner, 50) == [] and run_due(edit planner, 100) == []
}

test "a planner with no views has nothing to do" {
  var planner = Planner.new([], [], at(0))
  expect planner.start_next(at(9)) is none and planner.next_wakeup() is none
}
