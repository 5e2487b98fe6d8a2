// How failed refreshes are retried, and late ones skipped.

import lagviews { NotRunning, Options, Planner, Source, View }
import ./helpers/office { Office }
import ./helpers/shop { at, built_shop, run_due, shop, start, version }

test "a failure cancels the readers' refreshes, and one round makes up for them all" {
  var planner = shop()
  sales = start(edit planner, "sales", 0)
  planner.report_failure(sales, at(3))
  expect planner.planned() == [] and planner.next_wakeup() == at(8)
  expect planner.report_success(sales, at(4)) fails NotRunning { .. }
  expect run_due(edit planner, 7) == []
  expect run_due(edit planner, 8) == [version("sales", 8), version("live", 8), version("report", 8)]
}

test "a retry brings its inputs along to its own moment, and no other view" {
  var planner = shop()
  _ = planner.report_success(start(edit planner, "sales", 0), at(1))
  _ = planner.report_success(start(edit planner, "live", 1), at(2))
  planner.report_failure(start(edit planner, "report", 2), at(3))
  expect run_due(edit planner, 8) == [version("sales", 8), version("report", 8)]
}

test "a report that fails once doesn't make its healthy input miss its lag" {
  views = [
    View { name: "busy", inputs: ["s"], max_lag: 1m, full_cost: 25s },
    View { name: "report", inputs: ["busy"], max_lag: 1h, full_cost: 1s },
  ]

  // `busy` is refreshed every 29s. The retry is due at 50, too late to fit in before the one at 58.
  var planner = Planner.new([Source { name: "s" }], views, at(0), Options { retry_delay: 24s })
  _ = planner.report_success(start(edit planner, "busy", 0), at(25))
  planner.report_failure(start(edit planner, "report", 25), at(26))
  var office = Office.of(planner, 26)
  office.run_to(600)
  expect office.misses == [] and office.planner.versions_to_keep().has(version("report", 58))
}

test "a retry waits for its input's next slot only if there's no time for both" {
  views = [
    View { name: "input", inputs: ["s"], max_lag: 1m, full_cost: 10s },
    View { name: "report", inputs: ["input"], max_lag: 1h, full_cost: 1s },
  ]

  // The input's next slot is at 50.
  (failed_at, retried_at) = each<(u32, u32)>((35, 40), (36, 50))
  var planner = Planner.new([Source { name: "s" }], views, at(0), Options { headroom_percent: 0 })
  _ = planner.report_success(start(edit planner, "input", 0), at(10))
  planner.report_failure(start(edit planner, "report", 10), at(failed_at))
  for seconds in failed_at..retried_at { expect run_due(edit planner, seconds) == [] }
  expect planner.next_wakeup() == at(retried_at)
  expect run_due(edit planner, retried_at)
    == [version("input", retried_at), version("report", retried_at)]
}

test "a retry waits for the one of its inputs that has no time" {
  inputs = each<List<Text>>(["busy", "idle"], ["idle", "busy"])
  views = [
    View { name: "busy", inputs: ["s"], max_lag: 1m, full_cost: 10s },
    View { name: "idle", inputs: ["s"], max_lag: 1m, full_cost: 1s },
    View { name: "report", inputs, max_lag: 1h, full_cost: 1s },
  ]

  var planner = Planner.new([Source { name: "s" }], views, at(0), Options { headroom_percent: 0 })
  for input in ["busy", "idle"] {
    _ = planner.report_success(start(edit planner, input, 0), at(0))
  }

  planner.report_failure(start(edit planner, "report", 0), at(40))
  expect run_due(edit planner, 45) == [] and run_due(edit planner, 50).has(version("report", 50))
}

test "the wait doubles with each failure, never passes the view's slot, and resets on success" {
  var planner = shop()

  // The slots are at 50 and 100. The round at 75 makes up for the report that was canceled at 35.
  for seconds in [0, 5, 15, 35, 50, 75, 100] {
    expect planner.next_wakeup() == at(u32(seconds))
    planner.report_failure(start(edit planner, "sales", u32(seconds)), at(u32(seconds)))
  }

  run_due(edit planner, 150)
  run_due(edit planner, 151)
  planner.report_failure(start(edit planner, "sales", 200), at(200))
  expect planner.next_wakeup() == at(205)
}

type TickMs = Int where 1 <= it <= 10_000
type DelayMs = Int where -1_000 <= it <= 200_000

test "a retry waits for the delay that was set, doubled each time and rounded up to a tick" (
  tick_ms: TickMs,
  delay_ms: DelayMs,
  run_times_ms: [u16],
) {
  tick = tick_ms * 1ms
  views = [View { name: "v", inputs: ["s"], max_lag: 1h, full_cost: 1s }]
  options = Options { tick, retry_delay: delay_ms * 1ms }
  var planner = Planner.new([Source { name: "s" }], views, at(0), options)
  period = planner.timings[0].period

  var due = at(0), wait = max(delay_ms * 1ms, tick)
  for run_time_ms in run_times_ms {
    refresh = planner.start_next(due) else panic("it's due")
    expect refresh.as_of == due
    failed_at = due + Int(run_time_ms) * 1ms
    planner.report_failure(refresh, failed_at)

    next_slot = due.round_down(period) + period
    due = min((failed_at + wait).round_up(tick), next_slot)
    wait = wait * 2
    expect planner.next_wakeup() == due
    if due <= failed_at {
      due = failed_at.round_down(tick)
    } else {
      expect planner.start_next(due - 1us) is none
    }
  }
}

test "the wait for a retry counts from the latest time that the planner was given" {
  var planner = shop(retry_delay: 12s)
  planner.report_failure(start(edit planner, "sales", 20), at(3))
  expect planner.next_wakeup() == at(32)
}

test "a slow reader is refreshed as soon as its input recovers, however long the wait has grown" {
  var planner = built_shop()
  for slot in 50..=70 {
    planner.report_failure(start(edit planner, "sales", u32(slot * 50)), at(u32(slot * 50)))
  }

  expect run_due(edit planner, 3550) == [version("sales", 3550), version("live", 3550)]
  expect planner.next_wakeup() == at(3551)
  expect run_due(edit planner, 3551) == [version("sales", 3551), version("report", 3551)]
}

test "a reader is due in the very tick in which its input recovers" {
  var planner = built_shop()
  for slot in 50..=70 {
    planner.report_failure(start(edit planner, "sales", u32(slot * 50)), at(u32(slot * 50)))
  }

  _ = planner.report_success(start(edit planner, "sales", 3550), at(3555) + 500ms)
  expect planner.next_wakeup() == at(3555)
}

test "another view's round doesn't cut the wait short, for the failed view or any above it" {
  views = [
    View { name: "fast", inputs: ["s"], max_lag: 11s, full_cost: 1s },
    View { name: "broken", inputs: ["s"], max_lag: 1h, full_cost: 1s },
    View { name: "middle", inputs: ["broken"], max_lag: 1h, full_cost: 1s },
    View { name: "top", inputs: ["fast", "middle"], max_lag: 1h, full_cost: 1s },
  ]

  options = Options { headroom_percent: 0, retry_delay: 25s }
  var planner = Planner.new([Source { name: "s" }], views, at(0), options)
  _ = planner.report_success(start(edit planner, "fast", 0), at(0))
  planner.report_failure(start(edit planner, "broken", 0), at(0))
  expect run_due(edit planner, 10) == [version("fast", 10)]
  expect run_due(edit planner, 20) == [version("fast", 20)]
  expect run_due(edit planner, 25) == views.map(view => version(view.name, 25))
}

test "a failure needs no retry if a later refresh is already planned" {
  var planner = built_shop()
  slow = start(edit planner, "sales", 50)
  expect planner.start_next(at(100)) is none
  planner.report_failure(slow, at(101))
  expect planner.next_wakeup() == at(150)
  expect run_due(edit planner, 101) == [version("sales", 100), version("live", 100)]
}

test "a canceled refresh lets go of its other inputs" {
  views = [
    View { name: "a", inputs: ["s"], max_lag: 1m, full_cost: 1s },
    View { name: "b", inputs: ["s"], max_lag: 1m, full_cost: 1s },
    View { name: "both", inputs: ["a", "b"], max_lag: 1m, full_cost: 1s },
  ]

  var planner = Planner.new([Source { name: "s" }], views, at(0))
  _ = planner.report_success(start(edit planner, "a", 0), at(1))
  planner.report_failure(start(edit planner, "b", 1), at(2))
  run_due(edit planner, 7)
  expect planner.release() == [version("a", 0)]
}

test "a refresh that hangs for hours leaves no pile of work behind it" {
  var planner = built_shop()
  stuck = start(edit planner, "sales", 50)
  for slot in 2..=300 { expect planner.start_next(at(u32(slot * 50))) is none }

  // What's left is each view's oldest and newest refresh, and the report's are at 3,500 and 14,000.
  expect planner.planned().filter(planned => planned.view == "live")
    == [50, 3500, 14_000, 15_000].map(seconds => version("live", u32(seconds)))

  _ = planner.report_success(stuck, at(15_001))
  expect run_due(edit planner, 15_001).filter(made => made.view == "sales")
    == [version("sales", 3500), version("sales", 14_000), version("sales", 15_000)]
}

test "a refresh is skipped once it should have ended, if a newer one takes its place" {
  views = [View { name: "v", inputs: ["s"], max_lag: 50s, full_cost: 20s }]
  var planner = Planner.new([Source { name: "s" }], views, at(0), Options { headroom_percent: 0 })
  _ = start(edit planner, "v", 0)
  expect planner.start_next(at(30)) is none and planner.start_next(at(60)) is none
  expect planner.planned() == [version("v", 0), version("v", 60)]
}

test "layers that take longer than a period in all have several refreshes under way" {
  views = [("a", "s"), ("b", "a"), ("c", "b"), ("d", "c")].map(((name, input)) => {
    View { name, inputs: [input], max_lag: 50s, full_cost: 8s }
  })

  var office = Office.new(views, [Source { name: "s" }])
  expect office.period("d") == 13s
  office.run_to(26)
  expect office.planner.planned().count(planned => planned.view == "d") == 3
}

// If each reader skipped for itself, each would end up holding the input to a different moment.
test "an overloaded input stays near the present, however many readers it has" {
  var views: List<View> = [View { name: "input", inputs: ["s"], max_lag: 10s, full_cost: 1s }]
  for number in 1..=5 {
    views.push(View { name: "{number}", inputs: ["input"], max_lag: 10s, full_cost: 1s })
  }

  var office = Office.new(views, [Source { name: "s" }])
  office.run_times["input"] = 1m
  for number in 1..=5 { office.run_times["{number}"] = number * 10s }
  period = office.period("input") else panic("it's a view")
  for seconds in 0..=2000 {
    office.run_to(u32(seconds))
    job = office.job("input")
    expect job.started_at - job.refresh.as_of <= period
  }
}
