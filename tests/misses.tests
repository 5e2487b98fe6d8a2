// Examples of misses, and of the causes that each is given.

import lagviews { IncrementalCost, Miss, Options, Planner, Reason, Source, View }
import ./helpers/office { Office }
import ./helpers/shop { at, built_shop, cause, run_due, shop, start }

// Runs the shop's round at 50 with these times, and returns the miss of `live`, which is due by 60.
fn live_miss(edit planner: Planner, sales: (u32, u32), live: (u32, u32)) -> Miss? {
  _ = planner.report_success(start(edit planner, "sales", sales.0), at(sales.1))
  planner.report_success(start(edit planner, "live", live.0), at(live.1))
}

test "ending just at the deadline is no miss" {
  var planner = built_shop()
  expect live_miss(edit planner, sales: (50, 55), live: (55, 60)) is none
}

test "an input that runs long is blamed, though it meets its own lag" {
  var planner = built_shop()
  miss = live_miss(edit planner, sales: (50, 62), live: (62, 67))
  expect miss
    == Miss { view: "live", deadline: at(60), late_by: 7s, causes: [cause("sales", :ran_long, 7s)] }
}

test "several causes are listed, the largest first" {
  var planner = built_shop()
  miss = live_miss(edit planner, sales: (50, 56), live: (65, 73)) else panic("it's late")
  expect "{miss}"
    == "live missed its lag by 13s: live was started late (+9s); "
      + "live ran longer than its estimate (+3s); sales ran longer than its estimate (+1s)"
}

test "a caller that sleeps through a slot is blamed" {
  var planner = built_shop()
  miss = live_miss(edit planner, sales: (170, 175), live: (175, 180))
  expect miss?.causes == [cause("live", :started_late, 120s)]
}

test "lost changes are blamed for the full refreshes that they force" {
  var planner = built_shop()
  planner.report_lost_changes("orders", through: at(10))
  expect live_miss(edit planner, sales: (50, 70), live: (70, 78))?.causes == [
    cause("sales", :changes_missing("orders"), 15s),
    cause("live", :changes_missing("sales"), 3s),
  ]
}

test "an input with two delays passes on the larger" {
  var planner = built_shop()
  planner.report_lost_changes("orders", through: at(10))
  expect live_miss(edit planner, sales: (50, 73), live: (73, 81))?.causes == [
    cause("sales", :changes_missing("orders"), 18s),
    cause("live", :changes_missing("sales"), 3s),
  ]
}

test "a slow failure is blamed for holding up the refresh behind it" {
  var planner = built_shop()
  slow = start(edit planner, "sales", 50)
  expect planner.start_next(at(100)) is none
  planner.report_failure(slow, at(130))
  expect live_miss(edit planner, sales: (130, 135), live: (135, 140))?.causes
    == [cause("sales", :failed, 80s)]
}

test "a slow failure outweighs a short wait before it, and a slot that passed while it ran" {
  var planner = built_shop()
  _ = planner.report_success(start(edit planner, "sales", 50), at(55))
  slow = start(edit planner, "live", 57)

  // If its next refresh was planned on time, it's also past the usual 5s wait for sales.
  (is_planned, delay) = each((true, 83s), (false, 88s))
  if is_planned {
    _ = planner.report_success(start(edit planner, "sales", 100), at(105))
  }

  planner.report_failure(slow, at(140))
  _ = planner.start_next(at(140))
  expect planner.overdue(at(140)).map(miss => miss.causes)
    == [[cause("live", :failed, delay), cause("live", :started_late, 2s)]]
}

test "a refresh that waits for a worker through another round was started late" {
  var planner = built_shop()
  _ = planner.report_success(start(edit planner, "sales", 50), at(55))
  expect planner.report_success(start(edit planner, "live", 100), at(105))?.causes
    == [cause("live", :started_late, 45s)]
}

test "an input's failure is blamed for the wait until the retry, and for nothing later" {
  var planner = built_shop()
  planner.report_failure(start(edit planner, "sales", 50), at(53))
  expect live_miss(edit planner, sales: (58, 63), live: (63, 68))?.causes
    == [cause("sales", :failed, 8s)]
  expect live_miss(edit planner, sales: (100, 105), live: (105, 120))?.causes
    == [cause("live", :ran_long, 10s)]
}

test "the later misses after one failure say only that the view was catching up" {
  var office =
    Office.after(3600, [View { name: "v", inputs: ["orders"], max_lag: 15m, full_cost: 6m }])
  office.failing_until["v"] = at(3601)
  office.run_to(20_000)
  expect office.misses.map(miss => miss.deadline + miss.late_by) == [at(4325), at(5045), at(5405)]
  expect office.misses.map(miss => miss.late_by) == [275s, 95s, 5s]
  expect office.misses.map(miss => miss.causes.map(each => each.reason))
    == [[Reason.failed], [Reason.backlog], [Reason.backlog]]
}

test "a prompt caller may be blamed for the part of a tick before an input recovered" {
  views = [
    View { name: "sales", inputs: ["orders"], max_lag: 15m, full_cost: 270s },
    View { name: "report", inputs: ["sales"], max_lag: 30m, full_cost: 90s },
  ]

  var office = Office.new(views, options: Options { tick: 1m })
  office.run_to(3599)
  office.failing_until["sales"] = at(6600)
  office.run_to(7650)
  expect office.misses.filter(miss => miss.view == "report").map(miss => miss.causes)
    == [[cause("sales", :failed, 2940s), cause("report", :started_late, 30s)]]
}

test "a caller that sleeps through a retry is blamed, and the failure only for its own part" {
  var planner = built_shop()
  planner.report_failure(start(edit planner, "sales", 50), at(53))
  causes = [cause("live", :started_late, 900s), cause("sales", :failed, 8s)]
  expect planner.overdue(at(958)).map(miss => miss.causes) == [causes]
  expect live_miss(edit planner, sales: (958, 963), live: (963, 968))?.causes == causes
}

test "a caller that sleeps through an input's recovery is blamed for the reader's wait" {
  var planner = built_shop()
  for slot in 50..=70 {
    planner.report_failure(start(edit planner, "sales", u32(slot * 50)), at(u32(slot * 50)))
  }

  run_due(edit planner, 3550)
  expect planner.overdue(at(3651)).last()?.causes
    == [cause("report", :started_late, 100s), cause("sales", :failed, 51s)]
}

test "a caller that sleeps through a retry is still blamed if the retry then has to wait" {
  views = [
    View { name: "input", inputs: ["s"], max_lag: 110s, full_cost: 10s },
    View { name: "report", inputs: ["input"], max_lag: 211s, full_cost: 1s },
  ]

  // The retry is due at 205. At 295 it's too late to fit in before the input's slot at 300.
  var planner = Planner.new([Source { name: "s" }], views, at(0), Options { headroom_percent: 0 })
  for seconds in [0, 100] { run_due(edit planner, u32(seconds)) }
  _ = planner.report_success(start(edit planner, "input", 200), at(200))
  planner.report_failure(start(edit planner, "report", 200), at(200))
  expect run_due(edit planner, 295) == []
  expect planner.overdue(at(300)).map(miss => miss.causes)
    == [[cause("report", :started_late, 90s), cause("report", :failed, 10s)]]
}

test "a caller that sleeps through a slot is still blamed if the next refresh fails" {
  var planner = built_shop()
  planner.report_failure(start(edit planner, "sales", 950), at(953))
  expect live_miss(edit planner, sales: (958, 963), live: (963, 968))?.causes
    == [cause("live", :started_late, 900s), cause("sales", :failed, 8s)]
}

test "an input that ran long is still blamed if its reader then fails" {
  var planner = built_shop()
  _ = planner.report_success(start(edit planner, "sales", 50), at(85))
  planner.report_failure(start(edit planner, "live", 85), at(85))
  expect live_miss(edit planner, sales: (90, 95), live: (95, 100))?.causes
    == [cause("sales", :ran_long, 30s), cause("live", :failed, 10s)]
}

test "a first build that outlasts the lag is a miss" {
  incremental_cost = IncrementalCost { fixed: 1s }
  views = [View { name: "big", inputs: ["s"], max_lag: 1m, full_cost: 100s, incremental_cost }]
  var planner = Planner.new([Source { name: "s" }], views, at(0))
  miss = planner.report_success(start(edit planner, "big", 0), at(100))
  expect miss == Miss {
    view: "big",
    deadline: at(60),
    late_by: 40s,
    causes: [cause("big", :first_build, 99s)],
  }
}

test "the refreshes that were skipped or queued behind a slow one are put down to it" {
  var office = Office.of(shop(), 0)
  office.run_to(100)
  office.hang_refresh("sales", until: 430)
  office.run_to(1000)
  expect office.misses.map(miss => miss.deadline) == [at(110), at(160)]
  for miss in office.misses {
    expect miss.causes.map(each => (each.view, each.reason)) == [("sales", Reason.ran_long)]
  }
}

test "a view is overdue while its input hangs" {
  var planner = built_shop()
  _ = start(edit planner, "sales", 50)
  expect planner.overdue(at(60)) == []
  expect planner.overdue(at(300)) == [
    Miss {
      view: "live",
      deadline: at(60),
      late_by: 240s,
      causes: [cause("sales", :ran_long, 245s)],
    },
  ]
}

test "a view that's still overdue after its slow input has ended goes on blaming it" {
  var planner = built_shop()
  _ = planner.report_success(start(edit planner, "sales", 50), at(62))
  _ = start(edit planner, "live", 62)
  expect planner.overdue(at(63)).map(miss => miss.causes) == [[cause("sales", :ran_long, 7s)]]
}

test "a view is overdue while its input keeps failing" {
  var planner = built_shop()
  for seconds in [50, 55, 65] {
    planner.report_failure(start(edit planner, "sales", u32(seconds)), at(u32(seconds)))
  }

  expect planner.overdue(at(70)).map(miss => miss.causes) == [[cause("sales", :failed, 20s)]]
}

test "a view is overdue while nobody asks for work" {
  expect built_shop().overdue(at(70)).map(miss => miss.causes)
    == [[cause("live", :started_late, 20s)]]
}

test "a clock that goes back hides no miss" {
  var planner = built_shop()
  _ = start(edit planner, "sales", 70)
  expect planner.overdue(at(10)).map(miss => (miss.view, miss.late_by)) == [("live", 10s)]
}

// Each layer reads the one before, and is refreshed every 50s.
fn four_layers() -> Planner {
  views = [("a", "s"), ("b", "a"), ("c", "b"), ("d", "c")].map(((name, input)) => {
    View { name, inputs: [input], max_lag: 54s, full_cost: 1s }
  })

  var planner = Planner.new([Source { name: "s" }], views, at(0), Options { headroom_percent: 0 })
  run_due(edit planner, 0)
  planner
}

test "a refresh that hangs is blamed three layers up, both while it hangs and once it ends" {
  var planner = four_layers()
  stuck = start(edit planner, "a", 50)
  expect planner.overdue(at(90)).flat_map(miss => miss.causes)
    == [39s, 39s, 38s, 37s].map(delay => cause("a", :ran_long, delay))

  _ = planner.report_success(stuck, at(90))
  _ = planner.report_success(start(edit planner, "b", 90), at(91))
  _ = planner.report_success(start(edit planner, "c", 91), at(92))
  expect planner.report_success(start(edit planner, "d", 92), at(93))?.causes
    == [cause("a", :ran_long, 39s)]
}
