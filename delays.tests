fn at(seconds: u16) -> Moment { Moment.from_seconds(seconds) }

// A view that's refreshed every 50s, in 5s, with no time to spare.
fn tight_watch() -> Watch {
  timing = Timing { view: "v", period: 50s, is_incremental: true, cost: 5s, latency: 5s }
  Watch.new(timing, max_lag: 55s, now: at(0))
}

// Runs the oldest planned refresh for just its estimate, and returns the causes of its miss.
fn Watch.run(edit self, from: Moment, estimate: Duration) -> List<Cause> {
  @become_ready(from, held_up_by: none)
  @start(Run { started_at: from, estimate, why_full: none })
  miss = @finish(@planned[0].moment, from + estimate) else return []
  miss.causes
}

fn input_failed() -> Interruption {
  blame = Blame { view: "input", reason: :failed }
  Interruption { blame, at: at(53), holdups: [], passed_on: blame }
}

test "a failure is also blamed for the dearer refresh that makes up for it" {
  var watch = tight_watch()
  watch.plan(at(50), now: at(50), late_by: 0s)
  watch.drop(at(50), input_failed())
  watch.plan(at(70), now: at(70), late_by: 0s)
  expect watch.run(at(70), estimate: 7s) == [Cause { view: "input", reason: :failed, delay: 22s }]
}

test "a failure isn't forgotten when the retry is skipped" {
  var watch = tight_watch()
  for seconds in [50, 55, 100] {
    watch.plan(at(u16(seconds)), now: at(u16(seconds)), late_by: 0s)
  }

  watch.drop(at(50), input_failed())
  watch.drop(at(55), interruption: none)
  expect watch.run(at(100), estimate: 5s) == [Cause { view: "input", reason: :failed, delay: 50s }]
}

test "a delay that nothing explains, at any stage, is put down to the backlog" {
  (planned_at, ready_at, estimate) = each((53, 53, 5s), (50, 53, 5s), (50, 50, 8s))
  var watch = tight_watch()
  watch.plan(at(50), now: at(u16(planned_at)), late_by: 0s)
  expect watch.run(at(u16(ready_at)), estimate)
    == [Cause { view: "v", reason: :backlog, delay: 3s }]
}

test "when two refreshes are canceled, the newer first, each failure gets its own share" {
  var watch = tight_watch()
  watch.plan(at(65), now: at(65), late_by: 15s)
  watch.plan(at(100), now: at(100), late_by: 0s)

  other = Blame { view: "other", reason: :failed }
  watch.drop(at(100), Interruption { blame: other, at: at(103), holdups: [], passed_on: other })
  watch.drop(at(65), Interruption { ..input_failed(), at: at(105) })
  watch.plan(at(110), now: at(110), late_by: 0s)
  expect watch.run(at(110), estimate: 5s) == [
    Cause { view: "input", reason: :failed, delay: 35s },
    Cause { view: "v", reason: :started_late, delay: 15s },
    Cause { view: "other", reason: :failed, delay: 10s },
  ]
}
