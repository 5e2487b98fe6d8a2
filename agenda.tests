import ./catalog { Source, View }

fn at(seconds: u16) -> Moment { Moment.from_seconds(seconds) }

// View 1 reads view 0, and view 2 reads view 1.
fn chain() -> Catalog {
  views = [("a", "s"), ("b", "a"), ("c", "b")].map(((name, input)) => {
    View { name, inputs: [input], max_lag: 24h, full_cost: 0s }
  })

  Catalog.new([Source { name: "s" }], views)
}

fn timings(periods: [Duration], cost: Duration = 0s) -> List<Timing> {
  periods.map(period => Timing { view: "", period, is_incremental: false, cost, latency: cost })
}

fn Agenda.due_at(edit self, seconds: u16) -> List<Size> {
  round = @next_round(chain(), at(seconds)) else return []
  round.due.map(due => due.view)
}

test "every view is due at the start, and then once in each of its periods from there" {
  var agenda = Agenda.new(timings([10s, 20s, 60s]), Options {}, at(7))
  expect agenda.due_at(7) == [0, 1, 2] and agenda.due_at(7) == []
  expect agenda.next_check == at(17) and agenda.due_at(16) == []
  expect agenda.due_at(17) == [0] and agenda.due_at(27) == [0, 1]
}

test "the first round waits for the next tick only if a view couldn't finish in its period" {
  (now, first) = each((at(7) + 400ms, at(7)), (at(7) + 401ms, at(8)))
  agenda = Agenda.new(timings([1s, 2s], cost: 600ms), Options {}, now)
  expect agenda.next_check == first and agenda.latest_moment == first - 1s
}

test "a late call gets one round, as of its own tick" {
  var agenda = Agenda.new(timings([10s, 20s, 600s]), Options {}, at(0))
  _ = agenda.due_at(0)
  due = [Due { view: 0, late_by: 85.5s }, Due { view: 1, late_by: 75.5s }]
  expect agenda.next_round(chain(), at(95) + 500ms) == Round { moment: at(95), due }
  expect agenda.next_check == at(100)
}

test "with no views nothing is ever due" {
  var agenda = Agenda.new([], Options {}, at(0))
  expect agenda.next_check is none and agenda.next_round(Catalog.new([], []), at(9)) is none
}

// Its first round is at 0. Views 0 and 1 are due again at 50, and view 1 should start that at 60.
fn busy_chain() -> Agenda {
  all = [(50s, 10s, 10s), (50s, 20s, 30s), (1000s, 1s, 31s)].map(((period, cost, latency)) => {
    Timing { view: "", period, is_incremental: false, cost, latency }
  })

  var agenda = Agenda.new(all, Options { retry_delay: 1s }, at(0))
  _ = agenda.due_at(0)
  agenda
}

test "a retry has to get through every layer below it before their regular refreshes start" {
  (retry, due) = each<(u16, List<Size>)>((30, [0, 1, 2]), (31, []))
  var agenda = busy_chain()
  agenda.note_failure(2, [2], at(retry - 1))
  expect agenda.due_at(retry) == due and agenda.next_check == at(50)
}

test "a second retry waits if the first has taken its inputs' spare time" {
  var agenda = busy_chain()
  agenda.note_failure(2, [2], at(24))
  expect agenda.due_at(25) == [0, 1, 2]
  agenda.note_failure(2, [2], at(25))
  expect agenda.due_at(27) == [] and agenda.due_at(50) == [0, 1, 2]
}

test "a retry doesn't wait for the sake of an input that's failing too" {
  var agenda = busy_chain()
  agenda.note_failure(1, [], at(34))
  agenda.note_failure(2, [2], at(34))
  expect agenda.due_at(35) == [0, 1, 2]
}

test "a canceled view waits only for the sake of its input, and that's not the caller's delay" {
  (recovered_at, round_at) = each<(u16, u16)>((40, 40), (41, 50))
  var agenda = busy_chain()
  agenda.note_failure(0, [1], at(recovered_at))
  agenda.note_success(0, at(recovered_at))
  if round_at > recovered_at { expect agenda.due_at(recovered_at) == [] }
  expect agenda.next_round(chain(), at(round_at))?.due
    == [Due { view: 0, late_by: 0s }, Due { view: 1, late_by: 0s }]
}
