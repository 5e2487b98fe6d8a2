import ./catalog { Source, View }

fn at(seconds: u16) -> Moment { Moment.from_seconds(seconds) }

// View 1 reads view 0, and view 2 reads view 1.
fn chain() -> Catalog {
  views = [("a", "s"), ("b", "a"), ("c", "b")].map(((name, input)) => {
    View { name, inputs: [input], max_lag: 24h, full_cost: 0s }
  })

  Catalog.new([Source { name: "s" }], views)
}

fn timings(periods: [Duration], cost: Duration = 0s) -> List<Timing> {
  periods.map(period => Timing { view: "", period, is_incremental: false, cost, latency: cost })
}

// Asks for a round while every view is idle.
fn Agenda.round_at(edit self, now: Moment) -> Round? {
  @next_round(chain(), now, () => List.filled(3, now))
}

fn Agenda.due_at(edit self, seconds: u16) -> List<Size> {
  round = @round_at(at(seconds)) else return []
  round.due.map(due => due.view)
}

test "every view is due at the start, and then once in each of its periods from there" {
  var agenda = Agenda.new(timings([10s, 20s, 60s]), Options {}, at(7))
  expect agenda.due_at(7) == [0, 1, 2] and agenda.due_at(7) == []
  expect agenda.next_check == at(17) and agenda.due_at(16) == []
  expect agenda.due_at(17) == [0] and agenda.due_at(27) == [0, 1]
}

test "the first round waits for the next tick only if a view couldn't finish in its period" {
  (now, first) = each((at(7) + 400ms, at(7)), (at(7) + 401ms, at(8)))
  agenda = Agenda.new(timings([1s, 2s], cost: 600ms), Options {}, now)
  expect agenda.next_check == first and agenda.latest_moment == first - 1s
}

test "a late call gets one round, as of its own tick" {
  var agenda = Agenda.new(timings([10s, 20s, 600s]), Options {}, at(0))
  _ = agenda.due_at(0)
  due = [Due { view: 0, late_by: 85.5s }, Due { view: 1, late_by: 75.5s }]
  expect agenda.round_at(at(95) + 500ms) == Round { moment: at(95), due }
  expect agenda.next_check == at(100)
}

test "with no views nothing is ever due" {
  var agenda = Agenda.new([], Options {}, at(0))
  expect agenda.next_check is none
    and agenda.next_round(Catalog.new([], []), at(9), () => []) is none
}

// Its first round is at 0. Views 0 and 1 are due again at 50, and view 1 should start that at 60.
fn busy_chain() -> Agenda {
  all = [(50s, 10s, 10s), (50s, 20s, 30s), (1000s, 1s, 31s)].map(((period, cost, latency)) => {
    Timing { view: "", period, is_incremental: false, cost, latency }
  })

  var agenda = Agenda.new(all, Options { retry_delay: 1s }, at(0))
  _ = agenda.due_at(0)
  agenda
}

test "a retry has to get through every layer below it before their regular refreshes start" {
  (retry, due) = each<(u16, List<Size>)>((30, [0, 1, 2]), (31, []))
  var agenda = busy_chain()
  agenda.note_failure(2, [2], at(retry - 1))
  expect agenda.due_at(retry) == due and agenda.next_check == at(50)
}

test "a second retry waits if the first has taken its inputs' spare time" {
  var agenda = busy_chain()
  agenda.note_failure(2, [2], at(24))
  expect agenda.due_at(25) == [0, 1, 2]
  agenda.note_failure(2, [2], at(25))
  expect agenda.next_round(chain(), at(27), () => [at(35), at(55), at(27)])?.due == []
  expect agenda.due_at(50) == [0, 1, 2]
}

test "a retry doesn't wait for the sake of an input that's failing too" {
  var agenda = busy_chain()
  agenda.note_failure(1, [], at(34))
  agenda.note_failure(2, [2], at(34))
  expect agenda.due_at(35) == [0, 1, 2]
}

test "a canceled view waits only for the sake of its input, and that's not the caller's delay" {
  (recovered_at, round_at) = each<(u16, u16)>((40, 40), (41, 50))
  var agenda = busy_chain()
  agenda.note_failure(0, [1], at(recovered_at))
  agenda.note_success(0, at(recovered_at))
  if round_at > recovered_at { expect agenda.due_at(recovered_at) == [] }
  expect agenda.round_at(at(round_at))?.due
    == [Due { view: 0, late_by: 0s }, Due { view: 1, late_by: 0s }]
}

// The views were last refreshed as of `last`, and are idle.
fn Agenda.redeclare(edit self, origins: [Origin], all: [Timing], last: u16, now: Moment) {
  standings = List.filled_by(3, view => {
    Standing {
      origin: origins[view],
      is_upset: matching.upset(chain(), origins)[view],
      timing: all[view],
      last_moment: at(last),
    }
  })

  self = @redeclared(chain(), chain(), standings, @options, now)
}

const all_kept: List<Origin> = [:kept(0), :kept(1), :kept(2)]

fn Agenda.turns_of(edit self, view: Size, from: u16, until: u16) -> List<u16> {
  var turns = List<u16>()
  for seconds in from..=until {
    if @due_at(seconds).has(view) { turns.push(seconds) }
  }

  turns
}

test "a view with a new period is due within it, or at once, and is early only once" {
  (now, turns) =
    each<(u16, List<u16>)>((110, [120, 160, 200]), (130, [140, 160, 200]), (145, [145, 160, 200]))

  var agenda = Agenda.new(timings([50s, 50s, 50s]), Options {}, at(0))
  _ = agenda.due_at(100)
  agenda.redeclare(all_kept, timings([40s, 40s, 40s], cost: each(0s, 30s)), last: 100, now: at(now))
  expect agenda.turns_of(2, from: now, until: 200) == turns
}

test "a view with a new period goes sooner, if its input might make it wait past that period" {
  (last, turns) = each<(u16, List<u16>)>((80, [180, 200]), (81, [170, 200]))
  var agenda = busy_chain()
  var all = agenda.entries.map(entry => entry.timing)
  all[2].period = 100s
  _ = agenda.due_at(150)
  agenda.redeclare(all_kept, all, last, now: at(170))
  expect agenda.turns_of(2, from: 170, until: 200) == turns
}

test "a changed view and its readers are due at once, unless that would make an input late" {
  (now, due) = each<(Moment, List<Size>)>((at(40), [0, 1, 2]), (at(40) + 1us, []))
  var agenda = busy_chain()
  all = agenda.entries.map(entry => entry.timing)
  agenda.redeclare([:kept(0), :changed(1), :kept(2)], all, last: 0, now)
  expect agenda.round_at(now)?.due == due.map(view => Due { view, late_by: 0s })
  expect agenda.next_check == at(50) and agenda.due_at(50).has(2) == due.is_empty()
}

test "a caller is late for a turn that it had slept through, and not for one that it's just given" {
  var agenda = Agenda.new(timings([50s, 50s, 1000s]), Options {}, at(0))
  _ = agenda.due_at(0)
  now = at(90) + 500ms
  agenda.redeclare([:kept(0), :changed(1), :kept(2)], timings([25s, 50s, 1000s]), last: 0, now)
  round = agenda.round_at(now) else panic("they're due")
  expect round.due.map(due => due.late_by) == [40.5s, 40.5s, 0s]
}

test "a view whose slot has gone by doesn't wait for an input that has a new period" {
  var agenda = Agenda.new(timings([10s, 100s, 100s]), Options {}, at(0))
  _ = agenda.due_at(90)
  origins: List<Origin> = [:kept(0), each<Origin>(:kept(1), :changed(1)), :kept(2)]
  agenda.redeclare(origins, timings([50s, 100s, 100s], cost: 30s), last: 90, now: at(130))
  expect agenda.due_at(130) == [0, 1, 2] and agenda.next_check == at(150)
}
