// Carries an agenda over to new declarations.
//
// Slots still count from the first round, whatever a view's period becomes, so they stay lined up
// with those of the views that keep theirs. A view that can't wait for its next slot gets a
// bridging turn before it.

part of agenda

// Where a view stands at a redeclaration.
pub data Standing {
  origin: Origin,
  // Whether it, or any view below it, is new or changed.
  is_upset: Bool,
  timing: Timing,
  // The moment of its newest refresh that's done or planned.
  last_moment: Moment?,
}

// The shortest period and the largest cost, of a view and all those below it.
data Load { period: Duration, cost: Duration }

fn Load.new(timing: Timing, inputs: [Load]) -> Load {
  Load {
    period: inputs.map(input => input.period).min() else timing.period,
    cost: max(timing.cost, inputs.map(input => input.cost).max() else 0s),
  }
}

// `standings` has one for each view of `after`.
pub fn Agenda.redeclared(
  self,
  before: Catalog,
  after: Catalog,
  standings: [Standing],
  options: Options,
  now: Moment,
) -> Agenda {
  var next = @with_turns_carried(after, standings, options, now)
  next.weigh_first_builds(after, standings, now)

  prospects = next.prospects(after)
  next.carry_lateness(@lateness(before, now), standings, prospects, now)
  next.next_check = prospects.map(prospect => prospect.due_at).min()
  next
}

// Returns an agenda in which each view of `after` has its next slot, and any extra turn.
fn Agenda.with_turns_carried(
  self,
  after: Catalog,
  standings: [Standing],
  options: Options,
  now: Moment,
) -> Agenda {
  soonest = @soonest(now)
  var next = Agenda { ..self, options, entries: [] }
  var loads = List<Load>()
  for view, standing in standings {
    inputs = after.views[view].inputs

    // One that's due anyway is given no slot that's partly gone, or a new view couldn't wait.
    slots_from = if standing.is_upset { max(soonest, now) } else { soonest }
    var entry = @carried_entry(standing, soonest, slots_from)
    if standing.is_upset {
      entry.owed_turn = soonest
      entry.was_canceled = false
    } else if not @keeps_period(standing) {
      entry.bridging_turn = next.bridging_turn(standing, inputs, loads, entry.next_slot, soonest)
    }

    loads.push(Load.new(standing.timing, inputs.map(input => loads[input])))
    next.entries.push(entry)
  }

  next
}

// The caller is just as late as before for a view that's still due, and for no other.
// `was_late_by` goes by the views' former positions.
fn Agenda.carry_lateness(
  edit self,
  was_late_by: [Duration],
  standings: [Standing],
  prospects: [Prospect],
  now: Moment,
) {
  soonest = @soonest(now)
  for view, prospect in prospects {
    if prospect.due_at > soonest { continue }
    late_by = if standings[view].origin.was() is some(was) { was_late_by[was] } else { 0s }

    // `Entry.lateness` adds the time since it fell due back in.
    @entries[view].late_by = late_by - max(now - prospect.due_at, 0s)
  }
}

fn Agenda.keeps_period(self, standing: Standing) -> Bool {
  standing.origin.was() is some(was) and @entries[was].timing.period == standing.timing.period
}

fn Agenda.carried_entry(self, standing: Standing, soonest: Moment, slots_from: Moment) -> Entry {
  timing = standing.timing
  next_slot = @slot_from(slots_from, timing.period)
  was = standing.origin.was() else return Entry { timing, next_slot, recovered_at: soonest }

  entry = Entry { ..@entries[was], timing }
  if @keeps_period(standing) { entry } else { Entry { ..entry, next_slot, bridging_turn: none } }
}

// A view with a new period needs an extra turn if its slot is over a period after its last refresh.
// It takes just a period if it can, so that only the slot after that comes early.
fn Agenda.bridging_turn(
  self,
  standing: Standing,
  inputs: [Size],
  loads: [Load],
  next_slot: Moment,
  soonest: Moment,
) -> Moment? {
  limit = (standing.last_moment else return soonest) + standing.timing.period
  if next_slot <= limit { return none }
  if inputs.all(input => @is_free_at(input, loads[input], limit)) { return max(limit, soonest) }

  // It might have to wait past its limit there, so it goes early twice instead.
  shared_slot = inputs.map(input => @slot_by(limit, @entries[input].timing.period)).min()
  max(shared_slot else panic("some input isn't free"), soonest)
}

// Whether the view is due at the moment anyway, or should have time for a refresh between its
// slots.
fn Agenda.is_free_at(self, view: Size, load: Load, moment: Moment) -> Bool {
  @slot_by(moment, @entries[view].timing.period) == moment
    or @entries[view].bridging_turn == moment
    or max(moment - @slot_by(moment, load.period), load.cost) + load.cost <= load.period
}

// Returns the last slot that isn't after the moment, for a view with this period.
fn Agenda.slot_by(self, moment: Moment, period: Duration) -> Moment {
  @first_moment + (moment - @first_moment).round_down(period)
}

// Returns the first that isn't before it.
fn Agenda.slot_from(self, moment: Moment, period: Duration) -> Moment {
  @first_moment + (moment - @first_moment).round_up(period)
}
