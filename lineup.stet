// The views whose next refresh can start, and which of them goes first.
//
// The earliest deadline goes first, so that a slow view gets its turn however busy the workers are.
// But in a long line of full refreshes, each view's changes would expire before its next turn. So
// one that's backlogged gives way to the views that have caught up, or are about to. It only waits
// for what's planned by then, and only the most urgent refresh earns credit, so none waits for
// good.

import sorted { SortedSet }
import ./delays { Watch }
import ./ledger { Ledger }

// What a Lineup can't work out again from the views.
pub data Precedence {
  // When the most urgent refresh had last waited over its period for a worker. The full refreshes
  // that were planned by then are backlogged.
  behind_at: Moment? = none,
  // When a backlogged refresh began to give way. It's none once a full refresh has started.
  giving_way_since: Moment? = none,
  // How many more of each view's refreshes may go ahead even in full. It's by name, so that it
  // outlasts a redeclaration.
  credit: Map<Text, Size> = Map(),
}

pub type Lineup {
  // Every ready view. A refresh's deadline is a period after its moment.
  by_deadline: SortedSet<(Moment, Size)> = SortedSet.new(),
  // Keeping these slows every call, so they're only listed once a refresh has to give way.
  overtakers: Overtakers? = none,
  pub readonly precedence: Precedence,
}

// The ready views that might go ahead of a backlogged refresh, by moment.
data Overtakers {
  // Those that haven't been found to need a full refresh.
  maybe_incremental: SortedSet<(Moment, Size)>,
  // Those that have, and have credit.
  on_credit: SortedSet<(Moment, Size)> = SortedSet.new(),
}

pub fn Lineup.new() -> Lineup { Lineup { precedence: Precedence {} } }

// Lines up the views that are ready, after a restart or a redeclaration.
pub fn Lineup.of(ledger: Ledger, watches: [Watch], take precedence: Precedence) -> Lineup {
  precedence.credit.retain((name, _) => ledger.catalog.has_view(name))
  var lineup = Lineup { precedence }
  for view, watch in watches {
    if ledger.ready_moment(view) is some(moment) {
      _ = lineup.add(view, moment, watch.timing.period)
    }
  }

  lineup
}

// Returns false if the view was already in line.
pub fn Lineup.add(edit self, view: Size, moment: Moment, period: Duration) -> Bool {
  is_new = @by_deadline.add((moment + period, view))
  if is_new and edit @overtakers is some(overtakers) {
    _ = overtakers.maybe_incremental.add((moment, view))
  }

  is_new
}

// Removes the view that's to start now, and returns it.
pub fn Lineup.pop(edit self, ledger: Ledger, watches: [Watch], now: Moment) -> Size? {
  (_, urgent) = try @by_deadline.first()
  if watches[urgent].has_waited_a_period(now) { @precedence.behind_at = now }
  is_backlogged = @is_backlogged(urgent, ledger, now)
  view = if is_backlogged { @give_way(ledger, now) else urgent } else { urgent }

  planned = ledger.tracks[view].planned
  timing = watches[view].timing
  @remove(view, planned[0], timing.period)
  if @precedence.giving_way_since is not none and ledger.would_be_full(view, now) {
    @precedence.giving_way_since = none
  }

  // A backlogged refresh may be as of too old a moment to go on from. If those behind it went to
  // the back of the line, they'd be just as old by their turn. So it earns a credit for each.
  if is_backlogged and view == urgent and timing.is_incremental {
    @precedence.set_credit(timing.view, planned.size - 1)
  } else {
    @precedence.spend_credit(timing.view)
  }

  view
}

fn Lineup.remove(edit self, view: Size, moment: Moment, period: Duration) {
  _ = @by_deadline.remove((moment + period, view))
  edit overtakers = @overtakers else return
  _ = overtakers.maybe_incremental.remove((moment, view))
  _ = overtakers.on_credit.remove((moment, view))
}

fn Lineup.is_backlogged(self, view: Size, ledger: Ledger, now: Moment) -> Bool {
  @precedence.behind_at is some(at)
    and ledger.tracks[view].planned[0] <= at
    and ledger.would_be_full(view, now)
}

// Returns a view that goes ahead of a backlogged refresh, if there's one left.
fn Lineup.give_way(edit self, ledger: Ledger, now: Moment) -> Size? {
  since = @precedence.giving_way_since else now
  @precedence.giving_way_since = since

  var overtakers = @overtakers.take() else @all_as_overtakers(ledger)
  first = overtakers.first(ledger, @precedence.credit, planned_by: since, now: now)
  @overtakers = overtakers
  first
}

fn Lineup.all_as_overtakers(self, ledger: Ledger) -> Overtakers {
  ready = @by_deadline.keys().map(((_, view)) => (ledger.tracks[view].planned[0], view))
  Overtakers { maybe_incremental: SortedSet.of(ready) }
}

// Of those that were planned by then, returns the first that's incremental, or else that has
// credit.
fn Overtakers.first(
  edit self,
  ledger: Ledger,
  credit: Map<Text, Size>,
  planned_by: Moment,
  now: Moment,
) -> Size? {
  while @maybe_incremental.first() is some((moment, view)) and moment <= planned_by {
    if not ledger.would_be_full(view, now) { return view }

    // No wait brings its changes back, so it needn't be looked at again.
    _ = @maybe_incremental.pop_first()
    if credit.has(ledger.catalog.name(view)) { _ = @on_credit.add((moment, view)) }
  }

  (moment, view) = try @on_credit.first()
  if moment <= planned_by { view } else { none }
}

fn Precedence.spend_credit(edit self, view: Str) {
  if @credit.get(view) is some(credit) { @set_credit(view, credit - 1) }
}

// A view with no credit has no entry.
fn Precedence.set_credit(edit self, view: Str, credit: Int) {
  _ = @credit.swap_remove(view)
  if credit > 0 { @credit[view] = credit }
}
