// The views whose next refresh can start, and which of them goes first.
//
// The earliest deadline goes first, so that a slow view gets its turn however busy the workers are.
// But in a long line of full refreshes, each view's changes would expire before its next turn. So
// one that's backlogged gives way to the views that have caught up, or are about to. It only waits
// for what's planned by then, and only the most urgent refresh earns credit, so none waits for
// good.

import sorted { SortedSet }
import ./delays { Watch }
import ./ledger { Ledger }

// What a Lineup can't work out again from the views.
pub data Precedence {
  // When the most urgent refresh had last waited over its period for a worker. The full refreshes
  // that were planned by then are backlogged.
  behind_at: Moment? = none,
  // When a backlogged refresh began to give way. It's none once a full refresh has started.
  giving_way_since: Moment? = none,
  // How many more of each view's refreshes may go ahead even in full. It's by name, so that it
  // outlasts a redeclaration.
  credit: Map<Text, Size> = Map(),
}

pub type Lineup {
  // Every ready view. A refresh's deadline is a period after its moment.
  by_deadline: SortedSet<(Moment, Size)> = SortedSet.new(),
  // Those that haven't been found to need a full refresh, by moment. It's only kept once the
  // workers have been behind.
  maybe_incremental: SortedSet<(Moment, Size)> = SortedSet.new(),
  // Those that have, and have credit, by moment.
  on_credit: SortedSet<(Moment, Size)> = SortedSet.new(),
  pub readonly precedence: Precedence,
}

pub fn Lineup.new() -> Lineup { Lineup { precedence: Precedence {} } }

// Lines up the views that are ready, after a restart or a redeclaration.
pub fn Lineup.of(ledger: Ledger, watches: [Watch], take precedence: Precedence) -> Lineup {
  precedence.credit.retain((name, _) => ledger.catalog.has_view(name))
  var lineup = Lineup { precedence }
  for view, watch in watches {
    if ledger.ready_moment(view) is some(moment) {
      _ = lineup.add(view, moment, watch.timing.period)
    }
  }

  lineup
}

// Returns false if the view was already in line.
pub fn Lineup.add(edit self, view: Size, moment: Moment, period: Duration) -> Bool {
  is_new = @by_deadline.add((moment + period, view))
  if is_new and @precedence.behind_at is not none { _ = @maybe_incremental.add((moment, view)) }
  is_new
}

// Removes the view that's to start now, and returns it.
pub fn Lineup.pop(edit self, ledger: Ledger, watches: [Watch], now: Moment) -> Size? {
  (_, urgent) = try @by_deadline.first()
  if watches[urgent].has_waited_a_period(now) { @fall_behind(ledger, now) }
  is_backlogged = @precedence.behind_at is some(at)
    and ledger.tracks[urgent].planned[0] <= at
    and ledger.would_be_full(urgent, now)
  view = if is_backlogged { @give_way(ledger, now) else urgent } else { urgent }

  planned = ledger.tracks[view].planned
  timing = watches[view].timing
  _ = @by_deadline.remove((planned[0] + timing.period, view))
  if @precedence.behind_at is none { return view }

  _ = @maybe_incremental.remove((planned[0], view))
  _ = @on_credit.remove((planned[0], view))
  if ledger.would_be_full(view, now) { @precedence.giving_way_since = none }

  // A backlogged refresh may be as of too old a moment to go on from. If those behind it went to
  // the back of the line, they'd be just as old by their turn.
  if is_backlogged and view == urgent and timing.is_incremental {
    @precedence.credit[timing.view] = planned.size
  }

  @precedence.spend_credit(timing.view)
  view
}

fn Lineup.fall_behind(edit self, ledger: Ledger, now: Moment) {
  if @precedence.behind_at is none {
    @maybe_incremental =
      SortedSet.of(@by_deadline.keys().map(((_, view)) => (ledger.tracks[view].planned[0], view)))
  }

  @precedence.behind_at = now
}

// Returns a view that goes ahead of a backlogged refresh, if there's one left.
fn Lineup.give_way(edit self, ledger: Ledger, now: Moment) -> Size? {
  since = @precedence.giving_way_since else now
  @precedence.giving_way_since = since
  while @maybe_incremental.first() is some((moment, view)) and moment <= since {
    if not ledger.would_be_full(view, now) { return view }

    // No wait brings its changes back, so it needn't be looked at again.
    _ = @maybe_incremental.pop_first()
    if @precedence.credit.has(ledger.catalog.name(view)) { _ = @on_credit.add((moment, view)) }
  }

  (moment, view) = try @on_credit.first()
  if moment <= since { view } else { none }
}

fn Precedence.spend_credit(edit self, view: Str) {
  credit = @credit.swap_remove(view) else return
  if credit > 1 { @credit[view] = credit - 1 }
}
