// Says which views are due. Those that are due together form a round, and share its moment.

import ./catalog { Catalog }
import ./schedule { Options, Timing }

type Entry {
  period: Duration,
  // The next moment that's a whole number of periods after the first round's.
  next_slot: Moment,
  // When to make up for a refresh that failed or was canceled.
  retry_at: Moment? = none,
  // This is set from a failure until the view's next success.
  backoff: Duration? = none,
  // A view whose refresh was canceled is due as soon as nothing that it depends on is failing.
  was_canceled: Bool = false,
}

pub type Agenda {
  options: Options,
  entries: List<Entry>,
  // Every round that's still to come has a later moment than this.
  pub readonly latest_moment: Moment,
  // No view is due before this. It's none if there are no views.
  pub readonly next_check: Moment?,
}

// `late_by` is how long ago the view's slot came.
pub data Due { view: Size, late_by: Duration }

// Its views are in the catalog's order, and include all of their inputs.
pub data Round { moment: Moment, due: List<Due> }

// Every view is due at once, as of the tick that has begun. But if that would leave one too little
// of its period to finish in, they wait for the next tick.
pub fn Agenda.new(timings: [Timing], options: Options, now: Moment) -> Agenda {
  begun = now.round_down(options.tick)
  has_time = timings.all(timing => now + timing.cost <= begun + timing.period)
  first = if has_time { begun } else { begun + options.tick }
  Agenda {
    options,
    entries: timings.map(timing => Entry { period: timing.period, next_slot: first }),
    latest_moment: first - options.tick,
    next_check: if timings.is_empty() { none } else { first },
  }
}

// A late call gets one round as of the present, and not one for each slot that has gone by.
pub fn Agenda.next_round(edit self, catalog: Catalog, now: Moment) -> Round? {
  moment = now.round_down(@options.tick)
  if moment < try @next_check or moment <= @latest_moment { return none }

  var due = List<Due>()
  for view, is_due in @due_views(catalog, moment) {
    if not is_due { continue }
    edit entry = @entries[view]
    due.push(Due { view, late_by: max(now - entry.next_slot, 0s) })
    entry.next_slot += (moment - entry.next_slot).round_down(entry.period) + entry.period
    entry.retry_at = none
    entry.was_canceled = false
  }

  @latest_moment = moment
  @next_check = @entries.map(entry => entry.due_at()).min()
  Round { moment, due }
}

fn Agenda.due_views(self, catalog: Catalog, moment: Moment) -> List<Bool> {
  var is_due = List<Bool>(), is_failing = List<Bool>()
  for view, entry in @entries {
    is_blocked = catalog.views[view].inputs.any(input => is_failing[input])
    is_failing.push(is_blocked or entry.backoff is not none)
    is_due.push(entry.due_at() <= moment or (entry.was_canceled and not is_blocked))
  }

  for view, node in reverse catalog.views {
    if not is_due[view] { continue }
    for input in node.inputs { is_due[input] = true }
  }

  is_due
}

fn Entry.due_at(self) -> Moment { min(@next_slot, @retry_at else @next_slot) }

// `unplanned` has the views that the failure left with no later refresh. They all get the same time
// to retry, so that one round serves them.
pub fn Agenda.note_failure(edit self, failed: Size, unplanned: [Size], now: Moment) {
  backoff =
    @entries[failed].backoff.map(last => last * 2) else max(@options.retry_delay, @options.tick)
  @entries[failed].backoff = backoff
  retry_at = (now + backoff).round_up(@options.tick)
  for view in unplanned {
    @entries[view].retry_at = retry_at
    @entries[view].was_canceled = view != failed
    @check_by(retry_at)
  }
}

pub fn Agenda.note_success(edit self, view: Size, now: Moment) {
  if @entries[view].backoff.take() is none { return }

  // Its readers may have been waiting for it to recover.
  @check_by(max(now.round_down(@options.tick), @latest_moment + @options.tick))
}

fn Agenda.check_by(edit self, moment: Moment) { @next_check = min(moment, @next_check else moment) }
