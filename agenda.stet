// Says which views are due. Those that are due together form a round, and share its moment.

import ./catalog { Catalog }
import ./schedule { Options }

type Entry {
  period: Duration,
  // The next multiple of the period.
  next_slot: Moment,
}

pub type Agenda {
  options: Options,
  entries: List<Entry>,
  // Every round that's still to come has a later moment than this.
  pub readonly latest_moment: Moment,
  // No view is due before this. It's none if there are no views.
  pub readonly next_check: Moment?,
}

// `late_by` is how long ago the view's slot came.
pub data Due { view: Size, late_by: Duration }

// Its views are in the catalog's order, and include all of their inputs.
pub data Round { moment: Moment, due: List<Due> }

// Every view is due at once.
pub fn Agenda.new(periods: [Duration], options: Options, now: Moment) -> Agenda {
  first = now.round_down(options.tick)
  Agenda {
    options,
    entries: periods.map(period => Entry { period, next_slot: first }),
    latest_moment: first - options.tick,
    next_check: if periods.is_empty() { none } else { first },
  }
}

// A late call gets one round as of the present, and not one for each slot that has gone by.
pub fn Agenda.next_round(edit self, catalog: Catalog, now: Moment) -> Round? {
  moment = now.round_down(@options.tick)
  if moment < try @next_check or moment <= @latest_moment { return none }

  var due = List<Due>()
  for view, is_due in @due_views(catalog, moment) {
    if not is_due { continue }
    edit entry = @entries[view]
    due.push(Due { view, late_by: max(now - entry.next_slot, 0s) })
    entry.next_slot = moment.round_down(entry.period) + entry.period
  }

  @latest_moment = moment
  @next_check = @entries.map(entry => entry.next_slot).min()
  Round { moment, due }
}

fn Agenda.due_views(self, catalog: Catalog, moment: Moment) -> List<Bool> {
  var is_due = @entries.map(entry => entry.next_slot <= moment)
  for view, node in reverse catalog.views {
    if not is_due[view] { continue }
    for input in node.inputs { is_due[input] = true }
  }

  is_due
}
