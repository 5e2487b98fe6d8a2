// Says which views are due. Those that are due together form a round, and share its moment.
//
// A view's regular turns are its slots, which are a period apart. It may also be due between two of
// them, for an extra turn. That's postponed if it would make a view late, and a slot never is.

part first_builds, retiming

import bytes { Bytes }
import ./catalog { Catalog, View }
import ./matching { Origin }
import ./schedule { Options, Timing }

data Entry {
  timing: Timing,
  // The next moment that's a whole number of periods after the first round's.
  next_slot: Moment,
  // The extra turn of a view that's owed a refresh. That's so if one failed or was canceled, if
  // it's damaged, if it or a view below it is new or changed, or if any extra turn was postponed.
  owed_turn: Moment? = none,
  // The extra turn that bridges the time until the first slot of a new period. It's kept apart,
  // since a failure mustn't put it off, and another new period drops it. One round serves both.
  bridging_turn: Moment? = none,
  first_build: FirstBuild = :settled,
  // This is set from a failure until the view's next success.
  backoff: Duration? = none,
  // The first moment that a round could have had after the view last recovered.
  recovered_at: Moment,
  // A view whose refresh was canceled is due as soon as nothing that it depends on is failing.
  was_canceled: Bool = false,
  // How late the caller was for a turn that was then moved. It's negative if a redeclaration made
  // the view due as of a tick that had already begun.
  late_by: Duration = 0s,
}

pub type Agenda {
  pub readonly options: Options,
  entries: List<Entry>,
  // The first round's moment, from which all slots count.
  first_moment: Moment,
  // Every round that's still to come has a later moment than this.
  pub readonly latest_moment: Moment,
  // No view is due before this. It's none if there are no views.
  pub readonly next_check: Moment?,
}

pub Agenda is Bytes { is_saved = true }

// Where a view stands, given those below it.
data Prospect {
  // This is none if it, or any view below it, has failed since its last success.
  healthy_since: Moment?,
  // When it's due for its own sake, and not just as an input.
  due_at: Moment,
}

// `late_by` is how long the view was due while nobody asked.
pub data Due { view: Size, late_by: Duration }

// Its views are in the catalog's order, and include all of their inputs.
pub data Round { moment: Moment, due: List<Due> }

// Every view is due at once, as of the tick that has begun. But if that would leave one too little
// of its period to finish in, they wait for the next tick.
pub fn Agenda.new(timings: [Timing], options: Options, now: Moment) -> Agenda {
  begun = now.round_down(options.tick)
  has_time = timings.all(timing => now + timing.cost <= begun + timing.period)
  first = if has_time { begun } else { begun + options.tick }
  Agenda {
    options,
    entries: timings.map(timing => Entry { timing, next_slot: first, recovered_at: first }),
    first_moment: first,
    latest_moment: first - options.tick,
    next_check: if timings.is_empty() { none } else { first },
  }
}

// A late call gets one round as of the present, and not one for each slot that has gone by.
// `free_times` says when each view should be done with the refreshes that are already planned. That
// takes some working out, so it's only asked if a view is due between its slots.
pub fn Agenda.next_round(
  edit self,
  catalog: Catalog,
  now: Moment,
  free_times: fn() -> List<Moment>,
) -> Round? {
  moment = now.round_down(@options.tick)
  if moment < try @next_check or moment <= @latest_moment { return none }

  prospects = @prospects(catalog)
  postponed_to = if @has_extra_turn(prospects, moment) {
    @postponements(catalog, prospects, moment, free_times())
  } else {
    List<Moment?>.filled(prospects.size, none)
  }

  chosen = List.filled_by(prospects.size, view => {
    prospects[view].due_at <= moment and postponed_to[view] is none
  })

  in_round = with_inputs(catalog, chosen)
  var due = List<Due>()
  for view, prospect in prospects {
    edit entry = @entries[view]
    if in_round[view] {
      due.push(Due { view, late_by: entry.lateness(prospect, now) })
      entry.take_turn(moment)
    } else if prospect.due_at <= moment and postponed_to[view] is some(slot) {
      entry.postpone(slot, late_by: entry.lateness(prospect, now))
    }
  }

  @latest_moment = moment
  @next_check = @entries.map(entry => entry.due_at()).min()
  Round { moment, due }
}

// One refresh serves for every turn that the view was waiting for, up to its next slot.
fn Entry.take_turn(edit self, moment: Moment) {
  @next_slot += (moment - @next_slot).round_down(@timing.period) + @timing.period
  @owed_turn = none
  @bridging_turn = none
  @was_canceled = false
  @late_by = 0s
  @first_build = :settled
}

// Whatever the view was due for, it's owed one turn at this slot instead.
fn Entry.postpone(edit self, slot: Moment, late_by: Duration) {
  @owed_turn = slot
  @bridging_turn = none
  @was_canceled = false
  @late_by = late_by
}

// Returns how long each view has been due while nobody asked.
pub fn Agenda.lateness(self, catalog: Catalog, now: Moment) -> List<Duration> {
  prospects = @prospects(catalog)
  List.filled_by(prospects.size, view => @entries[view].lateness(prospects[view], now))
}

fn Entry.lateness(self, prospect: Prospect, now: Moment) -> Duration {
  max(@late_by + max(now - prospect.due_at, 0s), 0s)
}

fn Agenda.prospects(self, catalog: Catalog) -> List<Prospect> {
  var all = List<Prospect>()
  for view, entry in @entries {
    var is_blocked = false, recovered_at = entry.recovered_at
    for input in catalog.views[view].inputs {
      is_blocked = is_blocked or all[input].healthy_since is none
      recovered_at = max(recovered_at, all[input].healthy_since else recovered_at)
    }

    is_failing = is_blocked or entry.backoff is not none
    var due_at = entry.due_at()
    if entry.was_canceled and not is_blocked { due_at = min(due_at, recovered_at) }
    all.push(Prospect { healthy_since: if is_failing { none } else { recovered_at }, due_at })
  }

  all
}

fn Agenda.has_extra_turn(self, prospects: [Prospect], moment: Moment) -> Bool {
  for view, entry in @entries {
    if prospects[view].due_at <= moment < entry.next_slot { return true }
  }

  false
}

// Returns for each view a later slot to wait for, if a round as of the moment would make it or a
// view below it late.
//
// A retry brings its inputs along between their slots. One that's healthy has to be done with that
// by the time its next regular refresh would start, or its reader's failure would cost it its lag.
// The same goes for any other extra turn. A view never waits at its slot, since that's also one for
// all of its inputs.
fn Agenda.postponements(
  self,
  catalog: Catalog,
  prospects: [Prospect],
  moment: Moment,
  free_times: [Moment],
) -> List<Moment?> {
  var postponed_to = List<Moment?>(), ends = List<Moment>()
  for view, entry in @entries {
    var starts_at = free_times[view], room_at = moment
    for input in catalog.views[view].inputs {
      starts_at = max(starts_at, ends[input])
      room_at = max(room_at, postponed_to[input] else moment)
    }

    ends_at = starts_at + entry.extra_turn_cost(catalog.views[view].declared)

    // A bystander is healthy, and would only be refreshed for a reader's sake.
    is_bystander = prospects[view].due_at > moment and prospects[view].healthy_since is not none
    is_too_late = if is_bystander {
      entry.delay_at_slot(ends_at) > 0s
    } else {
      entry.should_wait_to_build(moment, ends_at)
    }

    if is_too_late { room_at = max(room_at, entry.next_slot) }
    postponed_to.push(if room_at > moment and entry.next_slot > moment { room_at } else { none })
    ends.push(ends_at)
  }

  postponed_to
}

// Returns how long the refresh at its next slot would be held up by one that ends at this time.
fn Entry.delay_at_slot(self, ends_at: Moment) -> Duration {
  usual_wait = @timing.latency - @timing.cost
  ends_at - (@next_slot + usual_wait)
}

// Adds all that the chosen views read, by way of any number of layers.
fn with_inputs(catalog: Catalog, take chosen: List<Bool>) -> List<Bool> {
  for view, node in reverse catalog.views {
    if not chosen[view] { continue }
    for input in node.inputs { chosen[input] = true }
  }

  chosen
}

fn Entry.due_at(self) -> Moment {
  min(@bridging_turn else @next_slot, @owed_turn else @next_slot)
}

// `unplanned` has the views that the failure left with no later refresh. They all get the same time
// to retry, so that one round serves them.
pub fn Agenda.note_failure(edit self, failed: Size, unplanned: [Size], now: Moment) {
  backoff =
    @entries[failed].backoff.map(last => last * 2) else max(@options.retry_delay, @options.tick)
  @entries[failed].backoff = backoff
  retry_at = (now + backoff).round_up(@options.tick)
  for view in unplanned {
    @entries[view].owed_turn = retry_at
    @entries[view].was_canceled = view != failed
    @check_by(retry_at)
  }
}

pub fn Agenda.note_success(edit self, view: Size, now: Moment) {
  if @entries[view].backoff.take() is none { return }

  // Its readers may have been waiting for it to recover.
  recovered_at = @soonest(now)
  @entries[view].recovered_at = recovered_at
  @check_by(recovered_at)
}

// Gives an extra turn at once to each of these views, which has or will have a damaged version.
pub fn Agenda.note_damage(edit self, damaged: [Size], now: Moment) {
  claim every view in damaged { @is_due_at_once(view, now) }

  soonest = @soonest(now)
  for view in damaged {
    @entries[view].owed_turn = min(soonest, @entries[view].owed_turn else soonest)
    @check_by(soonest)
  }
}

// Whether the view is due in the very next round, and the caller is told to ask for that round.
pub spec fn Agenda.is_due_at_once(self, view: Size, now: Moment) -> Bool {
  view < @entries.size
    and @entries[view].due_at() <= @soonest(now)
    and @next_check is some(check)
    and check <= @soonest(now)
}

// The moment of a round that's planned at once.
fn Agenda.soonest(self, now: Moment) -> Moment {
  max(now.round_down(@options.tick), @latest_moment + @options.tick)
}

fn Agenda.check_by(edit self, moment: Moment) { @next_check = min(moment, @next_check else moment) }

Entry is Bytes {
  is_saved = true
  version = 2
  fn upgrade(take old: EntryV1) -> Entry {
    Entry {
      timing: old.timing,
      next_slot: old.next_slot,
      owed_turn: old.retry_at,
      bridging_turn: old.extra_turn,
      first_build: if old.slack is some(slack) {
        :may_wait(Margins { slack, readers_leeway: old.readers_leeway })
      } else {
        :settled
      },
      backoff: old.backoff,
      recovered_at: old.recovered_at,
      was_canceled: old.was_canceled,
      late_by: old.late_by,
    }
  }
}

// An Entry as earlier saves have it.
data EntryV1 {
  timing: Timing,
  next_slot: Moment,
  retry_at: Moment? = none,
  extra_turn: Moment? = none,
  slack: Duration? = none,
  readers_leeway: Duration? = none,
  backoff: Duration? = none,
  recovered_at: Moment,
  was_canceled: Bool = false,
  late_by: Duration = 0s,
}

EntryV1 is Bytes { removed = ["busy_until"] }
