// Decides whether a view that a redeclaration adds is built at once, or waits for its first slot.
//
// A build at once may still be running at that slot, and hold up the refreshes behind it. So the
// view waits if that would cost it or a reader a miss, unless waiting would cost one too.
//
// A version is at its oldest just as it's replaced, which is usually a period and a latency after
// its moment. Each choice is judged by its overrun: how much older than that a version would get.

part of agenda

type FirstBuild =
  // The view is new, and each round before its slot has to choose whether to build it.
  | may_wait(Margins)
  // There's no such choice to make, so the view takes its turns as any other does. Planning its
  // build settles it, and so does finding that it can't afford to wait. It never becomes unsettled.
  | settled

// What a build at once has to stay within.
data Margins {
  // The largest overrun that costs neither the view nor any layer above it a miss.
  slack: Duration,
  // How long it can delay the new readers that have the same first slot, if there are any.
  readers_leeway: Duration? = none,
}

// Works out which views may wait, at a redeclaration. One that's still waiting from an earlier
// redeclaration is weighed again.
fn Agenda.weigh_first_builds(edit self, catalog: Catalog, standings: [Standing], now: Moment) {
  for view, slack in @slacks(catalog) {
    edit entry = @entries[view]
    if standings[view].origin != :added and entry.first_build == :settled { continue }

    can_afford_to_wait = entry.overrun_if_built_at_slot(catalog.views[view].declared, now) <= slack
    entry.first_build = if can_afford_to_wait { :may_wait(Margins { slack }) } else { :settled }
  }

  @leave_time_for_new_readers(catalog, now)
}

// Whether it may wait, and a build as of this moment, ending at this time, is outside its margins.
fn Entry.should_wait_to_build(self, as_of: Moment, ends_at: Moment) -> Bool {
  :may_wait(margins) = @first_build else return false
  @overrun_if_built_at_once(as_of, ends_at) > margins.slack
    or (margins.readers_leeway is some(leeway) and @delay_at_slot(ends_at) > max(leeway, 0s))
}

// How long a refresh between its slots is taken to run, in deciding whether there's time for it.
fn Entry.extra_turn_cost(self, declared: View) -> Duration {
  if @first_build is :may_wait(_) { declared.full_cost } else { @timing.cost }
}

// Returns for each view the least time that it, or any layer above it, has to spare in its lag.
fn Agenda.slacks(self, catalog: Catalog) -> List<Duration> {
  var slacks = List.filled_by(@entries.size, view => {
    timing = @entries[view].timing
    catalog.views[view].declared.max_lag - timing.period - timing.latency
  })

  for view, node in reverse catalog.views {
    for input in node.inputs { slacks[input] = min(slacks[input], slacks[view]) }
  }

  slacks
}

// A build at once may delay a view's refresh at its first slot. A new reader with the same slot is
// delayed as much, and may be too busy to work that off as quickly.
fn Agenda.leave_time_for_new_readers(edit self, catalog: Catalog, now: Moment) {
  for reader, node in reverse catalog.views {
    leeway = @entries[reader].leeway_at_slot(node.declared, now) else continue
    slot = @entries[reader].next_slot
    for input in node.inputs {
      if @entries[input].next_slot != slot { continue }
      if edit @entries[input].first_build is :may_wait(margins) {
        margins.readers_leeway = min(leeway, margins.readers_leeway else leeway)
      }
    }
  }
}

// If it may wait for its slot, returns how long its build could be delayed there without a miss.
fn Entry.leeway_at_slot(self, declared: View, now: Moment) -> Duration? {
  :may_wait(margins) = @first_build else return none
  own = margins.slack - @overrun_if_built_at_slot(declared, now)
  readers = margins.readers_leeway else return own

  // A build that's longer than usual has already used up some of what its readers can bear.
  min(own, readers - (declared.full_cost - @timing.cost))
}

fn Entry.overrun_if_built_at_once(self, as_of: Moment, ends_at: Moment) -> Duration {
  // The refreshes at its first two slots run straight after the build. The first replaces the
  // build's version, and the second the first's. Later ones do better, as a period has idle time.
  first_ends_at = ends_at + @timing.cost
  second_ends_at = ends_at + @timing.cost * 2
  var oldest_age = max(first_ends_at - as_of, second_ends_at - @next_slot)

  // But the first is skipped if it's still waiting at a slot after it should have ended. The
  // build's version then has to last until that slot's refresh ends.
  skipped_at = @next_slot + @timing.latency.round_down(@timing.period) + @timing.period
  if ends_at >= skipped_at {
    oldest_age = max(oldest_age, skipped_at + @timing.latency - as_of)
  }

  oldest_age - @timing.period - @timing.latency
}

fn Entry.overrun_if_built_at_slot(self, declared: View, now: Moment) -> Duration {
  // The build ends this much later than a usual refresh at that slot would.
  excess = declared.full_cost - @timing.cost

  // Until then the lag counts from now, so the wait for the slot takes the place of the usual
  // period. After that, the build's version lasts at least while the refresh behind it runs.
  excess + max(@next_slot - now, @timing.cost) - @timing.period
}
