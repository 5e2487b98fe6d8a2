// Gives a planner new declarations, and keeps all the work that still holds under them.

part of lagviews

pub type RedeclarationError =
  // This view would be changed or removed, so its refresh has to be reported first.
  | still_running(Text)
  | tick_changed

pub RedeclarationError is Shown {
  fn text(self) -> Text {
    match self {
      :still_running(view) => "{view} can't be changed or removed while it's being refreshed"
      :tick_changed => "a planner's tick can't be changed"
    }
  }
}

// Replaces all the sources and views, and the options if they're given. Views are matched by name,
// and only those that are new, or whose revision or inputs differ, are rebuilt.
pub fn Planner.redeclare(
  edit self,
  sources: [Source],
  views: [View],
  now: Moment,
  options: Options? = none,
) fails DeclarationError | ScheduleError | RedeclarationError {
  claim if fails { identical(self, old self) }
  claim if succeeds { @ledger.catalog.declares(sources, views) }
  claim @ledger.carries_views(old @ledger) and @ledger.carries_losses(old @ledger)

  // Just the versions of the removed views are added to those that are waiting to be released.
  claim @has_orphans_of(old self)

  // A view's lag counts from where it did, and a new one's from now.
  claim @is_timed_from(old self, max(old @now, now))

  chosen = options else @agenda.options
  if chosen.tick != @agenda.options.tick { fail RedeclarationError.tick_changed }

  declared = Catalog.new(sources, views)
  timings = schedule.timings(declared, chosen)
  if chosen == @agenda.options and @already_has(declared, timings) { return }

  origins = matching.origins(@ledger.catalog, declared)
  replaced = matching.replaced(@ledger.catalog, origins)
  if replaced.first_where(view => @ledger.tracks[view].running is not none) is some(view) {
    fail RedeclarationError.still_running(@ledger.catalog.name(view))
  }

  @now = max(@now, now)
  @cancel_refreshes(replaced)
  self = @redeclared(declared, origins, timings, chosen)
}

spec fn Planner.has_orphans_of(self, before: Planner) -> Bool {
  every version: Version {
    @orphans.has(version)
      == (before.orphans.has(version) or before.is_left_behind(version, @ledger.catalog))
  }
}

spec fn Planner.is_left_behind(self, version: Version, declared: Catalog) -> Bool {
  view = @ledger.catalog.find_view(version.view) else return false
  view < @ledger.tracks.size
    and @ledger.tracks[view].versions.has(version.as_of)
    and not declared.has_view(version.view)
}

spec fn Planner.is_timed_from(self, before: Planner, now: Moment) -> Bool {
  every view, node in @ledger.catalog.views {
    if before.ledger.catalog.find_view(node.declared.name) is some(was) {
      was < before.watches.size and @watches[view].fresh_as_of == before.watches[was].fresh_as_of
    } else {
      @watches[view].fresh_as_of == now
    }
  }
}

// Whether these are the planner's own declarations and periods, in any order.
fn Planner.already_has(self, declared: Catalog, timings: [Timing]) -> Bool {
  Set.of(declared.sources) == Set.of(@ledger.catalog.sources)
    and Set.of(declared.declared_views()) == Set.of(@ledger.catalog.declared_views())
    and Set.of(timings) == Set.of(@timings)
}

// Drops all that's planned for the views, and the refreshes that were waiting for it. Their new
// inputs may not be readable as of those moments.
fn Planner.cancel_refreshes(edit self, views: [Size]) {
  require views.all(view => @ledger.tracks[view].running is none)
  claim every view, before in old @ledger.tracks { @ledger.tracks[view].goes_on_from(before) }
  claim @ledger.plans_nothing_new(old @ledger)

  waits = @input_holdups(@now)
  for view in views {
    invariant @ledger.keeps_trims(old @ledger) and @ledger.plans_nothing_new(old @ledger)

    cancellation = @watches[view].cancellation(@now, waits[view]) else continue
    while @ledger.tracks[view].planned.first() is some(moment) {
      for dependent in @ledger.dependents(view, moment) { @drop(dependent, moment, cancellation) }
    }
  }
}

fn Planner.redeclared(
  self,
  take declared: Catalog,
  origins: [Origin],
  take timings: List<Timing>,
  options: Options,
) -> Planner {
  proved require matching.are_origins(@ledger.catalog, declared, origins)
  proved require schedule.meets_lags(declared, timings)
  claim identical(result.ledger.catalog, old declared) and result.now == @now
  claim result.ledger.carries_views(@ledger) and result.ledger.carries_losses(@ledger)
  claim result.is_timed_from(self, @now) and result.has_orphans_of(self)

  ledger = @ledger.redeclared(declared, origins, @now, planned_through: @agenda.latest_moment)
  are_upset = matching.upset(ledger.catalog, origins)
  ends = expected_ends(ledger, @now, view => {
    @watches[origins[view].was() else panic("a new view isn't running")].current_run()
  })

  watches = List.filled_by(timings.size, view => {
    lag = ledger.catalog.views[view].declared.max_lag
    was = origins[view].was() else return Watch.added(timings[view], lag, @now)
    replaced_at = ends[view].values().first() else @now
    @watches[was].redeclared(timings[view], lag, are_upset[view], @now, replaced_at)
  })

  standings = List.filled_by(timings.size, view => agenda.Standing {
    origin: origins[view],
    is_upset: are_upset[view],
    timing: timings[view],
    last_moment: ledger.tracks[view].planned.last() else ledger.tracks[view].current,
  })

  Planner {
    agenda: @agenda.redeclared(@ledger.catalog, ledger.catalog, standings, options, @now),
    ready: Lineup.of(ledger, watches, copy @ready.precedence),
    orphans: copy @orphans + @versions_outside(ledger.catalog),
    started_at: proof_only(watches.map(watch => watch.fresh_as_of)),
    timings,
    ledger,
    watches,
    now: @now,
  }
}

// Returns the versions of the views that aren't in the catalog.
fn Planner.versions_outside(self, declared: Catalog) -> List<Version> {
  claim every version: Version { result.has(version) == @is_left_behind(version, declared) }

  var all = List<Version>()
  for view, node in @ledger.catalog.views {
    invariant every version: Version {
      all.has(version)
        == (@is_left_behind(version, declared)
          and @ledger.catalog.find_view(version.view) is some(at)
          and at < view)
    }

    if not declared.has_view(node.declared.name) {
      all.append(@versions_of(view, @ledger.tracks[view].versions.keys()))
    }
  }

  all
}
