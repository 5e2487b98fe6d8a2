// Carries a ledger over to new declarations, in which every table may have a new position.

part of ledger

// Whether each view has the versions, the running refresh and the debts that it had under its name.
pub spec fn Ledger.carries_views(self, before: Ledger) -> Bool {
  every view, node in @catalog.views {
    if before.catalog.find_view(node.declared.name) is some(was) {
      was < before.tracks.size
        and @tracks[view].goes_on_from(before.tracks[was])
        and @tracks[view].keeps_trims(before.tracks[was])
        and (every moment in @tracks[view].planned { before.tracks[was].planned.has(moment) })
        and if matching.is_same_query(
          before.catalog,
          before.catalog.views[was].declared,
          @catalog,
          node.declared,
        ) {
          @tracks[view].is_changed == before.tracks[was].is_changed
            and (@damaged_by[view] is none) == (before.damaged_by[was] is none)
        } else {
          @tracks[view].is_changed
        }
    } else {
      @tracks[view].current is none and @tracks[view].planned.size == 0
    }
  }
}

// Whether each source and view that stays has just the losses that it had.
pub spec fn Ledger.carries_losses(self, before: Ledger) -> Bool {
  has_losses_of(before, @catalog, @lost_through)
}

spec fn has_losses_of(before: Ledger, after: Catalog, losses: Map<Table, Moment>) -> Bool {
  (every at, source in after.sources {
    if before.catalog.find_source(source.name) is some(was) {
      losses.get(:source(at)) == before.lost_through.get(:source(was))
    }
  })
    and every at, node in after.views {
      if before.catalog.find_view(node.declared.name) is some(was) {
        losses.get(:view(at)) == before.lost_through.get(:view(was))
      }
    }
}

// A changed view's refreshes have to be dropped first. Any refresh that's planned from now on has
// to be for a later moment than `planned_through`.
pub fn Ledger.redeclared(
  self,
  take after: Catalog,
  origins: [Origin],
  now: Moment,
  planned_through: Moment,
) -> Ledger {
  proved require matching.are_origins(@catalog, after, origins)
  claim identical(result.catalog, old after)
  claim result.carries_views(self) and result.carries_losses(self)

  tracks =
    List.filled_by(origins.size, view => @carried_track(origins[view], after.views[view].declared))

  prove every view, node in after.views {
    every input in node.inputs { supplies(tracks[input], tracks[view], node.declared) }
  } by {
    if origins[view] is :kept(was) { matching.keeps_inputs(@catalog, after, origins, view, was) }
  }

  damaged_by = origins.map(origin => @carried_damage(origin, after))
  lost_through = @carried_losses(after)

  // If a removed source comes back, its readers will start afresh, and won't need older changes.
  var expired_through = @expiries(after, now)
  expired_through.retain(
    (name, through) => after.find_source(name) is not none or through > planned_through
  )
  Ledger { catalog: after, tracks, lost_through, expired_through, damaged_by }
}

fn Ledger.carried_track(self, origin: Origin, declared: View) -> Track {
  claim if origin.was() is some(was) {
    result.goes_on_from(@tracks[was])
      and result.keeps_trims(@tracks[was])
      and result.planned == @tracks[was].planned
      and result.is_changed == (@tracks[was].is_changed or origin is :changed(_))
  } else {
    result.current is none
  }

  // It needs no version of an input that it didn't need before.
  claim if origin is :kept(was) {
    base_of(result, declared) is none
      or base_of(result, declared) == base_of(@tracks[was], @catalog.views[was].declared)
  } else {
    result.planned.size == 0 and base_of(result, declared) is none
  }

  was = origin.was() else return Track.new()
  var track = copy @tracks[was]
  if origin is :changed(_) { track.note_change() }
  if declared.incremental_cost is not none
      and @catalog.views[was].declared.incremental_cost is none {
    track.note_new_incremental_cost()
  }

  track
}

// A changed view refreshes in full anyway, and may no longer read the table.
fn Ledger.carried_damage(self, origin: Origin, after: Catalog) -> Table? {
  :kept(was) = origin else return none
  @moved(try @damaged_by[was], after) else panic("a view that's kept has kept its inputs")
}

fn Ledger.carried_losses(self, after: Catalog) -> Map<Table, Moment> {
  claim has_losses_of(self, after, result)

  var losses = Map<Table, Moment>()
  for at, source in after.sources {
    invariant every table, _ in losses { table is :source(done) and done < at }
    invariant every done in 0..at {
      if @catalog.find_source(after.sources[done].name) is some(from) {
        losses.get(:source(done)) == @lost_through.get(:source(from))
      }
    }

    was = @catalog.find_source(source.name) else continue
    if @lost_through.get(:source(was)) is some(through) { losses[:source(at)] = through }
  }

  spec of_sources = losses
  for at, node in after.views {
    invariant every source: Size {
      losses.get(:source(source)) == of_sources.get(:source(source))
    }

    invariant every view: Size { view < at or not losses.has(:view(view)) }
    invariant every done in 0..at {
      if @catalog.find_view(after.views[done].declared.name) is some(from) {
        losses.get(:view(done)) == @lost_through.get(:view(from))
      }
    }

    was = @catalog.find_view(node.declared.name) else continue
    if @lost_through.get(:view(was)) is some(through) { losses[:view(at)] = through }
  }

  losses
}

// Adds to `expired_through` what's gone by now, and that the new declarations wouldn't show.
fn Ledger.expiries(self, after: Catalog, now: Moment) -> Map<Text, Moment> {
  var all = copy @expired_through
  for at, source in @catalog.sources {
    moved = after.find_source(source.name)
    if moved is some(to) and after.sources[to] == source { continue }
    if source.change_retention is some(kept_for) { raise(edit all, source.name, now - kept_for) }
    if moved is none and @lost_through.get(:source(at)) is some(through) {
      raise(edit all, source.name, through)
    }
  }

  all
}

fn raise(edit moments: Map<Text, Moment>, name: Str, to: Moment) {
  moments[name] = max(to, moments.get(name) else to)
}

// Returns where the table is in the new catalog, unless it's removed.
fn Ledger.moved(self, table: Table, after: Catalog) -> Table? {
  name = @catalog.table_name(table)
  match table {
    :source(_) => :source(try after.find_source(name))
    :view(_) => :view(try after.find_view(name))
  }
}
