// Carries a ledger over to new declarations, in which every table may have a new position.

part of ledger

// A changed view's refreshes have to be dropped first. Any refresh that's planned from now on has
// to be for a later moment than `planned_through`.
pub fn Ledger.redeclared(
  self,
  take after: Catalog,
  origins: [Origin],
  now: Moment,
  planned_through: Moment,
) -> Ledger {
  tracks =
    List.filled_by(origins.size, view => @carried_track(origins[view], after.views[view].declared))
  gaps = origins.map(origin => @carried_gap(origin, after))
  lost_through = @carried_losses(after)

  // If a removed source comes back, its readers will start afresh, and won't need older changes.
  var expired_through = @expiries(after, now)
  expired_through.retain(
    (name, through) => after.find_source(name) is not none or through > planned_through
  )
  Ledger { catalog: after, tracks, lost_through, expired_through, gaps }
}

fn Ledger.carried_track(self, origin: Origin, declared: View) -> Track {
  was = origin.was() else return Track.new()
  var track = copy @tracks[was]
  if origin is :changed(_) { track.note_change() }
  if declared.incremental_cost is not none
      and @catalog.views[was].declared.incremental_cost is none {
    track.note_new_incremental_cost()
  }

  track
}

// A changed view refreshes in full anyway, and may no longer read the table.
fn Ledger.carried_gap(self, origin: Origin, after: Catalog) -> Table? {
  :kept(was) = origin else return none
  @moved(try @gaps[was], after) else panic("a view that's kept has kept its inputs")
}

fn Ledger.carried_losses(self, after: Catalog) -> Map<Table, Moment> {
  var losses = Map<Table, Moment>()
  for table, through in @lost_through {
    if @moved(table, after) is some(moved) { losses[moved] = through }
  }

  losses
}

// Adds to `expired_through` what's gone by now, and that the new declarations wouldn't show.
fn Ledger.expiries(self, after: Catalog, now: Moment) -> Map<Text, Moment> {
  var all = copy @expired_through
  for at, source in @catalog.sources {
    moved = after.find_source(source.name)
    if moved is some(to) and after.sources[to] == source { continue }
    if source.change_retention is some(kept_for) { raise(edit all, source.name, now - kept_for) }
    if moved is none and @lost_through.get(:source(at)) is some(through) {
      raise(edit all, source.name, through)
    }
  }

  all
}

fn raise(edit moments: Map<Text, Moment>, name: Str, to: Moment) {
  moments[name] = max(to, moments.get(name) else to)
}

// Returns where the table is in the new catalog, unless it's removed.
fn Ledger.moved(self, table: Table, after: Catalog) -> Table? {
  name = @catalog.table_name(table)
  match table {
    :source(_) => :source(try after.find_source(name))
    :view(_) => :view(try after.find_view(name))
  }
}
