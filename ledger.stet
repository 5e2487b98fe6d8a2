// The record of every view's versions and planned refreshes. It decides what's safe to run and to
// release, and leaves it to the planner to decide when. A view is its position in the catalog.

part carrying

import bytes { Bytes }
import graph
import ./catalog { Catalog, Node, Table, View }
import ./costs
import ./matching { Origin }
import ./track { Method, Track }

pub type Ledger {
  pub readonly catalog: Catalog,
  pub readonly tracks: List<Track>,
  // For a table that has lost changes, the moment up to which they may be missing.
  lost_through: Map<Table, Moment>,
  // For a source whose retention was altered, or that was removed, the moment up to which its
  // changes were gone by then. It's by name, since the source may be declared again.
  expired_through: Map<Text, Moment>,
  // For each view, the input whose lost changes damaged its current version, as it applied them.
  // That's just where damage began. A view that only read a damaged version has none.
  pub readonly damaged_by: List<Table?>,
}
  claim @tracks.size == @catalog.views.size and @damaged_by.size == @tracks.size

  // A loss of changes is never forgotten.
  claim every method except [lose_changes] { identical(@lost_through, old @lost_through) }
  claim every method { identical(@expired_through, old @expired_through) }
  claim every method except [finish] { @damaged_by == old @damaged_by }

  // No call, in any order, takes away a version that a refresh needs.
  claim every view, node in @catalog.views {
    every input in node.inputs { supplies(@tracks[input], @tracks[view], node.declared) }
  }

// Whether an input has all the versions that a reader needs, or is planned to make them.
pub spec fn supplies(input: Track, reader: Track, declared: View) -> Bool {
  (every moment in reader.planned { input.versions.has(moment) or input.planned.has(moment) })
    and (if reader.running is not none { input.versions.has(reader.planned[0]) })
    and if base_of(reader, declared) is some(since) { input.versions.has(since) }
}

// The moment that the view is applying changes since, or that its next incremental refresh would.
pub spec fn base_of(track: Track, declared: View) -> Moment? {
  if track.running is some(:incremental(since)) { return since }
  version = try track.usable_version()
  if declared.incremental_cost is none or track.trimmed_inputs.has(version) {
    none
  } else {
    version
  }
}

// Why a refresh is full. If several of these apply, `Ledger.cheapest_work` says which is given.
pub type WhyFull =
  | no_version
  // A redeclaration changed the view, or gave it its incremental cost.
  | unusable_version
  // The view has no incremental cost, or that would be dearer.
  | nothing_cheaper
  // This input lost changes while the view's last refresh was applying them.
  | damaged(Table)
  // A trim gave up the version of this input that it would have started from.
  | trimmed(Text)
  // The caller reported that this input has lost some of the changes that it needs.
  | lost(Table)
  // This source's log won't keep them until the refresh ends. Or they were already gone, even by a
  // loss, when the source was removed, or had expired when its retention was altered.
  | expired(Size)
  // This view, which it reads, was replaced with no record of what changed.
  | overwritten(Size)

// A refresh that has been started. `why_full` is none if it's incremental.
pub data Work { moment: Moment, method: Method, cost: Duration, why_full: WhyFull? = none }

pub fn Ledger.new(take catalog: Catalog) -> Ledger {
  tracks = List.filled(catalog.views.size, Track.new())
  damaged_by = List<Table?>.filled(tracks.size, none)
  Ledger { catalog, tracks, lost_through: Map(), expired_through: Map(), damaged_by }
}

pub data SavedLedger {
  catalog: Catalog,
  tracks: List<Track>,
  lost_through: Map<Table, Moment>,
  expired_through: Map<Text, Moment>,
  damaged_by: List<Table?>,
}

pub SavedLedger is Bytes { damaged_by as "gaps" }

pub Ledger is StandIn {
  fn stand_in(self) -> SavedLedger {
    SavedLedger {
      catalog: @catalog,
      tracks: @tracks,
      lost_through: @lost_through,
      expired_through: @expired_through,
      damaged_by: @damaged_by,
    }
  }

  // A save is refused if it lacks a version that one of its refreshes needs.
  fn from_stand_in(take saved: SavedLedger) -> Ledger? {
    SavedLedger { catalog, tracks, lost_through, expired_through, damaged_by } = take saved
    if tracks.size != catalog.views.size or damaged_by.size != tracks.size { return none }
    for view, node in catalog.views {
      if not node.inputs.all(input => has_all_for(tracks[input], tracks[view], node.declared)) {
        return none
      }
    }

    Ledger { catalog, tracks, lost_through, expired_through, damaged_by }
  }
}

fn has_all_for(input: Track, reader: Track, declared: View) -> Bool {
  claim result == supplies(input, reader, declared)

  if reader.running is not none and not input.versions.has(reader.planned[0]) { return false }
  if incremental_base(reader, declared) is some(since) and not input.versions.has(since) {
    return false
  }

  reader.planned.all(moment => input.versions.has(moment) or input.planned.has(moment))
}

// The view's inputs have to be planned for the moment first.
pub fn Ledger.plan(edit self, view: Size, moment: Moment) {
  require @catalog.views[view].inputs.all(input => @tracks[input].planned.has(moment))

  @tracks[view].plan(moment)
}

// Forgets a planned refresh. Its readers' refreshes for the moment have to be dropped first.
pub fn Ledger.drop(edit self, view: Size, moment: Moment) {
  require not @is_awaited(view, moment)

  @tracks[view].drop(moment)
}

// Returns the view, and those whose refreshes for the moment depend on it, in an order in which
// they can be dropped.
pub fn Ledger.dependents(self, view: Size, moment: Moment) -> List<Size> {
  require @tracks[view].planned.has(moment)
  claim result.has(view)
  claim every dependent in result {
    dependent == view or (dependent < @tracks.size and not @tracks[dependent].is_running(moment))
  }

  found = graph.reachable([view], input => {
    @catalog.views[input].readers.filter(reader => @tracks[reader].planned.has(moment))
  })

  prove every dependent in found.keys() {
    dependent < @tracks.size and @tracks[dependent].planned.has(moment)
  }

  prove every dependent in found.keys() {
    dependent == view or any input in found.keys() { @catalog.views[input].readers.has(dependent) }
  }

  // A reader can't be running while its input has yet to make the version.
  prove every input in found.keys() {
    every reader in @catalog.views[input].readers { not @tracks[reader].is_running(moment) }
  } by {
    prove not @tracks[input].versions.has(moment)
    prove @catalog.views[reader].inputs.has(input)
    prove supplies(@tracks[input], @tracks[reader], @catalog.views[reader].declared)
  }

  found.keys().sorted().reversed()
}

// Whether a planned refresh reads the view as of the moment.
pub fn Ledger.is_awaited(self, view: Size, moment: Moment) -> Bool {
  @catalog.views[view].readers.any(reader => @tracks[reader].planned.has(moment))
}

// Returns an input that has no version for the moment.
pub fn Ledger.missing_input(self, view: Size, moment: Moment) -> Size? {
  // Later inputs tend to finish later, so this usually stops sooner than a search from the front.
  try @catalog.views[view].inputs.last_where(input => not @tracks[input].versions.has(moment))
}

// Returns the moment of the view's next refresh, if that can start now.
pub fn Ledger.ready_moment(self, view: Size) -> Moment? {
  moment = try @tracks[view].planned.first()
  if @tracks[view].running is none and @missing_input(view, moment) is none { moment } else { none }
}

// Starts the view's next refresh by the cheaper method, or returns none if it isn't ready.
pub fn Ledger.start(edit self, view: Size, now: Moment) -> Work? {
  claim identical(@catalog, old @catalog)
  claim (result is none) == ((old self).ready_moment(view) is none)
  claim if result is some(work) {
    @is_running_safely(view, work.moment, work.method, needed_until: now + work.cost)
      and @is_cheapest(view, work.moment, work.method, work.cost, now)
  }

  moment = try @ready_moment(view)
  work = @cheapest_work(view, moment, now)
  @tracks[view].start(work.method, @catalog.views[view].declared.full_refresh_records_changes)
  work
}

// Whether the view's next refresh would be full, if it started now. It has to be ready.
pub fn Ledger.would_be_full(self, view: Size, now: Moment) -> Bool {
  @cheapest_work(view, @tracks[view].planned[0], now).method == :full
}

// The order of these tests is the order of blame for a full refresh.
fn Ledger.cheapest_work(self, view: Size, moment: Moment, now: Moment) -> Work {
  claim result.moment == moment
  claim if @ready_moment(view) == moment {
    @is_cheapest(view, moment, result.method, result.cost, now)
  }

  claim if result.method is :incremental(since) {
    @tracks[view].usable_version() == since
      and not @tracks[view].trimmed_inputs.has(since)
      and @damaged_by[view] is none
      and @has_every_change(@catalog.views[view], since, moment, now + result.cost)
  }

  declared = @catalog.views[view].declared
  full = Work { moment, method: :full, cost: declared.full_cost }
  if @tracks[view].current is none { return Work { ..full, why_full: :no_version } }
  since = @tracks[view].usable_version() else return Work { ..full, why_full: :unusable_version }
  estimate = costs.cheaper_method(declared, moment - since)
  if not estimate.is_incremental { return Work { ..full, why_full: :nothing_cheaper } }
  if @damaged_by[view] is some(input) { return Work { ..full, why_full: :damaged(input) } }

  // A trim lets go of the other inputs' versions too, but they aren't to blame.
  if @tracks[view].trimmed_inputs.get(since) is some(input) {
    return Work { ..full, why_full: :trimmed(input) }
  }

  // The changes have to last until the refresh is expected to end.
  if @missing_changes(view, since, moment, needed_until: now + estimate.cost) is some(why_full) {
    return Work { ..full, why_full }
  }

  Work { moment, method: :incremental(since), cost: estimate.cost }
}

// Says which is the first input to lack some changes, and why. A reported loss outranks its other
// reasons.
fn Ledger.missing_changes(
  self,
  view: Size,
  since: Moment,
  until: Moment,
  needed_until: Moment,
) -> WhyFull? {
  claim (result is none)
    == (@has_every_change(@catalog.views[view], since, until, needed_until)
      and every input in @catalog.views[view].inputs { @tracks[input].versions.has(until) })

  node = @catalog.views[view]
  for source in node.sources {
    if @has_lost_changes(:source(source), since) { return :lost(:source(source)) }

    retention = @catalog.sources[source].change_retention
    has_expired = (retention is some(kept_for) and needed_until - since > kept_for)
      or @had_expired(@catalog.sources[source].name, since)
    if has_expired { return :expired(source) }
  }

  for input in node.inputs {
    if @has_lost_changes(:view(input), since) { return :lost(:view(input)) }
    if not @tracks[input].has_changes(since, until) { return :overwritten(input) }
  }

  none
}

pub fn Ledger.has_lost_changes(self, table: Table, since: Moment) -> Bool {
  @lost_through.get(table) is some(through) and through > since
}

// Whether some of a source's changes since the moment were already gone at a redeclaration.
pub fn Ledger.had_expired(self, source: Str, since: Moment) -> Bool {
  @expired_through.get(source) is some(through) and through > since
}

// Records that the table's changes up to a moment may be missing.
pub fn Ledger.lose_changes(edit self, table: Table, through: Moment) {
  claim every since: Moment {
    @has_lost_changes(table, since)
      == (since < through or (old self).has_lost_changes(table, since))
  }

  @lost_through[table] = max(through, @lost_through.get(table) else through)
}

// If the view's running refresh is applying changes that were lost, returns the view and every
// layer that's planned to read what it makes.
pub fn Ledger.views_being_damaged(self, view: Size) -> List<Size> {
  if @loss_under_running(view) is none { return [] }
  @dependents(view, @tracks[view].planned[0])
}

// Makes the running refresh the view's current version.
pub fn Ledger.finish(edit self, view: Size) {
  require @tracks[view].running is not none
  claim if old @tracks[view].is_overwriting {
    @tracks[view].overwrites.has((old @tracks[view].planned)[0])
  }

  claim (@damaged_by[view] is not none)
    == (old @tracks[view].running is some(:incremental(since))
      and @has_lost_input(@catalog.views[view].declared, since))

  @damaged_by[view] = @loss_under_running(view)
  @tracks[view].finish()
}

// Returns an input that has lost changes which the view is applying. The refresh started with no
// such loss, so that was reported while it ran.
fn Ledger.loss_under_running(self, view: Size) -> Table? {
  claim (result is not none)
    == (@tracks[view].running is some(:incremental(since))
      and @has_lost_input(@catalog.views[view].declared, since))

  :incremental(since) = try @tracks[view].running else return none
  node = @catalog.views[view]
  for source in node.sources {
    if @has_lost_changes(:source(source), since) { return :source(source) }
  }

  for input in node.inputs {
    if @has_lost_changes(:view(input), since) { return :view(input) }
  }

  none
}

// Whether a version is current, or is read by a planned refresh, or is one that a reader's next
// incremental refresh would start from.
fn Ledger.is_needed(self, view: Size, moment: Moment) -> Bool {
  claim result == not @is_unused(view, moment)

  @tracks[view].current == moment
    or @is_awaited(view, moment)
    or @catalog.views[view].readers.any(reader => @incremental_base(reader) == moment)
}

// Returns the moments of the view's versions that are needed, oldest first.
pub fn Ledger.needed_versions(self, view: Size) -> List<Moment> {
  require view < @tracks.size
  claim every moment: Moment {
    result.has(moment) == (@tracks[view].versions.has(moment) and not @is_unused(view, moment))
  }

  @tracks[view].versions.keys().filter(moment => @is_needed(view, moment)).sorted()
}

fn Ledger.incremental_base(self, view: Size) -> Moment? {
  incremental_base(@tracks[view], @catalog.views[view].declared)
}

fn incremental_base(track: Track, declared: View) -> Moment? {
  // The view may have lost its incremental cost since the refresh started.
  if track.running is some(:incremental(since)) { return since }
  if declared.incremental_cost is none { return none }
  version = try track.usable_version()
  if track.trimmed_inputs.has(version) { none } else { version }
}

// Gives up the view's old versions, so that no reader holds them to start from.
pub fn Ledger.trim(edit self, view: Size) {
  require view < @tracks.size
  claim @is_trimmed_from(old self, view)
  claim if (old @tracks[view]).has_no_old_versions() { identical(self, old self) }

  trimmed = @tracks[view]
  readers = @catalog.views[view].readers
  for at, reader in readers {
    invariant every other, before in old @tracks {
      if readers[..at].has(other) {
        @tracks[other].is_trimmed_from(before, trimmed)
      } else {
        identical(@tracks[other], before)
      }
    }

    @tracks[reader].note_trim(@catalog.name(view), trimmed)
  }
}

// Forgets the view's versions that aren't needed, and returns their moments.
pub fn Ledger.release(edit self, view: Size) -> List<Moment> {
  claim every moment in result {
    @is_unused(view, moment) and not @tracks[view].versions.has(moment)
  }

  claim every moment, _ in @tracks[view].versions { not @is_unused(view, moment) }
  claim @has_same_plans(old self)
  claim every moment: Moment {
    @tracks[view].versions.has(moment)
      == ((old self).tracks[view].versions.has(moment) and not result.has(moment))
  }

  unneeded = @tracks[view].versions.keys().filter(moment => not @is_needed(view, moment))
  prove every moment in unneeded { @is_unused(view, moment) }
  @tracks[view].release(unneeded)
  unneeded
}

// Returns the oldest moment that any of these views will read its inputs as of, or read changes
// since. `limit` is returned if that's older.
pub fn Ledger.oldest_read(self, readers: [Size], limit: Moment) -> Moment {
  claim result <= limit
  claim every reader in readers { @reads_nothing_before(reader, result) }

  var oldest = limit
  for reader in readers {
    if @tracks[reader].planned.first() is some(next) { oldest = min(oldest, next) }
    if @incremental_base(reader) is some(since) { oldest = min(oldest, since) }
  }

  oldest
}

// Whether the view is being refreshed as of the moment, from inputs that all have a version for it,
// and incrementally only if it has every change.
pub spec fn Ledger.is_running_safely(
  self,
  view: Size,
  moment: Moment,
  method: Method,
  needed_until: Moment,
) -> Bool {
  view < @tracks.size
    and @tracks[view].running == method
    and @tracks[view].planned[0] == moment
    and (every input in @catalog.views[view].inputs { @tracks[input].versions.has(moment) })
    and if method is :incremental(since) {
      @tracks[view].current == since
        and not @tracks[view].is_changed
        and not @tracks[view].trimmed_inputs.has(since)
        and @damaged_by[view] is none
        and @has_every_change(@catalog.views[view], since, moment, needed_until)
    }
}

// Whether the refresh is incremental just when that's possible and no dearer, and has its method's
// cost.
pub spec fn Ledger.is_cheapest(
  self,
  view: Size,
  moment: Moment,
  method: Method,
  cost: Duration,
  now: Moment,
) -> Bool {
  node = @catalog.views.get(view) else return false
  if view < @tracks.size
      and @tracks[view].usable_version() is some(since)
      and not @tracks[view].trimmed_inputs.has(since)
      and @damaged_by[view] is none
      and node.declared.incremental_cost is some(price) {
    time = costs.incremental_time(price, moment - since)
    if time <= node.declared.full_cost
        and @has_every_change(node, since, moment, needed_until: now + time) {
      return method == :incremental(since) and cost == time
    }
  }

  method == :full and cost == node.declared.full_cost
}

// Whether a loss has been reported, by any name that the view reads, of changes since the moment.
pub spec fn Ledger.has_lost_input(self, declared: View, since: Moment) -> Bool {
  any name in declared.inputs {
    @catalog.find(name) is some(table) and @has_lost_changes(table, since)
  }
}

// Whether the name is a source's, or that of a view which has a version for the moment.
pub spec fn Ledger.can_read(self, name: Str, moment: Moment) -> Bool {
  table = @catalog.find(name) else return false
  match table {
    :source(_) => true
    :view(view) => view < @tracks.size and @tracks[view].versions.has(moment)
  }
}

pub spec fn Ledger.has_every_change(
  self,
  node: Node,
  since: Moment,
  until: Moment,
  needed_until: Moment,
) -> Bool {
  (every source in node.sources {
    not @has_lost_changes(:source(source), since)
      and not (@catalog.sources.get(source) is some(log) and @had_expired(log.name, since))
      and if @catalog.sources.get(source)?.change_retention is some(retention) {
        needed_until - since <= retention
      }
  })
    and every input in node.inputs {
      input < @tracks.size
        and not @has_lost_changes(:view(input), since)
        and @tracks[input].versions.has(since)
        and every overwrite in @tracks[input].overwrites { not since < overwrite <= until }
    }
}

// Whether a version isn't current, and no view is planned to read it or may apply changes since it.
pub spec fn Ledger.is_unused(self, view: Size, moment: Moment) -> Bool {
  view < @tracks.size and @tracks[view].current != moment and every reader, node in @catalog.views {
    if node.inputs.has(view) {
      not @tracks[reader].planned.has(moment) and base_of(@tracks[reader], node.declared) != moment
    }
  }
}

// Whether a planned refresh reads the version, or a running one is applying changes since it.
pub spec fn Ledger.is_being_read(self, view: Size, moment: Moment) -> Bool {
  any reader, node in @catalog.views {
    node.inputs.has(view)
      and (@tracks[reader].planned.has(moment) or @tracks[reader].running == :incremental(moment))
  }
}

pub spec fn Ledger.reads_nothing_before(self, view: Size, oldest: Moment) -> Bool {
  view < @tracks.size
    and (every moment in @tracks[view].planned { oldest <= moment })
    and if base_of(@tracks[view], @catalog.views[view].declared) is some(since) { oldest <= since }
}

pub spec fn Ledger.has_same_plans(self, other: Ledger) -> Bool {
  identical(@catalog, other.catalog) and every view, track in @tracks {
    track.planned == other.tracks[view].planned and track.current == other.tracks[view].current
  }
}

pub spec fn Ledger.plans_nothing_new(self, before: Ledger) -> Bool {
  @tracks.size == before.tracks.size and every view, track in @tracks {
    every moment in track.planned { before.tracks[view].planned.has(moment) }
  }
}

pub spec fn Ledger.has_same_versions(self, other: Ledger) -> Bool {
  @tracks.size == other.tracks.size and every view, track in @tracks {
    identical(track.versions, other.tracks[view].versions)
      and track.current == other.tracks[view].current
      and track.overwrites == other.tracks[view].overwrites
      and track.is_changed == other.tracks[view].is_changed
      and track.unusable_through == other.tracks[view].unusable_through
  }
}

// Whether the view's readers can no longer go on from its old versions, and nothing else is new.
pub spec fn Ledger.is_trimmed_from(self, before: Ledger, view: Size) -> Bool {
  view < @tracks.size == before.tracks.size and every reader, node in @catalog.views {
    if node.inputs.has(view) {
      @tracks[reader].is_trimmed_from(before.tracks[reader], before.tracks[view])
    } else {
      identical(@tracks[reader], before.tracks[reader])
    }
  }
}

pub spec fn Ledger.keeps_trims(self, before: Ledger) -> Bool {
  @tracks.size == before.tracks.size
    and every view, track in @tracks { track.keeps_trims(before.tracks[view]) }
}

pub spec fn Ledger.has_same_losses(self, other: Ledger) -> Bool {
  identical(@lost_through, other.lost_through)
    and identical(@expired_through, other.expired_through)
}

// Whether the refresh of the view that was running before, if any, still is.
pub spec fn Ledger.keeps_running(self, before: Ledger, view: Int) -> Bool {
  0 <= view < @tracks.size == before.tracks.size
    and if before.tracks[view].running is not none {
      @tracks[view].running == before.tracks[view].running
        and @tracks[view].planned[0] == before.tracks[view].planned[0]
        and @tracks[view].is_overwriting == before.tracks[view].is_overwriting
    }
}
