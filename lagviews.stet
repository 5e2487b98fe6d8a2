// Plans refreshes for layered views, so that each stays within its allowed lag and always combines
// inputs from the same moment.
//
// A Planner does no work, and reads no clock. Its caller asks it what to start, runs that, and
// reports back. If a call's `now` is earlier than a previous one, the later time is used.

pub module

part forecast, redeclaring, saving

import bytes { Bytes }
import crc
import ./agenda { Agenda, Round }
import ./catalog { Catalog, Table }
import ./delays { Blame, Interruption, Watch }
import ./ledger { Ledger, WhyFull }
import ./lineup { Lineup, Precedence }
import ./matching { Origin }
import ./schedule
import ./track

pub type Source = catalog.Source
pub type View = catalog.View
pub type IncrementalCost = catalog.IncrementalCost
pub type DeclarationError = catalog.DeclarationError
pub type UnknownInput = catalog.UnknownInput
pub type Options = schedule.Options
pub type Percent = schedule.Percent
pub type Tick = schedule.Tick
pub type Timing = schedule.Timing
pub type ScheduleError = schedule.ScheduleError
pub type ShortLog = schedule.ShortLog
pub type Method = track.Method
pub type Miss = delays.Miss
pub type Cause = delays.Cause
pub type Reason = delays.Reason

// An order to make a new version of a view, by reading every one of its inputs as of `as_of`.
pub data Refresh { view: Text, as_of: Moment, method: Method, estimated_cost: Duration }

// A view's contents as of a moment.
pub data Version { view: Text, as_of: Moment }

pub data UnknownName { name: Text }

pub UnknownName is Shown {
  fn text(self) -> Text { "{@name} isn't a declared source or view" }
}

// The name may be a source's.
pub data UnknownView { name: Text }

pub UnknownView is Shown {
  fn text(self) -> Text { "{@name} isn't a declared view" }
}

// The refresh was already reported, or didn't come from this planner.
pub data NotRunning { view: Text, as_of: Moment }

pub NotRunning is Shown {
  fn text(self) -> Text { "no refresh of {@view} as of {@as_of} is running" }
}

pub type Planner {
  // What to expect of each view. A view comes after its inputs.
  pub readonly timings: List<Timing>,
  ledger: Ledger,
  agenda: Agenda,
  watches: List<Watch>,
  ready: Lineup,
  // The versions of removed views, until they're released.
  orphans: List<Version> = [],
  now: Moment,
  // What each view's lag counts from, until it has a version.
  started_at: ProofOnly<List<Moment>>,
}
  // Each view is timed against its declared lag, from the version that it really has.
  claim @watches.size == @ledger.tracks.size and @timings.size == @ledger.tracks.size
  claim @started_at.size == @ledger.tracks.size
  claim every view, watch in @watches {
    watch.timing.view == @ledger.catalog.views[view].declared.name
      and watch.max_lag == @ledger.catalog.views[view].declared.max_lag
      and watch.fresh_as_of == (@ledger.tracks[view].current else @started_at[view])
  }

  // Time never goes back.
  claim every method { @now >= old @now }

  // Nothing but a redeclaration changes the declarations.
  claim every method except [redeclare] {
    identical(@ledger.catalog, old @ledger.catalog) and @started_at == old @started_at
  }

  // The planner only knows of the versions and the losses that it was told of, and forgets none.
  claim every method except [report_success, release, redeclare] {
    @ledger.has_same_versions(old @ledger)
  }
  claim every method except [report_lost_changes, redeclare] {
    @ledger.has_same_losses(old @ledger)
  }
  claim every method except [report_success, redeclare] {
    @ledger.damaged_by == old @ledger.damaged_by
  }
  claim every method except [release, redeclare] { @orphans == old @orphans }

  // Only a trim gives up a view's start, and that lasts until the view is done with that moment.
  claim every method except [trim, redeclare] { @ledger.keeps_trims(old @ledger) }

  // A running refresh stays planned, and so holds its inputs, until it's reported.
  claim every method except [report_success, report_failure, drop, redeclare] {
    every view in 0..old @ledger.tracks.size { @ledger.keeps_running(old @ledger, view) }
  }

pub fn Planner.new(
  sources: [Source],
  views: [View],
  now: Moment,
  options: Options = Options {},
) -> Planner fails DeclarationError | ScheduleError {
  claim if succeeds { result.ledger.catalog.is_of(sources, views) }
  claim if succeeds {
    result.now == now and every start in result.started_at { start == now }
  }

  claim if succeeds { schedule.meets_lags(result.ledger.catalog, result.timings) }
  claim if succeeds {
    every state in result.ledger.tracks { state.versions.size == 0 and state.planned.size == 0 }
  }

  claim if succeeds {
    every input in result.ledger.damaged_by { input is none }
  }

  claim if succeeds {
    every table: Table {
      every since: Moment { not result.ledger.has_lost_changes(table, since) }
    }
  }

  declared = Catalog.new(sources, views)
  timings = schedule.timings(declared, options)
  Planner {
    agenda: Agenda.new(timings, options, now),
    watches: List.filled_by(timings.size, view => {
      Watch.new(timings[view], declared.views[view].declared.max_lag, now)
    }),
    started_at: proof_only(timings.map(_ => now)),
    ledger: Ledger.new(declared),
    ready: Lineup.new(),
    timings,
    now,
  }
}

// Returns the next refresh that can start, and counts it as running. Call it whenever a worker is
// free, and if it returns none, again after the next report or at `next_wakeup`.
pub fn Planner.start_next(edit self, now: Moment) -> Refresh? {
  claim if result is some(refresh) {
    any view, node in @ledger.catalog.views {
      node.declared.name == refresh.view
        and @ledger.is_running_safely(
          view,
          refresh.as_of,
          refresh.method,
          needed_until: @now + refresh.estimated_cost,
        )
        and @ledger.is_cheapest(view, refresh.as_of, refresh.method, refresh.estimated_cost, @now)
        and @ledger.tracks[view].is_overwriting
          == (refresh.method == :full
            and (@ledger.tracks[view].is_changed or not node.declared.full_refresh_records_changes))
    }
  }

  // Nothing starts without an input that was declared for it.
  claim if result is some(refresh) {
    every node in @ledger.catalog.views {
      if node.declared.name == refresh.view {
        every input in node.declared.inputs { @ledger.can_read(input, refresh.as_of) }
      }
    }
  }

  // No refresh is handed out twice, and none counts as running without being handed out.
  claim every view, node in @ledger.catalog.views {
    (@ledger.tracks[view].running is not none and old @ledger.tracks[view].running is none)
      == (result is some(refresh) and refresh.view == node.declared.name)
  }

  claim @now == max(old @now, now)

  @now = max(@now, now)
  round = @agenda.next_round(@ledger.catalog, @now, () => free_times(@ledger, @watches, @now))
  if round is some(due) { @plan(due) }

  view = try @ready.pop(@ledger, @watches, @now)
  work = @ledger.start(view, @now) else panic("a view stays ready until it's started")
  @watches[view].start(delays.Run {
    started_at: @now,
    estimate: work.cost,
    why_full: @reason_for(view, work.why_full),
    is_full: work.method == :full,
  })

  Refresh {
    view: @ledger.catalog.name(view),
    as_of: work.moment,
    method: work.method,
    estimated_cost: work.cost,
  }
}

// Returns the refreshes that haven't been reported, each just as `start_next` returned it.
pub fn Planner.running(self) -> List<Refresh> {
  claim every refresh in result { @is_running(refresh) }
  claim every view, node in @ledger.catalog.views {
    if @ledger.tracks[view].running is not none {
      any refresh in result { refresh.view == node.declared.name }
    }
  }

  var all = List<Refresh>()
  for view, state in @ledger.tracks {
    method = state.running else continue
    all.push(Refresh {
      view: @ledger.catalog.name(view),
      as_of: state.planned[0],
      method,
      estimated_cost: @watches[view].current_run().estimate,
    })
  }

  all
}

// Returns when more work may fall due, or none if there are no views.
pub fn Planner.next_wakeup(self) -> Moment? { @agenda.next_check }

// Reports that a refresh's version is now the view's current one. It returns a Miss if the
// version before it had grown older than the view's lag.
pub fn Planner.report_success(edit self, refresh: Refresh, now: Moment) -> Miss? fails NotRunning {
  claim fails == not (old self).is_running(refresh)
  claim if fails { identical(self, old self) }
  claim if succeeds {
    every view, node in @ledger.catalog.views {
      if node.declared.name == refresh.view {
        @ledger.tracks[view].has_gained(
          old @ledger.tracks[view],
          refresh.as_of,
          is_overwrite: old @ledger.tracks[view].is_overwriting,
        )
      } else {
        identical(@ledger.tracks[view], old @ledger.tracks[view])
      }
    }
  }

  // The view is marked as damaged just if it applied changes that were lost. Until another success,
  // which has to be a full refresh's, it's never handed an incremental one.
  claim if succeeds {
    every view, node in @ledger.catalog.views {
      if node.declared.name == refresh.view {
        (@ledger.damaged_by[view] is not none)
          == (refresh.method is :incremental(since)
            and @ledger.has_lost_input(node.declared, since))
      } else {
        @ledger.damaged_by[view] == old @ledger.damaged_by[view]
      }
    }
  }

  // It isn't left damaged until its regular turn.
  claim if succeeds
      and @ledger.catalog.find_view(refresh.view) is some(view)
      and @ledger.damaged_by[view] is not none {
    @agenda.is_due_at_once(view, @now)
  }

  claim if succeeds { @now == max(old @now, now) }
  claim if succeeds {
    every view, node in @ledger.catalog.views {
      if node.declared.name == refresh.view {
        (result is not none) == (@now > (old self).deadline(view))
          and if result is some(miss) { miss.is_of(refresh.view, (old self).deadline(view), @now) }
      }
    }
  }

  view = @running_view(refresh)
  @now = max(@now, now)
  @agenda.note_damage(@ledger.views_being_damaged(view), @now)
  @ledger.finish(view)
  @agenda.note_success(view, @now)
  miss = @watches[view].finish(refresh.as_of, @now)
  blame = @watches[view].blame
  @queue_if_ready(view, blame)
  for reader in copy @ledger.catalog.views[view].readers { @queue_if_ready(reader, blame) }
  miss
}

// Reports that a refresh has stopped, and has left the view as it was. The refreshes that were
// waiting for it are canceled. All are made up for as of a later moment, since the data of this one
// may be what failed.
pub fn Planner.report_failure(edit self, refresh: Refresh, now: Moment) fails NotRunning {
  claim fails == not (old self).is_running(refresh)
  claim if fails { identical(self, old self) }
  claim if succeeds {
    every view, node in @ledger.catalog.views {
      if node.declared.name == refresh.view {
        @ledger.tracks[view].running is none and not @ledger.tracks[view].planned.has(refresh.as_of)
      } else {
        @ledger.keeps_running(old @ledger, view)
      }
    }
  }

  claim if succeeds { @now == max(old @now, now) }

  failed = @running_view(refresh)
  @now = max(@now, now)
  failure = @watches[failed].failure(@now)
  var unplanned = List<Size>()
  dependents = @ledger.dependents(failed, refresh.as_of)
  for at, view in dependents {
    invariant every other in 0..@ledger.tracks.size {
      other == failed or @ledger.keeps_running(old @ledger, other)
    }

    invariant if dependents[..at].has(failed) {
      @ledger.tracks[failed].running is none
        and not @ledger.tracks[failed].planned.has(refresh.as_of)
    } else {
      @ledger.tracks[failed].is_running(refresh.as_of)
    }

    if @ledger.tracks[view].planned.last() == refresh.as_of { unplanned.push(view) }
    @drop(view, refresh.as_of, failure)
    @queue_if_ready(view, failure.passed_on)
  }

  @agenda.note_failure(failed, unplanned, @now)
}

// Reports that changes to a source or a view, up to and at `through`, may be missing from its log.
// It doesn't stop a refresh that's already running. If one is applying those changes, its success
// counts. But its view is then due at once, as are the layers that are planned to read that
// version, and it refreshes in full until that succeeds.
pub fn Planner.report_lost_changes(edit self, name: Str, through: Moment) fails UnknownName {
  claim fails == (@ledger.catalog.find(name) is none)

  // The changes since any earlier moment now count as lost, and nothing else does that didn't.
  claim every table: Table {
    every since: Moment {
      @ledger.has_lost_changes(table, since)
        == ((old @ledger).has_lost_changes(table, since)
          or (@ledger.catalog.find(name) == table and since < through))
    }
  }

  @ledger.lose_changes(@find(name), through)
}

// Returns the views that are older than their lags now, with the causes so far. It finds a refresh
// that hangs or keeps failing, which `report_success` would never get to report.
pub fn Planner.overdue(self, now: Moment) -> List<Miss> {
  // It lists every view that's past its deadline, and no other.
  claim every view, node in @ledger.catalog.views {
    if max(@now, now) > @deadline(view) {
      any miss in result {
        miss.is_of(node.declared.name, @deadline(view), max(@now, now))
      }
    }
  }

  claim every miss in result {
    any view, node in @ledger.catalog.views {
      max(@now, now) > @deadline(view)
        and miss.is_of(node.declared.name, @deadline(view), max(@now, now))
    }
  }

  latest = max(@now, now)
  late_by = @agenda.lateness(@ledger.catalog, latest)
  waits = @input_holdups(latest)
  var misses = List<Miss>()
  for view, watch in @watches {
    if watch.overdue(latest, waits[view], late_by[view]) is some(miss) { misses.push(miss) }
  }

  misses
}

// Returns the refreshes that are waiting or running, as the versions that they will make.
pub fn Planner.planned(self) -> List<Version> {
  claim every view, node in @ledger.catalog.views {
    every as_of: Moment {
      result.has(Version { view: node.declared.name, as_of })
        == @ledger.tracks[view].planned.has(as_of)
    }
  }

  @as_versions(@ledger.tracks.map(state => state.planned))
}

// Returns the versions that have to be kept, with each view's in order of age.
pub fn Planner.versions_to_keep(self) -> List<Version> {
  claim every view, node in @ledger.catalog.views {
    every as_of: Moment {
      result.has(Version { view: node.declared.name, as_of })
        == (@ledger.tracks[view].versions.has(as_of) and not @ledger.is_unused(view, as_of))
    }
  }

  @as_versions(List.filled_by(@timings.size, view => @ledger.needed_versions(view)))
}

// Gives up all the versions that the view has now, but its current one. `release` returns each once
// no planned or running refresh reads it. A reader that would have started from one of them
// refreshes in full instead, until that succeeds.
pub fn Planner.trim(edit self, name: Str) fails UnknownView {
  claim fails == not @ledger.catalog.has_view(name)
  claim if fails { identical(self, old self) }
  claim if @ledger.catalog.find_view(name) is some(view) {
    @ledger.is_trimmed_from(old @ledger, view)
      and if (old @ledger).tracks[view].has_no_old_versions() { identical(self, old self) }
  }

  // Nothing holds an old version any more, but a refresh that would break without it.
  claim if @ledger.catalog.find_view(name) is some(view) {
    every as_of, _ in @ledger.tracks[view].versions {
      @ledger.is_unused(view, as_of)
        == (@ledger.tracks[view].current != as_of and not @ledger.is_being_read(view, as_of))
    }
  }

  // It moves no turn, and alters no period.
  claim identical(@agenda, old @agenda) and @timings == old @timings
  claim @ledger.has_same_plans(old @ledger)

  view = @ledger.catalog.find_view(name) else fail UnknownView { name }
  @ledger.trim(view)
}

// Returns the versions that may now be deleted. Each is returned once.
pub fn Planner.release(edit self) -> List<Version> {
  claim @ledger.has_same_plans(old @ledger)
  claim every version in result {
    (old @orphans).has(version) or any view, node in @ledger.catalog.views {
      node.declared.name == version.view and @ledger.is_unused(view, version.as_of)
    }
  }

  // A removed view's versions are all released, and then forgotten.
  claim @orphans.size == 0 and every version in old @orphans { result.has(version) }

  claim has_forgotten(old @ledger, @ledger, result)
  claim every view, state in @ledger.tracks {
    every as_of, _ in state.versions { not @ledger.is_unused(view, as_of) }
  }

  // Nothing is released under a refresh that declared it as an input.
  claim every version in result {
    every reader, node in @ledger.catalog.views {
      if node.declared.inputs.has(version.view) {
        not @ledger.tracks[reader].planned.has(version.as_of)
      }
    }
  }

  var released = List<Version>()
  for view in 0..@timings.size {
    invariant has_forgotten(old @ledger, @ledger, released)
    invariant every earlier in 0..view {
      every as_of, _ in @ledger.tracks[earlier].versions { not @ledger.is_unused(earlier, as_of) }
    }

    moments = @ledger.release(view)
    released.append(@versions_of(view, moments))
  }

  if @orphans.any(version => @is_in_use(version)) {
    panic("a view that's declared again gets later moments")
  }

  released + replace(edit @orphans, [])
}

// Whether a table of that name has the version, or is planned to make it or to be read as of it.
fn Planner.is_in_use(self, version: Version) -> Bool {
  claim every view, node in @ledger.catalog.views {
    if node.declared.name == version.view and @ledger.tracks[view].versions.has(version.as_of) {
      result
    }
  }

  claim every reader, node in @ledger.catalog.views {
    if node.declared.inputs.has(version.view)
        and @ledger.tracks[reader].planned.has(version.as_of) {
      result
    }
  }

  match @ledger.catalog.find(version.view) else return false {
    :source(source) => @ledger.catalog.source_readers[source].any(reader => {
      @ledger.tracks[reader].planned.has(version.as_of)
    })
    :view(view) => @ledger.tracks[view].versions.has(version.as_of)
      or @ledger.tracks[view].planned.has(version.as_of)
  }
}

// Whether the released versions are gone, and nothing else is.
spec fn has_forgotten(before: Ledger, after: Ledger, released: [Version]) -> Bool {
  identical(before.catalog, after.catalog) and every view, node in after.catalog.views {
    after.tracks[view].overwrites == before.tracks[view].overwrites
      and after.tracks[view].is_changed == before.tracks[view].is_changed
      and every as_of: Moment {
        after.tracks[view].versions.has(as_of)
          == (before.tracks[view].versions.has(as_of)
            and not released.has(Version { view: node.declared.name, as_of }))
      }
  }
}

// Nothing will read the source or view as of an earlier moment than this, or need a change that was
// made up to it. It never goes back.
pub fn Planner.oldest_needed(self, name: Str) -> Moment fails UnknownName {
  claim fails == (@ledger.catalog.find(name) is none)
  claim if succeeds {
    every view, node in @ledger.catalog.views {
      if node.declared.inputs.has(name) { @ledger.reads_nothing_before(view, result) }
    }
  }

  match @find(name) {
    :source(source) =>
      @ledger.oldest_read(@ledger.catalog.source_readers[source], @agenda.latest_moment)
    :view(view) => {
      own = @ledger.tracks[view].current
        else @ledger.tracks[view].planned.first()
        else @agenda.latest_moment
      @ledger.oldest_read(@ledger.catalog.views[view].readers, own)
    }
  }
}

// When the view's current version grows older than its lag.
spec fn Planner.deadline(self, view: Int) -> Moment {
  require 0 <= view < @ledger.tracks.size

  (@ledger.tracks[view].current else @started_at[view])
    + @ledger.catalog.views[view].declared.max_lag
}

// Whether the refresh was handed out, and hasn't been reported.
spec fn Planner.is_running(self, refresh: Refresh) -> Bool {
  any view, node in @ledger.catalog.views {
    node.declared.name == refresh.view
      and @ledger.tracks[view].running == refresh.method
      and @ledger.tracks[view].planned[0] == refresh.as_of
  }
}

fn Planner.plan(edit self, round: Round) {
  claim every other, before in old @ledger.tracks {
    @ledger.tracks[other].running == before.running
  }

  for due in round.due {
    invariant every view, before in old @ledger.tracks {
      identical(@ledger.tracks[view].trimmed_inputs, before.trimmed_inputs)
    }

    // allow(slow-guard): planning a refresh without its inputs would stall the view for good.
    @ledger.plan(due.view, round.moment)
    @watches[due.view].plan(round.moment, @now, due.late_by)
    @queue_if_ready(due.view, held_up_by: none)
  }

  for due in round.due {
    invariant @ledger.keeps_trims(old @ledger)

    @skip_backlog(due.view)
  }
}

// Skips the late refreshes that are only waiting for the view itself, along with their dependents.
// Readers follow the slow view's choice, so that they don't each hold it to a different moment.
fn Planner.skip_backlog(edit self, view: Size) {
  claim every other, before in old @ledger.tracks {
    @ledger.tracks[other].running == before.running
  }

  claim @ledger.plans_nothing_new(old @ledger)

  for moment in copy @ledger.tracks[view].planned {
    // Without this, the proof takes a long search.
    invariant every other, before in old @ledger.tracks {
      @ledger.tracks[other].running == before.running
    }

    is_late = moment + @timings[view].latency < @now
    if not (is_late and @can_skip(view, moment)) { continue }
    if @ledger.missing_input(view, moment) is not none { continue }

    dependents = @ledger.dependents(view, moment)
    if not dependents.all(dependent => @can_skip(dependent, moment)) { continue }

    // A running refresh is its view's oldest, so none is skipped.
    prove every dependent in dependents { not @ledger.tracks[dependent].is_running(moment) }
    for dependent in dependents { @drop(dependent, moment, interruption: none) }
  }
}

// A newer refresh has to take its place. The oldest stays too, or a view whose inputs are always
// behind might never get them for the same moment.
fn Planner.can_skip(self, view: Size, moment: Moment) -> Bool {
  planned = @ledger.tracks[view].planned
  planned.first() != moment and planned.last() != moment
}

fn Planner.drop(edit self, view: Size, moment: Moment, interruption: Interruption?) {
  claim @ledger.tracks.size == old @ledger.tracks.size
  claim not @ledger.tracks[view].planned.has(moment)
  claim @ledger.plans_nothing_new(old @ledger)
  claim every other, before in old @ledger.tracks {
    if other == view and before.is_running(moment) {
      @ledger.tracks[other].running is none
    } else {
      @ledger.keeps_running(old @ledger, other) and @ledger.tracks[other].running == before.running
    }
  }

  // allow(slow-guard): dropping a refresh that a reader waits for would stall it for good.
  @ledger.drop(view, moment)
  @watches[view].drop(moment, interruption)
}

fn Planner.queue_if_ready(edit self, view: Size, held_up_by: Blame?) {
  moment = @ledger.ready_moment(view) else return
  is_new = @ready.add(view, moment, @timings[view].period)
  if is_new { @watches[view].become_ready(@now, held_up_by) }
}

// Returns the reason that a miss would give for a full refresh, unless that's just the cheaper
// method. A redeclaration takes the blame for what it may have caused, but never for a loss or a
// trim.
fn Planner.reason_for(self, view: Size, why_full: WhyFull?) -> Reason? {
  watch = @watches[view]
  declared = @ledger.catalog
  is_redeclared = watch.blames_redeclaration()
  match try why_full {
    :no_version => :first_build
    :damaged(input) | :lost(input) => :changes_missing(declared.table_name(input))
    :trimmed(input) => :changes_missing(input)
    :unusable_version | :nothing_cheaper => if is_redeclared { :redeclared } else { none }
    :expired(_) | :overwritten(_) if is_redeclared => :redeclared
    :expired(source) => :changes_missing(declared.sources[source].name)
    :overwritten(input) if @watches[input].was_rebuilt_since(watch.fresh_as_of) => :redeclared
    :overwritten(input) => :changes_missing(declared.name(input))
  }
}

// Returns, for each view, what has delayed an input that its next refresh still needs.
fn Planner.input_holdups(self, now: Moment) -> List<Blame?> {
  var waits = List<Blame?>(), holdups = List<Blame?>()
  for view, watch in @watches {
    waiting_on = if @awaited_input(view) is some(input) { holdups[input] } else { none }
    holdups.push(watch.holdup(now, waiting_on))
    waits.push(waiting_on)
  }

  waits
}

fn Planner.awaited_input(self, view: Size) -> Size? {
  @ledger.missing_input(view, try @ledger.tracks[view].planned.first())
}

fn Planner.find(self, name: Str) -> Table fails UnknownName {
  @ledger.catalog.find(name) else fail UnknownName { name }
}

fn Planner.running_view(self, refresh: Refresh) -> Size fails NotRunning {
  if @ledger.catalog.find_view(refresh.view) is some(view) {
    state = @ledger.tracks[view]
    if state.running == refresh.method and state.planned.first() == refresh.as_of { return view }
  }

  fail NotRunning { view: refresh.view, as_of: refresh.as_of }
}

// `moments` has a list for each view.
fn Planner.as_versions(self, moments: [List<Moment>]) -> List<Version> {
  require moments.size == @timings.size
  claim every view, node in @ledger.catalog.views {
    every as_of: Moment {
      result.has(Version { view: node.declared.name, as_of }) == moments[view].has(as_of)
    }
  }

  var all = List<Version>()
  for view in 0..moments.size {
    invariant every other, each in @ledger.catalog.views {
      every as_of: Moment {
        all.has(Version { view: each.declared.name, as_of })
          == (other < view and moments[other].has(as_of))
      }
    }

    all.append(@versions_of(view, moments[view]))
  }

  all
}

fn Planner.versions_of(self, view: Size, moments: [Moment]) -> List<Version> {
  require view < @timings.size
  claim every version in result {
    version.view == @ledger.catalog.views[view].declared.name and moments.has(version.as_of)
  }

  claim every other, node in @ledger.catalog.views {
    every as_of: Moment {
      result.has(Version { view: node.declared.name, as_of })
        == (other == view and moments.has(as_of))
    }
  }

  moments.map(as_of => Version { view: @ledger.catalog.name(view), as_of })
}
