// One view's versions, and the refreshes that are planned for it.

pub type Method =
  | full
  // It holds the moment of the version that the changes are applied to.
  | incremental(Moment)

pub type Track {
  // Each version that hasn't been released, with the earliest moment from which all the changes
  // that led to it were recorded.
  pub readonly versions: Map<Moment, Moment> = Map(),
  pub readonly current: Moment? = none,
  // The moments of the planned refreshes. They run one at a time, oldest first.
  pub readonly planned: List<Moment> = [],
  // This is set while the first of them runs.
  pub readonly running: Method? = none,
  // Whether the running refresh will leave no record of what changed. It's settled at the start,
  // since the view may be redeclared before the end.
  pub readonly is_overwriting: Bool = false,
  // Whether the view's revision or inputs have changed since its last success. This and
  // `unusable_through` are how a redeclaration forces a full refresh. Its Watch decides the blame.
  pub readonly is_changed: Bool = false,
  // Versions up to this moment date from before the view gained its incremental cost. What a
  // refresh would need to go on from them may be gone. They're still right, unlike a changed
  // view's, so the full refresh that follows may record its changes.
  pub readonly unusable_through: Moment? = none,
  // The current and planned moments that it can't go on from, since a trim gave up an input's
  // version for them. Each has the first such input, by name so that it outlasts a redeclaration.
  pub readonly trimmed_inputs: Map<Moment, Text> = Map(),
  // The moments at which the contents were replaced, with no record of what changed.
  pub readonly overwrites: ProofOnly<List<Moment>> = proof_only([]),
}
  claim @running is none or @planned.size > 0
  claim if @running is some(:incremental(since)) { @current == since }

  // A changed view's refresh builds on nothing, and leaves its readers nothing to build on.
  claim if @is_changed and @running is some(method) { method == :full and @is_overwriting }
  claim every method except [finish] { @is_changed or not old @is_changed }

  // A view only moves forward in time.
  claim every i in 0..@planned.size {
    every j in 0..i { @planned[j] < @planned[i] }
  }
  claim if @current is some(last) {
    @versions.has(last)
      and (every moment, _ in @versions { moment <= last })
      and (every moment in @overwrites { moment <= last })
      and every moment in @planned { last < moment }
  } else {
    @versions.size == 0 and @overwrites.size == 0
  }

  // A trim leaves nothing behind once the view has moved on.
  claim every moment, _ in @trimmed_inputs { @current == moment or @planned.has(moment) }

  // An overwrite is never forgotten.
  claim every method {
    every overwrite in old @overwrites { @overwrites.has(overwrite) }
  }

  // A version's record of changes never reaches back past an overwrite.
  claim every moment, recorded_from in @versions {
    every overwrite in @overwrites { not recorded_from < overwrite <= moment }
  }

  // Nothing but an overwrite cuts it short.
  claim every moment, recorded_from in @versions {
    recorded_from <= moment
      and (@overwrites.has(recorded_from) or every other, _ in @versions { recorded_from <= other })
  }

pub fn Track.new() -> Track { Track {} }

pub fn Track.plan(edit self, moment: Moment) {
  require @can_plan(moment)

  @planned.push(moment)
}

pub fn Track.can_plan(self, moment: Moment) -> Bool {
  not ((@planned.last() else @current) is some(last) and last >= moment)
}

// Forgets a planned refresh, even if it's running.
pub fn Track.drop(edit self, moment: Moment) {
  claim every other: Moment {
    @planned.has(other) == (other != moment and (old @planned).has(other))
  }

  claim if (old self).is_running(moment) { @running is none } else { @running == old @running }
  claim if (old @planned).size > 0 and (old @planned)[0] != moment {
    @planned.size > 0 and @planned[0] == (old @planned)[0]
  }

  if @planned.first() == moment { @running = none }
  if @current != moment { _ = @trimmed_inputs.swap_remove(moment) }
  @planned.retain(other => other != moment)
}

pub fn Track.start(edit self, method: Method, full_refresh_records_changes: Bool) {
  require @can_start(method)

  @running = method
  @is_overwriting = method == :full and (@is_changed or not full_refresh_records_changes)
}

pub fn Track.can_start(self, method: Method) -> Bool {
  if @planned.is_empty() { return false }
  :incremental(since) = method else return true
  @current == since and not @is_changed
}

pub fn Track.finish(edit self) {
  require @running is not none
  claim @current == (old @planned)[0] and @planned == (old @planned)[1..]
  claim @overwrites
    == if old @is_overwriting { old @overwrites + [(old @planned)[0]] } else { old @overwrites }

  moment = @planned.remove(0)
  records_changes = not @is_overwriting
  @overwrites = proof_only(if records_changes { @overwrites } else { @overwrites + [moment] })
  @versions[moment] = if records_changes and @current is some(last) {
    @versions[last]
  } else {
    moment
  }

  if @current is some(last) { _ = @trimmed_inputs.swap_remove(last) }
  @current = moment
  @running = none
  @is_changed = false
}

pub fn Track.note_change(edit self) {
  require @planned.is_empty()

  @is_changed = true
}

// A refresh that's running was started without it, so its version is no more usable than the
// others.
pub fn Track.note_new_incremental_cost(edit self) {
  @unusable_through = if @running is none { @current } else { @planned[0] }
}

// Whether it has a version for the moment, other than the current one.
pub fn Track.is_old_version(self, moment: Moment) -> Bool {
  @versions.has(moment) and @current != moment
}

// Notes that an input's old versions are given up. A refresh that's planned as of one of them still
// reads it, but the one after that can't start from it.
pub fn Track.note_trim(edit self, input_name: Str, input: Track) {
  claim @is_trimmed_from(old self, input)
  claim if input.has_no_old_versions() { identical(self, old self) }

  var moments = copy @planned
  if @current is some(last) { moments.push(last) }
  for at, moment in moments {
    invariant every other: Moment {
      @trimmed_inputs.has(other)
        == ((old @trimmed_inputs).has(other)
          or (moments[..at].has(other) and input.is_old_version(other)))
    }

    if input.is_old_version(moment) and not @trimmed_inputs.has(moment) {
      @trimmed_inputs[moment] = input_name
    }
  }
}

// Returns the current version, unless a redeclaration has ruled out applying changes to it.
pub fn Track.usable_version(self) -> Moment? {
  claim result is none or (result == @current and not @is_changed)
  claim if not @is_changed and @unusable_through is none { result == @current }

  moment = try @current
  is_unusable = @unusable_through is some(through) and moment <= through
  if @is_changed or is_unusable { none } else { moment }
}

pub fn Track.release(edit self, moments: [Moment]) {
  require not (@current is some(last) and moments.has(last))
  claim every moment: Moment {
    @versions.has(moment) == ((old @versions).has(moment) and not moments.has(moment))
  }

  released = Set.of(moments)
  @versions.retain((moment, _) => not released.has(moment))
}

// Whether both versions are held, and every change between them was recorded.
pub fn Track.has_changes(self, since: Moment, until: Moment) -> Bool {
  claim result
    == (@versions.has(since)
      and @versions.has(until)
      and every overwrite in @overwrites { not since < overwrite <= until })

  @versions.has(since) and @versions.get(until) is some(recorded_from) and recorded_from <= since
}

// Its versions are in order, and each says whether the changes since the one before were recorded.
pub data SavedTrack {
  versions: List<(Moment, Bool)>,
  planned: List<Moment>,
  running: Method?,
  is_overwriting: Bool,
  is_changed: Bool,
  unusable_through: Moment?,
  trimmed_inputs: Map<Moment, Text> = Map(),
}

pub Track is StandIn {
  fn stand_in(self) -> SavedTrack {
    moments = @versions.keys().sorted()
    versions = List.filled_by(moments.size, at => {
      (moments[at], at > 0 and @has_changes(moments[at - 1], moments[at]))
    })

    SavedTrack {
      versions,
      planned: @planned,
      running: @running,
      is_overwriting: @running is not none and @is_overwriting,
      is_changed: @is_changed,
      unusable_through: @unusable_through,
      trimmed_inputs: @trimmed_inputs,
    }
  }

  // It plays out the shortest history that leaves the same versions, with the same changes.
  fn from_stand_in(take saved: SavedTrack) -> Track? {
    var track = Track {}
    for (moment, has_changes) in saved.versions {
      if not track.can_plan(moment) { return none }
      track.plan(moment)
      track.start(:full, has_changes)
      track.finish()
    }

    track.is_changed = saved.is_changed
    track.unusable_through = saved.unusable_through
    for moment in saved.planned {
      if not track.can_plan(moment) { return none }
      track.plan(moment)
    }

    if saved.running is some(method) {
      if not track.can_start(method) { return none }
      track.start(method, not saved.is_overwriting)
    }

    for moment, input in saved.trimmed_inputs {
      if track.current != moment and not track.planned.has(moment) { return none }
      track.trimmed_inputs[moment] = input
    }

    track
  }
}

// Whether it has one more version than before, which is now current.
pub spec fn Track.has_gained(self, before: Track, version: Moment, is_overwrite: Bool) -> Bool {
  @current == version
    and @running is none
    and (every moment: Moment {
      @versions.has(moment) == (moment == version or before.versions.has(moment))
    })
    and @overwrites == if is_overwrite { before.overwrites + [version] } else { before.overwrites }
}

// Whether all that's new is that it can't go on from the moments of the input's old versions.
pub spec fn Track.is_trimmed_from(self, before: Track, input: Track) -> Bool {
  @goes_on_from(before)
    and @planned == before.planned
    and @is_changed == before.is_changed
    and @unusable_through == before.unusable_through
    and every moment: Moment {
      @trimmed_inputs.has(moment)
        == (before.trimmed_inputs.has(moment)
          or (@is_current_or_planned(moment)
            and input.versions.has(moment)
            and input.current != moment))
    }
}

// Whether it has gained no trim, and lost only those of moments that it's done with.
pub spec fn Track.keeps_trims(self, before: Track) -> Bool {
  every moment: Moment {
    @trimmed_inputs.has(moment)
      == (before.trimmed_inputs.has(moment) and @is_current_or_planned(moment))
  }
}

pub spec fn Track.is_current_or_planned(self, moment: Moment) -> Bool {
  @current == moment or @planned.has(moment)
}

pub spec fn Track.has_no_old_versions(self) -> Bool {
  every moment, _ in @versions { @current == moment }
}

pub spec fn Track.is_running(self, moment: Moment) -> Bool {
  @running is not none and @planned[0] == moment
}

// Whether it has the same versions as before, and the same refresh running on the same terms.
pub spec fn Track.goes_on_from(self, before: Track) -> Bool {
  identical(@versions, before.versions)
    and @current == before.current
    and @overwrites == before.overwrites
    and @running == before.running
    and if @running is not none {
      @planned[0] == before.planned[0] and @is_overwriting == before.is_overwriting
    }
}
