// One view's versions, and the refreshes that are planned for it.

pub type Method =
  | full
  // It holds the moment of the version that the changes are applied to.
  | incremental(Moment)

pub type Track {
  // Each version that hasn't been released, with the earliest moment from which all the changes
  // that led to it were recorded.
  pub readonly versions: Map<Moment, Moment> = Map(),
  pub readonly current: Moment? = none,
  // The moments of the planned refreshes. They run one at a time, oldest first.
  pub readonly planned: List<Moment> = [],
  // This is set while the first of them runs.
  pub readonly running: Method? = none,
}

pub fn Track.new() -> Track { Track {} }

pub fn Track.plan(edit self, moment: Moment) {
  require not (@current is some(last) and last >= moment), @planned.all(other => other < moment)

  @planned.push(moment)
}

// Forgets a planned refresh, even if it's running.
pub fn Track.drop(edit self, moment: Moment) {
  if @planned.first() == moment { @running = none }
  @planned.retain(other => other != moment)
}

pub fn Track.start(edit self, method: Method) {
  require not @planned.is_empty()

  @running = method
}

pub fn Track.finish(edit self, full_refresh_records_changes: Bool) {
  require @running is not none

  moment = @planned.remove(0)
  records_changes = full_refresh_records_changes or @running != :full
  @versions[moment] = if records_changes and @current is some(last) {
    @versions[last]
  } else {
    moment
  }

  @current = moment
  @running = none
}

pub fn Track.release(edit self, moment: Moment) {
  require @current != moment

  @versions.swap_remove(moment)
}

// Whether both versions are held, and every change between them was recorded.
pub fn Track.has_changes(self, since: Moment, until: Moment) -> Bool {
  @versions.has(since) and @versions.get(until) is some(recorded_from) and recorded_from <= since
}
