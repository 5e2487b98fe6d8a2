// What NOTES.md says about the planned refreshes, checked around a call to the planner.

import lagviews { Planner, Refresh, Timing, Version }
import ./warehouse { Warehouse }

// A plain model of the order in which ready refreshes start.
pub data Queue {
  ready_since: Map<Version, Moment> = Map(),
  behind_at: Moment? = none,
  giving_way_since: Moment? = none,
  // How many more of each view's refreshes may go ahead in full.
  credit: Map<Text, Int> = Map(),
}

// Call it after anything that may make a refresh ready.
pub fn Queue.update(edit self, planner: Planner, warehouse: Warehouse, now: Moment) {
  planned = planner.planned()
  ready = planned.filter(next => {
    not warehouse.running.has(next.view) and warehouse.has_inputs(next) and is_oldest(next, planned)
  })

  @ready_since = Map.of(ready, next => (next, @ready_since.get(next) else now))
  @credit.retain((view, _) => warehouse.views.has(view))
}

// Checks what `start_next` returned, before the warehouse hears of it.
pub fn Queue.check_choice(
  edit self,
  planner: Planner,
  warehouse: Warehouse,
  chosen: Refresh?,
  now: Moment,
) {
  @update(planner, warehouse, now)
  ready = @ready_since.keys()
  refresh = chosen else {
    expect ready == []
    return
  }

  urgent = ready.min_by(next => next.as_of + timing_of(planner, next).period)
    else panic("nothing was ready")
  timing = timing_of(planner, urgent)
  if now - @ready_since[urgent] > timing.period { @behind_at = now }
  is_backlogged = @behind_at is some(at) and urgent.as_of <= at and warehouse.is_full(urgent, now)
  ahead = if is_backlogged { @give_way(warehouse, now) } else { none }
  expect Version { view: refresh.view, as_of: refresh.as_of } == (ahead else urgent)

  if refresh.method == :full { @giving_way_since = none }
  @credit.get_or_insert(refresh.view, 0) -= 1
  if is_backlogged and refresh.view == urgent.view and timing.is_incremental {
    @credit[urgent.view] =
      planner.planned().count(later => later.view == urgent.view and later.as_of > urgent.as_of)
  }
}

fn Queue.give_way(edit self, warehouse: Warehouse, now: Moment) -> Version? {
  since = @giving_way_since else now
  @giving_way_since = since
  ahead = @ready_since.keys().filter(next => {
    next.as_of <= since
      and (not warehouse.is_full(next, now) or (@credit.get(next.view) else 0) > 0)
  })

  try ahead.min_by(next => (warehouse.is_full(next, now), next.as_of))
}

// Checks what `start_next` skipped, given what was planned before it.
pub fn check_skips(planner: Planner, before: [Version], now: Moment) {
  after = planner.planned()
  for skipped in before.filter(planned => not after.has(planned)) {
    expect not is_oldest(skipped, before)
    expect after.any(newer => newer.view == skipped.view and newer.as_of > skipped.as_of)

    // Some view was late with that moment.
    expect planner.timings.any(timing => {
      late = Version { ..skipped, view: timing.view }
      before.has(late) and not after.has(late) and late.as_of + timing.latency < now
    })
  }
}

// Checks that a failure canceled what needed the failed refresh, and nothing else.
pub fn check_cancels(planner: Planner, warehouse: Warehouse, before: [Version], failed: Refresh) {
  expect planner.planned() == before.filter(planned => {
    not (planned.as_of == failed.as_of and waits_for(planned, failed.view, warehouse, before))
  })
}

// An input that has made its version waits for nothing, even if it has since been given new inputs.
fn waits_for(refresh: Version, view: Str, warehouse: Warehouse, planned: [Version]) -> Bool {
  if not planned.has(refresh) { return false }
  refresh.view == view or warehouse.views[refresh.view].inputs.any(input => {
    waits_for(Version { ..refresh, view: input }, view, warehouse, planned)
  })
}

fn is_oldest(version: Version, planned: [Version]) -> Bool {
  planned.all(other => other.view != version.view or other.as_of >= version.as_of)
}

fn timing_of(planner: Planner, version: Version) -> Timing {
  planner.timings.first_where(each => each.view == version.view) else panic("it's a view")
}
