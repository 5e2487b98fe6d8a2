// What NOTES.md says about the planned refreshes, checked around a call to the planner.

import lagviews { Planner, Refresh, Version }
import ./warehouse { Warehouse }

// Checks what `start_next` returned. It has to be the ready refresh whose moment plus its period is
// the earliest, and none only if nothing is ready.
pub fn check_choice(planner: Planner, warehouse: Warehouse, running: [Refresh], chosen: Refresh?) {
  planned = planner.planned()
  ready = planned.filter(next => {
    is_oldest(next, planned)
      and running.all(other => other.view != next.view)
      and warehouse.has_inputs(next)
  })

  refresh = chosen else {
    expect ready == []
    return
  }

  version = Version { view: refresh.view, as_of: refresh.as_of }
  expect ready.has(version)
  expect ready.all(other => needed_by(planner, version) <= needed_by(planner, other))
}

// Checks what `start_next` skipped, given what was planned before it.
pub fn check_skips(planner: Planner, before: [Version], now: Moment) {
  after = planner.planned()
  for skipped in before.filter(planned => not after.has(planned)) {
    expect not is_oldest(skipped, before)
    expect after.any(newer => newer.view == skipped.view and newer.as_of > skipped.as_of)

    // Some view was late with that moment.
    expect planner.timings.any(timing => {
      late = Version { ..skipped, view: timing.view }
      before.has(late) and not after.has(late) and late.as_of + timing.latency < now
    })
  }
}

// Checks that a failure canceled what needed the failed refresh, and nothing else.
pub fn check_cancels(planner: Planner, warehouse: Warehouse, before: [Version], failed: Refresh) {
  expect planner.planned() == before.filter(planned => {
    not (planned.as_of == failed.as_of and waits_for(planned, failed.view, warehouse, before))
  })
}

// An input that has made its version waits for nothing, even if it has since been given new inputs.
fn waits_for(refresh: Version, view: Str, warehouse: Warehouse, planned: [Version]) -> Bool {
  if not planned.has(refresh) { return false }
  refresh.view == view or warehouse.views[refresh.view].inputs.any(input => {
    waits_for(Version { ..refresh, view: input }, view, warehouse, planned)
  })
}

fn is_oldest(version: Version, planned: [Version]) -> Bool {
  planned.all(other => other.view != version.view or other.as_of >= version.as_of)
}

fn needed_by(planner: Planner, version: Version) -> Moment {
  timing = planner.timings.first_where(each => each.view == version.view) else panic("it's a view")
  version.as_of + timing.period
}
