// Whether a miss names the right cause. In these worlds just one view goes wrong, so that's known.

import lagviews { Miss, Reason }
import ./helpers/declarations { longest_lag }
import ./helpers/world { World }

// Returns a world that's past its first builds, and one of its views.
fn settled(seed: u32, pick: u8) -> (World, Text) {
  var world = World.new(seed)
  world.behave(longest_lag * 4)
  views = world.warehouse.views.keys()
  (world, views[pick % views.size])
}

fn blames(miss: Miss) -> List<(Text, Reason)> {
  miss.causes.map(cause => (cause.view, cause.reason))
}

fn overdue_views(world: World) -> Set<Text> {
  Set.of(world.planner.overdue(world.now).map(miss => miss.view))
}

fn dependents(world: World, input: Str) -> Set<Text> {
  Set.of(world.warehouse.views.keys().filter(view => world.warehouse.depends_on(view, input)))
}

test "a refresh that hangs is blamed by every layer above it, and nothing else is" (
  seed: u32,
  pick: u8,
) {
  set_time_limit(120s)
  var (world, culprit) = settled(seed, pick)
  world.trouble[culprit] = :hangs
  for _ in 0..40 {
    world.behave(longest_lag / 10)
    for miss in world.planner.overdue(world.now) {
      expect blames(miss) == [(culprit, Reason.ran_long)]
    }
  }

  expect overdue_views(world) == dependents(world, culprit)
}

test "a view that keeps failing is blamed by every layer above it" (seed: u32, pick: u8) {
  set_time_limit(120s)
  var (world, culprit) = settled(seed, pick)
  world.trouble[culprit] = :keeps_failing
  world.behave(longest_lag * 4)
  expect overdue_views(world).has_all(dependents(world, culprit))
  for miss in world.planner.overdue(world.now) {
    if world.warehouse.depends_on(miss.view, culprit) {
      expect blames(miss)[0] == (culprit, Reason.failed)
    }
  }
}

test "views that fail now and then make only the layers above them miss their lags" (
  seed: u32,
  picks: [u8; 2],
  are_failing: [[Bool; 2]; 10],
) {
  set_time_limit(120s)
  var world = World.new(seed, any_options: true)
  world.has_quick_first_builds = true
  views = world.warehouse.views.keys()
  culprits = picks.map(pick => views[pick % views.size])
  above = dependents(world, culprits[0]).union(dependents(world, culprits[1]))
  for failing in are_failing {
    world.trouble = Map()
    for at, culprit in culprits {
      if failing[at] { world.trouble[culprit] = :keeps_failing }
    }

    expect above.has_all(world.behave(longest_lag / 2))
  }
}

type Incident = sleep_after | sleep_before | slow_refresh_before

// The failure can cost a period, the wait for the retry's inputs and a few dearer refreshes.
test "one brief failure isn't blamed for an hour that was lost to something else" (
  seed: u32,
  pick: u8,
  slow_pick: u8,
  incident: Incident,
) {
  set_time_limit(120s)
  var (world, flaky) = settled(seed, pick)
  match incident {
    :sleep_after => {}
    :sleep_before => world.sleep(1h)
    :slow_refresh_before => {
      views = world.warehouse.views.keys()
      world.trouble[views[slow_pick % views.size]] = :takes_an_hour
      world.behave(55m)
    }
  }

  world.trouble[flaky] = :fails_once
  while world.have_failed.is_empty() { world.behave(1us) }
  if incident == :sleep_after { world.sleep(1h) }

  overdue = world.planner.overdue(world.now)
  world.behave(longest_lag * 4)
  for miss in overdue + world.misses {
    expect miss.causes.all(cause => cause.reason != :failed or cause.delay < longest_lag * 3)
  }
}
