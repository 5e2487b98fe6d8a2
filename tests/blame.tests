// Whether a miss names the right cause. In these worlds just one view goes wrong, so that's known.

import lagviews { Miss, Reason }
import ./declarations { longest_lag }
import ./world { World }

// Returns a world that's past its first builds, and one of its views.
fn settled(seed: u32, pick: u8) -> (World, Text) {
  var world = World.new(seed)
  world.behave(longest_lag * 4)
  views = world.warehouse.views.keys()
  (world, views[pick % views.size])
}

fn blames(miss: Miss) -> List<(Text, Reason)> {
  miss.causes.map(cause => (cause.view, cause.reason))
}

fn overdue_views(world: World) -> Set<Text> {
  Set.of(world.planner.overdue(world.now).map(miss => miss.view))
}

fn dependents(world: World, input: Str) -> Set<Text> {
  Set.of(world.warehouse.views.keys().filter(view => world.warehouse.depends_on(view, input)))
}

test "a refresh that hangs is blamed by every layer above it, and nothing else is" (
  seed: u32,
  pick: u8,
) {
  set_time_limit(120s)
  var (world, culprit) = settled(seed, pick)
  world.trouble[culprit] = :hangs
  for _ in 0..40 {
    world.behave(longest_lag / 10)
    for miss in world.planner.overdue(world.now) {
      expect blames(miss) == [(culprit, Reason.ran_long)]
    }
  }

  expect overdue_views(world) == dependents(world, culprit)
}

test "a view that keeps failing is blamed by every layer above it" (seed: u32, pick: u8) {
  set_time_limit(120s)
  var (world, culprit) = settled(seed, pick)
  world.trouble[culprit] = :keeps_failing
  world.behave(longest_lag * 4)
  expect overdue_views(world).has_all(dependents(world, culprit))
  for miss in world.planner.overdue(world.now) {
    if world.warehouse.depends_on(miss.view, culprit) {
      expect blames(miss)[0] == (culprit, Reason.failed)
    }
  }
}

test "views that fail now and then make only the layers above them miss their lags" (
  seed: u32,
  picks: [u8; 2],
  are_failing: [[Bool; 2]; 10],
) {
  set_time_limit(120s)
  var world = World.new(seed, any_options: true)
  world.has_quick_first_builds = true
  views = world.warehouse.views.keys()
  culprits = picks.map(pick => views[pick % views.size])
  above = dependents(world, culprits[0]).union(dependents(world, culprits[1]))
  for failing in are_failing {
    world.trouble = Map()
    for at, culprit in culprits {
      if failing[at] { world.trouble[culprit] = :keeps_failing }
    }

    expect above.has_all(world.behave(longest_lag / 2))
  }
}
