// The rules in NOTES.md, tried on random views. The warehouse checks the first four at every step.

import ./declarations { longest_lag }
import ./world { World }

test "with good estimates, every view stays within its lag after the first builds" (seed: u32) {
  set_time_limit(120s)
  var world = World.new(seed)
  world.behave(longest_lag * 4)
  expect world.behave(longest_lag * 2).is_empty()
}

test "if no first build takes longer than usual, no view is ever past its lag" (seed: u32) {
  set_time_limit(120s)
  var world = World.new(seed, any_options: true)
  world.has_quick_first_builds = true
  expect world.behave(longest_lag * 3).is_empty()
}

test "whatever goes wrong, refreshes are safe, and afterward every view catches up" (seed: u32) {
  set_time_limit(120s)
  var world = World.new(seed)
  for _ in 0..300 { world.misbehave() }
  world.behave(longest_lag * 4)
  expect world.behave(longest_lag * 2).is_empty()
}

test "the random steps reach both methods often" {
  var full = 0, incremental = 0
  for seed in 0..20 {
    var world = World.new(u32(seed))
    for _ in 0..300 { world.misbehave() }
    full += world.full_count
    incremental += world.incremental_count
  }

  expect full > 100 and incremental > 100
}

test "the random worlds often join three sources, and three views" {
  var joining_sources = 0, joining_views = 0
  for seed in 0..200 {
    warehouse = World.new(u32(seed)).warehouse
    for _, view in warehouse.views {
      inputs = Set.of(view.inputs)
      if inputs.count(input => warehouse.sources.has(input)) >= 3 { joining_sources += 1 }
      if inputs.count(input => warehouse.views.has(input)) >= 3 { joining_views += 1 }
    }
  }

  expect joining_sources >= 20 and joining_views >= 10
}

test "the random steps often lose changes while they're being applied" {
  var damaged = Set<(Int, Text)>()
  for seed in 0..50 {
    var world = World.new(u32(seed))
    for _ in 0..300 {
      world.misbehave()
      for view in world.warehouse.damaged { damaged.add((seed, view)) }
    }
  }

  expect damaged.size >= 10
}

test "across saves and redeclarations, refreshes are safe, and every view catches up" (seed: u32) {
  set_time_limit(120s)
  var world = World.new(seed)
  for step in 0..400 {
    world.misbehave()
    if step % 7 == 0 { world.restart() }
    if step % 20 < 2 { world.redeclare_at_random() }
  }

  world.behave(longest_lag * 4)
  expect world.behave(longest_lag * 2).is_empty()
}

test "the random redeclarations often get through while refreshes are running" {
  var accepted = 0, changed = 0, gained = 0
  for seed in 0..20 {
    var world = World.new(u32(seed))
    for step in 0..400 {
      world.misbehave()
      if step % 20 < 2 and world.redeclare_at_random() and not world.warehouse.running.is_empty() {
        accepted += 1
        changed += world.warehouse.changed.size
        gained += world.warehouse.gained_cost.size
      }
    }
  }

  expect accepted > 100 and changed > 50 and gained > 5
}
