// The rules in NOTES.md, tried on random views. The warehouse checks the first four at every step.

import lagviews { Version }
import ./helpers/declarations { longest_lag }
import ./helpers/world { World }

test "with good estimates, every view stays within its lag after the first builds" (seed: u32) {
  set_time_limit(120s)
  var world = World.new(seed)
  world.behave(longest_lag * 4)
  expect world.behave(longest_lag * 2).is_empty()
}

test "if no first build takes longer than usual, no view is ever past its lag" (seed: u32) {
  set_time_limit(120s)
  var world = World.new(seed, any_options: true)
  world.has_quick_first_builds = true
  expect world.behave(longest_lag * 3).is_empty()
}

test "whatever goes wrong, refreshes are safe, and afterward every view catches up" (seed: u32) {
  set_time_limit(120s)
  var world = World.new(seed)
  for _ in 0..300 { world.misbehave() }
  world.behave(longest_lag * 4)
  expect world.behave(longest_lag * 2).is_empty()
}

test "the random steps reach both methods often" {
  var full = 0, incremental = 0
  for seed in 0..20 {
    var world = World.new(u32(seed))
    for _ in 0..300 { world.misbehave() }
    full += world.full_count
    incremental += world.incremental_count
  }

  expect full > 100 and incremental > 100
}

test "the random worlds often join three sources, and three views" {
  var joining_sources = 0, joining_views = 0
  for seed in 0..200 {
    warehouse = World.new(u32(seed)).warehouse
    for _, view in warehouse.views {
      inputs = Set.of(view.inputs)
      if inputs.count(input => warehouse.sources.has(input)) >= 3 { joining_sources += 1 }
      if inputs.count(input => warehouse.views.has(input)) >= 3 { joining_views += 1 }
    }
  }

  expect joining_sources >= 20 and joining_views >= 10
}

test "the random steps often lose changes while they're being applied" {
  var damaged = Set<(Int, Text)>()
  for seed in 0..50 {
    var world = World.new(u32(seed))
    for _ in 0..300 {
      world.misbehave()
      for view in world.warehouse.damaged { damaged.add((seed, view)) }
    }
  }

  expect damaged.size >= 10
}

test "across saves and redeclarations, refreshes are safe, and every view catches up" (seed: u32) {
  set_time_limit(120s)
  var world = World.new(seed)
  for step in 0..400 {
    world.misbehave()
    if step % 7 == 0 { world.restart() }
    if step % 20 < 2 { world.redeclare_at_random() }
  }

  world.behave(longest_lag * 4)
  expect world.behave(longest_lag * 2).is_empty()
}

test "the random redeclarations often get through while refreshes are running" {
  var accepted = 0, changed = 0, gained = 0
  for seed in 0..20 {
    var world = World.new(u32(seed))
    for step in 0..400 {
      world.misbehave()
      if step % 20 < 2 and world.redeclare_at_random() and not world.warehouse.running.is_empty() {
        accepted += 1
        changed += world.warehouse.changed.size
        gained += world.warehouse.gained_cost.size
      }
    }
  }

  expect accepted > 100 and changed > 50 and gained > 5
}

test "across trims too, refreshes are safe, and all that's given up is released" (seed: u32) {
  set_time_limit(120s)
  var world = World.new(seed)
  for step in 0..400 {
    world.misbehave()
    if step % 6 == 0 { world.trim_at_random() }
    if step % 7 == 0 { world.restart() }
    if step % 20 == 0 { world.redeclare_at_random() }
    if step % 15 == 0 { world.trim_at_random() }
  }

  world.behave(longest_lag * 4)
  expect world.behave(longest_lag * 2).is_empty()
  expect not world.warehouse.stored.has_any(world.warehouse.given_up)
}

test "the random trims often catch a reader idle, and in a refresh by each method" {
  var idle = 0, full = 0, incremental = 0
  for seed in 0..50 {
    var world = World.new(u32(seed))
    for step in 0..400 {
      world.misbehave()
      if step % 6 != 0 { continue }
      spared =
        world.warehouse.views.keys().filter(view => not world.warehouse.has_given_up_start(view))
      world.trim_at_random()
      for view in spared.filter(each => world.warehouse.has_given_up_start(each)) {
        match world.warehouse.running.get(view).map(run => run.0.method) {
          none => idle += 1
          some(:full) => full += 1
          some(:incremental(_)) => incremental += 1
        }
      }
    }
  }

  expect idle >= 100 and full >= 20 and incremental >= 10
}

test "a trim moves no turn, and costs only the layers that would start from its versions" (
  seed: u32,
) {
  set_time_limit(120s)
  var untrimmed = World.new(seed)
  for _ in 0..5 { untrimmed.behave_a_while() }
  var world = copy untrimmed
  world.trim_at_random()

  // A view goes on from its current version, and then from each that it's planned to make.
  then = copy world.warehouse
  starts = then.current.map((view, as_of) => Version { view, as_of }) + world.planner.planned()
  lost = starts.filter(start => {
    then.views[start.view].inputs.any(input => then.given_up.has(Version { ..start, view: input }))
  })

  world.behave(longest_lag * 4)
  untrimmed.behave(longest_lag * 4)
  end = min(world.now, untrimmed.now) - longest_lag
  expect world.turns.filter(turn => turn.as_of < end)
    == untrimmed.turns.filter(turn => turn.as_of < end)

  for view, _ in then.views {
    if lost.any(start => then.depends_on(view, start.view)) { continue }
    expect world.started.filter(each => each.view == view)
      == untrimmed.started.filter(each => each.view == view)
  }
}
