// What random redeclarations do to the views' turns and lags, when nothing else goes wrong.

import lagviews { Planner, View }
import random
import ./helpers/declarations { Declarations, longest_lag, ms_up_to }
import ./helpers/office { Office }
import ./helpers/shop { at }
import ./helpers/world { World }

// Whether the table, and everything below it, have kept their declarations and periods.
fn is_untouched(name: Str, before: World, after: World) -> Bool {
  view = after.warehouse.views.get(name)
    else return before.warehouse.sources.get(name) == after.warehouse.sources[name]

  before.warehouse.views.get(name) == view
    and before.timing(name).period == after.timing(name).period
    and view.inputs.all(input => is_untouched(input, before, after))
}

fn is_due_at_once(name: Str, before: World, after: World) -> Bool {
  view = after.warehouse.views.get(name) else return false
  not before.warehouse.views.has(name)
    or before.warehouse.would_replace(name, after.warehouse)
    or view.inputs.any(input => is_due_at_once(input, before, after))
}

// How the table is declared to keep its changes. If that's altered, they may really be missing.
fn log_of(name: Str, world: World) -> (Duration?, Bool?) {
  (
    world.warehouse.sources.get(name)?.change_retention,
    world.warehouse.views.get(name)?.full_refresh_records_changes,
  )
}

test "redeclarations cost an untouched view no miss, and are blamed for the others'" (seed: u32) {
  set_time_limit(120s)
  var world = World.new(seed, any_options: true)
  world.has_quick_first_builds = true
  var untouched = Set.of(world.warehouse.views.keys()), relogged = Set<Text>()
  for _ in 0..6 {
    expect not world.behave_a_while().has_any(untouched)
    before = copy world
    world.redeclare_at_random()
    untouched.retain(view => world.warehouse.views.has(view) and is_untouched(view, before, world))
    relogged.extend(
      world.warehouse.names().filter(name => log_of(name, before) != log_of(name, world))
    )
  }

  expect not world.behave(longest_lag * 2).has_any(untouched)
  for miss in world.misses {
    // A quick first build is still blamed by its estimate.
    expect miss.causes.all(cause => {
      cause.reason is :redeclared | :first_build
        or (cause.reason is :changes_missing(input) and relogged.has(input))
    })
  }
}

// The test above would fail at this seed. That's a known limit, which README.md gives.
test "but a miss after a redeclaration may give some blame to missing changes" {
  var world = World.new(11_358, any_options: true)
  world.has_quick_first_builds = true
  for _ in 0..6 {
    world.behave_a_while()
    world.redeclare_at_random()
  }

  world.behave(longest_lag * 2)
  causes = world.misses.flat_map(miss => miss.causes)
  expect causes.filter(cause => cause.reason is :changes_missing(_)).map(cause => cause.delay)
    == [869_056us]
}

test "a redeclaration during long first builds costs an untouched view no miss" (seed: u32) {
  set_time_limit(120s)
  var before = World.new(seed)
  before.behave_a_while()
  var after = copy before
  after.redeclare_at_random()
  late_anyway = before.behave(longest_lag * 2)
  for view in after.behave(longest_lag * 2) {
    expect late_anyway.has(view) or not is_untouched(view, before, after)
  }
}

test "a view is due at once, keeps its turns, or is due within its new period" (seed: u32) {
  set_time_limit(120s)
  var before = World.new(seed, any_options: true)
  before.has_quick_first_builds = true
  before.behave(longest_lag)
  before.behave_a_while()
  var after = copy before, left_alone = copy before
  after.redeclare_at_random()
  after.behave(longest_lag * 3)
  left_alone.behave(longest_lag * 3)

  at_once = before.now + before.declared.options.tick
  for name, view in after.warehouse.views {
    last = before.moments(name).last() else (before.now - 1h)
    turns = after.moments(name).filter(moment => moment > last)
    period = after.timing(name).period

    // One that's due at once waits no longer than for its inputs' next slot.
    inputs = view.inputs.filter(input => after.warehouse.views.has(input))
    soon = at_once + (inputs.map(input => after.timing(input).period).max() else 0s)
    if is_due_at_once(name, before, after) {
      // Or for its own, if it's new and so busy that it could make itself late.
      is_busy = view.full_cost + after.timing(name).cost + before.declared.options.tick > period
      expect turns[0]
        <= if is_busy and not before.warehouse.views.has(name) { at_once + period } else { soon }
    } else if period != before.timing(name).period {
      expect turns[0] <= max(last + period, soon)
    } else if is_untouched(name, before, after) {
      usual = left_alone.moments(name).filter(moment => moment > last)[..2]
      is_read = after.warehouse.views.any((_, reader) => reader.inputs.has(name))
      expect if is_read { usual.all(turn => turns.has(turn)) } else { turns[..2] == usual }
    }
  }
}

test "new views that change no period, and build as quickly as usual, never miss" (seed: u32) {
  set_time_limit(120s)
  var before = World.new(seed, any_options: true), rng = random.new(seed)
  before.has_quick_first_builds = true
  before.behave(longest_lag)
  before.behave_a_while()
  var after = copy before, declared = copy before.declared
  for _ in 0..=rng.below(3) {
    declared.add_view(edit rng)
    declared.views[declared.views.size - 1].incremental_cost = none
  }

  after.redeclare(declared)
  if before.warehouse.views.all((view, _) => is_untouched(view, before, after)) {
    expect after.behave(longest_lag * 2).is_empty()
  }
}

// Whether every lag has room for all that the first builds take beyond the usual refreshes.
fn has_room_for_builds(planner: Planner, views: [View]) -> Bool {
  timings = Map.of(planner.timings, timing => (timing.view, timing))
  extra = views.sum(view => view.full_cost - timings[view.name].cost)
  views.all(view => timings[view.name].period + timings[view.name].latency + extra <= view.max_lag)
}

test "views that never miss in a new planner don't if they're added, anywhere in a tick" (
  seed: u32,
) {
  set_time_limit(120s)
  var rng = random.new(seed)
  Declarations { sources, views, options } = Declarations.tight(edit rng)
  end = u32(options.tick * 80 / 1s)
  var fresh = Office.new(views, sources, options) catch _ { return }
  fresh.run_to(end)
  if fresh.misses != [] or not has_room_for_builds(fresh.planner, views) { return }

  for _ in 0..20 {
    // A view whose period changes is allowed to miss.
    var office = Office.new(views[..rng.below(views.size)], sources, options) catch _ { continue }
    if not office.planner.timings.all(timing => fresh.planner.timings.has(timing)) { continue }

    office.run_until(at(0) + ms_up_to(edit rng, options.tick * 30))
    office.redeclare(views, sources)
    office.run_to(end)
    expect office.misses == [] and office.planner.overdue(office.now) == []
  }
}
