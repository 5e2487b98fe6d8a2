// Callers that have fewer workers than ready refreshes.

import lagviews { IncrementalCost, Source, View }
import random { Rng }
import ./helpers/declarations { longest_lag, ms_up_to }
import ./helpers/office { Office }
import ./helpers/shop { at }
import ./helpers/world { World }

const day = 86_400
const short_log: List<Source> = [Source { name: "orders", change_retention: 70m }]

fn alike(count: Size) -> List<View> {
  List.filled_by(count, number => View {
    name: "v{number}",
    inputs: ["orders"],
    max_lag: 5m,
    full_cost: 20m,
    incremental_cost: IncrementalCost { fixed: 2s },
  })
}

fn expect_caught_up(edit office: Office, from: u32, until: u32) {
  office.run_to(from)
  office.started.clear()
  office.misses.clear()
  office.run_to(until)
  expect office.started.count(refresh => refresh.method == :full) == 0
  expect office.misses == [] and office.planner.overdue(office.now) == []
}

test "one worker catches up after an outage that outlasts the log" {
  var office = Office.new(alike(1), short_log, workers: 1)
  for hour in 1..=3 {
    office.run_to(u32(hour * 3600))
    office.redeclare(alike(hour + 1), short_log)
  }

  office.run_to(172_799)
  office.now = at(183_600)
  expect_caught_up(edit office, from: 226_800, until: 226_800 + day)
}

test "few workers catch up with views that are declared together" {
  (count, workers) = each<(Size, Int)>((4, 1), (8, 2), (12, 1))
  var office = Office.new(alike(count), short_log, workers: workers)
  expect_caught_up(edit office, from: day, until: 2 * day)
}

test "a reader that has only just become ready gives way to its input, which is catching up" {
  var views = alike(4)
  views[1].inputs = ["v0"]
  views[3].inputs = ["v1", "v2"]
  var office = Office.new(views, short_log, workers: 1)
  expect_caught_up(edit office, from: day, until: 2 * day)
}

test "a backlogged refresh gives way to incremental ones, and then to a view that's catching up" {
  var office = Office.new(alike(5), short_log, workers: 1)
  office.run_to(3600)
  office.started.clear()
  office.run_to(each(3603, 4000, 4811))
  office.restart()
  office.run_to(6100)

  // The first build of `v3` ends when the changes since its moment have expired.
  expect office.started
      .map(each => if each.method == :full { "{each.view} full" } else { each.view })
      .join(", ")
    == "v2, v0, v1, v2, v3 full, v0, v1, v2, v3 full, v3, v0, v1, v2, v3, v4 full"
}

test "a worker with more than it can ever do still gets to every view" {
  incremental_cost = IncrementalCost { fixed: 20s }
  views = alike(4).map(view => View { ..view, max_lag: 1m, full_cost: 1m, incremental_cost })
    + [View { name: "slow", inputs: ["orders"], max_lag: 1h, full_cost: 5m }]

  var office = Office.new(views, short_log, workers: 1)

  // Any three hours have one of these hours in them, and time for what it started to end.
  for hour in 1..=24 {
    office.started.clear()
    office.run_to(u32(hour * 3600))
    expect views.all(view => office.refreshes(view.name) != [])
  }
}

// Their usual refreshes keep one worker about a tenth busy at most.
fn light_views(edit rng: Rng) -> List<View> {
  var views = alike(2 + rng.below(13))
  for number, edit view in views {
    view.max_lag += ms_up_to(edit rng, [0s, 10m, 2h][rng.below(3)])
    view.full_cost -= ms_up_to(edit rng, [0s, 19m][rng.below(2)])
    view.full_refresh_records_changes = rng.below(2) == 0
    if number == 0 or rng.below(2) == 0 { continue }
    if rng.below(2) == 0 { view.inputs.clear() }
    for _ in 0..=rng.below(4) { view.inputs.push("v{rng.below(number)}") }
  }

  views
}

test "workers that have time for the usual refreshes catch up, whatever the layers" (seed: u32) {
  set_time_limit(120s)
  var rng = random.new(seed)
  views = light_views(edit rng)

  // With a shorter log, a view's usual refresh might be full.
  change_retention = views.map(view => view.max_lag + 20m * 3).max()
  sources = [Source { name: "orders", change_retention }]
  var office = Office.new(views, sources, workers: 1 + rng.below(3))
  expect office.planner.timings.all(timing => timing.is_incremental)
  expect_caught_up(edit office, from: day, until: day + 10_000)

  office.now += ms_up_to(edit rng, 6h)
  expect_caught_up(edit office, from: 5 * day / 2, until: 5 * day / 2 + 10_000)
}

test "however few the workers, every view goes on being refreshed, unless it reads a failing one" (
  seed: u32,
  has_two_workers: Bool,
  failing: u8?,
) {
  set_time_limit(120s)
  var world = World.new(seed)
  world.workers = if has_two_workers { 2 } else { 1 }
  for _ in 0..50 { world.misbehave() }

  var healthy = world.warehouse.views.keys()
  if failing is some(pick) {
    culprit = healthy[pick % healthy.size]
    world.trouble[culprit] = :keeps_failing
    healthy.retain(view => not world.warehouse.depends_on(view, culprit))
  }

  for _ in 0..2 {
    before = copy world.warehouse.current
    world.behave(longest_lag * 4)
    expect healthy.all(view => world.warehouse.current.get(view) != before.get(view))
  }
}
