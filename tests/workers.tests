// Callers that have fewer workers than ready refreshes.

import lagviews { IncrementalCost, Planner, Source, View }
import ./office { Office }
import ./shop { at }

const day = 86_400
const orders: List<Source> = [Source { name: "orders", change_retention: 70m }]

fn alike(count: Size) -> List<View> {
  List.filled_by(count, number => View {
    name: "v{number}",
    inputs: ["orders"],
    max_lag: 5m,
    full_cost: 20m,
    incremental_cost: IncrementalCost { fixed: 2s },
  })
}

fn staffed(views: [View], workers: Int, sources: [Source] = orders) -> Office {
  Office { planner: Planner.new(sources, views, at(0)), now: at(0), workers }
}

fn expect_caught_up(edit office: Office, from: u32, until: u32) {
  office.run_to(from)
  office.started.clear()
  office.misses.clear()
  office.run_to(until)
  expect office.started.count(refresh => refresh.method == :full) == 0
  expect office.misses == [] and office.planner.overdue(office.now) == []
}

test "one worker catches up after an outage that outlasts the log" {
  var office = staffed(alike(1), workers: 1)
  for hour in 1..=3 {
    office.run_to(u32(hour * 3600))
    office.redeclare(alike(hour + 1), orders)
  }

  office.run_to(172_799)
  office.now = at(183_600)
  expect_caught_up(edit office, from: 226_800, until: 226_800 + day)
}

test "few workers catch up with views that are declared together" {
  (count, workers) = each<(Size, Int)>((4, 1), (8, 2), (12, 1))
  var office = staffed(alike(count), workers)
  expect_caught_up(edit office, from: day, until: 2 * day)
}

test "a worker with more than it can ever do still gets to every view" {
  incremental_cost = IncrementalCost { fixed: 20s }
  views = alike(4).map(view => View { ..view, max_lag: 1m, full_cost: 1m, incremental_cost })
    + [View { name: "slow", inputs: ["orders"], max_lag: 1h, full_cost: 5m }]

  var office = staffed(views, workers: 1)

  // Any three hours have one of these hours in them, and time for what it started to end.
  for hour in 1..=24 {
    office.started.clear()
    office.run_to(u32(hour * 3600))
    expect views.all(view => office.refreshes(view.name) != [])
  }
}
