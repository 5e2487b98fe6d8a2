// What a failing view does to the views that don't read it.

import lagviews { IncrementalCost, Options, View }
import random
import ./helpers/declarations { Declarations, ms_up_to }
import ./helpers/office { Office, full, orders }
import ./helpers/shop { at }

fn with_failing_stock(minutes: Int) -> Office {
  views = [
    View { name: "stock", inputs: ["orders"], max_lag: 7m, full_cost: 110s },
    View { name: "sales", inputs: ["orders"], max_lag: 210s, full_cost: 1m },
    View { name: "dash", inputs: ["sales"], max_lag: 210s, full_cost: 5s },
    View { name: "report", inputs: ["stock", "sales"], max_lag: 24h, full_cost: 1m },
  ]

  var office = Office.new(views, options: Options { tick: 1m })
  office.failing_until["stock"] = at(0) + minutes * 1m
  office
}

test "a view that recovers late in a tick costs its reader's other input nothing" {
  var office = with_failing_stock(minutes: each(1..=60))
  office.run_to(7200)
  expect office.misses.filter(miss => miss.view is "sales" | "dash") == []
}

test "and that reader is still built soon afterward" {
  var office = with_failing_stock(minutes: 10)
  office.run_to(1500)
  expect office.planner.versions_to_keep().any(version => version.view == "report")
}

test "a retry waits if its input's first build has left no time for it" {
  // The retry is due at 6, and `sales` takes 2s more before its slot at 50.
  (build, retried_as_of) = each<(Duration, u32)>((48s, 6), (49s, 50))
  incremental_cost = IncrementalCost { fixed: 2s }
  views = [
    View { name: "stock", inputs: ["orders"], max_lag: 1h, full_cost: 1s },
    View { name: "sales", inputs: ["orders"], max_lag: 58s, full_cost: build, incremental_cost },
    View { name: "report", inputs: ["stock", "sales"], max_lag: 1h, full_cost: 1s },
  ]

  var office = Office.after(0, views)
  office.failing_until["stock"] = at(1)
  office.run_to(60)
  expect office.refreshes("report") == [full(retried_as_of)]
}

fn late_views(office: Office) -> Set<Text> { Set.of(office.misses.map(miss => miss.view)) }

test "whenever a view fails and recovers, only it and its reader are late for that" (seed: u32) {
  set_time_limit(120s)
  var rng = random.new(seed)
  declared = Declarations.tight(edit rng)
  names = declared.names()
  tick = declared.options.tick
  for _ in 0..20 {
    flaky = View {
      name: "flaky",
      inputs: [if rng.below(2) == 0 { "s0" } else { names[rng.below(names.size)] }],
      max_lag: tick * 16,
      full_cost: ms_up_to(edit rng, tick * 4),
    }

    inputs: List<Text> = ["flaky", names[1 + rng.below(names.size - 1)]]
    views = declared.views + [flaky, View { ..flaky, name: "top", inputs, max_lag: tick * 100 }]
    var calm = Office.new(views, declared.sources, declared.options) catch _ { continue }
    var troubled = copy calm
    troubled.failing_until["flaky"] = at(0) + ms_up_to(edit rng, tick * 60)

    // A view may miss anyway, after a long first build.
    calm.run_to(u32(tick * 80 / 1s))
    troubled.run_to(u32(tick * 80 / 1s))
    expect late_views(troubled).difference(late_views(calm)).all(view => view is "flaky" | "top")
  }
}
