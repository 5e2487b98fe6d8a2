// What a failing view does to the views that don't read it.

import lagviews { Options, Planner, View }
import ./office { Office, orders }
import ./shop { at }

fn with_failing_stock(minutes: Int) -> Office {
  views = [
    View { name: "stock", inputs: ["orders"], max_lag: 7m, full_cost: 110s },
    View { name: "sales", inputs: ["orders"], max_lag: 210s, full_cost: 1m },
    View { name: "dash", inputs: ["sales"], max_lag: 210s, full_cost: 5s },
    View { name: "report", inputs: ["stock", "sales"], max_lag: 24h, full_cost: 1m },
  ]

  Office {
    planner: Planner.new(orders, views, at(0), Options { tick: 1m }),
    now: at(0),
    failing_until: Map.of_pairs([("stock", at(0) + minutes * 1m)]),
  }
}

test "a view that recovers late in a tick costs its reader's other input nothing" {
  var office = with_failing_stock(minutes: each(1..=60))
  office.run_to(7200)
  expect office.misses.filter(miss => miss.view is "sales" | "dash") == []
}

test "and that reader is still built soon afterward" {
  var office = with_failing_stock(minutes: 10)
  office.run_to(1500)
  expect office.planner.versions_to_keep().any(version => version.view == "report")
}
