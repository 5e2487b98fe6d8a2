// Losses that are reported while a refresh is reading the changes.

import lagviews { Cause, IncrementalCost, Method, Miss, Planner, Source, View }
import ./helpers/shop { at, run_due, start }

// Both views have a period of 50s, and are built as of 0.
fn built(sales_records_changes: Bool = false) -> Planner {
  incremental_cost = IncrementalCost { fixed: 2s }
  views = [
    View {
      name: "sales",
      inputs: ["returns", "orders"],
      max_lag: 1m,
      full_cost: 20s,
      incremental_cost,
      full_refresh_records_changes: sales_records_changes,
    },
    View { name: "dash", inputs: ["sales"], max_lag: 1m, full_cost: 10s, incremental_cost },
  ]

  var planner = Planner.new(["returns", "orders"].map(name => Source { name }), views, at(0))
  expect planner.timings.map(timing => timing.period) == [50s, 50s]
  run_due(edit planner, 0)
  planner
}

// Runs the view's next refresh for its estimate. It has to be by this method.
fn run(edit planner: Planner, view: Str, seconds: u32, method: Method) -> ignorable Miss? {
  refresh = start(edit planner, view, seconds)
  expect refresh.method == method
  planner.report_success(refresh, at(seconds) + refresh.estimated_cost)
}

// Runs the round at 50, in which `orders` loses changes while `sales` reads them.
fn lose_orders(edit planner: Planner, through: u32) {
  sales = start(edit planner, "sales", 50)
  expect sales.method == :incremental(at(0))
  planner.report_lost_changes("orders", at(through))
  expect planner.report_success(sales, at(52)) is none
  run(edit planner, "dash", 52, :incremental(at(0)))
}

test "changes that were lost during a refresh are made up for by a full one" {
  var planner = built()
  lose_orders(edit planner, through: 20)
  expect run(edit planner, "sales", 52, :full) is none
  run(edit planner, "dash", 72, :full)
  run(edit planner, "sales", 100, :incremental(at(52)))
  run(edit planner, "dash", 102, :incremental(at(52)))
}

test "if the full refresh that makes up for a loss fails, its retry is full too" {
  var planner = built()
  lose_orders(edit planner, through: 20)
  failing = start(edit planner, "sales", 100)
  expect failing.method == :full
  planner.report_failure(failing, at(101))
  miss = run(edit planner, "sales", 106, :full) else panic("it's late")
  expect miss.causes[0].reason == :changes_missing("orders")
}

test "a reader stays incremental if the full refresh that makes up for a loss records its changes" {
  var planner = built(sales_records_changes: true)
  lose_orders(edit planner, through: 20)
  run(edit planner, "sales", 100, :full)
  run(edit planner, "dash", 120, :incremental(at(50)))
}

test "a view's changes that were lost during its reader's refresh are made up for too" {
  var planner = built()
  run(edit planner, "sales", 50, :incremental(at(0)))
  dash = start(edit planner, "dash", 52)
  planner.report_lost_changes("sales", at(0) + 1us)
  _ = planner.report_success(dash, at(54))
  run(edit planner, "sales", 100, :incremental(at(50)))
  expect run(edit planner, "dash", 102, :full)?.causes
    == [Cause { view: "dash", reason: :changes_missing("sales"), delay: 8s }]
}

test "a loss through the moment that the running refresh starts from costs nothing" {
  var planner = built()
  lose_orders(edit planner, through: 0)
  run(edit planner, "sales", 100, :incremental(at(50)))
  run(edit planner, "dash", 102, :incremental(at(50)))
}

test "a loss of changes that were already applied costs nothing" {
  var planner = built()
  run(edit planner, "sales", 50, :incremental(at(0)))
  planner.report_lost_changes("orders", at(20))
  run(edit planner, "dash", 52, :incremental(at(0)))
  run(edit planner, "sales", 100, :incremental(at(50)))
  run(edit planner, "dash", 102, :incremental(at(50)))
}
