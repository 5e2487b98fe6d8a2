fn view_costing(full_cost: Duration, incremental_cost: IncrementalCost?) -> View {
  View { name: "v", inputs: ["s"], max_lag: 1h, full_cost, incremental_cost }
}

const typical = IncrementalCost { fixed: 2s, per_hour: 60s }

expect incremental_time(typical, 0s) == 2s
expect incremental_time(typical, 1m) == 3s
expect incremental_time(typical, 150m) == 152s

test "a short span is incremental, a long one is full, and a tie is incremental" {
  view = view_costing(62s, typical)
  expect cheaper_method(view, 1m) == Estimate { is_incremental: true, cost: 3s }
  expect cheaper_method(view, 1h) == Estimate { is_incremental: true, cost: 62s }
  expect cheaper_method(view, 61m) == Estimate { is_incremental: false, cost: 62s }
}

test "without the changes, or a way to apply them, the refresh is full" {
  full = Estimate { is_incremental: false, cost: 62s }
  expect cheaper_method(view_costing(62s, typical), none) == full
  expect cheaper_method(view_costing(62s, none), 1m) == full
}

test "huge costs and spans don't overflow" {
  centuries = 1h * 10_000_000
  view = view_costing(1h, IncrementalCost { fixed: centuries, per_hour: centuries })
  expect cheaper_method(view, centuries + 59m) == Estimate { is_incremental: false, cost: 1h }
}
