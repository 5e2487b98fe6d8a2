import ./catalog { IncrementalCost, Source }

fn view(name: Str, take inputs: List<Text>) -> View {
  View { name, inputs, max_lag: 1h, full_cost: 1s }
}

fn declare(sources: [Str], views: [View]) -> Catalog {
  Catalog.new(sources.map(name => Source { name }), views)
}

test "a view is changed by its revision or its set of inputs, and by nothing else" {
  usual = view("v", ["a", "b"])
  (edited, expected) = each<(View, Origin)>(
    (usual, :kept(0)),
    (view("v", ["b", "a", "b"]), :kept(0)),
    (View { ..usual, max_lag: 1m, full_cost: 2s, full_refresh_records_changes: true }, :kept(0)),
    (View { ..usual, incremental_cost: IncrementalCost { fixed: 1s } }, :kept(0)),
    (View { ..usual, revision: "" }, :changed(0)),
    (view("v", ["a"]), :changed(0)),
    (view("v", ["a", "b", "c"]), :changed(0)),
    (view("w", ["a", "b"]), :added),
  )

  before = declare(["a", "b"], [usual])
  all = origins(before, declare(["c", "b", "a"], [edited]))
  expect all == [expected] and replaced(before, all).is_empty() == (expected == :kept(0))
}

test "a name that turns from source to view, or back, changes its readers" {
  as_source = declare(["x"], [view("reader", ["x"]), view("top", ["reader"])])
  as_view = declare(["s"], [view("x", ["s"]), view("reader", ["x"]), view("top", ["reader"])])
  expect origins(as_source, as_view) == [:added, :changed(0), :kept(1)]
  expect origins(as_view, as_source) == [:changed(1), :kept(2)]
  expect upset(as_source, [:changed(1), :kept(2)]) == [true, true]
  expect upset(as_source, [:kept(1), :added]) == [false, true]
  expect replaced(as_view, origins(as_view, as_source)) == [0, 1]
}
