import ./catalog { IncrementalCost, Source, View }

const base = 0
const top = 1

fn at(seconds: u16) -> Moment { Moment.from_seconds(seconds) }

// An incremental refresh takes 1s, and 1s more for each minute. A full one takes 10s.
fn two_layers(change_retention: Duration? = none) -> Ledger {
  incremental_cost = IncrementalCost { fixed: 1s, per_hour: 60s }
  views = [("base", "orders"), ("top", "base")].map(((name, input)) => {
    View { name, inputs: [input], max_lag: 1h, full_cost: 10s, incremental_cost }
  })

  Ledger.new(Catalog.new([Source { name: "orders", change_retention }], views))
}

// Refreshes the views at a moment, and returns the last one's Work.
fn Ledger.refresh(edit self, views: [Size], moment: Moment) -> ignorable Work? {
  var work: Work? = none
  for view in views { @plan(view, moment) }
  for view in views {
    work = @start(view, moment)
    @finish(view)
  }

  work
}

test "a refresh waits for its input's version of the same moment, and starts once" {
  var ledger = two_layers()
  ledger.plan(base, at(0))
  ledger.plan(base, at(60))
  ledger.plan(top, at(60))
  for moment in [at(0), at(60)] {
    expect ledger.start(top, at(60)) is none
    expect ledger.start(base, at(60))?.moment == moment
    expect ledger.start(base, at(60)) is none and ledger.start(top, at(60)) is none
    ledger.finish(base)
  }

  expect ledger.start(top, at(60))?.moment == at(60)
}

test "the first refresh is full, and later ones use the cheaper method" {
  var ledger = two_layers()
  expect ledger.refresh([base], at(0)) == Work { moment: at(0), method: :full, cost: 10s }
  expect ledger.refresh([base], at(60))
    == Work { moment: at(60), method: :incremental(at(0)), cost: 2s }
  expect ledger.refresh([base], at(660)) == Work { moment: at(660), method: :full, cost: 10s }
}

test "a source's changes have to last until the refresh ends" {
  (retention, lacking) = each<(Duration, Table?)>((62s, none), (61s, :source(0)))
  var ledger = two_layers(retention)
  ledger.refresh([base], at(0))
  work = ledger.refresh([base], at(60)) else panic("it's ready")
  expect work.lacks_changes == lacking and (work.method == :full) == (lacking is not none)
}

test "lost changes force a full refresh, until a version is past them" {
  var ledger = two_layers()
  ledger.refresh([base], at(0))
  ledger.lose_changes(:source(0), at(60))
  ledger.lose_changes(:source(0), at(0))
  expect ledger.refresh([base], at(60))?.method == :full
  expect ledger.refresh([base], at(120))?.method == :incremental(at(60))
}

test "a view's lost changes only affect its readers" {
  var ledger = two_layers()
  ledger.refresh([base, top], at(0))
  ledger.lose_changes(:view(base), at(30))
  expect ledger.refresh([base], at(30))?.method == :incremental(at(0))
  expect ledger.refresh([base, top], at(60))?.method == :full
}

test "a full refresh of an input, at any time since the last, forces one of its reader" {
  var ledger = two_layers()
  ledger.refresh([base, top], at(0))
  ledger.lose_changes(:source(0), at(10))
  ledger.refresh([base], at(60))
  expect ledger.refresh([base, top], at(120))?.lacks_changes == :view(base)
  expect ledger.refresh([base, top], at(180))?.method == :incremental(at(120))
}

test "a version is held while it's current, awaited or the start of an incremental refresh" {
  var ledger = two_layers()
  ledger.refresh([base, top], at(0))
  ledger.refresh([base], at(10))
  ledger.plan(base, at(20))
  ledger.plan(top, at(20))
  _ = ledger.start(base, at(20))
  ledger.finish(base)
  ledger.refresh([base], at(30))
  expect ledger.release(base) == [at(10)]

  _ = ledger.start(top, at(30))
  expect ledger.release(base) == []
  expect ledger.oldest_read([top], limit: at(30)) == at(0)

  ledger.finish(top)
  expect ledger.release(base) == [at(0)] and ledger.release(top) == [at(0)]
  expect ledger.oldest_read([top], limit: at(30)) == at(20)
}

test "a reader that's only refreshed in full holds nothing between refreshes" {
  views = [("base", "orders"), ("top", "base")].map(((name, input)) => {
    View { name, inputs: [input], max_lag: 1h, full_cost: 10s }
  })

  var ledger = Ledger.new(Catalog.new([Source { name: "orders" }], views))
  ledger.refresh([base, top], at(0))
  ledger.refresh([base], at(10))
  expect ledger.release(base) == [at(0)]
  expect ledger.oldest_read([top], limit: at(10)) == at(10)
}
