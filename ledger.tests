import ./catalog { IncrementalCost, Source, View }
import ./matching

const base = 0
const top = 1

fn at(seconds: u16) -> Moment { Moment.from_seconds(seconds) }

// An incremental refresh takes 1s, and 1s more for each minute. A full one takes 10s.
fn two_layers(change_retention: Duration? = none) -> Ledger {
  incremental_cost = IncrementalCost { fixed: 1s, per_hour: 60s }
  views = [("base", "orders"), ("top", "base")].map(((name, input)) => {
    View { name, inputs: [input], max_lag: 1h, full_cost: 10s, incremental_cost }
  })

  Ledger.new(Catalog.new([Source { name: "orders", change_retention }], views))
}

// Refreshes the views at a moment, and returns the last one's Work.
fn Ledger.refresh(edit self, views: [Size], moment: Moment) -> ignorable Work? {
  var work: Work? = none
  for view in views { @plan(view, moment) }
  for view in views {
    work = @start(view, moment)
    @finish(view)
  }

  work
}

test "a refresh waits for its input's version of the same moment, and starts once" {
  var ledger = two_layers()
  ledger.plan(base, at(0))
  ledger.plan(base, at(60))
  ledger.plan(top, at(60))
  for moment in [at(0), at(60)] {
    expect ledger.start(top, at(60)) is none
    expect ledger.start(base, at(60))?.moment == moment
    expect ledger.start(base, at(60)) is none and ledger.start(top, at(60)) is none
    ledger.finish(base)
  }

  expect ledger.start(top, at(60))?.moment == at(60)
}

test "the first refresh is full, and later ones use the cheaper method" {
  var ledger = two_layers()
  expect ledger.refresh([base], at(0))
    == Work { moment: at(0), method: :full, cost: 10s, why_full: :no_version }
  expect ledger.refresh([base], at(60))
    == Work { moment: at(60), method: :incremental(at(0)), cost: 2s }
  expect ledger.refresh([base], at(660))
    == Work { moment: at(660), method: :full, cost: 10s, why_full: :nothing_cheaper }
}

test "a source's changes have to last until the refresh ends" {
  (retention, why_full) = each<(Duration, WhyFull?)>((62s, none), (61s, :expired(0)))
  var ledger = two_layers(retention)
  ledger.refresh([base], at(0))
  work = ledger.refresh([base], at(60)) else panic("it's ready")
  expect work.why_full == why_full and (work.method == :full) == (why_full is not none)
}

test "lost changes force a full refresh, until a version is past them" {
  var ledger = two_layers()
  ledger.refresh([base], at(0))
  ledger.lose_changes(:source(0), at(60))
  ledger.lose_changes(:source(0), at(0))
  expect ledger.refresh([base], at(60))?.method == :full
  expect ledger.refresh([base], at(120))?.method == :incremental(at(60))
}

test "a view's lost changes only affect its readers" {
  var ledger = two_layers()
  ledger.refresh([base, top], at(0))
  ledger.lose_changes(:view(base), at(30))
  expect ledger.refresh([base], at(30))?.method == :incremental(at(0))
  expect ledger.refresh([base, top], at(60))?.method == :full
}

test "a full refresh of an input, at any time since the last, forces one of its reader" {
  var ledger = two_layers()
  ledger.refresh([base, top], at(0))
  ledger.lose_changes(:source(0), at(10))
  ledger.refresh([base], at(60))
  expect ledger.refresh([base, top], at(120))?.why_full == :overwritten(base)
  expect ledger.refresh([base, top], at(180))?.method == :incremental(at(120))
}

test "a reported loss is the reason, though the input's changes also expired or were overwritten" {
  var ledger = two_layers(30s)
  ledger.refresh([base, top], at(0))
  ledger.lose_changes(:source(0), at(10))
  ledger.lose_changes(:view(base), at(10))
  expect ledger.refresh([base], at(60))?.why_full == :lost(:source(0))
  expect ledger.refresh([base, top], at(70))?.why_full == :lost(:view(base))
}

test "damage is the reason before a trim, and a trim before a loss" {
  (is_damaged, why_full) =
    each<(Bool, WhyFull)>((true, :damaged(:view(base))), (false, :trimmed("base")))
  var ledger = two_layers()
  ledger.refresh([base, top], at(0))
  for view in [base, top] { ledger.plan(view, at(10)) }
  _ = ledger.start(base, at(10))
  ledger.finish(base)
  _ = ledger.start(top, at(10))
  if is_damaged { ledger.lose_changes(:view(base), at(5)) }
  ledger.finish(top)

  ledger.refresh([base], at(20))
  ledger.trim(base)
  ledger.lose_changes(:view(base), at(15))
  expect ledger.refresh([base, top], at(30))?.why_full == why_full
}

test "a version is held while it's current, awaited or the start of an incremental refresh" {
  var ledger = two_layers()
  ledger.refresh([base, top], at(0))
  ledger.refresh([base], at(10))
  ledger.plan(base, at(20))
  ledger.plan(top, at(20))
  _ = ledger.start(base, at(20))
  ledger.finish(base)
  ledger.refresh([base], at(30))
  expect ledger.release(base) == [at(10)]

  _ = ledger.start(top, at(30))
  expect ledger.release(base) == []
  expect ledger.oldest_read([top], limit: at(30)) == at(0)

  ledger.finish(top)
  expect ledger.release(base) == [at(0)] and ledger.release(top) == [at(0)]
  expect ledger.oldest_read([top], limit: at(30)) == at(20)
}

test "a reader that's only refreshed in full holds nothing between refreshes" {
  views = [("base", "orders"), ("top", "base")].map(((name, input)) => {
    View { name, inputs: [input], max_lag: 1h, full_cost: 10s }
  })

  var ledger = Ledger.new(Catalog.new([Source { name: "orders" }], views))
  ledger.refresh([base, top], at(0))
  ledger.refresh([base], at(10))
  expect ledger.release(base) == [at(0)]
  expect ledger.oldest_read([top], limit: at(10)) == at(10)
}

fn Ledger.redeclare(edit self, sources: [Source], views: [View], now: Moment) {
  after = Catalog.new(sources, views)
  self = @redeclared(after, matching.origins(@catalog, after), now, planned_through: at(0))
}

fn Ledger.edit_view(edit self, view: Size, edited: fn(View) -> View) {
  var views = @catalog.declared_views()
  views[view] = edited(views[view])
  @redeclare(@catalog.sources, views, at(0))
}

test "a changed view overwrites its contents once, even if it's changed back" {
  var ledger = two_layers()
  ledger.refresh([base, top], at(0))
  ledger.edit_view(base, view => View { ..view, revision: "2", full_refresh_records_changes: true })
  ledger.edit_view(base, view => View { ..view, revision: none })
  expect ledger.refresh([base], at(10))?.method == :full
  expect ledger.refresh([base, top], at(20))?.why_full == :overwritten(base)

  ledger.lose_changes(:source(0), at(25))
  expect ledger.refresh([base, top], at(30))?.method == :incremental(at(20))
}

test "a running refresh records its changes just if it was declared to when it started" {
  records = each(false, true)
  var ledger = two_layers()
  ledger.edit_view(base, view => View { ..view, full_refresh_records_changes: records })
  ledger.refresh([base, top], at(0))
  ledger.lose_changes(:source(0), at(5))
  ledger.plan(base, at(10))
  expect ledger.start(base, at(10))?.method == :full
  ledger.edit_view(base, view => View { ..view, full_refresh_records_changes: not records })
  ledger.finish(base)
  expect (ledger.refresh([base, top], at(20))?.method == :incremental(at(0))) == records
}

test "a running refresh holds the version that it starts from, though it loses its cost" {
  var ledger = two_layers()
  ledger.refresh([base, top], at(0))
  ledger.plan(base, at(10))
  ledger.plan(top, at(10))
  _ = ledger.start(base, at(10))
  ledger.finish(base)
  expect ledger.start(top, at(10))?.method == :incremental(at(0))
  ledger.edit_view(top, view => View { ..view, incremental_cost: none })
  expect ledger.release(base) == [] and ledger.oldest_read([top], limit: at(10)) == at(0)
  ledger.finish(top)
  expect ledger.release(base) == [at(0)]
}

test "a refresh that's running when its view gains an incremental cost isn't the last in full" {
  var ledger = two_layers()
  usual = copy ledger.catalog.views[base].declared
  ledger.edit_view(base, view => View { ..view, incremental_cost: none })
  ledger.plan(base, at(0))
  _ = ledger.start(base, at(0))
  ledger.edit_view(base, _ => usual)
  ledger.finish(base)
  expect ledger.refresh([base], at(10))?.method == :full
  expect ledger.refresh([base], at(20))?.method == :incremental(at(10))
}

test "a longer retention only keeps the changes that hadn't expired" {
  (raised_at, method) = each<(Moment, Method)>((at(60), :incremental(at(0))), (at(60) + 1us, :full))
  var ledger = two_layers(60s)
  ledger.refresh([base], at(0))
  for retention in [1h, 2h] {
    sources = [Source { name: "orders", change_retention: retention }]
    ledger.redeclare(sources, ledger.catalog.declared_views(), raised_at)
  }

  expect ledger.refresh([base], at(100))?.method == method
}

test "a source keeps its losses if it moves, or is removed and declared again" {
  var ledger = two_layers()
  views = ledger.catalog.declared_views()
  ledger.lose_changes(:source(0), at(15))
  (is_removed, why_full) = each<(Bool, WhyFull)>((false, :lost(:source(1))), (true, :expired(1)))
  if is_removed { ledger.redeclare([], [], at(0)) }
  ledger.redeclare([Source { name: "other" }, Source { name: "orders" }], views, at(0))
  ledger.refresh([base], at(10))
  expect ledger.refresh([base], at(20))?.why_full == why_full
  expect ledger.refresh([base], at(30))?.method == :incremental(at(20))
}
