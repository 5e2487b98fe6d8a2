// Losses that are reported while a refresh is applying the changes, and how soon the versions that
// they damage are replaced.

import lagviews { Cause, IncrementalCost, Method, Miss, Planner, Refresh, Source, Version, View }
import ./helpers/declarations { longest_lag }
import ./helpers/office { Office, full, incremental, report, sales, with_incremental_report }
import ./helpers/shop { at, run_due, start }
import ./helpers/world { World }

// Both views have a period of 50s, and are built as of 0.
fn built(sales_records_changes: Bool = false) -> Planner {
  incremental_cost = IncrementalCost { fixed: 2s }
  views = [
    View {
      name: "sales",
      inputs: ["returns", "orders"],
      max_lag: 1m,
      full_cost: 20s,
      incremental_cost,
      full_refresh_records_changes: sales_records_changes,
    },
    View { name: "dash", inputs: ["sales"], max_lag: 1m, full_cost: 10s, incremental_cost },
  ]

  var planner = Planner.new(["returns", "orders"].map(name => Source { name }), views, at(0))
  expect planner.timings.map(timing => timing.period) == [50s, 50s]
  run_due(edit planner, 0)
  planner
}

// Runs the view's next refresh for its estimate. It has to be by this method.
fn run(edit planner: Planner, view: Str, seconds: u32, method: Method) -> ignorable Miss? {
  refresh = start(edit planner, view, seconds)
  expect refresh.method == method
  planner.report_success(refresh, at(seconds) + refresh.estimated_cost)
}

// Runs the round at 50, in which `orders` loses changes while `sales` reads them.
fn lose_orders(edit planner: Planner, through: u32) {
  applying = start(edit planner, "sales", 50)
  expect applying.method == :incremental(at(0))
  planner.report_lost_changes("orders", at(through))
  expect planner.report_success(applying, at(52)) is none
  run(edit planner, "dash", 52, :incremental(at(0)))
}

test "changes that were lost during a refresh are made up for by a full one" {
  var planner = built()
  lose_orders(edit planner, through: 20)
  expect run(edit planner, "sales", 52, :full) is none
  run(edit planner, "dash", 72, :full)
  run(edit planner, "sales", 100, :incremental(at(52)))
  run(edit planner, "dash", 102, :incremental(at(52)))
}

test "if the full refresh that makes up for a loss fails, its retry is full too" {
  var planner = built()
  lose_orders(edit planner, through: 20)
  failing = start(edit planner, "sales", 100)
  expect failing.method == :full
  planner.report_failure(failing, at(101))
  miss = run(edit planner, "sales", 106, :full) else panic("it's late")
  expect miss.causes[0].reason == :changes_missing("orders")
}

test "a reader stays incremental if the full refresh that makes up for a loss records its changes" {
  var planner = built(sales_records_changes: true)
  lose_orders(edit planner, through: 20)
  run(edit planner, "sales", 100, :full)
  run(edit planner, "dash", 120, :incremental(at(50)))
}

test "a view's changes that were lost during its reader's refresh are made up for too" {
  var planner = built()
  run(edit planner, "sales", 50, :incremental(at(0)))
  dash = start(edit planner, "dash", 52)
  planner.report_lost_changes("sales", at(0) + 1us)
  _ = planner.report_success(dash, at(54))
  run(edit planner, "sales", 100, :incremental(at(50)))
  expect run(edit planner, "dash", 102, :full)?.causes
    == [Cause { view: "dash", reason: :changes_missing("sales"), delay: 8s }]
}

test "a loss through the moment that the running refresh starts from costs nothing" {
  var planner = built()
  lose_orders(edit planner, through: 0)
  run(edit planner, "sales", 100, :incremental(at(50)))
  run(edit planner, "dash", 102, :incremental(at(50)))
}

test "a loss of changes that were already applied costs nothing" {
  var planner = built()
  run(edit planner, "sales", 50, :incremental(at(0)))
  planner.report_lost_changes("orders", at(20))
  run(edit planner, "dash", 52, :incremental(at(0)))
  run(edit planner, "sales", 100, :incremental(at(50)))
  run(edit planner, "dash", 102, :incremental(at(50)))
}

// Runs until a second before the time at which this refresh has to end.
fn expect_end(edit office: Office, view: Str, as_of: u32, seconds: u32) {
  office.run_to(seconds - 1)
  job = office.job(view)
  expect job.refresh.as_of == at(as_of) and job.ends_at == at(seconds)
}

// `sales` has just succeeded, though `orders` lost changes that it was applying.
fn with_damaged_sales(as_of: u32, views: [View] = with_incremental_report()) -> Office {
  var office = Office.after(as_of + 1, views)
  office.planner.report_lost_changes("orders", through: at(as_of - 30))
  office.now = at(as_of + 2)
  office.end_refresh("sales")
  expect office.misses == []
  office
}

test "a damaged view is refreshed at once, and so are the readers of its damaged version" {
  var office = with_damaged_sales(as_of: 77_650)
  if each(false, true) { office.restart() }
  expect_end(edit office, "sales", as_of: 77_652, seconds: 77_672)
  expect_end(edit office, "dash", as_of: 77_652, seconds: 77_682)
  expect_end(edit office, "report", as_of: 77_652, seconds: 78_912)
  office.run_to(156_000)
  expect office.refreshes("sales")[..2] == [full(77_652), incremental(77_700, from: 77_652)]
  expect office.refreshes("dash")[1..3] == office.refreshes("sales")[..2]
  expect office.refreshes("report")[1..] == [full(77_652), incremental(155_300, from: 77_652)]
  expect office.misses == []
}

test "the readers are mended incrementally if the view's full refresh records its changes" {
  var views = with_incremental_report()
  views[sales].full_refresh_records_changes = true
  var office = with_damaged_sales(as_of: 77_650, views: views)
  office.run_to(156_000)
  mended = incremental(77_652, from: 77_650)
  expect office.refreshes("sales")[0] == full(77_652) and office.refreshes("dash")[1] == mended
  expect office.refreshes("report")[1..] == [mended, incremental(155_300, from: 77_652)]
  expect office.misses == []
}

test "if the repair fails, the view and its readers are retried after the usual wait" {
  var office = with_damaged_sales(as_of: 77_650)
  office.failing_until["sales"] = at(77_653)
  office.run_to(156_000)
  retried = [full(77_677), incremental(77_700, from: 77_677)]
  expect office.refreshes("sales")[0] == full(77_652)
  expect office.refreshes("sales")[1..3] == retried and office.refreshes("dash")[1..3] == retried
  expect office.refreshes("report")[1..] == [full(77_677), incremental(155_300, from: 77_677)]
  expect office.misses == []
}

test "they're still due after a redeclaration, whether or not it alters their periods" {
  var office = with_damaged_sales(as_of: 77_650), views = with_incremental_report()
  views[report].max_lag += each(1s, 24h)
  office.redeclare(views)
  office.run_to(80_000)
  expect views.all(view => office.refreshes(view.name).has(full(77_652)))
}

test "a reader that has read nothing damaged waits for its turn" {
  var office = with_damaged_sales(as_of: 1350)
  office.run_to(78_000)
  expect office.refreshes("sales")[0] == full(1352) and office.refreshes("dash")[1] == full(1352)
  expect office.refreshes("report") == [full(77_650)]
}

test "damage is mended two layers up, and from each view that applied the lost changes" {
  var views = with_incremental_report()
  views.push(View { ..views[report], name: "top", inputs: ["report"], full_cost: 10m })
  views.push(View { ..views[report], name: "other", inputs: ["orders"] })
  var office = Office.after(77_601, views)
  office.planner.report_lost_changes("orders", through: at(77_570))
  expect_end(edit office, "other", as_of: 77_660, seconds: 78_860)
  expect_end(edit office, "report", as_of: 77_602, seconds: 78_862)
  expect_end(edit office, "top", as_of: 77_602, seconds: 79_462)
  office.started.clear()
  office.run_to(156_000)
  expect office.refreshes("report") == [incremental(155_200, from: 77_602)]
  expect office.refreshes("top") == [incremental(155_200, from: 77_602)]
  expect office.refreshes("other") == [incremental(155_200, from: 77_660)]
}

test "a damaged reader waits for its other input's slot only if there's no time before it" {
  (full_cost, mended_as_of) = each<(Duration, u32)>((24s, 77_652), (26s, 77_700))
  var views = with_incremental_report()
  views[report].inputs.push("busy")
  views.push(View {
    name: "busy",
    inputs: ["orders"],
    max_lag: 85s,
    full_cost,
    full_refresh_records_changes: true,
  })

  var office = Office.after(77_651, views)
  office.planner.report_lost_changes("orders", through: at(77_620))
  office.run_to(77_660)
  office.restart()
  office.run_to(80_000)
  expect office.refreshes("sales")[0] == full(77_652)
  expect office.refreshes("report")[1..] == [full(mended_as_of)] and office.misses == []
}

test "a miss from mending damage blames the lost changes, and not a caller that asks in mid-tick" {
  incremental_cost = IncrementalCost { fixed: 1.5s }
  view = View { ..with_incremental_report()[sales], full_cost: 1m, incremental_cost }
  var office = Office.after(521, [view])
  office.planner.report_lost_changes("orders", through: at(500))
  office.run_to(580)
  office.fail_refresh("sales")
  office.run_to(640)
  expect office.refreshes("sales")[..2] == [full(521), full(572)]
  expect office.misses[0].causes == [
    Cause { view: "sales", reason: :changes_missing("orders"), delay: 58.5s },
    Cause { view: "sales", reason: :failed, delay: 8s },
  ]
}

// Runs until an incremental refresh is under way, if one ever is.
fn find_incremental(edit world: World) -> Refresh? {
  for _ in 0..100 {
    world.behave(1us)
    world.start_all()
    if world.planner.running().last_where(refresh => refresh.method != :full) is some(found) {
      return found
    }
  }

  none
}

// The origin has just got a damaged version. This returns all that are damaged by it, each with the
// latest moment that may replace it. That's at once, unless it has to bring a sound view along.
fn deadlines(world: World, calm: World, origin: Str) -> List<(Version, Moment)> {
  as_of = world.warehouse.current[origin]
  views = world.warehouse.views.keys()
  damaged = views.filter(view => {
    world.warehouse.depends_on(view, origin)
      and (view == origin or world.planner.planned().has(Version { view, as_of }))
  })

  at_once = world.now + world.declared.options.tick
  damaged.map(view => {
    below = views.filter(other => other != view and world.warehouse.depends_on(view, other))
    awaited = if below.all(other => damaged.has(other)) { [] } else { below }
    turns = awaited.filter_map(other => calm.moments(other).filter(turn => turn >= at_once).min())
    (Version { view, as_of }, turns.max() else at_once)
  })
}

test "just the views with damage get an extra turn, and it waits for nothing but their inputs" (
  seed: u32,
  has_restart: Bool,
) {
  set_time_limit(120s)
  var world = World.new(seed, any_options: true)
  world.behave(longest_lag)
  world.behave_a_while()
  victim = find_incremental(edit world) else return
  :incremental(since) = victim.method else panic("it's incremental")
  var calm = copy world
  calm.behave(longest_lag * 4)

  // The loss may strike other readers too.
  world.lose_changes(world.warehouse.views[victim.view].inputs[0], through: since + 1us)
  var damage = List<(Version, Moment)>()
  while world.now < calm.now - longest_lag {
    before = copy world.warehouse.damaged
    world.behave(1us)
    for origin in world.warehouse.damaged.difference(before) {
      if has_restart { world.restart() }
      damage.append(deadlines(world, calm, origin))
    }
  }

  damaged = damage.map(((version, _)) => version.view)
  expect damaged.has(victim.view)
  for (version, limit) in damage {
    expect world.moments(version.view).any(moment => version.as_of < moment <= limit)
  }

  expect calm.turns.all(turn => turn.as_of >= world.now or world.turns.has(turn))
  for extra in world.turns.difference(calm.turns) {
    expect damaged.any(view => world.warehouse.depends_on(view, extra.view))
  }
}
