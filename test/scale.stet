// Runs 10,000 views in each of several shapes, through good rounds, a stall and a mass failure.
// It also has each refused for a short log, and takes the advice, and saves, redeclares and trims
// each. Last, one worker works off a backlog of each, and then mends a loss and retries a failure.

import lagviews { IncrementalCost, Planner, Refresh, ScheduleError, Source, View }

const count = 10_000

type Shape = chain | fan_out | fan_in | layers | apart

fn inputs_of(shape: Shape, view: Int) -> List<Int> {
  match shape {
    :chain => if view == 0 { [] } else { [view - 1] }
    :apart => []
    :fan_out => if view == 0 { [] } else { [0] }
    :fan_in => if view == count - 1 { List.filled_by(count - 1, input => input) } else { [] }
    :layers => if view < 100 {
      []
    } else {
      [1, 7, 31].map(step => view / 100 * 100 - 100 + view * step % 100)
    }
  }
}

fn declare(shape: Shape) -> List<View> {
  List.filled_by(count, view => {
    inputs = inputs_of(shape, view).map(input => "v{input}")
    View {
      name: "v{view}",
      inputs: if inputs.is_empty() { ["source"] } else { inputs },
      max_lag: 1m,
      full_cost: 2ms,
      incremental_cost: IncrementalCost { fixed: 1ms },
    }
  })
}

fn start_all(edit planner: Planner, now: Moment) -> List<Refresh> {
  var started = List<Refresh>()
  while planner.start_next(now) is some(refresh) { started.push(refresh) }
  started
}

fn run_due(edit planner: Planner, now: Moment) {
  while planner.start_next(now) is some(refresh) { _ = planner.report_success(refresh, now) }
  _ = planner.release()
}

fn exercise(shape: Shape) {
  var now = Moment.epoch()
  var planner = Planner.new([Source { name: "source" }], declare(shape), now)
  for _ in 0..20 {
    run_due(edit planner, now)
    now += 1m
  }

  stalled = start_all(edit planner, now)
  for _ in 0..20 {
    now += 1m
    _ = start_all(edit planner, now)
  }

  if planner.overdue(now).size != count { panic("every view should be overdue") }
  if planner.planned().size != 2 * count { panic("the backlog should have been skipped") }
  for refresh in stalled { planner.report_failure(refresh, now) }
  run_due(edit planner, now)
  if not planner.overdue(now).is_empty() { panic("every view should have caught up") }
  if planner.versions_to_keep().size != count { panic("only current versions should be kept") }
}

// The log is too short for every view, but only the last one can't do without it.
fn blame_log(shape: Shape) {
  var views = declare(shape)
  for edit view in views {
    view.inputs.push("logged")
    view.full_refresh_records_changes = true
  }

  views[count - 1].full_cost = 10h
  var sources = [Source { name: "source" }, Source { name: "logged", change_retention: 0s }]
  _ = Planner.new(sources, views, Moment.epoch()) catch ScheduleError(:log_too_short(log)) {
    if log.view != views[count - 1].name { panic("the wrong view was named") }
    sources[1].change_retention = log.retention
    _ = Planner.new(sources, views, Moment.epoch())
    return
  }

  panic("the views should have been refused")
}

// Saves, restores and redeclares with a round waiting. That changes every period, and a tenth of
// the views. It returns how long each of the three took.
fn redeploy(shape: Shape) -> List<Duration> {
  sources = [Source { name: "source" }]
  var views = declare(shape), now = Moment.epoch()
  var planner = Planner.new(sources, views, now)
  run_due(edit planner, now)
  now += 1m
  first = planner.start_next(now) else panic("a round is due")
  for at, edit view in views {
    view.max_lag = 50s
    if at % 10 == 9 { view.revision = "2" }
  }

  began = Clock.monotonic()
  save = planner.save()
  saved = Clock.monotonic()
  planner = Planner.restore(save)
  restored = Clock.monotonic()
  planner.redeclare(sources, views, now)
  times = [saved - began, restored - saved, Clock.monotonic() - restored]

  if planner.running() != [first] { panic("the first refresh should still be running") }
  _ = planner.report_success(first, now)
  run_due(edit planner, now + 1s)
  if not planner.overdue(now).is_empty() { panic("every view should have caught up") }

  kept = planner.versions_to_keep()
  planner.redeclare([], [], now)
  if planner.release() != kept { panic("every version should be released") }
  times
}

// Trims each view as soon as it's refreshed, which is just before its readers would start from the
// version before. It returns how long that round took.
fn trim_all(shape: Shape) -> Duration {
  views = declare(shape)
  var now = Moment.epoch(), full_count = 0
  var planner = Planner.new([Source { name: "source" }], views, now)
  run_due(edit planner, now)
  first_builds = planner.versions_to_keep()

  now += 1m
  began = Clock.monotonic()
  while planner.start_next(now) is some(refresh) {
    if refresh.method == :full { full_count += 1 }
    _ = planner.report_success(refresh, now)
    planner.trim(refresh.view)
  }

  if planner.release() != first_builds { panic("every old version should be released") }
  if full_count != views.count(view => not view.inputs.has("source")) {
    panic("just the readers of views should have refreshed in full")
  }

  Clock.monotonic() - began
}

// Every refresh waits for the worker until the log has expired. It returns how long it took to work
// that off, to mend all that a loss damages, and for ten retries.
fn fall_behind(shape: Shape) -> List<Duration> {
  var now = Moment.epoch()
  var planner = Planner.new([Source { name: "source", change_retention: 5m }], declare(shape), now)
  first = planner.start_next(now) else panic("a round is due")
  now += 1m
  second = planner.start_next(now)
  now += 1h

  began = Clock.monotonic()
  _ = planner.report_success(first, now)
  if second is some(refresh) { _ = planner.report_success(refresh, now) }
  run_due(edit planner, now)
  if not planner.overdue(now).is_empty() { panic("every view should have caught up") }

  caught_up = Clock.monotonic()
  now = planner.next_wakeup() else panic("there are views")
  applying = start_all(edit planner, now)
  planner.report_lost_changes("source", through: now)
  for refresh in applying { _ = planner.report_success(refresh, now) }
  run_due(edit planner, now + 1s)
  if planner.versions_to_keep().any(version => version.as_of != now + 1s) {
    panic("every view should have been mended")
  }

  mended = Clock.monotonic()
  for _ in 0..10 {
    now = planner.next_wakeup() else panic("there are views")
    while planner.start_next(now) is some(refresh) {
      if refresh.view == "v0" {
        planner.report_failure(refresh, now)
      } else {
        _ = planner.report_success(refresh, now)
      }
    }
  }

  [caught_up - began, mended - caught_up, Clock.monotonic() - mended]
}

fn main() {
  for shape in Shape.all {
    began = Clock.monotonic()
    exercise(shape)
    ran = Clock.monotonic()
    blame_log(shape)
    Console.print(
      "{shape.name}: {(ran - began).ms()} ms, refusal {(Clock.monotonic() - ran).ms()} ms"
    )

    Console.print("  save, restore and redeclare: {redeploy(shape).map(time => time.ms())} ms")
    Console.print("  a round that trims every view: {trim_all(shape).ms()} ms")
    Console.print("  backlog, damage and retries: {fall_behind(shape).map(time => time.ms())} ms")
  }
}
