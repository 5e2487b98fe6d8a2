// Times, costs and options at their extremes, and clocks that go back.

import lagviews { IncrementalCost, Options, Planner, Refresh, ScheduleError, Source, View }
import random
import ./helpers/declarations { Declarations, ms_up_to }
import ./helpers/shop { at }

type Time = Duration where it >= 0s
data Layer { max_lag: Time, full_cost: Time, fixed: Time, per_hour: Time, records_changes: Bool }

fn chain_of(layers: [Layer]) -> List<View> {
  List.filled_by(layers.size, number => View {
    name: "v{number + 1}",
    inputs: ["v{number}"],
    max_lag: layers[number].max_lag,
    full_cost: layers[number].full_cost,
    incremental_cost: IncrementalCost {
      fixed: layers[number].fixed,
      per_hour: layers[number].per_hour,
    },
    full_refresh_records_changes: layers[number].records_changes,
  })
}

test "a schedule that's accepted fits its lags, keeps up and lines up" (
  layers: [Layer],
  options: Options,
) {
  planner = Planner.new([Source { name: "v0" }], chain_of(layers), at(0), options) catch _ {
    return
  }

  for number, timing in planner.timings {
    expect timing.period + timing.latency <= layers[number].max_lag
    expect timing.cost < timing.period and timing.period % options.tick == 0s
    if number > 0 {
      expect timing.period % planner.timings[number - 1].period == 0s
    }
  }
}

test "the retention that's asked for is enough, however long or short the times are" (
  layers: [Layer],
  retention: Time,
  options: Options,
) {
  views = chain_of(layers)
  source = Source { name: "v0", change_retention: retention }
  _ = Planner.new([source], views, at(0), options) catch ScheduleError(error) {
    :log_too_short(log) = error else return
    _ = Planner.new([Source { ..source, change_retention: log.retention }], views, at(0), options)
    return
  }
}

test "any times, in any order, give each view rising moments" (
  first: Moment,
  steps: [(Moment, Bool)],
  options: Options,
) {
  layer = Layer {
    max_lag: 1h * Int.max_value(),
    full_cost: 1s,
    fixed: 0s,
    per_hour: 1s,
    records_changes: true,
  }

  views = chain_of([Layer { ..layer, max_lag: options.tick * 200 + 1h }, layer])
  var planner = Planner.new([Source { name: "v0" }], views, first, options) catch _ { return }
  var latest = Map<Text, Moment>()
  for (now, has_worked) in steps {
    expect planner.overdue(now).all(miss => not miss.causes.is_empty())
    refresh = planner.start_next(now) else continue
    if latest.put(refresh.view, refresh.as_of) is some(before) { expect before < refresh.as_of }
    if has_worked {
      _ = planner.report_success(refresh, now)
    } else {
      planner.report_failure(refresh, now)
    }

    _ = planner.release()
  }
}

test "any redeclarations, at any times, can be saved and give each view rising moments" (
  first: Moment,
  steps: [(Moment, Layer, Time?, Bool)],
  options: Options,
) {
  var planner = Planner.new([], [], first, options), latest = Map<Text, Moment>()
  for (now, layer, change_retention, is_revised) in steps {
    reader = Layer { ..layer, max_lag: 1h * Int.max_value(), full_cost: 0s }
    var views = chain_of([layer, reader])
    if is_revised { views[1].revision = "2" }
    planner.redeclare([Source { name: "v0", change_retention }], views, now) catch _ {}
    planner = Planner.restore(planner.save())
    expect planner.overdue(now).all(miss => not miss.causes.is_empty())
    for running in planner.running() { _ = planner.report_success(running, now) }
    refresh = planner.start_next(now) else continue
    if latest.put(refresh.view, refresh.as_of) is some(before) { expect before < refresh.as_of }
  }
}

test "a time that's earlier than one before it counts as that one" (seed: u32) {
  set_time_limit(120s)
  var rng = random.new(seed)
  declared = Declarations.random(edit rng)
  var now = at(0)
  var steady = Planner.new(declared.sources, declared.views, now, declared.options) catch _ {
    return
  }

  var shaky = copy steady, running = List<Refresh>()
  for _ in 0..200 {
    earlier = now - ms_up_to(edit rng, 2m)
    expect shaky.overdue(earlier) == steady.overdue(now)

    is_new_time = rng.below(3) == 0
    if is_new_time { now += ms_up_to(edit rng, 40s) }
    reading = if is_new_time { now } else { earlier }
    if running.is_empty() or rng.below(2) == 0 {
      started = steady.start_next(now)
      expect shaky.start_next(reading) == started
      if started is some(refresh) { running.push(refresh) }
    } else if rng.below(5) == 0 {
      refresh = running.remove(rng.below(running.size))
      steady.report_failure(refresh, now)
      shaky.report_failure(refresh, reading)
    } else {
      refresh = running.remove(rng.below(running.size))
      expect shaky.report_success(refresh, reading) == steady.report_success(refresh, now)
    }

    expect shaky.next_wakeup() == steady.next_wakeup() and shaky.planned() == steady.planned()
  }
}

test "a slow view gets its turn from one worker that a fast view could keep busy" {
  views = [
    View { name: "fast", inputs: ["s"], max_lag: 10s, full_cost: 1s },
    View { name: "slow", inputs: ["s"], max_lag: 10m, full_cost: 1s },
  ]

  var planner = Planner.new([Source { name: "s" }], views, at(0))
  var started = List<Text>()
  for turn in 0..30 {
    refresh = planner.start_next(at(u32(turn * 20))) else panic("there's always work")
    started.push(refresh.view)
    _ = planner.report_success(refresh, at(u32(turn * 20 + 20)))
  }

  expect started[0] == "fast" and started.has("slow")
}
