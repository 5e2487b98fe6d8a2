// Which declarations are accepted, and with what periods.

import lagviews { IncrementalCost, Options, Planner, ScheduleError, Source, Timing, View }
import random { Rng }
import ./helpers/declarations { Declarations, ms_up_to }
import ./models/timetable { all_fit, expected_timings, usable }

fn timings_of(declared: Declarations) -> Map<Text, Timing> {
  planner = Planner.new(declared.sources, declared.views, Moment.epoch(), declared.options)
  Map.of(planner.timings, timing => (timing.view, timing))
}

fn check_accepted(declared: Declarations, timings: Map<Text, Timing>) {
  expected = expected_timings(declared, view => timings[view.name].period)
  expect timings == Map.of(expected, timing => (timing.view, timing))
  expect all_fit(declared, expected)
  for view in declared.views {
    period = timings[view.name].period
    expect period % declared.options.tick == 0s
    for input in view.inputs {
      if timings.get(input) is some(timing) { expect period % timing.period == 0s }
    }
  }
}

// The search is greedy, but only gives up on busy views. This tries every period that all the views
// could share. verdicts.tests tries every choice of periods, on fewer views.
fn check_refused(declared: Declarations, error: ScheduleError) {
  tick = declared.options.tick
  lags = declared.views.map(view => view.max_lag)
  periods = List.filled_by((lags.max() else 0s) / tick, below => tick * (below + 1))
  roomy = periods.last_where(period => {
    lags.all(lag => period <= lag)
      and all_fit(declared, expected_timings(declared, _ => period), busy_percent: 87)
  })

  at_one_tick = expected_timings(declared, _ => tick)
  match error {
    :lag_too_short(name) => {
      at = declared.views.find_where(view => view.name == name) else panic("it was declared")
      expect tick + at_one_tick[at].latency > usable(declared, lags[at])
    }
    :cannot_keep_up(name) => {
      expect roomy is none

      // At a period that it can keep up with, an input may be full and force the view to be.
      at = declared.views.find_where(view => view.name == name) else panic("it was declared")
      may_be_forced = declared.views.any(input => {
        declared.views[at].inputs.has(input.name) and not input.full_refresh_records_changes
      })

      cost = if may_be_forced { declared.views[at].full_cost } else { at_one_tick[at].cost }
      expect cost >= usable(declared, tick)
    }
    :cannot_align(_) | :log_too_short(_) => if roomy is some(shared) {
      expect periods.any(period => period * 8 >= shared * 7 and is_any_half_busy(declared, period))
    }
  }
}

fn is_any_half_busy(declared: Declarations, period: Duration) -> Bool {
  for at, timing in expected_timings(declared, _ => period) {
    if period <= declared.views[at].max_lag and timing.cost * 2 >= usable(declared, period) {
      return true
    }
  }

  false
}

test "random declarations get a schedule that works, or a refusal that's warranted" (seed: u32) {
  set_time_limit(120s)
  var rng = random.new(seed)
  for _ in 0..5 {
    var declared = Declarations.random(edit rng)
    declared.options.headroom_percent = rng.below(4) * 10
    timings = timings_of(declared) catch ScheduleError(error) {
      check_refused(declared, error)
      continue
    }

    check_accepted(declared, timings)
  }
}

// Picks periods from seconds to a day, and declares views that fit them with time to spare. It
// returns the periods too.
fn roomy_views(edit rng: Rng, count: Size) -> (Declarations, Map<Text, Duration>) {
  sources = List.filled_by(4, number => Source { name: "s{number}" })
  var names = sources.map(source => source.name), views = List<View>()
  var periods = Map<Text, Duration>(), latencies = Map<Text, Duration>()
  for number in 0..count {
    name = "v{number}"
    inputs = List.filled_by(1 + rng.below(5), _ => names[rng.below(names.size)])
    slowest_input = inputs.map(input => periods.get(input) else 10s).max() else 10s
    period = min(slowest_input * [1, 1, 1, 2, 7, 60][rng.below(6)], max(slowest_input, 24h))
    cost = ms_up_to(edit rng, period / 3)
    latency = cost + (inputs.map(input => latencies.get(input) else 0s).max() else 0s)
    max_lag = (period + latency) * 10 / 9 + 1ms + ms_up_to(edit rng, period)

    // An incremental one stays within that cost at any period, and may be hopeless in full.
    price = IncrementalCost { fixed: cost / 2, per_hour: 1h * (cost / 2).ms() / (max_lag.ms() + 1) }
    is_incremental = rng.below(3) > 0
    views.push(View {
      name,
      inputs,
      max_lag,
      full_cost: if is_incremental { cost + ms_up_to(edit rng, max_lag * 2) } else { cost },
      incremental_cost: if is_incremental { price } else { none },
      full_refresh_records_changes: not is_incremental or rng.below(2) == 0,
    })

    names.push(name)
    periods[name] = period
    latencies[name] = latency
  }

  (Declarations { sources, views, options: Options {} }, periods)
}

test "views with time to spare are accepted, and aren't refreshed much more often than they need" (
  seed: u32,
) {
  set_time_limit(120s)
  var rng = random.new(seed)
  (declared, known) = roomy_views(edit rng, 1 + rng.below([8, 40, 200][rng.below(3)]))
  expect all_fit(declared, expected_timings(declared, view => known[view.name]), busy_percent: 40)

  timings = timings_of(declared)
  check_accepted(declared, timings)

  // The search may overshoot by an eighth, and lining up may halve what's left.
  for name, period in known { expect timings[name].period * 16 >= period * 7 }
}

// Picks any periods at which no view is faster than its inputs, and declares views that would be at
// most half busy. Each lag and each log is either long, or only just long enough.
fn half_busy_views(edit rng: Rng) -> (Declarations, Map<Text, Duration>) {
  options = Options { tick: [250ms, 1s][rng.below(2)], headroom_percent: rng.below(3) * 10 }
  var declared = Declarations { sources: [], views: [], options }
  var periods = Map<Text, Duration>(), latencies = Map<Text, Duration>()
  for number in 0..=rng.below(8) {
    name = "v{number}"
    inputs = List.filled_by(rng.below(min(number, 3) + 1), _ => "v{rng.below(number)}")
    slowest_input = inputs.map(input => periods[input]).max() else options.tick
    period = (
      slowest_input + ms_up_to(edit rng, slowest_input * [0, 1, 10][rng.below(3)])
    ).round_up(options.tick)
    wait = inputs.map(input => latencies[input]).max() else 0s
    cost = ms_up_to(edit rng, usable(declared, period) / 2)
    fixed = ms_up_to(edit rng, cost)
    price = IncrementalCost { fixed, per_hour: 1h * (cost - fixed).ms() / period.ms() }

    is_incremental = rng.below(3) > 0
    full_cost = if is_incremental { cost + ms_up_to(edit rng, period * 100) } else { cost }
    shortest_lag = (period + wait + cost) * 100 / (100 - options.headroom_percent) + 1ms
    declared.sources.push(Source {
      name: "s{number}",
      change_retention: if rng.below(2) == 0 { none } else { period + wait + full_cost * 3 },
    })

    declared.views.push(View {
      name,
      inputs: inputs + ["s{number}"],
      max_lag: shortest_lag * [1, 1, 50][rng.below(3)],
      full_cost,
      incremental_cost: if is_incremental { price } else { none },
      full_refresh_records_changes: not is_incremental or rng.below(2) == 0,
    })

    periods[name] = period
    latencies[name] = wait + cost
  }

  (declared, periods)
}

test "views are accepted if any periods would leave them all at most half busy" (seed: u32) {
  set_time_limit(120s)
  var rng = random.new(seed)
  for _ in 0..10 {
    (declared, known) = half_busy_views(edit rng)
    expect all_fit(declared, expected_timings(declared, view => known[view.name]), busy_percent: 50)
    check_accepted(declared, timings_of(declared))
  }
}
