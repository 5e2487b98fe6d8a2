// Whether refusals are warranted, on random groups of views that only just fit, or only just don't.

import lagviews { IncrementalCost, Options, Planner, ScheduleError, Source, View }
import random { Rng }
import ./helpers/declarations { Declarations, micros_up_to }
import ./models/timetable { all_fit, any_periods_fit, expected_timings, usable }

// Returns sources and options, with no views yet.
fn random_setting(edit rng: Rng, tick: Duration = 1s) -> Declarations {
  options = Options { tick, headroom_percent: rng.below(3) * 10 }
  sources = List.filled_by(4, number => Source {
    name: "s{number}",
    change_retention: if number == 0 { none } else { micros_up_to(edit rng, tick * 400) },
  })

  Declarations { sources, views: [], options }
}

// Returns views that are linked by reading one another, and whose names start with the letter. Each
// is about right for a period of its own, which may not line up with the others'.
fn random_group(edit rng: Rng, setting: Declarations, letter: Char, size: Size) -> List<View> {
  tick = setting.options.tick
  var views = List<View>(), period = tick, wait = 0s
  for number in 0..size {
    period += tick * rng.below(30)
    busiest = usable(setting, period)
    cost = if rng.below(2) == 0 {
      micros_up_to(edit rng, busiest)
    } else {
      busiest - micros_up_to(edit rng, busiest / 8)
    }

    fixed = micros_up_to(edit rng, cost)
    price = IncrementalCost { fixed, per_hour: 1h * (cost - fixed).micros() / period.micros() }
    is_incremental = rng.below(4) > 0
    lag = (period + wait + cost) * 100 / (100 - setting.options.headroom_percent)

    var inputs = List.filled_by(1 + rng.below(2), _ => setting.sources[rng.below(4)].name)
    if number > 0 { inputs.push(views[rng.below(number)].name) }
    views.push(View {
      name: "{letter}{number}",
      inputs,
      max_lag: lag * [80, 100, 102, 110, 130, 300][rng.below(6)] / 100,
      full_cost: if is_incremental { cost + micros_up_to(edit rng, period * 4) } else { cost },
      incremental_cost: if is_incremental { price } else { none },
      full_refresh_records_changes: rng.below(3) > 0,
    })

    wait += cost
  }

  views
}

// Returns up to four groups. Most are accepted alone, or there would be little else to refuse.
fn random_groups(edit rng: Rng, setting: Declarations, largest: Size = 3) -> List<List<View>> {
  var groups = List<List<View>>()
  for letter in "abcd".first_bytes(1 + rng.below(4)).chars {
    size = 1 + rng.below(largest)
    var views = random_group(edit rng, setting, letter, size)
    for _ in 0..rng.below(20) {
      if refusal(Declarations { ..setting, views }) is none { break }
      views = random_group(edit rng, setting, letter, size)
    }

    groups.push(views)
  }

  groups
}

// If the views are accepted, it checks their periods against the model, and returns none.
fn refusal(declared: Declarations) -> ScheduleError? {
  planner = Planner.new(
    declared.sources,
    declared.views,
    Moment.epoch(),
    declared.options,
  ) catch ScheduleError(error) {
    return error
  }

  periods = Map.of(planner.timings, timing => (timing.view, timing.period))
  expect all_fit(declared, expected_timings(declared, view => periods[view.name]))
  for view in declared.views {
    for input in view.inputs {
      expect periods[view.name] % (periods.get(input) else declared.options.tick) == 0s
    }
  }

  none
}

fn named_view(error: ScheduleError) -> Text {
  match error {
    :lag_too_short(view) | :cannot_keep_up(view) | :cannot_align(view) => view
    :log_too_short(log) => log.view
  }
}

// Returns the group of the view that's named.
fn named_group(groups: [List<View>], error: ScheduleError) -> List<View> {
  groups.first_where(group => group.any(view => view.name == named_view(error)))
    else panic("it was declared")
}

test "views are only refused for a group that's refused alone" (seed: u32) {
  set_time_limit(120s)
  var rng = random.new(seed)
  for _ in 0..10 {
    setting = random_setting(edit rng)
    groups = random_groups(edit rng, setting)
    error =
      refusal(Declarations { ..setting, views: groups.flat_map(group => group) }) else continue
    expect refusal(Declarations { ..setting, views: named_group(groups, error) }) is not none
  }
}

// Headroom is rounded to the microsecond, which shows with the shortest ticks.
test "a lone view is accepted just when some period fits it" (seed: u32) {
  set_time_limit(120s)
  var rng = random.new(seed)
  for _ in 0..20 {
    setting = random_setting(edit rng, tick: [1s, 250ms, 16_667us, 30us, 7us][rng.below(5)])
    declared = Declarations { ..setting, views: random_group(edit rng, setting, 'a', size: 1) }
    expect (refusal(declared) is none) == any_periods_fit(declared)
  }
}

fn with_retention(declared: Declarations, names: [Text], retention: Duration?) -> Declarations {
  sources = declared.sources.map(source => {
    if names.has(source.name) { Source { ..source, change_retention: retention } } else { source }
  })

  Declarations { ..declared, sources }
}

fn with_endless_logs(declared: Declarations) -> Declarations {
  with_retention(declared, declared.sources.map(source => source.name), none)
}

test "a log is blamed just when endless ones would do, and taking the advice gets the views accepted" (
  seed: u32,
) {
  set_time_limit(120s)
  var rng = random.new(seed)
  for _ in 0..10 {
    setting = random_setting(edit rng)
    views = random_groups(edit rng, with_endless_logs(setting)).flat_map(group => group)
    var declared = Declarations { ..setting, views }, blamed = Set<Text>()
    is_fine_otherwise = refusal(with_endless_logs(declared)) is none
    while refusal(declared) is some(error) {
      expect (error is :log_too_short(_)) == is_fine_otherwise
      :log_too_short(log) = error else break
      expect blamed.add(log.source)
      expect views.any(view => view.name == log.view and view.inputs.has(log.source))
      declared = with_retention(declared, [log.source], log.retention)
    }
  }
}

// The search gives up on some views that would fit, so it has a say in what's needed. It's exact
// for lone views, and for those so is this.
test "a log is only blamed for a lone view if no period fits with it" (seed: u32) {
  set_time_limit(120s)
  var rng = random.new(seed)
  for _ in 0..10 {
    setting = random_setting(edit rng)
    views = random_groups(edit rng, with_endless_logs(setting), largest: 1).flat_map(group => group)
    some(:log_too_short(log)) = refusal(Declarations { ..setting, views }) else continue
    alone = Declarations { ..setting, views: views.filter(view => view.name == log.view) }
    others = setting.sources.map(source => source.name).filter(name => name != log.source)
    expect not any_periods_fit(with_retention(alone, others, none))
  }
}

test "a lag or a view is only blamed if no periods fit its group, even with endless logs" (
  seed: u32,
) {
  set_time_limit(120s)
  var rng = random.new(seed)
  for _ in 0..10 {
    setting = random_setting(edit rng)
    groups = random_groups(edit rng, with_endless_logs(setting))
    declared = Declarations { ..setting, views: groups.flat_map(group => group) }
    error = refusal(declared) else continue
    group = with_endless_logs(Declarations { ..setting, views: named_group(groups, error) })
    if error is :lag_too_short(_) | :cannot_keep_up(_) { expect not any_periods_fit(group) }
  }
}
