// Random sources, views and options.

import lagviews { IncrementalCost, Options, Source, View }
import random { Rng }

// Each view comes after its inputs.
pub data Declarations { sources: List<Source>, views: List<View>, options: Options }

pub const longest_lag = 5m

// Half of these are narrow, which makes for deep chains. In the rest a view joins up to 8 tables.
pub fn Declarations.random(edit rng: Rng) -> Declarations {
  is_wide = rng.below(2) == 0
  sources = List.filled_by(if is_wide { 4 } else { 2 }, number => Source {
    name: "s{number}",
    change_retention: if number % 2 == 0 { none } else { ms_up_to(edit rng, 10m) },
  })

  var names = sources.map(source => source.name), views = List<View>()
  for number in 0..=rng.below(if is_wide { 10 } else { 6 }) {
    inputs = random_inputs(edit rng, names, most: if is_wide { 8 } else { 2 })
    usual_cost = if is_wide { 4s } else { 15s }  // Dearer wide ones would mostly be refused.
    views.push(random_view(edit rng, "v{number}", inputs, usual_cost))
    names.push("v{number}")
  }

  options = Options {
    tick: if rng.below(2) == 0 { 1s } else { 250ms },
    retry_delay: ms_up_to(edit rng, 20s),
  }

  Declarations { sources, views, options }
}

// Views with periods of a few ticks and little time to spare, so that part of a tick matters.
pub fn Declarations.tight(edit rng: Rng) -> Declarations {
  tick = [250ms, 1s, 10s][rng.below(3)]
  period = tick * (1 + rng.below(4))
  var latencies = Map<Text, Duration>.of_pairs([("s0", 0s)]), views = List<View>()
  for number in 0..=rng.below(5) {
    inputs = random_inputs(edit rng, latencies.keys(), most: 3)
    cost = ms_up_to(edit rng, period)
    latency = (inputs.map(input => latencies[input]).max() else 0s) + cost
    is_incremental = rng.below(4) == 0
    views.push(View {
      name: "v{number}",
      inputs,
      max_lag: period * [1, 1, 1, 2][rng.below(4)] + latency + ms_up_to(edit rng, tick / 2),
      full_cost: if is_incremental { cost + ms_up_to(edit rng, tick / 2) } else { cost },
      incremental_cost: if is_incremental { IncrementalCost { fixed: cost } } else { none },
      full_refresh_records_changes: true,
    })

    latencies["v{number}"] = latency
  }

  options = Options { tick, headroom_percent: 0, retry_delay: tick }
  Declarations { sources: [Source { name: "s0" }], views, options }
}

// Makes a few random edits. Names are reused, and turn from source to view and back.
pub fn Declarations.altered(self, edit rng: Rng) -> Declarations {
  var next = copy self
  for _ in 0..=rng.below(3) {
    source = rng.below(next.sources.size)
    view = rng.below(next.views.size)
    match rng.below(14) {
      0 | 1 => next.add_view(edit rng)
      2 => if next.views.size > 1 { next.remove_view(view) }
      3 => if next.views.size > 1 {
        next.sources.insert(0, Source { name: next.views.remove(view).name })
      }
      4 => if next.sources.size > 1 {
        name = next.sources.remove(source).name
        next.views.insert(0, random_view(edit rng, name, [next.sources[0].name], usual_cost: 4s))
      }
      5 => next.sources[source].change_retention = if rng.below(3) == 0 {
        none
      } else {
        ms_up_to(edit rng, 10m)
      }
      6 => next.options = Options { ..next.options, headroom_percent: 10 + rng.below(3) * 5 }
      else => next.alter_view(edit rng, view)
    }
  }

  next
}

pub fn Declarations.add_view(edit self, edit rng: Rng) {
  names = @names()
  var number = 0
  while names.has("v{number}") { number += 1 }
  @views.push(
    random_view(edit rng, "v{number}", random_inputs(edit rng, names, most: 2), usual_cost: 15s)
  )
}

pub fn Declarations.names(self) -> List<Text> {
  @sources.map(source => source.name) + @views.map(view => view.name)
}

fn Declarations.remove_view(edit self, at: Int) {
  removed = @views.remove(at)
  for edit view in @views {
    view.inputs.retain(input => input != removed.name)
    if view.inputs.is_empty() { view.inputs = removed.inputs }
  }
}

fn Declarations.alter_view(edit self, edit rng: Rng, at: Int) {
  inputs = random_inputs(edit rng, @names()[..@sources.size + at], most: 3)
  other = random_view(edit rng, "", inputs, usual_cost: 8s)
  edit view = @views[at]
  match rng.below(7) {
    0 => view.revision = "{rng.below(2)}"
    1 => view.inputs = other.inputs
    2 | 3 => view.max_lag = other.max_lag
    4 => view.full_cost = other.full_cost
    5 => view.incremental_cost = if view.incremental_cost is none {
      other.incremental_cost
    } else {
      none
    }
    else => view.full_refresh_records_changes = not view.full_refresh_records_changes
  }
}

// Draws a whole number of milliseconds.
pub fn ms_up_to(edit rng: Rng, limit: Duration) -> Duration { rng.below(limit.ms() + 1) * 1ms }

// Draws any time at all, for tests of what only just fits.
pub fn micros_up_to(edit rng: Rng, limit: Duration) -> Duration {
  rng.below(limit.micros() + 1) * 1us
}

fn random_inputs(edit rng: Rng, earlier: [Text], most: Int) -> List<Text> {
  if rng.below(2) == 0 { return [earlier[earlier.size - 1]] }
  List.filled_by(1 + rng.below(most), _ => earlier[rng.below(earlier.size)])
}

fn random_view(edit rng: Rng, name: Str, take inputs: List<Text>, usual_cost: Duration) -> View {
  price = IncrementalCost {
    fixed: ms_up_to(edit rng, usual_cost * 8 / 15),
    per_hour: ms_up_to(edit rng, usual_cost * 80),
  }

  View {
    name,
    inputs,
    max_lag: 30s + ms_up_to(edit rng, if rng.below(2) == 0 { 30s } else { longest_lag - 30s }),
    full_cost: ms_up_to(edit rng, if rng.below(4) == 0 { usual_cost * 8 } else { usual_cost }),
    incremental_cost: if rng.below(4) == 0 { none } else { price },
    full_refresh_records_changes: rng.below(2) == 0,
  }
}
