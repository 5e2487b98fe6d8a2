// Random sources, views and options.

import lagviews { IncrementalCost, Options, Source, View }
import random { Rng }

// Each view comes after its inputs.
pub data Declarations { sources: List<Source>, views: List<View>, options: Options }

pub const longest_lag = 5m

// Half of these are narrow, which makes for deep chains. In the rest a view joins up to 8 tables.
pub fn Declarations.random(edit rng: Rng) -> Declarations {
  is_wide = rng.below(2) == 0
  sources = List.filled_by(if is_wide { 4 } else { 2 }, number => Source {
    name: "s{number}",
    change_retention: if number % 2 == 0 { none } else { up_to(edit rng, 10m) },
  })

  var names = sources.map(source => source.name), views = List<View>()
  for number in 0..=rng.below(if is_wide { 10 } else { 6 }) {
    inputs = random_inputs(edit rng, names, most: if is_wide { 8 } else { 2 })
    usual_cost = if is_wide { 4s } else { 15s }  // Dearer wide ones would mostly be refused.
    views.push(random_view(edit rng, "v{number}", inputs, usual_cost))
    names.push("v{number}")
  }

  options = Options {
    tick: if rng.below(2) == 0 { 1s } else { 250ms },
    retry_delay: up_to(edit rng, 20s),
  }

  Declarations { sources, views, options }
}

pub fn up_to(edit rng: Rng, limit: Duration) -> Duration { rng.below(limit.ms() + 1) * 1ms }

fn random_inputs(edit rng: Rng, earlier: [Text], most: Int) -> List<Text> {
  if rng.below(2) == 0 { return [earlier[earlier.size - 1]] }
  List.filled_by(1 + rng.below(most), _ => earlier[rng.below(earlier.size)])
}

fn random_view(edit rng: Rng, name: Str, take inputs: List<Text>, usual_cost: Duration) -> View {
  price = IncrementalCost {
    fixed: up_to(edit rng, usual_cost * 8 / 15),
    per_hour: up_to(edit rng, usual_cost * 80),
  }

  View {
    name,
    inputs,
    max_lag: 30s + up_to(edit rng, if rng.below(2) == 0 { 30s } else { longest_lag - 30s }),
    full_cost: up_to(edit rng, if rng.below(4) == 0 { usual_cost * 8 } else { usual_cost }),
    incremental_cost: if rng.below(4) == 0 { none } else { price },
    full_refresh_records_changes: rng.below(2) == 0,
  }
}
