// Estimates how long a refresh takes, and picks the cheaper method.

import ./catalog { IncrementalCost, View }

pub data Estimate { is_incremental: Bool, cost: Duration }

// `span` is the time that an incremental refresh would cover, or none if one isn't possible.
pub fn cheaper_method(view: View, span: Duration?) -> Estimate {
  claim if span is some(covered) and view.incremental_cost is some(cost) {
    result.cost == min(view.full_cost, incremental_time(cost, covered))
      and result.is_incremental == (incremental_time(cost, covered) <= view.full_cost)
  } else {
    result.cost == view.full_cost and not result.is_incremental
  }

  if span is some(covered) and view.incremental_cost is some(cost) {
    time = incremental_time(cost, covered)

    // It wins a tie, because it leaves a record of changes for the view's readers.
    if time <= view.full_cost { return Estimate { is_incremental: true, cost: time } }
  }

  Estimate { is_incremental: false, cost: view.full_cost }
}

// Whole hours are priced apart from the rest, so that a long span can't overflow.
pub fn incremental_time(cost: IncrementalCost, span: Duration) -> Duration {
  // It's exact to the next microsecond, up to the longest Duration that there is.
  claim if cost.fixed >= 0s and cost.per_hour >= 0s and span >= 0s {
    result.micros() == min(
      1 << 60,
      cost.fixed.micros()
        + (cost.per_hour.micros() * span.micros() + 3_599_999_999) / 3_600_000_000,
    )
  }

  rest = cost.per_hour.micros().mul_div((span % 1h).micros(), 1h.micros(), :ceiling)
    else panic("part of an hour costs no more than an hour")

  cost.fixed + cost.per_hour * (span / 1h) + rest * 1us
}
