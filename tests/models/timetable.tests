// A slow, plain model of a schedule, written from README.md and NOTES.md. It says whether given
// periods would work, and for a few views, whether any would.

import lagviews { Timing, View }
import ../helpers/declarations { Declarations }

// Returns what to expect of each view at these periods, in the order of the declarations.
pub fn expected_timings(declared: Declarations, period_of: fn(View) -> Duration) -> List<Timing> {
  var timings = Map<Text, Timing>()
  for view in declared.views {
    period = period_of(view)
    wait = view.inputs.map(input => timings.get(input)?.latency else 0s).max() else 0s
    has_changes = view.inputs.all(input => {
      if declared.sources.first_where(source => source.name == input) is some(source) {
        retention = source.change_retention else return true
        return retention >= period + wait + view.full_cost * 3
      }

      timings[input].is_incremental
        or declared.views.any(other => other.name == input and other.full_refresh_records_changes)
    })

    var cost = view.full_cost, is_incremental = false
    if has_changes and view.incremental_cost is some(price) {
      micros = price.per_hour.micros().mul_div(period.micros(), 1h.micros(), :ceiling)
      time = price.fixed + (micros else panic("the tests' costs aren't that large")) * 1us
      is_incremental = time <= cost
      cost = min(cost, time)
    }

    timings[view.name] = Timing {
      view: view.name,
      period,
      is_incremental,
      cost,
      latency: wait + cost,
    }
  }

  timings.values()
}

// Whether every view fits in its lag, and is busy for at most this share of its usable time.
pub fn all_fit(declared: Declarations, timings: [Timing], busy_percent: Int = 100) -> Bool {
  for at, timing in timings {
    if timing.period + timing.latency > usable(declared, declared.views[at].max_lag) {
      return false
    }

    if timing.cost * 100 > usable(declared, timing.period) * busy_percent { return false }
    if timing.cost >= timing.period { return false }
  }

  true
}

// Tries every choice of periods in which each view's is a multiple of its inputs'. `chosen` has
// those of the first few views.
pub fn any_periods_fit(declared: Declarations, chosen: Map<Text, Duration> = Map()) -> Bool {
  view = declared.views.get(chosen.size) else return true
  so_far = Declarations { ..declared, views: declared.views[..=chosen.size] }
  for ticks in 1..=view.max_lag / declared.options.tick {
    period = declared.options.tick * ticks
    if view.inputs.any(input => period % (chosen.get(input) else period) != 0s) { continue }

    var periods = copy chosen
    periods[view.name] = period
    if all_fit(so_far, expected_timings(so_far, each => periods[each.name]))
        and any_periods_fit(declared, periods) {
      return true
    }
  }

  false
}

// The part of a lag or a period that isn't headroom.
pub fn usable(declared: Declarations, time: Duration) -> Duration {
  time - time / 100 * declared.options.headroom_percent
}
