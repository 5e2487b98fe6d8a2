// Picks a period from each of several ranges, so that of any two periods one divides the other.
// Whenever a slower view is due, the faster ones that it reads are then due as well.
//
// The search is greedy, and may miss a solution. It can't fail if each range reaches down to half
// of its longest period.

// The periods that a view can have, in ticks.
pub data Range { shortest: Int, longest: Int } where 1 <= shortest <= longest

// The position of a range that no period was found for.
pub data Misfit { at: Size }

// A range with a lower `longest`, or an earlier one with the same, never gets a longer period.
pub fn aligned_periods(ranges: [Range]) -> List<Int> fails Misfit {
  order = List.filled_by(ranges.size, at => at).sorted_by(at => ranges[at].longest)
  first = order.first() else return []

  // Every period is a multiple of one base, whose range narrows as the ladder grows.
  var low = ranges[first].shortest, high = ranges[first].longest
  var rung = 1, rungs = List.filled(ranges.size, 1)
  for at in order {
    range = ranges[at]
    rung *= step_into(range, rung * high)
    high = min(high, range.longest / rung)
    low = max(low, range.shortest.ceil_div(rung))
    if low > high { fail Misfit { at } }
    rungs[at] = rung
  }

  rungs.map(multiple => multiple * high)
}

// Returns the largest factor that takes the last period into the range. If none does, it returns
// the first that overshoots, which a lower base may bring back into the range.
fn step_into(range: Range, last_period: Int) -> Int {
  factor = range.longest / last_period
  if factor * last_period >= range.shortest { factor } else { factor + 1 }
}
