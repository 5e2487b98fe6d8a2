fn between(shortest: Int, longest: Int) -> Range { Range { shortest, longest } }

expect aligned_periods([]) == []
expect aligned_periods([between(1, 3000), between(1, 50), between(1, 170)]) == [3000, 50, 150]

test "the base is lowered for a view that wouldn't fit otherwise" {
  expect aligned_periods([between(5, 55), between(95, 105)]) == [52, 104]
}

test "ranges that can't be aligned are refused" {
  expect aligned_periods([between(50, 55), between(70, 80)]) fails Misfit { at: 1 }
}

type Ticks = Int where 1 <= it <= 100_000

test "periods are in their ranges, divide one another and keep their order" (
  ends: [(Ticks, Ticks)],
) {
  ranges = ends.map(((a, b)) => between(min(a, b), max(a, b)))
  periods = aligned_periods(ranges) catch _ {
    expect ranges.any(range => range.shortest * 2 > range.longest + 1)
    return
  }

  for i, range in ranges {
    expect range.shortest <= periods[i] <= range.longest
    for j, other in ranges {
      if (range.longest, i) < (other.longest, j) { expect periods[j] % periods[i] == 0 }
    }
  }
}

test "with room to spare, each period is over half of its longest" (longest: [Ticks]) {
  periods = aligned_periods(longest.map(ticks => between((ticks + 1) / 2, ticks)))
  for at, period in periods { expect period * 2 > longest[at] }
}
