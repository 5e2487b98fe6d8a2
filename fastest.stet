// Works out exactly how often a view can be refreshed, where the other searches only try some
// periods.

part of schedule

// Finds a period for a catalog's only view, if any fits.
fn lone_timings(catalog: Catalog, options: Options) -> List<Timing>? {
  claim if result is some(all) { meets_lags(catalog, all) }

  [node] = catalog.views else return none

  // If its logs are too short for the first period that could do, they are for all longer ones too.
  endless = with_endless_logs(catalog)
  ideal = try fastest_timing(endless, endless.views[0], options.tick, [], options)
  fastest = try fastest_timing(catalog, node, ideal.period, [], options)
  lag = node.declared.max_lag
  if not fits(fastest, lag, options) { return none }

  ticks = bisect(no: lag / options.tick + 1, yes: fastest.period / options.tick, ticks => {
    fits(timing_at(catalog, node, options.tick * ticks, []), lag, options)
  })

  timings_if_fit(catalog, Map.of_pairs([(node.declared.name, options.tick * ticks)]), options)
}

// Returns the node's Timing at the shortest period, from `floor` on, in which it keeps up. It looks
// no further than its lag. It may miss one if a log runs out between the two.
fn fastest_timing(
  catalog: Catalog,
  node: Node,
  floor: Duration,
  earlier: [Timing],
  options: Options,
) -> Timing? {
  tick = options.tick
  most = max(node.declared.max_lag, floor) / tick
  fewest = try first_of_steps(floor / tick, most, 1, ticks => {
    timing_at(catalog, node, tick * ticks, earlier).cost < tick * ticks
  })

  // Headroom is taken from each whole 100us, so it only grows evenly over steps that are a multiple
  // of that. For any usual tick, that's every step.
  stride = 100 / tick.micros().gcd(100)
  firsts = List.filled_by(stride, offset => first_of_steps(fewest + offset, most, stride, ticks => {
    keeps_up(timing_at(catalog, node, tick * ticks, earlier), options)
  }))

  timing_at(catalog, node, tick * try firsts.filter_map(first => first).min(), earlier)
}

// Returns the first number that passes, going from `low` up to `high` in strides. Unless that's
// `low`, all those after it have to pass too.
fn first_of_steps(low: Int, high: Int, stride: Int, passes: fn(Int) -> Bool) -> Int? {
  if low > high { return none }
  if passes(low) { return low }

  last = (high - low) / stride
  if not passes(low + last * stride) { return none }
  low + stride * bisect(no: 0, yes: last, step => passes(low + step * stride))
}
