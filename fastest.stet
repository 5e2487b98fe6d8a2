// Works out exactly how often a view can be refreshed, where the other searches only try some
// periods.

part of schedule

// Fails only if no periods would fit. The catalog's logs have to be endless, so that a shorter
// period is never the worse for a reader. Then a view that doesn't fit at its fastest, with its
// inputs at theirs, never will. If they all do, what's left is to line their periods up.
fn check_possible(catalog: Catalog, options: Options) fails ScheduleError {
  tick = options.tick
  at_one_tick = timings_at(catalog, List.filled(catalog.views.size, tick))

  // A view's pacer is the one that keeps it from going faster, which is itself or one below it.
  var fastest = List<Timing>(), pacers = List<Size>()
  for view, node in catalog.views {
    name = node.declared.name
    lag = node.declared.max_lag
    if tick + at_one_tick[view].latency > options.less_headroom(lag) { fail :lag_too_short(name) }

    // It's to blame itself if it wouldn't fit however fast its inputs went.
    unhindered = fastest_timing(catalog, node, tick, at_one_tick, options)
    if not (unhindered is some(best) and fits(best, lag, options)) { fail :cannot_keep_up(name) }

    floor = node.inputs.map(input => fastest[input].period).max() else tick
    timing = fastest_timing(catalog, node, floor, fastest, options) else fail :cannot_keep_up(name)
    pacer = if timing.period == floor and stalest_input(node, fastest, tick) is some(input) {
      pacers[input]
    } else {
      view
    }

    if not fits(timing, lag, options) { fail :cannot_keep_up(catalog.name(pacer)) }
    fastest.push(timing)
    pacers.push(pacer)
  }
}

// Of the inputs that need more than a tick, it returns the one that takes most of the node's lag.
fn stalest_input(node: Node, fastest: [Timing], tick: Duration) -> Size? {
  slow = node.inputs.filter(input => fastest[input].period > tick)
  try slow.max_by(input => fastest[input].period + fastest[input].latency)
}

// Finds a period for a catalog's only view, if any fits.
fn lone_timings(catalog: Catalog, options: Options) -> List<Timing>? {
  claim if result is some(all) { meets_lags(catalog, all) }

  [node] = catalog.views else return none

  // If its logs are too short for the first period that could do, they are for all longer ones too.
  endless = with_endless_logs(catalog)
  ideal = try fastest_timing(endless, endless.views[0], options.tick, [], options)
  fastest = try fastest_timing(catalog, node, ideal.period, [], options)
  lag = node.declared.max_lag
  if not fits(fastest, lag, options) { return none }

  ticks = bisect(no: lag / options.tick + 1, yes: fastest.period / options.tick, ticks => {
    fits(timing_at(catalog, node, options.tick * ticks, []), lag, options)
  })

  timings_if_fit(catalog, Map.of_pairs([(node.declared.name, options.tick * ticks)]), options)
}

// Returns the node's Timing at the shortest period, from `floor` on, in which it keeps up. It looks
// no further than its lag. It may miss one if a log runs out between the two.
fn fastest_timing(
  catalog: Catalog,
  node: Node,
  floor: Duration,
  earlier: [Timing],
  options: Options,
) -> Timing? {
  tick = options.tick
  most = max(node.declared.max_lag, floor) / tick
  fewest = try first_of_steps(floor / tick, most, 1, ticks => {
    timing_at(catalog, node, tick * ticks, earlier).cost < tick * ticks
  })

  // Headroom is taken from each whole 100us, so it only grows evenly over steps that are a multiple
  // of that. For any usual tick, that's every step.
  stride = 100 / tick.micros().gcd(100)
  firsts = List.filled_by(stride, offset => first_of_steps(fewest + offset, most, stride, ticks => {
    keeps_up(timing_at(catalog, node, tick * ticks, earlier), options)
  }))

  timing_at(catalog, node, tick * try firsts.filter_map(first => first).min(), earlier)
}

// Returns the first number that passes, going from `low` up to `high` in strides. Unless that's
// `low`, all those after it have to pass too.
fn first_of_steps(low: Int, high: Int, stride: Int, passes: fn(Int) -> Bool) -> Int? {
  if low > high { return none }
  if passes(low) { return low }

  last = (high - low) / stride
  if not passes(low + last * stride) { return none }
  low + stride * bisect(no: 0, yes: last, step => passes(low + step * stride))
}
