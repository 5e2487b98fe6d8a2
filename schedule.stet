// Works out how often each view is refreshed.
//
// A view is at its stalest just before a refresh ends. By then a period has passed between two
// moments, and then the refresh's latency, so those two together have to fit in its lag.

part fastest, groups, logs

import graph
import ./catalog { Catalog, Node, Source, View }
import ./costs
import ./ladder

pub type Percent = Int where 0 <= it < 100
pub type Tick = Duration where it > 0s

pub data Options {
  // Every period, and every moment that a view is refreshed as of, is a multiple of this.
  tick: Tick = 1s,
  // The share of each lag and each period that's left free, for refreshes that run long.
  headroom_percent: Percent = 10,
  // The wait before a failed refresh is replaced, if the view isn't due sooner. It's at least a
  // tick, and doubles with each failure in a row. A retry also waits until its inputs have time.
  retry_delay: Duration = 5s,
}

// What to expect of a view while all goes well.
pub data Timing {
  view: Text,
  period: Duration,
  // The usual method, and how long it takes.
  is_incremental: Bool,
  cost: Duration,
  // The time from a moment until the view is refreshed as of it, with the wait for its inputs.
  latency: Duration,
}

// Each case names a view.
pub type ScheduleError =
  // With these two, no periods would fit the view's group, even if every log lasted for ever.
  | lag_too_short(Text)
  | cannot_keep_up(Text)
  // The search gave up on the view's group.
  | cannot_align(Text)
  // The views would be accepted if every source kept its changes for ever.
  | log_too_short(ShortLog)

// `view` reads `source` directly. Once that has this `retention`, the views are accepted, or are
// refused only for another source's log.
pub data ShortLog { source: Text, view: Text, retention: Duration }

pub ScheduleError is Shown {
  fn text(self) -> Text {
    match self {
      :lag_too_short(view) => "{view}'s lag, less the headroom, has no room for a tick and for refreshing it and its inputs"
      :cannot_keep_up(view) =>
        "{view} takes too long to be refreshed as often as its lag or its readers' lags need"
      :cannot_align(view) =>
        "{view} is too busy for any period that the search could line up with those of the views "
          + "linked to it, but other periods may work"
      :log_too_short(log) => "{log.source}'s log is too short for {log.view}, as a log has to outlast three full refreshes: "
        + "a retention of {log.retention} would be enough"
    }
  }
}

// The view that a search gave up on. That's no sign that it's at fault, or that nothing would fit.
data Stuck { view: Text }

// Returns a Timing for each of the catalog's views. A view's period is a multiple of its inputs'.
pub fn timings(catalog: Catalog, options: Options) -> List<Timing> fails ScheduleError {
  claim if succeeds { meets_lags(catalog, result) }

  search(catalog, options) catch _ {
    check_possible(with_endless_logs(catalog), options)
    timings_if_fit(catalog, periods_by_group(catalog, options), options)
      else panic("no group's timings depend on another's")
  }
}

fn search(catalog: Catalog, options: Options) -> List<Timing> fails Stuck {
  claim if succeeds { meets_lags(catalog, result) }

  ladder_timings(catalog, options) catch stuck {
    doubling_timings(catalog, options) else lone_timings(catalog, options) else fail stuck
  }
}

// Looks for periods that are close to the longest that fit. It's greedy, and may miss them all.
fn ladder_timings(catalog: Catalog, options: Options) -> List<Timing> fails Stuck {
  claim if succeeds { meets_lags(catalog, result) }

  longest = catalog.views.map(node => {
    max(options.less_headroom(node.declared.max_lag).round_down(options.tick), options.tick)
  })

  // A view may keep up in full at long periods, and incrementally at short ones that its logs
  // outlast, but not in between. If it's aligned to one of those, the search goes on from there.
  var slowest = slowest_timings(catalog, longest, options)
  loop {
    aligned = timings_at(catalog, aligned_periods(catalog, slowest, options))
    fitting = which_fit(catalog, aligned, options)
    misfit = fitting.find(false) else return aligned
    limits = List.filled_by(aligned.size, view => {
      if fitting[view] { slowest[view].period } else { aligned[view].period }
    })

    slowest = slowest_timings(catalog, limits, options) catch _ {
      fail Stuck { view: catalog.name(misfit) }
    }
  }
}

// Looks for periods that are each a power of two ticks, and finds them if there are any. There are
// if any periods would leave every view at most half busy, since those can be rounded down.
fn doubling_timings(catalog: Catalog, options: Options) -> List<Timing>? {
  claim if result is some(all) { meets_lags(catalog, all) }

  // A view has the most choices when its inputs are at their fastest.
  var choices = List<List<Duration>>(), fastest = List<Timing>()
  for node in catalog.views {
    periods = doublings_that_fit(catalog, node, fastest, options)
    fastest.push(timing_at(catalog, node, try periods.first(), fastest))
    choices.push(periods)
  }

  // Each takes its longest, and inputs give theirs up until their readers fit.
  loop {
    for view, node in reverse catalog.views {
      limit = longest_of(choices[view])
      for input in node.inputs { choices[input].retain(period => period <= limit) }
    }

    all = timings_at(catalog, choices.map(longest_of))
    fitting = which_fit(catalog, all, options)
    if not fitting.has(false) { return all }

    to_shorten = inputs_in_the_way(catalog, all, fitting, fastest)
    if to_shorten.is_empty() {
      panic("every choice fits when its inputs are at their fastest")
    }

    for view in to_shorten { _ = choices[view].pop() }
  }
}

// Returns the views below one that doesn't fit, if they'd do better at a shorter period.
fn inputs_in_the_way(
  catalog: Catalog,
  all: [Timing],
  fitting: [Bool],
  fastest: [Timing],
) -> List<Size> {
  var is_below_misfit = List.filled(all.size, false), found = List<Size>()
  for view, node in reverse catalog.views {
    if is_below_misfit[view] and all[view].could_improve(fastest[view]) { found.push(view) }
    if is_below_misfit[view] or not fitting[view] {
      for input in node.inputs { is_below_misfit[input] = true }
    }
  }

  found
}

fn Timing.could_improve(self, fastest: Timing) -> Bool {
  @period > fastest.period and (@cost > fastest.cost or @is_incremental != fastest.is_incremental)
}

// Returns those periods, shortest first, that fit and that are no shorter than the node's inputs'.
fn doublings_that_fit(
  catalog: Catalog,
  node: Node,
  earlier: [Timing],
  options: Options,
) -> List<Duration> {
  lag = node.declared.max_lag
  var periods = List<Duration>()
  var ticks = node.inputs.map(input => earlier[input].period / options.tick).max() else 1
  while ticks <= lag / options.tick {
    period = options.tick * ticks
    if fits(timing_at(catalog, node, period, earlier), lag, options) { periods.push(period) }
    ticks *= 2
  }

  periods
}

fn longest_of(periods: [Duration]) -> Duration {
  periods.last() else panic("a view keeps its shortest choice")
}

fn which_fit(catalog: Catalog, all: [Timing], options: Options) -> List<Bool> {
  List.filled_by(all.size, view => fits(all[view], catalog.views[view].declared.max_lag, options))
}

// Whether each view's refresh takes less than its period, and a period, the wait for its inputs and
// the refresh together fit in its lag.
pub spec fn meets_lags(catalog: Catalog, all: [Timing]) -> Bool {
  all.size == catalog.views.size and every view, node in catalog.views {
    all[view].cost < all[view].period
      and all[view].period + all[view].latency <= node.declared.max_lag
      and is_timing_of(node, all[view], all)
  }
}

pub spec fn is_timing_of(node: Node, timing: Timing, inputs: [Timing]) -> Bool {
  timing.view == node.declared.name
    and 0s <= timing.cost <= timing.latency
    and (if timing.is_incremental {
      node.declared.incremental_cost is some(price)
        and timing.cost == costs.incremental_time(price, timing.period)
    } else {
      timing.cost == node.declared.full_cost
    })
    and (if node.inputs.size == 0 { timing.latency == timing.cost })
    and every input in node.inputs {
      input < inputs.size and inputs[input].latency + timing.cost <= timing.latency
    }
}

fn aligned_periods(catalog: Catalog, slowest: [Timing], options: Options) -> List<Duration>
    fails Stuck {
  ranges = List.filled_by(slowest.size, view => ladder.Range {
    shortest: shortest_period(catalog, view, slowest, options),
    longest: slowest[view].period / options.tick,
  })

  // Views that only share a source gain from reading it at the same moments, but don't have to.
  ticks = align(catalog, ranges, linked_groups(catalog, by_sources: true)) catch _ {
    align(catalog, ranges, linked_groups(catalog, by_sources: false))
  }

  ticks.map(count => options.tick * count)
}

fn Options.less_headroom(self, time: Duration) -> Duration { time - time / 100 * @headroom_percent }

fn timings_at(catalog: Catalog, periods: [Duration]) -> List<Timing> {
  claim result.size == catalog.views.size
  claim every view, node in catalog.views { is_timing_of(node, result[view], result) }

  var all = List<Timing>()
  for view, node in catalog.views {
    invariant all.size == view
      and every earlier, timing in all { is_timing_of(catalog.views[earlier], timing, all) }

    all.push(timing_at(catalog, node, periods[view], all))
  }

  all
}

// `earlier` has the Timings of the node's inputs. A shorter period never raises a cost or a
// latency, so what fits at one set of periods also fits in its lags at shorter ones.
fn timing_at(catalog: Catalog, node: Node, period: Duration, earlier: [Timing]) -> Timing {
  require period > 0s
  claim if not node.declared.has_negative_duration()
      and earlier.all(timing => timing.latency >= 0s) {
    is_timing_of(node, result, earlier)
  }

  wait = node.inputs.map(input => earlier[input].latency).max() else 0s
  has_changes = usually_has_changes(catalog, node, period, wait, earlier)
  estimate = costs.cheaper_method(node.declared, if has_changes { period } else { none })
  Timing {
    view: node.declared.name,
    period,
    is_incremental: estimate.is_incremental,
    cost: estimate.cost,
    latency: wait + estimate.cost,
  }
}

fn usually_has_changes(
  catalog: Catalog,
  node: Node,
  period: Duration,
  wait: Duration,
  earlier: [Timing],
) -> Bool {
  needed = retention_needed(node, period, wait)
  logs_last = node.sources.all(source => {
    retention = catalog.sources[source].change_retention else return true
    retention >= needed
  })

  logs_last and node.inputs.all(input => {
    earlier[input].is_incremental or catalog.views[input].declared.full_refresh_records_changes
  })
}

// A view that has fallen behind has to be able to get back to incremental refreshes. So its logs
// have to last while it waits for one full refresh, runs another, and then catches up.
fn retention_needed(node: Node, period: Duration, wait: Duration) -> Duration {
  period + wait + node.declared.full_cost * 3
}

// Shortens the periods, starting from their limits, until every view fits.
fn slowest_timings(catalog: Catalog, limits: [Duration], options: Options) -> List<Timing>
    fails Stuck {
  var periods = copy limits
  loop {
    // A view has to be refreshed whenever one of its readers is.
    for view, node in reverse catalog.views {
      for input in node.inputs { periods[input] = min(periods[input], periods[view]) }
    }

    all = timings_at(catalog, periods)
    var is_settled = true

    // Readers go first, since one that can't fit drags its inputs' periods down with its own.
    for view, timing in reverse all {
      if period_to_try(timing, catalog.views[view].declared.max_lag, options) is some(shorter) {
        periods[view] = shorter
        is_settled = false
      }
    }

    if is_settled { return all }
  }
}

// Returns none if the view fits as it is. Costs fall with the period, so it goes down an eighth at
// a time, and not at once to where today's costs would fit.
fn period_to_try(timing: Timing, lag: Duration, options: Options) -> Duration? fails Stuck {
  if fits(timing, lag, options) { return none }
  if timing.period == options.tick { fail Stuck { view: timing.view } }

  room = options.less_headroom(lag) - timing.latency
  fits_lag = timing.period <= room
  shorter = timing.period - max(timing.period / 8, options.tick)
  (if fits_lag { shorter } else { max(shorter, room) }).round_down(options.tick)
}

fn fits(timing: Timing, lag: Duration, options: Options) -> Bool {
  claim if result and lag >= 0s {
    timing.cost < timing.period and timing.period + timing.latency <= lag
  }

  timing.period <= options.less_headroom(lag) - timing.latency and keeps_up(timing, options)
}

// Even with no headroom it needs some time to spare, or it would never work off a delay.
fn keeps_up(timing: Timing, options: Options) -> Bool {
  timing.cost < timing.period and timing.cost <= options.less_headroom(timing.period)
}

// Returns a number of ticks in which the view keeps up, and wouldn't in one fewer, by bisection.
fn shortest_period(catalog: Catalog, view: Size, slowest: [Timing], options: Options) -> Int {
  bisect(no: 0, yes: slowest[view].period / options.tick, ticks => {
    keeps_up(timing_at(catalog, catalog.views[view], options.tick * ticks, slowest), options)
  })
}

// `yes` is taken to pass, and `no` not to. It returns a number between them that passes, and whose
// neighbor on the side of `no` doesn't.
fn bisect(no: Int, yes: Int, passes: fn(Int) -> Bool) -> Int {
  var failing = no, passing = yes
  while (passing - failing).abs() > 1 {
    middle = (failing + passing) / 2
    if passes(middle) { passing = middle } else { failing = middle }
  }

  passing
}

// Groups the views that are linked by reading one another, and if asked, by sharing a source.
fn linked_groups(catalog: Catalog, by_sources: Bool) -> List<List<Int>> {
  var links = graph.UnionFind.new()
  for view, node in catalog.views {
    for input in node.inputs { _ = links.union(view, input) }
  }

  if by_sources {
    for readers in catalog.source_readers {
      for reader in readers { _ = links.union(reader, readers[0]) }
    }
  }

  labels = links.labels(catalog.views.size)
  List.filled_by(labels.size, view => view).group_by(view => labels[view]).values()
}

fn align(catalog: Catalog, ranges: [ladder.Range], groups: [List<Int>]) -> List<Int> fails Stuck {
  var ticks = List.filled(ranges.size, 0)
  for group in groups {
    periods = ladder.aligned_periods(group.map(view => ranges[view])) catch misfit {
      fail Stuck { view: catalog.name(group[misfit.at]) }
    }

    for at, view in group { ticks[view] = periods[at] }
  }

  ticks
}
