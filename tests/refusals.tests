// Examples of what's refused, and of what mustn't be. They all use the default options.

import lagviews { IncrementalCost, Planner, ScheduleError, ShortLog, Source, View }
import ./helpers/shop { at }

fn view(
  name: Str,
  input: Str,
  lag: Duration,
  full: Duration,
  incremental: Duration? = none,
  per_hour: Duration = 0s,
) -> View {
  incremental_cost = incremental.map(fixed => IncrementalCost { fixed, per_hour })
  View { name, inputs: [input], max_lag: lag, full_cost: full, incremental_cost }
}

// Only `orders` has a limit on its log.
fn periods(views: [View], retention: Duration = 24h) -> Map<Text, Duration> {
  orders = Source { name: "orders", change_retention: retention }
  planner = Planner.new([Source { name: "s" }, Source { name: "other" }, orders], views, at(0))
  Map.of(planner.timings, timing => (timing.view, timing.period))
}

fn dim() -> View {
  view("dim", "s", lag: 1h, full: 10s, incremental: 1s, per_hour: 1m)
}

fn big() -> View { view("big", "dim", lag: 1h, full: 2h, incremental: 10m) }

expect periods([dim(), big()]).values() == [512s, 2048s]

test "views that are accepted are still accepted beside an unrelated busy one" {
  busy = view("busy", each("s", "other"), lag: 1m, full: 25s)
  expect periods([dim(), big(), busy])
    == Map.of_pairs([("dim", 512s), ("big", 2048s), ("busy", 29s)])
}

test "a view that can't keep up is named, and not an unrelated one, in any order" {
  var views: List<View> = [dim(), big()]
  if each(false, true) { views.reverse() }
  views.insert(each(0..=2), view("slow", "other", lag: 24h, full: 20h))
  expect periods(views) fails :cannot_keep_up("slow")
}

fn lone() -> View {
  view("lone", "s", lag: 120s, full: 62s, incremental: 14s, per_hour: 39m)
}

test "a lone view gets the only period that fits it" { expect periods([lone()])["lone"] == 56s }

fn refusal(views: [View], retention: Duration = 24h) -> ScheduleError {
  _ = periods(views, retention) catch ScheduleError(error) { return error }
  panic("they were accepted")
}

fn blamed_log(sources: [Source], views: [View]) -> ShortLog {
  _ = Planner.new(sources, views, at(0)) catch ScheduleError(:log_too_short(log)) { return log }
  panic("they were accepted")
}

fn sales(lag: Duration = 1m, incremental: Duration = 5s) -> View {
  view("sales", "orders", lag, full: 10h, incremental)
}

test "a log that's too short is blamed, and not the lag of its reader or of a view above that" {
  views = each<List<View>>([sales()], [sales(lag: 48h), view("dash", "sales", lag: 1m, full: 5s)])
  :log_too_short(log) = refusal(views) else panic("the log is at fault")
  expect log.source == "orders" and log.view == "sales" and 30h < log.retention <= 31h
  expect periods(views, log.retention).has("sales") and periods(views, retention: 31h).has("sales")
}

test "a reader that can do without the log isn't named, and doesn't lengthen what's asked for" {
  daily = view("daily", "orders", lag: 100h, full: 9h, incremental: 1s)
  var views: List<View> = [each(daily, View { ..daily, inputs: ["orders", "sales"] })]
  views.insert(each(0, 1), sales())
  expect refusal(views)
    == :log_too_short(ShortLog { source: "orders", view: "sales", retention: 30h + 49s })
}

test "a log isn't blamed if a shorter period would make do with it" {
  (short, tight) = each(("a", "b"), ("b", "a"))
  views = [View { ..sales(), inputs: ["a", "b"] }]
  sources = [
    Source { name: short, change_retention: 24h },
    Source { name: tight, change_retention: 30h + 10s },
  ]

  expect blamed_log(sources, views)
    == ShortLog { source: short, view: "sales", retention: 30h + 49s }
}

// `top` fits if either it or `base` is incremental, and `urgent` needs the log that `top` reads.
test "a log isn't blamed if one that has to be longer anyway would do" {
  (spare, needed) = each(("a", "b"), ("b", "a"))
  base = view("base", spare, lag: 1h, full: 10m, incremental: 1s)
  top = view("top", needed, lag: 35m, full: 11m, incremental: 1s)
  views = [
    View { ..base, full_refresh_records_changes: true },
    View { ..top, inputs: ["base", needed] },
    view("urgent", needed, lag: 1m, full: 5m, incremental: 1s),
  ]

  sources = ["a", "b"].map(name => Source { name, change_retention: 0s })
  expect blamed_log(sources, views).source == needed
}

test "a reader that's refreshed in full adds nothing to the first of two logs that are asked for" {
  views = ["a", "b"].flat_map(source => {
    [
      View { ..sales(), name: "{source} sales", inputs: [source] },
      view("{source} dump", source, lag: 100h, full: 20h),
    ]
  })

  sources = ["a", "b"].map(name => Source { name, change_retention: 24h })
  expect blamed_log(sources, views).retention == 30h + 49s
}

test "a lag is still blamed if no log would help" {
  expect refusal([sales(incremental: 2m)]) == :lag_too_short("sales")
}

// `lone` only fits at 56s, which the search misses unless it's alone.
test "a search that gives up says so, and doesn't say that a view can't keep up" {
  error = refusal([lone(), view("reader", "lone", lag: 1h, full: 1s)])
  expect error == :cannot_align("lone") and "{error}".contains("other periods may work")
}

test "the view that holds its readers back is named, however far below them it is" {
  views = [
    view("quick", "s", lag: 1h, full: 1s),
    view("slow", "s", lag: 1h, full: 10h, incremental: 30s, per_hour: 30m),
    View { ..view("middle", "quick", lag: 1h, full: 0s), inputs: ["quick", "slow"] },
    view("top", "middle", lag: 1m, full: 0s),
  ]

  expect refusal(views) == :cannot_keep_up("slow")
}

test "an input that could be refreshed at every tick isn't said not to keep up" {
  chain = List.filled_by(
    7,
    at => view("v{at}", if at == 0 { "s" } else { "v{at - 1}" }, lag: 1h, full: 900ms),
  )
  top = View { name: "top", inputs: ["v6", "slow"], max_lag: 10s, full_cost: 0s }
  expect refusal(chain + [view("slow", "s", lag: 1h, full: 2.9s), top]) == :cannot_keep_up("slow")
}

// Found by a random test. `input` is only incremental at periods that it can't keep up with.
test "a view is named if it can't keep up in full, and its input leaves it no choice" {
  input = view("input", "s", lag: 1h, full: 2s, incremental: 1.9s, per_hour: 5m)
  top = view("top", "input", lag: 1m, full: 30s, incremental: 500ms)
  expect refusal([input, top]) == :cannot_keep_up("top")
  expect periods([View { ..input, full_refresh_records_changes: true }, top]).size == 2
}

test "a view that can't keep up is named, though a short log is in the way too" {
  var views: List<View> = [sales()]
  views.insert(each(0, 1), view("slow", "orders", lag: 24h, full: 20h))
  expect refusal(views) == :cannot_keep_up("slow")
}

test "a log isn't blamed while the search would give up on other views anyway" {
  var views: List<View> = [lone(), view("reader", "lone", lag: 1h, full: 1s)]
  views.insert(each(0, 2), sales())
  expect refusal(views) == :cannot_align("lone")
}

test "a log is blamed even if the views would only be accepted by being lined up with another group" {
  pair = [
    view("a", "orders", lag: 36s, full: 50s, incremental: 3s, per_hour: 20m),
    view("b", "a", lag: 128s, full: 49s),
  ]

  expect periods(pair) fails :cannot_align(_)
  views = pair[..] + [view("c", "orders", lag: 62s, full: 25s, incremental: 15s, per_hour: 27m)]
  :log_too_short(log) = refusal(views, retention: 1m) else panic("the log is at fault")
  expect log.view == "a" and periods(views, log.retention).size == 3
}

// The short log happens to steer the search to periods that line up.
test "a longer log isn't recommended if it would get other views refused" {
  pair = [
    view("a", "orders", lag: 31s, full: 37s, incremental: 0s, per_hour: 11m),
    view("b", "a", lag: 131s, full: 54s),
  ]

  expect periods(pair, retention: 130s).size == 2
  expect periods(pair, retention: 31h) fails :cannot_align(_)
  expect refusal(pair[..] + [sales()], retention: 130s) == :cannot_align("sales")
}

test "removing a view can get the rest refused, and that changes nothing" {
  a = view("a", "orders", lag: 30s, full: 5s)
  var b = view("b", "a", lag: 30m, full: 2m, incremental: 2s, per_hour: 1m)
  var c = view("c", "a", lag: 1h, full: 10s, incremental: 5s, per_hour: 1m)
  var d = view("d", "a", lag: 24h, full: 10h, incremental: 1s)
  b.inputs.push("orders")
  c.full_refresh_records_changes = true
  d.full_refresh_records_changes = true

  sources = [Source { name: "orders" }]
  var planner = Planner.new(sources, [a, b, c, d], at(0))
  expect Map.of(planner.timings, timing => (timing.view, timing.period))
    == Map.of_pairs([("a", 22s), ("b", 1474s), ("c", 2948s), ("d", 41_272s)])

  before = planner.save()
  expect planner.redeclare(sources, [a, c, d], at(10)) fails ScheduleError(:cannot_align("d"))
  expect planner.save() == before
}
