import ./catalog { IncrementalCost, Source, View }

fn view(name: Str, take inputs: List<Text>, max_lag: Duration, full_cost: Duration) -> View {
  View { name, inputs, max_lag, full_cost }
}

fn incremental(take base: View, fixed: Duration, per_hour: Duration = 0s) -> View {
  View { ..base, incremental_cost: IncrementalCost { fixed, per_hour } }
}

fn exact_timings(views: [View], retention: Duration? = none) -> List<Timing> {
  sources = [Source { name: "s", change_retention: retention }, Source { name: "other" }]
  timings(Catalog.new(sources, views), Options { headroom_percent: 0 })
}

fn periods(views: [View]) -> List<Duration> { exact_timings(views).map(timing => timing.period) }

fn short_log(reader: Str, retention: Duration) -> ScheduleError {
  :log_too_short(ShortLog { source: "s", view: reader, retention })
}

fn refusal(views: [View], retention: Duration) -> ScheduleError {
  _ = exact_timings(views, retention) catch ScheduleError(error) { return error }
  panic("they were accepted")
}

expect periods([]) == []
expect periods([view("a", ["s"], 60s, 5s)]) == [55s]

test "a tenth of the lag is left free by default" {
  catalog = Catalog.new([Source { name: "s" }], [view("a", ["s"], 60s, 5s)])
  expect timings(catalog, Options {})[0].period == 49s
}

test "a slow reader lines up with its input" {
  expect periods([view("a", ["s"], 60s, 10s), view("b", ["a"], 1h, 100s)]) == [50s, 3450s]
}

test "an input is refreshed as often as its fastest reader needs" {
  expect periods([view("a", ["s"], 24h, 10s), view("b", ["a"], 60s, 5s)]) == [45s, 45s]
}

test "views that share a source line up if they can, and others don't try" {
  expect periods([view("a", ["s"], 60s, 10s), view("b", ["s"], 130s, 10s)]) == [50s, 100s]
  expect periods([view("a", ["s"], 60s, 10s), view("b", ["other"], 130s, 10s)]) == [50s, 120s]
  expect periods([view("a", ["s"], 100s, 48s), view("b", ["s"], 150s, 72s)]) == [52s, 78s]
}

test "every reader of a source lines up with the others" {
  views = [view("a", ["s"], 60s, 10s), view("b", ["s"], 130s, 10s), view("c", ["s"], 250s, 10s)]
  expect periods(views) == [50s, 100s, 200s]
}

test "a view lines up with all of its inputs, though they share no source" {
  sources = ["x", "y", "z"].map(name => Source { name })
  views = [
    view("a", ["x"], 60s, 10s),
    view("b", ["y"], 130s, 10s),
    view("c", ["z"], 250s, 10s),
    view("top", ["a", "b", "c"], 700s, 10s),
  ]

  all = timings(Catalog.new(sources, views), Options { headroom_percent: 0 })
  expect all.map(timing => timing.period) == [50s, 100s, 200s, 600s]
}

test "a lag that can't be planned for is refused, and the view at fault is named" {
  base = view("a", ["s"], 1h, 10s)
  expect periods([view("a", ["s"], 500ms, 0s)]) fails :lag_too_short("a")
  expect periods([base, view("b", ["a"], 60s, 55s)]) fails :lag_too_short("b")
  expect periods([base, view("b", ["a"], 60s, 30s)]) fails :cannot_keep_up("b")
  expect periods([base, view("b", ["a"], 20s, 1s)]) fails :cannot_keep_up("a")
  expect periods([view("a", ["s"], 100s, 48s), view("b", ["a"], 198s, 72s)]) fails :cannot_align(
    "b"
  )
}

test "a view that would be busy all the time is refused" {
  expect periods([view("a", ["s"], 20s, 10s)]) fails :cannot_keep_up("a")
}

test "layers whose costs grow with the period settle on one that fits" {
  layers = [("a", "s"), ("b", "a"), ("c", "b")].map(((name, input)) => {
    incremental(view(name, [input], 60s, 1h), 0s, per_hour: 24m)
  })

  top = exact_timings(layers)[2]
  expect top.period == 25s and top.latency == 30s
}

test "an incremental cost counts only if the changes will be there" {
  quick = incremental(view("a", ["s"], 60s, 10m), 1s)
  expect exact_timings([quick], retention: 31m)[0].is_incremental
  expect refusal([quick], retention: 30m) == short_log("a", 30m + 59s)

  replaced = view("a", ["s"], 60s, 1s)
  reader = incremental(view("b", ["a"], 60s, 10s), 1s)
  expect exact_timings([replaced, reader])[1].cost == 10s
  expect exact_timings([View { ..replaced, full_refresh_records_changes: true }, reader])[1].cost
    == 1s
}

test "a log that just lasts for a period and three full refreshes is counted on" {
  quick = incremental(view("a", ["s"], 60s, 10m), 100ms)
  expect exact_timings([quick], retention: 30m + 1s)[0].period == 1s
  expect refusal([quick], retention: 30m + 1s - 1us) == short_log("a", 30m + 59s)
}

// Found by a random test. This view would have been refreshed in full forever, and always late.
test "a log that barely outlasts a full refresh isn't counted on" {
  tight = incremental(view("a", ["s"], 16s, 12.5s), 2s, per_hour: 400s)
  expect refusal([tight], retention: 16.25s) == short_log("a", 49.5s)
}

// `b` keeps up in full at over 110s, and incrementally at up to 80s. It used to be given 100s.
test "a view isn't aligned to a period that's too long for its log, and too short for a full refresh" {
  views = [view("a", ["s"], 51s, 1s), incremental(view("b", ["s"], 250s, 110s), 1s)]
  expect exact_timings(views, retention: 410s)[1]
    == Timing { view: "b", period: 50s, is_incremental: true, cost: 1s, latency: 1s }
}

fn awkward_views(full_cost: Duration) -> List<View> {
  [
    view("a", ["s"], 105s, 2s),
    view("input", ["other"], 1h, 100s),
    incremental(view("b", ["s", "a", "input"], 400s, full_cost), 1s),
  ].map(each => View { ..each, full_refresh_records_changes: true })
}

test "if the shorter periods are too short for its input, it's the view's log that's blamed" {
  expect refusal(awkward_views(130s), retention: 587s) == short_log("b", 696s)
}

test "views that the first search can't align are accepted if doubling periods fit them" {
  expect exact_timings(awkward_views(110s), retention: 527s).map(timing => timing.period)
    == [64s, 128s, 128s]
}

test "with doubling periods, an input gives up its own only if that helps a reader" {
  views = [
    incremental(view("a", ["s"], 24h, 10h), 0s, per_hour: 45m),
    view("steady", ["s"], 24h, 1s),
    view("b", ["a", "steady"], 10m, 240s),
    incremental(view("unread", ["s"], 1h, 10h), 0s, per_hour: 1m),
  ]

  expect periods(views) == [128s, 256s, 256s, 2048s]
}

// At 4s and 32s, neither is busy for a third of the time.
test "a reader isn't refused because its input needs a short period to be incremental" {
  views = [incremental(view("a", ["s"], 1h, 10m), 1s), view("b", ["a"], 60s, 10s)]
  expect exact_timings(views, retention: 30m + 5s).map(timing => timing.period) == [4s, 32s]
}

test "a reader isn't refused if refreshing its input more often would shorten its wait enough" {
  views = [incremental(view("a", ["s"], 24h, 10h), 0s, per_hour: 45m), view("b", ["a"], 10m, 240s)]
  expect periods(views) == [128s, 256s]
}

test "with doubling periods, an input is kept incremental for its reader, though it's no cheaper" {
  views = [incremental(view("a", ["s"], 1h, 1s), 1s), incremental(view("b", ["a"], 60s, 1h), 10s)]
  expect exact_timings(views, retention: 8s).map(timing => timing.period) == [4s, 32s]
}

test "a lag of centuries is planned beside one of seconds" {
  views = [view("a", ["s"], 3s, 1s), view("b", ["a"], 1h * Int.max_value(), 1h)]
  expect periods(views)[1] > 1h * 10_000_000
}
