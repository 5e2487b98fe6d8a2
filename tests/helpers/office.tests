// A caller that asks for work whenever a worker is free, and three views for it to refresh.

import lagviews { IncrementalCost, Method, Miss, Options, Planner, Refresh, Source, View }
import ./shop { at }

pub const orders: List<Source> = [Source { name: "orders" }]

// Their positions in `usual_views`.
pub const sales = 0
pub const dash = 1
pub const report = 2

// Their periods are 50s, 50s and 76,550s.
pub fn usual_views() -> List<View> {
  incremental_cost = IncrementalCost { fixed: 2s }
  [
    View { name: "sales", inputs: ["orders"], max_lag: 1m, full_cost: 20s, incremental_cost },
    View { name: "dash", inputs: ["sales"], max_lag: 1m, full_cost: 10s, incremental_cost },
    View { name: "report", inputs: ["sales"], max_lag: 24h, full_cost: 20m },
  ]
}

// The report then holds a version of `sales` to start from, and its period is 77,650s.
pub fn with_incremental_report() -> List<View> {
  var views = usual_views()
  views[report].incremental_cost = IncrementalCost { fixed: 1m }
  views
}

// A refresh that's running.
pub data Job { refresh: Refresh, started_at: Moment, ends_at: Moment }

pub data Office {
  planner: Planner,
  now: Moment,
  // With none, there's one for every refresh that's ready.
  workers: Int? = none,
  // A view's refreshes fail if they start before this time.
  failing_until: Map<Text, Moment> = Map(),
  // How long a view's refreshes really take. Any other view's take just their estimates.
  run_times: Map<Text, Duration> = Map(),
  jobs: List<Job> = [],
  started: List<Refresh> = [],
  misses: List<Miss> = [],
}

// Makes a planner at this time, and doesn't ask it for work yet.
pub fn Office.new(
  views: [View],
  sources: [Source] = orders,
  options: Options = Options {},
  workers: Int? = none,
  seconds: u32 = 0,
) -> Office {
  Office { planner: Planner.new(sources, views, at(seconds), options), now: at(seconds), workers }
}

// Takes over a planner that was restored or driven by hand. It has no job for what's running.
pub fn Office.of(take planner: Planner, seconds: u32) -> Office {
  Office { planner, now: at(seconds) }
}

// Runs the views from 0 until this time, and forgets what was started and missed on the way.
pub fn Office.after(
  seconds: u32,
  views: [View] = usual_views(),
  sources: [Source] = orders,
) -> Office {
  var office = Office.new(views, sources)
  office.run_to(seconds)
  _ = office.planner.release()
  Office { ..office, started: [], misses: [] }
}

pub fn after_trimming_sales(seconds: u32, views: [View] = with_incremental_report()) -> Office {
  var office = Office.after(seconds, views)
  office.planner.trim("sales")
  office
}

pub fn Office.run_to(edit self, seconds: u32) { @run_until(at(seconds)) }

pub fn Office.run_until(edit self, end: Moment) {
  loop {
    while @jobs.find_where(job => job.ends_at <= @now) is some(ended) {
      @report(@jobs.remove(ended))
    }

    while @has_free_worker() and @planner.start_next(@now) is some(refresh) {
      @started.push(refresh)
      run_time = @run_times.get(refresh.view) else refresh.estimated_cost
      @jobs.push(Job { refresh, started_at: @now, ends_at: @now + run_time })
    }

    if @now >= end { return }
    asks_at = if @has_free_worker() { @planner.next_wakeup() } else { none }
    wakeup = min(asks_at else end, end)
    expect wakeup > @now
    @now = min(wakeup, @jobs.map(job => job.ends_at).min() else wakeup)
  }
}

fn Office.report(edit self, job: Job) {
  if @failing_until.get(job.refresh.view) is some(until) and job.started_at < until {
    @planner.report_failure(job.refresh, @now)
  } else if @planner.report_success(job.refresh, @now) is some(miss) {
    @misses.push(miss)
  }
}

fn Office.has_free_worker(self) -> Bool { @jobs.size < (@workers else return true) }

fn Office.find_job(self, view: Str) -> Size {
  @jobs.find_where(job => job.refresh.view == view) else panic("it isn't running")
}

pub fn Office.job(self, view: Str) -> Job { @jobs[@find_job(view)] }

// Has the view's running refresh go on until this time.
pub fn Office.hang_refresh(edit self, view: Str, until: u32) {
  @jobs[@find_job(view)].ends_at = at(until)
}

// Reports that the view's running refresh has ended, and asks for no more work.
pub fn Office.end_refresh(edit self, view: Str) { @report(@jobs.remove(@find_job(view))) }

// Reports that the view's running refresh has failed.
pub fn Office.fail_refresh(edit self, view: Str) {
  @planner.report_failure(@jobs.remove(@find_job(view)).refresh, @now)
}

pub fn Office.redeclare(edit self, views: [View], sources: [Source] = orders) {
  @planner.redeclare(sources, views, @now)
}

pub fn Office.period(self, view: Str) -> Duration? {
  @planner.timings.first_where(timing => timing.view == view)?.period
}

pub fn Office.restart(edit self) { @planner = Planner.restore(@planner.save()) }

// The moments and methods of the view's refreshes.
pub fn Office.refreshes(self, view: Str) -> List<(Moment, Method)> {
  @started.filter(each => each.view == view).map(each => (each.as_of, each.method))
}

pub fn full(as_of: u32) -> (Moment, Method) { (at(as_of), :full) }

pub fn incremental(as_of: u32, from: u32) -> (Moment, Method) {
  (at(as_of), :incremental(at(from)))
}
