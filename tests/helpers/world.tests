// Drives a planner over random views with several workers, against the model of a warehouse.

import graph
import lagviews { Cause, Miss, Planner, RedeclarationError, Refresh, Timing, Version }
import random { Rng }
import ./declarations { Declarations, longest_lag, ms_up_to }
import ../models/queue { Queue }
import ../models/warehouse { Warehouse }

data Job { refresh: Refresh, expected_at: Moment, ends_at: Moment, will_fail: Bool }

// The last two are over once they've struck a refresh.
pub type Trouble = hangs | keeps_failing | fails_once | takes_an_hour

pub type World {
  pub readonly planner: Planner,
  pub readonly warehouse: Warehouse,
  pub readonly now: Moment,
  // How many refreshes of each method have been started.
  pub readonly full_count: Int = 0,
  pub readonly incremental_count: Int = 0,
  pub readonly started: List<Refresh> = [],
  // Every refresh that has been planned, even if it was then skipped or canceled.
  pub readonly turns: Set<Version> = Set(),
  // What `report_success` has returned.
  pub readonly misses: List<Miss> = [],
  // The views whose refreshes go wrong even in `behave`.
  pub trouble: Map<Text, Trouble> = Map(),
  // Whether a view's first build takes no longer than its usual refresh.
  pub has_quick_first_builds: Bool = false,
  // With none, there's one for every refresh that's ready.
  pub workers: Int? = none,
  pub readonly declared: Declarations,
  declared_at: Map<Text, Moment>,
  // The warehouse before each redeclaration, since a miss may have a cause from back then.
  past: List<Warehouse> = [],
  jobs: List<Job> = [],
  queue: Queue = Queue {},
  // The views that have ever had a refresh fail, and end after its estimate.
  pub readonly have_failed: Set<Text> = Set(),
  have_run_long: Set<Text> = Set(),
  rng: Rng,
}

// Draws declarations until the planner accepts some. With `any_options`, the tick may be as long as
// a period, and there may be no headroom.
pub fn World.new(seed: u32, any_options: Bool = false) -> World {
  var rng = random.new(seed)
  loop {
    now = Moment.epoch() + ms_up_to(edit rng, 2h) - 1h
    var declared = Declarations.random(edit rng)
    if any_options {
      declared.options.headroom_percent = [0, 0, 10, 30][rng.below(4)]
      declared.options.tick = [250ms, 1s, 5s, 15s][rng.below(4)]
    }

    var views = copy declared.views
    rng.shuffle(edit views)
    planner = Planner.new(declared.sources, views, now, declared.options) catch _ { continue }
    warehouse = Warehouse.new(declared.sources, views)
    declared_at = Map.of(views, view => (view.name, now))
    return World { planner, warehouse, now, declared, declared_at, rng }
  }
}

// Takes one random step. Refreshes start late, end in any order and fail, and logs lose changes.
pub fn World.misbehave(edit self) {
  match @rng.below(21) {
    0..=6 => _ = @start_one()
    7..=12 => if not @jobs.is_empty() { @succeed(@rng.below(@jobs.size)) }
    13 => if not @jobs.is_empty() { @report_failure(@rng.below(@jobs.size)) }
    14 => {
      names = @warehouse.names()
      @lose_changes(names[@rng.below(names.size)], through: @now - ms_up_to(edit @rng, 2m))
    }
    15 => @now += ms_up_to(edit @rng, 4m)
    16 => if not @jobs.is_empty() { @lose_changes_under(@rng.below(@jobs.size)) }
    else => @now += ms_up_to(edit @rng, 20s)
  }

  @warehouse.clean_up(edit @planner)
  expect @planner.running().sorted_by(refresh => refresh.view[..])
    == @jobs.map(job => job.refresh).sorted_by(refresh => refresh.view[..])

  overdue = @planner.overdue(@now)
  expect overdue.map(miss => miss.view).sorted()
    == @warehouse.views.keys().filter(view => @now > @deadline(view)).sorted()
  for miss in overdue { @check_miss(miss, miss.view, @deadline(miss.view)) }
}

// Starts each refresh as soon as it's ready, and lets it take just its estimate. It returns the
// views that were older than their lags at some time.
pub fn World.behave(edit self, time: Duration) -> ignorable Set<Text> {
  end = @now + time
  var stale = Set<Text>()
  while @now < end {
    @start_all()
    @now = max(@now, @next_event())
    stale.extend(@warehouse.views.keys().filter(view => @now > @deadline(view)))

    while @jobs.find_where(job => job.ends_at <= @now) is some(at) {
      is_failing = @jobs[at].will_fail or @trouble.get(@jobs[at].refresh.view) == :keeps_failing
      if is_failing { @report_failure(at) } else { @succeed(at) }
    }

    @warehouse.clean_up(edit @planner)
  }

  stale
}

// Behaves for a while, and stops anywhere between two events, with no work left waiting.
pub fn World.behave_a_while(edit self) -> ignorable Set<Text> {
  stale = @behave(ms_up_to(edit @rng, [1s, 1m, longest_lag][@rng.below(3)]))
  @start_all()
  @now += ms_up_to(edit @rng, @next_event() - @now)
  stale
}

fn World.next_event(self) -> Moment {
  next_end = @jobs.map(job => job.ends_at).min()
  if not @has_free_worker() { return next_end else panic("the workers are busy") }
  wakeup = @planner.next_wakeup() else panic("there are views")
  expect wakeup > @now
  min(wakeup, next_end else wakeup)
}

fn World.has_free_worker(self) -> Bool { @jobs.size < (@workers else return true) }

// Lets time pass without a call to the planner.
pub fn World.sleep(edit self, time: Duration) { @now += time }

pub fn World.restart(edit self) { @planner = Planner.restore(@planner.save()) }

pub fn World.trim_at_random(edit self) {
  name = @declared.views[@rng.below(@declared.views.size)].name
  @planner.trim(name)
  @warehouse.trim(name)
}

pub fn World.redeclare_at_random(edit self) -> ignorable Bool {
  @redeclare(@declared.altered(edit @rng))
}

// Returns whether they were accepted. The periods or the refusal have to be a new planner's.
pub fn World.redeclare(edit self, declared: Declarations) -> ignorable Bool {
  var views = copy declared.views
  @rng.shuffle(edit views)
  next = Warehouse.new(declared.sources, views)
  in_the_way =
    @jobs.map(job => job.refresh.view).filter(view => @warehouse.would_replace(view, next))
  var refusals = in_the_way.map(view => "{RedeclarationError.still_running(view)}")
  timings = Planner.new(declared.sources, views, @now, declared.options).timings catch error {
    refusals = ["{error}"]
    []
  }

  before = @planner.save()
  @planner.redeclare(declared.sources, views, @now, declared.options) catch error {
    expect refusals.has("{error}") and @planner.save() == before
    return false
  }

  expect refusals == [] and Set.of(@planner.timings) == Set.of(timings)
  for view in views {
    if not @warehouse.views.has(view.name) { @declared_at[view.name] = @now }
  }

  @past.push(Warehouse.new(@declared.sources, @declared.views))
  @warehouse.redeclare(next, @now)
  @queue.update(@planner, @warehouse, @now)
  @declared = declared
  true
}

pub fn World.lose_changes(edit self, name: Str, through: Moment) {
  @planner.report_lost_changes(name, through)
  @warehouse.lose_changes(name, through)
}

// Loses an input's changes through about the moment that a running refresh starts from.
fn World.lose_changes_under(edit self, job: Size) {
  refresh = @jobs[job].refresh
  :incremental(since) = refresh.method else return
  inputs = @warehouse.views[refresh.view].inputs
  @lose_changes(inputs[@rng.below(inputs.size)], through: since + @rng.below(3) * 1us)
}

pub fn World.start_all(edit self) {
  while @start_one() {}
}

fn World.start_one(edit self) -> Bool {
  if not @has_free_worker() { return false }
  before = @planner.planned()
  chosen = @planner.start_next(@now)
  @turns.extend(@planner.planned())
  queue.check_skips(@planner, before, @now)
  @queue.check_choice(@planner, @warehouse, chosen, @now)
  refresh = chosen else return false
  expect @jobs.all(job => job.refresh.view != refresh.view)
  @warehouse.check_start(refresh, @now)
  if refresh.method == :full { @full_count += 1 } else { @incremental_count += 1 }
  @started.push(refresh)
  trouble = @trouble.get(refresh.view)
  @jobs.push(Job {
    refresh,
    expected_at: @now + refresh.estimated_cost,
    ends_at: @now + @run_time(refresh),
    will_fail: trouble == :fails_once,
  })

  if trouble is some(:fails_once | :takes_an_hour) { _ = @trouble.swap_remove(refresh.view) }
  true
}

fn World.run_time(self, refresh: Refresh) -> Duration {
  if @trouble.get(refresh.view) == :hangs { return 24h }
  if @trouble.get(refresh.view) == :takes_an_hour { return 1h }
  if @has_quick_first_builds and not @warehouse.current.has(refresh.view) {
    return @timing(refresh.view).cost
  }

  refresh.estimated_cost
}

// The moments of all the view's turns so far.
pub fn World.moments(self, view: Str) -> List<Moment> {
  @turns.keys().filter(turn => turn.view == view).map(turn => turn.as_of)
}

pub fn World.timing(self, view: Str) -> Timing {
  @planner.timings.first_where(timing => timing.view == view) else panic("it's a view")
}

fn World.succeed(edit self, at: Size) {
  refresh = @end_job(at)
  deadline = @deadline(refresh.view)
  @warehouse.commit(refresh)
  miss = @planner.report_success(refresh, @now)
  @queue.update(@planner, @warehouse, @now)
  expect (miss is not none) == (@now > deadline)
  if miss is some(found) {
    @check_miss(found, refresh.view, deadline)
    @misses.push(found)
  }
}

fn World.report_failure(edit self, at: Size) {
  refresh = @end_job(at)
  before = @planner.planned()
  @planner.report_failure(refresh, @now)
  @warehouse.roll_back(refresh)
  @queue.update(@planner, @warehouse, @now)
  @have_failed.add(refresh.view)
  queue.check_cancels(@planner, @warehouse, before, refresh)
}

fn World.end_job(edit self, at: Size) -> Refresh {
  job = @jobs.remove(at)
  if @now > job.expected_at { @have_run_long.add(job.refresh.view) }
  job.refresh
}

fn World.deadline(self, view: Str) -> Moment {
  (@warehouse.current.get(view) else @declared_at[view]) + @warehouse.views[view].max_lag
}

// The causes have to account for all of the lateness, and lie in the view or upstream of it.
fn World.check_miss(self, miss: Miss, view: Str, deadline: Moment) {
  expect miss.view == view and miss.deadline == deadline and miss.late_by == @now - deadline
  expect miss.causes.sum(cause => cause.delay.micros()) >= miss.late_by.micros()
  expect miss.causes.all(cause => cause.delay > 0s and @has_depended_on(view, cause.view))
  expect miss.causes.map(cause => -cause.delay).is_sorted()
  expect miss.causes.all(cause => @has_happened(cause))
}

// Returns the tables that the view reads, or has ever read.
fn World.all_inputs(self, view: Str) -> List<Text> {
  var inputs: List<Text> = @warehouse.views.get(view)?.inputs else []
  for then in @past {
    if then.views.get(view) is some(former) { inputs.extend(former.inputs) }
  }

  inputs
}

fn World.has_depended_on(self, view: Str, other: Str) -> Bool {
  if @warehouse.depends_on(view, other) { return true }
  is_view = not @all_inputs(other).is_empty()
  is_view and graph.reachable(["{view}"], name => @all_inputs(name)).has(other)
}

fn World.has_happened(self, cause: Cause) -> Bool {
  match cause.reason {
    :failed => @have_failed.has(cause.view)
    :ran_long => @have_run_long.has(cause.view)
      or @jobs.any(job => job.refresh.view == cause.view and @now > job.expected_at)
    :changes_missing(input) => @all_inputs(cause.view).has(input)
    :redeclared => not @past.is_empty()
    :started_late | :first_build | :backlog => true
  }
}
