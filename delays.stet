// Times one view's refreshes against its schedule, to say when it misses its lag, and why.
//
// A view's staleness is the sum of four stages: the time until its next refresh is planned, and
// that refresh's wait for its inputs, its wait for a worker, and its run. The schedule's allowances
// for those fit in the lag, so after a miss some stage must be over its allowance.

import bytes { Bytes }
import ./schedule { Timing }

pub type Reason =
  // A refresh took longer than its estimate.
  | ran_long
  // A refresh was due or ready, but the caller didn't ask for it. Its workers may all have been
  // busy.
  | started_late
  | failed
  // The view had no version yet, so it needed a full refresh.
  | first_build
  // This input's changes weren't all there, so the view needed a full refresh.
  | changes_missing(Text)
  // The view was catching up on earlier work, and nothing else explains the delay.
  | backlog
  // A redeclaration shortened the view's lag, moved its turns or called for a full refresh.
  | redeclared

// `view` is where the trouble began, which may be far upstream. `delay` is the time that the late
// view lost in the stages that were put down to it.
pub data Cause { view: Text, reason: Reason, delay: Duration }

// A view was older than its lag from `deadline`, for `late_by`. The largest cause is first.
pub data Miss { view: Text, deadline: Moment, late_by: Duration, causes: List<Cause> }

pub Reason is Bytes

pub Reason is Shown {
  fn text(self) -> Text {
    match self {
      :ran_long => "ran longer than its estimate"
      :started_late => "was started late"
      :failed => "failed"
      :first_build => "was being built for the first time"
      :changes_missing(input) => "needed a full refresh, as changes to {input} were missing"
      :backlog => "was catching up"
      :redeclared => "was affected by a redeclaration"
    }
  }
}

pub Miss is Shown {
  fn text(self) -> Text {
    causes = @causes.map(cause => "{cause.view} {cause.reason} (+{cause.delay})")
    "{@view} missed its lag by {@late_by}: {causes.join("; ")}"
  }
}

// What one refresh passes on to those that wait for it.
pub data Blame { view: Text, reason: Reason }

// What ended a refresh at `at` with no version: a failure, or a redeclaration that canceled it.
// `holdups` are what had delayed it before it started. After a failure, the refreshes behind it
// blame `passed_on`, which is the largest of those and its run.
pub data Interruption { blame: Blame, at: Moment, holdups: List<Cause>, passed_on: Blame }

// `why_full` is set if a cheaper method was ruled out.
pub data Run { started_at: Moment, estimate: Duration, why_full: Reason?, is_full: Bool = false }

data Progress {
  moment: Moment,
  planned_at: Moment,
  // The time that went to a late caller and to canceled refreshes, before this one was planned.
  lost: List<Cause>,
  ready_at: Moment? = none,
  // What delayed the last refresh that it waited for.
  held_up_by: Blame? = none,
  run: Run? = none,
}

// An interruption that left the view with no later refresh, and the time that was lost up to `at`.
data Setback { blame: Blame, at: Moment, lost: List<Cause> = [] }

pub type Watch {
  pub readonly timing: Timing,
  pub readonly max_lag: Duration,
  // The current version's moment. Before the first, the lag counts from when it was declared.
  pub readonly fresh_as_of: Moment,
  // The planned refreshes, oldest first.
  planned: List<Progress> = [],
  // This waits for the next refresh to be planned.
  setback: Setback? = none,
  // What delayed the current version, if it was late.
  pub readonly blame: Blame? = none,
  // When a redeclaration last gave it a new timing or an extra turn.
  redeclared_at: Moment? = none,
  // If a refresh from a version up to this moment has to be full, a redeclaration is to blame. It
  // rules out no method, unlike a Track's `is_changed` and `unusable_through`. And it covers more
  // than those: the layers above a new or changed view, and one whose usual refresh becomes
  // incremental.
  blames_redeclaration_through: Moment? = none,
  // Its newest version that was made in full because of a redeclaration.
  rebuilt_as_of: Moment? = none,
  // How late the current version was bound to be, from when its lag was shortened.
  lag_cut: Duration = 0s,
}
  claim fits_in(@timing, @max_lag)

pub Watch is Bytes { blames_redeclaration_through as "outdated_through" }

pub spec fn fits_in(timing: Timing, lag: Duration) -> Bool {
  0s <= timing.cost <= timing.latency
    and timing.period > 0s
    and timing.period + timing.latency <= lag
}

// Whether it says that the view passed this deadline, by how much, and for some cause.
pub spec fn Miss.is_of(self, view: Str, deadline: Moment, now: Moment) -> Bool {
  @view == view and @deadline == deadline and @late_by == now - deadline and @causes.size > 0
}

pub fn Watch.new(timing: Timing, max_lag: Duration, now: Moment) -> Watch {
  proved require fits_in(timing, max_lag)

  Watch { timing, max_lag, fresh_as_of: now }
}

// Watches a view that a redeclaration has added.
pub fn Watch.added(timing: Timing, max_lag: Duration, now: Moment) -> Watch {
  proved require fits_in(timing, max_lag)

  Watch { timing, max_lag, fresh_as_of: now, redeclared_at: now }
}

// `is_upset` says that the view, or one below it, is new or changed. `replaced_at` is the soonest
// that its current version should give way to another.
pub fn Watch.redeclared(
  self,
  timing: Timing,
  max_lag: Duration,
  is_upset: Bool,
  now: Moment,
  replaced_at: Moment,
) -> Watch {
  proved require fits_in(timing, max_lag)

  var next = Watch { ..self, timing, max_lag }
  if is_upset or timing != @timing { next.redeclared_at = now }
  if is_upset or (timing.is_incremental and not @timing.is_incremental) {
    next.blames_redeclaration_through = @last_moment()
  }

  former_deadline = @fresh_as_of + @max_lag + @lag_cut
  next.lag_cut = max(min(replaced_at, former_deadline) - (@fresh_as_of + max_lag), 0s)

  // Refreshes that were planned in time for a longer period are now late.
  var previous = @fresh_as_of
  for edit progress in next.planned {
    gap = min(progress.unexplained_since(previous), @timing.period)
    add_delay(edit progress.lost, @own(:redeclared), gap - timing.period)
    previous = progress.moment

    // And one that's running may be dearer than usual only by the new timing.
    if edit progress.run is some(run) and timing.cost < run.estimate <= @timing.cost {
      run.why_full = :redeclared
    }
  }

  next
}

// Whether a redeclaration explains why the view's next refresh can't be incremental.
pub fn Watch.blames_redeclaration(self) -> Bool {
  @blames_redeclaration_through is some(through) and @fresh_as_of <= through
}

// Whether a redeclaration had it made in full as of a later moment than this.
pub fn Watch.was_rebuilt_since(self, moment: Moment) -> Bool {
  @rebuilt_as_of is some(rebuilt) and rebuilt > moment
}

fn Watch.last_moment(self) -> Moment { @planned.last()?.moment else @fresh_as_of }

fn Progress.unexplained_since(self, previous: Moment) -> Duration {
  @planned_at - previous - @lost.sum(cause => cause.delay)
}

pub fn Watch.plan(edit self, moment: Moment, now: Moment, late_by: Duration) {
  @planned.push(@new_progress(moment, now, late_by))
  @setback = none
}

fn Watch.new_progress(self, moment: Moment, now: Moment, late_by: Duration) -> Progress {
  var lost = List<Cause>(), called_late = late_by
  if @setback is some(setback) {
    lost = setback.lost
    called_late = min(late_by, now - setback.at)
    add_delay(edit lost, setback.blame, now - setback.at - called_late)
  }

  add_delay(edit lost, @own(:started_late), called_late)
  var progress = Progress { moment, planned_at: now, lost }

  // The first refresh since a redeclaration may have been over a new period late before it was due.
  if @redeclared_at is some(at) and @last_moment() <= at {
    delay = progress.unexplained_since(@last_moment()) - @timing.period
    add_delay(edit progress.lost, @own(:redeclared), delay)
  }

  progress
}

pub fn Watch.current_run(self) -> Run { @planned[0].run else panic("it's running") }

// Describes the failure of the running refresh.
pub fn Watch.failure(self, now: Moment) -> Interruption {
  started_at = @current_run().started_at
  holdups = @delays_since_planned(Progress { ..@planned[0], run: none }, started_at)
  blame = @own(:failed)
  longer = holdups.filter(cause => cause.delay > now - started_at)
  Interruption { blame, at: now, holdups, passed_on: largest(longer) else blame }
}

// Describes a redeclaration that cancels the planned refreshes, if there are any.
pub fn Watch.cancellation(self, now: Moment, waiting_on: Blame?) -> Interruption? {
  holdups = @delays_since_planned(try @next(waiting_on), now)
  blame = @own(:redeclared)
  Interruption { blame, at: now, holdups, passed_on: blame }
}

// The next refresh takes over the dropped one's delays. One that was skipped has no `interruption`.
pub fn Watch.drop(edit self, moment: Moment, interruption: Interruption?) {
  at = @planned.find_where(progress => progress.moment == moment) else panic("it was planned")
  dropped = @planned.remove(at)
  if edit @planned.get(at) is some(next) {
    take_over(edit next.lost, dropped, interruption, until: next.planned_at)
  } else {
    stop = interruption else panic("the newest refresh is never skipped")
    var setback = @setback else Setback { blame: stop.blame, at: stop.at }
    take_over(edit setback.lost, dropped, interruption, until: setback.at)
    @setback = setback
  }
}

// An interruption gets only the time that its holdups, and what's already in `lost`, don't explain.
fn take_over(
  edit lost: List<Cause>,
  dropped: Progress,
  interruption: Interruption?,
  until: Moment,
) {
  if interruption is some(stop) {
    unexplained = until - dropped.planned_at - lost.sum(cause => cause.delay)
    share_out(edit lost, unexplained, stop.holdups, rest: stop.blame)
  }

  for cause in dropped.lost { add_delay(edit lost, cause.blame(), cause.delay) }
}

pub fn Watch.become_ready(edit self, now: Moment, held_up_by: Blame?) {
  @planned[0].ready_at = now
  @planned[0].held_up_by = held_up_by
}

// Whether its next refresh has been ready for longer than its period.
pub fn Watch.has_waited_a_period(self, now: Moment) -> Bool {
  @planned[0].ready_at is some(at) and now - at > @timing.period
}

pub fn Watch.start(edit self, run: Run) { @planned[0].run = run }

pub fn Watch.finish(edit self, moment: Moment, now: Moment) -> Miss? {
  progress = @planned.remove(0)
  miss = @miss(progress, now)
  if progress.run is some(run)
      and run.is_full
      and @why_dearer(progress, run).reason == :redeclared {
    @rebuilt_as_of = moment
  }

  @blame = largest(@delays_since_planned(progress, now))
  @fresh_as_of = moment
  @lag_cut = 0s
  miss
}

// Returns the miss so far, if the view is past its lag. `waiting_on` is the holdup of an input that
// its next refresh still needs. `late_by` is how long the view has been due, if none is planned.
pub fn Watch.overdue(self, now: Moment, waiting_on: Blame?, late_by: Duration) -> Miss? {
  progress = @next(waiting_on) else @new_progress(now, now, late_by)
  @miss(progress, now)
}

// Returns what has delayed the view's next refresh so far.
pub fn Watch.holdup(self, now: Moment, waiting_on: Blame?) -> Blame? {
  largest(@delays_since_planned(try @next(waiting_on), now))
}

fn Watch.next(self, waiting_on: Blame?) -> Progress? {
  progress = try @planned.first()
  Progress { ..progress, held_up_by: progress.held_up_by else waiting_on }
}

fn Watch.miss(self, progress: Progress, now: Moment) -> Miss? {
  claim (result is not none) == (now > @fresh_as_of + @max_lag)
  claim if result is some(miss) { miss.is_of(@timing.view, @fresh_as_of + @max_lag, now) }

  deadline = @fresh_as_of + @max_lag
  if now <= deadline { return none }

  var causes = @delays_until_planned(progress)
  later = @delays_since_planned(progress, now)
  for at, cause in later {
    invariant causes.size > 0 or (at == 0 and later.size > 0)

    add_delay(edit causes, cause.blame(), cause.delay)
  }

  // Whatever delayed the view, it wouldn't be so late by its former lag.
  blamed = causes.filter(cause => cause.blame() == @own(:redeclared)).sum(cause => cause.delay)
  add_delay(edit causes, @own(:redeclared), min(@lag_cut, now - deadline) - blamed)

  causes.sort_by(cause => -cause.delay)
  Miss { view: @timing.view, deadline, late_by: now - deadline, causes }
}

fn Watch.delays_until_planned(self, progress: Progress) -> List<Cause> {
  claim result.size > 0 or progress.planned_at - @fresh_as_of <= @timing.period

  // The rest is refreshes that were skipped behind the previous one.
  rest = @explain(progress, @blame else largest(progress.lost))
  var causes = List<Cause>()
  share_out(edit causes, progress.planned_at - @fresh_as_of - @timing.period, progress.lost, rest)
  causes
}

// A stage that hasn't ended counts up to now.
fn Watch.delays_since_planned(self, progress: Progress, now: Moment) -> List<Cause> {
  claim result.size > 0 or now - progress.planned_at <= @timing.latency
  claim every cause in result { cause.delay > 0s }

  var causes = List<Cause>()
  ready_at = progress.ready_at else now
  usual_wait = @timing.latency - @timing.cost
  add_delay(
    edit causes,
    @explain(progress, progress.held_up_by),
    ready_at - progress.planned_at - usual_wait,
  )
  add_delay(edit causes, @own(:started_late), (progress.run?.started_at else now) - ready_at)

  if progress.run is some(run) {
    add_delay(edit causes, @why_dearer(progress, run), run.estimate - @timing.cost)
    add_delay(edit causes, @own(:ran_long), now - run.started_at - run.estimate)
  }

  causes
}

// Unless it was forced to be full, a refresh costs more than usual because it covers more time.
fn Watch.why_dearer(self, progress: Progress, run: Run) -> Blame {
  if run.why_full is some(reason) { return @own(reason) }
  @explain(progress, largest(@delays_until_planned(progress)))
}

// A delay with no known cause is a backlog. Until a period after a redeclaration, that's from turns
// that came too close together, or that were planned for another timing.
fn Watch.explain(self, progress: Progress, known: Blame?) -> Blame {
  blame = known else @own(:backlog)
  is_settling = @redeclared_at is some(at) and progress.moment <= at + @timing.period
  if is_settling and blame.reason == :backlog { @own(:redeclared) } else { blame }
}

fn Watch.own(self, reason: Reason) -> Blame { Blame { view: @timing.view, reason } }

fn Cause.blame(self) -> Blame { Blame { view: @view, reason: @reason } }

// Adds `total` in all. Each known cause gets up to its own delay, and `rest` gets what's left.
fn share_out(edit causes: List<Cause>, total: Duration, known: [Cause], rest: Blame) {
  claim total <= 0s or causes.size > 0

  var left = total
  for cause in known {
    share = min(cause.delay, left)
    if share <= 0s { continue }
    add_delay(edit causes, cause.blame(), share)
    left -= share
  }

  add_delay(edit causes, rest, left)
}

fn add_delay(edit causes: List<Cause>, blame: Blame, delay: Duration) {
  claim causes.size >= old causes.size and (delay <= 0s or causes.size > 0)
  claim if (old causes).all(cause => cause.delay > 0s) { causes.all(cause => cause.delay > 0s) }

  if delay <= 0s { return }
  if causes.find_where(cause => cause.view == blame.view and cause.reason == blame.reason)
      is some(at) {
    causes[at].delay += delay
  } else {
    causes.push(Cause { view: blame.view, reason: blame.reason, delay })
  }
}

fn largest(causes: [Cause]) -> Blame? { (try causes.max_by(each => each.delay)).blame() }
