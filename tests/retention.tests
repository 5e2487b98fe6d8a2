// Changing a log's retention by README.md's steps, with a crash after any of them.

import lagviews { Planner, Source, View }
import ./helpers/office { Office, sales, usual_views }
import ./helpers/shop { at }

type Step = redeclare | store_save | lengthen_logs | shorten_logs

const readme_steps: List<Step> = [:lengthen_logs, :redeclare, :store_save, :shorten_logs]

// A log as it really is, whatever the planner has been told.
data RealLog { retention: Duration, dropped_through: Moment }

fn RealLog.expire(edit self, now: Moment) {
  @dropped_through = max(@dropped_through, now - @retention)
}

data Site { office: Office, views: List<View>, logs: Map<Text, RealLog>, save: List<u8> }

type Retentions = Map<Text, Duration>

fn sources(retentions: Retentions) -> List<Source> {
  retentions.map((name, change_retention) => Source { name, change_retention })
}

fn Site.take_step(edit self, step: Step, wanted: Retentions) {
  for _, edit log in @logs { log.expire(@office.now) }
  match step {
    :redeclare => @office.redeclare(@views, sources(wanted))
    :store_save => @save = @office.planner.save()
    :lengthen_logs => for name, edit log in @logs {
      log.retention = max(log.retention, wanted[name])
    }
    :shorten_logs => for name, edit log in @logs {
      log.retention = min(log.retention, wanted[name])
    }
  }
}

// No incremental refresh may start from a moment whose changes a log has dropped by its end.
fn Site.expect_safe_restart(edit self, deployed: Retentions, seconds: u32) {
  @office = Office.of(Planner.restore(@save), seconds)
  for refresh in @office.planner.running() { @office.planner.report_failure(refresh, at(seconds)) }
  @office.redeclare(@views, sources(deployed))
  @office.run_to(seconds + 300)
  for refresh in @office.started {
    :incremental(since) = refresh.method else continue
    for _, edit log in @logs {
      log.expire(max(at(seconds), refresh.as_of) + refresh.estimated_cost)
      expect log.dropped_through <= since
    }
  }
}

fn expect_safe_change(before: Retentions, after: Retentions, change_at: u32, restart_at: u32) {
  views = [View { ..usual_views()[sales], inputs: before.keys() }]
  office = Office.after(change_at, views, sources(before))
  logs = Map.of(
    before.keys(),
    name => (name, RealLog { retention: before[name], dropped_through: at(0) }),
  )
  var site = Site { office, views, logs, save: office.planner.save() }
  for step in readme_steps {
    site.take_step(step, after)
    var going_on = copy site, going_back = copy site
    going_on.expect_safe_restart(after, restart_at)
    if step != :shorten_logs { going_back.expect_safe_restart(before, restart_at) }
  }
}

test "a crash while a retention is raised or lowered loses no changes" {
  (before, after) = each((2m, 24h), (24h, 2m))
  expect_safe_change(
    Map.of_pairs([("orders", before)]),
    Map.of_pairs([("orders", after)]),
    change_at: 1310,
    restart_at: 1600,
  )
}

type Seconds = Int where 0 <= it <= 600

test "nor does one at any time, while two are changed either way" (
  before: [Seconds; 2],
  after: [Seconds; 2],
  change_at: Seconds,
  down_for: Seconds,
) {
  expect_safe_change(
    Map.of_pairs([("orders", before[0] * 1s), ("returns", before[1] * 1s)]),
    Map.of_pairs([("orders", after[0] * 1s), ("returns", after[1] * 1s)]),
    u32(change_at),
    restart_at: u32(change_at + down_for),
  )
}
