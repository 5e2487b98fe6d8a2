import lagviews { IncrementalCost, Planner, Refresh, Source, View }
import tasks

// Your database does this. It reads every input as of `refresh.as_of`, and says whether it worked.
fn run(refresh: Refresh) -> Bool {
  Console.print("refresh {refresh.view} as of {refresh.as_of}: {refresh.method}")
  true
}

fn main() {
  sources = [Source { name: "orders", change_retention: 24h }]
  quick = IncrementalCost { fixed: 100ms, per_hour: 20s }
  views = [
    View { name: "sales", inputs: ["orders"], max_lag: 3s, full_cost: 1s, incremental_cost: quick },
    View { name: "report", inputs: ["sales"], max_lag: 24h, full_cost: 1s },
  ]

  var planner = Planner.new(sources, views, Clock.now())
  stop_at = Clock.now() + 5s
  while Clock.now() < stop_at {
    // One refresh at a time, so that the rest gets done even if there's always more work.
    if planner.start_next(Clock.now()) is some(refresh) {
      if not run(refresh) {
        planner.report_failure(refresh, Clock.now())
      } else if planner.report_success(refresh, Clock.now()) is some(miss) {
        Log.line("{miss}")
      }
    } else {
      wakeup = planner.next_wakeup() else return
      if tasks.sleep(wakeup - Clock.now()) != :woke { return }
    }

    for miss in planner.overdue(Clock.now()) { Log.line("{miss}") }
    for version in planner.release() {
      Console.print("delete {version.view} as of {version.as_of}")
    }
  }
}
