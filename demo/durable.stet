// Keeps two views fresh for five seconds. It can be killed at any point, and run again, even after
// its views have been edited. Its database is the folder versions/, with a file for each version.

import io
import lagviews { IncrementalCost, Planner, Refresh, Source, View }
import tasks

const save_file = "planner.save"

fn file_of(view: Str, as_of: Moment) -> Path { "versions/{view}-{as_of.ms()}" }

// Your database does this. It makes the whole version, or none of it.
fn run(refresh: Refresh) {
  io.save(file_of(refresh.view, refresh.as_of), "{refresh.method}")
  Log.line("refreshed {refresh.view} as of {refresh.as_of}: {refresh.method}")
}

// The refresh must have stopped, so that the database can say for sure how it ended.
fn report(edit planner: Planner, refresh: Refresh) {
  if not io.exists(file_of(refresh.view, refresh.as_of)) {
    planner.report_failure(refresh, Clock.now())
  } else if planner.report_success(refresh, Clock.now()) is some(miss) {
    Log.line("{miss}")
  }
}

fn resume(sources: [Source], views: [View]) -> Planner {
  if not io.exists(save_file) { return Planner.new(sources, views, Clock.now()) }

  var planner = Planner.restore(io.read(save_file))
  for refresh in planner.running() { report(edit planner, refresh) }
  planner.redeclare(sources, views, Clock.now())
  planner
}

fn keep_fresh(sources: [Source], views: [View], time: Duration) {
  io.make_folders("versions")
  var planner = resume(sources, views)
  stop_at = Clock.now() + time
  loop {
    next = if Clock.now() < stop_at { planner.start_next(Clock.now()) } else { none }

    // This comes before the refresh runs, and before `release` forgets the versions that it
    // returns.
    io.save(save_file, planner.save())
    for version in planner.release() { io.remove(file_of(version.view, version.as_of)) }

    if next is some(refresh) {
      run(refresh)
      report(edit planner, refresh)
    } else {
      wakeup = planner.next_wakeup() else return
      if max(wakeup, Clock.now()) >= stop_at or tasks.sleep(wakeup - Clock.now()) != :woke {
        return
      }
    }
  }
}

fn main() {
  sources = [Source { name: "orders", change_retention: 24h }]
  quick = IncrementalCost { fixed: 100ms }
  views = [
    View { name: "sales", inputs: ["orders"], max_lag: 3s, full_cost: 1s, incremental_cost: quick },
    View { name: "report", inputs: ["sales"], max_lag: 24h, full_cost: 1s, revision: "1" },
  ]

  keep_fresh(sources, views, 5s)
}
