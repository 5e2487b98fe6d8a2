// Plays out a day of a shop's views in simulated time, with three incidents, and prints what the
// planner makes of them.

import lagviews { IncrementalCost, Planner, Refresh, Source, View }
import unicode

data Job { refresh: Refresh, ends_at: Moment, will_fail: Bool }

const start = Moment.epoch()

fn declare_shop() -> Planner {
  sources = [Source { name: "orders", change_retention: 6h }, Source { name: "products" }]
  views = [
    View {
      name: "sales",
      inputs: ["orders", "products"],
      max_lag: 1h,
      full_cost: 90s,
      incremental_cost: IncrementalCost { fixed: 2s, per_hour: 3m },
    },
    View {
      name: "dashboard",
      inputs: ["sales"],
      max_lag: 1m,
      full_cost: 10s,
      incremental_cost: IncrementalCost { fixed: 1s },
    },
    View {
      name: "by_region",
      inputs: ["sales"],
      max_lag: 15m,
      full_cost: 40s,
      incremental_cost: IncrementalCost { fixed: 3s, per_hour: 1m },
    },
    View { name: "finance", inputs: ["sales", "by_region"], max_lag: 24h, full_cost: 20m },
  ]

  Planner.new(sources, views, start)
}

// Stands in for the database. `sales` is slow for a minute at 03:00, and fails from 09:00 to 09:02.
fn begin(refresh: Refresh, now: Moment) -> Job {
  is_slow = refresh.view == "sales" and 3h <= now - start < 3h + 1m
  will_fail = refresh.view == "sales" and 9h <= now - start < 9h + 2m
  Job { refresh, ends_at: now + refresh.estimated_cost + if is_slow { 30s } else { 0s }, will_fail }
}

fn clock_face(moment: Moment) -> Text {
  seconds = (moment - start).seconds()
  "{(seconds / 3600).zero_pad(2)}:{(seconds / 60 % 60).zero_pad(2)}:{(seconds % 60).zero_pad(2)}"
}

fn print_schedule(planner: Planner) {
  var rows: List<List<Text>> = [["view", "every", "method", "takes"]]
  for timing in planner.timings {
    method = if timing.is_incremental { "incremental" } else { "full" }
    rows.push([timing.view, "{timing.period}", method, "{timing.cost}"])
  }

  Console.print(unicode.format_table(rows, [:left, :right, :left, :right]))
}

fn run(edit planner: Planner, edit jobs: List<Job>, from: Moment, until: Moment) {
  var now = from
  while now < until {
    while jobs.find_where(job => job.ends_at <= now) is some(at) {
      report(edit planner, jobs.remove(at), now)
    }

    while planner.start_next(now) is some(refresh) { jobs.push(begin(refresh, now)) }

    // A real caller would delete these.
    _ = planner.release()
    wakeup = planner.next_wakeup() else until
    now = min(wakeup, jobs.map(job => job.ends_at).min() else wakeup)
  }
}

fn report(edit planner: Planner, job: Job, now: Moment) {
  if job.will_fail {
    planner.report_failure(job.refresh, now)
  } else if planner.report_success(job.refresh, now) is some(miss) {
    Console.print("{clock_face(now)} {miss}")
  }
}

fn main() {
  var planner = declare_shop(), jobs = List<Job>()
  print_schedule(planner)
  run(edit planner, edit jobs, from: start, until: start + 15h)

  // The log of orders is truncated at 15:00.
  planner.report_lost_changes("orders", through: start + 15h)
  run(edit planner, edit jobs, from: start + 15h, until: start + 21h + 20m)

  Console.print("\nAt 21:20, while finance is being refreshed, these have to be kept:")
  for version in planner.versions_to_keep() {
    Console.print("  {version.view} as of {clock_face(version.as_of)}")
  }

  Console.print("  the history of orders from {clock_face(planner.oldest_needed("orders"))}")
}
