// A small shop's views, and shorthand for driving a planner by hand.

import lagviews { Cause, IncrementalCost, Options, Planner, Reason, Refresh, Source, Version, View }

pub fn at(seconds: u32) -> Moment { Moment.from_seconds(seconds) }

pub fn version(view: Str, seconds: u32) -> Version { Version { view, as_of: at(seconds) } }

pub fn cause(view: Str, reason: Reason, delay: Duration) -> Cause { Cause { view, reason, delay } }

// `sales` and `live` are refreshed every 50s, and `report` every 3,500s.
pub fn shop(retry_delay: Duration = 5s) -> Planner {
  quick = IncrementalCost { fixed: 5s }
  views = [
    View {
      name: "sales",
      inputs: ["orders"],
      max_lag: 1h,
      full_cost: 20s,
      incremental_cost: quick,
    },
    View { name: "live", inputs: ["sales"], max_lag: 1m, full_cost: 8s, incremental_cost: quick },
    View { name: "report", inputs: ["sales", "orders"], max_lag: 1h, full_cost: 60s },
  ]

  options = Options { headroom_percent: 0, retry_delay }
  Planner.new([Source { name: "orders" }], views, at(0), options)
}

// Starts the next refresh, which has to be of this view.
pub fn start(edit planner: Planner, view: Str, seconds: u32) -> Refresh {
  refresh = planner.start_next(at(seconds)) else panic("nothing was ready")
  expect refresh.view == view
  refresh
}

// Runs all that's due, taking no time, and returns the versions that it made.
pub fn run_due(edit planner: Planner, seconds: u32) -> ignorable List<Version> {
  var made = List<Version>()
  while planner.start_next(at(seconds)) is some(refresh) {
    _ = planner.report_success(refresh, at(seconds))
    made.push(Version { view: refresh.view, as_of: refresh.as_of })
  }

  made
}

pub fn built_shop() -> Planner {
  var planner = shop()
  run_due(edit planner, 0)
  planner
}
