// Works out when the planned refreshes should end, if each starts as soon as it's ready.

part of lagviews

// Returns when each view should be done with its planned refreshes, or now if that's later.
fn free_times(ledger: Ledger, watches: [Watch], now: Moment) -> List<Moment> {
  all = expected_ends(ledger, now, view => watches[view].current_run())
  all.map(ends => ends.values().last() else now)
}

// Returns when each view's planned refreshes should end, by their moments. They may well take
// longer than usual, so it plays them out to get their estimates.
fn expected_ends(
  take ledger: Ledger,
  now: Moment,
  current_run: fn(Size) -> delays.Run,
) -> List<Map<Moment, Moment>> {
  var all = List<Map<Moment, Moment>>()
  for view in 0..ledger.tracks.size {
    var ends = Map<Moment, Moment>(), time = now
    while ledger.tracks[view].planned.first() is some(moment) {
      for input in ledger.catalog.views[view].inputs {
        time = max(time, all[input].get(moment) else time)
      }

      if ledger.start(view, time) is some(work) {
        time += work.cost
      } else {
        run = current_run(view)
        time = max(time, run.started_at + run.estimate)
      }

      ledger.finish(view)
      ends[moment] = time
    }

    all.push(ends)
  }

  all
}
