// Finds periods for each group of views by itself, when no one search suits them all. A group is
// the views that are linked by reading one another.

part of schedule

// Periods by the views' names, which are the same in a group's catalog as in the whole one.
type Periods = Map<Text, Duration>

fn periods_by_group(catalog: Catalog, options: Options) -> Periods fails ScheduleError {
  groups = split(catalog)
  ideal = ideal_periods(catalog, groups, options)
  var periods = Periods(), refused = List<Catalog>(), stuck_on: Text? = none
  for group in groups {
    all = group_timings(group, ideal, options) catch stuck {
      if not ideal.has(stuck.view) { fail :cannot_align(stuck.view) }
      refused.push(group)
      stuck_on = stuck.view
      continue
    }

    add_periods(edit periods, all)
  }

  view = stuck_on else return periods

  // A group that's accepted may owe that to a short log, and then longer ones can't be recommended.
  if ideal.size < catalog.views.size { fail :cannot_align(view) }
  fail :log_too_short(blame_log(groups, refused, ideal, options))
}

// Returns the periods that the views would get if every log lasted for ever. It leaves out the
// groups that would be refused even then.
fn ideal_periods(catalog: Catalog, groups: [Catalog], options: Options) -> Periods {
  // A group can be stuck alone, and yet fit when it's lined up with others that share its sources.
  var ideal = Periods()
  add_periods(edit ideal, search(with_endless_logs(catalog), options) catch _ { [] })
  for group in groups {
    add_periods(edit ideal, search(with_endless_logs(group), options) catch _ { [] })
  }

  ideal
}

// A log can lead the search astray even if it's long enough for the ideal periods.
fn group_timings(group: Catalog, ideal: Periods, options: Options) -> List<Timing> fails Stuck {
  search(group, options) catch stuck { timings_if_fit(group, ideal, options) else fail stuck }
}

// Returns a catalog for each group, with just the sources that it reads.
fn split(catalog: Catalog) -> List<Catalog> {
  linked_groups(catalog, by_sources: false).map(views => {
    sources = Set.of(views.flat_map(view => catalog.views[view].sources)).keys()
    catalog_of(sources.map(at => catalog.sources[at]), views.map(at => catalog.views[at].declared))
  })
}

fn catalog_of(sources: [Source], views: [View]) -> Catalog {
  Catalog.new(sources, views) catch _ { panic("they come from a catalog") }
}

fn add_periods(edit periods: Periods, all: [Timing]) {
  for timing in all { periods[timing.view] = timing.period }
}

// Returns none unless every view has a period, and fits at it.
fn timings_if_fit(catalog: Catalog, periods: Periods, options: Options) -> List<Timing>? {
  claim if result is some(all) { meets_lags(catalog, all) }

  var in_order = List<Duration>()
  for node in catalog.views { in_order.push(try periods.get(node.declared.name)) }
  all = timings_at(catalog, in_order)
  if which_fit(catalog, all, options).has(false) { none } else { all }
}
