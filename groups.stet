// Finds periods for each group of views by itself, when no one search suits them all. A group is
// the views that are linked by reading one another.

part of schedule

// Periods by the views' names, which are the same in a group's catalog as in the whole one.
type Periods = Map<Text, Duration>

fn periods_by_group(catalog: Catalog, options: Options) -> Periods fails ScheduleError {
  var periods = Periods()
  for group in split(catalog) { add_periods(edit periods, search(group, options)) }
  periods
}

// Returns a catalog for each group, with just the sources that it reads.
fn split(catalog: Catalog) -> List<Catalog> {
  linked_groups(catalog, by_sources: false).map(views => {
    sources = Set.of(views.flat_map(view => catalog.views[view].sources)).keys()
    redeclare(sources.map(at => catalog.sources[at]), views.map(at => catalog.views[at].declared))
  })
}

fn with_endless_logs(catalog: Catalog) -> Catalog {
  sources = catalog.sources.map(source => Source { name: source.name })
  redeclare(sources, catalog.views.map(node => node.declared))
}

fn redeclare(sources: [Source], views: [View]) -> Catalog {
  Catalog.new(sources, views) catch _ { panic("they come from a catalog") }
}

fn add_periods(edit periods: Periods, all: [Timing]) {
  for timing in all { periods[timing.view] = timing.period }
}

// Returns none unless every view has a period, and fits at it.
fn timings_if_fit(catalog: Catalog, periods: Periods, options: Options) -> List<Timing>? {
  claim if result is some(all) { meets_lags(catalog, all) }

  var in_order = List<Duration>()
  for node in catalog.views { in_order.push(try periods.get(node.declared.name)) }
  all = timings_at(catalog, in_order)
  if which_fit(catalog, all, options).has(false) { none } else { all }
}
