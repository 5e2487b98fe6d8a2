// Finds the log that's to blame for a refusal, and how long it should be.
//
// `ideal` has the periods that the views would get if every log lasted for ever. A group is
// accepted if those fit it, so a log that's long enough for them is never blamed.

part of schedule

// Returns a log, and a reader of it, that make the difference between a refusal and an acceptance.
fn blame_log(groups: [Catalog], refused: [Catalog], ideal: Periods, options: Options) -> ShortLog {
  // Some of these may be innocent, since their readers could do with other periods or in full. So
  // they're let off one after another, and the one that gets the views accepted is to blame.
  suspects = short_logs(refused, ideal)
  count = bisect(no: 0, yes: suspects.size, count => {
    let_off = Set.of(suspects[..count].map(log => (log.source, log.view)))
    refused.all(group => is_accepted(without_limits(group, let_off), ideal, options))
  })

  culprit = suspects[count - 1]

  // The last of these is enough for all the source's readers, whatever becomes of the other logs.
  // An earlier one is only offered if it would be the end of the matter.
  retentions = short_logs(groups, ideal)
    .filter(log => log.source == culprit.source and log.retention >= culprit.retention)
    .map(log => log.retention)

  at = bisect(no: -1, yes: retentions.size - 1, at => {
    groups.all(
      group => is_accepted(with_retention(group, culprit.source, retentions[at]), ideal, options)
    )
  })

  ShortLog { ..culprit, retention: retentions[at] }
}

// Returns each view's logs that are too short for the ideal periods, by source and then by need.
fn short_logs(groups: [Catalog], ideal: Periods) -> List<ShortLog> {
  var found = List<ShortLog>()
  for group in groups {
    periods = group.views.map(node => ideal[node.declared.name])
    for view, timing in timings_at(with_endless_logs(group), periods) {
      if not timing.is_incremental { continue }

      node = group.views[view]
      needed = retention_needed(node, timing.period, wait: timing.latency - timing.cost)
      for source in node.sources.map(at => group.sources[at]) {
        if source.change_retention is some(retention) and retention < needed {
          found.push(ShortLog { source: source.name, view: timing.view, retention: needed })
        }
      }
    }
  }

  found.sorted_by(log => (log.source[..], log.retention))
}

fn is_accepted(group: Catalog, ideal: Periods, options: Options) -> Bool {
  _ = group_timings(group, ideal, options) catch _ { return false }
  true
}

fn with_endless_logs(catalog: Catalog) -> Catalog {
  with_sources(catalog, catalog.sources.map(source => Source { name: source.name }))
}

fn with_retention(catalog: Catalog, name: Str, retention: Duration) -> Catalog {
  with_sources(catalog, catalog.sources.map(source => {
    if source.name == name { Source { name, change_retention: retention } } else { source }
  }))
}

fn with_sources(catalog: Catalog, sources: [Source]) -> Catalog {
  catalog_of(sources, catalog.declared_views())
}

// Each pair is a source, and a view that's to read one with an endless log in its place.
fn without_limits(catalog: Catalog, pairs: Set<(Text, Text)>) -> Catalog {
  var endless = Source { name: "endless" }
  while catalog.find(endless.name) is not none { endless.name.add("'") }

  views = catalog.views.map(node => {
    view = node.declared
    inputs =
      view.inputs.map(input => if pairs.has((input, view.name)) { endless.name } else { input })
    View { ..view, inputs }
  })

  catalog_of(catalog.sources + [endless], views)
}
