// A model of the caller's database, written from the spec. It deletes all that the planner allows,
// and checks each refresh against what's left.

import lagviews { Planner, Refresh, Source, Version, View }

pub data Warehouse {
  sources: Map<Text, Source>,
  views: Map<Text, View>,
  stored: Set<Version> = Set(),
  current: Map<Text, Moment> = Map(),
  // The versions that replaced a view's contents and left no record of what changed.
  overwrites: List<Version> = [],
  // The views whose contents may be wrong, since changes were lost while they were being applied.
  damaged: Set<Text> = Set(),
  // For each table, the moment up to which its history was lost, or deleted on the planner's word.
  lost_through: Map<Text, Moment> = Map(),
  pruned_through: Map<Text, Moment> = Map(),
  // For each source, the moment up to which an earlier retention let its changes go.
  expired_through: Map<Text, Moment> = Map(),
  // The views whose current contents were made by another query.
  changed: Set<Text> = Set(),
  // The views that have gained an incremental cost, and whether they've started a refresh since.
  gained_cost: Map<Text, Bool> = Map(),
  // The versions that a trim gave up, even those that have been deleted since.
  given_up: Set<Version> = Set(),
  // The running refreshes, and how their views were declared when they started.
  running: Map<Text, (Refresh, View)> = Map(),
}

pub fn Warehouse.new(sources: [Source], views: [View]) -> Warehouse {
  Warehouse {
    sources: Map.of(sources, source => (source.name, source)),
    views: Map.of(views, view => (view.name, view)),
  }
}

// Whether the view would be changed or removed.
pub fn Warehouse.would_replace(self, name: Str, next: Warehouse) -> Bool {
  view = next.views.get(name) else return true
  view.revision != @views[name].revision
    or Set.of(view.inputs) != Set.of(@views[name].inputs)
    or view.inputs.any(input => @sources.has(input) != next.sources.has(input))
}

// Takes on the sources and views of `next`.
pub fn Warehouse.redeclare(edit self, next: Warehouse, now: Moment) {
  for name, source in @sources {
    expired = now - (source.change_retention else continue)
    @expired_through[name] = max(expired, @expired_through.get(name) else expired)
  }

  for name, view in next.views {
    former = @views.get(name) else continue
    if @would_replace(name, next) { @changed.add(name) }
    if view.incremental_cost is not none and former.incremental_cost is none {
      @gained_cost[name] = false
    }
  }

  @current.retain((name, _) => next.views.has(name))
  @lost_through.retain((name, _) => @views.has(name) == next.views.has(name))
  @sources = next.sources
  @views = next.views
}

pub fn Warehouse.names(self) -> List<Text> { @sources.keys() + @views.keys() }

// Whether a view is the other one, or reads it by way of any number of layers.
pub fn Warehouse.depends_on(self, name: Str, other: Str) -> Bool {
  view = @views.get(name) else return false
  name == other or view.inputs.any(input => @depends_on(input, other))
}

pub fn Warehouse.has_inputs(self, version: Version) -> Bool {
  @views[version.view].inputs.all(input => @can_read(input, version.as_of))
}

// A refresh has to be incremental exactly when that's possible and no dearer.
pub fn Warehouse.check_start(edit self, refresh: Refresh, now: Moment) {
  view = @views[refresh.view]
  expect refresh.as_of <= now
  @check_reads(refresh)
  @running[view.name] = (refresh, view)
  if @gained_cost.has(view.name) { @gained_cost[view.name] = true }
  expect refresh == @cheapest_refresh(Version { view: view.name, as_of: refresh.as_of }, now)
}

// Whether the version would have to be made in full, if its refresh started now.
pub fn Warehouse.is_full(self, version: Version, now: Moment) -> Bool {
  @cheapest_refresh(version, now).method == :full
}

fn Warehouse.cheapest_refresh(self, version: Version, now: Moment) -> Refresh {
  view = @views[version.view]
  refresh = Refresh {
    view: view.name,
    as_of: version.as_of,
    method: :full,
    estimated_cost: view.full_cost,
  }

  must_be_full = @damaged.has(view.name)
    or @changed.has(view.name)
    or @gained_cost.has(view.name)
    or @has_given_up_start(view.name)
  if @current.get(view.name) is some(since) and view.incremental_cost is some(price) {
    expect since < refresh.as_of
    span = (refresh.as_of - since).micros()
    cost = price.fixed + (price.per_hour.micros() * span).ceil_div(1h.micros()) * 1us
    has_changes = view.inputs.all(input => @has_changes(input, since, refresh.as_of, now + cost))
    if has_changes and cost <= view.full_cost and not must_be_full {
      return Refresh { ..refresh, method: :incremental(since), estimated_cost: cost }
    }
  }

  refresh
}

fn Warehouse.has_changes(self, name: Str, since: Moment, until: Moment, ends_at: Moment) -> Bool {
  if @has_lost_changes(name, since) { return false }
  if @sources.get(name) is some(source) {
    if @expired_through.get(name) is some(expired) and expired > since { return false }
    retention = source.change_retention else return true
    return ends_at - retention <= since
  }

  not @overwrites.any(version => version.view == name and since < version.as_of <= until)
}

fn Warehouse.has_lost_changes(self, name: Str, since: Moment) -> Bool {
  @lost_through.get(name) is some(lost) and lost > since
}

fn Warehouse.check_reads(self, refresh: Refresh) {
  for input in @views[refresh.view].inputs {
    expect @can_read(input, refresh.as_of)
    if refresh.method is :incremental(since) { expect @can_read(input, since) }
  }
}

fn Warehouse.can_read(self, name: Str, as_of: Moment) -> Bool {
  if @pruned_through.get(name) is some(pruned) and pruned > as_of { return false }
  @sources.has(name) or @stored.has(Version { view: name, as_of })
}

// What the refresh reads has to have lasted until now.
pub fn Warehouse.commit(edit self, refresh: Refresh) {
  @check_reads(refresh)
  version = Version { view: refresh.view, as_of: refresh.as_of }
  expect @stored.add(version)
  @current[refresh.view] = refresh.as_of
  (_, declared) = @running.swap_remove(refresh.view) else panic("it was started")
  records_changes = declared.full_refresh_records_changes and not @changed.has(refresh.view)
  if refresh.method == :full and not records_changes { @overwrites.push(version) }

  @changed.swap_remove(refresh.view)
  @gained_cost.retain((name, has_started) => not (name == refresh.view and has_started))

  match refresh.method {
    :full => _ = @damaged.swap_remove(refresh.view)
    :incremental(since) => for input in @views[refresh.view].inputs {
      if @has_lost_changes(input, since) { @damaged.add(refresh.view) }
    }
  }
}

pub fn Warehouse.roll_back(edit self, refresh: Refresh) { _ = @running.swap_remove(refresh.view) }

pub fn Warehouse.trim(edit self, name: Str) {
  for version in @stored {
    if version.view == name and @current.get(name) != version.as_of { @given_up.add(version) }
  }
}

// Whether the view's next incremental refresh would have started from a version that's given up.
pub fn Warehouse.has_given_up_start(self, name: Str) -> Bool {
  as_of = @current.get(name) else return false
  @views[name].inputs.any(input => @given_up.has(Version { view: input, as_of }))
}

pub fn Warehouse.lose_changes(edit self, name: Str, through: Moment) {
  @lost_through[name] = max(through, @lost_through.get(name) else through)
}

pub fn Warehouse.clean_up(edit self, edit planner: Planner) {
  kept = planner.versions_to_keep()
  for version in planner.release() {
    expect @stored.has(version)
    @stored.swap_remove(version)
  }

  expect @stored == Set.of(kept)
  for name in @names() {
    oldest = planner.oldest_needed(name)
    if @pruned_through.get(name) is some(before) { expect before <= oldest }
    @pruned_through[name] = oldest
  }

  for view, as_of in @current { expect @can_read(view, as_of) }
  planned = planner.planned()
  for refresh in planned {
    for input in @views[refresh.view].inputs {
      expect @can_read(input, refresh.as_of) or planned.has(Version { ..refresh, view: input })
    }
  }

  for version in @stored { expect @has_use_for(version, planned) }
}

fn Warehouse.has_use_for(self, version: Version, planned: [Version]) -> Bool {
  @current.get(version.view) == version.as_of or @views.any((name, reader) => {
    can_go_on = reader.incremental_cost is not none
      and not (@changed.has(name) or @gained_cost.has(name) or @has_given_up_start(name))
    is_going_on = @running.get(name) is some((refresh, _)) and refresh.method != :full
    is_base = (can_go_on or is_going_on) and @current.get(name) == version.as_of
    reader.inputs.has(version.view) and (is_base or planned.has(Version { ..version, view: name }))
  })
}
