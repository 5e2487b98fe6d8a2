// What the user declares, and the checked graph that's made from it.

import graph

// A table that something else writes. It has to be readable as of a past moment.
pub data Source {
  name: Text,
  // How long its log keeps a change. With none, a change stays until the planner is done with it.
  // For a source that has no log, write 0s.
  change_retention: Duration? = none,
}

// How long an incremental refresh takes: `fixed`, plus `per_hour` for each hour that it covers.
pub data IncrementalCost { fixed: Duration, per_hour: Duration = 0s }

pub data View {
  name: Text,
  // The names of the sources and views that it reads.
  inputs: List<Text>,
  // How far its contents may be behind the present.
  max_lag: Duration,
  // How long a full refresh takes.
  full_cost: Duration,
  // This is none for a view that can only be refreshed in full.
  incremental_cost: IncrementalCost? = none,
  // Whether a full refresh works out what changed, as an incremental one does. If it just replaces
  // the contents, the views that read this one have to refresh in full after it.
  full_refresh_records_changes: Bool = false,
  // Alter this whenever you edit the view's query, so that redeclaring it rebuilds it.
  revision: Text? = none,
}

pub type DeclarationError =
  | duplicate_name(Text)
  | negative_duration(Text)
  // A view with no inputs has no changes to follow, so an incremental refresh would never update
  // it.
  | no_inputs(Text)
  | unknown_input(UnknownInput)
  | cycle(List<Text>)

pub data UnknownInput { view: Text, input: Text }

pub DeclarationError is Shown {
  fn text(self) -> Text {
    match self {
      :duplicate_name(name) => "{name} is declared twice"
      :negative_duration(name) => "{name} has a negative lag, cost or retention"
      :no_inputs(name) => "{name} has no inputs"
      :unknown_input(unknown) => "{unknown.view} reads {unknown.input}, which isn't declared"
      :cycle(names) => "these views read each other in a cycle: {names.join(", ")}"
    }
  }
}

// A position in a Catalog's sources or views.
pub type Table = source(Size) | view(Size)

// A view with its links, which are positions in the Catalog. No list has one twice.
pub data Node { declared: View, sources: List<Size>, inputs: List<Size>, readers: List<Size> }

// Each view comes after the views that it reads.
pub type Catalog {
  pub readonly sources: List<Source>,
  pub readonly views: List<Node>,
  // The views that read each source.
  pub readonly source_readers: List<List<Size>>,
  tables: Map<Text, Table>,
}
  claim is_linked(@views) and lists_readers(@source_readers, @views)

  claim every node in @views { not node.declared.has_negative_duration() }

  // A name finds the table that was declared with it, and no other.
  claim is_index(@tables, @sources, @views.map(node => node.declared))

  // A view is linked to every input that it declared, and to nothing else.
  claim every node in @views { node.is_resolved(@tables) }

pub spec fn is_index(tables: Map<Text, Table>, sources: [Source], views: [View]) -> Bool {
  (every at, source in sources { tables.get(source.name) == :source(at) })
    and (every at, view in views { tables.get(view.name) == :view(at) })
    and every name, table in tables {
      match table {
        :source(at) => at < sources.size and sources[at].name == name
        :view(at) => at < views.size and views[at].name == name
      }
    }
}

pub spec fn Node.is_resolved(self, tables: Map<Text, Table>) -> Bool {
  (every name in @declared.inputs { tables.get(name) is some(table) and @reads(table) })
    and (every at in @sources {
      any name in @declared.inputs { tables.get(name) == :source(at) }
    })
    and every at in @inputs {
      any name in @declared.inputs { tables.get(name) == :view(at) }
    }
}

// Whether it has just these sources and views, each as it was declared.
pub spec fn Catalog.is_of(self, sources: [Source], views: [View]) -> Bool {
  @sources == sources and is_permutation(@views.map(node => node.declared), views)
}

// The same, but with the sources in any order too.
pub spec fn Catalog.declares(self, sources: [Source], views: [View]) -> Bool {
  (every source: Source { @sources.has(source) == sources.has(source) }) and every view: View {
    @views.map(node => node.declared).has(view) == views.has(view)
  }
}

// Whether each view's inputs come before it, and its readers are just the views that read it.
pub spec fn is_linked(nodes: [Node]) -> Bool {
  every view, node in nodes {
    (every input in node.inputs { input < view and nodes[input].readers.has(view) })
      and every reader in node.readers { reader < nodes.size and nodes[reader].inputs.has(view) }
  }
}

pub spec fn lists_readers(source_readers: [List<Size>], nodes: [Node]) -> Bool {
  every view, node in nodes {
    every source in node.sources {
      source < source_readers.size and source_readers[source].has(view)
    }
  }
}

pub spec fn Node.reads(self, table: Table) -> Bool {
  match table {
    :source(source) => @sources.has(source)
    :view(view) => @inputs.has(view)
  }
}

pub fn Catalog.new(sources: [Source], views: [View]) -> Catalog fails DeclarationError {
  claim if succeeds { result.is_of(sources, views) }

  check_each(sources, views)
  link(sources, inputs_first(views))
}

// Each view has to come after its inputs.
fn link(sources: [Source], ordered: [View]) -> Catalog fails DeclarationError {
  proved require every view in ordered { not view.has_negative_duration() }
  claim if succeeds {
    result.sources == sources and result.declared_views() == ordered
  }

  tables = index_by_name(sources, ordered)
  var nodes = List<Node>(), source_readers = List.filled(sources.size, List<Size>())
  var view_readers = List<List<Size>>()
  for at, view in ordered {
    invariant nodes.size == at and view_readers.size == at
    invariant every reader, node in nodes {
      every input in node.inputs { input < reader and view_readers[input].has(reader) }
    }

    invariant every input, readers in view_readers {
      every reader in readers { reader < at and nodes[reader].inputs.has(input) }
    }

    invariant every earlier, node in nodes {
      node.declared == ordered[earlier] and node.is_resolved(tables)
    }

    node = resolve(view, tables)
    add_reader(edit source_readers, node.sources, at)
    add_reader(edit view_readers, node.inputs, at)
    view_readers.push([])
    nodes.push(node)
  }

  linked = List.filled_by(nodes.size, at => Node { ..nodes[at], readers: view_readers[at] })
  Catalog { sources, views: linked, source_readers, tables }
}

pub data SavedCatalog { sources: List<Source>, views: List<View> }

pub Catalog is StandIn {
  fn stand_in(self) -> SavedCatalog { SavedCatalog { sources: @sources, views: @declared_views() } }

  // The views aren't sorted again, since the rest of a save refers to them by position.
  fn from_stand_in(take saved: SavedCatalog) -> Catalog? {
    check_each(saved.sources, saved.views) catch _ { return none }
    var earlier = Set.of(saved.sources.map(source => source.name))
    for view in saved.views {
      if not view.inputs.all(input => earlier.has(input)) { return none }
      earlier.add(view.name)
    }

    link(saved.sources, saved.views) catch _ { return none }
  }
}

pub fn Catalog.declared_views(self) -> List<View> { @views.map(node => node.declared) }

pub fn Catalog.find(self, name: Str) -> Table? { @tables.get(name) }

pub fn Catalog.find_source(self, name: Str) -> Size? {
  if @find(name) is some(:source(source)) { source } else { none }
}

pub fn Catalog.find_view(self, name: Str) -> Size? {
  if @find(name) is some(:view(view)) { view } else { none }
}

pub fn Catalog.has_view(self, name: Str) -> Bool { @find_view(name) is not none }

pub fn Catalog.name(self, view: Size) -> Str { @views[view].declared.name }

pub fn Catalog.table_name(self, table: Table) -> Str {
  match table {
    :source(source) => @sources[source].name
    :view(view) => @name(view)
  }
}

fn check_each(sources: [Source], views: [View]) fails DeclarationError {
  claim if succeeds {
    every view in views { not view.has_negative_duration() }
  }

  var names = Set<Text>()
  for source in sources {
    if not names.add(source.name) { fail :duplicate_name(source.name) }
    if source.change_retention is some(retention) and retention < 0s {
      fail :negative_duration(source.name)
    }
  }

  for view in views {
    if not names.add(view.name) { fail :duplicate_name(view.name) }
    if view.has_negative_duration() { fail :negative_duration(view.name) }
    if view.inputs.is_empty() { fail :no_inputs(view.name) }
  }
}

pub fn View.has_negative_duration(self) -> Bool {
  if @incremental_cost is some(cost) and min(cost.fixed, cost.per_hour) < 0s { return true }
  min(@max_lag, @full_cost) < 0s
}

fn inputs_first(views: [View]) -> List<View> fails DeclarationError {
  claim if succeeds { is_permutation(result, views) }

  by_name = Map.of(views, view => (view.name, view))
  var edges = List<(Text, Text)>()
  for view in views {
    for input in view.inputs {
      if by_name.has(input) { edges.push((view.name, input)) }
    }
  }

  match graph.dependency_order(by_name.keys(), edges) {
    :sorted(names) => {
      ranks = Map.of_pairs(List.filled_by(names.size, rank => (names[rank], rank)))
      views.sorted_by(view => ranks[view.name])
    }
    :cycle(names) => fail :cycle(names)
  }
}

fn index_by_name(sources: [Source], views: [View]) -> Map<Text, Table> {
  claim is_index(result, sources, views)

  var tables = Map<Text, Table>()
  for at, source in sources {
    invariant is_index(tables, sources[..at], [])

    if tables.put(source.name, :source(at)) is not none { panic("the names are distinct") }
  }

  for at, view in views {
    invariant is_index(tables, sources, views[..at])

    if tables.put(view.name, :view(at)) is not none { panic("the names are distinct") }
  }

  tables
}

fn resolve(view: View, tables: Map<Text, Table>) -> Node fails DeclarationError {
  claim fails == view.inputs.any(input => not tables.has(input))
  claim if succeeds { result.declared == view and result.is_resolved(tables) }

  var node = Node { declared: view, sources: [], inputs: [], readers: [] }

  // A view that joins a table to itself may name it twice.
  for input in Set.of(view.inputs) {
    match tables.get(input) else fail :unknown_input(UnknownInput { view: view.name, input }) {
      :source(at) => node.sources.push(at)
      :view(at) => node.inputs.push(at)
    }
  }

  node
}

fn add_reader(edit readers: List<List<Size>>, inputs: [Size], reader: Size) {
  claim readers.size == old readers.size
  claim every input in inputs { input < readers.size and readers[input].has(reader) }
  claim every input, before in old readers {
    (every other in before { readers[input].has(other) }) and every other in readers[input] {
      before.has(other) or (other == reader and inputs.has(input))
    }
  }

  for input in inputs { readers[input].push(reader) }
}
