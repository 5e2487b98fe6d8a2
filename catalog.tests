import random { Rng }

fn reading(name: Str, take inputs: List<Text>) -> View {
  View { name, inputs, max_lag: 1m, full_cost: 1s }
}

fn catalog_of(views: [View]) -> Catalog { Catalog.new([Source { name: "orders" }], views) }

test "views may be declared in any order" {
  catalog = catalog_of([reading("top", ["base", "orders"]), reading("base", ["orders"])])
  expect catalog.name(0) == "base" and catalog.name(1) == "top"
  expect catalog.views[1].inputs == [0] and catalog.views[1].sources == [0]
  expect catalog.views[0].readers == [1] and catalog.source_readers[0] == [0, 1]
  expect catalog.find("top") == :view(1) and catalog.find("orders") == :source(0)
  expect catalog.find("other") is none
}

test "a view is linked to all of its inputs, however many it has" {
  names = List.filled_by(40, at => "t{at}")
  sources = names[..20].map(name => Source { name })
  views = names[20..].map(name => reading(name, ["t0"])) + [reading("top", names)]
  catalog = Catalog.new(sources, views)
  positions = List.filled_by(20, at => Size(at))
  expect catalog.views[20].sources == positions and catalog.views[20].inputs == positions
  expect catalog.source_readers.all(readers => readers.has(20))
  expect catalog.views[..20].all(node => node.readers == [20])
}

test "an input that's named twice counts once" {
  catalog = catalog_of([reading("base", ["orders", "orders"]), reading("top", ["base", "base"])])
  expect catalog.views[0].sources == [0] and catalog.views[0].readers == [1]
}

test "a name can't be used twice, even by a source and a view" {
  view = reading("a", ["orders"])
  expect catalog_of([view, view]) fails :duplicate_name("a")
  expect catalog_of([reading("orders", ["orders"])]) fails :duplicate_name("orders")
  expect Catalog.new([Source { name: "s" }, Source { name: "s" }], []) fails :duplicate_name("s")
}

test "a view needs inputs that exist" {
  expect catalog_of([reading("a", [])]) fails :no_inputs("a")
  expect catalog_of([reading("a", ["order"])]) fails :unknown_input(UnknownInput {
    view: "a",
    input: "order",
  })
}

test "a cycle is refused" {
  expect catalog_of([reading("a", ["a"])]) fails :cycle(["a"])
  expect catalog_of([reading("a", ["b"]), reading("b", ["a"]), reading("c", ["a"])]) fails :cycle([
    "a", "b",
  ])
}

test "no duration may be negative" {
  good = reading("a", ["orders"])
  bad = each(
    View { ..good, max_lag: -1s },
    View { ..good, full_cost: -1s },
    View { ..good, incremental_cost: IncrementalCost { fixed: -1s } },
    View { ..good, incremental_cost: IncrementalCost { fixed: 1s, per_hour: -1s } },
  )

  expect catalog_of([bad]) fails :negative_duration("a")
  expect Catalog.new([Source { name: "s", change_retention: -1s }], []) fails :negative_duration(
    "s"
  )
}

// Each name is usually a proper one. Now and then it's any name, which may be taken or undeclared,
// or make a cycle.
fn rough_views(edit rng: Rng) -> List<View> {
  List.filled_by(rng.below(7), before => {
    inputs = List.filled_by(rng.below(20).ceil_div(6), _ => {
      "t{rng.below(if rng.below(10) == 0 { 8 } else { before + 1 })}"
    })

    reading("t{if rng.below(20) == 0 { rng.below(8) } else { before + 1 }}", inputs)
  })
}

fn reaches(views: [View], from: Str, goal: Str, steps: Int) -> Bool {
  steps > 0 and views.any(view => {
    view.name == from
      and view.inputs.any(input => input == goal or reaches(views, input, goal, steps - 1))
  })
}

test "declarations are refused just when they have the fault that's named" (seed: u32) {
  var rng = random.new(seed)
  views = rough_views(edit rng).reversed()
  names = ["t0"] + views.map(view => view.name)
  _ = Catalog.new([Source { name: "t0" }], views) catch error {
    expect match error {
      :duplicate_name(name) => names.count(other => other == name) > 1
      :negative_duration(_) => false
      :no_inputs(name) => views.has(reading(name, []))
      :unknown_input(unknown) =>
        reaches(views, unknown.view, unknown.input, steps: 1) and not names.has(unknown.input)
      :cycle(members) =>
        not members.is_empty() and members.all(name => reaches(views, name, name, members.size))
    }

    return
  }

  expect Set.of(names).size == names.size
  for view in views {
    expect not view.inputs.is_empty() and view.inputs.all(input => names.has(input))
    expect not reaches(views, view.name, view.name, views.size)
  }
}
