// Matches the views of a redeclaration with those that were there before, by name.

import ./catalog { Catalog, View }

// What a redeclaration makes of a view. One that stays has its position in the old catalog.
pub type Origin =
  | added
  // Its revision or its inputs differ, so its versions were made by another query.
  | changed(Size)
  // Its lag and its costs may still differ.
  | kept(Size)

pub fn Origin.was(self) -> Size? {
  match self {
    :added => none
    :changed(view) | :kept(view) => view
  }
}

// Whether a view has the same revision and inputs as before, and each input is of the same kind.
pub spec fn is_same_query(before: Catalog, former: View, after: Catalog, view: View) -> Bool {
  view.revision == former.revision
    and (every name in former.inputs { view.inputs.has(name) })
    and every name in view.inputs {
      former.inputs.has(name) and before.has_view(name) == after.has_view(name)
    }
}

pub spec fn is_origin(before: Catalog, after: Catalog, view: View, found: Origin) -> Bool {
  was = before.find_view(view.name) else return found == :added
  was < before.views.size
    and found.was() == was
    and (found is :kept(_)) == is_same_query(before, before.views[was].declared, after, view)
}

pub spec fn are_origins(before: Catalog, after: Catalog, all: [Origin]) -> Bool {
  all.size == after.views.size
    and every view, node in after.views { is_origin(before, after, node.declared, all[view]) }
}

pub fn origins(before: Catalog, after: Catalog) -> List<Origin> {
  claim are_origins(before, after, result)

  after.views.map(node => origin(before, after, node.declared))
}

fn origin(before: Catalog, after: Catalog, view: View) -> Origin {
  claim is_origin(before, after, view, result)

  was = before.find_view(view.name) else return :added
  former = before.views[was].declared
  is_same = view.revision == former.revision
    and Set.of(view.inputs) == Set.of(former.inputs)
    and view.inputs.all(input => before.has_view(input) == after.has_view(input))

  if is_same { :kept(was) } else { :changed(was) }
}

// Returns the views of `before` that are changed or removed.
pub fn replaced(before: Catalog, all: [Origin]) -> List<Size> {
  found = Set.of(all)
  List<Size>.filled_by(before.views.size, view => view).filter(view => not found.has(:kept(view)))
}

// Says for each view whether it's new or changed, or in a layer above one that is.
pub fn upset(after: Catalog, all: [Origin]) -> List<Bool> {
  var found = List<Bool>()
  for view, node in after.views {
    found.push(all[view] is not :kept(_) or node.inputs.any(input => found[input]))
  }

  found
}

// The inputs of a view that's kept all stay, and it read each of them before.
pub proof fn keeps_inputs(before: Catalog, after: Catalog, all: [Origin], view: Int, was: Int) {
  require are_origins(before, after, all), 0 <= view < all.size
  require all[view] is :kept(from) and from == was
  claim every input in after.views[view].inputs {
    all[input].was() is some(former) and before.views[was].inputs.has(former)
  } by {
    // The two catalogs only have the input's name in common.
    spec name = after.views[input].declared.name
    prove after.has_view(name)
    prove before.views[was].declared.inputs.has(name) and before.has_view(name)
  }
}
