// Matches the views of a redeclaration with those that were there before, by name.

import ./catalog { Catalog, View }

// What a redeclaration makes of a view. One that stays has its position in the old catalog.
pub type Origin =
  | added
  // Its revision or its inputs differ, so its versions were made by another query.
  | changed(Size)
  // Its lag and its costs may still differ.
  | kept(Size)

pub fn Origin.was(self) -> Size? {
  match self {
    :added => none
    :changed(view) | :kept(view) => view
  }
}

// Returns an Origin for each view of `after`.
pub fn origins(before: Catalog, after: Catalog) -> List<Origin> {
  after.views.map(node => origin(before, after, node.declared))
}

fn origin(before: Catalog, after: Catalog, view: View) -> Origin {
  was = before.find_view(view.name) else return :added
  former = before.views[was].declared
  is_same = view.revision == former.revision
    and Set.of(view.inputs) == Set.of(former.inputs)
    and view.inputs.all(input => before.has_view(input) == after.has_view(input))

  if is_same { :kept(was) } else { :changed(was) }
}

// Returns the views of `before` that are changed or removed.
pub fn replaced(before: Catalog, all: [Origin]) -> List<Size> {
  found = Set.of(all)
  List<Size>.filled_by(before.views.size, view => view).filter(view => not found.has(:kept(view)))
}

// Says for each view whether it's new or changed, or in a layer above one that is.
pub fn upset(after: Catalog, all: [Origin]) -> List<Bool> {
  var found = List<Bool>()
  for view, node in after.views {
    found.push(all[view] is not :kept(_) or node.inputs.any(input => found[input]))
  }

  found
}
