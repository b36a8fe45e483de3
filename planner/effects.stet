// Words for claims about the trees once a tool has done some actions, as `Step` describes them.
// They're for plans without choices, so they leave out what a rename puts at its new path.

import ./plans { Action, Step }
import ./scene { Place }
import ./trees { Item, Side, Tree }
import ./world { World, item_at }

// What the tree has at this place after these actions. A folder's fingerprint is left out.
pub spec fn item_after(world: World, done: [Action], tree: Tree, place: Place) -> Item? {
  opaque

  decreases done.size

  latest = done.last() else return without_fingerprint(item_at(world, tree, place.path))
  if not changes(latest, tree, place) {
    return item_after(world, done[..done.size - 1], tree, place)
  }

  if latest.path == place.path { left_by(latest.step) } else { none }
}

// A step changes one path on at most one side. In the record it replaces all that's there.
pub spec fn changes(action: Action, tree: Tree, place: Place) -> Bool {
  match tree {
    :left => action.path == place.path and side_of(action.step) == :left
    :right => action.path == place.path and side_of(action.step) == :right
    :agreed => action.path.is_prefix_of(place.path)
  }
}

pub spec fn side_of(step: Step) -> Side? {
  match step {
    :copy_file(side, _, _) | :make_folder(side) | :delete_file(side, _) | :delete_folder(side) =>
      side
    :restore_folder(side) | :rename(side, _, _) => side
    :record_file(_) | :record_folder | :forget => none
  }
}

pub spec fn left_by(step: Step) -> Item? {
  match step {
    :copy_file(_, version, _) | :record_file(version) => :file(version)
    :make_folder(_) | :record_folder | :restore_folder(_) => :folder(none)
    :delete_file(..) | :delete_folder(_) | :forget | :rename(..) => none
  }
}

pub spec fn without_fingerprint(item: Item?) -> Item? {
  if item is some(:folder(_)) { :folder(none) } else { item }
}
