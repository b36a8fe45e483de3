// What makes an action safe, said in terms of the whole trees. None of this is the planner's code.

import ./plans { Action, Step }
import ./trees { Item, Side, TreePath }
import ./world { World, item_at }

// Whatever the step deletes or overwrites is just as it was agreed, down to the last file in it.
pub spec fn harms_nothing(world: World, path: [Text], step: Step) -> Bool {
  match step {
    :copy_file(side, _, _) | :make_folder(side) | :delete_file(side, _) | :delete_folder(side) =>
      is_all_as_agreed(world, side, path)
    :restore_folder(_) | :rename(..) => false
    :record_file(_) | :record_folder | :forget => true
  }
}

// A deletion is a change too, so nothing is put where the side has deleted what was agreed.
pub spec fn undoes_no_deletion(world: World, path: [Text], step: Step) -> Bool {
  if step is :copy_file(side, _, _) | :make_folder(side) {
    on_side(world, side, path) is not none or item_at(world, :agreed, path) is none
  } else {
    true
  }
}

// The step carries over a change that the other side really made, or records what both have and
// the record lacks. To record a folder again would wipe out all that's recorded in it.
pub spec fn is_called_for(world: World, path: [Text], step: Step) -> Bool {
  agreed = item_at(world, :agreed, path)
  match step {
    :copy_file(to, version, replacing) => across_from(world, to, path) == :file(version)
      and agreed != :file(version)
      and replacing == version_of(on_side(world, to, path))
    :make_folder(on) => is_folder(across_from(world, on, path)) and not is_folder(agreed)
    :delete_file(on, version) =>
      on_side(world, on, path) == :file(version) and is_gone_or_folder(across_from(world, on, path))
    :delete_folder(on) =>
      is_folder(on_side(world, on, path)) and across_from(world, on, path) is none | some(:file(_))
    :record_file(version) => on_side(world, :left, path) == :file(version)
      and on_side(world, :right, path) == :file(version)
      and agreed != :file(version)
    :record_folder => is_folder(on_side(world, :left, path))
      and is_folder(on_side(world, :right, path))
      and not is_folder(agreed)
    :forget => on_side(world, :left, path) is none
      and on_side(world, :right, path) is none
      and agreed is not none
    :restore_folder(_) | :rename(..) => false  // Only a choice calls for these.
  }
}

// The step deletes or overwrites something on this side.
pub spec fn destroys_on(side: Side, step: Step) -> Bool {
  match step {
    :copy_file(on, _, some(_)) | :delete_file(on, _) | :delete_folder(on) => on == side
    :copy_file(_, _, none) | :make_folder(_) | :restore_folder(_) | :rename(..) => false
    :record_file(_) | :record_folder | :forget => false
  }
}

pub spec fn is_safe(world: World, path: [Text], step: Step) -> Bool {
  harms_nothing(world, path, step)
    and undoes_no_deletion(world, path, step)
    and is_called_for(world, path, step)
}

pub spec fn are_safe(world: World, actions: [Action]) -> Bool {
  every action in actions { is_safe(world, action.path, action.step) }
}

// The side has nothing new, changed or unreadable at `root` or anywhere inside it.
pub spec fn is_all_as_agreed(world: World, side: Side, root: [Text]) -> Bool {
  every path: TreePath {
    if root.is_prefix_of(path) { is_as_agreed(world, side, path) }
  }
}

pub spec fn is_as_agreed(world: World, side: Side, path: [Text]) -> Bool {
  match on_side(world, side, path) {
    none => true
    some(:file(version)) => item_at(world, :agreed, path) == :file(version)
    some(:folder(_)) => is_folder(item_at(world, :agreed, path))
    some(:unreadable(_)) => false
  }
}

pub spec fn on_side(world: World, side: Side, path: [Text]) -> Item? {
  item_at(world, if side is :left { :left } else { :right }, path)
}

pub spec fn across_from(world: World, side: Side, path: [Text]) -> Item? {
  item_at(world, if side is :left { :right } else { :left }, path)
}

spec fn is_folder(item: Item?) -> Bool { item is some(:folder(_)) }
spec fn is_gone_or_folder(item: Item?) -> Bool { item is none | some(:folder(_)) }

spec fn version_of(item: Item?) -> List<u8>? {
  if item is some(:file(version)) { version } else { none }
}
