// What a whole plan promises, in terms of the trees. None of this is the reference's, and
// all that it shares with the planner is which names are spellings of one, and which match a
// pattern.

import ./effects { item_after, side_of, without_fingerprint }
import ./plans { Action, Conflict, Obstacle, Plan }
import ./safety { across_from, is_as_agreed, on_side }
import ./scene {
  Place, Scene, are_faults_at, can_list, is_child, is_ignored, is_used, key_at, name_of, parent_of,
}
import ./spelling { key_of }
import ./trees { Item, Side, Tree }
import ./world { World, item_at }

// All the promises that `plan` claims one by one.
pub spec fn keeps_promises(scene: Scene, plan: Plan) -> Bool {
  leaves_unlisted_alone(scene, plan)
    and leaves_conflicts_alone(plan)
    and explains_conflicts(scene, plan)
    and reports_unlisted(scene, plan)
    and repeats_nothing(plan)
    and settles_the_rest(scene, plan)
    and works_in_order(scene.world, plan)
    and adds_no_clash(scene.world, plan)
    and keeps_changes(scene.world, plan)
    and survives_failures(scene.world, plan)
}

// Nothing is done to a folder that some tree can't list, or to anything inside it. The record may
// still drop one that neither side has any more.
pub spec fn leaves_unlisted_alone(scene: Scene, plan: Plan) -> Bool {
  every action in plan.actions {
    every folder: Place {
      if folder.path.is_prefix_of(action.path) and not can_list(scene, folder.path) {
        action.path == folder.path and action.step is :forget | :record_file(_)
      }
    }
  }
}

// Nothing is done at a conflict's path, or inside it.
pub spec fn leaves_conflicts_alone(plan: Plan) -> Bool {
  every action in plan.actions {
    every conflict in plan.conflicts { not conflict.path.is_prefix_of(action.path) }
  }
}

// No action or conflict is at or inside something that's ignored.
pub spec fn leaves_ignored_alone(scene: Scene, plan: Plan) -> Bool {
  (every action in plan.actions { not is_left_out(scene, Place { path: action.path }) })
    and every conflict in plan.conflicts { not is_left_out(scene, Place { path: conflict.path }) }
}

// Whichever actions are done, nothing that's ignored is copied or deleted. While either side has
// it, the record's entry stays as it is too, so a later plan can't see a change that nobody made.
pub spec fn keeps_ignored(scene: Scene, plan: Plan) -> Bool {
  every undone: List<Action> {
    every place: Place {
      if is_left_out(scene, place) {
        is_as_it_was(scene.world, without(plan.actions, undone), place)
      }
    }
  }
}

pub spec fn is_as_it_was(world: World, done: [Action], place: Place) -> Bool {
  is_gone = on_side(world, :left, place.path) is none and on_side(world, :right, place.path) is none
  is_untouched(world, done, :left, place)
    and is_untouched(world, done, :right, place)
    and (is_gone or is_untouched(world, done, :agreed, place))
}

spec fn is_untouched(world: World, done: [Action], tree: Tree, place: Place) -> Bool {
  item_after(world, done, tree, place) == without_fingerprint(item_at(world, tree, place.path))
}

// Each conflict's reason is true, and is one that needs a person.
pub spec fn explains_conflicts(scene: Scene, plan: Plan) -> Bool {
  every conflict in plan.conflicts { has_cause(scene, conflict) }
}

pub spec fn has_cause(scene: Scene, conflict: Conflict) -> Bool {
  (world, path) = (scene.world, conflict.path)
  agreed = item_at(world, :agreed, path)
  have_both_changed = not is_as_agreed(world, :left, path) and not is_as_agreed(world, :right, path)
  match conflict.reason {
    :different_files => have_both_changed
      and on_side(world, :left, path) is some(:file(left))
      and on_side(world, :right, path) is some(:file(right))
      and left != right
    :deleted_and_changed(side) => agreed is not none
      and on_side(world, side, path) is none
      and not is_as_agreed(world, side.other(), path)
    :file_and_folder(side) => have_both_changed
      and on_side(world, side, path) is some(:file(_))
      and across_from(world, side, path) is some(:folder(_))
    :folder_kept(side, is_replaced, obstacles) => agreed is some(:folder(_))
      and across_from(world, side, path) is some(:folder(_))
      and (if is_replaced {
        on_side(world, side, path) is some(:file(_))
      } else {
        on_side(world, side, path) is none
      })
      and not obstacles.is_empty()
      and every obstacle in obstacles { is_in_the_way(scene, side.other(), path, obstacle) }
    :case_clash(side, rival) => agreed is none
      and across_from(world, side, path) is none
      and on_side(world, side, path) is not none
      and any other: Place {
        are_rivals(other, Place { path }) and name_of(other) == rival and is_used(world, other.path)
      }
    :unlisted(faults) => not can_list(scene, path) and are_faults_at(scene, path, faults)
    :unreadable(faults) => (faults.left is not none
        or faults.right is not none
        or faults.agreed is not none)
      and faults.left == why_unreadable(on_side(world, :left, path))
      and faults.right == why_unreadable(on_side(world, :right, path))
      and faults.agreed == why_unreadable(agreed)
  }
}

pub spec fn is_in_the_way(scene: Scene, side: Side, folder: [Text], obstacle: Obstacle) -> Bool {
  match obstacle {
    :changed(path) => folder.is_prefix_of(path) and not is_as_agreed(scene.world, side, path)
    :unlisted(path, faults) =>
      folder.is_prefix_of(path) and not can_list(scene, path) and are_faults_at(scene, path, faults)
    :ignored(path) => folder.is_prefix_of(path)
      and is_ignored(scene, Place { path })
      and on_side(scene.world, side, path) is not none
  }
}

// They're in one folder, and their names are different spellings of one.
pub spec fn are_rivals(a: Place, b: Place) -> Bool {
  not a.path.is_empty()
    and not b.path.is_empty()
    and a != b
    and parent_of(a) == parent_of(b)
    and key_at(a) == key_at(b)
}

spec fn why_unreadable(item: Item?) -> Text? {
  if item is some(:unreadable(why)) { why } else { none }
}

// A person hears of every folder on a side that can't be listed, and of every unreadable item,
// unless it's skipped or ignored.
pub spec fn reports_unlisted(scene: Scene, plan: Plan) -> Bool {
  every place: Place {
    if is_hidden(scene, :left, place) or is_hidden(scene, :right, place) {
      is_held(plan, place) or is_skipped(scene.world, place) or is_left_out(scene, place)
    }
  }
}

pub spec fn is_hidden(scene: Scene, side: Side, place: Place) -> Bool {
  match on_side(scene.world, side, place.path) {
    some(:folder(_)) => not can_list(scene, place.path)
    some(:unreadable(_)) => true
    else => false
  }
}

// It's at a conflict's path, or inside one.
pub spec fn is_held(plan: Plan, place: Place) -> Bool {
  any conflict in plan.conflicts { conflict.path.is_prefix_of(place.path) }
}

// It's in or at a folder that has the same fingerprint in all three trees.
pub spec fn is_skipped(world: World, place: Place) -> Bool {
  any folder: Place {
    folder.path.is_prefix_of(place.path) and has_one_fingerprint(world, folder)
  }
}

// It's at or inside something that's ignored.
pub spec fn is_left_out(scene: Scene, place: Place) -> Bool {
  any item: Place {
    item.path.is_prefix_of(place.path) and is_ignored(scene, item)
  }
}

pub spec fn has_one_fingerprint(world: World, folder: Place) -> Bool {
  agreed = item_at(world, :agreed, folder.path)
  agreed is some(:folder(some(_)))
    and on_side(world, :left, folder.path) == agreed
    and on_side(world, :right, folder.path) == agreed
}

// No action comes twice, and the conflicts are in order of path, with at most one for each.
pub spec fn repeats_nothing(plan: Plan) -> Bool {
  plan.actions.all_distinct(action => action)
    and plan.conflicts.all_distinct(conflict => conflict.path)
    and plan.conflicts.sorted((a, b) => a.path < b.path)
}

// Once the actions are done, the three trees agree everywhere but at conflicts, skipped folders
// and what's ignored.
pub spec fn settles_the_rest(scene: Scene, plan: Plan) -> Bool {
  every place: Place {
    is_held(plan, place)
      or is_skipped(scene.world, place)
      or is_left_out(scene, place)
      or is_settled(scene.world, plan, place)
  }
}

pub spec fn is_settled(world: World, plan: Plan, place: Place) -> Bool {
  agreed = item_after(world, plan.actions, :agreed, place)
  item_after(world, plan.actions, :left, place) == agreed
    and item_after(world, plan.actions, :right, place) == agreed
}

// Each action finds what it expects, once those before it are done.
pub spec fn works_in_order(world: World, plan: Plan) -> Bool {
  every at, action in plan.actions { can_do(world, plan.actions[..at], action) }
}

pub spec fn can_do(world: World, done: [Action], action: Action) -> Bool {
  place = Place { path: action.path }
  not place.path.is_empty()
    and has_folder_for(world, done, action)
    and finds_its_item(world, done, action)
    and if action.step is :delete_folder(on) { is_emptied(world, done, on, place) } else { true }
}

// The folder that it's in is there, in the record and on any side that the step changes.
pub spec fn has_folder_for(world: World, done: [Action], action: Action) -> Bool {
  folder = parent_of(Place { path: action.path })
  item_after(world, done, :agreed, folder) is some(:folder(_))
    and if side_of(action.step) is some(side) {
      item_after(world, done, tree_of(side), folder) is some(:folder(_))
    } else {
      true
    }
}

pub spec fn finds_its_item(world: World, done: [Action], action: Action) -> Bool {
  side = side_of(action.step) else :left
  here = item_after(world, done, tree_of(side), Place { path: action.path })
  there = item_after(world, done, tree_of(side.other()), Place { path: action.path })
  match action.step {
    :copy_file(_, version, none) => here is none and there == :file(version)
    :copy_file(_, version, some(before)) => here == :file(before) and there == :file(version)
    :make_folder(_) => here is none and there is some(:folder(_))
    :delete_file(_, version) => here == :file(version)
    :delete_folder(_) => here is some(:folder(_))
    :record_file(version) => here == :file(version) and there == :file(version)
    :record_folder => here is some(:folder(_)) and there is some(:folder(_))
    :forget => here is none and there is none
    :restore_folder(_) | :rename(..) => false  // Only a choice gives these.
  }
}

pub spec fn is_emptied(world: World, done: [Action], side: Side, folder: Place) -> Bool {
  every inner: Place {
    if is_child(inner.path, folder.path) { item_after(world, done, tree_of(side), inner) is none }
  }
}

pub spec fn tree_of(side: Side) -> Tree {
  if side is :left { :left } else { :right }
}

// A side is only given a name that it lacked if it has no other spelling of it at that moment.
pub spec fn adds_no_clash(world: World, plan: Plan) -> Bool {
  every at, action in plan.actions {
    if action.step is :copy_file(side, _, _) | :make_folder(side)
        and on_side(world, side, action.path) is none {
      has_no_rival(world, plan.actions[..at], side, Place { path: action.path })
    }
  }
}

pub spec fn has_no_rival(world: World, done: [Action], side: Side, place: Place) -> Bool {
  every other: Place {
    if are_rivals(other, place) { item_after(world, done, tree_of(side), other) is none }
  }
}

// Wherever the tool stops, all that a side has changed, made or deleted is still as it left it.
pub spec fn keeps_changes(world: World, plan: Plan) -> Bool {
  every count in 0..=plan.actions.size {
    every side: Side {
      every place: Place { is_kept(world, plan.actions[..count], side, place) }
    }
  }
}

pub spec fn is_kept(world: World, done: [Action], side: Side, place: Place) -> Bool {
  own = without_fingerprint(on_side(world, side, place.path))
  is_unchanged = own == without_fingerprint(item_at(world, :agreed, place.path))
    and own is not some(:unreadable(_))
  is_unchanged or item_after(world, done, tree_of(side), place) == own
}

// Whichever actions fail or wait, each one that they don't hold up finds what it expects and adds
// no clash, and no change is lost at any point.
pub spec fn survives_failures(world: World, plan: Plan) -> Bool {
  every undone: List<Action> {
    goes_on_safely(world, plan, undone) and keeps_changes_without(world, plan, undone)
  }
}

pub spec fn goes_on_safely(world: World, plan: Plan, undone: [Action]) -> Bool {
  every at, action in plan.actions {
    is_held_up(undone, action) or can_go_on(world, without(plan.actions[..at], undone), action)
  }
}

pub spec fn can_go_on(world: World, done: [Action], action: Action) -> Bool {
  if not can_do(world, done, action) { return false }
  if action.step is :copy_file(side, _, _) | :make_folder(side)
      and on_side(world, side, action.path) is none {
    return has_no_rival(world, done, side, Place { path: action.path })
  }

  true
}

pub spec fn keeps_changes_without(world: World, plan: Plan, undone: [Action]) -> Bool {
  every count in 0..=plan.actions.size {
    every side: Side {
      every place: Place {
        is_kept(world, without(plan.actions[..count], undone), side, place)
      }
    }
  }
}

pub spec fn without(actions: [Action], undone: [Action]) -> [Action] {
  actions.filter(action => not undone.has(action))
}

// The action has to wait, if these earlier ones have failed or waited.
pub spec fn is_held_up(undone: [Action], action: Action) -> Bool {
  is_in_reach(undone, Place { path: action.path })
    or (action.step is :rename(_, to, _) and is_in_reach(undone, Place { path: to }))
}

// One of the actions is at a path that's linked to this one. A rename is at both of its paths.
pub spec fn is_in_reach(actions: [Action], place: Place) -> Bool {
  any action in actions {
    are_linked(action.path, place.path)
      or (action.step is :rename(_, to, _) and are_linked(to, place.path))
  }
}

// The paths are the same, or one is inside the other, if all the spellings of a name count as one.
pub spec fn are_linked(a: [Text], b: [Text]) -> Bool {
  opaque

  are_alike_to(a, b, min(a.size, b.size))
}

pub spec fn are_alike_to(a: [Text], b: [Text], depth: Int) -> Bool {
  every at in 0..depth { key_of(a.get(at) else "") == key_of(b.get(at) else "") }
}
