// A slow and plain sync, which sees whole trees and calls nothing of the planner's. The rules alone
// would let a planner call everything a conflict, so this says what has to go ahead.

import /planner/trees { Item, Tree, TreePath }
import ./fake { FakeTrees, are_rivals, is_within, parent }

// The paths that need a person, in order.
pub fn expected_conflicts(trees: FakeTrees) -> List<TreePath> {
  if is_unlistable(trees, []) { return [[]] }
  trees.paths().filter(path => is_reached(trees, path) and needs_person(trees, path))
}

// The trees once everything else is done.
pub fn expected_trees(trees: FakeTrees) -> FakeTrees {
  conflicts = expected_conflicts(trees)
  var synced = trees
  for path in trees.paths() {
    if conflicts.any(conflict => is_within(path, conflict)) { continue }
    if path.find_where(name => trees.ignored.has(name)) is some(depth) {
      if not is_reached(trees, path[..depth + 1]) { _ = synced.agreed.swap_remove(path) }
    } else if is_reached(trees, path) and winner(trees, path) is some(item) {
      synced.left[path] = item
      synced.right[path] = item
      synced.agreed[path] = item
    } else {
      _ = synced.left.swap_remove(path)
      _ = synced.right.swap_remove(path)
      _ = synced.agreed.swap_remove(path)
    }
  }

  synced
}

// What the side that changed has there.
fn winner(trees: FakeTrees, path: [Text]) -> Item? {
  if trees.left.get(path) == trees.agreed.get(path) {
    trees.right.get(path)
  } else {
    trees.left.get(path)
  }
}

// Whether every folder above the path is going to be there, with no conflict.
fn is_reached(trees: FakeTrees, path: [Text]) -> Bool {
  if path.size == 1 { return true }
  above = parent(path)
  is_reached(trees, above)
    and not needs_person(trees, above)
    and winner(trees, above) is some(:folder(_))
}

fn needs_person(trees: FakeTrees, path: [Text]) -> Bool {
  if trees.is_ignored(path) { return false }
  is_disputed(trees, path)
    or is_case_clash(trees, path)
    or (winner(trees, path) is some(:folder(_)) and is_unlistable(trees, path))
}

fn is_disputed(trees: FakeTrees, path: [Text]) -> Bool {
  (left, right, agreed) = (trees.left.get(path), trees.right.get(path), trees.agreed.get(path))
  if [left, right, agreed].any(item => item is some(:unreadable(_))) { return true }
  if left == right { return false }
  if left != agreed and right != agreed { return true }

  // One side has changed it, so all that the other has there would go.
  losing = if left == agreed { trees.left } else { trees.right }
  losing.any((inner, item) => {
    is_at_risk = item != trees.agreed.get(inner)
      or item is :unreadable(_)
      or trees.is_ignored(inner)
      or (item is :folder(_) and is_unlistable(trees, inner))
    is_within(inner, path) and is_at_risk and agreed is some(:folder(_))
  })
}

fn is_case_clash(trees: FakeTrees, path: [Text]) -> Bool {
  is_new = not trees.agreed.has(path) and trees.left.has(path) != trees.right.has(path)
  is_new and trees.paths().any(other => are_rivals(other, path) and stays(trees, other))
}

fn stays(trees: FakeTrees, path: [Text]) -> Bool {
  if trees.is_ignored(path) { return trees.left.has(path) or trees.right.has(path) }
  winner(trees, path) is not none or is_disputed(trees, path)
}

fn is_unlistable(trees: FakeTrees, path: [Text]) -> Bool {
  Tree.all.any(tree => trees.unlistable.has((tree, copy path)))
}
