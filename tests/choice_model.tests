// A slow and plain account of what choices do to whole trees. It calls nothing of the planner's.

import /planner/settle { Keep }
import /planner/trees { Tree, TreePath }
import ./fake { FakeTrees, Snapshot, are_rivals, is_within, parent }
import ./model { expected_conflicts, expected_trees }

pub data Pick { path: TreePath, keep: Keep }

// The conflicts that get a code, in order.
pub fn expected_questions(trees: FakeTrees) -> List<TreePath> {
  expected_conflicts(trees).filter(path => {
    is_new = not trees.agreed.has(path) and trees.left.has(path) != trees.right.has(path)
    is_unlistable = trees.unlistable.any(((_, folder)) => {
      is_within(folder, path) and not trees.is_ignored(folder)
    })

    is_unreadable = Tree.all.any(tree => {
      unignored(trees, branch(trees.of(tree), path)).any((_, item) => item is :unreadable(_))
    })

    not is_new and not is_unlistable and not is_unreadable
  })
}

// The trees once the ordinary actions and these picks are done, and the paths that are refused.
pub fn expected_settlement(trees: FakeTrees, picks: [Pick]) -> (FakeTrees, List<TreePath>) {
  var now = expected_trees(trees), used = trees.paths(), refused = List<TreePath>()
  for pick in picks {
    next = settled(now, pick, used)
    if adds_a_clash(now, next) or count_ignored(next) != count_ignored(now) {
      refused.push(pick.path)
    } else {
      now = next
      used.append(now.paths())
    }
  }

  (now, refused)
}

// The chosen side and the other.
pub table sides_of(keep: Keep) -> (Tree, Tree) {
  :left or :both_left   => (:left, :right)
  :right or :both_right => (:right, :left)
}

fn settled(trees: FakeTrees, pick: Pick, used: [TreePath]) -> FakeTrees {
  (chosen, other) = sides_of(pick.keep)
  kept = branch(trees.of(chosen), pick.path)
  var moved = Snapshot()
  if pick.keep is :both_left | :both_right and trees.of(other).get(pick.path) is some(item) {
    to = first_free(pick.path, item is :file(_), used)
    for path, inner in branch(trees.of(other), pick.path) { moved[to + path[to.size..]] = inner }
  }

  // What's ignored stays on the side that had it.
  [left, agreed, right] = [Tree.left, Tree.agreed, Tree.right].map(tree => {
    grafted(trees.of(tree), pick.path, [
      if tree == chosen { kept } else { unignored(trees, kept) },
      if tree == other { moved } else { unignored(trees, moved) },
    ])
  }) else panic("there are three")

  FakeTrees { ..trees, left, agreed, right }
}

fn unignored(trees: FakeTrees, items: Snapshot) -> Snapshot {
  var found = items
  found.retain((path, _) => not trees.is_ignored(path))
  found
}

fn count_ignored(trees: FakeTrees) -> Int {
  (trees.left.keys() + trees.right.keys()).count(path => trees.is_ignored(path))
}

pub fn branch(items: Snapshot, root: [Text]) -> Snapshot {
  var found = items
  found.retain((path, _) => is_within(path, root))
  found
}

fn grafted(items: Snapshot, root: [Text], branches: [Snapshot]) -> Snapshot {
  var changed = items
  changed.retain((path, _) => not is_within(path, root))
  for added in branches {
    for path, item in added { changed[copy path] = item }
  }

  changed
}

fn first_free(path: [Text], is_file: Bool, used: [TreePath]) -> TreePath {
  name = path[path.size - 1]
  dot = name.bytes.find_last('.') else 0
  cut = if is_file and dot > 0 { dot } else { name.size }
  var mark = " (conflict)", number = 1
  loop {
    free = parent(path) + ["{name[..cut]}{mark}{name[cut..]}"]
    if not used.any(other => other == free or are_rivals(other, free)) { return free }
    number += 1
    mark = " (conflict {number})"
  }
}

fn adds_a_clash(before: FakeTrees, after: FakeTrees) -> Bool {
  on_sides = after.left.keys() + after.right.keys()
  [Tree.left, Tree.right].any(side => {
    after.of(side).any((path, _) => {
      not before.of(side).has(path)
        and not after.is_ignored(path)
        and on_sides.any(other => are_rivals(other, path))
    })
  })
}
