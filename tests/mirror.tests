// Swaps left and right.

import /planner/trees { Tree }
import ./fake { FakeTrees }

pub fn mirror_trees(trees: FakeTrees) -> FakeTrees {
  unlistable = Set.of(trees.unlistable.map(((tree, path)) => (mirror_tree(tree), path)))
  FakeTrees { ..trees, left: trees.right, right: trees.left, unlistable }
}

table mirror_tree(tree: Tree) -> Tree {
  :left   => :right
  :right  => :left
  :agreed => :agreed
}
