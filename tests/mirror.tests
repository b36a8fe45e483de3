// Swaps left and right.

import /planner/plans { Action, Conflict, Plan }
import /planner/trees { Tree }
import /proved { mirror_reason, mirror_step }
import ./fake { FakeTrees }

pub fn mirror_trees(trees: FakeTrees) -> FakeTrees {
  unlistable = Set.of(trees.unlistable.map(((tree, path)) => (mirror_tree(tree), path)))
  FakeTrees { ..trees, left: trees.right, right: trees.left, unlistable }
}

table mirror_tree(tree: Tree) -> Tree {
  :left   => :right
  :right  => :left
  :agreed => :agreed
}

pub fn mirror_plan(plan: Plan) -> Plan {
  Plan {
    actions: plan.actions.map(action => Action { ..action, step: mirror_step(action.step) }),
    conflicts: plan.conflicts.map(conflict => Conflict {
      ..conflict,
      reason: mirror_reason(conflict.reason),
    }),
  }
}
