// Swaps left and right.

import /planner/plans { Action, Conflict, Obstacle, Plan, Reason, Step }
import /planner/trees { Faults, Tree }
import ./fake { FakeTrees }

pub fn mirror_trees(trees: FakeTrees) -> FakeTrees {
  unlistable = Set.of(trees.unlistable.map(((tree, path)) => (mirror_tree(tree), path)))
  FakeTrees { ..trees, left: trees.right, right: trees.left, unlistable }
}

table mirror_tree(tree: Tree) -> Tree {
  :left   => :right
  :right  => :left
  :agreed => :agreed
}

pub fn mirror_plan(plan: Plan) -> Plan {
  Plan {
    actions: plan.actions.map(action => Action { ..action, step: mirror_step(action.step) }),
    conflicts: plan.conflicts.map(conflict => Conflict {
      ..conflict,
      reason: mirror_reason(conflict.reason),
    }),
  }
}

fn mirror_step(step: Step) -> Step {
  match step {
    :copy_file(to, version, replacing) => :copy_file(to.other(), version, replacing)
    :make_folder(on) => :make_folder(on.other())
    :delete_file(on, version) => :delete_file(on.other(), version)
    :delete_folder(on) => :delete_folder(on.other())
    :record_file(_) | :record_folder | :forget => step
  }
}

fn mirror_reason(reason: Reason) -> Reason {
  match reason {
    :different_files => reason
    :deleted_and_changed(side) => :deleted_and_changed(side.other())
    :file_and_folder(side) => :file_and_folder(side.other())
    :folder_kept(side, is_replaced, obstacles) =>
      :folder_kept(side.other(), is_replaced, obstacles.map(obstacle => mirror_obstacle(obstacle)))
    :case_clash(side, rival) => :case_clash(side.other(), rival)
    :unlisted(faults) => :unlisted(mirror_faults(faults))
    :unreadable(faults) => :unreadable(mirror_faults(faults))
  }
}

fn mirror_obstacle(obstacle: Obstacle) -> Obstacle {
  match obstacle {
    :changed(_) => obstacle
    :unlisted(path, faults) => :unlisted(path, mirror_faults(faults))
  }
}

fn mirror_faults(faults: Faults) -> Faults {
  Faults { ..faults, left: faults.right, right: faults.left }
}
