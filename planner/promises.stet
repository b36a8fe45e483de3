// What a whole plan promises, in terms of the trees. None of this is the planner's code, or the
// reference's.

import ./plans { Plan }
import ./scene { Place, Scene, can_list }

// Nothing is done to a folder that some tree can't list, or to anything inside it. The record may
// still drop one that neither side has any more.
pub spec fn leaves_unlisted_alone(scene: Scene, plan: Plan) -> Bool {
  every action in plan.actions {
    every folder: Place {
      if folder.path.is_prefix_of(action.path) and not can_list(scene, folder.path) {
        action.path == folder.path and action.step is :forget | :record_file(_)
      }
    }
  }
}

// Nothing is done at a conflict's path, or inside it.
pub spec fn leaves_conflicts_alone(plan: Plan) -> Bool {
  every action in plan.actions {
    every conflict in plan.conflicts { not conflict.path.is_prefix_of(action.path) }
  }
}
