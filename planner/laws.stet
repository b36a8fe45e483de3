// Why the reference's plan keeps each promise.

part laws/causes
part laws/clashes
part laws/coverage
part laws/failures
part laws/ignoring
part laws/order
part laws/outcome
part laws/reach
part laws/turns

import ./effects { changes, item_after, left_by, side_of, without_fingerprint }
import ./plans { Action, Conflict, Obstacle, Plan, Step }
import ./promises {
  adds_no_clash, are_linked, are_rivals, can_do, can_go_on, explains_conflicts, finds_its_item,
  goes_on_safely, has_cause, has_folder_for, has_no_rival, has_one_fingerprint, is_as_it_was,
  is_held, is_held_up, is_hidden, is_in_the_way, is_kept, is_left_out, is_settled, is_skipped,
  keeps_changes, keeps_changes_without, keeps_ignored, keeps_promises, leaves_conflicts_alone,
  leaves_ignored_alone, leaves_unlisted_alone, repeats_nothing, reports_unlisted, settles_the_rest,
  survives_failures, tree_of, without, works_in_order,
}
import ./reference {
  actions_at, are_obstacles, deleted_in, deletion, deletions, disputes_among, entered_in, is_clash,
  is_deletion, is_disputed, is_entered, is_going, is_new_on, is_obstacle, is_plan_for, is_reason_at,
  is_searchable, is_update, obstacles_among, places_of, rival_at, searched, searched_unfolds,
  spelled_as, staying_in, top, updated_in, verdict_at, walked, walked_unfolds,
}
import ./safety { across_from, on_side }
import ./scene {
  Place, Scene, can_list, children, is_among_children, is_child, is_ignored, is_used, key_at,
  levels_below, name_of, parent_of,
}
import ./trees { Item, Side, Tree }
import ./world { is_well_formed, item_at }

spec fn is_planned(scene: Scene, plan: Plan) -> Bool {
  opaque

  is_well_formed(scene.world) and is_plan_for(scene, plan)
}

pub proof fn promises_are_kept(scene: Scene, plan: Plan) {
  require is_well_formed(scene.world), is_plan_for(scene, plan)
  claim keeps_promises(scene, plan)

  unlisted_are_left_alone(scene, plan)
  conflicts_are_left_alone(scene, plan)
  conflicts_are_explained(scene, plan)
  unlisted_are_reported(scene, plan)
  nothing_is_repeated(scene, plan)
  the_rest_is_settled(scene, plan)
  actions_work_in_order(scene, plan)
  no_clash_is_added(scene, plan)
  changes_are_kept(scene, plan)
  failures_are_survived(scene, plan)
}

pub proof fn unlisted_are_left_alone(scene: Scene, plan: Plan) {
  require is_well_formed(scene.world), is_plan_for(scene, plan)
  claim leaves_unlisted_alone(scene, plan)

  prove every action in plan.actions {
    every folder: Place {
      if folder.path.is_prefix_of(action.path) and not can_list(scene, folder.path) {
        action.path == folder.path and action.step is :forget | :record_file(_)
      }
    }
  } by {
    action_is_due(scene, plan, action)
    above_is_handled(scene, folder, place_of(action))
    handled_is_listed(scene, plan, folder)
  }
}

pub proof fn conflicts_are_left_alone(scene: Scene, plan: Plan) {
  require is_well_formed(scene.world), is_plan_for(scene, plan)
  claim leaves_conflicts_alone(plan)

  prove every action in plan.actions {
    every conflict in plan.conflicts { not conflict.path.is_prefix_of(action.path) }
  } by {
    action_is_due(scene, plan, action)
    conflict_is_due(scene, plan, conflict)

    // Every folder above an action is handled, and what's handled isn't disputed.
    if conflict.path.is_prefix_of(action.path) {
      above_is_handled(scene, Place { path: conflict.path }, place_of(action))
    }
  }
}

pub proof fn conflicts_are_explained(scene: Scene, plan: Plan) {
  require is_plan_for(scene, plan), is_well_formed(scene.world)
  claim explains_conflicts(scene, plan)

  prove every conflict in plan.conflicts { has_cause(scene, conflict) } by {
    reason_is_true(scene, conflict)
  }
}

pub proof fn unlisted_are_reported(scene: Scene, plan: Plan) {
  require is_plan_for(scene, plan), is_well_formed(scene.world)
  claim reports_unlisted(scene, plan)

  prove every place: Place {
    if is_hidden(scene, :left, place) or is_hidden(scene, :right, place) {
      is_held(plan, place) or is_skipped(scene.world, place) or is_left_out(scene, place)
    }
  } by {
    nothing_is_passed_over(scene, plan, place)
    if is_handled(scene, place) {
      handled_is_listed(scene, plan, place)
      handled_is_decided(scene, place)
    }
  }
}

pub proof fn nothing_is_repeated(scene: Scene, plan: Plan) {
  require is_plan_for(scene, plan), is_well_formed(scene.world)
  claim repeats_nothing(plan)

  disputes = disputes_among(scene, walked(scene, top))
  actions_are_in_order(scene, plan)

  // The order is strict, so no action can come twice.
  prove every action in plan.actions { not may_precede(scene, action, action) }
  walk_is_in_order(scene, top)
  filter_keeps_order(
    walked(scene, top),
    place => is_disputed(scene, place),
    (x, y) => is_walked_before(scene, x, y),
  )
  prove disputes.all_distinct(place => place.path)
}

pub proof fn the_rest_is_settled(scene: Scene, plan: Plan) {
  require is_plan_for(scene, plan), is_well_formed(scene.world)
  claim settles_the_rest(scene, plan)

  prove every place: Place {
    is_held(plan, place)
      or is_skipped(scene.world, place)
      or is_left_out(scene, place)
      or is_settled(scene.world, plan, place)
  } by {
    nothing_is_passed_over(scene, plan, place)
    if verdict_at(scene, place) is :ignore {
      // Only an ignored name gets this verdict, and the promise leaves those out.
      unfold verdict_at(scene, place)
    } else if is_handled(scene, place) {
      handled_is_settled(scene, plan, place)
    } else if is_dropped(scene, place) {
      dropped_is_settled(scene, plan, place)
    }
  }
}

pub proof fn actions_work_in_order(scene: Scene, plan: Plan) {
  require is_plan_for(scene, plan), is_well_formed(scene.world)
  claim works_in_order(scene.world, plan)

  prove every at in 0..plan.actions.size {
    can_do(scene.world, plan.actions[..at], plan.actions[at])
  } by {
    has_its_turn(scene, plan, at)
    can_be_done(scene, plan.actions[..at], plan.actions[at])
  }
}

pub proof fn no_clash_is_added(scene: Scene, plan: Plan) {
  require is_plan_for(scene, plan), is_well_formed(scene.world)
  claim adds_no_clash(scene.world, plan)

  prove every at, action in plan.actions {
    if action.step is :copy_file(side, _, _) | :make_folder(side)
        and on_side(scene.world, side, action.path) is none {
      has_no_rival(scene.world, plan.actions[..at], side, Place { path: action.path })
    }
  } by {
    has_its_turn(scene, plan, at)
    if side_of(action.step) is some(on) { rivals_are_gone(scene, plan.actions[..at], action, on) }
  }
}

pub proof fn changes_are_kept(scene: Scene, plan: Plan) {
  require is_plan_for(scene, plan), is_well_formed(scene.world)
  claim keeps_changes(scene.world, plan)

  plan_is_a_run(scene, plan)
  prove every count in 0..=plan.actions.size {
    every side: Side {
      every place: Place { is_kept(scene.world, plan.actions[..count], side, place) }
    }
  } by {
    change_is_kept(scene, plan.actions[..count], side, place)
  }
}

pub proof fn failures_are_survived(scene: Scene, plan: Plan) {
  require is_plan_for(scene, plan), is_well_formed(scene.world)
  claim survives_failures(scene.world, plan)

  prove every undone: List<Action> {
    goes_on_safely(scene.world, plan, undone) and keeps_changes_without(scene.world, plan, undone)
  } by {
    the_rest_goes_on(scene, plan, undone)
    the_rest_keeps_changes(scene, plan, undone)
  }
}

pub proof fn ignored_are_left_alone(scene: Scene, plan: Plan) {
  require is_plan_for(scene, plan), is_well_formed(scene.world)
  claim leaves_ignored_alone(scene, plan)

  prove every action in plan.actions { not is_left_out(scene, Place { path: action.path }) } by {
    action_is_due(scene, plan, action)
    due_is_not_left_out(scene, action)
  }

  prove every conflict in plan.conflicts {
    not is_left_out(scene, Place { path: conflict.path })
  } by {
    conflict_is_due(scene, plan, conflict)
  }
}

pub proof fn ignored_are_kept(scene: Scene, plan: Plan) {
  require is_plan_for(scene, plan), is_well_formed(scene.world)
  claim keeps_ignored(scene, plan)

  prove every undone: List<Action> {
    every place: Place {
      if is_left_out(scene, place) {
        is_as_it_was(scene.world, without(plan.actions, undone), place)
      }
    }
  } by {
    the_rest_is_a_run(scene, plan, plan.actions.size, undone)
    left_out_is_kept(scene, without(plan.actions, undone), place)
  }
}
