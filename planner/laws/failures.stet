// Why an action needs none of the earlier ones but those that are linked to it.

part of laws

proof fn the_rest_is_a_run(scene: Scene, plan: Plan, count: Int, undone: [Action]) {
  require is_planned(scene, plan), 0 <= count <= plan.actions.size
  claim is_run(scene, without(plan.actions[..count], undone))

  plan_is_a_run(scene, plan)
}

proof fn keeps_its_turn(scene: Scene, plan: Plan, at: Int, undone: [Action]) {
  require is_planned(scene, plan), 0 <= at < plan.actions.size
  require not is_held_up(undone, plan.actions[at])
  claim is_turn(scene, without(plan.actions[..at], undone), plan.actions[at])

  has_its_turn(scene, plan, at)
  the_rest_is_a_run(scene, plan, at, undone)
  stays_caught_up(scene, plan.actions[..at], plan.actions[at], undone)
}

proof fn stays_caught_up(scene: Scene, earlier: [Action], action: Action, undone: [Action]) {
  require is_caught_up(scene, earlier, action), not is_held_up(undone, action)
  claim is_caught_up(scene, without(earlier, undone), action)
}

proof fn the_rest_goes_on(scene: Scene, plan: Plan, undone: [Action]) {
  require is_planned(scene, plan)
  claim goes_on_safely(scene.world, plan, undone)

  prove every at, action in plan.actions {
    is_held_up(undone, action)
      or can_go_on(scene.world, without(plan.actions[..at], undone), action)
  } by {
    if not is_held_up(undone, action) {
      keeps_its_turn(scene, plan, at, undone)
      turn_is_safe(scene, without(plan.actions[..at], undone), action)
    }
  }
}

proof fn turn_is_safe(scene: Scene, done: [Action], action: Action) {
  require is_turn(scene, done, action)
  claim can_go_on(scene.world, done, action)

  can_be_done(scene, done, action)
  if side_of(action.step) is some(side) and on_side(scene.world, side, action.path) is none {
    rivals_are_gone(scene, done, action, side)
  }
}

proof fn the_rest_keeps_changes(scene: Scene, plan: Plan, undone: [Action]) {
  require is_planned(scene, plan)
  claim keeps_changes_without(scene.world, plan, undone)

  prove every count in 0..=plan.actions.size {
    every side: Side {
      every place: Place {
        is_kept(scene.world, without(plan.actions[..count], undone), side, place)
      }
    }
  } by {
    the_rest_is_a_run(scene, plan, count, undone)
    change_is_kept(scene, without(plan.actions[..count], undone), side, place)
  }
}

proof fn nested_are_linked(outer: Place, inner: Place) {
  require outer.path.is_prefix_of(inner.path)
  claim are_linked(outer.path, inner.path), are_linked(inner.path, outer.path)
}

proof fn rivals_are_linked(a: Place, b: Place) {
  require are_rivals(a, b)
  claim are_linked(a.path, b.path)
}
