// What the trees hold once some or all of the plan's actions are done.

part of laws

// These are actions of the plan, in its order.
spec fn is_run(scene: Scene, done: [Action]) -> Bool {
  opaque

  is_well_formed(scene.world)
    and is_in_order(done, (a, b) => may_precede(scene, a, b))
    and every action in done { is_due(scene, action) }
}

proof fn plan_is_a_run(scene: Scene, plan: Plan) {
  require is_planned(scene, plan)
  claim is_run(scene, plan.actions)

  actions_are_in_order(scene, plan)
  prove every action in plan.actions { is_due(scene, action) } by {
    action_is_due(scene, plan, action)
  }
}

// A place has at most two steps, and then they delete and make something on the same side.
proof fn steps_are_few(scene: Scene, place: Place) {
  spec steps = steps_at(scene, place)

  claim steps.size <= 2
  claim steps.size < 2
    or (deletes(steps[0]) and not deletes(steps[1]) and side_of(steps[0]) == side_of(steps[1]))
}

// The last of the place's own steps that has been done.
spec fn latest_step(scene: Scene, done: [Action], place: Place) -> Step? {
  steps = steps_at(scene, place)
  if steps.get(1) is some(step) and done.has(Action { path: place.path, step }) { return step }
  if steps.get(0) is some(step) and done.has(Action { path: place.path, step }) { return step }
  none
}

// What the tree has here after the place's own steps, of which this was the last.
spec fn own_item(scene: Scene, latest: Step?, tree: Tree, place: Place) -> Item? {
  if latest is some(step) and changes(Action { path: place.path, step }, tree, place) {
    left_by(step)
  } else {
    without_fingerprint(item_at(scene.world, tree, place.path))
  }
}

// The action takes a folder above this place out of the record.
spec fn wipes(scene: Scene, action: Action, place: Place) -> Bool {
  is_above(place_of(action), place) and verdict_at(scene, place_of(action)) is not :enter(_)
}

spec fn is_wiped(scene: Scene, done: [Action], place: Place) -> Bool {
  any action in done { wipes(scene, action, place) }
}

spec fn expected_item(scene: Scene, done: [Action], tree: Tree, place: Place) -> Item? {
  if tree is :agreed and is_wiped(scene, done, place) { return none }
  own_item(scene, latest_step(scene, done, place), tree, place)
}

proof fn latest_step_is(scene: Scene, earlier: [Action], action: Action, place: Place) {
  require is_due(scene, action), every other in earlier { may_precede(scene, other, action) }
  claim latest_step(scene, earlier + [action], place)
    == if action.path == place.path {
      some(action.step)
    } else {
      latest_step(scene, earlier, place)
    }

  claim if action.path == place.path and latest_step(scene, earlier, place) is some(step) {
    side_of(step) == side_of(action.step)
  }
}

proof fn item_after_is(scene: Scene, done: [Action], tree: Tree, place: Place) {
  require is_run(scene, done)
  decreases done.size
  claim item_after(scene.world, done, tree, place) == expected_item(scene, done, tree, place)

  if done.last() is some(action) {
    earlier = done[..done.size - 1]
    item_after_is(scene, earlier, tree, place)
    one_more_is_expected(scene, earlier, action, tree, place)
  }
}

proof fn one_more_is_expected(
  scene: Scene,
  earlier: [Action],
  action: Action,
  tree: Tree,
  place: Place,
) {
  require is_well_formed(scene.world),
    is_due(scene, action),
    every other in earlier { may_precede(scene, other, action) }
  claim expected_item(scene, earlier + [action], tree, place)
    == if not changes(action, tree, place) {
      expected_item(scene, earlier, tree, place)
    } else if action.path == place.path {
      left_by(action.step)
    } else {
      none
    }

  latest_step_is(scene, earlier, action, place)
}

// The record keeps the folders above a place that's handled, unless one of them is being removed.
proof fn wiped_is_removed(scene: Scene, done: [Action], place: Place) {
  require is_run(scene, done), is_handled(scene, place), is_wiped(scene, done, place)
  claim verdict_at(scene, place) is :perform(:delete_file(..)) | :remove_folder(_, none)

  prove every action in done {
    if wipes(scene, action, place) { is_deletion(scene, parent_of(place)) }
  } by {
    above_is_handled(scene, place_of(action), place)
    removed_is_deletion(scene, place_of(action), parent_of(place))
  }

  if verdict_at(scene, parent_of(place)) is :remove_folder(side, _) {
    removal_goes_on(scene, side, place)
  }
}

proof fn all_steps_are_done(scene: Scene, plan: Plan, place: Place) {
  require is_planned(scene, plan), is_well_formed(scene.world), is_handled(scene, place)
  claim latest_step(scene, plan.actions, place) == steps_at(scene, place).last()

  prove every step in steps_at(scene, place) {
    plan.actions.has(Action { path: place.path, step })
  } by {
    due_is_planned(scene, plan, Action { path: place.path, step })
  }
}

// A place's own steps make the three trees agree there.
proof fn steps_settle(scene: Scene, place: Place) {
  spec latest = steps_at(scene, place).last()

  require verdict_at(scene, place) is not :ask(_) | :ignore

  claim own_item(scene, latest, :left, place) == own_item(scene, latest, :agreed, place)
  claim own_item(scene, latest, :right, place) == own_item(scene, latest, :agreed, place)
  claim if verdict_at(scene, place) is :perform(:delete_file(..)) | :remove_folder(_, none) {
    own_item(scene, latest, :agreed, place) is none
  }

  unfold steps_at(scene, place)
  unfold verdict_at(scene, place)
}

proof fn handled_is_settled(scene: Scene, plan: Plan, place: Place) {
  require is_planned(scene, plan), is_well_formed(scene.world), is_handled(scene, place)
  require verdict_at(scene, place) is not :ignore
  claim is_settled(scene.world, plan, place)

  plan_is_a_run(scene, plan)
  handled_is_decided(scene, place)
  all_steps_are_done(scene, plan, place)
  steps_settle(scene, place)
  if is_wiped(scene, plan.actions, place) { wiped_is_removed(scene, plan.actions, place) }
  item_after_is(scene, plan.actions, :left, place)
  item_after_is(scene, plan.actions, :right, place)
  item_after_is(scene, plan.actions, :agreed, place)
}

proof fn dropped_is_settled(scene: Scene, plan: Plan, place: Place) {
  require is_planned(scene, plan),
    is_well_formed(scene.world),
    is_dropped(scene, place),
    not is_handled(scene, place)
  claim is_settled(scene.world, plan, place)

  plan_is_a_run(scene, plan)
  prove every action in plan.actions { action.path != place.path }

  prove every folder: Place {
    if drops(scene, folder, place) { is_wiped(scene, plan.actions, place) }
  } by {
    action = Action { path: folder.path, step: steps_at(scene, folder)[0] }
    due_is_planned(scene, plan, action)
  }

  item_after_is(scene, plan.actions, :left, place)
  item_after_is(scene, plan.actions, :right, place)
  item_after_is(scene, plan.actions, :agreed, place)
}

proof fn change_is_kept(scene: Scene, done: [Action], side: Side, place: Place) {
  require is_run(scene, done)
  claim is_kept(scene.world, done, side, place)

  item_after_is(scene, done, tree_of(side), place)
  unfold steps_at(scene, place)
  unfold verdict_at(scene, place)
}
