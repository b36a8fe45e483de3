// Why each action finds what it expects when its turn comes.

part of laws

// What's done includes all that's linked to this action and has to come before it, and nothing that
// has to come after it.
spec fn is_turn(scene: Scene, done: [Action], action: Action) -> Bool {
  is_well_formed(scene.world)
    and is_run(scene, done)
    and is_due(scene, action)
    and (every earlier in done { may_precede(scene, earlier, action) })
    and is_caught_up(scene, done, action)
}

spec fn is_caught_up(scene: Scene, done: [Action], action: Action) -> Bool {
  opaque

  every other: Action {
    not is_due(scene, other)
      or not are_linked(other.path, action.path)
      or done.has(other)
      or other == action
      or may_precede(scene, action, other)
  }
}

proof fn has_its_turn(scene: Scene, plan: Plan, at: Int) {
  require is_planned(scene, plan), 0 <= at < plan.actions.size
  claim is_turn(scene, plan.actions[..at], plan.actions[at])

  plan_is_a_run(scene, plan)
  prove every other: Action {
    if is_due(scene, other) {
      plan.actions[..at].has(other)
        or other == plan.actions[at]
        or may_precede(scene, plan.actions[at], other)
    }
  } by {
    due_is_planned(scene, plan, other)
  }
}

proof fn is_done_by_now(scene: Scene, done: [Action], action: Action, other: Action) {
  require is_caught_up(scene, done, action),
    is_due(scene, other),
    are_linked(other.path, action.path),
    other != action,
    not may_precede(scene, action, other)
  claim done.has(other)
}

// A place whose steps can't come after this action has had them all.
proof fn is_finished(scene: Scene, done: [Action], action: Action, place: Place) {
  require is_caught_up(scene, done, action), is_handled(scene, place), place.path != action.path
  require are_linked(place.path, action.path)
  require every step in steps_at(scene, place) {
    not may_precede(scene, action, Action { path: place.path, step })
  }

  claim latest_step(scene, done, place) == steps_at(scene, place).last()
}

proof fn opening_makes_the_folder(scene: Scene, folder: Place, tree: Tree) {
  require verdict_at(scene, folder) is :enter(_)
  claim own_item(scene, steps_at(scene, folder).last(), tree, folder) is some(:folder(_))
}

proof fn folder_is_there(scene: Scene, done: [Action], action: Action) {
  require is_turn(scene, done, action), not action.path.is_empty()
  claim has_folder_for(scene.world, done, action)

  place = place_of(action)
  folder = parent_of(place)
  tree = tree_of(side_of(action.step) else :left)
  prove every earlier in done { not wipes(scene, earlier, folder) }
  item_after_is(scene, done, :agreed, folder)
  item_after_is(scene, done, tree, folder)
  if verdict_at(scene, folder) is :remove_folder(side, _) {
    removal_goes_on(scene, side, place)
    prove every earlier in done { earlier.path != folder.path }
    prove latest_step(scene, done, folder) is none
  } else {
    // The folder's own steps are linked to this action, so no failure has left them out.
    nested_are_linked(folder, place)
    is_finished(scene, done, action, folder)
    opening_makes_the_folder(scene, folder, :agreed)
    opening_makes_the_folder(scene, folder, tree)
  }
}

proof fn item_is_there(scene: Scene, done: [Action], action: Action) {
  require is_turn(scene, done, action)
  claim finds_its_item(scene.world, done, action)

  place = place_of(action)
  steps = steps_at(scene, place)
  steps_are_few(scene, place)
  if action.step != steps[0] {
    nested_are_linked(place, place)
    is_done_by_now(scene, done, action, Action { path: action.path, step: steps[0] })
  }

  prove latest_step(scene, done, place)
    == if action.step == steps[0] { none } else { some(steps[0]) }
  item_after_is(scene, done, :left, place)
  item_after_is(scene, done, :right, place)
  unfold steps_at(scene, place)
  unfold verdict_at(scene, place)
}

proof fn inner_is_gone(scene: Scene, done: [Action], action: Action, side: Side, inner: Place) {
  require is_turn(scene, done, action),
    action.step == :delete_folder(side),
    is_child(inner.path, action.path)
  claim item_after(scene.world, done, tree_of(side), inner) is none

  folder = place_of(action)
  prove verdict_at(scene, folder) is :remove_folder(on, _) and on == side by {
    unfold steps_at(scene, folder)
    unfold verdict_at(scene, folder)
  }

  prove parent_of(inner) == folder
  removal_goes_on(scene, side, inner)
  item_after_is(scene, done, tree_of(side), inner)
  unfold is_handled(scene, inner)
  if is_handled(scene, inner) {
    nested_are_linked(folder, inner)
    is_finished(scene, done, action, inner)
    unfold steps_at(scene, inner)
  } else {
    unhandled_is_untouched(scene, done, inner)
  }
}

proof fn unhandled_is_untouched(scene: Scene, done: [Action], place: Place) {
  require is_run(scene, done), not is_handled(scene, place)
  claim latest_step(scene, done, place) is none
}

proof fn can_be_done(scene: Scene, done: [Action], action: Action) {
  require is_turn(scene, done, action)
  claim can_do(scene.world, done, action)

  folder_is_there(scene, done, action)
  item_is_there(scene, done, action)
  if action.step is :delete_folder(side) {
    prove every inner: Place {
      if is_child(inner.path, action.path) {
        item_after(scene.world, done, tree_of(side), inner) is none
      }
    } by {
      inner_is_gone(scene, done, action, side, inner)
    }
  }
}
