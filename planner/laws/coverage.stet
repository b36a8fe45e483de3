// Why the plan passes nothing over.

part of laws

proof fn walk_goes_on(scene: Scene, folder: Place, place: Place) {
  require not place.path.is_empty(),
    is_used(scene.world, place.path),
    walked(scene, folder).has(parent_of(place))
  require is_entered(scene, parent_of(place)), can_list(scene, parent_of(place).path)
  require verdict_at(scene, place) is not :ignore
  decreases levels_below(folder)
  claim walked(scene, folder).has(place)

  walked_unfolds(scene, folder)
  if folder == parent_of(place) {
    is_among_children(scene.world, folder, place)
    walked_unfolds(scene, place)
    if is_entered(scene, place) {
      prove entered_in(scene, folder).has(place) and walked(scene, place).has(place)
    } else {
      prove deleted_in(scene, folder).has(place) or updated_in(scene, folder).has(place)
    }
  } else {
    prove any child in entered_in(scene, folder) { walked(scene, child).has(parent_of(place)) }
    prove every child in entered_in(scene, folder) {
      if walked(scene, child).has(parent_of(place)) { walked(scene, child).has(place) }
    } by {
      walk_goes_on(scene, child, place)
    }
  }
}

proof fn met_are_walked(scene: Scene, place: Place) {
  require is_met(scene, place), is_well_formed(scene.world), verdict_at(scene, place) is not :ignore
  decreases place.path.size
  claim walked(scene, top).has(place)

  if place.path.is_empty() {} else {
    entered_is_met(scene, parent_of(place))
    met_are_walked(scene, parent_of(place))
    walk_goes_on(scene, top, place)
  }
}

proof fn dispute_is_reported(scene: Scene, plan: Plan, place: Place) {
  require is_planned(scene, plan), is_met(scene, place), is_disputed(scene, place)
  claim is_held(plan, place)

  unfold is_planned(scene, plan)
  met_are_walked(scene, place)
}

proof fn handled_is_decided(scene: Scene, place: Place) {
  require is_well_formed(scene.world), is_handled(scene, place)
  claim verdict_at(scene, place) is not :ask(_), not is_clash(scene, place)

  if not place.path.is_empty() and verdict_at(scene, parent_of(place)) is :remove_folder(side, _) {
    removal_goes_on(scene, side, place)
  }
}

// Neither side has anything here, and nor will the record once a folder above it has been dropped.
spec fn is_dropped(scene: Scene, place: Place) -> Bool {
  on_side(scene.world, :left, place.path) is none
    and on_side(scene.world, :right, place.path) is none
    and (item_at(scene.world, :agreed, place.path) is none
      or any folder: Place { drops(scene, folder, place) })
}

spec fn drops(scene: Scene, folder: Place, place: Place) -> Bool {
  is_above(folder, place)
    and is_handled(scene, folder)
    and verdict_at(scene, folder) is :perform(_) | :remove_folder(..)
}

spec fn is_above(folder: Place, place: Place) -> Bool {
  folder.path.is_prefix_of(place.path) and folder.path.size < place.path.size
}

proof fn nothing_is_passed_over(scene: Scene, plan: Plan, place: Place) {
  require is_planned(scene, plan), is_well_formed(scene.world)
  decreases place.path.size
  claim is_held(plan, place)
    or is_skipped(scene.world, place)
    or is_left_out(scene, place)
    or is_handled(scene, place)
    or is_dropped(scene, place)

  if is_met(scene, place) {
    if is_disputed(scene, place) { dispute_is_reported(scene, plan, place) }
    return
  }

  folder = parent_of(place)
  nothing_is_passed_over(scene, plan, folder)
  if is_held(plan, folder) {} else if is_skipped(scene.world, folder) {} else if is_handled(
    scene, folder,
  ) {
    child_is_not_passed_over(scene, place)
  }
}

proof fn child_is_not_passed_over(scene: Scene, place: Place) {
  require is_well_formed(scene.world), not is_met(scene, place), is_handled(scene, parent_of(place))
  claim is_skipped(scene.world, place)
    or is_left_out(scene, place)
    or is_handled(scene, place)
    or is_dropped(scene, place)

  folder = parent_of(place)
  handled_is_decided(scene, folder)
  if verdict_at(scene, folder) is :remove_folder(side, _) {
    removal_goes_on(scene, side, place)
  } else if has_one_fingerprint(scene.world, folder) {}
}

proof fn met_is_planned(scene: Scene, plan: Plan, place: Place) {
  require is_planned(scene, plan), is_met(scene, place)
  claim every action in actions_at(scene, place) { plan.actions.has(action) }

  if verdict_at(scene, place) is not :ignore { met_are_walked(scene, place) }
}

proof fn removal_is_planned(scene: Scene, plan: Plan, side: Side, folder: Place) {
  require is_planned(scene, plan), is_well_formed(scene.world), is_handled(scene, folder)
  require verdict_at(scene, folder) is :remove_folder(on, _) and on == side
  decreases folder.path.size
  claim every place in searched(scene, side, folder) {
    every action in deletion(scene.world, side, place) { plan.actions.has(action) }
  }

  if not folder.path.is_empty()
      and verdict_at(scene, parent_of(folder)) is :remove_folder(above, _) {
    removed_is_clear(scene, above, parent_of(folder))
    inside_is_clear(scene, above, folder)
    removal_is_planned(scene, plan, above, parent_of(folder))
  } else {
    met_is_planned(scene, plan, folder)
    prove every action in deletions(scene.world, side, searched(scene, side, folder)) {
      plan.actions.has(action)
    }
  }
}

proof fn due_is_planned(scene: Scene, plan: Plan, action: Action) {
  require is_planned(scene, plan), is_well_formed(scene.world), is_due(scene, action)
  claim plan.actions.has(action)

  place = place_of(action)
  unfold is_handled(scene, place)
  unfold steps_at(scene, place)
  if not place.path.is_empty() and verdict_at(scene, parent_of(place)) is :remove_folder(side, _) {
    removed_is_clear(scene, side, parent_of(place))
    inside_is_clear(scene, side, place)
    removal_is_planned(scene, plan, side, parent_of(place))
    searched_unfolds(scene, side, place)
    prove searched(scene, side, place).has(place)
    prove deletion(scene.world, side, place).has(action)
  } else {
    met_is_planned(scene, plan, place)
    unfold actions_at(scene, place)
    if verdict_at(scene, place) is :remove_folder(side, _) and deletes(action.step) {
      removal_is_planned(scene, plan, side, place)
      searched_unfolds(scene, side, place)
      unfold verdict_at(scene, place)
      prove searched(scene, side, place).has(place)
      prove deletion(scene.world, side, place).has(action)
    } else {
      prove actions_at(scene, place).has(action)
    }
  }
}
