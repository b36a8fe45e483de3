// Which actions and conflicts the plan has, leaving aside their order.

part of laws

spec fn place_of(action: Action) -> Place { Place { path: action.path } }

// The plan deals with this place, and needs no person for it.
spec fn is_handled(scene: Scene, place: Place) -> Bool {
  opaque

  decreases place.path.size

  if place.path.is_empty() { return not is_disputed(scene, place) }
  is_handled(scene, parent_of(place)) and match verdict_at(scene, parent_of(place)) {
    :enter(_) => is_used(scene.world, place.path) and not is_disputed(scene, place)
    :remove_folder(side, _) => on_side(scene.world, side, place.path) is not none
    else => false
  }
}

// The walk comes to this place, as the root or in a folder that it has entered.
spec fn is_met(scene: Scene, place: Place) -> Bool {
  place.path.is_empty()
    or (is_handled(scene, parent_of(place))
      and verdict_at(scene, parent_of(place)) is :enter(_)
      and is_used(scene.world, place.path))
}

// The steps at a place that's handled, without those inside it.
spec fn steps_at(scene: Scene, place: Place) -> [Step] {
  opaque

  match verdict_at(scene, place) {
    :leave | :ignore | :ask(_) => []
    :perform(step) => [step]
    :enter(opening) => opening
    :remove_folder(side, none) => [:delete_folder(on: side)]
    :remove_folder(side, some(version)) => [
      :delete_folder(on: side),
      :copy_file(to: side, version, replacing: none),
    ]
  }
}

spec fn is_due(scene: Scene, action: Action) -> Bool {
  is_handled(scene, place_of(action)) and steps_at(scene, place_of(action)).has(action.step)
}

proof fn only_folders_hold(scene: Scene, place: Place) {
  require is_well_formed(scene.world), not place.path.is_empty()
  claim every tree: Tree {
    item_at(scene.world, tree, place.path) is none
      or item_at(scene.world, tree, parent_of(place).path) is some(:folder(_))
  }
}

proof fn above_is_handled(scene: Scene, folder: Place, place: Place) {
  require is_handled(scene, place), folder.path.is_prefix_of(place.path)
  decreases place.path.size
  claim is_handled(scene, folder)
  claim folder == place or verdict_at(scene, folder) is :enter(_) | :remove_folder(..)

  if folder != place { above_is_handled(scene, folder, parent_of(place)) }
}

proof fn walked_are_met(scene: Scene, folder: Place) {
  require is_met(scene, folder), is_entered(scene, folder)
  decreases levels_below(folder)
  claim every place in walked(scene, folder) {
    is_met(scene, place) and folder.path.is_prefix_of(place.path)
  }

  walked_unfolds(scene, folder)
  if can_list(scene, folder.path) {
    unfold is_handled(scene, folder)
    prove is_handled(scene, folder)
    prove every child in children(scene.world, folder) { is_met(scene, child) } by {
      prove parent_of(child) == folder
    }

    prove every child in entered_in(scene, folder) {
      every place in walked(scene, child) {
        is_met(scene, place) and folder.path.is_prefix_of(place.path)
      }
    } by {
      walked_are_met(scene, child)
    }

    prove every place in entered_in(scene, folder).flat_map(child => walked(scene, child)) {
      is_met(scene, place) and folder.path.is_prefix_of(place.path)
    }

    prove every place in [folder] + deleted_in(scene, folder) + updated_in(scene, folder) {
      is_met(scene, place) and folder.path.is_prefix_of(place.path)
    }
  }
}

// A folder that's being removed holds none that's entered.
proof fn entered_is_met(scene: Scene, place: Place) {
  require is_well_formed(scene.world),
    is_handled(scene, place),
    verdict_at(scene, place) is :enter(_)
  claim is_met(scene, place), not is_disputed(scene, place)

  if not place.path.is_empty() and verdict_at(scene, parent_of(place)) is :remove_folder(side, _) {
    removal_goes_on(scene, side, place)
  }
}

// What's inside a folder that's being removed is as agreed, so its own verdict is a deletion.
proof fn removal_goes_on(scene: Scene, side: Side, place: Place) {
  require is_well_formed(scene.world),
    not place.path.is_empty(),
    is_handled(scene, parent_of(place))
  require verdict_at(scene, parent_of(place)) is :remove_folder(on, _) and on == side
  claim is_deleted_on(scene, side, place), is_clear(scene, side, place)

  removed_is_clear(scene, side, parent_of(place))
  inside_is_clear(scene, side, place)
}

spec fn is_clear(scene: Scene, side: Side, place: Place) -> Bool {
  every inner in searched(scene, side, place) { not is_obstacle(scene, side, inner) }
}

// The other side has nothing here, and whatever this side has is to be deleted.
spec fn is_deleted_on(scene: Scene, side: Side, place: Place) -> Bool {
  across_from(scene.world, side, place.path) is none
    and not is_obstacle(scene, side, place)
    and match on_side(scene.world, side, place.path) {
      some(:file(version)) => verdict_at(scene, place) == :perform(:delete_file(on: side, version))
      some(:folder(_)) => verdict_at(scene, place) == :remove_folder(on: side, replacement: none)
      else => true
    }
}

proof fn removed_is_clear(scene: Scene, side: Side, place: Place) {
  require is_well_formed(scene.world), is_handled(scene, place)
  require verdict_at(scene, place) is :remove_folder(on, _) and on == side
  decreases place.path.size
  claim is_clear(scene, side, place)

  unfold is_handled(scene, place)
  if not place.path.is_empty() and verdict_at(scene, parent_of(place)) is :remove_folder(above, _) {
    removed_is_clear(scene, above, parent_of(place))
    inside_is_clear(scene, above, place)
  }
}

proof fn removal_is_searchable(scene: Scene, side: Side, place: Place) {
  require verdict_at(scene, place) is :remove_folder(on, _) and on == side,
    is_clear(scene, side, place)
  claim is_searchable(scene, side, place),
    across_from(scene.world, side, place.path) is not some(:folder(_))
}

proof fn inside_is_clear(scene: Scene, side: Side, place: Place) {
  require is_well_formed(scene.world),
    not place.path.is_empty(),
    is_clear(scene, side, parent_of(place))
  require verdict_at(scene, parent_of(place)) is :remove_folder(on, _) and on == side
  claim is_deleted_on(scene, side, place), is_clear(scene, side, place)
  claim not is_used(scene.world, place.path) or every inner in searched(scene, side, place) {
    searched(scene, side, parent_of(place)).has(inner)
  }

  removal_is_searchable(scene, side, parent_of(place))
  only_folders_hold(scene, place)
  searched_unfolds(scene, side, place)
  if is_used(scene.world, place.path) {
    is_among_children(scene.world, parent_of(place), place)
    searched_unfolds(scene, side, parent_of(place))
    prove every inner in searched(scene, side, place) {
      searched(scene, side, parent_of(place)).has(inner)
    }
  }

  prove is_clear(scene, side, place)
  unfold verdict_at(scene, place)
}

proof fn searched_are_due(scene: Scene, side: Side, folder: Place) {
  require is_well_formed(scene.world), is_handled(scene, folder)
  require verdict_at(scene, folder) is :remove_folder(on, _) and on == side
  decreases levels_below(folder)
  claim every place in searched(scene, side, folder) { is_deletion_due(scene, side, place) }

  removed_is_clear(scene, side, folder)
  removal_is_searchable(scene, side, folder)
  unfold steps_at(scene, folder)
  prove is_deletion_due(scene, side, folder)
  prove every child in children(scene.world, folder) {
    every place in searched(scene, side, child) { is_deletion_due(scene, side, place) }
  } by {
    prove parent_of(child) == folder
    inside_is_clear(scene, side, child)
    unfold is_handled(scene, child)
    if on_side(scene.world, side, child.path) is some(:folder(_)) {
      searched_are_due(scene, side, child)
    } else {
      searched_unfolds(scene, side, child)
      unfold steps_at(scene, child)
      prove is_deletion_due(scene, side, child)
    }
  }

  searched_unfolds(scene, side, folder)
}

spec fn is_deletion_due(scene: Scene, side: Side, place: Place) -> Bool {
  every action in deletion(scene.world, side, place) { is_due(scene, action) }
}

proof fn actions_are_due(scene: Scene, place: Place) {
  require is_well_formed(scene.world), is_met(scene, place)
  claim every action in actions_at(scene, place) { is_due(scene, action) }

  unfold steps_at(scene, place)
  if not is_disputed(scene, place) and verdict_at(scene, place) is :remove_folder(side, _) {
    searched_are_due(scene, side, place)
  }
}

proof fn all_walked_are_met(scene: Scene) {
  require is_well_formed(scene.world)
  claim every place in walked(scene, top) { is_met(scene, place) }

  walked_are_met(scene, top)
}

proof fn action_is_due(scene: Scene, plan: Plan, action: Action) {
  require is_planned(scene, plan), plan.actions.has(action)
  claim is_due(scene, action)

  all_walked_are_met(scene)
  prove every place in walked(scene, top) {
    every due in actions_at(scene, place) { is_due(scene, due) }
  } by {
    actions_are_due(scene, place)
  }
}

proof fn conflict_is_due(scene: Scene, plan: Plan, conflict: Conflict) {
  spec place = Place { path: conflict.path }

  require is_planned(scene, plan), plan.conflicts.has(conflict)

  claim is_met(scene, place), is_disputed(scene, place)

  all_walked_are_met(scene)
  prove places_of(plan.conflicts).has(place)
}

// Only a folder that just the record has is handled without being listed.
proof fn handled_is_listed(scene: Scene, plan: Plan, place: Place) {
  require is_planned(scene, plan), is_handled(scene, place)
  claim can_list(scene, place.path)
    or verdict_at(scene, place) is :leave | :ignore | :perform(:forget | :record_file(_))

  if verdict_at(scene, place) is :enter(_) {
    entered_is_met(scene, place)
  } else if verdict_at(scene, place) is :remove_folder(side, _) {
    removed_is_clear(scene, side, place)
    removal_is_searchable(scene, side, place)
  } else {
    if not place.path.is_empty()
        and verdict_at(scene, parent_of(place)) is :remove_folder(side, _) {
      removal_goes_on(scene, side, place)
    }
  }
}
