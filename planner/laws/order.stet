// Which of the plan's actions come before which.

part of laws

spec fn is_in_order<T: Exact>(items: [T], before: fn(T, T) -> Bool) -> Bool {
  every j in 0..items.size {
    every i in 0..j { before(items[i], items[j]) }
  }
}

proof fn join_keeps_order<T: Exact>(first: [T], second: [T], before: fn(T, T) -> Bool) {
  require is_in_order(first, before), is_in_order(second, before)
  require every a in first {
    every b in second { before(a, b) }
  }

  claim is_in_order(first + second, before)
}

proof fn filter_keeps_order<T: Exact>(items: [T], keep: fn(T) -> Bool, before: fn(T, T) -> Bool) {
  require is_in_order(items, before)
  claim is_in_order(items.filter(keep), before)
}

proof fn flat_map_keeps_order<T: Exact, U: Exact>(
  items: [T],
  piece: fn(T) -> List<U>,
  before: fn(U, U) -> Bool,
) {
  require every item in items { is_in_order(piece(item), before) }
  require every j in 0..items.size {
    every i in 0..j {
      every a in piece(items[i]) {
        every b in piece(items[j]) { before(a, b) }
      }
    }
  }

  decreases items.size
  claim is_in_order(items.flat_map(piece), before)

  if items.size > 0 {
    last = items.size - 1
    flat_map_keeps_order(items[..last], piece, before)
    join_keeps_order(items[..last].flat_map(piece), piece(items[last]), before)
  }
}

spec fn are_siblings(a: Place, b: Place) -> Bool {
  not a.path.is_empty() and not b.path.is_empty() and parent_of(a) == parent_of(b)
}

// Neither is inside the other.
spec fn are_apart(a: Place, b: Place) -> Bool {
  not a.path.is_prefix_of(b.path) and not b.path.is_prefix_of(a.path)
}

// A folder comes before what's in it, and its deletions come before its other names.
spec fn is_walked_before(scene: Scene, a: Place, b: Place) -> Bool {
  not b.path.is_prefix_of(a.path)
    and (not a.path.is_prefix_of(b.path) or is_entered(scene, a))
    and (not are_siblings(a, b) or is_deletion(scene, a) or not is_deletion(scene, b))
}

// What's in one of a folder's names has nothing to do with what's in another.
proof fn branches_are_apart(folder: Place, a: Place, b: Place, in_a: Place, in_b: Place) {
  require is_child(a.path, folder.path), is_child(b.path, folder.path), a != b
  require a.path.is_prefix_of(in_a.path), b.path.is_prefix_of(in_b.path)
  claim are_apart(in_a, in_b), not are_siblings(in_a, in_b) or (in_a == a and in_b == b)
}

proof fn walked_are_inside(scene: Scene, folder: Place) {
  decreases levels_below(folder)
  claim every place in walked(scene, folder) { folder.path.is_prefix_of(place.path) }

  prove every child in entered_in(scene, folder) {
    every place in walked(scene, child) { folder.path.is_prefix_of(place.path) }
  } by {
    walked_are_inside(scene, child)
  }

  prove every place in entered_in(scene, folder).flat_map(child => walked(scene, child)) {
    folder.path.is_prefix_of(place.path)
  }

  prove every place in [folder] + deleted_in(scene, folder) + updated_in(scene, folder) {
    folder.path.is_prefix_of(place.path)
  }

  walked_unfolds(scene, folder)
}

proof fn names_are_distinct(scene: Scene, folder: Place) {
  claim is_in_order(children(scene.world, folder), (a, b) => a != b)
  claim is_in_order(deleted_in(scene, folder), (a, b) => a != b)
  claim is_in_order(updated_in(scene, folder), (a, b) => a != b)
  claim is_in_order(entered_in(scene, folder), (a, b) => a != b)

  filter_keeps_order(
    children(scene.world, folder),
    child => is_deletion(scene, child),
    (a, b) => a != b,
  )
  filter_keeps_order(
    children(scene.world, folder),
    child => not is_going(scene, child),
    (a, b) => a != b,
  )
}

proof fn own_names_are_in_order(scene: Scene, folder: Place) {
  spec names = deleted_in(scene, folder) + updated_in(scene, folder)

  claim is_in_order(names, (a, b) => is_walked_before(scene, a, b))
  claim every name in names {
    is_child(name.path, folder.path) and not is_entered(scene, name)
  }

  names_are_distinct(scene, folder)
  prove every name in deleted_in(scene, folder) {
    is_child(name.path, folder.path) and is_deletion(scene, name)
  }

  prove every name in updated_in(scene, folder) {
    is_child(name.path, folder.path) and is_update(scene, name)
  }

  join_keeps_order(
    deleted_in(scene, folder),
    updated_in(scene, folder),
    (a, b) => is_walked_before(scene, a, b),
  )
}

proof fn comes_before_branch(
  scene: Scene,
  folder: Place,
  name: Place,
  earlier: Place,
  branch: Place,
  later: Place,
) {
  require is_child(name.path, folder.path), name.path.is_prefix_of(earlier.path), name != branch
  require entered_in(scene, folder).has(branch), walked(scene, branch).has(later)
  claim is_walked_before(scene, earlier, later)

  walked_are_inside(scene, branch)
  prove is_child(branch.path, folder.path) and is_entered(scene, branch)
}

proof fn walk_is_in_order(scene: Scene, folder: Place) {
  require is_entered(scene, folder)
  decreases levels_below(folder)
  claim is_in_order(walked(scene, folder), (a, b) => is_walked_before(scene, a, b))

  names = deleted_in(scene, folder) + updated_in(scene, folder)
  entered = entered_in(scene, folder)
  deeper = entered.flat_map(child => walked(scene, child))
  names_are_distinct(scene, folder)
  own_names_are_in_order(scene, folder)
  prove every child in entered {
    is_child(child.path, folder.path) and is_entered(scene, child)
  }

  prove every child in entered {
    is_in_order(walked(scene, child), (a, b) => is_walked_before(scene, a, b))
  } by {
    walk_is_in_order(scene, child)
  }

  prove every j in 0..entered.size {
    every i in 0..j {
      every a in walked(scene, entered[i]) {
        every b in walked(scene, entered[j]) { is_walked_before(scene, a, b) }
      }
    }
  } by {
    walked_are_inside(scene, entered[i])
    comes_before_branch(scene, folder, entered[i], a, entered[j], b)
  }

  flat_map_keeps_order(
    entered,
    child => walked(scene, child),
    (a, b) => is_walked_before(scene, a, b),
  )
  prove every name in names {
    every child in entered {
      every later in walked(scene, child) { is_walked_before(scene, name, later) }
    }
  } by {
    comes_before_branch(scene, folder, name, name, child, later)
  }

  join_keeps_order(names, deeper, (a, b) => is_walked_before(scene, a, b))
  prove every child in entered {
    every later in walked(scene, child) { is_above(folder, later) }
  } by {
    walked_are_inside(scene, child)
  }

  prove every later in deeper { is_above(folder, later) }
  prove every later in names + deeper { is_above(folder, later) }
  prove every later in names + deeper { is_walked_before(scene, folder, later) }
  join_keeps_order([folder], names + deeper, (a, b) => is_walked_before(scene, a, b))
  walked_unfolds(scene, folder)
  prove [folder] + deleted_in(scene, folder) + updated_in(scene, folder) + deeper
    == [folder] + (names + deeper)
}

// A folder is searched after what's in it.
proof fn search_is_in_order(scene: Scene, side: Side, folder: Place) {
  decreases levels_below(folder)
  claim is_in_order(searched(scene, side, folder), (a, b) => not a.path.is_prefix_of(b.path))

  inside = children(scene.world, folder)
  deeper = inside.flat_map(child => searched(scene, side, child))
  prove every child in inside {
    is_in_order(searched(scene, side, child), (a, b) => not a.path.is_prefix_of(b.path))
  } by {
    search_is_in_order(scene, side, child)
  }

  prove every j in 0..inside.size {
    every i in 0..j {
      every a in searched(scene, side, inside[i]) {
        every b in searched(scene, side, inside[j]) { not a.path.is_prefix_of(b.path) }
      }
    }
  } by {
    branches_are_apart(folder, inside[i], inside[j], a, b)
  }

  flat_map_keeps_order(
    inside,
    child => searched(scene, side, child),
    (a, b) => not a.path.is_prefix_of(b.path),
  )
  prove every child in inside {
    every place in searched(scene, side, child) { is_above(folder, place) }
  } by {
    searched_are_inside(scene, side, child)
  }

  prove every place in deeper { is_above(folder, place) }
  searched_unfolds(scene, side, folder)
}

// What's true of every two actions, of which `a` is the earlier.
spec fn may_precede(scene: Scene, a: Action, b: Action) -> Bool {
  if a.path == b.path { return deletes(a.step) and not deletes(b.step) }
  if a.path.is_prefix_of(b.path) { return verdict_at(scene, place_of(a)) is :enter(_) }
  if b.path.is_prefix_of(a.path) { return verdict_at(scene, place_of(b)) is :remove_folder(..) }
  not are_siblings(place_of(a), place_of(b))
    or is_deletion(scene, place_of(a))
    or not is_deletion(scene, place_of(b))
}

spec fn deletes(step: Step) -> Bool { step is :delete_file(..) | :delete_folder(_) }

// The action is at the place, or else is part of a folder's removal there.
spec fn belongs_to(scene: Scene, place: Place, action: Action) -> Bool {
  action.path == place.path
    or (is_above(place, place_of(action))
      and verdict_at(scene, place) is :remove_folder(..)
      and is_deletion(scene, place_of(action)))
}

proof fn removal_is_in_order(scene: Scene, side: Side, folder: Place) {
  spec actions = deletions(scene.world, side, searched(scene, side, folder))

  require is_well_formed(scene.world), is_handled(scene, folder)
  require verdict_at(scene, folder) is :remove_folder(on, _) and on == side

  claim is_in_order(actions, (a, b) => may_precede(scene, a, b))
  claim every action in actions { belongs_to(scene, folder, action) and deletes(action.step) }

  places = searched(scene, side, folder)
  search_is_in_order(scene, side, folder)
  searched_are_inside(scene, side, folder)
  searched_are_due(scene, side, folder)
  prove every place in places {
    every action in deletion(scene.world, side, place) {
      action.path == place.path and deletes(action.step) and is_due(scene, action)
    }
  }

  prove every place in places {
    if not deletion(scene.world, side, place).is_empty() { is_deletion(scene, place) }
  } by {
    removed_is_deletion(scene, folder, place)
  }

  prove every j in 0..places.size {
    every i in 0..j {
      every a in deletion(scene.world, side, places[i]) {
        every b in deletion(scene.world, side, places[j]) { may_precede(scene, a, b) }
      }
    }
  } by {
    prove place_of(a) == places[i] and place_of(b) == places[j] and is_due(scene, a)
    prove is_deletion(scene, places[i])
      and is_deletion(scene, places[j])
      and not a.path.is_prefix_of(b.path)
    if b.path.is_prefix_of(a.path) { above_is_handled(scene, places[j], places[i]) }
  }

  flat_map_keeps_order(
    places,
    place => deletion(scene.world, side, place),
    (a, b) => may_precede(scene, a, b),
  )
  prove every place in places {
    every action in deletion(scene.world, side, place) { belongs_to(scene, folder, action) }
  }
}

proof fn removed_is_deletion(scene: Scene, folder: Place, place: Place) {
  require is_well_formed(scene.world),
    is_handled(scene, place),
    folder.path.is_prefix_of(place.path)
  require verdict_at(scene, folder) is :remove_folder(..)
  decreases place.path.size
  claim is_deletion(scene, place)

  if folder != place {
    removed_is_deletion(scene, folder, parent_of(place))
    if verdict_at(scene, parent_of(place)) is :remove_folder(side, _) {
      removal_goes_on(scene, side, place)
    }
  }
}

proof fn place_is_in_order(scene: Scene, place: Place) {
  require is_well_formed(scene.world), is_met(scene, place)
  claim is_in_order(actions_at(scene, place), (a, b) => may_precede(scene, a, b))
  claim every action in actions_at(scene, place) { belongs_to(scene, place, action) }

  if is_disputed(scene, place) { return }
  if verdict_at(scene, place) is :remove_folder(side, replacement) {
    removal_is_in_order(scene, side, place)
  }
}

proof fn places_order_actions(scene: Scene, first: Place, second: Place, a: Action, b: Action) {
  require is_walked_before(scene, first, second),
    belongs_to(scene, first, a),
    belongs_to(scene, second, b)
  claim may_precede(scene, a, b)
}

proof fn actions_are_in_order(scene: Scene, plan: Plan) {
  require is_planned(scene, plan)
  claim is_in_order(plan.actions, (a, b) => may_precede(scene, a, b))

  places = walked(scene, top)
  all_walked_are_met(scene)
  walk_is_in_order(scene, top)
  prove every place in places {
    is_in_order(actions_at(scene, place), (a, b) => may_precede(scene, a, b))
  } by {
    place_is_in_order(scene, place)
  }

  prove every j in 0..places.size {
    every i in 0..j {
      every a in actions_at(scene, places[i]) {
        every b in actions_at(scene, places[j]) { may_precede(scene, a, b) }
      }
    }
  } by {
    place_is_in_order(scene, places[i])
    place_is_in_order(scene, places[j])
    places_order_actions(scene, places[i], places[j], a, b)
  }

  flat_map_keeps_order(
    places,
    place => actions_at(scene, place),
    (a, b) => may_precede(scene, a, b),
  )
}
