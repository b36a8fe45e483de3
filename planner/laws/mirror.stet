// Why the plan mirrors. The walk reaches the same places in both scenes, and what's due at each is
// the mirror of what's due in the other.

part of proved

spec fn mirror_all(actions: [Action]) -> [Action] { actions.map(action => mirror_action(action)) }

proof fn is_swapped_at(a: Scene, b: Scene, place: Place) {
  require are_swapped(a, b)
  claim row_at(b.world, place.path) == mirror_row(row_at(a.world, place.path))
  claim fault_at(b, :left, place.path) == fault_at(a, :right, place.path)
  claim fault_at(b, :right, place.path) == fault_at(a, :left, place.path)
  claim fault_at(b, :agreed, place.path) == fault_at(a, :agreed, place.path)
  claim is_ignored(b, place) == is_ignored(a, place)
}

proof fn verdicts_mirror(a: Scene, b: Scene, place: Place) {
  require are_swapped(a, b)
  claim verdict_at(b, place) == mirror_verdict(verdict_at(a, place))

  is_swapped_at(a, b, place)
  unfold verdict_at(a, place)
  unfold verdict_at(b, place)
}

proof fn have_same_children(a: Scene, b: Scene, folder: Place) {
  require are_swapped(a, b)
  claim children(b.world, folder) == children(a.world, folder)

  prove every child in children(a.world, folder) { children(b.world, folder).has(child) } by {
    is_among_children(b.world, folder, child)
  }

  prove every child in children(b.world, folder) { children(a.world, folder).has(child) }

  same_members_sorted(
    children(b.world, folder),
    children(a.world, folder),
    (x, y) => name_of(x) < name_of(y),
  )
}

proof fn search_alike(a: Scene, b: Scene, side: Side, place: Place) {
  require are_swapped(a, b)
  decreases levels_below(place)
  claim searched(b, side.other(), place) == searched(a, side, place)

  inside = children(a.world, place)
  is_swapped_at(a, b, place)
  have_same_children(a, b, place)
  prove every child in inside { searched(b, side.other(), child) == searched(a, side, child) } by {
    search_alike(a, b, side, child)
  }

  searched_unfolds(a, side, place)
}

proof fn have_same_obstacles(a: Scene, b: Scene, side: Side, place: Place) {
  require are_swapped(a, b)
  claim obstacles_among(b, side.other(), searched(b, side.other(), place))
    == obstacles_among(a, side, searched(a, side, place))

  search_alike(a, b, side, place)

  filter_same(
    searched(a, side, place),
    inner => is_obstacle(b, side.other(), inner),
    inner => is_obstacle(a, side, inner),
  )
}

proof fn go_alike(a: Scene, b: Scene, place: Place) {
  require are_swapped(a, b)
  claim is_going(b, place) == is_going(a, place), is_deletion(b, place) == is_deletion(a, place)

  verdicts_mirror(a, b, place)
  if verdict_at(a, place) is :remove_folder(side, _) { have_same_obstacles(a, b, side, place) }
}

proof fn stay_alike(a: Scene, b: Scene, folder: Place) {
  require are_swapped(a, b)
  claim staying_in(b, folder) == staying_in(a, folder),
    deleted_in(b, folder) == deleted_in(a, folder)

  inside = children(a.world, folder)
  have_same_children(a, b, folder)
  prove every child in inside {
    is_going(b, child) == is_going(a, child) and is_deletion(b, child) == is_deletion(a, child)
  } by {
    go_alike(a, b, child)
  }

  filter_same(inside, child => not is_going(b, child), child => not is_going(a, child))
}

proof fn clash_alike(a: Scene, b: Scene, place: Place) {
  require are_swapped(a, b)
  claim rival_at(b, place) == rival_at(a, place), is_clash(b, place) == is_clash(a, place)

  stay_alike(a, b, parent_of(place))
}

proof fn are_decided_alike(a: Scene, b: Scene, place: Place) {
  require are_swapped(a, b)
  claim is_entered(b, place) == is_entered(a, place), is_update(b, place) == is_update(a, place)
  claim is_disputed(b, place) == is_disputed(a, place)

  verdicts_mirror(a, b, place)
  clash_alike(a, b, place)
  if verdict_at(a, place) is :remove_folder(side, _) { have_same_obstacles(a, b, side, place) }
}

proof fn walks_alike(a: Scene, b: Scene, place: Place) {
  require are_swapped(a, b)
  decreases levels_below(place)
  claim walked(b, place) == walked(a, place)

  staying = staying_in(a, place)
  entered = entered_in(a, place)
  is_swapped_at(a, b, place)
  stay_alike(a, b, place)
  prove every child in staying {
    is_entered(b, child) == is_entered(a, child) and is_update(b, child) == is_update(a, child)
  } by {
    are_decided_alike(a, b, child)
  }

  filter_same(staying, child => is_entered(b, child), child => is_entered(a, child))
  prove every child in entered { walked(b, child) == walked(a, child) } by {
    walks_alike(a, b, child)
  }

  flat_map_same(entered, child => walked(b, child), entered, child => walked(a, child))
  walked_unfolds(a, place)
  walked_unfolds(b, place)
}

proof fn deletions_mirror(a: Scene, b: Scene, side: Side, places: [Place]) {
  require are_swapped(a, b)
  decreases places.size
  claim deletions(b.world, side.other(), places) == mirror_all(deletions(a.world, side, places))

  if places.last() is some(last) {
    deletions_mirror(a, b, side, places[..places.size - 1])
    is_swapped_at(a, b, last)
  }
}

proof fn actions_mirror(a: Scene, b: Scene, place: Place) {
  require are_swapped(a, b)
  claim actions_at(b, place) == mirror_all(actions_at(a, place))

  verdicts_mirror(a, b, place)
  are_decided_alike(a, b, place)
  unfold actions_at(a, place)
  unfold actions_at(b, place)
  if verdict_at(a, place) is :remove_folder(side, _) {
    search_alike(a, b, side, place)
    deletions_mirror(a, b, side, searched(a, side, place))
  }
}

proof fn all_actions_mirror(a: Scene, b: Scene, places: [Place]) {
  require are_swapped(a, b)
  decreases places.size
  claim actions_among(b, places) == mirror_all(actions_among(a, places))

  if places.last() is some(last) {
    all_actions_mirror(a, b, places[..places.size - 1])
    actions_mirror(a, b, last)
  }
}

proof fn obstacles_mirror(
  a: Scene,
  b: Scene,
  side: Side,
  places: [Place],
  in_a: [Obstacle],
  in_b: [Obstacle],
) {
  require are_swapped(a, b),
    are_obstacles(a, side, in_a, places),
    are_obstacles(b, side.other(), in_b, places)
  claim in_b == in_a.map(obstacle => mirror_obstacle(obstacle))

  prove every at in 0..places.size { in_b[at] == mirror_obstacle(in_a[at]) } by {
    is_swapped_at(a, b, places[at])
  }
}

proof fn reasons_mirror(a: Scene, b: Scene, place: Place, in_a: Reason, in_b: Reason) {
  require are_swapped(a, b), is_reason_at(a, place, in_a), is_reason_at(b, place, in_b)
  claim in_b == mirror_reason(in_a)

  is_swapped_at(a, b, place)
  verdicts_mirror(a, b, place)
  clash_alike(a, b, place)
  if not is_clash(a, place)
      and verdict_at(a, place) is :remove_folder(side, _)
      and in_a is :folder_kept(_, _, first)
      and in_b is :folder_kept(_, _, second) {
    have_same_obstacles(a, b, side, place)
    obstacles_mirror(a, b, side, obstacles_among(a, side, searched(a, side, place)), first, second)
  }
}

proof fn conflicts_mirror(a: Scene, plan: Plan, b: Scene, other: Plan) {
  require is_plan_for(a, plan), is_plan_for(b, other), are_swapped(a, b)
  claim other.conflicts.size == plan.conflicts.size
  claim every at, conflict in plan.conflicts {
    other.conflicts[at].path == conflict.path
      and other.conflicts[at].reason == mirror_reason(conflict.reason)
  }

  walks_alike(a, b, top)
  prove every place in walked(a, top) { is_disputed(b, place) == is_disputed(a, place) }

  prove is_permutation(places_of(other.conflicts), places_of(plan.conflicts))
  permutation_sorted(
    places_of(other.conflicts),
    places_of(plan.conflicts),
    (x, y) => x.path < y.path,
  )

  prove every at in 0..plan.conflicts.size {
    other.conflicts[at].reason == mirror_reason(plan.conflicts[at].reason)
  } by {
    reasons_mirror(
      a,
      b,
      Place { path: plan.conflicts[at].path },
      plan.conflicts[at].reason,
      other.conflicts[at].reason,
    )
  }
}
