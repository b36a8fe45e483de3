// Why each conflict has a cause.

part of laws

proof fn searched_are_inside(scene: Scene, side: Side, folder: Place) {
  decreases levels_below(folder)
  claim every place in searched(scene, side, folder) { folder.path.is_prefix_of(place.path) }

  prove every child in children(scene.world, folder) {
    every place in searched(scene, side, child) { folder.path.is_prefix_of(place.path) }
  } by {
    searched_are_inside(scene, side, child)
  }

  searched_unfolds(scene, side, folder)
}

proof fn obstacles_are_true(scene: Scene, side: Side, folder: Place, obstacles: [Obstacle]) {
  spec places = obstacles_among(scene, side, searched(scene, side, folder))

  require are_obstacles(scene, side, obstacles, places)

  claim every obstacle in obstacles { is_in_the_way(scene, side, folder.path, obstacle) }

  searched_are_inside(scene, side, folder)
}

proof fn spelled_as_is(places: [Place], key: Text?, name: Text) {
  decreases places.size
  claim spelled_as(places, key).has(name)
    == any place in places { key_at(place) == key and name_of(place) == name }

  if places.last() is some(last) { spelled_as_is(places[..places.size - 1], key, name) }
}

proof fn rival_is_there(scene: Scene, place: Place, rival: Text) {
  require rival_at(scene, place) == rival, not place.path.is_empty()
  claim any other: Place {
    are_rivals(other, place) and name_of(other) == rival and is_used(scene.world, other.path)
  }

  staying = staying_in(scene, parent_of(place))
  spelled_as_is(staying, key_at(place), rival)
}

proof fn reason_is_true(scene: Scene, conflict: Conflict) {
  spec place = Place { path: conflict.path }

  require is_well_formed(scene.world),
    is_disputed(scene, place),
    is_reason_at(scene, place, conflict.reason)

  claim has_cause(scene, conflict)

  unfold verdict_at(scene, place)
  if is_clash(scene, place) {
    if conflict.reason is :case_clash(_, rival) { rival_is_there(scene, place, rival) }
  } else if verdict_at(scene, place) is :remove_folder(side, _)
      and conflict.reason is :folder_kept(_, _, obstacles) {
    obstacles_are_true(scene, side, place, obstacles)
  }
}
