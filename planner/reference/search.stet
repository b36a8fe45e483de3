// The reference's account of a folder that one side has deleted or replaced.

part of reference

// What's looked at before the side's item at this place is deleted, from the inside out.
pub spec fn searched(scene: Scene, side: Side, place: Place) -> [Place] {
  opaque

  searched_down(scene, side, place, levels_below(place))
}

spec fn searched_down(scene: Scene, side: Side, place: Place, levels: Int) -> [Place] {
  decreases levels

  if levels <= 0 or not is_searchable(scene, side, place) { return [place] }
  children(scene.world, place).flat_map(child => searched_down(scene, side, child, levels - 1))
    + [place]
}

pub proof fn searched_unfolds(scene: Scene, side: Side, place: Place) {
  claim searched(scene, side, place)
    == if is_searchable(scene, side, place) {
      children(scene.world, place).flat_map(child => searched(scene, side, child)) + [place]
    } else {
      [place]
    }

  inside = children(scene.world, place)
  prove inside.is_empty() or levels_below(place) > 0

  flat_map_same(
    inside,
    child => searched(scene, side, child),
    inside,
    child => searched_down(scene, side, child, levels_below(place) - 1),
  )
}

pub spec fn is_searchable(scene: Scene, side: Side, place: Place) -> Bool {
  on_side(scene.world, side, place.path) is some(:folder(_))
    and item_at(scene.world, :agreed, place.path) is some(:folder(_))
    and can_list(scene, place.path)
    and not is_ignored(scene, place)
}

pub spec fn is_obstacle(scene: Scene, side: Side, place: Place) -> Bool {
  not is_as_agreed(scene.world, side, place.path)
    or (on_side(scene.world, side, place.path) is some(:folder(_))
      and not can_list(scene, place.path))
    or (on_side(scene.world, side, place.path) is not none and is_ignored(scene, place))
}

pub spec fn obstacles_among(scene: Scene, side: Side, places: [Place]) -> [Place] {
  places.filter(place => is_obstacle(scene, side, place))
}

// The obstacles are those at these places, in this order.
pub spec fn are_obstacles(
  scene: Scene,
  side: Side,
  obstacles: [Obstacle],
  places: [Place],
) -> Bool {
  obstacles.size == places.size
    and every at, obstacle in obstacles { describes(scene, side, obstacle, places[at]) }
}

pub spec fn describes(scene: Scene, side: Side, obstacle: Obstacle, place: Place) -> Bool {
  if is_ignored(scene, place) { return obstacle is :ignored(path) and path == place.path }
  match obstacle {
    :changed(path) => path == place.path and not is_as_agreed(scene.world, side, path)
    :unlisted(path, faults) => path == place.path
      and is_as_agreed(scene.world, side, path)
      and are_faults_at(scene, path, faults)
    :ignored(_) => false
  }
}

pub spec fn deletions(world: World, side: Side, places: [Place]) -> [Action] {
  places.flat_map(place => deletion(world, side, place))
}

pub spec fn deletion(world: World, side: Side, place: Place) -> [Action] {
  match on_side(world, side, place.path) {
    some(:file(version)) => [Action { path: place.path, step: :delete_file(on: side, version) }]
    some(:folder(_)) => [Action { path: place.path, step: :delete_folder(on: side) }]
    else => []
  }
}
