// Why the search of a deleted folder finds just what the reference does.

part of removal

spec fn to_search(scene: Scene, side: Side, pending: [(TreePath, Row)]) -> [Place] {
  pending.flat_map(item => searched(scene, side, Place { path: item.0 }))
}

// The search runs backward, so what's done is the end of it.
spec fn is_left_to_search(
  scene: Scene,
  side: Side,
  root: Place,
  pending: [(TreePath, Row)],
  done: [Place],
) -> Bool {
  to_search(scene, side, pending) + done == searched(scene, side, root)
    and every (path, row) in pending { row == row_at(scene.world, path) }
}

spec fn has_found(
  scene: Scene,
  side: Side,
  done: [Place],
  actions: [Action],
  obstacles: [Obstacle],
) -> Bool {
  are_obstacles(scene, side, obstacles.reversed(), obstacles_among(scene, side, done))
    and (not obstacles.is_empty() or actions.reversed() == deletions(scene.world, side, done))
}

proof fn search_moves_on(
  scene: Scene,
  side: Side,
  root: Place,
  here: Place,
  row: Row,
  rest: [(TreePath, Row)],
  done: [Place],
) {
  require is_left_to_search(scene, side, root, rest + [(here.path, row)], done)
  require not is_searchable(scene, side, here)
  claim is_left_to_search(scene, side, root, rest, [here] + done)

  searched_unfolds(scene, side, here)
}

proof fn search_goes_inside(
  scene: Scene,
  side: Side,
  root: Place,
  here: Place,
  row: Row,
  rows: [(Text, Row)],
  rest: [(TreePath, Row)],
  after: [(TreePath, Row)],
  done: [Place],
) {
  require is_left_to_search(scene, side, root, rest + [(here.path, row)], done)
  require is_searchable(scene, side, here),
    are_rows_in(scene.world, here, rows),
    is_opened(here.path, rows, rest, after)
  claim is_left_to_search(scene, side, root, after, [here] + done)

  added = after[rest.size..]
  inside = children(scene.world, here)

  flat_map_same(
    added,
    item => searched(scene, side, Place { path: item.0 }),
    inside,
    child => searched(scene, side, child),
  )
  prove after == rest + added
  searched_unfolds(scene, side, here)
}

proof fn finds_one_more(
  scene: Scene,
  side: Side,
  here: Place,
  done: [Place],
  earlier_actions: [Action],
  actions: [Action],
  earlier_obstacles: [Obstacle],
  obstacles: [Obstacle],
) {
  require has_found(scene, side, done, earlier_actions, earlier_obstacles)
  require earlier_actions.is_prefix_of(actions), earlier_obstacles.is_prefix_of(obstacles)
  require if is_obstacle(scene, side, here) {
    obstacles.size == earlier_obstacles.size + 1
      and describes(scene, side, obstacles[earlier_obstacles.size], here)
  } else {
    obstacles == earlier_obstacles
      and actions[earlier_actions.size..].reversed() == deletion(scene.world, side, here)
  }

  claim has_found(scene, side, [here] + done, actions, obstacles)
}
