// Plans the deletion of a whole folder, which happens in full or not at all.

part proofs/removal, proofs/search

import ./patterns { Patterns }
import ./plans { Action, Obstacle }
import ./reference {
  are_obstacles, deletion, deletions, describes, is_obstacle, is_searchable, obstacles_among,
  searched, searched_unfolds,
}
import ./safety { across_from, are_safe, is_all_as_agreed, is_as_agreed, is_called_for, on_side }
import ./scene { Place, Scene, children, fits_call, is_ignored }
import ./trees { Row, Side, TreePath, Trees, are_rows_in, read_folder }
import ./world { World, are_all_rows, are_true_rows, has_row, is_possible, is_well_formed, row_at }

pub type Removal = cleared(List<Action>) | blocked(List<Obstacle>)

pub spec fn is_removal(scene: Scene, side: Side, places: [Place], removal: Removal) -> Bool {
  in_the_way = obstacles_among(scene, side, places)
  match removal {
    :cleared(actions) => in_the_way.is_empty() and actions == deletions(scene.world, side, places)
    :blocked(obstacles) =>
      not in_the_way.is_empty() and are_obstacles(scene, side, obstacles, in_the_way)
  }
}

// Looks at everything in `side`'s folder at `root`, which the other side no longer has. It doesn't
// go by folders' fingerprints, so a stale one can't cost a file.
pub fn plan_removal(patterns: Patterns, side: Side, root: [Text], root_row: Row) -> Removal {
  spec top = Place { path: root }

  proved require patterns.allows(root)
  claim before Trees.list(_, listed) { patterns.allows(listed) }

  claim every world: World {
    if is_removing(world, side, root, root_row) and result is :cleared(actions) {
      is_all_as_agreed(world, side, root) and are_safe(world, actions)
    }
  }

  claim every scene: Scene {
    if fits_call(scene, patterns) and root_row == row_at(scene.world, root) {
      is_removal(scene, side, searched(scene, side, top), result)
    }
  }

  spec var done: [Place] = []
  var actions = List<Action>(), obstacles = List<Obstacle>()
  var pending: List<(TreePath, Row)> = [(root, root_row)]
  while pending.pop() is some((path, row)) {
    invariant every (path, _) in pending { root.is_prefix_of(path) }
    invariant every (path, _) in pending { patterns.allows(path[..max(path.size - 1, 0)]) }
    invariant every action in actions {
      root.is_prefix_of(action.path) and deletes_on(side, action)
    }

    invariant every world: World {
      if is_removing(world, side, root, root_row) { are_due(world, side, pending) }
    }

    invariant every world: World {
      if is_removing(world, side, root, root_row) {
        every action in actions { is_called_for(world, action.path, action.step) }
      }
    }

    invariant every world: World {
      if is_removing(world, side, root, root_row) and obstacles.is_empty() {
        is_checked_except(world, side, root, pending)
      }
    }

    invariant every scene: Scene {
      if fits_call(scene, patterns) and root_row == row_at(scene.world, root) {
        is_left_to_search(scene, side, top, pending, done)
      }
    }

    invariant every scene: Scene {
      if fits_call(scene, patterns) and root_row == row_at(scene.world, root) {
        has_found(scene, side, done, actions, obstacles)
      }
    }

    spec here = Place { path }
    spec (rest, earlier_actions, earlier_obstacles) = (pending, actions, obstacles)
    match (row.on(side), row.agreed) {
      (none, _) => {}  // Both sides deleted it, and it's forgotten along with its folder.
      _ if path.last() is some(name) and patterns.matches(name) => obstacles.push(:ignored(path))
      (some(:file(version)), some(:file(agreed))) if version == agreed =>
        actions.push(Action { path, step: :delete_file(on: side, version) })
      (some(:folder(_)), some(:folder(_))) => match read_folder(path, row) {
        :rows(rows) => {
          pending.append(rows.map(((name, inner)) => (path + [name], inner)))
          prove every world: World {
            if is_removing(world, side, root, root_row) { are_due(world, side, pending) }
          } by {
            inner_rows_are_due(world, side, path, row, rows, rest, pending)
          }

          prove every world: World {
            if is_removing(world, side, root, root_row) and obstacles.is_empty() {
              is_checked_except(world, side, root, pending)
            }
          } by {
            opening_skips_nothing(world, side, root, path, row, rows, rest, pending)
          }

          prove every scene: Scene {
            if fits_call(scene, patterns) and root_row == row_at(scene.world, root) {
              is_left_to_search(scene, side, top, pending, [here] + done)
            }
          } by {
            search_goes_inside(scene, side, top, here, row, rows, rest, pending, done)
          }

          actions.push(Action { path, step: :delete_folder(on: side) })
        }
        :unlisted(faults) => obstacles.push(:unlisted(path, faults))
      }
      else => obstacles.push(:changed(path))
    }

    prove every scene: Scene {
      if fits_call(scene, patterns) and root_row == row_at(scene.world, root) {
        is_left_to_search(scene, side, top, pending, [here] + done)
      }
    } by {
      if not is_searchable(scene, side, here) {
        search_moves_on(scene, side, top, here, row, rest, done)
      }
    }

    prove every scene: Scene {
      if fits_call(scene, patterns) and root_row == row_at(scene.world, root) {
        has_found(scene, side, [here] + done, actions, obstacles)
      }
    } by {
      finds_one_more(
        scene, side, here, done, earlier_actions, actions, earlier_obstacles, obstacles,
      )
    }

    spec done = [here] + done
  }

  // Both were found with the last name first, and each folder before its contents.
  actions.reverse()
  obstacles.reverse()
  if obstacles.is_empty() { :cleared(actions) } else { :blocked(obstacles) }
}
