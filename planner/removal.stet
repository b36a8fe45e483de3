// Plans the deletion of a whole folder, which happens in full or not at all.

part proofs/removal

import ./plans { Action, Obstacle }
import ./safety { across_from, are_safe, is_all_as_agreed, is_as_agreed, is_called_for, on_side }
import ./trees { Row, Side, TreePath, read_folder }
import ./world { World, are_all_rows, are_true_rows, has_row, is_possible, is_well_formed, row_at }

pub type Removal = cleared(List<Action>) | blocked(List<Obstacle>)

// Looks at everything in `side`'s folder at `root`, which the other side no longer has. It doesn't
// go by folders' fingerprints, so a stale one can't cost a file.
pub fn plan_removal(side: Side, root: [Text], root_row: Row) -> Removal {
  claim every world: World {
    if is_removing(world, side, root, root_row) and result is :cleared(actions) {
      is_all_as_agreed(world, side, root) and are_safe(world, actions)
    }
  }

  var actions = List<Action>(), obstacles = List<Obstacle>()
  var pending: List<(TreePath, Row)> = [(root, root_row)]
  while pending.pop() is some((path, row)) {
    invariant every (path, _) in pending { root.is_prefix_of(path) }
    invariant every action in actions {
      root.is_prefix_of(action.path) and deletes_on(side, action)
    }

    invariant every world: World {
      if is_removing(world, side, root, root_row) { are_due(world, side, pending) }
    }

    invariant every world: World {
      if is_removing(world, side, root, root_row) {
        every action in actions { is_called_for(world, action.path, action.step) }
      }
    }

    invariant every world: World {
      if is_removing(world, side, root, root_row) and obstacles.is_empty() {
        is_checked_except(world, side, root, pending)
      }
    }

    match (row.on(side), row.agreed) {
      (none, _) => {}  // Both sides deleted it, and it's forgotten along with its folder.
      (some(:file(version)), some(:file(agreed))) if version == agreed =>
        actions.push(Action { path, step: :delete_file(on: side, version) })
      (some(:folder(_)), some(:folder(_))) => match read_folder(path, row) {
        :rows(rows) => {
          spec rest = pending
          pending.append(rows.map(((name, inner)) => (path + [name], inner)))
          prove every world: World {
            if is_removing(world, side, root, root_row) { are_due(world, side, pending) }
          } by {
            inner_rows_are_due(world, side, path, row, rows, rest, pending)
          }

          prove every world: World {
            if is_removing(world, side, root, root_row) and obstacles.is_empty() {
              is_checked_except(world, side, root, pending)
            }
          } by {
            opening_skips_nothing(world, side, root, path, row, rows, rest, pending)
          }

          actions.push(Action { path, step: :delete_folder(on: side) })
        }
        :unlisted(faults) => obstacles.push(:unlisted(path, faults))
      }
      else => obstacles.push(:changed(path))
    }
  }

  // Both were found with the last name first, and each folder before its contents.
  actions.reverse()
  obstacles.reverse()
  if obstacles.is_empty() { :cleared(actions) } else { :blocked(obstacles) }
}
