// Plans the deletion of a whole folder, which happens in full or not at all.

import ./plans { Action, Obstacle }
import ./trees { Row, Side, TreePath, read_folder }

pub type Removal = cleared(List<Action>) | blocked(List<Obstacle>)

// Looks at everything in `side`'s folder at `root`, which the other side no longer has. It doesn't
// go by folders' fingerprints, so a stale one can't cost a file.
pub fn plan_removal(side: Side, root: [Text], root_row: Row) -> Removal {
  var actions = List<Action>(), obstacles = List<Obstacle>()
  var pending: List<(TreePath, Row)> = [(root, root_row)]
  while pending.pop() is some((path, row)) {
    match (row.on(side), row.agreed) {
      (none, _) => {}  // Both sides deleted it, and it's forgotten along with its folder.
      (some(:file(version)), some(:file(agreed))) if version == agreed =>
        actions.push(Action { path, step: :delete_file(on: side, version) })
      (some(:folder(_)), some(:folder(_))) => match read_folder(path, row) {
        :rows(rows) => {
          for (name, inner) in rows { pending.push((path + [name], inner)) }
          actions.push(Action { path, step: :delete_folder(on: side) })
        }
        :unlisted(faults) => obstacles.push(:unlisted(path, faults))
      }
      else => obstacles.push(:changed(path))
    }
  }

  // Both were found with the last name first, and each folder before its contents.
  actions.reverse()
  obstacles.reverse()
  if obstacles.is_empty() { :cleared(actions) } else { :blocked(obstacles) }
}
