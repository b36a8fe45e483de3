// Follows the names in a folder, as the choices in it are planned.

import ./plans { Action }
import ./spelling { key }
import ./trees { Row, TreePath }

pub type FolderNames {
  // This has the key of every name that any tree has, with the spellings that a side still has.
  present: Map<Text, Set<Text>> = Map(),
}

// The paths that neither side has once these ordinary actions are done.
pub fn vacated_by(actions: [Action]) -> Set<TreePath> {
  var vacated = Set<TreePath>()
  for action in actions {
    if action.step is :delete_file(..) | :delete_folder(_) {
      vacated.add(action.path)
    } else {
      _ = vacated.swap_remove(action.path)  // It was only being replaced.
    }
  }

  vacated
}

pub fn FolderNames.new(folder: [Text], rows: [(Text, Row)], vacated: Set<TreePath>) -> FolderNames {
  var names = FolderNames {}
  for (name, row) in rows {
    edit spellings = names.present.get_or_insert(key(name), Set())
    is_on_a_side = row.left is not none or row.right is not none
    if is_on_a_side and not vacated.has(folder + [name]) { spellings.add(name) }
  }

  names
}

// Another spelling of this name that either side still has.
pub fn FolderNames.rival_of(self, name: Str) -> Text? {
  for other in try @present.get(key(name)) {
    if other != name { return other }
  }

  none
}

// Neither side has this name any more.
pub fn FolderNames.vacate(edit self, name: Str) {
  if edit @present.get(key(name)) is some(spellings) { _ = spellings.swap_remove(name) }
}
