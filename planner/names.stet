// Follows the names in a folder, as the choices in it are planned.

import ./plans { Action }
import ./spelling { key }
import ./trees { Row, TreePath }

pub type FolderNames {
  // This has the key of every name that any tree or earlier choice has, with the spellings that a
  // side still has.
  present: Map<Text, Set<Text>> = Map(),
  // The number that a search for a free name last came to, by the keys of the stem and the ending.
  // Without it, each of many spellings of one name would try all the numbers again.
  reached: Map<(Text, Text), Int> = Map(),
}

// The paths that neither side has once these ordinary actions are done.
pub fn vacated_by(actions: [Action]) -> Set<TreePath> {
  var vacated = Set<TreePath>()
  for action in actions {
    if action.step is :delete_file(..) | :delete_folder(_) {
      vacated.add(action.path)
    } else {
      _ = vacated.swap_remove(action.path)  // It was only being replaced.
    }
  }

  vacated
}

pub fn FolderNames.new(folder: [Text], rows: [(Text, Row)], vacated: Set<TreePath>) -> FolderNames {
  var names = FolderNames {}
  for (name, row) in rows {
    edit spellings = names.present.get_or_insert(key(name), Set())
    if row.is_on_a_side() and not vacated.has(folder + [name]) { spellings.add(name) }
  }

  names
}

// Another spelling of this name that either side still has.
pub fn FolderNames.rival_of(self, name: Str) -> Text? {
  for other in try @present.get(key(name)) {
    if other != name { return other }
  }

  none
}

// Neither side has this name any more.
pub fn FolderNames.vacate(edit self, name: Str) {
  if edit @present.get(key(name)) is some(spellings) { _ = spellings.swap_remove(name) }
}

// Both sides now have this name.
pub fn FolderNames.add(edit self, name: Str) { @present.get_or_insert(key(name), Set()).add(name) }

// The first name that's free for an item which has to make way.
pub fn FolderNames.spare_name(edit self, name: Str, is_file: Bool) -> Text {
  (stem, ending) = match name.cut_last('.') {
    (before, some(after)) if is_file and not before.is_empty() => (before, ".{after}")
    else => (name, "")
  }

  edit number = @reached.get_or_insert((key(stem), key(ending)), 1)
  loop {
    spare = if number == 1 {
      "{stem} (conflict){ending}"
    } else {
      "{stem} (conflict {number}){ending}"
    }

    if not @present.has(key(spare)) { return spare }
    number += 1
  }
}
