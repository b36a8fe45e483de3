// Why a folder's rows are just the names that it holds.

part of trees

// No name is repeated, or could lead anywhere but to an item in this folder.
spec fn are_valid(entries: [Entry]) -> Bool {
  entries.all(entry => is_valid_name(entry.name)) and entries.all_distinct(entry => entry.name)
}

spec fn is_valid_name(name: [u8]) -> Bool {
  name != "" and name != "." and name != ".." and not name.has('/') and not name.has(0)
}

proof fn rows_have_the_names(world: World, folder: Place, rows: [(Text, Row)]) {
  require are_true_rows(world, folder.path, rows), are_all_rows(world, folder.path, rows)
  require every (_, row) in rows { row != Row { left: none, right: none, agreed: none } }
  require every j in 0..rows.size {
    every i in 0..j { rows[i].0 < rows[j].0 }
  }

  claim are_rows_of(folder, rows, children(world, folder))

  inside = children(world, folder)
  names = rows.map(((name, _)) => name)
  wanted = inside.map(child => name_of(child))
  prove every (name, _) in rows { wanted.has(name) } by {
    is_among_children(world, folder, Place { path: folder.path + [name] })
  }

  prove every child in inside { names.has(name_of(child)) } by {
    has_row(world, folder.path, rows, name_of(child))
  }

  same_members_sorted(names, wanted, (a, b) => a < b)
}
