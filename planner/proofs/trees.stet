// Why a folder's rows are just the names that it holds.

part of trees

// No name is repeated, or could lead anywhere but to an item in this folder.
spec fn are_valid(entries: [Entry]) -> Bool {
  entries.all(entry => is_valid_name(entry.name)) and entries.all_distinct(entry => entry.name)
}

spec fn is_valid_name(name: [u8]) -> Bool {
  name != "" and name != "." and name != ".." and not name.has('/') and not name.has(0)
}

proof fn rows_have_the_names(world: World, folder: [Text], rows: [(Text, Row)]) {
  require are_true_rows(world, folder, rows), are_all_rows(world, folder, rows)
  require every (_, row) in rows { row != Row { left: none, right: none, agreed: none } }
  require every j in 0..rows.size {
    every i in 0..j { rows[i].0 < rows[j].0 }
  }

  claim are_rows_of(world, folder, rows)

  names = rows.map(((name, _)) => name)
  prove every name in names { names_in(world, folder).has(name) } by {
    is_named(world, folder, name)
  }

  prove every name in names_in(world, folder) { names.has(name) } by {
    has_row(world, folder, rows, name)
  }

  same_members_sorted(names, names_in(world, folder), (a, b) => a < b)
}
