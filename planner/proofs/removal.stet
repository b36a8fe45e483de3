// Why a folder's deletion is safe.

part of removal

spec fn is_removing(world: World, side: Side, root: [Text], row: Row) -> Bool {
  is_possible(world) and is_due(world, side, root, row)
}

// The row is true, and the other side has nothing there, unless a file has replaced a folder.
spec fn is_due(world: World, side: Side, path: [Text], row: Row) -> Bool {
  row == row_at(world, path) and match across_from(world, side, path) {
    none => true
    some(:file(_)) => on_side(world, side, path) is some(:folder(_))
    else => false
  }
}

spec fn deletes_on(side: Side, action: Action) -> Bool {
  action.step is :delete_file(on, _) | :delete_folder(on) and on == side
}

spec fn are_due(world: World, side: Side, pending: [(TreePath, Row)]) -> Bool {
  every (path, row) in pending { is_due(world, side, path, row) }
}

// Everything in the folder is as agreed, or is inside something that's still to be looked at.
spec fn is_checked_except(
  world: World,
  side: Side,
  root: [Text],
  pending: [(TreePath, Row)],
) -> Bool {
  every inner: TreePath {
    if root.is_prefix_of(inner) {
      is_as_agreed(world, side, inner) or any (path, _) in pending { path.is_prefix_of(inner) }
    }
  }
}

// `after` is `rest`, and then the rows inside `folder`.
spec fn is_opened(
  folder: [Text],
  rows: [(Text, Row)],
  rest: [(TreePath, Row)],
  after: [(TreePath, Row)],
) -> Bool {
  after.size == rest.size + rows.size
    and rest.is_prefix_of(after)
    and every at, (name, row) in rows {
      after[rest.size + at].0 == folder + [name] and after[rest.size + at].1 == row
    }
}

proof fn inner_rows_are_due(
  world: World,
  side: Side,
  folder: [Text],
  row: Row,
  rows: [(Text, Row)],
  rest: [(TreePath, Row)],
  after: [(TreePath, Row)],
) {
  require is_well_formed(world),
    are_true_rows(world, folder, rows),
    is_opened(folder, rows, rest, after)
  require is_due(world, side, folder, row), are_due(world, side, rest)
  claim are_due(world, side, after)

  prove every at in rest.size..after.size { is_due(world, side, after[at].0, after[at].1) } by {
    prove after[at].0 == folder + [rows[at - rest.size].0]
  }
}

proof fn opening_skips_nothing(
  world: World,
  side: Side,
  root: [Text],
  folder: TreePath,
  row: Row,
  rows: [(Text, Row)],
  rest: [(TreePath, Row)],
  after: [(TreePath, Row)],
) {
  require is_well_formed(world),
    are_all_rows(world, folder, rows),
    is_opened(folder, rows, rest, after)
  require is_as_agreed(world, side, folder),
    is_checked_except(world, side, root, rest + [(folder, row)])
  claim is_checked_except(world, side, root, after)

  prove every inner: TreePath {
    if folder.is_prefix_of(inner) and not is_as_agreed(world, side, inner) {
      any (path, _) in after { path.is_prefix_of(inner) }
    }
  } by {
    a_row_leads_to(world, side, folder, rows, rest, after, inner)
  }
}

proof fn a_row_leads_to(
  world: World,
  side: Side,
  folder: [Text],
  rows: [(Text, Row)],
  rest: [(TreePath, Row)],
  after: [(TreePath, Row)],
  inner: TreePath,
) {
  require is_well_formed(world),
    are_all_rows(world, folder, rows),
    is_opened(folder, rows, rest, after)
  require folder.is_prefix_of(inner), folder != inner, on_side(world, side, inner) is not none
  claim any (path, _) in after { path.is_prefix_of(inner) }

  name = inner[folder.size]
  has_row(world, folder, rows, name)
}
