// Keeps what the walk was told, so that its conflicts can be looked into afterward.

import ./patterns { Patterns }
import ./plans { Plan }
import ./trees { Contents, Item, Listing, Row, Tree, TreePath, Trees, read_folder }
import ./walk { plan_trees }

// It stands between the planner and the tool, so that no folder is listed twice. A conflict, its
// code and the actions that settle it then all come from one view of the trees.
pub type Survey {
  pub readonly patterns: Patterns,
  listings: Map<(Tree, TreePath), Listing> = Map(),
  // Many conflicts can share a folder, so each of those folders is lined up just once.
  lined_up: Map<TreePath, Map<Text, Row>> = Map(),
}

Survey is Trees {
  fn list(edit self, tree: Tree, folder: [Text]) -> Listing {
    @listings.get_or_insert_by((tree, copy folder), () => Trees.list(tree, folder))
  }
}

pub fn Survey.new(patterns: Patterns) -> Survey { Survey { patterns } }

pub fn Survey.plan(edit self) -> Plan {
  patterns = @patterns
  with Trees = edit self { plan_trees(patterns) }
}

pub fn Survey.read_folder(edit self, path: [Text], row: Row) -> Contents {
  with Trees = edit self { read_folder(path, row) }
}

// What the trees have at a path that the walk came to.
pub fn Survey.row_at(edit self, path: [Text]) -> Row {
  (folder, name) = split_last(path)
  if not @lined_up.has(folder) {
    rows = @rows_in(folder)
    @lined_up[copy folder] = Map.of_pairs(rows)
  }

  @lined_up.get(folder)?.get(name) else panic("some tree has it")
}

// What the trees have in a folder that the walk went into, in order of name.
pub fn Survey.rows_in(edit self, folder: [Text]) -> List<(Text, Row)> {
  row = Row {
    left: @listed(:left, folder),
    right: @listed(:right, folder),
    agreed: @listed(:agreed, folder),
  }

  :rows(rows) = @read_folder(folder, row) else panic("the walk listed this folder")
  rows
}

// The walk lists a folder in just those trees that have it.
fn Survey.listed(self, tree: Tree, folder: [Text]) -> Item? {
  if @listings.has((tree, copy folder)) { :folder(none) } else { none }
}

// The folder that an item is in, and its name.
pub fn split_last(path: [Text]) -> ([Text], Str) {
  name = path.last() else panic("a root is in no folder")
  (path[..path.size - 1], name)
}
