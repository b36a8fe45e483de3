// Words for claims about what the trees really hold, whether or not the planner got to see it.

import ./trees { Entry, Item, Row, Tree, TreePath, Trees }

// Every item in the three trees.
pub type World = Map<(Tree, TreePath), Item>

// Whether the trees could be like this, given the listings so far. A listing that failed rules
// nothing out. So a claim about every possible world holds whatever is in such a folder, and code
// that took it for empty wouldn't meet one.
pub spec fn is_possible(world: World) -> Bool {
  is_well_formed(world)
    and every Trees.list(tree, folder) returned listing {
      if listing is :entries(entries) { is_true_listing(world, tree, folder, entries) }
    }
}

// The roots are folders, and only folders hold things.
pub spec fn is_well_formed(world: World) -> Bool {
  row_at(world, []) == Row { left: :folder(none), right: :folder(none), agreed: :folder(none) }
    and every tree: Tree {
      every path: TreePath {
        every depth in 0..path.size {
          if item_at(world, tree, path) is not none {
            item_at(world, tree, path[..depth]) is some(:folder(_))
          }
        }
      }
    }
}

pub spec fn is_true_listing(world: World, tree: Tree, folder: [Text], entries: [Entry]) -> Bool {
  every entry in entries { item_at(world, tree, folder + [entry.name]) == entry.item }
    and every name: Text {
      item_at(world, tree, folder + [name]) is none or any entry in entries { entry.name == name }
    }
}

pub spec fn item_at(world: World, tree: Tree, path: [Text]) -> Item? { world.get((tree, path)) }

pub spec fn row_at(world: World, path: [Text]) -> Row {
  Row {
    left: item_at(world, :left, path),
    right: item_at(world, :right, path),
    agreed: item_at(world, :agreed, path),
  }
}

pub spec fn are_true_rows(world: World, folder: [Text], rows: [(Text, Row)]) -> Bool {
  every (name, row) in rows { row == row_at(world, folder + [name]) }
}

pub spec fn are_all_rows(world: World, folder: [Text], rows: [(Text, Row)]) -> Bool {
  every name: Text {
    row_at(world, folder + [name]) == Row { left: none, right: none, agreed: none }
      or any (listed, _) in rows { listed == name }
  }
}

pub proof fn has_row(world: World, folder: [Text], rows: [(Text, Row)], name: Text) {
  require are_all_rows(world, folder, rows)
  require row_at(world, folder + [name]) != Row { left: none, right: none, agreed: none }
  claim any (listed, _) in rows { listed == name }
}
