// Makes trees from generated edits. There are few names and versions, so that edits often meet.

import /planner/trees { Item, Tree, TreePath }
import ./fake { FakeTrees, Snapshot }
import ./tool { put }

pub type Name = a | upper_a | b
pub type Spot = top(Name) | second(Name, Name) | third(Name, Name, Name)
pub type Change = write_one | write_two | write_three | make_folder | delete | spoil
pub type Author = left | right | both
pub data Edit { spot: Spot, change: Change }

pub data History {
  // These make the agreed tree.
  earlier: List<Edit>,
  later: List<(Author, Edit)>,
  // Each number picks one of the folders that the tree has.
  unlistable: List<(Tree, u8)>,
}

pub fn History.trees(self) -> FakeTrees {
  var agreed = Snapshot()
  for each_edit in @earlier { apply(edit agreed, each_edit) }

  var trees = FakeTrees { left: agreed, agreed, right: agreed }
  for (author, each_edit) in @later {
    if author is not :right { apply(edit trees.left, each_edit) }
    if author is not :left { apply(edit trees.right, each_edit) }
  }

  for (tree, pick) in @unlistable {
    folders =
      trees.of(tree).filter_map((path, item) => if item is :folder(_) { path } else { none })
    if not folders.is_empty() {
      trees.unlistable.add((tree, folders[Int(pick) % folders.size]))
    }
  }

  trees
}

fn apply(edit items: Snapshot, change: Edit) {
  path = path_of(change.spot)
  for depth in 1..path.size {
    if items.get(path[..depth]) != :folder(none) { put(edit items, path[..depth], :folder(none)) }
  }

  put(edit items, path, item_after(change.change))
}

table item_after(change: Change) -> Item? {
  :write_one   => :file([1])
  :write_two   => :file([2])
  :write_three => :file([3])
  :make_folder => :folder(none)
  :delete      => none
  :spoil       => :unreadable("socket")
}

fn path_of(spot: Spot) -> TreePath {
  names: List<Name> = match spot {
    :top(x) => [x]
    :second(x, y) => [x, y]
    :third(x, y, z) => [x, y, z]
  }

  names.map(name => if name is :upper_a { "A" } else { "{name}" })
}
