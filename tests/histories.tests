// Makes trees from generated edits. There are few names and versions, so that edits often meet.

import /planner/trees { Item, Tree, TreePath }
import ./fake { FakeTrees, Snapshot }
import ./tool { put }

// The four names that a history uses. These are two pairs of spellings, or else three spellings of
// one name and another that only looks like it.
pub table Alphabet | names: [Str; 4] {
  ascii            | ["a", "A", "b", "B"]
  folded           | ["ss", "SS", "ß", "s"]
  accents          | ["\u{e9}", "\u{c9}", "e\u{301}", "e"]
}

pub type Name = first | second | third | fourth
pub type Spot = top(Name) | second(Name, Name) | third(Name, Name, Name)
pub type Change = write_one | write_two | write_three | make_folder | delete | spoil
pub type Author = left | right | both
pub data Edit { spot: Spot, change: Change }

pub data History {
  alphabet: Alphabet,
  // These make the agreed tree.
  earlier: List<Edit>,
  later: List<(Author, Edit)>,
  // Each number picks one of the folders inside the tree.
  unlistable: List<(Tree, u8)>,
  unlistable_root: Tree,
}

pub fn History.trees(self) -> FakeTrees {
  var agreed = Snapshot()
  for each_edit in @earlier { apply(edit agreed, @alphabet, each_edit) }

  var trees = FakeTrees { left: agreed, agreed, right: agreed }
  for (author, each_edit) in @later {
    if author is not :right { apply(edit trees.left, @alphabet, each_edit) }
    if author is not :left { apply(edit trees.right, @alphabet, each_edit) }
  }

  for (tree, pick) in @unlistable {
    folders =
      trees.of(tree).filter_map((path, item) => if item is :folder(_) { path } else { none })
    if not folders.is_empty() {
      trees.unlistable.add((tree, folders[Int(pick) % folders.size]))
    }
  }

  trees
}

// This is apart from `trees`, since a root that can't be listed hides all the rest of a history.
pub fn History.trees_with_failed_root(self) -> FakeTrees {
  @trees().without_listing(@unlistable_root, "")
}

// The two names may be the same.
pub fn History.trees_ignoring(self, names: [Name; 2]) -> FakeTrees {
  FakeTrees { ..@trees(), ignored: names.map(name => "{@alphabet.names[Int(name)]}") }
}

fn apply(edit items: Snapshot, alphabet: Alphabet, change: Edit) {
  path = path_of(alphabet, change.spot)
  for depth in 1..path.size {
    if items.get(path[..depth]) != :folder(none) { put(edit items, path[..depth], :folder(none)) }
  }

  put(edit items, path, item_after(change.change))
}

table item_after(change: Change) -> Item? {
  :write_one   => :file([1])
  :write_two   => :file([2])
  :write_three => :file([3])
  :make_folder => :folder(none)
  :delete      => none
  :spoil       => :unreadable("socket")
}

fn path_of(alphabet: Alphabet, spot: Spot) -> TreePath {
  names: List<Name> = match spot {
    :top(x) => [x]
    :second(x, y) => [x, y]
    :third(x, y, z) => [x, y, z]
  }

  names.map(name => "{alphabet.names[Int(name)]}")
}
