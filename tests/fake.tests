// Three trees in memory, for tests to plan on.

import /planner/fingerprints
import /planner/plans { Action }
import /planner/trees { Entry, Fingerprint, Item, Listing, Tree, TreePath, Trees }

// Every item in a tree but its root.
pub type Snapshot = Map<TreePath, Item>

pub data FakeTrees {
  left: Snapshot,
  agreed: Snapshot,
  right: Snapshot,
  unlistable: Set<(Tree, TreePath)> = Set(),
  has_fingerprints: Bool = false,
  // The patterns to plan with. The models have no matcher, so give them none with a star.
  ignored: List<Text> = [],
}

pub FakeTrees is Trees {
  fn list(self, tree: Tree, folder: [Text]) -> Listing {
    if @is_ignored(folder) { panic("asked to list something that's ignored") }
    if @unlistable.has((tree, copy folder)) { return :failed("denied") }

    items = @of(tree)
    if not folder.is_empty() and items.get(folder) is not some(:folder(_)) {
      panic("asked to list something that isn't a folder")
    }

    :entries(@entries(tree, folder))
  }
}

fn FakeTrees.entries(self, tree: Tree, folder: [Text]) -> List<Entry> {
  @of(tree).filter_map((path, item) => {
    if parent(path) != folder { return none }
    is_folder = item is :folder(_)
    Entry {
      name: path[path.size - 1],
      item: if is_folder { :folder(@fingerprint(tree, path)) } else { item },
    }
  })
}

fn FakeTrees.fingerprint(self, tree: Tree, folder: [Text]) -> Fingerprint? {
  if not @has_fingerprints or @unlistable.has((tree, copy folder)) { return none }
  fingerprints.of_folder(@entries(tree, folder))
}

pub fn FakeTrees.of(self, tree: Tree) -> Snapshot {
  match tree {
    :left => @left
    :right => @right
    :agreed => @agreed
  }
}

pub fn FakeTrees.paths(self) -> List<TreePath> {
  Set.of(@left.keys() + @agreed.keys() + @right.keys()).keys().sorted()
}

pub fn FakeTrees.without_listing(self, tree: Tree, path: Str) -> FakeTrees {
  var trees = self
  trees.unlistable.add((tree, at(path)))
  trees
}

pub fn FakeTrees.ignoring(self, names: Str) -> FakeTrees {
  FakeTrees { ..self, ignored: names.words().map(name => "{name}") }
}

// Whether the path is at or inside something that's ignored.
pub fn FakeTrees.is_ignored(self, path: [Text]) -> Bool { path.any(name => @ignored.has(name)) }

// Each tree is written as in "a=1 d/ d/b=2 s?", which has two files with their contents, a folder
// and something unreadable.
pub fn fake(left: Str, agreed: Str, right: Str) -> FakeTrees {
  FakeTrees { left: snapshot(left), agreed: snapshot(agreed), right: snapshot(right) }
}

fn snapshot(words: Str) -> Snapshot {
  var items = Snapshot()
  for word in words.words() {
    if word.cut('=') is (path, some(contents)) {
      items[at(path)] = :file(copy contents.bytes)
    } else if word.strip_suffix("?") is some(path) {
      items[at(path)] = :unreadable("socket")
    } else {
      items[at(word.trim_suffix("/"))] = :folder(none)
    }
  }

  items
}

pub fn at(path: Str) -> TreePath {
  if path.is_empty() { [] } else { path.split('/').map(name => "{name}") }
}

pub fn parent(path: [Text]) -> [Text] { path[..path.size - 1] }

// A path is within itself.
pub fn is_within(path: [Text], folder: [Text]) -> Bool { path.first_items(folder.size) == folder }

// Whether two paths are in one folder, and their names differ only in case.
pub fn are_rivals(a: [Text], b: [Text]) -> Bool {
  a != b and parent(a) == parent(b) and plain(a[a.size - 1]) == plain(b[b.size - 1])
}

// Whether one path is within the other, if all the spellings of a name count as one.
pub fn are_nested(a: [Text], b: [Text]) -> Bool {
  (x, y) = (a.map(name => plain(name)), b.map(name => plain(name)))
  is_within(x, y) or is_within(y, x)
}

// This knows just the letters that the tests use, so that it owes nothing to the planner's way.
fn plain(name: Str) -> Text {
  name.lower_ascii().replace("ß", "ss").replace("\u{c9}", "\u{e9}").replace("e\u{301}", "\u{e9}")
}

// Writes each action in a few words, for a test to compare.
pub fn brief(actions: [Action]) -> List<Text> {
  actions.map(action => {
    path = action.path.join("/")
    match action.step {
      :copy_file(to, _, none) => "copy {path} to {to}"
      :copy_file(to, _, some(_)) => "overwrite {path} on {to}"
      :make_folder(on) => "make {path}/ on {on}"
      :delete_file(on, _) => "delete {path} on {on}"
      :delete_folder(on) => "delete {path}/ on {on}"
      :record_file(_) => "record {path}"
      :record_folder => "record {path}/"
      :forget => "forget {path}"
      :restore_folder(on) => "restore {path}/ on {on}"
      :rename(on, to, _) => "rename {path} to {to.join("/")} on {on}"
    }
  })
}
