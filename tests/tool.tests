// Does a plan's actions on fake trees, and fails the test if one doesn't find what it expects.

import /planner/plans { Action, Plan }
import /planner/trees { Item, Side, Tree }
import ./fake { FakeTrees, Snapshot, are_rivals, is_within, parent }

pub fn after(trees: FakeTrees, actions: [Action]) -> FakeTrees {
  var changed = trees
  for action in actions { perform(edit changed, action) }
  changed
}

// At no point does a side get a name that it didn't have, beside another spelling of it.
pub fn expect_no_new_clash(trees: FakeTrees, planned: Plan) {
  var now = trees
  for action in planned.actions {
    now = after(now, [action])
    path = if action.step is :rename(_, to, _) { to } else { action.path }
    for tree in [Tree.left, Tree.right] {
      if now.of(tree).has(path) and not trees.of(tree).has(path) {
        expect not now.of(tree).any((other, _) => are_rivals(other, path))
      }
    }
  }
}

fn perform(edit trees: FakeTrees, action: Action) {
  path = action.path
  match action.step {
    :copy_file(to, version, replacing) => {
      expect side(trees, to.other()).get(path) == :file(version)
      if replacing is some(before) { delete(edit trees, to, path, :file(before)) }
      create(edit trees, to, path, :file(version))
    }
    :make_folder(on) | :restore_folder(on) => {
      expect side(trees, on.other()).get(path) == :folder(none)
      create(edit trees, on, path, :folder(none))
    }
    :delete_file(on, version) => delete(edit trees, on, path, :file(version))
    :delete_folder(on) => delete(edit trees, on, path, :folder(none))
    :record_file(version) => record_both(edit trees, path, :file(version))
    :record_folder => record_both(edit trees, path, :folder(none))
    :forget => record_both(edit trees, path, none)
    :rename(on, to, version) => {
      rename(edit trees, on, path, to, if version is some(it) { :file(it) } else { :folder(none) })
    }
  }
}

fn side(trees: FakeTrees, which: Side) -> Snapshot {
  if which is :left { trees.left } else { trees.right }
}

fn create(edit trees: FakeTrees, on: Side, path: [Text], item: Item) {
  edit items = if on is :left { trees.left } else { trees.right }
  expect not items.has(path)
  put(edit items, path, item)
  put(edit trees.agreed, path, item)
}

fn delete(edit trees: FakeTrees, on: Side, path: [Text], item: Item) {
  edit items = if on is :left { trees.left } else { trees.right }
  expect items.get(path) == item
  expect not items.any((inner, _) => parent(inner) == path)
  put(edit items, path, none)

  // A choice can delete inside a folder that the record doesn't have.
  if trees.agreed.has(path) { put(edit trees.agreed, path, none) }
}

fn rename(edit trees: FakeTrees, on: Side, path: [Text], to: [Text], item: Item) {
  edit items = if on is :left { trees.left } else { trees.right }
  expect items.get(path) == item and not items.has(to) and parent(to) == parent(path)
  items = Map.of_pairs(items.map((inner, found) => {
    (if is_within(inner, path) { to + inner[path.size..] } else { inner }, found)
  }))

  put(edit trees.agreed, path, none)
}

fn record_both(edit trees: FakeTrees, path: [Text], item: Item?) {
  expect trees.left.get(path) == item and trees.right.get(path) == item
  put(edit trees.agreed, path, item)
}

// Replaces what's at the path, along with all that it holds.
pub fn put(edit items: Snapshot, path: [Text], item: Item?) {
  expect path.size == 1 or items.get(parent(path)) == :folder(none)
  items.retain((inner, _) => not is_within(inner, path))
  if item is some(new) { items[copy path] = new }
}
