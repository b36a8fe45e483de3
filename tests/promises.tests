// Tries each rule in NOTES.md, and the model, on generated histories and on every small world.

import /foldersync { plan_ignoring }
import /planner/backlog { Backlog }
import /planner/patterns { Patterns }
import /planner/plans { Action, Plan }
import /planner/trees { Tree, Trees }
import /proved { mirror_plan }
import ./calls { expect_listed_once, plan_for }
import ./fake { FakeTrees, are_rivals, fake, is_within }
import ./histories { History, Name }
import ./mirror { mirror_trees }
import ./model { expected_conflicts, expected_trees }
import ./small_trees { nested_folders, nested_spellings, three_spellings, two_spellings }
import ./tool { after, expect_no_new_clash }

test "the rules hold after any history" (history: History) { expect_all_rules(history.trees()) }

test "the rules hold after any history, if a root can't be listed" (history: History) {
  expect_all_rules(history.trees_with_failed_root())
}

test "the rules hold for every mix of files and nested folders, whichever listing fails" {
  trees = fake(each(nested_folders), each(nested_folders), each(nested_folders))
  expect_all_rules(trees)
  for tree in Tree.all {
    expect_all_rules(trees.without_listing(tree, ""))
    for path, item in trees.of(tree) {
      if item is :folder(_) {
        expect_all_rules(trees.without_listing(tree, path.join("/")))
      }
    }
  }
}

test "the rules hold for every mix of two spellings" {
  expect_all_rules(fake(each(two_spellings), each(two_spellings), each(two_spellings)))
}

test "the rules hold for every mix of three spellings, of which one isn't ASCII" {
  expect_all_rules(fake(each(three_spellings), each(three_spellings), each(three_spellings)))
}

test "the rules hold after any history, whichever actions fail" (history: History, failing: u64) {
  trees = history.trees()
  expect_failures_survived(trees, plan_for(trees), failing)
}

test "the rules hold for every mix of spellings at two levels, whichever actions fail" {
  trees = fake(each(nested_spellings), each(nested_spellings), each(nested_spellings))
  planned = plan_for(trees)
  for failing in 0..1 << planned.actions.size {
    expect_failures_survived(trees, planned, u64(failing))
  }
}

test "the rules hold after any history, with any names ignored" (
  history: History,
  names: [Name; 2],
  failing: u64,
) {
  trees = history.trees_ignoring(names)
  expect_rules_for_ignoring(trees)
  expect_failures_survived(trees, plan_for(trees), failing)
}

test "the rules hold for every mix of files and nested folders, whichever name is ignored" {
  trees = fake(each(nested_folders), each(nested_folders), each(nested_folders))
  for name in ["a", "x", "y", "unused"] { expect_rules_for_ignoring(trees.ignoring(name)) }
}

test "the rules hold for every mix of two spellings, of which one is ignored" {
  trees = fake(each(two_spellings), each(two_spellings), each(two_spellings))
  for name in ["a", "A"] { expect_rules_for_ignoring(trees.ignoring(name)) }
}

fn expect_all_rules(trees: FakeTrees) {
  planned = plan_for(trees)
  synced = after(trees, planned.actions)
  expect_unlisted_left_alone(trees, planned)
  expect_changes_kept(trees, synced)
  expect plan_for(mirror_trees(trees)) == mirror_plan(planned)
  expect_no_new_clash(trees, planned)
  expect_resumable(trees, planned, synced)
  expect_settled(planned, synced)
  expect plan_for(FakeTrees { ..trees, has_fingerprints: true }) == planned
  expect_listed_once(trees, :planning)
  expect planned.conflicts.map(conflict => conflict.path) == expected_conflicts(trees)
  expect synced == expected_trees(trees)
}

fn expect_rules_for_ignoring(trees: FakeTrees) {
  expect_all_rules(trees)
  planned = plan_for(trees)
  expect planned.actions.all(action => not trees.is_ignored(action.path))
  expect planned.conflicts.all(conflict => not trees.is_ignored(conflict.path))

  reordered = trees.ignored.reversed() + trees.ignored
  expect plan_for(FakeTrees { ..trees, ignored: reordered }) == planned
  expect plan_for(trees.ignoring(""))
    == with Trees = trees.ignoring("") { plan_ignoring(Patterns([])) }

  // A later run without the patterns finds an ignored item as it was, in all three trees.
  synced = after(trees, planned.actions)
  for path in (trees.left.keys() + trees.right.keys()).filter(path => trees.is_ignored(path)) {
    for tree in Tree.all { expect synced.of(tree).get(path) == trees.of(tree).get(path) }
  }
}

fn expect_unlisted_left_alone(trees: FakeTrees, planned: Plan) {
  for (tree, folder) in trees.unlistable {
    for action in planned.actions.filter(action => is_within(action.path, folder)) {
      // The record may drop a folder that neither side has any more, without looking inside.
      expect tree is :agreed and action.path == folder and action.step is :forget | :record_file(_)
    }
  }
}

// A deletion is a change too, so what a side deleted mustn't come back.
fn expect_changes_kept(trees: FakeTrees, synced: FakeTrees) {
  for path in trees.paths() {
    for (before, now) in [
      (trees.left.get(path), synced.left.get(path)),
      (trees.right.get(path), synced.right.get(path)),
    ] {
      if before != trees.agreed.get(path) or before is some(:unreadable(_)) { expect now == before }
    }
  }
}

// Planning again after a stop ends just as the whole plan would have, with one exception. Halfway
// through replacing a file with a folder, or the reverse, the name counts as new. So another
// spelling that it used to live beside now holds it back, and only it.
fn expect_resumable(trees: FakeTrees, planned: Plan, synced: FakeTrees) {
  var stopped = trees
  for done, action in planned.actions {
    stopped = after(stopped, [action])
    rest = plan_for(stopped)
    resumed = after(stopped, rest.actions)
    expect_changes_kept(trees, resumed)

    path = action.path
    is_halfway = planned.actions.get(done + 1)?.path == path
    if is_halfway and has_rival(synced, path) {
      remaining = planned.actions[done + 1..].filter(later => not is_within(later.path, path))
      expect resumed == after(stopped, remaining)
      expect rest.conflicts.any(held => held.path == path and held.reason is :case_clash(..))
    } else {
      expect resumed == synced
      expect rest.conflicts.map(held => held.path) == planned.conflicts.map(held => held.path)
    }
  }
}

// An ignored name that only the record has is in nobody's way.
fn has_rival(trees: FakeTrees, path: [Text]) -> Bool {
  trees.paths().any(other => {
    is_on_a_side = trees.left.has(other) or trees.right.has(other)
    are_rivals(other, path) and (is_on_a_side or not trees.is_ignored(other))
  })
}

// Each bit of `failing` says whether an action fails if it's tried. `after` checks that each of the
// others finds what it expects.
fn expect_failures_survived(trees: FakeTrees, planned: Plan, failing: u64) {
  var backlog = Backlog(), done = List<Action>(), undone = List<Action>()
  for at, action in planned.actions {
    if not backlog.admit(action) {
      undone.push(action)
    } else if (failing >> (at % 64)) & 1 == 1 {
      backlog.note_failure(action)
      undone.push(action)
    } else {
      done.push(action)
    }
  }

  troubled = after(trees, done)
  expect_changes_kept(trees, troubled)
  expect_no_new_clash(trees, Plan { actions: done })

  // The next plan does just what's left, but for the same exception as after a stop.
  synced = after(trees, planned.actions)
  clashes = done.map(action => action.path).filter(path => {
    undone.any(action => action.path == path) and has_rival(synced, path)
  })

  rest = plan_for(troubled)
  resumed = after(troubled, rest.actions)
  remaining = undone.filter(action => not clashes.any(path => is_within(action.path, path)))
  expect resumed == after(troubled, remaining)
  expect resumed == synced or not clashes.is_empty()

  // A clash stands for any conflicts that were inside it.
  others = planned.conflicts.filter(held => not clashes.any(path => is_within(held.path, path)))
  expect rest.conflicts.map(held => held.path) == (others.map(held => held.path) + clashes).sorted()
}

fn expect_settled(planned: Plan, synced: FakeTrees) {
  for path in synced.paths().filter(path => not synced.is_ignored(path)) {
    if planned.conflicts.any(conflict => is_within(path, conflict.path)) { continue }
    expect synced.left.get(path) == synced.right.get(path)
    expect synced.left.get(path) == synced.agreed.get(path)
  }

  for conflict in planned.conflicts {
    expect not planned.actions.any(action => is_within(action.path, conflict.path))
  }

  expect plan_for(synced) == Plan { actions: [], conflicts: planned.conflicts }
}
