// Tries each rule in NOTES.md, and the model, on generated histories and on every small world.

import /foldersync { plan, plan_ignoring }
import /planner/backlog { Backlog }
import /planner/patterns { Patterns }
import /planner/plans { Action, Plan }
import /planner/trees { Tree, Trees }
import /proved { mirror_plan }
import ./fake { FakeTrees, are_rivals, fake, is_within }
import ./histories { History, Name }
import ./mirror { mirror_trees }
import ./model { expected_conflicts, expected_trees }
import ./tool { after }

test "the rules hold after any history" (history: History) { expect_all_rules(history.trees()) }

test "the rules hold after any history, if a root can't be listed" (history: History) {
  expect_all_rules(history.trees_with_failed_root())
}

const nested: List<Text> = [
  "", "a=1", "a=2", "a?", "a/", "a/ a/x=1", "a/ a/x=2", "a/ a/x?", "a/ a/x/", "a/ a/x/ a/x/y=1",
  "a/ a/x/ a/x/y=2",
]

test "the rules hold for every mix of files and nested folders, whichever listing fails" {
  trees = fake(each(nested), each(nested), each(nested))
  expect_all_rules(trees)
  for tree in Tree.all {
    expect_all_rules(trees.without_listing(tree, ""))
    for path, item in trees.of(tree) {
      if item is :folder(_) {
        expect_all_rules(trees.without_listing(tree, path.join("/")))
      }
    }
  }
}

fn beside_upper(lower: Str) -> List<Text> { ["{lower}", "{lower} A=1", "{lower} A/"] }

const spelled: List<Text> =
  ["", "a=1", "a=2", "a/ a/x=1", "a/ a/x=2"].flat_map(lower => beside_upper(lower))

test "the rules hold for every mix of two spellings" {
  expect_all_rules(fake(each(spelled), each(spelled), each(spelled)))
}

const sharp: List<Text> = [
  "", "ss=1", "ß=1", "SS/", "ss=1 ß=1", "ss/ ß=2", "ss=1 SS/", "ss=1 ß=1 SS/",
]

test "the rules hold for every mix of three spellings, of which one isn't ASCII" {
  expect_all_rules(fake(each(sharp), each(sharp), each(sharp)))
}

test "the rules hold after any history, whichever actions fail" (history: History, failing: u64) {
  trees = history.trees()
  expect_failures_survived(trees, plan_for(trees), failing)
}

const respelled: List<Text> = [
  "", "a=1", "A=1", "a/ a/x=1", "a/ a/X=1", "A/ A/x=1", "a/ a/x/ a/x/y=1", "a=1 A=1", "a/ A=1",
  "a/ a/x=1 A/",
]

test "the rules hold for every mix of spellings at two levels, whichever actions fail" {
  trees = fake(each(respelled), each(respelled), each(respelled))
  planned = plan_for(trees)
  for failing in 0..1 << planned.actions.size {
    expect_failures_survived(trees, planned, u64(failing))
  }
}

test "the rules hold after any history, with any names ignored" (
  history: History,
  names: [Name; 2],
  failing: u64,
) {
  trees = history.trees_ignoring(names)
  expect_rules_for_ignoring(trees)
  expect_failures_survived(trees, plan_for(trees), failing)
}

test "the rules hold for every mix of files and nested folders, whichever name is ignored" {
  trees = fake(each(nested), each(nested), each(nested))
  for name in ["a", "x", "y", "unused"] { expect_rules_for_ignoring(trees.ignoring(name)) }
}

test "the rules hold for every mix of two spellings, of which one is ignored" {
  trees = fake(each(spelled), each(spelled), each(spelled))
  for name in ["a", "A"] { expect_rules_for_ignoring(trees.ignoring(name)) }
}

pub fn plan_for(trees: FakeTrees) -> Plan {
  with Trees = trees { plan_without(trees.ignored) }
}

fn plan_without(names: [Text]) -> Plan {
  if names.is_empty() { plan() } else { plan_ignoring(Patterns(names)) }
}

fn expect_all_rules(trees: FakeTrees) {
  planned = plan_for(trees)
  synced = after(trees, planned.actions)
  expect_unlisted_left_alone(trees, planned)
  expect_changes_kept(trees, synced)
  expect plan_for(mirror_trees(trees)) == mirror_plan(planned)
  expect_no_new_clash(trees, planned)
  expect_resumable(trees, planned, synced)
  expect_settled(planned, synced)
  expect plan_for(FakeTrees { ..trees, has_fingerprints: true }) == planned
  expect_listed_once(trees)
  expect planned.conflicts.map(conflict => conflict.path) == expected_conflicts(trees)
  expect synced == expected_trees(trees)
}

fn expect_rules_for_ignoring(trees: FakeTrees) {
  expect_all_rules(trees)
  planned = plan_for(trees)
  expect planned.actions.all(action => not trees.is_ignored(action.path))
  expect planned.conflicts.all(conflict => not trees.is_ignored(conflict.path))

  reordered = trees.ignored.reversed() + trees.ignored
  expect plan_for(FakeTrees { ..trees, ignored: reordered }) == planned
  expect plan_for(trees.ignoring(""))
    == with Trees = trees.ignoring("") { plan_ignoring(Patterns([])) }

  // A later run without the patterns finds an ignored item as it was, in all three trees.
  synced = after(trees, planned.actions)
  for path in (trees.left.keys() + trees.right.keys()).filter(path => trees.is_ignored(path)) {
    for tree in Tree.all { expect synced.of(tree).get(path) == trees.of(tree).get(path) }
  }
}

fn expect_unlisted_left_alone(trees: FakeTrees, planned: Plan) {
  for (tree, folder) in trees.unlistable {
    for action in planned.actions.filter(action => is_within(action.path, folder)) {
      // The record may drop a folder that neither side has any more, without looking inside.
      expect tree is :agreed and action.path == folder and action.step is :forget | :record_file(_)
    }
  }
}

// A deletion is a change too, so what a side deleted mustn't come back.
fn expect_changes_kept(trees: FakeTrees, synced: FakeTrees) {
  for path in trees.paths() {
    for (before, now) in [
      (trees.left.get(path), synced.left.get(path)),
      (trees.right.get(path), synced.right.get(path)),
    ] {
      if before != trees.agreed.get(path) or before is some(:unreadable(_)) { expect now == before }
    }
  }
}

// At no point does a side get a name that it didn't have, beside another spelling of it.
pub fn expect_no_new_clash(trees: FakeTrees, planned: Plan) {
  var now = trees
  for action in planned.actions {
    now = after(now, [action])
    path = if action.step is :rename(_, to, _) { to } else { action.path }
    for tree in [Tree.left, Tree.right] {
      if now.of(tree).has(path) and not trees.of(tree).has(path) {
        expect not now.of(tree).any((other, _) => are_rivals(other, path))
      }
    }
  }
}

// Planning again after a stop ends just as the whole plan would have, with one exception. Halfway
// through replacing a file with a folder, or the reverse, the name counts as new. So another
// spelling that it used to live beside now holds it back, and only it.
fn expect_resumable(trees: FakeTrees, planned: Plan, synced: FakeTrees) {
  var stopped = trees
  for done, action in planned.actions {
    stopped = after(stopped, [action])
    rest = plan_for(stopped)
    resumed = after(stopped, rest.actions)
    expect_changes_kept(trees, resumed)

    path = action.path
    is_halfway = planned.actions.get(done + 1)?.path == path
    if is_halfway and has_rival(synced, path) {
      remaining = planned.actions[done + 1..].filter(later => not is_within(later.path, path))
      expect resumed == after(stopped, remaining)
      expect rest.conflicts.any(held => held.path == path and held.reason is :case_clash(..))
    } else {
      expect resumed == synced
      expect rest.conflicts.map(held => held.path) == planned.conflicts.map(held => held.path)
    }
  }
}

// An ignored name that only the record has is in nobody's way.
fn has_rival(trees: FakeTrees, path: [Text]) -> Bool {
  trees.paths().any(other => {
    is_on_a_side = trees.left.has(other) or trees.right.has(other)
    are_rivals(other, path) and (is_on_a_side or not trees.is_ignored(other))
  })
}

// Each bit of `failing` says whether an action fails if it's tried. `after` checks that each of the
// others finds what it expects.
fn expect_failures_survived(trees: FakeTrees, planned: Plan, failing: u64) {
  var backlog = Backlog(), done = List<Action>(), undone = List<Action>()
  for at, action in planned.actions {
    if not backlog.admit(action) {
      undone.push(action)
    } else if (failing >> (at % 64)) & 1 == 1 {
      backlog.note_failure(action)
      undone.push(action)
    } else {
      done.push(action)
    }
  }

  troubled = after(trees, done)
  expect_changes_kept(trees, troubled)
  expect_no_new_clash(trees, Plan { actions: done })

  // The next plan does just what's left, but for the same exception as after a stop.
  synced = after(trees, planned.actions)
  clashes = done.map(action => action.path).filter(path => {
    undone.any(action => action.path == path) and has_rival(synced, path)
  })

  rest = plan_for(troubled)
  resumed = after(troubled, rest.actions)
  remaining = undone.filter(action => not clashes.any(path => is_within(action.path, path)))
  expect resumed == after(troubled, remaining)
  expect resumed == synced or not clashes.is_empty()

  // A clash stands for any conflicts that were inside it.
  others = planned.conflicts.filter(held => not clashes.any(path => is_within(held.path, path)))
  expect rest.conflicts.map(held => held.path) == (others.map(held => held.path) + clashes).sorted()
}

fn expect_settled(planned: Plan, synced: FakeTrees) {
  for path in synced.paths().filter(path => not synced.is_ignored(path)) {
    if planned.conflicts.any(conflict => is_within(path, conflict.path)) { continue }
    expect synced.left.get(path) == synced.right.get(path)
    expect synced.left.get(path) == synced.agreed.get(path)
  }

  for conflict in planned.conflicts {
    expect not planned.actions.any(action => is_within(action.path, conflict.path))
  }

  expect plan_for(synced) == Plan { actions: [], conflicts: planned.conflicts }
}

fn expect_listed_once(trees: FakeTrees) {
  with Trees = trees {
    earlier = Trees.list.calls.size
    _ = plan_without(trees.ignored)
    asked = Trees.list.calls[earlier..].map(call => (call.args.tree, call.args.folder))
    expect Set.of(asked).size == asked.size
  }
}
