// Tries the rules for choices, and their model, on generated histories and on every small world.

import /planner/plans { Action, Ignored }
import /planner/settle { Choice, Keep }
import /planner/trees { Tree, Trees }
import /proved { mirror_plan }
import ./asking { questions_for }
import ./choice_model { Pick, branch, expected_questions, expected_settlement, sides_of }
import ./choosing { settle_without, settlement_for }
import ./fake { FakeTrees, fake, is_within }
import ./histories { History, Name }
import ./mirror { mirror_trees }
import ./promises { expect_no_new_clash, plan_for }
import ./tool { after }

// Each conflict that has a code takes the next answer, and none leaves it alone.
pub fn picks_for(trees: FakeTrees, answers: [Keep?]) -> List<Pick> {
  var picks = List<Pick>()
  for at, path in expected_questions(trees) {
    if answers[at % answers.size] is some(keep) { picks.push(Pick { path, keep }) }
  }

  picks
}

pub fn choices_for(trees: FakeTrees, picks: [Pick]) -> List<Choice> {
  codes = Map.of(questions_for(trees), question => (question.conflict.path, question.code))
  picks.map(pick => {
    code = (codes.get(pick.path) else none) else panic("it has no code")
    Choice { code, keep: pick.keep }
  })
}

test "the rules for choices hold after any history" (history: History, answers: [Keep?; 4]) {
  trees = history.trees()
  expect_all_rules(trees, picks_for(trees, answers))
}

test "nothing has a code if a root can't be listed" (history: History) {
  expect questions_for(history.trees_with_failed_root()).map(question => question.code) == [none]
}

pub const nested: List<Text> = [
  "",
  "a=1",
  "a=2",
  "a=3",
  "a/",
  "a/ a/x=1",
  "a/ a/x=2",
  "a/ a/x?",
  "a/ a/x=1 a/y/ a/y/z=1",
  "a/ a/X=1 a/x=1",
]

test "the rules for choices hold for every mix of files and nested folders" {
  trees = fake(each(nested), each(nested), each(nested))
  for keep in Keep.all { expect_all_rules(trees, picks_for(trees, [keep])) }
  for tree in Tree.all {
    for path, item in trees.of(tree) {
      if item is :folder(_) { expect_codes(trees.without_listing(tree, path.join("/"))) }
    }
  }
}

pub const spelled: List<Text> = ["", "a=1", "a=2", "A=1", "a=1 A=1", "a=2 A=2", "a=3 A/", "a/ A=3"]

test "the rules for choices hold for every mix of two spellings" {
  trees = fake(each(spelled), each(spelled), each(spelled))
  count = expected_questions(trees).size
  for first in Keep.all.first_items(if count > 0 { 4 } else { 1 }) {
    for second in Keep.all.first_items(if count > 1 { 4 } else { 1 }) {
      expect_all_rules(trees, picks_for(trees, [first, second]))
    }
  }
}

test "the rules for choices hold after any history, with any names ignored" (
  history: History,
  names: [Name; 2],
  answers: [Keep?; 4],
) {
  trees = history.trees_ignoring(names)
  expect_all_rules(trees, picks_for(trees, answers))
}

test "the rules for choices hold for every mix of nested folders, whichever name is ignored" {
  all = fake(each(nested), each(nested), each(nested))
  for name in ["x", "y", "z", "a (conflict)"] {
    trees = FakeTrees { ..all, ignored: [name] }
    for keep in Keep.all.first_items(if expected_questions(trees).is_empty() { 1 } else { 4 }) {
      expect_all_rules(trees, picks_for(trees, [keep]))
    }
  }
}

test "the rules for choices hold for every mix of two spellings, of which one is ignored" {
  trees = fake(each(spelled), each(spelled), each(spelled)).ignoring(each("a", "A"))
  for keep in Keep.all { expect_all_rules(trees, picks_for(trees, [keep])) }
}

fn expect_all_rules(trees: FakeTrees, picks: [Pick]) {
  expect_codes(trees)
  choices = choices_for(trees, picks)
  (ordinary, chosen) = (plan_for(trees), settlement_for(trees, choices))
  synced = after(trees, chosen.plan.actions)
  expect chosen.plan.actions.first_items(ordinary.actions.size) == ordinary.actions
  expect_only_chosen_losses(trees, picks, synced)
  expect_no_new_clash(trees, chosen.plan)
  expect_ignored_left_alone(trees, chosen.plan.actions, synced)
  expect settlement_for(FakeTrees { ..trees, has_fingerprints: true }, choices) == chosen
  expect_listed_once(trees, choices)

  swapped = mirror_trees(trees)
  same_items = picks.map(pick => Pick { ..pick, keep: mirror_keep(pick.keep) })
  expect settlement_for(swapped, choices_for(swapped, same_items)).plan == mirror_plan(chosen.plan)
  expect settlement_for(swapped, choices).ignored == choices.map(it => Ignored.stale(it.code))

  (expected, refused) = expected_settlement(trees, picks)
  expect synced == expected
  unmet = choices_for(trees, picks.filter(pick => refused.has(pick.path)))
  expect chosen.ignored.size == unmet.size
  for at, ignored in chosen.ignored {
    expect ignored is :refused(code, _) | :blocked(code, _) and code == unmet[at].code
  }

  expect chosen.plan.conflicts == ordinary.conflicts.filter(
    it => refused.has(it.path) or picks.all(pick => pick.path != it.path)
  )
}

fn expect_codes(trees: FakeTrees) {
  asked = questions_for(trees)
  expect asked.map(question => question.conflict) == plan_for(trees).conflicts
  expect asked.filter(it => it.code is not none).map(it => it.conflict.path)
    == expected_questions(trees)
}

// If an ignored item looks deleted to a run without the patterns, it did before too.
fn expect_ignored_left_alone(trees: FakeTrees, actions: [Action], synced: FakeTrees) {
  if trees.ignored.is_empty() { return }
  expect actions.all(action => not trees.is_ignored(action.path))

  untouched = plan_for(trees.ignoring("")).actions
  for later in plan_for(synced.ignoring("")).actions {
    if trees.is_ignored(later.path) and later.step is :delete_file(..) | :delete_folder(_) {
      expect untouched.has(later) and not actions.any(action => is_within(later.path, action.path))
    }
  }
}

// A change stays where it was unless I chose the other side. If I kept both, it may have moved.
fn expect_only_chosen_losses(trees: FakeTrees, picks: [Pick], synced: FakeTrees) {
  for side in [Tree.left, Tree.right] {
    against = picks.filter(pick => sides_of(pick.keep).1 == side)
    for path in trees.paths().filter(path => not against.any(it => is_within(path, it.path))) {
      before = trees.of(side).get(path)
      if before != trees.agreed.get(path) { expect synced.of(side).get(path) == before }
    }
  }

  for pick in picks { expect has_all_kept(trees, pick, synced) }
}

// Whether all that the pick keeps is still on its own side. What's renamed has to be whole, under
// its old name or one that no tree had.
pub fn has_all_kept(before: FakeTrees, pick: Pick, now: FakeTrees) -> Bool {
  (chosen, other) = sides_of(pick.keep)
  if branch(now.of(chosen), pick.path) != branch(before.of(chosen), pick.path) { return false }
  if pick.keep is :left | :right { return true }

  known = before.paths()
  homes =
    [pick.path] + now.paths().filter(path => path.size == pick.path.size and not known.has(path))
  displaced = branch(before.of(other), pick.path)
  homes.any(
    home => displaced.all((path, item) => now.of(other).get(home + path[home.size..]) == item)
  )
}

fn expect_listed_once(trees: FakeTrees, choices: [Choice]) {
  with Trees = trees {
    earlier = Trees.list.calls.size
    _ = settle_without(trees.ignored, choices)
    asked = Trees.list.calls[earlier..].map(call => (call.args.tree, call.args.folder))
    expect Set.of(asked).size == asked.size
  }
}

table mirror_keep(keep: Keep) -> Keep {
  :left       => :right
  :right      => :left
  :both_left  => :both_right
  :both_right => :both_left
}
