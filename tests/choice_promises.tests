// Tries the rules for choices, and their model, on generated histories and on every small world.

import /planner/plans { Action }
import /planner/settle { Keep, Rejection }
import /planner/trees { Tree }
import /proved { mirror_plan }
import ./calls { expect_listed_once, plan_for, questions_for, settlement_for }
import ./choice_model { Pick, expected_questions, expected_settlement, sides_of }
import ./fake { FakeTrees, fake, is_within }
import ./histories { History, Name }
import ./mirror { mirror_trees }
import ./picks { choices_for, has_all_kept, picks_for }
import ./small_trees { nested_disputes, spelled_disputes }
import ./tool { after, expect_no_new_clash }

test "the rules for choices hold after any history" (history: History, answers: [Keep?; 4]) {
  trees = history.trees()
  expect_all_rules(trees, picks_for(trees, answers))
}

test "nothing has a code if a root can't be listed" (history: History) {
  expect questions_for(history.trees_with_failed_root()).map(question => question.code) == [none]
}

test "the rules for choices hold for every mix of files and nested folders" {
  trees = fake(each(nested_disputes), each(nested_disputes), each(nested_disputes))
  for keep in Keep.all { expect_all_rules(trees, picks_for(trees, [keep])) }
  for tree in Tree.all {
    for path, item in trees.of(tree) {
      if item is :folder(_) { expect_codes(trees.without_listing(tree, path.join("/"))) }
    }
  }
}

test "the rules for choices hold for every mix of two spellings" {
  trees = fake(each(spelled_disputes), each(spelled_disputes), each(spelled_disputes))
  count = expected_questions(trees).size
  for first in Keep.all.first_items(if count > 0 { 4 } else { 1 }) {
    for second in Keep.all.first_items(if count > 1 { 4 } else { 1 }) {
      expect_all_rules(trees, picks_for(trees, [first, second]))
    }
  }
}

test "the rules for choices hold after any history, with any names ignored" (
  history: History,
  names: [Name; 2],
  answers: [Keep?; 4],
) {
  trees = history.trees_ignoring(names)
  expect_all_rules(trees, picks_for(trees, answers))
}

test "the rules for choices hold for every mix of nested folders, whichever name is ignored" {
  all = fake(each(nested_disputes), each(nested_disputes), each(nested_disputes))
  for name in ["x", "y", "z", "a (conflict)"] {
    trees = FakeTrees { ..all, ignored: [name] }
    for keep in Keep.all.first_items(if expected_questions(trees).is_empty() { 1 } else { 4 }) {
      expect_all_rules(trees, picks_for(trees, [keep]))
    }
  }
}

test "the rules for choices hold for every mix of two spellings, of which one is ignored" {
  trees = fake(each(spelled_disputes), each(spelled_disputes), each(spelled_disputes))
    .ignoring(each("a", "A"))
  for keep in Keep.all { expect_all_rules(trees, picks_for(trees, [keep])) }
}

fn expect_all_rules(trees: FakeTrees, picks: [Pick]) {
  expect_codes(trees)
  choices = choices_for(trees, picks)
  (ordinary, chosen) = (plan_for(trees), settlement_for(trees, choices))
  synced = after(trees, chosen.plan.actions)
  expect chosen.plan.actions.first_items(ordinary.actions.size) == ordinary.actions
  expect_only_chosen_losses(trees, picks, synced)
  expect_no_new_clash(trees, chosen.plan)
  expect_ignored_left_alone(trees, chosen.plan.actions, synced)
  expect settlement_for(FakeTrees { ..trees, has_fingerprints: true }, choices) == chosen
  expect_listed_once(trees, :settling(choices))

  swapped = mirror_trees(trees)
  same_items = picks.map(pick => Pick { ..pick, keep: mirror_keep(pick.keep) })
  expect settlement_for(swapped, choices_for(swapped, same_items)).plan == mirror_plan(chosen.plan)
  expect settlement_for(swapped, choices).ignored == choices.map(it => Rejection.stale(it.code))

  (expected, refused) = expected_settlement(trees, picks)
  expect synced == expected
  unmet = choices_for(trees, picks.filter(pick => refused.has(pick.path)))
  expect chosen.ignored.size == unmet.size
  for at, rejection in chosen.ignored {
    expect rejection is :refused(code, _) | :blocked(code, _) and code == unmet[at].code
  }

  expect chosen.plan.conflicts == ordinary.conflicts.filter(
    it => refused.has(it.path) or picks.all(pick => pick.path != it.path)
  )
}

fn expect_codes(trees: FakeTrees) {
  asked = questions_for(trees)
  expect asked.map(question => question.conflict) == plan_for(trees).conflicts
  expect asked.filter(it => it.code is not none).map(it => it.conflict.path)
    == expected_questions(trees)
}

// If an ignored item looks deleted to a run without the patterns, it did before too.
fn expect_ignored_left_alone(trees: FakeTrees, actions: [Action], synced: FakeTrees) {
  if trees.ignored.is_empty() { return }
  expect actions.all(action => not trees.is_ignored(action.path))

  untouched = plan_for(trees.ignoring("")).actions
  for later in plan_for(synced.ignoring("")).actions {
    if trees.is_ignored(later.path) and later.step is :delete_file(..) | :delete_folder(_) {
      expect untouched.has(later) and not actions.any(action => is_within(later.path, action.path))
    }
  }
}

// A change stays where it was unless I chose the other side. If I kept both, it may have moved.
fn expect_only_chosen_losses(trees: FakeTrees, picks: [Pick], synced: FakeTrees) {
  for side in [Tree.left, Tree.right] {
    against = picks.filter(pick => sides_of(pick.keep).1 == side)
    for path in trees.paths().filter(path => not against.any(it => is_within(path, it.path))) {
      before = trees.of(side).get(path)
      if before != trees.agreed.get(path) { expect synced.of(side).get(path) == before }
    }
  }

  for pick in picks { expect has_all_kept(trees, pick, synced) }
}

table mirror_keep(keep: Keep) -> Keep {
  :left       => :right
  :right      => :left
  :both_left  => :both_right
  :both_right => :both_left
}
