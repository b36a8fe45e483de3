// Stops a run with choices anywhere, or fails any of its actions, and then syncs again.

import /planner/backlog { Backlog }
import /planner/plans { Action, Plan }
import /planner/settle { Choice, Keep }
import /planner/trees { Tree }
import ./calls { settlement_for }
import ./choice_model { Pick, branch, expected_settlement }
import ./fake { FakeTrees, fake, is_within }
import ./histories { History }
import ./picks { choices_for, has_all_kept, picks_for }
import ./small_trees { nested_disputes, spelled_disputes }
import ./tool { after, expect_no_new_clash }

// How far an action gets. A tool puts the record in doubt there, changes the side, clears the
// record, and then writes to it.
type Fate = done | untouched | in_doubt | side_changed | record_cleared

test "what was chosen outlasts any failures, after any history" (
  history: History,
  answers: [Keep?; 4],
  fates: [Fate; 7],
) {
  trees = history.trees()
  try_fates(run_of(trees, answers), at => fates[at % fates.size])
}

test "what was chosen outlasts a stop or a failure at any point, in every mix of folders" {
  trees = fake(each(nested_disputes), each(nested_disputes), each(nested_disputes))
  for keep in Keep.all { try_each_point(run_of(trees, [keep])) }
}

test "what was chosen outlasts a stop or a failure at any point, in every mix of spellings" {
  trees = fake(each(spelled_disputes), each(spelled_disputes), each(spelled_disputes))
  for first in Keep.all {
    for second in [Keep.left, Keep.both_right] { try_each_point(run_of(trees, [first, second])) }
  }
}

test "what was chosen outlasts a stop or a failure at any point, with a name ignored" {
  trees = fake(each(nested_disputes), each(nested_disputes), each(nested_disputes))
    .ignoring(each("x", "y"))
  for keep in Keep.all { try_each_point(run_of(trees, [keep])) }
}

// The picks are those that aren't refused.
data Run { trees: FakeTrees, choices: List<Choice>, picks: List<Pick>, actions: List<Action> }

fn run_of(trees: FakeTrees, answers: [Keep?]) -> Run {
  picks = picks_for(trees, answers)
  choices = choices_for(trees, picks)
  (_, refused) = expected_settlement(trees, picks)
  Run {
    trees,
    choices,
    picks: picks.filter(pick => not refused.has(pick.path)),
    actions: settlement_for(trees, choices).plan.actions,
  }
}

fn try_each_point(run: Run) {
  if run.picks.is_empty() { return }
  for point in 0..run.actions.size {
    for fate in [Fate.untouched, Fate.in_doubt, Fate.side_changed, Fate.record_cleared] {
      for later in [Fate.untouched, Fate.done] {
        try_fates(run, at => if at < point { :done } else if at == point { fate } else { later })
      }
    }
  }
}

// `after` checks that each action that's tried finds what it expects.
fn try_fates(run: Run, fate_of: fn(Int) -> Fate) {
  var backlog = Backlog(), now = run.trees, done = List<Action>()
  for at, action in run.actions {
    if not backlog.admit(action) { continue }
    fate = fate_of(at)
    now = after_part(now, action, fate)
    if fate is :done { done.push(action) } else { backlog.note_failure(action) }
  }

  expect_no_new_clash(run.trees, Plan { actions: done })
  expect_kept(run, run.picks, now)

  // A choice that has changed a side holds without the patterns too, or with others.
  begun = run.picks.filter(pick => {
    [Tree.left, Tree.right].any(side => {
      branch(now.of(side), pick.path) != branch(run.trees.of(side), pick.path)
    })
  })

  if run.trees.ignored.is_empty() or begun.is_empty() { return }
  for names in ["", "z"] { expect_kept(run, begun, now.ignoring(names)) }
}

fn expect_kept(run: Run, picks: [Pick], now: FakeTrees) {
  for choices in [run.choices, []] {
    resumed = after(now, settlement_for(now, choices).plan.actions)
    for pick in picks { expect has_all_kept(run.trees, pick, resumed) }
  }
}

fn after_part(trees: FakeTrees, action: Action, fate: Fate) -> FakeTrees {
  var cleared = trees.agreed
  cleared.retain((path, _) => not is_within(path, action.path))
  var doubted = cleared
  if trees.agreed.has(action.path) { doubted[copy action.path] = :file([]) }
  whole = after(trees, [action])
  match fate {
    :done => whole
    :untouched => trees
    :in_doubt => FakeTrees { ..trees, agreed: doubted }
    // This step clears the record before it changes the side.
    :side_changed if action.step is :restore_folder(_) => FakeTrees { ..trees, agreed: cleared }
    :side_changed => FakeTrees { ..whole, agreed: doubted }
    :record_cleared => FakeTrees { ..whole, agreed: cleared }
  }
}
