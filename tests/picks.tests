// Picks choices for the conflicts in fake trees, and says whether what they keep is still there.

import /planner/settle { Choice, Keep }
import ./calls { questions_for }
import ./choice_model { Pick, branch, expected_questions, sides_of }
import ./fake { FakeTrees }

// Each conflict that has a code takes the next answer, and none leaves it alone.
pub fn picks_for(trees: FakeTrees, answers: [Keep?]) -> List<Pick> {
  var picks = List<Pick>()
  for at, path in expected_questions(trees) {
    if answers[at % answers.size] is some(keep) { picks.push(Pick { path, keep }) }
  }

  picks
}

pub fn choices_for(trees: FakeTrees, picks: [Pick]) -> List<Choice> {
  codes = Map.of(questions_for(trees), question => (question.conflict.path, question.code))
  picks.map(pick => {
    code = (codes.get(pick.path) else none) else panic("it has no code")
    Choice { code, keep: pick.keep }
  })
}

// Whether all that the pick keeps is still on its own side. What's renamed has to be whole, under
// its old name or one that no tree had.
pub fn has_all_kept(before: FakeTrees, pick: Pick, now: FakeTrees) -> Bool {
  (chosen, other) = sides_of(pick.keep)
  if branch(now.of(chosen), pick.path) != branch(before.of(chosen), pick.path) { return false }
  if pick.keep is :left | :right { return true }

  known = before.paths()
  homes =
    [pick.path] + now.paths().filter(path => path.size == pick.path.size and not known.has(path))
  displaced = branch(before.of(other), pick.path)
  homes.any(
    home => displaced.all((path, item) => now.of(other).get(home + path[home.size..]) == item)
  )
}
