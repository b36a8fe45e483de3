// Asks a person about conflicts, and adds their choices to a plan.

import ./dispute { Dispute, look_into }
import ./names { FolderNames, vacated_by }
import ./patterns { Patterns }
import ./plans { Conflict, Plan }
import ./settle { Choice, Keep, Rejection, settle }
import ./survey { Survey, split_last }
import ./trees { TreePath }

// A conflict, with a code if a choice can settle it. The code is letters and digits, and depends on
// just the path and all that each side has there, apart from what's ignored.
pub data Question { conflict: Conflict, code: Text? }

pub data Settlement {
  // The ordinary actions and then each choice's, in order of path, and the conflicts that remain.
  plan: Plan,
  // The choices that do nothing, in the order that they were given.
  ignored: List<Rejection>,
}

// Two choices have the same code, so there's no telling which was meant.
pub data RepeatedCode { code: Text }

pub RepeatedCode is Shown {
  fn text(self) -> Text { "the code {@code} is chosen twice" }
}

pub fn questions(patterns: Patterns) -> List<Question> {
  var survey = Survey(patterns)
  survey.plan().conflicts.map(conflict => {
    Question { conflict, code: look_into(edit survey, conflict)?.code() }
  })
}

pub fn settle_all(choices: [Choice], patterns: Patterns) -> Settlement {
  var unmet = by_code(choices), survey = Survey(patterns)
  Plan { actions, conflicts } = survey.plan()
  vacated = vacated_by(actions)
  var plan = Plan { actions }, folders = Map<TreePath, FolderNames>()
  var refusals = Map<Text, Rejection>()
  for conflict in take conflicts {
    (dispute, choice) = take_choice(edit unmet, edit survey, conflict) else {
      plan.conflicts.push(conflict)
      continue
    }

    (folder, _) = split_last(dispute.path)
    edit names = folders.get_or_insert_by(copy folder, () => {
      FolderNames(folder, survey.rows_in(folder), vacated)
    })

    added = settle(edit names, patterns, dispute, choice) catch refusal {
      refusals[choice.code] = refusal
      plan.conflicts.push(conflict)
      continue
    }

    plan.actions.append(added)
  }

  rejections = choices.filter_map(choice => {
    if unmet.has(choice.code) { return Rejection.stale(choice.code) }
    try refusals.get(choice.code)
  })

  Settlement { plan, ignored: rejections }
}

fn by_code(choices: [Choice]) -> Map<Text, Keep> {
  var keeps = Map<Text, Keep>()
  for choice in choices {
    if keeps.has(choice.code) { fail RepeatedCode { code: choice.code } }
    keeps[choice.code] = choice.keep
  }

  keeps
}

// Takes out the choice that has this conflict's present code, if there is one.
fn take_choice(
  edit unmet: Map<Text, Keep>,
  edit survey: Survey,
  conflict: Conflict,
) -> (Dispute, Choice)? {
  if unmet.is_empty() { return none }
  dispute = try look_into(edit survey, conflict)
  code = dispute.code()
  keep = try unmet.swap_remove(code)
  (dispute, Choice { code, keep })
}
