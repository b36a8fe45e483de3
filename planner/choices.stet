// Asks a person about conflicts, and adds their choices to a plan.

import ./dispute { look_into }
import ./plans { Conflict, Ignored, Plan }
import ./settle { keep_one }
import ./survey { Survey }
import ./trees { Side }

// A conflict, with a code if a choice can settle it. The code is letters and digits, and depends on
// just the path and all that each side has there.
pub data Question { conflict: Conflict, code: Text? }

// A person's answer to the question with this code.
pub data Choice { code: Text, keep: Keep }

// The other side becomes exactly like this one there, even if this one has nothing.
pub table Keep | side: Side {
  left         | :left
  right        | :right
}

pub data Settlement {
  // The ordinary actions and then each choice's, in order of path, and the conflicts that remain.
  plan: Plan,
  // The choices that do nothing, in the order that they were given.
  ignored: List<Ignored>,
}

// Two choices have the same code, so there's no telling which was meant.
pub data RepeatedCode { code: Text }

pub RepeatedCode is Shown {
  fn text(self) -> Text { "the code {@code} is chosen twice" }
}

pub fn questions() -> List<Question> {
  var survey = Survey()
  survey.plan().conflicts.map(conflict => {
    Question { conflict, code: look_into(edit survey, conflict)?.code() }
  })
}

pub fn settle(choices: [Choice]) -> Settlement {
  var unmet = by_code(choices), survey = Survey()
  Plan { actions, conflicts } = survey.plan()
  var plan = Plan { actions }
  for conflict in take conflicts {
    if not unmet.is_empty()
        and look_into(edit survey, conflict) is some(dispute)
        and unmet.swap_remove(dispute.code()) is some(keep) {
      plan.actions.append(keep_one(dispute, keep.side))
    } else {
      plan.conflicts.push(conflict)
    }
  }

  ignored =
    choices.filter(choice => unmet.has(choice.code)).map(choice => Ignored.stale(choice.code))
  Settlement { plan, ignored }
}

fn by_code(choices: [Choice]) -> Map<Text, Keep> {
  var keeps = Map<Text, Keep>()
  for choice in choices {
    if keeps.has(choice.code) { fail RepeatedCode { code: choice.code } }
    keeps[choice.code] = choice.keep
  }

  keeps
}
