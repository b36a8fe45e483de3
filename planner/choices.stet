// Asks a person about conflicts.

import ./dispute { look_into }
import ./plans { Conflict }
import ./survey { Survey }

// A conflict, with a code if a choice can settle it. The code is letters and digits, and depends on
// just the path and all that each side has there.
pub data Question { conflict: Conflict, code: Text? }

pub fn questions() -> List<Question> {
  var survey = Survey()
  survey.plan().conflicts.map(conflict => {
    Question { conflict, code: look_into(edit survey, conflict)?.code() }
  })
}
