// Calls the library on fake trees, with whatever patterns they ignore.

import /foldersync {
  ask, ask_ignoring, plan, plan_ignoring, plan_with_choices, plan_with_choices_ignoring,
}
import /planner/choices { Question, Settlement }
import /planner/patterns { Patterns }
import /planner/plans { Plan }
import /planner/settle { Choice }
import /planner/trees { Trees }
import ./fake { FakeTrees, at }

pub fn plan_for(trees: FakeTrees) -> Plan {
  with Trees = trees { plan_with_patterns(trees.ignored) }
}

pub fn questions_for(trees: FakeTrees) -> List<Question> {
  with Trees = trees { ask_with_patterns(trees.ignored) }
}

pub fn settlement_for(trees: FakeTrees, choices: [Choice]) -> Settlement {
  with Trees = trees { settle_with_patterns(trees.ignored, choices) }
}

pub fn code_at(trees: FakeTrees, path: Str) -> Text? {
  question = questions_for(trees).first_where(it => it.conflict.path == at(path))
    else panic("there's no conflict at {path}")
  question.code
}

pub type Call = planning | asking | settling(List<Choice>)

// The call lists no folder twice.
pub fn expect_listed_once(trees: FakeTrees, call: Call) {
  with Trees = trees {
    earlier = Trees.list.calls.size
    match call {
      :planning => _ = plan_with_patterns(trees.ignored)
      :asking => _ = ask_with_patterns(trees.ignored)
      :settling(choices) => _ = settle_with_patterns(trees.ignored, choices)
    }

    listed = Trees.list.calls[earlier..].map(it => (it.args.tree, it.args.folder))
    expect Set.of(listed).size == listed.size
  }
}

// If there are no patterns, these three use the plain calls, so that those are tested too.
fn plan_with_patterns(patterns: [Text]) -> Plan {
  if patterns.is_empty() { plan() } else { plan_ignoring(Patterns(patterns)) }
}

fn ask_with_patterns(patterns: [Text]) -> List<Question> {
  if patterns.is_empty() { ask() } else { ask_ignoring(Patterns(patterns)) }
}

fn settle_with_patterns(patterns: [Text], choices: [Choice]) -> Settlement {
  if patterns.is_empty() { return plan_with_choices(choices) }
  plan_with_choices_ignoring(choices, Patterns(patterns))
}
