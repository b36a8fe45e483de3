// Plans a two-way sync of two folders, from their listings and a record of their last agreement.

must only panic explicitly

import ./planner/backlog
import ./planner/choices { Question, RepeatedCode, Settlement }
import ./planner/fingerprints
import ./planner/laws
import ./planner/patterns { Patterns, no_patterns }
import ./planner/plans { Plan }
import ./planner/promises {
  adds_no_clash, explains_conflicts, keeps_changes, keeps_ignored, keeps_promises,
  leaves_conflicts_alone, leaves_ignored_alone, leaves_unlisted_alone, repeats_nothing,
  reports_unlisted, settles_the_rest, survives_failures, works_in_order,
}
import ./planner/reference { is_plan_for }
import ./planner/safety { are_safe, harms_nothing, is_called_for, undoes_no_deletion }
import ./planner/scene { Scene, fits_call }
import ./planner/settle { Choice }
import ./planner/trees { Entry, Fingerprint, Trees }
import ./planner/walk
import ./planner/world { World, is_possible }

// Only these list folders. That the last two list no ignored one is only tested.
claim never uses Trees.list except [
  plan,
  ask,
  plan_with_choices,
  plan_ignoring,
  ask_ignoring,
  plan_with_choices_ignoring,
]

// Compares the two sides with the record of their last agreement, which is empty the first time.
// It returns what to do, in order, and what needs a person.
export fn plan() -> Plan {
  // These hold whatever is in the folders that couldn't be listed, or that were skipped.
  claim every world: World {
    if is_possible(world) {
      every action in result.actions { harms_nothing(world, action.path, action.step) }
    }
  }

  claim every world: World {
    if is_possible(world) {
      every action in result.actions { undoes_no_deletion(world, action.path, action.step) }
    }
  }

  claim every world: World {
    if is_possible(world) {
      every action in result.actions { is_called_for(world, action.path, action.step) }
    }
  }

  // The trees and their faults decide the plan, down to its order and its conflicts' reasons.
  // proved.stet goes on from this to show that swapping the sides mirrors it.
  claim every scene: Scene {
    if fits_call(scene, no_patterns) { is_plan_for(scene, result) }
  }

  // A folder that can't be listed is never taken for empty: nothing is done to it or inside it.
  claim every scene: Scene {
    if fits_call(scene, no_patterns) { leaves_unlisted_alone(scene, result) }
  } by {
    laws.unlisted_are_left_alone(scene, result)
  }

  // No action touches a conflict.
  claim every scene: Scene {
    if fits_call(scene, no_patterns) { leaves_conflicts_alone(result) }
  } by {
    laws.conflicts_are_left_alone(scene, result)
  }

  // Nothing is a conflict without the cause that it gives.
  claim every scene: Scene {
    if fits_call(scene, no_patterns) { explains_conflicts(scene, result) }
  } by {
    laws.conflicts_are_explained(scene, result)
  }

  // What can't be listed or read on a side is within a conflict, unless it was skipped.
  claim every scene: Scene {
    if fits_call(scene, no_patterns) { reports_unlisted(scene, result) }
  } by {
    laws.unlisted_are_reported(scene, result)
  }

  // Nothing comes twice, and the conflicts are in order of path.
  claim every scene: Scene {
    if fits_call(scene, no_patterns) { repeats_nothing(result) }
  } by {
    laws.nothing_is_repeated(scene, result)
  }

  // No difference is passed over, unless a folder's fingerprints hide it.
  claim every scene: Scene {
    if fits_call(scene, no_patterns) { settles_the_rest(scene, result) }
  } by {
    laws.the_rest_is_settled(scene, result)
  }

  // The actions work in the order given.
  claim every scene: Scene {
    if fits_call(scene, no_patterns) { works_in_order(scene.world, result) }
  } by {
    laws.actions_work_in_order(scene, result)
  }

  // A new name never meets another spelling. Which names those are is only tested.
  claim every scene: Scene {
    if fits_call(scene, no_patterns) { adds_no_clash(scene.world, result) }
  } by {
    laws.no_clash_is_added(scene, result)
  }

  // No change is lost or undone, wherever the tool stops.
  claim every scene: Scene {
    if fits_call(scene, no_patterns) { keeps_changes(scene.world, result) }
  } by {
    laws.changes_are_kept(scene, result)
  }

  // It's as safe to go on after any failures, with the actions that a `Backlog` admits.
  claim every scene: Scene {
    if fits_call(scene, no_patterns) { survives_failures(scene.world, result) }
  } by {
    laws.failures_are_survived(scene, result)
  }

  walk.plan_trees(no_patterns)
}

// Like `plan`, but it leaves alone each item whose name matches a pattern, with all that's inside.
export fn plan_ignoring(patterns: Patterns) -> Plan {
  // These three say all that's claimed of `plan`.
  claim every world: World {
    if is_possible(world) { are_safe(world, result.actions) }
  }

  claim every scene: Scene {
    if fits_call(scene, patterns) { is_plan_for(scene, result) }
  }

  claim every scene: Scene {
    if fits_call(scene, patterns) { keeps_promises(scene, result) }
  } by {
    laws.promises_are_kept(scene, result)
  }

  // No action or conflict is at or inside an ignored item.
  claim every scene: Scene {
    if fits_call(scene, patterns) { leaves_ignored_alone(scene, result) }
  } by {
    laws.ignored_are_left_alone(scene, result)
  }

  // An ignored item is never copied, and never comes to look deleted.
  claim every scene: Scene {
    if fits_call(scene, patterns) { keeps_ignored(scene, result) }
  } by {
    laws.ignored_are_kept(scene, result)
  }

  // Nothing at or inside an ignored folder is listed.
  claim before Trees.list(_, folder) { patterns.allows(folder) }

  walk.plan_trees(patterns)
}

// The conflicts that `plan` would give, each with a code if a person's choice can settle it.
export fn ask() -> List<Question> { choices.questions(no_patterns) }

// Like `ask`, for the conflicts that `plan_ignoring` would give.
export fn ask_ignoring(patterns: Patterns) -> List<Question> { choices.questions(patterns) }

// Plans as `plan` does, and then settles each conflict whose code is chosen. No code may come
// twice.
export fn plan_with_choices(chosen: [Choice]) -> Settlement fails RepeatedCode {
  choices.settle_all(chosen, no_patterns)
}

// Like `plan_with_choices`, for the codes that `ask_ignoring` gave.
export fn plan_with_choices_ignoring(chosen: [Choice], patterns: Patterns) -> Settlement
    fails RepeatedCode {
  choices.settle_all(chosen, patterns)
}

// A fingerprint for a file with these contents, which is their SHA-256. Any other hash will do.
export fn file_fingerprint(contents: [u8]) -> Fingerprint { fingerprints.of_file(contents) }

// A fingerprint for a folder with these entries, in any order. There's none if an entry is
// unreadable or is a folder without one, since a change there could go unseen.
export fn folder_fingerprint(entries: [Entry]) -> Fingerprint? { fingerprints.of_folder(entries) }
