// Laws that follow from the planner's claims: swapping the sides mirrors the plan, having no
// patterns ignores nothing, and what's in doubt is kept. The planner doesn't use this file.

part planner/laws/mirror

import ./planner/patterns { no_patterns }
import ./planner/plans { Action, Conflict, Obstacle, Plan, Reason, Step }
import ./planner/reference {
  actions_among, actions_at, are_obstacles, deleted_in, deletions, entered_in, is_clash,
  is_deletion, is_disputed, is_entered, is_going, is_obstacle, is_plan_for, is_reason_at, is_update,
  obstacles_among, places_of, rival_at, searched, searched_unfolds, staying_in, top, verdict_at,
  walked, walked_unfolds,
}
import ./planner/rules { Verdict }
import ./planner/safety { destroys_on, is_safe }
import ./planner/scene {
  Place, Scene, children, fault_at, is_among_children, is_ignored, levels_below, name_of, parent_of,
}
import ./planner/trees { Faults, Row, Side }
import ./planner/world { World, is_well_formed, row_at }

// Swapping the sides gives exactly the mirrored plan. `plan` claims that it gives such a plan.
pub proof fn swapping_sides_mirrors_the_plan(
  scene: Scene,
  plan: Plan,
  swapped: Scene,
  other: Plan,
) {
  require is_plan_for(scene, plan), is_plan_for(swapped, other), are_swapped(scene, swapped)
  claim other == mirror_plan(plan)

  walks_alike(scene, swapped, top)
  all_actions_mirror(scene, swapped, walked(scene, top))
  conflicts_mirror(scene, plan, swapped, other)
}

// The left side of each is the right side of the other, with the same folders that can't be listed
// and the same names ignored.
pub spec fn are_swapped(a: Scene, b: Scene) -> Bool {
  every place: Place {
    row_at(b.world, place.path) == mirror_row(row_at(a.world, place.path))
      and b.faults.get((:left, place.path)) == a.faults.get((:right, place.path))
      and b.faults.get((:right, place.path)) == a.faults.get((:left, place.path))
      and b.faults.get((:agreed, place.path)) == a.faults.get((:agreed, place.path))
      and is_ignored(b, place) == is_ignored(a, place)
  }
}

// So the promises' exceptions for what's ignored take nothing from the claims on `plan`.
pub proof fn no_patterns_ignore_nothing(scene: Scene, place: Place) {
  require scene.patterns == no_patterns
  claim not is_ignored(scene, place)
}

// A tool puts a path in doubt by recording a file there that neither side has. Whatever a person
// then has at that path or inside it stays. `plan_ignoring` claims that its actions are safe.
pub proof fn nothing_in_doubt_is_destroyed(world: World, doubted: Place, action: Action) {
  require is_well_formed(world), is_safe(world, action.path, action.step)
  require is_in_doubt(row_at(world, doubted.path)), doubted.path.is_prefix_of(action.path)
  claim not destroys_on(:left, action.step) and not destroys_on(:right, action.step)
}

spec fn is_in_doubt(row: Row) -> Bool {
  row.agreed is some(:file(_)) and row.left != row.agreed and row.right != row.agreed
}

pub fn mirror_plan(plan: Plan) -> Plan {
  Plan {
    actions: plan.actions.map(action => mirror_action(action)),
    conflicts: plan.conflicts.map(conflict => Conflict {
      ..conflict,
      reason: mirror_reason(conflict.reason),
    }),
  }
}

fn mirror_action(action: Action) -> Action { Action { ..action, step: mirror_step(action.step) } }

fn mirror_row(row: Row) -> Row { Row { ..row, left: row.right, right: row.left } }

fn mirror_verdict(verdict: Verdict) -> Verdict {
  match verdict {
    :leave | :ignore => verdict
    :perform(step) => :perform(mirror_step(step))
    :enter(opening) => :enter(opening.map(step => mirror_step(step)))
    :remove_folder(side, replacement) => :remove_folder(side.other(), replacement)
    :ask(reason) => :ask(mirror_reason(reason))
  }
}

fn mirror_step(step: Step) -> Step {
  match step {
    :copy_file(to, version, replacing) => :copy_file(to.other(), version, replacing)
    :make_folder(on) => :make_folder(on.other())
    :delete_file(on, version) => :delete_file(on.other(), version)
    :delete_folder(on) => :delete_folder(on.other())
    :record_file(_) | :record_folder | :forget => step
    :restore_folder(on) => :restore_folder(on.other())
    :rename(on, to, version) => :rename(on.other(), to, version)
  }
}

fn mirror_reason(reason: Reason) -> Reason {
  match reason {
    :different_files => reason
    :deleted_and_changed(side) => :deleted_and_changed(side.other())
    :file_and_folder(side) => :file_and_folder(side.other())
    :folder_kept(side, is_replaced, obstacles) =>
      :folder_kept(side.other(), is_replaced, obstacles.map(obstacle => mirror_obstacle(obstacle)))
    :case_clash(side, rival) => :case_clash(side.other(), rival)
    :unlisted(faults) => :unlisted(mirror_faults(faults))
    :unreadable(faults) => :unreadable(mirror_faults(faults))
  }
}

fn mirror_obstacle(obstacle: Obstacle) -> Obstacle {
  match obstacle {
    :changed(_) | :ignored(_) => obstacle
    :unlisted(path, faults) => :unlisted(path, mirror_faults(faults))
  }
}

fn mirror_faults(faults: Faults) -> Faults {
  Faults { ..faults, left: faults.right, right: faults.left }
}
