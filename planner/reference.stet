// Says what the plan is for a scene, a place at a time. It's never run. The planner is proved to
// give this plan, and laws.stet proves that this plan keeps what promises.stet says. It shares
// `decide` with the planner, so it's the promises that check that.

part reference/search

import ./plans { Action, Conflict, Obstacle, Plan, Reason }
import ./rules { Verdict, decide }
import ./safety { across_from, is_as_agreed, on_side }
import ./scene {
  Place, Scene, are_faults_at, can_list, children, is_ignored, key_at, levels_below, name_of,
  parent_of,
}
import ./trees { Side }
import ./world { World, item_at, row_at }

pub const top = Place { path: [] }

pub spec fn is_plan_for(scene: Scene, plan: Plan) -> Bool {
  plan.actions == actions_among(scene, walked(scene, top))
    and is_permutation(places_of(plan.conflicts), disputes_among(scene, walked(scene, top)))
    and plan.conflicts.sorted((a, b) => a.path < b.path)
    and are_explained(scene, plan.conflicts)
}

// This place and all that the walk reaches inside it, in the order that they're planned.
pub spec fn walked(scene: Scene, place: Place) -> [Place] {
  opaque

  walked_down(scene, place, levels_below(place))
}

spec fn walked_down(scene: Scene, place: Place, levels: Int) -> [Place] {
  decreases levels

  if levels <= 0 or not can_list(scene, place.path) { return [place] }
  [place]
    + deleted_in(scene, place)
    + updated_in(scene, place)
    + entered_in(scene, place).flat_map(child => walked_down(scene, child, levels - 1))
}

pub proof fn walked_unfolds(scene: Scene, place: Place) {
  claim walked(scene, place)
    == if can_list(scene, place.path) {
      [place]
        + deleted_in(scene, place)
        + updated_in(scene, place)
        + entered_in(scene, place).flat_map(child => walked(scene, child))
    } else {
      [place]
    }

  inside = children(scene.world, place)
  entered = entered_in(scene, place)
  prove every child in inside { levels_below(child) == levels_below(place) - 1 }

  flat_map_same(
    entered,
    child => walked(scene, child),
    entered,
    child => walked_down(scene, child, levels_below(place) - 1),
  )
}

pub spec fn deleted_in(scene: Scene, folder: Place) -> [Place] {
  children(scene.world, folder).filter(child => is_deletion(scene, child))
}

// What's still there once the folder's deletions are done.
pub spec fn staying_in(scene: Scene, folder: Place) -> [Place] {
  children(scene.world, folder).filter(child => not is_going(scene, child))
}

pub spec fn updated_in(scene: Scene, folder: Place) -> [Place] {
  staying_in(scene, folder).filter(child => is_update(scene, child))
}

pub spec fn entered_in(scene: Scene, folder: Place) -> [Place] {
  staying_in(scene, folder).filter(child => is_entered(scene, child))
}

pub spec fn verdict_at(scene: Scene, place: Place) -> Verdict {
  opaque

  if is_ignored(scene, place) { :ignore } else { decide(row_at(scene.world, place.path)) }
}

pub spec fn is_deletion(scene: Scene, place: Place) -> Bool {
  verdict_at(scene, place) is :perform(:delete_file(..) | :forget) | :remove_folder(..)
}

pub spec fn is_going(scene: Scene, place: Place) -> Bool {
  match verdict_at(scene, place) {
    :perform(:delete_file(..) | :forget) => true
    :remove_folder(side, none) => not is_blocked(scene, side, place)
    :ignore => on_side(scene.world, :left, place.path) is none
      and on_side(scene.world, :right, place.path) is none
    else => false
  }
}

pub spec fn is_entered(scene: Scene, place: Place) -> Bool {
  verdict_at(scene, place) is :enter(_) and not is_clash(scene, place)
}

pub spec fn is_update(scene: Scene, place: Place) -> Bool {
  not is_deletion(scene, place) and not is_entered(scene, place)
}

pub spec fn is_blocked(scene: Scene, side: Side, place: Place) -> Bool {
  not obstacles_among(scene, side, searched(scene, side, place)).is_empty()
}

pub spec fn is_clash(scene: Scene, place: Place) -> Bool {
  (is_new_on(scene.world, :left, place) or is_new_on(scene.world, :right, place))
    and rival_at(scene, place) is not none
    and verdict_at(scene, place) is not :ignore
}

pub spec fn is_new_on(world: World, side: Side, place: Place) -> Bool {
  on_side(world, side, place.path) is some(:file(_) | :folder(_))
    and across_from(world, side, place.path) is none
    and item_at(world, :agreed, place.path) is none
}

// The first other spelling of its name that stays in its folder.
pub spec fn rival_at(scene: Scene, place: Place) -> Text? {
  opaque

  spelled_as(staying_in(scene, parent_of(place)), key_at(place))
    .first_where(other => other != name_of(place))
}

pub spec fn spelled_as(places: [Place], key: Text?) -> [Text] {
  places.filter(place => key_at(place) == key).map(place => name_of(place))
}

pub spec fn actions_among(scene: Scene, places: [Place]) -> [Action] {
  places.flat_map(place => actions_at(scene, place))
}

// What's done about a place that the walk reaches. A folder's deletion has all that's inside it.
pub spec fn actions_at(scene: Scene, place: Place) -> [Action] {
  opaque

  if is_disputed(scene, place) { return [] }
  path = place.path
  match verdict_at(scene, place) {
    :leave | :ignore | :ask(_) => []
    :perform(step) => [Action { path, step }]
    :enter(opening) => opening.map(step => Action { path, step })
    :remove_folder(side, none) => deletions(scene.world, side, searched(scene, side, place))
    :remove_folder(side, some(version)) => deletions(
      scene.world,
      side,
      searched(scene, side, place),
    ) + [Action { path, step: :copy_file(to: side, version, replacing: none) }]
  }
}

pub spec fn disputes_among(scene: Scene, places: [Place]) -> [Place] {
  places.filter(place => is_disputed(scene, place))
}

// Whether a place that the walk reaches needs a person.
pub spec fn is_disputed(scene: Scene, place: Place) -> Bool {
  is_clash(scene, place) or match verdict_at(scene, place) {
    :leave | :ignore | :perform(_) => false
    :ask(_) => true
    :enter(_) => not can_list(scene, place.path)
    :remove_folder(side, _) => is_blocked(scene, side, place)
  }
}

pub spec fn places_of(conflicts: [Conflict]) -> [Place] {
  conflicts.map(conflict => Place { path: conflict.path })
}

pub spec fn are_explained(scene: Scene, conflicts: [Conflict]) -> Bool {
  every conflict in conflicts {
    is_reason_at(scene, Place { path: conflict.path }, conflict.reason)
  }
}

pub spec fn is_reason_at(scene: Scene, place: Place, reason: Reason) -> Bool {
  opaque

  if is_clash(scene, place) {
    return reason is :case_clash(side, rival)
      and is_new_on(scene.world, side, place)
      and rival_at(scene, place) == rival
  }

  match verdict_at(scene, place) {
    :leave | :ignore | :perform(_) => false
    :ask(asked) => reason == asked
    :enter(_) => reason is :unlisted(faults) and are_faults_at(scene, place.path, faults)
    :remove_folder(side, replacement) => reason is :folder_kept(removed_on, is_replaced, obstacles)
      and removed_on == side.other()
      and is_replaced == (replacement is not none)
      and are_obstacles(
        scene,
        side,
        obstacles,
        obstacles_among(scene, side, searched(scene, side, place)),
      )
  }
}
