// Why a new name never meets another spelling of itself.

part of laws

proof fn added_is_new(scene: Scene, action: Action, side: Side) {
  require is_due(scene, action),
    side_of(action.step) == side,
    on_side(scene.world, side, action.path) is none
  claim is_new_on(scene.world, side.other(), place_of(action)),
    not is_deletion(scene, place_of(action))
}

proof fn rival_is_going(scene: Scene, place: Place, other: Place) {
  require rival_at(scene, place) is none, are_rivals(other, place), is_used(scene.world, other.path)
  claim is_going(scene, other)

  staying = staying_in(scene, parent_of(place))
  is_among_children(scene.world, parent_of(place), other)
  spelled_as_is(staying, key_at(place), name_of(other))
}

proof fn going_leaves_nothing(scene: Scene, place: Place, tree: Tree) {
  require is_going(scene, place), tree is not :agreed
  claim own_item(scene, steps_at(scene, place).last(), tree, place) is none
  claim is_deletion(scene, place) or verdict_at(scene, place) is :ignore,
    not is_disputed(scene, place)
}

proof fn rival_is_gone(scene: Scene, done: [Action], action: Action, side: Side, other: Place) {
  require is_turn(scene, done, action),
    side_of(action.step) == side,
    on_side(scene.world, side, action.path) is none
  require are_rivals(other, place_of(action))
  claim item_after(scene.world, done, tree_of(side), other) is none

  place = place_of(action)
  added_is_new(scene, action, side)
  handled_is_decided(scene, place)
  item_after_is(scene, done, tree_of(side), other)
  unfold is_handled(scene, other)
  if not is_used(scene.world, other.path) { return }

  rival_is_going(scene, place, other)
  going_leaves_nothing(scene, other, tree_of(side))
  if verdict_at(scene, parent_of(place)) is :remove_folder(on, _) {
    removal_goes_on(scene, on, place)
  }

  rivals_are_linked(other, place)
  is_finished(scene, done, action, other)
}

proof fn rivals_are_gone(scene: Scene, done: [Action], action: Action, side: Side) {
  require is_turn(scene, done, action),
    side_of(action.step) == side,
    on_side(scene.world, side, action.path) is none
  claim has_no_rival(scene.world, done, side, place_of(action))

  prove every other: Place {
    if are_rivals(other, place_of(action)) {
      item_after(scene.world, done, tree_of(side), other) is none
    }
  } by {
    rival_is_gone(scene, done, action, side, other)
  }
}
