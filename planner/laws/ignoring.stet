// Why nothing happens to what's ignored.

part of laws

// The plan goes inside nothing that's ignored, so only a place's own name can leave it out.
proof fn left_out_is_ignored(scene: Scene, place: Place) {
  require place.path.is_empty()
    or (is_handled(scene, parent_of(place)) and verdict_at(scene, parent_of(place)) is not :ignore)
  claim if is_left_out(scene, place) { verdict_at(scene, place) is :ignore }

  prove every item: Place {
    if is_above(item, place) { not is_ignored(scene, item) }
  } by {
    above_is_handled(scene, item, parent_of(place))
  }
}

proof fn due_is_not_left_out(scene: Scene, action: Action) {
  require is_due(scene, action)
  claim not is_left_out(scene, place_of(action))

  left_out_is_ignored(scene, place_of(action))
}

// A folder is only removed if all that the side has in it is due to be deleted.
proof fn removal_takes_all(scene: Scene, folder: Place, place: Place) {
  require is_well_formed(scene.world),
    is_handled(scene, folder),
    folder.path.is_prefix_of(place.path)
  require verdict_at(scene, folder) is :remove_folder(..), is_on_a_side(scene, place)
  decreases place.path.size
  claim is_handled(scene, place), verdict_at(scene, place) is :perform(_) | :remove_folder(..)

  if folder != place {
    removal_takes_all(scene, folder, parent_of(place))
    if verdict_at(scene, parent_of(place)) is :remove_folder(side, _) {
      removal_goes_on(scene, side, place)
    }
  }
}

spec fn is_on_a_side(scene: Scene, place: Place) -> Bool {
  on_side(scene.world, :left, place.path) is not none
    or on_side(scene.world, :right, place.path) is not none
}

proof fn wiped_is_not_left_out(scene: Scene, action: Action, place: Place) {
  require is_well_formed(scene.world),
    is_due(scene, action),
    wipes(scene, action, place),
    is_on_a_side(scene, place)
  claim not is_left_out(scene, place)

  removal_takes_all(scene, place_of(action), place)
  left_out_is_ignored(scene, place)
}

proof fn left_out_is_kept(scene: Scene, done: [Action], place: Place) {
  require is_run(scene, done), is_left_out(scene, place)
  claim is_as_it_was(scene.world, done, place)

  prove every action in done {
    not (wipes(scene, action, place) and is_on_a_side(scene, place))
  } by {
    if wipes(scene, action, place) and is_on_a_side(scene, place) {
      wiped_is_not_left_out(scene, action, place)
    }
  }

  item_after_is(scene, done, :left, place)
  item_after_is(scene, done, :right, place)
  item_after_is(scene, done, :agreed, place)
}
