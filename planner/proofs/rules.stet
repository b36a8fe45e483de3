// Why each verdict is safe.

part of rules

// The verdict's steps are safe at this path, and a folder that it would remove has left the other
// side.
pub spec fn is_sound(world: World, path: [Text], verdict: Verdict) -> Bool {
  match verdict {
    :leave | :ignore | :ask(_) => true
    :perform(step) => is_safe(world, path, step)
    :enter(opening) => every step in opening { is_safe(world, path, step) }
    :remove_folder(side, replacement) => on_side(world, side, path) is some(:folder(_))
      and item_at(world, :agreed, path) is some(:folder(_))
      and if replacement is some(version) {
        across_from(world, side, path) == :file(version)
      } else {
        across_from(world, side, path) is none
      }
  }
}

pub proof fn verdict_is_sound(world: World, path: [Text], row: Row) {
  require is_well_formed(world), row == row_at(world, path)
  claim is_sound(world, path, decide(row))

  files_hold_nothing(world, :left, path)
  files_hold_nothing(world, :right, path)
}

proof fn files_hold_nothing(world: World, side: Side, path: [Text]) {
  require is_well_formed(world)
  claim if on_side(world, side, path) is not some(:folder(_)) and is_as_agreed(world, side, path) {
    is_all_as_agreed(world, side, path)
  }
}
