// Words for claims about the trees together with the listings that fail and the patterns,
// which decide a plan.

import ./patterns { Patterns }
import ./spelling { key_of }
import ./trees { Faults, Listing, Row, Tree, TreePath, Trees, flaw_in }
import ./world { World, is_true_listing, is_well_formed, item_at, row_at }

pub data Scene {
  world: World,
  // The folders that can't be listed, and why.
  faults: Map<(Tree, TreePath), Text>,
  patterns: Patterns,
}

// A path. A proof's own lists have no size limit, so it needs this to keep to those that code has.
pub data Place { path: TreePath }

// Whether the listings so far could have come from this scene. It may have anything at all in a
// folder that failed or wasn't asked for, and a folder that wasn't asked for may be unlistable.
pub spec fn fits_listings(scene: Scene) -> Bool {
  is_well_formed(scene.world)
    and every Trees.list(tree, folder) returned listing { gives(scene, tree, folder, listing) }
}

// Like that, for a call that was given these patterns.
pub spec fn fits_call(scene: Scene, patterns: Patterns) -> Bool {
  fits_listings(scene) and scene.patterns == patterns
}

pub spec fn gives(scene: Scene, tree: Tree, folder: [Text], listing: Listing) -> Bool {
  fault = scene.faults.get((tree, folder))
  match listing {
    :failed(why) => fault == why
    :entries(entries) => fault == flaw_in(entries)
      and (fault is not none or is_true_listing(scene.world, tree, folder, entries))
  }
}

// Why the tree's folder at this path can't be listed, if it has one there and it can't.
pub spec fn fault_at(scene: Scene, tree: Tree, path: [Text]) -> Text? {
  if item_at(scene.world, tree, path) is some(:folder(_)) {
    scene.faults.get((tree, path))
  } else {
    none
  }
}

pub spec fn can_list(scene: Scene, path: [Text]) -> Bool {
  fault_at(scene, :left, path) is none
    and fault_at(scene, :right, path) is none
    and fault_at(scene, :agreed, path) is none
}

pub spec fn are_faults_at(scene: Scene, path: [Text], faults: Faults) -> Bool {
  faults.left == fault_at(scene, :left, path)
    and faults.right == fault_at(scene, :right, path)
    and faults.agreed == fault_at(scene, :agreed, path)
}

// A pattern matches the place's own name. The root has none.
pub spec fn is_ignored(scene: Scene, place: Place) -> Bool {
  opaque

  place.path.last() is some(name) and scene.patterns.matches(name)
}

// Whether any of the three trees has something at the path.
pub spec fn is_used(world: World, path: [Text]) -> Bool {
  row_at(world, path) != Row { left: none, right: none, agreed: none }
}

pub spec fn is_child(path: [Text], folder: [Text]) -> Bool {
  path.size == folder.size + 1 and folder.is_prefix_of(path)
}

pub spec fn parent_of(place: Place) -> Place {
  Place { path: place.path[..max(place.path.size - 1, 0)] }
}

pub spec fn name_of(place: Place) -> Text { place.path.last() else "" }

// What the place's name has in common with its other spellings.
pub spec fn key_at(place: Place) -> Text? {
  opaque

  key_of(name_of(place))
}

// What any tree has directly in the folder, in order of name.
pub spec fn children(world: World, folder: Place) -> [Place] {
  opaque

  claim result.strictly_sorted((a, b) => name_of(a) < name_of(b))
  claim every child in result {
    is_child(child.path, folder.path) and is_used(world, child.path)
  }

  claim every child in found_in(world, folder) { result.has(child) }

  found_in(world, folder).sorted_by(place => name_of(place)).deduped()
}

spec fn found_in(world: World, folder: Place) -> [Place] {
  world.entry_list()
    .map(entry => Place { path: entry.key.1 })
    .filter(place => is_child(place.path, folder.path))
}

pub proof fn is_among_children(world: World, folder: Place, place: Place) {
  require is_child(place.path, folder.path), is_used(world, place.path)
  claim children(world, folder).has(place)
}

// No path can be longer than a list can, which is why a walk down the trees ends.
pub spec fn levels_below(place: Place) -> Int {
  claim result >= 0

  Size.max_items() - place.path.size
}
