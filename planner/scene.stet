// Words for claims about the trees together with the listings that fail, which decide a plan.

import ./trees { Faults, Listing, Row, Tree, TreePath, Trees, flaw_in }
import ./world { World, is_true_listing, is_well_formed, item_at, row_at }

pub data Scene {
  world: World,
  // The folders that can't be listed, and why.
  faults: Map<(Tree, TreePath), Text>,
}

// Whether the listings so far could have come from this scene. It may have anything at all in a
// folder that failed or wasn't asked for, and a folder that wasn't asked for may be unlistable.
pub spec fn fits_listings(scene: Scene) -> Bool {
  is_well_formed(scene.world)
    and every Trees.list(tree, folder) returned listing { gives(scene, tree, folder, listing) }
}

pub spec fn gives(scene: Scene, tree: Tree, folder: [Text], listing: Listing) -> Bool {
  fault = scene.faults.get((tree, folder))
  match listing {
    :failed(why) => fault == why
    :entries(entries) => fault == flaw_in(entries)
      and (fault is not none or is_true_listing(scene.world, tree, folder, entries))
  }
}

// Why the tree's folder at this path can't be listed, if it has one there and it can't.
pub spec fn fault_at(scene: Scene, tree: Tree, path: [Text]) -> Text? {
  if item_at(scene.world, tree, path) is some(:folder(_)) {
    scene.faults.get((tree, path))
  } else {
    none
  }
}

pub spec fn can_list(scene: Scene, path: [Text]) -> Bool {
  fault_at(scene, :left, path) is none
    and fault_at(scene, :right, path) is none
    and fault_at(scene, :agreed, path) is none
}

pub spec fn are_faults_at(scene: Scene, path: [Text], faults: Faults) -> Bool {
  faults.left == fault_at(scene, :left, path)
    and faults.right == fault_at(scene, :right, path)
    and faults.agreed == fault_at(scene, :agreed, path)
}

// Whether any of the three trees has something at the path.
pub spec fn is_used(world: World, path: [Text]) -> Bool {
  row_at(world, path) != Row { left: none, right: none, agreed: none }
}

pub spec fn is_child(path: [Text], folder: [Text]) -> Bool {
  path.size == folder.size + 1 and folder.is_prefix_of(path)
}

// The names that any tree has in the folder, in order.
pub spec fn names_in(world: World, folder: [Text]) -> [Text] {
  opaque

  claim result.strictly_sorted((a, b) => a < b)
  claim every name in result { is_used(world, folder + [name]) }
  claim every name in result { is_utf8(name) and name.size <= 1 << 48 }
  claim every name in names_found(world, folder) { result.has(name) }
  claim result.is_empty() or folder.size < height(world)

  names_found(world, folder).sorted().deduped()
}

spec fn names_found(world: World, folder: [Text]) -> [Text] {
  world.entry_list()
    .filter(entry => is_child(entry.key.1, folder))
    .map(entry => entry.key.1.last() else "")
}

pub proof fn is_named(world: World, folder: [Text], name: Text) {
  require is_used(world, folder + [name])
  claim names_in(world, folder).has(name)

  prove any entry in world.entry_list() { entry.key.1 == folder + [name] }
  prove every entry in world.entry_list() {
    if entry.key.1 == folder + [name] { names_found(world, folder).has(name) }
  } by {
    prove is_child(entry.key.1, folder)
    prove (entry.key.1.last() else "") == name
  }
}

// No path is longer than this, which is why a walk down the trees ends.
pub spec fn height(world: World) -> Int {
  claim result >= 0
  claim every key, _ in world { key.1.size <= result }

  world.entry_list().sum(entry => entry.key.1.size)
}
