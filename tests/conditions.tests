// The claims on `plan` only say something of the scenes that fit its listings. This checks that
// the real one does, or they could all be true of nothing.

import /foldersync { plan, plan_ignoring }
import /planner/patterns { Patterns }
import /planner/scene { Scene, gives }
import /planner/trees { Listing, Tree, TreePath, Trees }
import /planner/world { World, is_well_formed }
import ./fake { FakeTrees }
import ./histories { History, Name }

fn scene_of(trees: FakeTrees, patterns: Patterns) -> Scene {
  var world = World()
  for tree in Tree.all {
    world[(tree, [])] = :folder(none)
    for path, item in trees.of(tree) { world[(tree, copy path)] = item }
  }

  Scene {
    world,
    faults: Map.of_pairs(trees.unlistable.map(folder => (folder, "denied"))),
    patterns,
  }
}

// Plans, and returns each listing that the planner was given. The claims are the two halves of
// `fits_listings`, which can't itself be asked of calls that a function's own provider answers.
fn listings_for(
  history: History,
  has_failed_root: Bool,
  ignored: Name?,
) -> (Scene, List<(Tree, TreePath, Listing)>) {
  tested claim is_well_formed(result.0.world)
  tested claim every (tree, folder, listing) in result.1 { gives(result.0, tree, folder, listing) }

  trees = if has_failed_root { history.trees_with_failed_root() } else { history.trees() }
  names: List<Text> = if ignored is some(name) {
    history.trees_ignoring([name, name]).ignored
  } else {
    []
  }

  patterns = Patterns(names) catch _ { panic("a name is a good pattern") }
  with Trees = trees {
    earlier = Trees.list.calls.size
    _ = if ignored is none { plan() } else { plan_ignoring(patterns) }
    listings = Trees.list.calls[earlier..].map(
      call => (call.args.tree, call.args.folder, call.result else panic("no answer"))
    )
    (scene_of(trees, patterns), listings)
  }
}

test "the trees that were listed meet the claims' conditions" (history: History, name: Name) {
  (_, listings) =
    listings_for(history, has_failed_root: each(false, true), ignored: each(none, some(name)))
  expect listings.size >= 3
}
