// Tells a tool which of a plan's actions it may still do, once some have failed.

part proofs/backlog

import ./plans { Action }
import ./promises { are_alike_to, are_linked, is_held_up, is_in_reach }
import ./scene { Place }
import ./spelling { key, key_of }

// The actions that have failed or waited so far. Start a new one for each plan.
pub type Backlog {
  held: PathTree = PathTree {},
  // The actions themselves, which only claims can see.
  pub readonly undone: ProofOnly<List<Action>> = proof_only([]),
}
  claim every place: Place { links_to(@held.places, place) == is_in_reach(@undone, place) }

// Paths as a tree, so that a lookup costs the same however many there are.
type PathTree {
  inside: Branches = Map(),
  // The nodes at which one of the paths ends.
  ends: Set<Node> = Set(),
  places: ProofOnly<List<Place>> = proof_only([]),
}
  claim is_tree(@inside), has_all(@inside, @ends, @places), has_only(@inside, @ends, @places)

// Leads from a node and a name's key to the node inside it. Nodes are numbered as they're added.
type Branches = Map<(Node, Text), Node>
type Node = Int

const root: Node = 0

export fn Backlog.new() -> Backlog {
  claim result.undone.is_empty()

  Backlog {}
}

// Whether to try this action now. Ask once about each action, in the plan's order. It has to wait
// if one that failed or waited has the same path, or a path above or inside its own, in any
// spelling. It then joins the backlog. A rename is at both of its paths.
export fn Backlog.admit(edit self, action: Action) -> Bool {
  claim result == not is_held_up(old @undone, action)
  claim @undone == if result { old @undone } else { old @undone + [action] }

  must_wait = @held.meets(action.path) or (action.step is :rename(_, to, _) and @held.meets(to))
  if must_wait { @add(action) }
  not must_wait
}

// Call this if an action was tried and failed, even partway, before you ask about the next.
export fn Backlog.note_failure(edit self, action: Action) {
  claim @undone == old @undone + [action]

  @add(action)
}

fn Backlog.add(edit self, action: Action) {
  claim @undone == old @undone + [action]

  @held.add(action.path)
  if action.step is :rename(_, to, _) { @held.add(to) }
  @undone = proof_only(@undone + [action])
}

fn PathTree.meets(self, path: [Text]) -> Bool {
  spec place = Place { path }

  claim result == links_to(@places, place)

  var node = root
  for depth, name in path {
    invariant node_at(@inside, path, depth) == node
    invariant meets_no_end(@inside, @ends, path, depth)

    if @ends.has(node) {
      proof end_is_above(self, place, depth)
      return true
    }

    node = @inside.get((node, key(name))) else {
      proof branch_is_free(self, place, depth + 1)
      return false
    }
  }

  proof end_is_inside(self, place)

  // Every node is on the way to an end, but for the root of an empty tree.
  not @ends.is_empty()
}

fn PathTree.add(edit self, path: [Text]) {
  spec place = Place { path }

  claim @places == old @places + [place]

  var node = root
  for depth, name in path {
    invariant is_tree(@inside) and node_at(@inside, path, depth) == node
    invariant grew_along(old @inside, @inside, path, depth)

    spec before = @inside
    proof node_is_numbered(@inside, path, depth)
    unused = @inside.size + 1
    node = @inside.get_or_insert((node, key(name)), unused)
    proof nodes_stay(before, @inside, path, depth)
  }

  @ends.add(node)
  @places = proof_only(@places + [place])
  proof one_more_is_held(old self, @inside, @ends, place)
}
