// Tells a tool which of a plan's actions it may still do, once some have failed.

import ./plans { Action }
import ./spelling { key }

// The actions that have failed or waited so far. Start a new one for each plan.
pub type Backlog {
  // Their paths as a tree, so that a lookup costs the same however many there are. This leads from
  // a node and a name's key to the node inside it. Nodes are numbered as they're added.
  inside: Map<(Node, Text), Node> = Map(),
  // The nodes at which one of the paths ends.
  ends: Set<Node> = Set(),
}

type Node = Int

const root: Node = 0

export fn Backlog.new() -> Backlog { Backlog {} }

// Whether to try this action now. Ask once about each action, in the plan's order. It has to wait
// if one that failed or waited has the same path, or a path above or inside its own, in any
// spelling. It then joins the backlog.
export fn Backlog.admit(edit self, action: Action) -> Bool {
  must_wait = @holds_up(action.path)
  if must_wait { @add(action.path) }
  not must_wait
}

// Call this if an action was tried and failed, even partway, before you ask about the next.
export fn Backlog.note_failure(edit self, action: Action) { @add(action.path) }

fn Backlog.holds_up(self, path: [Text]) -> Bool {
  var node = root
  for name in path {
    if @ends.has(node) { return true }
    node = @inside.get((node, key(name))) else return false
  }

  // Every node is on the way to an end, but for the root of an empty tree.
  not @ends.is_empty()
}

fn Backlog.add(edit self, path: [Text]) {
  var node = root
  for name in path {
    unused = @inside.size + 1
    node = @inside.get_or_insert((node, key(name)), unused)
  }

  @ends.add(node)
}
