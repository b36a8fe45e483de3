// Why the backlog's tree answers as a search of its actions would.

part of backlog

// Where the path's first `depth` names lead, if the tree goes that far.
spec fn node_at(inside: Branches, path: [Text], depth: Int) -> Node? {
  decreases depth

  if depth <= 0 { return root }
  above = try node_at(inside, path, depth - 1)
  inside.get((above, try key_of(try path.get(depth - 1))))
}

// Each node but the root has one branch that leads to it.
spec fn is_tree(inside: Branches) -> Bool {
  (every _, node in inside { root < node <= inside.size }) and every a, first in inside {
    every b, second in inside { a == b or first != second }
  }
}

spec fn has_all(inside: Branches, ends: Set<Node>, undone: [Action]) -> Bool {
  every action in undone {
    node_at(inside, action.path, action.path.size) is some(node) and ends.has(node)
  }
}

spec fn has_only(inside: Branches, ends: Set<Node>, undone: [Action]) -> Bool {
  (every end in ends {
    any action in undone { node_at(inside, action.path, action.path.size) == end }
  })
    and every node in 1..=inside.size {
      any action in undone { passes(inside, action.path, action.path.size, node) }
    }
}

// One of the path's first `count` names leads to this node.
spec fn passes(inside: Branches, path: [Text], count: Int, node: Node) -> Bool {
  any depth in 0..=count { node_at(inside, path, depth) == node }
}

spec fn meets_no_end(inside: Branches, ends: Set<Node>, path: [Text], count: Int) -> Bool {
  every depth in 0..count {
    node_at(inside, path, depth) is some(node) and not ends.has(node)
  }
}

spec fn keeps_branches(before: Branches, after: Branches) -> Bool {
  every branch, node in before { after.get(branch) == node }
}

// All that's new is on the way along the path's first `count` names.
spec fn grew_along(before: Branches, after: Branches, path: [Text], count: Int) -> Bool {
  keeps_branches(before, after)
    and every node in before.size + 1..=after.size { passes(after, path, count, node) }
}

proof fn node_is_numbered(inside: Branches, path: [Text], depth: Int) {
  require is_tree(inside)
  claim if node_at(inside, path, depth) is some(node) {
    root <= node <= inside.size and (node == root) == (depth <= 0)
  }
}

proof fn nodes_stay(before: Branches, after: Branches, path: [Text], count: Int) {
  require keeps_branches(before, after), node_at(before, path, count) is not none
  decreases count
  claim every depth in 0..=count {
    node_at(before, path, depth) is not none
      and node_at(after, path, depth) == node_at(before, path, depth)
  }

  if count > 0 { nodes_stay(before, after, path, count - 1) }
}

proof fn spellings_share_a_node(inside: Branches, a: [Text], b: [Text], depth: Int) {
  require 0 <= depth <= min(a.size, b.size), are_alike_to(a, b, depth)
  decreases depth
  claim node_at(inside, a, depth) == node_at(inside, b, depth)

  if depth > 0 { spellings_share_a_node(inside, a, b, depth - 1) }
}

proof fn only_spellings_do(inside: Branches, a: [Text], in_a: Int, b: [Text], in_b: Int) {
  require is_tree(inside), 0 <= in_a <= a.size, 0 <= in_b <= b.size
  require node_at(inside, a, in_a) is not none, node_at(inside, a, in_a) == node_at(inside, b, in_b)
  decreases in_a
  claim in_a == in_b and are_alike_to(a, b, in_a)

  if in_a > 0 and in_b > 0 { only_spellings_do(inside, a, in_a - 1, b, in_b - 1) }
}

proof fn end_is_above(backlog: Backlog, action: Action, depth: Int) {
  require 0 <= depth <= action.path.size
  require node_at(backlog.inside, action.path, depth) is some(node) and backlog.ends.has(node)
  claim is_held_up(backlog.undone, action)

  prove every other in backlog.undone {
    if node_at(backlog.inside, other.path, other.path.size)
        == node_at(backlog.inside, action.path, depth) {
      are_linked(other.path, action.path)
    }
  } by {
    only_spellings_do(backlog.inside, other.path, other.path.size, action.path, depth)
  }
}

proof fn branch_is_free(backlog: Backlog, action: Action, depth: Int) {
  require 0 <= depth <= action.path.size, node_at(backlog.inside, action.path, depth) is none
  require meets_no_end(backlog.inside, backlog.ends, action.path, depth)
  claim not is_held_up(backlog.undone, action)

  prove every other in backlog.undone { not are_linked(other.path, action.path) } by {
    if are_linked(other.path, action.path) {
      nodes_stay(backlog.inside, backlog.inside, other.path, other.path.size)

      // So this path would have met the other's end, or else found its branch.
      spellings_share_a_node(backlog.inside, other.path, action.path, min(depth, other.path.size))
    }
  }
}

proof fn end_is_inside(backlog: Backlog, action: Action) {
  spec size = action.path.size

  require node_at(backlog.inside, action.path, size) is not none

  claim is_held_up(backlog.undone, action) == not backlog.ends.is_empty()

  node_is_numbered(backlog.inside, action.path, size)
  prove every other in backlog.undone {
    every depth in 0..=other.path.size {
      if node_at(backlog.inside, other.path, depth) == node_at(backlog.inside, action.path, size) {
        are_linked(other.path, action.path)
      }
    }
  } by {
    only_spellings_do(backlog.inside, other.path, depth, action.path, size)
  }
}

proof fn one_more_is_held(before: Backlog, inside: Branches, ends: Set<Node>, action: Action) {
  spec undone = before.undone + [action]

  require grew_along(before.inside, inside, action.path, action.path.size)
  require node_at(inside, action.path, action.path.size) is some(end)
    and every node: Node { ends.has(node) == (before.ends.has(node) or node == end) }

  claim has_all(inside, ends, undone), has_only(inside, ends, undone)

  prove every other in before.undone {
    every depth in 0..=other.path.size {
      node_at(inside, other.path, depth) == node_at(before.inside, other.path, depth)
    }
  } by {
    nodes_stay(before.inside, inside, other.path, other.path.size)
  }
}
