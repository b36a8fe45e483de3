// Why the backlog's tree answers as a search of its paths would.

part of backlog

spec fn links_to(places: [Place], place: Place) -> Bool {
  any other in places { are_linked(other.path, place.path) }
}

// Where the path's first `depth` names lead, if the tree goes that far.
spec fn node_at(inside: Branches, path: [Text], depth: Int) -> Node? {
  decreases depth

  if depth <= 0 { return root }
  above = try node_at(inside, path, depth - 1)
  inside.get((above, try key_of(try path.get(depth - 1))))
}

// Each node but the root has one branch that leads to it.
spec fn is_tree(inside: Branches) -> Bool {
  (every _, node in inside { root < node <= inside.size }) and every a, first in inside {
    every b, second in inside { a == b or first != second }
  }
}

spec fn has_all(inside: Branches, ends: Set<Node>, places: [Place]) -> Bool {
  every place in places {
    node_at(inside, place.path, place.path.size) is some(node) and ends.has(node)
  }
}

spec fn has_only(inside: Branches, ends: Set<Node>, places: [Place]) -> Bool {
  (every end in ends {
    any place in places { node_at(inside, place.path, place.path.size) == end }
  })
    and every node in 1..=inside.size {
      any place in places { passes(inside, place.path, place.path.size, node) }
    }
}

// One of the path's first `count` names leads to this node.
spec fn passes(inside: Branches, path: [Text], count: Int, node: Node) -> Bool {
  any depth in 0..=count { node_at(inside, path, depth) == node }
}

spec fn meets_no_end(inside: Branches, ends: Set<Node>, path: [Text], count: Int) -> Bool {
  every depth in 0..count {
    node_at(inside, path, depth) is some(node) and not ends.has(node)
  }
}

spec fn keeps_branches(before: Branches, after: Branches) -> Bool {
  every branch, node in before { after.get(branch) == node }
}

// All that's new is on the way along the path's first `count` names.
spec fn grew_along(before: Branches, after: Branches, path: [Text], count: Int) -> Bool {
  keeps_branches(before, after)
    and every node in before.size + 1..=after.size { passes(after, path, count, node) }
}

proof fn node_is_numbered(inside: Branches, path: [Text], depth: Int) {
  require is_tree(inside)
  claim if node_at(inside, path, depth) is some(node) {
    root <= node <= inside.size and (node == root) == (depth <= 0)
  }
}

proof fn nodes_stay(before: Branches, after: Branches, path: [Text], count: Int) {
  require keeps_branches(before, after), node_at(before, path, count) is not none
  decreases count
  claim every depth in 0..=count {
    node_at(before, path, depth) is not none
      and node_at(after, path, depth) == node_at(before, path, depth)
  }

  if count > 0 { nodes_stay(before, after, path, count - 1) }
}

proof fn spellings_share_a_node(inside: Branches, a: [Text], b: [Text], depth: Int) {
  require 0 <= depth <= min(a.size, b.size), are_alike_to(a, b, depth)
  decreases depth
  claim node_at(inside, a, depth) == node_at(inside, b, depth)

  if depth > 0 { spellings_share_a_node(inside, a, b, depth - 1) }
}

proof fn only_spellings_do(inside: Branches, a: [Text], in_a: Int, b: [Text], in_b: Int) {
  require is_tree(inside), 0 <= in_a <= a.size, 0 <= in_b <= b.size
  require node_at(inside, a, in_a) is not none, node_at(inside, a, in_a) == node_at(inside, b, in_b)
  decreases in_a
  claim in_a == in_b and are_alike_to(a, b, in_a)

  if in_a > 0 and in_b > 0 { only_spellings_do(inside, a, in_a - 1, b, in_b - 1) }
}

proof fn end_is_above(tree: PathTree, place: Place, depth: Int) {
  require 0 <= depth <= place.path.size
  require node_at(tree.inside, place.path, depth) is some(node) and tree.ends.has(node)
  claim links_to(tree.places, place)

  prove every other in tree.places {
    if node_at(tree.inside, other.path, other.path.size)
        == node_at(tree.inside, place.path, depth) {
      are_linked(other.path, place.path)
    }
  } by {
    only_spellings_do(tree.inside, other.path, other.path.size, place.path, depth)
  }
}

proof fn branch_is_free(tree: PathTree, place: Place, depth: Int) {
  require 0 <= depth <= place.path.size, node_at(tree.inside, place.path, depth) is none
  require meets_no_end(tree.inside, tree.ends, place.path, depth)
  claim not links_to(tree.places, place)

  prove every other in tree.places { not are_linked(other.path, place.path) } by {
    if are_linked(other.path, place.path) {
      nodes_stay(tree.inside, tree.inside, other.path, other.path.size)

      // So this path would have met the other's end, or else found its branch.
      spellings_share_a_node(tree.inside, other.path, place.path, min(depth, other.path.size))
    }
  }
}

proof fn end_is_inside(tree: PathTree, place: Place) {
  spec size = place.path.size

  require node_at(tree.inside, place.path, size) is not none

  claim links_to(tree.places, place) == not tree.ends.is_empty()

  node_is_numbered(tree.inside, place.path, size)
  prove every other in tree.places {
    every depth in 0..=other.path.size {
      if node_at(tree.inside, other.path, depth) == node_at(tree.inside, place.path, size) {
        are_linked(other.path, place.path)
      }
    }
  } by {
    only_spellings_do(tree.inside, other.path, depth, place.path, size)
  }
}

proof fn one_more_is_held(before: PathTree, inside: Branches, ends: Set<Node>, place: Place) {
  spec places = before.places + [place]

  require grew_along(before.inside, inside, place.path, place.path.size)
  require node_at(inside, place.path, place.path.size) is some(end)
    and every node: Node { ends.has(node) == (before.ends.has(node) or node == end) }

  claim has_all(inside, ends, places), has_only(inside, ends, places)

  prove every other in before.places {
    every depth in 0..=other.path.size {
      node_at(inside, other.path, depth) == node_at(before.inside, other.path, depth)
    }
  } by {
    nodes_stay(before.inside, inside, other.path, other.path.size)
  }
}
