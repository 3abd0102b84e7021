// Turns a user's nodes into ids, and back. A node's id is its position in a set of names.
// The lookups are inline, since they're made for each edge that's loaded or listed.

import ./adjacency { Id }

pub inline fn id_of<Node: Key + Copy + Owned>(names: Set<Node>, node: Node) -> Id? {
  Id(try names.position(node))
}

// Returns the two nodes of an edge.
pub inline fn pair_of<Node: Key + Copy + Owned>(names: Set<Node>, ends: (Id, Id)) -> (Node, Node) {
  (names.key_at(ends.0), names.key_at(ends.1))
}

// Returns a node's id, and first gives it the next one if it's new.
pub fn intern<Node: Key + Copy + Owned>(edit names: Set<Node>, node: Node) -> Id {
  claim names.position(node) == Int(result)
  claim names.keys() == with_mention((old names).keys(), node)
  claim if (old names).has(node) {
    identical(names, old names)
  } else {
    result == old names.size and names.size == old names.size + 1
  }

  claim every other: Node {
    other == node or names.position(other) == (old names).position(other)
  }

  if id_of(names, node) is some(id) { return id }
  names.add(node)
  Id(names.size - 1)
}

pub spec fn with_mention<Node: Exact + Equal>(nodes: [Node], node: Node) -> [Node] {
  if nodes.has(node) { nodes } else { nodes + [node] }
}
