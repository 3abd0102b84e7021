// Carries what's known of chains of numbered edges over to the pairs of nodes that a user sees.

part of trusses

spec fn has_id(ids: [EdgeId], edge: Int) -> Bool { ids.any(id => id == edge) }

// Whether two lists have the same edges, by name and by number, in any order.
spec fn Trusses.are_same_edges(self, named: [(Node, Node)], ids: [EdgeId]) -> Bool {
  every a: Node, b: Node { lists_edge(named, a, b) == has_id(ids, @edge_of(a, b)) }
}

spec fn Trusses.is_among(self, edge: Int, named: [(Node, Node)]) -> Bool {
  named.any(((a, b)) => @edge_of(a, b) == edge)
}

// An edge has one number, in either direction, and no other edge has it.
proof fn numbers_tell<Node: Key + Copy + Owned>(
  trusses: Trusses<Node>,
  a: Node,
  b: Node,
  x: Node,
  y: Node,
) {
  claim trusses.edge_of(a, b) == trusses.edge_of(b, a)
  claim if trusses.edge_of(a, b) >= 0 {
    (trusses.edge_of(a, b) == trusses.edge_of(x, y)) == ((a, b) == (x, y) or (a, b) == (y, x))
  }
}

proof fn triangle_has_sides<Node: Key + Copy + Owned>(
  trusses: Trusses<Node>,
  a: Node,
  b: Node,
  c: Node,
  k: Int,
) {
  claim if trusses.is_triangle(a, b, c, k) {
    are_sides(trusses.edges, trusses.numbers, k, trusses.edge_of(a, b), trusses.edge_of(a, c))
  }
}

proof fn other_side_is_kept<Node: Key + Copy + Owned>(
  trusses: Trusses<Node>,
  part: [(Node, Node)],
  k: Int,
  a: Node,
  b: Node,
  side: EdgeId,
) {
  require trusses.keeps_triangles(part, k), lists_edge(part, a, b)
  require are_sides(trusses.edges, trusses.numbers, k, trusses.edge_of(a, b), side)
  claim trusses.is_among(side, part)

  spec edge = trusses.edge_of(a, b)
  spec ends = trusses.edges.ends[side]
  spec is_shared = ends.0 == trusses.edges.ends[edge].0 or ends.0 == trusses.edges.ends[edge].1
  spec far = if is_shared { ends.1 } else { ends.0 }
  spec c = trusses.names.keys()[far]
  prove trusses.names.position(c) == Int(far)
  spec third = trusses.edges.third_side(edge, side)
  prove (trusses.edge_of(a, c) == side and trusses.edge_of(b, c) == third)
    or (trusses.edge_of(b, c) == side and trusses.edge_of(a, c) == third)
  prove trusses.is_triangle(a, b, c, k) and trusses.is_triangle(b, a, c, k)
  prove lists_edge(part, a, c) and lists_edge(part, b, c)
}

// A set of named edges that no triangle leaves has all of a chain, or none of it.
proof fn has_all_or_none<Node: Key + Copy + Owned>(
  trusses: Trusses<Node>,
  part: [(Node, Node)],
  ids: [EdgeId],
  k: Int,
) {
  require trusses.keeps_triangles(part, k), is_chained(trusses.edges, trusses.numbers, k, ids)
  require ids.size <= 1 << 48
  claim every edge in ids {
    trusses.is_among(edge, part) == trusses.is_among(ids[0], part)
  }

  spec inside = ids.filter(edge => trusses.is_among(edge, part))
  prove is_whole(trusses.edges, trusses.numbers, k, ids)
  prove every edge in inside {
    every side: EdgeId {
      if are_sides(trusses.edges, trusses.numbers, k, edge, side) { inside.has(side) }
    }
  } by {
    if part.find_where(((a, b)) => trusses.edge_of(a, b) == edge) is some(at) {
      other_side_is_kept(trusses, part, k, part[at].0, part[at].1, side)
    }

    prove ids.has(side)
  }

  prove is_whole(trusses.edges, trusses.numbers, k, inside)
  prove every edge in ids { inside.has(edge) == inside.has(ids[0]) }
}

proof fn among_is_listed<Node: Key + Copy + Owned>(
  trusses: Trusses<Node>,
  part: [(Node, Node)],
  a: Node,
  b: Node,
) {
  claim trusses.edge_of(a, b) < 0
    or trusses.is_among(trusses.edge_of(a, b), part) == lists_edge(part, a, b)
}

proof fn names_a_chain<Node: Key + Copy + Owned>(
  trusses: Trusses<Node>,
  named: [(Node, Node)],
  ids: [EdgeId],
  k: Int,
) {
  require trusses.are_same_edges(named, ids), named.size > 0, ids.size <= 1 << 48
  require is_chained(trusses.edges, trusses.numbers, k, ids)
  claim trusses.is_triangle_piece(named, k)

  prove every (a, b) in named { has_id(ids, trusses.edge_of(a, b)) }
  prove every a: Node, b: Node, c: Node {
    if lists_edge(named, a, b) and trusses.is_triangle(a, b, c, k) { lists_edge(named, a, c) }
  } by {
    triangle_has_sides(trusses, a, b, c, k)
    prove ids.has(EdgeId(trusses.edge_of(a, c)))
  }

  prove every part: List<(Node, Node)> {
    if trusses.keeps_triangles(part, k) {
      every (a, b) in named {
        lists_edge(part, a, b) == lists_edge(part, named[0].0, named[0].1)
      }
    }
  } by {
    has_all_or_none(trusses, part, ids, k)
    prove every (a, b) in named { lists_edge(part, a, b) == trusses.is_among(ids[0], part) } by {
      among_is_listed(trusses, part, a, b)
    }
  }
}

proof fn names_are_same_edges<Node: Key + Copy + Owned>(
  trusses: Trusses<Node>,
  named: [(Node, Node)],
  ids: [EdgeId],
) {
  require trusses.are_names_of(named, ids)
  claim trusses.are_same_edges(named, ids) and face_forward(named, trusses.names)
}

proof fn names_a_community_tree<Node: Key + Copy + Owned>(
  communities: Communities<Node>,
  tree: Tree<(Node, Node)>,
) {
  spec trusses = communities.trusses
  spec ids = communities.chains.tree.all_items()

  require tree.groups == communities.chains.tree.groups, trusses.are_names_of(tree.all_items(), ids)

  claim every at, group in tree.groups {
    trusses.is_triangle_piece(tree.members(at), group.k)
      and face_forward(tree.members(at), trusses.names)
  } by {
    names_are_same_edges(trusses, tree.members(at), group.members_in(ids))
    names_a_chain(trusses, tree.members(at), group.members_in(ids), group.k)
  }

  claim every at, group in tree.groups {
    every (a, b) in tree.shell(at) { trusses.truss_number(a, b) == group.k }
  }

  claim every a: Node, b: Node {
    if trusses.is_in_truss(a, b, 3) {
      any at in 0..tree.groups.size { lists_edge(tree.shell(at), a, b) }
    }
  } by {
    spec edge = trusses.edge_of(a, b)
    spec at = communities.chains.home(edge)
    names_are_same_edges(trusses, tree.shell(at), tree.groups[at].shell_in(ids))
  }
}
