// What follows from the definition of a community.

part of trusses

proof fn pieces_nest<Node: Key + Copy + Owned>(
  trusses: Trusses<Node>,
  outer: [(Node, Node)],
  shallow: Int,
  inner: [(Node, Node)],
  deep: Int,
  a: Node,
  b: Node,
) {
  require shallow <= deep, outer.size <= 1 << 48, lists_edge(outer, a, b), lists_edge(inner, a, b)
  require trusses.is_triangle_piece(outer, shallow), trusses.is_triangle_piece(inner, deep)
  claim every (x, y) in inner { lists_edge(outer, x, y) }

  prove trusses.keeps_triangles(outer, deep)
}

proof fn pieces_are_equal<Node: Key + Copy + Owned>(
  trusses: Trusses<Node>,
  one: [(Node, Node)],
  other: [(Node, Node)],
  k: Int,
  a: Node,
  b: Node,
) {
  require one.size <= 1 << 48, other.size <= 1 << 48, lists_edge(one, a, b), lists_edge(other, a, b)
  require trusses.is_triangle_piece(one, k), trusses.is_triangle_piece(other, k)
  claim have_same_edges(one, other)

  // Each lies inside the other.
  pieces_nest(trusses, one, k, other, k, a, b)
  pieces_nest(trusses, other, k, one, k, a, b)
}

proof fn one_edge_decides<Node: Key + Copy + Owned>(
  trusses: Trusses<Node>,
  one: Community<Node>,
  other: Community<Node>,
  k: Int,
  a: Node,
  b: Node,
) {
  require trusses.is_community(one, k), trusses.is_community(other, k)
  require lists_edge(one.edges, a, b), lists_edge(other.edges, a, b)
  claim one == other

  pieces_are_equal(trusses, one.edges, other.edges, max(k, 3), a, b)
  edges_decide(trusses, one, other)
}

proof fn holds_at_its_depth<Node: Key + Copy + Owned>(
  communities: Communities<Node>,
  found: Community<Node>,
  k: Int,
) {
  spec trusses = communities.trusses
  spec chains = communities.chains

  require trusses.is_community(found, k)

  claim found.depth >= max(k, 3) and trusses.is_community(found, found.depth)

  community_is_a_group(communities, found, k)
  prove every at in 0..chains.tree.groups.size {
    if chains.spans(at, k) and communities.shows(found, at) {
      found.depth >= max(k, 3) and trusses.is_community(found, found.depth)
    }
  } by {
    // Its group spans its own depth too.
    shows_its_group(communities, found, at)
    group_is_a_community(communities, found, at, found.depth)
  }
}

proof fn keeps_both_sides<Node: Key + Copy + Owned>(
  trusses: Trusses<Node>,
  found: Community<Node>,
  k: Int,
  a: Node,
  b: Node,
  c: Node,
) {
  require trusses.is_community(found, k),
    lists_edge(found.edges, a, b),
    trusses.is_triangle(a, b, c, max(k, 3))
  claim lists_edge(found.edges, a, c) and lists_edge(found.edges, b, c)

  numbers_tell(trusses, a, b, a, b)
  prove trusses.keeps_triangles(found.edges, max(k, 3)) and trusses.is_triangle(b, a, c, max(k, 3))
}

proof fn a_triangle_is_deep<Node: Key + Copy + Owned>(
  trusses: Trusses<Node>,
  a: Node,
  b: Node,
  c: Node,
) {
  require trusses.edge_of(a, b) >= 0, trusses.edge_of(a, c) >= 0, trusses.edge_of(b, c) >= 0
  claim trusses.is_triangle(a, b, c, 3)

  spec nodes = trusses.names.keys()
  spec group: [(Node, Node)] = [(a, b), (a, c), (b, c)]
  prove triangles_in(group, nodes, a, c) >= 1
  group_is_deep(trusses, nodes, group, 3)
}

proof fn has_its_triangles_inside<Node: Key + Copy + Owned>(
  trusses: Trusses<Node>,
  found: Community<Node>,
  a: Node,
  b: Node,
) {
  require trusses.is_community(found, found.depth), found.depth >= 3, lists_edge(found.edges, a, b)

  spec nodes = trusses.names.keys()
  spec k = found.depth
  claim triangles_in(found.edges, nodes, a, b) >= k - 2

  prove trusses.is_written_out(found)
  spec truss = trusses.truss(k)
  has_its_triangles(trusses, nodes, truss, a, b, k)
  prove every c in nodes {
    if lists_edge(truss, a, c) and lists_edge(truss, b, c) {
      lists_edge(found.edges, a, c) and lists_edge(found.edges, b, c)
    }
  } by {
    keeps_both_sides(trusses, found, k, a, b, c)
  }
}
