// The rules of communities, in terms of the calls that a user makes. Each is proved for every
// graph.

part of trusses

// At any k, each edge of the k-truss is in exactly one community, and no other edge is in any.
pub proof fn each_edge_is_in_one<Node: Key + Copy + Owned>(
  trusses: Trusses<Node>,
  k: Int,
  a: Node,
  b: Node,
) {
  claim if trusses.communities() returns communities and communities.all(k) returns all {
    all.any(found => lists_edge(found.edges, a, b)) == lists_edge(trusses.truss(max(k, 3)), a, b)
      and every j, later in all {
        every i in 0..j {
          not (lists_edge(all[i].edges, a, b) and lists_edge(later.edges, a, b))
        }
      }
  }

  if trusses.communities() returns communities and communities.all(k) returns all {
    an_edge_agrees(communities, k, a, b)
    prove trusses.is_in_truss(a, b, max(k, 3)) == (communities.of_edge(a, b, k) is not none)
    prove trusses.is_in_truss(a, b, max(k, 3)) == lists_edge(trusses.truss(max(k, 3)), a, b)
    prove trusses.is_in_truss(a, b, max(k, 3)) == all.any(found => lists_edge(found.edges, a, b))
    prove every j, later in all {
      every i in 0..j {
        if lists_edge(all[i].edges, a, b) { not lists_edge(later.edges, a, b) }
      }
    } by {
      prove all.has(all[i]) and all.has(later)
      prove all[i] != later
    }
  }
}

// No triangle is left out, or split between communities. Any three edges that make one are together
// at 3, and at each deeper k whose truss has all three.
pub proof fn a_triangle_stays_together<Node: Key + Copy + Owned>(
  communities: Communities<Node>,
  k: Int,
  a: Node,
  b: Node,
  c: Node,
) {
  spec trusses = communities.trusses

  require trusses.is_triangle(a, b, c, if k <= 3 { 2 } else { k })

  claim communities.of_edge(a, b, k) is some(found)
    and lists_edge(found.edges, a, c)
    and lists_edge(found.edges, b, c)

  a_triangle_is_deep(trusses, a, b, c)
  if communities.of_edge(a, b, k) is some(found) { keeps_both_sides(trusses, found, k, a, b, c) }
}

// No edge gets in without its triangles. Each is in at least depth - 2 inside its community, and so
// in at least one.
pub proof fn edges_have_triangles_inside<Node: Key + Copy + Owned>(
  communities: Communities<Node>,
  k: Int,
  found: Community<Node>,
  a: Node,
  b: Node,
) {
  require communities.all(k).has(found), lists_edge(found.edges, a, b)
  claim found.depth >= max(k, 3)
  claim triangles_in(found.edges, communities.trusses.names.keys(), a, b) >= found.depth - 2

  holds_at_its_depth(communities, found, k)
  has_its_triangles_inside(communities.trusses, found, a, b)
}

// A deeper community lies inside one community at each shallower k, and shares no edge with
// another.
pub proof fn communities_nest<Node: Key + Copy + Owned>(
  communities: Communities<Node>,
  shallow: Int,
  deep: Int,
  inner: Community<Node>,
) {
  require shallow <= deep, communities.all(deep).has(inner)
  claim inner.edges.first() is some((a, b))
    and communities.of_edge(a, b, shallow) is some(outer)
    and communities.all(shallow).has(outer)
    and (every (x, y) in inner.edges { lists_edge(outer.edges, x, y) })
    and every other in communities.all(shallow) {
      other == outer or every (x, y) in inner.edges { not lists_edge(other.edges, x, y) }
    }

  spec trusses = communities.trusses
  prove trusses.is_community(inner, deep)
  if communities.of_edge(inner.edges[0].0, inner.edges[0].1, shallow) is some(outer) {
    pieces_nest(
      trusses,
      outer.edges,
      max(shallow, 3),
      inner.edges,
      max(deep, 3),
      inner.edges[0].0,
      inner.edges[0].1,
    )
    prove every other in communities.all(shallow) {
      every (x, y) in inner.edges {
        if lists_edge(other.edges, x, y) { other == outer }
      }
    } by {
      one_edge_decides(trusses, other, outer, shallow, x, y)
    }
  }
}

// An edge's community is the one, of all those at k, that has that edge.
pub proof fn an_edge_agrees<Node: Key + Copy + Owned>(
  communities: Communities<Node>,
  k: Int,
  a: Node,
  b: Node,
) {
  claim every found: Community<Node> {
    (communities.of_edge(a, b, k) == found)
      == (communities.all(k).has(found) and lists_edge(found.edges, a, b))
  } by {
    spec trusses = communities.trusses
    if communities.all(k).has(found) and lists_edge(found.edges, a, b) {
      prove trusses.is_triangle_piece(found.edges, max(k, 3))
      numbers_tell(trusses, a, b, a, b)
      prove trusses.is_in_truss(a, b, max(k, 3))
      if communities.of_edge(a, b, k) is some(other) {
        one_edge_decides(trusses, found, other, k, a, b)
      }
    }
  }
}

// A node's communities are those, of all those at k, that have that node.
pub proof fn a_node_agrees<Node: Key + Copy + Owned>(
  communities: Communities<Node>,
  k: Int,
  node: Node,
) {
  claim every found: Community<Node> {
    communities.of_node(node, k).has(found)
      == (communities.all(k).has(found) and found.nodes.has(node))
  }
}

// If a community at k has all of some nodes, then the tightest around them are at least k deep, and
// are all the communities at their own depth that have those nodes.
pub proof fn the_tightest_agree<Node: Key + Copy + Owned>(
  communities: Communities<Node>,
  k: Int,
  nodes: [Node],
) {
  spec tightest = communities.tightest_around(nodes)
  claim every found in communities.all(k) {
    if nodes.size > 0 and nodes.all(node => found.nodes.has(node)) {
      tightest.size > 0 and tightest[0].depth >= k
    }
  } by {
    holds_at_its_depth(communities, found, k)
  }

  claim if tightest.first() is some(first) {
    every found: Community<Node> {
      tightest.has(found)
        == (communities.all(first.depth).has(found) and nodes.all(node => found.nodes.has(node)))
    }
  }

  if tightest.first() is some(first) {
    prove every found: Community<Node> {
      if communities.trusses.is_community(found, first.depth) {
        found.depth >= first.depth and communities.trusses.is_community(found, found.depth)
      }
    }
  }
}

// Each community is a group of the tree, with its depth as its k. The laws of trees say that no two
// groups are the same, and that each one's parent is the deepest other group that holds it.
pub proof fn a_community_is_in_the_tree<Node: Key + Copy + Owned>(
  communities: Communities<Node>,
  k: Int,
  found: Community<Node>,
) {
  require communities.all(k).has(found)
  claim if communities.tree() returns tree {
    any at, group in tree.groups {
      group.k == found.depth and have_same_edges(tree.members(at), found.edges)
    }
  }

  spec trusses = communities.trusses
  holds_at_its_depth(communities, found, k)
  prove trusses.is_written_out(found) and trusses.is_triangle_piece(found.edges, found.depth)
  if communities.tree() returns tree
      and found.edges.first_where(((x, y)) => trusses.truss_number(x, y) == found.depth)
        is some((a, b)) {
    prove trusses.is_in_truss(a, b, 3) and lists_edge(found.edges, a, b)
    numbers_tell(trusses, a, b, a, b)
    prove every at in 0..tree.groups.size {
      if lists_edge(tree.shell(at), a, b) {
        tree.groups[at].k == found.depth and have_same_edges(tree.members(at), found.edges)
      }
    } by {
      prove tree.groups[at].k == found.depth and lists_edge(tree.members(at), a, b)
      pieces_are_equal(trusses, tree.members(at), found.edges, found.depth, a, b)
    }
  }
}

// Each group of the tree is a community.
pub proof fn a_group_is_a_community<Node: Key + Copy + Owned>(
  communities: Communities<Node>,
  at: Size,
) {
  claim if communities.tree() returns tree and tree.groups.get(at) is some(group) {
    any found in communities.all(group.k) {
      found.depth == group.k and have_same_edges(tree.members(at), found.edges)
    }
  }

  spec trusses = communities.trusses
  if communities.tree() returns tree and tree.groups.get(at) is some(group) {
    spec edge = tree.shell(at)[0]
    prove trusses.truss_number(edge.0, edge.1) == group.k and tree.members(at)[0] == edge
    prove group.k >= 3 and trusses.is_in_truss(edge.0, edge.1, max(group.k, 3))
    if communities.of_edge(edge.0, edge.1, group.k) is some(found) {
      prove trusses.is_written_out(found) and trusses.is_triangle_piece(found.edges, group.k)
      pieces_are_equal(trusses, tree.members(at), found.edges, group.k, edge.0, edge.1)
      holds_at_its_depth(communities, found, group.k)
      numbers_tell(trusses, edge.0, edge.1, edge.0, edge.1)
      prove found.depth == group.k and communities.all(group.k).has(found)
    }
  }
}

spec fn have_same_edges<Node: Key + Copy + Owned>(
  one: [(Node, Node)],
  other: [(Node, Node)],
) -> Bool {
  every a: Node, b: Node { lists_edge(one, a, b) == lists_edge(other, a, b) }
}
