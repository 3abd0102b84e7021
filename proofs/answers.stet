// The communities at k are just the groups that span k, and each can be written in only one way.

part of trusses

// Whether a community is this group, written out.
spec fn Communities.shows(self, found: Community<Node>, at: Int) -> Bool {
  opaque

  claim not result or 0 <= at < @chains.tree.groups.size

  0 <= at < @chains.tree.groups.size
    and @trusses.is_written_out(found)
    and @trusses.are_same_edges(found.edges, @chains.members(at))
}

spec fn Communities.are_apart(self, groups: [Size]) -> Bool {
  every at in groups {
    every other in groups {
      at == other or @chains.first_edge(at) != @chains.first_edge(other)
    }
  }
}

spec fn Communities.is_list_of(self, list: [Community<Node>], groups: [Size]) -> Bool {
  (every found: Community<Node> {
    list.has(found) == any at in groups { @shows(found, at) }
  })
    and (list.size > 0) == (groups.size > 0)
    and (not (has_no_repeats(groups) and @are_apart(groups)) or @trusses.are_in_order(list))
}

spec fn Communities.are_ids_of(self, ids: [Id], nodes: [Node]) -> Bool {
  ids.size == nodes.size and every at, id in ids { @trusses.names.position(nodes[at]) == Int(id) }
}

proof fn has_the_same_ids(ids: [EdgeId], others: [EdgeId]) {
  require every edge: EdgeId { ids.has(edge) == others.has(edge) }
  claim every edge in -1..1 << 32 { has_id(ids, edge) == has_id(others, edge) }
}

proof fn names_a_community<Node: Key + Copy + Owned>(
  communities: Communities<Node>,
  found: Community<Node>,
  at: Size,
  edges: [EdgeId],
  nodes: [Id],
) {
  spec trusses = communities.trusses
  spec chains = communities.chains

  require at < chains.tree.groups.size, found.depth == chains.depth(at)
  require trusses.are_names_of(found.edges, edges), communities.are_ids_of(nodes, found.nodes)
  require every edge: EdgeId { edges.has(edge) == chains.members(at).has(edge) }
  require strictly_rises(edges), strictly_rises(nodes)
  require every node: Id {
    nodes.has(node) == any edge in edges { touches(trusses.edges.ends[edge], node) }
  }

  claim communities.shows(found, at)

  names_are_same_edges(trusses, found.edges, edges)
  has_the_same_ids(edges, chains.members(at))
  prove trusses.are_same_edges(found.edges, chains.members(at))
  prove every (a, b) in found.edges { trusses.is_in_truss(a, b, found.depth) }
  if edges.find(chains.members(at)[0]) is some(i) {
    prove trusses.truss_number(found.edges[i].0, found.edges[i].1) == found.depth
  }

  prove are_sorted(found.edges, trusses.names)
  prove every node: Node { found.nodes.has(node) == reaches(found.edges, node) } by {
    if trusses.names.position(node) is some(id) { prove found.nodes.has(node) == nodes.has(Id(id)) }
  }

  prove trusses.is_written_out(found)
}

// Edges are numbered in the order in which they're listed.
proof fn order_tells<Node: Key + Copy + Owned>(
  trusses: Trusses<Node>,
  one: (Node, Node),
  other: (Node, Node),
) {
  require is_earlier(one.0, one.1, trusses.names), is_earlier(other.0, other.1, trusses.names)
  require trusses.edge_of(one.0, one.1) >= 0, trusses.edge_of(other.0, other.1) >= 0
  claim are_sorted([one, other], trusses.names)
    == (trusses.edge_of(one.0, one.1) < trusses.edge_of(other.0, other.1))
}

proof fn edges_ascend<Node: Key + Copy + Owned>(trusses: Trusses<Node>, found: Community<Node>) {
  require trusses.is_written_out(found)

  spec edges = found.edges
  claim edges.size > 0
    and face_forward(edges, trusses.names)
    and every (a, b) in edges { trusses.edge_of(a, b) >= 0 }
  claim every j in 0..edges.size {
    every i in 0..j {
      trusses.edge_of(edges[i].0, edges[i].1) < trusses.edge_of(edges[j].0, edges[j].1)
    }
  } by {
    order_tells(trusses, edges[i], edges[j])
  }
}

// The set of its edges decides all of a community.
proof fn edges_decide<Node: Key + Copy + Owned>(
  trusses: Trusses<Node>,
  one: Community<Node>,
  other: Community<Node>,
) {
  require trusses.is_written_out(one), trusses.is_written_out(other)
  require every a: Node, b: Node { lists_edge(one.edges, a, b) == lists_edge(other.edges, a, b) }
  claim one == other

  edges_ascend(trusses, one)
  edges_ascend(trusses, other)
  prove every (a, b) in one.edges { other.edges.has((a, b)) }
  prove every (a, b) in other.edges { one.edges.has((a, b)) }
  same_members_sorted(
    one.edges,
    other.edges,
    (x, y) => trusses.edge_of(x.0, x.1) < trusses.edge_of(y.0, y.1),
  )
  prove every node: Node { one.nodes.has(node) == other.nodes.has(node) }
  same_members_sorted(one.nodes, other.nodes, (x, y) => is_earlier(x, y, trusses.names))
}

proof fn shows_its_group<Node: Key + Copy + Owned>(
  communities: Communities<Node>,
  found: Community<Node>,
  at: Size,
) {
  spec trusses = communities.trusses
  spec chains = communities.chains

  require communities.shows(found, at)

  claim found.depth == chains.depth(at) and chains.spans(at, found.depth)
  claim trusses.is_written_out(found) and found.edges.size > 0
  claim trusses.edge_of(found.edges[0].0, found.edges[0].1) == chains.first_edge(at)
  claim chains.holds(at, chains.first_edge(at))
  claim every a: Node, b: Node {
    lists_edge(found.edges, a, b) == chains.holds(at, trusses.edge_of(a, b))
  }

  spec members = chains.members(at)
  depth_is_least(chains, trusses.edges, trusses.numbers, at)
  edges_ascend(trusses, found)
  prove trusses.are_same_edges(found.edges, members)
  prove every (a, b) in found.edges { has_id(members, trusses.edge_of(a, b)) }
  prove every edge in members { trusses.is_among(edge, found.edges) } by {
    has_a_name(trusses, found.edges, members, edge)
  }
}

proof fn has_a_name<Node: Key + Copy + Owned>(
  trusses: Trusses<Node>,
  named: [(Node, Node)],
  ids: [EdgeId],
  edge: EdgeId,
) {
  require trusses.are_same_edges(named, ids), ids.has(edge), edge < trusses.numbers.size
  claim trusses.is_among(edge, named)

  spec a = trusses.names.keys()[trusses.edges.ends[edge].0]
  spec b = trusses.names.keys()[trusses.edges.ends[edge].1]
  prove trusses.edge_of(a, b) == edge
}

proof fn group_is_a_community<Node: Key + Copy + Owned>(
  communities: Communities<Node>,
  found: Community<Node>,
  at: Size,
  k: Int,
) {
  spec trusses = communities.trusses
  spec chains = communities.chains

  require communities.shows(found, at), chains.spans(at, k)

  claim trusses.is_community(found, k) and trusses.are_same_edges(found.edges, chains.members(at))

  is_chained_at(chains, trusses.edges, trusses.numbers, at, max(k, 3))
  names_a_chain(trusses, found.edges, chains.members(at), max(k, 3))
}

// A piece has just the edges of the group that spans k and holds its first edge.
proof fn piece_is_its_group<Node: Key + Copy + Owned>(
  communities: Communities<Node>,
  edges: List<(Node, Node)>,
  at: Size,
  k: Int,
) {
  spec trusses = communities.trusses
  spec chains = communities.chains
  spec members = chains.members(at)

  require k >= 3, trusses.is_triangle_piece(edges, k), edges.size > 0, chains.spans(at, k)
  require has_id(members, trusses.edge_of(edges[0].0, edges[0].1))

  claim trusses.are_same_edges(edges, members)

  depth_is_least(chains, trusses.edges, trusses.numbers, at)
  is_chained_at(chains, trusses.edges, trusses.numbers, at, k)
  prove trusses.keeps_triangles(edges, k)
  has_all_or_none(trusses, edges, members, k)
  prove trusses.is_among(trusses.edge_of(edges[0].0, edges[0].1), edges)
  prove every edge in members { trusses.is_among(edge, edges) }

  spec inside = edges.filter(((a, b)) => has_id(members, trusses.edge_of(a, b)))
  prove every a: Node, b: Node {
    lists_edge(inside, a, b) == has_id(members, trusses.edge_of(a, b))
  } by {
    among_is_listed(trusses, edges, a, b)
    numbers_tell(trusses, a, b, a, b)
  }

  prove inside.has(edges[0])
  names_a_chain(trusses, inside, members, k)
  prove trusses.keeps_triangles(inside, k)
  prove every (a, b) in edges { lists_edge(inside, a, b) }
  prove every a: Node, b: Node { lists_edge(edges, a, b) == lists_edge(inside, a, b) }
}

proof fn community_is_a_group<Node: Key + Copy + Owned>(
  communities: Communities<Node>,
  found: Community<Node>,
  k: Int,
) {
  spec trusses = communities.trusses
  spec chains = communities.chains

  require trusses.is_community(found, k)

  claim any at in 0..chains.tree.groups.size {
    chains.spans(at, k) and communities.shows(found, at)
  }

  // Its first edge is in the k-truss, so one group holds that edge at k.
  prove trusses.is_triangle_piece(found.edges, max(k, 3)) and trusses.is_written_out(found)
  prove found.edges.size > 0 and trusses.is_in_truss(found.edges[0].0, found.edges[0].1, max(k, 3))
  spec edge = EdgeId(trusses.edge_of(found.edges[0].0, found.edges[0].1))
  home_is_as_deep(chains, trusses.edges, trusses.numbers, edge)
  if chains.group_of(edge, k) is some(at) {
    piece_is_its_group(communities, found.edges, at, max(k, 3))
  }
}

proof fn communities_are_groups<Node: Key + Copy + Owned>(communities: Communities<Node>, k: Int) {
  spec chains = communities.chains
  claim every found: Community<Node> {
    if communities.trusses.is_community(found, k) {
      any at in 0..chains.tree.groups.size { chains.spans(at, k) and communities.shows(found, at) }
    }
  } by {
    community_is_a_group(communities, found, k)
  }

  claim every found: Community<Node>, at: Size {
    if chains.spans(at, k) and communities.shows(found, at) {
      communities.trusses.is_community(found, k)
    }
  } by {
    group_is_a_community(communities, found, at, k)
  }

  claim every at: Size, other: Size {
    not (chains.spans(at, k) and chains.spans(other, k))
      or at == other
      or chains.first_edge(at) != chains.first_edge(other)
  }
}

proof fn lists_its_groups<Node: Key + Copy + Owned>(
  communities: Communities<Node>,
  groups: [Size],
  ordered: [Size],
  list: [Community<Node>],
) {
  spec trusses = communities.trusses
  spec chains = communities.chains

  require list.size == ordered.size, every i, found in list { communities.shows(found, ordered[i]) }
  require every at: Size { ordered.has(at) == groups.has(at) }
  require not has_no_repeats(groups) or has_no_repeats(ordered)
  require every j in 0..ordered.size {
    every i in 0..j {
      chains.first_edge(ordered[i]) <= chains.first_edge(ordered[j])
    }
  }

  claim communities.is_list_of(list, groups)

  prove every found: Community<Node>, i: Size {
    if i < list.size and communities.shows(found, ordered[i]) { found == list[i] }
  } by {
    // Both have their group's edges.
    shows_its_group(communities, found, ordered[i])
    shows_its_group(communities, list[i], ordered[i])
    edges_decide(trusses, found, list[i])
  }

  prove groups.size == 0 or ordered.has(groups[0])
  prove ordered.size == 0 or groups.has(ordered[0])
  if has_no_repeats(groups) and communities.are_apart(groups) {
    prove every j, later in list {
      every i in 0..j {
        list[i].edges.size > 0
          and later.edges.size > 0
          and are_sorted([list[i].edges[0], later.edges[0]], trusses.names)
      }
    } by {
      shows_its_group(communities, list[i], ordered[i])
      shows_its_group(communities, later, ordered[j])
      edges_ascend(trusses, list[i])
      prove groups.has(ordered[i]) and groups.has(ordered[j])
    }
  }
}

proof fn unknown_is_in_none<Node: Key + Copy + Owned>(communities: Communities<Node>, node: Node) {
  claim every found: Community<Node>, k: Int {
    if communities.trusses.is_community(found, k) and found.nodes.has(node) {
      communities.trusses.names.has(node)
    }
  } by {
    prove reaches(found.edges, node) and face_forward(found.edges, communities.trusses.names)
  }
}

proof fn node_is_reached<Node: Key + Copy + Owned>(
  communities: Communities<Node>,
  found: Community<Node>,
  at: Size,
  node: Node,
) {
  spec trusses = communities.trusses
  spec chains = communities.chains

  require communities.shows(found, at)

  claim found.nodes.has(node)
    == (trusses.names.position(node) is some(id) and chains.reaches(trusses.edges, at, id))

  shows_its_group(communities, found, at)
  prove found.nodes.has(node) == reaches(found.edges, node)
  if found.edges.find_where(((a, b)) => a == node or b == node) is some(i) {
    spec edge = trusses.edge_of(found.edges[i].0, found.edges[i].1)
    prove chains.holds(at, edge)
  } else if trusses.names.position(node) is some(id) {
    prove every edge, (a, b) in trusses.edges.ends {
      if chains.holds(at, edge) { a != id and b != id }
    } by {
      spec x = trusses.names.keys()[a]
      spec y = trusses.names.keys()[b]
      prove trusses.edge_of(x, y) == edge
      prove lists_edge(found.edges, x, y)
    }
  }
}

proof fn nodes_are_reached<Node: Key + Copy + Owned>(communities: Communities<Node>, node: Node) {
  spec trusses = communities.trusses
  claim every found: Community<Node>, at: Size {
    if communities.shows(found, at) {
      found.nodes.has(node)
        == (trusses.names.position(node) is some(id)
          and communities.chains.reaches(trusses.edges, at, id))
    }
  } by {
    node_is_reached(communities, found, at, node)
  }
}

proof fn shown_is_around<Node: Key + Copy + Owned>(
  communities: Communities<Node>,
  found: Community<Node>,
  at: Size,
  nodes: [Node],
  ids: [Id],
) {
  spec trusses = communities.trusses

  require communities.shows(found, at), communities.are_ids_of(ids, nodes)

  claim trusses.is_around(found, nodes) == communities.chains.surrounds(trusses.edges, at, ids)
  claim found.depth == communities.chains.depth(at)

  shows_its_group(communities, found, at)
  group_is_a_community(communities, found, at, found.depth)
  prove every i, node in nodes {
    found.nodes.has(node) == communities.chains.reaches(trusses.edges, at, ids[i])
  } by {
    node_is_reached(communities, found, at, node)
  }
}

proof fn lists_the_tightest<Node: Key + Copy + Owned>(
  communities: Communities<Node>,
  nodes: [Node],
  ids: [Id],
  groups: [Size],
  list: [Community<Node>],
) {
  spec trusses = communities.trusses
  spec chains = communities.chains

  require communities.are_ids_of(ids, nodes), communities.is_list_of(list, groups)
  require chains.are_deepest_around(groups, trusses.edges, ids)

  claim every found: Community<Node> {
    not trusses.is_around(found, nodes) or (list.size > 0 and found.depth <= list[0].depth)
  }

  claim every found: Community<Node> {
    list.has(found)
      == (trusses.is_around(found, nodes) and list.size > 0 and found.depth == list[0].depth)
  }

  claim trusses.are_in_order(list)

  prove every found: Community<Node>, at: Size {
    if communities.shows(found, at) {
      trusses.is_around(found, nodes) == chains.surrounds(trusses.edges, at, ids)
        and found.depth == chains.depth(at)
    }
  } by {
    shown_is_around(communities, found, at, nodes, ids)
  }

  prove every found: Community<Node> {
    if trusses.is_around(found, nodes) {
      any at in 0..chains.tree.groups.size { communities.shows(found, at) }
    }
  } by {
    community_is_a_group(communities, found, found.depth)
  }

  if list.size > 0 {
    spec depth = chains.depth(groups[0])
    prove list[0].depth == depth
    prove every at in groups { chains.spans(at, depth) } by { prove groups.has(at) }
  }
}
