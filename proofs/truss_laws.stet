// Carries what's known of numbered edges over to the pairs of nodes that a user sees.

part of trusses

// An edge has all the triangles that its number promises, among the edges that are as deep.
internal proof fn has_its_triangles<Node: Key + Copy + Owned>(
  trusses: Trusses<Node>,
  nodes: [Node],
  group: [(Node, Node)],
  a: Node,
  b: Node,
  k: Int,
) {
  require trusses.are_nodes(nodes), trusses.truss_number(a, b) is some(number) and number >= k
  require every x: Node, y: Node {
    lists_edge(group, x, y) == (trusses.truss_number(x, y) is some(number) and number >= k)
  }

  claim triangles_in(group, nodes, a, b) >= k - 2

  spec edge = trusses.edge_of(a, b)
  spec rank = trusses.numbers[edge]
  prove every id, corner in nodes {
    not trusses.edges.is_corner(edge, id, side => is_as_deep(trusses.numbers, side, rank))
      or (lists_edge(group, a, corner) and lists_edge(group, b, corner))
  } by {
    prove trusses.truss_number(a, corner) is none or trusses.edge_of(a, corner) >= 0
    prove trusses.truss_number(b, corner) is none or trusses.edge_of(b, corner) >= 0
  }

  prove triangles_as_deep(trusses.edges, edge, trusses.numbers, rank) >= k - 2
  prove range_list(0, nodes.size).count(
    id => trusses.edges.is_corner(edge, id, side => is_as_deep(trusses.numbers, side, rank))
  ) >= k - 2
  counts_no_more(
    range_list(0, nodes.size),
    nodes,
    id => trusses.edges.is_corner(edge, id, side => is_as_deep(trusses.numbers, side, rank)),
    corner => lists_edge(group, a, corner) and lists_edge(group, b, corner),
  )
}

// At an edge's turn, it has no more triangles than its number allows among the edges that are left.
proof fn has_no_more_at_its_turn<Node: Key + Copy + Owned>(
  trusses: Trusses<Node>,
  nodes: [Node],
  group: [(Node, Node)],
  a: Node,
  b: Node,
  turn: Size,
) {
  require trusses.are_nodes(nodes),
    turn < trusses.order.size,
    trusses.edge_of(a, b) == trusses.order[turn]
  require every (x, y) in group {
    trusses.edge_of(x, y) >= 0
      and not trusses.order[..turn].any(other => other == trusses.edge_of(x, y))
  }

  claim triangles_in(group, nodes, a, b) <= trusses.numbers[trusses.order[turn]] - 2

  spec edge = trusses.order[turn]
  spec gone = trusses.order[..turn]
  prove every id, corner in nodes {
    not (lists_edge(group, a, corner) and lists_edge(group, b, corner))
      or trusses.edges.is_corner(edge, id, side => not gone.any(other => other == side))
  } by {
    prove trusses.edge_of(a, corner) == trusses.edge_of(corner, a)
      and trusses.edge_of(b, corner) == trusses.edge_of(corner, b)
  }
}

// When a group's earliest edge is peeled, the rest are all still there. So it's deep, and the rest
// are no shallower.
internal proof fn group_is_deep<Node: Key + Copy + Owned>(
  trusses: Trusses<Node>,
  nodes: [Node],
  group: [(Node, Node)],
  k: Int,
) {
  require trusses.are_nodes(nodes)
  require every (a, b) in group {
    trusses.truss_number(a, b) is not none and triangles_in(group, nodes, a, b) >= k - 2
  }

  claim every (a, b) in group { trusses.truss_number(a, b) is some(number) and number >= k }

  spec ids = group.map(((a, b)) => trusses.edge_of(a, b))
  spec turn = trusses.order.find_where(edge => ids.any(id => id == edge)) else trusses.order.size
  prove every (a, b) in group {
    not trusses.order[..turn].any(other => other == trusses.edge_of(a, b))
  }

  if turn < trusses.order.size and ids.find_where(id => id == trusses.order[turn]) is some(at) {
    has_no_more_at_its_turn(trusses, nodes, group, group[at].0, group[at].1, turn)
  }
}

internal proof fn turn_is_valid<Node: Key + Copy + Owned>(
  trusses: Trusses<Node>,
  nodes: [Node],
  order: [(Node, Node)],
  turn: Size,
) {
  require trusses.are_nodes(nodes), trusses.is_order(order), turn < order.size

  spec left = order[turn..]
  claim trusses.truss_number(left[0].0, left[0].1) is some(k)
    and triangles_in(left, nodes, left[0].0, left[0].1) <= k - 2
    and every (a, b) in left { trusses.truss_number(a, b) is some(number) and number >= k }
  claim not lists_edge(order[..turn], left[0].0, left[0].1)

  has_no_more_at_its_turn(trusses, nodes, left, left[0].0, left[0].1, turn)
}

internal proof fn order_is_complete<Node: Key + Copy + Owned>(
  trusses: Trusses<Node>,
  order: [(Node, Node)],
  a: Node,
  b: Node,
) {
  require trusses.is_order(order)
  claim lists_edge(order, a, b) == (trusses.truss_number(a, b) is not none)

  prove trusses.edge_of(a, b) == trusses.edge_of(b, a)
}
