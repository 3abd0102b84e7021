// Carries what's known of a tree of numbered edges over to the pairs of nodes that a user sees.

part of trusses

spec fn web_of(numbers: [u32], anchors: [[EdgeId; 2]]) -> Web {
  Web { ranks: numbers, rows: anchors.map(pair => [pair[0], pair[1]]) }
}

spec fn touches(edge: (Id, Id), node: Id) -> Bool { edge.0 == node or edge.1 == node }

// Whether this edge is at the node, and no other there is deeper.
spec fn Trusses.is_deepest(self, edge: EdgeId, node: Id) -> Bool {
  edge < @numbers.size and touches(@edges.ends[edge], node) and every other, pair in @edges.ends {
    not touches(pair, node) or @numbers[other] <= @numbers[edge]
  }
}

// Whether this is a node's deepest edge, or is none because the node has no edges.
spec fn Trusses.is_anchor(self, anchor: EdgeId?, node: Id) -> Bool {
  if anchor is some(edge) { return @is_deepest(edge, node) }
  every pair in @edges.ends { not touches(pair, node) }
}

// Whether each edge links to the deepest edge at each of its ends, and to nothing else.
spec fn Trusses.is_anchored(self, web: Web, deepest: [EdgeId?]) -> Bool {
  web.ranks == @numbers
    and web.least == 0
    and web.is_valid()
    and deepest.size == @names.size
    and every edge, (a, b) in @edges.ends {
      deepest.get(a) is some(some(first))
        and deepest.get(b) is some(some(second))
        and web.rows[edge] == [first, second]
        and @is_deepest(first, a)
        and @is_deepest(second, b)
    }
}

spec fn Trusses.are_names_of(self, named: [(Node, Node)], ids: [EdgeId]) -> Bool {
  named.size == ids.size and every at, id in ids {
    id < @numbers.size
      and @names.position(named[at].0) == Int(@edges.ends[id].0)
      and @names.position(named[at].1) == Int(@edges.ends[id].1)
  }
}

proof fn neighbor_is_a_member<Node: Key + Copy + Owned>(
  trusses: Trusses<Node>,
  web: Web,
  deepest: [EdgeId?],
  members: [(Node, Node)],
  ids: [EdgeId],
  k: Int,
  at: Size,
  a: Node,
  b: Node,
) {
  require trusses.is_anchored(web, deepest),
    trusses.are_names_of(members, ids),
    is_piece(web, ids, k)
  require at < members.size, members[at].0 == a or members[at].1 == a
  require trusses.edge_of(a, b) >= 0, trusses.numbers[trusses.edge_of(a, b)] >= k
  claim lists_edge(members, a, b)

  spec edge = EdgeId(trusses.edge_of(a, b))
  if trusses.names.position(a) is some(node) and deepest[node] is some(anchor) {
    piece_is_whole(web, ids, k, ids[at], anchor)
    piece_is_whole(web, ids, k, edge, anchor)
  }
}

proof fn stays_on_one_side<Node: Key + Copy + Owned>(
  trusses: Trusses<Node>,
  web: Web,
  deepest: [EdgeId?],
  members: [(Node, Node)],
  ids: [EdgeId],
  k: Int,
  side: [Node],
) {
  require trusses.is_anchored(web, deepest),
    trusses.are_names_of(members, ids),
    is_piece(web, ids, k)
  require every (a, b) in members { side.has(a) == side.has(b) }
  claim every (a, _) in members { side.has(a) == side.has(members[0].0) }

  spec sides = members.map(((a, _)) => side.has(a))

  piece_is_connected(web, ids, k, sides)
}

proof fn names_a_truss_piece<Node: Key + Copy + Owned>(
  trusses: Trusses<Node>,
  web: Web,
  deepest: [EdgeId?],
  members: [(Node, Node)],
  ids: [EdgeId],
  k: Int,
) {
  require trusses.is_anchored(web, deepest),
    trusses.are_names_of(members, ids),
    is_piece(web, ids, k)
  claim trusses.is_truss_piece(members, k)

  prove every a: Node, b: Node {
    not (reaches(members, a) and trusses.is_in_truss(a, b, k)) or lists_edge(members, a, b)
  } by {
    if trusses.is_in_truss(a, b, k)
        and members.find_where(((x, y)) => x == a or y == a) is some(at) {
      neighbor_is_a_member(trusses, web, deepest, members, ids, k, at, a, b)
    }
  }

  prove every side: List<Node> { is_crossed(members, side) or not parts(side, members) } by {
    if not is_crossed(members, side) {
      stays_on_one_side(trusses, web, deepest, members, ids, k, side)
    }
  }
}

proof fn names_a_truss_tree<Node: Key + Copy + Owned>(
  trusses: Trusses<Node>,
  web: Web,
  deepest: [EdgeId?],
  tree: Tree<(Node, Node)>,
  ids: [EdgeId],
) {
  require trusses.is_anchored(web, deepest),
    trusses.are_names_of(tree.all_items(), ids),
    is_tree_of(web, tree.groups, ids)
  claim every at, group in tree.groups { trusses.is_truss_piece(tree.members(at), group.k) }
  claim every at, group in tree.groups {
    every (a, b) in tree.shell(at) { trusses.truss_number(a, b) == group.k }
  }

  claim every a: Node, b: Node {
    trusses.truss_number(a, b) is none
      or any at in 0..tree.groups.size { lists_edge(tree.shell(at), a, b) }
  }

  prove every at, group in tree.groups { trusses.is_truss_piece(tree.members(at), group.k) } by {
    names_a_truss_piece(trusses, web, deepest, tree.members(at), group.members_in(ids), group.k)
  }

  prove every a: Node, b: Node {
    trusses.edge_of(a, b) < 0 or any at in 0..tree.groups.size { lists_edge(tree.shell(at), a, b) }
  } by {
    spec edge = EdgeId(max(trusses.edge_of(a, b), 0))
    if trusses.edge_of(a, b) >= 0
        and tree.groups.find_where(group => group.shell_in(ids).has(edge)) is some(at)
        and tree.groups[at].shell_in(ids).find(edge) is some(i) {
      prove lists_edge(tree.shell(at), a, b)
    }
  }
}
