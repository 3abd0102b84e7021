// The rules of the spec, in terms of the calls that a user makes. Each is proved for every graph,
// however it was built or edited.

part of peeler

// Every member of a k-core has at least k neighbors inside it.
pub proof fn members_have_k_neighbors<Node: Key + Copy + Owned>(
  graph: Graph<Node>,
  k: Int,
  node: Node,
) {
  require graph.core(k).has(node)
  claim graph.neighbors(node).count(neighbor => graph.core(k).has(neighbor)) >= k
}

// No node that could belong is left out. If everyone in a group has k neighbors in it, then they're
// all in the k-core.
pub proof fn nobody_is_left_out<Node: Key + Copy + Owned>(
  graph: Graph<Node>,
  k: Int,
  group: [Node],
) {
  require every node in group {
    graph.has_node(node) and graph.neighbors(node).count(neighbor => group.has(neighbor)) >= k
  }

  claim every node in group { graph.core(k).has(node) }

  if group.size > 0 {
    spec first = group[earliest(graph, group)]
    if id_of(graph.names, first) is some(id) {
      earliest_is_deep(graph, id, graph.neighbors(first), group)
    }
  }
}

// Deeper cores nest within shallower ones.
pub proof fn cores_nest<Node: Key + Copy + Owned>(graph: Graph<Node>, shallow: Int, deep: Int) {
  require shallow <= deep
  claim every node in graph.core(deep) { graph.core(shallow).has(node) }
}

// Whether everyone in a group is in the graph, isn't left out, and has k neighbors in the group.
pub spec fn Graph.holds_without(self, group: [Node], k: Int, left_out: [Node]) -> Bool {
  every node in group {
    @has_node(node)
      and not left_out.has(node)
      and @neighbors(node).count(neighbor => group.has(neighbor)) >= k
  }
}

// Nobody joins a core because it's deeper, or because more of the graph's nodes are left out.
pub proof fn leaving_out_never_adds<Node: Key + Copy + Owned>(
  graph: Graph<Node>,
  shallow: Int,
  deep: Int,
  few: [Node],
  many: [Node],
) {
  require shallow <= deep, every node in few { many.has(node) or not graph.has_node(node) }
  claim every node in graph.core_without(deep, many) { graph.core_without(shallow, few).has(node) }

  // The first answer is also a group that holds for the second question, whose answer is largest.
  prove graph.holds_without(graph.core_without(deep, many), shallow, few)
}

// Order, repeats and unknown nodes in the list make no difference.
pub proof fn only_who_is_left_out_matters<Node: Key + Copy + Owned>(
  graph: Graph<Node>,
  k: Int,
  one: [Node],
  other: [Node],
) {
  require every node in graph.nodes() { one.has(node) == other.has(node) }
  claim graph.core_without(k, one) == graph.core_without(k, other)

  leaving_out_never_adds(graph, k, k, one, other)
  leaving_out_never_adds(graph, k, k, other, one)
}

// A list that names no member of the k-core, such as an empty one, gets the ordinary k-core.
pub proof fn outsiders_are_not_missed<Node: Key + Copy + Owned>(
  graph: Graph<Node>,
  k: Int,
  left_out: [Node],
) {
  require every node in left_out { not graph.core(k).has(node) }
  claim graph.core_without(k, left_out) == graph.core(k)

  spec core = graph.core(k)
  prove every node in core {
    graph.neighbors(node).count(neighbor => core.has(neighbor)) >= k
  }

  prove graph.holds_without(core, k, left_out)
  nobody_is_left_out(graph, k, graph.core_without(k, left_out))
}

// Core numbers after any edits equal those from a fresh run on the same edges. A node that has no
// edges isn't in the fresh graph, and its core number is 0.
pub proof fn edits_match_a_fresh_run<Node: Key + Copy + Owned>(
  edited: Graph<Node>,
  edges: [(Node, Node)],
  node: Node,
) {
  require every a: Node, b: Node {
    edited.has_edge(a, b) == (edges.has((a, b)) or edges.has((b, a)))
  }

  claim if Graph<Node>.from_edges(edges) returns fresh {
    (edited.core_number(node) else 0) == (fresh.core_number(node) else 0)
  }

  if Graph<Node>.from_edges(edges) returns fresh {
    more_edges_never_lower(edited, fresh, node)
    more_edges_never_lower(fresh, edited, node)
  }
}

// So does the largest of them, though it's kept by itself and not read from the others.
pub proof fn the_largest_matches_a_fresh_run<Node: Key + Copy + Owned>(
  edited: Graph<Node>,
  edges: [(Node, Node)],
) {
  require every a: Node, b: Node {
    edited.has_edge(a, b) == (edges.has((a, b)) or edges.has((b, a)))
  }

  claim if Graph<Node>.from_edges(edges) returns fresh {
    edited.max_core_number() == fresh.max_core_number()
  }

  if Graph<Node>.from_edges(edges) returns fresh {
    prove every node: Node {
      (edited.core_number(node) else 0) == (fresh.core_number(node) else 0)
    } by {
      edits_match_a_fresh_run(edited, edges, node)
    }
  }
}

// A fresh run on a graph's own edges isn't refused, and gives the same core numbers.
pub proof fn a_rebuilt_graph_matches<Node: Key + Copy + Owned>(graph: Graph<Node>, node: Node) {
  spec edges = graph.edges()
  claim every (a, b) in edges { a != b }
  claim if Graph<Node>.from_edges(edges) returns fresh {
    (fresh.core_number(node) else 0) == (graph.core_number(node) else 0)
  }

  edits_match_a_fresh_run(graph, edges, node)
}

// Nobody is pushed toward the fringe because others have gained edges.
pub proof fn more_edges_never_lower<Node: Key + Copy + Owned>(
  sparse: Graph<Node>,
  dense: Graph<Node>,
  node: Node,
) {
  require every a: Node, b: Node { not sparse.has_edge(a, b) or dense.has_edge(a, b) }
  claim (sparse.core_number(node) else 0) <= (dense.core_number(node) else 0)

  spec k = sparse.core_number(node) else 0
  spec group = sparse.core(k)
  if k > 0 {
    prove every member in group {
      dense.has_node(member) and dense.neighbors(member).count(neighbor => group.has(neighbor)) >= k
    } by {
      members_have_k_neighbors(sparse, k, member)
      subset_counts_no_more(sparse.neighbors(member), dense.neighbors(member), group)
    }

    nobody_is_left_out(dense, k, group)
  }
}

// The peeling order can be followed. At a node's turn, nobody who's left is shallower, and it has
// no more neighbors left than its core number.
pub proof fn the_order_can_be_followed<Node: Key + Copy + Owned>(graph: Graph<Node>, turn: Size) {
  require turn < graph.peeling_order().size

  spec left = graph.peeling_order()[turn..]
  claim graph.core_number(left[0]) is some(k)
    and graph.neighbors(left[0]).count(neighbor => left.has(neighbor)) <= k
    and every node in left { graph.core(k).has(node) }

  if id_of(graph.names, left[0]) is some(id) {
    earliest_is_deep(graph, id, graph.neighbors(left[0]), left)
  }
}

// Every edge of a k-truss is an edge of the graph, and is in at least k - 2 triangles inside it.
pub proof fn truss_edges_have_their_triangles<Node: Key + Copy + Owned>(
  graph: Graph<Node>,
  k: Int,
  a: Node,
  b: Node,
) {
  claim if graph.trusses() returns ranks
      and ranks.truss(k) returns truss
      and lists_edge(truss, a, b) {
    graph.has_edge(a, b) and triangles_in(truss, graph.nodes(), a, b) >= k - 2
  }

  if graph.trusses() returns ranks and ranks.truss(k) returns truss and lists_edge(truss, a, b) {
    has_its_triangles(ranks, graph.nodes(), truss, a, b, k)
  }
}

// No edge that could belong is left out. If each edge in a group is in k - 2 of its triangles, then
// they're all in the k-truss.
pub proof fn no_edge_is_left_out<Node: Key + Copy + Owned>(
  graph: Graph<Node>,
  k: Int,
  group: [(Node, Node)],
) {
  require every (a, b) in group {
    graph.has_edge(a, b) and triangles_in(group, graph.nodes(), a, b) >= k - 2
  }

  claim if graph.trusses() returns ranks and ranks.truss(k) returns truss {
    every (a, b) in group { lists_edge(truss, a, b) }
  }

  if graph.trusses() returns ranks { group_is_deep(ranks, graph.nodes(), group, k) }
}

// Deeper trusses nest within shallower ones.
pub proof fn trusses_nest<Node: Key + Copy + Owned>(
  trusses: Trusses<Node>,
  shallow: Int,
  deep: Int,
) {
  require shallow <= deep
  claim every (a, b) in trusses.truss(deep) { lists_edge(trusses.truss(shallow), a, b) }
}

// The edges' peeling order has just the graph's edges.
pub proof fn every_edge_has_a_turn<Node: Key + Copy + Owned>(graph: Graph<Node>, a: Node, b: Node) {
  claim if graph.trusses() returns ranks {
    lists_edge(ranks.peeling_order(), a, b) == graph.has_edge(a, b)
  }

  if graph.trusses() returns ranks { order_is_complete(ranks, ranks.peeling_order(), a, b) }
}

// It can be followed, too. At an edge's turn, it hasn't had one before, no edge that's left is
// shallower, and it has no more triangles left than its truss number allows.
pub proof fn the_edge_order_can_be_followed<Node: Key + Copy + Owned>(
  graph: Graph<Node>,
  turn: Size,
) {
  require turn < graph.trusses().peeling_order().size

  spec ranks = graph.trusses()
  spec order = ranks.peeling_order()
  spec edge = order[turn]
  claim not lists_edge(order[..turn], edge.0, edge.1)
  claim ranks.truss_number(edge.0, edge.1) is some(k)
    and triangles_in(order[turn..], graph.nodes(), edge.0, edge.1) <= k - 2
    and every (a, b) in order[turn..] { ranks.truss_number(a, b) is some(number) and number >= k }

  turn_is_valid(ranks, graph.nodes(), order, turn)
}

// The ends of these edges, in the order in which they're first mentioned.
spec fn first_mentions<Node: Exact + Equal>(edges: [(Node, Node)]) -> [Node] {
  (a, b) = edges.last() else return []
  with_mention(with_mention(first_mentions(edges[..edges.size - 1]), a), b)
}

// Whether these are all the nodes of one connected piece of the k-core, and no others. They're deep
// enough, no edge leads to another node that is, and an edge crosses any split between them.
pub spec fn Graph.is_core_piece(self, members: [Node], k: Int) -> Bool {
  members.size > 0
    and (every node in members { @core_number(node) is some(number) and number >= k })
    and (every a: Node, b: Node {
      not (members.has(a) and @has_edge(a, b) and (@core_number(b) else 0) >= k) or members.has(b)
    })
    and every side: List<Node> { @is_crossed(members, side) or not parts(side, members) }
}

// Whether some of the members are on this side, and some aren't.
spec fn parts<Node: Exact + Equal>(side: [Node], members: [Node]) -> Bool {
  members.any(node => side.has(node)) and members.any(node => not side.has(node))
}

// Whether an edge joins a member on this side to one that isn't.
spec fn Graph.is_crossed(self, members: [Node], side: [Node]) -> Bool {
  any a in members {
    any b in members { side.has(a) and not side.has(b) and @has_edge(a, b) }
  }
}

// In any of the three trees, two groups only share a member if one lies inside the other, is
// deeper, and is clear of its shell. So a member is in just one shell, and a group's parent is the
// deepest group that holds it.
pub proof fn groups_that_meet_nest<Member: Key + Copy + Owned>(
  tree: Tree<Member>,
  outer: Size,
  inner: Size,
  member: Member,
) {
  require tree.has_each_once(), outer < inner < tree.groups.size
  require tree.members(outer).has(member), tree.members(inner).has(member)
  claim tree.groups[outer].k < tree.groups[inner].k
  claim every other in tree.members(inner) {
    tree.members(outer).has(other) and not tree.shell(outer).has(other)
  }

  claim tree.groups[inner].parent is some(parent) and tree.groups[parent].k >= tree.groups[outer].k
}

// Two children of one group share no member, and nor do two roots.
pub proof fn siblings_share_nothing<Member: Key + Copy + Owned>(
  tree: Tree<Member>,
  first: Size,
  second: Size,
) {
  require tree.has_each_once(), first < second < tree.groups.size
  require tree.groups[first].parent == tree.groups[second].parent
  claim every member in tree.members(first) { not tree.members(second).has(member) }
}

// A group has each member once, and its shell is among them. It's either a root, or is listed by
// its parent, which is shallower and has all its members.
pub proof fn a_group_is_in_its_place<Member: Key + Copy + Owned>(tree: Tree<Member>, at: Size) {
  require tree.has_each_once(), at < tree.groups.size

  spec group = tree.groups[at]
  claim tree.members(at).all_distinct(member => member)
  claim tree.shell(at).size > 0 and tree.shell(at).is_prefix_of(tree.members(at))
  claim tree.roots.has(at) == (group.parent is none)
  claim every other, holder in tree.groups {
    holder.children.has(at) == ((group.parent else -1) == other)
  }

  claim if group.parent is some(parent) {
    parent < at
      and tree.groups[parent].k < group.k
      and every member in tree.members(at) { tree.members(parent).has(member) }
  }
}
