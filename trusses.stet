// Ranks edges by the triangles that support them.

part proofs/trusses, proofs/truss_laws, proofs/truss_tree
part communities, community_laws, proofs/communities, proofs/answers, proofs/community_laws

import ./adjacency { Adjacency, Id }
import ./chains {
  Chains, depth_is_least, home_is_as_deep, is_chained_at, are_sides, is_chained, is_whole,
  least_depth,
}
import ./edges { EdgeId, Edges, has_a_triangle, loses_a_triangle, too_many_edges, triangles_fit }
import ./naming { id_of, pair_of }
import ./nesting { Tree, is_piece, is_tree_of, piece_is_connected, piece_is_whole, tree_of }
import ./peel { Peel }
import ./proofs/lists { counts_no_more, goes_deeper, has_no_repeats, strictly_rises }
import ./proofs/web { Web }

// The trusses of a graph as it was when they were worked out. Later edits don't change them.
//
// The k-truss is the largest set of edges in which each is in at least k - 2 triangles, so a clique
// of k nodes is a k-truss. An edge is given as its two nodes, the one that was added earlier first.
pub type Trusses<Node: Key + Copy + Owned> {
  names: Set<Node>,
  edges: Edges,
  numbers: List<u32>,
  order: List<EdgeId>,
}
  claim @names.size == @edges.node_count() and @names.size <= 1 << 32
  claim is_edge_peeling(@edges, @order, @numbers, 2)

// A node's position in `names` is its id in the graph.
internal fn Trusses.of(take names: Set<Node>, graph: Adjacency) -> Trusses<Node> {
  require names.size == graph.rows.size and names.size < 1 << 32
  claim identical(result.names, old names)
  claim every a: Id, b: Id { (result.edges.between(a, b) >= 0) == graph.joins(a, b) }
  claim never panics except [too_many_edges]

  var edges = Edges.of(graph)
  counts = edges.count_triangles()

  // These are kept after the peeling, since communities would be slow without them too.
  edges.make_shortlists(counts)
  peel = peel_edges(edges, counts)
  prove every edge, level in peel.strengths { level + 2 <= edges.node_count() } by {
    triangles_fit(edges, edge, side => is_as_deep(peel.strengths, side, level))
  }

  numbers = peel.strengths.map(level => level + 2)
  proof levels_become_numbers(edges, peel.order, peel.strengths, numbers)
  Trusses { names, edges, numbers, order: peel.order }
}

// `counts` has the number of triangles that each edge is in.
fn peel_edges(edges: Edges, take counts: List<u32>) -> Peel {
  proved require edges.are_counts(counts)
  claim is_edge_peeling(edges, result.order, result.strengths, 0)
  claim terminates
  claim never panics

  var peel = Peel.new(counts), sides = List<EdgeId>()
  loop {
    // This is what leaves every edge settled once the last has been peeled.
    invariant is_on_course(edges, peel)
    decreases peel.is_peeled.count(is_peeled => not is_peeled)

    spec before = peel
    edge = peel.next() else {
      proof peeling_ends(edges, before, peel)
      break
    }

    // At level 0 it has no triangles. If every edge is due to go, there's none left to weaken.
    if peel.level > 0 and peel.order.size < edges.ends.size {
      edges.find_triangles(edge, peel.is_peeled, edit sides)
      prove every side in sides { side < edges.ends.size }
      peel.weaken_all(sides)
    } else {
      proof nothing_to_weaken(edges, before, edge, peel)
    }

    proof stays_on_course(edges, before, edge, peel)
  }

  peel
}

// Returns the largest k whose k-truss has this edge, which is at least 2, or none if there's no
// such edge.
pub fn Trusses.truss_number(self, a: Node, b: Node) -> Int? {
  claim if result is some(k) {
    @edge_of(a, b) >= 0 and k == @numbers[@edge_of(a, b)] and k >= 2
  } else {
    @edge_of(a, b) < 0
  }

  claim terminates
  claim never panics

  @numbers[try @edges.find(try id_of(@names, a), try id_of(@names, b))]
}

// Returns the largest truss number, or none if there are no edges.
pub fn Trusses.max_truss_number(self) -> Int? {
  claim every a: Node, b: Node { (@truss_number(a, b) else 0) <= (result else 0) }
  claim result is none or any (a, b) in @peeling_order() { @truss_number(a, b) == result }
  claim terminates
  claim never panics

  @numbers[try @order.last()]
}

// Returns the edges of the k-truss, in the same order as the graph's `edges`.
pub fn Trusses.truss(self, k: Int) -> List<(Node, Node)> {
  claim every a: Node, b: Node {
    lists_edge(result, a, b) == (@truss_number(a, b) is some(number) and number >= k)
  }

  claim result.all_distinct(((a, b)) => @edge_of(a, b))
  claim face_forward(result, @names) and are_sorted(result, @names)
  claim terminates
  claim never panics

  var members = List<(Node, Node)>()
  for edge, number in @numbers {
    invariant members.all_distinct(((a, b)) => @edge_of(a, b))
    invariant face_forward(members, @names) and are_sorted(members, @names)
    invariant every a: Node, b: Node {
      lists_edge(members, a, b) == (0 <= @edge_of(a, b) < edge and @numbers[@edge_of(a, b)] >= k)
    }

    if number >= k { members.push(@named(EdgeId(edge))) }
  }

  members
}

// Returns the edges from the fringe to the heart. Truss numbers never fall along the way, and an
// edge whose number is k forms at most k - 2 triangles with the edges after it.
pub fn Trusses.peeling_order(self) -> List<(Node, Node)> {
  claim @is_order(result) and face_forward(result, @names)
  claim terminates
  claim never panics

  @order.map(edge => @named(edge))
}

// Returns the connected pieces of every k-truss, each inside the shallower piece that holds it.
// Edges are connected if they share a node.
pub fn Trusses.tree(self) -> Tree<(Node, Node)> {
  claim result.has_each_once()
  claim every at, group in result.groups { @is_truss_piece(result.members(at), group.k) }
  claim every at, group in result.groups {
    every (a, b) in result.shell(at) { @truss_number(a, b) == group.k }
  }

  claim every a: Node, b: Node {
    @truss_number(a, b) is none
      or any at in 0..result.groups.size { lists_edge(result.shell(at), a, b) }
  }

  claim terminates
  claim never panics

  // At any depth, the edges that are left at a node are all connected through its deepest one.
  var deepest = List<EdgeId?>()
  for node in 0..@edges.node_count() {
    invariant deepest.size == node and every id, edge in deepest { @is_anchor(edge, Id(id)) }

    deepest.push(@deepest_edge(Id(node)))
  }

  anchors = @edges.ends.map(((a, b)) => [
    deepest[a] else panic("this node has an edge"),
    deepest[b] else panic("this node has an edge"),
  ])

  spec web = web_of(@numbers, anchors)
  prove anchors.all(pair => pair[0] < @numbers.size and pair[1] < @numbers.size)
  by_id = tree_of_anchors(@numbers, anchors)
  spec ids = by_id.all_items()
  tree = by_id.named(edge => @named(edge))
  proof names_a_truss_tree(self, web, deepest, tree, ids)
  tree
}

// This isn't generic, and tests its input, so that a program with its own type of node has nothing
// to prove before it can be released.
fn tree_of_anchors(numbers: [u32], anchors: [[EdgeId; 2]]) -> Tree<EdgeId> {
  require anchors.size == numbers.size and numbers.size <= 1 << 32
  require anchors.all(pair => pair[0] < numbers.size and pair[1] < numbers.size)
  claim is_tree_of(web_of(numbers, anchors), result.groups, result.all_items())
  claim terminates
  claim never panics

  tree_of(numbers, 0, edge => anchors[edge], proof_only(web_of(numbers, anchors)))
}

fn Trusses.deepest_edge(self, node: Id) -> EdgeId? {
  require node < @edges.node_count()
  claim @is_anchor(result, node)
  claim never panics

  @edges.arcs_of(node).max_by(arc => @numbers[arc.edge])?.edge
}

fn Trusses.named(self, edge: EdgeId) -> (Node, Node) {
  claim @edge_of(result.0, result.1) == edge and is_earlier(result.0, result.1, @names)
  claim every a: Node, b: Node {
    (@edge_of(a, b) == edge) == (result == (a, b) or result == (b, a))
  }

  pair_of(@names, @edges.ends[edge])
}

// The claims are written in terms of these definitions, which are never compiled.

// Whether a list has this edge, in either direction.
internal spec fn lists_edge<Node: Exact + Equal>(edges: [(Node, Node)], a: Node, b: Node) -> Bool {
  edges.has((a, b)) or edges.has((b, a))
}

// Whether both nodes are known, and the first was added before the second.
spec fn is_earlier<Node: Key + Copy + Owned>(a: Node, b: Node, names: Set<Node>) -> Bool {
  names.position(a) is some(a_id) and names.position(b) is some(b_id) and a_id < b_id
}

// Whether each edge has its earlier node first.
internal spec fn face_forward<Node: Key + Copy + Owned>(
  edges: [(Node, Node)],
  names: Set<Node>,
) -> Bool {
  every (a, b) in edges { is_earlier(a, b, names) }
}

// Whether the edges are in the order of their first nodes, and then of their second.
internal spec fn are_sorted<Node: Key + Copy + Owned>(
  edges: [(Node, Node)],
  names: Set<Node>,
) -> Bool {
  every j, (a, b) in edges {
    every i in 0..j {
      is_earlier(edges[i].0, a, names) or (edges[i].0 == a and is_earlier(edges[i].1, b, names))
    }
  }
}

// How many of these nodes make a triangle with the edge from a to b, by two of the group's edges.
internal spec fn triangles_in<Node: Exact + Equal>(
  group: [(Node, Node)],
  nodes: [Node],
  a: Node,
  b: Node,
) -> Int {
  nodes.count(corner => lists_edge(group, a, corner) and lists_edge(group, b, corner))
}

// Whether these are all the edges of one connected piece of the k-truss, and no others. They're
// deep enough, no other edge that is shares a node with them, and one of them crosses any split
// between their nodes. Each has its earlier node first.
spec fn Trusses.is_truss_piece(self, members: [(Node, Node)], k: Int) -> Bool {
  members.size > 0
    and (every (a, b) in members { @is_in_truss(a, b, k) and is_earlier(a, b, @names) })
    and (every a: Node, b: Node {
      not (reaches(members, a) and @is_in_truss(a, b, k)) or lists_edge(members, a, b)
    })
    and every side: List<Node> { is_crossed(members, side) or not parts(side, members) }
}

spec fn Trusses.is_in_truss(self, a: Node, b: Node, k: Int) -> Bool {
  @truss_number(a, b) is some(number) and number >= k
}

spec fn reaches<Node: Exact + Equal>(edges: [(Node, Node)], node: Node) -> Bool {
  edges.any(((a, b)) => a == node or b == node)
}

// Whether some of the edges begin on this side, and some don't.
spec fn parts<Node: Exact + Equal>(side: [Node], edges: [(Node, Node)]) -> Bool {
  edges.any(((a, _)) => side.has(a)) and edges.any(((a, _)) => not side.has(a))
}

// Whether one of the edges has just one end on this side.
spec fn is_crossed<Node: Exact + Equal>(edges: [(Node, Node)], side: [Node]) -> Bool {
  edges.any(((a, b)) => side.has(a) != side.has(b))
}

// The number of the edge between two nodes, or -1 if there's none.
spec fn Trusses.edge_of(self, a: Node, b: Node) -> Int {
  if @names.position(a) is some(a_id) and @names.position(b) is some(b_id) {
    @edges.between(a_id, b_id)
  } else {
    -1
  }
}

internal spec fn Trusses.are_nodes(self, nodes: [Node]) -> Bool {
  nodes.size == @names.size and every id, node in nodes { @names.position(node) == id }
}

internal spec fn Trusses.is_order(self, edges: [(Node, Node)]) -> Bool {
  edges.size == @order.size and every turn, (a, b) in edges { @edge_of(a, b) == @order[turn] }
}

// Whether every edge has one turn, from shallow to deep, and is settled there. Its rank, less the
// offset, is no less than the triangles that it has left, and no more than those as deep as itself.
spec fn is_edge_peeling(edges: Edges, order: [EdgeId], ranks: [u32], offset: Int) -> Bool {
  ranks.size == edges.ends.size
    and order.size == ranks.size
    and goes_deeper(order, ranks)
    and (every turn, edge in order {
      triangles_left(edges, edge, order[..turn]) <= ranks[edge] - offset
    })
    and every edge, rank in ranks { triangles_as_deep(edges, edge, ranks, rank) >= rank - offset }
}

spec fn triangles_left(edges: Edges, edge: Int, gone: [EdgeId]) -> Int {
  edges.triangles(edge, side => not gone.any(other => other == side))
}

spec fn triangles_as_deep(edges: Edges, edge: Int, ranks: [u32], k: Int) -> Int {
  edges.triangles(edge, side => is_as_deep(ranks, side, k))
}

spec fn is_as_deep(ranks: [u32], edge: Int, k: Int) -> Bool {
  ranks.get(edge) is some(rank) and rank >= k
}
