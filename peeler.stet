// Peels an undirected graph into nested cores and trusses.
//
// The k-core is the largest set of nodes in which each has at least k neighbors, and a node's core
// number is the largest k whose core has it.

pub module

part laws, proofs/peeler, proofs/core_tree

import ./adjacency { Adjacency, Id }
import ./cores { Cores, count_marked, stands_without }
import ./counters { counter_is_full }
import ./edges { Edges, too_many_edges }
import ./naming { id_of, intern, pair_of, with_mention }
import ./nesting { is_piece, is_tree_of, piece_is_connected, piece_is_whole }
import ./peel { Peel }
import ./proofs/lists { counts_no_more }
import ./ranking { Place, count_as_deep, count_later, is_before }
import ./trusses {
  are_sorted, face_forward, group_is_deep, has_its_triangles, lists_edge, order_is_complete,
  triangles_in, turn_is_valid,
}

pub type Tree<Member: Owned> = nesting.Tree<Member>
pub type Group = nesting.Group
pub type Trusses<Node: Key + Copy + Owned> = trusses.Trusses<Node>
pub type Communities<Node: Key + Copy + Owned> = trusses.Communities<Node>
pub type Community<Node: Owned> = trusses.Community<Node>

// An undirected graph that knows its core numbers. A node can be any value that could be a Map's
// key and owns its data, such as an Int or a Text.
pub type Graph<Node: Key + Copy + Owned> {
  // A node's position in this set is its id. Nothing is ever removed, so ids don't change.
  names: Set<Node>,
  cores: Cores,
}
  claim @names.size == @cores.graph.rows.size and @names.size <= 1 << 32

// An edge from a node to itself is refused, since tools disagree on whether it counts as no
// neighbor, one or two, and the choice changes core numbers.
pub data SelfLoop {}

SelfLoop is Shown {
  fn text(self) -> Text { "an edge can't join a node to itself" }
}

pub fn Graph.new() -> Graph<Node> {
  claim every node: Node { not result.has_node(node) }
  claim terminates
  claim never panics

  Graph { names: Set(), cores: Cores.of(Adjacency.new(0)) }
}

// Builds a graph and peels it once. An edge that's repeated, in either direction, counts once.
pub fn Graph.from_edges(edges: [(Node, Node)]) -> Graph<Node> fails SelfLoop {
  claim fails == edges.any(((a, b)) => a == b)
  claim if succeeds { result.nodes() == first_mentions(edges) }
  claim if succeeds {
    every a: Node, b: Node {
      result.has_edge(a, b) == (edges.has((a, b)) or edges.has((b, a)))
    }
  }

  claim if succeeds {
    every node: Node {
      result.has_node(node) == edges.any(((a, b)) => a == node or b == node)
    }
  }

  claim terminates
  claim never panics

  if edges.any(((a, b)) => a == b) { fail SelfLoop {} }
  var names = Set<Node>(), pairs = List<(Id, Id)>()
  for at, (a, b) in edges {
    invariant pairs.size == at and names.size <= 1 << 32
    invariant names.keys() == first_mentions(edges[..at])
    invariant every i, pair in pairs {
      names.position(edges[i].0) == Int(pair.0) and names.position(edges[i].1) == Int(pair.1)
    }

    invariant every node: Node {
      names.has(node) == edges[..at].any(((x, y)) => x == node or y == node)
    }

    pairs.push((intern(edit names, a), intern(edit names, b)))
  }

  cores = Cores.of(Adjacency.of(names.size, pairs))
  prove every x: Node, y: Node {
    (names.position(x) is some(i) and names.position(y) is some(j) and pairs.has((Id(i), Id(j))))
      == edges.has((x, y))
  }

  Graph { names, cores }
}

// Adds a node with no edges, and returns false if it was already there.
pub fn Graph.add_node(edit self, node: Node) -> ignorable Bool {
  claim result == not (old self).has_node(node)
  claim every x: Node { @has_node(x) == ((old self).has_node(x) or x == node) }
  claim @nodes() == (old self).nodes() + if result { [node] } else { [] }
  claim every x: Node {
    (@core_number(x) else 0) == ((old self).core_number(x) else 0)
  }

  claim every x: Node, y: Node { @has_edge(x, y) == (old self).has_edge(x, y) }
  claim terminates
  claim never panics except [counter_is_full]

  is_new = not @names.has(node)
  _ = @id_or_add(node)
  is_new
}

// Adds an edge, unless it's already there, and either of its nodes that's new. Returns the nodes
// whose core numbers rose, each by one, in no particular order. A new node rises from 0.
pub fn Graph.add_edge(edit self, a: Node, b: Node) -> ignorable List<Node> fails SelfLoop {
  claim fails == (a == b)
  claim if fails { identical(self, old self) }
  claim if succeeds {
    every x: Node { @has_node(x) == ((old self).has_node(x) or x == a or x == b) }
  }

  claim if succeeds {
    @nodes() == (old self).nodes() + [a, b].filter(x => not (old self).has_node(x))
  }

  claim if succeeds {
    every x: Node, y: Node {
      @has_edge(x, y) == ((old self).has_edge(x, y) or (x, y) == (a, b) or (x, y) == (b, a))
    }
  }

  claim if succeeds { result.all_distinct(x => x) }
  claim if succeeds {
    every x: Node {
      (@core_number(x) else 0) == ((old self).core_number(x) else 0) + Int(result.has(x))
    }
  }

  claim terminates
  claim never panics except [counter_is_full]
  claim Peel.new never called

  if a == b { fail SelfLoop {} }
  a_id = @id_or_add(a)
  b_id = @id_or_add(b)
  risen = @cores.add_edge(a_id, b_id)
  @names_of(risen)
}

// Removes an edge, if it's there, and keeps its two nodes. Returns the nodes whose core numbers
// fell, each by one, in no particular order.
pub fn Graph.remove_edge(edit self, a: Node, b: Node) -> ignorable List<Node> {
  claim every x: Node { @has_node(x) == (old self).has_node(x) }
  claim every x: Node, y: Node {
    @has_edge(x, y) == ((old self).has_edge(x, y) and (x, y) != (a, b) and (x, y) != (b, a))
  }

  claim @nodes() == (old self).nodes()
  claim result.all_distinct(x => x)
  claim every x: Node {
    (@core_number(x) else 0) == ((old self).core_number(x) else 0) - Int(result.has(x))
  }

  claim terminates
  claim never panics except [counter_is_full]
  claim Peel.new never called

  a_id = id_of(@names, a) else return []
  b_id = id_of(@names, b) else return []
  fallen = @cores.remove_edge(a_id, b_id)
  @names_of(fallen)
}

pub fn Graph.node_count(self) -> Size {
  claim terminates
  claim never panics

  @names.size
}

pub fn Graph.edge_count(self) -> Size {
  claim terminates
  claim never panics

  @cores.graph.edge_count
}

// Returns the nodes in the order in which they were first mentioned.
pub fn Graph.nodes(self) -> List<Node> {
  claim result.size == @node_count() and result.all_distinct(node => node)
  claim every node: Node { result.has(node) == @has_node(node) }
  claim terminates
  claim never panics

  @names.keys()
}

// Returns each edge once. Its nodes, and the edges themselves, are in the order of `nodes`.
pub fn Graph.edges(self) -> List<(Node, Node)> {
  claim every a: Node, b: Node {
    @has_edge(a, b) == (result.has((a, b)) or result.has((b, a)))
  }

  claim result.size == @edge_count() and result.all_distinct(edge => edge)
  claim every (a, b) in result { not result.has((b, a)) }
  claim face_forward(result, @names) and are_sorted(result, @names)
  claim terminates
  claim never panics except [too_many_edges]

  ends = Edges.of(@cores.graph).ends
  named = ends.map(pair => pair_of(@names, pair))
  prove every a: Node, b: Node {
    named.has((a, b))
      == (id_of(@names, a) is some(x) and id_of(@names, b) is some(y) and ends.has((x, y)))
  }

  named
}

pub fn Graph.has_node(self, node: Node) -> Bool {
  claim terminates
  claim never panics

  @names.has(node)
}

pub fn Graph.has_edge(self, a: Node, b: Node) -> Bool {
  claim terminates
  claim never panics

  id_of(@names, a) is some(a_id)
    and id_of(@names, b) is some(b_id)
    and @cores.graph.has_edge(a_id, b_id)
}

// Returns a node's neighbors, in no particular order. A node that isn't in the graph has none.
pub fn Graph.neighbors(self, node: Node) -> List<Node> {
  claim result.all_distinct(other => other) and not result.has(node)
  claim every other: Node { result.has(other) == @has_edge(node, other) }

  claim if id_of(@names, node) is some(id) { @are_names_of(result, @cores.graph.rows[id]) }
  claim terminates
  claim never panics

  id = id_of(@names, node) else return []
  @names_of(@cores.graph.rows[id])
}

// Returns the largest k whose k-core has this node, or none if it isn't in the graph.
pub fn Graph.core_number(self, node: Node) -> Int? {
  claim terminates
  claim never panics

  @cores.number(try id_of(@names, node))
}

// Returns the largest core number, which is also called the degeneracy. It's 0 with no edges.
pub fn Graph.max_core_number(self) -> Int {
  claim every node: Node { (@core_number(node) else 0) <= result }
  claim result == 0 or any node in @nodes() { @core_number(node) == result }
  claim terminates
  claim never panics

  @cores.max_number()
}

// Returns the members of the k-core, in the same order as `nodes`.
pub fn Graph.core(self, k: Int) -> List<Node> {
  claim result == @nodes().filter(node => (@core_number(node) else 0) >= k)
  claim result.all_distinct(node => node)
  claim every node: Node {
    result.has(node) == (@core_number(node) is some(number) and number >= k)
  }

  claim terminates
  claim never panics

  @nodes_where(id => @cores.ranking.places[id].core >= k)
}

// Returns the k-core that the graph would have without some nodes, in the same order as `nodes`.
// They don't count as anyone's neighbors, so a node that needed them is missing too. An unknown
// node is ignored.
pub fn Graph.core_without(self, k: Int, left_out: [Node]) -> List<Node> {
  claim result == @nodes().filter(node => result.has(node)) and result.all_distinct(node => node)

  // It's the largest group in which everyone has k neighbors, and nobody is in `left_out`.
  claim @holds_without(result, k, left_out)
  claim every group: List<Node> {
    if @holds_without(group, k, left_out) {
      every node in group { result.has(node) }
    }
  }

  claim terminates
  claim never panics

  is_left_out = @marks_of(left_out)
  is_member = @cores.core_without(k, is_left_out)
  members = @nodes_where(id => is_member[id])
  prove every group: List<Node> {
    if @holds_without(group, k, left_out) {
      every node in group { members.has(node) }
    }
  } by {
    spec marks = @nodes().map(node => group.has(node))
    holds_as_it_stands(self, group, marks, k, left_out, is_left_out)
  }

  members
}

// Returns the nodes from the fringe to the heart. Core numbers never fall along the way, and no
// node has more neighbors after it than its core number.
pub fn Graph.peeling_order(self) -> List<Node> {
  claim result.size == @node_count() and every node: Node { result.has(node) == @has_node(node) }
  claim every j in 0..result.size {
    every i in 0..j { not is_before(@place_of(result[j]), @place_of(result[i])) }
  }

  claim terminates
  claim never panics

  ids = @cores.order()
  prove every node: Node {
    if @has_node(node) { ids.has(@place_of(node).node) }
  }

  @names_of(ids)
}

// Returns the connected pieces of every k-core, each inside the shallower piece that holds it.
pub fn Graph.core_tree(self) -> Tree<Node> {
  claim result.has_each_once()
  claim every at, group in result.groups { @is_core_piece(result.members(at), group.k) }
  claim every at, group in result.groups {
    every node in result.shell(at) { @core_number(node) == group.k }
  }

  claim every node: Node {
    not @has_node(node) or any at in 0..result.groups.size { result.shell(at).has(node) }
  }

  claim terminates
  claim never panics

  by_id = @cores.tree()
  spec ids = by_id.all_items()
  prove every id in ids {
    id < @names.size and @names.position(@names.key_at(id)) == Int(id)
  }

  tree = by_id.named(id => copy @names.key_at(id))
  proof names_a_core_tree(self, tree, ids)
  tree
}

// Peels the edges by their triangles. This looks at the whole graph, so keep the result if you have
// several questions for it.
pub fn Graph.trusses(self) -> Trusses<Node> {
  claim every a: Node, b: Node { (result.truss_number(a, b) is not none) == @has_edge(a, b) }
  claim result.are_nodes(@nodes())
  claim terminates
  claim never panics except [too_many_edges]

  trusses.Trusses<Node>.of(@names, @cores.graph)
}

fn Graph.id_or_add(edit self, node: Node) -> Id {
  claim @names.position(node) == Int(result)
  claim every other: Node {
    (other == node and not (old self).has_node(node))
      or @names.position(other) == (old @names).position(other)
  }

  claim (old self).has_node(node) or result == old @names.size
  claim every x: Id, y: Id { @cores.graph.joins(x, y) == (old @cores.graph).joins(x, y) }
  claim @nodes() == (old self).nodes() + if (old self).has_node(node) { [] } else { [node] }
  claim every x: Node {
    (@core_number(x) else 0) == ((old self).core_number(x) else 0)
  }

  id = intern(edit @names, node)
  if id == @cores.graph.rows.size { @cores.add_node() }
  id
}

fn Graph.names_of(self, ids: [Id]) -> List<Node> {
  require ids.all(id => id < @names.size)
  claim never panics
  claim @are_names_of(result, ids)
  claim every node: Node {
    result.has(node) == (id_of(@names, node) is some(id) and ids.has(id))
  }

  ids.map(id => copy @names.key_at(id))
}

// Returns whether each of the graph's nodes is among these.
fn Graph.marks_of(self, nodes: [Node]) -> List<Bool> {
  claim @are_marks_of(result, nodes)
  claim never panics

  var marks = List.filled(@names.size, false)
  for node in nodes {
    if id_of(@names, node) is some(id) { marks[id] = true }
  }

  marks
}

// Returns the nodes whose ids pass a test, in the graph's order. It's inline so that a caller can
// prove that its closure doesn't panic.
inline fn Graph.nodes_where(self, is_wanted: fn(Size) -> Bool) -> List<Node> {
  claim result == @nodes().filter(node => result.has(node)) and result.all_distinct(node => node)
  claim every node: Node {
    result.has(node) == (@names.position(node) is some(id) and is_wanted(id))
  }

  var nodes = List<Node>()
  for id in 0..@names.size {
    invariant nodes
      == @nodes()[..id].filter(node => @names.position(node) is some(at) and is_wanted(at))
    invariant nodes.all_distinct(node => node)
    invariant every node: Node {
      nodes.has(node) == (@names.position(node) is some(at) and at < id and is_wanted(at))
    }

    if is_wanted(id) { nodes.push(@names.key_at(id)) }
  }

  nodes
}
