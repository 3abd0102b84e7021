// The communities that triangles make of each truss.

part of trusses

// The communities of a graph as it was when they were worked out. Later edits don't change them.
//
// Two edges of the k-truss are in one community at k if a chain of triangles leads from one to the
// other, where each shares an edge with the next and has all its edges in the k-truss. Any k below
// 3 counts as 3.
pub type Communities<Node: Key + Copy + Owned> { trusses: Trusses<Node>, chains: Chains }
  claim @chains.is_of(@trusses.edges, @trusses.numbers)

// Its nodes and edges come once each, in the order and direction in which the graph lists them. Its
// depth is the smallest truss number among its edges.
pub data Community<Node: Owned> { depth: Int, nodes: List<Node>, edges: List<(Node, Node)> }

// Joins the edges by their triangles. This looks at the whole graph, so keep the result if you have
// several questions for it.
pub fn Trusses.communities(take self) -> Communities<Node> {
  claim result.are_of(old self)
  claim terminates
  claim never panics

  chains = Chains.of(@edges, @numbers, @order)
  Communities { trusses: self, chains }
}

// Returns all the communities at k. Every list of communities is in the order of their first edges.
pub fn Communities.all(self, k: Int) -> List<Community<Node>> {
  claim every found: Community<Node> { result.has(found) == @trusses.is_community(found, k) }
  claim @trusses.are_in_order(result)
  claim terminates
  claim never panics

  proof communities_are_groups(self, k)
  @listed(@chains.groups_at(k))
}

// Returns the communities at k that hold this node.
pub fn Communities.of_node(self, node: Node, k: Int) -> List<Community<Node>> {
  claim every found: Community<Node> {
    result.has(found) == (@trusses.is_community(found, k) and found.nodes.has(node))
  }

  claim @trusses.are_in_order(result)
  claim terminates
  claim never panics

  proof communities_are_groups(self, k)
  proof nodes_are_reached(self, node)
  id = id_of(@trusses.names, node) else return []
  groups = @chains.groups_around(@trusses.edges, id).keys().filter(at => @chains.is_at(at, k))
  prove has_no_repeats(groups)

  // These are just the groups that span k and have an edge at the node.
  prove every at: Size {
    groups.has(at) == (@chains.spans(at, k) and @chains.reaches(@trusses.edges, at, id))
  }

  @listed(groups)
}

// Returns the community at k that holds this edge, which can be named in either direction.
pub fn Communities.of_edge(self, a: Node, b: Node, k: Int) -> Community<Node>? {
  claim (result is not none) == @trusses.is_in_truss(a, b, max(k, 3))
  claim if result is some(found) {
    @trusses.is_community(found, k) and lists_edge(found.edges, a, b)
  }

  claim terminates
  claim never panics

  edge = try @trusses.edges.find(try id_of(@trusses.names, a), try id_of(@trusses.names, b))
  proof home_is_as_deep(@chains, @trusses.edges, @trusses.numbers, edge)
  at = try @chains.group_of(edge, k)
  found = @community(at)
  proof group_is_a_community(self, found, at, k)
  found
}

// Returns every community that holds all these nodes, at the largest k where any does. An empty
// list of nodes gets none.
pub fn Communities.tightest_around(self, nodes: [Node]) -> List<Community<Node>> {
  claim every found: Community<Node> {
    not @trusses.is_around(found, nodes) or (result.size > 0 and found.depth <= result[0].depth)
  }

  claim every found: Community<Node> {
    result.has(found)
      == (@trusses.is_around(found, nodes) and result.size > 0 and found.depth == result[0].depth)
  }

  claim @trusses.are_in_order(result)
  claim terminates
  claim never panics

  var ids = List<Id>()
  for node in nodes {
    proof unknown_is_in_none(self, node)
    ids.push(id_of(@trusses.names, node) else return [])
  }

  groups = @chains.deepest_around(@trusses.edges, ids)
  tightest = @listed(groups)
  proof lists_the_tightest(self, nodes, ids, groups, tightest)
  tightest
}

// Returns every community once, with its depth as its k, inside the shallower one that holds it.
pub fn Communities.tree(self) -> Tree<(Node, Node)> {
  claim result.has_each_once()
  claim every at, group in result.groups {
    group.k >= 3 and @trusses.is_triangle_piece(result.members(at), group.k)
  }

  claim every at, _ in result.groups { face_forward(result.members(at), @trusses.names) }
  claim every at, group in result.groups {
    every (a, b) in result.shell(at) { @trusses.truss_number(a, b) == group.k }
  }

  claim every a: Node, b: Node {
    not @trusses.is_in_truss(a, b, 3)
      or any at in 0..result.groups.size { lists_edge(result.shell(at), a, b) }
  }

  claim terminates
  claim never panics

  tree = @chains.tree.named(edge => @trusses.named(edge))
  proof names_a_community_tree(self, tree)
  tree
}

fn Communities.listed(self, groups: [Size]) -> List<Community<Node>> {
  require groups.all(at => at < @chains.tree.groups.size)
  claim @is_list_of(result, groups)
  claim terminates
  claim never panics

  ordered = @chains.in_order(groups)
  list = ordered.map(at => @community(at))
  proof lists_its_groups(self, groups, ordered, list)
  list
}

fn Communities.community(self, at: Size) -> Community<Node> {
  require at < @chains.tree.groups.size
  claim @shows(result, at)
  claim terminates
  claim never panics

  edges = @chains.tree.members(at).sorted()
  nodes = @trusses.edges.nodes_of(edges)
  found = Community {
    depth: @chains.tree.groups[at].k,
    nodes: nodes.map(id => copy @trusses.names.key_at(id)),
    edges: edges.map(edge => @trusses.named(edge)),
  }

  proof names_a_community(self, found, at, edges, nodes)
  found
}

// The claims are written in terms of these definitions, which are never compiled.

spec fn Communities.are_of(self, trusses: Trusses<Node>) -> Bool { identical(@trusses, trusses) }

// Whether this is a community at k, written as a user is given it.
spec fn Trusses.is_community(self, found: Community<Node>, k: Int) -> Bool {
  opaque

  @is_triangle_piece(found.edges, max(k, 3)) and @is_written_out(found)
}

// Whether it has the depth and the nodes of its edges, and both lists are in the graph's order.
spec fn Trusses.is_written_out(self, found: Community<Node>) -> Bool {
  opaque

  (every (a, b) in found.edges { @is_in_truss(a, b, found.depth) })
    and (any (a, b) in found.edges { @truss_number(a, b) == found.depth })
    and face_forward(found.edges, @names)
    and are_sorted(found.edges, @names)
    and (every node: Node { found.nodes.has(node) == reaches(found.edges, node) })
    and every j, node in found.nodes {
      every i in 0..j { is_earlier(found.nodes[i], node, @names) }
    }
}

// Whether it's a community, and has all of these nodes, of which there's at least one.
spec fn Trusses.is_around(self, found: Community<Node>, nodes: [Node]) -> Bool {
  @is_community(found, found.depth)
    and nodes.size > 0
    and every node in nodes { found.nodes.has(node) }
}

// Whether communities are in the order of their first edges, so that none is repeated.
spec fn Trusses.are_in_order(self, list: [Community<Node>]) -> Bool {
  every j, later in list {
    every i in 0..j {
      list[i].edges.first() is some(one)
        and later.edges.first() is some(other)
        and are_sorted([one, other], @names)
    }
  }
}

// Whether no triangle of the k-truss has one side among these edges and another outside them.
spec fn Trusses.keeps_triangles(self, edges: [(Node, Node)], k: Int) -> Bool {
  every a: Node, b: Node, c: Node {
    not (lists_edge(edges, a, b) and @is_triangle(a, b, c, k)) or lists_edge(edges, a, c)
  }
}

spec fn Trusses.is_triangle(self, a: Node, b: Node, c: Node, k: Int) -> Bool {
  @is_in_truss(a, b, k) and @is_in_truss(a, c, k) and @is_in_truss(b, c, k)
}

// Whether these are all the edges of the k-truss that chains of its triangles join, and no others.
// No triangle leads out of them, and yet one leads out of any set that has only some of them.
spec fn Trusses.is_triangle_piece(self, edges: [(Node, Node)], k: Int) -> Bool {
  opaque

  edges.size > 0
    and (every (a, b) in edges { @is_in_truss(a, b, k) })
    and @keeps_triangles(edges, k)
    and every part: List<(Node, Node)> {
      not @keeps_triangles(part, k) or every (a, b) in edges {
        lists_edge(part, a, b) == lists_edge(part, edges[0].0, edges[0].1)
      }
    }
}
