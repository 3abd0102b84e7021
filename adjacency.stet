// An undirected graph whose nodes are numbered from 0, with no self-loops or repeated edges.

pub type Id = u32

// Row n lists the neighbors of node n, in no particular order.
pub type Adjacency { pub readonly rows: List<List<Id>> = [], pub readonly edge_count: Size = 0 }

pub fn Adjacency.new(node_count: Size) -> Adjacency {
  Adjacency { rows: List.filled(node_count, List<Id>()) }
}

pub fn Adjacency.of(node_count: Size, edges: [(Id, Id)]) -> Adjacency {
  // Each row is allocated once, at its full size.
  var degrees = List.filled(node_count, 0)
  for (a, b) in edges {
    degrees[a] += 1
    degrees[b] += 1
  }

  var graph = Adjacency.new(node_count)
  for node, degree in degrees { graph.rows[node].reserve(degree) }
  for (a, b) in edges { graph.add_edge(a, b) }
  graph
}

pub fn Adjacency.add_node(edit self) { @rows.push([]) }

// Searches the shorter of the two rows, so that a hub's many neighbors cost nothing.
pub fn Adjacency.has_edge(self, a: Id, b: Id) -> Bool {
  if @rows[a].size <= @rows[b].size { @rows[a].has(b) } else { @rows[b].has(a) }
}

// Returns false if the edge was already there.
pub fn Adjacency.add_edge(edit self, a: Id, b: Id) -> ignorable Bool {
  require a < @rows.size, b < @rows.size, a != b

  if @has_edge(a, b) { return false }
  @rows[a].push(b)
  @rows[b].push(a)
  @edge_count += 1
  true
}

// Returns false if there was no such edge.
pub fn Adjacency.remove_edge(edit self, a: Id, b: Id) -> ignorable Bool {
  require a < @rows.size, b < @rows.size

  if not @has_edge(a, b) { return false }
  drop_neighbor(edit @rows[a], b)
  drop_neighbor(edit @rows[b], a)
  @edge_count -= 1
  true
}

fn drop_neighbor(edit row: List<Id>, neighbor: Id) {
  at = row.find(neighbor) else panic("an edge is in the rows of both its ends")
  row.swap_remove(at)
}
