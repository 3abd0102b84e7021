// A slow and obvious graph, written from the definitions. It calls nothing in the package.

pub data Model { nodes: List<Int> = [], edges: List<(Int, Int)> = [] }

pub fn Model.of(edges: [(Int, Int)]) -> Model {
  var model = Model {}
  for (a, b) in edges { model.add_edge(a, b) }
  model
}

pub fn joins(edges: [(Int, Int)], a: Int, b: Int) -> Bool { edges.has((a, b)) or edges.has((b, a)) }

pub fn Model.add_edge(edit self, a: Int, b: Int) {
  @nodes.push_unique(a)
  @nodes.push_unique(b)
  if not joins(@edges, a, b) { @edges.push((a, b)) }
}

pub fn Model.remove_edge(edit self, a: Int, b: Int) {
  @edges.retain(edge => edge != (a, b) and edge != (b, a))
}

// The graph that's left when these nodes and their edges are taken away.
pub fn Model.without(self, left_out: [Int]) -> Model {
  Model {
    nodes: @nodes.filter(node => not left_out.has(node)),
    edges: @edges.filter(((a, b)) => not left_out.has(a) and not left_out.has(b)),
  }
}

pub fn Model.neighbors_among(self, node: Int, group: [Int]) -> Int {
  @edges.count(((a, b)) => (a == node and group.has(b)) or (b == node and group.has(a)))
}

// Drops the nodes with fewer than k neighbors until there are no more of those.
pub fn Model.core(self, k: Int) -> List<Int> {
  var group = copy @nodes
  loop {
    kept = group.filter(node => @neighbors_among(node, group) >= k)
    if kept.size == group.size { return kept }
    group = kept
  }
}

pub fn Model.core_numbers(self) -> Map<Int, Int> {
  var numbers = Map<Int, Int>()
  for k in 0..@nodes.size {
    members = @core(k)
    if members.is_empty() { break }
    for node in members { numbers[node] = k }
  }

  numbers
}

// Writes each edge with its earlier node first, and sorts them by the order of the nodes.
pub fn Model.ordered_edges(self) -> List<(Int, Int)> {
  var ordered = List<(Int, Int)>()
  for at, a in @nodes {
    for b in @nodes[at..] {
      if joins(@edges, a, b) { ordered.push((a, b)) }
    }
  }

  ordered
}

pub fn Model.triangles_among(self, edge: (Int, Int), group: [(Int, Int)]) -> Int {
  @nodes.count(node => joins(group, edge.0, node) and joins(group, edge.1, node))
}

// Drops the edges in fewer than k - 2 triangles until there are no more of those.
pub fn Model.truss(self, k: Int) -> List<(Int, Int)> {
  var group = @ordered_edges()
  loop {
    kept = group.filter(edge => @triangles_among(edge, group) >= k - 2)
    if kept.size == group.size { return kept }
    group = kept
  }
}

// The edges of each community at k, in the graph's order. It lists the truss's triangles, and joins
// those that share an edge.
pub fn Model.communities(self, k: Int) -> List<List<(Int, Int)>> {
  truss = @truss(max(k, 3))
  var triangles = List<List<(Int, Int)>>()
  for (a, b) in truss {
    for c in @nodes {
      if truss.has((a, c)) and truss.has((b, c)) { triangles.push([(a, b), (a, c), (b, c)]) }
    }
  }

  chains = pieces_of(triangles, (one, other) => one.any(edge => other.has(edge)))
  found = chains.map(chain => truss.filter(edge => chain.any(triangle => triangle.has(edge))))
  found.sorted_by(edges => truss.find(edges[0]) else panic("it came from the truss"))
}

// Splits items into the sets that chains of touching items connect, each of them sorted.
pub fn pieces_of<T: Ordered + Copy + Owned>(items: [T], touch: fn(T, T) -> Bool) -> List<List<T>> {
  var pieces = List<List<T>>()
  for item in items {
    var merged: List<T> = [item], apart = List<List<T>>()
    for piece in pieces {
      if piece.any(other => touch(item, other)) { merged.extend(piece) } else { apart.push(piece) }
    }

    apart.push(merged.sorted())
    pieces = apart
  }

  pieces
}
