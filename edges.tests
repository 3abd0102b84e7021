type Pair { a: u8, b: u8 }

fn graph_of(pairs: [Pair], size: Int) -> Adjacency {
  var graph = Adjacency.new(size)
  for pair in pairs {
    a = Id(pair.a % size)
    b = Id(pair.b % size)
    if a != b { graph.add_edge(a, b) }
  }

  graph
}

test "seek finds what a plain scan does" {
  row = List.filled_by(each(0..20), at => Link { neighbor: Id(2 * at + 1), edge: 0 })
  for from in 0..=row.size {
    for wanted in 0..42 {
      expect seek(row, from, Id(wanted)) == from + row[from..].count(link => link.neighbor < wanted)
    }
  }
}

test "each edge has one number, which is found from either end" (pairs: List<Pair>) {
  graph = graph_of(pairs, 7)
  edges = Edges.of(graph)
  expect edges.ends.size == graph.edge_count and edges.ends.is_sorted()
  for a in 0..7 {
    for b in 0..7 {
      ends = edges.find(Id(a), Id(b)).map(edge => edges.ends[edge])
      expect ends
        == if graph.has_edge(Id(a), Id(b)) { (Id(min(a, b)), Id(max(a, b))) } else { none }
    }
  }
}

test "an edge has a triangle for each neighbor that its ends share" (pairs: List<Pair>) {
  graph = graph_of(pairs, 6)
  edges = Edges.of(graph)
  counts = edges.count_triangles()
  var sides = List<EdgeId>()
  for edge, (a, b) in edges.ends {
    shared = graph.rows[a].count(neighbor => graph.rows[b].has(neighbor))
    edges.find_triangles(EdgeId(edge), List.filled(counts.size, false), edit sides)
    expect counts[edge] == shared and sides.size == 2 * shared
  }
}
