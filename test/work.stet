// The jobs whose work test/work.sh counts. Each does as many of its stages as it's asked to, so the
// work of one stage is the difference between two runs. Each returns the size that this work should
// be in proportion to.

import peeler { Graph }
import random
import ./shapes { Shape, edges_of }

// The stages remove some edges, add them back, and add edges to new nodes. It returns how many
// neighbors those edges' ends have.
pub fn edits(shape: Shape, size: Int, stages: Int) -> Int {
  var rng = random.new(1)
  var edges = edges_of(shape, size, edit rng), graph = Graph<Int>.from_edges(edges)
  rng.shuffle(edit edges)
  sample = edges.first_items(50)
  neighbor_count = sample.sum(((a, b)) => graph.neighbors(a).size + graph.neighbors(b).size)

  if stages >= 1 {
    for (a, b) in sample { graph.remove_edge(a, b) }
  }

  if stages >= 2 {
    for (a, b) in sample { graph.add_edge(a, b) }
  }

  if stages >= 3 {
    for at, (a, _) in sample { graph.add_edge(a, -1 - at) }
  }

  neighbor_count
}

// The stages peel the graph, order its nodes, make its core tree, peel its edges, and make their
// tree. It returns the number of edges.
pub fn whole_graph(shape: Shape, size: Int, stages: Int) -> Int {
  var rng = random.new(1)
  edges = edges_of(shape, size, edit rng)
  if stages < 1 { return edges.size }

  graph = Graph<Int>.from_edges(edges)
  if stages >= 2 { _ = graph.peeling_order() }
  if stages >= 3 { _ = graph.core_tree() }
  if stages >= 4 {
    trusses = graph.trusses()
    if stages >= 5 { _ = trusses.tree() }
  }

  edges.size
}
