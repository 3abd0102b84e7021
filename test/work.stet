// The jobs whose work test/work.py counts. Each does as many of its stages as it's asked to, so the
// work of one stage is the difference between two runs. Each returns the size that this work should
// be in proportion to.

import peeler { Graph }
import random
import ./shapes { Shape, edges_of }

// The stages remove some edges, add them back, and add edges to new nodes. It returns how many
// neighbors those edges' ends have.
pub fn edits(shape: Shape, size: Int, stages: Int) -> Int {
  var rng = random.new(1)
  var edges = edges_of(shape, size, edit rng), graph = Graph<Int>.from_edges(edges)
  rng.shuffle(edit edges)
  sample = edges.first_items(50)
  neighbor_count = sample.sum(((a, b)) => graph.neighbors(a).size + graph.neighbors(b).size)

  if stages >= 1 {
    for (a, b) in sample { graph.remove_edge(a, b) }
  }

  if stages >= 2 {
    for (a, b) in sample { graph.add_edge(a, b) }
  }

  if stages >= 3 {
    for at, (a, _) in sample { graph.add_edge(a, -1 - at) }
  }

  neighbor_count
}

// The stages look some edges up, add them though they're there, and give their ends new neighbors.
// Each is tried both ways round, so a hub comes first and second. It returns the number of tries.
pub fn quick_calls(shape: Shape, size: Int, stages: Int) -> Int {
  var rng = random.new(1)
  var edges = edges_of(shape, size, edit rng), graph = Graph<Int>.from_edges(edges)
  trusses = graph.trusses()
  rng.shuffle(edit edges)
  forward = edges.first_items(50)
  sample = forward.map(((a, b)) => (b, a)) + forward

  if stages >= 1 {
    for (a, b) in sample {
      _ = (graph.core_number(a), graph.has_edge(a, b), trusses.truss_number(a, b))
    }
  }

  if stages >= 2 {
    for (a, b) in sample { graph.add_edge(a, b) }
  }

  if stages >= 3 {
    for at, (a, _) in forward {
      graph.add_edge(a, -1 - 2 * at)
      graph.add_edge(-2 - 2 * at, a)
    }
  }

  sample.size
}

// The stages peel the graph, order its nodes, make its core tree, list its nodes, list its edges,
// peel those, make their tree, and list them by depth. It returns the number of edges.
pub fn whole_graph(shape: Shape, size: Int, stages: Int) -> Int {
  var rng = random.new(1)
  edges = edges_of(shape, size, edit rng)
  if stages < 1 { return edges.size }

  graph = Graph<Int>.from_edges(edges)
  if stages >= 2 { _ = graph.peeling_order() }
  if stages >= 3 { _ = graph.core_tree() }
  if stages >= 4 { _ = (graph.nodes(), graph.core(0), graph.max_core_number()) }
  if stages >= 5 {
    _ = (graph.edges(), graph.nodes().map(node => graph.neighbors(node)))
  }

  if stages >= 6 {
    trusses = graph.trusses()
    if stages >= 7 { _ = trusses.tree() }
    if stages >= 8 {
      _ = (trusses.truss(2), trusses.peeling_order(), trusses.max_truss_number())
    }
  }

  edges.size
}
