// The jobs whose work test/work.py counts. Each does as many of its stages as it's asked to, so the
// work of one stage is the difference between two runs. Each returns the size that this work should
// be in proportion to.

import peeler { Community, Graph }
import random
import ./shapes { Edges, Shape, edges_of, random_market }

// The stages remove some edges, add them back, and add edges to new nodes. It returns how many
// neighbors those edges' ends have.
pub fn edits(shape: Shape, size: Int, stages: Int) -> Int {
  var rng = random.new(1)
  var edges = edges_of(shape, size, edit rng), graph = Graph<Int>.from_edges(edges)
  rng.shuffle(edit edges)
  sample = edges.first_items(50)
  neighbor_count = sample.sum(((a, b)) => graph.neighbors(a).size + graph.neighbors(b).size)

  if stages >= 1 {
    for (a, b) in sample { graph.remove_edge(a, b) }
  }

  if stages >= 2 {
    for (a, b) in sample { graph.add_edge(a, b) }
  }

  if stages >= 3 {
    for at, (a, _) in sample { graph.add_edge(a, -1 - at) }
  }

  neighbor_count
}

// The stages look some edges up, add them though they're there, and give their ends new neighbors.
// Each is tried both ways round, so a hub comes first and second. It returns the number of tries.
pub fn quick_calls(shape: Shape, size: Int, stages: Int) -> Int {
  var rng = random.new(1)
  var edges = edges_of(shape, size, edit rng), graph = Graph<Int>.from_edges(edges)
  trusses = graph.trusses()
  rng.shuffle(edit edges)
  forward = edges.first_items(50)
  sample = forward.map(((a, b)) => (b, a)) + forward

  if stages >= 1 {
    for (a, b) in sample {
      _ = (graph.core_number(a), graph.has_edge(a, b), trusses.truss_number(a, b))
    }
  }

  if stages >= 2 {
    for (a, b) in sample { graph.add_edge(a, b) }
  }

  if stages >= 3 {
    for at, (a, _) in forward {
      graph.add_edge(a, -1 - 2 * at)
      graph.add_edge(-2 - 2 * at, a)
    }
  }

  sample.size
}

// This does just one stage, or none for 0. It removes some edges and puts them back, and after each
// edit a stage asks one of the questions whose answer is a single number. It returns how often.
pub fn watching(shape: Shape, size: Int, stage: Int) -> Int {
  var rng = random.new(1)
  var edges = edges_of(shape, size, edit rng), graph = Graph<Int>.from_edges(edges)
  trusses = graph.trusses()
  rng.shuffle(edit edges)
  sample = edges.first_items(20)
  for turn, (a, b) in sample + sample {
    if turn < sample.size { graph.remove_edge(a, b) } else { graph.add_edge(a, b) }
    if stage == 1 { _ = graph.core_number(a) }
    if stage == 2 { _ = graph.max_core_number() }
    if stage == 3 {
      _ = (graph.node_count(), graph.edge_count(), trusses.max_truss_number())
    }
  }

  2 * sample.size
}

// The stages peel the graph, order its nodes, make its core tree, list its nodes, list its edges,
// peel those, make their tree, and list them by depth. It returns the number of edges.
pub fn whole_graph(shape: Shape, size: Int, stages: Int) -> Int {
  var rng = random.new(1)
  edges = edges_of(shape, size, edit rng)
  if stages < 1 { return edges.size }

  graph = Graph<Int>.from_edges(edges)
  if stages >= 2 { _ = graph.peeling_order() }
  if stages >= 3 { _ = graph.core_tree() }
  if stages >= 4 { _ = (graph.nodes(), graph.core(0), graph.max_core_number()) }
  if stages >= 5 {
    _ = (graph.edges(), graph.nodes().map(node => graph.neighbors(node)))
  }

  if stages >= 6 {
    trusses = graph.trusses()
    if stages >= 7 { _ = trusses.tree() }
    if stages >= 8 {
      _ = (trusses.truss(2), trusses.peeling_order(), trusses.max_truss_number())
    }
  }

  edges.size
}

// This does just one stage, or none for 0. Each loads the graph with as many repeats as edges,
// facing either way. The stages put them first, last and anywhere. Half are of any edge, and half
// are of the one whose ends are busiest. It returns the length of the list.
pub fn repeating(shape: Shape, size: Int, stage: Int) -> Int {
  var rng = random.new(1), degrees = Map<Int, Int>()
  edges = edges_of(shape, size, edit rng)
  for (a, b) in edges {
    degrees.increment(a)
    degrees.increment(b)
  }

  busiest = edges.max_by(((a, b)) => min(degrees[a], degrees[b])) else panic("a shape has edges")
  repeats = List.filled_by(edges.size, at => {
    (a, b) = if at % 2 == 0 { busiest } else { edges[rng.below(edges.size)] }
    if rng.below(2) == 0 { (a, b) } else { (b, a) }
  })

  var lists = [repeats + edges, edges + repeats, edges + repeats]
  rng.shuffle(edit lists[2])
  if stage >= 1 { _ = Graph<Int>.from_edges(lists[stage - 1]) }
  2 * edges.size
}

// This does just one stage, or none for 0. The first loads the graph again, for comparison. The
// others leave out half of its nodes, at a k that peels few of the rest and at one that peels all.
// It returns the number of edges.
pub fn leaving_out(shape: Shape, size: Int, stage: Int) -> Int {
  var rng = random.new(1)
  edges = edges_of(shape, size, edit rng)
  graph = Graph<Int>.from_edges(edges)
  half = graph.nodes().filter(node => node % 2 == 1)
  if stage == 1 { _ = Graph<Int>.from_edges(edges) }
  if stage == 2 { _ = graph.core_without(1, half) }
  if stage == 3 { _ = graph.core_without(Int.max_value(), half) }
  edges.size
}

// The stages peel the edges, and work out their communities. It returns the number of edges.
pub fn preparing(shape: Shape, size: Int, stages: Int) -> Int {
  var rng = random.new(1)
  prepare(edges_of(shape, size, edit rng), stages)
}

// The same, for the market that a seed draws.
pub fn trading(seed: u64, edge_count: Int, stages: Int) -> Int {
  var rng = random.new(seed)
  prepare(random_market(edge_count, edit rng), stages)
}

fn prepare(edges: Edges, stages: Int) -> Int {
  graph = Graph<Int>.from_edges(edges)
  if stages >= 1 {
    trusses = graph.trusses()
    if stages >= 2 { _ = trusses.communities() }
  }

  graph.edge_count()
}

// This does just one stage, or none for 0. The stages ask about some edges, about their ends, and
// for the tightest communities around both ends, with one named many times. It returns the size of
// the questions and their answers, with the edges at any node that's named.
pub fn questions(shape: Shape, size: Int, stage: Int) -> Int {
  var rng = random.new(1)
  var edges = edges_of(shape, size, edit rng)
  graph = Graph<Int>.from_edges(edges)
  trusses = graph.trusses()
  rng.shuffle(edit edges)
  sample = edges.first_items(10).map(((a, b)) => (a, b, trusses.truss_number(a, b) else 0))
  degrees = sample.map(((a, b, _)) => (graph.neighbors(a).size, graph.neighbors(b).size))
  communities = trusses.communities()

  var total = 0
  for at, (a, b, k) in sample {
    if stage == 1 {
      total += 1 + (communities.of_edge(a, b, k)?.edges.size else 0)
    }

    if stage == 2 {
      total += degrees[at].1 + edge_total(communities.of_node(b, k))
    }

    if stage == 3 {
      nodes = List.filled(20, a) + [b]
      total += nodes.size + degrees[at].0 + degrees[at].1
      total += edge_total(communities.tightest_around(nodes))
    }
  }

  total
}

fn edge_total(communities: [Community<Int>]) -> Int { communities.sum(found => found.edges.size) }
