// The jobs whose work test/work.py counts.
//
// Each job has a type that names its stages, beginning with its setup. It's run with the first of
// those, then with the first two, and so on, so the work of a stage is the difference between two
// runs. It returns the size that the work of its last stage should be in proportion to.

import peeler { Community, Graph }
import random
import ./shapes { Edges, Shape, edges_of, random_market }

const node_count = 16_000
const market_edge_count = 400_000

// A graph of some shape, or the market that a seed draws.
pub type Input = shape(Shape) | market(u64)

// An input's edges, and the random numbers that go on from drawing them.
data Drawn { edges: Edges, rng: random.Rng }

fn draw(input: Input) -> Drawn {
  var rng = random.new(if input is :market(seed) { seed } else { 1 })
  edges = match input {
    :shape(shape) => edges_of(shape, node_count, edit rng)
    :market(_) => random_market(market_edge_count, edit rng)
  }

  Drawn { edges, rng }
}

fn Drawn.sample(take self, count: Size) -> Edges {
  @rng.shuffle(edit @edges)
  copy @edges.first_items(count)
}

pub type EditStage = setup | removing_edges | adding_edges | adding_edges_to_new_nodes

// Edits some edges, and returns how many neighbors their ends have.
pub fn edits(input: Input, stages: [EditStage]) -> Int {
  drawn = draw(input)
  var graph = Graph<Int>.from_edges(drawn.edges)
  sample = drawn.sample(50)
  neighbor_count = sample.sum(((a, b)) => graph.neighbors(a).size + graph.neighbors(b).size)

  if stages.has(:removing_edges) {
    for (a, b) in sample { graph.remove_edge(a, b) }
  }

  if stages.has(:adding_edges) {
    for (a, b) in sample { graph.add_edge(a, b) }
  }

  if stages.has(:adding_edges_to_new_nodes) {
    for at, (a, _) in sample { graph.add_edge(a, -1 - at) }
  }

  neighbor_count
}

pub type QuickStage = setup | lookups | repeated_edges | new_leaves

// Tries some edges both ways round, so that a hub comes first and second. It returns the number of
// tries.
pub fn quick_calls(input: Input, stages: [QuickStage]) -> Int {
  drawn = draw(input)
  var graph = Graph<Int>.from_edges(drawn.edges)
  trusses = graph.trusses()
  forward = drawn.sample(50)
  sample = forward.map(((a, b)) => (b, a)) + forward

  if stages.has(:lookups) {
    for (a, b) in sample {
      _ = (graph.core_number(a), graph.has_edge(a, b), trusses.truss_number(a, b))
    }
  }

  if stages.has(:repeated_edges) {
    for (a, b) in sample { graph.add_edge(a, b) }
  }

  if stages.has(:new_leaves) {
    for at, (a, _) in forward {
      graph.add_edge(a, -1 - 2 * at)
      graph.add_edge(-2 - 2 * at, a)
    }
  }

  sample.size
}

pub type WatchStage = setup | one_core_number | largest_core_number | other_totals

// Removes some edges and puts them back. After each edit, a stage asks a question whose answer is a
// single number. It returns the number of edits.
pub fn watching(input: Input, stages: [WatchStage]) -> Int {
  drawn = draw(input)
  var graph = Graph<Int>.from_edges(drawn.edges)
  trusses = graph.trusses()
  sample = drawn.sample(20)
  asks_one = stages.has(:one_core_number)
  asks_largest = stages.has(:largest_core_number)
  asks_others = stages.has(:other_totals)
  for turn, (a, b) in sample + sample {
    if turn < sample.size { graph.remove_edge(a, b) } else { graph.add_edge(a, b) }
    if asks_one { _ = graph.core_number(a) }
    if asks_largest { _ = graph.max_core_number() }
    if asks_others {
      _ = (graph.node_count(), graph.edge_count(), trusses.max_truss_number())
    }
  }

  2 * sample.size
}

pub type WholeStage =
  | setup
  | fresh_run
  | peeling_order
  | core_tree
  | listing_nodes
  | listing_edges
  | trusses
  | truss_tree
  | listing_trusses

// Makes the calls that read the whole graph, and returns the number of edges.
pub fn whole_graph(input: Input, stages: [WholeStage]) -> Int {
  edges = draw(input).edges
  if not stages.has(:fresh_run) { return edges.size }

  graph = Graph<Int>.from_edges(edges)
  if stages.has(:peeling_order) { _ = graph.peeling_order() }
  if stages.has(:core_tree) { _ = graph.core_tree() }
  if stages.has(:listing_nodes) { _ = (graph.nodes(), graph.core(0)) }
  if stages.has(:listing_edges) {
    _ = (graph.edges(), graph.nodes().map(node => graph.neighbors(node)))
  }

  if stages.has(:trusses) {
    trusses = graph.trusses()
    if stages.has(:truss_tree) { _ = trusses.tree() }
    if stages.has(:listing_trusses) { _ = (trusses.truss(2), trusses.peeling_order()) }
  }

  edges.size
}

pub type RepeatStage = setup | repeats_first | repeats_last | repeats_anywhere

// Loads the graph with as many repeats as edges, facing either way. Half are of any edge, and half
// are of the one whose ends are busiest. It returns the length of the list.
pub fn repeating(input: Input, stages: [RepeatStage]) -> Int {
  var drawn = draw(input), degrees = Map<Int, Int>()
  edges = drawn.edges
  for (a, b) in edges {
    degrees.increment(a)
    degrees.increment(b)
  }

  busiest = edges.max_by(((a, b)) => min(degrees[a], degrees[b])) else panic("a shape has edges")
  repeats = List.filled_by(edges.size, at => {
    (a, b) = if at % 2 == 0 { busiest } else { edges[drawn.rng.below(edges.size)] }
    if drawn.rng.below(2) == 0 { (a, b) } else { (b, a) }
  })

  leading = repeats + edges
  trailing = edges + repeats
  var mixed = edges + repeats
  drawn.rng.shuffle(edit mixed)
  if stages.has(:repeats_first) { _ = Graph<Int>.from_edges(leading) }
  if stages.has(:repeats_last) { _ = Graph<Int>.from_edges(trailing) }
  if stages.has(:repeats_anywhere) { _ = Graph<Int>.from_edges(mixed) }
  2 * edges.size
}

pub type LeavingStage = setup | loading | shallow_core | deep_core

// Loads the graph again, for comparison. Then it leaves out half of the nodes, at a k that peels
// few of the rest and at one that peels all. It returns the number of edges.
pub fn leaving_out(input: Input, stages: [LeavingStage]) -> Int {
  edges = draw(input).edges
  graph = Graph<Int>.from_edges(edges)
  half = graph.nodes().filter(node => node % 2 == 1)
  if stages.has(:loading) { _ = Graph<Int>.from_edges(edges) }
  if stages.has(:shallow_core) { _ = graph.core_without(1, half) }
  if stages.has(:deep_core) { _ = graph.core_without(Int.max_value(), half) }
  edges.size
}

pub type PreparingStage = setup | trusses | communities

// Works out the communities, and returns the number of edges.
pub fn preparing(input: Input, stages: [PreparingStage]) -> Int {
  edges = draw(input).edges
  graph = Graph<Int>.from_edges(edges)
  if stages.has(:trusses) {
    trusses = graph.trusses()
    if stages.has(:communities) { _ = trusses.communities() }
  }

  graph.edge_count()
}

pub type QuestionStage = setup | of_edge | of_node | tightest_around

// Asks for the communities of some edges, of their ends, and around both ends, with one named many
// times. It returns the size of the last stage's questions and answers, with the edges at any node
// that's named.
pub fn questions(input: Input, stages: [QuestionStage]) -> Int {
  drawn = draw(input)
  graph = Graph<Int>.from_edges(drawn.edges)
  trusses = graph.trusses()
  sample = drawn.sample(10).map(((a, b)) => (a, b, trusses.truss_number(a, b) else 0))
  degrees = sample.map(((a, b, _)) => (graph.neighbors(a).size, graph.neighbors(b).size))
  communities = trusses.communities()

  var size = 0
  if stages.has(:of_edge) {
    size = sample.sum(((a, b, k)) => 1 + (communities.of_edge(a, b, k)?.edges.size else 0))
  }

  if stages.has(:of_node) {
    size = degrees.sum(((_, at_b)) => at_b)
      + sample.sum(((_, b, k)) => edge_total(communities.of_node(b, k)))
  }

  if stages.has(:tightest_around) {
    size = degrees.sum(((at_a, at_b)) => at_a + at_b) + sample.sum(((a, b, _)) => {
      nodes = List.filled(20, a) + [b]
      nodes.size + edge_total(communities.tightest_around(nodes))
    })
  }

  size
}

fn edge_total(communities: [Community<Int>]) -> Int { communities.sum(found => found.edges.size) }
