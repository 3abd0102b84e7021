// What these tests share: ways to make small graphs, and to compare them with the model.

import peeler { Graph, Tree }
import random
import /test/shapes { clique_of }
import ./model { Model, joins }

// Each letter is a node, so "ab" is an edge, and a longer word is a clique.
pub fn edges_in(words: Str) -> List<(Char, Char)> {
  words.words().list().flat_map(word => clique_of(word.char_list()))
}

pub fn graph_of(words: Str) -> Graph<Char> { Graph<Char>.from_edges(edges_in(words)) }

pub fn spell_nodes(nodes: [Char]) -> Text { nodes.map(node => "{node}").join("") }

pub fn spell_edges(edges: [(Char, Char)]) -> Text { edges.map(((a, b)) => "{a}{b}").join(" ") }

// Each group's k, its parent and its shell.
pub fn outline<T: Owned>(tree: Tree<T>, spell: fn([T]) -> Text) -> List<(Int, Int?, Text)> {
  List.filled_by(tree.groups.size, at => {
    (tree.groups[at].k, tree.groups[at].parent.map(parent => Int(parent)), spell(tree.shell(at)))
  })
}

// Up to three clusters of different densities, and a few edges that may tie them together. Some
// edges are repeated.
pub fn random_edges(seed: u64) -> List<(Int, Int)> {
  var rng = random.new(seed), edges = List<(Int, Int)>()
  for cluster in 0..3 {
    size = 1 + rng.below(7)
    for _ in 0..rng.below(size * size) {
      edges.push((7 * cluster + rng.below(size), 7 * cluster + rng.below(size)))
    }
  }

  for _ in 0..rng.below(6) { edges.push((rng.below(21), rng.below(21))) }
  rng.shuffle(edit edges)
  edges.filter(((a, b)) => a != b)
}

// Small cliques that overlap in a node or an edge, with a few stray edges among them.
pub fn random_cliques(seed: u64) -> List<(Int, Int)> {
  var rng = random.new(seed), edges = List<(Int, Int)>()
  node_count = 8 + rng.below(12)
  for _ in 0..rng.below(12) {
    members = List.filled_by(2 + rng.below(4), _ => rng.below(node_count))
    edges.extend(clique_of(members))
  }

  rng.shuffle(edit edges)
  edges.filter(((a, b)) => a != b)
}

// Loads both a graph and the model, and then removes the first few edges from each.
pub fn load_and_cut(edges: [(Int, Int)], cut_count: Size) -> (Graph<Int>, Model) {
  var graph = Graph<Int>.from_edges(edges), model = Model.of(edges)
  for (a, b) in edges.first_items(cut_count) {
    graph.remove_edge(a, b)
    model.remove_edge(a, b)
  }

  (graph, model)
}

pub fn expect_same(graph: Graph<Int>, model: Model) {
  expect graph.nodes() == model.nodes and graph.edges() == model.ordered_edges()
  expect graph.node_count() == model.nodes.size and graph.edge_count() == model.edges.size

  numbers = model.core_numbers()
  for node in model.nodes {
    neighbors = model.nodes.filter(other => joins(model.edges, node, other))
    expect graph.has_node(node) and graph.core_number(node) == numbers[node]
    expect graph.neighbors(node).sorted() == neighbors.sorted()
    expect model.nodes.filter(other => graph.has_edge(node, other)) == neighbors
  }

  deepest = numbers.values().max() else 0
  expect graph.max_core_number() == deepest
  for k in 0..=deepest + 1 { expect graph.core(k) == model.core(k) }

  order = graph.peeling_order()
  expect order.sorted() == model.nodes.sorted()
  expect order.map(node => numbers[node]).is_sorted()
  for turn, node in order {
    expect model.neighbors_among(node, order[turn..]) <= numbers[node]
  }
}

// `levels[k]` has the pieces at depth k, and the last of them has none.
pub fn expect_tree<T: Ordered + Copy + Owned>(tree: Tree<T>, levels: [List<List<T>>]) {
  expect levels[levels.size - 1].is_empty()

  var wanted = List<(Int, List<T>)>()
  for k, pieces in levels {
    for piece in pieces {
      if not levels[k + 1].has(piece) { wanted.push((k, piece)) }
    }
  }

  found = List.filled_by(tree.groups.size, at => (tree.groups[at].k, tree.members(at).sorted()))
  expect found.sorted() == wanted.sorted()
  expect found.map(((k, _)) => k).is_sorted()

  positions = List.filled_by(found.size, at => at)
  expect tree.roots.map(at => Int(at)) == positions.filter(at => tree.groups[at].parent is none)
  for at, group in tree.groups {
    // The parent is the deepest of the other groups that hold all of this one.
    holders = positions.filter(other => other != at and found[at].1.all(x => found[other].1.has(x)))
    expect group.parent == holders.max_by(other => found[other].0)
    expect group.children.map(child => Int(child))
      == positions.filter(other => tree.groups[other].parent == at)

    inside = group.children.flat_map(child => copy tree.members(child))
    expect (inside + tree.shell(at)).sorted() == found[at].1
  }
}
