import peeler { Graph, SelfLoop }
import random
import /test/shapes { clique_of }
import ./helpers {
  edges_in, expect_same, graph_of, outline, random_edges, spell_edges, spell_nodes,
}
import ./model { Model }

test "cutting a ring lowers all of it, and nothing else" {
  var graph =
    Graph<Int>.from_edges([(1, 2), (2, 3), (3, 4), (4, 1), (4, 10)] + clique_of([10, 11, 12, 13]))
  expect graph.remove_edge(2, 1).sorted() == [1, 2, 3, 4]
  expect graph.core(2) == [10, 11, 12, 13]
}

test "a node stays when its last edge goes" {
  var graph = Graph<Text>.from_edges([("a", "b")])
  expect graph.remove_edge("a", "b").sorted() == ["a", "b"]
  expect graph.nodes() == ["a", "b"] and graph.core_number("a") == 0
}

test "removing an edge that isn't there changes nothing" {
  edges = [(1, 2), (2, 3)]
  var graph = Graph<Int>.from_edges(edges)
  expect graph.remove_edge(each(1, 9), each(1, 3, 9)).is_empty()
  expect_same(graph, Model.of(edges))
}

test "a graph agrees with the model as it's taken apart" (seed: u64) {
  edges = random_edges(seed)
  var graph = Graph<Int>.from_edges(edges), model = Model.of(edges)
  for (a, b) in edges { remove_from_both(edit graph, edit model, a, b) }
  expect graph.edge_count() == 0
}

test "closing a ring raises all of it, and not its tail" {
  var graph = Graph<Int>.from_edges([(1, 2), (2, 3), (3, 4), (4, 5)])
  expect graph.add_edge(4, 1).sorted() == [1, 2, 3, 4]
  expect graph.core_number(5) == 1
}

test "a node can be added alone, or by its first edge" {
  var graph = Graph<Text>.new()
  expect graph.add_node("a")
  expect not graph.add_node("a") and graph.core_number("a") == 0
  expect graph.add_edge("a", "b").sorted() == ["a", "b"]
  expect graph.add_edge("b", "a").is_empty() and graph.edge_count() == 1
}

test "a node loses its edges, and gets them back facing the other way" {
  var graph = graph_of("ab ac bc cd")
  kept = graph.core_tree()
  expect spell_nodes(graph.remove_edge('a', 'b').sorted()) == "abc"
  expect spell_nodes(graph.remove_edge('a', 'c')) == "a"
  expect spell_nodes(graph.core(0)) == "abcd" and spell_nodes(graph.core(1)) == "bcd"
  expect outline(graph.core_tree(), spell_nodes) == [(0, none, "a"), (1, none, "bcd")]
  expect outline(graph.trusses().tree(), spell_edges) == [(2, none, "bc cd")]
  expect outline(kept, spell_nodes) == [(1, none, "d"), (2, 0, "abc")]

  expect spell_nodes(graph.add_edge('c', 'a')) == "a"
  expect spell_nodes(graph.add_edge('b', 'a').sorted()) == "abc"
  expect spell_nodes(graph.nodes()) == "abcd" and spell_edges(graph.edges()) == "ab ac bc cd"
  expect graph.max_core_number() == 2
}

test "the largest core number falls and rises" {
  var graph = graph_of("abcd wxyz"), seen = List<Int>()
  expect graph.max_core_number() == 3
  for (a, b) in edges_in("ab wx cd ac yz wy") {
    graph.remove_edge(a, b)
    seen.push(graph.max_core_number())
  }

  for (a, b) in edges_in("wy yz wx") {
    graph.add_edge(a, b)
    seen.push(graph.max_core_number())
  }

  expect seen == [3, 2, 2, 2, 2, 1, 2, 2, 3]
}

test "the largest core number is 0 when there are no edges" {
  var graph = Graph<Int>.new()
  expect graph.max_core_number() == 0
  graph.add_edge(1, 2)
  expect graph.max_core_number() == 1
  graph.remove_edge(1, 2)
  expect graph.max_core_number() == 0
}

test "a self-loop is refused, and doesn't add its node" {
  var graph = Graph<Int>.new()
  expect graph.add_edge(7, 7) fails SelfLoop {}
  expect graph.node_count() == 0
  expect "{SelfLoop {}}" == "an edge can't join a node to itself"
}

test "a self-loop at a known node is refused, and changes nothing" {
  var graph = graph_of("abcd")
  expect graph.add_edge('a', 'a') fails SelfLoop {}
  expect graph.node_count() == 4 and graph.edge_count() == 6
  expect graph.nodes().all(node => graph.core_number(node) == 3)
}

test "a graph agrees with the model as it's built up" (seed: u64) {
  var graph = Graph<Int>.new(), model = Model {}
  for (a, b) in random_edges(seed) { add_to_both(edit graph, edit model, a, b) }
}

test "a graph agrees with the model as edges come and go" (seed: u64) {
  var rng = random.new(seed), graph = Graph<Int>.new(), model = Model {}
  size = 3 + rng.below(8)
  for _ in 0..60 {
    a = rng.below(size)
    b = (a + 1 + rng.below(size - 1)) % size
    if rng.below(3) == 0 {
      remove_from_both(edit graph, edit model, a, b)
    } else {
      add_to_both(edit graph, edit model, a, b)
    }
  }
}

// The graphs follow a Gray code, in which each is one edit from the last, so their orders have a
// long history.
test "every edit of every graph on five nodes gives a fresh run's numbers" {
  pairs = clique_of([0, 1, 2, 3, 4])
  var graph = Graph<Int>.new()
  for count in 1..1 << pairs.size {
    toggle(edit graph, pairs[u32(count).trailing_zeros()])
    for pair in pairs {
      var edited = copy graph
      toggle(edit edited, pair)
      expect_fresh_numbers(edited, edited.edges())
    }
  }
}

fn toggle(edit graph: Graph<Int>, pair: (Int, Int)) {
  (a, b) = pair
  if graph.has_edge(a, b) { graph.remove_edge(a, b) } else { graph.add_edge(a, b) }
}

fn expect_fresh_numbers(graph: Graph<Int>, edges: [(Int, Int)]) {
  fresh = Graph<Int>.from_edges(edges)
  expect graph.nodes().all(node => graph.core_number(node) == (fresh.core_number(node) else 0))
  expect graph.max_core_number() == fresh.max_core_number()
}

// This is too large for the model, and long enough for many nodes to share a place's round.
test "after many edits, the core numbers are those of a fresh run" (seed: u64) {
  var rng = random.new(seed), graph = Graph<Int>.new(), edges = List<(Int, Int)>()
  size = 20 + rng.below(100)
  wanted = size * (1 + rng.below(5))
  for edit_number in 1..=1500 {
    a = rng.below(size)
    b = rng.below(size)
    if edges.size >= wanted {
      (first, second) = edges.swap_remove(rng.below(edges.size))
      graph.remove_edge(first, second)
    } else if a != b and not graph.has_edge(a, b) {
      graph.add_edge(a, b)
      edges.push((a, b))
    }

    if edit_number % 50 == 0 { expect_fresh_numbers(graph, edges) }
  }
}

fn add_to_both(edit graph: Graph<Int>, edit model: Model, a: Int, b: Int) {
  before = model.core_numbers()
  model.add_edge(a, b)
  expect graph.add_edge(a, b).sorted() == changed_by(1, before, model.core_numbers())
  expect_same(graph, model)
}

fn remove_from_both(edit graph: Graph<Int>, edit model: Model, a: Int, b: Int) {
  before = model.core_numbers()
  model.remove_edge(a, b)
  expect graph.remove_edge(a, b).sorted() == changed_by(-1, before, model.core_numbers())
  expect_same(graph, model)
}

fn changed_by(change: Int, before: Map<Int, Int>, after: Map<Int, Int>) -> List<Int> {
  after.keys().filter(node => after[node] == (before.get(node) else 0) + change).sorted()
}
