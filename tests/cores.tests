import peeler { Graph, SelfLoop }
import random
import /test/shapes { clique_of }
import ./helpers { edges_in, expect_same, random_edges }
import ./model { Model }

test "a triangle is deeper than its tail" {
  graph = Graph<Text>.from_edges([("a", "b"), ("b", "c"), ("c", "a"), ("c", "d"), ("d", "e")])
  expect graph.core_number("a") == 2 and graph.core_number("d") == 1
  expect graph.core(2) == ["a", "b", "c"]
  expect graph.max_core_number() == 2
  expect graph.peeling_order()[..2] == ["e", "d"]
}

test "a hub is only as deep as its neighbors" {
  graph = Graph<Int>.from_edges(List.filled_by(50, leaf => (-1, leaf)))
  expect graph.core_number(-1) == 1
}

test "any k can be asked for" {
  graph = Graph<Int>.from_edges(clique_of([0, 1, 2, 3]))
  expect graph.core(each(Int.min_value(), -1, 0, 3)) == [0, 1, 2, 3]
  expect graph.core(each(4, Int.max_value())).is_empty()
}

test "an empty graph has nothing to peel" {
  graph = Graph<Int>.from_edges([])
  expect graph.max_core_number() == 0 and graph.core(0).is_empty()
  expect graph.peeling_order().is_empty()
}

test "a node that isn't there has no core number and no neighbors" {
  graph = Graph<Int>.from_edges([(1, 2)])
  expect graph.core_number(3) is none and graph.neighbors(3).is_empty()
  expect not graph.has_node(3) and not graph.has_edge(1, 3)
}

test "a repeated edge counts once, and a self-loop is refused" {
  graph = Graph<Int>.from_edges([(1, 2), (2, 1), (1, 2)])
  expect graph.edge_count() == 1 and graph.core_number(1) == 1
  expect Graph<Int>.from_edges([(1, 2), (3, 3)]) fails SelfLoop {}
}

test "repeats leave the nodes in the order of their first mentions" {
  edges = edges_in("ba ab cb ba ca bc cd ab")
  graph = Graph<Char>.from_edges(edges)
  expect graph.nodes() == ['b', 'a', 'c', 'd']
  expect graph.nodes().map(node => graph.core_number(node) else 0) == [2, 2, 2, 1]
  expect graph.edges() == [('b', 'a'), ('b', 'c'), ('a', 'c'), ('c', 'd')]
  expect Graph<Char>.from_edges(edges + [('d', 'd')]) fails SelfLoop {}
}

test "repeats change nothing, wherever they fall and whichever way they face" (seed: u64) {
  var rng = random.new(seed), edges = List<(Int, Int)>()
  for edge in random_edges(seed) {
    edges.push(edge)
    for _ in 0..rng.below(4) {
      (a, b) = edges[rng.below(edges.size)]
      edges.push(if rng.below(2) == 0 { (a, b) } else { (b, a) })
    }
  }

  expect_same(Graph<Int>.from_edges(edges), Model.of(random_edges(seed)))
}

test "a fresh run agrees with the model" (seed: u64) {
  edges = random_edges(seed)
  expect_same(Graph<Int>.from_edges(edges), Model.of(edges))
}
