import peeler { Graph }
import ./cores { expect_same }
import ./model { Model, clique, random_edges }

test "cutting a ring lowers all of it, and nothing else" {
  var graph = Graph<Int>.from_edges([(1, 2), (2, 3), (3, 4), (4, 1), (4, 10)] + clique(10, 14))
  expect graph.remove_edge(2, 1).sorted() == [1, 2, 3, 4]
  expect graph.core(2) == [10, 11, 12, 13]
}

test "a node stays when its last edge goes" {
  var graph = Graph<Text>.from_edges([("a", "b")])
  expect graph.remove_edge("a", "b").sorted() == ["a", "b"]
  expect graph.nodes() == ["a", "b"] and graph.core_number("a") == 0
}

test "removing an edge that isn't there changes nothing" {
  edges = [(1, 2), (2, 3)]
  var graph = Graph<Int>.from_edges(edges)
  expect graph.remove_edge(each(1, 9), each(1, 3, 9)).is_empty()
  expect_same(graph, Model.of(edges))
}

test "a graph agrees with the model as it's taken apart" (seed: u64) {
  edges = random_edges(seed)
  var graph = Graph<Int>.from_edges(edges), model = Model.of(edges)
  for (a, b) in edges { remove_from_both(edit graph, edit model, a, b) }
  expect graph.edge_count() == 0
}

fn remove_from_both(edit graph: Graph<Int>, edit model: Model, a: Int, b: Int) {
  before = model.core_numbers()
  model.remove_edge(a, b)
  expect graph.remove_edge(a, b).sorted() == changed_by(-1, before, model.core_numbers())
  expect_same(graph, model)
}

fn changed_by(change: Int, before: Map<Int, Int>, after: Map<Int, Int>) -> List<Int> {
  after.keys().filter(node => after[node] == (before.get(node) else 0) + change).sorted()
}
