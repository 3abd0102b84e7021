import peeler { Graph }
import random
import ./helpers { expect_same, graph_of, random_cliques, random_edges, spell_nodes }
import ./model { Model }

fn core_without(graph: Graph<Char>, k: Int, letters: Str) -> Text {
  spell_nodes(graph.core_without(k, letters.char_list()))
}

const clique_with_tail = "abcde ef"

test "members can be left out, in any order and with repeats" {
  graph = graph_of(clique_with_tail)
  expect core_without(graph, 3, "a") == "bcde"
  expect core_without(graph, 1, "a") == "bcdef"
  expect core_without(graph, 2, each("ab", "bab")) == "cde"
}

test "leaving out no member gives the ordinary core" {
  graph = graph_of(clique_with_tail)
  expect core_without(graph, 4, each("", "f", "z")) == "abcde"
  expect not graph.has_node('z')
}

test "a node that's left out is nobody's neighbor" {
  expect core_without(graph_of(clique_with_tail), 4, "a") == ""
  expect core_without(graph_of(clique_with_tail), 1, "e") == "abcd"

  // The ring comes apart one node at a time, and the triangle that it's tied to stays.
  expect core_without(graph_of("ab bc cd de ea axy"), 2, "b") == "axy"
}

test "nodes can be left out at any k" {
  var graph = graph_of(clique_with_tail)
  graph.add_node('g')
  expect core_without(graph, each(0, -1, Int.min_value()), "e") == "abcdfg"
  expect core_without(graph, each(5, 1 << 32, Int.max_value()), "e") == ""
}

test "the nodes that stay are in the graph's order, and there may be none" {
  graph = graph_of("zy ba bc ac yx xz")
  expect core_without(graph, 1, "y") == "zbacx"
  expect core_without(graph, 2, "cab") == "zyx"
  for k in -1..=3 {
    expect core_without(graph, k, "abcxyz") == ""
    for letters in ["", "ab"] { expect core_without(graph_of(""), k, letters) == "" }
  }
}

test "leaving nodes out doesn't change the graph, and later edits show" {
  var graph = graph_of(clique_with_tail)
  for (k, letters) in [(3, "a"), (1, "a"), (2, "ab"), (2, "bab")] {
    _ = core_without(graph, k, letters)
  }

  expect graph.edge_count() == 11 and graph.core_number('a') == 4
  expect graph.core(4) == "abcde".char_list()

  graph.add_edge('f', 'b')
  graph.add_edge('f', 'c')
  expect core_without(graph, 3, "a") == "bcdef"
  graph.remove_edge('e', 'f')
  expect core_without(graph, 3, "a") == "bcde"
}

test "leaving nodes out agrees with the model, between edits" (seed: u64) {
  edges = if each(true, false) { random_edges(seed) } else { random_cliques(seed) }
  var rng = random.new(seed), graph = Graph<Int>.from_edges(edges), model = Model.of(edges)
  for count in 0..8 {
    // Some of these are repeated, and some are unknown.
    left_out = List.filled_by(count, _ => rng.below(23))
    rest = model.without(left_out)
    for k in -1..=graph.max_core_number() + 1 {
      expect graph.core_without(k, left_out) == rest.core(k)
    }

    a = rng.below(21)
    b = a + 1 + rng.below(3)
    if graph.has_edge(a, b) {
      graph.remove_edge(a, b)
      model.remove_edge(a, b)
    } else {
      graph.add_edge(a, b)
      model.add_edge(a, b)
    }
  }

  expect_same(graph, model)
}
