import peeler { Graph }
import /test/shapes { clique_of }
import ./helpers {
  expect_tree, graph_of, load_and_cut, outline, random_edges, spell_edges, spell_nodes,
}
import ./model { joins, pieces_of }

test "two cliques on a bridge are separate children of one root" {
  tree = Graph<Int>.from_edges(
    clique_of([0, 1, 2, 3]) + clique_of([10, 11, 12, 13, 14]) + [(3, 7), (7, 10)]
  ).core_tree()
  expect tree.roots == [0] and tree.groups[0].children == [1, 2]
  expect tree.groups.map(group => group.k) == [2, 3, 4]
  expect tree.shell(0) == [7] and tree.members(0).size == 10
  expect tree.members(1) == [0, 1, 2, 3] and tree.members(2) == [10, 11, 12, 13, 14]
}

test "each piece of the graph is a root, even a lone node" {
  var graph = Graph<Text>.new()
  expect graph.core_tree().groups.is_empty()
  graph.add_edge("a", "b")
  graph.add_node("c")
  tree = graph.core_tree()
  expect tree.roots == [0, 1] and tree.members(0) == ["c"] and tree.members(1) == ["a", "b"]
}

test "one graph has three different trees" {
  graph = graph_of("abcde ef eg fg gh xy")
  clique = "ab ac ad ae bc bd be cd ce de"
  expect outline(graph.core_tree(), spell_nodes)
    == [(1, none, "xy"), (1, none, "h"), (2, 1, "fg"), (4, 2, "abcde")]
  expect outline(graph.trusses().tree(), spell_edges)
    == [(2, none, "xy"), (2, none, "gh"), (3, 1, "ef eg fg"), (5, 2, clique)]
  expect outline(graph.trusses().communities().tree(), spell_edges)
    == [(3, none, "ef eg fg"), (5, none, clique)]
}

test "the core tree has the model's pieces, after edits too" (seed: u64, cut_count: u8) {
  edges = random_edges(seed)
  (graph, model) = load_and_cut(edges, cut_count % 8)
  levels = List.filled_by(10, k => pieces_of(model.core(k), (a, b) => joins(model.edges, a, b)))
  expect_tree(graph.core_tree(), levels)
}
