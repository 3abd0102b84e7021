test "an edge goes both ways, and is only added once" {
  var graph = Adjacency.new(2)
  graph.add_node()
  expect graph.add_edge(0, 2)
  expect not graph.add_edge(0, 2) and not graph.add_edge(2, 0)
  expect graph.has_edge(0, 2) and graph.has_edge(2, 0) and not graph.has_edge(0, 1)
  expect graph.edge_count == 1
}
