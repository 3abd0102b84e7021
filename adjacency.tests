test "an edge goes both ways, and is only added once" {
  var graph = Adjacency.new(2)
  graph.add_node()
  expect graph.add_edge(0, 2)
  expect not graph.add_edge(0, 2) and not graph.add_edge(2, 0)
  expect graph.has_edge(0, 2) and graph.has_edge(2, 0) and not graph.has_edge(0, 1)
  expect graph.edge_count == 1
}

test "removing an edge leaves the others" {
  var graph = Adjacency.new(3)
  graph.add_edge(0, 1)
  graph.add_edge(0, 2)
  expect graph.remove_edge(1, 0)
  expect not graph.remove_edge(0, 1) and not graph.remove_edge(2, 2)
  expect graph.rows == [[2], [], [0]] and graph.edge_count == 1
}
