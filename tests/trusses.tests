import peeler { Graph }
import /test/shapes { clique_of }
import ./helpers { expect_tree, load_and_cut, random_edges }
import ./model { pieces_of }

test "a clique of k nodes is a k-truss" {
  k = each(2..8)
  edges = clique_of(List.filled_by(k, node => node))
  trusses = Graph<Int>.from_edges(edges).trusses()
  expect trusses.max_truss_number() == k and trusses.truss(k) == edges
}

test "a deep core with no triangles is a shallow truss" {
  graph = Graph<Int>.from_edges(List.filled_by(25, at => (at / 5, 10 + at % 5)))
  expect graph.max_core_number() == 5 and graph.trusses().max_truss_number() == 2
}

test "an edge's triangles only count while their other sides last" {
  pages = List.filled_by(6, page => ("left", "page {page}"))
    + List.filled_by(6, page => ("right", "page {page}"))
  var book = Graph<Text>.new()
  for (side, page) in pages { book.add_edge(side, page) }
  book.add_edge("left", "right")
  expect book.trusses().truss_number("right", "left") == 3
}

test "an edge that isn't there has no truss number" {
  trusses = Graph<Int>.from_edges([(1, 2), (2, 3)]).trusses()
  expect trusses.truss_number(each(1, 9), each(1, 3, 9)) is none
  expect trusses.truss(Int.min_value()).size == 2 and trusses.truss(Int.max_value()).is_empty()
}

test "a graph with no edges has no trusses" {
  var graph = Graph<Int>.new()
  if each(true, false) { graph.add_node(1) }
  trusses = graph.trusses()
  expect trusses.max_truss_number() is none and trusses.tree().groups.is_empty()
}

test "trusses show the graph as it was when they were asked for" {
  var graph = Graph<Int>.from_edges(clique_of([0, 1, 2, 3]))
  before = graph.trusses()
  graph.remove_edge(0, 1)
  expect before.truss_number(2, 3) == 4 and graph.trusses().truss_number(2, 3) == 3
}

test "cliques that share a node are one group" {
  tree = Graph<Int>.from_edges(clique_of([0, 1, 2, 3]) + clique_of([3, 4, 5, 6])).trusses().tree()
  expect tree.groups.map(group => group.k) == [4] and tree.members(0).size == 12
}

test "trusses, their order and their tree agree with the model" (seed: u64, cut_count: u8) {
  edges = random_edges(seed)
  (graph, model) = load_and_cut(edges, cut_count % 4)
  trusses = graph.trusses()
  levels = List.filled_by(11, k => model.truss(k))
  var numbers = Map<(Int, Int), Int>()
  for k, members in levels {
    expect trusses.truss(k) == members
    for edge in members { numbers[edge] = k }
  }

  expect trusses.max_truss_number() == numbers.values().max()
  for (a, b), number in numbers {
    expect trusses.truss_number(a, b) == number and trusses.truss_number(b, a) == number
  }

  order = trusses.peeling_order()
  expect order.sorted() == levels[0].sorted()
  expect order.map(edge => numbers[edge]).is_sorted()
  for turn, edge in order {
    expect model.triangles_among(edge, order[turn..]) <= numbers[edge] - 2
  }

  expect_tree(trusses.tree(), levels.map(members => pieces_of(members, share_a_node)))
}

fn share_a_node(a: (Int, Int), b: (Int, Int)) -> Bool {
  a.0 == b.0 or a.0 == b.1 or a.1 == b.0 or a.1 == b.1
}
