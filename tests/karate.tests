// Zachary's karate club, with the answers that NetworkX 3.6 gives for it.

import peeler { Graph }

// Each edge's two nodes, and its truss number.
const ranked_edges: List<(Int, Int, Int)> = [
  (0, 1, 5),
  (0, 2, 5),
  (0, 3, 5),
  (0, 4, 3),
  (0, 5, 3),
  (0, 6, 3),
  (0, 7, 5),
  (0, 8, 3),
  (0, 10, 3),
  (0, 11, 2),
  (0, 12, 3),
  (0, 13, 5),
  (0, 17, 3),
  (0, 19, 3),
  (0, 21, 3),
  (0, 31, 2),
  (1, 2, 5),
  (1, 3, 5),
  (1, 7, 5),
  (1, 13, 5),
  (1, 17, 3),
  (1, 19, 3),
  (1, 21, 3),
  (1, 30, 2),
  (2, 3, 5),
  (2, 7, 5),
  (2, 8, 3),
  (2, 9, 2),
  (2, 13, 5),
  (2, 27, 2),
  (2, 28, 2),
  (2, 32, 3),
  (3, 7, 5),
  (3, 12, 3),
  (3, 13, 5),
  (4, 6, 3),
  (4, 10, 3),
  (5, 6, 3),
  (5, 10, 3),
  (5, 16, 3),
  (6, 16, 3),
  (8, 30, 4),
  (8, 32, 4),
  (8, 33, 4),
  (9, 33, 2),
  (13, 33, 2),
  (14, 32, 3),
  (14, 33, 3),
  (15, 32, 3),
  (15, 33, 3),
  (18, 32, 3),
  (18, 33, 3),
  (19, 33, 2),
  (20, 32, 3),
  (20, 33, 3),
  (22, 32, 3),
  (22, 33, 3),
  (23, 25, 2),
  (23, 27, 3),
  (23, 29, 4),
  (23, 32, 4),
  (23, 33, 4),
  (24, 25, 3),
  (24, 27, 2),
  (24, 31, 3),
  (25, 31, 3),
  (26, 29, 3),
  (26, 33, 3),
  (27, 33, 3),
  (28, 31, 3),
  (28, 33, 3),
  (29, 32, 4),
  (29, 33, 4),
  (30, 32, 4),
  (30, 33, 4),
  (31, 32, 3),
  (31, 33, 3),
  (32, 33, 4),
]

const core_numbers: List<Int> = [
  4, 4, 4, 4, 3, 3, 3, 4, 4, 2, 3, 1, 2, 4, 2, 2, 2, 2, 2, 3, 2, 2, 2, 3, 3, 3, 2, 3, 3, 3, 4, 3,
  4, 4,
]

test "the karate club has the same ranks as in NetworkX" {
  graph = Graph<Int>.from_edges(ranked_edges.map(((a, b, _)) => (a, b)))
  for node, number in core_numbers { expect graph.core_number(node) == number }

  trusses = graph.trusses()
  for (a, b, number) in ranked_edges { expect trusses.truss_number(a, b) == number }
}
