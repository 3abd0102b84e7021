import peeler { Graph, Tree }
import ./model { Model, clique, joins, pieces_of, random_edges }

test "two cliques on a bridge are separate children of one root" {
  tree = Graph<Int>.from_edges(clique(0, 4) + clique(10, 15) + [(3, 7), (7, 10)]).core_tree()
  expect tree.roots == [0] and tree.groups[0].children == [1, 2]
  expect tree.groups.map(group => group.k) == [2, 3, 4]
  expect tree.shell(0) == [7] and tree.members(0).size == 10
  expect tree.members(1) == [0, 1, 2, 3] and tree.members(2) == [10, 11, 12, 13, 14]
}

test "each piece of the graph is a root, even a lone node" {
  var graph = Graph<Text>.new()
  expect graph.core_tree().groups.is_empty()
  graph.add_edge("a", "b")
  graph.add_node("c")
  tree = graph.core_tree()
  expect tree.roots == [0, 1] and tree.members(0) == ["c"] and tree.members(1) == ["a", "b"]
}

test "the core tree has the model's pieces, after edits too" (seed: u64, cut_count: u8) {
  edges = random_edges(seed)
  var graph = Graph<Int>.from_edges(edges), model = Model.of(edges)
  for (a, b) in edges.first_items(cut_count % 8) {
    graph.remove_edge(a, b)
    model.remove_edge(a, b)
  }

  levels = List.filled_by(10, k => pieces_of(model.core(k), (a, b) => joins(model.edges, a, b)))
  expect_tree(graph.core_tree(), levels)
}

// `levels[k]` has the pieces at depth k, and the last of them has none.
pub fn expect_tree<T: Ordered + Copy + Owned>(tree: Tree<T>, levels: [List<List<T>>]) {
  expect levels[levels.size - 1].is_empty()

  var wanted = List<(Int, List<T>)>()
  for k, pieces in levels {
    for piece in pieces {
      if not levels[k + 1].has(piece) { wanted.push((k, piece)) }
    }
  }

  found = List.filled_by(tree.groups.size, at => (tree.groups[at].k, tree.members(at).sorted()))
  expect found.sorted() == wanted.sorted()
  expect found.map(((k, _)) => k).is_sorted()

  positions = List.filled_by(found.size, at => at)
  expect tree.roots.map(at => Int(at)) == positions.filter(at => tree.groups[at].parent is none)
  for at, group in tree.groups {
    // The parent is the deepest of the other groups that hold all of this one.
    holders = positions.filter(other => other != at and found[at].1.all(x => found[other].1.has(x)))
    expect group.parent == holders.max_by(other => found[other].0)
    expect group.children.map(child => Int(child))
      == positions.filter(other => tree.groups[other].parent == at)

    inside = group.children.flat_map(child => copy tree.members(child))
    expect (inside + tree.shell(at)).sorted() == found[at].1
  }
}
