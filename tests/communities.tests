import peeler { Communities, Graph, Tree }
import ./model { Model, random_cliques, random_edges }
import ./trees { expect_tree }

// Each letter is a node, so "ab" is an edge, and a longer word is a clique.
fn graph_of(words: Str) -> Graph<Char> {
  var edges = List<(Char, Char)>()
  for word in words.words() {
    letters = word.char_list()
    for at, a in letters {
      for b in letters[at + 1..] { edges.push((a, b)) }
    }
  }

  Graph<Char>.from_edges(edges)
}

fn communities_of(words: Str) -> Communities<Char> { graph_of(words).trusses().communities() }

fn spelled(edges: [(Char, Char)]) -> Text { edges.map(((a, b)) => "{a}{b}").join(" ") }

// Each group's k, its parent and its shell.
fn outline(tree: Tree<(Char, Char)>) -> List<(Int, Int?, Text)> {
  List.filled_by(tree.groups.size, at => {
    (tree.groups[at].k, tree.groups[at].parent.map(parent => Int(parent)), spelled(tree.shell(at)))
  })
}

const bow_tie = "ab ac bc cd ce de ef"

test "a bow tie with a tail is two communities, and still one truss group" {
  communities = communities_of(bow_tie)
  expect outline(communities.tree()).sorted_by(group => group.2[..])
    == [(3, none, "ab ac bc"), (3, none, "cd ce de")]
  expect outline(graph_of(bow_tie).trusses().tree())
    == [(2, none, "ef"), (3, 0, "ab ac bc cd ce de")]
}

test "a triangle that's too shallow doesn't join two cliques" {
  communities = communities_of("abcd defg ce")
  expect outline(communities.tree()).sorted_by(group => (group.0, group.2[..]))
    == [(3, none, "ce"), (4, 0, "ab ac ad bc bd cd"), (4, 0, "de df dg ef eg fg")]
}

test "a triangle with an edge in each of three cliques joins them" {
  communities = communities_of("abpq bcrs actu")
  tree = communities.tree()
  expect tree.groups.map(group => group.k) == [4] and tree.members(0).size == 18
}

test "a clique that shares an edge with a larger one holds it" {
  communities = communities_of("abcde defg")
  expect outline(communities.tree())
    == [(4, none, "df dg ef eg fg"), (5, 0, "ab ac ad ae bc bd be cd ce de")]
}

test "a graph with no triangles has no communities" {
  communities = communities_of(each("", "ab bc cd da"))
  expect communities.tree().groups.is_empty()
}

test "communities agree with the model" (seed: u64, cut_count: u8) {
  edges = if seed % 2 == 0 { random_cliques(seed) } else { random_edges(seed) }
  var graph = Graph<Int>.from_edges(edges), model = Model.of(edges)
  for (a, b) in edges.first_items(cut_count % 4) {
    graph.remove_edge(a, b)
    model.remove_edge(a, b)
  }

  communities = graph.trusses().communities()
  levels = List.filled_by(11, k => model.communities(k))
  expect_tree(communities.tree(), levels.map(level => level.map(members => members.sorted())))
}
