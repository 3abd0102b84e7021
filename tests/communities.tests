import peeler { Communities, Community, Graph }
import random
import /test/shapes { clique_of }
import ./helpers {
  expect_tree, graph_of, load_and_cut, outline, random_cliques, random_edges, spell_edges,
  spell_nodes,
}
import ./model { Model, joins }

fn communities_of(words: Str) -> Communities<Char> { graph_of(words).trusses().communities() }

// Its depth, its nodes and its edges.
fn shown(community: Community<Char>) -> Text {
  "{community.depth} {spell_nodes(community.nodes)}: {spell_edges(community.edges)}"
}

fn tightest(communities: Communities<Char>, letters: Str) -> List<Text> {
  communities.tightest_around(letters.char_list()).map(shown)
}

const bow_tie = "ab ac bc cd ce de ef"

test "a bow tie with a tail is two communities, and still one truss group" {
  communities = communities_of(bow_tie)
  first = "3 abc: ab ac bc"
  second = "3 cde: cd ce de"
  expect communities.all(each(3, 2, -1, Int.min_value())).map(shown) == [first, second]
  expect communities.all(4).is_empty() and communities.all(Int.max_value()).is_empty()
  expect communities.of_node('c', 3).map(shown) == [first, second]
  expect communities.of_node('f', 3).is_empty() and communities.of_node('z', 3).is_empty()
  expect tightest(communities, "aa") == [first]
  for letters in ["ad", "f", "az", ""] { expect tightest(communities, letters).is_empty() }
  expect communities.of_edge('e', 'd', 3).map(shown) == second
  for (a, b) in [('e', 'f'), ('a', 'd'), ('a', 'z'), ('z', 'a'), ('a', 'a')] {
    expect communities.of_edge(a, b, 3) is none
  }

  expect outline(communities.tree(), spell_edges).sorted_by(group => group.2[..])
    == [(3, none, "ab ac bc"), (3, none, "cd ce de")]
  expect outline(graph_of(bow_tie).trusses().tree(), spell_edges)
    == [(2, none, "ef"), (3, 0, "ab ac bc cd ce de")]
}

test "communities show the graph as it was when they were worked out" {
  var graph = graph_of(bow_tie)
  before = graph.trusses().communities()
  graph.add_edge('b', 'd')
  after = graph.trusses().communities()
  expect before.all(3).size == 2
  expect after.all(3).map(shown) == ["3 abcde: ab ac bc bd cd ce de"]
  expect after.tightest_around(['a', 'd']) == after.all(3)
}

test "a triangle that's too shallow doesn't join two cliques" {
  communities = communities_of("abcd defg ce")
  first = "4 abcd: ab ac ad bc bd cd"
  second = "4 defg: de df dg ef eg fg"
  both = "3 abcdefg: ab ac ad bc bd cd ce de df dg ef eg fg"
  expect communities.all(4).map(shown) == [first, second]
    and communities.all(3).map(shown) == [both]
  expect tightest(communities, "cd") == [first] and tightest(communities, "d") == [first, second]
  expect tightest(communities, each("ga", "ce")) == [both]
  expect outline(communities.tree(), spell_edges).sorted_by(group => (group.0, group.2[..]))
    == [(3, none, "ce"), (4, 0, "ab ac ad bc bd cd"), (4, 0, "de df dg ef eg fg")]
}

test "a triangle with an edge in each of three cliques joins them" {
  communities = communities_of("abpq bcrs actu")
  expect communities.all(each(3, 4)).map(shown)
    == ["4 abpqcrstu: ab ap aq ac at au bp bq bc br bs pq cr cs ct cu rs tu"]

  tree = communities.tree()
  expect tree.groups.map(group => group.k) == [4] and tree.members(0).size == 18
}

test "a clique that shares an edge with a larger one holds it" {
  communities = communities_of("abcde defg")
  inner = "5 abcde: ab ac ad ae bc bd be cd ce de"
  outer = "4 abcdefg: ab ac ad ae bc bd be cd ce de df dg ef eg fg"
  expect communities.all(each(3, 4)).map(shown) == [outer]
    and communities.all(5).map(shown) == [inner]
  expect communities.of_node('f', 5).is_empty()
  expect tightest(communities, "de") == [inner] and tightest(communities, "f") == [outer]
  expect outline(communities.tree(), spell_edges)
    == [(4, none, "df dg ef eg fg"), (5, 0, "ab ac ad ae bc bd be cd ce de")]
}

test "an edge can be outside a community that has both its ends" {
  communities = communities_of("ab ac bc bd cd ce de df ef af")
  only = "3 abcdef: ab ac bc bd cd ce de df ef"
  expect communities.all(3).map(shown) == [only] and communities.of_edge('a', 'f', 3) is none
  expect tightest(communities, "af") == [only]
}

test "communities, their nodes and their edges are in the graph's order" {
  expect communities_of("zy ba bc ac yx xz").all(3).map(shown)
    == ["3 zyx: zy zx yx", "3 bac: ba bc ac"]
}

test "a market has a community for each pair, which holds all its orders" {
  var graph = graph_of("ax pa px ay qa qy bx rb rx ax sa sx")
  others: List<Text> = ["3 ayq: ay aq yq", "3 xbr: xb xr br"]
  expect graph.edge_count() == 11 and graph.trusses().truss(3) == graph.edges()
  before = graph.trusses().communities()
  expect before.all(3).map(shown) == ["3 axps: ax ap as xp xs"] + others
  expect graph.trusses().truss(4).is_empty() and before.all(4).is_empty()

  graph.add_edge('p', 's')
  after = graph.trusses().communities()
  deepest = "4 axps: ax ap as xp xs ps"
  expect spell_edges(graph.trusses().truss(4)) == "ax ap as xp xs ps"
  expect after.all(4).map(shown) == [deepest] and after.all(3).map(shown) == [deepest] + others
}

test "a removal can split a community, though no core number changes" {
  var graph = graph_of("abcd cdef")
  before = graph.trusses().communities()
  whole = "4 abcdef: ab ac ad bc bd cd ce cf de df ef"
  expect before.all(4).map(shown) == [whole] and tightest(before, "af") == [whole]

  expect graph.remove_edge('c', 'd').is_empty()
  expect graph.nodes().all(node => graph.core_number(node) == 3)
  trusses = graph.trusses()
  expect graph.edges().map(((a, b)) => trusses.truss_number(a, b) else 0) == List.filled(10, 3)
  expect trusses.tree().groups.size == 1

  after = trusses.communities()
  halves: List<Text> = ["3 abcd: ab ac ad bc bd", "3 cdef: ce cf de df ef"]
  expect after.all(3).map(shown) == halves and tightest(after, "cd") == halves
  expect tightest(after, "af").is_empty()
}

test "two buyers who know each other join all their orders into one community" {
  // The buyers are numbered from 0, the sellers from 100, and the orders' nodes from 200.
  var cliques = List<List<Int>>()
  for buyer in 0..100 {
    for seller in 100..200 {
      order = 200 + 2 * cliques.size
      cliques.push([buyer, seller, order, order + 1])
    }
  }

  graph = Graph<Int>.from_edges(cliques.flat_map(nodes => clique_of(nodes)) + [(0, 1)])
  trusses = graph.trusses()
  expect graph.edge_count() == 60_001
  expect graph.edges().all(((a, b)) => trusses.truss_number(a, b) == 4)

  communities = trusses.communities()
  all = communities.all(4)
  expect all.size == 9801 and communities.all(3) == all and communities.all(5).is_empty()
  expect all[0].nodes.size == 502 and all[0].edges.size == 1201
  expect communities.tightest_around([0, 1]) == [all[0]]
  expect all[1..].map(found => found.nodes.sorted()).sorted() == cliques[200..]
  expect all[1..].all(found => found.edges.size == 6)
  for seller in 100..200 { expect communities.of_node(seller, 4).size == 99 }
  expect communities.tightest_around([0, 2]).is_empty()
}

test "a graph with no triangles has no communities" {
  communities = communities_of(each("", "ab bc cd da"))
  expect communities.all(each(-1..5)).is_empty() and communities.tree().groups.is_empty()
}

test "communities agree with the model" (seed: u64, cut_count: u8) {
  edges = if seed % 2 == 0 { random_cliques(seed) } else { random_edges(seed) }
  (graph, model) = load_and_cut(edges, cut_count % 4)
  communities = graph.trusses().communities()
  levels = model_levels(model)
  expect_tree(communities.tree(), levels.map(level => level.map(found => found.edges.sorted())))
  for k, level in levels {
    expect communities.all(k) == level
    for node in model.nodes + [-1] {
      expect communities.of_node(node, k) == level.filter(found => found.nodes.has(node))
    }

    for (a, b) in edges {
      expect communities.of_edge(a, b, k) == level.filter(found => joins(found.edges, a, b)).first()
    }
  }

  var rng = random.new(seed)
  for _ in 0..40 {
    nodes = List.filled_by(1 + rng.below(4), _ => rng.choice(model.nodes) else -1)
    holders = levels.map(level => level.filter(found => nodes.all(node => found.nodes.has(node))))
    expect communities.tightest_around(nodes)
      == (holders.filter(level => level.size > 0).last() else [])
  }
}

// The model's communities at each k, up to one that has none.
fn model_levels(model: Model) -> List<List<Community<Int>>> {
  trusses = List.filled_by(9, k => model.truss(k))
  List.filled_by(9, k => model.communities(k).map(edges => Community<Int> {
    depth: trusses.find_last_where(truss => edges.all(edge => truss.has(edge)))
      else panic("the 0-truss has every edge"),
    nodes: model.nodes.filter(node => edges.any(((a, b)) => a == node or b == node)),
    edges,
  }))
}
