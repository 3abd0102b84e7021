// Runs every part of the package on large graphs of several shapes, times it, and checks its
// answers. Its argument, if it has one, is the number of nodes.

import peeler { Graph }
import random
import ./checks {
  Wrong, check, check_communities, check_core_tree, check_truss_tree, check_trusses,
}
import ./shapes { Edges, Market, Shape, clique_of, edges_of, random_market }

fn timed<T: Owned, E>(label: Str, work: fn() -> T fails E) -> T fails E {
  start = Clock.monotonic()
  answer = work()
  Console.print("  {label.pad_end(24)}{(Clock.monotonic() - start).ms()} ms")
  answer
}

// Gives a job ten seconds from now. A long loop can check it on each pass, to fail early.
type TimeLimit { job: Text, end: MonotonicTime }

fn TimeLimit.new(job: Str) -> TimeLimit { TimeLimit { job, end: Clock.monotonic() + 10s } }

fn TimeLimit.check(self) { check(Clock.monotonic() < @end, "the time for {@job}") }

fn try_edits(edit graph: Graph<Int>, edges: Edges, sample_size: Int) {
  sample = edges.first_items(sample_size)
  before = graph.nodes().map(node => graph.core_number(node))

  timed("{sample.size} removals", () => {
    for (a, b) in sample { graph.remove_edge(a, b) }
  })

  fresh = Graph<Int>.from_edges(graph.edges())
  for node in graph.nodes() {
    check(graph.core_number(node) == (fresh.core_number(node) else 0), "cores after removals")
  }

  timed("{sample.size} additions", () => {
    for (a, b) in sample { graph.add_edge(a, b) }
  })

  check(graph.nodes().map(node => graph.core_number(node)) == before, "cores after additions")
}

fn try_cores(graph: Graph<Int>) {
  order = timed("peeling order", () => graph.peeling_order())
  check(order.size == graph.node_count(), "the length of the peeling order")

  tree = timed("core tree", () => graph.core_tree())
  check(tree.roots.sum(root => tree.members(root).size) == graph.node_count(), "the core roots")
  check_core_tree(graph, tree)
  for at, group in tree.groups {
    check(tree.shell(at).all(node => graph.core_number(node) == group.k), "a core's shell")
  }
}

// Leaves out half of the nodes, and compares each core with that of a graph that never had them.
fn try_leaving_out(graph: Graph<Int>) {
  left_out = graph.nodes().filter(node => node % 2 == 1)
  rest = Graph<Int>.from_edges(graph.edges().filter(((a, b)) => a % 2 == 0 and b % 2 == 0))
  deepest = rest.max_core_number()
  for k in Set.of([1, deepest / 2 + 1, max(deepest, 1), deepest + 1]) {
    members = timed("{k}-core without half", () => graph.core_without(k, left_out))
    wanted = graph.nodes().filter(node => (rest.core_number(node) else 0) >= k)
    check(members == wanted, "a core with nodes left out")
  }
}

fn try_trusses(graph: Graph<Int>) {
  trusses = timed("trusses", () => graph.trusses())
  tree = timed("truss tree", () => trusses.tree())
  check(tree.roots.sum(root => tree.members(root).size) == graph.edge_count(), "the truss roots")
  check_trusses(graph, trusses)
  check_truss_tree(graph, trusses, tree)
  check_communities(graph, trusses, timed("communities", () => trusses.communities()))
  for at, group in tree.groups {
    for (a, b) in tree.shell(at) {
      check(trusses.truss_number(a, b) == group.k, "a truss's shell")
      check(graph.core_number(a) is some(core) and core >= group.k - 1, "a truss outside its core")
    }
  }
}

fn try_hubs(shared_count: Int) {
  var rng = random.new(1)
  graph = Graph<Int>.from_edges(edges_of(:book, shared_count + 2, edit rng))
  Console.print("two hubs that share {shared_count} neighbors")
  trusses = timed("trusses", () => graph.trusses())
  check(trusses.truss(3) == graph.edges() and trusses.max_truss_number() == 3, "the hubs' trusses")
}

fn try_many_communities() {
  var rng = random.new(1)
  edges = edges_of(:windmill, 200_000, edit rng)
  Console.print("100,000 triangles that share a hub")
  limit = TimeLimit("many communities")
  communities = Graph<Int>.from_edges(edges).trusses().communities()
  check(timed("the hub", () => communities.of_node(0, 3)).size == 100_000, "the hub's communities")
  timed("each other node", () => {
    for node in 1..=200_000 {
      partner = if node % 2 == 1 { node + 1 } else { node - 1 }
      found = communities.of_node(node, 3).map(community => community.nodes.sorted())
      check(found == [[0, min(node, partner), max(node, partner)]], "a triangle's community")
    }
  })

  limit.check()
}

fn try_many_triangles() {
  var rng = random.new(1)
  edges = edges_of(:clique, 700 * 700, edit rng)
  Console.print("a clique of 700 nodes")
  limit = TimeLimit("many triangles")
  graph = Graph<Int>.from_edges(edges)
  trusses = timed("trusses", () => graph.trusses())
  all = timed("communities", () => trusses.communities()).all(3)
  check(
    all.map(found => (found.depth, found.edges.size)) == [(700, 244_650)],
    "the clique's community",
  )
  limit.check()
}

fn try_many_left_out() {
  var edges = Edges()
  for a in 0..300_000 by 3 { edges.extend([(a, a + 1), (a, a + 2), (a + 1, a + 2)]) }
  Console.print("100,000 triangles that share no node")
  limit = TimeLimit("leaving many nodes out")
  graph = timed("fresh run", () => Graph<Int>.from_edges(edges))
  left_out = List.filled_by(150_000, node => node)
  members = timed("2-core without half", () => graph.core_without(2, left_out))
  check(members == List.filled_by(150_000, at => 150_000 + at), "the triangles that stay")
  limit.check()
}

fn try_many_repeats() {
  var edges = Edges()
  for i in 0..1_000_000 { edges.extend([(0, 2 + 2 * i), (1, 3 + 2 * i)]) }
  for i in 0..1_000_000 {
    edges.push(if i % 2 == 0 { (0, 1) } else { (1, 0) })
  }

  Console.print("two hubs that repeat their edge a million times")
  limit = TimeLimit("many repeats")
  graph = timed("fresh run", () => Graph<Int>.from_edges(edges))
  limit.check()
  check(graph.node_count() == 2_000_002 and graph.edge_count() == 2_000_001, "the hubs' graph")
  check(graph.nodes().all(node => graph.core_number(node) == 1), "the hubs' core numbers")
}

fn try_watching() {
  path = List.filled_by(1_000_000, node => (node, node + 1))
  Console.print("a path of a million edges, and a clique of four")
  var graph = Graph<Int>.from_edges(path + clique_of([-4, -3, -2, -1]))
  limit = TimeLimit("watching the largest core number")
  timed("100000 watched removals", () => {
    for (a, b) in path[..100_000] {
      graph.remove_edge(a, b)
      check(graph.max_core_number() == 3, "the largest core number")
      limit.check()
    }
  })
}

// `apart` is a clique of four that's added to the market, or is empty.
fn try_market(has_repeats: Bool, apart: [Int]) {
  var rng = random.new(1)
  market = Market { buyers: 4000, sellers: 2000, draws: 1_000_000, has_repeats }.edges(edit rng)
  Console.print("a market of {market.size / 3} orders, and {apart.size} other nodes")
  graph = Graph<Int>.from_edges(market + clique_of(apart))
  limit = TimeLimit("a market")
  trusses = timed("trusses", () => graph.trusses())
  communities = timed("communities", () => trusses.communities())
  limit.check()

  check(trusses.truss(3).size == graph.edge_count(), "a market's 3-truss")
  check(trusses.truss(4) == clique_of(apart) and trusses.truss(5).is_empty(), "a market's 4-truss")
  check(communities.all(4).flat_map(found => copy found.edges) == clique_of(apart), "those at 4")

  // Each order's first edge joins its pair, and its second leads to the order itself.
  var members = Map<(Int, Int), List<Int>>()
  for order in market.chunks(3) {
    members.get_or_insert(order[0], [order[0].0, order[0].1]).push(order[1].1)
  }

  wanted = members.values() + communities.all(4).map(_ => apart.sorted())
  found = communities.all(3).map(community => community.nodes.sorted())
  check(found.sorted() == wanted.sorted(), "a market's communities")
}

fn main() {
  size = match Env.args() {
    [] => 20_000
    [count] => count.to_int() else fail Wrong { what: "the number of nodes" }
    else => fail Wrong { what: "the number of arguments" }
  }

  for shape in Shape.all {
    var rng = random.new(1)
    var edges = edges_of(shape, size, edit rng)
    Console.print("{shape.name}, {edges.size} edges")
    var graph = timed("fresh run", () => Graph<Int>.from_edges(edges))
    rng.shuffle(edit edges)
    try_edits(edit graph, edges, size / 100)
    try_cores(graph)
    try_leaving_out(graph)
    try_trusses(graph)
  }

  for seed in 0..6 {
    var rng = random.new(u64(seed))
    edges = random_market(2 * size, edit rng)
    Console.print("market {seed}, {edges.size} edges")
    try_trusses(Graph<Int>.from_edges(edges))
  }

  try_hubs(200_000)
  try_many_communities()
  try_many_triangles()
  try_many_left_out()
  try_many_repeats()
  try_watching()
  try_market(false, [])
  try_market(false, [-4, -3, -2, -1])
  try_market(true, [])
}
