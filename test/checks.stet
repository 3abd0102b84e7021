// Checks a large graph's answers against the definitions. It only uses the public calls, and is
// quick because it confirms an answer and doesn't search for one.

import peeler { Communities, Graph, Tree, Trusses }
import ./shapes { Edges }

pub data Wrong { what: Text }

pub fn check(is_right: Bool, what: Str) {
  if not is_right { fail Wrong { what } }
}

// Truss numbers aren't too high if each edge has enough triangles as deep as itself. They aren't
// too low if the edges can be peeled in an order where none has more than that left at its turn.
pub fn check_trusses(graph: Graph<Int>, trusses: Trusses<Int>) {
  order = trusses.peeling_order()
  check(order.sorted() == graph.edges().sorted(), "the edges in the peeling order")
  numbers = order.map(((a, b)) => trusses.truss_number(a, b) else 0)
  check(numbers.is_sorted(), "the depths along the peeling order")

  var turns = Map<Int, Map<Int, Int>>()
  for turn, (a, b) in order {
    turns.get_or_insert(a, Map()).put(b, turn)
    turns.get_or_insert(b, Map()).put(a, turn)
  }

  for turn, (a, b) in order {
    (quiet, busy) = if turns[a].size <= turns[b].size { (a, b) } else { (b, a) }
    var as_deep = 0, left = 0
    for corner, one_side in turns[quiet] {
      first_to_go = min(one_side, turns[busy].get(corner) else continue)
      as_deep += Int(numbers[first_to_go] >= numbers[turn])
      left += Int(first_to_go > turn)
    }

    check(left <= numbers[turn] - 2 <= as_deep, "a truss number")
  }
}

pub fn check_core_tree(graph: Graph<Int>, tree: Tree<Int>) {
  edges = graph.edges()
  check_tree(
    tree,
    graph.nodes(),
    node => graph.core_number(node) else 0,
    k => {
      nodes = Set.of(graph.core(k))
      labels = label_pieces(edges.filter(((a, b)) => nodes.has(a) and nodes.has(b)))
      nodes.keys().group_by(node => labels.get(node) else node).values()
    },
  )
}

pub fn check_truss_tree(graph: Graph<Int>, trusses: Trusses<Int>, tree: Tree<(Int, Int)>) {
  check_tree(
    tree,
    graph.edges(),
    ((a, b)) => trusses.truss_number(a, b) else 0,
    k => {
      edges = trusses.truss(k)
      labels = label_pieces(edges)
      edges.group_by(((a, _)) => labels[a]).values()
    },
  )
}

// The tree and the lists have to have the pieces that triangles make. The other questions have to
// agree with those, and are tried on a few communities at each depth.
pub fn check_communities(graph: Graph<Int>, trusses: Trusses<Int>, communities: Communities<Int>) {
  edges = trusses.truss(3)
  depths = Set.of(edges.map(((a, b)) => trusses.truss_number(a, b) else 0)).keys()
  pieces = Map.of(depths, k => (k, triangle_pieces(trusses.truss(k))))
  check_tree(
    communities.tree(),
    edges,
    ((a, b)) => trusses.truss_number(a, b) else 0,
    k => pieces[k],
  )
  for k in depths {
    all = communities.all(k)
    check(all.map(found => copy found.edges) == pieces[k], "the communities at k")
    for found in all.first_items(3) {
      ends = Set.of(found.edges.flat_map(((a, b)) => [a, b]))
      check(found.nodes == graph.nodes().filter(node => ends.has(node)), "a community's nodes")

      (a, b) = found.edges[found.edges.size / 2]
      check(communities.of_edge(b, a, k) == found, "an edge's community")
      check(
        communities.of_node(b, k) == all.filter(other => other.nodes.has(b)),
        "a node's communities",
      )

      tightest = communities.tightest_around([a, b])
      check(tightest.size > 0 and tightest[0].depth >= found.depth, "the tightest depth")
      holders = communities.of_node(a, tightest[0].depth).filter(other => other.nodes.has(b))
      check(tightest == holders, "the tightest communities")
    }
  }
}

// Splits edges into the pieces that their triangles join, by a flood fill, and keeps their order.
fn triangle_pieces(edges: Edges) -> List<Edges> {
  var rows = Map<Int, Map<Int, Int>>(), labels = List<Int?>.filled(edges.size, none)
  for at, (a, b) in edges {
    rows.get_or_insert(a, Map()).put(b, at)
    rows.get_or_insert(b, Map()).put(a, at)
  }

  for start in 0..edges.size {
    var waiting: List<Int> = [start]
    while waiting.pop() is some(at) {
      if labels[at] is not none { continue }
      labels[at] = start
      (a, b) = edges[at]
      (quiet, busy) = if rows[a].size <= rows[b].size { (a, b) } else { (b, a) }
      for corner, one_side in rows[quiet] {
        if rows[busy].get(corner) is some(other_side) { waiting.extend([one_side, other_side]) }
      }
    }
  }

  positions = List.filled_by(edges.size, at => at)
  positions.group_by(at => labels[at]).values().map(piece => piece.map(at => edges[at]))
}

// The groups have to be the pieces that have a member of exactly their depth, and each has to be
// shared out among its shell and its children.
fn check_tree<T: Key + Ordered + Copy + Owned>(
  tree: Tree<T>,
  items: [T],
  rank: fn(T) -> Int,
  pieces_at: fn(Int) -> List<List<T>>,
) {
  var wanted = List<(Int, List<T>)>()
  for k in Set.of(items.map(rank)) {
    for piece in pieces_at(k) {
      if piece.any(item => rank(item) == k) { wanted.push((k, piece.sorted())) }
    }
  }

  found = List.filled_by(tree.groups.size, at => (tree.groups[at].k, tree.members(at).sorted()))
  check(found.sorted() == wanted.sorted(), "the groups")
  check(
    tree.roots.flat_map(root => copy tree.members(root)).sorted() == items.sorted(),
    "the roots",
  )
  check(tree.roots.all(root => tree.groups[root].parent is none), "a root's parent")
  for at, group in tree.groups {
    inside = group.children.flat_map(child => copy tree.members(child))
    check((inside + tree.shell(at)).sorted() == found[at].1, "a group's parts")
    check(tree.shell(at).all(item => rank(item) == group.k), "a shell")
    check(inside.all(item => rank(item) > group.k), "a child's depth")
    check(group.children.all(child => tree.groups[child].parent == at), "a child's parent")
  }
}

// Labels each end of these edges with one node of its connected piece, by a flood fill.
fn label_pieces(edges: Edges) -> Map<Int, Int> {
  var rows = Map<Int, List<Int>>(), labels = Map<Int, Int>()
  for (a, b) in edges {
    rows.get_or_insert(a, []).push(b)
    rows.get_or_insert(b, []).push(a)
  }

  for start, _ in rows {
    var waiting: List<Int> = [start]
    while waiting.pop() is some(node) {
      if labels.has(node) { continue }
      labels[node] = start
      waiting.extend(rows[node])
    }
  }

  labels
}
