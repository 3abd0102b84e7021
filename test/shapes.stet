// Graphs of any size, in the shapes that the scripts try.

import random

pub type Shape =
  | uniform
  | scale_free
  | clusters
  | grid
  | path
  | star
  | clique
  | book
  | windmill
  | onion

pub type Edges = List<(Int, Int)>

pub fn edges_of(shape: Shape, size: Int, edit rng: random.Rng) -> Edges {
  var edges = Edges()
  side = size.isqrt()
  match shape {
    :uniform => for _ in 0..8 * size { edges.push((rng.below(size), rng.below(size))) }
    // Each node links to eight earlier ones, and prefers those that already have many links.
    :scale_free => {
      edges.push((0, 1))
      for node in 2..size {
        for _ in 0..8 {
          (a, b) = edges[rng.below(edges.size)]
          edges.push((node, if rng.below(2) == 0 { a } else { b }))
        }
      }
    }
    // Short runs of nodes are linked within themselves, some thinly and some densely. The runs
    // overlap, so all three trees are deep and have many branches.
    :clusters => for _ in 0..size / 12 {
      width = 2 + rng.below(20)
      first = rng.below(size)
      for _ in 0..rng.below(width * width) {
        edges.push((first + rng.below(width), first + rng.below(width)))
      }
    }
    :grid => for node in 0..side * side {
      if node % side > 0 { edges.push((node - 1, node)) }
      if node >= side { edges.push((node - side, node)) }
    }
    :path => for node in 1..size { edges.push((node - 1, node)) }
    :star => for node in 1..size { edges.push((0, node)) }
    :clique => edges = clique_of(List.filled_by(side, node => node))
    // Triangles that share one hub and nothing else.
    :windmill => for blade in 0..size / 2 {
      edges.extend([(0, 2 * blade + 1), (0, 2 * blade + 2), (2 * blade + 1, 2 * blade + 2)])
    }
    // Each node links to fewer of the first nodes than the one before, so there's a community at
    // every depth, each inside the last. It grows slowly, since each depth is checked by itself.
    :onion => {
      width = 12 * side.isqrt()
      for a in 0..width {
        for b in 0..min(a, width - a) { edges.push((a, b)) }
      }
    }
    // Two joined hubs that share all their neighbors. It isn't shuffled, so that one hub is the
    // first node and the other is the last, and no walk along a hub's row can stop early.
    :book => {
      for hub in 0..2 {
        for page in 2..size { edges.push((hub, page)) }
      }

      return edges + [(0, 1)]
    }
  }

  edges.retain(((a, b)) => a != b)
  rng.shuffle(edit edges)
  edges
}

// Buyers and sellers are paired at random, and each pair has an order, whose nodes make a clique
// with them. A pair that's drawn again has another order if `has_repeats`, and is dropped if not.
pub data Market { buyers: Int, sellers: Int, draws: Int, has_repeats: Bool, order_size: Int = 1 }

// The buyers are numbered first, then the sellers, and then the orders.
pub fn Market.edges(self, edit rng: random.Rng) -> Edges {
  var edges = Edges(), pairs = Set<(Int, Int)>(), next_node = @buyers + @sellers
  for _ in 0..@draws {
    (buyer, seller) = (rng.below(@buyers), @buyers + rng.below(@sellers))
    if pairs.has((buyer, seller)) and not @has_repeats { continue }
    pairs.add((buyer, seller))
    edges.extend(clique_of([buyer, seller] + List.filled_by(@order_size, at => next_node + at)))
    next_node += @order_size
  }

  edges
}

// Every pair of these nodes, in their order. The tests in tests/ use this too.
pub fn clique_of<Node: Copy + Owned>(nodes: [Node]) -> List<(Node, Node)> {
  var edges = List<(Node, Node)>()
  for at, a in nodes {
    for b in nodes[at + 1..] { edges.push((a, b)) }
  }

  edges
}

// A market of any kind, with about this many edges. Its orders may be repeated, or have several
// nodes. It may also have pairs with no order, buyers who know each other, and a clique apart.
pub fn random_market(edge_count: Int, edit rng: random.Rng) -> Edges {
  order_size = 1 + rng.below(3)
  draws = 2 * edge_count / ((order_size + 1) * (order_size + 2))
  sellers = 1 + draws.isqrt()
  buyers = sellers * (1 + rng.below(3))
  market = Market { buyers, sellers, draws, has_repeats: rng.below(2) == 0, order_size }
  var edges = market.edges(edit rng)
  if rng.below(3) == 0 {
    for _ in 0..draws { edges.push((rng.below(buyers), buyers + rng.below(sellers))) }
  }

  if rng.below(3) == 0 {
    for buyer in 1..buyers by 2 { edges.push((buyer - 1, buyer)) }
  }

  if rng.below(2) == 0 {
    edges.extend(clique_of(List.filled_by(4 + rng.below(30), at => -1 - at)))
  }

  if rng.below(2) == 0 { rng.shuffle(edit edges) }
  edges
}
