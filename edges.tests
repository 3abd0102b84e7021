import random

type Pair { a: u8, b: u8 }

fn adjacency_of(pairs: [Pair], size: Int) -> Adjacency {
  var graph = Adjacency.new(size)
  for pair in pairs {
    a = Id(pair.a % size)
    b = Id(pair.b % size)
    if a != b { graph.add_edge(a, b) }
  }

  graph
}

test "seek finds what a plain scan does" {
  row = List.filled_by(each(0..20), at => Arc { neighbor: Id(2 * at + 1), edge: 0 })
  for from in 0..=row.size {
    for wanted in 0..42 {
      expect seek(row, from, Id(wanted)) == from + row[from..].count(arc => arc.neighbor < wanted)
    }
  }
}

test "each edge has one number, which is found from either end" (pairs: List<Pair>) {
  graph = adjacency_of(pairs, 7)
  edges = Edges.of(graph)
  expect edges.ends.size == graph.edge_count and edges.ends.is_sorted()
  for a in 0..7 {
    for b in 0..7 {
      ends = edges.find(Id(a), Id(b)).map(edge => edges.ends[edge])
      expect ends
        == if graph.has_edge(Id(a), Id(b)) { (Id(min(a, b)), Id(max(a, b))) } else { none }
    }
  }
}

test "an edge has a triangle for each neighbor that its ends share" (pairs: List<Pair>) {
  graph = adjacency_of(pairs, 6)
  edges = Edges.of(graph)
  counts = edges.count_triangles()
  var sides = List<EdgeId>()
  for edge, (a, b) in edges.ends {
    shared = graph.rows[a].count(neighbor => graph.rows[b].has(neighbor))
    edges.find_triangles(EdgeId(edge), List.filled(counts.size, false), edit sides)
    expect counts[edge] == shared and sides.size == 2 * shared
  }
}

// Every buyer meets every seller, and the buyers know each other in circles of this size.
fn market(width: Int, circle: Int) -> List<(Id, Id)> {
  var pairs = List<(Id, Id)>()
  for buyer in 0..width {
    for seller in width..2 * width { pairs.push((Id(buyer), Id(seller))) }
    for friend in buyer - buyer % circle..buyer { pairs.push((Id(friend), Id(buyer))) }
  }

  pairs
}

fn with_shortlists(take edges: Edges) -> Edges {
  edges.make_shortlists(edges.count_triangles())
  edges
}

test "a shortlist gives the triangles that a search does, whichever sides are gone" (seed: u64) {
  var rng = random.new(seed), pairs = market(40, 1), ids = List.filled_by(1080, id => Id(id))
  for order in 80..1080 {
    (buyer, seller) = pairs[rng.below(1600)]
    pairs.extend([(buyer, Id(order)), (seller, Id(order))])
  }

  rng.shuffle(edit ids)
  searched = Edges.of(Adjacency.of(ids.size, pairs.map(((a, b)) => (ids[a], ids[b]))))
  listed = with_shortlists(searched)
  expect listed.shortlists.any((_, shortlist) => shortlist.size > 1)

  is_gone = List.filled_by(listed.ends.size, _ => rng.below(4) == 0)
  var found = List<EdgeId>(), wanted = List<EdgeId>()
  for edge, _ in listed.shortlists {
    listed.find_triangles(edge, is_gone, edit found)
    searched.find_triangles(edge, is_gone, edit wanted)
    expect found.sorted() == wanted.sorted()
  }
}

test "shortlists stop at their room, though more edges could use one" {
  edges = with_shortlists(Edges.of(Adjacency.of(420, market(210, 7))))
  expect 3 * edges.ends.size
    < edges.shortlists.values().sum(list => list.size)
    <= 4 * edges.ends.size
  expect edges.shortlists.size < 210 * 210
}
