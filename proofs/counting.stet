// `visit_triangles` meets each triangle once, on a path that ends at its busiest node, and begins
// at whichever of the others has the longer row. Its three loops are at (start, middle, j), which
// are the first two nodes of that path and the position of its second arc.

part of edges

spec fn Edges.degree(self, node: Int) -> Int {
  if 0 <= node < @starts.size - 1 { @starts[node + 1] - @starts[node] } else { 0 }
}

spec fn Edges.is_quieter(self, a: Int, b: Int) -> Bool {
  @degree(a) < @degree(b) or (@degree(a) == @degree(b) and a < b)
}

spec fn Edges.are_upward_arcs(self, row: [Arc], node: Int) -> Bool {
  is_ascending(row)
    and (every arc in row {
      arc.neighbor < @starts.size - 1
        and arc.edge == @between(node, arc.neighbor)
        and @is_quieter(node, arc.neighbor)
    })
    and every other in 0..@starts.size - 1 {
      @between(node, other) < 0
        or not @is_quieter(node, other)
        or any arc in row { arc.neighbor == other }
    }
}

spec fn Edges.is_oriented(self, upward: [List<Arc>]) -> Bool {
  upward.size == @starts.size - 1 and every node, row in upward { @are_upward_arcs(row, node) }
}

// Whether `edge_to` has the edge of each of these arcs, and nothing else.
spec fn is_marked(edge_to: [EdgeId?], row: [Arc]) -> Bool {
  (every arc in row {
    arc.neighbor < edge_to.size and edge_to[arc.neighbor] == arc.edge
  })
    and every node, edge in edge_to {
      edge is none or any arc in row { arc.neighbor == node }
    }
}

// The position of the arc from a to b in a's row, or -1 if there's none.
spec fn arc_at(upward: [List<Arc>], a: Int, b: Int) -> Int {
  opaque

  claim result == -1
    or (0 <= a < upward.size and 0 <= result < upward[a].size and upward[a][result].neighbor == b)
  claim if 0 <= a < upward.size {
    result >= 0 or every arc in upward[a] { arc.neighbor != b }
  }

  if 0 <= a < upward.size { upward[a].find_where(arc => arc.neighbor == b) else -1 } else { -1 }
}

// Whether a path can begin by going from a to b.
spec fn leads_to(upward: [List<Arc>], a: Int, b: Int) -> Bool {
  0 <= a < upward.size
    and 0 <= b < upward.size
    and (arc_at(upward, a, b) >= 0 or arc_at(upward, b, a) >= 0)
    and (upward[b].size < upward[a].size or (upward[b].size == upward[a].size and b < a))
}

// Whether the path through a, b and c goes round a triangle, and has been followed.
spec fn is_followed(
  upward: [List<Arc>],
  a: Int,
  b: Int,
  c: Int,
  start: Int,
  middle: Int,
  j: Int,
) -> Bool {
  second = arc_at(upward, b, c)
  leads_to(upward, a, b)
    and second >= 0
    and arc_at(upward, a, c) >= 0
    and (a < start or (a == start and (b < middle or (b == middle and second < j))))
}

spec fn Edges.is_met(
  self,
  edge: Int,
  c: Int,
  upward: [List<Arc>],
  start: Int,
  middle: Int,
  j: Int,
) -> Bool {
  if not (0 <= edge < @ends.size) { return false }
  (a, b) = @ends[edge]
  is_followed(upward, a, b, c, start, middle, j)
    or is_followed(upward, a, c, b, start, middle, j)
    or is_followed(upward, b, a, c, start, middle, j)
    or is_followed(upward, b, c, a, start, middle, j)
    or is_followed(upward, c, a, b, start, middle, j)
    or is_followed(upward, c, b, a, start, middle, j)
}

spec fn Edges.count_met(
  self,
  edge: Int,
  upward: [List<Arc>],
  start: Int,
  middle: Int,
  j: Int,
) -> Int {
  range_list(0, upward.size).count(node => @is_met(edge, node, upward, start, middle, j))
}

spec fn Edges.is_counted_to(
  self,
  counts: [u32],
  upward: [List<Arc>],
  start: Int,
  middle: Int,
  j: Int,
) -> Bool {
  counts.size == @ends.size
    and every edge, count in counts { count == @count_met(edge, upward, start, middle, j) }
}

// The counts after an edge is visited. The walk's invariants show that they're always exact.
spec fn one_more(counts: [u32], edge: Int) -> [u32] {
  if counts.get(edge) is some(count) and count < u32.max_value() {
    counts.with_item_at(edge, count + 1)
  } else {
    counts
  }
}

// Whether an edge's count rises just if the next path goes round a triangle that has it.
spec fn Edges.is_step(
  self,
  edge: Int,
  upward: [List<Arc>],
  edge_to: [EdgeId?],
  start: Int,
  first: Arc,
  j: Int,
) -> Bool {
  first.neighbor < upward.size
    and upward[first.neighbor].get(j) is some(second)
    and second.neighbor < edge_to.size
    and @count_met(edge, upward, start, first.neighbor, j + 1)
        - @count_met(edge, upward, start, first.neighbor, j)
      == if edge_to[second.neighbor] is some(third) {
        Int(edge == first.edge) + Int(edge == second.edge) + Int(edge == third)
      } else {
        0
      }
}

proof fn counts_one_more(
  edges: Edges,
  edge: Size,
  upward: [List<Arc>],
  edge_to: [EdgeId?],
  start: Size,
  first: Arc,
  j: Size,
) {
  require edges.is_oriented(upward), edge < edges.ends.size, leads_to(upward, start, first.neighbor)
  require first.edge == edges.between(start, first.neighbor), j < upward[first.neighbor].size
  require edge_to.size == upward.size, is_marked(edge_to, upward[start])
  claim edges.is_step(edge, upward, edge_to, start, first, j)

  spec middle = first.neighbor
  spec high = upward[middle][j].neighbor
  spec is_triangle = arc_at(upward, start, high) >= 0
  prove edges.are_upward_arcs(upward[start], start)
    and edges.are_upward_arcs(upward[middle], middle)
  prove arc_at(upward, middle, high) == j
  prove edges.is_quieter(middle, high)
  prove if edge_to[high] is some(third) {
    is_triangle and third == edges.between(start, high) and edges.is_quieter(start, high)
  } else {
    not is_triangle
  }

  spec pair = edges.ends[edge]
  spec is_side = is_between(pair, start, middle)
    or is_between(pair, middle, high)
    or is_between(pair, start, high)
  spec corner = if is_side { start + middle + high - pair.0 - pair.1 } else { 0 }
  prove every node in 0..upward.size {
    Int(edges.is_met(edge, node, upward, start, middle, j + 1))
      == Int(edges.is_met(edge, node, upward, start, middle, j))
        + Int(is_triangle and is_side and node == corner)
  } by {
    spec a = pair.0
    spec b = pair.1
    follows_one_more(edges, upward, a, b, node, start, middle, j)
    follows_one_more(edges, upward, a, node, b, start, middle, j)
    follows_one_more(edges, upward, b, a, node, start, middle, j)
    follows_one_more(edges, upward, b, node, a, start, middle, j)
    follows_one_more(edges, upward, node, a, b, start, middle, j)
    follows_one_more(edges, upward, node, b, a, start, middle, j)
  }

  count_differs_at(
    range_list(0, upward.size),
    corner,
    node => edges.is_met(edge, node, upward, start, middle, j + 1),
    node => edges.is_met(edge, node, upward, start, middle, j),
  )
}

proof fn follows_one_more(
  edges: Edges,
  upward: [List<Arc>],
  a: Int,
  b: Int,
  c: Int,
  start: Size,
  middle: Size,
  j: Size,
) {
  require edges.is_oriented(upward), leads_to(upward, start, middle), j < upward[middle].size

  spec is_next =
    a == start and b == middle and c == upward[middle][j].neighbor and arc_at(upward, a, c) >= 0
  spec was_followed = is_followed(upward, a, b, c, start, middle, j)
  claim Int(is_followed(upward, a, b, c, start, middle, j + 1)) == Int(was_followed) + Int(is_next)
  claim if was_followed { edges.is_quieter(a, c) and edges.is_quieter(b, c) }
}

proof fn begins_a_row(edges: Edges, counts: [u32], upward: [List<Arc>], start: Size, arcs: [Arc]) {
  require edges.is_oriented(upward),
    upward.size < 1 << 32,
    is_ascending(arcs),
    edges.are_arcs_of(arcs, start)
  require edges.is_counted_to(counts, upward, start, 0, 0)
  claim edges.is_counted_to(counts, upward, start, next_neighbor(arcs, 0), 0)

  prove every b in 0..next_neighbor(arcs, 0) { not leads_to(upward, start, b) }
}

proof fn ends_an_arc(
  edges: Edges,
  counts: [u32],
  upward: [List<Arc>],
  start: Size,
  arcs: [Arc],
  at: Size,
) {
  require edges.is_oriented(upward),
    upward.size < 1 << 32,
    is_ascending(arcs),
    edges.are_arcs_of(arcs, start)
  require at < arcs.size, start < upward.size

  spec middle = arcs[at].neighbor
  spec j = if leads_to(upward, start, middle) { upward[middle].size } else { 0 }
  claim if edges.is_counted_to(counts, upward, start, middle, j) {
    edges.is_counted_to(counts, upward, start, next_neighbor(arcs, at + 1), 0)
  }

  prove every b in middle + 1..next_neighbor(arcs, at + 1) { not leads_to(upward, start, b) }
}

proof fn ends_a_row(edges: Edges, counts: [u32], upward: [List<Arc>], start: Size) {
  require upward.size < 1 << 32
  claim if edges.is_counted_to(counts, upward, start, 1 << 32, 0) {
    edges.is_counted_to(counts, upward, start + 1, 0, 0)
  }
}

proof fn all_are_counted(edges: Edges, edge: Size, upward: [List<Arc>]) {
  require edges.is_oriented(upward), edge < edges.ends.size
  claim edges.count_met(edge, upward, upward.size, 0, 0) == edges.triangles(edge, _ => true)

  spec pair = edges.ends[edge]
  prove every node in 0..upward.size {
    edges.is_met(edge, node, upward, upward.size, 0, 0) == edges.is_corner(edge, node, _ => true)
  } by {
    points_one_way(edges, upward, pair.0, pair.1)
    points_one_way(edges, upward, pair.1, node)
  }
}

proof fn points_one_way(edges: Edges, upward: [List<Arc>], a: Int, b: Int) {
  require edges.is_oriented(upward), 0 <= a < upward.size, 0 <= b < upward.size
  claim (arc_at(upward, a, b) >= 0) == (edges.between(a, b) >= 0 and edges.is_quieter(a, b))
  claim (arc_at(upward, b, a) >= 0) == (edges.between(a, b) >= 0 and edges.is_quieter(b, a))
  claim a != b or edges.between(a, b) < 0
}
