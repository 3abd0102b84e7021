part of edges

spec fn Edges.are_arcs_of(self, row: [Arc], node: Int) -> Bool {
  (every arc in row {
    arc.neighbor < @starts.size - 1 and arc.edge == @between(node, arc.neighbor)
  })
    and every other in 0..@starts.size - 1 {
      @between(node, other) < 0 or any arc in row { arc.neighbor == other }
    }
}

// The neighbor at this position in a row, or past its end, a number above them all.
spec fn next_neighbor(row: [Arc], at: Int) -> Int {
  if 0 <= at < row.size { row[at].neighbor } else { 1 << 32 }
}

// The end of a side that isn't an end of the edge.
spec fn Edges.far_end(self, edge: Int, side: Int) -> Int {
  if not (0 <= edge < @ends.size and 0 <= side < @ends.size) { return -1 }
  (c, d) = @ends[side]
  if c == @ends[edge].0 or c == @ends[edge].1 { d } else { c }
}

// Each triangle's corner is in the row of either end, so a step along that row passes at most one.
proof fn sides_at_an_arc(
  edges: Edges,
  edge: EdgeId,
  is_gone: [Bool],
  near: Id,
  far: Id,
  row: [Arc],
  at: Size,
) {
  require edge < edges.ends.size,
    is_gone.size == edges.ends.size,
    is_between(edges.ends[edge], near, far)
  require is_ascending(row), edges.are_arcs_of(row, near), at < row.size

  spec arc = row[at]
  spec other = edges.between(far, arc.neighbor)
  spec is_whole = other >= 0 and not is_gone[arc.edge] and not is_gone[other]
  claim every side: EdgeId {
    not edges.share_a_triangle(edge, side, is_gone)
      or (edges.between(far, edges.far_end(edge, side)) >= 0
        and not (arc.neighbor < edges.far_end(edge, side) < next_neighbor(row, at + 1)))
  }

  claim every side: EdgeId {
    (edges.share_a_triangle(edge, side, is_gone) and edges.far_end(edge, side) == arc.neighbor)
      == (is_whole and (side == arc.edge or side == other))
  }

  claim other != arc.edge

  prove every side: EdgeId {
    not edges.share_a_triangle(edge, side, is_gone)
      or (edges.between(near, edges.far_end(edge, side)) >= 0
        and edges.between(far, edges.far_end(edge, side)) >= 0)
  }
}

// Each of an edge's triangles has a corner of its own, which isn't one of the edge's two ends.
pub proof fn triangles_fit(edges: Edges, edge: Size, is_kept: fn(Int) -> Bool) {
  require edge < edges.ends.size
  claim edges.triangles(edge, is_kept) + 2 <= edges.starts.size - 1

  corners_fit(edges, edge, is_kept, edges.starts.size - 1)
}

proof fn corners_fit(edges: Edges, edge: Size, is_kept: fn(Int) -> Bool, end: Size) {
  require edge < edges.ends.size
  claim range_list(0, end).count(node => edges.is_corner(edge, node, is_kept))
    <= end - Int(edges.ends[edge].0 < end) - Int(edges.ends[edge].1 < end)

  if end > 0 { corners_fit(edges, edge, is_kept, end - 1) }
}

// When an edge goes, each other side of its triangles loses one, and no other edge loses any.
pub proof fn loses_a_triangle(edges: Edges, edge: Size, was_gone: [Bool], peeled: Size) {
  require was_gone.size == edges.ends.size, edge < was_gone.size, peeled < was_gone.size
  require not was_gone[peeled], not was_gone[edge]

  spec is_gone = was_gone.with_item_at(peeled, true)
  spec is_shared = edges.share_a_triangle(peeled, edge, is_gone)
  claim edges.triangles_standing(edge, is_gone)
    == edges.triangles_standing(edge, was_gone) - Int(is_shared)

  spec corner = edges.far_end(edge, peeled)

  corners_differ_at(edges, edge, was_gone, is_gone, corner, is_shared, edges.starts.size - 1)
}

proof fn corners_differ_at(
  edges: Edges,
  edge: Size,
  was_gone: [Bool],
  is_gone: [Bool],
  corner: Int,
  is_lost: Bool,
  end: Size,
) {
  require every node in 0..end {
    Int(edges.is_corner(edge, node, side => is_gone.get(side) == false))
      == Int(edges.is_corner(edge, node, side => was_gone.get(side) == false))
        - Int(is_lost and node == corner)
  }

  claim range_list(0, end)
      .count(node => edges.is_corner(edge, node, side => is_gone.get(side) == false))
    == range_list(0, end)
        .count(node => edges.is_corner(edge, node, side => was_gone.get(side) == false))
      - Int(is_lost and 0 <= corner < end)

  if end > 0 {
    corners_differ_at(edges, edge, was_gone, is_gone, corner, is_lost, end - 1)
  }
}

pub proof fn has_a_triangle(edges: Edges, edge: Size, side: Size, is_gone: [Bool]) {
  claim not edges.share_a_triangle(edge, side, is_gone)
    or edges.triangles_standing(edge, is_gone) > 0

  if edges.share_a_triangle(edge, side, is_gone) {
    spec corner = edges.far_end(edge, side)
    prove range_list(0, edges.starts.size - 1)[corner] == corner
  }
}

// Any two sides of a triangle lead to the third.
pub proof fn sides_take_turns(edges: Edges, first: Int, second: Int) {
  spec third = edges.third_side(first, second)
  claim if third >= 0 {
    edges.third_side(second, first) == third
      and edges.third_side(first, third) == second
      and edges.third_side(third, first) == second
      and edges.third_side(second, third) == first
      and edges.third_side(third, second) == first
      and first != second
      and first != third
      and second != third
  }
}
