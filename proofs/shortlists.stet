part of edges

pub spec fn Edges.are_counts(self, counts: [u32]) -> Bool {
  counts.size == @ends.size and every edge, count in counts { count == @triangles(edge, _ => true) }
}

// Whether a list has each of an edge's triangles once, and nothing else.
spec fn is_shortlist(shortlist: [Sides], edge: EdgeId, ends: [(Id, Id)]) -> Bool {
  shortlist.all_distinct(sides => sides)
    and every sides: Sides { shortlist.has(sides) == meet(ends, edge, sides.0, sides.1) }
}

// Whether one side leads from an edge's lower end, and the other from its higher, to the same node.
spec fn meet(ends: [(Id, Id)], edge: EdgeId, one: EdgeId, other: EdgeId) -> Bool {
  edge < ends.size
    and one < ends.size
    and other < ends.size
    and is_between(ends[one], ends[edge].0, corner_of(ends, edge, one))
    and is_between(ends[other], ends[edge].1, corner_of(ends, edge, one))
}

spec fn corner_of(ends: [(Id, Id)], edge: EdgeId, one: EdgeId) -> Int {
  if max(edge, one) < ends.size { ends[one].0 + ends[one].1 - ends[edge].0 } else { -1 }
}

// Different triangles have different corners, so a list that's as long as the count has them all.
proof fn lists_them_all(edges: Edges, edge: EdgeId, shortlist: [Sides]) {
  spec ends = edges.ends

  require shortlist.all_distinct(sides => sides), edge < ends.size
  require every (one, other) in shortlist { meet(ends, edge, one, other) }
  require shortlist.size == edges.triangles(edge, _ => true)

  claim is_shortlist(shortlist, edge, ends)

  spec nodes = range_list(0, edges.starts.size - 1)
  spec corners = nodes.filter(node => edges.is_corner(edge, node, _ => true))
  prove every one: EdgeId, other: EdgeId {
    if meet(ends, edge, one, other) { corners.has(corner_of(ends, edge, one)) }
  } by {
    prove nodes[corner_of(ends, edge, one)] == corner_of(ends, edge, one)
  }

  pigeonhole(shortlist, sides => corner_of(ends, edge, sides.0), corners)
}

// Two edges are the other sides of an edge's triangle just if they meet, in one order or the other.
proof fn sides_meet(edges: Edges, edge: EdgeId) {
  claim every one: EdgeId, other: EdgeId {
    (edges.third_side(edge, one) == other)
      == (meet(edges.ends, edge, one, other) or meet(edges.ends, edge, other, one))
  }
}
