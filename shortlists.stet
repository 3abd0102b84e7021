// An edge between two busy nodes may have only a few triangles, and searching their rows for those
// takes far longer than they're worth. So such an edge is given a shortlist of them.

part of edges

// A search is wasteful if it reads at least this many arcs for each triangle that it finds.
const wasteful_search = 32

// The shortlists hold at most this many triangles for each edge of the graph, so that memory
// doesn't grow with the triangles.
const room_per_edge = 4

// Making them takes about as long as reading this many arcs for each edge of the graph, and one
// for each of its triangles.
const cost_per_edge = 8

// The other two sides of one of an edge's triangles, at its lower end and then at its higher.
type Sides = (EdgeId, EdgeId)

// Makes `find_triangles` quick for the edges at which it would waste the most. `counts` has the
// number of triangles that each edge is in.
pub fn Edges.make_shortlists(edit self, counts: [u32]) {
  require @node_count() < 1 << 32
  proved require @are_counts(counts)
  claim @ends == old @ends and @node_count() == (old self).node_count() and @are_counts(counts)
  claim every a: Int, b: Int { @between(a, b) == (old self).between(a, b) }
  claim terminates
  claim never panics

  chosen = @worth_listing(counts)
  if chosen.is_empty() { return }

  var shortlists = Map<EdgeId, List<Sides>>()
  triangles = @triangles_of(chosen)
  for group in triangles.chunks_by(((edge, _)) => edge) {
    edge = group[0].0
    var shortlist = group.map(((_, sides)) => sides)
    shortlist.sort()
    shortlist.dedup()

    // This test always passes. It's here so that no answer depends on how the list was found.
    if shortlist.all(sides => is_triangle(@ends, edge, sides)) and shortlist.size == counts[edge] {
      proof lists_them_all(self, edge, shortlist)
      shortlists[edge] = shortlist
    }
  }

  @shortlists = shortlists
}

// Finds the triangles of an edge that has a shortlist.
inline fn Edges.read_shortlist(
  self,
  edge: EdgeId,
  shortlist: [Sides],
  is_gone: [Bool],
  edit found: List<EdgeId>,
) {
  proved require edge < @ends.size and is_gone.size == @ends.size and found.is_empty()
  proved require is_shortlist(shortlist, edge, @ends)
  claim @are_standing_sides(found, edge, is_gone)
  claim never panics

  proof sides_meet(self, edge)
  for done, (one, other) in shortlist {
    invariant has_no_repeats(found)
    invariant every side: EdgeId {
      found.has(side) == any (a, b) in shortlist[..done] {
        (side == a or side == b) and not is_gone[a] and not is_gone[b]
      }
    }

    if not is_gone[one] and not is_gone[other] { found.extend([one, other]) }
  }
}

// Returns the edges whose searches are the most wasteful, as many as there's room for, or none if
// listing their triangles would cost more than it saves.
fn Edges.worth_listing(self, counts: [u32]) -> List<EdgeId> {
  proved require counts.size == @ends.size
  claim every edge in result { edge < @ends.size }
  claim never panics

  var wasteful = List<EdgeId>()
  for edge, count in counts {
    if count > 0 and @search_size(EdgeId(edge)) / count >= wasteful_search {
      wasteful.push(EdgeId(edge))
    }
  }

  wasteful.sort_by_int(edge => -@search_size(edge) / counts[edge])
  var chosen = List<EdgeId>(), room = room_per_edge * @ends.size
  for edge in wasteful {
    if counts[edge] > room { break }
    chosen.push(edge)
    room -= counts[edge]
  }

  saving = chosen.sum(edge => i128(@search_size(edge)))
  cost = cost_per_edge * @ends.size + counts.sum(count => i128(count)) / 3
  if saving > cost { chosen } else { [] }
}

// How many arcs `search_rows` reads for an edge.
fn Edges.search_size(self, edge: EdgeId) -> Size {
  (a, b) = @ends[edge]
  min(@arcs_of(a).size, @arcs_of(b).size)
}

// Returns each of these edges with the other sides of each of its triangles, sorted by edge.
fn Edges.triangles_of(self, chosen: [EdgeId]) -> List<(EdgeId, Sides)> {
  require @node_count() < 1 << 32
  proved require every edge in chosen { edge < @ends.size }
  claim never panics

  var is_chosen = List.filled(@ends.size, false), found = List<(EdgeId, Sides)>()
  for edge in chosen { is_chosen[edge] = true }
  var visits: Visits = proof_only([])
  @visit_triangles(edit visits, (a, b, c) => {
    for (edge, one, other) in [(a, b, c), (b, a, c), (c, a, b)] {
      // Edges are numbered in the order of their ends, so the side at the lower end comes first.
      if is_chosen[edge] { found.push((edge, (min(one, other), max(one, other)))) }
    }
  })

  found.sort_by_int(((edge, _)) => edge)
  found
}

// Whether two sides lead from the ends of an edge to the same corner.
fn is_triangle(ends: [(Id, Id)], edge: EdgeId, sides: Sides) -> Bool {
  if max(edge, max(sides.0, sides.1)) >= ends.size { return false }
  (low, high) = ends[edge]
  (a, b) = ends[sides.0]
  corner = if a == low { b } else { a }
  (a == low or b == low) and ends[sides.1] == (min(high, corner), max(high, corner))
}
