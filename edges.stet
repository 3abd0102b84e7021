// Numbers a graph's edges, and finds the triangles that they form.

part shortlists, proofs/edges, proofs/triangles, proofs/counting, proofs/shortlists

import ./adjacency { Adjacency, Id }
import ./proofs/lists { has_no_repeats, strictly_rises }

pub type EdgeId = u32

// One direction of an edge. A node's row has the arcs that lead from it.
pub data Arc { neighbor: Id, edge: EdgeId }

pub type Edges {
  // Each edge's two nodes, the lower id first. The list is sorted.
  pub readonly ends: List<(Id, Id)>,
  // Node n's arcs are from starts[n] to starts[n + 1], sorted by neighbor.
  starts: List<Size>,
  arcs: List<Arc>,
  // All the triangles of some of the edges.
  shortlists: Map<EdgeId, List<Sides>> = Map(),
}
  claim @starts.size > 0 and are_edges(@ends, @starts.size - 1)
  claim every node in 0..@starts.size - 1 {
    is_row_at(@arcs, @starts[node], @starts[node + 1], node, @ends)
  }
  claim every edge, shortlist in @shortlists { is_shortlist(shortlist, edge, @ends) }

pub fn Edges.of(graph: Adjacency) -> Edges {
  claim result.node_count() == graph.rows.size and result.ends.size == graph.edge_count
  claim every a: Id, b: Id { result.ends.has((a, b)) == (a < b and graph.joins(a, b)) }
  claim never panics except [too_many_edges]

  var arcs = List.filled(2 * graph.edge_count, Arc { neighbor: 0, edge: 0 })
  var starts: List<Size> = [0]
  for node, row in graph.rows {
    invariant has_room(starts, graph.rows[..node])

    starts.push(starts[node] + row.size)
  }

  // A node gets its arcs to lower nodes first, on their turns, so each row comes out sorted.
  var ends = List<(Id, Id)>(), next_free = copy starts
  for low, row in graph.rows {
    invariant are_edges(ends, graph.rows.size) and is_listed_before(ends, graph, low, 0)
    invariant is_laid_out(arcs, starts, next_free, ends)
    invariant next_free.sum() == starts.sum() + 2 * ends.size and next_free.last() == starts.last()

    higher = row.filter(neighbor => neighbor > low).sorted()
    prove strictly_rises(higher)
    prove every id: Id { higher.has(id) == (id > low and row.has(id)) }
    for at, high in higher {
      invariant are_edges(ends, graph.rows.size)
      invariant is_listed_before(
        ends,
        graph,
        low,
        if at < higher.size { Int(higher[at]) } else { 1 << 32 },
      )
      invariant is_laid_out(arcs, starts, next_free, ends)
      invariant next_free.sum() == starts.sum() + 2 * ends.size
        and next_free.last() == starts.last()

      spec ends_before = ends
      spec arcs_before = arcs
      spec free_before = next_free
      proof row_has_room(graph, arcs[starts[low]..next_free[low]], Id(low), high, ends)
      proof row_has_room(graph, arcs[starts[high]..next_free[high]], high, Id(low), ends)
      edge = EdgeId.of(ends.size) else too_many_edges(ends.size)
      ends.push((Id(low), high))
      arcs[next_free[low]] = Arc { neighbor: high, edge }
      arcs[next_free[high]] = Arc { neighbor: Id(low), edge }
      next_free[low] += 1
      next_free[high] += 1
      prove every node in 0..graph.rows.size {
        is_row_at(arcs, starts[node], next_free[node], node, ends)
      } by {
        stays_laid_out(arcs_before, starts, free_before, ends_before, Id(low), high, node)
      }
    }
  }

  prove every node in 0..graph.rows.size { next_free[node] == starts[node + 1] } by {
    row_is_full(graph, arcs[starts[node]..next_free[node]], node, ends)
  }

  prove next_free == starts[1..] + [starts[graph.rows.size]]
  Edges { ends, starts, arcs }
}

// This is the one panic that the claims about listing and ranking edges allow, so its caller has to
// prove that it doesn't give up early.
pub fn too_many_edges(numbered: Size) -> never {
  proved require numbered >= 1 << 32

  panic("only {numbered} edges can be listed or ranked")
}

pub fn Edges.node_count(self) -> Size { @starts.size - 1 }

pub fn Edges.arcs_of(self, node: Id) -> [Arc] {
  claim is_ascending(result) and @are_arcs_of(result, node) and result.size == @degree(node)

  @arcs[@starts[node]..@starts[Int(node) + 1]]
}

pub fn Edges.find(self, a: Id, b: Id) -> EdgeId? {
  require a < @node_count()
  claim if result is some(edge) { edge == @between(a, b) } else { @between(a, b) < 0 }
  claim never panics

  row = @arcs_of(a)
  arc = try row.get(seek(row, 0, b))
  if arc.neighbor == b { arc.edge } else { none }
}

// Returns the ends of these edges, each once and in order.
pub fn Edges.nodes_of(self, edges: [EdgeId]) -> List<Id> {
  require edges.all(edge => edge < @ends.size)
  claim every node: Id {
    result.has(node) == any edge in edges { @ends[edge].0 == node or @ends[edge].1 == node }
  }

  claim strictly_rises(result)
  claim terminates
  claim never panics

  var nodes = edges.map(edge => @ends[edge].0) + edges.map(edge => @ends[edge].1)
  nodes.sort()
  nodes.dedup()
  nodes
}

// Returns the position of the first arc, at `from` or later, whose neighbor is at least `wanted`.
// Its stride doubles, so it's quick whether that arc is the next one or far along a hub's row.
inline fn seek(row: [Arc], from: Int, wanted: Id) -> Int {
  proved require is_ascending(row) and 0 <= from <= row.size
  claim from <= result <= row.size
  claim every at in from..row.size { (row[at].neighbor < wanted) == (at < result) }

  var low = from, high = from, stride = 1
  while high < row.size and row[high].neighbor < wanted {
    low = high + 1
    high += stride
    stride *= 2
  }

  if low == high { return low }
  low + row[low..min(high, row.size)].partition_point(arc => arc.neighbor < wanted)
}

// Replaces `found` with the other two sides of each of this edge's triangles, leaving out those
// that have lost a side. Its helpers are inline, since it's called for nearly every edge.
pub fn Edges.find_triangles(self, edge: EdgeId, is_gone: [Bool], edit found: List<EdgeId>) {
  proved require edge < @ends.size and is_gone.size == @ends.size
  claim @are_standing_sides(found, edge, is_gone)
  claim never panics

  found.clear()
  if @shortlists.get(edge) is some(shortlist) {
    @read_shortlist(edge, shortlist, is_gone, edit found)
  } else {
    @search_rows(edge, is_gone, edit found)
  }
}

// Finds an edge's triangles by reading the shorter row of its two ends, and seeking each of those
// neighbors in the longer.
inline fn Edges.search_rows(self, edge: EdgeId, is_gone: [Bool], edit found: List<EdgeId>) {
  proved require edge < @ends.size and is_gone.size == @ends.size and found.is_empty()
  claim @are_standing_sides(found, edge, is_gone)
  claim never panics

  (quiet, busy) = @quieter_first(edge)
  shorter = @arcs_of(quiet)
  longer = @arcs_of(busy)

  var at = 0
  for done, arc in shorter {
    invariant every passed in longer[..at] { passed.neighbor < next_neighbor(shorter, done) }
    invariant has_no_repeats(found)
    invariant every side: EdgeId {
      found.has(side)
        == (@share_a_triangle(edge, side, is_gone)
          and @far_end(edge, side) < next_neighbor(shorter, done))
    }

    proof sides_at_an_arc(self, edge, is_gone, quiet, busy, shorter, done)
    if is_gone[arc.edge] { continue }
    at = seek(longer, at, arc.neighbor)
    other = longer.get(at) else break
    if other.neighbor == arc.neighbor and not is_gone[other.edge] {
      found.push(arc.edge)
      found.push(other.edge)
    }
  }
}

// Returns an edge's two ends, beginning with the one that has the shorter row.
inline fn Edges.quieter_first(self, edge: EdgeId) -> (Id, Id) {
  (a, b) = @ends[edge]
  if @arcs_of(a).size <= @arcs_of(b).size { (a, b) } else { (b, a) }
}

// Returns the number of triangles that each edge is in.
pub fn Edges.count_triangles(self) -> List<u32> {
  require @node_count() < 1 << 32
  claim @are_counts(result)
  claim never panics

  var counts = List.filled(@ends.size, u32(0)), visits: Visits = proof_only([])
  @visit_triangles(edit visits, (a, b, c) => {
    invariant counts == visits

    counts[a] += 1
    counts[b] += 1
    counts[c] += 1
  })

  counts
}

// How often each edge has been visited so far, for a closure's invariant to refer to.
type Visits = ProofOnly<List<u32>>

// Calls `visit` once with the three sides of each triangle. It's inline so that a caller's proof
// can follow its closure.
inline fn Edges.visit_triangles(self, edit visits: Visits, visit: fn(EdgeId, EdgeId, EdgeId)) {
  require @node_count() < 1 << 32
  claim @are_counts(visits)

  upward = List.filled_by(@node_count(), node => @upward_arcs(Id(node)))
  prove @is_oriented(upward)
  visits = proof_only(@ends.map(_ => u32(0)))
  var edge_to = List<EdgeId?>.filled(upward.size, none)
  for node, row in upward {
    invariant @is_counted_to(visits, upward, node, 0, 0)

    for at, arc in row {
      invariant is_marked(edge_to, row[..at]) and edge_to.size == upward.size

      edge_to[arc.neighbor] = arc.edge
    }

    arcs = @arcs_of(Id(node))
    proof begins_a_row(self, visits, upward, node, arcs)
    for at, first in arcs {
      invariant @is_counted_to(visits, upward, node, next_neighbor(arcs, at), 0)

      // A triangle is found where the rows of its two quieter nodes meet. The longer row is marked
      // and the shorter is read, so that a busy node's row isn't read for each of its neighbors.
      onward = upward[first.neighbor]
      proof points_one_way(self, upward, node, first.neighbor)
      if (onward.size, Int(first.neighbor)) < (row.size, node) {
        for j, second in onward {
          invariant @is_counted_to(visits, upward, node, first.neighbor, j)

          prove every edge in 0..@ends.size { @is_step(edge, upward, edge_to, node, first, j) } by {
            counts_one_more(self, edge, upward, edge_to, node, first, j)
          }

          third = edge_to[second.neighbor] else continue
          visit(first.edge, second.edge, third)
          visits = proof_only(one_more(one_more(one_more(visits, first.edge), second.edge), third))
        }
      }

      proof ends_an_arc(self, visits, upward, node, arcs, at)
    }

    proof ends_a_row(self, visits, upward, node)
    for at, arc in row {
      invariant every other, edge in edge_to {
        edge is none or any left in row[at..] { left.neighbor == other }
      }

      edge_to[arc.neighbor] = none
    }
  }

  prove every edge, count in visits { count == @triangles(edge, _ => true) } by {
    all_are_counted(self, edge, upward)
  }
}

// Each edge is only followed toward its busier node. That finds each triangle once, and leaves no
// node with more than about the square root of the edges to follow.
fn Edges.upward_arcs(self, node: Id) -> List<Arc> {
  require node < @node_count()
  claim @are_upward_arcs(result, node)
  claim never panics

  own = (@arcs_of(node).size, node)
  @arcs_of(node).filter(arc => own < (@arcs_of(arc.neighbor).size, arc.neighbor))
}

// The claims are written in terms of these definitions, which are never compiled.

// The number of the edge between two nodes, or -1 if there's none.
pub spec fn Edges.between(self, a: Int, b: Int) -> Int {
  opaque

  claim -1 <= result < @ends.size
  claim result < 0 or is_between(@ends[result], a, b)
  claim every edge, pair in @ends { edge == result or not is_between(pair, a, b) }

  @ends.find_where(pair => is_between(pair, a, b)) else -1
}

// The edge that makes a triangle with these two, or -1 if there's none.
pub spec fn Edges.third_side(self, first: Int, second: Int) -> Int {
  if not (0 <= first < @ends.size and 0 <= second < @ends.size) { return -1 }
  (a, b) = @ends[first]
  (c, d) = @ends[second]
  if a == c { return @between(b, d) }
  if a == d { return @between(b, c) }
  if b == c { return @between(a, d) }
  if b == d { @between(a, c) } else { -1 }
}

// Whether an edge is in a triangle with this side and another, neither of which is gone.
pub spec fn Edges.share_a_triangle(self, edge: Int, side: Int, is_gone: [Bool]) -> Bool {
  third = @third_side(edge, side)
  is_gone.size == @ends.size and third >= 0 and not is_gone[side] and not is_gone[third]
}

// Whether these are just the sides that share such a triangle with an edge, each once.
pub spec fn Edges.are_standing_sides(self, sides: [EdgeId], edge: Int, is_gone: [Bool]) -> Bool {
  has_no_repeats(sides)
    and every side: EdgeId { sides.has(side) == @share_a_triangle(edge, side, is_gone) }
}

// Whether this node makes a triangle with an edge, by two sides that are both kept.
pub spec fn Edges.is_corner(self, edge: Int, node: Int, is_kept: fn(Int) -> Bool) -> Bool {
  if not (0 <= edge < @ends.size) { return false }
  one_side = @between(@ends[edge].0, node)
  other_side = @between(@ends[edge].1, node)
  one_side >= 0 and other_side >= 0 and is_kept(one_side) and is_kept(other_side)
}

// How many triangles an edge makes with the edges that are kept.
pub spec fn Edges.triangles(self, edge: Int, is_kept: fn(Int) -> Bool) -> Int {
  range_list(0, @starts.size - 1).count(node => @is_corner(edge, node, is_kept))
}

pub spec fn Edges.triangles_standing(self, edge: Int, is_gone: [Bool]) -> Int {
  @triangles(edge, side => is_gone.get(side) == false)
}
