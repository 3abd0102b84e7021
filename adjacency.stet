// An undirected graph whose nodes are numbered from 0, with no self-loops or repeated edges.

part proofs/adjacency

import ./counters { count_edge, counter_is_full }
import ./proofs/lists { has_no_repeats }

pub type Id = u32

// Row n lists the neighbors of node n, in no particular order.
pub type Adjacency { pub readonly rows: List<List<Id>> = [], pub readonly edge_count: Size = 0 }
  claim is_undirected(@rows)
  claim 2 * @edge_count == @rows.sum(row => row.size)

pub spec fn is_undirected(rows: [List<Id>]) -> Bool {
  every a, row in rows {
    has_no_repeats(row) and every b in row {
      b < rows.size and b != a and any c in rows[b] { c == a }
    }
  }
}

pub spec fn Adjacency.joins(self, a: Id, b: Id) -> Bool { a < @rows.size and @rows[a].has(b) }

pub fn Adjacency.new(node_count: Size) -> Adjacency {
  claim result.rows.size == node_count and every row in result.rows { row.is_empty() }

  Adjacency { rows: List.filled(node_count, List<Id>()) }
}

pub fn Adjacency.of(node_count: Size, edges: [(Id, Id)]) -> Adjacency {
  require node_count <= 1 << 32
  require edges.all(((a, b)) => a < node_count and b < node_count and a != b)
  claim result.rows.size == node_count
  claim every a: Id, b: Id {
    result.joins(a, b) == (edges.has((a, b)) or edges.has((b, a)))
  }

  claim never panics

  // Each row is allocated once, at its full size.
  var degrees = List.filled(node_count, 0)
  for (a, b) in edges {
    degrees[a] += 1
    degrees[b] += 1
  }

  var rows = List.filled(node_count, List<Id>())
  for node, degree in degrees { rows[node].reserve(degree) }

  // Repeats are dropped afterward, since looking for each edge would search a row each time.
  for at, (a, b) in edges {
    invariant are_rows_of(rows, edges[..at]) and rows.size == node_count
    invariant rows.sum(row => row.size) == 2 * at

    rows[a].push(b)
    rows[b].push(a)
  }

  var is_seen = List.filled(node_count, false)
  for node in 0..node_count {
    invariant are_rows_of(rows, edges) and rows.size == node_count
    invariant rows.sum(row => row.size) <= 2 * edges.size

    drop_repeats(edit rows[node], edit is_seen)
  }

  proof rows_are_undirected(rows, edges)
  proof arcs_pair_up(rows)
  edge_count = rows.sum(row => row.size) / 2
  Adjacency { rows, edge_count }
}

// Keeps the first mention of each neighbor. `is_seen` is all false, before and after.
fn drop_repeats(edit row: List<Id>, edit is_seen: [Bool]) {
  proved require every id in row { id < is_seen.size }
  proved require every mark in is_seen { not mark }
  claim has_no_repeats(row) and row.size <= old row.size
  claim every id: Id { row.has(id) == (old row).has(id) }
  claim every mark in is_seen { not mark }
  claim never panics

  var kept = 0
  for at in 0..row.size {
    invariant kept <= at and row.size == old row.size and row[at..] == (old row)[at..]
    invariant has_no_repeats(row[..kept])

    // The neighbors that have been passed are just those that are kept, and those that are marked.
    invariant every id: Id {
      row[..kept].has(id) == (old row)[..at].has(id)
        and row[..kept].has(id) == (is_seen.get(id) == true)
    }

    neighbor = row[at]
    if is_seen[neighbor] { continue }
    is_seen[neighbor] = true
    row[kept] = neighbor
    kept += 1
  }

  // A copy gives back the room that the repeats took.
  if kept < row.size { row = copy row[..kept] }
  for at, neighbor in row {
    invariant every id, mark in is_seen {
      not mark or any left in row[at..] { left == id }
    }

    is_seen[neighbor] = false
  }
}

pub fn Adjacency.add_node(edit self) {
  claim @rows == old @rows + [[]]

  @rows.push([])
}

// Searches the shorter of the two rows, so that a hub's many neighbors cost nothing.
pub fn Adjacency.has_edge(self, a: Id, b: Id) -> Bool {
  claim result == @joins(a, b) and result == @joins(b, a)

  if @rows[a].size <= @rows[b].size { @rows[a].has(b) } else { @rows[b].has(a) }
}

// Returns false if the edge was already there.
pub fn Adjacency.add_edge(edit self, a: Id, b: Id) -> ignorable Bool {
  require a < @rows.size, b < @rows.size, a != b
  claim result == not (old self).joins(a, b)
  claim @rows
    == if result {
      (old @rows).with_item_at(a, (old @rows)[a] + [b]).with_item_at(b, (old @rows)[b] + [a])
    } else {
      old @rows
    }

  claim every x: Id, y: Id {
    @joins(x, y) == ((old self).joins(x, y) or (x, y) == (a, b) or (x, y) == (b, a))
  }

  claim never panics except [counter_is_full]

  if @has_edge(a, b) { return false }
  @rows[a].push(b)
  @rows[b].push(a)
  @edge_count = count_edge(@edge_count)
  true
}

// Returns false if there was no such edge.
pub fn Adjacency.remove_edge(edit self, a: Id, b: Id) -> ignorable Bool {
  require a < @rows.size, b < @rows.size
  claim result == (old self).joins(a, b)
  claim @rows.size == old @rows.size
  claim every node, row in @rows {
    if not result or (node != a and node != b) { row == (old @rows)[node] }
  }

  claim if result {
    is_permutation(@rows[a] + [b], (old @rows)[a])
      and is_permutation(@rows[b] + [a], (old @rows)[b])
  }

  claim every x: Id, y: Id {
    @joins(x, y) == ((old self).joins(x, y) and (x, y) != (a, b) and (x, y) != (b, a))
  }

  if not @has_edge(a, b) { return false }
  drop_neighbor(edit @rows[a], b)
  drop_neighbor(edit @rows[b], a)
  @edge_count -= 1
  true
}

fn drop_neighbor(edit row: List<Id>, neighbor: Id) {
  proved require has_no_repeats(row)
  claim has_no_repeats(row) and is_permutation(row + [neighbor], old row)
  claim every id: Id { row.has(id) == ((old row).has(id) and id != neighbor) }

  at = row.find(neighbor) else panic("an edge is in the rows of both its ends")
  row.swap_remove(at)
}

// A node isn't its own neighbor, so its neighbors can be counted in 32 bits.
pub proof fn degree_fits(graph: Adjacency, node: Id) {
  require node < graph.rows.size
  claim graph.rows[node].size < 1 << 32

  pigeonhole_in_range(graph.rows[node] + [node], id => id, 0, 1 << 32)
}
