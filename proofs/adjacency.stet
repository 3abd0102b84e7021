part of adjacency

// Whether the rows have both directions of each of these edges, perhaps many times, and no others.
spec fn are_rows_of(rows: [List<Id>], edges: [(Id, Id)]) -> Bool {
  every a: Id, b: Id {
    (a < rows.size and rows[a].has(b)) == (edges.has((a, b)) or edges.has((b, a)))
  }
}

proof fn rows_are_undirected(rows: [List<Id>], edges: [(Id, Id)]) {
  require are_rows_of(rows, edges), every (a, b) in edges { a != b }
  require every row in rows { has_no_repeats(row) }
  require rows.size <= 1 << 32
  claim is_undirected(rows)
}

// Each edge is in the rows of both its ends, so their sizes add up to an even number.
proof fn arcs_pair_up(rows: [List<Id>]) {
  require is_undirected(rows)
  claim rows.sum(row => row.size) % 2 == 0

  arcs_below_pair_up(rows, rows.size)
}

spec fn count_below(row: [Id], end: Int) -> Int { row.count(id => id < end) }

proof fn arcs_below_pair_up(rows: [List<Id>], end: Int) {
  require is_undirected(rows), 0 <= end <= rows.size
  claim rows[..end].sum(row => count_below(row, end)) % 2 == 0

  if end > 0 {
    arcs_below_pair_up(rows, end - 1)
    arcs_mirror(rows, end - 1, end - 1)
  }
}

// The first rows have as many arcs to a node as it has to them.
proof fn arcs_mirror(rows: [List<Id>], node: Int, end: Int) {
  require is_undirected(rows), 0 <= end <= node < rows.size
  claim rows[..end].sum(row => count_below(row, node + 1))
    == rows[..end].sum(row => count_below(row, node)) + count_below(rows[node], end)

  if end > 0 {
    arcs_mirror(rows, node, end - 1)

    // The last of those rows has the node just if the node's row has it.
    one_more_below(rows[end - 1], node)
    one_more_below(rows[node], end - 1)
  }
}

proof fn one_more_below(row: [Id], end: Int) {
  require has_no_repeats(row)
  claim count_below(row, end + 1) == count_below(row, end) + Int(any id in row { id == end })

  if row.size > 0 { one_more_below(row[..row.size - 1], end) }
}
