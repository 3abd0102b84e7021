part of edges

// Whether each edge is listed once, with its lower node first, and they're in order.
spec fn are_edges(ends: [(Id, Id)], node_count: Int) -> Bool {
  ends.size <= 1 << 32
    and (every (a, b) in ends { a < b < node_count })
    and every j in 0..ends.size {
      every i in 0..j {
        ends[i].0 < ends[j].0 or (ends[i].0 == ends[j].0 and ends[i].1 < ends[j].1)
      }
    }
}

spec fn is_between(edge: (Id, Id), a: Int, b: Int) -> Bool {
  (edge.0 == a and edge.1 == b) or (edge.0 == b and edge.1 == a)
}

spec fn is_ascending(row: [Arc]) -> Bool {
  every j in 0..row.size {
    every i in 0..j { row[i].neighbor < row[j].neighbor }
  }
}

// Whether a row has an arc for each of a node's edges, and no others, sorted by neighbor.
spec fn is_row(row: [Arc], node: Int, ends: [(Id, Id)]) -> Bool {
  is_ascending(row)
    and (every arc in row {
      arc.edge < ends.size and is_between(ends[arc.edge], node, arc.neighbor)
    })
    and every edge, (a, b) in ends {
      (a != node and b != node) or any arc in row { arc.edge == edge }
    }
}

spec fn is_row_at(arcs: [Arc], start: Int, end: Int, node: Int, ends: [(Id, Id)]) -> Bool {
  0 <= start <= end <= arcs.size and is_row(arcs[start..end], node, ends)
}

// Whether each row has a range of its own size.
spec fn has_room(starts: [Size], rows: [List<Id>]) -> Bool {
  starts.size == rows.size + 1
    and starts[0] == 0
    and starts[rows.size] == rows.sum(row => row.size)
    and (every node, row in rows { starts[node + 1] == starts[node] + row.size })
    and every j in 0..starts.size {
      every i in 0..j { starts[i] <= starts[j] }
    }
}

// Whether these are just the graph's edges that sort before (low, high).
spec fn is_listed_before(ends: [(Id, Id)], graph: Adjacency, low: Int, high: Int) -> Bool {
  every a: Id, b: Id {
    ends.has((a, b)) == (a < b and graph.joins(a, b) and (a < low or (a == low and b < high)))
  }
}

// Whether the part of each node's range that has been filled is its row, for the edges so far.
spec fn is_laid_out(arcs: [Arc], starts: [Size], next_free: [Size], ends: [(Id, Id)]) -> Bool {
  next_free.size == starts.size and every node in 0..starts.size - 1 {
    next_free[node] <= starts[node + 1]
      and is_row_at(arcs, starts[node], next_free[node], node, ends)
  }
}

proof fn row_has_room(graph: Adjacency, row: [Arc], node: Id, missing: Id, ends: [(Id, Id)]) {
  require is_row(row, node, ends), graph.joins(node, missing)
  require every (a, b) in ends { graph.joins(a, b) and not is_between((a, b), node, missing) }
  claim row.size < graph.rows[node].size

  spec longer = row + [Arc { neighbor: missing, edge: 0 }]
  pigeonhole(longer, arc => arc.neighbor, graph.rows[node])
}

proof fn row_is_full(graph: Adjacency, row: [Arc], node: Size, ends: [(Id, Id)]) {
  require node < graph.rows.size, is_row(row, node, ends)
  require is_listed_before(ends, graph, graph.rows.size, 0)
  claim row.size >= graph.rows[node].size

  spec neighbors = row.map(arc => arc.neighbor)

  pigeonhole(graph.rows[node], id => id, neighbors)
}

// Adding the next edge at the ends of its two rows keeps every row right.
proof fn stays_laid_out(
  arcs: [Arc],
  starts: [Size],
  next_free: [Size],
  ends: [(Id, Id)],
  low: Id,
  high: Id,
  node: Size,
) {
  require low < high < starts.size - 1, node < starts.size - 1, ends.size < 1 << 32
  require every j in 0..starts.size {
    every i in 0..j { starts[i] <= starts[j] }
  }

  require is_laid_out(arcs, starts, next_free, ends)
  require next_free[low] < starts[low + 1] <= arcs.size,
    next_free[high] < starts[high + 1] <= arcs.size
  require every (a, b) in ends { a < b and (a < low or (a == low and b < high)) }

  spec edge = EdgeId(ends.size)
  spec written = arcs
    .with_item_at(next_free[low], Arc { neighbor: high, edge })
    .with_item_at(next_free[high], Arc { neighbor: low, edge })
  spec end = next_free[node] + Int(node == low or node == high)
  claim is_row_at(written, starts[node], end, node, ends + [(low, high)])
}
