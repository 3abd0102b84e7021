part of cores

// The neighbors that haven't been peeled.
spec fn count_left(row: [Id], peel: Peel) -> Int {
  row.count(node => node < peel.is_peeled.size and not peel.is_peeled[node])
}

// The neighbors that come after a place, or will once they're peeled.
spec fn count_to_come(row: [Id], peel: Peel, places: [Place], own: Place) -> Int {
  row.count(
    node => node < peel.is_peeled.size
      and node < places.size
      and (not peel.is_peeled[node] or is_before(own, places[node]))
  )
}

// The neighbors that may yet turn out to be k deep.
spec fn count_in_reach(row: [Id], peel: Peel, k: Int) -> Int {
  row.count(
    node => node < peel.is_peeled.size and (not peel.is_peeled[node] or peel.strengths[node] >= k)
  )
}

// What's true of each node all through a fresh run, which leaves it settled at the end.
spec fn is_on_course(node: Int, row: [Id], peel: Peel, places: [Place]) -> Bool {
  0 <= node < peel.strengths.size
    and node < places.size
    and peel.strengths[node] <= count_in_reach(row, peel, peel.strengths[node])
    and if peel.is_peeled[node] {
      places[node].node == node
        and places[node].core == peel.strengths[node]
        and places[node].round <= peel.peeled_count
        and places[node].core <= peel.level
        and count_to_come(row, peel, places, places[node]) <= places[node].core
    } else {
      count_left(row, peel) <= peel.strengths[node]
    }
}

// Peeling one node, and weakening its neighbors, keeps every node on course.
proof fn stays_on_course(
  graph: Adjacency,
  node: Size,
  peeled: Id,
  before: Peel,
  places_before: [Place],
  after: Peel,
  places: [Place],
) {
  require node < graph.rows.size, peeled < graph.rows.size
  require places_before.size == graph.rows.size,
    before.strengths.size == graph.rows.size,
    after.strengths.size == graph.rows.size
  require every id, row in graph.rows { is_on_course(id, row, before, places_before) }
  require not before.is_peeled[peeled],
    after.is_peeled == before.is_peeled.with_item_at(peeled, true)
  require after.level >= before.level,
    after.level == before.strengths[peeled],
    after.peeled_count == before.peeled_count + 1
  require places == places_before.with_item_at(peeled, Place {
    core: before.strengths[peeled],
    round: after.peeled_count,
    node: peeled,
  })

  require every other, strength in before.strengths {
    after.strengths[other]
      == strength - Int(strength > after.level and any item in graph.rows[peeled] { item == other })
  }

  claim is_on_course(node, graph.rows[node], after, places)

  spec row = graph.rows[node]
  if node == peeled {
    prove count_to_come(row, after, places, places[node]) <= count_left(row, before)
  }
}

proof fn counts_after_removal(row: [Id], removed: Id, old_row: [Id], places: [Place], own: Place) {
  require is_permutation(row + [removed], old_row), removed < places.size
  claim count_later(old_row, places, own)
    == count_later(row, places, own) + Int(is_before(own, places[removed]))
  claim count_as_deep(old_row, places, own.core)
    == count_as_deep(row, places, own.core) + Int(places[removed].core >= own.core)
}
