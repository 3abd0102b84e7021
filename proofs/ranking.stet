part of ranking

// Whether the queue has the place of each node that's unsettled, apart from one that's being moved.
spec fn Ranking.is_waiting_but(self, moving: Id?, queue: Heap<Place>) -> Bool {
  every node, place in @places {
    place.node == moving
      or if @is_queued[node] { queue.items().has(place) } else { @is_settled(place.node) }
  }
}

spec fn Tally.is_after_move(self, before: Tally, own: Place, from: Place, to: Place) -> Bool {
  @later == before.later - Int(is_before(own, from)) + Int(is_before(own, to))
    and @support == before.support - Int(from.core >= own.core) + Int(to.core >= own.core)
}

// Moving one node changes a count by that node's share, and only in a row that has it.
proof fn counts_after_move(row: [Id], places: [Place], to: Place, own: Place) {
  require has_no_repeats(row), to.node < places.size

  spec from = places[to.node]
  spec moved = places.with_item_at(to.node, to)
  claim count_later(row, moved, own)
    == count_later(row, places, own)
      + if row.has(to.node) { Int(is_before(own, to)) - Int(is_before(own, from)) } else { 0 }
  claim count_as_deep(row, moved, own.core)
    == count_as_deep(row, places, own.core)
      + if row.has(to.node) { Int(to.core >= own.core) - Int(from.core >= own.core) } else { 0 }

  if row.size > 0 { counts_after_move(row[..row.size - 1], places, to, own) }
}
