part of ranking

spec fn is_queue(entries: [Place], node_count: Int) -> Bool {
  is_heap(entries, is_before) and every entry in entries { entry.node < node_count }
}

// Whether this is the place of the earliest node that's waiting.
spec fn is_next(now: Place, places: [Place], is_queued: [Bool]) -> Bool {
  now.node < places.size
    and is_queued.size == places.size
    and places[now.node] == now
    and is_queued[now.node]
    and every node, place in places { not (is_queued[node] and is_before(place, now)) }
}

// A move queues its node and the neighbors that it overtakes, and no node that's ahead of it both
// before and after.
spec fn is_queued_by_move(
  row: [Id],
  places: [Place],
  to: Place,
  before: [Bool],
  after: [Bool],
) -> Bool {
  to.node < places.size
    and before.size == places.size
    and after.size == places.size
    and after[to.node]
    and (every node in row {
      node < places.size
        and (after[node]
          or not (is_before(places[to.node], places[node]) and is_before(places[node], to)))
    })
    and every node, place in places {
      if before[node] {
        after[node]
      } else {
        node == to.node
          or not after[node]
          or is_before(places[to.node], place)
          or is_before(to, place)
      }
    }
}

// Whether the queue has the place of each node that's unsettled, apart from one that's being moved.
spec fn Ranking.is_waiting_but(self, moving: Id?, queue: Heap<Place>) -> Bool {
  is_queue(queue.items(), @places.size) and every node, place in @places {
    place.node == moving
      or if @is_queued[node] { queue.items().has(place) } else { @is_settled(place.node) }
  }
}

spec fn Tally.is_after_move(self, before: Tally, own: Place, from: Place, to: Place) -> Bool {
  @later == before.later - Int(is_before(own, from)) + Int(is_before(own, to))
    and @support == before.support - Int(from.core >= own.core) + Int(to.core >= own.core)
}

// Moving one node changes a count by that node's share, and only in a row that has it.
proof fn counts_after_move(row: [Id], places: [Place], to: Place, own: Place) {
  require has_no_repeats(row), to.node < places.size

  spec from = places[to.node]
  spec moved = places.with_item_at(to.node, to)
  claim count_later(row, moved, own)
    == count_later(row, places, own)
      + if row.has(to.node) { Int(is_before(own, to)) - Int(is_before(own, from)) } else { 0 }
  claim count_as_deep(row, moved, own.core)
    == count_as_deep(row, places, own.core)
      + if row.has(to.node) { Int(to.core >= own.core) - Int(from.core >= own.core) } else { 0 }

  if row.size > 0 { counts_after_move(row[..row.size - 1], places, to, own) }
}

// A node can leave its first place once, and if that puts it on trial, it can be put back once.
spec fn moves_left(start: [Place], places: [Place], trial_round: Int) -> Int {
  claim result >= 0

  places.sum(place => if start.get(place.node) == place {
    2
  } else {
    Int(place.round == trial_round)
  })
}

// Whether one node has been moved, and nothing else has.
spec fn is_moved(before: Ranking, to: Place, after: Ranking) -> Bool {
  to.node < before.places.size and after.places == before.places.with_item_at(to.node, to)
}
