// After an addition, no node is ever dropped, and none is lifted twice.
//
// The replay passes through one shell in order, and `cursor` is the last place that it has passed.
// `start` has the places from before the repair, and `freed` has the nodes whose trials have failed
// but that haven't been put back yet.

part of ranking

spec fn is_rising(
  graph: Adjacency,
  start: [Place],
  ranking: Ranking,
  trial: Trial,
  freed: [Id],
  cursor: Place,
) -> Bool {
  spec places = ranking.places
  places.size == start.size
    and graph.rows.size == start.size
    and has_no_repeats(freed)
    and (every node in freed { node < places.size and places[node].round == trial.round })
    and (every node: Id { not trial.neighbors_left.has(node) or node < places.size })
    and keeps_order(start, places, trial.round)
    and every place in places {
      is_on_track(place.node, graph, start, ranking, trial, freed, cursor)
    }
}

// The lifted nodes are in the order that they had, so none has gained a later neighbor.
spec fn keeps_order(start: [Place], places: [Place], trial_round: Int) -> Bool {
  places.size == start.size and every i, a in places {
    every j, b in places {
      not (a.round == trial_round and b.round == trial_round and is_before(a, b))
        or is_before(start[i], start[j])
    }
  }
}

spec fn is_on_track(
  node: Id,
  graph: Adjacency,
  start: [Place],
  ranking: Ranking,
  trial: Trial,
  freed: [Id],
  cursor: Place,
) -> Bool {
  if node >= ranking.places.size or node >= start.size or node >= graph.rows.size { return false }
  place = ranking.places[node]
  level = cursor.core
  left = count_later(graph.rows[node], ranking.places, cursor)
  is_passed = start[node].core == level and not is_before(cursor, start[node])
  if ranking.is_queued[node] and not is_before(cursor, place) { return false }

  if place.round != trial.round {
    // It's where it began, or it has been put back and has too few neighbors left to be lifted.
    place.round > trial.round
      and not trial.neighbors_left.has(node)
      and (place == start[node] or (is_passed and place.core == level and left <= level))
  } else {
    is_passed
      and place.core == level + 1
      and place.step <= ranking.clock
      and if trial.neighbors_left.get(node) is some(count) {
        not freed.has(node)
          and count == left
          and left > level
          and are_awaited(graph.rows[node], ranking, cursor)
      } else {
        freed.has(node) and left <= level
      }
  }
}

// Whether each of these nodes that's still to come in the cursor's shell will get a turn.
spec fn are_awaited(row: [Id], ranking: Ranking, cursor: Place) -> Bool {
  every node in row {
    node < ranking.places.size
      and (ranking.is_queued[node]
        or ranking.places[node].core > cursor.core
        or not is_before(cursor, ranking.places[node]))
  }
}

spec fn Trial.is_waiting_on(self, node: Id, places: [Place], k: Int) -> Bool {
  node < places.size and places[node].round == @round and places[node].core > k
}

spec fn Trial.can_peel(self, neighbors: [Id], places: [Place], k: Int) -> Bool {
  every node in neighbors {
    node < places.size
      and (not @is_waiting_on(node, places, k)
        or (@neighbors_left.get(node) is some(left) and left > 0))
  }
}

// What `Trial.peel` does.
spec fn is_peeled(
  before: Trial,
  neighbors: [Id],
  places: [Place],
  k: Int,
  after: Trial,
  freed: [Id],
) -> Bool {
  after.round == before.round and has_no_repeats(freed) and every node: Id {
    if neighbors.has(node) and before.is_waiting_on(node, places, k) {
      before.neighbors_left.get(node) is some(left)
        and freed.has(node) == (left - 1 <= k)
        and if left - 1 <= k {
          not after.neighbors_left.has(node)
        } else {
          after.neighbors_left.get(node) is some(less) and less == left - 1
        }
    } else {
      not freed.has(node) and after.neighbors_left.get(node) == before.neighbors_left.get(node)
    }
  }
}

proof fn rise_begins(
  graph: Adjacency,
  start: [Place],
  ranking: Ranking,
  trial: Trial,
  cursor: Place,
) {
  require ranking.places == start,
    ranking.fits(graph),
    trial.neighbors_left.is_empty(),
    cursor.round == trial.round
  require every node, place in start {
    place.round > trial.round and not (ranking.is_queued[node] and ranking.is_settled(place.node))
  }

  claim if may_rise(graph, start, cursor.core) {
    is_rising(graph, start, ranking, trial, [], cursor)
  }
}

// A node has its support at its turn, and only one that hasn't moved yet can need lifting.
proof fn turn_in_a_rise(
  graph: Adjacency,
  start: [Place],
  ranking: Ranking,
  trial: Trial,
  cursor: Place,
  now: Place,
) {
  require may_rise(graph, start, cursor.core), is_rising(graph, start, ranking, trial, [], cursor)
  require is_next(now, ranking.places, ranking.is_queued)

  spec row = graph.rows[now.node]
  spec places = ranking.places
  claim is_before(cursor, now)
  claim count_as_deep(row, places, now.core) >= now.core
  claim count_later(row, places, now) <= now.core
    or (now == start[now.node] and now.core == cursor.core)
  claim trial.can_peel(row, places, now.core)

  prove is_on_track(now.node, graph, start, ranking, trial, [], cursor)
  prove every node, place in places {
    place.core >= start[node].core
      and place.round >= trial.round
      and (place == start[node]
        or (start[node].core == cursor.core
          and place.core == cursor.core + Int(place.round == trial.round)))
  }

  // A node that's still on trial has outlasted the shell below, so all the neighbors that it has
  // left are as deep as it is. Any other node has at least the support that it began with.
  if now.round == trial.round {
    prove count_as_deep(row, places, now.core) >= count_later(row, places, cursor)
  } else {
    prove count_as_deep(row, places, now.core) >= count_as_deep(row, start, now.core)
  }
}

// No awaited node lies between the cursor and the next turn, so moving on passes just that one.
proof fn passes_one(row: [Id], ranking: Ranking, cursor: Place, now: Place) {
  require has_no_repeats(row), are_awaited(row, ranking, cursor)
  require is_next(now, ranking.places, ranking.is_queued),
    is_before(cursor, now),
    now.core == cursor.core
  claim count_later(row, ranking.places, now)
    == count_later(row, ranking.places, cursor) - Int(row.has(now.node))

  if row.size > 0 { passes_one(row[..row.size - 1], ranking, cursor, now) }
}

proof fn lift_keeps_rising(
  graph: Adjacency,
  start: [Place],
  before: Ranking,
  trial_before: Trial,
  cursor: Place,
  now: Place,
  after: Ranking,
  trial: Trial,
) {
  require may_rise(graph, start, cursor.core),
    is_rising(graph, start, before, trial_before, [], cursor)
  require is_next(now, before.places, before.is_queued), is_before(cursor, now)
  require now == start[now.node], now.core == cursor.core
  require trial.round == trial_before.round, after.clock > before.clock
  require now.core < count_later(graph.rows[now.node], before.places, now) < 1 << 32
  require trial.neighbors_left.get(now.node) is some(left)
    and left == count_later(graph.rows[now.node], before.places, now)
  require every node: Id {
    node == now.node or trial.neighbors_left.get(node) == trial_before.neighbors_left.get(node)
  }

  require is_moved(
    before,
    Place { core: now.core + 1, round: trial.round, step: after.clock, node: now.node },
    after,
  )
  require is_queued_by_move(
    graph.rows[now.node],
    before.places,
    after.places[now.node],
    before.is_queued.with_item_at(now.node, false),
    after.is_queued,
  )
  claim is_rising(graph, start, after, trial, [], now)
  claim moves_left(start, after.places, trial.round) < moves_left(start, before.places, trial.round)

  prove is_on_track(now.node, graph, start, before, trial_before, [], cursor)
  prove every place in before.places {
    is_on_track(place.node, graph, start, after, trial, [], now)
  } by {
    spec row = graph.rows[place.node]
    if place.round == trial.round {
      passes_one(row, before, cursor, now)
    } else if place.node != now.node {
      prove count_later(row, after.places, now) <= count_later(row, before.places, cursor)
    }
  }
}

proof fn peel_keeps_rising(
  graph: Adjacency,
  start: [Place],
  before: Ranking,
  trial_before: Trial,
  cursor: Place,
  now: Place,
  after: Ranking,
  trial: Trial,
  freed: [Id],
) {
  require is_rising(graph, start, before, trial_before, [], cursor)
  require is_next(now, before.places, before.is_queued), is_before(cursor, now)
  require after.places == before.places, after.clock == before.clock
  require after.is_queued == before.is_queued.with_item_at(now.node, false)
  require is_peeled(trial_before, graph.rows[now.node], before.places, now.core, trial, freed)
  claim if now.core == cursor.core {
    now.round != trial.round and is_rising(graph, start, after, trial, freed, now)
  } else {
    freed.is_empty() and is_rising(graph, start, after, trial, [], cursor)
  }

  prove is_on_track(now.node, graph, start, before, trial_before, [], cursor)

  if now.core == cursor.core {
    prove every place in before.places {
      is_on_track(place.node, graph, start, after, trial, freed, now)
    } by {
      spec row = graph.rows[place.node]
      if place.round == trial.round { passes_one(row, before, cursor, now) }
    }
  }
}

proof fn return_keeps_rising(
  graph: Adjacency,
  start: [Place],
  before: Ranking,
  trial: Trial,
  freed: [Id],
  now: Place,
  after: Ranking,
) {
  require freed.size > 0, is_rising(graph, start, before, trial, freed, now)
  require now.round > trial.round, now.step < Int.max_value(), after.clock == before.clock
  require is_moved(before, Place { ..now, step: now.step + 1, node: freed[0] }, after)
  require is_queued_by_move(
    graph.rows[freed[0]],
    before.places,
    after.places[freed[0]],
    before.is_queued,
    after.is_queued,
  )
  claim is_rising(graph, start, after, trial, freed[1..], now)
  claim moves_left(start, after.places, trial.round) < moves_left(start, before.places, trial.round)
}

// The nodes that are still on trial at the end are the ones that have risen.
proof fn rise_ends(
  graph: Adjacency,
  start: [Place],
  ranking: Ranking,
  trial: Trial,
  cursor: Place,
) {
  require is_rising(graph, start, ranking, trial, [], cursor)
  claim are_changes(trial.neighbors_left.keys(), 1, start, ranking.places)
}
