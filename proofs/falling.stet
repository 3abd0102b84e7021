// After a removal, no node is ever lifted, and none is dropped twice.

part of ranking

spec fn is_falling(
  graph: Adjacency,
  start: [Place],
  ranking: Ranking,
  dropped: [Id],
  trial_round: Int,
) -> Bool {
  are_changes(dropped, -1, start, ranking.places)
    and graph.rows.size == start.size
    and every node, place in ranking.places {
      place.round > trial_round
        and (place == start[node] or dropped.has(place.node))
        and count_later(graph.rows[node], ranking.places, place) <= place.core
    }
}

proof fn drop_keeps_falling(
  graph: Adjacency,
  start: [Place],
  before: Ranking,
  dropped: [Id],
  trial_round: Int,
  now: Place,
  after: Ranking,
) {
  require may_fall(graph, start), is_falling(graph, start, before, dropped, trial_round)
  require trial_round < 0, is_next(now, before.places, before.is_queued)
  require count_as_deep(graph.rows[now.node], before.places, now.core) < now.core
  require after.clock > before.clock
  require is_moved(before, Place { core: now.core - 1, round: after.clock, node: now.node }, after)
  claim is_falling(graph, start, after, dropped + [now.node], trial_round)
  claim moves_left(start, after.places, trial_round) < moves_left(start, before.places, trial_round)

  // Nobody has fallen by more than one, so a node that has fallen still has all its old support.
  spec row = graph.rows[now.node]
  spec old_core = start[now.node].core
  prove count_as_deep(row, before.places, old_core - 1) >= count_as_deep(row, start, old_core)

  // It goes last in the shell below, so only the neighbors that supported it are still after it.
  prove count_later(row, after.places, after.places[now.node])
    <= count_as_deep(row, before.places, now.core)
}

proof fn nothing_to_free(
  before: Trial,
  row: [Id],
  places: [Place],
  k: Int,
  after: Trial,
  freed: [Id],
) {
  require before.neighbors_left.is_empty(), is_peeled(before, row, places, k, after, freed)
  claim after.neighbors_left.is_empty() and freed.is_empty()

  if after.neighbors_left.keys().first() is some(node) { prove after.neighbors_left.has(node) }
  if freed.first() is some(node) { prove freed.has(node) }
}
