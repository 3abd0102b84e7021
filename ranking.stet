// Keeps a graph's nodes in a peeling order, and mends that order after an edit.
//
// A node is settled when both of these hold, and if every node is, the core numbers are right:
// - At least `core` of its neighbors are as deep as it is, so its number isn't too high.
// - At most `core` of its neighbors come after it, so its number isn't too low.
//
// An edit can only unsettle the edge's two ends, and moving a node can only unsettle its neighbors,
// so the repair spreads no further than it has to.

part proofs/ranking, proofs/rising, proofs/falling

import ./adjacency { Adjacency, Id, degree_fits }
import ./counters { count_on, counter_is_full }
import ./proofs/lists { has_no_repeats }

// A node's place in the order. Places are compared field by field, so a node can be moved without
// renumbering any other: a new round puts it at either end of a shell, which is the nodes with one
// core number, and a new step puts it just after another node.
pub data Place { core: u32, round: Int, step: Int = 0, node: Id }

pub fn is_before(a: Place, b: Place) -> Bool {
  if a.core != b.core { return a.core < b.core }
  if a.round != b.round { return a.round < b.round }
  if a.step != b.step { return a.step < b.step }
  a.node < b.node
}

// How many of a node's neighbors come after it, and how many are at least as deep as it is.
pub data Tally { later: u32, support: u32 }

pub type Ranking {
  pub readonly places: List<Place>,
  tallies: List<Tally>,
  // Whether a node is waiting for its turn in `settle`. Between edits, none is.
  is_queued: List<Bool>,
  // Every place has a round between -clock and clock.
  clock: Int,
}
  claim @tallies.size == @places.size and @is_queued.size == @places.size
  claim every node, place in @places { place.node == node }
  claim @clock >= 0 and every place in @places { -@clock <= place.round <= @clock }

// Takes the places from a fresh run, whose rounds are no higher than the number of nodes.
pub fn Ranking.of(graph: Adjacency, take places: List<Place>) -> Ranking {
  proved require is_peeling(graph, places)
  proved require every place in places { 0 <= place.round <= places.size }
  claim result.places == old places
  claim result.fits(graph) and result.is_settled_but(none, none)
  claim never panics

  prove every id, row in graph.rows { row.size < 1 << 32 } by {
    degree_fits(graph, places[id].node)
  }

  tallies = List.filled_by(places.size, node => tally_of(graph.rows[node], places, places[node]))
  node_count = places.size
  Ranking { places, tallies, is_queued: List.filled(node_count, false), clock: node_count }
}

fn tally_of(row: [Id], places: [Place], place: Place) -> Tally {
  proved require row.size < 1 << 32 and every neighbor in row { neighbor < places.size }
  claim result.is_of(row, places, place)
  claim never panics

  var tally = Tally { later: 0, support: 0 }
  for neighbor in row { tally.add(place, places[neighbor]) }
  tally
}

fn Tally.add(edit self, own: Place, neighbor: Place) {
  @later += u32(is_before(own, neighbor))
  @support += u32(neighbor.core >= own.core)
}

fn Tally.remove(edit self, own: Place, neighbor: Place) {
  @later -= u32(is_before(own, neighbor))
  @support -= u32(neighbor.core >= own.core)
}

pub fn Ranking.add_node(edit self) {
  @places.push(Place { core: 0, round: @tick(), node: Id(@places.size) })
  @tallies.push(Tally { later: 0, support: 0 })
  @is_queued.push(false)
}

pub fn Ranking.note_edge(edit self, a: Id, b: Id) {
  proved require a != b and @has_room(a) and @has_room(b)
  claim never panics

  @tallies[a].add(@places[a], @places[b])
  @tallies[b].add(@places[b], @places[a])
}

pub fn Ranking.forget_edge(edit self, a: Id, b: Id) {
  proved require a != b and @has_counted(a, b) and @has_counted(b, a)
  claim never panics

  @tallies[a].remove(@places[a], @places[b])
  @tallies[b].remove(@places[b], @places[a])
}

fn Ranking.is_settled(self, node: Id) -> Bool {
  @tallies[node].later <= @places[node].core <= @tallies[node].support
}

// Mends the order after the edge between a and b was edited, and returns the nodes whose core
// numbers changed.
//
// This replays the peeling, but only visits the nodes that the edit has touched. A node that has
// too many neighbors left at its turn is lifted into the shell above, on trial. It's put back as
// soon as enough of them have been peeled, and if that never happens it stays.
pub fn Ranking.settle(edit self, graph: Adjacency, a: Id, b: Id) -> List<Id> {
  proved require @fits(graph) and @is_settled_but(a, b) and a < @places.size and b < @places.size
  proved require may_rise(graph, @places, min(@places[a].core, @places[b].core))
    or may_fall(graph, @places)

  spec start = old @places
  spec level = min(start[a].core, start[b].core)
  spec is_rise = may_rise(graph, start, level)
  spec is_fall = may_fall(graph, start)
  claim @fits(graph) and @is_settled_but(none, none)
  claim if is_rise { are_changes(result, 1, start, @places) }
  claim if is_fall { are_changes(result, -1, start, @places) }
  claim terminates
  claim never panics except [counter_is_full]

  var queue = Heap<Place>(), dropped = List<Id>()
  var trial = Trial { round: -@tick(), neighbors_left: Map() }
  if not @is_settled(a) { @enqueue(a, edit queue) }
  if not @is_settled(b) { @enqueue(b, edit queue) }

  // The last place that the replay has passed in the shell from which nodes are lifted.
  spec var cursor = Place { core: level, round: trial.round, node: 0 }
  proof rise_begins(graph, start, self, trial, cursor)
  loop {
    invariant @fits(graph) and @is_waiting_but(none, queue)
    invariant -@clock <= trial.round < 0 and trial.round == -(old @clock) - 1
    invariant if is_rise {
      dropped.is_empty()
        and cursor.core == level
        and is_rising(graph, start, self, trial, [], cursor)
    }

    invariant if is_fall {
      trial.neighbors_left.is_empty() and is_falling(graph, start, self, dropped, trial.round)
    }

    decreases (moves_left(start, @places, trial.round), @is_queued.count(is_queued => is_queued))

    spec before = self
    spec trial_before = trial
    now = @next_turn(edit queue) else break
    proof if is_rise { turn_in_a_rise(graph, start, before, trial, cursor, now) }
    node = now.node
    tally = @tallies[node]
    if tally.later > now.core {
      // It goes ahead of the shell above, and behind the nodes that were lifted before it.
      trial.neighbors_left[node] = tally.later
      above = Place { core: now.core + 1, round: trial.round, step: @tick(), node }
      @move(graph, above, edit queue)
      proof lift_keeps_rising(graph, start, before, trial_before, cursor, now, self, trial)
      spec cursor = now
    } else if tally.support < now.core {
      // It becomes the last of the shell below.
      spec dropped_before = dropped
      dropped.push(node)
      @move(graph, Place { core: now.core - 1, round: @tick(), node }, edit queue)
      proof drop_keeps_falling(graph, start, before, dropped_before, trial.round, now, self)
    } else {
      freed = trial.peel(graph.rows[node], @places, now.core)

      // After a removal nothing is on trial, so nothing can be freed.
      proof if is_fall {
        nothing_to_free(trial_before, graph.rows[node], @places, now.core, trial, freed)
      }

      proof if is_rise {
        peel_keeps_rising(graph, start, before, trial_before, cursor, now, self, trial, freed)
      }

      spec cursor = if now.core == level { now } else { cursor }
      spec peeled = self
      for at, lifted in freed {
        invariant @fits(graph) and @is_waiting_but(none, queue) and @clock == peeled.clock
        invariant is_rising(graph, start, self, trial, freed[at..], now) or freed.is_empty()
        invariant if at == 0 {
          identical(self, peeled)
        } else {
          moves_left(start, @places, trial.round) < moves_left(start, peeled.places, trial.round)
        }

        spec on_trial = self
        @move(graph, Place { ..now, step: count_on(now.step), node: lifted }, edit queue)
        proof return_keeps_rising(graph, start, on_trial, trial, freed[at..], now, self)
      }
    }
  }

  proof if is_rise { rise_ends(graph, start, self, trial, cursor) }
  dropped + trial.neighbors_left.keys()
}

// Takes the earliest of the waiting nodes off the queue, and returns its place.
fn Ranking.next_turn(edit self, edit queue: Heap<Place>) -> Place? {
  proved require @is_waiting_but(none, queue)
  claim @places == old @places and @tallies == old @tallies and @clock == old @clock
  claim if result is some(now) {
    @is_waiting_but(now.node, queue)
      and is_next(now, @places, old @is_queued)
      and @is_queued == (old @is_queued).with_item_at(now.node, false)
  } else {
    @is_queued == old @is_queued and @is_settled_but(none, none)
  }

  while queue.pop(is_before) is some(now) {
    invariant identical(self, old self) and @is_waiting_but(none, queue)

    // An entry is left behind if its node moves after it was queued.
    if @places[now.node] == now and @is_queued[now.node] {
      @is_queued[now.node] = false
      return now
    }
  }

  none
}

// The nodes that one edit has lifted, which share a round, and how many of each one's neighbors
// haven't been peeled yet.
//
// Without these counts the answers would be the same, since a node that was lifted in vain is
// dropped in the end. But it would unsettle the nodes after it, and they the next, across most of a
// shell.
type Trial { round: Int, neighbors_left: Map<Id, Int> }

// Notes that a node with these neighbors is peeled at level k, and returns the lifted nodes that
// can follow it.
fn Trial.peel(edit self, neighbors: [Id], places: [Place], k: Int) -> List<Id> {
  proved require has_no_repeats(neighbors) and @can_peel(neighbors, places, k)
  claim is_peeled(old self, neighbors, places, k, self, result)
  claim never panics

  var freed = List<Id>()
  if @neighbors_left.is_empty() { return freed }
  for at, neighbor in neighbors {
    invariant is_peeled(old self, neighbors[..at], places, k, self, freed)

    if places[neighbor].round != @round or places[neighbor].core <= k { continue }
    @neighbors_left[neighbor] -= 1
    if @neighbors_left[neighbor] <= k {
      @neighbors_left.swap_remove(neighbor)
      freed.push(neighbor)
    }
  }

  freed
}

fn Ranking.tick(edit self) -> Int {
  @clock = count_on(@clock)
  @clock
}

// Gives a node a new place, and keeps the tallies true. It queues the node, the neighbors that are
// unsettled, and those that it has overtaken, whose turns decide its trial.
fn Ranking.move(edit self, graph: Adjacency, to: Place, edit queue: Heap<Place>) {
  proved require @fits(graph) and @is_waiting_but(to.node, queue)
  proved require to.node < @places.size and -@clock <= to.round <= @clock
  claim @fits(graph) and @is_waiting_but(none, queue)
  claim @places == (old @places).with_item_at(to.node, to) and @clock == old @clock
  claim is_queued_by_move(graph.rows[to.node], old @places, to, old @is_queued, @is_queued)
  claim never panics

  from = @places[to.node]
  row = graph.rows[to.node]
  var tally = Tally { later: 0, support: 0 }
  for at, neighbor in row {
    invariant @places == old @places and @is_waiting_but(to.node, queue)
    invariant tally.is_of(row[..at], @places, to) and @clock == old @clock
    invariant every node, place in @places {
      if (old @is_queued)[node] {
        @is_queued[node]
      } else {
        node == to.node or not @is_queued[node] or is_before(from, place) or is_before(to, place)
      }
    }

    invariant every node in row[..at] {
      @is_queued[node] or not (is_before(from, @places[node]) and is_before(@places[node], to))
    }

    invariant every node, place in @places {
      if any done in row[..at] { done == node } {
        @tallies[node].is_after_move((old @tallies)[node], place, from, to)
      } else {
        @tallies[node] == (old @tallies)[node]
      }
    }

    other = @places[neighbor]
    proof degree_fits(graph, to.node)
    proof degree_fits(graph, neighbor)
    proof counts_after_move(graph.rows[neighbor], @places, to, other)
    prove is_before(other, from) == false or count_later(graph.rows[neighbor], @places, other) > 0
    prove from.core < other.core or count_as_deep(graph.rows[neighbor], @places, other.core) > 0
    tally.add(to, other)
    @tallies[neighbor].remove(other, from)
    @tallies[neighbor].add(other, to)
    is_overtaken = is_before(from, other) and is_before(other, to)
    if is_overtaken or not @is_settled(neighbor) { @enqueue(neighbor, edit queue) }
  }

  @places[to.node] = to
  @tallies[to.node] = tally
  @is_queued[to.node] = true
  queue.push(to, is_before)
  prove every node, place in @places { @tallies[node].is_of(graph.rows[node], @places, place) } by {
    counts_after_move(graph.rows[node], old @places, to, place)
  }
}

fn Ranking.enqueue(edit self, node: Id, edit queue: Heap<Place>) {
  proved require node < @places.size and is_queue(queue.items(), @places.size)
  claim is_queue(queue.items(), @places.size)
  claim @places == old @places and @tallies == old @tallies and @clock == old @clock
  claim @is_queued == (old @is_queued).with_item_at(node, true)
  claim every place in (old queue).items() { queue.items().has(place) }
  claim (old @is_queued)[node] or queue.items().has(@places[node])

  if @is_queued[node] { return }
  @is_queued[node] = true
  queue.push(@places[node], is_before)
}

// The claims are written in terms of these definitions, which are never compiled.

// How many of these nodes come after a place.
pub spec fn count_later(nodes: [Id], places: [Place], own: Place) -> Int {
  nodes.count(node => node < places.size and is_before(own, places[node]))
}

// How many of these nodes have a core number of at least k.
pub spec fn count_as_deep(nodes: [Id], places: [Place], k: Int) -> Int {
  nodes.count(node => node < places.size and places[node].core >= k)
}

// Whether every node is settled, except that those at one level may have a neighbor too many after
// them. That's how adding an edge leaves them.
pub spec fn may_rise(graph: Adjacency, places: [Place], level: Int) -> Bool {
  places.size == graph.rows.size and every node, place in places {
    place.node == node
      and count_later(graph.rows[node], places, place) <= place.core + Int(place.core == level)
      and count_as_deep(graph.rows[node], places, place.core) >= place.core
  }
}

// Whether every node is settled, except that it may lack one neighbor's support. That's how
// removing an edge leaves them.
pub spec fn may_fall(graph: Adjacency, places: [Place]) -> Bool {
  places.size == graph.rows.size and every node, place in places {
    place.node == node
      and count_later(graph.rows[node], places, place) <= place.core
      and count_as_deep(graph.rows[node], places, place.core) >= place.core - 1
  }
}

// Whether these are just the nodes whose core numbers differ, each once, and all by this much.
pub spec fn are_changes(nodes: [Id], change: Int, before: [Place], after: [Place]) -> Bool {
  has_no_repeats(nodes)
    and after.size == before.size
    and (every node in nodes { node < before.size })
    and every node, place in after {
      place.core == before[node].core + if nodes.has(place.node) { change } else { 0 }
    }
}

// Whether every node has a place of its own, and is settled there.
pub spec fn is_peeling(graph: Adjacency, places: [Place]) -> Bool {
  places.size == graph.rows.size and every node, place in places {
    place.node == node
      and count_later(graph.rows[node], places, place) <= place.core
      and count_as_deep(graph.rows[node], places, place.core) >= place.core
  }
}

spec fn Tally.is_of(self, row: [Id], places: [Place], own: Place) -> Bool {
  @later == count_later(row, places, own) and @support == count_as_deep(row, places, own.core)
}

// Whether a node's tally can take one more neighbor.
pub spec fn Ranking.has_room(self, node: Id) -> Bool {
  node < @places.size and max(@tallies[node].later, @tallies[node].support) < u32.max_value()
}

// Whether a node's tally is large enough to lose this neighbor.
pub spec fn Ranking.has_counted(self, node: Id, neighbor: Id) -> Bool {
  node < @places.size
    and neighbor < @places.size
    and @tallies[node].later >= Int(is_before(@places[node], @places[neighbor]))
    and @tallies[node].support >= Int(@places[neighbor].core >= @places[node].core)
}

// Whether the tallies are true of this graph.
pub spec fn Ranking.fits(self, graph: Adjacency) -> Bool {
  @places.size == graph.rows.size
    and every node, place in @places { @tallies[node].is_of(graph.rows[node], @places, place) }
}

// Whether no node is queued, and every node but a and b is settled.
pub spec fn Ranking.is_settled_but(self, a: Id?, b: Id?) -> Bool {
  every place in @places {
    not @is_queued[place.node] and (place.node == a or place.node == b or @is_settled(place.node))
  }
}
