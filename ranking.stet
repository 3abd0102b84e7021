// Keeps a graph's nodes in a peeling order, and mends that order after an edit.
//
// A node is settled when both of these hold, and if every node is, the core numbers are right:
// - At least `core` of its neighbors are as deep as it is, so its number isn't too high.
// - At most `core` of its neighbors come after it, so its number isn't too low.
//
// An edit can only unsettle the edge's two ends, and moving a node can only unsettle its neighbors,
// so the repair spreads no further than it has to.

import ./adjacency { Adjacency, Id }

// A node's place in the order. Places are compared field by field, so a node can be moved without
// renumbering any other.
pub data Place { core: u32, round: Int, node: Id }

pub fn is_before(a: Place, b: Place) -> Bool {
  if a.core != b.core { return a.core < b.core }
  if a.round != b.round { return a.round < b.round }
  a.node < b.node
}

// How many of a node's neighbors come after it, and how many are at least as deep as it is.
pub data Tally { later: u32, support: u32 }

// No place has a round beyond the clock.
pub type Ranking { pub readonly places: List<Place>, tallies: List<Tally>, clock: Int }

// Takes the places from a fresh run, whose rounds are no higher than the number of nodes.
pub fn Ranking.of(graph: Adjacency, take places: List<Place>) -> Ranking {
  tallies = List.filled_by(places.size, node => tally_of(graph.rows[node], places, places[node]))
  clock = places.size
  Ranking { places, tallies, clock }
}

fn tally_of(row: [Id], places: [Place], place: Place) -> Tally {
  var tally = Tally { later: 0, support: 0 }
  for neighbor in row { tally.add(place, places[neighbor]) }
  tally
}

fn Tally.add(edit self, own: Place, neighbor: Place) {
  @later += u32(is_before(own, neighbor))
  @support += u32(neighbor.core >= own.core)
}

fn Tally.remove(edit self, own: Place, neighbor: Place) {
  @later -= u32(is_before(own, neighbor))
  @support -= u32(neighbor.core >= own.core)
}

pub fn Ranking.forget_edge(edit self, a: Id, b: Id) {
  @tallies[a].remove(@places[a], @places[b])
  @tallies[b].remove(@places[b], @places[a])
}

fn Ranking.is_settled(self, node: Id) -> Bool {
  @tallies[node].later <= @places[node].core <= @tallies[node].support
}

// Mends the order after the edge between a and b was edited, and returns the nodes whose core
// numbers changed.
pub fn Ranking.settle(edit self, graph: Adjacency, a: Id, b: Id) -> List<Id> {
  var queue = Heap<Place>(), dropped = List<Id>()
  if not @is_settled(a) { queue.push(@places[a], is_before) }
  if not @is_settled(b) { queue.push(@places[b], is_before) }

  while queue.pop(is_before) is some(now) {
    node = now.node
    if @places[node] != now { continue }  // The node has moved since it was queued.

    if @tallies[node].support < now.core {
      // It becomes the last of the shell below.
      @move(graph, Place { core: now.core - 1, round: @tick(), node }, edit queue)
      dropped.push(node)
    }
  }

  dropped
}

fn Ranking.tick(edit self) -> Int {
  @clock += 1
  @clock
}

// Gives a node a new place, keeps the tallies true, and queues the nodes that may now be unsettled.
fn Ranking.move(edit self, graph: Adjacency, to: Place, edit queue: Heap<Place>) {
  from = @places[to.node]
  var tally = Tally { later: 0, support: 0 }
  for neighbor in graph.rows[to.node] {
    other = @places[neighbor]
    tally.add(to, other)
    @tallies[neighbor].remove(other, from)
    @tallies[neighbor].add(other, to)
    if not @is_settled(neighbor) { queue.push(other, is_before) }
  }

  @places[to.node] = to
  @tallies[to.node] = tally
  queue.push(to, is_before)
}
