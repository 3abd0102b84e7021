// A graph together with its nodes' core numbers and a peeling order, which follow its edits.

part proofs/cores, proofs/leaving_out

import ./adjacency { Adjacency, Id, degree_fits }
import ./census { Census, finds_the_deepest }
import ./counters { counter_is_full }
import ./nesting { Tree, is_tree_of, tree_of }
import ./peel { Peel }
import ./proofs/lists { has_no_repeats }
import ./proofs/web { Web }
import ./ranking {
  Place, Ranking, are_changes, count_as_deep, count_later, is_before, is_peeling, may_fall,
  may_rise,
}

pub type Cores { pub readonly graph: Adjacency, pub readonly ranking: Ranking, census: Census }
  claim @ranking.fits(@graph) and @ranking.is_settled_but(none, none)
  claim @census.is_of(@ranking.places)

// Peels the graph from scratch, in linear time.
pub fn Cores.of(take graph: Adjacency) -> Cores {
  require graph.rows.size <= 1 << 32
  claim result.graph == old graph

  ranking = Ranking.of(graph, peel_nodes(graph))
  census = Census.of(ranking.places)
  Cores { graph, ranking, census }
}

fn peel_nodes(graph: Adjacency) -> List<Place> {
  require graph.rows.size <= 1 << 32
  claim is_peeling(graph, result)
  claim every place in result { 0 <= place.round <= result.size }
  claim terminates
  claim never panics

  prove every id, row in graph.rows { row.size < 1 << 32 } by { degree_fits(graph, Id(id)) }
  var peel = Peel.new(graph.rows.map(row => u32(row.size)))
  var places = List.filled(graph.rows.size, Place { core: 0, round: 0, node: 0 })
  loop {
    invariant places.size == graph.rows.size and peel.strengths.size == places.size
    invariant every id, row in graph.rows { is_on_course(id, row, peel, places) }
    invariant every place in places { 0 <= place.round <= places.size }
    decreases peel.is_peeled.count(is_peeled => not is_peeled)

    spec before = peel
    spec places_before = places
    node = peel.next() else break
    places[node] = Place { core: u32(peel.level), round: peel.peeled_count, node }
    proof pigeonhole_in_range(peel.order, item => item, 0, places.size)
    peel.weaken_all(graph.rows[node])
    prove every id, row in graph.rows { is_on_course(id, row, peel, places) } by {
      stays_on_course(graph, id, node, before, places_before, peel, places)
    }
  }

  places
}

pub fn Cores.add_node(edit self) {
  require @graph.rows.size < 1 << 32
  claim @graph.rows == old @graph.rows + [[]]
  claim never panics except [counter_is_full]

  @graph.add_node()
  @ranking.add_node()
  @census.add(0)
}

// Returns the nodes whose core numbers rose.
pub fn Cores.add_edge(edit self, a: Id, b: Id) -> List<Id> {
  require a < @graph.rows.size, b < @graph.rows.size, a != b
  claim @graph.rows.size == old @graph.rows.size
  claim every x: Id, y: Id {
    @graph.joins(x, y) == ((old @graph).joins(x, y) or (x, y) == (a, b) or (x, y) == (b, a))
  }

  claim are_changes(result, 1, old @ranking.places, @ranking.places)
  claim terminates
  claim never panics except [counter_is_full]

  if not @graph.add_edge(a, b) { return [] }
  proof degree_fits(@graph, a)
  proof degree_fits(@graph, b)
  @ranking.note_edge(a, b)
  prove @ranking.fits(@graph)
  prove may_rise(@graph, @ranking.places, min(@ranking.places[a].core, @ranking.places[b].core))
  risen = @ranking.settle(@graph, a, b)
  @census.note_changes(risen, 1, @ranking.places, proof_only(old @ranking.places))
  risen
}

// Returns the nodes whose core numbers fell.
pub fn Cores.remove_edge(edit self, a: Id, b: Id) -> List<Id> {
  require a < @graph.rows.size, b < @graph.rows.size
  claim @graph.rows.size == old @graph.rows.size
  claim every x: Id, y: Id {
    @graph.joins(x, y) == ((old @graph).joins(x, y) and (x, y) != (a, b) and (x, y) != (b, a))
  }

  claim are_changes(result, -1, old @ranking.places, @ranking.places)
  claim terminates
  claim never panics except [counter_is_full]

  if not @graph.remove_edge(a, b) { return [] }
  proof counts_after_removal(
    @graph.rows[a],
    b,
    (old @graph.rows)[a],
    @ranking.places,
    @ranking.places[a],
  )
  proof counts_after_removal(
    @graph.rows[b],
    a,
    (old @graph.rows)[b],
    @ranking.places,
    @ranking.places[b],
  )
  @ranking.forget_edge(a, b)
  prove @ranking.fits(@graph)
  prove may_fall(@graph, @ranking.places)
  fallen = @ranking.settle(@graph, a, b)
  @census.note_changes(fallen, -1, @ranking.places, proof_only(old @ranking.places))
  fallen
}

pub fn Cores.number(self, node: Id) -> Int { @ranking.places[node].core }

pub fn Cores.max_number(self) -> Int {
  claim every place in @ranking.places { place.core <= result }
  claim result == 0 or any place in @ranking.places { place.core == result }

  proof finds_the_deepest(@census, @ranking.places)
  @census.deepest()
}

// Returns whether each node is in the k-core of the graph that's left without these nodes.
pub fn Cores.core_without(self, k: Int, is_left_out: [Bool]) -> List<Bool> {
  require is_left_out.size == @graph.rows.size, @graph.rows.size <= 1 << 32
  claim @graph.rows.size == result.size and stands_without(@graph, result, k, is_left_out)
  claim every group: List<Bool> {
    if stands_without(@graph, group, k, is_left_out) {
      every id, is_member in group { not is_member or result[id] }
    }
  }

  claim terminates
  claim never panics

  prove every id, row in @graph.rows { row.size < 1 << 32 } by { degree_fits(@graph, Id(id)) }

  // A node that's left out has no strength, so it goes first, and its neighbors lose its support.
  strengths = List.filled_by(is_left_out.size, id => {
    if is_left_out[id] { 0 } else { u32(@graph.rows[id].size) }
  })

  var peel = Peel.new(strengths)
  loop {
    invariant peel.strengths.size == @graph.rows.size
    invariant every id, row in @graph.rows { is_counted(id, row, peel, k, is_left_out) }
    invariant every group: List<Bool> {
      if stands_without(@graph, group, k, is_left_out) { is_spared(group, peel, k) }
    }

    decreases peel.is_peeled.count(is_peeled => not is_peeled)

    spec before = peel
    node = peel.next() else break
    if peel.level >= k { break }
    peel.weaken_all(@graph.rows[node])
    prove every id, row in @graph.rows { is_counted(id, row, peel, k, is_left_out) } by {
      stays_counted(@graph, id, node, before, peel, k, is_left_out)
    }

    prove every group: List<Bool> {
      if stands_without(@graph, group, k, is_left_out) { is_spared(group, peel, k) }
    } by {
      if stands_without(@graph, group, k, is_left_out) {
        stays_spared(@graph, group, peel, k, is_left_out)
      }
    }
  }

  List.filled_by(is_left_out.size, id => not is_left_out[id] and peel.strengths[id] >= k)
}

// Whether each node that's marked as a member has k neighbors that are too, and isn't left out.
pub spec fn stands_without(graph: Adjacency, group: [Bool], k: Int, is_left_out: [Bool]) -> Bool {
  group.size == graph.rows.size and is_left_out.size == group.size and every id, row in graph.rows {
    if group[id] { not is_left_out[id] and count_marked(row, group) >= k }
  }
}

pub spec fn count_marked(row: [Id], group: [Bool]) -> Int {
  row.count(node => node < group.size and group[node])
}

pub fn Cores.order(self) -> List<Id> {
  claim result.size == @ranking.places.size and every node in result { node < result.size }
  claim every place in @ranking.places { result.has(place.node) }
  claim every j in 0..result.size {
    every i in 0..j {
      not is_before(@ranking.places[result[j]], @ranking.places[result[i]])
    }
  }

  var places = copy @ranking.places
  places.sort_with(is_before)
  places.map(place => place.node)
}

pub fn Cores.tree(self) -> Tree<Id> {
  require @graph.rows.size <= 1 << 32
  claim is_tree_of(@web(), result.groups, result.all_items())
  claim terminates
  claim never panics

  tree_of(
    @ranking.places.map(place => place.core),
    0,
    node => @graph.rows[node],
    proof_only(@web()),
  )
}

// The graph as the claims about trees see it.
pub spec fn Cores.web(self) -> Web {
  Web { ranks: @ranking.places.map(place => place.core), rows: @graph.rows }
}
