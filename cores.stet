// A graph together with its nodes' core numbers and a peeling order, which follow its edits.

import ./adjacency { Adjacency, Id }
import ./nesting { Tree, tree_of }
import ./peel { Peel }
import ./ranking { Place, Ranking, is_before }

pub type Cores { pub readonly graph: Adjacency, pub readonly ranking: Ranking }

// Peels the graph from scratch, in linear time.
pub fn Cores.of(take graph: Adjacency) -> Cores {
  ranking = Ranking.of(graph, peel_nodes(graph))
  Cores { graph, ranking }
}

fn peel_nodes(graph: Adjacency) -> List<Place> {
  var peel = Peel.new(graph.rows.map(row => u32(row.size)))
  var places = List.filled(graph.rows.size, Place { core: 0, round: 0, node: 0 })
  while peel.next() is some(node) {
    places[node] = Place { core: u32(peel.level), round: peel.peeled_count, node }
    for neighbor in graph.rows[node] { peel.weaken(neighbor) }
  }

  places
}

pub fn Cores.add_node(edit self) {
  @graph.add_node()
  @ranking.add_node()
}

// Returns the nodes whose core numbers rose.
pub fn Cores.add_edge(edit self, a: Id, b: Id) -> List<Id> {
  if not @graph.add_edge(a, b) { return [] }
  @ranking.note_edge(a, b)
  @ranking.settle(@graph, a, b)
}

// Returns the nodes whose core numbers fell.
pub fn Cores.remove_edge(edit self, a: Id, b: Id) -> List<Id> {
  if not @graph.remove_edge(a, b) { return [] }
  @ranking.forget_edge(a, b)
  @ranking.settle(@graph, a, b)
}

pub fn Cores.number(self, node: Id) -> Int { @ranking.places[node].core }

pub fn Cores.order(self) -> List<Id> {
  var places = copy @ranking.places
  places.sort_with(is_before)
  places.map(place => place.node)
}

pub fn Cores.tree<Member: Owned>(self, member_of: fn(Id) -> Member) -> Tree<Member> {
  numbers = @ranking.places.map(place => place.core)
  tree_of(numbers, (node, edit sets) => {
    for neighbor in @graph.rows[node] {
      if numbers[neighbor] >= numbers[node] { _ = sets.union(node, neighbor) }
    }
  }, member_of)
}
