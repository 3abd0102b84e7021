// A graph together with its nodes' core numbers and a peeling order.

import ./adjacency { Adjacency, Id }
import ./peel { Peel }

// A node's place in the peeling order. Places are compared field by field.
pub data Place { core: Int, round: Int }

fn Place.is_before(self, other: Place) -> Bool {
  if @core != other.core { @core < other.core } else { @round < other.round }
}

pub type Cores { pub readonly graph: Adjacency, pub readonly places: List<Place> }

// Peels the graph from scratch, in linear time.
pub fn Cores.of(take graph: Adjacency) -> Cores {
  places = peel_nodes(graph)
  Cores { graph, places }
}

fn peel_nodes(graph: Adjacency) -> List<Place> {
  var peel = Peel.new(graph.rows.map(row => u32(row.size)))
  var places = List.filled(graph.rows.size, Place { core: 0, round: 0 })
  while peel.next() is some(node) {
    places[node] = Place { core: peel.level, round: peel.peeled_count }
    for neighbor in graph.rows[node] { peel.weaken(neighbor) }
  }

  places
}

pub fn Cores.order(self) -> List<Id> {
  var order = List.filled_by(@places.size, node => Id(node))
  order.sort_with((a, b) => @places[a].is_before(@places[b]))
  order
}
