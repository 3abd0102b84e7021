part of peeler

spec fn Graph.place_of(self, node: Node) -> Place {
  if @names.position(node) is some(id) {
    @cores.ranking.places[id]
  } else {
    Place { core: 0, round: 0, node: 0 }
  }
}

// The position in a group of the member that's peeled first.
spec fn earliest<Node: Key + Copy + Owned>(graph: Graph<Node>, group: [Node]) -> Int {
  require group.size > 0
  claim 0 <= result < group.size
  claim every node in group {
    not is_before(graph.place_of(node), graph.place_of(group[result]))
  }

  last = group.size - 1
  if last == 0 { return 0 }
  best = earliest(graph, group[..last])
  if is_before(graph.place_of(group[last]), graph.place_of(group[best])) { last } else { best }
}

spec fn Graph.are_names_of(self, nodes: [Node], ids: [Id]) -> Bool {
  nodes.size == ids.size and every i, id in ids { @names.position(nodes[i]) == Int(id) }
}

// When a group's earliest member is peeled, the rest are all still there. So its core number is at
// least the number of its neighbors in the group.
proof fn earliest_is_deep<Node: Key + Copy + Owned>(
  graph: Graph<Node>,
  id: Id,
  neighbors: [Node],
  group: [Node],
) {
  require id < graph.names.size
  require graph.are_names_of(neighbors, graph.cores.graph.rows[id])
  require every node in group {
    not is_before(graph.place_of(node), graph.cores.ranking.places[id])
  }

  claim neighbors.count(neighbor => group.has(neighbor)) <= graph.cores.ranking.places[id].core

  spec places = graph.cores.ranking.places
  spec own = places[id]
  counts_no_more(
    neighbors,
    graph.cores.graph.rows[id],
    neighbor => group.has(neighbor),
    other => other < places.size and is_before(own, places[other]),
  )
}

proof fn subset_counts_no_more<T: Exact + Equal>(few: [T], many: [T], group: [T]) {
  require few.all_distinct(x => x), every x in few { many.has(x) }
  claim few.count(x => group.has(x)) <= many.count(x => group.has(x))

  pigeonhole(few.filter(x => group.has(x)), x => x, many.filter(x => group.has(x)))
}

spec fn Graph.are_marks_of(self, marks: [Bool], nodes: [Node]) -> Bool {
  marks.size == @names.size and every id, mark in marks { mark == nodes.has(@names.key_at(id)) }
}

// A group holds together by its names just if it does by its ids.
proof fn holds_as_it_stands<Node: Key + Copy + Owned>(
  graph: Graph<Node>,
  group: [Node],
  marks: [Bool],
  k: Int,
  left_out: [Node],
  is_left_out: [Bool],
) {
  require graph.are_marks_of(marks, group), graph.are_marks_of(is_left_out, left_out)
  claim graph.holds_without(group, k, left_out)
    == (stands_without(graph.cores.graph, marks, k, is_left_out)
      and group.all(node => graph.has_node(node)))

  prove every id, row in graph.cores.graph.rows {
    graph.neighbors(graph.names.key_at(id)).count(neighbor => group.has(neighbor))
      == count_marked(row, marks)
  } by {
    spec neighbors = graph.neighbors(graph.names.key_at(id))
    counts_no_more(
      row,
      neighbors,
      node => node < marks.size and marks[node],
      node => group.has(node),
    )
  }
}
