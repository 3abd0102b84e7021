// The rules of the spec, in terms of the calls that a user makes. Each is proved for every graph,
// however it was built or edited.

part of peeler

// Every member of a k-core has at least k neighbors inside it.
pub proof fn members_have_k_neighbors<Node: Key + Copy + Owned>(
  graph: Graph<Node>,
  k: Int,
  node: Node,
) {
  require graph.core(k).has(node)
  claim graph.neighbors(node).count(neighbor => graph.core(k).has(neighbor)) >= k

  if graph.id_of(node) is some(id) {
    has_support(graph, id, graph.neighbors(node), graph.core(k), k)
  }
}

// No node that could belong is left out. If everyone in a group has k neighbors in it, then they're
// all in the k-core.
pub proof fn nobody_is_left_out<Node: Key + Copy + Owned>(
  graph: Graph<Node>,
  k: Int,
  group: [Node],
) {
  require every node in group {
    graph.has_node(node) and graph.neighbors(node).count(neighbor => group.has(neighbor)) >= k
  }

  claim every node in group { graph.core(k).has(node) }

  if group.size > 0 {
    spec first = group[earliest(graph, group)]
    if graph.id_of(first) is some(id) { earliest_is_deep(graph, id, graph.neighbors(first), group) }
  }
}

// Deeper cores nest within shallower ones.
pub proof fn cores_nest<Node: Key + Copy + Owned>(graph: Graph<Node>, shallow: Int, deep: Int) {
  require shallow <= deep
  claim every node in graph.core(deep) { graph.core(shallow).has(node) }
}
