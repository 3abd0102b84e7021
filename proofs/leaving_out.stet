// `Cores.core_without` only peels nodes that are weaker than k, and any other node's strength is
// just its neighbors that are left. So it never peels a member of a group that stands by itself.

part of cores

// What's true of each node all through that run. Up to k = 0, it peels nothing.
spec fn is_counted(node: Int, row: [Id], peel: Peel, k: Int, is_left_out: [Bool]) -> Bool {
  0 <= node < peel.strengths.size
    and node < is_left_out.size
    and (is_left_out[node] or count_left(row, peel) <= peel.strengths[node])
    and if peel.strengths[node] >= k > 0 {
      not is_left_out[node]
        and not peel.is_peeled[node]
        and count_left(row, peel) == peel.strengths[node]
    }
}

spec fn is_spared(group: [Bool], peel: Peel, k: Int) -> Bool {
  group.size == peel.strengths.size
    and every id, strength in peel.strengths { not group[id] or strength >= k }
}

proof fn stays_counted(
  graph: Adjacency,
  node: Size,
  peeled: Id,
  before: Peel,
  after: Peel,
  k: Int,
  is_left_out: [Bool],
) {
  require node < graph.rows.size, peeled < graph.rows.size
  require before.strengths.size == graph.rows.size, after.strengths.size == graph.rows.size
  require is_counted(node, graph.rows[node], before, k, is_left_out)
  require not before.is_peeled[peeled],
    after.is_peeled == before.is_peeled.with_item_at(peeled, true)
  require before.strengths[peeled] == after.level, after.level < k
  require every other, strength in before.strengths {
    after.strengths[other]
      == strength - Int(strength > after.level and any item in graph.rows[peeled] { item == other })
  }

  claim is_counted(node, graph.rows[node], after, k, is_left_out)

  // It has one neighbor fewer left just if it was next to the node that went.
  spec row = graph.rows[node]
  prove count_left(row, after) == count_left(row, before) - Int(row.has(peeled))
}

// A group that stands by itself keeps its strength, so long as none of it has been peeled.
proof fn stays_spared(graph: Adjacency, group: [Bool], peel: Peel, k: Int, is_left_out: [Bool]) {
  require stands_without(graph, group, k, is_left_out), peel.strengths.size == group.size
  require every id, row in graph.rows { is_counted(id, row, peel, k, is_left_out) }
  require every id, is_peeled in peel.is_peeled { not (group[id] and is_peeled) }
  claim is_spared(group, peel, k)

  // A node's neighbors in the group are all among those that it has left.
  prove every row in graph.rows { count_marked(row, group) <= count_left(row, peel) }
}
