// Carries what's known of a tree of ids over to the nodes that a user sees.

part of peeler

proof fn names_a_core_piece<Node: Key + Copy + Owned>(
  graph: Graph<Node>,
  members: [Node],
  ids: [Id],
  k: Int,
) {
  require graph.are_names_of(members, ids), is_piece(graph.cores.web(), ids, k)
  claim graph.is_core_piece(members, k)

  spec web = graph.cores.web()

  prove every a: Node, b: Node {
    not (members.has(a) and graph.has_edge(a, b) and (graph.core_number(b) else 0) >= k)
      or members.has(b)
  } by {
    if id_of(graph.names, a) is some(a_id) and id_of(graph.names, b) is some(b_id) {
      piece_is_whole(web, ids, k, a_id, b_id)
      piece_is_whole(web, ids, k, b_id, a_id)
    }
  }

  prove every side: List<Node> { graph.is_crossed(members, side) or not parts(side, members) } by {
    if not graph.is_crossed(members, side) { stays_on_one_side(graph, members, ids, k, side) }
  }
}

proof fn stays_on_one_side<Node: Key + Copy + Owned>(
  graph: Graph<Node>,
  members: [Node],
  ids: [Id],
  k: Int,
  side: [Node],
) {
  require graph.are_names_of(members, ids),
    is_piece(graph.cores.web(), ids, k),
    graph.cores.web().is_valid()
  require not graph.is_crossed(members, side)
  claim not parts(side, members)

  spec web = graph.cores.web()
  spec sides = members.map(node => side.has(node))

  piece_is_connected(web, ids, k, sides)
}

proof fn names_a_core_tree<Node: Key + Copy + Owned>(
  graph: Graph<Node>,
  tree: Tree<Node>,
  ids: [Id],
) {
  require graph.are_names_of(tree.all_items(), ids), is_tree_of(graph.cores.web(), tree.groups, ids)
  claim every at, group in tree.groups { graph.is_core_piece(tree.members(at), group.k) }
  claim every at, group in tree.groups {
    every node in tree.shell(at) { graph.core_number(node) == group.k }
  }

  claim every node: Node {
    not graph.has_node(node) or any at in 0..tree.groups.size { tree.shell(at).has(node) }
  }

  prove every at, group in tree.groups { graph.is_core_piece(tree.members(at), group.k) } by {
    names_a_core_piece(graph, tree.members(at), group.members_in(ids), group.k)
  }

  prove every node: Node {
    not graph.has_node(node) or any at in 0..tree.groups.size { tree.shell(at).has(node) }
  } by {
    if id_of(graph.names, node) is some(id)
        and tree.groups.find_where(group => group.shell_in(ids).has(id)) is some(at) {
      prove tree.shell(at).has(node)
    }
  }
}
