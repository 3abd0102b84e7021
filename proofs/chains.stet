// Why the few links that are kept join just the edges that triangles do.

part of chains

spec fn web_of(numbers: [u32], rows: [List<EdgeId>]) -> Web {
  Web { ranks: numbers, rows, least: least_depth }
}

// Whether each link follows a triangle that's as deep as its edge.
spec fn follow_triangles(edges: Edges, numbers: [u32], rows: [List<EdgeId>]) -> Bool {
  rows.size == numbers.size and every edge, row in rows {
    every side in row { are_sides(edges, numbers, numbers[edge], edge, side) }
  }
}

// Whether the links follow triangles, and join the sides of each one that has been put back.
spec fn is_linked(edges: Edges, numbers: [u32], rows: [List<EdgeId>], is_gone: [Bool]) -> Bool {
  follow_triangles(edges, numbers, rows)
    and is_gone.size == numbers.size
    and every k: Int, a: EdgeId, b: EdgeId {
      not (are_sides(edges, numbers, k, a, b)
          and not is_gone[a]
          and edges.share_a_triangle(a, b, is_gone))
        or web_of(numbers, rows).label(k, a) == web_of(numbers, rows).label(k, b)
    }
}

// The same, once they all have been.
spec fn are_links(edges: Edges, numbers: [u32], rows: [List<EdgeId>]) -> Bool {
  follow_triangles(edges, numbers, rows) and every k: Int, a: EdgeId, b: EdgeId {
    not (k >= least_depth and are_sides(edges, numbers, k, a, b))
      or web_of(numbers, rows).label(k, a) == web_of(numbers, rows).label(k, b)
  }
}

// Whether no link has been lost, and any new one leads from this edge to one of these sides.
spec fn gains_links(
  before: [List<EdgeId>],
  after: [List<EdgeId>],
  edge: Int,
  sides: [EdgeId],
) -> Bool {
  before.size == after.size
    and (every item, row in before {
      every other in row { after[item].has(other) }
    })
    and every item, row in after {
      every other in row {
        before[item].has(other) or (item == edge and sides.has(other))
      }
    }
}

spec fn is_joined_to(web: Web, edge: Int, sides: [EdgeId]) -> Bool {
  web.ranks.get(edge) is some(k)
    and every side in sides { web.label(k, edge) == web.label(k, side) }
}

proof fn labels_merge(numbers: [u32], before: [List<EdgeId>], after: [List<EdgeId>], k: Int) {
  require before.size == after.size
  require every item, row in before {
    every other in row { after[item].has(other) }
  }

  spec web = web_of(numbers, before)
  spec more = web_of(numbers, after)
  claim every a in 0..numbers.size {
    every b in 0..numbers.size {
      web.label(k, a) != web.label(k, b) or more.label(k, a) == more.label(k, b)
    }
  } by {
    more_links_connect(web, more, k, a, b)
  }
}

// A triangle that an edge completes is no deeper than that edge, and its other sides are joined to
// it.
proof fn stays_linked(
  edges: Edges,
  numbers: [u32],
  before: [List<EdgeId>],
  after: [List<EdgeId>],
  was_gone: [Bool],
  edge: EdgeId,
  sides: [EdgeId],
) {
  require edge < numbers.size,
    numbers.size == was_gone.size == edges.ends.size,
    gains_links(before, after, edge, sides)
  require every side: EdgeId {
    sides.has(side) == edges.share_a_triangle(edge, side, was_gone)
  }

  spec web = web_of(numbers, after)

  require is_linked(edges, numbers, before, was_gone), is_joined_to(web, edge, sides)
  require every other, number in numbers { was_gone[other] or number >= numbers[edge] }

  spec is_gone = was_gone.with_item_at(edge, false)
  claim is_linked(edges, numbers, after, is_gone)

  prove every k: Int, a: EdgeId, b: EdgeId {
    if are_sides(edges, numbers, k, a, b)
        and not is_gone[a]
        and edges.share_a_triangle(a, b, is_gone) {
      web.label(k, a) == web.label(k, b)
    }
  } by {
    if a == edge or b == edge or edges.third_side(a, b) == edge {
      stays_connected(web, numbers[edge], k, a, b)
    } else {
      more_links_connect(web_of(numbers, before), web, k, a, b)
    }
  }
}

proof fn piece_is_chained(
  edges: Edges,
  numbers: [u32],
  rows: [List<EdgeId>],
  k: Int,
  members: [EdgeId],
) {
  spec web = web_of(numbers, rows)

  require web.is_valid(),
    are_links(edges, numbers, rows),
    least_depth <= k < 1 << 32,
    is_piece(web, members, k)

  claim is_chained(edges, numbers, k, members)

  prove every part: List<EdgeId> {
    if is_whole(edges, numbers, k, part) {
      every edge in members { part.has(edge) == part.has(members[0]) }
    }
  } by {
    prove every a: EdgeId, b: EdgeId {
      if web.is_link(k, a, b) { part.has(a) == part.has(b) }
    } by {
      sides_take_turns(edges, a, b)
    }

    piece_is_connected(web, members, k, members.map(edge => part.has(edge)))
  }
}

proof fn links_make_communities(
  edges: Edges,
  numbers: [u32],
  rows: [List<EdgeId>],
  chains: Chains,
) {
  spec web = web_of(numbers, rows)
  spec items = chains.tree.all_items()

  require web.is_valid(), is_tree_of(web, chains.tree.groups, items)
  require chains.homes.size == numbers.size == edges.ends.size, are_links(edges, numbers, rows)

  claim chains.is_of(edges, numbers)

  prove every group in chains.tree.groups {
    is_chained(edges, numbers, group.k, group.members_in(items))
  } by {
    piece_is_chained(edges, numbers, rows, group.k, group.members_in(items))
  }
}

spec fn are_in_shells(homes: [Size?], tree: Tree<EdgeId>) -> Bool {
  every edge, home in homes {
    if home is some(at) {
      at < tree.groups.size
        and any other in tree.groups[at].shell_in(tree.all_items()) { other == edge }
    }
  }
}

// Whether each edge of a tree has a home, in whose shell it is, and no other edge has one.
spec fn are_homes(homes: [Size?], tree: Tree<EdgeId>) -> Bool {
  are_in_shells(homes, tree)
    and every edge in tree.all_items() { edge < homes.size and homes[edge] is not none }
}
