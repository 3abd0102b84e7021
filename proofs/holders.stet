// The groups that hold an edge are its home and that group's ancestors, and one of them spans each
// k.

part of chains

// Whether a set of groups has the parent of each.
spec fn Chains.has_parents(self, groups: Set<Size>) -> Bool {
  every at: Size {
    not groups.has(at) or (at < @tree.groups.size and groups.has(@tree.groups[at].parent else at))
  }
}

// A group holds an edge if its range has that edge's one position.
proof fn position_tells(chains: Chains, position: Size, at: Size) {
  require position < chains.tree.all_items().size, at < chains.tree.groups.size
  claim chains.holds(at, chains.tree.all_items()[position])
    == chains.tree.groups[at].has_position(position)
}

// An edge's home is the last group that holds it.
pub proof fn home_holds(chains: Chains, edge: EdgeId) {
  spec home = chains.home(edge)
  claim home < 0 or chains.holds(home, edge)
  claim every at: Size { not chains.holds(at, edge) or at <= home }

  if chains.tree.all_items().find(edge) is some(position) {
    prove every at in 0..chains.tree.groups.size {
      chains.holds(at, edge) == chains.tree.groups[at].has_position(position)
    } by {
      position_tells(chains, position, at)
    }

    prove chains.tree.groups[home].has_in_shell(position)
  }
}

// The group before this one that holds an edge is its parent.
proof fn parent_holds(chains: Chains, at: Size, edge: EdgeId) {
  require chains.holds(at, edge)

  spec parent = chains.tree.groups[at].parent else -1
  claim parent < at and (parent < 0 or chains.holds(parent, edge))
  claim every other in 0..at {
    not chains.holds(other, edge)
      or (other <= parent and chains.depth(other) <= chains.depth(parent) < chains.depth(at))
  }

  if chains.tree.all_items().find(edge) is some(position) {
    prove every other in 0..chains.tree.groups.size {
      chains.holds(other, edge) == chains.tree.groups[other].has_position(position)
    } by {
      position_tells(chains, position, other)
    }
  }
}

proof fn holders_are_found(chains: Chains, edge: EdgeId, found: Set<Size>, last: Int) {
  require chains.has_parents(found), last < 0 or (chains.holds(last, edge) and found.has(last))
  claim every at: Size { not (at <= last and chains.holds(at, edge)) or found.has(at) }
  decreases max(last + 1, 0)

  if last >= 0 {
    parent_holds(chains, last, edge)
    holders_are_found(chains, edge, found, chains.tree.groups[last].parent else -1)
  }
}

proof fn row_reaches(chains: Chains, edges: Edges, node: Id, row: [Link], at: Size) {
  require edges.are_links_of(row, node)
  claim chains.reaches(edges, at, node) == any link in row { chains.holds(at, link.edge) }

  prove every edge, (a, b) in edges.ends {
    if a == node or b == node {
      any link in row { link.edge == edge }
    }
  } by {
    prove edges.between(node, if a == node { b } else { a }) == edge
  }
}

// Two groups that span the same k share no edge.
pub proof fn one_group_spans(chains: Chains, first: Size, second: Size, edge: EdgeId, k: Int) {
  require chains.holds(first, edge), chains.holds(second, edge)
  require chains.spans(first, k), chains.spans(second, k)
  claim first == second

  parent_holds(chains, first, edge)
  parent_holds(chains, second, edge)
}

// A group's edges are at least as deep as it is, and one of them is no deeper.
pub proof fn depth_is_least(chains: Chains, edges: Edges, numbers: [u32], at: Size) {
  require chains.is_of(edges, numbers), at < chains.tree.groups.size

  spec members = chains.members(at)
  claim 0 < members.size <= 1 << 48 and has_no_repeats(members) and chains.depth(at) >= least_depth
  claim every edge in members { edge < numbers.size and numbers[edge] >= chains.depth(at) }
  claim numbers[members[0]] == chains.depth(at)
  claim chains.spans(at, chains.depth(at))

  prove is_chained(edges, numbers, chains.depth(at), members)
  prove members[0] == chains.tree.groups[at].shell_in(chains.tree.all_items())[0]
}

// Each edge that's in a triangle has a home, whose depth is its number.
pub proof fn home_is_as_deep(chains: Chains, edges: Edges, numbers: [u32], edge: EdgeId) {
  require chains.is_of(edges, numbers), edge < numbers.size
  claim if numbers[edge] >= least_depth {
    chains.holds(chains.home(edge), edge) and chains.depth(chains.home(edge)) == numbers[edge]
  } else {
    chains.home(edge) < 0
  }

  home_holds(chains, edge)
}

proof fn triangle_is_held(
  chains: Chains,
  edges: Edges,
  numbers: [u32],
  at: Size,
  a: EdgeId,
  b: EdgeId,
) {
  require chains.is_of(edges, numbers),
    chains.holds(at, a),
    are_sides(edges, numbers, chains.depth(at), a, b)
  claim chains.holds(at, b)

  prove is_chained(edges, numbers, chains.depth(at), chains.members(at))
  prove is_whole(edges, numbers, chains.depth(at), chains.members(at))
  prove chains.members(at).has(a)
  prove chains.members(at).has(b)
}

// A shallower triangle can't lead out of a group, or the home of its weakest side would be between
// that group and its parent.
proof fn triangle_is_as_deep(
  chains: Chains,
  edges: Edges,
  numbers: [u32],
  at: Size,
  k: Int,
  a: EdgeId,
  b: EdgeId,
) {
  require chains.is_of(edges, numbers), chains.holds(at, a), chains.spans(at, k), k >= least_depth
  require are_sides(edges, numbers, k, a, b)
  claim are_sides(edges, numbers, chains.depth(at), a, b)

  spec third = EdgeId(edges.third_side(a, b))
  spec weakest = if numbers[b] <= numbers[third] { b } else { third }
  depth_is_least(chains, edges, numbers, at)
  prove numbers[a] >= chains.depth(at)
  if numbers[weakest] < chains.depth(at) {
    spec home = chains.home(weakest)
    home_is_as_deep(chains, edges, numbers, weakest)
    sides_take_turns(edges, a, b)
    triangle_is_held(chains, edges, numbers, home, weakest, a)
    parent_holds(chains, at, a)
    parent_holds(chains, home, a)
  }
}

// A group is a community at each k that it spans.
pub proof fn is_chained_at(chains: Chains, edges: Edges, numbers: [u32], at: Size, k: Int) {
  require chains.is_of(edges, numbers), chains.spans(at, k), k >= least_depth

  spec members = chains.members(at)
  spec depth = chains.depth(at)
  claim is_chained(edges, numbers, k, members)

  prove is_chained(edges, numbers, depth, members)
  prove every a in members {
    every b: EdgeId {
      if are_sides(edges, numbers, k, a, b) { members.has(b) }
    }
  } by {
    triangle_is_as_deep(chains, edges, numbers, at, k, a, b)
    triangle_is_held(chains, edges, numbers, at, a, b)
  }

  prove every part: List<EdgeId> {
    not is_whole(edges, numbers, k, part) or is_whole(edges, numbers, depth, part)
  }
}
