// The groups that hold an edge are its home and that group's ancestors, and one of them spans each
// k.

part of chains

// Whether a set of groups has the parent of each.
spec fn Chains.has_parents(self, groups: Set<Size>) -> Bool {
  every at: Size {
    not groups.has(at) or (at < @tree.groups.size and groups.has(@tree.groups[at].parent else at))
  }
}

// The group before this one that holds an edge is its parent.
proof fn parent_holds(chains: Chains, at: Size, edge: EdgeId) {
  require chains.holds(at, edge)

  spec parent = chains.tree.groups[at].parent else -1
  claim parent < at and (parent < 0 or chains.holds(parent, edge))
  claim every other in 0..at {
    not chains.holds(other, edge)
      or (other <= parent and chains.depth(other) <= chains.depth(parent) < chains.depth(at))
  }
}

proof fn holders_are_found(chains: Chains, edge: EdgeId, found: Set<Size>, last: Int) {
  require chains.has_parents(found), last < 0 or (chains.holds(last, edge) and found.has(last))
  claim every at: Size { not (at <= last and chains.holds(at, edge)) or found.has(at) }
  decreases max(last + 1, 0)

  if last >= 0 {
    holders_are_found(chains, edge, found, chains.tree.groups[last].parent else -1)
  }
}

// A group's edges are at least as deep as it is, and one of them is no deeper.
pub proof fn depth_is_least(chains: Chains, edges: Edges, numbers: [u32], at: Size) {
  require chains.is_of(edges, numbers), at < chains.tree.groups.size

  spec members = chains.members(at)
  claim 0 < members.size <= 1 << 48 and has_no_repeats(members) and chains.depth(at) >= least_depth
  claim every edge in members { edge < numbers.size and numbers[edge] >= chains.depth(at) }
  claim numbers[members[0]] == chains.depth(at)
  claim chains.spans(at, chains.depth(at))
}

// Each edge that's in a triangle has a home, whose depth is its number.
pub proof fn home_is_as_deep(chains: Chains, edges: Edges, numbers: [u32], edge: EdgeId) {
  require chains.is_of(edges, numbers), edge < numbers.size
  claim if numbers[edge] >= least_depth {
    chains.holds(chains.home(edge), edge) and chains.depth(chains.home(edge)) == numbers[edge]
  } else {
    chains.home(edge) < 0
  }
}

proof fn triangle_is_held(
  chains: Chains,
  edges: Edges,
  numbers: [u32],
  at: Size,
  a: EdgeId,
  b: EdgeId,
) {
  require chains.is_of(edges, numbers),
    chains.holds(at, a),
    are_sides(edges, numbers, chains.depth(at), a, b)
  claim chains.holds(at, b)

  prove is_whole(edges, numbers, chains.depth(at), chains.members(at))
}

// A shallower triangle can't lead out of a group, or the home of its weakest side would be between
// that group and its parent.
proof fn triangle_is_as_deep(
  chains: Chains,
  edges: Edges,
  numbers: [u32],
  at: Size,
  k: Int,
  a: EdgeId,
  b: EdgeId,
) {
  require chains.is_of(edges, numbers), chains.holds(at, a), chains.spans(at, k), k >= least_depth
  require are_sides(edges, numbers, k, a, b)
  claim are_sides(edges, numbers, chains.depth(at), a, b)

  spec third = EdgeId(edges.third_side(a, b))
  spec weakest = if numbers[b] <= numbers[third] { b } else { third }
  depth_is_least(chains, edges, numbers, at)
  if numbers[weakest] < chains.depth(at) {
    spec home = chains.home(weakest)
    home_is_as_deep(chains, edges, numbers, weakest)
    triangle_is_held(chains, edges, numbers, home, weakest, a)

    // That home holds a, so this group's parent is at least as deep, which is k or more.
    parent_holds(chains, at, a)
  }
}

// A group is a community at each k that it spans.
pub proof fn is_chained_at(chains: Chains, edges: Edges, numbers: [u32], at: Size, k: Int) {
  require chains.is_of(edges, numbers), chains.spans(at, k), k >= least_depth

  spec members = chains.members(at)
  spec depth = chains.depth(at)
  claim is_chained(edges, numbers, k, members)

  prove is_chained(edges, numbers, depth, members)
  prove every a in members {
    every b: EdgeId {
      if are_sides(edges, numbers, k, a, b) { members.has(b) }
    }
  } by {
    triangle_is_as_deep(chains, edges, numbers, at, k, a, b)
  }
}
