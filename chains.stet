// Joins numbered edges by chains of triangles. Each group of their tree is a community.

part proofs/chains, proofs/holders

import graph { UnionFind }
import ./adjacency { Id }
import ./edges { EdgeId, Edges, sides_take_turns }
import ./nesting { Tree, is_piece, is_tree_of, piece_is_connected, piece_is_whole, tree_of }
import ./pieces { is_sound, stays_sound }
import ./proofs/lists { goes_deeper, has_no_repeats }
import ./proofs/web { Web, links_connect, more_links_connect, stays_connected }

// The truss number of a lone triangle's edges. Any edge that's shallower is in no triangle.
pub const least_depth: u32 = 3

pub type Chains {
  pub readonly tree: Tree<EdgeId>,
  // The position of the group whose shell has each edge.
  homes: List<Size?>,
}
  claim has_no_repeats(@tree.all_items()) and are_homes(@homes, @tree)

// `numbers` has the edges' truss numbers, and `order` is their peeling order. This finds nearly
// every edge's triangles, so on a market it's only quick if `edges` has its shortlists.
pub fn Chains.of(edges: Edges, numbers: [u32], order: [EdgeId]) -> Chains {
  require numbers.size == edges.ends.size
  proved require goes_deeper(order, numbers)
  claim result.edge_count() == numbers.size and result.is_of(edges, numbers)
  claim terminates
  claim never panics

  rows = link_by_triangles(edges, numbers, order)
  spec web = web_of(numbers, rows)
  tree = tree_of(numbers, least_depth, edge => rows[edge], proof_only(web))
  homes = find_homes(tree, numbers.size)
  chains = Chains { tree, homes }
  proof links_make_communities(edges, numbers, rows, chains)
  chains
}

// Puts the edges back from the deepest, and links each to the sides of the triangles that it
// completes. A link between edges that are already joined is left out, so there are fewer links
// than edges, however many triangles there are.
fn link_by_triangles(edges: Edges, numbers: [u32], order: [EdgeId]) -> List<List<EdgeId>> {
  proved require numbers.size == edges.ends.size and goes_deeper(order, numbers)
  claim web_of(numbers, result).is_valid() and are_links(edges, numbers, result)
  claim terminates
  claim never panics

  var rows = List.filled(numbers.size, List<EdgeId>()), is_gone = List.filled(numbers.size, true)
  var sets = UnionFind.new(), sides = List<EdgeId>()
  spec var depth = 1 << 32
  for left, edge in reverse order {
    invariant web_of(numbers, rows).is_valid() and is_gone.size == numbers.size
    invariant every turn, other in order { is_gone[other] == (turn < left) }
    invariant is_linked(edges, numbers, rows, is_gone)
    invariant is_sound(web_of(numbers, rows), sets, depth)
    invariant every other in order[..left] { numbers[other] <= depth }

    if numbers[edge] < least_depth { break }
    edges.find_triangles(edge, is_gone, edit sides)
    prove every other, number in numbers { is_gone[other] or number >= numbers[edge] }
    proof stays_sound(web_of(numbers, rows), sets, depth, numbers[edge])
    spec depth = numbers[edge]
    spec before = rows
    link(edge, sides, edit rows, edit sets, proof_only(numbers))
    proof stays_linked(edges, numbers, before, rows, is_gone, edge, sides)
    is_gone[edge] = false
  }

  prove every edge, number in numbers { number < least_depth or not is_gone[edge] }
  rows
}

// Links an edge to each of these sides that it isn't yet joined to.
fn link(
  edge: EdgeId,
  sides: [EdgeId],
  edit rows: List<List<EdgeId>>,
  edit sets: UnionFind,
  numbers: ProofOnly<List<u32>>,
) {
  proved require web_of(numbers, rows).is_valid() and edge < rows.size
  proved require every side in sides { side < rows.size and numbers[side] >= numbers[edge] }

  spec k = numbers[edge]

  proved require is_sound(web_of(numbers, rows), sets, k)

  claim web_of(numbers, rows).is_valid() and gains_links(old rows, rows, edge, sides)
  claim is_sound(web_of(numbers, rows), sets, k)
    and is_joined_to(web_of(numbers, rows), edge, sides)
  claim never panics

  for side in sides {
    spec before = rows
    if sets.union(edge, side) { rows[edge].push(side) }
    proof labels_merge(numbers, before, rows, k)
    proof links_connect(web_of(numbers, rows), k, edge, side)
  }
}

fn find_homes(tree: Tree<EdgeId>, edge_count: Size) -> List<Size?> {
  proved require every edge in tree.all_items() { edge < edge_count }
  proved require every edge in tree.all_items() {
    any group in tree.groups { group.shell_in(tree.all_items()).has(edge) }
  }

  claim result.size == edge_count and are_homes(result, tree)
  claim never panics

  var homes = List<Size?>.filled(edge_count, none)
  for at in 0..tree.groups.size {
    invariant homes.size == edge_count and are_in_shells(homes, tree)
    invariant every group in tree.groups[..at] {
      every edge in group.shell_in(tree.all_items()) { homes[edge] is not none }
    }

    for edge in tree.shell(at) { homes[edge] = at }
  }

  homes
}

// Whether a group is a community at k. It's one at its own depth, and at each shallower k until it
// becomes part of its parent.
pub fn Chains.is_at(self, at: Size, k: Int) -> Bool {
  require at < @tree.groups.size
  claim result == @spans(at, k)
  claim never panics

  group = @tree.groups[at]
  group.k >= k and not (group.parent is some(parent) and @tree.groups[parent].k >= k)
}

pub fn Chains.groups_at(self, k: Int) -> List<Size> {
  claim has_no_repeats(result) and every at: Size { result.has(at) == @spans(at, k) }
  claim never panics

  var found = List<Size>()
  for at in 0..@tree.groups.size {
    invariant has_no_repeats(found)
      and every other: Size { found.has(other) == (other < at and @spans(other, k)) }

    if @is_at(at, k) { found.push(at) }
  }

  found
}

// Returns the group that holds this edge at k, by climbing from the edge's home. Each group on the
// way has a shell that's part of the answer, so the climb costs less than listing that answer.
pub fn Chains.group_of(self, edge: EdgeId, k: Int) -> Size? {
  require edge < @homes.size
  claim if result is some(at) {
    @holds(at, edge) and @spans(at, k)
  } else {
    @home(edge) < 0 or @depth(@home(edge)) < k
  }

  claim terminates
  claim never panics

  var at = try @homes[edge]
  if @tree.groups[at].k < k { return none }
  while @tree.groups[at].parent is some(parent) and @tree.groups[parent].k >= k {
    decreases at

    at = parent
  }

  at
}

// Returns the groups, of any depth, that have an edge at this node. A group at k has at least k - 1
// of the node's edges, so there are fewer groups than those edges, and each is only visited once.
pub fn Chains.groups_around(self, edges: Edges, node: Id) -> Set<Size> {
  require node < edges.node_count() and edges.ends.size == @homes.size
  claim every at: Size { result.has(at) == @reaches(edges, at, node) }
  claim terminates
  claim never panics

  var found = Set<Size>()
  row = edges.arcs_of(node)
  for done, arc in row {
    invariant every at: Size {
      found.has(at) == any seen in row[..done] { @holds(at, seen.edge) }
    }

    @add_holders(arc.edge, edit found)
  }

  found
}

// Adds the groups that hold an edge. It stops at one that's been found, since its parents have too.
fn Chains.add_holders(self, edge: EdgeId, edit found: Set<Size>) {
  proved require edge < @homes.size and @has_parents(found)
  claim @has_parents(found)
  claim every at: Size { found.has(at) == ((old found).has(at) or @holds(at, edge)) }
  claim terminates
  claim never panics

  var next = @homes[edge]
  while next is some(at) and not found.has(at) {
    invariant every other: Size {
      found.has(other)
        == ((old found).has(other) or (@holds(other, edge) and other > (next else -1)))
    }

    decreases (next else -1) + 1

    proof parent_holds(self, at, edge)
    found.add(at)
    next = @tree.groups[at].parent
  }

  proof holders_are_found(self, edge, old found, next else -1)
  prove every at: Size {
    if @holds(at, edge) { found.has(@tree.groups[at].parent else at) }
  } by {
    parent_holds(self, at, edge)
  }
}

// Returns the deepest of the groups that have an edge at every one of these nodes.
pub fn Chains.deepest_around(self, edges: Edges, nodes: [Id]) -> List<Size> {
  require nodes.all(node => node < edges.node_count()) and edges.ends.size == @homes.size
  claim @are_deepest_around(result, edges, nodes)
  claim terminates
  claim never panics

  distinct = Set.of(nodes).keys()
  var shared = @groups_around(edges, distinct.first() else return []).keys()
  for done in 1..distinct.size {
    invariant has_no_repeats(shared) and every at in shared { at < @tree.groups.size }
    invariant every at: Size {
      shared.has(at) == every node in distinct[..done] { @reaches(edges, at, node) }
    }

    around = @groups_around(edges, distinct[done])
    shared.retain(at => around.has(at))
  }

  prove every at: Size { shared.has(at) == @surrounds(edges, at, nodes) }
  depth = shared.map(at => @tree.groups[at].k).max() else return []
  shared.filter(at => @tree.groups[at].k == depth)
}

// Puts groups in the order of their first edges.
pub fn Chains.in_order(self, groups: [Size]) -> List<Size> {
  require groups.all(at => at < @tree.groups.size)
  claim every at: Size { result.has(at) == groups.has(at) }
  claim if has_no_repeats(groups) { has_no_repeats(result) }
  claim every j in 0..result.size {
    every i in 0..j { @first_edge(result[i]) <= @first_edge(result[j]) }
  }

  claim terminates
  claim never panics

  var keyed = groups.map(at => (@tree.members(at).min() else panic("a group has members"), at))
  keyed.sort_by(((first, _)) => first)
  keyed.map(((_, at)) => at)
}

// The claims are written in terms of these definitions, which are never compiled.

pub spec fn Chains.edge_count(self) -> Int { @homes.size }

// The position of the group whose shell has this edge, or -1 if there's none.
pub spec fn Chains.home(self, edge: Int) -> Int {
  if @homes.get(edge) is some(some(at)) { at } else { -1 }
}

pub spec fn Chains.depth(self, at: Int) -> Int { @tree.groups.get(at)?.k else 0 }

pub spec fn Chains.members(self, at: Int) -> [EdgeId] {
  if @tree.groups.get(at) is some(group) { group.members_in(@tree.all_items()) } else { [] }
}

pub spec fn Chains.holds(self, at: Int, edge: Int) -> Bool {
  opaque

  claim not result or (0 <= at < @tree.groups.size and 0 <= edge < 1 << 32)

  @members(at).any(member => member == edge)
}

pub spec fn Chains.first_edge(self, at: Int) -> Int {
  if @members(at).min() is some(edge) { edge } else { -1 }
}

// Whether a group is at least k deep, and has no parent that is.
pub spec fn Chains.spans(self, at: Int, k: Int) -> Bool {
  @tree.groups.get(at) is some(group)
    and group.k >= k
    and not (group.parent is some(parent) and @depth(parent) >= k)
}

// Whether a group has an edge at this node.
pub spec fn Chains.reaches(self, edges: Edges, at: Int, node: Int) -> Bool {
  opaque

  claim not result or 0 <= at < @tree.groups.size

  any edge, (a, b) in edges.ends { @holds(at, edge) and (a == node or b == node) }
}

pub spec fn Chains.surrounds(self, edges: Edges, at: Int, nodes: [Id]) -> Bool {
  nodes.size > 0 and every node in nodes { @reaches(edges, at, node) }
}

// Whether these are the deepest of the groups that surround some nodes, each once.
pub spec fn Chains.are_deepest_around(self, groups: [Size], edges: Edges, nodes: [Id]) -> Bool {
  has_no_repeats(groups)
    and (every at in groups { at < @tree.groups.size })
    and (every at: Size {
      not @surrounds(edges, at, nodes) or (groups.size > 0 and @depth(at) <= @depth(groups[0]))
    })
    and every at: Size {
      groups.has(at)
        == (@surrounds(edges, at, nodes) and groups.size > 0 and @depth(at) == @depth(groups[0]))
    }
}

// Whether two edges are sides of one triangle of the k-truss.
pub spec fn are_sides(edges: Edges, numbers: [u32], k: Int, a: Int, b: Int) -> Bool {
  third = edges.third_side(a, b)
  numbers.size == edges.ends.size
    and third >= 0
    and numbers[a] >= k
    and numbers[b] >= k
    and numbers[third] >= k
}

// Whether no triangle of the k-truss leads out of a set of edges.
pub spec fn is_whole(edges: Edges, numbers: [u32], k: Int, part: [EdgeId]) -> Bool {
  every a in part {
    every b: EdgeId { not are_sides(edges, numbers, k, a, b) or part.has(b) }
  }
}

// Whether these edges of the k-truss are whole, and have no smaller part that is.
pub spec fn is_chained(edges: Edges, numbers: [u32], k: Int, members: [EdgeId]) -> Bool {
  opaque

  (every edge in members { edge < numbers.size and numbers[edge] >= k })
    and is_whole(edges, numbers, k, members)
    and every part: List<EdgeId> {
      not is_whole(edges, numbers, k, part)
        or every edge in members { part.has(edge) == part.has(members[0]) }
    }
}

// Whether each group is a community at its depth, and each edge that's deep enough is in the shell
// of a group whose depth is its number.
pub spec fn Chains.is_of(self, edges: Edges, numbers: [u32]) -> Bool {
  items = @tree.all_items()
  @homes.size == numbers.size == edges.ends.size
    and (every group in @tree.groups {
      group.k >= least_depth and is_chained(edges, numbers, group.k, group.members_in(items))
    })
    and (every group in @tree.groups {
      every edge in group.shell_in(items) { edge < numbers.size and numbers[edge] == group.k }
    })
    and every edge, number in numbers { number < least_depth or @homes[edge] is not none }
}
