// Joins numbered edges by chains of triangles. Each group of their tree is a community.

import graph { UnionFind }
import ./adjacency { Id }
import ./edges { EdgeId, Edges }
import ./nesting { Tree, tree_of }
import ./proofs/web { Web }

// The truss number of a lone triangle's edges. Any edge that's shallower is in no triangle.
pub const least_depth: u32 = 3

pub type Chains {
  pub readonly tree: Tree<EdgeId>,
  // The position of the group whose shell has each edge.
  homes: List<Size?>,
}

// `order` is the edges' peeling order, and `numbers` has their truss numbers.
pub fn Chains.of(edges: Edges, numbers: [u32], order: [EdgeId]) -> Chains {
  rows = link_by_triangles(edges, numbers, order)
  spec web = Web { ranks: numbers, rows, least: least_depth }
  tree = tree_of(numbers, least_depth, edge => rows[edge], proof_only(web))
  homes = find_homes(tree, numbers.size)
  Chains { tree, homes }
}

// Puts the edges back from the deepest, and links each to the sides of the triangles that it
// completes. A link between edges that are already joined is left out, so there are fewer links
// than edges, however many triangles there are.
fn link_by_triangles(edges: Edges, numbers: [u32], order: [EdgeId]) -> List<List<EdgeId>> {
  var rows = List.filled(numbers.size, List<EdgeId>()), is_gone = List.filled(numbers.size, true)
  var sets = UnionFind.new(), sides = List<EdgeId>()
  for edge in reverse order {
    if numbers[edge] < least_depth { break }
    edges.find_triangles(edge, is_gone, edit sides)
    for side in sides {
      if sets.union(edge, side) { rows[edge].push(side) }
    }

    is_gone[edge] = false
  }

  rows
}

fn find_homes(tree: Tree<EdgeId>, edge_count: Size) -> List<Size?> {
  var homes = List<Size?>.filled(edge_count, none)
  for at in 0..tree.groups.size {
    for edge in tree.shell(at) { homes[edge] = at }
  }

  homes
}

// Whether a group is a community at k. It's one at its own depth, and at each shallower k until it
// becomes part of its parent.
pub fn Chains.is_at(self, at: Size, k: Int) -> Bool {
  group = @tree.groups[at]
  group.k >= k and not (group.parent is some(parent) and @tree.groups[parent].k >= k)
}

pub fn Chains.groups_at(self, k: Int) -> List<Size> {
  var found = List<Size>()
  for at in 0..@tree.groups.size {
    if @is_at(at, k) { found.push(at) }
  }

  found
}

// Returns the group that holds this edge at k. It has more edges than this takes steps.
pub fn Chains.group_of(self, edge: EdgeId, k: Int) -> Size? {
  var at = try @homes[edge]
  if @tree.groups[at].k < k { return none }
  while @tree.groups[at].parent is some(parent) and @tree.groups[parent].k >= k { at = parent }
  at
}

// Returns the groups, of any depth, that have an edge at this node. A group at k has at least k - 1
// of the node's edges, so there are fewer groups than those edges, and each is only visited once.
pub fn Chains.groups_around(self, edges: Edges, node: Id) -> Set<Size> {
  var found = Set<Size>()
  for link in edges.links_of(node) { @add_holders(link.edge, edit found) }
  found
}

// Adds the groups that hold an edge. It stops at one that's been found, since its parents have too.
fn Chains.add_holders(self, edge: EdgeId, edit found: Set<Size>) {
  var at = @homes[edge] else return
  while found.add(at) { at = @tree.groups[at].parent else return }
}

// Returns the deepest of the groups that have an edge at every one of these nodes.
pub fn Chains.deepest_around(self, edges: Edges, nodes: [Id]) -> List<Size> {
  distinct = Set.of(nodes).keys()
  var shared = @groups_around(edges, distinct.first() else return []).keys()
  for node in distinct[1..] {
    around = @groups_around(edges, node)
    shared.retain(at => around.has(at))
  }

  depth = shared.map(at => @tree.groups[at].k).max() else return []
  shared.filter(at => @tree.groups[at].k == depth)
}

// Puts groups in the order of their first edges.
pub fn Chains.in_order(self, groups: [Size]) -> List<Size> {
  keyed = groups.map(at => (@tree.members(at).min() else panic("a group has members"), at))
  keyed.sorted().map(((_, at)) => at)
}
