// Joins numbered edges by chains of triangles. Each group of their tree is a community.

import graph { UnionFind }
import ./edges { EdgeId, Edges }
import ./nesting { Tree, tree_of }
import ./proofs/web { Web }

// The truss number of a lone triangle's edges. Any edge that's shallower is in no triangle.
pub const least_depth: u32 = 3

pub type Chains { pub readonly tree: Tree<EdgeId> }

// `order` is the edges' peeling order, and `numbers` has their truss numbers.
pub fn Chains.of(edges: Edges, numbers: [u32], order: [EdgeId]) -> Chains {
  rows = link_by_triangles(edges, numbers, order)
  spec web = Web { ranks: numbers, rows, least: least_depth }
  Chains { tree: tree_of(numbers, least_depth, edge => rows[edge], proof_only(web)) }
}

// Puts the edges back from the deepest, and links each to the sides of the triangles that it
// completes. A link between edges that are already joined is left out, so there are fewer links
// than edges, however many triangles there are.
fn link_by_triangles(edges: Edges, numbers: [u32], order: [EdgeId]) -> List<List<EdgeId>> {
  var rows = List.filled(numbers.size, List<EdgeId>()), is_gone = List.filled(numbers.size, true)
  var sets = UnionFind.new(), sides = List<EdgeId>()
  for edge in reverse order {
    if numbers[edge] < least_depth { break }
    edges.find_triangles(edge, is_gone, edit sides)
    for side in sides {
      if sets.union(edge, side) { rows[edge].push(side) }
    }

    is_gone[edge] = false
  }

  rows
}
