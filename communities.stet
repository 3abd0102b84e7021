// The communities that triangles make of each truss.

part of trusses

// The communities of a graph as it was when they were worked out. Later edits don't change them.
//
// Two edges of the k-truss are in one community at k if a chain of triangles leads from one to the
// other, where each shares an edge with the next and has all its edges in the k-truss. Any k below
// 3 counts as 3.
pub type Communities<Node: Key + Copy + Owned> { trusses: Trusses<Node>, chains: Chains }

// Joins the edges by their triangles. This looks at the whole graph, so keep the result if you have
// several questions for it.
pub fn Trusses.communities(take self) -> Communities<Node> {
  chains = Chains.of(@edges, @numbers, @order)
  Communities { trusses: self, chains }
}

// Returns every community once, with its depth as its k, inside the shallower one that holds it.
pub fn Communities.tree(self) -> Tree<(Node, Node)> {
  @chains.tree.named(edge => @trusses.named(edge))
}
