# Notes

## Open questions about the spec
None.

## Rules that must always hold
1. Every member of a k-core has at least k neighbors inside it.
2. No node that could belong to a k-core is left out of it.
3. Deeper groups always nest within shallower ones.
4. Core numbers after any edits equal those from a fresh run, and so does the largest of them.
5. Every edge of a k-truss is in at least k - 2 triangles inside it, and no edge that could belong is left out.
6. The peeling order can be followed: it has every node once, goes from shallow to deep, and no node has more neighbors left at its turn than its core number.
7. An edit works outward from its edge, and never falls back to peeling the whole graph again. That makes some edits slow, as does keeping no index of a hub's neighbors. README.md has to list those cases.
8. An edit ends without a panic, and returns exactly the nodes whose core numbers changed, each once and each by one.
9. Each group of the core tree or the truss tree is one whole, connected piece of its core or truss, where edges are connected by a shared node. Siblings share no member, and each node or edge is in just one shell.
10. Every other call ends without a panic too, apart from those named below.
11. Each community is one whole piece: chains of triangles inside it join all its edges, and no edge that could be joined is left out. So at any k, each edge of the k-truss that has a triangle is in exactly one.
12. A deeper community lies inside exactly one community at each shallower k, and the community tree shows that nesting.
13. All five questions about communities agree with one another.
14. Working out communities takes a small multiple of the time that trusses take, on markets too, and memory that grows with the nodes and edges, but not the triangles. A question about an edge or some nodes then costs according to its answer and the edges at those nodes.
15. A node that the user leaves out of a core is never in the answer, and counts as nobody's neighbor, so whoever needed it goes too. Rules 1 to 3 hold of that answer, among the other nodes.
16. Asking for such a core changes nothing in the graph or in any later answer, and takes no longer than loading the graph, even when half of the nodes are named.
17. Repeats in a list of edges change neither the graph nor its order of nodes. Each costs about as little as any other edge to load, wherever it falls and whichever way it faces.
18. Trusses stay quick on a market, where many edges join two busy nodes and yet have few triangles, even if pairs have several orders or the graph has a deeper part elsewhere.
19. Asking for the largest core number costs about as little as asking for one node's, however large the graph is.

## Other rules
- A graph has many valid peeling orders. The one after some edits can differ from a fresh run's, though the core numbers can't.
- `nodes`, `core` and `core_without` list nodes in the order in which they were first mentioned. An edge is returned with its earlier node first, and can be asked about in either direction.
- Adding an edge that's there, or removing one that isn't, changes nothing and isn't an error. A refused self-loop doesn't add its node.
- A node with no edges has core number 0, and is a root of the core tree. It isn't in the truss tree.
- Any k may be asked for. Up to 0 a core is all the nodes that aren't left out, and up to 2 a truss is all the edges. For communities, any k below 3 counts as 3.
- Only a core can have nodes left out, and it shows all edits so far. Order and repeats among those nodes don't matter, an unknown one is ignored, and an empty list gets the ordinary core.
- An edge in no triangle is in no community, and isn't in the community tree. An unknown node or edge is in none either, and isn't an error.
- A community lists its nodes and edges once each, as the graph does. A list of communities goes by their first edges.
- The community tree keeps the order of the other trees: its groups go from shallow to deep, and `members` gives a group's shell and then its children.
- The tightest communities around some nodes are all those that hold them at the largest k where any does. Order and repeats among the nodes don't matter, and an empty list gets none.
- A tree has one root for each of its outermost pieces, with no made-up root above them.
- Edits only keep core numbers current. Trusses, communities and trees are worked out on request, and show the graph as it was then.
- The package is for Stet programs. It's generic in its nodes, so another language would need a wrapper for one type of node.
- Asking a tree for a position that isn't one of its groups is a panic.
- Ids have 32 bits, so adding a 2^32nd node stops the program as running out of memory does, and listing or ranking more than 2^32 edges is a panic. So is overflowing a counter, which takes at least 2^56 edges or steps of repair.
