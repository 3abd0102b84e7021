# Notes

## Rules that must always hold
1. Every member of a k-core has at least k neighbors inside it, and no node that could belong is missing. If the user leaves some nodes out, this holds among the others: those nodes are never in the answer and count as nobody's neighbor, and asking changes nothing in the graph or in any later answer.
2. Every edge of a k-truss is in at least k - 2 triangles inside it, and no edge that could belong is missing.
3. Each community is one whole piece: chains of triangles inside it join all its edges, and no edge that could be joined is missing. So at any k, each edge of the k-truss that has a triangle is in exactly one. All five questions about communities agree with one another.
4. A deeper core, truss or community lies inside exactly one at each shallower k, even when nodes are left out of a core, and the three trees show that nesting. Each group of the core tree or the truss tree is one whole, connected piece, where edges are connected by a shared node. Siblings share no member, and each member of a tree is in just one shell.
5. The peeling order can be followed: it has every node once, goes from shallow to deep, and no node has more neighbors left at its turn than its core number.
6. Core numbers after any edits equal those from a fresh run, and so does the largest of them. An edit returns exactly the nodes whose numbers changed, each once and each by one.
7. An edit works outward from its edge, and never falls back to peeling the whole graph again. That makes some edits slow, as does keeping no index of a hub's neighbors. README.md has to list those cases.
8. Every call ends, and none panics apart from the cases that README.md lists.
9. Repeats in a list of edges change neither the graph nor its order of nodes. Each costs about as little as any other edge to load, wherever it falls and whichever way it faces.
10. Asking for the largest core number costs about as little as asking for one node's, however large the graph is. A core with nodes left out takes no longer than loading the graph, even when half of the nodes are named.
11. Trusses and communities stay quick on a market, where many edges join two busy nodes and yet have few triangles, even if pairs have several orders or the graph has a deeper part elsewhere. On any graph, communities take a small multiple of the time that trusses take, and memory that grows with the nodes and edges, but not the triangles. A question about an edge or some nodes then costs according to its answer and the edges at those nodes.

## Other rules
- A graph has many valid peeling orders. The one after some edits can differ from a fresh run's, though the core numbers can't.
- An edge can be named in either direction, in any call.
- Adding an edge that's there, or removing one that isn't, changes nothing and isn't an error. A refused self-loop doesn't add its node.
- A node with no edges has core number 0, and is a root of the core tree. It isn't in the truss tree.
- Any k may be asked for. Up to 0 a core is all the nodes that aren't left out, and up to 2 a truss is all the edges.
- Order and repeats don't matter among the nodes that are given to `tightest_around`.
- A tree has one root for each of its outermost pieces, with no made-up root above them. `members` gives a group's shell and then its children.
- The package is for Stet programs. It's generic in its nodes, so another language would need a wrapper for one type of node.
- Ids have 32 bits, so adding a 2^32nd node stops the program as running out of memory does.
