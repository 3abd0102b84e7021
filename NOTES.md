# Notes

## Open questions about the spec
- **How local must an edit be?** Here it works outward from its edge (rule 7), but one can still cost more than a fresh run, and growing a random graph edge by edge takes quadratic time. README.md has the slow cases. Peeling afresh whenever repairs have done about that much work made that growth over ten times faster in a trial, but it would break rule 7.
- **Must edits at a hub be quick?** Removing one of a hub's edges, or moving the hub in a repair, reads all its neighbors. An index of each hub's neighbors, and a list of those peeled after it, should avoid that, for more memory and upkeep.
- **What holds a truss group together?** The spec doesn't say. Here two edges are in one group if a path of that truss's edges joins them, so two cliques that share one node are one group. Some papers ask for a chain of triangles instead, which would part them.
- **Is there one tree?** A graph in several pieces gets one root for each piece, with no made-up root above them.
- **Do edits update edge ranks?** The spec only asks that of node ranks, so trusses and trees are worked out afresh when they're asked for.
- **Which programs import it?** Stet programs. The graph is generic in its nodes, so other languages would need a wrapper for one type of node.

## Rules that must always hold
1. Every member of a k-core has at least k neighbors inside it.
2. No node that could belong to a k-core is left out of it.
3. Deeper groups always nest within shallower ones.
4. Core numbers after any edits equal those from a fresh run.
5. Every edge of a k-truss is in at least k - 2 triangles inside it, and no edge that could belong is left out.
6. The peeling order can be followed: it has every node once, goes from shallow to deep, and no node has more neighbors left at its turn than its core number.
7. An edit works outward from its edge, and doesn't peel the whole graph again.
8. An edit ends without a panic, and returns exactly the nodes whose core numbers changed, each once and each by one.
9. Each group of a tree is one whole, connected piece of its core or truss. Siblings share no member, and each node or edge is in just one shell.
10. Every other call ends without a panic too, apart from those named below.

## Other rules
- A graph has many valid peeling orders. The one after some edits can differ from a fresh run's, though the core numbers can't.
- `nodes` and `core(k)` list nodes in the order in which they were first mentioned. An edge is returned with its earlier node first, and can be asked about in either direction.
- Adding an edge that's there, or removing one that isn't, changes nothing and isn't an error. A refused self-loop doesn't add its node.
- A node with no edges has core number 0, and is a root of the core tree. It isn't in the truss tree.
- Any k may be asked for. Up to 0 a core is all the nodes, and up to 2 a truss is all the edges.
- A tree, like a truss snapshot, shows the graph as it was when it was made. Asking it for a position that isn't one of its groups is a panic.
- Ids have 32 bits, so adding a 2^32nd node stops the program as running out of memory does, and listing or ranking more than 2^32 edges is a panic. So is overflowing a counter, which takes at least 2^56 edges or steps of repair.
