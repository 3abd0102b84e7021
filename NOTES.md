# Notes

## Open questions about the spec
- **What holds a truss group together?** The spec doesn't say. Here two edges are in one group if a path of that truss's edges joins them, so two cliques that share one node are one group. Some papers ask for a chain of triangles instead, which would part them.
- **Is there one tree?** A graph in several pieces gets one root for each piece, with no made-up root above them.
- **Do edits update edge ranks?** The spec only asks that of node ranks, so trusses and trees are worked out afresh when they're asked for.

## Rules that must always hold
1. Every member of a k-core has at least k neighbors inside it.
2. No node that could belong to a k-core is left out of it.
3. Deeper groups always nest within shallower ones.
4. Core numbers after any edits equal those from a fresh run.
5. Every edge of a k-truss is in at least k - 2 triangles inside it, and no edge that could belong is left out.
6. The peeling order can be followed: it has every node once, goes from shallow to deep, and no node has more neighbors left at its turn than its core number.
7. An edit works outward from its edge, and doesn't peel the whole graph again.
