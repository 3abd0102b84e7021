# Reviews

## 2027-01-07, at edbbccd
One bug, of speed. No answer was wrong, and nothing panicked that shouldn't.

### Bug: loading takes minutes when two hubs repeat their edge
**Input.** A log of who talked to whom, in which two busy nodes each meet a million others, and then exchange a million messages:

```stet
n = 1_000_000
var edges = List<(Int, Int)>()
for i in 0..n { edges.extend([(0, 2 + 2 * i), (1, 3 + 2 * i)]) }
for _ in 0..n { edges.push((0, 1)) }
graph = Graph<Int>.from_edges(edges)
```

**The right answer** is that graph in about a second. README.md allows repeated edges, loads eight million in 3 s, and offers `from_edges` as the way around the slow edits. The same three million pairs load in 0.35 s if the repeats come first, and taking the repeats out beforehand and then loading takes 0.5 s in all.

**What it did.** The graph was right, but took 161 s, and 193 s on a busy machine. That grows with the square of n: 4 s at 200,000, and 18 s at 400,000.

On that graph, each `has_edge(0, 1)` or repeated `add_edge(0, 1)` takes 0.2 ms too, about 30 times as long as a repeated edge from a hub to a leaf. README.md's slow cases have none of this, though rule 7 in NOTES.md says that they have to be listed.

### Known gaps, for the owner to decide
- **Should a node that's left out still count as a neighbor?** This is the open question in NOTES.md, and it can change a whole report. In a ring of a million nodes, `core_without(2, [5])` is empty, where striking off one name leaves 999,999. The present answer is the one that keeps the spec's first rule.
- **Growing a graph by `add_edge` in random order takes minutes,** though SPEC.md says that edits update ranks locally. README.md's random graph took 100 s, against 0.16 s to load it. A 700 by 700 grid with its edges shuffled, which README.md doesn't list, took 97 s against 0.6 s. A user whose edges arrive one by one can't use `from_edges` instead.
- **Removing a hub's million edges** took 32 s, as README.md warns. That's the only way to cut a bot off for trusses and communities.
- **Each `tightest_around` that names a hub reads all its edges,** as rule 14 allows. A thousand questions about a hub of 100,000 triangles took 7 s, for one triangle each.

### What was tried
- 122,000 calls on 2,000 small graphs of overlapping cliques, from a program that imports the package, against a new Python model of the definitions. They mixed edits with `core_without`, both peeling orders, all three trees and every question about communities, with repeats, self-loops, unknown nodes and k out to both ends of Int.
- Nodes that are tuples, optionals, lists, variants, records and odd text, and snapshots and copies after an edit.
- `core_without` on a million Text nodes with none or half left out, which took at most 0.43 s against 5.3 s to load, and the ticket's large case.
- The times of trusses, trees and communities on cliques, dense bipartite graphs, fans and skewed graphs. Communities took at most twice as long as trusses.
- Growing and emptying graphs of 14 shapes, forward, backward and shuffled, and taking each edge out and putting it back on eight.
- README.md's three examples, which print what they say, and slow/importer.sh, which passes.
