# Reviews

## 2027-01-07, at edbbccd
One bug, of speed. No answer was wrong, and nothing panicked that shouldn't.

### Bug: loading takes minutes when two hubs repeat their edge
**Input.** A log of who talked to whom, in which two busy nodes each meet a million others, and then exchange a million messages:

```stet
n = 1_000_000
var edges = List<(Int, Int)>()
for i in 0..n { edges.extend([(0, 2 + 2 * i), (1, 3 + 2 * i)]) }
for _ in 0..n { edges.push((0, 1)) }
graph = Graph<Int>.from_edges(edges)
```

**The right answer** is that graph in about a second. README.md allows repeated edges, loads eight million in 3 s, and offers `from_edges` as the way around the slow edits. The same three million pairs load in 0.35 s if the repeats come first, and taking the repeats out beforehand and then loading takes 0.5 s in all.

**What it did.** The graph was right, but took 161 s, and 193 s on a busy machine. That grows with the square of n: 4 s at 200,000, and 18 s at 400,000.

On that graph, each `has_edge(0, 1)` or repeated `add_edge(0, 1)` takes 0.2 ms too, about 30 times as long as a repeated edge from a hub to a leaf. README.md's slow cases have none of this, though rule 7 in NOTES.md says that they have to be listed.

### Known gaps, for the owner to decide
- **Should a node that's left out still count as a neighbor?** This is the open question in NOTES.md, and it can change a whole report. In a ring of a million nodes, `core_without(2, [5])` is empty, where striking off one name leaves 999,999. The present answer is the one that keeps the spec's first rule.
- **Growing a graph by `add_edge` in random order takes minutes,** though SPEC.md says that edits update ranks locally. README.md's random graph took 100 s, against 0.16 s to load it. A 700 by 700 grid with its edges shuffled, which README.md doesn't list, took 97 s against 0.6 s. A user whose edges arrive one by one can't use `from_edges` instead.
- **Removing a hub's million edges** took 32 s, as README.md warns. That's the only way to cut a bot off for trusses and communities.
- **Each `tightest_around` that names a hub reads all its edges,** as rule 14 allows. A thousand questions about a hub of 100,000 triangles took 7 s, for one triangle each.

### What was tried
- 122,000 calls on 2,000 small graphs of overlapping cliques, from a program that imports the package, against a new Python model of the definitions. They mixed edits with `core_without`, both peeling orders, all three trees and every question about communities, with repeats, self-loops, unknown nodes and k out to both ends of Int.
- Nodes that are tuples, optionals, lists, variants, records and odd text, and snapshots and copies after an edit.
- `core_without` on a million Text nodes with none or half left out, which took at most 0.43 s against 5.3 s to load, and the ticket's large case.
- The times of trusses, trees and communities on cliques, dense bipartite graphs, fans and skewed graphs. Communities took at most twice as long as trusses.
- Growing and emptying graphs of 14 shapes, forward, backward and shuffled, and taking each edge out and putting it back on eight.
- README.md's three examples, which print what they say, and slow/importer.sh, which passes.

## 2027-01-07, at b3973f3
A second look at the same code, so the bug and the gaps above still stand. One more bug, also of speed. No answer was wrong, and nothing panicked.

### Bug: communities can take 15 times as long as trusses
**Input.** A market of 4,000 buyers and 2,000 sellers. Each order is a node, in a triangle with its buyer and its seller, and no pair has two orders. That's 3,148,325 triangles and 9,444,975 edges:

```stet
var rng = random.new(7), pairs = Set<(Int, Int)>(), edges = List<(Int, Int)>()
for _ in 0..4_000_000 { pairs.add((rng.below(4000), 4000 + rng.below(2000))) }
for at, (buyer, seller) in pairs.keys() {
  order = 6000 + at
  edges.extend([(buyer, seller), (order, buyer), (order, seller)])
}

trusses = Graph<Int>.from_edges(edges).trusses()
communities = trusses.communities()
```

**The right answer** is one community for each order, in about 20 s at most. Rule 14 in NOTES.md allows a small multiple of the time that trusses take, and they took 5 s. README.md reports up to four times, which is also the limit in test/work.py.

**What it did.** The communities were right, but took 77 s on an idle machine. The multiple grows with the market: with a million draws it was 10, at 6.9 s against 0.65 s.

### Known gaps, for the owner to decide
- **Six edges can make trusses 15 times slower.** Adding a separate clique of four nodes to that market takes `trusses` from 5 s to 79 s. Letting pairs order again takes it to 73 s. Communities then keep to rule 14, but only because both are slow. README.md warns that denser graphs cost more, but its worst time is 6 s, and here there's just one triangle for every three edges.
- **`max_core_number` takes 1.4 ms on a million nodes,** about a thousand times as long as an edit. Asking after each of 2,000 removals took 2.8 s, where the removals took 3 ms. So watching that number through 100,000 edits would take minutes. README.md gives no cost for it.
- **A new random edge can take 1 ms, though no number changes.** That's the average, with taking it out again, on a scale-free graph of 500,000 nodes, and 0.5 to 2 ms on a grid. README.md's 3 µs is for a uniform graph, and its slow cases list neither.

### What was tried
- Every public call with 16 types of node, in a released program that imports the package. They included i128, Decimal, Char, arrays, nested optionals, `Frozen`, a recursive variant and types with a `where`. All gave the same, right answers.
- One job of edits, cores, trees and communities on 20,000 clusters, by `stet run`, `stet build`, a user's test, and a wrapper built as JavaScript and as WebAssembly. All five agreed.
- `stet prove deps` in a user's project, which passes. So does a release under `must only panic explicitly`, once the user tests that a position from `roots` or `children` is in range.
- 1.2 million swaps of one edge for another, on each of seven shapes of 500,000 nodes. Edits didn't slow down with age, and the core numbers matched a fresh run. Also adding a new edge and taking it out again, on nine shapes.
- Nine kinds of key that might hash badly, such as multiples of 2^42 and URLs that differ in the middle. None was slow, and `core_without` took at most a third as long as loading.
- Loading dense graphs with no repeats, up to a clique of 8,000 nodes, which took 10 s.
- The times of trusses and communities on markets, and on cliques whose members each have 10,000 leaves.
