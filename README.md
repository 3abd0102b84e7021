# peeler
This Stet package separates the solid heart of a network from its fringe. It peels an undirected graph into nested cores, tells you how deep each node lies, and keeps those numbers current as you add and remove edges. It can also rank edges by their triangles, and find the overlapping communities around a node.

The **k-core** is the largest set of nodes in which each has at least k neighbors. A node's **core number** is the largest k whose core has it. The **peeling order** is one in which the nodes can be taken away, from the fringe to the heart.

## Load a graph, read its cores and follow edits
Add the package to your project with `stet add PATH/TO/THIS/FOLDER graphs/peeler`. Then put this in src/main.stet, and run it with `stet run`.

```stet
import graphs/peeler { Graph }

fn main() {
  // Load a triangle with a tail.
  var graph = Graph<Text>.from_edges([("a", "b"), ("b", "c"), ("c", "a"), ("c", "d")])

  // Read its cores.
  Console.print(graph.core(2).join(" "))  // a b c
  if graph.core_number("d") is some(k) { Console.print("{k}") }  // 1
  Console.print(graph.peeling_order().join(" "))  // d a b c

  // Each edit returns the nodes whose core numbers changed.
  risen = graph.add_edge("d", "a")
  Console.print(risen.join(" "))  // d
  Console.print(graph.core(2).join(" "))  // a b c d

  fallen = graph.remove_edge("a", "b")
  Console.print(fallen.join(" "))  // b
  Console.print(graph.core(2).join(" "))  // a c d
}
```

A node can be any value that could be a Map's key and owns its data, so use Text and not Str. A repeated edge counts once, and an edge from a node to itself fails with `SelfLoop`. `add_edge` adds any node that's new, `add_node` adds one with no edges, and no node is ever removed. `nodes` and the cores list nodes in the order in which they were first mentioned. An edge is given with its earlier node first, and `edges` and the trusses are sorted by that order too.

`stet doc peeler.stet`, in this folder, lists the calls, and `stet run demo/main.stet` runs a longer example. Your program's first release proves some of the package's claims again, which takes a minute or two.

## What else you can ask
**A core without some nodes.** `core_without(k, nodes)` gives the k-core that the graph would now have without some nodes, such as bots. They count as nobody's neighbors, so whoever needed them goes too. Order, repeats and unknown nodes in the list make no difference, and the graph doesn't change. Only cores have this option.

**Trusses.** The k-truss is the largest set of edges in which each is in at least k - 2 triangles. `graph.trusses()` ranks the edges, and you can then ask it for `truss(k)`, `truss_number(a, b)`, `max_truss_number()` and `peeling_order()`.

**Communities.** Two edges of the k-truss are in one community at k if a chain of its triangles leads from one to the other, each sharing an edge with the next. So a busy node can be in several. Any k below 3 counts as 3, and an edge in no triangle is in no community, nor is an unknown node or edge. Call `graph.trusses().communities()` once, and then ask it for `all(k)`, `of_node(node, k)` or `of_edge(a, b, k)`. `tightest_around(nodes)` gives every community that holds all those nodes, at the largest k where any does, and none for an empty list.

A community has its `nodes` and `edges`, in the graph's order, and its `depth`, which is the smallest truss number among its edges. Lists of communities go by their first edges.

**Trees.** `graph.core_tree()`, and the `tree()` of trusses or communities, show how the pieces nest. A tree's `groups` go from shallow to deep, and `roots` has the positions of the outermost. Each group has its `k`, and the positions of its `parent` and `children`. `tree.members(at)` is all of a group, and `tree.shell(at)` is the part that goes no deeper. A piece that's the same for several values of k appears once, with the largest.

Edits only keep core numbers current. Trusses, communities and trees show the graph as it was when you asked for them.

## Speed
These times were taken by hand, on one core. A random graph of a million nodes and eight million edges loads in 3 s, and removing one of its edges or putting it back takes 1 µs. Its core tree takes 0.8 s, and its trusses take 3 s. Dense graphs cost more for each edge, so trusses take 16 s for 10,000 nodes and two million random edges. Communities have taken up to three times as long as trusses, and about twice the memory. A question that names a hub reads all its edges, however small the answer is.

An edit reads the neighbors of its two ends and of the nodes that it has to reconsider. Those are usually few, but they can be most of the graph, even if no number changes in the end. These are the slow edits that are known:

| Edits | Time | A fresh run |
|-|-|-|
| Growing a random graph to 80,000 nodes and 640,000 edges by `add_edge` | 60 to 100 s | 0.15 s |
| Growing a 700 by 700 grid by `add_edge`, in shuffled order | about 100 s | 0.4 s |
| Adding a new random edge to that grid, and removing it | 1 to 1.5 ms | 0.4 s |
| The same on a scale-free graph of 500,000 nodes | 0.4 to 0.7 ms | 1.3 s |
| Joining two paths of 500,000 nodes, at their worst ends | 0.9 s | 0.2 s |
| Joining a leaf of one hub to a leaf of another, each with 500,000 | 18 ms | |
| Looking up the edge between two hubs with a million neighbors each, or adding it again | 0.2 ms | 0.5 s |
| Removing that edge, and putting it back | 1 ms | 0.5 s |
| Removing all of a hub's million edges | 20 to 30 s | |

Growing a graph and emptying a hub can take time that grows with the square of the size, so load a graph with `from_edges`.

## What's proved
The compiler proves these rules for any graph, however it was built or edited. They're the claims in laws.stet and community_laws.stet, and those on the public calls.

- **Cores are exact.** Every member of a k-core has at least k neighbors inside it, and no node that could belong is missing. If you leave nodes out, they're never in the answer, and the same holds among the rest.
- **Edits keep them exact.** Core numbers after any edits equal those from a fresh run, and so does `max_core_number`. An edit returns just the nodes whose numbers changed, each once and each by one, and never starts a fresh peeling.
- **The graph is the one that you asked for.** Loading and editing leave just the nodes and edges that you named, and refuse only a self-loop.
- **Trusses are exact.** Every edge of a k-truss is in at least k - 2 triangles inside it, and no edge that could belong is missing.
- **Communities are exact.** Chains of triangles join all of a community's edges, and no triangle of its truss leads out of it. Each question returns just the communities that it's said to, so they all agree.
- **Deeper groups nest inside shallower ones.** Each group of a tree is one whole piece of its core or truss, or one community. It lies inside its parent, and shares no member with its siblings. Each member is in just one shell, whose k is its own number.
- **Both peeling orders can be followed.** They have each node or edge once, from shallow to deep, and none has more neighbors or triangles left at its turn than its number allows.
- **Lists are in order.** The nodes, edges, cores, trusses, communities and a tree's groups come in the orders that are given above.
- **Every call ends, and few can panic.** `members` and `shell` panic for a position that isn't one of the tree's groups. `edges` and `trusses` panic with more than 2^32 edges. An edit panics once the graph has 2^56 edges, or has counted 2^56 steps of repair. No other call does.

The proofs are checked for Int nodes, and for Text nodes where the demo uses a call with those. Other types of node run the same code. They don't cover running out of memory, and they rely on the claims of Stet's own libraries, a few of which Stet assumes.

## What's only tested
Nothing about speed or memory is proved. On large graphs of many shapes, test/work.py counts the work of each call, and checks these limits:

- An edit's average work goes by the number of neighbors at its ends. The slow edits above aren't tried.
- Loading takes time in proportion to the list of edges, wherever its repeats fall, and `core_without` takes no longer than loading.
- Lookups are quick when one end is a hub, and `max_core_number` costs as little as `core_number`.
- Trusses and the other calls that read the whole graph do a limited amount of work for each edge. Trusses also stay quick on a market, where many edges join two busy nodes and yet have few triangles. That relies on saved lists of triangles. Each is checked before it's used, but finding them is only tested.
- Communities take a small multiple of the work and memory of trusses. A question then costs according to its answer and the edges at the nodes that it names.

The tests also compare small graphs with a slow model that follows the definitions, and the karate club's numbers with those from NetworkX. test/large.stet checks the answers for large graphs. `stet test --scripts` runs them all, and `stet prove` checks the proofs.
