# peeler
A Stet package that peels an undirected graph into nested cores and trusses, to show how deeply each node and edge is embedded. It keeps the core numbers current as you add and remove edges, and finds the overlapping communities around a node.

- The **k-core** is the largest set of nodes in which each has at least k neighbors. A node's **core number** is the largest k whose core has it.
- The **k-truss** is the largest set of edges in which each is in at least k - 2 triangles. An edge's **truss number** is the largest k whose truss has it.

## Using it
Add it to your project with `stet add PATH/TO/THIS/FOLDER graphs/peeler`. A node can be any value that could be a Map's key and owns its data, so use Text and not Str.

```stet
import graphs/peeler { Graph }

fn main() {
  var graph = Graph<Text>.from_edges([("a", "b"), ("b", "c"), ("c", "a"), ("c", "d")])
  Console.print(graph.core(2).join(" "))  // a b c
  Console.print(graph.peeling_order().join(" "))  // d a b c

  tree = graph.core_tree()
  for at, group in tree.groups {
    Console.print("{group.k}: {tree.members(at).join(" ")}")  // 1: d a b c, and then 2: a b c
  }

  risen = graph.add_edge("d", "a")
  Console.print(risen.join(" "))  // d, which has joined the 2-core

  if graph.trusses().truss_number("a", "d") is some(k) { Console.print("{k}") }  // 3
}
```
demo/main.stet is a longer example, which `stet run demo/main.stet` builds and runs. Your program's first release proves some of the package's claims again, which takes a minute or two.

| On a `Graph` | What it does |
|-|-|
| `new()`, `from_edges(edges)` | Makes a graph. A repeated edge counts once, and an edge from a node to itself fails with `SelfLoop`. |
| `add_edge(a, b)`, `remove_edge(a, b)` | Edits it, and returns the nodes whose core numbers rose or fell, each by one. |
| `add_node(node)` | Adds a node with no edges. `add_edge` adds its own nodes, and none is ever removed. |
| `core_number(node)`, `max_core_number()` | How deep a node is (none if it's unknown), and how deep the graph goes. |
| `core(k)` | The nodes of the k-core. |
| `core_without(k, nodes)` | The k-core with some nodes left out, as described below. |
| `peeling_order()` | The nodes, from the fringe to the heart. |
| `core_tree()` | A `Tree` of the connected pieces of every core. |
| `trusses()` | A snapshot with `truss_number(a, b)`, `max_truss_number()`, `truss(k)`, `peeling_order()` and `tree()`, all about edges. |
| `trusses().communities()` | A snapshot of the communities, which are described below. |
| `nodes()`, `edges()`, `neighbors(node)`, `has_node`, `has_edge`, `node_count()`, `edge_count()` | Reads the graph itself. |

A `Tree` has a list of `groups`, and `roots` gives the positions of the outermost ones. Each group has its `k`, and the positions of its `parent` and `children`. `tree.members(at)` is all of a group, and `tree.shell(at)` is the part that goes no deeper. A piece that's the same for several values of k appears once, with the largest.

## Leaving nodes out of a core
`core_without(k, nodes)` gives the k-core that the graph would have without some nodes, such as bots or people who have left. It doesn't change the graph, so each report can have its own list.

A node that's left out doesn't count as anyone's neighbor, so whoever needed it goes too, and every member still has k neighbors in the answer. That can be fewer nodes than you'd get by striking the names off `core(k)`.

```stet
import graphs/peeler { Graph }

fn main() {
  // A triangle, and d, who only knows c and a bot.
  graph = Graph<Text>.from_edges([("a", "b"), ("b", "c"), ("c", "a"), ("c", "d"), ("d", "bot"), ("bot", "a")])
  Console.print(graph.core(2).join(" "))  // a b c d bot
  Console.print(graph.core_without(2, ["bot"]).join(" "))  // a b c, since d has one neighbor left
  Console.print(graph.core_without(1, ["bot"]).join(" "))  // a b c d
}
```

The answer is in the graph's order, and shows all edits so far. Order and repeats in your list don't matter, an unknown node is ignored, and an empty list gets the ordinary k-core. Trusses, communities and trees have no such option.

## Communities
Two edges of the k-truss are in the same **community** at k if a chain of triangles leads from one to the other. Each triangle has to share an edge with the next, and have all three edges in the k-truss. An edge in no triangle is in no community, and any k below 3 counts as 3.

A group of the truss tree only needs its edges to share nodes, so one busy node glues together every circle that it touches. Communities keep those circles apart, and that node is in each of them.

```stet
import graphs/peeler { Graph }

fn main() {
  // Two triangles that meet at c.
  graph = Graph<Text>.from_edges([("a", "b"), ("a", "c"), ("b", "c"), ("c", "d"), ("c", "e"), ("d", "e")])
  Console.print("{graph.trusses().tree().groups.size}")  // 1

  communities = graph.trusses().communities()  // Do this once, and then ask many questions.
  for community in communities.of_node("c", 3) {
    Console.print(community.nodes.join(" "))  // a b c, and then c d e
  }

  for community in communities.tightest_around(["e", "c"]) {
    Console.print("{community.depth}: {community.nodes.join(" ")}")  // 3: c d e
  }
}
```

| On `Communities` | What it returns |
|-|-|
| `all(k)` | All the communities at k. |
| `of_node(node, k)` | Those at k that hold a node. |
| `of_edge(a, b, k)` | The one at k, if any, that holds an edge, named in either direction. |
| `tightest_around(nodes)` | Every community that holds all the nodes, at the largest k where any does. An empty list gets none. |
| `tree()` | A `Tree` of edges that has each community once, with its depth as its `k`. |

A `Community` has its `nodes` and `edges`, in the graph's order, and its `depth`. That's the smallest truss number among its edges, and can be more than the k that you asked for. Lists of communities go by their first edges, though the tree keeps the order of the other trees. An unknown node or edge is in no community. Later edits don't change the snapshot.

## Speed
On one core, for a random graph of a million nodes and eight million edges (test/large.stet):

| Fresh run | Removing an edge, or putting it back | Core tree | Trusses | Truss tree |
|-|-|-|-|-|
| 3 s | 1 µs | 0.8 s | 3 s | 1.4 s |

Adding a new random edge to that graph and removing it takes about 3 µs. That's because the graph is uniform, and other shapes are among the slow edits below. A core without half of its nodes takes 0.2 to 0.35 s. Each such call peels the graph again as far as k, however short the list is.

Loading takes time in proportion to the list of edges, wherever its repeats fall. Two hubs with a million neighbors each, and then a million repeats of the edge between them, load in 0.5 s. `max_core_number` costs no more than `core_number`, so you can ask after every edit.

Working out communities took from a tenth to three times as long as the trusses that they start from, on the graphs that were tried. Their memory doesn't grow with the triangles. A question about an edge or some nodes then costs according to its answer and the edges at those nodes. These were timed by hand, at k = 3:

| Graph | Trusses | Communities | Peak memory, without and with them | `of_node` |
|-|-|-|-|-|
| The random one above, with few triangles | 3 s | 0.3 s | 530 and 810 MB | 0.6 µs, mostly for no answer |
| 3 million edges in overlapping clusters | 3 s | 2.7 s | 250 and 420 MB | 12 µs, for 200 edges |
| 100,000 triangles that share a hub | 0.06 s | 0.1 s | 50 and 75 MB | 0.5 µs, for one triangle |
| A clique of 700 nodes, with 57 million triangles | 0.35 s | 0.85 s | 13 and 27 MB | 5 ms, for 244,650 edges |
| A market of 9.4 million edges | 4.5 s | 5.2 s | 1.0 and 2.1 GB | 1.2 µs, for one order |
| That market, and a separate clique of four | 7 s | 5.5 s | 1.0 and 2.1 GB | 1.4 µs, for one order |
| That market with repeated orders, and 11 million edges | 9 s | 7 s | 1.3 and 2.3 GB | 1.5 µs, for one pair's orders |

The market has 4,000 buyers and 2,000 sellers, in four million random pairs. Each pair is in a triangle with its order, so its edge joins two busy nodes and yet has few triangles. Trusses save the triangles of such edges, up to four for each edge of the graph, and search the two ends' neighbors for the rest. So dense graphs still cost more for each edge. Trusses took 4 s for a clique of 1,500 nodes, and 16 s for a random graph of 10,000 nodes and two million edges.

Naming a hub reads all its edges, however small the answer is, so `tightest_around` that hub and one other node takes 5 ms.

An edit reads the neighbors of its two ends and of the nodes that it has to reconsider. Those are usually few, but they can be most of the graph, even if no number changes in the end. These are the slow cases that are known, timed by hand:

| Edits | Time | A fresh run |
|-|-|-|
| Growing a random graph to 80,000 nodes and 640,000 edges by `add_edge` | 60 to 100 s | 0.15 s |
| Growing a 700 by 700 grid by `add_edge`, in shuffled order | about 100 s | 0.4 s |
| Adding a new random edge to that grid, and removing it | 1 to 1.5 ms | 0.4 s |
| The same on a scale-free graph of 500,000 nodes | 0.4 to 0.7 ms | 1.3 s |
| Joining two paths of 500,000 nodes, at their worst ends | 0.9 s | 0.2 s |
| Joining a leaf of one hub to a leaf of another, each with 500,000 | 18 ms | |
| Looking up the edge between two hubs with a million neighbors each, or adding it again | 0.2 ms | 0.5 s |
| Removing that edge, and putting it back | 1 ms | 0.5 s |
| Removing all of a hub's million edges | 20 to 30 s | |

Growing a graph and emptying a hub can take time that grows with the square of the size, so load a graph with `from_edges`.

## What's proved
These hold for any graph, however it was built or edited. They're the claims in laws.stet and community_laws.stet, and those on the public calls.

**Cores**
- Every member of a k-core has at least k neighbors inside it, no node that could belong is left out, and each core lies inside every shallower one.
- Core numbers after any edits equal those from a fresh run on the same edges, such as `from_edges(graph.edges())`, and so does `max_core_number`. Adding edges never lowers one.
- The nodes' peeling order has each node once and goes from shallow to deep, and no node has more neighbors after it than its core number.

**Cores with nodes left out**
- A node that's left out is never in the answer. Every member has at least k neighbors in the answer, and no other node that could belong is missing.
- Raising k, or leaving out more nodes, never adds a node to the answer.
- Order, repeats and unknown nodes in the list make no difference. A list that names no member of the k-core, such as an empty one, gets the ordinary k-core.
- Asking can't change the graph, since the compiler only lets the call read it.

**Edits**
- `add_edge` and `remove_edge` return exactly the nodes whose core numbers changed, each once, and each changed by one. `add_node` changes none. So you can keep your own copy of the numbers current from those lists, counting a new node from 0.
- Neither `add_edge` nor `remove_edge` starts a fresh peeling. That doesn't limit how long one takes.
- `from_edges` and the edits leave exactly the nodes and edges that you asked for, and refuse only a self-loop. `nodes`, `edges`, `neighbors` and the two counts agree with `has_node` and `has_edge`, and list nothing twice.

**Trusses**
- Every edge of a k-truss is in at least k - 2 triangles inside it, no edge that could belong is left out, and each truss lies inside every shallower one.
- The edges' peeling order has each edge once and goes from shallow to deep, and no edge has more triangles left at its turn than its truss number less 2.
- `max_truss_number` and `max_core_number` are the largest of their numbers.

**Communities**
- Each is one whole piece of its truss: chains of triangles inside it join all its edges, and no triangle of that truss leads out of it. At any k from 3 up, each edge of the k-truss is in exactly one. An edge is in one at 3 just if it has a triangle.
- A deeper community lies inside exactly one community at each shallower k.
- `all`, `of_node`, `of_edge` and `tightest_around` return just the communities that they're said to, each once and with the right nodes and depth, so they agree with one another. The tree's groups are those same communities.

**All three trees**
- Each group of the core tree or the truss tree is one connected piece of its core or truss, and all of that piece.
- Each node or edge is in exactly one shell, of a group whose k is its own number. The community tree leaves out the edges that have no triangle.
- A group lies inside its parent, which is the deepest other group that holds it. Siblings share no member, and nor do roots. `roots` and `children` agree with `parent`.

**The order of lists**
- `nodes`, `core` and `core_without` list nodes once each, in the order in which they were first mentioned. Every edge is given with its earlier node first, and `edges` and `truss` are sorted by that order too.
- A community lists its nodes and edges in those orders, and lists of communities go by their first edges.
- A tree's groups go from shallow to deep.

**Every call ends,** and only these panic:
- An edit, if the graph has 2^56 edges, or has counted 2^56 steps in keeping its core numbers current.
- `edges` or `trusses`, with more than 2^32 edges.
- `members` or `shell`, for a position that isn't one of the tree's groups.

**Where the proofs stop**
- They're checked for Int nodes, or for Text nodes where the demo uses a call with those. Other types of node run the same code.
- None covers running out of memory, which includes having more nodes than ids.
- None says how long a call takes, or how fast that count of steps grows. It goes up by one for an edit or a new node, and by at most one each time an edit moves a node in the peeling order.
- They rely on the claims of Stet's own libraries, such as its Set, Heap and UnionFind. Stet assumes a few of those, and doesn't prove them.

**Checked at run time,** as well as proved: whenever a tree is made, each group is deeper than its parent, and its members are among its parent's.

**Only tested**
- That edits usually stay local. On freshly built graphs of 16,000 nodes in seven shapes, test/work.py counts the work of removing edges, putting them back and adding leaves. It limits the average by the number of neighbors that the edges' ends have. It doesn't try the slow cases above.
- That lookups, repeated edges and new leaves are quick when one end is a hub. An edge between two hubs is slow to look up or add again.
- That `from_edges` takes time in proportion to its list. On ten shapes, test/work.py limits the work for each pair, with repeats that come first, last or anywhere.
- That each whole-graph call does a limited amount of work for each edge, on eight shapes.
- That `max_core_number`, and the other questions whose answer is one number, cost a small, fixed amount after an edit, on nine shapes.
- That trusses stay quick on markets. test/work.py limits their work for each edge on 16 markets of different kinds. A saved list of an edge's triangles is checked before it's used, and the proofs rest on that check, so finding those lists is only tested.
- That `core_without` takes no longer than loading the graph. On ten shapes, with half of the nodes named, test/work.py limits its work to that of `from_edges`.
- What communities cost. On ten shapes and those markets, test/work.py limits the work of preparing them to 4 times that of trusses, and the peak memory to 2.5 times. On the shapes, it limits a question's work by the size of its answer and the edges at the nodes that it names.

The tests compare small graphs with a slow model that follows the definitions, and the karate club's numbers with NetworkX. test/large.stet checks the trusses, communities and trees of large graphs against the definitions, and compares their cores without half of the nodes with those of a graph that never had them.
