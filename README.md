# peeler
A Stet package that peels an undirected graph into nested cores and trusses, to show how deeply each node and edge is embedded. It keeps the core numbers current as you add and remove edges.

- The **k-core** is the largest set of nodes in which each has at least k neighbors. A node's **core number** is the largest k whose core has it.
- The **k-truss** is the largest set of edges in which each is in at least k - 2 triangles. An edge's **truss number** is the largest k whose truss has it.

## Using it
Add it to your project with `stet add PATH/TO/THIS/FOLDER graphs/peeler`. A node can be any value that could be a Map's key.

```stet
import graphs/peeler { Graph }

fn main() {
  var graph = Graph<Text>.from_edges([("a", "b"), ("b", "c"), ("c", "a"), ("c", "d")])
  Console.print(graph.core(2).join(" "))  // a b c
  Console.print(graph.peeling_order().join(" "))  // d a b c

  tree = graph.core_tree()
  for at, group in tree.groups {
    Console.print("{group.k}: {tree.members(at).join(" ")}")  // 1: d a b c, and then 2: a b c
  }

  risen = graph.add_edge("d", "a")
  Console.print(risen.join(" "))  // d, which has joined the 2-core

  if graph.trusses().truss_number("a", "d") is some(k) { Console.print("{k}") }  // 3
}
```
demo/main.stet is a longer example, which `stet run demo/main.stet` builds and runs.

| On a `Graph` | What it does |
|-|-|
| `new()`, `from_edges(edges)` | Makes a graph. A repeated edge counts once, and an edge from a node to itself fails with `SelfLoop`. |
| `add_edge(a, b)`, `remove_edge(a, b)` | Edits it, and returns the nodes whose core numbers rose or fell, each by one. |
| `add_node(node)` | Adds a node with no edges. `add_edge` adds its own nodes, and none is ever removed. |
| `core_number(node)`, `max_core_number()` | How deep a node is (none if it's unknown), and how deep the graph goes. |
| `core(k)` | The nodes of the k-core. |
| `peeling_order()` | The nodes, from the fringe to the heart. |
| `core_tree()` | A `Tree` of the connected pieces of every core. |
| `trusses()` | A snapshot with `truss_number(a, b)`, `max_truss_number()`, `truss(k)`, `peeling_order()` and `tree()`, all about edges. |
| `nodes()`, `edges()`, `neighbors(node)`, `has_node`, `has_edge`, `node_count()`, `edge_count()` | Reads the graph itself. |

A `Tree` has a list of `groups`, and `roots` gives the positions of the outermost ones. Each group has its `k`, and the positions of its `parent` and `children`. `tree.members(at)` is all of a group, and `tree.shell(at)` is the part that goes no deeper. A piece that's the same for several values of k appears once, with the largest.

## Speed
On one core, for a random graph of a million nodes and eight million edges (test/large.stet):

| Fresh run | An edit, on average | Core tree | Trusses | Truss tree |
|-|-|-|-|-|
| 3 s | 1 µs | 0.8 s | 3 s | 1.4 s |

An edit reads the neighbors of its two ends and of the nodes that it has to reconsider. Those are usually few, but they can be a large part of the graph, as when one edge closes a long ring, or when a new core is about to form. So load a graph with `from_edges`: growing a random one to 50,000 nodes and 400,000 edges by `add_edge` took about 100 µs an edge.

## What's proved
These hold for any graph, however it was built or edited (laws.stet). The proofs are about calls that return, and are checked for Int nodes. Other types of node run the same code.
- Every member of a k-core has at least k neighbors inside it.
- No node that could belong to a k-core is left out.
- Each core lies inside every shallower one.
- Core numbers after any edits equal those from a fresh run on the same edges, and adding edges never lowers one.
- The nodes' peeling order has each node once and goes from shallow to deep, and no node has more neighbors after it than its core number.
- `from_edges`, `add_edge` and `remove_edge` leave exactly the edges that you asked for, as `has_edge` and `neighbors` report them.

**Checked at run time,** whenever a tree is made: each group is deeper than its parent, and its members are among its parent's.

**Only tested,** against a slow model that follows the definitions, or for the karate club's numbers against NetworkX:
- Truss numbers, the k-trusses and the edges' peeling order.
- That a tree has the right groups.
- The lists of changed nodes that edits return, `nodes`, `edges`, `edge_count` and `max_core_number`.
- That each call ends without a panic, and that edits stay local.
