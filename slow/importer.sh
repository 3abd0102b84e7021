#!/bin/sh
# Releases a program that uses the package with its own types of node.
#
# A release proves again each `proved require` that generic code has to meet, for the program's own
# types. If one of those is hard, the package passes its own proofs and yet can't be used.
set -eu

package=$PWD
folder=$(mktemp -d)
trap 'rm -rf "$folder"' EXIT
cd "$folder"
stet new user tool empty
cd user
stet add "$package" graphs/peeler
rm -f src/main.tests

cat > src/main.stet << 'END'
import graphs/peeler { Graph }

data Person { name: Text, age: u8 }

fn show<Node: Key + Copy + Owned>(a: Node, b: Node, c: Node) {
  var graph = Graph<Node>.from_edges([(copy a, copy b), (copy b, copy c)])
  risen = graph.add_edge(a, c).size
  depths = (graph.core_tree().groups[0].k, graph.trusses().tree().groups[0].k)
  communities = graph.trusses().communities()
  all = communities.all(3)
  is_agreed = communities.of_node(a, 3) == all
    and communities.of_edge(b, a, 3) == all[0]
    and communities.tightest_around([copy a, copy c]) == all
    and communities.tree().members(0).size == all[0].edges.size
    and graph.core_without(1, [copy a]) == [copy b, copy c]
    and graph.core_without(2, [copy a]).is_empty()
  fallen = graph.remove_edge(a, b).size
  Console.print("{risen} {depths.0} {depths.1} {fallen} {graph.edges().size} {is_agreed}")
}

fn main() {
  show<Text>("a", "b", "c")
  show((1, 2), (2, 3), (3, 4))
  show(Person { name: "a", age: 1 }, Person { name: "b", age: 1 }, Person { name: "b", age: 2 })
}
END

stet release
test "$(out/main)" = "3 2 3 3 2 true
3 2 3 3 2 true
3 2 3 3 2 true"
