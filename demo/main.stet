// Finds the heart of a small network of friends, and follows it through two changes.

import peeler { Graph, Tree }

const friendships: List<(Text, Text)> = [
  // Four friends who all know each other.
  ("Ada", "Bo"),
  ("Ada", "Cy"),
  ("Ada", "Di"),
  ("Bo", "Cy"),
  ("Bo", "Di"),
  ("Cy", "Di"),
  // Four more, who are one friendship short of that.
  ("Eve", "Fay"),
  ("Eve", "Gus"),
  ("Eve", "Hal"),
  ("Fay", "Gus"),
  ("Fay", "Hal"),
  // Ivy knows someone in each circle, and Jo only knows Ivy.
  ("Di", "Ivy"),
  ("Ivy", "Eve"),
  ("Ivy", "Jo"),
]

fn print_groups(tree: Tree<Text>, groups: [Size], indent: Str) {
  for at in groups {
    group = tree.groups[at]
    Console.print("{indent}{group.k}-core of {tree.members(at).size}: {tree.shell(at).join(" ")}")

    // allow(may-not-terminate): each child is deeper than its parent.
    print_groups(tree, group.children, "{indent}  ")
  }
}

fn print_tree(graph: Graph<Text>) {
  tree = graph.core_tree()
  print_groups(tree, tree.roots, "  ")
}

fn main() {
  var graph = Graph<Text>.from_edges(friendships)
  Console.print("Peeling order: {graph.peeling_order().join(" ")}")
  print_tree(graph)

  risen = graph.add_edge("Gus", "Hal")
  Console.print("Gus meets Hal, which raises {risen.sorted().join(" ")}")
  print_tree(graph)

  fallen = graph.remove_edge("Di", "Ivy")
  Console.print("Di falls out with Ivy, which lowers {fallen.sorted().join(" ")}")
  print_tree(graph)

  trusses = graph.trusses()
  for (a, b) in [("Ada", "Bo"), ("Ivy", "Eve")] {
    if trusses.truss_number(a, b) is some(k) { Console.print("{a}-{b} is in the {k}-truss") }
  }
}
