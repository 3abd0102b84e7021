import random

// Each node links to eight earlier ones, so nearly all of them are in one shell.
fn one_large_shell(size: Int, edit rng: random.Rng) -> Cores {
  var graph = Adjacency.new(size)
  for node in 1..size {
    while graph.rows[node].size < min(node, 8) { graph.add_edge(Id(node), Id(rng.below(node))) }
  }

  Cores.of(graph)
}

fn moved_count(before: [Place], cores: Cores) -> Int {
  before.count(place => cores.ranking.places[place.node] != place)
}

test "an edit moves a few nodes, and not their whole shell" {
  size = 3000
  var rng = random.new(1), cores = one_large_shell(size, edit rng), edges = List<(Id, Id)>()
  var moved_by_removing = 0, moved_by_adding = 0
  for _ in 0..300 {
    a = Id(size / 2 + rng.below(size / 2))
    b = cores.graph.rows[a][0]
    edges.push((a, b))
    before = copy cores.ranking.places
    _ = cores.remove_edge(a, b)
    moved_by_removing += moved_count(before, cores)
  }

  for (a, b) in edges {
    before = copy cores.ranking.places
    _ = cores.add_edge(a, b)
    moved_by_adding += moved_count(before, cores)
  }

  expect 0 < moved_by_removing < 10 * edges.size
  expect 0 < moved_by_adding < 10 * edges.size
}
