// Counts the nodes that have each core number, so that the largest is known without reading them.

import ./adjacency { Id }
import ./ranking { Place, are_changes }

// Item k is the number of nodes whose core number is k. The list stops at the last that has any.
pub type Census { shell_sizes: List<Size> = [] }
  claim @shell_sizes.last() != 0

pub fn Census.of(places: [Place]) -> Census {
  claim result.is_of(places)
  claim never panics

  var census = Census {}
  for at, place in places {
    invariant census.is_of(places[..at])

    census.add(place.core)
  }

  census
}

// Returns the largest core number, or 0 if there are no nodes.
pub fn Census.deepest(self) -> Int {
  claim result == 0 or @shell_size(result) > 0
  claim every k: Int { k <= result or @shell_size(k) == 0 }

  max(@shell_sizes.size - 1, 0)
}

pub fn Census.add(edit self, core: u32) {
  proved require @shell_size(core) < 1 << 56
  claim every k: Int { @shell_size(k) == (old self).shell_size(k) + Int(k == core) }
  claim never panics

  @shell_sizes.grow_to(Int(core) + 1, 0)
  @shell_sizes[core] += 1
}

fn Census.remove(edit self, core: u32) {
  proved require @shell_size(core) > 0
  claim every k: Int { @shell_size(k) == (old self).shell_size(k) - Int(k == core) }
  claim terminates
  claim never panics

  @shell_sizes[core] -= 1
  while @shell_sizes.last() == 0 { _ = @shell_sizes.pop() }
}

// Follows an edit that changed these nodes' core numbers by `change`, and left them at `places`.
pub fn Census.note_changes(
  edit self,
  nodes: [Id],
  change: Int,
  places: [Place],
  before: ProofOnly<List<Place>>,
) {
  proved require @is_of(before) and are_changes(nodes, change, before, places)
  proved require every node, place in places { place.node == node }
  claim @is_of(places)
  claim terminates
  claim never panics

  spec var counted = before
  for at, node in nodes {
    invariant @is_of(counted) and counted.size == places.size
    invariant every id, place in places {
      counted[id].core == if nodes[..at].has(place.node) { place.core } else { before[id].core }
    }

    core = places[node].core
    @add(core)
    @remove(u32(core - change))
    spec counted = counted.with_item_at(node, places[node])
  }
}

// The claims are written in terms of these definitions, which are never compiled.

pub spec fn Census.shell_size(self, k: Int) -> Int { @shell_sizes.get(k) else 0 }

pub spec fn Census.is_of(self, places: [Place]) -> Bool {
  opaque

  every k: Int { @shell_size(k) == places.count(place => place.core == k) }
}

pub proof fn finds_the_deepest(census: Census, places: [Place]) {
  require census.is_of(places)

  spec deepest = census.deepest()
  claim every place in places { place.core <= deepest } by {
    prove census.shell_size(place.core) > 0
  }

  claim deepest == 0 or any place in places { place.core == deepest }
}
