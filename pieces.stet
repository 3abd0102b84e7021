// Finds the connected pieces that ranked items form at each depth, and which lies inside which.

part proofs/pieces

import graph { UnionFind }
import ./adjacency { has_no_repeats }
import ./proofs/web { Web, links_connect, no_cut_parts, stays_connected }

// A piece that has an item of rank k, and none that's shallower. Its shell is those of rank k, and
// its size includes its children's.
pub data Piece { k: Int, shell: List<u32> = [], size: Size = 0, parent: Size? = none }

// Undoes the peeling, a level at a time, and returns the pieces that form, deepest first.
pub fn find_pieces(ranks: [u32], links_of: fn(u32) -> [u32], web: ProofOnly<Web>) -> List<Piece> {
  proved require describes(web, ranks, links_of)

  var by_depth = List.filled_by(ranks.size, item => u32(item))
  by_depth.sort_by_int(item => -Int(ranks[item]))

  var sets = UnionFind.new(), pieces = List<Piece>(), orphans = List<Size>(), start: Size = 0
  spec var depth = 1 << 32
  while start < by_depth.size {
    invariant start <= by_depth.size
    invariant every at, item in by_depth { (at < start) == (ranks[item] >= depth) }
    invariant is_sound(web, sets, depth) and is_united_from(web, sets, depth)

    k = ranks[by_depth[start]]
    rest = by_depth[start..]
    items = rest[..rest.find_where(item => ranks[item] < k) else rest.size]
    start += items.size

    prove k < depth and is_level(web, items, k)
    prove every rank in ranks { rank <= k or rank >= depth }
    proof stays_sound(web, sets, depth, k)
    unite(items, k, ranks, links_of, edit sets, web)
    spec depth = k
    var level = Level.of(items, k, edit sets)
    level.adopt(orphans, edit pieces, edit sets)
    orphans.retain(orphan => pieces[orphan].parent is none)
    for at in 0..level.pieces.size { orphans.push(pieces.size + at) }
    pieces.append(level.pieces)
  }

  pieces
}

// Brings the sets down to depth k, given the items of that rank.
fn unite(
  items: [u32],
  k: Int,
  ranks: [u32],
  links_of: fn(u32) -> [u32],
  edit sets: UnionFind,
  web: ProofOnly<Web>,
) {
  proved require describes(web, ranks, links_of) and is_level(web, items, k)
  proved require is_sound(web, sets, k) and is_united_from(web, sets, k + 1)
  claim is_exact(web, sets, k) and is_united_from(web, sets, k)

  for done, item in items {
    invariant is_sound(web, sets, k) and is_united_from(web, sets, k + 1)
    invariant every earlier in items[..done] { is_united(web, sets, earlier, web.rows[earlier]) }

    links = links_of(item)
    for at, other in links {
      invariant is_sound(web, sets, k) and is_united_from(web, sets, k + 1)
      invariant every earlier in items[..done] { is_united(web, sets, earlier, web.rows[earlier]) }
      invariant is_united(web, sets, item, links[..at])

      proof links_connect(web, k, item, other)
      if ranks[other] >= k { _ = sets.union(item, other) }
    }
  }

  proof sets_are_exact(web, sets, k)
}

// The new pieces at one depth, and each one's position by the root of its set.
type Level { pieces: List<Piece> = [], piece_of_set: Map<Size, Size> = Map() }

// Each set that has gained an item is a new piece.
fn Level.of(items: [u32], k: Int, edit sets: UnionFind) -> Level {
  claim has_same_sets(sets, old sets)

  var level = Level {}
  for item in items {
    at = level.piece_of_set.get_or_insert(sets.find(item), level.pieces.size)
    if at == level.pieces.size { level.pieces.push(Piece { k }) }
    level.pieces[at].shell.push(item)
    level.pieces[at].size += 1
  }

  level
}

// Gives a parent to each of these deeper pieces that has become part of a new one. The new pieces
// are numbered on from the deeper ones.
fn Level.adopt(edit self, orphans: [Size], edit deeper: List<Piece>, edit sets: UnionFind) {
  claim has_same_sets(sets, old sets)

  for orphan in orphans {
    parent = @piece_of_set.get(sets.find(deeper[orphan].shell[0])) else continue
    deeper[orphan].parent = deeper.size + parent
    @pieces[parent].size += deeper[orphan].size
  }
}

// The claims are written in terms of these definitions, which are never compiled.

pub spec fn describes(web: Web, ranks: [u32], links_of: fn(u32) -> [u32]) -> Bool {
  web.is_valid()
    and web.ranks == ranks
    and every item, row in web.rows { links_of(u32(item)) == row }
}
