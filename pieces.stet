// Finds the connected pieces that ranked items form at each depth, and which lies inside which.

import graph { UnionFind }

// A piece that has an item of rank k, and none that's shallower. Its shell is those of rank k, and
// its size includes its children's.
pub data Piece { k: Int, shell: List<u32> = [], size: Size = 0, parent: Size? = none }

// Undoes the peeling, a level at a time, and returns the pieces that form, deepest first.
pub fn find_pieces(ranks: [u32], links_of: fn(u32) -> [u32]) -> List<Piece> {
  var by_depth = List.filled_by(ranks.size, item => u32(item))
  by_depth.sort_by_int(item => -Int(ranks[item]))

  var sets = UnionFind.new(), pieces = List<Piece>(), orphans = List<Size>(), start: Size = 0
  while start < by_depth.size {
    k = ranks[by_depth[start]]
    rest = by_depth[start..]
    items = rest[..rest.find_where(item => ranks[item] < k) else rest.size]
    start += items.size

    unite(items, ranks, links_of, edit sets)
    var level = Level.of(items, k, edit sets)
    level.adopt(orphans, edit pieces, edit sets)
    orphans.retain(orphan => pieces[orphan].parent is none)
    for at in 0..level.pieces.size { orphans.push(pieces.size + at) }
    pieces.append(level.pieces)
  }

  pieces
}

fn unite(items: [u32], ranks: [u32], links_of: fn(u32) -> [u32], edit sets: UnionFind) {
  for item in items {
    for other in links_of(item) {
      if ranks[other] >= ranks[item] { _ = sets.union(item, other) }
    }
  }
}

// The new pieces at one depth, and each one's position by the root of its set.
type Level { pieces: List<Piece> = [], piece_of_set: Map<Size, Size> = Map() }

// Each set that has gained an item is a new piece.
fn Level.of(items: [u32], k: Int, edit sets: UnionFind) -> Level {
  var level = Level {}
  for item in items {
    at = level.piece_of_set.get_or_insert(sets.find(item), level.pieces.size)
    if at == level.pieces.size { level.pieces.push(Piece { k }) }
    level.pieces[at].shell.push(item)
    level.pieces[at].size += 1
  }

  level
}

// Gives a parent to each of these deeper pieces that has become part of a new one. The new pieces
// are numbered on from the deeper ones.
fn Level.adopt(edit self, orphans: [Size], edit deeper: List<Piece>, edit sets: UnionFind) {
  for orphan in orphans {
    parent = @piece_of_set.get(sets.find(deeper[orphan].shell[0])) else continue
    deeper[orphan].parent = deeper.size + parent
    @pieces[parent].size += deeper[orphan].size
  }
}
