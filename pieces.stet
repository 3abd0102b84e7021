// Finds the connected pieces that ranked items form at each depth, and which lies inside which.

part proofs/pieces, proofs/forest

import graph { UnionFind }
import ./proofs/lists { has_no_repeats, strictly_rises }
import ./proofs/web { Web, links_connect, no_cut_parts, stays_connected }

// A piece that has an item of rank k, and none that's shallower. Its shell is those of rank k, and
// its size includes its children's.
pub data Piece { k: Int, shell: List<u32> = [], size: Size = 0, parent: Size? = none }

// Undoes the peeling, a level at a time down to `least`, and returns the pieces that form, deepest
// first.
pub inline fn find_pieces(
  ranks: [u32],
  least: u32,
  links_of: fn(u32) -> [u32],
  web: ProofOnly<Web>,
) -> List<Piece> {
  proved require describes(web, ranks, links_of) and web.least == least
  claim is_forest(web, result, least) and size_of_roots(result) == web.tree_size()
  claim terminates

  var by_depth = items_from(ranks, least)
  by_depth.sort_by_int(item => -Int(ranks[item]))

  var sets = UnionFind.new(), pieces = List<Piece>(), orphans = List<Size>(), start: Size = 0
  spec var depth = 1 << 32
  while start < by_depth.size {
    invariant every at, item in by_depth { (at < start) == (ranks[item] >= depth) }
    invariant depth >= least
    invariant is_sound(web, sets, depth) and is_united_from(web, sets, depth)
    invariant is_forest(web, pieces, depth) and are_orphans(orphans, pieces)
    invariant size_of_roots(pieces) == start <= by_depth.size
    decreases by_depth.size - start

    k = ranks[by_depth[start]]
    rest = by_depth[start..]
    items = rest[..rest.find_where(item => ranks[item] < k) else rest.size]
    start += items.size

    prove k < depth and is_level(web, items, k)
    prove every rank in ranks { rank <= k or rank >= depth }
    proof stays_sound(web, sets, depth, k)
    unite(items, k, ranks, links_of, edit sets, web)
    spec linked = sets
    var level = Level.of(items, k, edit sets)
    spec gathered = level
    spec deeper = pieces
    level.adopt(orphans, edit pieces, edit sets)
    proof forest_grows(web, linked, depth, k, items, deeper, gathered, pieces, level.pieces)
    spec depth = k
    prove every orphan in orphans { orphan < pieces.size }
    orphans = orphans.filter(orphan => pieces[orphan].parent is none)
    prove are_orphans(orphans, pieces)
    for at in 0..level.pieces.size {
      invariant are_orphans(orphans, pieces + level.pieces[..at])

      orphans.push(pieces.size + at)
    }

    pieces.append(level.pieces)
  }

  pieces
}

// Returns the items whose rank is at least this.
fn items_from(ranks: [u32], least: u32) -> List<u32> {
  proved require ranks.size <= 1 << 32
  claim has_no_repeats(result) and result.size == ranks.count(rank => rank >= least)
  claim every item: u32 {
    result.has(item) == (item < ranks.size and ranks[item] >= least)
  }

  claim never panics

  var items = List<u32>()
  for item, rank in ranks {
    if rank >= least { items.push(u32(item)) }
  }

  items
}

// Brings the sets down to depth k, given the items of that rank.
inline fn unite(
  items: [u32],
  k: Int,
  ranks: [u32],
  links_of: fn(u32) -> [u32],
  edit sets: UnionFind,
  web: ProofOnly<Web>,
) {
  proved require describes(web, ranks, links_of) and is_level(web, items, k)
  proved require is_sound(web, sets, k) and is_united_from(web, sets, k + 1)
  claim is_exact(web, sets, k) and is_united_from(web, sets, k)

  for done, item in items {
    links = links_of(item)
    for at, other in links {
      invariant is_sound(web, sets, k) and is_united_from(web, sets, k + 1)
      invariant every earlier in items[..done] { is_united(web, sets, earlier, web.rows[earlier]) }
      invariant is_united(web, sets, item, links[..at])

      proof links_connect(web, k, item, other)
      if ranks[other] >= k { _ = sets.union(item, other) }
    }
  }

  proof sets_are_exact(web, sets, k)
}

// The new pieces at one depth, and each one's position by the root of its set.
type Level { pieces: List<Piece> = [], piece_of_set: Map<Size, Size> = Map() }

// Each set that has gained an item is a new piece.
fn Level.of(items: [u32], k: Int, edit sets: UnionFind) -> Level {
  proved require has_no_repeats(items)
  claim has_same_sets(sets, old sets) and result.is_of(items, k, old sets)
  claim size_of_roots(result.pieces) == items.size
  claim never panics

  var level = Level {}
  for done, item in items {
    invariant has_same_sets(sets, old sets) and level.is_of(items[..done], k, old sets)
    invariant size_of_roots(level.pieces) == done

    spec before = level
    at = level.piece_of_set.get_or_insert(sets.find(item), level.pieces.size)
    if at == level.pieces.size { level.pieces.push(Piece { k }) }
    level.pieces[at].shell.push(item)
    level.pieces[at].size += 1
    proof gathers_one_more(before, items[..done], k, old sets, item, at, level)
  }

  level
}

// Gives a parent to each of these deeper pieces that has become part of a new one. The new pieces
// are numbered on from the deeper ones.
fn Level.adopt(edit self, orphans: [Size], edit deeper: List<Piece>, edit sets: UnionFind) {
  proved require are_orphans(orphans, deeper)
  proved require every piece in deeper { (piece.parent else -1) < deeper.size }
  proved require @can_adopt(deeper)

  spec total = size_of_roots(old deeper) + size_of_roots(old @pieces)
  claim size_of_roots(deeper) + size_of_roots(@pieces) == total
  claim has_same_sets(sets, old sets)
    and is_adopted(old self, old deeper, old sets, @pieces, deeper)
  claim never panics

  for done, orphan in orphans {
    invariant has_same_sets(sets, old sets) and identical(@piece_of_set, old @piece_of_set)
    invariant @can_adopt(deeper) and size_of_roots(deeper) + size_of_roots(@pieces) == total
    invariant deeper.size == old deeper.size and every at, piece in old deeper {
      if orphans[..done].any(other => other == at) {
        is_adoption(piece, deeper[at], old self, old sets, deeper.size)
      } else {
        deeper[at] == piece
      }
    }

    parent = @piece_of_set.get(sets.find(deeper[orphan].shell[0])) else continue
    deeper[orphan].parent = deeper.size + parent
    @pieces[parent].size += deeper[orphan].size
  }
}

// The claims are written in terms of these definitions, which are never compiled.

pub spec fn describes(web: Web, ranks: [u32], links_of: fn(u32) -> [u32]) -> Bool {
  web.is_valid()
    and web.ranks == ranks
    and every item, row in web.rows { links_of(u32(item)) == row }
}

// An item that stands for a piece.
pub spec fn Piece.head(self) -> u32 { @shell.first() else 0 }

// Whether an item belongs to a piece, in its shell or deeper.
pub spec fn Piece.holds(self, web: Web, item: u32) -> Bool {
  item < web.ranks.size and web.ranks[item] >= @k and web.label(@k, item) == web.label(@k, @head())
}

pub spec fn Piece.is_within(self, web: Web, outer: Piece) -> Bool {
  outer.k < @k and web.label(outer.k, @head()) == web.label(outer.k, outer.head())
}

pub spec fn Piece.has_its_shell(self, web: Web) -> Bool {
  @shell.size > 0
    and has_no_repeats(@shell)
    and @head() < web.ranks.size
    and web.ranks[@head()] == @k
    and every item: u32 {
      @shell.has(item) == (@holds(web, item) and web.ranks[item] == @k)
    }
}

pub spec fn size_of_children(pieces: [Piece], parent: Int) -> Int {
  claim result >= 0

  pieces.sum(piece => if (piece.parent else -1) == parent { piece.size } else { 0 })
}

pub spec fn size_of_roots(pieces: [Piece]) -> Int { size_of_children(pieces, -1) }

// Whether a piece's parent is the deepest of those that it's within, and it has none if there's
// none.
pub spec fn Piece.has_its_parent(self, web: Web, pieces: [Piece]) -> Bool {
  if @parent is some(at) {
    at < pieces.size
      and @is_within(web, pieces[at])
      and every other in pieces { not @is_within(web, other) or other.k <= pieces[at].k }
  } else {
    every other in pieces { not @is_within(web, other) }
  }
}

// Whether these are all the pieces down to a depth, each once, and deepest first.
pub spec fn is_forest(web: Web, pieces: [Piece], depth: Int) -> Bool {
  (every piece in pieces { piece.k >= depth and piece.has_its_shell(web) })
    and (every piece in pieces { piece.has_its_parent(web, pieces) })
    and (every at, piece in pieces {
      piece.size == piece.shell.size + size_of_children(pieces, at)
    })
    and (every item: u32 {
      item >= web.ranks.size
        or web.ranks[item] < depth
        or any piece in pieces { piece.shell.has(item) }
    })
    and every j, b in pieces {
      every i in 0..j {
        pieces[i].k > b.k
          or (pieces[i].k == b.k and web.label(b.k, pieces[i].head()) != web.label(b.k, b.head()))
      }
    }
}
