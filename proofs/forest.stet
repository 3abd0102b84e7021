part of pieces

spec fn are_orphans(orphans: [Size], pieces: [Piece]) -> Bool {
  strictly_rises(orphans)
    and (every at in orphans { at < pieces.size and pieces[at].parent is none })
    and every at, piece in pieces {
      piece.parent is not none or any orphan in orphans { orphan == at }
    }
}

// Whether a level has these items, grouped by their sets.
spec fn Level.is_of(self, items: [u32], k: Int, sets: UnionFind) -> Bool {
  (every at, piece in @pieces {
    piece.k == k
      and piece.parent is none
      and piece.size == piece.shell.size
      and piece.shell.size > 0
      and has_no_repeats(piece.shell)
      and @position_of(piece.head(), sets) == at
      and every item: u32 {
        piece.shell.has(item) == (items.has(item) and @position_of(item, sets) == at)
      }
  })
    and (every root: Size {
      (@piece_of_set.get(root) is none)
        or (@piece_of_set.get(root) is some(at)
          and at < @pieces.size
          and sets.smallest_in_set(@pieces[at].head()) == root)
    })
    and every item in items { @position_of(item, sets) >= 0 }
}

// The position of the new piece that has this item, or -1 if there's none.
spec fn Level.position_of(self, item: u32, sets: UnionFind) -> Int {
  root = sets.smallest_in_set(item)
  if 0 <= root < 1 << 32 { @piece_of_set.get(Size(root)) else -1 } else { -1 }
}

proof fn gathers_one_more(
  before: Level,
  items: [u32],
  k: Int,
  sets: UnionFind,
  item: u32,
  at: Size,
  after: Level,
) {
  require before.is_of(items, k, sets),
    not items.has(item),
    0 <= sets.smallest_in_set(item) < 1 << 32

  spec root = Size(sets.smallest_in_set(item))

  require at == (before.piece_of_set.get(root) else before.pieces.size)
  require every key: Size {
    after.piece_of_set.get(key) == if key == root { at } else { before.piece_of_set.get(key) }
  }

  require after.pieces.size == max(before.pieces.size, at + 1), at <= before.pieces.size
  require every other, piece in before.pieces { other == at or after.pieces[other] == piece }

  spec grown = after.pieces[at]

  require grown.k == k, grown.parent is none, grown.size == grown.shell.size
  require if at < before.pieces.size {
    grown.shell == before.pieces[at].shell + [item]
  } else {
    grown.shell == [item]
  }

  claim after.is_of(items + [item], k, sets)
}

// Whether each deeper piece can be looked up among the new ones, and no size could overflow.
spec fn Level.can_adopt(self, deeper: [Piece]) -> Bool {
  (every piece in deeper { piece.shell.size > 0 })
    and (every piece in @pieces { piece.parent is none })
    and (every root: Size { (@piece_of_set.get(root) else -1) < @pieces.size })
    and size_of_roots(deeper) + size_of_roots(@pieces) <= 1 << 32
}

// A deeper piece, with the new piece that has it as its parent, if there is one.
spec fn is_adoption(
  before: Piece,
  after: Piece,
  level: Level,
  sets: UnionFind,
  offset: Int,
) -> Bool {
  at = level.position_of(before.head(), sets)
  after.k == before.k
    and after.shell == before.shell
    and after.size == before.size
    and (after.parent else -1)
      == if before.parent is none and at >= 0 { offset + at } else { before.parent else -1 }
}

// Whether the new pieces have grown by just their children.
spec fn have_grown(before: [Piece], after: [Piece], deeper: [Piece]) -> Bool {
  after.size == before.size and every at, piece in after {
    piece.k == before[at].k
      and piece.shell == before[at].shell
      and piece.parent == before[at].parent
      and piece.size == before[at].size + size_of_children(deeper, deeper.size + at)
  }
}

// What `Level.adopt` does.
spec fn is_adopted(
  level: Level,
  orphaned: [Piece],
  sets: UnionFind,
  parents: [Piece],
  deeper: [Piece],
) -> Bool {
  have_grown(level.pieces, parents, deeper)
    and deeper.size == orphaned.size
    and every at, piece in deeper { is_adoption(orphaned[at], piece, level, sets, deeper.size) }
}

proof fn forest_grows(
  web: Web,
  sets: UnionFind,
  depth: Int,
  k: Int,
  items: [u32],
  before: [Piece],
  level: Level,
  deeper: [Piece],
  parents: [Piece],
) {
  require is_forest(web, before, depth),
    k < depth,
    every rank in web.ranks { rank <= k or rank >= depth }
  require is_exact(web, sets, k), is_level(web, items, k), level.is_of(items, k, sets)
  require is_adopted(level, before, sets, parents, deeper)
  claim is_forest(web, deeper + parents, k)

  spec all = deeper + parents
  prove every at, piece in parents {
    piece.head() == level.pieces[at].head() and piece.k == k and items.has(piece.head())
  }

  prove every at, piece in deeper {
    piece.head() == before[at].head() and piece.k == before[at].k and piece.k > k
  }

  prove every at, piece in parents {
    every item: u32 {
      item >= web.ranks.size
        or (level.position_of(item, sets) == at)
          == (web.label(k, item) == web.label(k, piece.head()))
    }
  }

  prove every piece in parents { piece.has_its_shell(web) }
  prove every at, piece in deeper { piece.has_its_shell(web) } by {
    prove before[at].has_its_shell(web)
  }

  prove every at, piece in deeper { piece.has_its_parent(web, all) } by {
    spec position = level.position_of(piece.head(), sets)
    prove before[at].has_its_parent(web, before) and position < parents.size
  }

  prove every at, piece in all { piece.size == piece.shell.size + size_of_children(all, at) }
}
