// The groups are laid out from the last piece to the first, so they're in the opposite order.

part of nesting

spec fn piece_of(pieces: [Piece], group: Int) -> Piece {
  if 0 <= group < pieces.size { pieces[pieces.size - 1 - group] } else { Piece { k: 0 } }
}

// The position of a group's parent among the groups, or -1 for a root.
spec fn parent_of(pieces: [Piece], group: Int) -> Int {
  if piece_of(pieces, group).parent is some(at) { pieces.size - 1 - at } else { -1 }
}

spec fn is_within(web: Web, pieces: [Piece], inner: Int, outer: Int) -> Bool {
  opaque

  piece_of(pieces, inner).is_within(web, piece_of(pieces, outer))
}

spec fn Layout.has_room(self, piece: Piece, parent: Int) -> Bool {
  -1 <= parent < @next_free.size == @groups.size
    and piece.shell.size <= piece.size
    and (if parent >= 0 { @next_free[parent] } else { @next_root }) + piece.size <= @items.size
}

// What `Layout.add` does.
spec fn is_added(before: Layout, piece: Piece, parent: Int, after: Layout) -> Bool {
  count = before.groups.size
  if not (-1 <= parent < count and before.next_free.size == count) { return false }
  if after.groups.size != count + 1 or after.next_free.size != count + 1 { return false }

  start = if parent >= 0 { before.next_free[parent] } else { before.next_root }
  added = after.groups[count]
  added.k == piece.k
    and (added.parent else -1) == parent
    and added.children.is_empty()
    and added.start == start
    and added.deeper == start + piece.shell.size
    and added.end == start + piece.size
    and added.deeper <= before.items.size
    and after.next_free[count] == added.deeper
    and after.next_root == (if parent < 0 { added.end } else { before.next_root })
    and after.roots == (if parent < 0 { before.roots + [count] } else { before.roots })
    and after.items.size == before.items.size
    and (every at, item in after.items {
      item == if start <= at < added.deeper { piece.shell[at - start] } else { before.items[at] }
    })
    and every at, group in before.groups {
      after.groups[at].k == group.k
        and after.groups[at].parent == group.parent
        and after.groups[at].start == group.start
        and after.groups[at].deeper == group.deeper
        and after.groups[at].end == group.end
        and after.groups[at].children
          == (if at == parent { group.children + [count] } else { group.children })
        and after.next_free[at] == if at == parent { added.end } else { before.next_free[at] }
    }
}

spec fn Layout.is_of(self, web: Web, pieces: [Piece]) -> Bool {
  @next_free.size == @groups.size <= pieces.size
    and @items.size == web.tree_size()
    and match_parents(@groups, @roots)
    and @has_ranges(pieces)
    and @has_shells(pieces)
    and @is_nested(web, pieces)
    and @has_no_gaps()
}

// Whether each group has room for its piece, and has given some to just its children so far.
spec fn Layout.has_ranges(self, pieces: [Piece]) -> Bool {
  @next_free.size == @groups.size <= pieces.size and every at, group in @groups {
    group.k == piece_of(pieces, at).k
      and (group.parent else -1) == parent_of(pieces, at)
      and group.deeper == group.start + piece_of(pieces, at).shell.size
      and group.end == group.start + piece_of(pieces, at).size
      and group.start < group.deeper <= @next_free[at] <= group.end <= @next_root
      and @next_free[at]
        == group.deeper
          + size_of_children(pieces[pieces.size - @groups.size..], pieces.size - 1 - at)
  }
}

spec fn Layout.has_shells(self, pieces: [Piece]) -> Bool {
  every at, group in @groups {
    group.start <= group.deeper <= @items.size
      and @items[group.start..group.deeper] == piece_of(pieces, at).shell
  }
}

spec fn Layout.is_nested(self, web: Web, pieces: [Piece]) -> Bool {
  @next_free.size == @groups.size and every j, inner in @groups {
    every i in 0..j {
      if is_within(web, pieces, j, i) {
        @groups[i].deeper <= inner.start and inner.end <= @next_free[i]
      } else {
        inner.end <= @groups[i].start or @groups[i].end <= inner.start
      }
    }
  }
}

// Whether each position that has been given out is in a shell, or is kept for a child.
spec fn Layout.has_no_gaps(self) -> Bool {
  every position in 0..@next_root { @owner(position) >= 0 }
}

spec fn Layout.owns(self, at: Int, position: Int) -> Bool {
  0 <= at < @groups.size
    and at < @next_free.size
    and (@groups[at].start <= position < @groups[at].deeper
      or @next_free[at] <= position < @groups[at].end)
}

spec fn Layout.owner(self, position: Int) -> Int {
  opaque

  claim result == -1 or @owns(result, position)
  claim result >= 0 or every at in 0..@groups.size { not @owns(at, position) }

  range_list(0, @groups.size).find_where(at => @owns(at, position)) else -1
}

// A piece is within its parent, and within those that its parent is within, and no others.
proof fn within_follows_parents(web: Web, pieces: [Piece], inner: Size, outer: Size) {
  require is_forest(web, pieces, web.least), inner < pieces.size, outer < pieces.size

  spec parent = parent_of(pieces, inner)
  claim -1 <= parent < inner
  claim is_within(web, pieces, inner, outer)
    == (parent == outer or (parent > outer and is_within(web, pieces, parent, outer)))
  claim if is_within(web, pieces, inner, outer) {
    piece_of(pieces, outer).k <= piece_of(pieces, parent).k < piece_of(pieces, inner).k
  }

  spec piece = piece_of(pieces, inner)
  if piece.parent is some(at) {
    stays_connected(web, pieces[at].k, piece_of(pieces, outer).k, piece.head(), pieces[at].head())
  }
}

// A piece and the siblings before it take no more room than all of them together.
proof fn next_piece_fits(web: Web, pieces: [Piece], layout: Layout) {
  spec count = layout.groups.size
  spec piece = piece_of(pieces, count)

  require is_forest(web, pieces, web.least), layout.has_ranges(pieces), count < pieces.size
  require layout.next_root == size_of_roots(pieces[pieces.size - count..])
  require layout.items.size == size_of_roots(pieces)

  claim layout.has_room(piece, parent_of(pieces, count))

  spec left = pieces.size - 1 - count
  spec parent = piece.parent else -1
  prove size_of_children(pieces[left..], parent)
    == size_of_children(pieces[left + 1..], parent) + piece.size
  prove size_of_children(pieces[left..], parent) <= size_of_children(pieces, parent)
}

proof fn stays_laid_out(web: Web, pieces: [Piece], before: Layout, after: Layout) {
  spec count = before.groups.size
  spec parent = parent_of(pieces, count)

  require is_forest(web, pieces, web.least), before.is_of(web, pieces), count < pieces.size
  require is_added(before, piece_of(pieces, count), parent, after)

  claim after.is_of(web, pieces)

  keeps_its_ranges(web, pieces, before, after)
  prove match_parents(after.groups, after.roots)
  prove every at in 0..count {
    is_within(web, pieces, count, at)
      == (parent == at or (parent > at and is_within(web, pieces, parent, at)))
  } by {
    within_follows_parents(web, pieces, count, at)
  }

  prove every position in 0..after.next_root { after.owner(position) >= 0 }
}

proof fn keeps_its_ranges(web: Web, pieces: [Piece], before: Layout, after: Layout) {
  spec count = before.groups.size
  spec piece = piece_of(pieces, count)

  require is_forest(web, pieces, web.least), before.has_ranges(pieces), count < pieces.size
  require is_added(before, piece, parent_of(pieces, count), after)

  claim after.has_ranges(pieces)

  spec left = pieces.size - 1 - count
  prove every at in left..pieces.size {
    size_of_children(pieces[left..], at)
        == size_of_children(pieces[left + 1..], at)
          + (if (piece.parent else -1) == at { piece.size } else { 0 })
      and size_of_children(pieces[left..], at) <= size_of_children(pieces, at)
  }

  prove every later in pieces[left..] { (later.parent else -1) != left }
}

// At the end there's no room left for children, so every position is in a shell.
spec fn Layout.is_full(self, web: Web, pieces: [Piece]) -> Bool {
  is_forest(web, pieces, web.least)
    and @is_of(web, pieces)
    and @groups.size == pieces.size
    and every at, group in @groups { @next_free[at] == group.end }
}

// The item at a position is in its owner's shell, and is in a group's range if its piece holds it.
proof fn position_tells(web: Web, pieces: [Piece], layout: Layout, position: Size, at: Size) {
  require layout.is_full(web, pieces), position < layout.next_root, at < pieces.size

  spec owner = layout.owner(position)
  claim position < layout.items.size and piece_of(pieces, owner).shell.has(layout.items[position])
  claim (layout.groups[at].start <= position < layout.groups[at].end)
    == piece_of(pieces, at).holds(web, layout.items[position])

  shell_tells(web, pieces, owner, at, layout.items[position])
}

proof fn shell_tells(web: Web, pieces: [Piece], owner: Size, at: Size, item: u32) {
  require is_forest(web, pieces, web.least),
    owner < pieces.size,
    at < pieces.size,
    piece_of(pieces, owner).shell.has(item)
  claim piece_of(pieces, at).holds(web, item)
    == (at == owner or (at < owner and is_within(web, pieces, owner, at)))
  claim piece_of(pieces, at).shell.has(item) == (at == owner)
  claim item < web.ranks.size and web.ranks[item] == piece_of(pieces, owner).k

  spec piece = piece_of(pieces, owner)
  stays_connected(web, piece.k, piece_of(pieces, at).k, item, piece.head())
}

proof fn has_every_item(web: Web, pieces: [Piece], layout: Layout, item: u32) {
  require layout.is_full(web, pieces), item < web.ranks.size, web.ranks[item] >= web.least
  claim any group in layout.groups { group.shell_in(layout.items).has(item) }
  claim any position in 0..min(layout.next_root, layout.items.size) {
    layout.items[position] == item
  }

  if pieces.find_where(piece => piece.shell.has(item)) is some(at)
      and pieces[at].shell.find(item) is some(offset) {
    spec group = layout.groups[pieces.size - 1 - at]
    prove group.shell_in(layout.items) == pieces[at].shell
  }
}

spec fn is_in_tree(web: Web, item: Int) -> Bool {
  web.ranks.get(item) is some(rank) and rank >= web.least
}

proof fn tree_size_counts_items(web: Web, end: Size) {
  require end <= web.ranks.size
  claim range_list(0, end).count(item => is_in_tree(web, item))
    == web.ranks[..end].count(rank => rank >= web.least)

  if end > 0 { tree_size_counts_items(web, end - 1) }
}

proof fn fills_its_items(web: Web, pieces: [Piece], layout: Layout) {
  require layout.is_full(web, pieces), web.is_valid()
  claim layout.next_root == layout.items.size and has_no_repeats(layout.items)
  claim every item in layout.items { item < web.ranks.size }

  spec used = layout.items[..layout.next_root]
  spec all = range_list(0, web.ranks.size).filter(item => is_in_tree(web, item))
  tree_size_counts_items(web, web.ranks.size)
  spec numbers = used.map(item => Int(item))
  prove every item in all { numbers.has(item) } by {
    has_every_item(web, pieces, layout, u32(item))
  }

  pigeonhole(all, item => item, numbers)
}

proof fn group_is_a_piece(web: Web, pieces: [Piece], layout: Layout, at: Size) {
  require layout.is_full(web, pieces), at < pieces.size, layout.next_root == layout.items.size

  spec group = layout.groups[at]
  spec piece = piece_of(pieces, at)
  spec members = group.members_in(layout.items)
  claim is_piece(web, members, group.k)
  claim every item in group.shell_in(layout.items) {
    item < web.ranks.size and web.ranks[item] == group.k
  }

  prove piece.has_its_shell(web)
    and group.shell_in(layout.items) == piece.shell
    and members[0] == piece.head()
  prove every position, item in layout.items {
    (group.start <= position < group.end) == piece.holds(web, item)
  } by {
    position_tells(web, pieces, layout, position, at)
  }
}

proof fn layout_ends(web: Web, pieces: [Piece], layout: Layout) {
  require web.is_valid(),
    is_forest(web, pieces, web.least),
    layout.is_of(web, pieces),
    layout.groups.size == pieces.size
  claim every group in layout.groups {
    group.start < group.deeper <= group.end <= layout.items.size
  }

  claim are_stacked(layout.groups) and go_deeper(layout.groups)
  claim is_tree_of(web, layout.groups, layout.items)

  fills_its_items(web, pieces, layout)
  prove every j in 0..pieces.size {
    every i in 0..j {
      not is_within(web, pieces, j, i)
        or (parent_of(pieces, j) >= i
          and piece_of(pieces, i).k
            <= piece_of(pieces, parent_of(pieces, j)).k
            < piece_of(pieces, j).k)
    }
  }

  prove every at, group in layout.groups {
    is_piece(web, group.members_in(layout.items), group.k)
      and every item in group.shell_in(layout.items) {
        item < web.ranks.size and web.ranks[item] == group.k
      }
  } by {
    group_is_a_piece(web, pieces, layout, at)
  }
}

// No link leaves a piece.
internal proof fn piece_is_whole(web: Web, members: [u32], k: Int, a: u32, b: u32) {
  require is_piece(web, members, k)
  claim not web.is_link(k, a, b) or members.has(a) == members.has(b)
}

// However a piece's members are put on two sides, a link joins those, or else one side is empty.
internal proof fn piece_is_connected(web: Web, members: [u32], k: Int, sides: [Bool]) {
  require web.is_valid(), is_piece(web, members, k), sides.size == members.size
  require every i, a in members {
    every j, b in members { not web.is_link(k, a, b) or sides[i] == sides[j] }
  }

  require every i, a in members {
    every j, b in members { a != b or sides[i] == sides[j] }
  }

  claim every side in sides { side == sides[0] }

  spec everyone = range_list(0, web.ranks.size).map(item => side_of(members, sides, item))
  prove every a in 0..everyone.size {
    every b in 0..everyone.size { not web.is_link(k, a, b) or everyone[a] == everyone[b] }
  } by {
    piece_is_whole(web, members, k, u32(a), u32(b))
  }
}

spec fn side_of(members: [u32], sides: [Bool], item: Int) -> Bool {
  members.find_where(member => member == item) is some(at) and sides.get(at) == true
}
