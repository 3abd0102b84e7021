// Arranges ranked items, which are nodes or edges, into a tree of nested groups.

import graph { UnionFind }

// A connected piece of a k-core or a k-truss. A piece that stays the same for several values of k
// is one group, with the largest of them. `parent` and `children` are positions in the tree's
// `groups`.
pub type Group {
  pub readonly k: Int,
  pub readonly parent: Size?,
  pub readonly children: List<Size>,
  // Its members are the items from start to end, and those before `deeper` are in no child.
  start: Size,
  deeper: Size,
  end: Size,
}

// A group's members lie side by side, inside its parent's, so each is stored once however deep it
// is.
pub type Tree<Member: Owned> {
  // The deepest come last, so each comes after its parent.
  pub readonly groups: List<Group>,
  // The positions of the groups with no parent, one for each connected piece of the graph.
  pub readonly roots: List<Size>,
  items: List<Member>,
} where groups.all(group => is_nested(group, groups))

fn is_nested(group: Group, groups: [Group]) -> Bool {
  at = group.parent else return true
  parent = groups.get(at) else return false
  parent.k < group.k and parent.deeper <= group.start and group.end <= parent.end
}

// Returns all the members of the group at this position, including those of its children.
pub fn Tree.members(self, group: Size) -> [Member] {
  require group < @groups.size

  @items[@groups[group].start..@groups[group].end]
}

// Returns the members of the group at this position that go no deeper. There's at least one.
pub fn Tree.shell(self, group: Size) -> [Member] {
  require group < @groups.size

  @items[@groups[group].start..@groups[group].deeper]
}

// Builds the tree of the items that are numbered from 0 and have these ranks. `link` has to unite
// an item with enough of the others, of its rank or deeper, to connect its piece.
internal fn tree_of<Member: Owned>(
  ranks: [u32],
  link: fn(u32, edit UnionFind),
  member_of: fn(u32) -> Member,
) -> Tree<Member> {
  pieces = find_pieces(ranks, link)
  var groups = List<Group>(), roots = List<Size>(), ids = List.filled(ranks.size, u32(0))

  // Each group's range is filled from its start, first by its shell and then by its children.
  var next_free = List<Size>(), next_root = 0
  for piece in reverse pieces {
    parent: Size? = piece.parent.map(at => pieces.size - 1 - at)
    start = if parent is some(at) { next_free[at] } else { next_root }
    deeper = start + piece.shell.size
    end = start + piece.size
    if parent is some(at) {
      groups[at].children.push(groups.size)
      next_free[at] = end
    } else {
      roots.push(groups.size)
      next_root = end
    }

    ids[start..deeper].copy_from(piece.shell)
    next_free.push(deeper)
    groups.push(Group { k: piece.k, parent, children: [], start, deeper, end })
  }

  Tree { groups, roots, items: ids.map(member_of) }
}

// A group that hasn't been laid out yet. Its size includes its children's.
type Piece { k: Int, shell: List<u32> = [], size: Size = 0, parent: Size? = none }

// Undoes the peeling, a level at a time, and returns the pieces that form, deepest first.
fn find_pieces(ranks: [u32], link: fn(u32, edit UnionFind)) -> List<Piece> {
  var by_depth = List.filled_by(ranks.size, item => u32(item))
  by_depth.sort_by_int(item => -Int(ranks[item]))

  var sets = UnionFind.new(), pieces = List<Piece>(), orphans = List<Size>()
  for level in by_depth.chunks_by(item => ranks[item]) {
    for item in level { link(item, edit sets) }

    // Each set that has gained an item is a new piece.
    first_new = pieces.size
    var piece_of_set = Map<Size, Size>()
    for item in level {
      at = piece_of_set.get_or_insert(sets.find(item), pieces.size)
      if at == pieces.size { pieces.push(Piece { k: ranks[item] }) }
      pieces[at].shell.push(item)
      pieces[at].size += 1
    }

    for orphan in orphans {
      parent = piece_of_set.get(sets.find(pieces[orphan].shell[0])) else continue
      pieces[orphan].parent = parent
      pieces[parent].size += pieces[orphan].size
    }

    orphans.retain(orphan => pieces[orphan].parent is none)
    for at in first_new..pieces.size { orphans.push(at) }
  }

  pieces
}
