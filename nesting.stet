// Arranges ranked items, which are nodes or edges, into a tree of nested groups.

import ./pieces { Piece, describes, find_pieces }
import ./proofs/web { Web }

// A connected piece of a k-core or a k-truss. A piece that stays the same for several values of k
// is one group, with the largest of them. `parent` and `children` are positions in the tree's
// `groups`.
pub type Group {
  pub readonly k: Int,
  pub readonly parent: Size?,
  pub readonly children: List<Size>,
  // Its members are the items from start to end, and those before `deeper` are in no child.
  start: Size,
  deeper: Size,
  end: Size,
}

// A group's members lie side by side, inside its parent's, so each is stored once however deep it
// is.
pub type Tree<Member: Owned> {
  // The deepest come last, so each comes after its parent.
  pub readonly groups: List<Group>,
  // The positions of the groups with no parent, one for each connected piece of the graph.
  pub readonly roots: List<Size>,
  items: List<Member>,
} where groups.all(group => is_nested(group, groups))

fn is_nested(group: Group, groups: [Group]) -> Bool {
  at = group.parent else return true
  parent = groups.get(at) else return false
  parent.k < group.k and parent.deeper <= group.start and group.end <= parent.end
}

// Returns all the members of the group at this position, including those of its children.
pub fn Tree.members(self, group: Size) -> [Member] {
  require group < @groups.size

  @items[@groups[group].start..@groups[group].end]
}

// Returns the members of the group at this position that go no deeper. There's at least one.
pub fn Tree.shell(self, group: Size) -> [Member] {
  require group < @groups.size

  @items[@groups[group].start..@groups[group].deeper]
}

// Returns the same tree, with a name in place of each member.
internal fn Tree.named<Member: Owned, Name: Owned>(
  take self,
  name_of: fn(Member) -> Name,
) -> Tree<Name> {
  Tree { groups: @groups, roots: @roots, items: @items.map(name_of) }
}

// Builds the tree of the items that are numbered from 0 and have these ranks. `links_of` has to
// give enough of the items that one touches to connect its piece. Those that are shallower are
// ignored.
internal fn tree_of(ranks: [u32], links_of: fn(u32) -> [u32], web: ProofOnly<Web>) -> Tree<u32> {
  proved require describes(web, ranks, links_of)

  pieces = find_pieces(ranks, links_of, web)
  var layout = Layout { items: List.filled(ranks.size, u32(0)) }
  for piece in reverse pieces {
    layout.add(piece, piece.parent.map(at => pieces.size - 1 - at))
  }

  Tree { groups: layout.groups, roots: layout.roots, items: layout.items }
}

// A tree that's being built. Each group's range is filled from its start, first by its shell and
// then by its children.
type Layout {
  groups: List<Group> = [],
  roots: List<Size> = [],
  items: List<u32>,
  next_free: List<Size> = [],
  next_root: Size = 0,
}

fn Layout.add(edit self, piece: Piece, parent: Size?) {
  start = if parent is some(at) { @next_free[at] } else { @next_root }
  deeper = start + piece.shell.size
  end = start + piece.size
  if parent is some(at) {
    @groups[at].children.push(@groups.size)
    @next_free[at] = end
  } else {
    @roots.push(@groups.size)
    @next_root = end
  }

  @items[start..deeper].copy_from(piece.shell)
  @next_free.push(deeper)
  @groups.push(Group { k: piece.k, parent, children: [], start, deeper, end })
}
