// Arranges ranked items, which are nodes or edges, into a tree of nested groups.

part proofs/nesting

import ./pieces { Piece, describes, find_pieces, is_forest, size_of_children, size_of_roots }
import ./proofs/lists { has_no_repeats, strictly_rises }
import ./proofs/web { Web, links_connect, no_cut_parts, stays_connected }

// A connected piece of a k-core or a k-truss, or a community at k. One that stays the same for
// several values of k is one group, with the largest of them. `parent` and `children` are positions
// in the tree's `groups`.
pub type Group {
  pub readonly k: Int,
  pub readonly parent: Size?,
  pub readonly children: List<Size>,
  // Its members are the items from start to end, and those before `deeper` are in no child.
  start: Size,
  deeper: Size,
  end: Size,
}

// A group's members lie side by side, inside its parent's, so each is stored once however deep it
// is.
pub type Tree<Member: Owned> {
  // The deepest come last, so each comes after its parent.
  pub readonly groups: List<Group>,
  // The positions of the outermost groups, which have no parent.
  pub readonly roots: List<Size>,
  items: List<Member>,
} where groups.all(group => is_nested(group, groups))
  claim every group in @groups { group.start < group.deeper <= group.end <= @items.size }
  claim match_parents(@groups, @roots) and are_stacked(@groups) and go_deeper(@groups)

fn is_nested(group: Group, groups: [Group]) -> Bool {
  at = group.parent else return true
  parent = groups.get(at) else return false
  parent.k < group.k and parent.deeper <= group.start and group.end <= parent.end
}

// Returns all the members of the group at this position, including those of its children.
pub fn Tree.members(self, group: Size) -> [Member] {
  require group < @groups.size
  claim terminates
  claim never panics

  @items[@groups[group].start..@groups[group].end]
}

// Returns the members of the group at this position that go no deeper. There's at least one.
pub fn Tree.shell(self, group: Size) -> [Member] {
  require group < @groups.size
  claim terminates
  claim never panics

  @items[@groups[group].start..@groups[group].deeper]
}

// Returns the same tree, with a name in place of each member.
internal fn Tree.named<Member: Owned, Name: Owned>(
  take self,
  name_of: fn(Member) -> Name,
) -> Tree<Name> {
  claim result.groups == old @groups and identical(result.all_items(), (old @items).map(name_of))

  Tree { groups: @groups, roots: @roots, items: @items.map(name_of) }
}

// Builds the tree of the items that are numbered from 0 and have these ranks, leaving out any below
// `least`. `links_of` has to give enough of the items that one touches to connect its piece. Those
// that are shallower are ignored.
//
// This and the functions that it hands `links_of` to are inline, so that a caller can prove that
// its closure doesn't panic.
internal inline fn tree_of(
  ranks: [u32],
  least: u32,
  links_of: fn(u32) -> [u32],
  web: ProofOnly<Web>,
) -> Tree<u32> {
  proved require describes(web, ranks, links_of) and web.least == least
  claim is_tree_of(web, result.groups, result.all_items())

  pieces = find_pieces(ranks, least, links_of, web)
  var layout = Layout { items: List.filled(ranks.count(rank => rank >= least), u32(0)) }
  for left, piece in reverse pieces {
    invariant layout.groups.size == pieces.size - left and layout.is_of(web, pieces)
    invariant layout.next_root == size_of_roots(pieces[left..])

    proof next_piece_fits(web, pieces, layout)
    spec before = layout
    layout.add(piece, piece.parent.map(at => pieces.size - 1 - at))
    proof stays_laid_out(web, pieces, before, layout)
  }

  proof layout_ends(web, pieces, layout)
  Tree { groups: layout.groups, roots: layout.roots, items: layout.items }
}

// A tree that's being built. Each group's range is filled from its start, first by its shell and
// then by its children.
type Layout {
  groups: List<Group> = [],
  roots: List<Size> = [],
  items: List<u32>,
  next_free: List<Size> = [],
  next_root: Size = 0,
}

fn Layout.add(edit self, piece: Piece, parent: Size?) {
  proved require @has_room(piece, parent else -1)
  claim is_added(old self, piece, parent else -1, self)
  claim never panics

  start = if parent is some(at) { @next_free[at] } else { @next_root }
  deeper = start + piece.shell.size
  end = start + piece.size
  if parent is some(at) {
    @groups[at].children.push(@groups.size)
    @next_free[at] = end
  } else {
    @roots.push(@groups.size)
    @next_root = end
  }

  @items[start..deeper].copy_from(piece.shell)
  @next_free.push(deeper)
  @groups.push(Group { k: piece.k, parent, children: [], start, deeper, end })
}

// The claims are written in terms of these definitions, which are never compiled.

internal spec fn Tree.all_items(self) -> [Member] { @items }

internal spec fn Group.members_in<T: Exact>(self, items: [T]) -> [T] {
  if @start <= @end <= items.size { items[@start..@end] } else { [] }
}

internal spec fn Group.shell_in<T: Exact>(self, items: [T]) -> [T] {
  if @start <= @deeper <= items.size { items[@start..@deeper] } else { [] }
}

// Whether no member is stored twice. All three kinds of tree claim this when they're made.
pub spec fn Tree.has_each_once(self) -> Bool {
  every j in 0..@items.size {
    every i in 0..j { not identical(@items[i], @items[j]) }
  }
}

// Whether the roots and the children are just what the parents imply, in order.
spec fn match_parents(groups: [Group], roots: [Size]) -> Bool {
  are_children(roots, -1, groups) and every at, group in groups {
    (group.parent else -1) < at and are_children(group.children, at, groups)
  }
}

spec fn are_children(children: [Size], parent: Int, groups: [Group]) -> Bool {
  strictly_rises(children)
    and (every child in children {
      child < groups.size and (groups[child].parent else -1) == parent
    })
    and every at, group in groups {
      (group.parent else -1) != parent or any child in children { child == at }
    }
}

spec fn go_deeper(groups: [Group]) -> Bool {
  every j, group in groups {
    every i in 0..j { groups[i].k <= group.k }
  }
}

// Whether any two groups lie apart, or else the later one is inside the earlier one's children, and
// has a parent that's at least as deep as that one.
spec fn are_stacked(groups: [Group]) -> Bool {
  every j, inner in groups {
    every i in 0..j {
      inner.end <= groups[i].start
        or groups[i].end <= inner.start
        or (groups[i].deeper <= inner.start
          and inner.end <= groups[i].end
          and groups[i].k < inner.k
          and inner.parent is some(at)
          and at < groups.size
          and groups[i].k <= groups[at].k)
    }
  }
}

// Whether these are all the items of one connected piece at depth k, and no others.
internal spec fn is_piece(web: Web, members: [u32], k: Int) -> Bool {
  members.size > 0 and every item: u32 {
    members.has(item)
      == (item < web.ranks.size
        and web.ranks[item] >= k
        and web.label(k, item) == web.label(k, members[0]))
  }
}

// Whether each group is a piece, and each item that's deep enough is in the shell of a group whose
// depth is its rank.
internal spec fn is_tree_of(web: Web, groups: [Group], items: [u32]) -> Bool {
  has_no_repeats(items)
    and (every item in items { item < web.ranks.size })
    and (every group in groups {
      group.k >= web.least and is_piece(web, group.members_in(items), group.k)
    })
    and (every group in groups {
      every item in group.shell_in(items) { item < web.ranks.size and web.ranks[item] == group.k }
    })
    and every item: u32 {
      item >= web.ranks.size
        or web.ranks[item] < web.least
        or any group in groups { group.shell_in(items).has(item) }
    }
}
