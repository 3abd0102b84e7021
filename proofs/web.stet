// What it means for ranked items to be connected at a depth. None of this is compiled.

// Each item's rank, the items that it links to, and the least rank that's in their tree.
pub spec data Web { ranks: List<u32>, rows: List<List<u32>>, least: u32 = 0 }

pub spec fn Web.tree_size(self) -> Int { @ranks.count(rank => rank >= @least) }

pub spec fn Web.is_valid(self) -> Bool {
  @rows.size == @ranks.size and @ranks.size <= 1 << 32 and every row in @rows {
    every item in row { item < @ranks.size }
  }
}

// Whether a links to b, which is no shallower, and both are at least k deep.
pub spec fn Web.is_link(self, k: Int, a: Int, b: Int) -> Bool {
  0 <= a < @ranks.size
    and 0 <= b < @ranks.size
    and a < @rows.size
    and k <= @ranks[a] <= @ranks[b]
    and any item in @rows[a] { item == b }
}

// Whether this puts the items on two sides, with no link between them at depth k.
spec fn Web.is_cut(self, k: Int, sides: [Bool]) -> Bool {
  sides.size == @ranks.size and every a in 0..sides.size {
    every b in 0..sides.size { not @is_link(k, a, b) or sides[a] == sides[b] }
  }
}

// Two items are connected if no cut parts them.
spec fn Web.is_connected(self, k: Int, a: Int, b: Int) -> Bool {
  opaque

  0 <= a < @ranks.size
    and 0 <= b < @ranks.size
    and every sides: List<Bool> { not @is_cut(k, sides) or sides[a] == sides[b] }
}

// The lowest item that this one is connected to, which stands for their piece.
pub spec fn Web.label(self, k: Int, item: Int) -> Int {
  opaque

  range_list(0, @ranks.size).find_where(other => @is_connected(k, item, other)) else -1
}

proof fn labels_tell(web: Web, k: Int, a: Int, b: Int) {
  require 0 <= a < web.ranks.size, 0 <= b < web.ranks.size
  claim (web.label(k, a) == web.label(k, b)) == web.is_connected(k, a, b)

  label_is_lowest(web, k, a)
}

proof fn label_is_lowest(web: Web, k: Int, item: Int) {
  require 0 <= item < web.ranks.size
  claim 0 <= web.label(k, item) < web.ranks.size and web.is_connected(k, item, web.label(k, item))
  claim every other in 0..web.label(k, item) { not web.is_connected(k, item, other) }
}

pub proof fn links_connect(web: Web, k: Int, a: Int, b: Int) {
  claim not web.is_link(k, a, b) or web.label(k, a) == web.label(k, b)
}

// What's connected deep down is connected at every shallower depth.
pub proof fn stays_connected(web: Web, deep: Int, shallow: Int, a: Int, b: Int) {
  require 0 <= a < web.ranks.size, 0 <= b < web.ranks.size
  claim shallow > deep
    or web.label(deep, a) != web.label(deep, b)
    or web.label(shallow, a) == web.label(shallow, b)

  labels_tell(web, deep, a, b)
  labels_tell(web, shallow, a, b)
}

// More links never part what was connected.
pub proof fn more_links_connect(web: Web, more: Web, k: Int, a: Int, b: Int) {
  require web.ranks == more.ranks, 0 <= a < web.ranks.size, 0 <= b < web.ranks.size
  require web.rows.size == more.rows.size
  require every item, row in web.rows {
    every other in row { more.rows[item].has(other) }
  }

  claim web.label(k, a) != web.label(k, b) or more.label(k, a) == more.label(k, b)

  labels_tell(web, k, a, b)
  prove every sides: List<Bool> { not more.is_cut(k, sides) or web.is_cut(k, sides) }
}

// If no link leaves a set of items, then it has all of a piece or none.
pub proof fn no_cut_parts(web: Web, k: Int, sides: [Bool], a: Int, b: Int) {
  require web.is_valid(), sides.size == web.ranks.size, 0 <= a < sides.size, 0 <= b < sides.size
  require every x in 0..sides.size {
    every y in 0..sides.size { not web.is_link(k, x, y) or sides[x] == sides[y] }
  }

  claim web.label(k, a) != web.label(k, b) or sides[a] == sides[b]

  labels_tell(web, k, a, b)
}
