part of pieces

// Whether two items are in one set only if they're connected at depth k.
pub spec fn is_sound(web: Web, sets: UnionFind, k: Int) -> Bool {
  every a in 0..web.ranks.size {
    every b in 0..web.ranks.size {
      sets.smallest_in_set(a) != sets.smallest_in_set(b) or web.label(k, a) == web.label(k, b)
    }
  }
}

// Whether an item is in one set with those of these items that are no shallower.
spec fn is_united(web: Web, sets: UnionFind, item: Int, others: [u32]) -> Bool {
  0 <= item < web.ranks.size and every other in others {
    other < web.ranks.size
      and (web.ranks[other] < web.ranks[item]
        or sets.smallest_in_set(item) == sets.smallest_in_set(other))
  }
}

spec fn is_united_from(web: Web, sets: UnionFind, k: Int) -> Bool {
  web.is_valid()
    and every item, rank in web.ranks { rank < k or is_united(web, sets, item, web.rows[item]) }
}

// Whether the sets are just the pieces at depth k.
spec fn is_exact(web: Web, sets: UnionFind, k: Int) -> Bool {
  every a in 0..web.ranks.size {
    every b in 0..web.ranks.size {
      (sets.smallest_in_set(a) == sets.smallest_in_set(b)) == (web.label(k, a) == web.label(k, b))
    }
  }
}

spec fn has_same_sets(sets: UnionFind, other: UnionFind) -> Bool {
  every item: Size { sets.smallest_in_set(item) == other.smallest_in_set(item) }
}

// Whether these are just the items of rank k, each once.
spec fn is_level(web: Web, items: [u32], k: Int) -> Bool {
  has_no_repeats(items) and every item: u32 {
    items.has(item) == (item < web.ranks.size and web.ranks[item] == k)
  }
}

pub proof fn stays_sound(web: Web, sets: UnionFind, deep: Int, shallow: Int) {
  require is_sound(web, sets, deep), shallow <= deep
  claim is_sound(web, sets, shallow)

  prove every a in 0..web.ranks.size {
    every b in 0..web.ranks.size {
      web.label(deep, a) != web.label(deep, b) or web.label(shallow, a) == web.label(shallow, b)
    }
  } by {
    stays_connected(web, deep, shallow, a, b)
  }
}

proof fn sets_are_exact(web: Web, sets: UnionFind, k: Int) {
  require is_sound(web, sets, k), is_united_from(web, sets, k)
  claim is_exact(web, sets, k)

  prove every a in 0..web.ranks.size {
    every b in 0..web.ranks.size {
      web.label(k, a) != web.label(k, b) or sets.smallest_in_set(a) == sets.smallest_in_set(b)
    }
  } by {
    spec sides = range_list(0, web.ranks.size)
      .map(item => sets.smallest_in_set(item) == sets.smallest_in_set(a))
    no_cut_parts(web, k, sides, a, b)
  }
}
