// Definitions and lemmas about lists, which several modules use. None of this is compiled.

pub spec fn has_no_repeats<T: Exact + Equal>(items: [T]) -> Bool {
  every j in 0..items.size {
    every i in 0..j { items[i] != items[j] }
  }
}

// Whether each item is greater than all those before it.
pub spec fn strictly_rises<T: Exact + Ordered>(items: [T]) -> Bool {
  every j in 0..items.size {
    every i in 0..j { items[i] < items[j] }
  }
}

// Whether an order has each of the ranked items once, from shallow to deep.
pub spec fn goes_deeper(order: [u32], ranks: [u32]) -> Bool {
  has_no_repeats(order)
    and (every item in order { item < ranks.size })
    and (every item in 0..ranks.size {
      any other in order { other == item }
    })
    and every j in 0..order.size {
      every i in 0..j { ranks[order[i]] <= ranks[order[j]] }
    }
}

// Compares counts over two lists whose items correspond, such as names and their ids.
pub proof fn counts_no_more<A: Exact, B: Exact>(
  xs: [A],
  ys: [B],
  f: fn(A) -> Bool,
  g: fn(B) -> Bool,
) {
  require xs.size == ys.size, every i, x in xs { not f(x) or g(ys[i]) }
  claim xs.count(f) <= ys.count(g)

  if xs.size > 0 { counts_no_more(xs[..xs.size - 1], ys[..ys.size - 1], f, g) }
}
