// Lemmas about lists, which several modules use.

// Compares counts over two lists whose items correspond, such as names and their ids.
pub proof fn counts_no_more<A: Exact, B: Exact>(
  xs: [A],
  ys: [B],
  f: fn(A) -> Bool,
  g: fn(B) -> Bool,
) {
  require xs.size == ys.size, every i, x in xs { not f(x) or g(ys[i]) }
  claim xs.count(f) <= ys.count(g)

  if xs.size > 0 { counts_no_more(xs[..xs.size - 1], ys[..ys.size - 1], f, g) }
}
