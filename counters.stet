// The counts that grow with use. No machine has room for 2^56 edges, and at a billion steps a
// second an Int lasts for 292 years.

pub fn count_edge(count: Size) -> Size { Size.of(count + 1) else counter_is_full(count) }

pub fn count_on(count: Int) -> Int { count.checked_add(1) else counter_is_full(count) }

// This is the one panic that the claims about edits allow, so its callers have to prove that they
// don't give up early.
pub fn counter_is_full(count: Int) -> never {
  proved require count >= 1 << 56

  panic("a counter can't go past {count}")
}
