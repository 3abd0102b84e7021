// The queue behind both kinds of peeling. Its items are numbered from 0, and each has a strength:
// a node's neighbors, or an edge's triangles.
//
// The caller takes the next item, and weakens the items that leaned on it. No strength falls below
// the level that's being peeled, so an item's last strength is the level at which it went.

import ./proofs/lists { has_no_repeats }

pub type Peel {
  pub readonly strengths: List<u32>,
  pub readonly is_peeled: List<Bool>,
  pub readonly level: Int,
  // The items that are no stronger than the level. The first `peeled_count` have been handed out.
  pub readonly order: List<u32>,
  pub readonly peeled_count: Size,
  // The items that were stronger than the level when it began.
  standing: List<u32>,
}
  claim @is_peeled.size == @strengths.size and @peeled_count <= @order.size and @level >= -1
  claim has_no_repeats(@order) and has_no_repeats(@standing)
  claim every item in @standing { item < @strengths.size and @level < u32.max_value() }
  claim every turn, item in @order {
    item < @strengths.size
      and @strengths[item] <= @level
      and @is_peeled[item] == (turn < @peeled_count)
  }
  claim every item, strength in @strengths {
    if strength <= @level {
      any other in @order { other == item }
    } else {
      not @is_peeled[item] and any other in @standing { other == item }
    }
  }
  claim every item, strength in @strengths { @is_peeled[item] or strength >= @level }

pub fn Peel.new(take strengths: List<u32>) -> Peel {
  require strengths.size <= 1 << 32
  claim result.strengths == old strengths and result.peeled_count == 0 and result.level == -1
  claim every is_peeled in result.is_peeled { not is_peeled }

  count = strengths.size
  Peel {
    strengths,
    is_peeled: List.filled(count, false),
    level: -1,
    order: [],
    peeled_count: 0,
    standing: List.filled_by(count, item => u32(item)),
  }
}

// Peels one of the weakest items, or returns none when they have all gone.
pub fn Peel.next(edit self) -> u32? {
  claim @strengths == old @strengths and @level >= old @level
  claim @peeled() == (old self).peeled() + if result is some(item) { [item] } else { [] }
  claim if result is some(item) {
    item < @strengths.size
      and @strengths[item] == @level
      and not (old @is_peeled)[item]
      and @is_peeled == (old @is_peeled).with_item_at(item, true)
      and @peeled_count == old @peeled_count + 1
  } else {
    @is_peeled == old @is_peeled and every is_peeled in @is_peeled { is_peeled }
  }

  claim terminates
  claim never panics

  while @peeled_count == @order.size {
    decreases (1 << 32) - @level

    if @standing.is_empty() { return none }
    @begin_next_level()
  }

  item = @order[@peeled_count]
  @peeled_count += 1
  @is_peeled[item] = true
  item
}

// An item is looked at once for each level that it survives, so all these scans together take no
// longer than adding up the strengths by ones.
fn Peel.begin_next_level(edit self) {
  proved require @peeled_count == @order.size and not @standing.is_empty()
  claim @strengths == old @strengths and @is_peeled == old @is_peeled
  claim @level == old @level + 1 and @peeled() == (old self).peeled()

  @level += 1
  var stronger = List<u32>()
  for at, item in @standing {
    invariant every kept in stronger { @standing[..at].has(kept) }
    invariant every turn, due in @order {
      if turn < @peeled_count {
        due == (old @order)[turn]
      } else {
        @standing[..at].has(due) and @strengths[due] == @level
      }
    }

    if @strengths[item] > @level {
      stronger.push(item)
    } else if @strengths[item] == @level {
      @order.push(item)
    }
  }

  @standing = stronger
}

// Takes one from an item's strength, unless it's already due to go.
pub fn Peel.weaken(edit self, item: u32) {
  claim @level == old @level and @is_peeled == old @is_peeled and @peeled() == (old self).peeled()
  claim @strengths.size == old @strengths.size
  claim every other, strength in old @strengths {
    @strengths[other] == strength - Int(other == item and strength > @level)
  }

  if @strengths[item] <= @level { return }
  @strengths[item] -= 1
  if @strengths[item] == @level { @order.push(item) }
}

pub fn Peel.weaken_all(edit self, items: [u32]) {
  claim @level == old @level and @is_peeled == old @is_peeled and @peeled() == (old self).peeled()
  claim @strengths.size == old @strengths.size
  claim if has_no_repeats(items) {
    every other, strength in old @strengths {
      @strengths[other] == strength - Int(strength > @level and any item in items { item == other })
    }
  }

  for item in items { @weaken(item) }
}

// The items that have been handed out, in order.
pub spec fn Peel.peeled(self) -> [u32] { @order[..@peeled_count] }
