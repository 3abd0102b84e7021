// The queue behind both kinds of peeling. Its items are numbered from 0, and each has a strength:
// a node's neighbors, or an edge's triangles.
//
// The caller takes the next item, and weakens the items that leaned on it. No strength falls below
// the level that's being peeled, so an item's last strength is the level at which it went.

pub type Peel {
  pub readonly strengths: List<u32>,
  pub readonly is_peeled: List<Bool>,
  pub readonly level: Int,
  // The items that are no stronger than the level. The first `peeled_count` have been handed out.
  pub readonly order: List<u32>,
  pub readonly peeled_count: Size,
  // The items that were stronger than the level when it began.
  standing: List<u32>,
}

pub fn Peel.new(take strengths: List<u32>) -> Peel {
  count = strengths.size
  Peel {
    strengths,
    is_peeled: List.filled(count, false),
    level: -1,
    order: [],
    peeled_count: 0,
    standing: List.filled_by(count, item => u32(item)),
  }
}

// Peels one of the weakest items, or returns none when they have all gone.
pub fn Peel.next(edit self) -> u32? {
  while @peeled_count == @order.size {
    if @standing.is_empty() { return none }
    @begin_next_level()
  }

  item = @order[@peeled_count]
  @peeled_count += 1
  @is_peeled[item] = true
  item
}

// An item is looked at once for each level that it survives, so all these scans together take no
// longer than adding up the strengths by ones.
fn Peel.begin_next_level(edit self) {
  @level += 1
  var stronger = List<u32>()
  for item in @standing {
    if @strengths[item] > @level {
      stronger.push(item)
    } else if @strengths[item] == @level {
      @order.push(item)
    }
  }

  @standing = stronger
}

// Takes one from an item's strength, unless it's already due to go.
pub fn Peel.weaken(edit self, item: u32) {
  if @strengths[item] <= @level { return }
  @strengths[item] -= 1
  if @strengths[item] == @level { @order.push(item) }
}
