// Orders in which priorities can arrive, for priority_queue_costs.tests and test/costs.stet.

import random

pub type Pattern = rising | falling | equal | scattered | deadlines | zigzag | ruler

// Returns the priority of one of the items `0..item_count`. Scattered priorities are below
// `spread`, so the smaller that is, the more of them tie.
pub fn Pattern.priority_of(
  self,
  item: Int,
  item_count: Int,
  spread: Int,
  edit rng: random.Rng,
) -> Int {
  match self {
    :rising => item
    :falling => -item
    :equal => 0
    :scattered => rng.below(spread)
    :deadlines => item + rng.below(item_count / 2)
    :zigzag => if item % 2 == 0 { item } else { -item }
    :ruler => -(item + 1).trailing_zeros()
  }
}
