// The lemmas that the proofs in line.stet and priority_queue.stet use.

part of rollback

proof fn any_two_ranks_compare<Priority: Ordered + Owned>(a: Rank<Priority>, b: Rank<Priority>) {
  about leaves_no_later(a, b)
  claim leaves_no_later(a, b) or leaves_no_later(b, a)
}

proof fn ranks_are_transitive<Priority: Ordered + Owned>(
  a: Rank<Priority>,
  b: Rank<Priority>,
  c: Rank<Priority>,
) {
  about leaves_no_later(a, b), leaves_no_later(b, c)
  claim if leaves_no_later(a, b) and leaves_no_later(b, c) { leaves_no_later(a, c) }
}

proof fn Line.lowest_is_due_first(self) {
  require @size() > 0
  claim if @is_settled() {
    every other in @items() { leaves_no_later(@items()[@lowest_at()].rank, other.rank) }
  }
}

// Lifted items meet what `Slots.reorder` requires, in whatever order they're put.
proof fn same_slots<Item: Owned, Priority: Ordered + Owned>(
  slots: Slots,
  start: Size,
  order: [Waiting<Item, Priority>],
  lifted: [Waiting<Item, Priority>],
) {
  require are_in_place(slots, start, lifted), is_permutation(order, lifted)
  require start + lifted.size <= 1 << 56
  claim order.size == lifted.size and order.all_distinct(waiting => waiting.slot)
  claim every waiting in order {
    start <= slots.position_of(waiting.slot) < start + order.size
  }

  claim every position in start..start + order.size {
    any waiting in order { waiting.slot == slots.slot_at(position) }
  } by {
    spec found = lifted[start + lifted.size - 1 - position]
    prove found.slot == slots.slot_at(position)
  }
}

proof fn reordered_top<T: Exact>(beneath: [T], order: [T], lifted: [T]) {
  require is_permutation(order, lifted)
  claim is_permutation(beneath + order.reversed(), beneath + lifted.reversed())
}

proof fn one_replaced<T: Exact>(after: [T], before: [T], at: Int, changed: T) {
  require 0 <= at < before.size
  require is_permutation(after, before.with_item_at(at, changed))
    or is_permutation(after, before.without(at) + [changed])
  claim is_permutation(after + [before[at]], before + [changed])
}

proof fn no_power_between(power: Int) {
  require is_power_of_two(power)
  claim every number in power + 1..2 * power { not is_power_of_two(number) }

  if power > 1 { no_power_between(power / 2) }
}
