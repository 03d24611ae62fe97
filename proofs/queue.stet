// The lemmas that the proofs in queue.stet use.

part of rollback

proof fn half_sizes_add_up<Item: Owned>(entries: [Entry<Item, Half>]) {
  claim items_in(entries, :front).size + items_in(entries, :back).size == entries.size

  if entries.size > 0 { half_sizes_add_up(entries[..entries.size - 1]) }
}

proof fn each_copy_is_in_one_half<Item: Owned>(entries: [Entry<Item, Half>], item: Item) {
  claim items_of(entries).count_of(item)
    == items_in(entries, :front).count_of(item) + items_in(entries, :back).count_of(item)

  if entries.size > 0 { each_copy_is_in_one_half(entries[..entries.size - 1], item) }
}
