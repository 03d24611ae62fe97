// The terms and lemmas that the proofs in timeline.stet use. They turn what the ledger says about
// positions in the list of lifetimes into what a user sees, which is items.

part of rollback

// How many of these indexes are below `limit`, and are those of a lifetime of this item.
spec fn count_for<Item, Time>(
  item: Item,
  indexes: [Int],
  lifetimes: [Lifetime<Item, Time>],
  limit: Int,
) -> Int {
  indexes.count(index => 0 <= index < min(limit, lifetimes.size) and lifetimes[index].item == item)
}

proof fn items_by_index<Item, Time>(
  item: Item,
  items: [Item],
  first: [Item],
  indexes: [Int],
  lifetimes: [Lifetime<Item, Time>],
) {
  require ledger.is_followed_by(items, first, indexes, lifetimes)
  claim items.count_of(item)
    == first.count_of(item) + count_for(item, indexes, lifetimes, lifetimes.size)

  if indexes.size > 0 {
    items_by_index(item, items[..items.size - 1], first, indexes[..indexes.size - 1], lifetimes)
  }
}

proof fn one_more_index<Item, Time>(
  item: Item,
  indexes: [Int],
  lifetimes: [Lifetime<Item, Time>],
  index: Int,
) {
  require 0 <= index < lifetimes.size
  claim count_for(item, indexes, lifetimes, index + 1)
    == count_for(item, indexes, lifetimes, index)
      + if lifetimes[index].item == item { indexes.count_of(index) } else { 0 }
}

proof fn few_for_each_item<Item, Time>(
  item: Item,
  added: [Int],
  lifetimes: [Lifetime<Item, Time>],
  limit: Int,
  most: Int,
) {
  require 0 <= limit <= lifetimes.size
  require every index: Int { added.count_of(index) <= most }
  claim count_for(item, added, lifetimes, limit)
    <= most * lifetimes[..limit].count(lifetime => lifetime.item == item)

  if limit > 0 {
    one_more_index(item, added, lifetimes, limit - 1)
    few_for_each_item(item, added, lifetimes, limit - 1, most)
  }
}

proof fn few_additions_of_items<S: Undoable, W: Witness<S>, Time>(
  calls: Ledger<S, W>,
  structure: S,
  lifetimes: [Lifetime<S.Item, Time>],
  most: Int,
) {
  require calls.is_true_to(structure, lifetimes)
  require every index: Int { calls.added.count_of(index) <= most }
  claim was_added_at_most(most, lifetimes, calls.found, W.look_into(structure))

  if calls.found is some(found) and W.look_into(structure) is some(left) {
    prove every item: S.Item {
      left.ever.count_of(item) - found.ever.count_of(item)
        <= most * lifetimes.count(lifetime => lifetime.item == item)
    } by {
      items_by_index(item, left.ever, found.ever, calls.added, lifetimes)
      few_for_each_item(item, calls.added, lifetimes, lifetimes.size, most)
    }
  }
}

proof fn living_for_each_item<Item, Time: Ordered>(
  item: Item,
  held: [Int],
  lifetimes: [Lifetime<Item, Time>],
  limit: Int,
  time: Time,
) {
  require 0 <= limit <= lifetimes.size
  require every index, lifetime in lifetimes {
    held.count_of(index) == Int(lifetime.takes_in(time))
  }

  claim count_for(item, held, lifetimes, limit)
    == lifetimes[..limit].count(lifetime => lifetime.item == item and lifetime.takes_in(time))

  if limit > 0 { living_for_each_item(item, held, lifetimes, limit - 1, time) }
}

proof fn living_items_are_held<S: Undoable, W: Witness<S>, Time: Ordered>(
  calls: Ledger<S, W>,
  structures: [S],
  lifetimes: [Lifetime<S.Item, Time>],
  turn: Int,
  time: Time,
) {
  require calls.is_true_to_each(structures, lifetimes), 0 <= turn < calls.held_when_asked.size

  spec held = calls.held_when_asked[turn]
  spec seen = W.look_into(structures[turn])

  require every index, lifetime in lifetimes {
    held.count_of(index) == Int(lifetime.takes_in(time))
  }

  claim holds_the_living(time, lifetimes, calls.found, seen)

  if calls.found is some(found) and seen is some(then) {
    prove every item: S.Item {
      then.standing.count_of(item) - found.standing.count_of(item)
        == lifetimes.count(lifetime => lifetime.item == item and lifetime.takes_in(time))
    } by {
      items_by_index(item, then.standing, found.standing, held, lifetimes)
      living_for_each_item(item, held, lifetimes, lifetimes.size, time)
    }
  }
}
