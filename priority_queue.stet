part of rollback

// An item's place in line. The lowest rank leaves first, and no two items have the same arrival.
type Rank<Priority: Ordered + Owned> { priority: Priority, arrival: Int }
  // It isn't NaN.
  claim @priority == @priority

fn Rank.is_before(self, other: Rank<Priority>) -> Bool {
  claim result == not leaves_no_later(other, self)

  @priority < other.priority or (@priority == other.priority and @arrival < other.arrival)
}

type Ranked<Priority: Ordered + Owned> {
  rank: Rank<Priority>,
  // The position of the lowest rank, among this entry and all that are beneath it.
  lowest_at: Size,
}

// Keeps a structure up to date as items arrive, and leave lowest priority first. Items with equal
// priorities leave oldest first.
pub type PriorityQueue<S: Undoable + Owned, Priority: Ordered + Owned = Int> {
  stack: UndoStack<S, Ranked<Priority>>,
  next_arrival: Int,
}
  claim knows_lowest_ranks(@stack.entries)
  // The next item will count as newer than all that are here.
  claim every waiting in ranked_items(@stack.entries) { waiting.rank.arrival < @next_arrival }

// Starts an empty queue. Whatever the structure already holds stays in it.
pub fn PriorityQueue.new(take structure: S) -> PriorityQueue<S, Priority> {
  claim result.items().size == 0 and identical(result.structure(), old structure)

  PriorityQueue { stack: UndoStack.new(structure), next_arrival: 0 }
}

// Returns the structure to query, which holds exactly the queue's items.
pub fn PriorityQueue.structure(self) -> read S {
  claim identical(result, @stack.structure)

  @stack.structure
}

pub fn PriorityQueue.size(self) -> Size {
  claim result == @items().size

  @stack.entries.size
}

pub fn PriorityQueue.is_empty(self) -> Bool {
  claim result == (@items().size == 0)

  @size() == 0
}

// Returns the priority of the item that would leave next, in constant time.
pub fn PriorityQueue.lowest_priority(self) -> read Priority? {
  claim (result is none) == (@items().size == 0)
  claim if result is some(lowest) {
    @items().any(waiting => waiting.rank.priority == lowest)
      and @items().all(waiting => lowest <= waiting.rank.priority)
  }

  top = try @stack.entries.last()
  @stack.entries[top.tag.lowest_at].tag.rank.priority
}

// Adds an item, with one addition to the structure.
pub fn PriorityQueue.push(edit self, take item: S.Item, take priority: Priority) {
  // A NaN has no place in the order, and would make other items leave out of turn.
  require priority == priority

  spec rank = Rank { priority: old priority, arrival: old @next_arrival }
  claim identical(@items(), (old self).items() + [Waiting { item: old item, rank }])

  push_ranked(edit @stack, item, Rank { priority, arrival: @next_arrival })
  @next_arrival += 1
}

// Removes the item with the lowest priority and returns it, or returns none if the queue is empty.
// One call may redo every addition, but the average over all calls is logarithmic in the size.
pub fn PriorityQueue.pop(edit self) -> ignorable S.Item? {
  claim (result is none) == ((old self).items().size == 0)
  claim if result is none { identical(self, old self) }
  claim if result is some(item) {
    any left in (old self).items() {
      identical(left.item, item)
        and is_permutation(@items() + [left], (old self).items())
        and every other in @items() { leaves_no_later(left.rank, other.rank) }
    }
  }

  top = try @stack.entries.last()
  if top.tag.lowest_at != @size() - 1 { sort_from(edit @stack, where_to_sort_from(@stack.entries)) }

  spec before = ranked_items(@stack.entries)
  spec leaving = before[before.size - 1]
  prove every other in before { leaves_no_later(leaving.rank, other.rank) }
  entry = @stack.pop()
  prove identical(ranked_items(@stack.entries) + [leaving], before)
  take entry.item
}

// Removes every item, and returns the structure as it was given.
pub fn PriorityQueue.into_structure(take self) -> S { (take @stack).into_structure() }

fn push_ranked<S: Undoable + Owned, Priority: Ordered + Owned>(
  edit stack: UndoStack<S, Ranked<Priority>>,
  take item: S.Item,
  take rank: Rank<Priority>,
) {
  proved require knows_lowest_ranks(stack.entries)
  claim knows_lowest_ranks(stack.entries)
  claim identical(
    ranked_items(stack.entries),
    ranked_items(old stack.entries) + [Waiting { item: old item, rank: old rank }],
  )

  var lowest_at = stack.entries.size
  if stack.entries.last() is some(top) and lowest_rank(stack.entries).is_before(rank) {
    lowest_at = top.tag.lowest_at
  }

  stack.push(item, Ranked { rank, lowest_at })
}

fn lowest_rank<Item: Owned, Priority: Ordered + Owned>(
  entries: [Entry<Item, Ranked<Priority>>],
) -> read Rank<Priority> {
  entries[entries[entries.size - 1].tag.lowest_at].tag.rank
}

// Chooses how much of the stack to sort. The depth doubles until half of the entries within it will
// leave before any that's beneath it, so it always takes in the lowest rank.
//
// Sorting k entries then puts the next k / 2 to leave on top, and it takes k / 4 pushes or pops
// before that depth is needed again. So each power of two costs a few additions a call, on average.
fn where_to_sort_from<Item: Owned, Priority: Ordered + Owned>(
  entries: [Entry<Item, Ranked<Priority>>],
) -> Size {
  proved require entries.size > 0 and knows_lowest_ranks(entries)
  claim result <= entries[entries.size - 1].tag.lowest_at

  // It takes the first power of two that's deep enough, or else the whole stack.
  spec chosen = entries.size - result
  claim result == 0 or (is_power_of_two(chosen) and is_deep_enough(entries, chosen))
  claim every depth in 2..chosen {
    not (is_power_of_two(depth) and is_deep_enough(entries, depth))
  }

  var depth = 2
  while depth < entries.size {
    invariant depth >= 2 and is_power_of_two(depth)

    // No smaller power of two was deep enough.
    invariant every less in 2..min(depth, entries.size) {
      not (is_power_of_two(less) and is_deep_enough(entries, less))
    }

    start = entries.size - depth
    lowest_beneath = lowest_rank(entries[..start])
    leaving_first = entries[start..].count(entry => entry.tag.rank.is_before(lowest_beneath))
    prove is_deep_enough(entries, depth) == (2 * leaving_first >= depth)
    if 2 * leaving_first >= depth { return start }
    proof no_power_between(depth)
    depth *= 2
  }

  0
}

// Reorders the entries from `start` up, so that the lower a rank is, the nearer it is to the top.
fn sort_from<S: Undoable + Owned, Priority: Ordered + Owned>(
  edit stack: UndoStack<S, Ranked<Priority>>,
  start: Size,
) {
  proved require stack.entries.size > 0 and knows_lowest_ranks(stack.entries)
  proved require start <= stack.entries[stack.entries.size - 1].tag.lowest_at
  claim knows_lowest_ranks(stack.entries)
  claim is_permutation(ranked_items(stack.entries), ranked_items(old stack.entries))
  claim stack.entries.last() is some(top)
    and every other in ranked_items(old stack.entries) { leaves_no_later(top.tag.rank, other.rank) }

  var lifted = List<Entry<S.Item, Ranked<Priority>>>()
  while stack.entries.size > start {
    invariant identical(stack.entries + lifted.reversed(), old stack.entries)

    lifted.push(stack.pop())
  }

  spec lowest = (old stack.entries)[(old stack.entries)[old stack.entries.size - 1].tag.lowest_at]
  lifted.sort_with((a, b) => a.tag.rank.is_before(b.tag.rank))
  prove leaves_no_later(lifted[0].tag.rank, lowest.tag.rank)
  prove is_permutation(stack.entries + lifted.reversed(), old stack.entries)
  spec sorted = ranked_items(stack.entries + lifted.reversed())
  prove is_permutation(sorted, ranked_items(old stack.entries))
  prove identical(sorted[sorted.size - 1].rank, lifted[0].tag.rank)
  while lifted.pop() is some(entry) {
    invariant identical(ranked_items(stack.entries) + ranked_items(lifted.reversed()), sorted)

    push_ranked(edit stack, take entry.item, take entry.tag.rank)
  }
}

data Waiting<Item: Owned, Priority: Ordered + Owned> { item: Item, rank: Rank<Priority> }

// The queue's items with their ranks, in no particular order. It's for claims, and is never
// compiled.
spec fn PriorityQueue.items(self) -> [Waiting<S.Item, Priority>] { ranked_items(@stack.entries) }

spec fn ranked_items<Item: Owned, Priority: Ordered + Owned>(
  entries: [Entry<Item, Ranked<Priority>>],
) -> [Waiting<Item, Priority>] {
  entries.map(entry => Waiting { item: entry.item, rank: entry.tag.rank })
}

// It's opaque so that proofs go by the two laws below. If they look inside it, they get lost on a
// priority that holds a list or an array.
spec fn leaves_no_later<Priority: Ordered + Owned>(a: Rank<Priority>, b: Rank<Priority>) -> Bool {
  opaque
  if a.priority == b.priority { a.arrival <= b.arrival } else { a.priority < b.priority }
}

proof fn any_two_ranks_compare<Priority: Ordered + Owned>(a: Rank<Priority>, b: Rank<Priority>) {
  about leaves_no_later(a, b)
  claim leaves_no_later(a, b) or leaves_no_later(b, a)
}

proof fn ranks_are_transitive<Priority: Ordered + Owned>(
  a: Rank<Priority>,
  b: Rank<Priority>,
  c: Rank<Priority>,
) {
  about leaves_no_later(a, b), leaves_no_later(b, c)
  claim if leaves_no_later(a, b) and leaves_no_later(b, c) { leaves_no_later(a, c) }
}

// Whether half of the top `depth` entries leave before every entry that's beneath them.
spec fn is_deep_enough<Item: Owned, Priority: Ordered + Owned>(
  entries: [Entry<Item, Ranked<Priority>>],
  depth: Int,
) -> Bool {
  if not 0 < depth <= entries.size { return false }
  start = entries.size - depth
  leaving_first = entries[start..].count(entry => {
    every beneath in entries[..start] { not leaves_no_later(beneath.tag.rank, entry.tag.rank) }
  })

  2 * leaving_first >= depth
}

spec fn is_power_of_two(number: Int) -> Bool {
  number == 1 or (number > 1 and number % 2 == 0 and is_power_of_two(number / 2))
}

proof fn no_power_between(power: Int) {
  require is_power_of_two(power)
  claim every number in power + 1..2 * power { not is_power_of_two(number) }

  if power > 1 { no_power_between(power / 2) }
}

// Every entry's `lowest_at` is right.
spec fn knows_lowest_ranks<Item: Owned, Priority: Ordered + Owned>(
  entries: [Entry<Item, Ranked<Priority>>],
) -> Bool {
  every at, entry in entries {
    entry.tag.lowest_at <= at and every other in 0..=at {
      leaves_no_later(entries[entry.tag.lowest_at].tag.rank, entries[other].tag.rank)
    }
  }
}

// The additions that stand in a priority queue's structure are exactly the queue's items.
pub proof fn PriorityQueue.holds_its_items(self) {
  claim identical(@stack.held(), @items().map(waiting => waiting.item))
}
