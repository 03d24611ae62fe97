part of rollback

// An item's place in line. The lowest rank leaves first, and no two items have the same arrival.
type Rank<Priority: Ordered + Owned> { priority: Priority, arrival: Int }
  // It isn't NaN.
  claim @priority == @priority

fn Rank.is_before(self, other: Rank<Priority>) -> Bool {
  claim result == not leaves_no_later(other, self)

  @priority < other.priority or (@priority == other.priority and @arrival < other.arrival)
}

// What the line keeps beside each item in its stack.
type LineTag<Priority: Ordered + Owned> {
  // The rank that the item had when it was last added. It may have been raised since.
  rank: Rank<Priority>,
  // The position of the lowest rank, among this entry and all that are beneath it.
  lowest_at: Size,
}

data Waiting<Item: Owned, Priority: Ordered + Owned> {
  item: Item,
  rank: Rank<Priority>,
  slot: Size,
}

// A priority queue's items with their ranks, in the order that they stand in the structure. The
// line decides every addition and rollback. The queue gives out ranks and handles, and says which
// item is to change or leave.
//
// Raising a rank doesn't move its item. The stack goes on using the old rank, which can only make
// the item seem due too soon, and the item takes its new one when it's next lifted off. The line is
// settled when the item that seems due first really is.
type Line<S: Undoable + Owned, Priority: Ordered + Owned> {
  stack: UndoStack<S, LineTag<Priority>>,
  slots: Slots,
  // The ranks that have been raised, by position. It may stop short of the stack's top, so it's
  // empty if no priority ever changes.
  raised: List<Rank<Priority>?>,
}
  claim knows_lowest_ranks(@stack.entries)
  claim @raised.size <= @stack.entries.size
  claim every at, raised in @raised {
    if raised is some(rank) {
      rank.arrival == @stack.entries[at].tag.rank.arrival
        and leaves_no_later(@stack.entries[at].tag.rank, rank)
    }
  }

fn Line.new(take structure: S) -> Line<S, Priority> {
  Line { stack: UndoStack.new(structure), slots: Slots.new(), raised: [] }
}

fn Line.into_structure(take self) -> S { (take @stack).into_structure() }

// ## Reading the line

fn Line.structure(self) -> read S {
  claim identical(result, @stack.structure)

  @stack.structure
}

fn Line.size(self) -> Size { @stack.entries.size }

// The present rank of the item at a position.
fn Line.rank_at(self, at: Size) -> read Rank<Priority> {
  require at < @size()

  if at < @raised.size and @raised[at] is some(rank) { rank } else { @stack.entries[at].tag.rank }
}

// The position of the item that the stack takes to be due first.
fn Line.lowest_at(self) -> Size { @stack.entries[@size() - 1].tag.lowest_at }

// That item's rank, as the stack knows it.
fn Line.lowest_rank(self) -> read Rank<Priority> { lowest_rank_in(@stack.entries) }

// Whether that item really is due first, because its rank hasn't been raised.
fn Line.is_settled(self) -> Bool {
  @raised.is_empty() or @lowest_at() >= @raised.size or @raised[@lowest_at()] is none
}

// Returns the position of the item that has this slot and arrival, if there is one.
fn Line.find(self, slot: Size, arrival: Int) -> Size? {
  claim if result is some(at) { at < @size() }
  claim every at, waiting in @items() {
    (waiting.slot == slot and waiting.rank.arrival == arrival) == (result == at)
  }

  at = @slots.position_of(slot)
  entry = try @stack.entries.get(at)
  if entry.tag.rank.arrival == arrival { at } else { none }
}

// The slot that the next item to be pushed will have.
fn Line.next_slot(self) -> Size { @slots.slot_at(@size()) }

// ## The changes that the queue asks for
// Each of these keeps the line settled.

fn Line.push(edit self, take item: S.Item, take rank: Rank<Priority>) {
  spec pushed = Waiting { item: old item, rank: old rank, slot: (old self).next_slot() }
  claim identical(@items(), (old self).items() + [pushed])

  var lowest_at = @size()
  if @stack.entries.last() is some(top) and @lowest_rank().is_before(rank) {
    lowest_at = top.tag.lowest_at
  }

  @stack.push(item, LineTag { rank, lowest_at })
}

// Takes out the item that's due first. `withdraw` would do the same, but takes a third longer when
// there's nothing to sort.
fn Line.pop(edit self) -> Waiting<S.Item, Priority> {
  proved require @size() > 0 and @is_settled()
  claim every other in (old self).items() { leaves_no_later(result.rank, other.rank) }
  claim any left in (old self).items() { identical(left, result) }
  claim @is_settled() and is_permutation(@items() + [result], (old self).items())
  claim @next_slot() == result.slot

  @bring_due_to_top()
  leaving = @lift_top()
  @settle()
  leaving
}

// Takes out any item. If it's the one that's due first, the others move as they would for a pop.
fn Line.withdraw(edit self, at: Size) -> Waiting<S.Item, Priority> {
  proved require at < @size()
  claim identical(result, (old self).items()[at])
  claim @is_settled() and is_permutation(@items() + [result], (old self).items())
  claim @next_slot() == result.slot

  slot = @slots.slot_at(at)
  if at == @lowest_at() { @bring_due_to_top() }
  leaving = @lift_out(@slots.position_of(slot))

  // If this waited until a swap had pushed its item, withdrawing that one would have to settle.
  @settle()
  leaving
}

fn Line.change_rank(edit self, at: Size, take rank: Rank<Priority>) {
  proved require at < @size() and rank.arrival == @items()[at].rank.arrival
  spec before = (old self).items()
  spec changed = Waiting { ..before[at], rank: old rank }
  claim @is_settled() and is_permutation(@items() + [before[at]], before + [changed])

  @set_rank(at, rank)
  @settle()
  proof one_replaced(@items(), before, at, changed)
}

// ## The line's own steps
// Only the line calls these, since it may have to settle after one.

// Takes off the item that was added last, whether or not it's due.
fn Line.lift_top(edit self) -> Waiting<S.Item, Priority> {
  proved require @size() > 0
  claim identical(@items() + [result], (old self).items())

  Entry { item, tag } = @stack.pop()
  var rank = take tag.rank
  if @raised.size > @stack.entries.size and @raised.pop() is some(some(raised)) { rank = raised }
  Waiting { item, rank, slot: @next_slot() }
}

// Takes off the items from `start` up, and returns them with the top one first.
fn Line.lift_from(edit self, start: Size) -> List<Waiting<S.Item, Priority>> {
  proved require start <= @size()
  claim @size() == start and identical(@items() + result.reversed(), (old self).items())
  claim are_in_place(@slots, start, result)

  var lifted = List<Waiting<S.Item, Priority>>()
  lifted.reserve(@size() - start)
  for _ in start..@size() { lifted.push(@lift_top()) }

  lifted
}

// Takes off one item, and adds those that were above it again, in the same order.
fn Line.lift_out(edit self, at: Size) -> Waiting<S.Item, Priority> {
  proved require at < @size()
  claim identical(result, (old self).items()[at])
  claim identical(@items(), (old self).items().without(at))
  claim @next_slot() == result.slot

  var lifted = @lift_from(at)

  // Its slot goes to the top, where the next push will take it.
  lifted.rotate_right(1)
  @slots.reorder(at, lifted, waiting => waiting.slot)
  leaving = lifted.remove(0)
  @put_back(lifted)
  leaving
}

// Adds the items again, so that the first one is on top. Their slots must be in place.
fn Line.put_back(edit self, take lifted: List<Waiting<S.Item, Priority>>) {
  proved require are_in_place(@slots, @size(), lifted)
  spec all = (old self).items() + (old lifted).reversed()
  claim identical(@items(), all)

  while lifted.pop() is some(waiting) {
    invariant identical(@items() + lifted.reversed(), all)

    @push(take waiting.item, take waiting.rank)
  }
}

// Only a rank that's lower than the one that the stack knows makes its item move.
fn Line.set_rank(edit self, at: Size, take rank: Rank<Priority>) {
  proved require at < @size() and rank.arrival == @items()[at].rank.arrival
  spec changed = Waiting { ..(old self).items()[at], rank: old rank }
  claim identical(@items(), (old self).items().with_item_at(at, changed))
    or identical(@items(), (old self).items().without(at) + [changed])

  if rank.is_before(@stack.entries[at].tag.rank) {
    Waiting { item, .. } = @lift_out(at)
    @push(item, rank)
  } else {
    for _ in @raised.size..at + 1 { @raised.push(none) }
    @raised[at] = rank
  }
}

// Adds items again with their present ranks, until the one that seems due first really is.
//
// To the stack, an item that takes its new rank is like a pop and a push, so `where_to_sort_from`
// keeps the average cost logarithmic. And each sort here is at least twice as deep as the one
// before, or else takes in everything, so one call adds at most three times the stack's size.
fn Line.settle(edit self) {
  claim @is_settled() and is_permutation(@items(), (old self).items())
  claim @next_slot() == (old self).next_slot()

  while not @is_settled() {
    decreases @raised.size

    if @lowest_at() == @size() - 1 {
      Waiting { item, rank, .. } = @lift_top()
      @push(item, rank)
    } else {
      @sort_top()
    }
  }
}

// Sorts the item that's due first to the top, so that those that are due after it are cheap to take
// out too.
fn Line.bring_due_to_top(edit self) {
  if @lowest_at() != @size() - 1 { @sort_top() }
}

// Reorders the top of the stack, at least as far down as its lowest rank, so that the lower a rank
// is, the nearer it is to the top.
fn Line.sort_top(edit self) {
  proved require @size() > 0
  claim is_permutation(@items(), (old self).items())
  claim @next_slot() == (old self).next_slot()
  claim if (old self).is_settled() {
    @items().last() is some(top)
      and every other in @items() { leaves_no_later(top.rank, other.rank) }
  }

  claim @raised.size <= (old self).lowest_at()

  spec before = @items()
  spec lowest = before[@lowest_at()]
  spec lowest_depth = @size() - 1 - @lowest_at()
  proof @lowest_is_due_first()
  var lifted = @lift_from(where_to_sort_from(@stack.entries))
  spec unsorted = lifted
  prove identical(unsorted[lowest_depth], lowest)
  lifted.sort_with((a, b) => a.rank.is_before(b.rank))
  proof same_slots(@slots, @size(), lifted, unsorted)
  proof reordered_top(@items(), lifted, unsorted)
  spec beneath = @items()
  @slots.reorder(@size(), lifted, waiting => waiting.slot)
  prove identical(@items(), beneath)
  @put_back(lifted)
}

fn lowest_rank_in<Item: Owned, Priority: Ordered + Owned>(
  entries: [Entry<Item, LineTag<Priority>>],
) -> read Rank<Priority> {
  entries[entries[entries.size - 1].tag.lowest_at].tag.rank
}

// Chooses how much of the stack to sort. The depth doubles until half of the entries within it will
// leave before any that's beneath it, so it always takes in the lowest rank.
//
// Sorting k entries then puts the next k / 2 to leave on top, and it takes k / 4 pushes or pops
// before that depth is needed again. So each power of two costs a few additions a call, on average.
fn where_to_sort_from<Item: Owned, Priority: Ordered + Owned>(
  entries: [Entry<Item, LineTag<Priority>>],
) -> Size {
  proved require entries.size > 0 and knows_lowest_ranks(entries)
  claim result <= entries[entries.size - 1].tag.lowest_at

  // It takes the first power of two that's deep enough, or else the whole stack.
  spec chosen = entries.size - result
  claim result == 0 or (is_power_of_two(chosen) and is_deep_enough(entries, chosen))
  claim every depth in 2..chosen {
    not (is_power_of_two(depth) and is_deep_enough(entries, depth))
  }

  var depth = 2
  while depth < entries.size {
    invariant depth >= 2 and is_power_of_two(depth)

    // No smaller power of two was deep enough.
    invariant every less in 2..min(depth, entries.size) {
      not (is_power_of_two(less) and is_deep_enough(entries, less))
    }

    start = entries.size - depth
    lowest_beneath = lowest_rank_in(entries[..start])
    leaving_first = entries[start..].count(entry => entry.tag.rank.is_before(lowest_beneath))
    prove is_deep_enough(entries, depth) == (2 * leaving_first >= depth)
    if 2 * leaving_first >= depth { return start }
    proof no_power_between(depth)
    depth *= 2
  }

  0
}

// ## Terms for claims

// The items from the bottom of the stack up.
spec fn Line.items(self) -> [Waiting<S.Item, Priority>] {
  opaque

  claim result.size == @stack.entries.size
  claim every at, waiting in result {
    identical(waiting.item, @stack.entries[at].item)
      and identical(waiting.rank, @rank_at(at))
      and waiting.slot == @slots.slot_at(at)
  }

  range_list(0, @size()).map(at => {
    Waiting { item: @stack.entries[at].item, rank: @rank_at(at), slot: @slots.slot_at(at) }
  })
}

// Whether the slots from `start` up are those of the lifted items, which are listed from the top.
spec fn are_in_place<Item: Owned, Priority: Ordered + Owned>(
  slots: Slots,
  start: Size,
  lifted: [Waiting<Item, Priority>],
) -> Bool {
  every depth, waiting in lifted {
    slots.position_of(waiting.slot) == start + lifted.size - 1 - depth
  }
}

// It's opaque so that proofs go by `any_two_ranks_compare` and `ranks_are_transitive`. If they look
// inside it, they get lost on a priority that holds a list or an array.
spec fn leaves_no_later<Priority: Ordered + Owned>(a: Rank<Priority>, b: Rank<Priority>) -> Bool {
  opaque
  if a.priority == b.priority { a.arrival <= b.arrival } else { a.priority < b.priority }
}

// Whether half of the top `depth` entries leave before every entry that's beneath them.
spec fn is_deep_enough<Item: Owned, Priority: Ordered + Owned>(
  entries: [Entry<Item, LineTag<Priority>>],
  depth: Int,
) -> Bool {
  if not 0 < depth <= entries.size { return false }
  start = entries.size - depth
  leaving_first = entries[start..].count(entry => {
    every beneath in entries[..start] { not leaves_no_later(beneath.tag.rank, entry.tag.rank) }
  })

  2 * leaving_first >= depth
}

spec fn is_power_of_two(number: Int) -> Bool {
  number == 1 or (number > 1 and number % 2 == 0 and is_power_of_two(number / 2))
}

// Every entry's `lowest_at` is right.
spec fn knows_lowest_ranks<Item: Owned, Priority: Ordered + Owned>(
  entries: [Entry<Item, LineTag<Priority>>],
) -> Bool {
  every at, entry in entries {
    entry.tag.lowest_at <= at and every other in 0..=at {
      leaves_no_later(entries[entry.tag.lowest_at].tag.rank, entries[other].tag.rank)
    }
  }
}
