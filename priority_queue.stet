part of rollback

// Names an item that was pushed or swapped into a priority queue, and is dead for good once that
// item has left. Use it only with the queue that gave it, since another may take it for its own.
// A copy of that queue counts as another, unless it was made after the handle was given.
pub type Handle {
  slot: Size,
  // Slots are used again, so this tells the item from a later one.
  arrival: Int,
  // A swap passes on the slot and the arrival, so this tells its new item from the old one.
  swap_count: Int,
}

Handle is Equal

// What came of a `PriorityQueue.swap`.
pub type Swap<Item: Owned> =
  // The item that left, and the new item's handle.
  | swapped(Item, Handle)
  // The handle's item had already left, so this gives the new item back.
  | not_waiting(Item)

// Keeps a structure up to date as items arrive, and leave lowest priority first. Items with equal
// priorities leave oldest first.
pub type PriorityQueue<S: Undoable + Owned, Priority: Ordered + Owned = Int> {
  line: Line<S, Priority>,
  next_arrival: Int,
  // How many swaps each slot has had. It stops at the last slot that's had one, and is kept out of
  // the line so that reordering has no more to move.
  swap_counts: List<Int>,
}
  claim @line.is_settled()
  // The next item will count as newer than all that are here.
  claim every waiting in @line.items() { waiting.rank.arrival < @next_arrival }
  // So no handle is given twice.
  claim every pub method { @next_arrival >= old @next_arrival }
  claim every pub method {
    every slot: Size { @swap_count(slot) >= (old self).swap_count(slot) }
  }
  // Only a swap alters which handle goes with a place in line.
  claim every pub method except [swap] { @swap_counts == old @swap_counts }

// Starts an empty queue. Whatever the structure already holds stays in it.
pub fn PriorityQueue.new(take structure: S) -> PriorityQueue<S, Priority> {
  claim result.items().size == 0 and identical(result.structure(), old structure)

  PriorityQueue { line: Line.new(structure), next_arrival: 0, swap_counts: [] }
}

// Returns the structure to query, which holds exactly the queue's items.
pub fn PriorityQueue.structure(self) -> read S {
  claim identical(result, @line.structure())

  @line.structure()
}

pub fn PriorityQueue.size(self) -> Size {
  claim result == @items().size

  @line.size()
}

pub fn PriorityQueue.is_empty(self) -> Bool {
  claim result == (@items().size == 0)

  @size() == 0
}

// Returns the priority of the item that would leave next, in constant time.
pub fn PriorityQueue.lowest_priority(self) -> read Priority? {
  claim (result is none) == (@items().size == 0)
  claim if result is some(lowest) {
    @items().any(waiting => waiting.rank.priority == lowest)
      and @items().all(waiting => lowest <= waiting.rank.priority)
  }

  if @is_empty() { return none }
  @line.lowest_rank().priority
}

// Returns an item's present priority in constant time, or none if the item has left.
pub fn PriorityQueue.priority_of(self, handle: Handle) -> read Priority? {
  claim (result is not none) == @is_waiting(handle)
  claim if result is some(priority) {
    every waiting in @items() {
      if @handle_of(waiting) == handle { identical(waiting.rank.priority, priority) }
    }
  }

  @line.rank_at(try @find(handle)).priority
}

// Adds an item, with one addition to the structure, and returns a handle to it.
pub fn PriorityQueue.push(
  edit self,
  take item: S.Item,
  take priority: Priority,
) -> ignorable Handle {
  // A NaN has no place in the order, and would make other items leave out of turn.
  require priority == priority

  spec rank = Rank { priority: old priority, arrival: old @next_arrival }
  spec pushed = Waiting { item: old item, rank, slot: result.slot }
  claim identical(@items(), (old self).items() + [pushed])
  claim result == @handle_of(pushed) and @has_given(result) and not (old self).has_given(result)

  handle = @handle_for(@line.next_slot(), @next_arrival)
  @line.push(item, Rank { priority, arrival: handle.arrival })
  @next_arrival += 1
  handle
}

// Removes the item with the lowest priority and returns it, or returns none if the queue is empty.
// One call may redo every addition, but the average over all calls is logarithmic in the size.
pub fn PriorityQueue.pop(edit self) -> ignorable S.Item? {
  claim (result is none) == ((old self).items().size == 0)
  claim if result is none { identical(self, old self) }
  claim if result is some(item) {
    any left in (old self).items() {
      identical(left.item, item)
        and not @is_waiting(@handle_of(left))
        and is_permutation(@items() + [left], (old self).items())
        and every other in (old self).items() { leaves_no_later(left.rank, other.rank) }
    }
  }

  // No other item was due sooner. That follows from the above, but an importer's proof can use this
  // form much more easily, if its priorities are nested lists.
  claim if result is some(item) {
    every other in (old self).items() {
      identical(other.item, item) or any left in (old self).items() {
        identical(left.item, item) and not other.rank.is_before(left.rank)
      }
    }
  }

  if @is_empty() { return none }
  Waiting { item, .. } = @line.pop()
  item
}

// Gives an item a new priority, and returns whether it was still waiting. It keeps its handle and
// its age. On average this costs no more than a pop and a push, unless it lowers the priority.
// That may redo every addition, each time.
pub fn PriorityQueue.change_priority(
  edit self,
  handle: Handle,
  take priority: Priority,
) -> ignorable Bool {
  // A NaN is refused, as it is by `push`.
  require priority == priority

  spec rank = Rank { priority: old priority, arrival: handle.arrival }
  claim result == (old self).is_waiting(handle)
  claim if not result { identical(self, old self) }
  claim if result {
    any was in (old self).items() {
      @handle_of(was) == handle
        and is_permutation(@items() + [was], (old self).items() + [Waiting { ..was, rank }])
    }
  }

  at = @find(handle) else return false
  @line.change_rank(at, Rank { priority, arrival: handle.arrival })
  true
}

// Removes a handle's item and returns it, or returns none if it has already left. The item that's
// next to leave costs what its pop would, and one that was just pushed or swapped in only takes one
// rollback. Any other may redo every addition, each time.
pub fn PriorityQueue.withdraw(edit self, handle: Handle) -> ignorable S.Item? {
  claim (result is not none) == (old self).is_waiting(handle)
  claim not @is_waiting(handle)
  claim if result is none { identical(self, old self) }
  claim if result is some(item) {
    any left in (old self).items() {
      @handle_of(left) == handle
        and identical(left.item, item)
        and is_permutation(@items() + [left], (old self).items())
    }
  }

  at = try @find(handle)
  Waiting { item, .. } = @line.withdraw(at)
  item
}

// Puts a new item in place of a handle's item, with its priority and its age. The old handle is
// then dead, so keep the one that's returned. It costs no more than a withdrawal and a push, so an
// item that was just pushed or swapped in only takes one rollback and one addition.
pub fn PriorityQueue.swap(edit self, handle: Handle, take item: S.Item) -> Swap<S.Item> {
  claim (result is :swapped(_, _)) == (old self).is_waiting(handle)
  claim not @is_waiting(handle) and @size() == (old self).size()
  claim if result is :not_waiting(unused) {
    identical(unused, old item) and identical(self, old self)
  }

  claim if result is :swapped(left, given) {
    @has_given(given) and not (old self).has_given(given) and any was in (old self).items() {
      (old self).handle_of(was) == handle
        and identical(was.item, left)
        and is_permutation(
          @items() + [was],
          (old self).items() + [Waiting { ..was, item: old item }],
        )
        and @handle_of(was) == given
    }
  }

  claim if result is :swapped(_, given) { @is_waiting(given) and @reaches_only(given, old item) }

  // Every other item keeps its handle.
  claim every other in (old self).items() {
    (old self).handle_of(other) == handle or @handle_of(other) == (old self).handle_of(other)
  }

  at = @find(handle) else return :not_waiting(item)
  @swap_counts.grow_to(handle.slot + 1, 0)
  @swap_counts[handle.slot] = handle.swap_count.checked_add(1) else too_many_swaps()

  Waiting { item: left, rank, .. } = @line.withdraw(at)
  @line.push(item, rank)
  :swapped(left, @handle_for(handle.slot, handle.arrival))
}

// This has a name so that proved.stet can claim that it's a swap's only panic.
internal fn too_many_swaps() -> never { panic("a priority queue has had 2^63 swaps") }

// Removes every item, and returns the structure as it was given.
pub fn PriorityQueue.into_structure(take self) -> S { (take @line).into_structure() }

// Returns the position in the line of a handle's item, if that's still waiting.
fn PriorityQueue.find(self, handle: Handle) -> Size? {
  if handle.swap_count != @swap_count(handle.slot) { return none }
  @line.find(handle.slot, handle.arrival)
}

fn PriorityQueue.swap_count(self, slot: Size) -> Int { @swap_counts.get(slot) else 0 }

fn PriorityQueue.handle_for(self, slot: Size, arrival: Int) -> Handle {
  Handle { slot, arrival, swap_count: @swap_count(slot) }
}

spec fn PriorityQueue.handle_of(self, waiting: Waiting<S.Item, Priority>) -> Handle {
  @handle_for(waiting.slot, waiting.rank.arrival)
}

// The queue's items with their ranks, in no particular order. It's for claims, and is never
// compiled.
spec fn PriorityQueue.items(self) -> [Waiting<S.Item, Priority>] { @line.items() }

internal spec fn PriorityQueue.is_waiting(self, handle: Handle) -> Bool {
  any waiting in @items() { @handle_of(waiting) == handle }
}

// Whether the handle's push or swap has happened, if it's one of this queue's handles.
internal spec fn PriorityQueue.has_given(self, handle: Handle) -> Bool {
  handle.arrival < @next_arrival and handle.swap_count <= @swap_count(handle.slot)
}

internal spec fn PriorityQueue.reaches_only(self, handle: Handle, item: S.Item) -> Bool {
  every waiting in @items() {
    if @handle_of(waiting) == handle { identical(waiting.item, item) }
  }
}

// The additions that stand in a priority queue's structure are exactly the queue's items.
//
// It compares them one by one because a list of the bare items would take a `map`, which the prover
// can't follow if the items are `()`.
pub proof fn PriorityQueue.holds_its_items(self) {
  spec held = @line.stack.held()
  claim held.size == @items().size
    and every at, waiting in @items() { identical(held[at], waiting.item) }
}
