part of rollback

// An item's place in line. The lowest rank leaves first, and no two items have the same arrival.
type Rank<Priority: Ordered + Owned> { priority: Priority, arrival: Int }

fn Rank.is_before(self, other: Rank<Priority>) -> Bool {
  @priority < other.priority or (@priority == other.priority and @arrival < other.arrival)
}

type Ranked<Priority: Ordered + Owned> {
  rank: Rank<Priority>,
  // The position of the lowest rank, among this entry and all that are beneath it.
  lowest_at: Size,
}

// Keeps a structure up to date as items arrive, and leave lowest priority first. Items with equal
// priorities leave oldest first.
pub type PriorityQueue<S: Undoable + Owned, Priority: Ordered + Owned = Int> {
  stack: UndoStack<S, Ranked<Priority>>,
  next_arrival: Int,
}

// Starts an empty queue. Whatever the structure already holds stays in it.
pub fn PriorityQueue.new(take structure: S) -> PriorityQueue<S, Priority> {
  PriorityQueue { stack: UndoStack.new(structure), next_arrival: 0 }
}

// Returns the structure to query, which holds exactly the queue's items.
pub fn PriorityQueue.structure(self) -> read S { @stack.structure }

pub fn PriorityQueue.size(self) -> Size { @stack.entries.size }

pub fn PriorityQueue.is_empty(self) -> Bool { @size() == 0 }

// Returns the priority of the item that would leave next, in constant time.
pub fn PriorityQueue.lowest_priority(self) -> read Priority? {
  top = try @stack.entries.last()
  @stack.entries[top.tag.lowest_at].tag.rank.priority
}

// Adds an item, with one addition to the structure.
pub fn PriorityQueue.push(edit self, take item: S.Item, take priority: Priority) {
  // A NaN has no place in the order, and would make other items leave out of turn.
  require priority == priority

  push_ranked(edit @stack, item, Rank { priority, arrival: @next_arrival })
  @next_arrival += 1
}

// Removes the item with the lowest priority and returns it, or returns none if the queue is empty.
// One call may redo every addition, but the average over all calls is logarithmic in the size.
pub fn PriorityQueue.pop(edit self) -> ignorable S.Item? {
  top = try @stack.entries.last()
  if top.tag.lowest_at != @size() - 1 { sort_from(edit @stack, where_to_sort_from(@stack.entries)) }
  @stack.pop().item
}

// Removes every item, and returns the structure as it was given.
pub fn PriorityQueue.into_structure(take self) -> S { (take @stack).into_structure() }

fn push_ranked<S: Undoable + Owned, Priority: Ordered + Owned>(
  edit stack: UndoStack<S, Ranked<Priority>>,
  take item: S.Item,
  take rank: Rank<Priority>,
) {
  var lowest_at = stack.entries.size
  if stack.entries.last() is some(top) and lowest_rank(stack.entries).is_before(rank) {
    lowest_at = top.tag.lowest_at
  }

  stack.push(item, Ranked { rank, lowest_at })
}

fn lowest_rank<Item: Owned, Priority: Ordered + Owned>(
  entries: [Entry<Item, Ranked<Priority>>],
) -> read Rank<Priority> {
  entries[entries[entries.size - 1].tag.lowest_at].tag.rank
}

// Chooses how much of the stack to sort. The depth doubles until half of the entries within it will
// leave before any that's beneath it, so it always takes in the lowest rank.
//
// Sorting k entries then puts the next k / 2 to leave on top, and it takes k / 4 pushes or pops
// before that depth is needed again. So each power of two costs a few additions a call, on average.
fn where_to_sort_from<Item: Owned, Priority: Ordered + Owned>(
  entries: [Entry<Item, Ranked<Priority>>],
) -> Size {
  var depth = 2
  while depth < entries.size {
    start = entries.size - depth
    lowest_beneath = lowest_rank(entries[..start])
    leaving_first = entries[start..].count(entry => entry.tag.rank.is_before(lowest_beneath))
    if 2 * leaving_first >= depth { return start }
    depth *= 2
  }

  0
}

// Reorders the entries from `start` up, so that the lower a rank is, the nearer it is to the top.
fn sort_from<S: Undoable + Owned, Priority: Ordered + Owned>(
  edit stack: UndoStack<S, Ranked<Priority>>,
  start: Size,
) {
  var lifted = List<Entry<S.Item, Ranked<Priority>>>()
  while stack.entries.size > start { lifted.push(stack.pop()) }
  lifted.sort_with((a, b) => a.tag.rank.is_before(b.tag.rank))
  while lifted.pop() is some(entry) {
    push_ranked(edit stack, take entry.item, take entry.tag.rank)
  }
}
