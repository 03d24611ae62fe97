part of rollback

// A queue is a front half, whose oldest item is nearest the stack's top, and a back half, whose
// newest is. The two are interleaved on one stack.
type Half = front | back

// Keeps a structure up to date as items arrive, and leave oldest first.
pub type Queue<S: Undoable + Owned> { stack: UndoStack<S, Half>, front_size: Size }
  claim @front_size == items_in(@stack.entries, :front).size

// Starts an empty queue. Whatever the structure already holds stays in it.
pub fn Queue.new(take structure: S) -> Queue<S> {
  claim result.items().size == 0 and identical(result.structure(), old structure)

  Queue { stack: UndoStack.new(structure), front_size: 0 }
}

// Returns the structure to query, which holds exactly the queue's items.
pub fn Queue.structure(self) -> read S {
  claim identical(result, @stack.structure)

  @stack.structure
}

pub fn Queue.size(self) -> Size {
  claim result == @items().size

  // Without this the proof takes a long search, which an importer may not finish.
  proof half_sizes_add_up(@stack.entries)
  @stack.entries.size
}

pub fn Queue.is_empty(self) -> Bool {
  claim result == (@items().size == 0)

  @size() == 0
}

// Adds an item, with one addition to the structure.
pub fn Queue.push(edit self, take item: S.Item) {
  claim identical(@items(), (old self).items() + [old item])

  @stack.push(item, :back)
}

// Removes the oldest item and returns it, or returns none if the queue is empty. One call may redo
// every addition, but each item is only added a logarithmic number of times in its whole stay.
pub fn Queue.pop(edit self) -> ignorable S.Item? {
  claim (result is none) == ((old self).items().size == 0)
  claim if result is some(oldest) { identical([oldest] + @items(), (old self).items()) }
  claim if result is none { identical(self, old self) }

  if @is_empty() { return none }

  if @front_size == 0 {
    @front_size = @size()
    move_all_to_front(edit @stack)
  } else if @stack.entries[@size() - 1].tag is :back {
    // The front lies in unbroken blocks, one for each bit of its size, with the smallest on top.
    // Raising one whole block means that a front item's block is at most half as big each time it
    // moves, and that a back item sinks beneath a block at least twice as big each time.
    raise_front(edit @stack, lowest_bit(@front_size))
  }

  @front_size -= 1
  @stack.pop().item
}

// Removes every item, and returns the structure as it was given.
pub fn Queue.into_structure(take self) -> S { (take @stack).into_structure() }

// Turns the stack upside down.
fn move_all_to_front<S: Undoable + Owned>(edit stack: UndoStack<S, Half>) {
  proved require items_in(stack.entries, :front).size == 0
  claim identical(items_in(stack.entries, :front).reversed(), items_in(old stack.entries, :back))
  claim items_in(stack.entries, :back).size == 0

  var newest_first = List<S.Item>()
  while stack.entries.size > 0 {
    invariant items_in(stack.entries, :front).size == 0
    invariant identical(
      items_in(stack.entries, :back) + newest_first.reversed(),
      items_in(old stack.entries, :back),
    )

    newest_first.push(stack.pop().item)
  }

  spec lifted = newest_first
  for done, item in take newest_first {
    invariant identical(items_in(stack.entries, :front), lifted[..done])

    stack.push(item, :front)
  }
}

// Brings the `count` oldest items to the top, and keeps the order within each half.
fn raise_front<S: Undoable + Owned>(edit stack: UndoStack<S, Half>, count: Int) {
  proved require 0 < count <= items_in(stack.entries, :front).size
  spec old_front = items_in(old stack.entries, :front)
  spec old_back = items_in(old stack.entries, :back)
  claim identical(items_in(stack.entries, :front), old_front)
  claim identical(items_in(stack.entries, :back), old_back)
  claim stack.entries.last() is some(top) and top.tag is :front

  var front = List<S.Item>(), back = List<S.Item>()
  while front.size < count {
    invariant identical(items_in(stack.entries, :front) + front.reversed(), old_front)

    Entry { item, tag } = stack.pop()
    match tag {
      :front => front.push(item)
      :back => back.push(item)
    }
  }

  while back.pop() is some(item) {
    invariant identical(items_in(stack.entries, :back) + back.reversed(), old_back)

    stack.push(item, :back)
  }

  while front.pop() is some(item) {
    invariant identical(items_in(stack.entries, :front) + front.reversed(), old_front)
    invariant front.size > 0 or (stack.entries.last() is some(top) and top.tag is :front)

    stack.push(item, :front)
  }
}

fn lowest_bit(number: Size) -> Int {
  claim if number > 0 { 0 < result <= number }
  claim if number > 0 { result == 1 << number.trailing_zeros() }

  number & -number
}

// The queue's items, oldest first. It's for claims, and is never compiled.
pub spec fn Queue.items(self) -> [S.Item] {
  items_in(@stack.entries, :front).reversed() + items_in(@stack.entries, :back)
}

// One half's items, from the bottom of the stack up.
spec fn items_in<Item: Owned>(entries: [Entry<Item, Half>], half: Half) -> [Item] {
  items_of(entries.filter(entry => entry.tag == half))
}

// The additions that stand in a queue's structure are exactly the queue's items.
pub proof fn Queue.holds_its_items(self) {
  claim is_permutation(@stack.held(), @items())

  prove every item in @stack.held() + @items() {
    @stack.held().count_of(item) == @items().count_of(item)
  } by {
    each_copy_is_in_one_half(@stack.entries, item)
  }
}
