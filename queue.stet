part of rollback

// A queue is a front half, whose oldest item is nearest the stack's top, and a back half, whose
// newest is. The two are interleaved on one stack.
type Half = front | back

// Keeps a structure up to date as items arrive, and leave oldest first.
pub type Queue<S: Undoable + Owned> { stack: UndoStack<S, Half>, front_size: Size }

// Starts an empty queue. Whatever the structure already holds stays in it.
pub fn Queue.new(take structure: S) -> Queue<S> {
  Queue { stack: UndoStack.new(structure), front_size: 0 }
}

// Returns the structure to query, which holds exactly the queue's items.
pub fn Queue.structure(self) -> read S { @stack.structure }

pub fn Queue.size(self) -> Size { @stack.entries.size }

pub fn Queue.is_empty(self) -> Bool { @size() == 0 }

// Adds an item, with one addition to the structure.
pub fn Queue.push(edit self, take item: S.Item) { @stack.push(item, :back) }

// Removes the oldest item and returns it, or returns none if the queue is empty. One call may redo
// every addition, but each item is only added a logarithmic number of times in its whole stay.
pub fn Queue.pop(edit self) -> ignorable S.Item? {
  if @is_empty() { return none }

  if @front_size == 0 {
    @front_size = @size()
    move_all_to_front(edit @stack)
  } else if @stack.entries[@size() - 1].tag is :back {
    // The front lies in unbroken blocks, one for each bit of its size, with the smallest on top.
    // Raising one whole block means that a front item's block is at most half as big each time it
    // moves, and that a back item sinks beneath a block at least twice as big each time.
    raise_front(edit @stack, lowest_bit(@front_size))
  }

  @front_size -= 1
  @stack.pop().item
}

// Removes every item, and returns the structure as it was given.
pub fn Queue.into_structure(take self) -> S { (take @stack).into_structure() }

// Turns the stack upside down.
fn move_all_to_front<S: Undoable + Owned>(edit stack: UndoStack<S, Half>) {
  var newest_first = List<S.Item>()
  while stack.entries.size > 0 { newest_first.push(stack.pop().item) }
  for item in take newest_first { stack.push(item, :front) }
}

// Brings the `count` oldest items to the top, and keeps the order within each half.
fn raise_front<S: Undoable + Owned>(edit stack: UndoStack<S, Half>, count: Int) {
  var front = List<S.Item>(), back = List<S.Item>()
  while front.size < count {
    Entry { item, tag } = stack.pop()
    match tag {
      :front => front.push(item)
      :back => back.push(item)
    }
  }

  while back.pop() is some(item) { stack.push(item, :back) }
  while front.pop() is some(item) { stack.push(item, :front) }
}

fn lowest_bit(number: Size) -> Int { number & -number }
