// This file is only here for its proofs, and the package's users can't import it. Generic code is
// proved for the types that it's given, so this gives it a structure that hides nothing: a list of
// its items, in the order that they were added.
//
// Each `pub fn` is named for the rule that it proves.

import ./rollback { Handle, Lifetime, PriorityQueue, Question, Queue, Undoable }
import ./undo_stack { UndoStack }
import ./witness { Additions, NoWitness, Witness }

pub data Pile { items: List<Int>, ever_added: List<Int> }

pub Pile is Undoable {
  fn add(edit self, item: Int) {
    @items.push(item)
    @ever_added.push(item)
  }

  fn roll_back(edit self) { @items.pop() }
}

// ## What a timeline does to its structure

data PileWitness {}

PileWitness is Witness<Pile> {
  spec fn look_into(pile: Pile) -> Additions<Int>? {
    Additions { standing: pile.items, ever: pile.ever_added }
  }
}

pub data Refused {}

fn size_unless_refused(pile: Pile, should_fail: Bool) -> Int {
  if should_fail { fail Refused {} }
  pile.items.size
}

// Each question asks how many copies of one item the pile holds. Its answer counts those that the
// pile began with, and the lifetimes of that item that take in the question's own time.
pub fn questions_see_exactly_the_living_items(
  edit pile: Pile,
  lifetimes: [Lifetime<Int>],
  questions: [Question<Int>],
) -> List<Int> {
  require lifetimes.all(life => life.from <= (life.until else life.from))
  claim result.size == questions.size
  claim every index, question in questions {
    result[index]
      == (old pile.items).count_of(question.about) + lifetimes.count(life => {
        life.item == question.about and life.from <= question.at < (life.until else question.at + 1)
      })
  }

  rollback.answer_in_turn(
    edit pile,
    lifetimes,
    questions,
    (then, item) => then.items.count(held => held == item),
    PileWitness {},
  )
}

// A timeline leaves its structure as it was found, however it ends.
pub fn timeline_restores_its_structure(
  edit pile: Pile,
  lifetimes: [Lifetime<Int>],
  questions: [Question<Bool>],
) {
  claim pile.items == old pile.items

  if not lifetimes.all(life => life.from <= (life.until else life.from)) { return }
  _ = rollback.answer_in_turn(edit pile, lifetimes, questions, size_unless_refused, PileWitness {})
}

// `answer_timeline` adds nothing to `answer_in_turn`, so the claims above are true of it too. It
// also ends without a panic. The recursion is only as deep as the number of questions has bits.
pub fn answer_timeline_only_delegates_and_never_panics(
  edit pile: Pile,
  lifetimes: [Lifetime<Int>],
  questions: [Question<Bool>],
) -> List<Int> {
  claim never panics except ["deep recursion"]
  claim terminates
  claim rollback.answer_in_turn.calls.size <= 1
  claim before rollback.answer_in_turn<Int, Pile, NoWitness, Int, Bool, Int>(given, lives, asked) {
    given == old pile and lives == lifetimes and asked == questions
  }

  claim if succeeds { rollback.answer_in_turn called }
  claim every rollback.answer_in_turn<Int, Pile, NoWitness, Int, Bool, Int>(left) returned answers {
    left == pile and succeeds and answers == result
  }

  claim every rollback.answer_in_turn<Int, Pile, NoWitness, Int, Bool, Int>(left) failed {
    left == pile
  }

  rollback.answer_timeline(edit pile, lifetimes, questions, size_unless_refused)
}

// ## Which timelines are refused

// A timeline of floats is answered unless it has a NaN, or a lifetime that ends before it starts.
pub fn refuses_exactly_the_bad_timelines(
  edit pile: Pile,
  lifetimes: [Lifetime<Int, F64>],
  questions: [Question<(), F64>],
) {
  spec has_bad_lifetime = lifetimes.any(life => {
    life.from.is_nan() or (life.until is some(until) and (until.is_nan() or until < life.from))
  })

  claim fails == (has_bad_lifetime or questions.any(question => question.at.is_nan()))
  claim never panics except ["deep recursion"]
  claim terminates

  _ = rollback.answer_timeline(edit pile, lifetimes, questions, (_, _) => ())
}

pub data Stamp { day: Int, seconds: F64 }

Stamp is Ordered

// A NaN in any part of a time is refused, even where an earlier part would decide the order.
pub fn refuses_nan_in_any_part_of_a_time(
  edit pile: Pile,
  lifetimes: [Lifetime<Int, Stamp>],
  questions: [Question<(), Stamp>],
) {
  spec has_bad_lifetime = lifetimes.any(life => {
    life.from.seconds.is_nan()
      or (life.until is some(until) and (until.seconds.is_nan() or until < life.from))
  })

  claim fails == (has_bad_lifetime or questions.any(question => question.at.seconds.is_nan()))
  claim succeeds == rollback.makes_sense(lifetimes, questions)

  _ = rollback.answer_timeline(edit pile, lifetimes, questions, (_, _) => ())
}

// ## What an undo stack does to its structure

pub type Step = push(Int) | pop

// Whatever is done to an undo stack, its structure holds what it began with and then the stack's
// items. So each rollback undoes the entry that's popped, and none reaches the caller's own items.
pub fn structure_follows_the_stack(pile: Pile, steps: [Step]) -> UndoStack<Pile, ()> {
  claim result.structure.items == pile.items + result.held()

  var stack = UndoStack<Pile, ()>.new(pile)
  for step in steps {
    match step {
      :push(item) => stack.push(item, ())
      :pop => if stack.entries.size > 0 { _ = stack.pop() }
    }
  }

  stack
}

// After any steps, `into_structure` gives back just what the stack was given.
pub fn stack_restores_its_structure(pile: Pile, steps: [Step]) -> Pile {
  claim result.items == pile.items

  structure_follows_the_stack(pile, steps).into_structure()
}

// ## The order in which items leave a priority queue

// This has a priority queue's claims proved for floats, whose `==` and `<` go wrong on a NaN.
pub fn lower_or_older_of_two_leaves_first(pile: Pile, first: F64, second: F64) -> Int? {
  claim result == if second < first { 2 } else { 1 }

  var queue = PriorityQueue<Pile, F64>.new(pile)
  queue.push(1, first)
  queue.push(2, second)
  _ = queue.lowest_priority()
  queue.pop()
}

// A corrected item neither loses its turn nor jumps the line, even in a tie. Here 1 or 2 is
// swapped for 3, which leaves first just when the item that it replaced would have.
pub fn swapped_item_keeps_the_old_turn(
  pile: Pile,
  first: F64,
  second: F64,
  swaps_first: Bool,
) -> Int? {
  claim if swaps_first {
    result == if second < first { 2 } else { 3 }
  }

  claim if not swaps_first {
    result == if second < first { 3 } else { 1 }
  }

  var queue = PriorityQueue<Pile, F64>.new(pile)
  one = queue.push(1, first)
  two = queue.push(2, second)
  outcome = queue.swap(if swaps_first { one } else { two }, 3)

  // The item that wasn't swapped is still waiting.
  prove outcome is :swapped(left, _) and left == if swaps_first { 1 } else { 2 }
  prove queue.is_waiting(if swaps_first { two } else { one })
  queue.pop()
}

// No swap changes the queue's size, or when its next item is due.
pub fn swap_keeps_size_and_lowest_priority(
  edit queue: PriorityQueue<Pile>,
  handle: Handle,
  item: Int,
) {
  claim queue.size() == (old queue).size()
  claim queue.lowest_priority() == (old queue).lowest_priority()

  _ = queue.swap(handle, item)
}

// ## Handles

pub type Call = push(Int, Int) | pop | change(Handle, Int) | withdraw(Handle) | swap(Handle, Int)

// No call makes a handle that was given before it reach a different item.
fn make_call(edit queue: PriorityQueue<Pile>, call: Call, earlier: Handle) {
  proved require queue.has_given(earlier)
  claim queue.has_given(earlier)
  claim if queue.is_waiting(earlier) { (old queue).is_waiting(earlier) }
  claim every item: Int {
    if (old queue).reaches_only(earlier, item) { queue.reaches_only(earlier, item) }
  }

  match call {
    :push(item, priority) => _ = queue.push(item, priority)
    :pop => _ = queue.pop()
    :change(handle, priority) => _ = queue.change_priority(handle, priority)
    :withdraw(handle) => _ = queue.withdraw(handle)
    :swap(handle, item) => _ = queue.swap(handle, item)
  }
}

// Whatever calls come before and after a push, its handle reaches that item or nothing.
pub fn push_handle_reaches_only_its_item(
  edit queue: PriorityQueue<Pile>,
  item: Int,
  priority: Int,
  calls: [Call],
) -> Int? {
  claim result is none or result == item
  claim if calls.is_empty() { result == item }

  handle = queue.push(item, priority)
  for call in calls {
    invariant queue.has_given(handle) and queue.reaches_only(handle, item)

    make_call(edit queue, call, handle)
  }

  queue.withdraw(handle)
}

// The same goes for the handle that a swap gives.
pub fn swap_handle_reaches_only_its_item(
  edit queue: PriorityQueue<Pile>,
  old_handle: Handle,
  item: Int,
  calls: [Call],
) -> Int? {
  claim result is none or result == item
  claim if calls.is_empty() and (old queue).is_waiting(old_handle) { result == item }

  :swapped(_, handle) = queue.swap(old_handle, item) else return none
  for call in calls {
    invariant queue.has_given(handle) and queue.reaches_only(handle, item)

    make_call(edit queue, call, handle)
  }

  queue.withdraw(handle)
}

// Once a handle's item has left, no calls bring the handle back to life.
pub fn dead_handle_stays_dead(edit queue: PriorityQueue<Pile>, handle: Handle, calls: [Call]) {
  proved require queue.has_given(handle) and not queue.is_waiting(handle)
  claim not queue.is_waiting(handle)

  for call in calls { make_call(edit queue, call, handle) }
}

// ## The queues' calls end without a panic

// Each of these calls ends without a panic, whatever the queue has been through.
pub fn queue_calls_never_panic(take queue: Queue<Pile>, step: Step?) -> Pile {
  claim never panics
  claim terminates

  if step is some(:push(item)) { queue.push(item) }
  if step is some(:pop) { queue.pop() }
  queue.into_structure()
}

// So does each of these, with any queue's handle. A `push` is left out, since it panics after 2^63
// of them.
pub fn pop_change_and_withdraw_never_panic(take queue: PriorityQueue<Pile>, call: Call?) -> Pile {
  claim never panics
  claim terminates

  if call is some(:pop) { queue.pop() }
  if call is some(:change(handle, priority)) { queue.change_priority(handle, priority) }
  if call is some(:withdraw(handle)) { queue.withdraw(handle) }
  queue.into_structure()
}

pub fn swap_only_panics_on_overflow(edit queue: PriorityQueue<Pile>, handle: Handle, item: Int) {
  claim never panics except [rollback.too_many_swaps]
  claim terminates

  _ = queue.swap(handle, item)
}

pub fn priority_of_never_panics(queue: PriorityQueue<Pile>, handle: Handle) -> Int? {
  claim never panics
  claim terminates

  queue.priority_of(handle)
}

pub fn lowest_priority_never_panics(queue: PriorityQueue<Pile>) -> Int? {
  claim never panics
  claim terminates

  queue.lowest_priority()
}

// ## Other types
// These have no claims of their own. Their calls have the package's claims proved for more types.

// These two have the claims proved for lists, whose order is the hardest for the prover to follow.
pub fn claims_hold_for_list_times(
  edit pile: Pile,
  lifetimes: [Lifetime<Int, List<F64>>],
  questions: [Question<(), List<F64>>],
) {
  _ = rollback.answer_timeline(edit pile, lifetimes, questions, (_, _) => ())
}

pub fn claims_hold_for_list_priorities(
  edit queue: PriorityQueue<Pile, List<F64>>,
  priority: List<F64>,
  handle: Handle,
) {
  if priority == priority {
    queue.push(1, priority)
    queue.change_priority(handle, priority)
  }

  _ = queue.priority_of(handle)
  _ = queue.swap(handle, 2)
  queue.withdraw(handle)
  _ = queue.lowest_priority()
  queue.pop()
}

pub data Counter { count: Int }

pub Counter is Undoable {
  fn add(edit self, _item: ()) { @count += 1 }
  fn roll_back(edit self) { @count -= 1 }
}

// This has every call's claims proved for items that are `()`. The prover can't follow some claims
// about those, though it can for other types.
pub fn claims_hold_for_empty_items(lifetimes: [Lifetime<()>], questions: [Question<()>]) {
  var queue = Queue.new(Counter { count: 0 })
  queue.push(())
  queue.pop()
  _ = (queue.size(), queue.is_empty(), queue.structure().count)
  proof queue.holds_its_items()  // An importer may cite this.

  var leases = PriorityQueue<Counter>.new(queue.into_structure())
  handle = leases.push((), priority: 1)
  _ = (leases.size(), leases.is_empty(), leases.structure().count)
  _ = (leases.lowest_priority(), leases.priority_of(handle))
  leases.change_priority(handle, 2)
  _ = leases.swap(handle, ())
  leases.withdraw(handle)
  leases.pop()
  proof leases.holds_its_items()  // And this.

  var counter = leases.into_structure()
  _ = rollback.answer_timeline(edit counter, lifetimes, questions, (_, _) => ())
}
