// This file is only here for its proofs, and the package's users can't import it. Generic code is
// proved for the types that it's given, so this gives it a structure that hides nothing: a list of
// its items, in the order that they were added.

import ./ledger { Ledger }
import ./rollback { Lifetime, PriorityQueue, Question, Undoable }
import ./undo_stack { UndoStack }

pub data Pile { items: List<Int> }

pub Pile is Undoable {
  fn add(edit self, item: Int) { @items.push(item) }
  fn roll_back(edit self) { @items.pop() }
}

pub type Step = push(Int) | pop

// Whatever is done to an undo stack, its structure holds what it began with and then the stack's
// items. So each rollback undoes the entry that's popped, and none reaches the caller's own items.
pub fn use_undo_stack(pile: Pile, steps: [Step]) -> UndoStack<Pile, ()> {
  claim result.structure.items == pile.items + result.held()

  var stack = UndoStack<Pile, ()>.new(pile)
  for step in steps {
    match step {
      :push(item) => stack.push(item, ())
      :pop => if stack.entries.size > 0 { _ = stack.pop() }
    }
  }

  stack
}

// After any steps, `into_structure` gives back just what the stack was given.
pub fn give_back(pile: Pile, steps: [Step]) -> Pile {
  claim result.items == pile.items

  use_undo_stack(pile, steps).into_structure()
}

// A ledger is true to its structure: an addition or a rollback changes both in the same way.
internal fn use_ledger(
  edit pile: Pile,
  base: [Int],
  lifetimes: [Lifetime<Int>],
  to_add: Size?,
  edit calls: ProofOnly<Ledger>,
) {
  proved require to_add is not none or calls.held.size > 0
  proved require pile.items == base + items_at(calls.held, lifetimes)
  claim pile.items == base + items_at(calls.held, lifetimes)

  if to_add is some(index) {
    ledger.add(edit pile, lifetimes, index, edit calls)
  } else {
    ledger.roll_back(edit pile, edit calls)
  }
}

spec fn items_at(indexes: [Int], lifetimes: [Lifetime<Int>]) -> [Int] {
  indexes.map(index => lifetimes.get(index)?.item else 0)
}

pub data Refused {}

// This has a timeline's claims proved for a query that may fail.
pub fn use_timeline(
  edit pile: Pile,
  lifetimes: [Lifetime<Int>],
  questions: [Question<Bool>],
) -> List<Int> {
  rollback.answer_timeline(edit pile, lifetimes, questions, (current, should_fail) => {
    if should_fail { fail Refused {} }
    Int(current.items.size)
  })
}

// A timeline of floats is answered unless it has a NaN, or a lifetime that ends before it starts.
pub fn use_float_timeline(
  edit pile: Pile,
  lifetimes: [Lifetime<Int, F64>],
  questions: [Question<(), F64>],
) {
  spec has_bad_lifetime = lifetimes.any(life => {
    life.from.is_nan() or (life.until is some(until) and (until.is_nan() or until < life.from))
  })

  claim fails == (has_bad_lifetime or questions.any(question => question.at.is_nan()))

  _ = rollback.answer_timeline(edit pile, lifetimes, questions, (_, _) => ())
}

// This has a priority queue's claims proved for floats, whose `==` and `<` go wrong on a NaN.
pub fn first_to_leave(pile: Pile, first: F64, second: F64) -> Int? {
  claim result == if second < first { 2 } else { 1 }

  var queue = PriorityQueue<Pile, F64>.new(pile)
  queue.push(1, first)
  queue.push(2, second)
  _ = queue.lowest_priority()
  queue.pop()
}
