// This file is only here for its proofs, and the package's users can't import it. Generic code is
// proved for the types that it's given, so this gives it a structure that hides nothing: a list of
// its items, in the order that they were added.

import ./rollback { Undoable }
import ./undo_stack { UndoStack }

pub data Pile { items: List<Int> }

pub Pile is Undoable {
  fn add(edit self, item: Int) { @items.push(item) }
  fn roll_back(edit self) { @items.pop() }
}

pub type Step = push(Int) | pop

// Whatever is done to an undo stack, its structure holds what it began with and then the stack's
// items. So each rollback undoes the entry that's popped, and none reaches the caller's own items.
pub fn use_undo_stack(pile: Pile, steps: [Step]) -> UndoStack<Pile, ()> {
  claim result.structure.items == pile.items + result.held()

  var stack = UndoStack<Pile, ()>.new(pile)
  for step in steps {
    invariant stack.structure.items == pile.items + stack.held()

    match step {
      :push(item) => stack.push(item, ())
      :pop => if stack.entries.size > 0 { _ = stack.pop() }
    }
  }

  stack
}
