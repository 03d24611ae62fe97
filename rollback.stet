// Gives removal to a structure that can only add an item and undo its latest addition, by
// rearranging the order of its work.

pub module

part timeline, queue, priority_queue, line, proofs/timeline, proofs/queue, proofs/line

import ./ledger { Ledger }
import ./schedule
import ./sheet { Sheet, is_answer }
import ./slots { Slots }
import ./undo_stack { Entry, UndoStack, items_of }
import ./witness { Additions, NoWitness, Witness }

// A structure that can take an item and roll it back. Items are added again in other orders, so its
// answers must depend only on which items it holds.
pub trait Undoable {
  type Item: Owned

  add(edit self, item: Self.Item)

  // Undoes the latest `add` that hasn't been undone, even if that one changed nothing. It's only
  // called when there is one.
  roll_back(edit self)
}
