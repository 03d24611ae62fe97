# Notes

## Open questions
None.

## Rules that must always hold
1. Whenever I query my structure, it holds exactly the items that are alive then, on top of what it held when I handed it over. So after a swap it holds the new item in place of the old one, and every other item as before.
2. Only the latest addition is ever rolled back, and never one that I made myself.
3. On a timeline, no item is added more than a logarithmic number of times in the number of questions.
4. Every question gets its own answer, in the order that I listed them.
5. A queue pops its oldest item. A priority queue pops the one whose present priority is lowest, and the earliest pushed on a tie. An item that's swapped in leaves in just the turn that the old one would have had. No call loses or repeats another item, or alters its priority.
6. After a timeline, my structure is as it was, even if my query failed.
7. In the queue that gave it, a handle only ever reaches the item whose push or swap gave it, and reaches nothing once that item has been popped, withdrawn or swapped out. A copy of either kind of queue is a queue of its own, and nothing that I do to one changes the other. So a handle that was given before the copy works in each, and reaches only that queue's own item. One that either gives afterward is another queue's handle to the other, even if the copy takes the original's place.
8. A priority queue's cheap calls stay cheap, whatever came before them.
   - Any mix of pushes, pops, renewals, and withdrawals or swaps of the item that's next to leave averages a logarithmic number of additions a call. A renewal is any change that doesn't lower a priority, including one to the priority that the item already has.
   - Withdrawing the item that's next to leave costs on average what a pop does, and swapping it what a pop and a push do.
   - An item that I've just pushed or swapped in is withdrawn with one rollback and no addition, or swapped with one of each. That lasts until the next push, pop, change, withdrawal or swap, not counting a call with a dead handle.
   - I can remove any other item by its handle too, with no promise of a logarithmic cost.

## Other rules
- A lifetime that ends when it starts is accepted.
- Items are never compared. One that's pushed twice, or has two overlapping lifetimes, is held twice.
