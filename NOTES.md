# Notes

## Open questions
None.

## Rules that must always hold
1. Whenever I query my structure, it holds exactly the items that are alive then, on top of what it held when I handed it over.
2. Only the latest addition is ever rolled back, and never one that I made myself.
3. On a timeline, no item is added more than a logarithmic number of times in the number of questions.
4. Every question gets its own answer, in the order that I listed them.
5. A queue pops its oldest item. A priority queue pops the one whose present priority is lowest, and the earliest pushed on a tie. An item that's swapped in leaves in just the turn that the old one would have had. No call loses or repeats another item, or alters its priority.
6. After a timeline, my structure is as it was, even if my query failed.
7. In the queue that gave it, a handle only ever reaches the item whose push or swap gave it, and reaches nothing once that item has left. So a swap ends the old item's handle.
8. After a swap, my structure holds the new item in place of the old one, and every other item as before.
9. A copy of a queue is a queue of its own, and nothing that I do to either changes the other. A handle that was given before the copy works in each, and reaches only that queue's own item. One that either gives afterward is another queue's handle to the other, even if the copy takes the original's place.
10. Withdrawing the item that's next to leave costs on average what a pop does, and swapping it what a pop and a push do. Any mix of these with pushes, pops and renewals averages a logarithmic number of additions a call.
11. An item that I've just pushed or swapped in is withdrawn with one rollback and no addition, whatever came before.

## Other rules
- Live removal of an arbitrary item is by its handle in a priority queue, with no promise of a logarithmic cost unless it's next to leave or was just pushed.
- An item is alive at the time that its life begins, and isn't at the time that it ends.
- A query's failure is passed on unwrapped.
- An item that's pushed or swapped in counts as just pushed, and so is withdrawn or swapped with one rollback, until the next push, pop, change, withdrawal or swap. A call with a dead handle doesn't count.
- A change to the priority that an item already has doesn't lower it, so it's as cheap as a renewal.
- Questions with the same time are asked in the order that they're listed.
- A lifetime that ends when it starts is accepted. An item that no question would see is never added.
- Items are never compared. One that's pushed twice, or has two overlapping lifetimes, is held twice.
