# Reviews

## 2027-01-08, of 5b066cd
I found two small bugs. Neither gives a wrong answer or loses an item.

### Bugs
**1. Withdrawing an item that was just swapped in can redo the whole queue.**
- Input: push 2 at 2 and 1 at 1. Change 2's priority to 3. Swap 1 for 9, and then at once withdraw 9.
- Right answer: the withdrawal takes one rollback and no addition. NOTES.md says that an item that's "pushed or swapped in counts as just pushed, and so is withdrawn or swapped with one rollback".
- What it did: two rollbacks and one addition.
- At size: push each i from 0 to 99,999 at i, and then -1 at -1. Change 0's priority to 100,000. Swap -1 for -2, and withdraw -2. That withdrawal made 100,001 rollbacks and 100,000 additions.
- The narrower promise in the ticket and README.md, for a swap of an item that was itself just pushed, held in every run.

**2. A program whose items are `()` can't be proved or released.**
- Input: a project that adds the package and has no claim of its own. Its structure is a counter, with `fn add(edit self, _item: ())`. Its `main` makes a `Queue` of that, calls `push(())` and pops.
- Right answer: it's released, as the same program is with Int items. SPEC.md says "any structure", and `()` meets `Item: Owned`.
- What it did: it runs correctly, but `stet prove` and `stet release` fail with "3 claims aren't proved", at queue.stet:9, 72 and 97. Stet adds that this may be a gap in Stet. An importer with an empty record as its item was proved.

### Known gaps, for the owner to decide
README.md warns of each, and the tickets allow them.
- **Correcting or withdrawing every item takes quadratic time.** Push 40,000 items at rising priorities, and swap each once, oldest first. That made 1.6 billion additions, and took 10 s with a structure that only counts. Withdrawing them in that order made 800 million, though each was the next to pop. Both take four times as long at twice the size.
- **Another queue's handle silently replaces the wrong item.** The first handles of two new queues are equal. Push 1 into queue a and 2 into queue b, and give a's handle to `b.swap`. It swaps out 2, and 2's own handle dies. As a Map's keys, the two handles would be one key.
- **A nested timeline's refusal looks like the outer one's.** An outer timeline with one good lifetime failed with "lifetime 1 ends before it starts", which was a position in the inner one's list.

### What I tried
All of it was from another project that imports the package.
- 9 million random calls on priority queues, against a plain list, with many ties, dead handles and a structure that began with items. After each call I checked the structure, every priority and the cost of the call. Also 3 million calls on oldest-first queues.
- 100,000 random timelines, with tied times, both zeros, infinities, repeated items and empty lists, checking each answer and the order of the queries.
- 400 repeating mixes of pushes, pops and renewals, at each of 256, 4,096 and 65,536 items. The worst averaged 6, 8 and 11 additions a call.
- Items that are none, the least and greatest Int as priorities, items and priorities of 5,000 numbers each, 2 million handles as a Map's keys, and a NaN inside a tuple with a dead handle. The times in README.md hold on bench/.
- Proving importers whose items are records, floats, optionals, Maps, Sets and `()`, and one with a nested timeline.

## 2027-01-08, a second review, of 7360332
I looked where the review above didn't, and found no new bug. Both of its bugs are still there.

### Gaps, for the owner to decide
- **Lowering every priority takes quadratic time, even if the order never changes.** Push each i from 0 to 39,999 at i, and then change each to i - 1, oldest first. That made 1.6 billion additions in 9.5 s, and half as many items took 2.4 s. README.md warns of it, and the ticket allows it.
- **After going back to a saved copy of a queue, a handle can reach the wrong item.** Copy a queue, push 2, put the copy back in the queue's place, and push 3. The handles of 2 and 3 are equal, and withdrawing by 2's handle removes 3. README.md warns of another queue's handles, but someone who keeps copies for undo may think of this as the same queue.
- **An importer that says `must not panic` can't be released.** With a plain list of Ints as its structure, one call of either queue's `pop` or of `answer_timeline` is refused with "may panic". README.md doesn't promise that this works, but a reader may expect it, since those calls are proved not to panic. `must only panic explicitly` passes, and so does `claim never panics` on a caller of `PriorityQueue.pop`.

### What I tried
All of it was from other projects that import the package.
- Every sequence of up to 8 pushes, pops, changes, withdrawals and swaps of waiting items, with three priorities, against a plain model. That's 190 million states. No swap made more additions than a withdrawal and a push, and an item that was just pushed always took one rollback.
- Every lifetime on timelines of 1 to 130 questions, checking the answers and the limit on additions. Also 10 million nested lifetimes with as many questions, which were all answered rightly in 4.5 s and 800 MB.
- A search that looks ahead for the costliest pushes, pops and renewals. It forced 6, 9, 12 and 14 additions a call at 64, 512, 4,096 and 16,384 items, which is about log₂ n.
- Memory, measured by hand. Small queues peaked at about 330 kB after 300,000 mixed calls, and also after 30 million.
- Structures and queries that wait or use ports, a timeline that's cut short by a deadline, and 100 tasks that share a queue.
- Items and answers with cleanups, each of which ran once, and a priority that's borrowed from a queue and passed back to it.
- Structures that are generic, recursive, limited to three items, or built on a priority queue, each handed on between queues and timelines.
- Proving importers with 30 types of item and 23 types of time and priority, including distinct and refined types, dates, and items that are recursive or have their own `==`. slow/ordered_types.sh passes, and so do `stet prove deps` in an importer and `stet release` of the package.
