# rollback

Some structures can take an item and undo their latest addition, but can't remove an older item. A union-find is one, and so is a running maximum. This Stet package gives removal to any of them, by rearranging the order of its additions and rollbacks.

| To remove | Use | Additions for each item |
|-|-|-|
| Any item, at times that are known in advance | `answer_timeline` | At most 2 log₂ q + 2, for q questions |
| The oldest item, live | `Queue` | O(log n), for up to n items at once |
| The oldest item with the lowest priority, live, by a pop or by its handle | `PriorityQueue` | O(log n) on average |
| Any other item, live, by its handle | `PriorityQueue` | O(n) |

Add it to your project with `stet add PATH_TO_THIS_FOLDER local/rollback`.

## Example
Give your structure `add` and `roll_back`. Its answers mustn't depend on the order in which its items were added.

```stet
import local/rollback { Lifetime, PriorityQueue, Question, Queue, Undoable }

// Keeps the highest bid after each addition.
type Auction { highs: List<Int> = [] }

fn Auction.highest(self) -> Int? { @highs.last() }

Auction is Undoable {
  fn add(edit self, bid: Int) { @highs.push(max(bid, @highest() else bid)) }
  fn roll_back(edit self) { @highs.pop() }
}

test "bids come and go at known times" {
  bids = [Lifetime { item: 90, from: 1, until: 5 }, Lifetime { item: 40, from: 2 }]
  questions = [0, 3, 5].map(day => Question { at: day, about: () })
  var auction = Auction {}
  answers = rollback.answer_timeline(edit auction, bids, questions, (then, _) => then.highest())
  expect answers == [none, 90, 40]
}

test "the oldest bid leaves" {
  var bids = Queue.new(Auction {})
  for bid in [90, 40, 70] { bids.push(bid) }
  expect bids.pop() == 90
  expect bids.structure().highest() == 70
}

test "bids leave as they expire" {
  var bids = PriorityQueue<Auction>.new(Auction {})
  bids.push(40, priority: 30)
  bids.push(90, priority: 10)
  bids.push(70, priority: 20)
  today = 15
  while bids.lowest_priority() is some(expiry) and expiry <= today { bids.pop() }
  expect bids.structure().highest() == 70
}

test "one lease is renewed, and another is withdrawn" {
  var leases = PriorityQueue<Auction>.new(Auction {})
  shop = leases.push(70, priority: 10)  // A rent of 70, until day 10.
  office = leases.push(90, priority: 20)
  leases.push(40, priority: 30)

  expect leases.change_priority(shop, 25)
  expect leases.priority_of(shop) == 25 and leases.lowest_priority() == 20

  expect leases.withdraw(office) == 90
  expect leases.structure().highest() == 70 and leases.priority_of(office) is none
}

test "a bid is corrected, and keeps its turn" {
  var bids = PriorityQueue<Auction>.new(Auction {})
  mistaken = bids.push(900, priority: 10)
  bids.push(70, priority: 10)

  // The old handle dies with its item, so keep the new one.
  :swapped(was, corrected) = bids.swap(mistaken, 90) else panic("the bid had already left")
  expect was == 900 and bids.structure().highest() == 90
  expect bids.priority_of(corrected) == 10 and bids.priority_of(mistaken) is none

  expect bids.pop() == 90
  expect bids.swap(corrected, 95) == :not_waiting(95)
}
```

demo/ does all three with a union-find: `stet build demo/main.stet -o tmp/demo && tmp/demo`.

## Timelines
`answer_timeline(edit structure, lifetimes, questions, query)` calls `query(structure, question.about)` for each question, earliest first, and returns the answers in the order that you listed the questions. The query can read the structure, but not change it.
- An item is alive at `from`, and up to but not at `until`. With no `until`, it never leaves.
- Neither list has to be sorted. Questions with the same time are asked in the order that you listed them. A time can be of any ordered type, such as an Int or a Moment.
- Your structure is left as it was found. If the query fails, that failure ends the timeline and is passed on unwrapped.
- It fails with `BadTimeline`, before it adds anything, if a lifetime ends before it starts or any part of a time is NaN.
- If your query runs a timeline of its own, catch that one's `BadTimeline` inside the query. Otherwise it's passed on like any failure, and looks like the outer timeline's, though its position is in the inner one's list.

## Queues
| Call | What it does |
|-|-|
| `new(structure)` | Starts an empty queue. Whatever the structure already holds stays in it |
| `push(item)`, or `push(item, priority)` | Adds an item. A `PriorityQueue` returns its handle, which you may ignore |
| `pop()` | Removes the next item and returns it, or returns none if there isn't one |
| `structure()` | Lends you the structure to query |
| `size()`, `is_empty()` | Count the items |
| `lowest_priority()` | Returns the priority that would leave a `PriorityQueue` next |
| `into_structure()` | Removes every item, and gives the structure back |

Equal priorities leave oldest first. A priority is an Int unless you name another ordered type, as in `PriorityQueue<Auction, Moment>`. To remove the highest number first, negate it. The cost of `pop` is amortized, so a single call may add every item again, or a few times over if priorities have changed.

### Handles
A `Handle` names one item that was pushed or swapped into a `PriorityQueue`. You can copy it, compare it with `==`, and keep it in a Map as a key or a value.

| Call | What it does | If the item has left |
|-|-|-|
| `priority_of(handle)` | Returns the item's present priority, in constant time | Returns none |
| `change_priority(handle, priority)` | Raises or lowers its priority, and returns true. It keeps its handle, and its age in a tie | Returns false |
| `withdraw(handle)` | Removes it from the queue and the structure, and returns it | Returns none |
| `swap(handle, item)` | Replaces it, in the queue and the structure, with an item that takes over its present priority and its age in a tie. Returns a `Swap`, which is `:swapped(old_item, new_handle)` | Returns `:not_waiting(item)` |

- Once an item is popped, withdrawn or swapped out, its handle is dead for good, and these calls change nothing.
- Pushes and pops are cheap, and so is renewing, which is any change that doesn't lower a priority. So is withdrawing or swapping the item that's next to leave: a withdrawal costs what its pop would, and a swap what a pop and a push would. Any mix of all these averages O(log n) additions a call.
- Withdrawing the item that you've just pushed or swapped in takes one rollback and no addition, whatever came before. Swapping it takes one rollback and one addition.
- **Withdrawing or swapping any other item, or lowering a priority, may cost in proportion to the queue's size, every time.** That includes an item that has the lowest priority, if an older one ties with it.
- **Use a handle only with the queue that gave it.** Another queue's handle isn't detected. It won't cause a panic, but it may count as dead or as naming some waiting item. A copy is another queue too, for any handle that's given after it's made.
- Memory follows the most items that waited at once, however many pushes, changes and swaps there have been.

### Copies
A copy of a queue is a queue of its own, with its own copy of your structure, so nothing that you do to one changes the other. That can't cover what your structure keeps outside itself, behind a port or in a `shared type`.
- A handle that was given before the copy works in each, and reaches only that queue's own item.
- A handle that either gives afterward, by a push or a swap, is another queue's handle to the other, even if the copy takes the original's place.
- **When you go back to a saved copy, drop every handle that was given since you made it.** They aren't detected, and may reach the wrong item. If you keep your handles in a Map, save and restore it along with the queue.

## If you say `must not panic`
Stet checks that line afresh in your project, and doesn't use the proofs below that a call doesn't panic. With a structure that can't panic, such as a plain list of Ints:

| Calls | Under `must not panic` |
|-|-|
| Either queue's `new`, `structure`, `size`, `is_empty` and `into_structure` | Allowed |
| `Queue.push` and `PriorityQueue.priority_of` | Allowed |
| `Queue.pop` | Allowed in a program, but refused in a library |
| A `PriorityQueue`'s `push`, `pop`, `lowest_priority`, `change_priority`, `withdraw` and `swap` | Refused with "may panic" |
| `answer_timeline` | Refused with "may panic" |

So such a program can use an oldest-first queue, but not a priority queue or a timeline. **`must only panic explicitly` allows every call,** in a program or a library.

## Speed
With a million items and a structure that does next to nothing, a timeline of a million questions takes about 0.7 s, a queue 0.06 s and a priority queue 0.3 s. Each makes 8 to 18 additions an item, and needs linear memory. A renewal takes about as long as a pop and a push. To measure it: `stet build bench/main.stet -o tmp/bench && tmp/bench`.

## What's proved
A call that's proved here not to panic may still be refused under `must not panic`, as the table above shows.

On a timeline:
- It's refused if a lifetime ends before it starts or a time is NaN, and never otherwise. The refusal names a real fault, and your structure is untouched.
- Each question's answer is what your query returns for that question, from a structure that holds what it began with, and above that one copy of an item for each lifetime that takes in the question's time.
- Afterward the structure holds just what it began with, in the same order, even if the query failed. None of your own additions is ever rolled back.
- For each of its lifetimes, an item is added at most twice for each binary digit in the number of questions.
- It ends, and doesn't panic. The proof leaves out running out of stack, in a recursion that halves the questions each time.

In the queues, the proofs are about which items a queue has. That your structure holds those same items is only tested.
- `Queue.pop` removes the oldest item. `PriorityQueue.pop` removes the one whose present priority is lowest, and the oldest if several tie. Each returns none only when its queue is empty, and neither `push` nor `pop` loses or repeats another item. `size`, `is_empty` and `lowest_priority` are right.
- Each push or swap gives a handle that its queue has never given before. After any calls, it reaches that item or nothing. It's dead once the item is popped, withdrawn or swapped out, and no calls revive it.
- `priority_of` gives the present priority of the handle's item, `change_priority` changes just that, and `withdraw` removes and returns just that item. Each finds the item exactly when it's still waiting, and otherwise changes nothing. No call loses or repeats another item, or alters its priority, age or handle.
- `swap` swaps exactly when the handle's item is waiting, and otherwise changes nothing and gives the new item back. It returns the old item, and the new one has its priority and age, which are all that `pop` goes by. Every other item keeps its priority, age and handle, and the size and lowest priority stay the same.
- `Queue.push`, `lowest_priority`, and each queue's `pop` and `into_structure`, end without a panic. So do the four calls that take a handle, even another queue's, apart from a change to NaN and an overflow in the count of swaps. That `PriorityQueue.push` doesn't panic is only tested.

### Where the proofs stop
- Generic code is proved for the types that this project gives it: Ints, floats and lists of floats as times and priorities, a record as a time, Ints and `()` as items, and its own structures and queries. What's said above about a structure's contents and about panics is proved for a plain list of Ints, with Int times and priorities, in proved.stet. No proof can show that your `roll_back` undoes your `add`, or that your code doesn't panic.
- What the structure holds on a timeline is proved of `answer_in_turn`, the inner function that does the work. proved.stet shows that `answer_timeline` passes it the same structure and lists, and does nothing more to the structure or the answers.
- A timeline's answers are proved for a query that changes nothing and uses no ports. If the query fails, neither the answers nor the limit on additions is proved.
- A queue keeps a record of its additions, in undo_stack.stet. One proof shows that the record is exactly the queue's items. Another shows that the structure follows the record as entries are pushed and popped, and ends as it began when they're all gone. No claim joins the two, or says that nothing else changes the record, so a new function in undo_stack.stet needs a place in proved.stet too.

### What's only tested
- That the query is called once for each question, earliest first and in listed order on a tie, and that its failure stops the timeline and is passed on.
- That an item that no question would see is never added.
- That the queries see the right items, and the limit on additions holds, on a timeline whose query fails.
- That the structure itself, after calls of a queue, holds what it began with and exactly the queue's items, and that `into_structure` gives it back as it was.
- That an item that's swapped in leaves in the old one's turn through a whole run of calls. It's proved of each call, as above, and from push to pop only for a queue of two items.
- That a copy of a queue is unchanged by calls of the original, and that earlier handles work in both.
- How many additions the queues make, and how the time of timelines and queues grows. test/costs.stet runs 131,072 items through 42 patterns of calls, priorities and times. It also runs 100,000 leases through 40 mixes of renewals, pops and pushes, withdraws a million items that were just pushed, and swaps a million more. It withdraws 100,000 items and swaps a million that are next to leave. Generated tests check that such a withdrawal makes the same additions as a pop, and that an item that was just pushed or swapped in takes one rollback. Memory use isn't tested, beyond a check that a priority queue reuses its room for handles, renewals and swaps.
- Other types of time and priority, and use from another project. test/importer.sh runs the example above, and proves and builds a program that imports the package. test/library.sh proves a generic library that does. test/must_lines.sh tries each call under the two `must` lines, and test/empty_items.sh releases a program whose items are `()`. slow/ordered_types.sh proves an importer for each of 16 ordered types. The gate doesn't run it, so run it when you change a proof.

### What's checked at run time
A NaN priority is checked for on every `push` and `change_priority`, and panics, even if the item has left. So does a priority queue's count of pushes or of swaps, if it passes 2⁶³.
