# rollback

Some structures can take an item and undo their latest addition, but can't remove an older item. A union-find is one, and so is a running maximum. This Stet package gives removal to any of them, by rearranging the order of its additions and rollbacks.

| To remove | Use | Additions for each item |
|-|-|-|
| Any item, at times that are known in advance | `answer_timeline` | At most 2 log₂ q + 2, for q questions |
| The oldest item, live | `Queue` | O(log n), for up to n items at once |
| The oldest item with the lowest priority, live, by a pop or by its handle | `PriorityQueue` | O(log n) on average |
| Any other item, live, by its handle | `PriorityQueue` | O(n) |

## A first program
An auction keeps its highest bid. A bid of 90 stands from day 1 until day 5, and one of 40 stands from day 2 on. This program asks for the highest bid on three days.

```stet
import local/rollback { Lifetime, Question, Undoable }

// Keeps the highest bid after each addition, so it can only take back the latest one.
type Auction { highs: List<Int> = [] }

fn Auction.highest(self) -> Int { @highs.last() else 0 }

Auction is Undoable {
  fn add(edit self, bid: Int) { @highs.push(max(bid, @highest())) }
  fn roll_back(edit self) { @highs.pop() }
}

fn main() {
  bids = [Lifetime { item: 90, from: 1, until: 5 }, Lifetime { item: 40, from: 2 }]
  questions = [0, 3, 5].map(day => Question { at: day, about: () })
  var auction = Auction {}
  answers = rollback.answer_timeline(edit auction, bids, questions, (then, _) => then.highest())
  for index, question in questions {
    Console.print("On day {question.at}, the highest bid is {answers[index]}.")
  }
}
```

To run it, start in the folder that has this README. These commands make a project beside it, and add the package to that project.

```sh
rollback=$PWD
cd ..
stet new auction tool empty
cd auction
stet add "$rollback" local/rollback
```

Save the program as src/main.stet, in place of the one that's there, and run `stet run`. It prints:

```text
On day 0, the highest bid is 0.
On day 3, the highest bid is 90.
On day 5, the highest bid is 40.
```

To use a structure of your own, give it `add` and `roll_back`, as `Auction` does. **Its answers mustn't depend on the order in which its items were added,** and `roll_back` has to undo the latest `add`, even one that changed nothing.

To run any later example, put it in place of this program's `main`. There's also a demo that uses a timeline and both queues with a union-find. Run it in this folder with `stet run demo/main.stet`.

## What you can rely on
In short, it's proved that a timeline gives the right answers with few additions, that each queue gives up the right item, and that a handle reaches only its own item in the queue that gave it. It's only tested that your structure holds the same items as its queue, and that the queues are as cheap as this page says. [What's proved and what's only tested](#whats-proved-and-whats-only-tested) has the details and the limits.

## Timelines
`answer_timeline(edit structure, lifetimes, questions, query)` calls `query(structure, question.about)` for each question, earliest first, and returns the answers in the order that you listed the questions. The query can read the structure, but not change it.
- An item is alive at `from`, and up to but not at `until`. With no `until`, it never leaves.
- Neither list has to be sorted. Questions with the same time are asked in the order that you listed them. A time can be of any ordered type, such as an Int or a Moment.
- Your structure is left as it was found. If the query fails, that failure ends the timeline and is passed on unwrapped.
- It fails with `BadTimeline`, before it adds anything, if a lifetime ends before it starts or any part of a time is NaN.
- If your query runs a timeline of its own, catch that one's `BadTimeline` inside the query. Otherwise it's passed on like any failure, and looks like the outer timeline's, though its position is in the inner one's list.

## Queues
Use a queue when you don't know in advance when items will leave. A `Queue` removes its oldest item, and a `PriorityQueue` removes the one with the lowest priority.

```stet
fn main() {
  var recent = rollback.Queue.new(Auction {})
  for bid in [90, 40, 70] { recent.push(bid) }
  recent.pop()
  Console.print("Without the oldest bid, the highest is {recent.structure().highest()}.")

  // Each priority is the day on which the bid expires.
  var bids = rollback.PriorityQueue<Auction>.new(Auction {})
  bids.push(40, priority: 30)
  bids.push(90, priority: 10)
  bids.push(70, priority: 20)
  today = 25
  while bids.lowest_priority() is some(expiry) and expiry <= today { bids.pop() }
  Console.print("Without the expired bids, the highest is {bids.structure().highest()}.")
}
```

```text
Without the oldest bid, the highest is 70.
Without the expired bids, the highest is 40.
```

| Call | What it does |
|-|-|
| `new(structure)` | Starts an empty queue. Whatever the structure already holds stays in it |
| `push(item)`, or `push(item, priority)` | Adds an item. A `PriorityQueue` returns its handle, which you may ignore |
| `pop()` | Removes the next item and returns it, or returns none if there isn't one |
| `structure()` | Lends you the structure to query |
| `size()`, `is_empty()` | Count the items |
| `lowest_priority()` | Returns the priority that would leave a `PriorityQueue` next |
| `into_structure()` | Removes every item, and gives the structure back |

Equal priorities leave oldest first. A priority is an Int unless you name another ordered type, as in `PriorityQueue<Auction, Moment>`. To remove the highest number first, negate it. The cost of `pop` is amortized, so a single call may add every item again, or a few times over if priorities have changed.

### Handles
A `Handle` names one item that was pushed or swapped into a `PriorityQueue`. You can copy it, compare it with `==`, and keep it in a Map as a key or a value.

```stet
fn main() {
  var bids = rollback.PriorityQueue<Auction>.new(Auction {})
  mistaken = bids.push(900, priority: 10)
  renewed = bids.push(70, priority: 20)

  // The old handle dies with its item, so keep the new one.
  :swapped(was, corrected) = bids.swap(mistaken, 90) else panic("the bid had already left")
  Console.print("With {was} corrected, the highest bid is {bids.structure().highest()}.")

  bids.withdraw(corrected)
  Console.print("With that withdrawn, it's {bids.structure().highest()}.")

  bids.change_priority(renewed, 25)
  if bids.priority_of(renewed) is some(day) { Console.print("That one now expires on day {day}.") }
}
```

```text
With 900 corrected, the highest bid is 90.
With that withdrawn, it's 70.
That one now expires on day 25.
```

| Call | What it does | If the item has left |
|-|-|-|
| `priority_of(handle)` | Returns the item's present priority, in constant time | Returns none |
| `change_priority(handle, priority)` | Raises or lowers its priority, and returns true. It keeps its handle, and its age in a tie | Returns false |
| `withdraw(handle)` | Removes it from the queue and the structure, and returns it | Returns none |
| `swap(handle, item)` | Replaces it, in the queue and the structure, with an item that takes over its present priority and its age in a tie. Returns a `Swap`, which is `:swapped(old_item, new_handle)` | Returns `:not_waiting(item)` |

- Once an item is popped, withdrawn or swapped out, its handle is dead for good, and these calls change nothing.
- Pushes and pops are cheap, and so is renewing, which is any change that doesn't lower a priority. So is withdrawing or swapping the item that's next to leave: a withdrawal costs what its pop would, and a swap what a pop and a push would. Any mix of all these averages O(log n) additions a call.
- Withdrawing the item that you've just pushed or swapped in takes one rollback and no addition, whatever came before. Swapping it takes one rollback and one addition.
- **Withdrawing or swapping any other item, or lowering a priority, may cost in proportion to the queue's size, every time.** That includes an item that has the lowest priority, if an older one ties with it.
- **Use a handle only with the queue that gave it.** Another queue's handle isn't detected. It won't cause a panic, but it may count as dead or as naming some waiting item. A copy is another queue too, for any handle that's given after it's made.
- Memory follows the most items that waited at once, however many pushes, changes and swaps there have been.

### Copies
A copy of a queue is a queue of its own, with its own copy of your structure, so nothing that you do to one changes the other. That can't cover what your structure keeps outside itself, behind a port or in a `shared type`.
- A handle that was given before the copy works in each, and reaches only that queue's own item.
- A handle that either gives afterward, by a push or a swap, is another queue's handle to the other, even if the copy takes the original's place.
- **When you go back to a saved copy, drop every handle that was given since you made it.** They aren't detected, and may reach the wrong item. If you keep your handles in a Map, save and restore it along with the queue.

## If you say `must not panic`
Stet checks that line afresh in your project, and doesn't use the proofs below that a call doesn't panic. With a structure that can't panic, such as a plain list of Ints:

| Calls | Under `must not panic` |
|-|-|
| Either queue's `new`, `structure`, `size`, `is_empty` and `into_structure` | Allowed |
| `Queue.push` and `PriorityQueue.priority_of` | Allowed |
| `Queue.pop` | Allowed in a program, but refused in a library |
| A `PriorityQueue`'s `push`, `pop`, `lowest_priority`, `change_priority`, `withdraw` and `swap` | Refused with "may panic" |
| `answer_timeline` | Refused with "may panic" |

So such a program can use an oldest-first queue, but not a priority queue or a timeline. **`must only panic explicitly` allows every call,** in a program or a library.

## Speed
With a million items and a structure that does next to nothing, a timeline of a million questions takes about 0.7 s, a queue 0.06 s and a priority queue 0.3 s. Each makes 8 to 18 additions an item, and needs linear memory. A renewal takes about as long as a pop and a push. To measure these times, run `stet build bench/main.stet -o tmp/bench && tmp/bench` in this folder.

## What's proved and what's only tested
A rule that's proved holds for every input, within [the limits below](#where-the-proofs-stop). A rule that's only tested has held for every input that was tried.

### Proved of a timeline
- A timeline is refused if a lifetime ends before it starts or a time is NaN, and never otherwise. The refusal names a real fault, and your structure is untouched.
- Each question gets the answer that your query gives while the structure holds the items that are alive at that question's time, on top of what it began with. An item is held once for each of its lifetimes that covers that time.
- Afterward the structure holds just what it began with, in the same order, even if the query failed. None of your own additions is ever rolled back.
- For each of its lifetimes, an item is added at most twice for each binary digit in the number of questions.
- The call ends, and doesn't panic. The proof leaves out running out of stack, in a recursion that halves the questions each time.

### Proved of the queues
These proofs are about which items a queue has. That your structure holds those same items is only tested.
- `Queue.pop` removes the oldest item. `PriorityQueue.pop` removes the one whose present priority is lowest, and the oldest if several tie. Each returns none only when its queue is empty, and neither `push` nor `pop` loses or repeats another item. `size`, `is_empty` and `lowest_priority` are right.
- Each push or swap gives a handle that its queue has never given before. After any calls, it reaches that item or nothing. It's dead once the item is popped, withdrawn or swapped out, and no calls revive it.
- `priority_of` gives the present priority of the handle's item, `change_priority` changes just that, and `withdraw` removes and returns just that item. Each finds the item exactly when it's still waiting, and otherwise changes nothing. No call loses or repeats another item, or alters its priority, age or handle.
- `swap` swaps exactly when the handle's item is waiting, and otherwise changes nothing and gives the new item back. It returns the old item, and the new one has its priority and age, which are all that `pop` goes by. Every other item keeps its priority, age and handle, and the size and lowest priority stay the same.
- `Queue.push`, `lowest_priority`, and each queue's `pop` and `into_structure`, end without a panic. So do the four calls that take a handle, even another queue's, apart from a change to NaN and an overflow in the count of swaps. That `PriorityQueue.push` doesn't panic is only tested.

### Only tested
- A timeline calls your query once for each question, earliest first and in listed order on a tie. If the query fails, the timeline stops and passes the failure on.
- An item that no question would see is never added.
- On a timeline whose query fails, the queries still see the right items, and the limit on additions still holds.
- After any calls of a queue, your structure holds what it began with and exactly the queue's items, and `into_structure` gives it back as it was.
- An item that's swapped in leaves in the old one's turn, through a whole run of calls. That's proved of each call, but from push to pop only for a queue of two items.
- A copy of a queue is unchanged by calls of the original, and earlier handles work in both.
- The queues make no more additions than this page says, and the time of a timeline or of a run of cheap calls grows only a little faster than its size.
- A priority queue reuses its room for handles, renewals and swaps. Beyond that, memory use isn't tested.
- Other programs and libraries can import the package, use it with other types, and say the two `must` lines as the table above shows.

### Checked at run time
Every `push` and `change_priority` checks for a NaN priority, and panics on one, even if the item has left. A priority queue also panics if its count of pushes or of swaps passes 2⁶³.

### Where the proofs stop
- No proof here can show that your `roll_back` undoes your `add`, or that your code doesn't panic.
- The package is generic, and is proved for the types that this project tries it with. Those are Ints, floats and lists of floats as times and priorities, a record as a time, Ints and `()` as items, and this project's own structures and queries.
- What a structure holds, and that calls don't panic, is proved for one structure: a plain list of Ints, with Int times and priorities.
- A timeline's answers are proved for a query that changes nothing and uses no ports. If the query fails, neither the answers nor the limit on additions is proved.
- A call that's proved not to panic may still be refused under `must not panic`, as [the table above](#if-you-say-must-not-panic) shows.

### In your own claims
Your claims can build on the package's, and Stet then proves the ones that they need again for your types. The package has three names for this, none of which runs.
- `rollback.makes_sense(lifetimes, questions)` is true exactly when a timeline won't be refused.
- `Queue.items` lists an oldest-first queue's items, oldest first.
- `holds_its_items` is a lemma of both queues, which you cite with `proof queue.holds_its_items()`. Each queue keeps a list of the additions that it hasn't rolled back, and the lemma says that those are exactly its items. It doesn't look inside your structure.

`stet prove` proves the claim in this example.

```stet
fn replace_oldest(edit bids: rollback.Queue<Auction>, bid: Int) {
  require not bids.is_empty()
  claim bids.items() == (old bids).items()[1..] + [bid]

  bids.pop()
  bids.push(bid)
}

fn main() {
  var bids = rollback.Queue.new(Auction {})
  bids.push(90)
  replace_oldest(edit bids, 40)
  Console.print("The highest bid is {bids.structure().highest()}.")
}
```

```text
The highest bid is 40.
```

## For maintainers
To check a change, run `stet prove --thorough`, and then `stet test --thorough --scripts`. If you changed a proof, also run `sh slow/ordered_types.sh`, which those two leave out because it takes some minutes. AGENTS.md says where each kind of test and proof goes.

### How the proofs fit together
- The rules about a structure's contents, about panics, and about runs of several calls are proved in proved.stet.
- What the structure holds on a timeline is proved of `answer_in_turn`, the inner function that does the work. proved.stet shows that `answer_timeline` passes it the same structure and lists, and does nothing more to the structure or the answers.
- A queue lists its additions in an `UndoStack`. `holds_its_items` shows that this list is exactly the queue's items. proved.stet shows that the structure follows the list as entries are pushed and popped, and ends as it began when they're all gone. No claim joins the two, or says that nothing else changes the list, so a new function in undo_stack.stet needs a place in proved.stet too.

### What the scripts check
- test/costs.stet runs 131,072 items through 42 patterns of calls, priorities and times, and 100,000 leases through 40 mixes of renewals, pops and pushes. It withdraws a million items that were just pushed, and swaps a million more. It also withdraws 100,000 items, and swaps a million, that are next to leave.
- test/readme.sh runs this page's examples by the commands that it gives, and compares what they print.
- test/importer.sh proves, builds and runs a program that imports the package, and test/library.sh proves a generic library that does.
- test/must_lines.sh tries each call under the two `must` lines.
- test/empty_items.sh releases a program whose items are `()`.
- slow/ordered_types.sh proves an importer for each of 16 ordered types.
