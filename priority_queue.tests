import random
import sim
import tasks

import ./helpers { Recorder }

test "the lowest priority leaves first, and the oldest of those that tie" {
  var queue = PriorityQueue<Recorder>.new(Recorder {})
  queue.push(1, priority: 5)
  queue.push(2, priority: Int.max_value())
  queue.push(3, priority: Int.min_value())
  queue.push(4, priority: 5)
  expect queue.pop() == 3 and queue.lowest_priority() == 5
  queue.push(5, priority: 5)
  expect queue.structure().items.sorted() == [1, 2, 4, 5]
  expect queue.pop() == 1 and queue.pop() == 4 and queue.pop() == 5 and queue.pop() == 2
  expect queue.is_empty() and queue.pop() is none and queue.lowest_priority() is none
}

test "a priority can be of any ordered type" {
  var queue = PriorityQueue<Recorder, (F64, Text)>.new(Recorder {})
  queue.push(1, (0.5, "pear"))
  queue.push(2, (0.5, "fig"))
  queue.push(3, (F64.infinity(), "apple"))
  expect queue.pop() == 2 and queue.pop() == 1 and queue.pop() == 3
}

fn push_one(priority: F64) {
  var queue = PriorityQueue<Recorder, F64>.new(Recorder {})
  queue.push(1, priority)
}

test "a NaN priority panics" {
  sim.allow_panics(1)
  expect tasks.isolated(() => push_one(0.0)) succeeds
  expect tasks.isolated(() => push_one(0.0 / 0.0)) fails tasks.StopReport { .. }
}

test "a priority queue leaves alone what the structure already held" {
  var queue = PriorityQueue<Recorder>.new(Recorder { items: [9, 8] })
  expect queue.pop() is none
  for item in 0..3 { queue.push(item, priority: item) }
  expect queue.pop() == 0
  expect queue.structure().items.starts_with([9, 8])
  expect queue.into_structure().items == [9, 8]
}

test "a handle follows its item as that's added again, and dies when it's popped" {
  var queue = PriorityQueue<Recorder>.new(Recorder {}), items = Map<Handle, Int>()
  for round in 0..3 {
    for step in 0..20 {
      item = 20 * round + (7 * step) % 20
      items[queue.push(item, priority: 10 * item)] = item
    }

    expect items.size == 20 * (round + 1)
    while queue.pop() is some(popped) {
      for handle, item in items {
        expect queue.priority_of(handle) == if item > popped { 10 * item } else { none }
      }
    }
  }
}

fn pop_all(edit queue: PriorityQueue<Recorder>) -> List<Int> {
  var popped = List<Int>()
  while queue.pop() is some(item) { popped.push(item) }
  popped
}

test "a withdrawn item leaves the queue and the structure at once" {
  var bids = PriorityQueue<Recorder>.new(Recorder {})
  bids.push(40, priority: 30)
  highest = bids.push(90, priority: 10)
  bids.push(70, priority: 20)
  expect bids.withdraw(highest) == 90
  expect bids.structure().items.max() == 70 and bids.size() == 2 and bids.lowest_priority() == 20
  expect bids.withdraw(highest) is none and bids.priority_of(highest) is none
  expect not bids.change_priority(highest, 1)
  expect pop_all(edit bids) == [70, 40]
}

test "a handle names one push, and stays dead when the queue fills again" {
  var queue = PriorityQueue<Recorder>.new(Recorder {})
  first = queue.push(7, priority: 1)
  second = queue.push(7, priority: 2)
  expect first != second and queue.withdraw(second) == 7
  expect queue.structure().items == [7] and queue.lowest_priority() == 1
  expect queue.pop() == 7
  newer = [queue.push(8, priority: 1), queue.push(9, priority: 2)]
  for dead in [first, second] {
    expect not newer.has(dead)
    expect queue.priority_of(dead) is none and queue.withdraw(dead) is none
    expect not queue.change_priority(dead, 5)
  }

  expect pop_all(edit queue) == [8, 9]
}

test "an item that's withdrawn and pushed again gets a new handle, and loses its age" {
  var queue = PriorityQueue<Recorder>.new(Recorder {})
  first = queue.push(1, priority: 5)
  queue.push(2, priority: 5)
  queue.push(3, priority: 5)
  expect queue.withdraw(first) == 1
  again = queue.push(1, priority: 5)
  expect again != first and queue.priority_of(first) is none and queue.withdraw(first) is none
  expect pop_all(edit queue) == [2, 3, 1]
}

test "withdrawing the item that was just pushed takes one rollback and no addition" {
  var queue = PriorityQueue<Recorder>.new(Recorder {})
  handles = List.filled_by(10, item => queue.push(item, priority: item))
  for item in each(0, 1, 10)..10 { queue.change_priority(handles[item], 20 + item) }
  before = copy queue.structure()
  handle = queue.push(99, priority: each(-1, 0, 5, 10, 25, 99))
  expect queue.withdraw(handle) == 99
  expect queue.structure().total_additions() == before.total_additions() + 1
  expect queue.structure().rollbacks == before.rollbacks + 1
}

test "a renewed item stays in the structure, and leaves at its new priority" {
  var bids = PriorityQueue<Recorder>.new(Recorder {})
  bids.push(40, priority: 30)
  highest = bids.push(90, priority: 10)
  bids.push(70, priority: 20)
  expect bids.change_priority(highest, 25)
  expect bids.priority_of(highest) == 25 and bids.lowest_priority() == 20
  expect bids.size() == 3 and bids.structure().items.max() == 90
  expect pop_all(edit bids) == [70, 90, 40]
}

test "an item keeps its age when its priority changes" {
  var queue = PriorityQueue<Recorder>.new(Recorder {})
  first = queue.push(1, priority: 1)
  second = queue.push(2, priority: 5)
  third = queue.push(3, priority: 9)
  queue.change_priority(third, 5)
  queue.change_priority(second, 7)
  queue.change_priority(second, 5)
  queue.change_priority(first, 5)
  queue.push(4, priority: 5)
  expect pop_all(edit queue) == [1, 2, 3, 4]
}

test "the two zeros tie as priorities, and a priority may be infinite" {
  var queue = PriorityQueue<Recorder, F64>.new(Recorder {})
  queue.push(1, 0.0)
  queue.push(2, -0.0)
  third = queue.push(3, F64.infinity())
  queue.push(4, -F64.infinity())
  expect queue.change_priority(third, -0.0)
  expect queue.pop() == 4 and queue.pop() == 1 and queue.pop() == 2 and queue.pop() == 3
  expect queue.pop() is none
}

test "changes and withdrawals leave alone what the structure already held" {
  var queue = PriorityQueue<Recorder>.new(Recorder { items: [100] })
  first = queue.push(1, priority: 10)
  second = queue.push(2, priority: 20)
  third = queue.push(3, priority: 30)
  expect queue.change_priority(first, 40) and queue.lowest_priority() == 20
  expect queue.change_priority(first, 15) and queue.lowest_priority() == 15
  expect queue.change_priority(third, 5) and queue.withdraw(second) == 2
  expect queue.structure().items[0] == 100 and queue.structure().items.sorted() == [1, 3, 100]
  expect queue.pop() == 3
  expect queue.into_structure().items == [100]
}

// Swaps an item that must be waiting, and returns the new one's handle.
fn swap_waiting(edit queue: PriorityQueue<Recorder>, handle: Handle, was: Int, now: Int) -> Handle {
  :swapped(left, new_handle) = queue.swap(handle, now) else panic("{was} wasn't waiting")
  expect left == was
  new_handle
}

test "a swap replaces an item in the queue and the structure, at the same priority" {
  var bids = PriorityQueue<Recorder>.new(Recorder {})
  bids.push(40, priority: 30)
  mistaken = bids.push(90, priority: 10)
  bids.push(70, priority: 20)
  corrected = swap_waiting(edit bids, mistaken, was: 90, now: 60)
  expect bids.priority_of(corrected) == 10
  expect bids.structure().items.max() == 70 and bids.size() == 3 and bids.lowest_priority() == 10
  expect pop_all(edit bids) == [60, 70, 40]
}

test "an item that's swapped in takes over the old one's age" {
  var queue = PriorityQueue<Recorder>.new(Recorder {})
  first = queue.push(1, priority: 5)
  second = queue.push(2, priority: 5)
  queue.push(3, priority: 5)
  _ = swap_waiting(edit queue, second, was: 2, now: 8)
  _ = swap_waiting(edit queue, first, was: 1, now: 9)
  queue.push(4, priority: 5)
  expect pop_all(edit queue) == [9, 8, 3, 4]
}

test "an item that's swapped in takes over a priority that was changed" {
  var queue = PriorityQueue<Recorder>.new(Recorder {})
  queue.push(1, priority: 1)
  renewed = queue.push(2, priority: 5)
  queue.push(3, priority: 9)
  queue.change_priority(renewed, 9)
  seven = swap_waiting(edit queue, renewed, was: 2, now: 7)
  expect queue.priority_of(seven) == 9
  queue.push(4, priority: 6)
  expect pop_all(edit queue) == [1, 4, 7, 3]
}

test "a swap's handle can swap, change and withdraw the new item" {
  var queue = PriorityQueue<Recorder>.new(Recorder { items: [100] })
  one = queue.push(1, priority: 10)
  two = queue.push(2, priority: 20)
  three = swap_waiting(edit queue, one, was: 1, now: 3)
  four = swap_waiting(edit queue, three, was: 3, now: 4)
  expect queue.structure().items[0] == 100 and queue.structure().items.sorted() == [2, 4, 100]
  expect queue.change_priority(four, 20) and queue.pop() == 4
  five = swap_waiting(edit queue, two, was: 2, now: 5)
  expect queue.withdraw(five) == 5
  expect queue.into_structure().items == [100]
}

test "swapping an item that has left changes nothing, and gives the new one back" {
  var queue = PriorityQueue<Recorder>.new(Recorder {})
  popped = queue.push(1, priority: 1)
  withdrawn = queue.push(2, priority: 2)
  queue.push(3, priority: 3)
  expect queue.pop() == 1 and queue.withdraw(withdrawn) == 2
  before = copy queue.structure()
  expect queue.swap(popped, 8) == :not_waiting(8) and queue.swap(withdrawn, 9) == :not_waiting(9)
  expect queue.structure() == before and before.items == [3]
}

test "a handle is dead for good once its item is swapped out, even for an equal one" {
  var queue = PriorityQueue<Recorder>.new(Recorder {}), dead = List<Handle>()
  for _ in 0..3 {
    var handle = queue.push(7, priority: 1)
    for _ in 0..3 {
      dead.push(handle)
      handle = swap_waiting(edit queue, handle, was: 7, now: 7)
      for stale in dead {
        expect stale != handle and queue.priority_of(stale) is none
        expect not queue.change_priority(stale, 5) and queue.withdraw(stale) is none
        expect queue.swap(stale, 8) == :not_waiting(8)
      }
    }

    expect queue.priority_of(handle) == 1 and pop_all(edit queue) == [7]
    dead.push(handle)
  }
}

test "swapping the item that was just pushed takes one rollback and one addition, each time" {
  var queue = PriorityQueue<Recorder>.new(Recorder {})
  handles = List.filled_by(10, item => queue.push(item, priority: item))
  for item in each(0, 1, 10)..10 { queue.change_priority(handles[item], 20 + item) }
  var handle = queue.push(100, priority: each(-1, 0, 5, 10, 25, 99))
  before = copy queue.structure()
  for swaps in 1..=3 {
    handle = swap_waiting(edit queue, handle, was: 99 + swaps, now: 100 + swaps)
    expect queue.structure().total_additions() == before.total_additions() + swaps
    expect queue.structure().rollbacks == before.rollbacks + swaps
  }

  expect queue.withdraw(handle) == 103
  expect queue.structure().total_additions() == before.total_additions() + 3
  expect queue.structure().rollbacks == before.rollbacks + 4
}

test "an item that was swapped in is withdrawn with one rollback, though the next was renewed" {
  var queue = PriorityQueue<Recorder>.new(Recorder {})
  two = queue.push(2, priority: 2)
  one = queue.push(1, priority: 1)
  queue.change_priority(two, 3)
  nine = swap_waiting(edit queue, one, was: 1, now: 9)
  before = copy queue.structure()
  expect queue.withdraw(nine) == 9
  expect queue.structure().rollbacks == before.rollbacks + 1
  expect queue.structure().total_additions() == before.total_additions()
  expect queue.lowest_priority() == 3 and queue.structure().items == [2]
}

test "a saved copy keeps its items and their handles, and can take the original's place" {
  var queue = PriorityQueue<Recorder>.new(Recorder {})
  handles = List.filled_by(3, item => queue.push(item, priority: 10 * item))
  expect queue.pop() == 0
  saved = copy queue
  expect queue.withdraw(handles[1]) == 1
  _ = swap_waiting(edit queue, handles[2], was: 2, now: 9)
  expect saved.priority_of(handles[1]) == 10 and saved.priority_of(handles[2]) == 20
  expect saved.structure().items.sorted() == [1, 2]

  queue = saved
  queue.push(3, priority: 30)
  expect queue.withdraw(handles[0]) is none and queue.withdraw(handles[2]) == 2
  expect pop_all(edit queue) == [1, 3]
}

fn change_one(priority: F64, is_popped_first: Bool) {
  var queue = PriorityQueue<Recorder, F64>.new(Recorder {})
  handle = queue.push(1, 0.5)
  if is_popped_first { queue.pop() }
  queue.change_priority(handle, priority)
}

test "a change to NaN panics, even if the item has left" {
  is_popped_first = each(false, true)
  sim.allow_panics(1)
  expect tasks.isolated(() => change_one(0.0, is_popped_first)) succeeds
  expect tasks.isolated(() => change_one(0.0 / 0.0, is_popped_first)) fails tasks.StopReport { .. }
}

type SmallNumber = Int where 0 <= it <= 9
data Round { priorities: List<SmallNumber>, pops: SmallNumber }
data ModelItem { item: Int, priority: Int }

test "a priority queue agrees with a plain list" (rounds: List<Round>) {
  var queue = PriorityQueue<Recorder>.new(Recorder {}), model = List<ModelItem>(), next = 0
  for round in rounds {
    for priority in round.priorities {
      queue.push(next, priority)
      model.push(ModelItem { item: next, priority })
      next += 1
      expect queue.structure().items.sorted() == model.map(waiting => waiting.item)
    }

    for _ in 0..round.pops {
      expect queue.lowest_priority() == model.map(waiting => waiting.priority).min()
      leaving = model.find_min_by(waiting => (waiting.priority, waiting.item))
      expect queue.pop() == leaving.map(at => model.remove(at).item)
      expect queue.structure().items.sorted() == model.map(waiting => waiting.item)
    }

    expect queue.size() == model.size
  }
}

test "a priority queue gives its structure back after any calls" (
  own: List<Int>,
  rounds: List<Round>,
) {
  var queue = PriorityQueue<Recorder>.new(Recorder { items: own })
  for round in rounds {
    for item, priority in round.priorities { queue.push(item, priority) }
    for _ in 0..round.pops { queue.pop() }
    expect queue.structure().items.starts_with(own)
  }

  expect queue.into_structure().items == own
}

// A call's first number picks one of the latest handles, whether or not its item has left.
type Pick = Int where 0 <= it <= 30

type Call =
  | push(List<SmallNumber>)
  | pop
  | change(Pick, SmallNumber)
  | raise(Pick, SmallNumber)
  | withdraw(Pick)
  | swap(Pick)

// Makes the calls on a queue and on a plain list, and compares them after each. The items are
// numbered in the order that they enter, and the list has the priority of each that's waiting. Ties
// go by `turns`, which has the item's own number unless it was swapped in.
fn follow_calls(edit queue: PriorityQueue<Recorder>, calls: [Call]) -> List<Handle> {
  own = copy queue.structure().items
  var handles = List<Handle>(), model = List<Int?>(), turns = List<Int>()
  for call in calls {
    if handles.is_empty() and call is not :push(_) { continue }
    match call {
      :push(priorities) => for priority in priorities {
        handle = queue.push(model.size, priority)
        expect not handles.has(handle)
        handles.push(handle)
        turns.push(model.size)
        model.push(priority)
      }
      :pop => {
        leaving = waiting_in(model).min_by(waiting => (waiting.priority, turns[waiting.item]))?.item
        expect queue.pop() == leaving
        if leaving is some(item) { model[item] = none }
      }
      :change(pick, amount) | :raise(pick, amount) => {
        item = model.size - 1 - pick % model.size
        priority = amount + if call is :raise(_, _) { model[item] else 0 } else { 0 }
        expect queue.change_priority(handles[item], priority) == (model[item] is not none)
        if model[item] is not none { model[item] = priority }
      }
      :withdraw(pick) => {
        item = model.size - 1 - pick % model.size
        expect queue.withdraw(handles[item]) == model[item].map(_ => item)
        model[item] = none
      }
      :swap(pick) => {
        item = model.size - 1 - pick % model.size
        if model[item].take() is some(priority) {
          handle = swap_waiting(edit queue, handles[item], was: item, now: model.size)
          expect not handles.has(handle)
          handles.push(handle)
          turns.push(turns[item])
          model.push(priority)
        } else {
          expect queue.swap(handles[item], model.size) == :not_waiting(model.size)
        }
      }
    }

    expected = waiting_in(model)
    held = queue.structure().items
    expect handles.map(handle => queue.priority_of(handle).map(priority => Int(priority))) == model
    expect queue.lowest_priority() == expected.map(waiting => waiting.priority).min()
    expect queue.size() == expected.size
    expect held.starts_with(own)
      and held[own.size..].sorted() == expected.map(waiting => waiting.item)
  }

  handles
}

fn waiting_in(model: [Int?]) -> List<ModelItem> {
  var waiting = List<ModelItem>()
  for item, entry in model {
    if entry is some(priority) { waiting.push(ModelItem { item, priority }) }
  }

  waiting
}

test "calls with handles agree with a plain list" (own: List<Int>, calls: List<Call>) {
  var queue = PriorityQueue<Recorder>.new(Recorder { items: own })
  _ = follow_calls(edit queue, calls)
  expect queue.into_structure().items == own
}

test "so does a long run that's mostly renewals" (seed: u64) {
  swap_share = each(0, 4)
  var queue = PriorityQueue<Recorder>.new(Recorder {}), rng = random.new(seed)
  calls = List<Call>.filled_by(300, _ => {
    match rng.below(12 + swap_share) {
      0 | 1 => :push([rng.below(10), rng.below(10)])
      2 | 3 => :pop
      4 => :withdraw(rng.below(31))
      5 => :change(rng.below(31), rng.below(10))
      6..=11 => :raise(rng.below(31), rng.below(4))
      else => :swap(rng.below(31))
    }
  })

  _ = follow_calls(edit queue, calls)
}

test "another queue's handle is dead or names a waiting item, and never panics" (
  theirs: List<Call>,
  ours: List<Call>,
) {
  var other = PriorityQueue<Recorder>.new(Recorder {})
  var queue = PriorityQueue<Recorder>.new(Recorder {})
  _ = follow_calls(edit queue, ours)
  for handle in follow_calls(edit other, theirs) {
    size = queue.size()
    is_waiting = queue.priority_of(handle) is not none
    expect queue.change_priority(handle, 5) == is_waiting
    expect (queue.withdraw(handle) is not none) == is_waiting
    expect queue.structure().items.size == queue.size() == size - Int(is_waiting)
  }
}

test "a swap with another queue's handle loses no item, and never panics" (
  theirs: List<Call>,
  ours: List<Call>,
) {
  var other = PriorityQueue<Recorder>.new(Recorder {})
  var queue = PriorityQueue<Recorder>.new(Recorder {})
  _ = follow_calls(edit queue, ours)
  for handle in follow_calls(edit other, theirs) {
    before = queue.structure().items + [-1]
    is_waiting = queue.priority_of(handle) is not none
    outcome = queue.swap(handle, -1)
    expect (outcome is :swapped(_, _)) == is_waiting
    returned = match outcome {
      :swapped(item, _) | :not_waiting(item) => item
    }

    expect (queue.structure().items + [returned]).sorted() == before.sorted()
  }
}

test "no calls change a copy, and each earlier handle reaches its own item there" (
  earlier: List<Call>,
  later: List<Call>,
) {
  var changed = PriorityQueue<Recorder>.new(Recorder {})
  handles = follow_calls(edit changed, [Call.push([5])] + earlier)
  priorities = handles.map(handle => changed.priority_of(handle).map(priority => Int(priority)))
  structure = copy changed.structure()
  var kept = copy changed
  if each(false, true) { swap(edit changed, edit kept) }

  for call in later {
    match call {
      :push(added) => for priority in added { changed.push(-1, priority) }
      :pop => _ = changed.pop()
      :change(pick, priority) | :raise(pick, priority) =>
        _ = changed.change_priority(handles[pick % handles.size], priority)
      :withdraw(pick) => _ = changed.withdraw(handles[pick % handles.size])
      :swap(pick) => _ = changed.swap(handles[pick % handles.size], -1)
    }
  }

  expect kept.structure() == structure
  for item, handle in handles {
    expect kept.priority_of(handle) == priorities[item]
    expect kept.withdraw(handle) == priorities[item].map(_ => item)
    has_stayed = changed.structure().items.has(item)
    expect changed.withdraw(handle) == if has_stayed { item } else { none }
  }
}

test "a swap costs no more than a withdrawal and a push, and its item counts as just pushed" (
  calls: List<Call>,
) {
  var queue = PriorityQueue<Recorder>.new(Recorder {})
  for item, handle in follow_calls(edit queue, calls) {
    priority: Int = queue.priority_of(handle) else continue
    var by_hand = copy queue
    by_hand.withdraw(handle)
    by_hand.push(-1, priority)
    new_handle = swap_waiting(edit queue, handle, was: item, now: -1)
    additions = queue.structure().total_additions()
    expect additions <= by_hand.structure().total_additions()

    expect queue.swap(handle, -2) == :not_waiting(-2)
    _ = swap_waiting(edit queue, new_handle, was: -1, now: -2)
    expect queue.structure().total_additions() == additions + 1
  }
}

fn expect_one_rollback(take queue: PriorityQueue<Recorder>, handle: Handle) {
  var expected = copy queue.structure()
  expected.roll_back()
  expect queue.withdraw(handle) == -1 and queue.structure() == expected
}

test "after any calls, an item that's pushed or swapped in is withdrawn by one rollback alone" (
  calls: List<Call>,
  priority: SmallNumber,
) {
  var queue = PriorityQueue<Recorder>.new(Recorder {})
  for handle in follow_calls(edit queue, calls) {
    var swapping = copy queue
    if swapping.swap(handle, -1) is :swapped(_, newest) { expect_one_rollback(swapping, newest) }
  }

  pushed = queue.push(-1, priority)
  expect_one_rollback(queue, pushed)
}

// Handles mustn't cost a program that ignores them any additions.
table Pattern | additions_before_handles: Int {
  rising      | 38_168
  falling     | 4000
  equal       | 38_168
  scattered   | 21_058
  deadlines   | 38_106
  zigzag      | 21_619
}

test "a priority queue makes a logarithmic number of additions, on average" {
  pattern = each(Pattern.all)
  size = 1000
  pushes = 4 * size
  var queue = PriorityQueue<Recorder>.new(Recorder {}), rng = random.new(1)
  for item in 0..pushes {
    priority = match pattern {
      :rising => item
      :falling => -item
      :equal => 0
      :scattered => rng.below(size)
      :deadlines => item + rng.below(2 * size)
      :zigzag => if item % 2 == 0 { item } else { -item }
    }

    queue.push(item, priority)
    if queue.size() == size { queue.pop() }
  }

  while not queue.is_empty() { queue.pop() }
  expect queue.structure().total_additions() <= 2 * size.bit_width() * pushes
  expect queue.structure().total_additions() <= pattern.additions_before_handles
}

test "renewing the item that's due makes a logarithmic number of additions, on average" {
  size = 500
  var queue = PriorityQueue<Recorder>.new(Recorder {})
  handles = List.filled_by(size, item => queue.push(item, priority: item))
  for turn in 0..4 * size {
    queue.change_priority(handles[turn % size], size + turn)
    expect queue.lowest_priority() == turn + 1
  }

  expect queue.structure().total_additions() <= 2 * size.bit_width() * 5 * size
}

test "withdrawing items oldest first costs what popping them does, and a swap adds one push" {
  size = 200
  swaps_first = each(false, true)
  var queue = PriorityQueue<Recorder>.new(Recorder {})
  var handles = List.filled_by(size, item => queue.push(item, priority: item))
  for item in 0..size {
    if swaps_first {
      handles[item] = swap_waiting(edit queue, handles[item], was: item, now: item)
    }

    expect queue.withdraw(handles[item]) == item
  }

  expect queue.structure().total_additions() <= (2 + Int(swaps_first)) * size
}

test "after any calls, the next item to leave costs a pop to withdraw, and a push more to swap" (
  calls: List<Call>,
) {
  var withdrawing = PriorityQueue<Recorder>.new(Recorder {})
  handles = follow_calls(edit withdrawing, calls)
  var popping = copy withdrawing
  while popping.pop() is some(item) {
    additions = popping.structure().total_additions()
    var swapping = copy withdrawing
    _ = swap_waiting(edit swapping, handles[item], was: item, now: -1)
    expect swapping.structure().total_additions() <= additions + 1
    expect withdrawing.withdraw(handles[item]) == item
    expect withdrawing.structure().total_additions() == additions
  }
}

type CheapCall = pop | withdraw_next | swap_next | renew_next | renew_any

// The calls are made over and over, and an item that leaves is pushed again with a later deadline.
test "any mix of cheap calls makes a logarithmic number of additions, on average" (
  calls: [CheapCall; 4],
  is_in_order: Bool,
) {
  size = 255
  rounds = 100
  var queue = PriorityQueue<Recorder, (Int, Int)>.new(Recorder {}), rng = random.new(1)
  var deadlines = List<Int>.filled_by(size, item => item)
  var handles = List.filled_by(size, item => queue.push(item, (deadlines[item], item)))
  for turn in 0..rounds * calls.size {
    call = calls[turn % calls.size]
    (_, next) = queue.lowest_priority() else panic("every item is pushed again")
    item = if call is :renew_any { rng.below(size) } else { next }
    if call is not :swap_next {
      deadlines[item] += if is_in_order { size } else { rng.below(2 * size) }
    }

    priority = (deadlines[item], item)
    match call {
      :pop | :withdraw_next => {
        left = if call is :pop { queue.pop() } else { queue.withdraw(handles[item]) }
        expect left == item
        handles[item] = queue.push(item, priority)
      }
      :swap_next => {
        :swapped(_, handle) = queue.swap(handles[item], item) else panic("{item} wasn't waiting")
        handles[item] = handle
      }
      :renew_next | :renew_any => expect queue.change_priority(handles[item], priority)
    }
  }

  expect queue.structure().total_additions() - size <= 2 * size.bit_width() * rounds * calls.size
}

test "renewals don't pile up to make one withdrawal cost more than a few times the size" {
  size = 1000
  var queue = PriorityQueue<Recorder>.new(Recorder {})
  handles = List.filled_by(size, item => queue.push(item, priority: -item))
  for item in 0..size - 1 { queue.change_priority(handles[item], item) }
  before = queue.structure().total_additions()
  expect queue.withdraw(handles[size - 1]) == size - 1 and queue.lowest_priority() == 0
  expect queue.structure().total_additions() - before <= 3 * size
}

test "a steady turnover and many renewals need no more memory" {
  var queue = PriorityQueue<Recorder>.new(Recorder {})
  lasting = queue.push(0, priority: 100)
  for time in 0..500 {
    queue.push(1, priority: time)
    passing = queue.push(2, priority: time)
    expect queue.change_priority(lasting, time + 100) and queue.change_priority(passing, time + 5)
    expect queue.pop() == 1 and queue.withdraw(passing) == 2
    expect passing.slot < 3 and queue.line.raised.size <= 3
  }
}

test "many swaps need no more memory" {
  var queue = PriorityQueue<Recorder>.new(Recorder {})
  var handles = List.filled_by(3, item => queue.push(item, priority: item))
  for item in 0..500 {
    handles[item % 3] = swap_waiting(edit queue, handles[item % 3], was: item, now: item + 3)
    expect handles[item % 3].slot < 3 and queue.swap_counts.size <= 3
  }
}
