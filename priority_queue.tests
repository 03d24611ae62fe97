// Examples of each of a priority queue's calls. Generated runs are in priority_queue_model.tests,
// counts of additions in priority_queue_costs.tests, and memory in line.tests.

import sim
import tasks

import ./helpers { Recorder, swap_waiting }

fn pop_all(edit queue: PriorityQueue<Recorder>) -> List<Int> {
  var popped = List<Int>()
  while queue.pop() is some(item) { popped.push(item) }
  popped
}

fn push_one(priority: F64) {
  var queue = PriorityQueue<Recorder, F64>.new(Recorder {})
  queue.push(1, priority)
}

fn change_one(priority: F64, is_popped_first: Bool) {
  var queue = PriorityQueue<Recorder, F64>.new(Recorder {})
  handle = queue.push(1, 0.5)
  if is_popped_first { queue.pop() }
  queue.change_priority(handle, priority)
}

// ## Pushes and pops

test "the lowest priority leaves first, and the oldest of those that tie" {
  var queue = PriorityQueue<Recorder>.new(Recorder {})
  queue.push(1, priority: 5)
  queue.push(2, priority: Int.max_value())
  queue.push(3, priority: Int.min_value())
  queue.push(4, priority: 5)
  expect queue.pop() == 3 and queue.lowest_priority() == 5
  queue.push(5, priority: 5)
  expect queue.structure().items.sorted() == [1, 2, 4, 5]
  expect queue.pop() == 1 and queue.pop() == 4 and queue.pop() == 5 and queue.pop() == 2
  expect queue.is_empty() and queue.pop() is none and queue.lowest_priority() is none
}

test "a priority can be of any ordered type" {
  var queue = PriorityQueue<Recorder, (F64, Text)>.new(Recorder {})
  queue.push(1, (0.5, "pear"))
  queue.push(2, (0.5, "fig"))
  queue.push(3, (F64.infinity(), "apple"))
  expect queue.pop() == 2 and queue.pop() == 1 and queue.pop() == 3
}

test "a NaN priority panics" {
  sim.allow_panics(1)
  expect tasks.isolated(() => push_one(0.0)) succeeds
  expect tasks.isolated(() => push_one(0.0 / 0.0)) fails tasks.StopReport { .. }
}

test "a priority queue leaves alone what the structure already held" {
  var queue = PriorityQueue<Recorder>.new(Recorder { items: [9, 8] })
  expect queue.pop() is none
  for item in 0..3 { queue.push(item, priority: item) }
  expect queue.pop() == 0
  expect queue.structure().items.starts_with([9, 8])
  expect queue.into_structure().items == [9, 8]
}

// ## Handles and withdrawals

test "a handle follows its item as that's added again, and dies when it's popped" {
  var queue = PriorityQueue<Recorder>.new(Recorder {}), items = Map<Handle, Int>()
  for round in 0..3 {
    for step in 0..20 {
      item = 20 * round + (7 * step) % 20
      items[queue.push(item, priority: 10 * item)] = item
    }

    expect items.size == 20 * (round + 1)
    while queue.pop() is some(popped) {
      for handle, item in items {
        expect queue.priority_of(handle) == if item > popped { 10 * item } else { none }
      }
    }
  }
}

test "a withdrawn item leaves the queue and the structure at once" {
  var bids = PriorityQueue<Recorder>.new(Recorder {})
  bids.push(40, priority: 30)
  highest = bids.push(90, priority: 10)
  bids.push(70, priority: 20)
  expect bids.withdraw(highest) == 90
  expect bids.structure().items.max() == 70 and bids.size() == 2 and bids.lowest_priority() == 20
  expect bids.withdraw(highest) is none and bids.priority_of(highest) is none
  expect not bids.change_priority(highest, 1)
  expect pop_all(edit bids) == [70, 40]
}

test "a handle names one push, and stays dead when the queue fills again" {
  var queue = PriorityQueue<Recorder>.new(Recorder {})
  first = queue.push(7, priority: 1)
  second = queue.push(7, priority: 2)
  expect first != second and queue.withdraw(second) == 7
  expect queue.structure().items == [7] and queue.lowest_priority() == 1
  expect queue.pop() == 7
  newer = [queue.push(8, priority: 1), queue.push(9, priority: 2)]
  for dead in [first, second] {
    expect not newer.has(dead)
    expect queue.priority_of(dead) is none and queue.withdraw(dead) is none
    expect not queue.change_priority(dead, 5)
  }

  expect pop_all(edit queue) == [8, 9]
}

test "an item that's withdrawn and pushed again gets a new handle, and loses its age" {
  var queue = PriorityQueue<Recorder>.new(Recorder {})
  first = queue.push(1, priority: 5)
  queue.push(2, priority: 5)
  queue.push(3, priority: 5)
  expect queue.withdraw(first) == 1
  again = queue.push(1, priority: 5)
  expect again != first and queue.priority_of(first) is none and queue.withdraw(first) is none
  expect pop_all(edit queue) == [2, 3, 1]
}

// ## Changes of priority

test "a renewed item stays in the structure, and leaves at its new priority" {
  var bids = PriorityQueue<Recorder>.new(Recorder {})
  bids.push(40, priority: 30)
  highest = bids.push(90, priority: 10)
  bids.push(70, priority: 20)
  expect bids.change_priority(highest, 25)
  expect bids.priority_of(highest) == 25 and bids.lowest_priority() == 20
  expect bids.size() == 3 and bids.structure().items.max() == 90
  expect pop_all(edit bids) == [70, 90, 40]
}

test "an item keeps its age when its priority changes" {
  var queue = PriorityQueue<Recorder>.new(Recorder {})
  first = queue.push(1, priority: 1)
  second = queue.push(2, priority: 5)
  third = queue.push(3, priority: 9)
  queue.change_priority(third, 5)
  queue.change_priority(second, 7)
  queue.change_priority(second, 5)
  queue.change_priority(first, 5)
  queue.push(4, priority: 5)
  expect pop_all(edit queue) == [1, 2, 3, 4]
}

test "the two zeros tie as priorities, and a priority may be infinite" {
  var queue = PriorityQueue<Recorder, F64>.new(Recorder {})
  queue.push(1, 0.0)
  queue.push(2, -0.0)
  third = queue.push(3, F64.infinity())
  queue.push(4, -F64.infinity())
  expect queue.change_priority(third, -0.0)
  expect queue.pop() == 4 and queue.pop() == 1 and queue.pop() == 2 and queue.pop() == 3
  expect queue.pop() is none
}

test "changes and withdrawals leave alone what the structure already held" {
  var queue = PriorityQueue<Recorder>.new(Recorder { items: [100] })
  first = queue.push(1, priority: 10)
  second = queue.push(2, priority: 20)
  third = queue.push(3, priority: 30)
  expect queue.change_priority(first, 40) and queue.lowest_priority() == 20
  expect queue.change_priority(first, 15) and queue.lowest_priority() == 15
  expect queue.change_priority(third, 5) and queue.withdraw(second) == 2
  expect queue.structure().items[0] == 100 and queue.structure().items.sorted() == [1, 3, 100]
  expect queue.pop() == 3
  expect queue.into_structure().items == [100]
}

test "a change to NaN panics, even if the item has left" {
  is_popped_first = each(false, true)
  sim.allow_panics(1)
  expect tasks.isolated(() => change_one(0.0, is_popped_first)) succeeds
  expect tasks.isolated(() => change_one(0.0 / 0.0, is_popped_first)) fails tasks.StopReport { .. }
}

// ## Swaps

test "a swap replaces an item in the queue and the structure, at the same priority" {
  var bids = PriorityQueue<Recorder>.new(Recorder {})
  bids.push(40, priority: 30)
  mistaken = bids.push(90, priority: 10)
  bids.push(70, priority: 20)
  corrected = swap_waiting(edit bids, mistaken, was: 90, now: 60)
  expect bids.priority_of(corrected) == 10
  expect bids.structure().items.max() == 70 and bids.size() == 3 and bids.lowest_priority() == 10
  expect pop_all(edit bids) == [60, 70, 40]
}

test "an item that's swapped in takes over the old one's age" {
  var queue = PriorityQueue<Recorder>.new(Recorder {})
  first = queue.push(1, priority: 5)
  second = queue.push(2, priority: 5)
  queue.push(3, priority: 5)
  _ = swap_waiting(edit queue, second, was: 2, now: 8)
  _ = swap_waiting(edit queue, first, was: 1, now: 9)
  queue.push(4, priority: 5)
  expect pop_all(edit queue) == [9, 8, 3, 4]
}

test "an item that's swapped in takes over a priority that was changed" {
  var queue = PriorityQueue<Recorder>.new(Recorder {})
  queue.push(1, priority: 1)
  renewed = queue.push(2, priority: 5)
  queue.push(3, priority: 9)
  queue.change_priority(renewed, 9)
  seven = swap_waiting(edit queue, renewed, was: 2, now: 7)
  expect queue.priority_of(seven) == 9
  queue.push(4, priority: 6)
  expect pop_all(edit queue) == [1, 4, 7, 3]
}

test "a swap's handle can swap, change and withdraw the new item" {
  var queue = PriorityQueue<Recorder>.new(Recorder { items: [100] })
  one = queue.push(1, priority: 10)
  two = queue.push(2, priority: 20)
  three = swap_waiting(edit queue, one, was: 1, now: 3)
  four = swap_waiting(edit queue, three, was: 3, now: 4)
  expect queue.structure().items[0] == 100 and queue.structure().items.sorted() == [2, 4, 100]
  expect queue.change_priority(four, 20) and queue.pop() == 4
  five = swap_waiting(edit queue, two, was: 2, now: 5)
  expect queue.withdraw(five) == 5
  expect queue.into_structure().items == [100]
}

test "swapping an item that has left changes nothing, and gives the new one back" {
  var queue = PriorityQueue<Recorder>.new(Recorder {})
  popped = queue.push(1, priority: 1)
  withdrawn = queue.push(2, priority: 2)
  queue.push(3, priority: 3)
  expect queue.pop() == 1 and queue.withdraw(withdrawn) == 2
  before = copy queue.structure()
  expect queue.swap(popped, 8) == :not_waiting(8) and queue.swap(withdrawn, 9) == :not_waiting(9)
  expect queue.structure() == before and before.items == [3]
}

test "a handle is dead for good once its item is swapped out, even for an equal one" {
  var queue = PriorityQueue<Recorder>.new(Recorder {}), dead = List<Handle>()
  for _ in 0..3 {
    var handle = queue.push(7, priority: 1)
    for _ in 0..3 {
      dead.push(handle)
      handle = swap_waiting(edit queue, handle, was: 7, now: 7)
      for stale in dead {
        expect stale != handle and queue.priority_of(stale) is none
        expect not queue.change_priority(stale, 5) and queue.withdraw(stale) is none
        expect queue.swap(stale, 8) == :not_waiting(8)
      }
    }

    expect queue.priority_of(handle) == 1 and pop_all(edit queue) == [7]
    dead.push(handle)
  }
}

// ## Copies

test "a saved copy keeps its items and their handles, and can take the original's place" {
  var queue = PriorityQueue<Recorder>.new(Recorder {})
  handles = List.filled_by(3, item => queue.push(item, priority: 10 * item))
  expect queue.pop() == 0
  saved = copy queue
  expect queue.withdraw(handles[1]) == 1
  _ = swap_waiting(edit queue, handles[2], was: 2, now: 9)
  expect saved.priority_of(handles[1]) == 10 and saved.priority_of(handles[2]) == 20
  expect saved.structure().items.sorted() == [1, 2]

  queue = saved
  queue.push(3, priority: 30)
  expect queue.withdraw(handles[0]) is none and queue.withdraw(handles[2]) == 2
  expect pop_all(edit queue) == [1, 3]
}
