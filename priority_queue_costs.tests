// Counts the additions and rollbacks that a priority queue makes. test/costs.stet does that at
// large sizes.

import random

import ./helpers { Recorder, swap_waiting }
import ./priority_queue_model { Call, SmallNumber, follow_calls }
import ./rollback { Handle, PriorityQueue }
import ./test/support/patterns { Pattern }

// Returns a queue of the items `0..size`, each at its own number, and their handles.
fn rising_queue(size: Size) -> (PriorityQueue<Recorder>, List<Handle>) {
  var queue = PriorityQueue<Recorder>.new(Recorder {})
  handles = List.filled_by(size, item => queue.push(item, priority: item))
  (queue, handles)
}

// This and the next two do the least possible work on a copy of the structure, and expect the queue
// to have done the same. A Recorder counts its calls, so any more work would make the two differ.
fn push_with_one_addition(edit queue: PriorityQueue<Recorder>, item: Int, priority: Int) -> Handle {
  var expected = copy queue.structure()
  expected.add(item)
  handle = queue.push(item, priority)
  expect queue.structure() == expected
  handle
}

fn withdraw_with_one_rollback(edit queue: PriorityQueue<Recorder>, handle: Handle, item: Int) {
  var expected = copy queue.structure()
  expected.roll_back()
  expect queue.withdraw(handle) == item and queue.structure() == expected
}

fn swap_with_one_of_each(
  edit queue: PriorityQueue<Recorder>,
  handle: Handle,
  was: Int,
  now: Int,
) -> Handle {
  var expected = copy queue.structure()
  expected.roll_back()
  expected.add(now)
  new_handle = swap_waiting(edit queue, handle, was, now)
  expect queue.structure() == expected
  new_handle
}

// ## The item that was just pushed or swapped in

test "withdrawing the item that was just pushed takes one rollback and no addition" {
  var (queue, handles) = rising_queue(10)
  for item in each(0, 1, 10)..10 { queue.change_priority(handles[item], 20 + item) }
  handle = push_with_one_addition(edit queue, 99, priority: each(-1, 0, 5, 10, 25, 99))
  withdraw_with_one_rollback(edit queue, handle, 99)
}

test "swapping the item that was just pushed takes one rollback and one addition, each time" {
  var (queue, handles) = rising_queue(10)
  for item in each(0, 1, 10)..10 { queue.change_priority(handles[item], 20 + item) }
  var handle = queue.push(100, priority: each(-1, 0, 5, 10, 25, 99))
  for item in 100..103 {
    handle = swap_with_one_of_each(edit queue, handle, was: item, now: item + 1)
  }

  withdraw_with_one_rollback(edit queue, handle, 103)
}

test "an item that was swapped in is withdrawn with one rollback, though the next was renewed" {
  var queue = PriorityQueue<Recorder>.new(Recorder {})
  two = queue.push(2, priority: 2)
  one = queue.push(1, priority: 1)
  queue.change_priority(two, 3)
  nine = swap_waiting(edit queue, one, was: 1, now: 9)
  withdraw_with_one_rollback(edit queue, nine, 9)
  expect queue.lowest_priority() == 3 and queue.structure().items == [2]
}

test "after any calls, an item that's pushed or swapped in is withdrawn by one rollback alone" (
  calls: List<Call>,
  priority: SmallNumber,
) {
  var queue = PriorityQueue<Recorder>.new(Recorder {})
  for handle in follow_calls(edit queue, calls) {
    var swapping = copy queue
    if swapping.swap(handle, -1) is :swapped(_, newest) {
      withdraw_with_one_rollback(edit swapping, newest, -1)
    }
  }

  pushed = queue.push(-1, priority)
  withdraw_with_one_rollback(edit queue, pushed, -1)
}

test "a swap costs no more than a withdrawal and a push, and its item counts as just pushed" (
  calls: List<Call>,
) {
  var queue = PriorityQueue<Recorder>.new(Recorder {})
  for item, handle in follow_calls(edit queue, calls) {
    priority: Int = queue.priority_of(handle) else continue
    var by_hand = copy queue
    by_hand.withdraw(handle)
    by_hand.push(-1, priority)
    new_handle = swap_waiting(edit queue, handle, was: item, now: -1)
    additions = queue.structure().total_additions()
    expect additions <= by_hand.structure().total_additions()

    expect queue.swap(handle, -2) == :not_waiting(-2)
    _ = swap_waiting(edit queue, new_handle, was: -1, now: -2)
    expect queue.structure().total_additions() == additions + 1
  }
}

// ## The item that's next to leave

test "withdrawing items oldest first costs what popping them does, and a swap adds one push" {
  size = 200
  swaps_first = each(false, true)
  var (queue, handles) = rising_queue(size)
  for item in 0..size {
    if swaps_first {
      handles[item] = swap_waiting(edit queue, handles[item], was: item, now: item)
    }

    expect queue.withdraw(handles[item]) == item
  }

  expect queue.structure().total_additions() <= (2 + Int(swaps_first)) * size
}

test "after any calls, the next item to leave costs a pop to withdraw, and a push more to swap" (
  calls: List<Call>,
) {
  var withdrawing = PriorityQueue<Recorder>.new(Recorder {})
  handles = follow_calls(edit withdrawing, calls)
  var popping = copy withdrawing
  while popping.pop() is some(item) {
    additions = popping.structure().total_additions()
    var swapping = copy withdrawing
    _ = swap_waiting(edit swapping, handles[item], was: item, now: -1)
    expect swapping.structure().total_additions() <= additions + 1
    expect withdrawing.withdraw(handles[item]) == item
    expect withdrawing.structure().total_additions() == additions
  }
}

test "renewals don't pile up to make one withdrawal cost more than a few times the size" {
  size = 1000
  var queue = PriorityQueue<Recorder>.new(Recorder {})
  handles = List.filled_by(size, item => queue.push(item, priority: -item))
  for item in 0..size - 1 { queue.change_priority(handles[item], item) }
  before = queue.structure().total_additions()
  expect queue.withdraw(handles[size - 1]) == size - 1 and queue.lowest_priority() == 0
  expect queue.structure().total_additions() - before <= 3 * size
}

// ## Averages over long runs

// What the next test makes today. Its bound is loose, so these catch a change that adds a few more.
table measured_additions(pattern: Pattern) -> Int {
  :rising    => 38_168
  :falling   => 4000
  :equal     => 38_168
  :scattered => 21_058
  :deadlines => 38_106
  :zigzag    => 21_619
  :ruler     => 25_656
}

test "a priority queue makes a logarithmic number of additions, on average" {
  pattern = each(Pattern.all)
  size = 1000
  pushes = 4 * size
  var queue = PriorityQueue<Recorder>.new(Recorder {}), rng = random.new(1)
  for item in 0..pushes {
    queue.push(item, pattern.priority_of(item, pushes, spread: size, edit rng))
    if queue.size() == size { queue.pop() }
  }

  while not queue.is_empty() { queue.pop() }
  expect queue.structure().total_additions() <= 2 * size.bit_width() * pushes
  expect queue.structure().total_additions() <= measured_additions(pattern)
}

test "renewing the item that's due makes a logarithmic number of additions, on average" {
  size = 500
  var (queue, handles) = rising_queue(size)
  for turn in 0..4 * size {
    queue.change_priority(handles[turn % size], size + turn)
    expect queue.lowest_priority() == turn + 1
  }

  expect queue.structure().total_additions() <= 2 * size.bit_width() * 5 * size
}

type CheapCall = pop | withdraw_next | swap_next | renew_next | renew_any

// The calls are made over and over, and an item that leaves is pushed again with a later deadline.
test "any mix of cheap calls makes a logarithmic number of additions, on average" (
  calls: [CheapCall; 4],
  is_in_order: Bool,
) {
  size = 255
  rounds = 100
  var queue = PriorityQueue<Recorder, (Int, Int)>.new(Recorder {}), rng = random.new(1)
  var deadlines = List<Int>.filled_by(size, item => item)
  var handles = List.filled_by(size, item => queue.push(item, (deadlines[item], item)))
  for turn in 0..rounds * calls.size {
    call = calls[turn % calls.size]
    (_, next) = queue.lowest_priority() else panic("every item is pushed again")
    item = if call is :renew_any { rng.below(size) } else { next }
    if call is not :swap_next {
      deadlines[item] += if is_in_order { size } else { rng.below(2 * size) }
    }

    priority = (deadlines[item], item)
    match call {
      :pop | :withdraw_next => {
        left = if call is :pop { queue.pop() } else { queue.withdraw(handles[item]) }
        expect left == item
        handles[item] = queue.push(item, priority)
      }
      :swap_next => {
        :swapped(_, handle) = queue.swap(handles[item], item) else panic("{item} wasn't waiting")
        handles[item] = handle
      }
      :renew_next | :renew_any => expect queue.change_priority(handles[item], priority)
    }
  }

  expect queue.structure().total_additions() - size <= 2 * size.bit_width() * rounds * calls.size
}
