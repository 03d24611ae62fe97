import random
import sim
import tasks

import ./helpers { Recorder }

test "the lowest priority leaves first, and the oldest of those that tie" {
  var queue = PriorityQueue<Recorder>.new(Recorder {})
  queue.push(1, priority: 5)
  queue.push(2, priority: Int.max_value())
  queue.push(3, priority: Int.min_value())
  queue.push(4, priority: 5)
  expect queue.pop() == 3 and queue.lowest_priority() == 5
  queue.push(5, priority: 5)
  expect queue.structure().items.sorted() == [1, 2, 4, 5]
  expect queue.pop() == 1 and queue.pop() == 4 and queue.pop() == 5 and queue.pop() == 2
  expect queue.is_empty() and queue.pop() is none and queue.lowest_priority() is none
}

test "a priority can be of any ordered type" {
  var queue = PriorityQueue<Recorder, (F64, Text)>.new(Recorder {})
  queue.push(1, (0.5, "pear"))
  queue.push(2, (0.5, "fig"))
  queue.push(3, (F64.infinity(), "apple"))
  expect queue.pop() == 2 and queue.pop() == 1 and queue.pop() == 3
}

fn push_one(priority: F64) {
  var queue = PriorityQueue<Recorder, F64>.new(Recorder {})
  queue.push(1, priority)
}

test "a NaN priority panics" {
  sim.allow_panics(1)
  expect tasks.isolated(() => push_one(0.0)) succeeds
  expect tasks.isolated(() => push_one(0.0 / 0.0)) fails tasks.StopReport { .. }
}

test "a priority queue leaves alone what the structure already held" {
  var queue = PriorityQueue<Recorder>.new(Recorder { items: [9, 8] })
  expect queue.pop() is none
  for item in 0..3 { queue.push(item, priority: item) }
  expect queue.pop() == 0
  expect queue.structure().items.starts_with([9, 8])
  expect queue.into_structure().items == [9, 8]
}

test "a handle follows its item as that's added again, and dies when it's popped" {
  var queue = PriorityQueue<Recorder>.new(Recorder {}), items = Map<Handle, Int>()
  for round in 0..3 {
    for step in 0..20 {
      item = 20 * round + (7 * step) % 20
      items[queue.push(item, priority: 10 * item)] = item
    }

    expect items.size == 20 * (round + 1)
    while queue.pop() is some(popped) {
      for handle, item in items {
        expect queue.priority_of(handle) == if item > popped { 10 * item } else { none }
      }
    }
  }
}

fn pop_all(edit queue: PriorityQueue<Recorder>) -> List<Int> {
  var popped = List<Int>()
  while queue.pop() is some(item) { popped.push(item) }
  popped
}

test "a withdrawn item leaves the queue and the structure at once" {
  var bids = PriorityQueue<Recorder>.new(Recorder {})
  bids.push(40, priority: 30)
  highest = bids.push(90, priority: 10)
  bids.push(70, priority: 20)
  expect bids.withdraw(highest) == 90
  expect bids.structure().items.max() == 70 and bids.size() == 2 and bids.lowest_priority() == 20
  expect bids.withdraw(highest) is none and bids.priority_of(highest) is none
  expect pop_all(edit bids) == [70, 40]
}

test "a handle names one push, and stays dead when the queue fills again" {
  var queue = PriorityQueue<Recorder>.new(Recorder {})
  first = queue.push(7, priority: 1)
  second = queue.push(7, priority: 2)
  expect first != second and queue.withdraw(second) == 7
  expect queue.structure().items == [7] and queue.lowest_priority() == 1
  expect queue.pop() == 7
  newer = [queue.push(8, priority: 1), queue.push(9, priority: 2)]
  for dead in [first, second] {
    expect not newer.has(dead)
    expect queue.priority_of(dead) is none and queue.withdraw(dead) is none
  }

  expect pop_all(edit queue) == [8, 9]
}

test "withdrawing the item that was just pushed takes one rollback and no addition" {
  var queue = PriorityQueue<Recorder>.new(Recorder {})
  for item in 0..10 { queue.push(item, priority: item) }
  handle = queue.push(99, priority: each(-1, 0, 5, 10))
  expect queue.withdraw(handle) == 99
  expect queue.structure().total_additions() == 11 and queue.structure().rollbacks == 1
}

type SmallNumber = Int where 0 <= it <= 9
data Round { priorities: List<SmallNumber>, pops: SmallNumber }
data ModelItem { item: Int, priority: Int }

test "a priority queue agrees with a plain list" (rounds: List<Round>) {
  var queue = PriorityQueue<Recorder>.new(Recorder {}), model = List<ModelItem>(), next = 0
  for round in rounds {
    for priority in round.priorities {
      queue.push(next, priority)
      model.push(ModelItem { item: next, priority })
      next += 1
      expect queue.structure().items.sorted() == model.map(waiting => waiting.item)
    }

    for _ in 0..round.pops {
      expect queue.lowest_priority() == model.map(waiting => waiting.priority).min()
      leaving = model.find_min_by(waiting => (waiting.priority, waiting.item))
      expect queue.pop() == leaving.map(at => model.remove(at).item)
      expect queue.structure().items.sorted() == model.map(waiting => waiting.item)
    }

    expect queue.size() == model.size
  }
}

test "a priority queue gives its structure back after any calls" (
  own: List<Int>,
  rounds: List<Round>,
) {
  var queue = PriorityQueue<Recorder>.new(Recorder { items: own })
  for round in rounds {
    for item, priority in round.priorities { queue.push(item, priority) }
    for _ in 0..round.pops { queue.pop() }
    expect queue.structure().items.starts_with(own)
  }

  expect queue.into_structure().items == own
}

type Pattern = rising | falling | equal | scattered | deadlines | zigzag

test "a priority queue makes a logarithmic number of additions, on average" {
  pattern = each(Pattern.all)
  size = 1000
  pushes = 4 * size
  var queue = PriorityQueue<Recorder>.new(Recorder {}), rng = random.new(1)
  for item in 0..pushes {
    priority = match pattern {
      :rising => item
      :falling => -item
      :equal => 0
      :scattered => rng.below(size)
      :deadlines => item + rng.below(2 * size)
      :zigzag => if item % 2 == 0 { item } else { -item }
    }

    queue.push(item, priority)
    if queue.size() == size { queue.pop() }
  }

  while not queue.is_empty() { queue.pop() }
  expect queue.structure().total_additions() <= 2 * size.bit_width() * pushes
}
