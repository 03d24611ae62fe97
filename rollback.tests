// Tests that use more than one kind of removal.

import ./helpers { Recorder }

test "a structure can be handed on between a queue, a timeline and a priority queue" {
  var queue = Queue.new(Recorder { items: [100] })
  for item in 1..=3 { queue.push(item) }
  expect queue.pop() == 1

  var recorder = copy queue.structure()
  lifetimes = [Lifetime { item: 7, from: 1, until: 2 }]
  questions = [2, 1].map(at => Question { at, about: () })
  answers = answer_timeline(edit recorder, lifetimes, questions, (held, _) => held.items.sorted())
  expect answers == [[2, 3, 100], [2, 3, 7, 100]]
  expect queue.pop() == 2

  var by_priority = PriorityQueue<Recorder>.new(queue.into_structure())
  expect by_priority.size() == 0 and by_priority.pop() is none
  expect by_priority.structure().items == [100]
}

type Optionals { items: List<Int?> = [] }

Optionals is Undoable {
  fn add(edit self, item: Int?) { @items.push(item) }
  fn roll_back(edit self) { @items.pop() }
}

test "an item that's none is told apart from no item" {
  var queue = Queue.new(Optionals {})
  queue.push(none)
  queue.push(5)
  expect queue.pop() is some(none) and queue.structure().items is [some(5)]
  expect queue.pop() is some(some(5))
  expect queue.pop() is none

  var by_priority = PriorityQueue<Optionals>.new(Optionals {})
  handle = by_priority.push(none, priority: 1)
  expect by_priority.withdraw(handle) is some(none)
  expect by_priority.withdraw(handle) is none
}

type Counter { count: Int = 0 }

Counter is Undoable {
  fn add(edit self, _item: ()) { @count += 1 }
  fn roll_back(edit self) { @count -= 1 }
}

test "items can be (), in a priority queue and on a timeline" {
  var queue = PriorityQueue<Counter>.new(Counter {})
  handles = [10, 20, 30].map(priority => queue.push((), priority))
  expect queue.withdraw(handles[0]) is not none and queue.swap(handles[1], ()) is :swapped(_, _)
  expect queue.size() == 2 and queue.structure().count == 2 and queue.lowest_priority() == 20

  var counter = queue.into_structure()
  lifetimes = [Lifetime { item: (), from: 0, until: 2 }, Lifetime { item: (), from: 1 }]
  questions = [2, 1, -1].map(at => Question { at, about: () })
  counts = answer_timeline(edit counter, lifetimes, questions, (held, _) => held.count)
  expect counts == [1, 2, 0] and counter.count == 0
}
