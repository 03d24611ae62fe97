import ./helpers { Recorder }

test "a queue's items leave oldest first" {
  var queue = Queue.new(Recorder {})
  for item in [7, 3, 7] { queue.push(item) }
  expect queue.pop() == 7
  queue.push(1)
  expect queue.structure().items.sorted() == [1, 3, 7]
  expect queue.pop() == 3 and queue.pop() == 7 and queue.pop() == 1
  expect queue.is_empty() and queue.pop() is none
}

test "a queue leaves alone what the structure already held" {
  var queue = Queue.new(Recorder { items: [9, 8] })
  expect queue.pop() is none
  for item in 0..3 { queue.push(item) }
  expect queue.pop() == 0
  expect queue.structure().items.starts_with([9, 8])
  expect queue.into_structure().items == [9, 8]
}

type BurstSize = Int where 0 <= it <= 12
data Burst { pushes: BurstSize, pops: BurstSize }

test "a queue agrees with a plain list" (bursts: List<Burst>) {
  var queue = Queue.new(Recorder {}), model = List<Int>(), next = 0
  for burst in bursts {
    for _ in 0..burst.pushes {
      queue.push(next)
      model.push(next)
      next += 1
      expect queue.structure().items.sorted() == model
    }

    for _ in 0..burst.pops {
      expect queue.pop() == if model.is_empty() { none } else { model.remove(0) }
      expect queue.structure().items.sorted() == model
    }

    expect queue.size() == model.size
  }
}

test "a queue gives its structure back after any calls" (own: List<Int>, bursts: List<Burst>) {
  var queue = Queue.new(Recorder { items: own })
  for burst in bursts {
    for item in 0..burst.pushes { queue.push(item) }
    for _ in 0..burst.pops { queue.pop() }
    expect queue.structure().items.starts_with(own)
  }

  expect queue.into_structure().items == own
}

test "no calls change a copy of a queue" (bursts: List<Burst>) {
  var queue = Queue.new(Recorder {})
  for item in 0..3 { queue.push(item) }
  queue.pop()
  queue.push(3)
  var saved = copy queue
  for burst in bursts {
    for item in 0..burst.pushes { queue.push(item) }
    for _ in 0..burst.pops { queue.pop() }
  }

  expect saved.structure().items.sorted() == [1, 2, 3]
  expect saved.pop() == 1 and saved.pop() == 2 and saved.pop() == 3 and saved.is_empty()
}

test "a queue adds each item a logarithmic number of times, whatever the order of calls" (
  bursts: List<Burst>,
) {
  var queue = Queue.new(Recorder {}), next = 0, largest = 0
  for burst in bursts {
    for item in next..next + burst.pushes { queue.push(item) }
    next += burst.pushes
    largest = max(largest, queue.size())
    for _ in 0..burst.pops { queue.pop() }
  }

  while not queue.is_empty() { queue.pop() }
  expect queue.structure().most_additions() <= 2 * largest.bit_width() + 1
}

// Slides a window along, `stride` items at a time. The queue never holds more than `width`.
test "a queue adds each item a logarithmic number of times" {
  width = each(7, 255, 256, 1000)
  stride = each(1, 2, 7)
  var queue = Queue.new(Recorder {})
  for item in 0..4 * width {
    queue.push(item)
    if queue.size() == width {
      for _ in 0..stride { queue.pop() }
    }
  }

  expect queue.structure().most_additions() <= 2 * width.bit_width() + 1
}
