// A priority queue uses its line's slots again, so what it keeps for each slot or position doesn't
// grow with the number of calls. These tests read private fields to check that.

import ./helpers { Recorder, swap_waiting }

test "a steady turnover and many renewals need no more memory" {
  var queue = PriorityQueue<Recorder>.new(Recorder {})
  lasting = queue.push(0, priority: 100)
  for time in 0..500 {
    queue.push(1, priority: time)
    passing = queue.push(2, priority: time)
    expect queue.change_priority(lasting, time + 100) and queue.change_priority(passing, time + 5)
    expect queue.pop() == 1 and queue.withdraw(passing) == 2
    expect passing.slot < 3 and queue.line.raised.size <= 3
  }
}

test "many swaps need no more memory" {
  var queue = PriorityQueue<Recorder>.new(Recorder {})
  var handles = List.filled_by(3, item => queue.push(item, priority: item))
  for item in 0..500 {
    handles[item % 3] = swap_waiting(edit queue, handles[item % 3], was: item, now: item + 3)
    expect handles[item % 3].slot < 3 and queue.swap_counts.size <= 3
  }
}
