// Makes generated runs of calls on a priority queue, and compares it with a plain list.

import random

import ./helpers { Recorder, swap_waiting }
import ./rollback { Handle, PriorityQueue }

pub type SmallNumber = Int where 0 <= it <= 9
data Round { priorities: List<SmallNumber>, pops: SmallNumber }
data ModelItem { item: Int, priority: Int }

// A call's first number picks one of the latest handles, whether or not its item has left.
pub type Pick = Int where 0 <= it <= 30

pub type Call =
  | push(List<SmallNumber>)
  | pop
  | change(Pick, SmallNumber)
  | raise(Pick, SmallNumber)
  | withdraw(Pick)
  | swap(Pick)

// Makes the calls on a queue and on a plain list, and compares them after each. The items are
// numbered in the order that they enter, and the list has the priority of each that's waiting. Ties
// go by `turns`, which has the item's own number unless it was swapped in.
pub fn follow_calls(edit queue: PriorityQueue<Recorder>, calls: [Call]) -> List<Handle> {
  own = copy queue.structure().items
  var handles = List<Handle>(), model = List<Int?>(), turns = List<Int>()
  for call in calls {
    if handles.is_empty() and call is not :push(_) { continue }
    match call {
      :push(priorities) => for priority in priorities {
        handle = queue.push(model.size, priority)
        expect not handles.has(handle)
        handles.push(handle)
        turns.push(model.size)
        model.push(priority)
      }
      :pop => {
        leaving = waiting_in(model).min_by(waiting => (waiting.priority, turns[waiting.item]))?.item
        expect queue.pop() == leaving
        if leaving is some(item) { model[item] = none }
      }
      :change(pick, amount) | :raise(pick, amount) => {
        item = model.size - 1 - pick % model.size
        priority = amount + if call is :raise(_, _) { model[item] else 0 } else { 0 }
        expect queue.change_priority(handles[item], priority) == (model[item] is not none)
        if model[item] is not none { model[item] = priority }
      }
      :withdraw(pick) => {
        item = model.size - 1 - pick % model.size
        expect queue.withdraw(handles[item]) == model[item].map(_ => item)
        model[item] = none
      }
      :swap(pick) => {
        item = model.size - 1 - pick % model.size
        if model[item].take() is some(priority) {
          handle = swap_waiting(edit queue, handles[item], was: item, now: model.size)
          expect not handles.has(handle)
          handles.push(handle)
          turns.push(turns[item])
          model.push(priority)
        } else {
          expect queue.swap(handles[item], model.size) == :not_waiting(model.size)
        }
      }
    }

    expected = waiting_in(model)
    held = queue.structure().items
    expect handles.map(handle => queue.priority_of(handle).map(priority => Int(priority))) == model
    expect queue.lowest_priority() == expected.map(waiting => waiting.priority).min()
    expect queue.size() == expected.size
    expect held.starts_with(own)
      and held[own.size..].sorted() == expected.map(waiting => waiting.item)
  }

  handles
}

fn waiting_in(model: [Int?]) -> List<ModelItem> {
  var waiting = List<ModelItem>()
  for item, entry in model {
    if entry is some(priority) { waiting.push(ModelItem { item, priority }) }
  }

  waiting
}

test "a priority queue agrees with a plain list" (rounds: List<Round>) {
  var queue = PriorityQueue<Recorder>.new(Recorder {}), model = List<ModelItem>(), next = 0
  for round in rounds {
    for priority in round.priorities {
      queue.push(next, priority)
      model.push(ModelItem { item: next, priority })
      next += 1
      expect queue.structure().items.sorted() == model.map(waiting => waiting.item)
    }

    for _ in 0..round.pops {
      expect queue.lowest_priority() == model.map(waiting => waiting.priority).min()
      leaving = model.find_min_by(waiting => (waiting.priority, waiting.item))
      expect queue.pop() == leaving.map(at => model.remove(at).item)
      expect queue.structure().items.sorted() == model.map(waiting => waiting.item)
    }

    expect queue.size() == model.size
  }
}

test "a priority queue gives its structure back after any calls" (
  own: List<Int>,
  rounds: List<Round>,
) {
  var queue = PriorityQueue<Recorder>.new(Recorder { items: own })
  for round in rounds {
    for item, priority in round.priorities { queue.push(item, priority) }
    for _ in 0..round.pops { queue.pop() }
    expect queue.structure().items.starts_with(own)
  }

  expect queue.into_structure().items == own
}

test "calls with handles agree with a plain list" (own: List<Int>, calls: List<Call>) {
  var queue = PriorityQueue<Recorder>.new(Recorder { items: own })
  _ = follow_calls(edit queue, calls)
  expect queue.into_structure().items == own
}

test "so does a long run that's mostly renewals" (seed: u64) {
  swap_share = each(0, 4)
  var queue = PriorityQueue<Recorder>.new(Recorder {}), rng = random.new(seed)
  calls = List<Call>.filled_by(300, _ => {
    match rng.below(12 + swap_share) {
      0 | 1 => :push([rng.below(10), rng.below(10)])
      2 | 3 => :pop
      4 => :withdraw(rng.below(31))
      5 => :change(rng.below(31), rng.below(10))
      6..=11 => :raise(rng.below(31), rng.below(4))
      else => :swap(rng.below(31))
    }
  })

  _ = follow_calls(edit queue, calls)
}

test "another queue's handle is dead or names a waiting item, and never panics" (
  theirs: List<Call>,
  ours: List<Call>,
) {
  var other = PriorityQueue<Recorder>.new(Recorder {})
  var queue = PriorityQueue<Recorder>.new(Recorder {})
  _ = follow_calls(edit queue, ours)
  for handle in follow_calls(edit other, theirs) {
    size = queue.size()
    is_waiting = queue.priority_of(handle) is not none
    expect queue.change_priority(handle, 5) == is_waiting
    expect (queue.withdraw(handle) is not none) == is_waiting
    expect queue.structure().items.size == queue.size() == size - Int(is_waiting)
  }
}

test "a swap with another queue's handle loses no item, and never panics" (
  theirs: List<Call>,
  ours: List<Call>,
) {
  var other = PriorityQueue<Recorder>.new(Recorder {})
  var queue = PriorityQueue<Recorder>.new(Recorder {})
  _ = follow_calls(edit queue, ours)
  for handle in follow_calls(edit other, theirs) {
    before = queue.structure().items + [-1]
    is_waiting = queue.priority_of(handle) is not none
    outcome = queue.swap(handle, -1)
    expect (outcome is :swapped(_, _)) == is_waiting
    returned = match outcome {
      :swapped(item, _) | :not_waiting(item) => item
    }

    expect (queue.structure().items + [returned]).sorted() == before.sorted()
  }
}

test "no calls change a copy, and each earlier handle reaches its own item there" (
  earlier: List<Call>,
  later: List<Call>,
) {
  var changed = PriorityQueue<Recorder>.new(Recorder {})
  handles = follow_calls(edit changed, [Call.push([5])] + earlier)
  priorities = handles.map(handle => changed.priority_of(handle).map(priority => Int(priority)))
  structure = copy changed.structure()
  var kept = copy changed
  if each(false, true) { swap(edit changed, edit kept) }

  for call in later {
    match call {
      :push(added) => for priority in added { changed.push(-1, priority) }
      :pop => _ = changed.pop()
      :change(pick, priority) | :raise(pick, priority) =>
        _ = changed.change_priority(handles[pick % handles.size], priority)
      :withdraw(pick) => _ = changed.withdraw(handles[pick % handles.size])
      :swap(pick) => _ = changed.swap(handles[pick % handles.size], -1)
    }
  }

  expect kept.structure() == structure
  for item, handle in handles {
    expect kept.priority_of(handle) == priorities[item]
    expect kept.withdraw(handle) == priorities[item].map(_ => item)
    has_stayed = changed.structure().items.has(item)
    expect changed.withdraw(handle) == if has_stayed { item } else { none }
  }
}
