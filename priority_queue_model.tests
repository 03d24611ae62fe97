// Makes generated runs of calls on a priority queue, and compares it with a plain list.

import random

import ./helpers { Recorder, swap_waiting }
import ./rollback { Handle, PriorityQueue }

pub type SmallNumber = Int where 0 <= it <= 9

// A call's first number picks one of the latest handles, whether or not its item has left.
pub type Pick = Int where 0 <= it <= 30

pub type Call =
  | push(List<SmallNumber>)
  | pop
  | change(Pick, SmallNumber)
  | raise(Pick, SmallNumber)
  | withdraw(Pick)
  | swap(Pick)

// ## The model

data ModelItem {
  handle: Handle,
  // This is none once the item has left.
  priority: Int?,
  // Ties go by this. It's the item's own number, unless the item was swapped in.
  turn: Int,
}

// An item's number is its position in `items`, which has all that ever entered. `own` is what the
// structure held at the start.
data Model { own: List<Int>, items: List<ModelItem> = [] }

fn Model.enter(edit self, handle: Handle, priority: Int, turn: Int) {
  expect @items.all(earlier => earlier.handle != handle)
  @items.push(ModelItem { handle, priority, turn })
}

fn Model.picked(self, pick: Pick) -> Int { @items.size - 1 - pick % @items.size }

fn Model.waiting(self) -> List<Int> {
  List<Int>.filled_by(@items.size, item => item).filter(item => @items[item].priority is not none)
}

fn Model.next_to_leave(self) -> Int? {
  lowest = @lowest_priority()
  @waiting().filter(item => @items[item].priority == lowest).min_by(item => @items[item].turn)
}

fn Model.lowest_priority(self) -> Int? { @items.filter_map(item => item.priority).min() }

fn expect_agreement(queue: PriorityQueue<Recorder>, model: Model) {
  for item in model.items { expect queue.priority_of(item.handle) == item.priority }
  expect queue.lowest_priority() == model.lowest_priority()

  waiting = model.waiting()
  held = queue.structure().items
  expect queue.size() == waiting.size
  expect held.starts_with(model.own) and held[model.own.size..].sorted() == waiting
}

// ## Making each call on both

// Makes the calls on an empty queue and on a model, and compares them after each. Returns every
// handle that was given, so that an item's number is the position of its handle.
pub fn follow_calls(edit queue: PriorityQueue<Recorder>, calls: [Call]) -> List<Handle> {
  var model = Model { own: queue.structure().items }
  for call in calls {
    needs_handle = call is not (:push(_) | :pop)
    if needs_handle and model.items.is_empty() { continue }
    follow_call(edit queue, edit model, call)
    expect_agreement(queue, model)
  }

  model.items.map(item => item.handle)
}

fn follow_call(edit queue: PriorityQueue<Recorder>, edit model: Model, call: Call) {
  match call {
    :push(priorities) => follow_pushes(edit queue, edit model, priorities)
    :pop => follow_pop(edit queue, edit model)
    :change(pick, priority) => follow_change(edit queue, edit model, model.picked(pick), priority)
    :raise(pick, amount) => {
      item = model.picked(pick)
      follow_change(edit queue, edit model, item, (model.items[item].priority else 0) + amount)
    }
    :withdraw(pick) => follow_withdrawal(edit queue, edit model, model.picked(pick))
    :swap(pick) => follow_swap(edit queue, edit model, model.picked(pick))
  }
}

fn follow_pushes(
  edit queue: PriorityQueue<Recorder>,
  edit model: Model,
  priorities: [SmallNumber],
) {
  for priority in priorities {
    item = model.items.size
    model.enter(queue.push(item, priority), priority, turn: item)
    expect_agreement(queue, model)
  }
}

fn follow_pop(edit queue: PriorityQueue<Recorder>, edit model: Model) {
  leaving = model.next_to_leave()
  expect queue.pop() == leaving
  if leaving is some(item) { model.items[item].priority = none }
}

fn follow_change(edit queue: PriorityQueue<Recorder>, edit model: Model, item: Int, priority: Int) {
  edit changed = model.items[item]
  is_waiting = changed.priority is not none
  expect queue.change_priority(changed.handle, priority) == is_waiting
  if is_waiting { changed.priority = priority }
}

fn follow_withdrawal(edit queue: PriorityQueue<Recorder>, edit model: Model, item: Int) {
  edit withdrawn = model.items[item]
  expect queue.withdraw(withdrawn.handle) == withdrawn.priority.map(_ => item)
  withdrawn.priority = none
}

fn follow_swap(edit queue: PriorityQueue<Recorder>, edit model: Model, item: Int) {
  ModelItem { handle, turn, .. } = model.items[item]
  new_item = model.items.size
  if model.items[item].priority.take() is some(priority) {
    model.enter(swap_waiting(edit queue, handle, was: item, now: new_item), priority, turn)
  } else {
    expect queue.swap(handle, new_item) == :not_waiting(new_item)
  }
}

// ## One queue

fn expect_to_follow(own: [Int], calls: [Call]) {
  var queue = PriorityQueue<Recorder>.new(Recorder { items: own })
  _ = follow_calls(edit queue, calls)
  expect queue.into_structure().items == own
}

test "any calls agree with a plain list, and the structure is given back" (
  own: List<Int>,
  calls: List<Call>,
) {
  expect_to_follow(own, calls)
}

// Generated calls seldom have many pops in a row.
test "bursts of pushes and pops agree with a plain list, and the structure is given back" (
  own: List<Int>,
  bursts: List<(List<SmallNumber>, SmallNumber)>,
) {
  var calls = List<Call>()
  for (priorities, pops) in bursts {
    calls.push(:push(priorities))
    calls.grow_by(pops, :pop)
  }

  expect_to_follow(own, calls)
}

test "a long run that's mostly renewals agrees with a plain list" (seed: u64) {
  swap_share = each(0, 4)
  var rng = random.new(seed)
  calls = List<Call>.filled_by(300, _ => {
    match rng.below(12 + swap_share) {
      0 | 1 => :push([rng.below(10), rng.below(10)])
      2 | 3 => :pop
      4 => :withdraw(rng.below(31))
      5 => :change(rng.below(31), rng.below(10))
      6..=11 => :raise(rng.below(31), rng.below(4))
      else => :swap(rng.below(31))
    }
  })

  expect_to_follow([], calls)
}

// ## Other queues and copies

// Returns a queue that has had our calls, and the handles that another gave during theirs.
fn with_foreign_handles(ours: [Call], theirs: [Call]) -> (PriorityQueue<Recorder>, List<Handle>) {
  var queue = PriorityQueue<Recorder>.new(Recorder {})
  var other = PriorityQueue<Recorder>.new(Recorder {})
  _ = follow_calls(edit queue, ours)
  (queue, follow_calls(edit other, theirs))
}

test "another queue's handle is dead or names a waiting item, and never panics" (
  theirs: List<Call>,
  ours: List<Call>,
) {
  var (queue, handles) = with_foreign_handles(ours, theirs)
  for handle in handles {
    size = queue.size()
    is_waiting = queue.priority_of(handle) is not none
    expect queue.change_priority(handle, 5) == is_waiting
    expect (queue.withdraw(handle) is not none) == is_waiting
    expect queue.structure().items.size == queue.size() == size - Int(is_waiting)
  }
}

test "a swap with another queue's handle loses no item, and never panics" (
  theirs: List<Call>,
  ours: List<Call>,
) {
  var (queue, handles) = with_foreign_handles(ours, theirs)
  for handle in handles {
    before = queue.structure().items + [-1]
    is_waiting = queue.priority_of(handle) is not none
    outcome = queue.swap(handle, -1)
    expect (outcome is :swapped(_, _)) == is_waiting
    returned = match outcome {
      :swapped(item, _) | :not_waiting(item) => item
    }

    expect (queue.structure().items + [returned]).sorted() == before.sorted()
  }
}

test "no calls change a copy, and each earlier handle reaches its own item there" (
  earlier: List<Call>,
  later: List<Call>,
) {
  var changed = PriorityQueue<Recorder>.new(Recorder {})
  handles = follow_calls(edit changed, [Call.push([5])] + earlier)
  priorities = handles.map(handle => changed.priority_of(handle).map(priority => Int(priority)))
  structure = copy changed.structure()
  var kept = copy changed
  if each(false, true) { swap(edit changed, edit kept) }

  for call in later {
    match call {
      :push(added) => for priority in added { changed.push(-1, priority) }
      :pop => _ = changed.pop()
      :change(pick, priority) | :raise(pick, priority) =>
        _ = changed.change_priority(handles[pick % handles.size], priority)
      :withdraw(pick) => _ = changed.withdraw(handles[pick % handles.size])
      :swap(pick) => _ = changed.swap(handles[pick % handles.size], -1)
    }
  }

  expect kept.structure() == structure
  for item, handle in handles {
    expect kept.priority_of(handle) == priorities[item]
    expect kept.withdraw(handle) == priorities[item].map(_ => item)
    has_stayed = changed.structure().items.has(item)
    expect changed.withdraw(handle) == if has_stayed { item } else { none }
  }
}
