// Times each kind of removal on a million items. The structure does next to nothing, so the times
// are the package's own.

import random
import rollback { Lifetime, PriorityQueue, Question, Queue, Undoable }

const item_count = 1_000_000

// The running totals of the items that it holds.
type Totals { totals: List<Int> = [0], additions: Int = 0 }

Totals is Undoable {
  fn add(edit self, item: Int) {
    @totals.push(@total() + item)
    @additions += 1
  }

  fn roll_back(edit self) { @totals.pop() }
}

fn Totals.total(self) -> Int { @totals[@totals.size - 1] }

fn report(name: Str, started: MonotonicTime, totals: Totals) {
  elapsed = Clock.monotonic() - started
  per_item = F64(totals.additions) / F64(item_count)
  Console.print("{name}: {elapsed.ms()} ms, {per_item.to_fixed(1)} additions an item")
}

fn time_timeline() {
  var rng = random.new(1), totals = Totals {}
  lifetimes = List.filled_by(item_count, item => {
    (a, b) = (rng.below(item_count), rng.below(item_count))
    Lifetime<Int> { item, from: min(a, b), until: max(a, b) }
  })

  questions = List.filled_by(item_count, _ => Question<()> { at: rng.below(item_count), about: () })
  started = Clock.monotonic()
  answers = rollback.answer_timeline(edit totals, lifetimes, questions, (held, _) => held.total())
  report("timeline", started, totals)

  for index in 0..item_count by 10_000 {
    at = questions[index].at
    alive = lifetimes.filter(life => life.until is some(until) and life.from <= at < until)
    if answers[index] != alive.sum(life => life.item) { panic("a wrong answer") }
  }
}

fn time_queue() {
  started = Clock.monotonic()
  var queue = Queue.new(Totals {})
  for item in 0..item_count {
    queue.push(item)
    if queue.size() > item_count / 4 { queue.pop() }
  }

  while not queue.is_empty() { queue.pop() }
  report("queue", started, queue.structure())
}

fn time_priority_queue(name: Str, priority_of: fn(Int) -> Int) {
  started = Clock.monotonic()
  var queue = PriorityQueue<Totals>.new(Totals {})
  for item in 0..item_count {
    queue.push(item, priority_of(item))
    if queue.size() > item_count / 4 { queue.pop() }
  }

  while not queue.is_empty() { queue.pop() }
  report("priority queue, {name}", started, queue.structure())
}

// Makes as many pushes and renewals together as the others make pushes.
fn time_renewals(name: Str, stride: Int) {
  started = Clock.monotonic()
  var queue = PriorityQueue<Totals>.new(Totals {})
  handles = List.filled_by(item_count / 4, item => queue.push(item, priority: item))
  for turn in handles.size..item_count {
    queue.change_priority(handles[stride * turn % handles.size], turn)
  }

  while not queue.is_empty() { queue.pop() }
  report("priority queue, {name}", started, queue.structure())
}

fn main() {
  var rng = random.new(2)
  time_timeline()
  time_queue()
  time_priority_queue("rising", item => item)
  time_priority_queue("random", _ => rng.below(item_count))
  time_priority_queue("deadlines", item => item + rng.below(item_count / 2))
  time_renewals("renewed when due", stride: 1)
  time_renewals("renewed out of turn", stride: 7919)
}
