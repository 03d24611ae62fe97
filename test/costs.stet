// Runs each kind of removal at a large size, in a built program, and checks what it costs.
//
// Additions are counted. Other work can only be timed, so one large run is set against as many
// small ones as make the same number of items. If anything were quadratic, the large run would take
// up to 256 times as long as those.

import random
import rollback { Lifetime, PriorityQueue, Question, Queue, Undoable }

import ./support/patterns { Pattern }

const small_size = 512
const large_size = 256 * small_size

// The logarithm and the cache account for up to 4 of this, and the rest is for a busy machine.
const allowed_slowdown = 16
const allowed_pause = 100ms

// Calls with handles are held to a fixed time instead, which is many times what they need.
const lease_count = 100_000
const call_count = 1_000_000
const time_limit = 10s

// Items are numbered from 0. It keeps their running totals, and counts each one's additions.
type Tally { totals: List<Int>, times_added: List<Int>, rollbacks: Int = 0 }

fn Tally.new(item_count: Int) -> Tally {
  Tally { totals: [0], times_added: List.filled(item_count, 0) }
}

fn Tally.total(self) -> Int { @totals[@totals.size - 1] }

fn Tally.additions(self) -> Int { @times_added.sum() }

Tally is Undoable {
  fn add(edit self, item: Int) {
    @totals.push(@total() + item)
    @times_added[item] += 1
  }

  fn roll_back(edit self) {
    @totals.pop()
    @rollbacks += 1
  }
}

fn check(holds: Bool, complaint: Str) {
  if holds { return }

  // A built program's panic doesn't show its values.
  Console.print(complaint)
  panic("a check failed")
}

// How a queue's size changes, as its items are pushed. It's drained at the end.
type Shape = full | sliding | growing | sawtooth | nested_bursts

fn Shape.pops_after(self, pushed: Int, item_count: Int) -> Int {
  match self {
    :full => 0
    :sliding => Int(pushed > item_count / 4)
    :growing => pushed % 2
    :sawtooth => if pushed % (item_count / 4) == 0 { item_count / 8 + 1 } else { 0 }
    :nested_bursts => if pushed > item_count / 4 { (1 << pushed.trailing_zeros()) / 16 } else { 0 }
  }
}

fn run_queue(shape: Shape, item_count: Int) {
  var queue = Queue.new(Tally.new(item_count)), total = 0
  for item in 0..item_count {
    queue.push(item)
    total += item
    for _ in 0..shape.pops_after(item + 1, item_count) { total -= queue.pop() else 0 }
    check(queue.structure().total() == total, "the structure holds the wrong items")
  }

  while queue.pop() is some(item) { total -= item }
  check(total == 0 == queue.structure().total(), "an item was lost")
  most = queue.structure().times_added.max() else 0
  check(most <= 2 * item_count.bit_width() + 1, "an item was added too often")
}

fn run_priority_queue(shape: Shape, pattern: Pattern, item_count: Int) {
  var queue = PriorityQueue<Tally>.new(Tally.new(item_count)), total = 0, rng = random.new(1)
  for item in 0..item_count {
    queue.push(item, pattern.priority_of(item, item_count, spread: item_count, edit rng))
    total += item
    check(queue.lowest_priority() is not none, "there's no lowest priority")
    for _ in 0..shape.pops_after(item + 1, item_count) { total -= queue.pop() else 0 }
    check(queue.structure().total() == total, "the structure holds the wrong items")
  }

  while queue.pop() is some(item) { total -= item }
  check(total == 0 == queue.structure().total(), "an item was lost")
  additions = queue.structure().additions()
  check(additions <= 2 * item_count.bit_width() * item_count, "there were too many additions")
}

fn renew_and_drain() {
  var queue = PriorityQueue<Tally>.new(Tally.new(lease_count)), popped = List<Int>()
  handles = List.filled_by(lease_count, item => queue.push(item, priority: item))
  for turn in 0..call_count {
    queue.change_priority(handles[7919 * turn % lease_count], lease_count + turn)
  }

  while queue.pop() is some(item) { popped.push(item) }
  check(popped.starts_with([0, 7919, 15_838]) and popped.last() == 92_081, "the ends are wrong")
  check(popped == List.filled_by(lease_count, turn => 7919 * turn % lease_count), "a pop is wrong")
  calls = call_count + 2 * lease_count
  check(queue.structure().additions() <= 40 * calls, "there were too many additions")
}

fn push_and_withdraw() {
  var queue = PriorityQueue<Tally>.new(Tally.new(call_count))
  for item in 0..lease_count { queue.push(item, priority: item) }
  for item in 0..call_count {
    handle = queue.push(item, priority: 50_000)
    check(queue.withdraw(handle) == item, "the wrong item was withdrawn")
  }

  check(queue.structure().additions() == lease_count + call_count, "a withdrawal made additions")
  check(queue.structure().rollbacks == call_count, "a withdrawal didn't take one rollback")
  check(queue.size() == lease_count and queue.lowest_priority() == 0, "the queue has changed")
}

fn push_and_swap() {
  last = lease_count + call_count
  var queue = PriorityQueue<Tally>.new(Tally.new(last + 1))
  for item in 0..lease_count { queue.push(item, priority: item) }
  var handle = queue.push(lease_count, priority: 50_000)
  for item in lease_count..last {
    :swapped(left, new_handle) = queue.swap(handle, item + 1) else panic("a swap was refused")
    check(left == item, "the wrong item was swapped")
    handle = new_handle
  }

  additions = queue.structure().additions() - (lease_count + 1)
  check(additions == call_count, "a swap didn't take one addition")
  check(queue.structure().rollbacks == call_count, "a swap didn't take one rollback")
  for item in 0..lease_count {
    check(queue.pop() == item, "a pop is wrong")
    if item == 50_000 { check(queue.pop() == last, "the new item lost its turn") }
  }

  check(queue.is_empty(), "an item was repeated")
}

fn withdraw_oldest_first(priority_of: fn(Int) -> Int) {
  var queue = PriorityQueue<Tally>.new(Tally.new(lease_count))
  handles = List.filled_by(lease_count, item => queue.push(item, priority_of(item)))
  var total = queue.structure().total()
  for item, handle in handles {
    check(queue.withdraw(handle) == item, "the wrong item was withdrawn")
    total -= item
    check(queue.structure().total() == total, "the structure holds the wrong items")
  }

  additions = queue.structure().additions() - lease_count
  check(additions <= 40 * lease_count, "there were too many additions")
}

// A Tally has no negative items, so those that are swapped in count down from `last`.
fn swap_and_withdraw_oldest() {
  last = lease_count + 2 * call_count
  var queue = PriorityQueue<Tally>.new(Tally.new(last + 1))
  var handles = List.filled_by(lease_count, item => queue.push(item, priority: item))
  for item in 0..call_count {
    handles.push(queue.push(lease_count + item, priority: lease_count + item))
    :swapped(left, handle) = queue.swap(handles[item], last - item) else panic("a swap was refused")
    check(left == item, "the wrong item was swapped")
    (rollbacks, held) = (queue.structure().rollbacks, queue.structure().totals.size)
    check(queue.withdraw(handle) == last - item, "the wrong item was withdrawn")
    check(queue.structure().rollbacks == rollbacks + 1, "a withdrawal didn't take one rollback")
    check(queue.structure().totals.size == held - 1, "a withdrawal made additions")
  }

  additions = queue.structure().additions() - lease_count
  check(additions <= 40 * 3 * call_count, "there were too many additions")
  check(queue.size() == lease_count and queue.lowest_priority() == call_count, "the queue is wrong")
}

fn swap_and_withdraw_above_renewal() {
  (first, second) = (lease_count, lease_count + 1)
  var queue = PriorityQueue<Tally>.new(Tally.new(lease_count + 2))
  handles = List.filled_by(lease_count, item => queue.push(item, priority: item))
  pushed = queue.push(first, priority: -1)
  queue.change_priority(handles[0], lease_count)
  before_swap = queue.structure().additions()
  :swapped(_, handle) = queue.swap(pushed, second) else panic("a swap was refused")
  (additions, rollbacks) = (queue.structure().additions(), queue.structure().rollbacks)
  check(additions - before_swap <= lease_count + 1, "the swap made too many additions")

  check(queue.withdraw(handle) == second, "the wrong item was withdrawn")
  check(queue.structure().additions() == additions, "the withdrawal made additions")
  check(queue.structure().rollbacks == rollbacks + 1, "the withdrawal didn't take one rollback")
  check(queue.lowest_priority() == 1, "the lowest priority was wrong")
  for turn in 1..=lease_count { check(queue.pop() == turn % lease_count, "a pop is wrong") }
  check(queue.is_empty(), "an item was repeated")
}

// Which lease is renewed next.
type Choice = in_turn | in_reverse | scattered | same | ruler

fn Choice.item_at(self, turn: Int, size: Int, edit rng: random.Rng) -> Int {
  match self {
    :in_turn => turn % size
    :in_reverse => size - 1 - turn % size
    :scattered => rng.below(size)
    :same => 0
    :ruler => (turn + (1 << (turn + 1).trailing_zeros())) % size
  }
}

// How far its deadline moves.
type Delay = unchanged | short | any_length | long

fn Delay.length(self, size: Int, edit rng: random.Rng) -> Int {
  match self {
    :unchanged => 0
    :short => 2
    :any_length => rng.below(size) >> rng.below(size.bit_width())
    :long => size
  }
}

// Every so many turns the first lease is popped. It's pushed again when it would have been renewed.
fn mix_calls(size: Int, choice: Choice, delay: Delay, turns_between_pops: Int) {
  var queue = PriorityQueue<Tally>.new(Tally.new(size)), rng = random.new(1)
  var deadlines = List<Int>.filled_by(size, item => item), total = deadlines.sum()
  var handles = List.filled_by(size, item => queue.push(item, priority: item))
  turns = 3 * lease_count
  for turn in 0..turns {
    item = choice.item_at(turn, size, edit rng)
    deadlines[item] += delay.length(size, edit rng)
    if not queue.change_priority(handles[item], deadlines[item]) {
      handles[item] = queue.push(item, deadlines[item])
      total += item
    }

    check(queue.priority_of(handles[item]) == deadlines[item], "a priority is wrong")
    if turn % turns_between_pops == 0 {
      lowest: Int? = queue.lowest_priority()
      popped = queue.pop() else panic("an item was just renewed or pushed")
      check(lowest == deadlines[popped], "the lowest priority was wrong")
      total -= popped
    }

    check(queue.structure().total() == total, "the structure holds the wrong items")
  }

  check(
    queue.structure().additions() <= 2 * size.bit_width() * turns,
    "there were too many additions",
  )
}

// There are as many questions as items, and they fall on this many different days.
fn run_timeline(day_count: Int, item_count: Int) {
  var tally = Tally.new(item_count), rng = random.new(1), changes = List.filled(day_count + 1, 0)
  lifetimes = List.filled_by(item_count, item => {
    (a, b) = (rng.below(day_count + 1), rng.below(day_count + 1))
    changes[min(a, b)] += item
    changes[max(a, b)] -= item
    Lifetime<Int> { item, from: min(a, b), until: max(a, b) }
  })

  questions = List.filled_by(item_count, _ => Question<()> { at: rng.below(day_count), about: () })
  answers = rollback.answer_timeline(
    edit tally,
    lifetimes,
    questions,
    (held, _) => held.total(),
  ) catch why {
    panic("a good timeline was refused: {why}")
  }

  for day in 1..day_count { changes[day] += changes[day - 1] }
  check(answers == questions.map(question => changes[question.at]), "an answer is wrong")
  check(tally.totals == [0], "the structure wasn't put back")
  most = tally.times_added.max() else 0
  check(most <= 2 * item_count.bit_width(), "an item was added too often")
}

fn time_of(work: fn()) -> Duration {
  started = Clock.monotonic()
  work()
  Clock.monotonic() - started
}

// A pause of the machine can spoil one try, but a slow algorithm spoils them all.
fn check_growth(name: Str, run: fn(Int)) {
  Console.print(name)
  for _ in 0..3 {
    small = time_of(() => {
      for _ in 0..large_size / small_size { run(small_size) }
    })

    large = time_of(() => run(large_size))
    Console.print("  {small.ms()} ms in small runs, and {large.ms()} ms in one large run")
    if large <= small * allowed_slowdown + allowed_pause { return }
  }

  panic("the time grows too fast with the size")
}

fn check_time(name: Str, run: fn()) {
  Console.print(name)
  elapsed = time_of(run)
  Console.print("  {elapsed.ms()} ms")
  check(elapsed <= time_limit, "that took too long")
}

fn main() {
  check_growth("timeline, on many days", size => run_timeline(size, size))
  check_growth("timeline, on three days", size => run_timeline(3, size))
  for shape in Shape.all {
    check_growth("queue, {shape.name}", size => run_queue(shape, size))
    for pattern in Pattern.all {
      name = "priority queue, {shape.name}, {pattern.name}"
      check_growth(name, size => run_priority_queue(shape, pattern, size))
    }
  }

  check_time("a million renewals", renew_and_drain)
  check_time("a million pushes, each withdrawn at once", push_and_withdraw)
  check_time("a million swaps of the item that was just pushed", push_and_swap)
  check_time("withdrawals, oldest first", () => withdraw_oldest_first(item => item))
  check_time("withdrawals, oldest first, all tied", () => withdraw_oldest_first(_ => 5))
  check_time("a million swaps of the oldest item, each withdrawn at once", swap_and_withdraw_oldest)
  check_time("a swap and its withdrawal, above a renewed item", swap_and_withdraw_above_renewal)
  for choice in Choice.all {
    for delay in Delay.all {
      for gap in [3, lease_count] {
        check_time("renewals, {choice.name}, {delay.name}, with a pop every {gap}", () => {
          for size in [100, lease_count] { mix_calls(size, choice, delay, gap) }
        })
      }
    }
  }
}
