// Runs each kind of removal at a large size, in a built program, and checks what it costs.
//
// Additions are counted. Other work can only be timed, so one large run is set against as many
// small ones as make the same number of items. If anything were quadratic, the large run would take
// up to 256 times as long as those.

import random
import rollback { Handle, Lifetime, PriorityQueue, Question, Queue }

import ./support/patterns { Pattern }
import ./support/tally { ItemTally, Tally, Work }

const small_size = 512
const large_size = 256 * small_size

// The logarithm and the cache account for up to 4 of this, and the rest is for a busy machine.
const allowed_slowdown = 16
const allowed_pause = 100ms

// Calls with handles are held to a fixed time instead, which is many times what they need.
const lease_count = 100_000
const call_count = 1_000_000
const time_limit = 10s

// The additions that a cheap call may make on average, among `lease_count` items. It's a little
// over twice the logarithm of that count.
const allowed_additions_per_call = 40

fn main() {
  check_growth("timeline, on many days", size => run_timeline(size, size))
  check_growth("timeline, on three days", size => run_timeline(3, size))
  for shape in Shape.all {
    check_growth("queue, {shape.name}", size => run_queue(shape, size))
    for pattern in Pattern.all {
      name = "priority queue, {shape.name}, {pattern.name}"
      check_growth(name, size => run_priority_queue(shape, pattern, size))
    }
  }

  check_leases("a million renewals", renew_and_drain)
  check_leases("a million pushes, each withdrawn at once", push_and_withdraw)
  check_leases("a million swaps of the item that was just pushed", push_and_swap)
  check_leases("withdrawals, oldest first", withdraw_oldest_first)
  check_leases("withdrawals, oldest first, all tied", withdraw_oldest_first, tied_at: 5)
  check_leases("a million swaps of the oldest, each withdrawn at once", swap_and_withdraw_oldest)
  check_leases("a swap and its withdrawal, above a renewed item", swap_and_withdraw_above_renewal)
  for choice in Choice.all {
    for delay in Delay.all {
      for gap in [3, lease_count] {
        check_time("renewals, {choice.name}, {delay.name}, with a pop every {gap}", () => {
          for size in [100, lease_count] { mix_calls(size, choice, delay, gap) }
        })
      }
    }
  }
}

// ## Checking and timing

fn check(holds: Bool, complaint: Str) {
  if holds { return }

  // A built program's panic doesn't show its values.
  Console.print(complaint)
  panic("a check failed")
}

fn time_of(work: fn()) -> Duration {
  started = Clock.monotonic()
  work()
  Clock.monotonic() - started
}

// A pause of the machine can spoil one try, but a slow algorithm spoils them all.
fn check_growth(name: Str, run: fn(Int)) {
  Console.print(name)
  for _ in 0..3 {
    small = time_of(() => {
      for _ in 0..large_size / small_size { run(small_size) }
    })

    large = time_of(() => run(large_size))
    Console.print("  {small.ms()} ms in small runs, and {large.ms()} ms in one large run")
    if large <= small * allowed_slowdown + allowed_pause { return }
  }

  panic("the time grows too fast with the size")
}

fn check_time(name: Str, run: fn()) {
  Console.print(name)
  elapsed = time_of(run)
  Console.print("  {elapsed.ms()} ms")
  check(elapsed <= time_limit, "that took too long")
}

// ## Runs whose growth is checked

// There are as many questions as items, and they fall on this many different days.
fn run_timeline(day_count: Int, item_count: Int) {
  var counts = ItemTally.new(item_count)
  var rng = random.new(1)
  var changes = List.filled(day_count + 1, 0)
  lifetimes = List.filled_by(item_count, item => {
    (a, b) = (rng.below(day_count + 1), rng.below(day_count + 1))
    changes[min(a, b)] += item
    changes[max(a, b)] -= item
    Lifetime<Int> { item, from: min(a, b), until: max(a, b) }
  })

  questions = List.filled_by(item_count, _ => Question<()> { at: rng.below(day_count), about: () })
  answers = rollback.answer_timeline(
    edit counts,
    lifetimes,
    questions,
    (held, _) => held.total(),
  ) catch why {
    panic("a good timeline was refused: {why}")
  }

  for day in 1..day_count { changes[day] += changes[day - 1] }
  check(answers == questions.map(question => changes[question.at]), "an answer is wrong")
  check(counts.tally.totals == [0], "the structure wasn't put back")
  most = counts.most_additions()
  check(most <= 2 * item_count.bit_width(), "an item was added too often")
}

// How a queue's size changes, as its items are pushed. It's drained at the end.
type Shape = full | sliding | growing | sawtooth | nested_bursts

fn Shape.pops_after(self, pushed: Int, item_count: Int) -> Int {
  match self {
    :full => 0
    :sliding => Int(pushed > item_count / 4)
    :growing => pushed % 2
    :sawtooth => if pushed % (item_count / 4) == 0 { item_count / 8 + 1 } else { 0 }
    :nested_bursts => if pushed > item_count / 4 { (1 << pushed.trailing_zeros()) / 16 } else { 0 }
  }
}

fn run_queue(shape: Shape, item_count: Int) {
  var queue = Queue.new(ItemTally.new(item_count)), total = 0
  for item in 0..item_count {
    queue.push(item)
    total += item
    for _ in 0..shape.pops_after(item + 1, item_count) { total -= queue.pop() else 0 }
    check(queue.structure().total() == total, "the structure holds the wrong items")
  }

  while queue.pop() is some(item) { total -= item }
  check(total == 0 == queue.structure().total(), "an item was lost")
  most = queue.structure().most_additions()
  check(most <= 2 * item_count.bit_width() + 1, "an item was added too often")
}

fn run_priority_queue(shape: Shape, pattern: Pattern, item_count: Int) {
  var queue = PriorityQueue<Tally>.new(Tally {}), total = 0, rng = random.new(1)
  for item in 0..item_count {
    queue.push(item, pattern.priority_of(item, item_count, spread: item_count, edit rng))
    total += item
    check(queue.lowest_priority() is not none, "there's no lowest priority")
    for _ in 0..shape.pops_after(item + 1, item_count) { total -= queue.pop() else 0 }
    check(queue.structure().total() == total, "the structure holds the wrong items")
  }

  while queue.pop() is some(item) { total -= item }
  check(total == 0 == queue.structure().total(), "an item was lost")
  additions = queue.structure().work.additions
  check(additions <= 2 * item_count.bit_width() * item_count, "there were too many additions")
}

// ## A full queue, for the calls that take a handle

// A queue that began with the items `0..size`, and the handles that they were given.
type Leases { queue: PriorityQueue<Tally>, handles: List<Handle> }

// Each item's priority is its own number, unless they're all tied.
fn Leases.new(size: Int, tied_at: Int? = none) -> Leases {
  var queue = PriorityQueue<Tally>.new(Tally {})
  handles = List.filled_by(size, item => queue.push(item, priority: tied_at else item))
  Leases { queue, handles }
}

// Fills a queue, and runs one case on it within the time limit.
fn check_leases(name: Str, run: fn(edit Leases), tied_at: Int? = none) {
  check_time(name, () => {
    var leases = Leases.new(lease_count, tied_at)
    check(leases.work() == Work {}, "a push didn't take just one addition")
    run(edit leases)
  })
}

// The work so far, apart from the one addition for each item that the queue began with.
fn Leases.work(self) -> Work {
  @queue.structure().work.since(Work { additions: @handles.size })
}

fn Leases.check_average(self, calls: Int) {
  check(@work().additions <= allowed_additions_per_call * calls, "there were too many additions")
}

fn Leases.swap(edit self, handle: Handle, was: Int, now: Int) -> Handle {
  :swapped(left, new_handle) = @queue.swap(handle, now) else panic("a swap was refused")
  check(left == was, "the wrong item was swapped")
  new_handle
}

fn Leases.withdraw(edit self, handle: Handle, item: Int) {
  check(@queue.withdraw(handle) == item, "the wrong item was withdrawn")
}

fn Leases.withdraw_with_one_rollback(edit self, handle: Handle, item: Int) {
  before = @work()
  @withdraw(handle, item)
  check(@work().since(before) == Work { rollbacks: 1 }, "a withdrawal wasn't just one rollback")
}

fn Leases.pop_all(edit self) -> List<Int> {
  var popped = List<Int>()
  while @queue.pop() is some(item) { popped.push(item) }
  popped
}

// ## Cases that start from a full queue

fn renew_and_drain(edit leases: Leases) {
  for turn in 0..call_count {
    leases.queue.change_priority(leases.handles[7919 * turn % lease_count], lease_count + turn)
  }

  popped = leases.pop_all()
  check(popped.starts_with([0, 7919, 15_838]) and popped.last() == 92_081, "the ends are wrong")
  check(popped == List.filled_by(lease_count, turn => 7919 * turn % lease_count), "a pop is wrong")
  leases.check_average(calls: call_count + lease_count)
}

fn push_and_withdraw(edit leases: Leases) {
  for item in 0..call_count {
    handle = leases.queue.push(item, priority: 50_000)
    leases.withdraw_with_one_rollback(handle, item)
  }

  one_of_each = Work { additions: call_count, rollbacks: call_count }
  check(leases.work() == one_of_each, "a push didn't take just one addition")
  check(leases.queue.size() == lease_count, "the size is wrong")
  check(leases.queue.lowest_priority() == 0, "the lowest priority is wrong")
}

fn push_and_swap(edit leases: Leases) {
  last = lease_count + call_count
  var handle = leases.queue.push(lease_count, priority: 50_000)
  for item in lease_count..last { handle = leases.swap(handle, was: item, now: item + 1) }
  least_work = Work { additions: 1 + call_count, rollbacks: call_count }
  check(leases.work() == least_work, "a swap didn't take one rollback and one addition")

  var in_turn = List<Int>.filled_by(lease_count, item => item)
  in_turn.insert(50_001, last)
  check(leases.pop_all() == in_turn, "a pop is wrong")
}

fn withdraw_oldest_first(edit leases: Leases) {
  var total = leases.queue.structure().total()
  for item in 0..lease_count {
    leases.withdraw(leases.handles[item], item)
    total -= item
    check(leases.queue.structure().total() == total, "the structure holds the wrong items")
  }

  leases.check_average(calls: lease_count)
}

fn swap_and_withdraw_oldest(edit leases: Leases) {
  var handles = copy leases.handles
  for item in 0..call_count {
    handles.push(leases.queue.push(lease_count + item, priority: lease_count + item))
    handle = leases.swap(handles[item], was: item, now: -1 - item)
    leases.withdraw_with_one_rollback(handle, -1 - item)
  }

  leases.check_average(calls: 3 * call_count)
  check(leases.queue.size() == lease_count, "the size is wrong")
  check(leases.queue.lowest_priority() == call_count, "the lowest priority is wrong")
}

fn swap_and_withdraw_above_renewal(edit leases: Leases) {
  pushed = leases.queue.push(-1, priority: -1)
  leases.queue.change_priority(leases.handles[0], lease_count)
  before = leases.work()
  handle = leases.swap(pushed, was: -1, now: -2)
  check(leases.work().since(before).additions <= lease_count + 1, "the swap added too much")

  leases.withdraw_with_one_rollback(handle, -2)
  check(leases.queue.lowest_priority() == 1, "the lowest priority is wrong")
  in_turn = List.filled_by(lease_count, turn => (turn + 1) % lease_count)
  check(leases.pop_all() == in_turn, "a pop is wrong")
}

// ## Mixes of renewals, pops and pushes

// Which lease is renewed next.
type Choice = in_turn | in_reverse | scattered | same | ruler

fn Choice.item_at(self, turn: Int, size: Int, edit rng: random.Rng) -> Int {
  match self {
    :in_turn => turn % size
    :in_reverse => size - 1 - turn % size
    :scattered => rng.below(size)
    :same => 0
    :ruler => (turn + (1 << (turn + 1).trailing_zeros())) % size
  }
}

// How far its deadline moves.
type Delay = unchanged | short | any_length | long

fn Delay.length(self, size: Int, edit rng: random.Rng) -> Int {
  match self {
    :unchanged => 0
    :short => 2
    :any_length => rng.below(size) >> rng.below(size.bit_width())
    :long => size
  }
}

// Every so many turns the first lease is popped. It's pushed again when it would have been renewed.
fn mix_calls(size: Int, choice: Choice, delay: Delay, turns_between_pops: Int) {
  var Leases { queue, handles } = Leases.new(size)
  var rng = random.new(1)
  var deadlines = List<Int>.filled_by(size, item => item), total = deadlines.sum()
  turns = 3 * lease_count
  for turn in 0..turns {
    item = choice.item_at(turn, size, edit rng)
    deadlines[item] += delay.length(size, edit rng)
    if not queue.change_priority(handles[item], deadlines[item]) {
      handles[item] = queue.push(item, deadlines[item])
      total += item
    }

    check(queue.priority_of(handles[item]) == deadlines[item], "a priority is wrong")
    if turn % turns_between_pops == 0 {
      lowest: Int? = queue.lowest_priority()
      popped = queue.pop() else panic("an item was just renewed or pushed")
      check(lowest == deadlines[popped], "the lowest priority was wrong")
      total -= popped
    }

    check(queue.structure().total() == total, "the structure holds the wrong items")
  }

  check(
    queue.structure().work.additions <= 2 * size.bit_width() * turns,
    "there were too many additions",
  )
}
