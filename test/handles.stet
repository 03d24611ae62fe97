// Renews and withdraws items in large priority queues, in a built program, and checks what it
// costs.

import random
import rollback { PriorityQueue, Undoable }

const lease_count = 100_000
const call_count = 1_000_000
const time_limit = 10s

type Tally { totals: List<Int> = [0], additions: Int = 0, rollbacks: Int = 0 }

fn Tally.total(self) -> Int { @totals[@totals.size - 1] }

Tally is Undoable {
  fn add(edit self, item: Int) {
    @totals.push(@total() + item)
    @additions += 1
  }

  fn roll_back(edit self) {
    @totals.pop()
    @rollbacks += 1
  }
}

fn check(holds: Bool, complaint: Str) {
  if holds { return }

  // A built program's panic doesn't show its values.
  Console.print(complaint)
  panic("a check failed")
}

fn renew_and_drain() {
  var queue = PriorityQueue<Tally>.new(Tally {}), popped = List<Int>()
  handles = List.filled_by(lease_count, item => queue.push(item, priority: item))
  for turn in 0..call_count {
    queue.change_priority(handles[7919 * turn % lease_count], lease_count + turn)
  }

  while queue.pop() is some(item) { popped.push(item) }
  check(popped.starts_with([0, 7919, 15_838]) and popped.last() == 92_081, "the ends are wrong")
  check(popped == List.filled_by(lease_count, turn => 7919 * turn % lease_count), "a pop is wrong")
  calls = call_count + 2 * lease_count
  check(queue.structure().additions <= 40 * calls, "there were too many additions")
}

fn push_and_withdraw() {
  var queue = PriorityQueue<Tally>.new(Tally {})
  for item in 0..lease_count { queue.push(item, priority: item) }
  for item in 0..call_count {
    handle = queue.push(item, priority: 50_000)
    check(queue.withdraw(handle) == item, "the wrong item was withdrawn")
  }

  check(queue.structure().additions == lease_count + call_count, "a withdrawal made additions")
  check(queue.structure().rollbacks == call_count, "a withdrawal didn't take one rollback")
  check(queue.size() == lease_count and queue.lowest_priority() == 0, "the queue has changed")
}

// Which lease is renewed next.
type Choice = in_turn | in_reverse | scattered | same | ruler

fn Choice.item_at(self, turn: Int, size: Int, edit rng: random.Rng) -> Int {
  match self {
    :in_turn => turn % size
    :in_reverse => size - 1 - turn % size
    :scattered => rng.below(size)
    :same => 0
    :ruler => (turn + (1 << (turn + 1).trailing_zeros())) % size
  }
}

// How far its deadline moves.
type Delay = unchanged | short | any_length | long

fn Delay.length(self, size: Int, edit rng: random.Rng) -> Int {
  match self {
    :unchanged => 0
    :short => 2
    :any_length => rng.below(size) >> rng.below(size.bit_width())
    :long => size
  }
}

// Every so many turns the first lease is popped. It's pushed again when it would have been renewed.
fn mix_calls(size: Int, choice: Choice, delay: Delay, turns_between_pops: Int) {
  var queue = PriorityQueue<Tally>.new(Tally {}), rng = random.new(1)
  var deadlines = List<Int>.filled_by(size, item => item), total = deadlines.sum()
  var handles = List.filled_by(size, item => queue.push(item, priority: item))
  turns = 3 * lease_count
  for turn in 0..turns {
    item = choice.item_at(turn, size, edit rng)
    deadlines[item] += delay.length(size, edit rng)
    if not queue.change_priority(handles[item], deadlines[item]) {
      handles[item] = queue.push(item, deadlines[item])
      total += item
    }

    check(queue.priority_of(handles[item]) == deadlines[item], "a priority is wrong")
    if turn % turns_between_pops == 0 {
      lowest: Int? = queue.lowest_priority()
      popped = queue.pop() else panic("an item was just renewed or pushed")
      check(lowest == deadlines[popped], "the lowest priority was wrong")
      total -= popped
    }

    check(queue.structure().total() == total, "the structure holds the wrong items")
  }

  check(
    queue.structure().additions <= 2 * size.bit_width() * turns,
    "there were too many additions",
  )
}

fn check_time(name: Str, run: fn()) {
  Console.print(name)
  started = Clock.monotonic()
  run()
  elapsed = Clock.monotonic() - started
  Console.print("  {elapsed.ms()} ms")
  check(elapsed <= time_limit, "that took too long")
}

fn main() {
  check_time("a million renewals", renew_and_drain)
  check_time("a million pushes, each withdrawn at once", push_and_withdraw)
  for choice in Choice.all {
    for delay in Delay.all {
      for gap in [3, lease_count] {
        check_time("renewals, {choice.name}, {delay.name}, with a pop every {gap}", () => {
          for size in [100, lease_count] { mix_calls(size, choice, delay, gap) }
        })
      }
    }
  }
}
