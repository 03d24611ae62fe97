#!/bin/sh
# Checks what the README says that an importer may call under `must not panic`, and under `must only
# panic explicitly`.
set -eu

. test/support/importing.sh

# Expects these calls to be refused, in this order, and no others.
expect_refused() {
  if stet prove --thorough -v > report 2>&1; then
    echo "nothing was refused"
    exit 1
  fi

  cat report
  sed -n 's/^[^ ]* [a-z]*: unproved: `\([a-z_]*\)` may panic.*/\1/p' report > refused
  printf '%s\n' "$@" | diff - refused
}

import_and_pile='import local/rollback { PriorityQueue, Queue, Undoable }

type Pile { items: List<Int> = [] }

Pile is Undoable {
  fn add(edit self, item: Int) { @items.push(item) }
  fn roll_back(edit self) { @items.pop() }
}'

allowed_calls='  var queue = Queue.new(Pile {})
  queue.push(1)
  queue.pop()
  _ = (queue.size(), queue.is_empty(), queue.structure().items.size)
  _ = queue.into_structure()

  unused = PriorityQueue<Pile>.new(Pile {})
  _ = (unused.size(), unused.is_empty(), unused.structure().items.size)
  _ = unused.into_structure()'

other_calls='  var leases = PriorityQueue<Pile>.new(Pile {})
  handle = leases.push(1, priority: 1)
  _ = leases.lowest_priority()
  _ = leases.priority_of(handle)
  leases.change_priority(handle, 2)
  _ = leases.swap(handle, 2)
  leases.withdraw(handle)
  leases.pop()

  var pile = leases.into_structure()
  lifetimes = [rollback.Lifetime { item: 1, from: 1 }]
  questions = [rollback.Question { at: 1, about: () }]
  _ = rollback.answer_timeline(edit pile, lifetimes, questions, (then, _) => then.items.size)'

all_calls="$allowed_calls

$other_calls"

# A program that must not panic may make some calls.
start_project
cat > main.stet <<STET
must not panic

$import_and_pile

fn main() {
$allowed_calls
}
STET
stet release main.stet

# It's refused the others, apart from `priority_of`.
start_project
cat > main.stet <<STET
must not panic

$import_and_pile

fn main() {
$other_calls
}
STET
expect_refused push lowest_priority change_priority swap withdraw pop answer_timeline

# A program that may panic explicitly may make them all.
start_project
cat > main.stet <<STET
must only panic explicitly

$import_and_pile

fn main() {
$all_calls
}
STET
stet release main.stet

# A library that must not panic is also refused `Queue.pop`.
start_project
cat > piles.stet <<STET
pub module

must not panic

$import_and_pile

pub fn run() {
$allowed_calls
}
STET
expect_refused pop

# A library that may panic explicitly may make every call.
start_project
cat > piles.stet <<STET
pub module

must only panic explicitly

$import_and_pile

pub fn run() fails rollback.BadTimeline {
$all_calls
}
STET
stet release
