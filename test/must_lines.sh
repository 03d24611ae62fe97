#!/bin/sh
# Checks what the README says that an importer may call under `must not panic`, and under `must only
# panic explicitly`.
set -eu

package=$PWD
projects=$(mktemp -d)
trap 'rm -rf "$projects"' EXIT

# Starts a project with one file, from its name, its first lines, and a function's heading and body.
start_project() {
  cd "$(mktemp -d "$projects/XXXXXX")"
  grep '^stet ' "$package/package.stet" > package.stet
  stet add "$package" local/rollback
  cat > "$1" <<STET
$2

import local/rollback { PriorityQueue, Queue, Undoable }

type Pile { items: List<Int> = [] }

Pile is Undoable {
  fn add(edit self, item: Int) { @items.push(item) }
  fn roll_back(edit self) { @items.pop() }
}

$3 {
$4
}
STET
}

# Expects these calls to be refused, in this order, and no others.
expect_refused() {
  if stet prove --thorough -v > report 2>&1; then
    echo "nothing was refused"
    exit 1
  fi

  cat report
  sed -n 's/^[^ ]* [a-z]*: unproved: `\([a-z_]*\)` may panic.*/\1/p' report > refused
  printf '%s\n' "$@" | diff - refused
}

allowed_calls='  var queue = Queue.new(Pile {})
  queue.push(1)
  queue.pop()
  _ = (queue.size(), queue.is_empty(), queue.structure().items.size)
  _ = queue.into_structure()

  unused = PriorityQueue<Pile>.new(Pile {})
  _ = (unused.size(), unused.is_empty(), unused.structure().items.size)
  _ = unused.into_structure()'

other_calls='  var leases = PriorityQueue<Pile>.new(Pile {})
  handle = leases.push(1, priority: 1)
  _ = leases.lowest_priority()
  _ = leases.priority_of(handle)
  leases.change_priority(handle, 2)
  _ = leases.swap(handle, 2)
  leases.withdraw(handle)
  leases.pop()

  var pile = leases.into_structure()
  lifetimes = [rollback.Lifetime { item: 1, from: 1 }]
  questions = [rollback.Question { at: 1, about: () }]
  _ = rollback.answer_timeline(edit pile, lifetimes, questions, (then, _) => then.items.size)'

all_calls="$allowed_calls

$other_calls"

start_project main.stet 'must not panic' 'fn main()' "$allowed_calls"
stet release main.stet

start_project main.stet 'must not panic' 'fn main()' "$other_calls"
expect_refused push lowest_priority change_priority swap withdraw pop answer_timeline

start_project main.stet 'must only panic explicitly' 'fn main()' "$all_calls"
stet release main.stet

library='pub module

'

start_project piles.stet "${library}must not panic" 'pub fn run()' "$allowed_calls"
expect_refused pop

start_project piles.stet "${library}must only panic explicitly" \
  'pub fn run() fails rollback.BadTimeline' "$all_calls"
stet release
