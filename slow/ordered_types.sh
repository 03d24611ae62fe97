#!/bin/sh
# Proves an importer for each kind of ordered type, as both a time and a priority. An importer
# proves the package's claims again for its own types, so a proof that only works for some of them
# stops the others' programs from being released.
#
# It takes some minutes, so the gate doesn't run it. Run it from the project's top.
set -eu

. test/support/importing.sh
start_project

cat > kinds.stet <<'STET'
pub type Dollars = Decimal(2)
pub data Reading { station: Text, levels: List<F32> }

Reading is Ordered
STET

cat > template <<'STET'
import local/rollback { Lifetime, PriorityQueue, Question, Undoable }

import ./kinds

type Pile { items: List<Int> = [] }

Pile is Undoable {
  fn add(edit self, item: Int) { @items.push(item) }
  fn roll_back(edit self) { @items.pop() }
}

fn sizes(lifetimes: [Lifetime<Int, KIND>], questions: [Question<(), KIND>]) -> List<Int> {
  claim succeeds == rollback.makes_sense(lifetimes, questions)
  claim if succeeds { result.size == questions.size }

  var pile = Pile {}
  rollback.answer_timeline(edit pile, lifetimes, questions, (then, _) => then.items.size)
}

fn first_to_leave(priorities: [KIND]) -> Int? {
  claim if priorities is [first, second] { result == if second < first { 2 } else { 1 } }

  [first, second] = priorities else return none
  var queue = PriorityQueue<Pile, KIND>.new(Pile {})
  queue.push(1, first)
  queue.push(2, second)
  _ = queue.lowest_priority()
  queue.pop()
}

fn renew_and_withdraw(priorities: [KIND]) -> Int? {
  claim if priorities.size == 2 { result == 1 }

  [first, second] = priorities else return none
  var queue = PriorityQueue<Pile, KIND>.new(Pile {})
  handle = queue.push(1, first)
  queue.change_priority(handle, second)
  _ = queue.priority_of(handle)
  queue.withdraw(handle)
}

fn swap_and_pop(priorities: [KIND]) -> Int? {
  claim if priorities.size == 1 { result == 2 }

  [priority] = priorities else return none
  var queue = PriorityQueue<Pile, KIND>.new(Pile {})
  handle = queue.push(1, priority)
  _ = queue.swap(handle, 2)
  queue.pop()
}

fn main() {
  Console.print("{swap_and_pop([]) else 0}")
  Console.print("{sizes([], [])} {first_to_leave([]) else 0} {renew_and_withdraw([]) else 0}")
}
STET

status=0
for kind in u8 i128 Bool Char Text F32 Duration kinds.Dollars 'Box<F64>' 'Frozen<F64>' \
  '(F64, Text)' '[F64; 2]' 'List<Int>' 'List<F64>' 'List<List<F64>>' kinds.Reading
do
  sed "s/KIND/$kind/g" template > main.stet
  if stet prove --thorough > report 2>&1; then
    echo "proved for $kind"
  else
    cat report
    echo "NOT proved for $kind"
    status=1
  fi
done

exit $status
