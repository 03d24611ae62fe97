#!/bin/sh
# Uses the package from a library that's generic in the structure, and has a claim of its own. To
# prove that claim, it has to meet the package's `proved require`s and its types' claims, knowing
# nothing about the structure.
set -eu

. test/support/importing.sh
start_project

cat > windows.stet <<'STET'
pub module

import local/rollback { BadTimeline, Handle, Lifetime, PriorityQueue, Question, Queue, Undoable }

pub fn slide<S: Undoable + Owned>(edit window: Queue<S>, take item: S.Item) {
  claim window.size() == (old window).size()

  window.push(item)
  _ = window.pop()
  proof window.holds_its_items()
}

pub fn renew<S: Undoable + Owned>(edit leases: PriorityQueue<S>, expiry: Int) {
  if leases.pop() is some(item) { leases.push(item, expiry) }
}

pub fn extend_or_end<S: Undoable + Owned>(
  edit leases: PriorityQueue<S>,
  lease: Handle,
  expiry: Int?,
) {
  claim if expiry is none { leases.priority_of(lease) is none }

  match expiry {
    some(time) => _ = leases.change_priority(lease, time)
    none => _ = leases.withdraw(lease)
  }
}

pub fn correct<S: Undoable + Owned>(
  edit leases: PriorityQueue<S>,
  lease: Handle,
  take item: S.Item,
) -> rollback.Swap<S.Item> {
  claim leases.size() == (old leases).size() and leases.priority_of(lease) is none

  proof leases.holds_its_items()
  leases.swap(lease, item)
}

pub fn measure_at<S: Undoable>(
  edit structure: S,
  lifetimes: [Lifetime<S.Item>],
  at: Int,
  measure: fn(S) -> Int,
) -> List<Int> fails BadTimeline {
  claim if succeeds { result.size == 1 }

  questions = [Question { at, about: () }]
  rollback.answer_timeline(edit structure, lifetimes, questions, (then, _) => measure(then))
}
STET

stet prove
