// A timeline reaches its structure through these functions, which note each call in a ledger so
// that claims can describe the calls. A ledger is only for proofs, and costs nothing at run time.
//
// Keep these `internal`. If a `pub` function has a `proved require`, each program that uses the
// package has to prove it again for its own types.

import ./rollback { Lifetime, Undoable }
import ./sheet { Sheet }
import ./witness { Additions, Witness }

// Each number is a position in the caller's list of lifetimes.
internal spec data Ledger<S: Undoable, W: Witness<S>> {
  // What the witness saw in the structure at the start.
  found: Additions<S.Item>?,
  // The additions that haven't been rolled back, with the latest last.
  held: List<Int> = [],
  // Every addition so far.
  added: List<Int> = [],
  // For each query so far, what was held.
  held_when_asked: List<List<Int>> = [],
}

internal spec fn Ledger.opened_on(structure: S) -> Ledger<S, W> {
  Ledger { found: W.look_into(structure) }
}

// Whether the structure has had the calls in the ledger, and no others, as far as the witness sees.
internal spec fn Ledger.is_true_to<S: Undoable, W: Witness<S>, Time>(
  self,
  structure: S,
  lifetimes: [Lifetime<S.Item, Time>],
) -> Bool {
  found = @found else return true
  now = W.look_into(structure) else return false
  is_followed_by(now.standing, found.standing, @held, lifetimes)
    and is_followed_by(now.ever, found.ever, @added, lifetimes)
}

// Whether `items` are `first`, and then the item of the lifetime at each of these indexes.
internal spec fn is_followed_by<Item, Time>(
  items: [Item],
  first: [Item],
  indexes: [Int],
  lifetimes: [Lifetime<Item, Time>],
) -> Bool {
  items.size == first.size + indexes.size
    and identical(items[..first.size], first)
    and every at, index in indexes {
      0 <= index < lifetimes.size and identical(items[first.size + at], lifetimes[index].item)
    }
}

internal fn add<S: Undoable, W: Witness<S>, Time>(
  edit structure: S,
  lifetimes: [Lifetime<S.Item, Time>],
  index: Size,
  edit calls: ProofOnly<Ledger<S, W>>,
) {
  structure.add(lifetimes[index].item)
  calls = proof_only(Ledger { ..calls, held: calls.held + [index], added: calls.added + [index] })
}

internal fn roll_back<S: Undoable, W: Witness<S>>(
  edit structure: S,
  edit calls: ProofOnly<Ledger<S, W>>,
) {
  // None of the caller's own additions is ever rolled back.
  proved require calls.held.size > 0

  structure.roll_back()
  calls = proof_only(Ledger { ..calls, held: calls.held[..calls.held.size - 1] })
}

// Whether each query was given a structure that held what the ledger says.
internal spec fn Ledger.is_true_to_each<S: Undoable, W: Witness<S>, Time>(
  self,
  structures: [S],
  lifetimes: [Lifetime<S.Item, Time>],
) -> Bool {
  if structures.size != @held_when_asked.size { return false }
  found = @found else return true
  every turn, held in @held_when_asked {
    W.look_into(structures[turn]) is some(then)
      and is_followed_by(then.standing, found.standing, held, lifetimes)
  }
}

internal fn ask<S: Undoable, W: Witness<S>, About, Answer: Owned, E>(
  structure: S,
  abouts: [read About],
  turn: Size,
  edit sheet: Sheet<S, Answer>,
  edit calls: ProofOnly<Ledger<S, W>>,
  query: fn(S, About) -> Answer fails E,
) fails E {
  // The turns are taken in order, and none is skipped or repeated.
  proved require turn == calls.held_when_asked.size == sheet.answers.size

  calls = proof_only(Ledger { ..calls, held_when_asked: calls.held_when_asked + [calls.held] })
  sheet.answer_next(structure, abouts, query)
}
