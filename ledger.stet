// A timeline reaches its structure only through these functions, which note each call in a ledger
// so that claims can describe the calls. A ledger is only for proofs, and costs nothing at run
// time.
//
// Keep these `internal`. If a `pub` function has a `proved require`, each program that uses the
// package has to prove it again for its own types, and that fails for floats.

import ./rollback { Lifetime, Undoable }

// Each number is a position in the caller's list of lifetimes.
internal spec data Ledger {
  // The additions that haven't been rolled back, with the latest last.
  held: List<Int> = [],
  // Every addition so far.
  added: List<Int> = [],
  // For each query so far, what was held.
  held_when_asked: List<List<Int>> = [],
}

internal fn add<S: Undoable, Time>(
  edit structure: S,
  lifetimes: [Lifetime<S.Item, Time>],
  index: Size,
  edit calls: ProofOnly<Ledger>,
) {
  structure.add(lifetimes[index].item)
  calls = proof_only(Ledger { ..calls, held: calls.held + [index], added: calls.added + [index] })
}

internal fn roll_back<S: Undoable>(edit structure: S, edit calls: ProofOnly<Ledger>) {
  // None of the caller's own additions is ever rolled back.
  proved require calls.held.size > 0

  structure.roll_back()
  calls = proof_only(Ledger { ..calls, held: calls.held[..calls.held.size - 1] })
}

internal fn ask<S, E>(
  structure: S,
  turn: Size,
  edit calls: ProofOnly<Ledger>,
  query: fn(S, Size) fails E,
) fails E {
  // The turns are taken in order, and none is skipped or repeated.
  proved require turn == calls.held_when_asked.size

  calls = proof_only(Ledger { ..calls, held_when_asked: calls.held_when_asked + [calls.held] })
  query(structure, turn)
}
