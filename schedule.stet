// Arranges a timeline's additions and rollbacks. The questions take turns, numbered from 0 in order
// of time.
//
// The turns are halved again and again, as in a segment tree. An item is added on entering a range
// that it's alive all through, and rolled back on leaving it, which happens at most twice at each
// depth. The tree is never built. One list of spans is partitioned in place, so the memory needed
// is linear.

import ./ledger { Ledger }
import ./rollback { Lifetime, Undoable }

// Says that the lifetime at this position in the caller's list is alive for the turns `start..end`.
data Span { lifetime: Size, start: Size, end: Size }

// Calls `ask` with each turn, while the structure holds the items that are alive at that turn's
// time.
pub fn run<S: Undoable, Time: Ordered, E>(
  edit structure: S,
  lifetimes: [Lifetime<S.Item, Time>],
  times: [Time],
  edit calls: ProofOnly<Ledger>,
  ask: fn(S, Size) fails E,
) fails E {
  proved require times.is_sorted()
  proved require calls == Ledger {}

  // Every addition is rolled back, even if `ask` fails.
  claim calls.held.size == 0
  claim if succeeds { calls.held_when_asked.size == times.size }

  if times.is_empty() { return }
  var spans = spans_of(lifetimes, times)
  visit(edit structure, lifetimes, edit spans, 0, times.size, edit calls, ask)
}

// Finds the turns at which each item is alive, given the turns' times, which are in order.
fn spans_of<Item, Time: Ordered>(lifetimes: [Lifetime<Item, Time>], times: [Time]) -> List<Span> {
  List.filled_by(lifetimes.size, index => {
    lifetime = lifetimes[index]
    start = turns_before(times, lifetime.from)
    end = if lifetime.until is some(until) { turns_before(times, until) } else { times.size }
    Span { lifetime: index, start, end }
  })
}

fn turns_before<Time: Ordered>(times: [Time], limit: Time) -> Size {
  times.partition_point(time => time < limit)
}

// Calls `ask` for each turn in `low..high`, having added the items of the spans that have that
// turn. It leaves the structure as it found it, and only reorders the spans.
fn visit<S: Undoable, Time, E>(
  edit structure: S,
  lifetimes: [Lifetime<S.Item, Time>],
  edit spans: [Span],
  low: Size,
  high: Size,
  edit calls: ProofOnly<Ledger>,
  ask: fn(S, Size) fails E,
) fails E {
  require low < high
  proved require calls.held_when_asked.size == low
  claim calls.held == old calls.held
  claim if succeeds { calls.held_when_asked.size == high }
  decreases high - low

  overlapping = move_to_front(edit spans, span => span.start < high and low < span.end)
  covering =
    move_to_front(edit spans[..overlapping], span => span.start <= low and high <= span.end)
  add_all(edit structure, lifetimes, spans[..covering], edit calls)

  {
    if high - low == 1 {
      ledger.ask(structure, low, edit calls, ask)
    } else {
      middle = (low + high) / 2
      visit(
        edit structure,
        lifetimes,
        edit spans[covering..overlapping],
        low,
        middle,
        edit calls,
        ask,
      )
      visit(
        edit structure,
        lifetimes,
        edit spans[covering..overlapping],
        middle,
        high,
        edit calls,
        ask,
      )
    }
  } catch failure {
    roll_back_latest(edit structure, covering, edit calls)
    fail failure
  }

  roll_back_latest(edit structure, covering, edit calls)
}

fn add_all<S: Undoable, Time>(
  edit structure: S,
  lifetimes: [Lifetime<S.Item, Time>],
  spans: [Span],
  edit calls: ProofOnly<Ledger>,
) {
  claim calls == after_adding(old calls, spans)

  for done, span in spans {
    invariant calls == after_adding(old calls, spans[..done])

    ledger.add(edit structure, lifetimes, span.lifetime, edit calls)
  }
}

fn roll_back_latest<S: Undoable>(edit structure: S, count: Size, edit calls: ProofOnly<Ledger>) {
  proved require count <= calls.held.size
  spec held = old calls.held
  claim calls == Ledger { ..old calls, held: held[..held.size - count] }

  for done in 0..count {
    invariant calls == Ledger { ..old calls, held: held[..held.size - done] }

    ledger.roll_back(edit structure, edit calls)
  }
}

// Moves the spans that pass the test ahead of the others, and returns how many there are.
fn move_to_front(edit spans: [Span], is_wanted: fn(Span) -> Bool) -> Size {
  var count: Size = 0
  for at in 0..spans.size {
    // Swapping every span avoids a branch that's hard to predict.
    wanted = is_wanted(spans[at])
    spans.swap(at, count)
    count += Int(wanted)
  }

  count
}

spec fn after_adding(calls: Ledger, spans: [Span]) -> Ledger {
  indexes = spans.map(span => Int(span.lifetime))
  Ledger { ..calls, held: calls.held + indexes, added: calls.added + indexes }
}
