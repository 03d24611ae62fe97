// Arranges a timeline's additions and rollbacks. The questions take turns, numbered from 0 in order
// of time.
//
// The turns are halved again and again, as in a segment tree. An item is added on entering a range
// that it's alive all through, and rolled back on leaving it, which happens at most twice at each
// depth. The tree is never built. One list of spans is partitioned in place, so the memory needed
// is linear.

import ./rollback { Lifetime, Undoable }

// Says that the lifetime at this position in the caller's list is alive for the turns `start..end`.
pub data Span { lifetime: Size, start: Size, end: Size }

// Calls `ask` for each turn in `low..high`, having added the items of the spans that have that
// turn. It leaves the structure as it found it, and only reorders the spans.
pub fn visit<S: Undoable, Time, E>(
  edit structure: S,
  lifetimes: [Lifetime<S.Item, Time>],
  edit spans: [Span],
  low: Size,
  high: Size,
  ask: fn(S, Size) fails E,
) fails E {
  require low < high
  decreases high - low

  overlapping = move_to_front(edit spans, span => span.start < high and low < span.end)
  covering =
    move_to_front(edit spans[..overlapping], span => span.start <= low and high <= span.end)
  for span in spans[..covering] { structure.add(lifetimes[span.lifetime].item) }

  {
    if high - low == 1 {
      ask(structure, low)
    } else {
      middle = (low + high) / 2
      visit(edit structure, lifetimes, edit spans[covering..overlapping], low, middle, ask)
      visit(edit structure, lifetimes, edit spans[covering..overlapping], middle, high, ask)
    }
  } catch failure {
    for _ in 0..covering { structure.roll_back() }
    fail failure
  }

  for _ in 0..covering { structure.roll_back() }
}

// Moves the spans that pass the test ahead of the others, and returns how many there are.
fn move_to_front(edit spans: [Span], is_wanted: fn(Span) -> Bool) -> Size {
  var count: Size = 0
  for at in 0..spans.size {
    // Swapping every span avoids a branch that's hard to predict.
    wanted = is_wanted(spans[at])
    spans.swap(at, count)
    count += Int(wanted)
  }

  count
}
