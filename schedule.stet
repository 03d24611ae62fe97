// Arranges a timeline's additions and rollbacks. The questions take turns, numbered from 0 in order
// of time.
//
// The turns are halved again and again, as in a segment tree. An item is added on entering a range
// that it's alive all through, and rolled back on leaving it, which happens at most twice at each
// depth. The tree is never built. One list of spans is partitioned in place, so the memory needed
// is linear.

part proofs/schedule

import ./ledger { Ledger }
import ./rollback { Lifetime, Undoable }
import ./sheet { Sheet }
import ./witness { Witness }

// Says that the lifetime at this position in the caller's list is alive for the turns `start..end`.
data Span { lifetime: Size, start: Size, end: Size }

// Fills in the sheet by calling `query` at each turn, while the structure holds the items that are
// alive at that turn's time. It's `internal` for the reason that ledger.stet gives.
internal fn run<S: Undoable, W: Witness<S>, Time: Ordered, About, Answer: Owned, E>(
  edit structure: S,
  lifetimes: [Lifetime<S.Item, Time>],
  times: [Time],
  abouts: [read About],
  edit sheet: Sheet<S, Answer>,
  edit calls: ProofOnly<Ledger<S, W>>,
  query: fn(S, About) -> Answer fails E,
) fails E {
  proved require are_in_order(lifetimes, times)
  proved require identical(calls, Ledger<S, W>.opened_on(structure))
  proved require sheet.answers.size == 0 == sheet.structures.size and abouts.size == times.size

  // The structure gets the calls that are in the ledger, and no others.
  claim calls.is_true_to(structure, lifetimes) and identical(calls.found, old calls.found)

  // Every addition is rolled back, even if `query` fails.
  claim calls.held.size == 0

  // At each turn, every item that's alive is held once, and nothing else is held.
  claim if succeeds { calls.held_when_asked.size == times.size }
  claim if succeeds {
    every turn, time in times {
      every index: Int {
        calls.held_when_asked[turn].count_of(index) == Int(is_alive(lifetimes, index, time))
      }
    }
  }

  // Each turn's answer is the one that `query` gave then.
  claim if succeeds { sheet.answers.size == times.size }
  claim if succeeds { sheet.is_right(abouts, query) }
  claim if succeeds { calls.is_true_to_each(sheet.structures, lifetimes) }

  // No item is added more than twice for each binary digit in the number of turns.
  claim if succeeds {
    every index: Int { calls.added.count_of(index) <= 2 * times.size.bit_width() }
  }

  if times.is_empty() { return }
  var spans = spans_of(lifetimes, times)
  spec levels = times.size.bit_width()
  prove every index: Int { additions(spans, index, 0, times.size) <= 2 * levels } by {
    few_additions(spans, index, times.size, levels)
  }

  visit(edit structure, lifetimes, abouts, edit spans, 0, times.size, edit sheet, edit calls, query)
}

// Finds the turns at which each item is alive, given the turns' times, which are in order.
fn spans_of<Item, Time: Ordered>(lifetimes: [Lifetime<Item, Time>], times: [Time]) -> List<Span> {
  proved require are_in_order(lifetimes, times)
  claim are_within(result, lifetimes.size)
  claim every index: Int { result.count(span => span.lifetime == index) <= 1 }
  claim every turn, time in times {
    every index: Int {
      copies_at(result, index, turn) == Int(is_alive(lifetimes, index, time))
    }
  }

  var spans = List<Span>()
  for position, lifetime in lifetimes {
    invariant every index: Int {
      spans.count(span => span.lifetime == index) <= Int(index < position)
    }

    start = turns_before(times, lifetime.from)
    end = if lifetime.until is some(until) { turns_before(times, until) } else { times.size }
    if start < end { spans.push(Span { lifetime: position, start, end }) }
  }

  spans
}

fn turns_before<Time: Ordered>(times: [Time], limit: Time) -> Size {
  proved require times.is_sorted()
  claim every turn, time in times { (turn < result) == (time < limit) }
  claim every turn, time in times {
    if time == time and limit == limit { (result <= turn) == (limit <= time) }
  }

  proof earlier_times_come_first(times, limit)
  prove every time in times {
    if time == time and limit == limit { (limit <= time) == not time < limit }
  } by {
    any_two_times_compare(time, limit)
  }

  times.partition_point(time => time < limit)
}

// Calls `query` for each turn in `low..high`, having added the items of the spans that have that
// turn. It leaves the structure as it found it, and only reorders the spans.
fn visit<S: Undoable, W: Witness<S>, Time, About, Answer: Owned, E>(
  edit structure: S,
  lifetimes: [Lifetime<S.Item, Time>],
  abouts: [read About],
  edit spans: [Span],
  low: Size,
  high: Size,
  edit sheet: Sheet<S, Answer>,
  edit calls: ProofOnly<Ledger<S, W>>,
  query: fn(S, About) -> Answer fails E,
) fails E {
  require low < high
  proved require high <= abouts.size and are_within(spans, lifetimes.size)
  proved require calls.held_when_asked.size == low == sheet.answers.size
  proved require calls.is_true_to(structure, lifetimes)
  proved require calls.is_true_to_each(sheet.structures, lifetimes)
  spec all = old spans
  spec start = history_of(old calls)
  claim calls.is_true_to(structure, lifetimes) and identical(calls.found, old calls.found)
  claim calls.held == old calls.held
  claim if succeeds { is_permutation(spans, all) }
  claim if succeeds { calls.held_when_asked.size == high == sheet.answers.size }
  claim if succeeds { carries_out(all, low, high, start, history_of(calls)) }
  claim if succeeds { calls.is_true_to_each(sheet.structures, lifetimes) }
  claim if succeeds and (old sheet).is_right(abouts, query) { sheet.is_right(abouts, query) }
  decreases high - low

  (covering, overlapping) = group_spans(edit spans, low, high)
  spec grouped = spans
  spec split = Split { all, covering: spans[..covering], partial: spans[covering..overlapping] }
  add_all(edit structure, lifetimes, spans[..covering], edit calls)

  {
    if high - low == 1 {
      ledger.ask(structure, abouts, low, edit sheet, edit calls, query)
      proof one_turn_is_enough(split, low, start, history_of(calls))
    } else {
      mid = (low + high) / 2
      edit rest = spans[covering..overlapping]
      visit(edit structure, lifetimes, abouts, edit rest, low, mid, edit sheet, edit calls, query)
      spec halfway = history_of(calls)
      spec reordered = rest
      visit(edit structure, lifetimes, abouts, edit rest, mid, high, edit sheet, edit calls, query)
      proof two_halves_are_enough(split, reordered, low, high, start, halfway, history_of(calls))
      proof permutation_transitive(rest, reordered, split.partial)
    }
  } catch failure {
    roll_back_latest(edit structure, lifetimes, covering, edit calls)
    fail failure
  }

  roll_back_latest(edit structure, lifetimes, covering, edit calls)
  proof reordering_a_part(spans, grouped, covering, overlapping)
}

// Puts first the spans that cover all of `low..high`, and then those that cover only some of it.
// Returns where each of those groups ends.
fn group_spans(edit spans: [Span], low: Size, high: Size) -> (Size, Size) {
  proved require low < high
  claim result.0 <= result.1 <= spans.size and is_permutation(spans, old spans)
  claim is_split(old spans, spans[..result.0], spans[result.0..result.1], low, high)
  claim if high - low == 1 { result.0 == result.1 }

  overlapping = move_to_front(edit spans, span => span.start < high and low < span.end)
  covering =
    move_to_front(edit spans[..overlapping], span => span.start <= low and high <= span.end)
  proof grouping_splits(old spans, spans, covering, overlapping, low, high)
  (covering, overlapping)
}

fn add_all<S: Undoable, W: Witness<S>, Time>(
  edit structure: S,
  lifetimes: [Lifetime<S.Item, Time>],
  spans: [Span],
  edit calls: ProofOnly<Ledger<S, W>>,
) {
  proved require calls.is_true_to(structure, lifetimes)
  proved require are_within(spans, lifetimes.size)
  claim calls.is_true_to(structure, lifetimes)
  claim identical(calls, after_adding(old calls, spans))

  for span in spans {
    ledger.add(edit structure, lifetimes, span.lifetime, edit calls)
  }
}

fn roll_back_latest<S: Undoable, W: Witness<S>, Time>(
  edit structure: S,
  lifetimes: [Lifetime<S.Item, Time>],
  count: Size,
  edit calls: ProofOnly<Ledger<S, W>>,
) {
  proved require count <= calls.held.size
  proved require calls.is_true_to(structure, lifetimes)
  spec held = old calls.held
  claim calls.is_true_to(structure, lifetimes)
  claim identical(calls, Ledger { ..old calls, held: held[..held.size - count] })

  for done in 0..count {
    invariant identical(calls, Ledger { ..old calls, held: held[..held.size - done] })

    ledger.roll_back(edit structure, edit calls)
  }
}

// Moves the spans that pass the test ahead of the others, and returns how many there are.
fn move_to_front(edit spans: [Span], is_wanted: fn(Span) -> Bool) -> Size {
  claim result <= spans.size and is_permutation(spans, old spans)
  claim every at, span in spans { is_wanted(span) == (at < result) }

  var count: Size = 0
  for at in 0..spans.size {
    // Of the spans that have been seen, the first `count` are the wanted ones.
    invariant every done in 0..at { is_wanted(spans[done]) == (done < count) }

    // Swapping every span avoids a branch that's hard to predict.
    wanted = is_wanted(spans[at])
    spans.swap(at, count)
    count += Int(wanted)
  }

  count
}

// Whether there's a lifetime at this index, whose item is alive at this time.
spec fn is_alive<Item, Time: Ordered>(
  lifetimes: [Lifetime<Item, Time>],
  index: Int,
  time: Time,
) -> Bool {
  if not 0 <= index < lifetimes.size { return false }
  has_left = lifetimes[index].until is some(until) and until <= time
  lifetimes[index].from <= time and not has_left
}

// The times are sorted, and there's no NaN among them or in the lifetimes.
spec fn are_in_order<Item, Time: Ordered>(
  lifetimes: [Lifetime<Item, Time>],
  times: [Time],
) -> Bool {
  times.is_sorted()
    and times.all(time => time == time)
    and lifetimes.all(
      lifetime => lifetime.from == lifetime.from and lifetime.until == lifetime.until
    )
}
