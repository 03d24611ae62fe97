// The terms and lemmas that the proofs in schedule.stet use.

part of schedule

spec fn after_adding<S: Undoable, W: Witness<S>>(
  calls: Ledger<S, W>,
  spans: [Span],
) -> Ledger<S, W> {
  indexes = indexes_of(spans)
  Ledger { ..calls, held: calls.held + indexes, added: calls.added + indexes }
}

spec fn indexes_of(spans: [Span]) -> [Int] { spans.map(span => Int(span.lifetime)) }

// Whether each span is of a lifetime that's in the caller's list.
spec fn are_within(spans: [Span], lifetime_count: Int) -> Bool {
  spans.all(span => span.lifetime < lifetime_count)
}

// How many copies of one lifetime's item these spans call for at a turn.
spec fn copies_at(spans: [Span], index: Int, turn: Int) -> Int {
  spans.count(span => span.lifetime == index and span.start <= turn < span.end)
}

proof fn copies_in_parts(spans: [Span], covering: Int, overlapping: Int, index: Int, turn: Int) {
  require 0 <= covering <= overlapping <= spans.size
  require every span in spans[..covering] { span.start <= turn < span.end }
  require every span in spans[overlapping..] { not span.start <= turn < span.end }
  claim copies_at(spans, index, turn)
    == indexes_of(spans[..covering]).count_of(index)
      + copies_at(spans[covering..overlapping], index, turn)
}

// How many ranges a span is cut into, as `low..high` is halved.
spec fn pieces(span: Span, low: Int, high: Int) -> Int {
  decreases high - low

  if span.start >= high or span.end <= low { return 0 }
  if high - low <= 1 or (span.start <= low and high <= span.end) { return 1 }
  middle = (low + high) / 2
  pieces(span, low, middle) + pieces(span, middle, high)
}

// How many times these spans have one lifetime's item added, during the turns `low..high`.
spec fn additions(spans: [Span], index: Int, low: Int, high: Int) -> Int {
  spans.sum(span => if span.lifetime == index { pieces(span, low, high) } else { 0 })
}

spec fn additions_in_halves(spans: [Span], index: Int, low: Int, high: Int) -> Int {
  if high - low <= 1 { return 0 }
  middle = (low + high) / 2
  additions(spans, index, low, middle) + additions(spans, index, middle, high)
}

proof fn additions_in_parts(
  spans: [Span],
  covering: Int,
  overlapping: Int,
  index: Int,
  low: Int,
  high: Int,
) {
  require 0 <= covering <= overlapping <= spans.size, 0 <= low < high
  require every at, span in spans { (span.start < high and low < span.end) == (at < overlapping) }
  require every at, span in spans { (span.start <= low and high <= span.end) == (at < covering) }
  claim additions(spans, index, low, high)
    == indexes_of(spans[..covering]).count_of(index)
      + additions_in_halves(spans[covering..overlapping], index, low, high)

  if spans.size > 0 {
    last = spans.size - 1
    additions_in_parts(spans[..last], min(covering, last), min(overlapping, last), index, low, high)
  }
}

// Adding the covering spans' items, and passing the partial spans on to each half of `low..high`,
// does just what all the spans call for.
spec fn is_split(all: [Span], covering: [Span], partial: [Span], low: Int, high: Int) -> Bool {
  opaque
  added = indexes_of(covering)
  holds_the_same = every turn in low..high {
    every index: Int {
      copies_at(all, index, turn) == added.count_of(index) + copies_at(partial, index, turn)
    }
  }

  adds_the_same = every index: Int {
    additions(all, index, low, high)
      == added.count_of(index) + additions_in_halves(partial, index, low, high)
  }

  holds_the_same and adds_the_same
}

proof fn grouping_splits(
  all: [Span],
  spans: [Span],
  covering: Int,
  overlapping: Int,
  low: Int,
  high: Int,
) {
  require is_permutation(spans, all), 0 <= covering <= overlapping <= spans.size, 0 <= low < high
  require every at, span in spans { (span.start < high and low < span.end) == (at < overlapping) }
  require every at, span in spans { (span.start <= low and high <= span.end) == (at < covering) }
  claim is_split(all, spans[..covering], spans[covering..overlapping], low, high)

  added = indexes_of(spans[..covering])
  partial = spans[covering..overlapping]
  prove every turn in low..high {
    every index: Int {
      copies_at(all, index, turn) == added.count_of(index) + copies_at(partial, index, turn)
    }
  } by {
    copies_in_parts(spans, covering, overlapping, index, turn)
  }

  prove every index: Int {
    additions(all, index, low, high)
      == added.count_of(index) + additions_in_halves(partial, index, low, high)
  } by {
    additions_in_parts(spans, covering, overlapping, index, low, high)
  }
}

spec data Split { all: List<Span>, covering: List<Span>, partial: List<Span> }

// A ledger's numbers, apart from its types, so that the lemmas about them are proved only once.
spec data History { held: List<Int>, added: List<Int>, held_when_asked: List<List<Int>> }

spec fn history_of<S: Undoable, W: Witness<S>>(calls: Ledger<S, W>) -> History {
  History { held: calls.held, added: calls.added, held_when_asked: calls.held_when_asked }
}

// Whether the turns `low..high` have done just what the spans call for, on top of what was held.
spec fn carries_out(spans: [Span], low: Int, high: Int, before: History, after: History) -> Bool {
  opaque
  if not 0 <= low < high or after.held_when_asked.size != high { return false }
  holds_each_copy = every turn in low..high {
    every index: Int {
      after.held_when_asked[turn].count_of(index)
        == before.held.count_of(index) + copies_at(spans, index, turn)
    }
  }

  adds_each_piece = every index: Int {
    after.added.count_of(index) == before.added.count_of(index) + additions(spans, index, low, high)
  }

  after.held_when_asked[..low] == before.held_when_asked and holds_each_copy and adds_each_piece
}

proof fn one_turn_is_enough(split: Split, turn: Int, before: History, after: History) {
  require is_split(split.all, split.covering, [], turn, turn + 1),
    before.held_when_asked.size == turn
  require after.added == before.added + indexes_of(split.covering)
  require after.held_when_asked
    == before.held_when_asked + [before.held + indexes_of(split.covering)]
  claim carries_out(split.all, turn, turn + 1, before, after)
}

proof fn two_halves_are_enough(
  split: Split,
  reordered: [Span],
  low: Int,
  high: Int,
  before: History,
  halfway: History,
  after: History,
) {
  spec middle = (low + high) / 2
  spec added = indexes_of(split.covering)
  spec entered = History { ..before, held: before.held + added, added: before.added + added }

  require is_split(split.all, split.covering, split.partial, low, high)
  require is_permutation(reordered, split.partial), halfway.held == entered.held
  require carries_out(split.partial, low, middle, entered, halfway)
  require carries_out(reordered, middle, high, halfway, after)

  claim carries_out(split.all, low, high, before, after)
}

// A span that reaches an end of the range gets at most one piece at each level. Any other is cut
// into at most two such spans.
proof fn few_pieces(span: Span, low: Int, high: Int, levels: Int) {
  require 0 <= levels, 0 <= low < high, high - low <= 1 << levels
  claim if span.start <= low or high <= span.end { pieces(span, low, high) <= levels + 1 }
  claim pieces(span, low, high) <= max(1, 2 * levels)
  decreases levels

  if high - low > 1 {
    middle = (low + high) / 2
    few_pieces(span, low, middle, levels - 1)
    few_pieces(span, middle, high, levels - 1)
  }
}

proof fn few_additions(spans: [Span], index: Int, turns: Int, levels: Int) {
  require 1 <= levels, 0 < turns <= 1 << levels

  spec count = spans.count(span => span.lifetime == index)
  claim if count == 0 { additions(spans, index, 0, turns) == 0 }
  claim if count == 1 { additions(spans, index, 0, turns) <= 2 * levels }

  if spans.last() is some(last) {
    few_pieces(last, 0, turns, levels)
    few_additions(spans[..spans.size - 1], index, turns, levels)
  }
}

proof fn reordering_a_part(a: [Span], b: [Span], start: Int, end: Int) {
  require 0 <= start <= end <= a.size, a.size == b.size
  require a[..start] == b[..start], a[end..] == b[end..]
  require is_permutation(a[start..end], b[start..end])
  claim is_permutation(a, b)
}

// The prover needs the laws of order spelled out for a time that holds a list or an array.
proof fn any_two_times_compare<Time: Ordered>(a: Time, b: Time) {
  claim if a == a and b == b { (b <= a) == not a < b }
}

proof fn times_are_transitive<Time: Ordered>(a: Time, b: Time, c: Time) {
  claim if a <= b and b < c { a < c }
}

proof fn earlier_times_come_first<Time: Ordered>(times: [Time], limit: Time) {
  require times.is_sorted()
  claim times.is_partitioned(time => time < limit)

  // No proof in this project needs this step, but an importer's does if its times are `[F64; 2]`.
  prove every turn in 1..times.size {
    if times[turn] < limit { times[turn - 1] < limit }
  } by {
    // That importer needs this lemma too.
    times_are_transitive(times[turn - 1], times[turn], limit)
  }
}
