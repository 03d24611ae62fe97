import ./helpers { Recorder }

// Returns what a structure holds at each of the times.
fn held_at<Time: Ordered + Copy>(
  lifetimes: [Lifetime<Int, Time>],
  times: [Time],
) -> List<List<Int>> {
  var recorder = Recorder {}
  questions = times.map(at => Question<(), Time> { at, about: () })
  answer_timeline(edit recorder, lifetimes, questions, (held, _) => held.items.sorted())
}

test "an item is alive at its start, and not at its end" {
  lifetimes = [
    Lifetime { item: 1, from: 10, until: 20 },
    Lifetime { item: 2, from: 20 },
    Lifetime { item: 3, from: 10, until: 10 },
  ]

  expect held_at(lifetimes, [20, 9, 19, 10, 20]) == [[2], [], [1], [1], [2]]
}

test "an item with overlapping lifetimes is held once for each" {
  lifetimes = [Lifetime { item: 1, from: 0, until: 2 }, Lifetime { item: 1, from: 1, until: 3 }]
  expect held_at(lifetimes, [0, 1, 2, 3]) == [[1], [1, 1], [1], []]
}

test "times can be at the ends of their range" {
  first = Int.min_value()
  last = Int.max_value()
  lifetimes = [Lifetime { item: 1, from: first, until: last }, Lifetime { item: 2, from: last }]
  expect held_at(lifetimes, [last, first]) == [[2], [1]]
}

test "a time can be of any ordered type" {
  now = Clock.now()
  expect held_at([Lifetime { item: 1, from: now, until: now + 1h }], [now + 1h, now + 59m])
    == [[], [1]]
  expect held_at([Lifetime { item: 1, from: 0.0 }], [-0.5, -0.0, F64.infinity()]) == [[], [1], [1]]
}

test "a timeline that makes no sense is refused" {
  nan = 0.0 / 0.0
  good = Lifetime { item: 1, from: 1.0, until: 2.0 }
  expect held_at([good, Lifetime { ..good, from: 3.0 }], []) fails :lifetime_ends_before_start(1)
  expect held_at([good, Lifetime { ..good, from: nan }], [1.0]) fails :lifetime_has_nan(1)
  expect held_at([Lifetime { ..good, until: nan }], [1.0]) fails :lifetime_has_nan(0)
  expect held_at([good], [1.0, 2.0, nan]) fails :question_has_nan(2)
}

// Returns the words that refuse a timeline whose one question is at NaN.
fn refusal_of(lifetimes: [Lifetime<Int, F64>]) -> Text {
  var recorder = Recorder { items: [100] }
  questions = [Question { at: 0.0 / 0.0, about: () }]
  _ = answer_timeline(edit recorder, lifetimes, questions, (_, _) => ()) catch why {
    expect recorder == Recorder { items: [100] }
    return "{why}"
  }

  panic("it wasn't refused")
}

test "a refusal names the first fault, lifetimes before questions, and adds nothing" {
  good = Lifetime { item: 1, from: 1.0, until: 2.0 }
  backward = Lifetime { item: 2, from: 3.0, until: 2.0 }
  from_nan = Lifetime { item: 3, from: 0.0 / 0.0 }
  expect refusal_of([good, backward, from_nan]) == "lifetime 1 ends before it starts"
  expect refusal_of([good, from_nan]) == "lifetime 1 has a time that isn't a number"
  expect refusal_of([good]) == "question 0 has a time that isn't a number"
}

unique type Token { number: Int }
unique type Shelf { name: Str, items: List<Int> }

Shelf is Undoable {
  fn add(edit self, item: Int) { @items.push(item) }
  fn roll_back(edit self) { @items.pop() }
}

test "a structure may borrow, and no structure, question or answer has to be copied" {
  name: Text = "top"
  var shelf = Shelf { name, items: [] }
  questions = List.filled_by(2, at => Question<Token> { at, about: Token { number: 10 + at } })
  answers = answer_timeline(
    edit shelf,
    [Lifetime { item: 5, from: 1 }],
    questions,
    (held, token) => { Token { number: token.number + held.items.sum() } },
  )

  expect answers.map(answer => answer.number) == [10, 16] and shelf.name == "top"
}

data Stopped {}

test "a query's failure stops the timeline, and the structure is put back" {
  stop_at = each(0..7)
  lifetimes = List.filled_by(7, item => Lifetime { item, from: item - 2, until: item + 3 })
  questions = List.filled_by(7, at => Question { at, about: at })
  var recorder = Recorder { items: [99] }, asked = 0
  expect answer_timeline(edit recorder, lifetimes, questions, (_, at) => {
    asked += 1
    if at == stop_at { fail Stopped {} }
  }) fails Stopped {}

  expect recorder.items == [99] and asked == stop_at + 1
}

test "a query may run a timeline of its own, whose refusal is passed on unchanged" {
  var recorder = Recorder { items: [99] }
  good = Lifetime { item: 1, from: 0 }
  inner = [good, Lifetime { ..good, until: -1 }]
  questions = [Question { at: 0, about: () }]
  expect answer_timeline(edit recorder, [good], questions, (_, _) => held_at(inner, [
    0,
  ])) fails :lifetime_ends_before_start(1)
  expect recorder.items == [99] and recorder.total_additions() == 1
}

type Day = Int where -12 <= it <= 12
type Days = Int where 0 <= it <= 24
data Stay { from: Day, length: Days? }

fn lifetimes_of(stays: [Stay]) -> List<Lifetime<Int>> {
  List.filled_by(stays.size, item => {
    stay = stays[item]
    Lifetime<Int> { item, from: stay.from, until: stay.length.map(length => stay.from + length) }
  })
}

// What a structure that began with -1 should hold on this day.
fn alive_on(day: Int, stays: [Stay]) -> List<Int> {
  var alive: List<Int> = [-1]
  for item, stay in stays {
    has_left = stay.length is some(length) and day - stay.from >= length
    if day >= stay.from and not has_left { alive.push(item) }
  }

  alive
}

test "a timeline agrees with looking at every item" (stays: List<Stay>, days: List<Day>) {
  lifetimes = lifetimes_of(stays)
  questions = List.filled_by(days.size, index => Question<Int> { at: days[index], about: index })
  var recorder = Recorder { items: [-1] }, asked = List<Int>()
  answers = answer_timeline(edit recorder, lifetimes, questions, (held, index) => {
    asked.push(index)
    (index, held.items.sorted())
  })

  expect recorder.items == [-1] and answers.size == days.size
  expect asked == List.filled_by(days.size, index => index).sorted_by(index => (days[index], index))
  for index, day in days { expect answers[index] == (index, alive_on(day, stays)) }

  // An item is only added if some question sees it.
  for item, _ in recorder.times_added { expect answers.any(answer => answer.1.has(item)) }
}

test "a timeline keeps its rules up to whichever query fails" (stays: List<Stay>, days: List<Day>) {
  questions = days.map(day => Question<()> { at: day, about: () })
  expected = days.sorted().map(day => alive_on(day, stays))
  for stop_at in 1..=days.size {
    var recorder = Recorder { items: [-1] }, seen = List<List<Int>>()
    expect answer_timeline(edit recorder, lifetimes_of(stays), questions, (held, _) => {
      seen.push(held.items.sorted())
      if seen.size == stop_at { fail Stopped {} }
    }) fails Stopped {}

    expect seen == expected[..stop_at] and recorder.items == [-1]
    expect recorder.most_additions() <= 2 * days.size.bit_width()
  }
}

test "every possible lifetime is added a logarithmic number of times" {
  count = each(0..=33)
  var lifetimes = List<Lifetime<Int>>(), recorder = Recorder {}
  for until in 0..=count {
    for start in 0..=until {
      lifetimes.push(Lifetime<Int> { item: lifetimes.size, from: start, until })
    }
  }

  questions = List.filled_by(count, at => Question { at, about: () })
  sizes = answer_timeline(edit recorder, lifetimes, questions, (held, _) => held.items.size)
  for at, size in sizes { expect size == (at + 1) * (count - at) }
  expect recorder.most_additions() <= 2 * count.bit_width()
}
