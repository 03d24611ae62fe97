part of rollback

// An item is alive at `from`, and up to but not at `until`. With no `until`, it never leaves.
pub data Lifetime<Item, Time = Int> { item: Item, from: Time, until: Time? = none }

// A dated question. `about` is whatever your query needs to know, or `()` if it needs nothing.
pub data Question<About, Time = Int> { at: Time, about: About }

// Why a timeline was refused. Each case holds a position in the list that it names.
pub type BadTimeline =
  | lifetime_ends_before_start(Size)
  | lifetime_has_nan(Size)
  | question_has_nan(Size)

BadTimeline is Shown {
  fn text(self) -> Text {
    match self {
      :lifetime_ends_before_start(index) => "lifetime {index} ends before it starts"
      :lifetime_has_nan(index) => "lifetime {index} has a time that isn't a number"
      :question_has_nan(index) => "question {index} has a time that isn't a number"
    }
  }
}

// Returns an answer for each question, in the order that they're listed. Neither list has to be
// sorted.
//
// It calls `query` once for each question, from the earliest to the latest, while the structure
// holds the items that are alive at that time. Whatever the structure already holds stays in it,
// and it's left as it was found, even if `query` fails.
pub fn answer_timeline<S: Undoable, Time: Ordered + Copy, About, Answer: Owned, E>(
  edit structure: S,
  lifetimes: [Lifetime<S.Item, Time>],
  questions: [Question<About, Time>],
  query: fn(S, About) -> Answer fails E,
) -> List<Answer> fails BadTimeline | E {
  // Only a bad timeline is refused, and it always is, before the structure is touched.
  claim (fails BadTimeline(_)) == not makes_sense(lifetimes, questions)
  claim if fails BadTimeline(why) {
    is_true_of(why, lifetimes, questions) and identical(structure, old structure)
  }

  // Each question gets an answer of its own. `answer_in_turn` says what the structure held then.
  claim if succeeds { result.size == questions.size }
  claim if succeeds {
    every index, question in questions {
      any then: S { is_answer(result[index], then, question.about, query) }
    }
  }

  check_times(lifetimes, questions)
  answer_in_turn(edit structure, lifetimes, questions, query, NoWitness {})
}

// Does all the work of `answer_timeline`. The witness changes nothing that runs, and only decides
// what the claims can see of the structure.
internal fn answer_in_turn<Item: Owned, S: Undoable of Item, W: Witness<S>, Time: Ordered + Copy, About, Answer: Owned, E>(
  edit structure: S,
  lifetimes: [Lifetime<Item, Time>],
  questions: [Question<About, Time>],
  query: fn(S, About) -> Answer fails E,
  _: W,
) -> List<Answer> fails E {
  proved require makes_sense(lifetimes, questions)
  spec found = W.look_into(old structure)
  spec most_additions = 2 * questions.size.bit_width()

  // Each question's answer is the query's, from when the structure held the items that are alive at
  // that question's time.
  claim if succeeds { result.size == questions.size }
  claim if succeeds {
    every index, question in questions {
      any then: S {
        is_answer(result[index], then, question.about, query)
          and holds_the_living(question.at, lifetimes, found, W.look_into(then))
      }
    }
  }

  // What stood in the structure still does, and nothing else, even if `query` fails.
  claim if found is some(before) {
    W.look_into(structure) is some(after) and identical(after.standing, before.standing)
  }

  // For each of its lifetimes, an item is added at most twice for each binary digit in the number
  // of questions.
  claim if succeeds {
    was_added_at_most(most_additions, lifetimes, found, W.look_into(structure))
  }

  order = questions.sorted_indexes((a, b) => a.at < b.at)
  times = order.map(index => questions[index].at)
  abouts: List<read About> = order.map(index => questions[index].about)
  var sheet = Sheet<S, Answer>.new(questions.size)
  var calls: ProofOnly<Ledger<S, W>> = proof_only(Ledger<S, W>.opened_on(structure))
  schedule.run(edit structure, lifetimes, times, abouts, edit sheet, edit calls, query)
  proof few_additions_of_items(calls, structure, lifetimes, most_additions)
  spec filled = sheet
  listed = as_listed(sheet.into_answers(), order)
  prove every index, question in questions {
    any then: S {
      is_answer(listed[index], then, question.about, query)
        and holds_the_living(question.at, lifetimes, found, W.look_into(then))
    }
  } by {
    turn = order.find(index) else never
    living_items_are_held(calls, filled.structures, lifetimes, turn, question.at)
    then = filled.structures[turn]
    prove identical(listed[index], filled.answers[turn])
    prove is_answer(listed[index], then, question.about, query)
      and holds_the_living(question.at, lifetimes, found, W.look_into(then))
  }

  listed
}

// Moves each turn's answer to the position of its question.
fn as_listed<Answer: Owned>(take answers: List<Answer>, order: [Int]) -> List<Answer> {
  proved require order.size == answers.size and order.all_distinct(index => index)
  proved require every turn, index in order { 0 <= index < order.size and order.has(turn) }
  claim never panics
  claim result.size == order.size
  claim every turn, index in order { identical(result[index], (old answers)[turn]) }

  var slots = List<Answer?>.filled_by(order.size, _ => none)
  for turn, answer in take answers {
    invariant every done in 0..turn {
      0 <= order[done] < slots.size and identical(slots[order[done]], some((old answers)[done]))
    }

    slots[order[turn]] = some(answer)
  }

  prove every index, slot in slots { slot is not none } by {
    prove order.find(index) is some(turn) and order[turn] == index
  }

  var listed = List<Answer>()
  listed.reserve(slots.size)
  for slot in take slots { listed.push(slot else panic("every question has a turn")) }
  listed
}

// A NaN is the one time that isn't equal to itself. It has no place in the order, and would make
// other questions' answers wrong.
fn check_times<Item, About, Time: Ordered>(
  lifetimes: [Lifetime<Item, Time>],
  questions: [Question<About, Time>],
) fails BadTimeline {
  for index, lifetime in lifetimes {
    if lifetime.from != lifetime.from or lifetime.until != lifetime.until {
      fail :lifetime_has_nan(index)
    }

    if lifetime.until is some(until) and until < lifetime.from {
      fail :lifetime_ends_before_start(index)
    }
  }

  for index, question in questions {
    if question.at != question.at { fail :question_has_nan(index) }
  }
}

// Whether no time has a NaN, and no lifetime ends before it starts. `<=` alone would miss the NaN
// in `(1, NaN) <= (2, 0.0)`, since the first part that differs decides.
pub spec fn makes_sense<Item, About, Time: Ordered>(
  lifetimes: [Lifetime<Item, Time>],
  questions: [Question<About, Time>],
) -> Bool {
  lifetimes.all(lifetime => lifetime.makes_sense())
    and questions.all(question => question.at == question.at)
}

spec fn Lifetime.makes_sense<Item, Time: Ordered>(self) -> Bool {
  @from == @from and if @until is some(until) { until == until and @from <= until }
}

spec fn is_true_of<Item, About, Time: Ordered>(
  why: BadTimeline,
  lifetimes: [Lifetime<Item, Time>],
  questions: [Question<About, Time>],
) -> Bool {
  match why {
    :lifetime_ends_before_start(index) =>
      lifetimes.get(index) is some(bad) and bad.until is some(until) and until < bad.from
    :lifetime_has_nan(index) =>
      lifetimes.get(index) is some(bad) and (bad.from, bad.until) != (bad.from, bad.until)
    :question_has_nan(index) => questions.get(index) is some(bad) and bad.at != bad.at
  }
}

// Whether what was found still stands, beneath one copy of an item for each lifetime that takes in
// this time, and nothing else does.
spec fn holds_the_living<Item: Owned, Time: Ordered>(
  time: Time,
  lifetimes: [Lifetime<Item, Time>],
  before: Additions<Item>?,
  then: Additions<Item>?,
) -> Bool {
  found = before?.standing else return true
  standing = then?.standing else return false
  identical(standing.first_items(found.size), found) and every item: Item {
    standing.count_of(item) - found.count_of(item)
      == lifetimes.count(lifetime => lifetime.item == item and lifetime.takes_in(time))
  }
}

spec fn Lifetime.takes_in<Item, Time: Ordered>(self, time: Time) -> Bool {
  @from <= time and if @until is some(until) { time < until } else { true }
}

spec fn was_added_at_most<Item: Owned, Time>(
  most: Int,
  lifetimes: [Lifetime<Item, Time>],
  before: Additions<Item>?,
  after: Additions<Item>?,
) -> Bool {
  earlier = before?.ever else return true
  all = after?.ever else return false
  every item: Item {
    all.count_of(item) - earlier.count_of(item)
      <= most * lifetimes.count(lifetime => lifetime.item == item)
  }
}
