part of rollback

// An item is alive at `from`, and up to but not at `until`. With no `until`, it never leaves.
pub data Lifetime<Item, Time = Int> { item: Item, from: Time, until: Time? = none }

// A dated question. `about` is whatever your query needs to know, or `()` if it needs nothing.
pub data Question<About, Time = Int> { at: Time, about: About }

// Why a timeline was refused. Each case holds a position in the list that it names.
pub type BadTimeline =
  | lifetime_ends_before_start(Size)
  | lifetime_has_nan(Size)
  | question_has_nan(Size)

BadTimeline is Shown {
  fn text(self) -> Text {
    match self {
      :lifetime_ends_before_start(index) => "lifetime {index} ends before it starts"
      :lifetime_has_nan(index) => "lifetime {index} has a time that isn't a number"
      :question_has_nan(index) => "question {index} has a time that isn't a number"
    }
  }
}

// Returns an answer for each question, in the order that they're listed. Neither list has to be
// sorted.
//
// It calls `query` once for each question, from the earliest to the latest, while the structure
// holds the items that are alive at that time. Whatever the structure already holds stays in it,
// and it's left as it was found, even if `query` fails.
pub fn answer_timeline<S: Undoable, Time: Ordered + Copy, About, Answer: Owned, E>(
  edit structure: S,
  lifetimes: [Lifetime<S.Item, Time>],
  questions: [Question<About, Time>],
  query: fn(S, About) -> Answer fails E,
) -> List<Answer> fails BadTimeline | E {
  // Only a bad timeline is refused, and it always is, before the structure is touched.
  claim (fails BadTimeline(_)) == not makes_sense(lifetimes, questions)
  claim if fails BadTimeline(why) {
    is_true_of(why, lifetimes, questions) and identical(structure, old structure)
  }

  check_times(lifetimes, questions)
  answer_in_turn(edit structure, lifetimes, questions, query, NoWitness {})
}

// Does all the work of `answer_timeline`. The witness changes nothing that runs, and only decides
// what the claims can see of the structure.
internal fn answer_in_turn<Item: Owned, S: Undoable of Item, W: Witness<S>, Time: Ordered + Copy, About, Answer: Owned, E>(
  edit structure: S,
  lifetimes: [Lifetime<Item, Time>],
  questions: [Question<About, Time>],
  query: fn(S, About) -> Answer fails E,
  _: W,
) -> List<Answer> fails E {
  proved require makes_sense(lifetimes, questions)

  // What stood in the structure still does, and nothing else, even if `query` fails.
  claim if W.look_into(old structure) is some(found) {
    W.look_into(structure) is some(left) and identical(left.standing, found.standing)
  }

  // For each of its lifetimes, an item is added at most twice for each binary digit in the number
  // of questions.
  claim if succeeds {
    was_added_at_most(
      2 * questions.size.bit_width(),
      lifetimes,
      W.look_into(old structure),
      W.look_into(structure),
    )
  }

  order = questions.sorted_indexes((a, b) => a.at < b.at)
  times = order.map(index => questions[index].at)
  var calls: ProofOnly<Ledger<S, W>> = proof_only(Ledger<S, W>.opened_on(structure))
  var answers = List<Answer?>.filled_by(questions.size, _ => none)
  schedule.run(edit structure, lifetimes, times, edit calls, (current, turn) => {
    index = order[turn]
    answers[index] = some(query(current, questions[index].about))
  })

  proof few_additions_of_items(calls, structure, lifetimes, 2 * questions.size.bit_width())
  List.filled_by(
    answers.size,
    index => answers[index].take() else panic("every question has a turn"),
  )
}

// A NaN is the one time that isn't equal to itself. It has no place in the order, and would make
// other questions' answers wrong.
fn check_times<Item, About, Time: Ordered>(
  lifetimes: [Lifetime<Item, Time>],
  questions: [Question<About, Time>],
) fails BadTimeline {
  for index, lifetime in lifetimes {
    if lifetime.from != lifetime.from or lifetime.until != lifetime.until {
      fail :lifetime_has_nan(index)
    }

    if lifetime.until is some(until) and until < lifetime.from {
      fail :lifetime_ends_before_start(index)
    }
  }

  for index, question in questions {
    if question.at != question.at { fail :question_has_nan(index) }
  }
}

// No comparison with a NaN is true, so this rules those out too.
pub spec fn makes_sense<Item, About, Time: Ordered>(
  lifetimes: [Lifetime<Item, Time>],
  questions: [Question<About, Time>],
) -> Bool {
  lifetimes.all(lifetime => lifetime.from <= (lifetime.until else lifetime.from))
    and questions.all(question => question.at <= question.at)
}

spec fn is_true_of<Item, About, Time: Ordered>(
  why: BadTimeline,
  lifetimes: [Lifetime<Item, Time>],
  questions: [Question<About, Time>],
) -> Bool {
  match why {
    :lifetime_ends_before_start(index) =>
      lifetimes.get(index) is some(bad) and bad.until is some(until) and until < bad.from
    :lifetime_has_nan(index) =>
      lifetimes.get(index) is some(bad) and (bad.from, bad.until) != (bad.from, bad.until)
    :question_has_nan(index) => questions.get(index) is some(bad) and bad.at != bad.at
  }
}

spec fn was_added_at_most<Item: Owned, Time>(
  most: Int,
  lifetimes: [Lifetime<Item, Time>],
  before: Additions<Item>?,
  after: Additions<Item>?,
) -> Bool {
  earlier = before?.ever else return true
  all = after?.ever else return false
  every item: Item {
    all.count_of(item) - earlier.count_of(item)
      <= most * lifetimes.count(lifetime => lifetime.item == item)
  }
}
