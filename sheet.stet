// A timeline's answer sheet, which is filled in a turn at a time.

internal type Sheet<S, Answer: Owned> {
  pub readonly answers: List<Answer>,
  // For each answer, the structure that the query was given.
  pub readonly structures: ProofOnly<List<S>>,
}

internal fn Sheet.new(capacity: Size) -> Sheet<S, Answer> {
  var answers = List<Answer>()
  answers.reserve(capacity)
  Sheet { answers, structures: proof_only([]) }
}

internal fn Sheet.answer_next<S, Answer: Owned, About, E>(
  edit self,
  structure: S,
  abouts: [read About],
  query: fn(S, About) -> Answer fails E,
) fails E {
  proved require @answers.size < abouts.size
  claim if succeeds { @answers.size == old @answers.size + 1 }
  claim if succeeds { identical(@structures, old @structures + [structure]) }
  claim if succeeds and (old self).is_right(abouts, query) { @is_right(abouts, query) }

  @answers.push(query(structure, abouts[@answers.size]))
  @structures = proof_only(@structures + [structure])
}

internal fn Sheet.into_answers(take self) -> List<Answer> { take @answers }

// Whether each answer is the query's, for its own turn's question and structure.
internal spec fn Sheet.is_right<S, Answer: Owned, About, E>(
  self,
  abouts: [read About],
  query: fn(S, About) -> Answer fails E,
) -> Bool {
  @answers.size == @structures.size <= abouts.size
    and every turn, answer in @answers { is_answer(answer, @structures[turn], abouts[turn], query) }
}

internal spec fn is_answer<S, About, Answer, E>(
  answer: Answer,
  structure: S,
  about: About,
  query: fn(S, About) -> Answer fails E,
) -> Bool {
  opaque
  query(structure, about) returns given and identical(given, answer)
}
