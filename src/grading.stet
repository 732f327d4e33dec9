// Gives the guesser the wording, and only afterward compares his guesses with the stars.
import ./clue { Clue }
import ./draft { Draft }
import ./exam { Exam, Question }
import ./guess { Guess }
import ./guesser

pub type Percent = Int where 0 <= it <= 100

pub const usual_pass_mark = 70

// His chance of getting a question right, and that of a student who notices nothing.
pub data Chance { with_clues: F64, by_luck: F64 }

// `chance` is none while the question has a problem, and then it isn't part of the score.
pub data Marked { guess: Guess, chance: Chance? }

// `expected` and `by_luck` are shares of the questions, from 0 to 1.
pub data Score { question_count: Size, expected: F64, by_luck: F64, pass_chance: F64 }

// `score` is none until some question is ready.
pub data Report { draft: Draft, marked: List<Marked>, score: Score? }
  where marked.size == draft.sources.size

fn guesses_at(exam: Exam) -> List<Guess> { guesser.take_test(exam.wordings(), exam.scenarios) }

// He guesses the same on any two tests that read the same, whatever their stars, notes and
// headings.
pub proof fn stars_are_never_seen(a: Exam, b: Exam) {
  require a.questions.size == b.questions.size and a.scenarios == b.scenarios
  require every index, question in a.questions {
    question.stem == b.questions[index].stem
      and question.scenario == b.questions[index].scenario
      and question.choices.size == b.questions[index].choices.size
      and every position, choice in question.choices {
        choice.text == b.questions[index].choices[position].text
      }
  }

  claim identical(guesses_at(a), guesses_at(b))
}

pub fn grade(text: Str, pass_mark: Percent) -> Report {
  claim result.draft == draft.parse(text)

  // What's shown as his guess is the one that he made from the wording alone.
  claim identical(result.marked.map(each => each.guess), guesses_at(result.draft.exam))

  // A question is left out of the score just if it has a problem.
  claim every index, each in result.marked {
    (each.chance is none) == (result.draft.problems.of(:question(index)).size > 0)
  }

  parsed = draft.parse(text)
  var marked = List<Marked>()
  for index, attempt in take guesses_at(parsed.exam) {
    question = parsed.exam.questions[index]
    chance: Chance? = if parsed.problems.of(:question(index)).is_empty() {
      Chance {
        with_clues: chance_right(question, attempt),
        by_luck: chance_right(question, attempt.without_clues()),
      }
    } else {
      none
    }

    marked.push(Marked { guess: attempt, chance })
  }

  score = total_score(marked.filter_map(each => each.chance), pass_mark)
  Report { draft: parsed, marked, score }
}

fn chance_right(question: Question, attempt: Guess) -> F64 {
  match attempt.instruction {
    :pick_one => question.key().sum(position => attempt.chance_of([position]))
    :pick_exactly(_) | :pick_all_that_apply => attempt.chance_of(question.key())
  }
}

fn average(chances: [Chance]) -> Chance? {
  if chances.is_empty() { return none }
  Chance {
    with_clues: chances.sum(chance => chance.with_clues) / F64(chances.size),
    by_luck: chances.sum(chance => chance.by_luck) / F64(chances.size),
  }
}

fn total_score(chances: [Chance], pass_mark: Percent) -> Score? {
  Chance { with_clues, by_luck } = try average(chances)
  Score {
    question_count: chances.size,
    expected: with_clues,
    by_luck,
    pass_chance: chance_of_at_least(
      (chances.size * pass_mark).ceil_div(100),
      chances.map(chance => chance.with_clues),
    ),
  }
}

// Works out the exact chance of each number of right answers, one question at a time.
fn chance_of_at_least(needed: Int, chances: [F64]) -> F64 {
  var by_count = List.filled(chances.size + 1, 0.0)
  by_count[0] = 1.0
  for done, chance in chances {
    for count in reverse 0..done + 1 {
      by_count[count + 1] += by_count[count] * chance
      by_count[count] *= 1.0 - chance
    }
  }

  by_count[needed..].sum()
}

// Returns his average chance on the questions of one section, or none if none of them is ready.
pub fn Report.section_chance(self, section: Size) -> Chance? {
  var chances = List<Chance>()
  for index, question in @draft.exam.questions {
    if question.section == section and @marked[index].chance is some(chance) {
      chances.push(chance)
    }
  }

  average(chances)
}

// A clue worked if it led him toward a correct choice, or away from a wrong one.
pub fn Report.has_worked(self, index: Size, found: Clue) -> Bool {
  is_correct = @draft.exam.questions[index].choices[found.choice].is_correct
  @marked[index].chance is not none and is_correct == (found.kind.points > 0)
}

pub fn Report.is_giveaway(self, index: Size) -> Bool {
  @marked[index].guess.clues.any(found => @has_worked(index, found))
}
