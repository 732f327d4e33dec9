import ./guess { is_close }
import ./question_generator { Answer, Note, Scrap, Star, Typed, TypedChoice }

fn score_of(text: Str) -> Score { grade(text, 70).score else panic("nothing was scored") }

const fair = "Why?\n*Heat\nWind\nRain\nFuel\n\n"

test "on a fair question he does no better than luck" {
  expect score_of(fair)
    == Score { question_count: 1, expected: 0.25, by_luck: 0.25, pass_chance: 0.25 }
}

test "a clue works or backfires, depending on the star" {
  helped = grade("Use an\n*axe\nsaw", 70)
  fooled = grade("Use an\naxe\n*saw", 70)
  expect is_close(helped.score?.expected else 0.0, 16.0 / 17.0) and helped.is_giveaway(0)
  expect is_close(fooled.score?.expected else 0.0, 1.0 / 17.0) and not fooled.is_giveaway(0)
}

test "several stars are alternatives if a note says so and the question doesn't ask for them all" {
  expect score_of("Why?\n*Heat\n*Wind\nRain\nFuel\n// any one counts").expected == 0.5
  expect is_close(score_of("Choose two.\n*Heat\n*Wind\nRain\nFuel").expected, 1.0 / 6.0)
  expect is_close(score_of("Select all that apply.\n*Heat\n*Wind\nRain\nFuel").expected, 1.0 / 15.0)
}

test "a question with a problem isn't scored" {
  expect score_of("{fair}Use an\naxe\nsaw") == score_of(fair)
  expect grade("Use an\naxe\nsaw", 70).score is none
}

test "passing takes at least the pass mark" {
  // That's 3 of 4: four ways to miss one, and one way to miss none.
  expect is_close(score_of(fair.repeat(4)).pass_chance, (4.0 * 3.0 + 1.0) / 256.0)
  expect is_close(grade(fair.repeat(2), 50).score?.pass_chance else 0.0, 7.0 / 16.0)
  expect is_close(grade(fair, 0).score?.pass_chance else 0.0, 1.0)
}

test "taking out the typed stars and notes never changes a guess" (questions: List<Typed>) {
  bare = questions.map(question => Typed {
    ..question,
    choices: question.choices.map(choice => TypedChoice { ..choice, star: :absent }),
    notes: [],
  })

  with_stars = grade(question_generator.text_of(questions), 70).marked.map(each => each.guess)
  expect with_stars == grade(question_generator.text_of(bare), 70).marked.map(each => each.guess)
}

// How a line begins, in a test that's half written and may have its lines in any order.
table Opening | indent: Str | label: Str {
  plain       | ""          | ""
  indented    | "   "       | ""
  tabbed      | "\t"        | ""
  number      | ""          | "1. "
  first       | ""          | "A. "
  second      | "  "        | "b) "
  dash        | ""          | "- "
}

data Scribble { opening: Opening, words: Answer, star: Star, note: Note?, is_after_blank: Bool }

test "a star or a note on any line of a half-written test leaves his guesses alone" (
  scribbles: List<Scribble>,
) {
  var marked = "", bare = ""
  for Scribble { opening, words, star, note, is_after_blank } in scribbles {
    gap = if is_after_blank { "\n" } else { "" }
    bare.add("{gap}{opening.indent}{opening.label}{words.text}\n")
    marked.add("{gap}{star.in_margin}{opening.indent}{star.before}{opening.label}{star.inside}")
    marked.add("{words.text}{star.after_first_line}{star.after}\n")
    if note is some(below) { marked.add("{below.text}\n") }
  }

  (with_stars, without) = (grade(marked, 70), grade(bare, 70))
  expect with_stars.draft.exam.wordings() == without.draft.exam.wordings()
  expect with_stars.marked.map(each => each.guess) == without.marked.map(each => each.guess)
}

// How a note may be set off from the words before it.
table Aside   | mark: Str {
  spaced      | " // "
  space_first | " //"
  space_after | "// "
  tab_first   | "\t//"
  tab_after   | "//\t"
  tripled     | " ///"
}

test "a note at the end of any line is never read, and is a problem on that line" (
  scribbles: List<(Scribble, (Aside, Note)?)>,
) {
  heading = each("", "# Week 3\n")
  var noted = heading.replace("\n", " // draft\n"), bare = Text(heading)
  var noted_lines: List<Int> = if heading.is_empty() { [] } else { [0] }
  for (Scribble { opening, words, star, is_after_blank, .. }, ending) in scribbles {
    gap = if is_after_blank { "\n" } else { "" }
    start = "{star.in_margin}{opening.indent}{star.before}{opening.label}{star.inside}"
    line = "{start}{words.text}{star.after_first_line}{star.after}"
    bare.add("{gap}{line}\n")
    if ending is some((aside, note)) {
      noted_lines.push(noted.size + gap.size)
      noted.add("{gap}{line}{aside.mark}{note.text.trim().trim_prefix("//").trim()}\n")
    } else {
      noted.add("{gap}{line}\n")
    }
  }

  (with_notes, without) = (grade(noted, 70), grade(bare, 70))
  expect with_notes.draft.exam == without.draft.exam
  expect with_notes.marked.map(each => each.guess) == without.marked.map(each => each.guess)

  found = with_notes.draft.problems.all().filter(problem => problem.fault is :trailing_note)
  expect found.map(problem => Int(problem.offset)).sorted() == noted_lines
  if not noted_lines.is_empty() { expect not with_notes.draft.is_ready() }
}

table Marking | before: Str  | after: Str {
  unmarked    | ""           | ""
  star_first  | "*"          | ""
  star_apart  | "* "         | ""
  star_last   | ""           | " *"
  note_last   | ""           | " // Porch"
  note_above  | "// Porch\n" | ""
}

test "no star or note changes the sections, the scenarios or his guesses" (
  scraps: List<(Scrap, Marking)>,
) {
  var marked = "", bare = ""
  for (scrap, marking) in scraps {
    bare.add("{scrap.text}\n")

    // A line that has just a star or a note is no longer blank.
    is_blank = scrap is :blank and marking is not :note_above
    marked.add(if is_blank { "\n" } else { "{marking.before}{scrap.text}{marking.after}\n" })
  }

  (with_marks, without) = (grade(marked, 70), grade(bare, 70))
  (exam, plain) = (with_marks.draft.exam, without.draft.exam)
  expect (exam.headings, exam.scenarios, exam.wordings())
    == (plain.headings, plain.scenarios, plain.wordings())
  expect exam.questions.map(each => each.section) == plain.questions.map(each => each.section)
  expect with_marks.marked.map(each => each.guess) == without.marked.map(each => each.guess)
}

test "a clue is said to have worked just when he'd do worse without it" (
  questions: List<(Typed, u8)>,
) {
  report = grade(question_generator.text_of(question_generator.finished_test(questions)), 70)
  for index, each in report.marked {
    chance = each.chance else panic("a finished question has a problem")
    for found in each.guess.clues {
      others = each.guess.clues.filter(other => other != found)
      without = Guess.new(each.guess.instruction, each.guess.leanings.size, others)
      is_worse = chance_right(report.draft.exam.questions[index], without) < chance.with_clues
      expect report.has_worked(index, found) == is_worse
    }
  }
}
