// Builds tests from a few phrases, so that generated ones are full of clues and references.

pub table Stem | text: Str {
  plain        | "What comes first?"
  article      | "Force the door with an"
  negative     | "Which ladder is NOT safe?"
  leaky        | "Who carries the Halligan bar?"
  two_lines    | "Smoke is banking down.\nWhat about the door?"
  several      | "Which tools cut? Select all that apply."
}

pub table Answer | text: Str {
  axe            | "axe"
  bar            | "Halligan bar"
  door           | "Always shut the door"
  ladder         | "Usually a roof ladder, footed by a second firefighter"
  accented       | "échelle 消防"
  low            | "50 psi"
  middle         | "100 psi"
  high           | "150 psi"
  all_above      | "All of the above"
  none_above     | "None of the above"
  both           | "Both A and C"
  previous       | "Same as the previous answer"
}

pub table Star  | before: Str | inside: Str | after: Str {
  absent        | ""          | ""          | ""
  before_letter | "*"         | ""          | ""
  after_letter  | ""          | "* "        | ""
  at_end        | ""          | ""          | " *"
}

pub table Note  | above: Str            | below: Str {
  absent        | ""                    | ""
  any_one_above | "// ANY ONE COUNTS\n" | ""
  any_one_below | ""                    | "// any one counts\n"
  keep_order    | ""                    | "// keep order\n"
  remark        | "// Always the Halligan bar. Choose two?\n" | ""
}

pub data Typed { stem: Stem, choices: List<(Answer, Star)>, note: Note }

pub fn text_of(questions: [Typed]) -> Text {
  var text = ""
  for index, question in questions {
    text.add("{question.note.above}{index + 1}. {question.stem.text}\n")
    for position, (answer, star) in question.choices.first_items(6) {
      text.add("{star.before}{Char(u8('A' + position))}. {star.inside}{answer.text}{star.after}\n")
    }

    text.add("{question.note.below}\n")
  }

  text
}

// Makes a question fit to print: its choices differ, some but not all of them are starred, and if
// several may be, a note says that any one counts.
pub fn finished(question: Typed, correct: u8) -> Typed {
  var answers = Set.of(question.choices.first_items(4).map(((answer, _)) => answer))
  answers.extend([Answer.axe, Answer.bar].first_items(if answers.size < 2 { 2 } else { 0 }))
  right = correct % answers.size
  choices = List.filled_by(answers.size, position => {
    is_also_right = correct > 200 and position == 0 and answers.size > 2
    (
      answers.keys()[position],
      if position == right or is_also_right { Star.before_letter } else { Star.absent },
    )
  })

  Typed { stem: question.stem, choices, note: if correct > 200 { :any_one_below } else { :absent } }
}
