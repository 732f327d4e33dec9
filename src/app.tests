import ./printing
import ./question_generator { Typed }
import ./shuffled { Shuffled }

// Returns the text after the star is toggled on its last line.
fn toggled(text: Str) -> Text {
  var state = App.new("quiz.txt", text)
  state.area.move_to(text.size)
  state.toggle_star()
  state.area.text.value
}

expect toggled("Why?\n  A. Heat") == "Why?\n  *A. Heat"

expect toggled(each("Why?\n*A. Heat", "Why?\n* A. Heat", "Why?\nA.*Heat", "Why?\nA. Heat *"))
  == "Why?\nA. Heat"

expect toggled("Why?\nA. Heat*\n// Hm.\n  rises *") == "Why?\nA. Heat\n// Hm.\n  rises"
expect toggled("Why?\nA. Heat\n*   rises") == "Why?\nA. Heat\n  rises"
expect toggled("Why?") == "Why?"

test "toggling a star keeps a note that's at the end of the line" {
  note = each(" // right", "// right", "\t//right *")
  expect toggled("Why?\nA. Heat{note}") == "Why?\n*A. Heat{note}"
  expect toggled("Why?\n*A. Heat{note}") == "Why?\nA. Heat{note}"
  expect toggled("Why?\nA. Heat * // right") == "Why?\nA. Heat // right"
  expect toggled("Why?\nA. http:// *") == "Why?\nA. http://"
}

test "toggling a star changes that one choice, and no wording" (
  questions: List<Typed>,
  place: u16,
) {
  text = question_generator.text_of(questions)
  var state = App.new("quiz.txt", text)
  state.area.move_to(place % (text.size + 1))
  before = state.report.draft.exam
  state.toggle_star()
  after = state.report.draft.exam
  expect after.wordings() == before.wordings()

  (old_choices, new_choices) = (
    before.questions.flat_map(each => each.choices),
    after.questions.flat_map(each => each.choices),
  )
  changed = List
    .filled_by(old_choices.size, at => old_choices[at] != new_choices[at])
    .count(differs => differs)
  expect changed == if state.notice is none { 1 } else { 0 }
}

// Returns the letters in the key to a test of one question, or none if it can't be exported.
fn keyed_letters(text: Str) -> Text? {
  var state = App.new("quiz.txt", text)
  state.begin_export()
  if state.dialog is none { return none }

  question = Shuffled.new(1, state.report.draft.exam.questions[0])
  key = printing.answer_key(state.report.draft.exam, "1", [question])
  key.cut_text("1. ").1?.cut_text("  ").0
}

// A wording that's understood to ask for several allows from `fewest` to `most` of four stars.
table Asking | stem: Str                        | is_several: Bool | fewest: Int | most: Int {
  which_one  | "Which is a fuel?"               | false            | 1           | 3
  which_two  | "Which TWO of these are fuels?"  | false            | 1           | 3
  polite     | "Please choose two."             | false            | 1           | 3
  check_all  | "Check all correct answers."     | false            | 1           | 3
  choose_two | "Which are fuels? (Choose two.)" | true             | 2           | 2
  pick_three | "Pick 3 fuels."                  | true             | 3           | 3
  select_all | "Select all that apply."         | true             | 1           | 4
}

test "a key needs every starred choice, unless the instructor wrote that any one counts" (
  asking: Asking,
  stars: [Bool; 4],
) {
  note = each("", "// keep order", "// Would any one count?", "// any one counts")
  var text = "{asking.stem}\n", starred = List<Text>()
  for position, letter in ["A", "B", "C", "D"] {
    text.add("{if stars[position] { "*" } else { "" }}{letter}. fuel {position}\n")
    if stars[position] { starred.push(letter) }
  }

  expected: Text? = if not asking.fewest <= starred.size <= asking.most {
    none
  } else if asking.is_several or starred.size == 1 {
    starred.join(" and ")
  } else if note == "// any one counts" {
    starred.join(" or ")
  } else {
    none
  }

  expect keyed_letters(text + note) == expected
}
