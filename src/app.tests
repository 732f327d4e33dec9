import ./drafts { Typed }

// Returns the text after the star is toggled on its last line.
fn toggled(text: Str) -> Text {
  var state = App.new("quiz.txt", text)
  state.area.move_to(text.size)
  state.toggle_star()
  state.area.text.value
}

expect toggled("Why?\n  A. Heat") == "Why?\n  *A. Heat"

expect toggled(each("Why?\n*A. Heat", "Why?\n* A. Heat", "Why?\nA.*Heat", "Why?\nA. Heat *"))
  == "Why?\nA. Heat"

expect toggled("Why?\nA. Heat*\n// Hm.\n  rises *") == "Why?\nA. Heat\n// Hm.\n  rises"
expect toggled("Why?") == "Why?"

test "toggling a star changes that one choice, and no wording" (
  questions: List<Typed>,
  place: u16,
) {
  text = drafts.text_of(questions)
  var state = App.new("quiz.txt", text)
  state.area.move_to(place % (text.size + 1))
  before = state.report.draft.exam
  state.toggle_star()
  after = state.report.draft.exam
  expect after.wordings() == before.wordings()

  (old_choices, new_choices) = (
    before.questions.flat_map(each => each.choices),
    after.questions.flat_map(each => each.choices),
  )
  changed = List
    .filled_by(old_choices.size, at => old_choices[at] != new_choices[at])
    .count(differs => differs)
  expect changed == if state.notice is none { 1 } else { 0 }
}
