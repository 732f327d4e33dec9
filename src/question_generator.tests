// Builds tests from a few phrases, so that generated ones are full of clues and references, and
// types them in each of the ways that an instructor may.
import ./wording { Wording }

pub table Stem | text: Str {
  plain        | "What comes first?"
  article      | "Force the door with an"
  negative     | "Which ladder is NOT safe?"
  leaky        | "Who carries the Halligan bar?"
  two_lines    | "Smoke is banking down.\nWhat about the door?"
  several      | "Which tools cut? Select all that apply."
  choose_two   | "Which tools pry? (Choose two.)"
  names_choice | "Unlike option B, which is safe once the smoke has banked down to the floor of the hall?"
}

pub table Answer | text: Str {
  axe            | "axe"
  bar            | "Halligan bar"
  door           | "Always shut the door"
  ladder         | "Usually a roof ladder, footed by a second firefighter"
  long           | "Wait at the foot of the stairs until the line is charged, and then go up together"
  accented       | "échelle 消防"
  low            | "50 psi"
  middle         | "100 psi"
  high           | "150 psi"
  all_above      | "All of the above"
  none_above     | "None of the above"
  both           | "Both A and C"
  previous       | "Same as the previous answer"
}

// Returns whether the choices at these positions may be printed in this order: amounts first, by
// their size and then as they were typed.
pub fn are_in_order(choices: [Text], positions: [Int]) -> Bool {
  pressures = ["50 psi", "100 psi", "150 psi"]
  places = positions.map(at => {
    if pressures.find(choices[at]) is some(size) { (size, at) } else { (pressures.size, 0) }
  })

  choices.count(choice => choice.ends_with(" psi")) < 2 or places.is_sorted()
}

// `in_margin` goes before a line's indent, and `before` goes after it.
pub table Star  | in_margin: Str | before: Str | inside: Str | after_first_line: Str | after: Str {
  absent        | ""             | ""          | ""          | ""                    | ""
  before_letter | ""             | "*"         | ""          | ""                    | ""
  margin        | "* "           | ""          | ""          | ""                    | ""
  after_letter  | ""             | ""          | "* "        | ""                    | ""
  first_line    | ""             | ""          | ""          | "*"                   | ""
  at_end        | ""             | ""          | ""          | ""                    | " *"
  bold          | ""             | ""          | "**"        | ""                    | "**"
}

pub table Layout | indent: Str {
  lettered       | ""
  indented       | "  "
  bracketed      | "\t"
  dashed         | ""
  bulleted       | " "
  unlettered     | ""
}

fn Layout.label(self, position: Int) -> Text {
  letter = Char(u8('A' + position))
  match self {
    :lettered => "{letter}. "
    :indented => "{letter.lower_ascii()}) "
    :bracketed => "({letter})"
    :dashed => "- "
    :bulleted => "•\t"
    :unlettered => ""
  }
}

pub type Meaning = any_one | keep_order

pub table Note     | text: Str                                 | meaning: Meaning? {
  any_one          | "// any one counts"                       | :any_one
  keep_order       | "// keep order"                           | :keep_order
  shouted_any_one  | "  //ANY ONE COUNTS."                     | :any_one
  remark           | "// Always the Halligan bar. Choose two?" | none
  remark_with_star | "   // *B. axe *"                         | none
  doubt            | "// Not sure that any one counts, or whether to keep order." | none
}

// A note that's `apart` is above its question, with a blank line after it.
pub type Place = above | below | inside(u8) | apart

// `tight` leaves out the blank line above the question, and `loose` puts one above each choice, if
// the layout allows it.
pub type Spacing = usual | tight | loose

// A choice that `is_continued` goes on to a second line, if the layout allows it.
pub data TypedChoice { answer: Answer, star: Star, is_continued: Bool }

pub data Typed {
  stem: Stem,
  choices: List<TypedChoice>,
  notes: List<(Note, Place)>,
  layout: Layout,
  spacing: Spacing,
  has_number: Bool,
}

const most_choices = 6

fn Typed.has_labels(self) -> Bool { @layout is not :unlettered and not @choices.is_empty() }

// Returns what a student should see. Without labels, only the first line is the question.
pub fn Typed.wording(self) -> Wording {
  choices = @choices.first_items(most_choices).map(choice => Text(choice.answer.text))
  if not @has_labels() and @stem.text.cut('\n') is (first, some(second)) {
    return Wording { stem: first, choices: [Text(second)] + choices }
  }

  Wording { stem: @stem.text, choices }
}

// Returns whether each choice of that wording is starred.
pub fn Typed.stars(self) -> List<Bool> {
  typed = @choices.first_items(most_choices).map(choice => choice.star is not :absent)
  List.filled(@wording().choices.size - typed.size, false) + typed
}

// What a line was typed as. A question is given by its position.
pub type Role = question(Size) | note(Note) | blank

pub data Row { text: Text, role: Role }

fn blank_row() -> Row { Row { text: "", role: :blank } }

fn Typed.choice_lines(self, position: Int) -> List<Text> {
  TypedChoice { answer, star, is_continued } = @choices[position]
  start = "{star.in_margin}{@layout.indent}{star.before}{@layout.label(position)}{star.inside}"
  if is_continued and @has_labels() and answer.text.cut(' ') is (first, some(rest)) {
    return ["{start}{first}{star.after_first_line}", "{@layout.indent}   {rest}{star.after}"]
  }

  ["{start}{answer.text}{star.after_first_line}{star.after}"]
}

fn Typed.rows(self, index: Size) -> List<Row> {
  number = if @has_number { "{index + 1}. " } else { "" }
  var rows = "{number}{@stem.text}".lines().map(line => Row { text: line, role: :question(index) })
  for position in 0..min(@choices.size, most_choices) {
    if @spacing is :loose and @has_labels() { rows.push(blank_row()) }
    for line in @choice_lines(position) { rows.push(Row { text: line, role: :question(index) }) }
  }

  for (note, place) in @notes.first_items(4) {
    row = Row { text: note.text, role: :note(note) }
    match place {
      :above => rows.insert(0, row)
      :below => rows.push(row)
      :inside(at) => rows.insert(1 + Int(at) % rows.size, row)
      :apart => rows = [row, blank_row()] + rows
    }
  }

  rows
}

pub fn rows_of(questions: [Typed]) -> List<Row> {
  var rows = List<Row>()
  for index, question in questions {
    is_tight = question.spacing is :tight and question.has_number
    if index > 0 and not (is_tight and questions[index - 1].has_labels()) { rows.push(blank_row()) }
    rows.append(question.rows(index))
  }

  rows
}

pub fn text_of(questions: [Typed]) -> Text {
  rows_of(questions).map(row => "{row.text}\n").join("")
}

// Returns the questions that each row is in, or is on the line next to.
fn touched_by_each(rows: [Row], question_count: Size) -> List<List<Size>> {
  var touched = List.filled(rows.size, List<Size>())
  for index in 0..question_count {
    first = rows.find_where(row => row.role == :question(index)) else panic("it has a stem")
    last = rows.find_last_where(row => row.role == :question(index)) else panic("it has a stem")
    for at in max(first - 1, 0)..min(last + 2, rows.size) { touched[at].push(index) }
  }

  touched
}

fn Row.meaning(self) -> Meaning? {
  if @role is :note(note) { note.meaning } else { none }
}

// Returns the questions that each such note belongs to, by the rule in README.md.
fn owners_of_each(questions: [Typed], meaning: Meaning) -> List<List<Size>> {
  rows = rows_of(questions)
  touched = touched_by_each(rows, questions.size)
  var found = List<List<Size>>()
  for at, row in rows {
    if row.meaning() != meaning { continue }
    var owners = Set.of(touched[at])
    for next in [at - 1, at + 1] {
      is_stacked = rows.get(next)?.meaning() is some(other) and other != meaning
      if touched[at].is_empty() and is_stacked { owners.extend(touched[next]) }
    }

    found.push(owners.keys())
  }

  found
}

pub fn with_note(questions: [Typed], meaning: Meaning) -> Set<Size> {
  Set.of(owners_of_each(questions, meaning).flat_map(owners => owners))
}

// Returns the questions whose note that any one counts belongs to another question too.
pub fn with_shared_note(questions: [Typed]) -> Set<Size> {
  Set.of(
    owners_of_each(questions, :any_one).filter(owners => owners.size > 1).flat_map(owners => owners)
  )
}

// Returns whether a test may be exported, by the rules in README.md and NOTES.md.
pub fn is_ready(questions: [Typed]) -> Bool {
  any_one = with_note(questions, :any_one)
  for index, question in questions {
    Wording { stem, choices, .. } = question.wording()
    stars = question.stars().count(is_starred => is_starred)
    if choices.size < 2 or Set.of(choices).size < choices.size or stars == 0 { return false }
    if stem.contains("Select all") { continue }

    is_explained = if stem.contains("Choose two") {
      stars == 2
    } else {
      stars == 1 or any_one.has(index)
    }

    if stars == choices.size or not is_explained { return false }
  }

  not questions.is_empty() and with_shared_note(questions).is_empty()
}

// Makes a question fit to print: its choices differ, some but not all of them are starred, and if
// several may be, a note says that any one counts.
pub fn finished(question: Typed, correct: u8) -> Typed {
  var choices = List<TypedChoice>()
  for choice in question.choices.first_items(4) {
    if not choices.any(other => other.answer == choice.answer) { choices.push(choice) }
  }

  wants_two = question.stem is :choose_two
  fewest = if wants_two { 3 } else { 2 }
  for answer in [Answer.axe, Answer.bar, Answer.door] {
    if choices.size < fewest and not choices.any(other => other.answer == answer) {
      choices.push(TypedChoice { answer, star: :absent, is_continued: false })
    }
  }

  right = correct % choices.size
  has_second = wants_two or (correct > 200 and choices.size > 2)
  for position, edit choice in choices {
    if position != right and not (has_second and position == (right + 2) % choices.size) {
      choice.star = :absent
    } else if choice.star is :absent {
      choice.star = :before_letter
    }
  }

  var notes = copy question.notes.first_items(3)
  if correct > 200 { notes.insert(0, (:any_one, :inside(0))) }
  is_too_long = question.layout is :unlettered and question.stem is :two_lines
  Typed { ..question, stem: if is_too_long { :plain } else { question.stem }, choices, notes }
}

// Finishes each question, and puts a blank line between any two that would share a note that any
// one counts.
pub fn finished_test(typed: [(Typed, u8)]) -> List<Typed> {
  var questions = typed.map(((question, correct)) => finished(question, correct))
  for index in with_shared_note(questions) {
    if questions[index].spacing is :tight { questions[index].spacing = :usual }
  }

  questions
}

// Lines for a half-written test that has sections and scenarios, and may have them in any order.
pub table Scrap | text: Str {
  blank         | ""
  title         | "# Week 3"
  heading       | "## Halligan bar"
  bare_heading  | "##"
  story         | "> You force the door with a Halligan bar."
  second_story  | ">Smoke fills the attic."
  empty_row     | ">"
  dashes        | "---"
  indented      | "  > Attic"
  stem          | "1. What pries a door?"
  first_choice  | "A. Halligan bar"
  second_choice | "B. Attic"
  plain         | "Porch"
}
