import random
import ./draft
import ./outline_generator { Entry }
import ./pages
import ./paper as dealer
import ./question_generator { Typed }

const form = "AB12-1"

test "a paper and its key look like this" {
  text = """
    Smoke is banking down in the hallway, and the door at the far end is hot to the touch.
    What next?
    A. Open it
    *B. Cool it

    Choose two.
    *axe
    rope
    *saw

    Which cuts?
    *axe
    *saw
    rope
    // any one counts
    """
  exam = draft.parse("# Week 3\n{text}").exam
  questions = [2, 0, 1].map(index => Shuffled.new(index + 1, exam.questions[index]))
  expect paper(exam, form, questions) == """
    Week 3
    Form AB12-1

    Name: ____________________________________   Date: ________________

    1. Which cuts?
       A. axe
       B. saw
       C. rope

    2. Smoke is banking down in the hallway, and the door at the far end is hot to
       the touch.
       What next?
       A. Open it
       B. Cool it

    3. Choose two.
       A. axe
       B. rope
       C. saw

    """
  expect answer_key(exam, form, questions) == """
    Week 3
    ANSWER KEY for form AB12-1

    1. A or B  [axe / saw] (question 3 in the editor)
    2. B  [Cool it] (question 1 in the editor)
    3. A and C  [axe / saw] (question 2 in the editor)

    Correct letters: A 2, B 2, C 1

    """
}

// Returns the paper and the key that have the questions in their typed order, without their top
// rows.
fn printed_in_order(text: Str) -> (Text, Text) {
  exam = draft.parse(text).exam
  questions = List.filled_by(exam.questions.size, at => Shuffled.new(at + 1, exam.questions[at]))
  (page, key) = (paper(exam, form, questions), answer_key(exam, form, questions))
  (page.lines()[4..].join("\n"), key.lines()[2..].join("\n"))
}

test "a heading is above its section on a paper and its key, and wraps as a stem does" {
  long =
    "Hose lines, nozzles and the appliances that go between them, with their flows and pressures"
  (page, key) = printed_in_order("Why?\n*x\ny\n## Ladders\nHow?\n*x\ny\n## {long}\nWhen?\nx\n*y")
  expect page == """
    1. Why?
       A. x
       B. y

    Ladders

    2. How?
       A. x
       B. y

    Hose lines, nozzles and the appliances that go between them, with their flows
    and pressures

    3. When?
       A. x
       B. y
    """
  expect key == """
    1. A  [x] (question 1 in the editor)

    Ladders
    2. A  [x] (question 2 in the editor)

    Hose lines, nozzles and the appliances that go between them, with their flows
    and pressures
    3. B  [y] (question 3 in the editor)

    Correct letters: A 2, B 1
    """
}

test "a scenario is above its questions on a paper, with their numbers, and isn't in the key" {
  (page, key) = printed_in_order(
    "## Fires\n> You arrive.\n>\n> It's dark.\nWhy?\n*x\ny\n\nHow?\n*x\ny\n\n>\n> Later.\n>\nWhen?\nx\n*y"
  )
  expect page == """
    Fires

    Questions 1 and 2 refer to this scenario:
    You arrive.

    It's dark.

    1. Why?
       A. x
       B. y

    2. How?
       A. x
       B. y

    Question 3 refers to this scenario:

    Later.


    3. When?
       A. x
       B. y
    """
  expect key == """
    Fires
    1. A  [x] (question 1 in the editor)
    2. A  [x] (question 2 in the editor)
    3. B  [y] (question 3 in the editor)

    Correct letters: A 2, B 1
    """
}

fn expect_printed_as_typed(questions: [Typed], seed: u8) {
  var rng = random.new(seed)
  exam = draft.parse("# Week 3\n{question_generator.text_of(questions)}").exam
  dealt = dealer.deal(exam, edit rng)
  pages.expect_paper_and_key(questions, paper(exam, form, dealt), answer_key(exam, form, dealt))
}

test "each stem is printed with its own choices, and the key marks just the starred ones" (
  typed: List<(Typed, u8)>,
  seed: u8,
) {
  expect_printed_as_typed(
    typed.map(((question, correct)) => question_generator.finished(question, correct)),
    seed,
  )
}

test "in any layout, each question is printed in its own section and under its own scenario" (
  entries: List<Entry>,
  seed: u8,
) {
  note = each("", "\n// keep question order")
  typed = outline_generator.typed_test(entries, run_on: note != "")
  parsed = draft.parse(typed.text + note)
  expect parsed.problems.all() == []

  var rng = random.new(seed)
  (exam, dealt) = (parsed.exam, dealer.deal(parsed.exam, edit rng))
  pages.expect_outlined_paper_and_key(
    typed,
    paper(exam, form, dealt),
    answer_key(exam, form, dealt),
  )
}

test "a paper and its key still agree when their numbers have three digits" (typed: [Typed; 3]) {
  expect_printed_as_typed(
    List.filled_by(101, at => question_generator.finished(typed[at % 3], u8(at + 155))),
    1,
  )
}

// Returns the rows of the last entry, in the key to `count` questions that are all this one.
fn entry_rows(text: Str, count: Size = 1) -> List<Text> {
  exam = draft.parse(text).exam
  question = Shuffled.new(1, exam.questions[0])
  rows = answer_key(exam, form, List.filled(count, question)).lines().map(row => Text(row))
  first = rows.find_where(row => row.starts_with("{count}. ")) else panic("no entry")
  copy rows[first..rows.size - 2]
}

test "an entry with 14 correct letters wraps at the page's width" {
  tools = "axe saw rope hose pike maul hook lamp mask wrench nozzle ladder radio helmet"
  text = "Select all that apply.\n*{tools.replace(" ", "\n*")}\nspoon\nfork"
  expect entry_rows(text) == [
    "1. A and B and C and D and E and F and G and H and I and J and K and L and M",
    "      and N  [axe / saw / rope / hose / pike / maul / hook / lamp / mask /",
    "      wrench / nozzle / ladder / radio / helmet] (question 1 in the editor)",
  ]
}

test "any entry has all of its words, in full rows that fit the page" (
  sizes: [u8; 26],
  choice_count: u8,
  has_alternatives: Bool,
) {
  stars = 1 + choice_count % 25
  letters = List.filled_by(stars, position => "{letter(position)}")
  answers = List.filled_by(stars, at => "{letters[at]}{"x".repeat(sizes[at] % 30)}")
  stem = if has_alternatives { "Which?\n// any one counts" } else { "Select all that apply." }
  count = each(1, 100)
  rows = entry_rows("{stem}\n*{answers.join("\n*")}\nwrong", count)

  keyed = letters.join(if has_alternatives { " or " } else { " and " })
  whole = "{count}. {keyed}  [{answers.join(" / ")}] (question 1 in the editor)"
  expect rows.join(" ").words().list() == whole.words().list()
  expect rows.all(row => row.size <= 78)
  if whole.size <= 78 { expect rows == [whole] }

  // Each later row is under a single letter's answer, and begins with a word that didn't fit above.
  for at in 1..rows.size {
    word = rows[at].trim_start().cut(' ').0
    expect rows[at].size - rows[at].trim_start().size == "{count}. A  ".size
    expect rows[at - 1].size + (if word.starts_with("[") { 2 } else { 1 }) + word.size > 78
  }
}

test "an entry with one letter wraps just as a choice on the paper does" (details: List<Text>) {
  text = "[{details.join(" ")}]".replace("\n", " ").replace("\r", " ")
  expect key_entry("1. ", "B", text) == hanging("1. B  ", text)
  expect key_entry("1. ", "B", "x".repeat(80) + text) == hanging("1. B  ", "x".repeat(80) + text)
}
