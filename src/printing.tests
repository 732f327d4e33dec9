import random
import ./draft
import ./drafts { Typed }
import ./paper as dealer

const heading = Heading { title: "Week 3", form: "AB12-1" }

test "a paper and its key look like this" {
  text = """
    Smoke is banking down in the hallway, and the door at the far end is hot to the touch.
    What next?
    A. Open it
    *B. Cool it

    Choose two.
    *axe
    rope
    *saw

    Which cuts?
    *axe
    *saw
    rope
    // any one counts
    """
  source = draft.parse(text).exam.questions
  questions = [2, 0, 1].map(index => Shuffled.new(index + 1, source[index]))
  expect paper(heading, questions) == """
    Week 3
    Form AB12-1

    Name: ____________________________________   Date: ________________

    1. Which cuts?
       A. axe
       B. saw
       C. rope

    2. Smoke is banking down in the hallway, and the door at the far end is hot to
       the touch.
       What next?
       A. Open it
       B. Cool it

    3. Choose two.
       A. axe
       B. rope
       C. saw

    """
  expect answer_key(heading, questions) == """
    Week 3
    ANSWER KEY for form AB12-1

    1. A or B  [axe / saw] (question 3 in the editor)
    2. B  [Cool it] (question 1 in the editor)
    3. A and C  [axe / saw] (question 2 in the editor)

    Correct letters: A 2, B 2, C 1

    """
}

// Reads a printed paper as a student would, and returns each question's choices in order.
fn choices_on(page: Str) -> List<List<Text>> {
  var questions = List<List<Text>>()
  for line in page.lines() {
    (label, some(rest)) = line.trim().cut_text(". ") else continue
    if label.to_int() == questions.size + 1 { questions.push([]) }
    if label is "A" | "B" | "C" | "D" { questions[questions.size - 1].push(rest) }
  }

  questions
}

// Reads a printed key as a grader would, and returns each question's letters and editor number.
fn entries_on(page: Str) -> List<(Text, Int)> {
  var entries = List<(Text, Int)>()
  rest = page.words().list().join(" ")
  while rest.cut_text(" {entries.size + 1}. ") is (_, some(entry)) {
    number = entry.cut_text("(question ").1?.cut(' ').0.to_int() else panic("no number in {entry}")
    letters = page.cut_text("{entries.size + 1}. ").1?.cut_text("  ").0 else panic("no letters")
    entries.push((letters, number))
  }

  entries
}

// What a choice says, with each reference replaced by the choices that it points to.
fn meaning(choices: [Text], position: Int) -> Text {
  others = match choices[position] {
    "All of the above" | "None of the above" => choices[..position].sorted()
    "Both A and C" => [0, 2].filter_map(at => choices.get(at).map(text => Text(text)))
    "Same as the previous answer" => copy choices[..position].last_items(1)
    else => []
  }

  "{choices[position]} {others}"
}

test "the printed key marks just the starred choices, and each means what it did" (
  typed: List<(Typed, u8)>,
  seed: u8,
) {
  questions = typed.map(((question, correct)) => drafts.finished(question, correct))
  var rng = random.new(seed)
  dealt = dealer.deal(draft.parse(drafts.text_of(questions)).exam, edit rng)
  (page, key) = (paper(heading, dealt), answer_key(heading, dealt))
  (printed, entries) = (choices_on(page), entries_on(key))
  expect not page.has('*') and printed.size == questions.size
  expect entries.map(entry => entry.1).sorted()
    == List.filled_by(questions.size, index => index + 1)

  for index, (letters, number) in entries {
    (texts, stars) = (questions[number - 1].wording().choices, questions[number - 1].stars())
    expected = List.filled_by(texts.size, at => (meaning(texts, at), stars[at]))
    actual = List.filled_by(
      printed[index].size,
      at => (meaning(printed[index], at), letters.has("ABCD"[at])),
    )
    expect actual.sorted() == expected.sorted()
  }
}
