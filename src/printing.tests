import random
import ./draft
import ./drafts { Typed }
import ./pages
import ./paper as dealer

const heading = Heading { title: "Week 3", form: "AB12-1" }

test "a paper and its key look like this" {
  text = """
    Smoke is banking down in the hallway, and the door at the far end is hot to the touch.
    What next?
    A. Open it
    *B. Cool it

    Choose two.
    *axe
    rope
    *saw

    Which cuts?
    *axe
    *saw
    rope
    // any one counts
    """
  source = draft.parse(text).exam.questions
  questions = [2, 0, 1].map(index => Shuffled.new(index + 1, source[index]))
  expect paper(heading, questions) == """
    Week 3
    Form AB12-1

    Name: ____________________________________   Date: ________________

    1. Which cuts?
       A. axe
       B. saw
       C. rope

    2. Smoke is banking down in the hallway, and the door at the far end is hot to
       the touch.
       What next?
       A. Open it
       B. Cool it

    3. Choose two.
       A. axe
       B. rope
       C. saw

    """
  expect answer_key(heading, questions) == """
    Week 3
    ANSWER KEY for form AB12-1

    1. A or B  [axe / saw] (question 3 in the editor)
    2. B  [Cool it] (question 1 in the editor)
    3. A and C  [axe / saw] (question 2 in the editor)

    Correct letters: A 2, B 2, C 1

    """
}

fn expect_printed_as_typed(questions: [Typed], seed: u8) {
  var rng = random.new(seed)
  dealt = dealer.deal(draft.parse(drafts.text_of(questions)).exam, edit rng)
  pages.expect_paper_and_key(questions, paper(heading, dealt), answer_key(heading, dealt))
}

test "each stem is printed with its own choices, and the key marks just the starred ones" (
  typed: List<(Typed, u8)>,
  seed: u8,
) {
  expect_printed_as_typed(
    typed.map(((question, correct)) => drafts.finished(question, correct)),
    seed,
  )
}

test "a paper and its key still agree when their numbers have three digits" (typed: [Typed; 3]) {
  expect_printed_as_typed(
    List.filled_by(101, at => drafts.finished(typed[at % 3], u8(at + 155))),
    1,
  )
}

// Returns the rows of the last entry, in the key to `count` questions that are all this one.
fn entry_rows(text: Str, count: Size = 1) -> List<Text> {
  question = Shuffled.new(1, draft.parse(text).exam.questions[0])
  rows = answer_key(heading, List.filled(count, question)).lines().map(row => Text(row))
  first = rows.find_where(row => row.starts_with("{count}. ")) else panic("no entry")
  copy rows[first..rows.size - 2]
}

test "an entry with 14 correct letters wraps at the page's width" {
  tools = "axe saw rope hose pike maul hook lamp mask wrench nozzle ladder radio helmet"
  text = "Select all that apply.\n*{tools.replace(" ", "\n*")}\nspoon\nfork"
  expect entry_rows(text) == [
    "1. A and B and C and D and E and F and G and H and I and J and K and L and M",
    "      and N  [axe / saw / rope / hose / pike / maul / hook / lamp / mask /",
    "      wrench / nozzle / ladder / radio / helmet] (question 1 in the editor)",
  ]
}
