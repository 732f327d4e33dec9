import ./draft
import ./wording

// Returns how many different question orders come up on 50 papers.
fn order_count(text: Str) -> Int {
  var seen = Set<List<Int>>(), rng = random.new(1)
  for _ in 0..50 {
    seen.add(deal(draft.parse(text).exam, edit rng).map(question => question.number))
  }

  seen.size
}

const two_questions = "Why?\n*x\ny\n\nHow?\n*x\ny\n\n"

expect order_count("{two_questions}When?\n*x\ny") == 6

test "questions stay in order if one refers to another, or a note says so" {
  last = each(
    "In question 1, when?\n*x\ny",
    "When?\n*As in the previous question\ny",
    "Given question five, when?\n*x\ny",
    "A shed is burning. Use this for the next 3 questions. When?\n*x\ny",
    "When?\n*x\ny\n// keep question order",
  )
  expect order_count(two_questions + last) == 1
}

// Returns how many different orders each question's choices come in, on 50 papers.
fn choice_order_counts(text: Str) -> List<Int> {
  exam = draft.parse(text).exam
  var seen = exam.questions.map(_ => Set<List<Size>>()), rng = random.new(1)
  for _ in 0..50 {
    for question in deal(exam, edit rng) { seen[question.number - 1].add(question.order) }
  }

  seen.map(orders => orders.size)
}

// Returns the numbers of the questions whose choices never move.
fn unshuffled(text: Str) -> List<Int> {
  counts = choice_order_counts(text)
  List.filled_by(counts.size, index => index + 1).filter(number => counts[number - 1] == 1)
}

test "option B of question 1 is the same on every paper" {
  text = "What cuts?\nRope\n*Axe\nHose\n\nWhat pries?\n*As in option B of question 1\nRope"
  expect choice_order_counts(text)[0] == 1
}

test "amounts stay as typed if another question names one of them" {
  exam = draft.parse("How much?\n9 psi\n*5 psi\n\nWhy not option B of question 1?\n*x\ny").exam
  var rng = random.new(1)
  expect deal(exam, edit rng)[0].printed == exam.questions[0]
}

// Ways for the fourth of 25 questions to name others.
table Naming  | text: Str                     | numbers: List<Int> {
  digits      | "question 2"                  | [2]
  later       | "Question #12"                | [12]
  spelled     | "question seven"              | [7]
  compound    | "question twenty-one"         | [21]
  number      | "problem no. 9"               | [9]
  short       | "Q6"                          | [6]
  ordinal     | "the first question"          | [1]
  long        | "the twenty-second question"  | [22]
  digit_place | "the 10th question"           | [10]
  previous    | "the previous question"       | [3]
  above       | "the question above"          | [3]
  next        | "the next question"           | [5]
  last        | "the last question"           | [3, 25]
  two_before  | "the preceding two questions" | [2, 3]
  first_two   | "the first 2 questions"       | [1, 2]
  both        | "question 1 or Q 8"           | [1, 8]
  several     | "questions 6 to 8"            | [6, 7, 8]
  missing     | "question 26"                 | []
}

// Returns the other questions whose choices never move, if the fourth has this wording.
fn unshuffled_beside(wording: Str) -> List<Int> {
  plain = "Why?\n*x\ny\nz\n\n"
  fourth = each("{wording}\n*x\ny\n\n", "Why?\n*{wording}\ny\n\n")
  unshuffled(plain.repeat(3) + fourth + plain.repeat(21)).filter(number => number != 4)
}

test "a question keeps its order just if another one names a choice of it" (naming: Naming) {
  named = naming.text
  cites = each("As in option B of {named}", "See {named}. Why not C?", "The last choice in {named}")
  expect unshuffled_beside(cites) == naming.numbers
}

test "naming a question doesn't hold its choices, unless one of them is named" (naming: Naming) {
  expect unshuffled_beside("Use this for {naming.text}. A shed burns on side B. I see a dog.") == []
}

// A scenario that has the second and third of four questions.
fn around_scenario(text: Str, second: Str = "Who?", third: Str = "When?") -> Text {
  choices = "\nA. x\n*B. y\nC. z\n"
  "Why?{choices}\n> You arrive.\n> {text}\n{second}{choices}\n{third}{choices}---\nHow?{choices}"
}

const looks_back = "In the scenario above, was option B of the previous question safe?"

test "a reference that stays inside a scenario lets it move, and still holds the choices it names" {
  text = around_scenario("", third: looks_back)
  expect order_count(text) == 6 and unshuffled(text) == [2, 3]
}

test "a reference that leaves a scenario keeps every question in order" {
  text = around_scenario("", second: looks_back)
  expect order_count(text) == 1 and unshuffled(text) == [1, 2]
  expect order_count(around_scenario("", third: "As in the next question?")) == 1
  expect order_count(around_scenario("", second: "As in the next question?")) == 6
}

test "a choice may refer to its own scenario too" {
  (first, second) = ("Why?\n*x\ny\n\n", "How?\n*As in the previous question\ny\n\n")
  expect order_count("{first}> Smoke.\n{first}{second}") == 2
  expect order_count("> Smoke.\n{first}> Heat.\n{second}") == 1
}

test "references are found in a scenario's text" {
  expect order_count(around_scenario("Use this for questions 2 and 3.")) == 1
  expect order_count(around_scenario("Use this for the following questions.")) == 6
}

test "a scenario's text holds the choices that it names" {
  (text, numbers) = each(
    ("Crews did as in C of question 4.", [4][..]),
    ("Crews did as in C of the previous question.", [1][..]),
    ("In the next question, C is slow.", [2][..]),
    ("Option B is always slow.", [2, 3][..]),
    ("In the following questions, B is slow.", [2, 3][..]),
    ("Use this for the following questions. At 3 a.m. the C side is dark.", [0][..0]),
  )
  expect unshuffled(around_scenario(text)) == numbers
}

// The words of a choice that speaks of the choices on one side of itself, or of a letter.
table Opening | text: Str {
  all_of      | "All of the"
  none_of     | "none of"
  any_one     | "Any"
  shouted     | "ALL"
}

table Subject  | text: Str {
  tools        | "tools"
  tools_listed | "tools listed"
  choice       | "choice"
  choices      | "choices"
  others       | "other tools"
  long         | "hand tools that you see"
}

table Ending | text: Str {
  nothing    | ""
  verb       | " cut steel"
  modal      | " should be carried"
  aside      | ", if sharp"
}

type Side = above_it | above(u8) | before(u8) | after(u8)

test "a choice that begins with All, None or Any speaks of the same choices on every paper" (
  opening: Opening,
  subject: Subject,
  side: Side,
  ending: Ending,
  place: u8,
  seed: u8,
) {
  own = Int(place % 6)
  (word, edge) = match side {
    :above_it => ("above", own)
    :above(at) => ("above", Int(at % 6))
    :before(at) => ("before", Int(at % 6))
    :after(at) => ("after", Int(at % 6))
  }

  // In "All of the choices above (A, B and C)", the bracket only explains.
  name = wording.letter(edge)
  letter = match side {
    :above_it => ""
    :above(_) => " {name}"
    else => each(" {name}", " ({name})")
  }

  var choices = ["Axe", "Saw", "Rope", "Pole", "Hook"].map(tool => Text(tool))
  choices.insert(own, "*{opening.text} {subject.text} {word}{letter}{ending.text}")

  var rng = random.new(seed)
  exam = draft.parse("Which?\n{choices.join("\n")}\n\n".repeat(6)).exam
  for question in deal(exam, edit rng) {
    expect question.order[own] == own and question.order[edge] == edge
    expect question.order[..edge].all(from => from < edge)
  }
}
