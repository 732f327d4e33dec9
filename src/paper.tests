import ./draft

// Returns how many different question orders come up on 50 papers.
fn order_count(text: Str) -> Int {
  var seen = Set<List<Int>>(), rng = random.new(1)
  for _ in 0..50 {
    seen.add(deal(draft.parse(text).exam, edit rng).map(question => question.number))
  }

  seen.size
}

const two_questions = "Why?\n*x\ny\n\nHow?\n*x\ny\n\n"

expect order_count("{two_questions}When?\n*x\ny") == 6

test "questions stay in order if one refers to another, or a note says so" {
  last = each(
    "In question 1, when?\n*x\ny",
    "When?\n*As in the previous question\ny",
    "Given question five, when?\n*x\ny",
    "A shed is burning. Use this for the next 3 questions. When?\n*x\ny",
    "When?\n*x\ny\n// keep question order",
  )
  expect order_count(two_questions + last) == 1
}

// Returns how many different orders each question's choices come in, on 50 papers.
fn choice_order_counts(text: Str) -> List<Int> {
  source = draft.parse(text).exam
  var seen = source.questions.map(_ => Set<List<Size>>()), rng = random.new(1)
  for _ in 0..50 {
    for question in deal(source, edit rng) { seen[question.number - 1].add(question.order) }
  }

  seen.map(orders => orders.size)
}

test "option B of question 1 is the same on every paper" {
  text = "What cuts?\nRope\n*Axe\nHose\n\nWhat pries?\n*As in option B of question 1\nRope"
  expect choice_order_counts(text)[0] == 1
}

// Ways for the fourth of 25 questions to name others.
table Naming  | text: Str                     | numbers: List<Int> {
  digits      | "question 2"                  | [2]
  later       | "Question #12"                | [12]
  spelled     | "question seven"              | [7]
  compound    | "question twenty-one"         | [21]
  number      | "problem no. 9"               | [9]
  short       | "Q6"                          | [6]
  ordinal     | "the first question"          | [1]
  long        | "the twenty-second question"  | [22]
  digit_place | "the 10th question"           | [10]
  previous    | "the previous question"       | [3]
  above       | "the question above"          | [3]
  next        | "the next question"           | [5]
  last        | "the last question"           | [3, 25]
  two_before  | "the preceding two questions" | [2, 3]
  first_two   | "the first 2 questions"       | [1, 2]
  both        | "question 1 or Q 8"           | [1, 8]
  several     | "questions 6 to 8"            | [6, 7, 8]
  missing     | "question 26"                 | []
}

// Returns the other questions whose choices never move, if the fourth has this wording.
fn unshuffled_beside(wording: Str) -> List<Int> {
  plain = "Why?\n*x\ny\nz\n\n"
  fourth = each("{wording}\n*x\ny\n\n", "Why?\n*{wording}\ny\n\n")
  counts = choice_order_counts(plain.repeat(3) + fourth + plain.repeat(21))
  List.filled_by(25, index => index + 1).filter(number => number != 4 and counts[number - 1] == 1)
}

test "a question keeps its order just if another one names a choice of it" (naming: Naming) {
  named = naming.text
  cites = each("As in option B of {named}", "See {named}. Why not C?", "The last choice in {named}")
  expect unshuffled_beside(cites) == naming.numbers
}

test "naming a question doesn't hold its choices, unless one of them is named" (naming: Naming) {
  expect unshuffled_beside("Use this for {naming.text}. A shed burns on side B. I see a dog.") == []
}
