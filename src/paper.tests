import ./draft

// Returns how many different question orders come up on 50 papers.
fn order_count(text: Str) -> Int {
  var seen = Set<List<Int>>(), rng = random.new(1)
  for _ in 0..50 {
    seen.add(deal(draft.parse(text).exam, edit rng).map(question => question.number))
  }

  seen.size
}

const two_questions = "Why?\n*x\ny\n\nHow?\n*x\ny\n\n"

expect order_count("{two_questions}When?\n*x\ny") == 6

test "questions stay in order if one refers to another, or a note says so" {
  last = each(
    "In question 1, when?\n*x\ny",
    "When?\n*As in the previous question\ny",
    "Given question five, when?\n*x\ny",
    "A shed is burning. Use this for the next 3 questions. When?\n*x\ny",
    "When?\n*x\ny\n// keep question order",
  )
  expect order_count(two_questions + last) == 1
}

// Returns how many different orders each question's choices come in, on 50 papers.
fn choice_order_counts(text: Str) -> List<Int> {
  source = draft.parse(text).exam
  var seen = source.questions.map(_ => Set<List<Size>>()), rng = random.new(1)
  for _ in 0..50 {
    for question in deal(source, edit rng) { seen[question.number - 1].add(question.order) }
  }

  seen.map(orders => orders.size)
}

test "option B of question 1 is the same on every paper" {
  text = "What cuts?\nRope\n*Axe\nHose\n\nWhat pries?\n*As in option B of question 1\nRope"
  expect choice_order_counts(text)[0] == 1
}
