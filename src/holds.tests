import ./draft

fn holds_in(text: Str) -> List<Hold> { of(draft.parse(text).exam.questions[0]) }

expect holds_in("Why?\nClass A\nClass B") == [:free, :free]
expect holds_in("Why?\nx\ny\nAll of the above\nz") == [:free, :free, :barrier, :free]
expect holds_in("Why?\nx\ny\nz\nBoth A and C") == [:pinned, :free, :pinned, :pinned]
expect holds_in("Why?\nx\ny\nA in reverse") == [:pinned, :free, :pinned]
expect holds_in("Why?\nx\ny\nSame as above") == [:pinned, :pinned, :pinned]
expect holds_in("What does Engine 1 carry?\nx\ny\nBoth 1 and 2") == [:pinned, :pinned, :pinned]
expect holds_in("Why?\nx\ny\n1 and 2 are correct") == [:pinned, :pinned, :pinned]
expect holds_in("Why is option B wrong?\nx\ny") == [:pinned, :pinned]
expect holds_in("Why is option\nB wrong?\nA. x\nB. y") == [:pinned, :pinned]
expect holds_in("Why?\nw\nx\ny\nz\nA—C") == [:pinned, :pinned, :pinned, :free, :pinned]
expect holds_in("Why is option 2 wrong?\nx\ny") == [:pinned, :pinned]
expect holds_in("Why?\nx\ny\n{each("The first 2", "1st and 2nd")}") == [:pinned, :pinned, :pinned]

test "a note can keep one question's choices in order" {
  text = each(
    "Why?\nx\ny\n// keep order\n\nHow?\nx\ny",
    "// Keep order.\nWhy?\nx\ny\n\nHow?\nx\ny",
    "1. Why?\n// keep order\nA. x\nB. y\n2. How?\nA. x\nB. y",
  )
  expect draft.parse(text).exam.questions.map(question => of(question))
    == [[:pinned, :pinned], [:free, :free]]
}

test "a note just above a question belongs to it" {
  text = each(
    "Why?\nx\ny\n\n// keep order\nHow?\nx\ny",
    "1. Why?\nA. x\nB. y\n// keep order\n2. How?\nA. x\nB. y",
  )
  expect draft.parse(text).exam.questions[1].has_choice_order_note
}

// Units of one `kind` are the same. `letter` is the position that a letter in the unit would name.
table Unit   | text: Str    | kind: Int | letter: Int? {
  amps       | " A"         | 0         | 0
  small_amps | " a"         | 0         | 0
  degree     | " degree C"  | 1         | 2
  degrees    | " degrees C" | 1         | 2
  times      | " times B"   | 2         | 1
  psi        | " psi"       | 3         | none
}

// A choice that `is_amount` is like "5 times B", and any other is like "Wait 5 times B".
data Measure { unit: Unit, is_amount: Bool }

test "a letter pins its choice and the one it names, unless both are amounts with one unit" (
  measures: [Measure; 4],
) {
  var choices = List<Text>(), expected = List.filled(4, Hold.free)
  for position, Measure { unit, is_amount } in measures {
    choices.push("{if is_amount { "" } else { "Wait " }}{50 - position}{unit.text}")
    named = unit.letter else continue
    if is_amount and measures[named].is_amount and measures[named].unit.kind == unit.kind {
      continue
    }

    expected[position] = :pinned
    expected[named] = :pinned
  }

  expect holds_in("Why?\n{choices.join("\n")}") == expected
}

test "each letter in a unit is judged by itself, and other references still count" {
  expect holds_in("Why?\n20 A or C\nx\ny\n10 A or C") == [:pinned, :free, :pinned, :pinned]
  expect holds_in("Why?\n20 A\n10 A\n5 A\nB only") == [:free, :pinned, :free, :pinned]
  expect holds_in("Why?\n20 A\n10 A\nSame as above") == [:pinned, :pinned, :pinned]
}
