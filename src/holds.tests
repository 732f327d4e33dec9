import ./draft

fn holds_in(text: Str) -> List<Hold> { of(draft.parse(text).exam.questions[0]) }

expect holds_in("Why?\nClass A\nClass B") == [:free, :free]
expect holds_in("Why?\nx\ny\nAll of the above\nz") == [:free, :free, :divider, :free]
expect holds_in("Why?\nx\ny\nz\nBoth A and C") == [:pinned, :free, :pinned, :pinned]
expect holds_in("Why?\nx\ny\nA in reverse") == [:pinned, :free, :pinned]
expect holds_in("Why?\nx\ny\nSame as above") == [:pinned, :pinned, :pinned]
expect holds_in("What does Engine 1 carry?\nx\ny\nBoth 1 and 2") == [:pinned, :pinned, :pinned]
expect holds_in("Why?\nx\ny\n1 and 2 are correct") == [:pinned, :pinned, :pinned]
expect holds_in("Why is option B wrong?\nx\ny") == [:pinned, :pinned]
expect holds_in("Why is option\nB wrong?\nA. x\nB. y") == [:pinned, :pinned]
expect holds_in("Why?\nw\nx\ny\nz\nA—C") == [:pinned, :pinned, :pinned, :free, :pinned]
expect holds_in("Why is option 2 wrong?\nx\ny") == [:pinned, :pinned]
expect holds_in("Why?\nx\ny\n{each("The first 2", "1st and 2nd")}") == [:pinned, :pinned, :pinned]

test "a note can keep one question's choices in order" {
  text = each(
    "Why?\nx\ny\n// keep order\n\nHow?\nx\ny",
    "// Keep order.\nWhy?\nx\ny\n\nHow?\nx\ny",
    "1. Why?\n// keep order\nA. x\nB. y\n2. How?\nA. x\nB. y",
  )
  expect draft.parse(text).exam.questions.map(question => of(question))
    == [[:pinned, :pinned], [:free, :free]]
}

test "a note just above a question belongs to it" {
  text = each(
    "Why?\nx\ny\n\n// keep order\nHow?\nx\ny",
    "1. Why?\nA. x\nB. y\n// keep order\n2. How?\nA. x\nB. y",
  )
  expect draft.parse(text).exam.questions[1].keeps_order
}
