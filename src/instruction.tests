table Order | text: Str {
  choose    | "Choose"
  select    | "Select the"
  pick      | "Which is it? (pick"
  mark      | "Smoke is banking down.\nMARK THE"
  circle    | "Now, circle"
}

table Amount | text: Str | asks: Instruction {
  two        | "two"     | :pick_exactly(2)
  three      | "THREE"   | :pick_exactly(3)
  four       | "4"       | :pick_exactly(4)
  five       | "5"       | :pick_exactly(5)
  everything | "all"     | :pick_all_that_apply
}

// The first half of a word such as "two-person".
table Measure | text: Str {
  two         | "two"
  five        | "Five"
  digit       | "3"
  decimal     | "2.5"
  fraction    | "3/4"
  mixed       | "2 1/2"
  half        | "2½"
  spaced_half | "4 ½"
  everything  | "all"
}

test "a hyphenated word says what to pick, and never how many" (
  order: Order,
  amount: Amount,
  measure: Measure,
) {
  thing = "{measure.text}{each("-", "\u{2010}", "\u{2011}", "-\n")}{each("inch", "Way")} line"
  expect in_stem("{order.text} {thing}.") == :pick_one
  expect in_stem("{order.text} {thing}s. {order.text} {amount.text}.") == amount.asks

  // "5 3/4-inch" is a single number, as "2 1/2-inch" is.
  is_one_number = amount is :four | :five and measure is :fraction
  expect in_stem("{order.text} {amount.text} {thing}s.")
    == if is_one_number { :pick_one } else { amount.asks }
}

test "a count is still a count before a dash" (order: Order, amount: Amount) {
  rest = each("", "-", " - no more", "- no more", " -no more", "--no more", "—no more", "–no more")
  expect in_stem("{order.text} {amount.text}{rest}") == amount.asks
}

expect in_stem("Circle 5 3/4-inch lines.") == :pick_one
expect in_stem("Circle five 3/4-inch lines.") == :pick_exactly(5)
expect in_stem("Select all-that-apply.") == :pick_all_that_apply
