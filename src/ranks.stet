// The order in which a student expects to find a question's choices.
import ./amounts { Amount }
import ./wording { Wording }

// Returns a rank for each choice. Lower ranks are printed first, and equal ones are shuffled.
pub fn of(question: Wording) -> List<Int> {
  spec read_choices = question.choices.map(choice => amounts.parse(choice))
  claim result.size == question.choices.size
  claim if true_first(question.choices) is some(ranks) {
    result == ranks
  } else if have_one_unit(read_choices) {
    have_amounts_first(result, read_choices)
  } else {
    result.all(rank => rank == 0)
  }

  if true_first(question.choices) is some(ranks) { return ranks }
  parsed = question.choices.map(choice => amounts.parse(choice))
  if have_one_unit(parsed) { by_amount(parsed) } else { List.filled(parsed.size, 0) }
}

fn true_first(choices: [Text]) -> List<Int>? {
  [first, second] = choices else return none
  if says(first, "true") and says(second, "false") { return [0, 1] }
  if says(first, "false") and says(second, "true") { [1, 0] } else { none }
}

fn says(choice: Str, word: Str) -> Bool { choice.trim_suffix(".").equals_no_case_ascii(word) }

// Returns whether there are two or more amounts, and every two have the same unit.
fn have_one_unit(parsed: [Amount?]) -> Bool {
  found = parsed.filter_map(amount => amount)
  for index, amount in found {
    if found[..index].any(earlier => not earlier.has_same_unit(amount)) { return false }
  }

  found.size >= 2
}

// Amounts come before other choices, lower ones before higher, and equal ones as they were typed.
spec fn belongs_above(parsed: [Amount?], a: Int, b: Int) -> Bool {
  match (parsed.get(a) else none, parsed.get(b) else none) {
    (some(first), some(second)) =>
      amounts.is_lower(first, second) or (a < b and not amounts.is_lower(second, first))
    (first, _) => first is not none
  }
}

spec fn have_amounts_first(ranks: [Int], parsed: [Amount?]) -> Bool {
  ranks.size == parsed.size and every a in 0..ranks.size {
    every b in 0..ranks.size { (ranks[a] < ranks[b]) == belongs_above(parsed, a, b) }
  }
}

fn by_amount(parsed: [Amount?]) -> List<Int> {
  claim have_amounts_first(result, parsed)

  ranks = List.filled_by(parsed.size, position => amounts_above(parsed, position))
  prove every a in 0..ranks.size {
    every b in 0..ranks.size { (ranks[a] < ranks[b]) == belongs_above(parsed, a, b) }
  } by {
    counts_keep_order(parsed, a, b, parsed.size)
  }

  ranks
}

fn amounts_above(parsed: [Amount?], position: Size) -> Int {
  claim result == count_above(parsed, position, parsed.size)

  own = parsed[position]
  var count = 0
  for at, other in parsed {
    amount = other else continue
    if own is not some(mine) or (amount.compare(mine), at) < (0, position) { count += 1 }
  }

  count
}

// Counts the choices before `end` that belong above this one.
spec fn count_above(parsed: [Amount?], position: Int, end: Int) -> Int {
  if end <= 0 { return 0 }
  count_above(parsed, position, end - 1) + Int(belongs_above(parsed, end - 1, position))
}

// Whatever belongs above the higher of two choices also belongs above the lower.
proof fn counts_keep_order(parsed: [Amount?], a: Int, b: Int, end: Int) {
  claim if belongs_above(parsed, a, b) {
    count_above(parsed, a, end) + Int(0 <= a < end) <= count_above(parsed, b, end)
  } else {
    count_above(parsed, b, end) <= count_above(parsed, a, end)
  }

  if end <= 0 { return }
  counts_keep_order(parsed, a, b, end - 1)
  order_is_consistent(parsed, end - 1, a, b)
}

proof fn order_is_consistent(parsed: [Amount?], a: Int, b: Int, c: Int) {
  claim if belongs_above(parsed, a, c) {
    belongs_above(parsed, a, b) or belongs_above(parsed, b, c)
  }
}
