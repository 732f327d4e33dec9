// The order in which a student expects to find a question's choices.
import ./amounts { Amount }
import ./wording { Wording }

// Returns a rank for each choice. Lower ranks are printed first, and equal ones are shuffled.
pub fn of(question: Wording) -> List<Int> {
  claim result.size == question.choices.size

  choices = question.choices
  true_first(choices) else by_amount(choices) else List.filled(choices.size, 0)
}

fn true_first(choices: [Text]) -> List<Int>? {
  [first, second] = choices else return none
  if says(first, "true") and says(second, "false") { return [0, 1] }
  if says(first, "false") and says(second, "true") { [1, 0] } else { none }
}

fn says(choice: Str, word: Str) -> Bool { choice.trim_suffix(".").equals_no_case_ascii(word) }

// Each amount has a rank of its own, and the other choices share the last.
fn by_amount(choices: [Text]) -> List<Int>? {
  var found = List<(Size, Amount)>()
  for position, choice in choices {
    if amounts.parse(choice) is some(amount) { found.push((position, amount)) }
  }

  if found.size < 2 { return none }
  for index, (_, amount) in found {
    if found[..index].any(((_, earlier)) => not earlier.has_same_unit(amount)) { return none }
  }

  found.sort_with(((_, a), (_, b)) => a.compare(b) < 0)  // Equal ones keep their order.
  var ranks = List.filled(choices.size, found.size)
  for rank, (position, _) in found { ranks[position] = rank }
  ranks
}
