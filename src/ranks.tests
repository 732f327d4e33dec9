// Compares dealt papers with a model of the order, which is told each amount's size and unit.
import random
import ./draft
import ./paper

type Unit = inch | psi

// `amount` has the number in quarters.
table Answer | text: Str          | amount: (Int, Unit)? {
  below_zero | "-1 1/4 inches"    | (-5, :inch)
  fraction   | "1/2 inch"         | (2, :inch)
  decimal    | "0.5 Inches"       | (2, :inch)
  mixed      | "1 3/4 inches"     | (7, :inch)
  whole      | "9inch"            | (36, :inch)
  thousands  | "1,000 INCHES"     | (4000, :inch)
  pressure   | "50 psi"           | (200, :psi)
  range      | "5 to 10 inches"   | none
  yes        | "True"             | none
  no         | "false."           | none
  all_above  | "All of the above" | none
  b_only     | "B only"           | none
}

// Returns the choices that have to come first, in their order.
fn leading(typed: [Answer]) -> List<Answer> {
  if typed.size == 2 and typed.has(:yes) and typed.has(:no) { return [:yes, :no] }

  found = typed.filter(answer => answer.amount is not none)
  if found.size < 2 or found.any(answer => answer.amount?.1 != found[0].amount?.1) { return [] }
  found.sorted_by(answer => answer.amount?.0 else panic("it's an amount"))
}

// Returns whether that order would move a reference, or change what it means.
fn clashes(typed: [Answer], first: [Answer]) -> Bool {
  wanted = first + typed.filter(answer => not first.has(answer))
  if typed.find(:all_above) is some(at) and not first.all(answer => typed[..at].has(answer)) {
    return true
  }

  typed.find(:b_only) is some(at) and (wanted[at] != :b_only or wanted[1] != typed[1])
}

test "a paper has the order that's asked for, unless that would change a reference" (
  answers: [Answer; 6],
  count: u8,
  star: u8,
  seed: u8,
) {
  typed = Set.of(answers[..2 + count % 5]).keys()
  if typed.size < 2 { return }

  correct = typed[star % typed.size]
  lines = typed.map(answer => "{if answer == correct { "*" } else { "" }}{answer.text}\n")
  var rng = random.new(seed)
  for question in paper.deal(draft.parse("Why?\n{lines.join("")}\n".repeat(3)).exam, edit rng) {
    printed = question.printed.choices.filter_map(choice => {
      Answer.all.first_where(answer => answer.text == choice.text)
    })

    expect printed.size == typed.size and typed.all(answer => printed.has(answer))
    expect question.printed.key().map(position => printed[position]) == [correct]
    if typed.find(:b_only) is some(at) { expect printed[at] == :b_only and printed[1] == typed[1] }
    if typed.find(:all_above) is some(at) {
      expect printed[at] == :all_above and printed[..at].all(answer => typed[..at].has(answer))
    }

    first = leading(typed)
    if not clashes(typed, first) { expect printed[..first.size] == first }
  }
}

test "choices have different ranks only where an order is asked for" (
  answers: [Answer; 6],
  count: u8,
) {
  typed = Set.of(answers[..2 + count % 5]).keys()
  ranks = of(Wording { stem: "Why?", choices: typed.map(answer => Text(answer.text)) })
  first = leading(typed)
  places = typed.map(answer => first.find(answer) else first.size)
  for a in 0..typed.size {
    for b in 0..typed.size { expect (ranks[a] < ranks[b]) == (places[a] < places[b]) }
  }
}
