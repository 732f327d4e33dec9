import ./draft
import ./paper
import ./question_generator { Typed }

fn evened(text: Str, seed: u8) -> List<Shuffled> {
  var questions = draft.parse(text).exam.questions.map(question => Shuffled.new(1, question))
  var rng = random.new(seed)
  even_out(edit questions, edit rng)
  questions
}

fn tally(questions: [Shuffled], letter_count: Size) -> List<Int> {
  List.filled_by(
    letter_count,
    position => questions.count(question => question.printed.key().has(position)),
  )
}

const four = "Why?\n*w\nx\ny\nz\n\n"

test "a test whose answers are all A comes out even" (count: u8, seed: u8) {
  for total in tally(evened(four.repeat(count), seed), 4) {
    expect Int(count) / 4 <= total <= Int(count).ceil_div(4)
  }
}

test "the other answers make room for ones that can't move" {
  stuck = "Why?\nw\nx\ny\n*All of the above\n\n"
  expect tally(evened(four.repeat(6) + stuck.repeat(2), 1), 4) == [2, 2, 2, 2]
  expect tally(evened(four.repeat(3) + stuck.repeat(5), 1), 4) == [1, 1, 1, 5]
}

test "the other answers make room for amounts, and so do the words that come after amounts" {
  (amount, word) = ("Why?\n4\n3\n2\n*1\n\n", "Why?\n*x\ny\n2\n1\n\n")
  expect tally(evened(amount.repeat(2) + four.repeat(6), 1), 4) == [2, 2, 2, 2]
  expect tally(evened(amount.repeat(5) + four.repeat(3), 1), 4) == [5, 1, 1, 1]
  expect tally(evened(word.repeat(4), 1), 4) == [0, 0, 2, 2]
}

test "an answer moves by way of another question if it has to" {
  (a_or_b, b_or_c) = ("Why?\n*x\ny\nBoth\n\n", "Why?\nNone of the below\n*x\ny\n\n")
  stuck_at_a = "Why?\n*x\ny\nz\n// keep order\n\n"
  expect tally(evened(stuck_at_a + a_or_b + b_or_c, 1), 3) == [1, 1, 1]
}

test "questions with two choices don't push the others to C and D" {
  (choices, letters) = each(("*Yes\nNo", [4, 4]), ("*True\nFalse", [8, 0]))
  questions = evened(four.repeat(8) + "So?\n{choices}\n\n".repeat(8), 1)
  expect tally(questions[..8], 4) == [2, 2, 2, 2] and tally(questions[8..], 2) == letters
}

test "other questions with two choices make up for True and False" {
  expect tally(evened("So?\nFalse\n*True\n\nSo?\n*Yes\nNo\n\n".repeat(3), 1), 2) == [3, 3]
}

test "answers that are left over go to different letters" {
  expect tally(evened(four + "Why?\n*x\ny\nz\n\n" + "So?\n*True\nFalse", 1), 4).max() == 1
}

// Returns whether the choices that aren't held are in order, on each side of any barrier.
fn is_in_order(question: Shuffled, order: [Int]) -> Bool {
  typed = question.original.wording().choices
  order.split_where(from => question.held[from] is :barrier).all(side => {
    question_generator.are_in_order(typed, side.filter(from => question.held[from] is :free))
  })
}

// Tries every order of the choices, and returns the keys of those that respect the holds and have
// the amounts in order.
fn possible_keys(question: Shuffled) -> Set<List<Int>> {
  var keys = Set<List<Int>>()
  size = question.order.size
  for code in 0..size.pow(size) {
    order = List.filled_by(size, position => code / size.pow(position) % size)
    var is_allowed = Set.of(order).size == size
    for position, hold in question.held {
      if hold is not :free and order[position] != position { is_allowed = false }
      if hold is :barrier and order[..position].any(from => from > position) { is_allowed = false }
    }

    if is_allowed and is_in_order(question, order) {
      keys.add(order.map(from => if question.original.choices[from].is_correct { 1 } else { 0 }))
    }
  }

  keys
}

// Compares the correct letters with those of every other arrangement of these questions.
fn expect_most_even(questions: [Shuffled], letter_count: Size) {
  var tallies = Set<List<Int>>()
  tallies.add(List.filled(letter_count, 0))
  for question in questions {
    var next = Set<List<Int>>()
    for key in possible_keys(question) {
      for counts in tallies {
        next.add(List.filled_by(letter_count, position => counts[position] + key[position]))
      }
    }

    tallies = next
  }

  best = tallies.map(counts => counts.sum(count => count * count)).min()
  expect tally(questions, letter_count).sum(count => count * count) == best
}

table Wording | text: Str {
  w           | "w"
  x           | "x"
  y           | "y"
  z           | "z"
  low         | "50 psi"
  high        | "150 psi"
  all_above   | "All of the above"
  b_only      | "B only"
}

test "no arrangement is more even" (typed: List<[(Wording, Bool); 4]>, seed: u8) {
  var text = ""
  for choices in typed.first_items(8) {
    text.add("\nWhy?\n")
    for (choice, is_starred) in choices {
      text.add("{if is_starred { "*" } else { "" }}{choice.text}\n")
    }
  }

  expect_most_even(evened(text, seed), 4)
}

test "on a whole paper, the questions of each size are as even as they can be" (
  typed: [(Typed, u8); 10],
  seed: u8,
) {
  text = question_generator.text_of(
    typed.map(((question, correct)) => question_generator.finished(question, correct))
  )
  var rng = random.new(seed)
  dealt = paper.deal(draft.parse(text).exam, edit rng)
  for size in 2..=4 {
    expect_most_even(dealt.filter(question => question.order.size == size), size)
  }
}
