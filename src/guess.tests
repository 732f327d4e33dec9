import ./clue { Kind }
import ./wording { Span }

type Position = Int where 0 <= it < 5

fn guess_with(asked: Instruction, clues: [(Kind, Position)]) -> Guess {
  Guess.new(asked, 5, clues.first_items(12)
    .map(((kind, choice)) => Clue { kind, choice, marks: [Span { start: 0, end: 1 }] }))
}

pub fn is_close(a: F64, b: F64) -> Bool { (a - b).abs() < 1e-9 }

test "with no clues, every allowed answer is as likely as any other" {
  expect guess_with(:pick_one, []).shares() == [0.2, 0.2, 0.2, 0.2, 0.2]
  expect is_close(guess_with(:pick_exactly(2), []).chance_of([1, 3]), 1.0 / 10.0)
  expect is_close(guess_with(:pick_all_that_apply, []).chance_of([0, 1, 4]), 1.0 / 31.0)
  expect guess_with(:pick_exactly(2), []).chance_of([1]) == 0.0
}

test "two points double the odds" {
  expect guess_with(:pick_one, [(:hedged, 0), (:none_of_them, 1), (:none_of_them, 2)]).shares()
    == [0.4, 0.1, 0.1, 0.2, 0.2]
}

test "a question with too few choices can't be answered" {
  expect Guess.new(:pick_exactly(3), 2, []).shares() == [0.0, 0.0]
  expect Guess.new(:pick_all_that_apply, 0, []).shares() == []
}

test "the shares agree with listing all 32 answers" (
  asked: Instruction,
  clues: List<(Kind, Position)>,
) {
  guess = guess_with(asked, clues)
  var total = 0.0, listed = List.filled(5, 0.0)
  for bits in 0..32 {
    answer = List.filled_by(5, choice => Size(choice)).filter(choice => ((bits >> choice) & 1) == 1)
    total += guess.chance_of(answer)
    for choice in answer { listed[choice] += guess.chance_of(answer) }
  }

  expect is_close(total, 1.0)
  for choice, share in guess.shares() { expect is_close(share, listed[choice]) }
}

test "the shares follow his leanings, and nothing else" (
  asked: Instruction,
  clues: List<(Kind, Position)>,
  a: Position,
  b: Position,
) {
  guess = guess_with(asked, clues)
  shares = guess.shares()
  if guess.leanings[a] <= guess.leanings[b] { expect shares[a] <= shares[b] + 1e-9 }
}
