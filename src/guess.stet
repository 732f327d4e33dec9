// Turns the clues in one question into the odds of each answer. He starts with even odds, and
// nothing but a clue can move them.
import ./clue { Clue }
import ./instruction { Instruction }

pub type Guess {
  pub readonly instruction: Instruction,
  pub readonly clues: List<Clue>,
  pub readonly leanings: List<Int>,
}
  claim every choice, leaning in @leanings { leaning == points_for(@clues, choice) }

fn points_for(clues: [Clue], choice: Int) -> Int {
  clues.sum(found => if found.choice == choice { found.kind.points } else { 0 })
}

pub fn Guess.new(asked: Instruction, choice_count: Size, take clues: List<Clue>) -> Guess {
  leanings = List.filled_by(choice_count, choice => points_for(clues, choice))
  Guess { instruction: asked, clues, leanings }
}

// If he likes one choice more than another, then one of the two has a clue that marks some of its
// words.
pub proof fn every_preference_has_a_clue(guess: Guess, liked: Size, other: Size) {
  require liked < guess.leanings.size and other < guess.leanings.size
  require guess.leanings[liked] > guess.leanings[other]

  claim any found in guess.clues {
    found.marks.size > 0
      and found.marks[0].start < found.marks[0].end
      and ((found.choice == liked and found.kind.points > 0)
        or (found.choice == other and found.kind.points < 0))
  }
}

// Returns the guess of a student who notices nothing.
pub fn Guess.without_clues(self) -> Guess { Guess.new(@instruction, @leanings.size, []) }

// He gives each allowed answer with odds that are the product of its choices' weights.
fn Guess.weights(self) -> List<F64> { @leanings.map(points => 2.0.pow(F64(points) / 2.0)) }

// Returns the fewest and the most choices that an answer may have.
fn Guess.answer_sizes(self) -> (Int, Int) {
  match @instruction {
    :pick_one => (1, 1)
    :pick_exactly(count) => (count, count)
    :pick_all_that_apply => (1, @leanings.size)
  }
}

// Adds up the odds of every set of between `fewest` and `most` of these choices.
fn total_odds(weights: [F64], fewest: Int, most: Int) -> F64 {
  var by_size = List.filled(most + 1, 0.0)
  by_size[0] = 1.0
  for weight in weights {
    for size in reverse 1..most + 1 { by_size[size] += by_size[size - 1] * weight }
  }

  by_size[fewest..].sum()
}

// Returns the chance that his answer includes each choice. It's 0 while there are too few to
// answer.
pub fn Guess.shares(self) -> List<F64> {
  (fewest, most) = @answer_sizes()
  weights = @weights()
  if weights.size < fewest { return weights.map(_ => 0.0) }

  total = total_odds(weights, fewest, most)
  List.filled_by(weights.size, choice => {
    others = weights[..choice] + weights[choice + 1..]
    weights[choice] * total_odds(others, fewest - 1, most - 1) / total
  })
}

// Returns the chance that his answer is exactly these choices.
pub fn Guess.chance_of(self, answer: [Size]) -> F64 {
  (fewest, most) = @answer_sizes()
  if not fewest <= answer.size <= most { return 0.0 }

  weights = @weights()
  var odds = 1.0
  for choice in answer { odds *= weights[choice] }
  odds / total_odds(weights, fewest, most)
}
