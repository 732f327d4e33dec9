// Evens out the correct letters on a paper, as far as the choices' holds and ranks allow.
//
// Questions with the same number of choices are evened out together. If only the total counted, a
// few true-or-false questions would use up A and B, and every other answer would be C or D.
import random { Rng }
import ./shuffled { Shuffled }
import ./wording { max_choices }

// Trades a question's correct choice for a wrong one.
type Move { question: Size, from: Size, to: Size }

pub fn even_out(edit questions: List<Shuffled>, edit rng: Rng) {
  claim questions.size == old questions.size
  claim every index, question in questions { question.original == (old questions)[index].original }
  claim every index, question in questions { question.number == (old questions)[index].number }

  var earlier = List.filled(max_choices, 0)
  for letter_count in 2..=max_choices {
    var group = List<Size>()
    for index, question in questions {
      if question.order.size == letter_count { group.push(index) }
    }

    rng.shuffle(edit group)  // Otherwise the first questions would always be the ones to change.
    loop {
      counts = count_letters(questions, group, letter_count)
      moves = find_improvement(questions, group, counts, earlier) else {
        for position, count in counts { earlier[position] += count }
        break
      }

      // allow(slow-guard): a question has only a few choices.
      for step in moves { questions[step.question].trade(step.from, step.to) }
    }
  }
}

fn count_letters(questions: [Shuffled], group: [Size], letter_count: Size) -> List<Int> {
  var counts = List.filled(letter_count, 0)
  for index in group {
    for position, choice in questions[index].printed.choices {
      if choice.is_correct { counts[position] += 1 }
    }
  }

  counts
}

// Returns moves that take one correct answer from a common letter to a rare one. That can need a
// chain, as when one question can only go from A to B, and another only from B to C. Once there's
// no such chain, no arrangement is more even. `earlier` has the other groups' counts, and decides
// which letters get the answers that are left over.
fn find_improvement(
  questions: [Shuffled],
  group: [Size],
  counts: [Int],
  earlier: [Int],
) -> List<Move>? {
  for start in 0..counts.size {
    for end, chain in chains_from(questions, group, start, counts.size) {
      gap = counts[start] - counts[end]
      if gap >= 2 or (gap == 1 and earlier[start] > earlier[end]) { return chain }
    }
  }

  none
}

// Returns a shortest chain of moves to each letter that can be reached.
fn chains_from(
  questions: [Shuffled],
  group: [Size],
  start: Size,
  letter_count: Size,
) -> Map<Size, List<Move>> {
  var chains = Map<Size, List<Move>>(), waiting = Deque<Size>()
  chains[start] = []
  waiting.push_back(start)
  while waiting.pop_front() is some(from) {
    for to in 0..letter_count {
      if chains.has(to) { continue }
      question = group.first_where(index => can_move(questions[index], from, to)) else continue
      chain = chains.get(from) else panic("a letter that's waiting has been reached")
      chains[to] = chain + [Move { question, from, to }]
      waiting.push_back(to)
    }
  }

  chains
}

fn can_move(question: Shuffled, from: Size, to: Size) -> Bool {
  choices = question.printed.choices
  choices[from].is_correct and not choices[to].is_correct and question.can_trade(from, to)
}
