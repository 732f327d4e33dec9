// One question as it is on one paper. The only way to reorder its choices is to trade two of them,
// and a choice takes its star with it.
import random { Rng }
import ./exam { Question }
import ./holds { Hold }
import ./ranks
import ./references

// `number` is the question's number in the editor, and `order` has the original position of the
// choice that's at each position now. `ranked` has the choices' ranks, by their original positions.
pub type Shuffled {
  pub readonly number: Int,
  pub readonly original: Question,
  pub readonly held: List<Hold>,
  pub readonly ranked: List<Int>,
  pub readonly order: List<Size>,
  pub readonly printed: Question,
}
  claim @held.size == @original.choices.size
    and @ranked.size == @held.size
    and @order.size == @held.size
    and @printed.choices.size == @held.size
  claim every position, from in @order {
    from < @order.size and @printed.choices[position] == @original.choices[from]
  }

  // No choice is lost or repeated, and none changes its words or its star.
  claim @printed.stem == @original.stem and is_permutation(@printed.choices, @original.choices)

  // A choice that's held keeps its letter.
  claim @held == holds.of(@original)
  claim every position, hold in @held {
    if hold is not :free { @order[position] == position }
  }

  // The same choices are above "All of the above" as before.
  claim every barrier, hold in @held {
    if hold is :barrier {
      every position, from in @order { (position < barrier) == (from < barrier) }
    }
  }

  // The choices that aren't held are in order of rank, on each side of a barrier.
  claim @ranked == ranks.of(@original.wording())
  claim every first in 0..@order.size { ranks_lowest(@held, @ranked, @order, first, @order.size) }

// No choice from `first` up to `end` has a lower rank than the first, unless a hold is in the way.
spec fn ranks_lowest(held: [Hold], ranked: [Int], order: [Size], first: Int, end: Int) -> Bool {
  order.size == held.size and every later in first..end {
    if are_movable(held, first, later) {
      order[first] < ranked.size
        and order[later] < ranked.size
        and ranked[order[first]] <= ranked[order[later]]
    }
  }
}

// Neither position is held, and there's no barrier between them.
spec fn are_movable(held: [Hold], first: Int, later: Int) -> Bool {
  0 <= first <= later < held.size
    and held[first] is :free
    and held[later] is :free
    and every at in first..later { held[at] is not :barrier }
}

// A question is printed as typed if it's asked to keep its order, or its stem or another question
// names one of its choices.
pub proof fn named_choices_stay(question: Shuffled) {
  require question.original.has_choice_order_note
    or question.original.is_cited
    or references.names_a_choice(question.original.stem)

  claim question.printed.choices == question.original.choices
}

// The choices start in order of rank, as far as the holds allow, and no trade upsets that.
pub fn Shuffled.new(number: Int, question: Question) -> Shuffled {
  claim result.original == question

  (held, ranked) = (holds.of(question), ranks.of(question.wording()))
  var order = List.filled_by(held.size, position => Size(position)), printed = question
  for first in 0..order.size {
    invariant every done in 0..first { ranks_lowest(held, ranked, order, done, order.size) }

    for later in first + 1..order.size {
      invariant every done in 0..first { ranks_lowest(held, ranked, order, done, order.size) }

      // The lowest choice that has been seen so far is the one at `first`.
      invariant ranks_lowest(held, ranked, order, first, later)

      if ranked[order[later]] < ranked[order[first]] and holds_allow(held, first, later) {
        order.swap(first, later)
        printed.choices.swap(first, later)
      }
    }
  }

  Shuffled { number, original: question, held, ranked, order, printed }
}

fn holds_allow(held: [Hold], a: Size, b: Size) -> Bool {
  claim result == are_movable(held, min(a, b), max(a, b))

  held[a] is :free and held[b] is :free and not held[min(a, b)..max(a, b)].has(:barrier)
}

pub fn Shuffled.can_trade(self, a: Size, b: Size) -> Bool {
  holds_allow(@held, a, b) and @ranked[@order[a]] == @ranked[@order[b]]
}

pub fn Shuffled.trade(edit self, a: Size, b: Size) {
  require a < @order.size and b < @order.size and @can_trade(a, b)
  claim @original == old @original

  @order.swap(a, b)
  @printed.choices.swap(a, b)
}

// Every order that's allowed is equally likely.
pub fn Shuffled.shuffle(edit self, edit rng: Rng) {
  claim @original == old @original

  for position in 0..@order.size {
    var partners = List<Size>()
    for other in 0..=position {
      if @can_trade(position, other) { partners.push(other) }
    }

    // allow(slow-guard): a question has only a few choices.
    if rng.choice(partners) is some(partner) { @trade(position, partner) }
  }
}
