// One question as it is on one paper. The only way to reorder its choices is to trade two of them,
// and a choice takes its star with it.
import random { Rng }
import ./exam { Question }
import ./holds { Hold }
import ./references

// `number` is the question's number in the editor, and `order` has the original position of the
// choice that's at each position now.
pub type Shuffled {
  pub readonly number: Int,
  pub readonly original: Question,
  pub readonly held: List<Hold>,
  pub readonly order: List<Size>,
  pub readonly printed: Question,
}
  claim @held.size == @original.choices.size
    and @order.size == @held.size
    and @printed.choices.size == @held.size
  claim every position, from in @order {
    from < @order.size and @printed.choices[position] == @original.choices[from]
  }

  // No choice is lost or repeated, and none changes its words or its star.
  claim @printed.stem == @original.stem and is_permutation(@printed.choices, @original.choices)

  // A choice that's held keeps its letter.
  claim @held == holds.of(@original)
  claim every position, hold in @held {
    if hold is not :free { @order[position] == position }
  }

  // The same choices are above "All of the above" as before.
  claim every divider, hold in @held {
    if hold is :divider {
      every position, from in @order { (position < divider) == (from < divider) }
    }
  }

// A question is printed as typed if it's asked to keep its order, or its stem or another question
// names one of its choices.
pub proof fn named_choices_stay(question: Shuffled) {
  require question.original.keeps_order
    or question.original.is_cited
    or references.names_a_choice(question.original.stem)

  claim question.printed.choices == question.original.choices
}

pub fn Shuffled.new(number: Int, question: Question) -> Shuffled {
  claim result.original == question

  order = List.filled_by(question.choices.size, position => Size(position))
  Shuffled { number, original: question, held: holds.of(question), order, printed: question }
}

pub fn Shuffled.can_trade(self, a: Size, b: Size) -> Bool {
  @held[a] is :free and @held[b] is :free and not @held[min(a, b)..max(a, b)].has(:divider)
}

pub fn Shuffled.trade(edit self, a: Size, b: Size) {
  require a < @order.size and b < @order.size and @can_trade(a, b)
  claim @original == old @original

  @order.swap(a, b)
  @printed.choices.swap(a, b)
}

// Every order that's allowed is equally likely.
pub fn Shuffled.shuffle(edit self, edit rng: Rng) {
  claim @original == old @original

  for position in 0..@order.size {
    var partners = List<Size>()
    for other in 0..=position {
      if @can_trade(position, other) { partners.push(other) }
    }

    // allow(slow-guard): a question has only a few choices.
    if rng.choice(partners) is some(partner) { @trade(position, partner) }
  }
}
