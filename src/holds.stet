// Which of a question's choices have to stay where they are.
import ./exam { Question }
import ./references { Reference }

// A barrier, such as "All of the above", stays in place as a pinned choice does, and no other
// choice may move past it.
pub type Hold = free | pinned | barrier

// Returns the references in each choice.
fn references_in(question: Question) -> List<List<Reference>> {
  claim result.size == question.choices.size
  claim every position, list in result {
    list == references.in_choice(question.wording(), position)
  }

  wording = question.wording()
  List.filled_by(question.choices.size, position => references.in_choice(wording, position))
}

// Every choice that has a reference is held, and so is whatever that reference depends on.
spec fn protects(held: [Hold], found: [List<Reference>]) -> Bool {
  held.size == found.size and every position, list in found {
    every reference in list {
      held[position] is not :free and match reference {
        :group => held[position] is :barrier
        :letters(named) => every other in named {
          if other < held.size { held[other] is not :free }
        }
        :unclear => held.all(hold => hold is not :free)
      }
    }
  }
}

// A choice is held only if it has a reference or one depends on it, and only a choice that speaks
// of a group is a barrier.
spec fn holds_no_more(held: [Hold], found: [List<Reference>]) -> Bool {
  held.size == found.size and every position, hold in held {
    match hold {
      :free => true
      :barrier => found[position].has(:group)
      :pinned => found[position].size > 0 or any list in found {
        any reference in list {
          reference is :unclear or (reference is :letters(named) and named.has(position))
        }
      }
    }
  }
}

pub fn of(question: Question) -> List<Hold> {
  claim result.size == question.choices.size
  claim protects(result, references_in(question))
  claim if question.has_choice_order_note or question.is_cited {
    result.all(hold => hold is not :free)
  }

  claim if references.names_a_choice(question.stem) { result.all(hold => hold is not :free) }

  // Nothing is held without a reason, since it would keep the correct letters from being evened.
  claim if not question.has_choice_order_note
      and not question.is_cited
      and not references.names_a_choice(question.stem) {
    holds_no_more(result, references_in(question))
  }

  for_references(
    references_in(question),
    question.has_choice_order_note or question.is_cited or references.names_a_choice(question.stem),
  )
}

fn for_references(found: [List<Reference>], pins_all: Bool) -> List<Hold> {
  claim protects(result, found)
  claim if pins_all { result.all(hold => hold is not :free) }
  claim if not pins_all { holds_no_more(result, found) }

  List.filled_by(found.size, position => {
    is_referred_to = found.any(list => list.any(reference => depends_on(reference, position)))
    if found[position].has(:group) {
      Hold.barrier
    } else if pins_all or is_referred_to or not found[position].is_empty() {
      Hold.pinned
    } else {
      Hold.free
    }
  })
}

fn depends_on(reference: Reference, position: Int) -> Bool {
  match reference {
    :group => false
    :letters(named) => named.any(other => other == position)
    :unclear => true
  }
}
