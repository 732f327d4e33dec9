// Which of a question's choices have to stay where they are.
import ./exam { Question }
import ./references { Reference }

// A divider stays in place as a pinned choice does, and no other choice may move past it.
pub type Hold = free | pinned | divider

// Returns the references in each choice.
fn references_in(question: Question) -> List<List<Reference>> {
  wording = question.wording()
  List.filled_by(question.choices.size, position => references.in_choice(wording, position))
}

// Every choice that has a reference is held, and so is whatever that reference depends on.
spec fn protects(held: [Hold], found: [List<Reference>]) -> Bool {
  held.size == found.size and every position, list in found {
    every reference in list {
      held[position] is not :free and match reference {
        :group => held[position] is :divider
        :letters(named) => every other in named {
          if other < held.size { held[other] is not :free }
        }
        :unclear => held.all(hold => hold is not :free)
      }
    }
  }
}

pub fn of(question: Question) -> List<Hold> {
  claim result.size == question.choices.size
  claim protects(result, references_in(question))
  claim if question.keeps_order { result.all(hold => hold is not :free) }

  for_references(
    references_in(question),
    question.keeps_order or references.names_a_choice(question.stem),
  )
}

fn for_references(found: [List<Reference>], keeps_order: Bool) -> List<Hold> {
  claim protects(result, found)
  claim if keeps_order { result.all(hold => hold is not :free) }
  claim if not keeps_order and found.all(list => list.is_empty()) {
    result.all(hold => hold is :free)
  }

  List.filled_by(found.size, position => {
    is_referred_to = found.any(list => list.any(reference => depends_on(reference, position)))
    if found[position].has(:group) {
      Hold.divider
    } else if keeps_order or is_referred_to or not found[position].is_empty() {
      Hold.pinned
    } else {
      Hold.free
    }
  })
}

fn depends_on(reference: Reference, position: Int) -> Bool {
  match reference {
    :group => false
    :letters(named) => named.any(other => other == position)
    :unclear => true
  }
}
