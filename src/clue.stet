// The reasons that the guesser can have for leaning toward a choice, or away from it.
import ./wording { Part, Span }

// Every two points double his odds of picking the choice.
pub table Kind | points: Int | title: Str {
  longest      | 3           | "longest"
  echo         | 3           | "echo"
}

// Words somewhere in the test. `question` is a position, from 0.
pub data Quote { question: Size, part: Part, span: Span }

// There's no such thing as a hunch: a clue has to point at some words.
pub type Marks = List<Span> where it.size > 0 and it.all(span => span.start < span.end)

// `marks` are in the choice's own text. `evidence` is any wording elsewhere that they go with.
pub data Clue { kind: Kind, choice: Size, marks: Marks, evidence: List<Quote> = [] }
