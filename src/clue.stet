// The reasons that the guesser can have for leaning toward a choice, or away from it.
import ./wording { Part, Span }

// Every two points double his odds of picking the choice.
pub table Kind    | points: Int | title: Str {
  longest         | 3           | "longest"
  echo            | 3           | "echo"
  leak            | 4           | "seen elsewhere"
  article_fits    | 8           | "fits a/an"
  article_clashes | -8          | "clashes with a/an"
  absolute        | -4          | "too absolute"
  hedged          | 2           | "sounds careful"
  absolute_wanted | 4           | "sounds wrong, as asked"
  hedged_unwanted | -2          | "too careful to be wrong"
  all_of_them     | 3           | "catch-all"
  combination     | 2           | "combination"
  none_of_them    | -2          | "filler"
  extreme_number  | -2          | "extreme number"
}

// A question or a scenario is given by its position, from 0.
pub type Place = question(Size, Part) | scenario(Size)

// Words somewhere in the test.
pub data Quote { place: Place, span: Span }

// There's no such thing as a hunch: a clue has to point at some words.
pub type Marks = List<Span> where it.size > 0 and it.all(span => span.start < span.end)

// `marks` are in the choice's own text. `evidence` is any wording elsewhere that they go with.
pub data Clue { kind: Kind, choice: Size, marks: Marks, evidence: List<Quote> = [] }

// Returns all of the wording that this clue rests on, given the question that it's in.
pub fn Clue.quotes(self, question: Size) -> List<Quote> {
  @marks.map(span => Quote { place: :question(question, :choice(@choice)), span }) + @evidence
}
