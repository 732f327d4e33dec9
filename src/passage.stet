// Wording that's gathered from lines of the typed text, and remembers where each piece came from.
import ./wording { Span }

// `offset` is where the piece begins in the passage.
type Piece { offset: Size, source: Span }

pub type Passage { pub readonly text: Text = "", pieces: List<Piece> = [] }

pub fn Passage.new() -> Passage { Passage {} }

// Each span is a row, even if it's empty.
pub fn Passage.of_rows(source: Str, rows: [Span]) -> Passage {
  var passage = Passage.new()
  for index, row in rows {
    if index > 0 { passage.text.add("\n") }
    passage.add(source, row, "")
  }

  passage
}

pub fn Passage.add(edit self, source: Str, span: Span, separator: Str) {
  if not @text.is_empty() { @text.add(separator) }
  @pieces.push(Piece { offset: @text.size, source: span })
  @text.add(span.of(source))
}

// Returns whether any of this passage is in this part of the typed text.
pub fn Passage.touches(self, source: Span) -> Bool {
  (first, last) = (@pieces.first() else return false, @pieces[@pieces.size - 1])
  Span { start: first.source.start, end: last.source.end }.touches(source)
}

// Returns where a part of this passage is in the typed text, with a span for each line that it's
// on.
pub fn Passage.source_spans(self, span: Span) -> List<Span> {
  @pieces.filter_map(piece => {
    shift = piece.source.start - piece.offset
    start = max(span.start + shift, piece.source.start)
    end = min(span.end + shift, piece.source.end)
    if start < end { Span { start, end } } else { none }
  })
}

test "a span that crosses lines is found on each of them" {
  source = "A. fire\n   hose reel"
  var passage = Passage.new()
  passage.add(source, Span { start: 3, end: 7 }, " ")
  passage.add(source, Span { start: 11, end: 20 }, " ")
  expect passage.text == "fire hose reel"
  expect passage.source_spans(Span { start: 2, end: 9 }).map(span => span.of(source))
    == ["re", "hose"]
}
