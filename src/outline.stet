// Reads the lines that divide a test's questions into sections.
part of draft

pub type Role = heading

// A heading, and what's wrong with it. Its problems take no question out of the score. `section` is
// the number of headings so far, including this one.
pub data Divider { role: Role, span: Span, section: Size, problems: List<Problem> = [] }

// Both lists are in the order that they're typed.
pub data Outline { dividers: List<Divider> = [], headings: List<Text> = [] }

fn read_outline(text: Str, typed_lines: [Line]) -> Outline {
  var outline = Outline {}
  for at, line in typed_lines {
    if line.label is :heading { outline.add_heading(text, line, typed_lines[at + 1..]) }
  }

  outline
}

fn Outline.add_heading(edit self, text: Str, line: Line, below: [Line]) {
  @headings.push(line.body.of(text))
  var divider = Divider { role: :heading, span: line.whole, section: @headings.size }
  if line.body.of(text).is_empty() { divider.report(:empty_heading, line) }

  next = below.first_where(other => other.is_wording() or other.label is :heading)
  if next?.is_wording() != true { divider.report(:unused_heading, line) }
  divider.check_marks(line)
  @dividers.push(divider)
}

fn Divider.report(edit self, fault: Fault, line: Line) {
  @problems.push(Problem { fault, offset: line.whole.start })
}

fn Divider.check_marks(edit self, line: Line) {
  if line.is_starred() { @report(:stray_star, line) }
  if line.trailing_note is not none { @report(:trailing_note, line) }
}

pub fn Outline.problems(self) -> List<Problem> { @dividers.flat_map(divider => divider.problems) }

// Returns the last divider that starts at or before this offset.
fn Outline.divider_above(self, offset: Size) -> read Divider? {
  @dividers.get(@dividers.partition_point(divider => divider.span.start <= offset) - 1)
}
