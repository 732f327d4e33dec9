// Reads the lines that divide a test's questions into sections and scenarios.
part of draft

// A scenario is given by its position among the test's scenarios.
pub type Role = heading | scenario(Size) | scenario_end

// A heading, a scenario's text or a "---", and what's wrong with it. Its problems take no question
// out of the score. `section` is the number of headings so far, including any that's here.
pub data Divider { role: Role, span: Span, section: Size, problems: List<Problem> = [] }

// Each list is in the order that it's typed.
pub data Outline {
  dividers: List<Divider> = [],
  headings: List<Text> = [],
  scenarios: List<Passage> = [],
}

fn read_outline(text: Str, typed_lines: [Line]) -> Outline {
  var outline = Outline {}, text_end = 0
  for at, line in typed_lines {
    match line.label {
      :heading => outline.add_heading(text, line, typed_lines[at + 1..])
      :scenario if at >= text_end => {
        // A note between two lines of the text doesn't part them.
        rest = typed_lines[at..]
        size = rest.find_where(other => other.label is not :scenario | :note(_)) else rest.size
        rows = rest[..size].filter(other => other.label is :scenario)
        outline.add_scenario(text, rows, rest[size..])
        text_end = at + size
      }
      :scenario_end => outline.end_scenario(line)
      else => {}
    }
  }

  outline
}

fn Outline.add_heading(edit self, text: Str, line: Line, below: [Line]) {
  @headings.push(line.body.of(text))
  var divider = Divider { role: :heading, span: line.whole, section: @headings.size }
  if line.body.of(text).is_empty() { divider.report(:empty_heading, line) }

  next = below.first_where(other => other.is_wording() or other.label is :heading)
  if next?.is_wording() != true { divider.report(:unused_heading, line) }
  divider.check_marks(line)
  @dividers.push(divider)
}

fn Outline.add_scenario(edit self, text: Str, rows: [Line], below: [Line]) {
  passage = Passage.of_rows(text, rows.map(line => line.body))
  var divider = Divider {
    role: :scenario(@scenarios.size),
    span: span_of(rows),
    section: @headings.size,
  }

  if passage.text.is_blank() { divider.report(:empty_scenario, rows[0]) }

  next = below.first_where(other => other.is_wording() or other.is_divider())
  if next?.is_wording() != true { divider.report(:unused_scenario, rows[0]) }
  for line in rows { divider.check_marks(line) }
  @scenarios.push(passage)
  @dividers.push(divider)
}

fn Outline.end_scenario(edit self, line: Line) {
  var divider = Divider { role: :scenario_end, span: line.whole, section: @headings.size }
  if @dividers.last()?.scenario() is none { divider.report(:stray_end, line) }
  divider.check_marks(line)
  @dividers.push(divider)
}

// Returns the scenario that has the questions between this divider and the next.
pub fn Divider.scenario(self) -> Size? {
  if @role is :scenario(index) { index } else { none }
}

fn Divider.report(edit self, fault: Fault, line: Line) { @problems.push(Problem.on(line, fault)) }

fn Divider.check_marks(edit self, line: Line) {
  if line.is_starred() { @report(:stray_star, line) }
  if line.trailing_note is not none { @report(:trailing_note, line) }
}

pub fn Outline.problems(self) -> List<Problem> { @dividers.flat_map(divider => divider.problems) }

// Returns the last divider that starts at or before this offset.
fn Outline.divider_above(self, offset: Size) -> read Divider? {
  @dividers.get(@dividers.partition_point(divider => divider.span.start <= offset) - 1)
}
