// Reads the title, and the lines that divide a test's questions into sections and scenarios.
import ./lines { Line }
import ./passage { Passage }

// A scenario is given by its position among the test's scenarios.
pub type Role = heading | scenario(Size) | scenario_end

// A heading, a scenario's text or a "---". `section` is the number of headings so far, including
// any that's here. Only a heading or a scenario can have questions.
pub data Divider { role: Role, lines: List<Line>, section: Size, has_questions: Bool = false }

// Each list is in the order that it's typed.
pub data Outline {
  title: Text = "",
  title_line: Line? = none,
  dividers: List<Divider> = [],
  headings: List<Text> = [],
  scenarios: List<Passage> = [],
}

pub fn Outline.read(text: Str, typed_lines: [Line]) -> Outline {
  var outline = Outline {}, text_end = 0
  for at, line in typed_lines {
    match line.label {
      :title => outline.set_title(text, line)
      :heading => outline.add_heading(text, line, typed_lines[at + 1..])
      :scenario if at >= text_end => {
        // A note between two lines of the text doesn't part them.
        rest = typed_lines[at..]
        size = rest.find_where(other => other.label is not :scenario | :note(_)) else rest.size
        rows = rest[..size].filter(other => other.label is :scenario)
        outline.add_scenario(text, rows, rest[size..])
        text_end = at + size
      }
      :scenario_end => outline.end_scenario(line)
      else => {}
    }
  }

  outline
}

fn Outline.set_title(edit self, text: Str, line: Line) {
  @title = line.content.of(text).trim_prefix("#").trim()
  @title_line = line
}

fn Outline.add_heading(edit self, text: Str, line: Line, below: [Line]) {
  next = below.first_where(other => other.is_wording() or other.label is :heading)
  @headings.push(line.body.of(text))
  @dividers.push(Divider {
    role: :heading,
    lines: [line],
    section: @headings.size,
    has_questions: next?.is_wording() == true,
  })
}

fn Outline.add_scenario(edit self, text: Str, take rows: List<Line>, below: [Line]) {
  next = below.first_where(other => other.is_wording() or other.is_divider())
  role = Role.scenario(@scenarios.size)
  @scenarios.push(Passage.of_rows(text, rows.map(line => line.body)))
  @dividers.push(Divider {
    role,
    lines: rows,
    section: @headings.size,
    has_questions: next?.is_wording() == true,
  })
}

fn Outline.end_scenario(edit self, line: Line) {
  @dividers.push(Divider { role: :scenario_end, lines: [line], section: @headings.size })
}

pub fn Divider.start(self) -> Size { @lines[0].whole.start }

// Returns the scenario that has the questions between this divider and the next.
pub fn Divider.scenario(self) -> Size? {
  if @role is :scenario(index) { index } else { none }
}

// Returns the position of the last divider that starts at or before this offset.
pub fn Outline.divider_above(self, offset: Size) -> Size? {
  Size.of(@dividers.partition_point(divider => divider.start() <= offset) - 1)
}

// Returns the section and the scenario of a question that starts at this offset.
pub fn Outline.section_and_scenario(self, offset: Size) -> (Size, Size?) {
  divider = @dividers[@divider_above(offset) else return (0, none)]
  (divider.section, divider.scenario())
}
