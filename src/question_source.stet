// Groups the typed lines by question, and sorts each group's lines into a stem and choices.
import ./lines { Label, Line }
import ./passage { Passage }
import ./wording { Span, max_choices }

pub data ChoiceSource { passage: Passage, lines: List<Line> }

// What a line of a question was taken for. The last two are left out of its wording.
pub type ReadAs =
  | stem
  | choice(Size)  // the first line of the choice at this position
  | continuation  // a later line of a choice
  | stray         // a line among labeled choices that has no label and no indent
  | extra_choice  // a choice after Z

pub data ReadLine { line: Line, read_as: ReadAs }

// Where a question is in the typed text, and how its lines were read.
pub data QuestionSource {
  span: Span,
  lines: List<ReadLine> = [],
  number: Int? = none,
  stem: Passage = Passage.new(),
  choices: List<ChoiceSource> = [],
}

pub fn ChoiceSource.is_starred(self) -> Bool { @lines.any(line => line.is_starred()) }

pub fn ChoiceSource.span(self) -> Span { span_of(@lines) }

pub fn span_of(block: [Line]) -> Span {
  Span { start: block[0].whole.start, end: block[block.size - 1].whole.end }
}

// Returns what to type in place of this choice's span to star it, or to take its star away.
pub fn ChoiceSource.with_star_toggled(self, text: Str) -> Text {
  var toggled = Text(@span().of(text))
  start = @span().start
  if not @is_starred() { toggled.insert(@lines[0].content.start - start, "*") }
  for line in reverse @lines {
    if not line.is_starred() { continue }
    toggled =
      toggled[..line.whole.start - start] + line.unstarred(text) + toggled[line.whole.end - start..]
  }

  toggled
}

fn is_choice_label(label: Label) -> Bool { label is :lettered(_) | :bullet }

// The blocks have every line of wording once and in order, and have no note.
spec fn groups_the_wording(found: [List<Line>], typed_lines: [Line]) -> Bool {
  (every block in found {
    block.size > 0
      and lines.are_in_order(block)
      and every line in block { line.is_wording() and typed_lines.has(line) }
  })
    and (every index, block in found {
      every earlier in 0..index {
        every above in found[earlier] {
          every line in block { above.whole.end < line.whole.start }
        }
      }
    })
    and every line in typed_lines {
      if line.is_wording() {
        any block in found { block.has(line) }
      }
    }
}

// Groups the lines by question. One starts after a blank line or a divider, or at a number that
// follows choices.
pub fn blocks(typed_lines: [Line]) -> List<List<Line>> {
  proved require lines.are_in_order(typed_lines)
  claim groups_the_wording(result, typed_lines)

  var found = List<List<Line>>(), is_open = false, is_after_blank = false, has_choices = false
  for at, line in typed_lines {
    invariant groups_the_wording(found, typed_lines[..at])

    if line.is_divider() { is_open = false }
    if line.label is :blank { is_after_blank = true }
    if not line.is_wording() { continue }

    is_choice = is_choice_label(line.label)
    is_next_number = has_choices and line.label is :number(_)
    if not is_open or is_next_number or (is_after_blank and not is_choice) {
      found.push([])
      is_open = true
      has_choices = false
    }

    found[found.size - 1].push(line)
    has_choices = has_choices or is_choice
    is_after_blank = false
  }

  found
}

pub fn read_block(text: Str, block: [Line]) -> QuestionSource {
  claim result.span == span_of(block)
  claim every choice in result.choices {
    every line in choice.lines { block.has(line) }
  }

  var source = QuestionSource { span: span_of(block) }
  source.lines.reserve(block.size)
  if block[0].label is :number(number) { source.number = number }

  // Looking for A first lets a stem have a list of its own, such as "I." and "II.".
  first_labeled = block.find_where(line => line.label is :lettered(0))
    else block.find_where(line => line.label is :lettered(_))
    else block.find_where(line => line.label is :bullet)
  stem_size = first_labeled else 1

  // Among lettered choices, a dash doesn't begin another one.
  is_lettered = block.any(line => line.label is :lettered(_))
  for index, line in block {
    has_label = if is_lettered { line.label is :lettered(_) } else { line.label is :bullet }
    read_as = if index < stem_size {
      source.add_to_stem(text, line, is_first: index == 0)
    } else if first_labeled is none or has_label {
      source.add_choice(text, line)
    } else {
      source.continue_choice(text, line)
    }

    source.lines.push(ReadLine { line, read_as })
  }

  source
}

fn QuestionSource.add_to_stem(edit self, text: Str, line: Line, is_first: Bool) -> ReadAs {
  has_number = is_first and line.label is :number(_)
  pieces: List<Span> = if has_number { [line.body] } else { line.content_without_star(text) }
  for at, piece in pieces {
    @stem.add(text, piece, if at == 0 { "\n" } else { " " })
  }

  :stem
}

fn QuestionSource.add_choice(edit self, text: Str, line: Line) -> ReadAs {
  position = @choices.size
  if position == max_choices { return :extra_choice }

  var passage = Passage.new()
  passage.add(text, line.body, " ")
  @choices.push(ChoiceSource { passage, lines: [line] })
  :choice(position)
}

// Only an indented line continues a choice, or a line such as "Answer: B" would reach the papers.
fn QuestionSource.continue_choice(edit self, text: Str, line: Line) -> ReadAs {
  if not line.is_indented { return :stray }

  edit choice = @choices[@choices.size - 1]
  for piece in line.content_without_star(text) { choice.passage.add(text, piece, " ") }
  choice.lines.push(line)
  :continuation
}
