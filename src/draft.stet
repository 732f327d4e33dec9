// Reads the typed text as a test. Any text can be read, since it's usually half written, and
// src/problems.stet then says what's wrong with it.
part outline

import ./clue { Place }
import ./exam { Choice, Exam, Question }
import ./instruction
import ./lines { Label, Line }
import ./notes
import ./passage { Passage }
import ./problems { Problems, is_fit_to_print, keeps_typed_numbers }
import ./references
import ./wording { Span, max_choices }

pub data ChoiceSource { passage: Passage, lines: List<Line> }

// What a line of a question was taken for. The last two are left out of its wording.
pub type ReadAs =
  | stem
  | choice(Size)  // the first line of the choice at this position
  | continuation  // a later line of a choice
  | stray         // a line among labeled choices that has no label and no indent
  | extra_choice  // a choice after Z

pub data ReadLine { line: Line, read_as: ReadAs }

// Where a question is in the typed text, and how its lines were read.
pub data QuestionSource {
  span: Span,
  lines: List<ReadLine> = [],
  number: Int? = none,
  stem: Passage = Passage.new(),
  choices: List<ChoiceSource> = [],
}

// Only `parse` makes one, so a question can't be parted from its problems.
pub type Draft {
  pub readonly exam: Exam,
  pub readonly sources: List<QuestionSource>,
  pub readonly outline: Outline,
  pub readonly problems: Problems,
} where sources.size == exam.questions.size
  claim every index, question in @exam.questions {
    if @problems.of(:question(index)).is_empty() {
      is_fit_to_print(question, instruction.in_stem(question.stem))
    }
  }

  claim if @exam.keeps_question_order() { keeps_typed_numbers(@sources, @problems) }

pub fn ChoiceSource.is_starred(self) -> Bool { @lines.any(line => line.is_starred()) }

pub fn ChoiceSource.span(self) -> Span { span_of(@lines) }

fn span_of(block: [Line]) -> Span {
  Span { start: block[0].whole.start, end: block[block.size - 1].whole.end }
}

// Returns what to type in place of this choice's span to star it, or to take its star away.
pub fn ChoiceSource.with_star_toggled(self, text: Str) -> Text {
  var toggled = Text(@span().of(text))
  start = @span().start
  if not @is_starred() { toggled.insert(@lines[0].content.start - start, "*") }
  for line in reverse @lines {
    if not line.is_starred() { continue }
    toggled =
      toggled[..line.whole.start - start] + line.unstarred(text) + toggled[line.whole.end - start..]
  }

  toggled
}

pub fn Draft.passage(self, place: Place) -> read Passage {
  match place {
    :question(index, :stem) => @sources[index].stem
    :question(index, :choice(position)) => @sources[index].choices[position].passage
    :scenario(index) => @outline.scenarios[index]
  }
}

pub fn Draft.is_ready(self) -> Bool { @problems.is_empty() and not @sources.is_empty() }

// Returns the last question that starts at or before this offset.
pub fn Draft.question_at(self, offset: Size) -> Size? {
  Size.of(@sources.partition_point(source => source.span.start <= offset) - 1)
}

// Returns the last divider that starts at or before this offset, unless a question has since begun.
pub fn Draft.divider_at(self, offset: Size) -> Size? {
  divider = try @outline.divider_above(offset)
  if @question_at(offset) is some(question)
      and @sources[question].span.start > @outline.dividers[divider].start() {
    return none
  }

  divider
}

pub fn Draft.choice_at(self, offset: Size) -> ChoiceSource? {
  source = @sources[try @question_at(offset)]
  source.choices.first_where(choice => choice.span().start <= offset <= choice.span().end)
}

// Each choice comes from lines of wording within the question's span, and is starred if one is.
spec fn is_read_from(question: Question, source: QuestionSource, typed_lines: [Line]) -> Bool {
  question.stem == source.stem.text
    and question.choices.size == source.choices.size
    and every position, choice in source.choices {
      question.choices[position].text == choice.passage.text
        and question.choices[position].is_correct
          == (any line in choice.lines { line.is_starred() })
        and every line in choice.lines {
          typed_lines.has(line)
            and line.is_wording()
            and source.span.start <= line.whole.start
            and line.whole.end <= source.span.end
        }
    }
}

spec fn has_own_notes(questions: [Question], spans: [Span], typed_lines: [Line]) -> Bool {
  questions.size == spans.size and every index, question in questions {
    question.any_one_counts
        == notes.has(typed_lines, spans, spans[index], :any_one_counts, :keep_order)
      and question.keeps_order
        == notes.has(typed_lines, spans, spans[index], :keep_order, :any_one_counts)
  }
}

pub fn parse(text: Str) -> Draft {
  // A question that's fit to print accepts one choice or another only if the instructor said so.
  claim every index, question in result.exam.questions {
    if result.problems.of(:question(index)).is_empty() and question.has_alternatives() {
      question.any_one_counts
    }
  }

  // Nor could that note have been meant for another question.
  claim every index in 0..result.sources.size {
    if result.problems.of(:question(index)).is_empty() {
      not notes.shares(
        lines.split(text),
        result.sources.map(each => each.span),
        index,
        :any_one_counts,
        :keep_order,
      )
    }
  }

  // Each question has its own stars and its own notes, and nobody else's.
  claim every index, question in result.exam.questions {
    is_read_from(question, result.sources[index], lines.split(text))
  }

  claim has_own_notes(
    result.exam.questions,
    result.sources.map(source => source.span),
    lines.split(text),
  )

  claim result.exam.keeps_order
    == (any line in lines.split(text) { line.label is :note(:keep_question_order) })

  claim every index, question in result.exam.questions {
    question.is_cited
      == references.cited_questions(result.exam.wordings(), result.exam.scenarios).has(index)
  }

  typed_lines = lines.split(text)
  outline = read_outline(text, typed_lines)
  (questions, sources) = read_questions(text, typed_lines, outline)
  keeps_order = typed_lines.any(line => line.label is :note(:keep_question_order))
  var whole_test = Exam {
    title: outline.title.map(line => Text(line.content.of(text).trim_prefix("#").trim())) else "",
    questions,
    headings: outline.headings,
    scenarios: outline.scenarios.map(passage => passage.text),
    keeps_order,
  }

  whole_test.mark_cited()
  found = problems.find(text, typed_lines, whole_test, outline, sources)
  Draft { exam: whole_test, sources, outline, problems: found }
}

fn read_questions(
  text: Str,
  typed_lines: [Line],
  outline: Outline,
) -> (List<Question>, List<QuestionSource>) {
  proved require lines.are_in_order(typed_lines)
  claim has_own_notes(result.0, result.1.map(source => source.span), typed_lines)
  claim every index, question in result.0 { is_read_from(question, result.1[index], typed_lines) }
  claim notes.are_whole_questions(typed_lines, result.1.map(source => source.span))

  found = blocks(typed_lines)
  spans = found.map(block => span_of(block))
  keep_order = notes.find(typed_lines, spans, :keep_order, partner: :any_one_counts)
  any_one_counts = notes.find(typed_lines, spans, :any_one_counts, partner: :keep_order)
  var questions = List<Question>(), sources = List<QuestionSource>()
  for index, block in found {
    invariant questions.size == index and sources.size == index
    invariant every at, question in questions {
      sources[at].span == spans[at]
        and question.keeps_order == keep_order[at]
        and question.any_one_counts == any_one_counts[at]
    }

    source = read_block(text, block)
    (section, scenario) = outline.section_and_scenario(source.span.start)
    question = Question {
      stem: source.stem.text,
      choices: source.choices.map(choice => Choice {
        text: choice.passage.text,
        is_correct: choice.is_starred(),
      }),
      keeps_order: keep_order[index],
      any_one_counts: any_one_counts[index],
      section,
      scenario,
    }

    prove every line in block {
      typed_lines.has(line)
        and line.is_wording()
        and source.span.start <= line.whole.start
        and line.whole.end <= source.span.end
    }

    prove is_read_from(question, source, typed_lines)
    questions.push(question)
    sources.push(source)
  }

  prove sources.map(source => source.span) == spans
  (questions, sources)
}

fn is_choice_label(label: Label) -> Bool { label is :lettered(_) | :bullet }

// The blocks have every line of wording once and in order, and have no note.
spec fn groups_the_wording(found: [List<Line>], typed_lines: [Line]) -> Bool {
  (every block in found {
    block.size > 0
      and lines.are_in_order(block)
      and every line in block { line.is_wording() and typed_lines.has(line) }
  })
    and (every index, block in found {
      every earlier in 0..index {
        every above in found[earlier] {
          every line in block { above.whole.end < line.whole.start }
        }
      }
    })
    and every line in typed_lines {
      if line.is_wording() {
        any block in found { block.has(line) }
      }
    }
}

// Groups the lines by question. One starts after a blank line or a divider, or at a number that
// follows choices.
fn blocks(typed_lines: [Line]) -> List<List<Line>> {
  proved require lines.are_in_order(typed_lines)
  claim groups_the_wording(result, typed_lines)

  var found = List<List<Line>>(), is_open = false, is_after_blank = false, has_choices = false
  for at, line in typed_lines {
    invariant groups_the_wording(found, typed_lines[..at])

    if line.is_divider() { is_open = false }
    if line.label is :blank { is_after_blank = true }
    if not line.is_wording() { continue }

    is_choice = is_choice_label(line.label)
    is_next_number = has_choices and line.label is :number(_)
    if not is_open or is_next_number or (is_after_blank and not is_choice) {
      found.push([])
      is_open = true
      has_choices = false
    }

    found[found.size - 1].push(line)
    has_choices = has_choices or is_choice
    is_after_blank = false
  }

  found
}

fn read_block(text: Str, block: [Line]) -> QuestionSource {
  claim result.span == span_of(block)
  claim every choice in result.choices {
    every line in choice.lines { block.has(line) }
  }

  var source = QuestionSource { span: span_of(block) }
  if block[0].label is :number(number) { source.number = number }

  // Looking for A first lets a stem have a list of its own, such as "I." and "II.".
  first_labeled = block.find_where(line => line.label is :lettered(0))
    else block.find_where(line => line.label is :lettered(_))
    else block.find_where(line => line.label is :bullet)
  stem_size = first_labeled else 1

  // Among lettered choices, a dash doesn't begin another one.
  is_lettered = block.any(line => line.label is :lettered(_))
  for index, line in block {
    has_label = if is_lettered { line.label is :lettered(_) } else { line.label is :bullet }
    read_as = if index < stem_size {
      source.add_to_stem(text, line, is_first: index == 0)
    } else if first_labeled is none or has_label {
      source.add_choice(text, line)
    } else {
      source.continue_choice(text, line)
    }

    source.lines.push(ReadLine { line, read_as })
  }

  source
}

fn QuestionSource.add_to_stem(edit self, text: Str, line: Line, is_first: Bool) -> ReadAs {
  has_number = is_first and line.label is :number(_)
  pieces: List<Span> = if has_number { [line.body] } else { line.content_without_star(text) }
  for at, piece in pieces {
    @stem.add(text, piece, if at == 0 { "\n" } else { " " })
  }

  :stem
}

fn QuestionSource.add_choice(edit self, text: Str, line: Line) -> ReadAs {
  position = @choices.size
  if position == max_choices { return :extra_choice }

  var passage = Passage.new()
  passage.add(text, line.body, " ")
  @choices.push(ChoiceSource { passage, lines: [line] })
  :choice(position)
}

// Only an indented line continues a choice, or a line such as "Answer: B" would reach the papers.
fn QuestionSource.continue_choice(edit self, text: Str, line: Line) -> ReadAs {
  if not line.is_indented { return :stray }

  edit choice = @choices[@choices.size - 1]
  for piece in line.content_without_star(text) { choice.passage.add(text, piece, " ") }
  choice.lines.push(line)
  :continuation
}
