// Reads the typed text as a test. Any text can be read, since it's usually half written, and what's
// wrong with it is listed as problems.
part outline

import unicode
import ./clue { Place }
import ./exam { Choice, Exam, Question }
import ./instruction { Instruction }
import ./lines { Label, Line }
import ./notes
import ./passage { Passage }
import ./references
import ./wording { Span, max_choices }

pub table Fault              | message: Str {
  no_stem                    | "These choices have no question."
  too_few_choices            | "This question needs at least two choices."
  too_many_choices           | "There are no letters left after Z."
  empty_choice               | "This choice is empty."
  repeated_choice            | "This choice repeats an earlier one."
  wrong_letter               | "The letters must run A, B, C in order."
  misnumbered_with_reference | "Questions refer to each other, so their numbers must run 1, 2, 3."
  misnumbered_with_note      | "A note keeps the questions in order, so their numbers must run 1, 2, 3."
  stray_line                 | "Give this line a letter, indent it, or put a blank line above it."
  overhanging_line           | "Join this line to the line above, or remove its indent."
  numbered_choice            | "Use letters for choices, and a blank line between questions."
  late_number                | "Remove the line above this one, or make it a title or a note."
  stray_star                 | "A star belongs on a choice."
  inner_star                 | "Put the star at the start or the end of the choice."
  trailing_note              | "Put the note on its own line."
  shared_note                | "Put a blank line between “// any one counts” and the question that it isn't for."
  no_star                    | "Star the correct choice."
  all_starred                | "Every choice is starred."
  wrong_star_count           | "Star as many choices as the question asks for."
  several_stars              | "Several choices are starred. Add “Select all that apply” to the question, or the note “// any one counts”."
  empty_heading              | "This heading has no words."
  unused_heading             | "This heading has no questions."
  empty_scenario             | "This scenario has no words."
  unused_scenario            | "This scenario has no questions."
  stray_end                  | "There's no scenario for this line to end."
}

// `offset` is the start of the line that's at fault.
pub data Problem { fault: Fault, offset: Size }

pub data ChoiceSource { passage: Passage, lines: List<Line> }

// Where a question is in the typed text, and what's wrong with it.
pub data QuestionSource {
  span: Span,
  number: Int? = none,
  stem: Passage = Passage.new(),
  choices: List<ChoiceSource> = [],
  problems: List<Problem> = [],
}

// Only `parse` makes one, so a question can't be parted from its problems.
pub type Draft {
  pub readonly exam: Exam,
  pub readonly sources: List<QuestionSource>,
  pub readonly outline: Outline,
  pub readonly title_problem: Problem?,
} where sources.size == exam.questions.size
  claim every index, question in @exam.questions {
    if @sources[index].problems.is_empty() {
      is_fit_to_print(question, instruction.in_stem(question.stem))
    }
  }

  claim if @exam.keeps_question_order() { keeps_typed_numbers(@sources) }

// Unless there's a problem, a paper that has the questions in order gives each the number that was
// typed for it.
spec fn keeps_typed_numbers(sources: [QuestionSource]) -> Bool {
  (any source in sources { source.problems.size > 0 })
    or every index, source in sources { source.number is none or source.number == index + 1 }
}

// A student can answer the question as it's asked, and its key can tell right from wrong.
pub spec fn is_fit_to_print(question: Question, asked: Instruction) -> Bool {
  can_be_keyed(question, asked) and every position, choice in question.choices {
    choice.text.size > 0
      and every earlier in 0..position { question.choices[earlier].text != choice.text }
  }
}

pub spec fn can_be_keyed(question: Question, asked: Instruction) -> Bool {
  (stars, choices) = (question.choices.count(choice => choice.is_correct), question.choices.size)
  question.stem.size > 0 and choices >= 2 and match asked {
    :pick_one => stars == 1 or (1 < stars < choices and question.any_one_counts)
    :pick_exactly(count) => stars == count and stars < choices
    :pick_all_that_apply => stars >= 1
  }
}

pub fn ChoiceSource.is_starred(self) -> Bool { @lines.any(line => line.is_starred()) }

pub fn ChoiceSource.span(self) -> Span { span_of(@lines) }

fn span_of(block: [Line]) -> Span {
  Span { start: block[0].whole.start, end: block[block.size - 1].whole.end }
}

// Returns what to type in place of this choice's span to star it, or to take its star away.
pub fn ChoiceSource.with_star_toggled(self, text: Str) -> Text {
  var toggled = Text(@span().of(text))
  start = @span().start
  if not @is_starred() { toggled.insert(@lines[0].content.start - start, "*") }
  for line in reverse @lines {
    if not line.is_starred() { continue }
    toggled =
      toggled[..line.whole.start - start] + line.unstarred(text) + toggled[line.whole.end - start..]
  }

  toggled
}

pub fn Draft.passage(self, place: Place) -> read Passage {
  match place {
    :question(index, :stem) => @sources[index].stem
    :question(index, :choice(position)) => @sources[index].choices[position].passage
    :scenario(index) => @outline.scenarios[index]
  }
}

// A problem that two questions share is listed once.
pub fn Draft.problems(self) -> List<Problem> {
  var found = @outline.problems() + Set.of(@sources.flat_map(source => source.problems)).keys()
  if @title_problem is some(problem) { found.insert(0, problem) }
  found
}

pub fn Draft.is_ready(self) -> Bool {
  @title_problem is none
    and @outline.dividers.all(divider => divider.problems.is_empty())
    and not @sources.is_empty()
    and @sources.all(source => source.problems.is_empty())
}

// Returns the last question that starts at or before this offset.
pub fn Draft.question_at(self, offset: Size) -> Size? {
  Size.of(@sources.partition_point(source => source.span.start <= offset) - 1)
}

// Returns the last divider that starts at or before this offset, unless a question has since begun.
pub fn Draft.divider_at(self, offset: Size) -> read Divider? {
  divider = try @outline.divider_above(offset)
  if @question_at(offset) is some(index) and @sources[index].span.start > divider.span.start {
    return none
  }

  divider
}

pub fn Draft.choice_at(self, offset: Size) -> ChoiceSource? {
  source = @sources[try @question_at(offset)]
  source.choices.first_where(choice => choice.span().start <= offset <= choice.span().end)
}

// Each choice comes from lines of wording within the question's span, and is starred if one is.
spec fn is_read_from(question: Question, source: QuestionSource, typed_lines: [Line]) -> Bool {
  question.stem == source.stem.text
    and question.choices.size == source.choices.size
    and every position, choice in source.choices {
      question.choices[position].text == choice.passage.text
        and question.choices[position].is_correct
          == (any line in choice.lines { line.is_starred() })
        and every line in choice.lines {
          typed_lines.has(line)
            and line.is_wording()
            and source.span.start <= line.whole.start
            and line.whole.end <= source.span.end
        }
    }
}

spec fn has_own_notes(questions: [Question], spans: [Span], typed_lines: [Line]) -> Bool {
  questions.size == spans.size and every index, question in questions {
    question.any_one_counts
        == notes.has(typed_lines, spans, spans[index], :any_one_counts, :keep_order)
      and question.keeps_order
        == notes.has(typed_lines, spans, spans[index], :keep_order, :any_one_counts)
  }
}

pub fn parse(text: Str) -> Draft {
  // A question that's fit to print accepts one choice or another only if the instructor said so.
  claim every index, question in result.exam.questions {
    if result.sources[index].problems.is_empty() and question.has_alternatives() {
      question.any_one_counts
    }
  }

  // Nor could that note have been meant for another question.
  claim every index, source in result.sources {
    if source.problems.is_empty() {
      not notes.shares(
        lines.split(text),
        result.sources.map(each => each.span),
        index,
        :any_one_counts,
        :keep_order,
      )
    }
  }

  // Each question has its own stars and its own notes, and nobody else's.
  claim every index, question in result.exam.questions {
    is_read_from(question, result.sources[index], lines.split(text))
  }

  claim has_own_notes(
    result.exam.questions,
    result.sources.map(source => source.span),
    lines.split(text),
  )

  claim result.exam.keeps_order
    == (any line in lines.split(text) { line.label is :note(:keep_question_order) })

  claim every index, question in result.exam.questions {
    question.is_cited
      == references.cited_questions(result.exam.wordings(), result.exam.scenarios).has(index)
  }

  typed_lines = lines.split(text)
  (title, title_problem) = read_title(text, typed_lines)
  outline = read_outline(text, typed_lines)
  var (questions, sources) = read_questions(text, typed_lines, outline)
  keeps_order = typed_lines.any(line => line.label is :note(:keep_question_order))
  var whole_test = Exam {
    title,
    questions,
    headings: outline.headings,
    scenarios: outline.scenarios.map(passage => passage.text),
    keeps_order,
  }

  whole_test.mark_cited()
  spec spans = sources.map(source => source.span)
  check_indents(text, typed_lines, edit sources)
  check_numbers(whole_test, edit sources)
  prove spans == sources.map(source => source.span)
  Draft { exam: whole_test, sources, outline, title_problem }
}

// Returns the title's words, and any problem with it.
fn read_title(text: Str, typed_lines: [Line]) -> (Text, Problem?) {
  line = typed_lines.first_where(each => each.label is :title) else return ("", none)
  (line.content.of(text).trim_prefix("#").trim(), trailing_note_problem(line))
}

fn trailing_note_problem(line: Line) -> Problem? {
  line.trailing_note.map(_ => Problem { fault: :trailing_note, offset: line.whole.start })
}

fn read_questions(
  text: Str,
  typed_lines: [Line],
  outline: Outline,
) -> (List<Question>, List<QuestionSource>) {
  proved require lines.are_in_order(typed_lines)
  claim has_own_notes(result.0, result.1.map(source => source.span), typed_lines)
  claim every index, question in result.0 { is_read_from(question, result.1[index], typed_lines) }
  claim every index, question in result.0 {
    if result.1[index].problems.is_empty() {
      is_fit_to_print(question, instruction.in_stem(question.stem))
    }
  }

  claim every index, source in result.1 {
    if source.problems.is_empty() {
      not notes.shares(
        typed_lines,
        result.1.map(each => each.span),
        index,
        :any_one_counts,
        :keep_order,
      )
    }
  }

  found = blocks(typed_lines)
  spans = found.map(block => span_of(block))
  keep_order = notes.find(typed_lines, spans, :keep_order, partner: :any_one_counts)
  any_one_counts = notes.find(typed_lines, spans, :any_one_counts, partner: :keep_order)
  shared_notes = notes.find_shared(typed_lines, spans, :any_one_counts, partner: :keep_order)
  var questions = List<Question>(), sources = List<QuestionSource>()
  for index, block in found {
    invariant questions.size == index and sources.size == index
    invariant every at, question in questions {
      sources[at].span == spans[at]
        and question.keeps_order == keep_order[at]
        and question.any_one_counts == any_one_counts[at]
        and sources[at].problems.size >= shared_notes[at].size
    }

    var source = read_block(text, block)
    source.problems += shared_notes[index].map(line => Problem {
      fault: :shared_note,
      offset: line.whole.start,
    })

    divider = outline.divider_above(source.span.start)
    question = Question {
      stem: source.stem.text,
      choices: source.choices.map(choice => Choice {
        text: choice.passage.text,
        is_correct: choice.is_starred(),
      }),
      keeps_order: keep_order[index],
      any_one_counts: any_one_counts[index],
      section: divider?.section else 0,
      scenario: divider?.scenario(),
    }

    prove every line in block {
      typed_lines.has(line)
        and line.is_wording()
        and source.span.start <= line.whole.start
        and line.whole.end <= source.span.end
    }

    prove is_read_from(question, source, typed_lines)
    source.check(question)
    questions.push(question)
    sources.push(source)
  }

  prove sources.map(source => source.span) == spans
  (questions, sources)
}

spec fn only_adds_problems(before: [QuestionSource], after: [QuestionSource]) -> Bool {
  before.size == after.size and every index, source in after {
    source.problems.size >= before[index].problems.size
      and source == QuestionSource { ..before[index], problems: source.problems }
  }
}

// An indented "E. coli" may go on with the choice above, or begin another. It's read as another
// either way, since a star moves the columns and mustn't change what the guesser reads.
fn check_indents(text: Str, typed_lines: [Line], edit sources: [QuestionSource]) {
  claim only_adds_problems(old sources, sources)

  // Each goes ahead of its question's other problems, since it may be their cause.
  for (index, offset) in reverse find_overhangs(text, typed_lines, sources) {
    sources[index].problems.insert(0, Problem { fault: :overhanging_line, offset })
  }
}

// Returns the question and the offset of each line that has a letter or a number, and is indented
// as if it continued a lettered choice.
fn find_overhangs(text: Str, typed_lines: [Line], sources: [QuestionSource]) -> List<(Size, Size)> {
  var found = List<(Size, Size)>(), index = 0, open_choice: Line? = none
  for line in typed_lines {
    if line.label is :blank or line.is_divider() { open_choice = none }
    if line.label is not :lettered(_) | :number(_) { continue }

    while sources[index].span.end < line.whole.end { index += 1 }
    if open_choice is some(above) and line.overhangs(above, text) {
      found.push((index, line.whole.start))
    }

    // A stem may have letters of its own.
    is_choice = sources[index].choices.any(choice => choice.lines[0].whole == line.whole)
    open_choice = if is_choice and line.label is :lettered(_) { line } else { none }
  }

  found
}

// A paper numbers its questions afresh, which is harmless unless one of them may refer to another.
fn check_numbers(whole_test: Exam, edit sources: [QuestionSource]) {
  claim if whole_test.keeps_question_order() { keeps_typed_numbers(sources) }
  claim only_adds_problems(old sources, sources)

  for index, source in sources {
    if source.number is some(number) and number != index + 1 {
      if whole_test.keeps_question_order() {
        fault = if whole_test.keeps_order {
          Fault.misnumbered_with_note
        } else {
          Fault.misnumbered_with_reference
        }

        sources[index].problems.push(Problem { fault, offset: source.span.start })
      }

      return
    }
  }
}

fn is_choice_label(label: Label) -> Bool { label is :lettered(_) | :bullet }

// The blocks have every line of wording once and in order, and have no note.
spec fn groups_the_wording(found: [List<Line>], typed_lines: [Line]) -> Bool {
  (every block in found {
    block.size > 0
      and lines.are_in_order(block)
      and every line in block { line.is_wording() and typed_lines.has(line) }
  })
    and (every index, block in found {
      every earlier in 0..index {
        every above in found[earlier] {
          every line in block { above.whole.end < line.whole.start }
        }
      }
    })
    and every line in typed_lines {
      if line.is_wording() {
        any block in found { block.has(line) }
      }
    }
}

// Groups the lines by question. One starts after a blank line or a divider, or at a number that
// follows choices.
fn blocks(typed_lines: [Line]) -> List<List<Line>> {
  proved require lines.are_in_order(typed_lines)
  claim groups_the_wording(result, typed_lines)

  var found = List<List<Line>>(), is_open = false, is_after_blank = false, has_choices = false
  for at, line in typed_lines {
    invariant groups_the_wording(found, typed_lines[..at])

    if line.is_divider() { is_open = false }
    if line.label is :blank { is_after_blank = true }
    if not line.is_wording() { continue }

    is_choice = is_choice_label(line.label)
    is_next_number = has_choices and line.label is :number(_)
    if not is_open or is_next_number or (is_after_blank and not is_choice) {
      found.push([])
      is_open = true
      has_choices = false
    }

    found[found.size - 1].push(line)
    has_choices = has_choices or is_choice
    is_after_blank = false
  }

  found
}

fn read_block(text: Str, block: [Line]) -> QuestionSource {
  claim result.span == span_of(block)
  claim every choice in result.choices {
    every line in choice.lines { block.has(line) }
  }

  var source = QuestionSource { span: span_of(block) }
  source.problems = block.filter_map(line => trailing_note_problem(line))
  if block[0].label is :number(number) { source.number = number }

  // Looking for A first lets a stem have a list of its own, such as "I." and "II.".
  first_labeled = block.find_where(line => line.label is :lettered(0))
    else block.find_where(line => line.label is :lettered(_))
    else block.find_where(line => line.label is :bullet)
  stem_size = first_labeled else 1

  for index, line in block[..stem_size] {
    has_number = index == 0 and line.label is :number(_)
    pieces: List<Span> = if has_number { [line.body] } else { line.content_without_star(text) }
    for at, piece in pieces {
      source.stem.add(text, piece, if at == 0 { "\n" } else { " " })
    }

    if line.is_starred() { source.report(:stray_star, line) }
  }

  // A single number further down is the question's own, under a heading. Several are a list.
  numbered = block[..stem_size].filter(line => line.label is :number(_))
  if source.number is none and numbered.size == 1 { source.report(:late_number, numbered[0]) }

  // Among lettered choices, a dash doesn't begin another one.
  is_lettered = block.any(line => line.label is :lettered(_))
  for line in block[stem_size..] {
    has_label = if is_lettered { line.label is :lettered(_) } else { line.label is :bullet }
    if first_labeled is none or has_label {
      source.add_choice(text, line)
    } else {
      source.continue_choice(text, line)
    }
  }

  source
}

fn QuestionSource.report(edit self, fault: Fault, line: Line) {
  @problems.push(Problem { fault, offset: line.whole.start })
}

fn QuestionSource.add_choice(edit self, text: Str, line: Line) {
  if @choices.size == max_choices { return @report(:too_many_choices, line) }
  if line.label is :number(_) { @report(:numbered_choice, line) }

  // A paper goes by position, so after a wrong letter, "Both A and B" would mean something else.
  if line.label is :lettered(position) and position != @choices.size {
    @report(:wrong_letter, line)
  }

  var passage = Passage.new()
  passage.add(text, line.body, " ")
  @choices.push(ChoiceSource { passage, lines: [line] })
}

// Only an indented line continues a choice, or a line such as "Answer: B" would reach the papers.
fn QuestionSource.continue_choice(edit self, text: Str, line: Line) {
  if not line.is_indented or line.has_leading_star { @report(:stray_line, line) }
  if not line.is_indented { return }

  edit choice = @choices[@choices.size - 1]
  for piece in line.content_without_star(text) { choice.passage.add(text, piece, " ") }
  choice.lines.push(line)
}

fn QuestionSource.check(edit self, question: Question) {
  claim @problems.size >= old @problems.size
  claim if @problems.is_empty() and question.has_alternatives() { question.any_one_counts }
  claim if @problems.is_empty() {
    is_fit_to_print(question, instruction.in_stem(question.stem))
  }

  if whole_question_fault(question) is some(fault) {
    @problems.insert(0, Problem { fault, offset: @span.start })
  }

  // A paper has one space between words, however many were typed, and doesn't show how an accent is
  // encoded.
  printed_words = question.choices.map(choice => unicode.words(unicode.nfc(choice.text)).join(" "))
  for position, choice in question.choices {
    line = @choices[position].lines[0]
    if choice.text.is_empty() {
      @report(:empty_choice, line)
    } else if printed_words[..position].has(printed_words[position]) {
      @report(:repeated_choice, line)
    } else if has_inner_star(choice.text) {
      @report(:inner_star, line)
    }
  }
}

// A star that clings to one word, as in "Heat* (mostly)", may be meant to mark the answer. It would
// be left off the key, and shown to the guesser and the class. One as in "2 * Q" is just wording.
fn has_inner_star(text: Str) -> Bool {
  unicode.words(text).any(word => {
    bare = unicode.trim_where(word, is_punctuation)
    (word != "*" and (bare.starts_with("*") or bare.ends_with("*")))
      or ["*.", "*,", "*;", "*:", "*)", "*]"].any(ending => word.contains(ending))
  })
}

fn is_punctuation(char: Char) -> Bool {
  char is '.' | ',' | ';' | ':' | '!' | '?' | '…' | '(' | ')' | '[' | ']' | '"' | '“' | '”' | '\''
    | '‘' | '’'
}

fn whole_question_fault(question: Question) -> Fault? {
  claim (result is none) == can_be_keyed(question, instruction.in_stem(question.stem))

  if question.stem.is_empty() { return :no_stem }
  if question.choices.size < 2 { return :too_few_choices }
  if question.correct_count() == 0 { return :no_star }
  match instruction.in_stem(question.stem) {
    :pick_all_that_apply => none
    :pick_exactly(count) if question.correct_count() != count => :wrong_star_count
    _ if question.correct_count() == question.choices.size => :all_starred
    _ if question.has_alternatives() and not question.any_one_counts => :several_stars
    else => none
  }
}
