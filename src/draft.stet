// Reads the typed text as a test. Any text can be read, since it's usually half written, and
// src/problems.stet then says what's wrong with it.
import ./clue { Place }
import ./exam { Choice, Exam, Question }
import ./instruction
import ./lines { Line }
import ./notes
import ./outline { Outline }
import ./passage { Passage }
import ./problems { Problems, Subject, is_fit_to_print, keeps_typed_numbers }
import ./question_source { ChoiceSource, QuestionSource }
import ./references
import ./wording { Span }

// Only `parse` makes one, so a question can't be parted from its problems.
pub type Draft {
  pub readonly exam: Exam,
  pub readonly sources: List<QuestionSource>,
  pub readonly outline: Outline,
  pub readonly problems: Problems,
} where sources.size == exam.questions.size
  claim every index, question in @exam.questions {
    if @problems.of(:question(index)).is_empty() {
      is_fit_to_print(question, instruction.in_stem(question.stem))
    }
  }

  claim if @exam.keeps_question_order() { keeps_typed_numbers(@sources, @problems) }

pub fn Draft.passage(self, place: Place) -> read Passage {
  match place {
    :question(index, :stem) => @sources[index].stem
    :question(index, :choice(position)) => @sources[index].choices[position].passage
    :scenario(index) => @outline.scenarios[index]
  }
}

pub fn Draft.is_ready(self) -> Bool { @problems.is_empty() and not @sources.is_empty() }

// Returns the last question that starts at or before this offset.
pub fn Draft.question_at(self, offset: Size) -> Size? {
  Size.of(@sources.partition_point(source => source.span.start <= offset) - 1)
}

// Returns the last divider that starts at or before this offset, unless a question has since begun.
pub fn Draft.divider_at(self, offset: Size) -> Size? {
  divider = try @outline.divider_above(offset)
  if @question_at(offset) is some(question)
      and @sources[question].span.start > @outline.dividers[divider].start() {
    return none
  }

  divider
}

// Returns whether the line that starts here is at fault.
pub fn Draft.has_problem_at(self, offset: Size) -> Bool {
  @problems.of(@subject_at(offset)).any(problem => problem.offset == offset)
}

fn Draft.subject_at(self, offset: Size) -> Subject {
  if @divider_at(offset) is some(index) { return :divider(index) }
  if @question_at(offset) is some(index) { :question(index) } else { :title }
}

pub fn Draft.choice_at(self, offset: Size) -> ChoiceSource? {
  source = @sources[try @question_at(offset)]
  source.choices.first_where(choice => choice.span().start <= offset <= choice.span().end)
}

// Each choice comes from lines of wording within the question's span, and is starred if one is.
spec fn is_read_from(question: Question, source: QuestionSource, typed_lines: [Line]) -> Bool {
  question.stem == source.stem.text
    and question.choices.size == source.choices.size
    and every position, choice in source.choices {
      question.choices[position].text == choice.passage.text
        and question.choices[position].is_correct
          == (any line in choice.lines { line.is_starred() })
        and every line in choice.lines {
          typed_lines.has(line)
            and line.is_wording()
            and source.span.start <= line.whole.start
            and line.whole.end <= source.span.end
        }
    }
}

spec fn has_own_notes(questions: [Question], spans: [Span], typed_lines: [Line]) -> Bool {
  questions.size == spans.size and every index, question in questions {
    question.any_one_counts
        == notes.has(typed_lines, spans, spans[index], :any_one_counts, :keep_order)
      and question.has_choice_order_note
        == notes.has(typed_lines, spans, spans[index], :keep_order, :any_one_counts)
  }
}

pub fn parse(text: Str) -> Draft {
  // A question that's fit to print accepts one choice or another only if the instructor said so.
  claim every index, question in result.exam.questions {
    if result.problems.of(:question(index)).is_empty() and question.has_alternatives() {
      question.any_one_counts
    }
  }

  // Nor could that note have been meant for another question.
  claim every index in 0..result.sources.size {
    if result.problems.of(:question(index)).is_empty() {
      not notes.shares(
        lines.split(text),
        result.sources.map(each => each.span),
        index,
        :any_one_counts,
        :keep_order,
      )
    }
  }

  // Each question has its own stars and its own notes, and nobody else's.
  claim every index, question in result.exam.questions {
    is_read_from(question, result.sources[index], lines.split(text))
  }

  claim has_own_notes(
    result.exam.questions,
    result.sources.map(source => source.span),
    lines.split(text),
  )

  claim result.exam.has_question_order_note
    == (any line in lines.split(text) { line.label is :note(:keep_question_order) })

  claim every index, question in result.exam.questions {
    question.is_cited
      == references.cited_questions(result.exam.wordings(), result.exam.scenarios).has(index)
  }

  typed_lines = lines.split(text)
  outline = Outline.read(text, typed_lines)
  (questions, sources) = read_questions(text, typed_lines, outline)
  var exam = Exam {
    title: outline.title,
    questions,
    headings: outline.headings,
    scenarios: outline.scenarios.map(passage => passage.text),
    has_question_order_note: typed_lines.any(line => line.label is :note(:keep_question_order)),
  }

  exam.mark_cited()
  found = problems.find(text, typed_lines, exam, outline, sources)
  Draft { exam, sources, outline, problems: found }
}

fn read_questions(
  text: Str,
  typed_lines: [Line],
  outline: Outline,
) -> (List<Question>, List<QuestionSource>) {
  proved require lines.are_in_order(typed_lines)
  claim has_own_notes(result.0, result.1.map(source => source.span), typed_lines)
  claim every index, question in result.0 { is_read_from(question, result.1[index], typed_lines) }
  claim notes.are_whole_questions(typed_lines, result.1.map(source => source.span))

  found = question_source.blocks(typed_lines)
  spans = found.map(block => question_source.span_of(block))
  keep_order = notes.find(typed_lines, spans, :keep_order, partner: :any_one_counts)
  any_one_counts = notes.find(typed_lines, spans, :any_one_counts, partner: :keep_order)
  var questions = List<Question>(), sources = List<QuestionSource>()
  for index, block in found {
    invariant questions.size == index and sources.size == index
    invariant every at, question in questions {
      sources[at].span == spans[at]
        and question.has_choice_order_note == keep_order[at]
        and question.any_one_counts == any_one_counts[at]
    }

    source = question_source.read_block(text, block)
    (section, scenario) = outline.section_and_scenario(source.span.start)
    question = Question {
      stem: source.stem.text,
      choices: source.choices.map(choice => Choice {
        text: choice.passage.text,
        is_correct: choice.is_starred(),
      }),
      has_choice_order_note: keep_order[index],
      any_one_counts: any_one_counts[index],
      section,
      scenario,
    }

    prove every line in block {
      typed_lines.has(line)
        and line.is_wording()
        and source.span.start <= line.whole.start
        and line.whole.end <= source.span.end
    }

    prove is_read_from(question, source, typed_lines)
    questions.push(question)
    sources.push(source)
  }

  prove sources.map(source => source.span) == spans
  (questions, sources)
}
