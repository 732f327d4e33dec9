// Judges a test that has been read. Every reason for a "!" in the margin is here.
import unicode
import ./exam { Exam, Question }
import ./instruction { Instruction }
import ./lines { Line }
import ./notes
import ./outline { Outline }
import ./question_source { QuestionSource, ReadLine }

pub table Fault              | message: Str {
  no_stem                    | "These choices have no question."
  too_few_choices            | "This question needs at least two choices."
  too_many_choices           | "There are no letters left after Z."
  empty_choice               | "This choice is empty."
  repeated_choice            | "This choice repeats an earlier one."
  wrong_letter               | "The letters must run A, B, C in order."
  misnumbered_with_reference | "Questions refer to each other, so their numbers must run 1, 2, 3."
  misnumbered_with_note      | "A note keeps the questions in order, so their numbers must run 1, 2, 3."
  stray_line                 | "Give this line a letter, indent it, or put a blank line above it."
  overhanging_line           | "Join this line to the line above, or remove its indent."
  numbered_choice            | "Use letters for choices, and a blank line between questions."
  late_number                | "Remove the line above this one, or make it a title or a note."
  stray_star                 | "A star belongs on a choice."
  inner_star                 | "Put the star at the start or the end of the choice."
  trailing_note              | "Put the note on its own line."
  shared_note                | "Put a blank line between “// any one counts” and the question that it isn't for."
  no_star                    | "Star the correct choice."
  all_starred                | "Every choice is starred."
  wrong_star_count           | "Star as many choices as the question asks for."
  several_stars              | "Several choices are starred. Add “Select all that apply” to the question, or the note “// any one counts”."
  empty_heading              | "This heading has no words."
  unused_heading             | "This heading has no questions."
  empty_scenario             | "This scenario has no words."
  unused_scenario            | "This scenario has no questions."
  stray_end                  | "There's no scenario for this line to end."
}

// `offset` is the start of the line that's at fault.
pub data Problem { fault: Fault, offset: Size }

fn Problem.on(line: Line, fault: Fault) -> Problem { Problem { fault, offset: line.whole.start } }

// What a problem belongs to. Only a question's problems take anything out of the score.
pub type Subject = title | divider(Size) | question(Size)

// Each subject that has a problem, in the order that an export names them.
pub type Problems { by_subject: Map<Subject, List<Problem>> = Map() }
  claim every _, own in @by_subject { own.size > 0 }

fn Problems.add(edit self, subject: Subject, take found: List<Problem>) {
  if not found.is_empty() { @by_subject[subject] = found }
}

pub fn Problems.is_empty(self) -> Bool {
  claim result == every subject: Subject { @of(subject).size == 0 }

  @by_subject.is_empty()
}

pub fn Problems.subjects(self) -> List<Subject> { @by_subject.keys() }

pub fn Problems.of(self, subject: Subject) -> [Problem] { @by_subject.get(subject) else [] }

// A note that two questions share is listed once. No other problem has two subjects.
pub fn Problems.all(self) -> List<Problem> {
  var found = List<Problem>(), shared_notes = Set<Size>()
  for _, own in @by_subject {
    for problem in own {
      if problem.fault is :shared_note and not shared_notes.add(problem.offset) { continue }
      found.push(problem)
    }
  }

  found
}

// A student can answer the question as it's asked, and its key can tell right from wrong.
pub spec fn is_fit_to_print(question: Question, asked: Instruction) -> Bool {
  can_be_keyed(question, asked) and has_distinct_choices(question)
}

spec fn has_distinct_choices(question: Question) -> Bool {
  every position, choice in question.choices {
    choice.text.size > 0
      and every earlier in 0..position { question.choices[earlier].text != choice.text }
  }
}

pub spec fn can_be_keyed(question: Question, asked: Instruction) -> Bool {
  (stars, choices) = (question.choices.count(choice => choice.is_correct), question.choices.size)
  question.stem.size > 0 and choices >= 2 and match asked {
    :pick_one => stars == 1 or (1 < stars < choices and question.any_one_counts)
    :pick_exactly(count) => stars == count and stars < choices
    :pick_all_that_apply => stars >= 1
  }
}

// Unless a question has a problem, a paper that has the questions in order gives each the number
// that was typed for it.
pub spec fn keeps_typed_numbers(sources: [QuestionSource], found: Problems) -> Bool {
  (any index in 0..sources.size { found.of(:question(index)).size > 0 })
    or every index, source in sources { source.number is none or source.number == index + 1 }
}

// An export names the first problem that's added here.
pub fn find(
  text: Str,
  typed_lines: [Line],
  exam: Exam,
  outline: Outline,
  sources: [QuestionSource],
) -> Problems {
  spec own_spans = sources.map(source => source.span)
  proved require lines.are_in_order(typed_lines)
    and notes.are_whole_questions(typed_lines, own_spans)
  proved require sources.size == exam.questions.size
  claim every index, question in exam.questions {
    if result.of(:question(index)).is_empty() {
      is_fit_to_print(question, instruction.in_stem(question.stem))
        and not notes.shares(typed_lines, own_spans, index, :any_one_counts, :keep_order)
    }
  }

  claim if exam.keeps_question_order() { keeps_typed_numbers(sources, result) }

  var found = Problems {}
  if outline.title_line is some(line) and trailing_note(line) is some(problem) {
    found.add(:title, [problem])
  }

  for index in 0..outline.dividers.size { found.add(:divider(index), in_divider(outline, index)) }

  spans = sources.map(source => source.span)
  shared_notes = notes.find_shared(typed_lines, spans, :any_one_counts, partner: :keep_order)
  misnumbered = first_misnumbered(sources)
  for index, source in sources {
    invariant if misnumbered is some(at) and at < index and exam.keeps_question_order() {
      found.of(:question(at)).size > 0
    }

    question = exam.questions[index]

    // An overhanging line comes first, since it may be the cause of the others.
    in_question = overhanging_lines(text, source, above: sources.get(index - 1))
      + in_whole_question(question, source)
      + source.lines.filter_map(each => trailing_note(each.line))
      + in_stem_lines(source)
      + source.lines.filter_map(each => in_layout(each))
      + shared_notes[index].map(line => Problem.on(line, :shared_note))
      + in_choices(question, source)
      + if index == misnumbered { in_wrong_number(exam, source) } else { [] }
    found.add(:question(index), in_question)
  }

  found
}

fn trailing_note(line: Line) -> Problem? {
  line.trailing_note.map(_ => Problem.on(line, :trailing_note))
}

fn stray_star(line: Line) -> Problem? {
  if line.is_starred() { Problem.on(line, :stray_star) } else { none }
}

fn in_divider(outline: Outline, index: Size) -> List<Problem> {
  divider = outline.dividers[index]
  var faults = List<Fault>()
  match divider.role {
    :heading => {
      if outline.headings[divider.section - 1].is_empty() { faults.push(:empty_heading) }
      if not divider.has_questions { faults.push(:unused_heading) }
    }
    :scenario(scenario) => {
      if outline.scenarios[scenario].text.is_blank() { faults.push(:empty_scenario) }
      if not divider.has_questions { faults.push(:unused_scenario) }
    }
    :scenario_end => if outline.dividers.get(index - 1)?.scenario() is none {
      faults.push(:stray_end)
    }
  }

  var found = faults.map(fault => Problem.on(divider.lines[0], fault))
  for line in divider.lines {
    if stray_star(line) is some(problem) { found.push(problem) }
    if trailing_note(line) is some(problem) { found.push(problem) }
  }

  found
}

// An indented "E. coli" may go on with the choice above, or begin another. It's read as another
// either way, since a star moves the columns and mustn't change what the guesser reads. An indented
// "1971." begins a question in the same way, and then that choice is in the question `above`.
fn overhanging_lines(
  text: Str,
  source: QuestionSource,
  above: read QuestionSource?,
) -> List<Problem> {
  var found = List<Problem>()
  for at, each in source.lines {
    if not has_letter_or_number(each.line) or not each.line.follows_wording { continue }
    earlier = if at == 0 and above is some(previous) {
      previous.lines[..]
    } else {
      source.lines[..at]
    }

    if open_choice(earlier) is some(choice) and each.line.overhangs(choice, text) {
      found.push(Problem.on(each.line, :overhanging_line))
    }
  }

  found
}

fn has_letter_or_number(line: Line) -> Bool { line.label is :lettered(_) | :number(_) }

// Returns the lettered choice that an indented line could continue, if it followed these lines.
fn open_choice(earlier: [ReadLine]) -> Line? {
  ReadLine { line, read_as } =
    try earlier.last_where(each => has_letter_or_number(each.line) or not each.line.follows_wording)
  if read_as is :choice(_) and line.label is :lettered(_) { line } else { none }
}

fn in_whole_question(question: Question, source: QuestionSource) -> List<Problem> {
  fault = whole_question_fault(question) else return []
  [Problem.on(source.lines[0].line, fault)]
}

fn whole_question_fault(question: Question) -> Fault? {
  claim (result is none) == can_be_keyed(question, instruction.in_stem(question.stem))

  if question.stem.is_empty() { return :no_stem }
  if question.choices.size < 2 { return :too_few_choices }
  if question.correct_count() == 0 { return :no_star }
  match instruction.in_stem(question.stem) {
    :pick_all_that_apply => none
    :pick_exactly(count) if question.correct_count() != count => :wrong_star_count
    _ if question.correct_count() == question.choices.size => :all_starred
    _ if question.has_alternatives() and not question.any_one_counts => :several_stars
    else => none
  }
}

fn in_stem_lines(source: QuestionSource) -> List<Problem> {
  stem = source.lines[..source.lines.count(each => each.read_as is :stem)]
  var found = stem.filter_map(each => stray_star(each.line))

  // A single number further down is the question's own, under a heading. Several are a list.
  if source.number is none and stem.filter(each => each.line.label is :number(_)) is [only] {
    found.push(Problem.on(only.line, :late_number))
  }

  found
}

// Judges a line's label and indent. A paper goes by position, so after a wrong letter, "Both A and
// B" would mean something else.
fn in_layout(typed: ReadLine) -> Problem? {
  fault: Fault = match (typed.read_as, typed.line.label) {
    (:choice(_), :number(_)) => :numbered_choice
    (:choice(position), :lettered(letter)) if letter != position => :wrong_letter
    (:continuation, _) if typed.line.has_leading_star => :stray_line
    (:stray, _) => :stray_line
    (:extra_choice, _) => :too_many_choices
    (:stem | :choice(_) | :continuation, _) => return none
  }

  Problem.on(typed.line, fault)
}

fn in_choices(question: Question, source: QuestionSource) -> List<Problem> {
  claim if result.is_empty() { has_distinct_choices(question) }

  // A paper has one space between words, however many were typed, and doesn't show how an accent is
  // encoded.
  printed_words = question.choices.map(choice => unicode.words(unicode.nfc(choice.text)).join(" "))
  var found = List<Problem>()
  for position, choice in question.choices {
    line = source.choices[position].lines[0]
    if choice.text.is_empty() {
      found.push(Problem.on(line, :empty_choice))
    } else if printed_words[..position].has(printed_words[position]) {
      found.push(Problem.on(line, :repeated_choice))
    } else if has_inner_star(choice.text) {
      found.push(Problem.on(line, :inner_star))
    }
  }

  found
}

// A star that clings to one word, as in "Heat* (mostly)", may be meant to mark the answer. It would
// be left off the key, and shown to the guesser and the class. One as in "2 * Q" is just wording.
fn has_inner_star(text: Str) -> Bool {
  unicode.words(text).any(word => {
    bare = unicode.trim_where(word, is_punctuation)
    (word != "*" and (bare.starts_with("*") or bare.ends_with("*")))
      or ["*.", "*,", "*;", "*:", "*)", "*]"].any(ending => word.contains(ending))
  })
}

fn is_punctuation(char: Char) -> Bool {
  char is '.' | ',' | ';' | ':' | '!' | '?' | '…' | '(' | ')' | '[' | ']' | '"' | '“' | '”' | '\''
    | '‘' | '’'
}

// Returns the first question whose typed number isn't its place in the test.
fn first_misnumbered(sources: [QuestionSource]) -> Size? {
  claim match result {
    some(at) => at < sources.size
    none => every index, source in sources { source.number is none or source.number == index + 1 }
  }

  for index, source in sources {
    if source.number is some(number) and number != index + 1 { return index }
  }

  none
}

// A paper numbers its questions afresh, which is harmless unless one of them may refer to another.
fn in_wrong_number(exam: Exam, source: QuestionSource) -> List<Problem> {
  if not exam.keeps_question_order() { return [] }
  fault: Fault = if exam.has_question_order_note {
    :misnumbered_with_note
  } else {
    :misnumbered_with_reference
  }

  [Problem.on(source.lines[0].line, fault)]
}
