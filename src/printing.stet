// Lays out a paper and its answer key as plain text.
import unicode
import unicode/wrapping
import ./exam { Exam, Question }
import ./shuffled { Shuffled }
import ./wording { letter, question_numbers }

const page_columns = 78

// `form` is printed on both a paper and its key, so that they can be matched.
fn top_lines(exam: Exam, kind: Str, form: Str) -> Text {
  title = if exam.title.is_empty() { "" } else { "{exam.title}\n" }
  "{title}{kind} {form}\n\n"
}

// Returns the text after a label, with its other rows indented to match.
fn hanging(label: Str, text: Str) -> Text {
  width = F64(page_columns - label.size)
  rows = text.lines()
    .flat_map(line => wrapping.at_spaces(line, width, word => F64(unicode.display_width(word))))
  "{label}{rows.join("\n{" ".repeat(label.size)}")}\n"
}

fn number_label(index: Int, count: Int) -> Text { "{"{index + 1}".pad_start("{count}".size)}. " }

// Returns the heading that goes above the question at `index`, if it's the first of its section.
fn heading_above(exam: Exam, questions: [Shuffled], index: Size) -> Text? {
  section = questions[index].original.section
  if section == (questions.get(index - 1)?.original.section else 0) { return none }
  hanging("", exam.headings[section - 1])
}

// Returns the scenario that goes above the question at `index`, if it's the first to have it.
fn scenario_above(exam: Exam, questions: [Shuffled], index: Size) -> Text? {
  scenario = try questions[index].original.scenario
  if questions.get(index - 1)?.original.scenario == scenario { return none }

  rest = questions[index..]
  count = rest.find_where(question => question.original.scenario != scenario) else rest.size
  verb = if count == 1 { "refers" } else { "refer" }

  // Without a final line break, an empty last row would be dropped.
  rows = hanging("", "{exam.scenarios[scenario]}\n")
  "{question_numbers(index + 1, count)} {verb} to this scenario:\n{rows}"
}

pub fn paper(exam: Exam, form: Str, questions: [Shuffled]) -> Text {
  var page = top_lines(exam, "Form", form) + "Name: {"_".repeat(36)}   Date: {"_".repeat(16)}\n"
  for index, question in questions {
    if heading_above(exam, questions, index) is some(heading) { page.add("\n{heading}") }
    if scenario_above(exam, questions, index) is some(scenario) { page.add("\n{scenario}") }

    label = number_label(index, questions.size)
    page.add("\n{hanging(label, question.printed.stem)}")
    for position, choice in question.printed.choices {
      page.add(hanging("{" ".repeat(label.size)}{letter(position)}. ", choice.text))
    }
  }

  page
}

pub fn answer_key(exam: Exam, form: Str, questions: [Shuffled]) -> Text {
  var page = top_lines(exam, "ANSWER KEY for form", form)
  for index, question in questions {
    if heading_above(exam, questions, index) is some(heading) {
      page.add(if index == 0 { heading } else { "\n{heading}" })
    }

    printed = question.printed
    answers = printed.key().map(position => printed.choices[position].text).join(" / ")

    // The brackets keep an answer such as "A and C" apart from the letter to mark.
    details = "[{answers}] (question {question.number} in the editor)"
    page.add(key_entry(number_label(index, questions.size), correct_letters(printed), details))
  }

  page + "\nCorrect letters: {tally(questions)}\n"
}

// The letters wrap too, since they may fill a row. Later rows are indented as for a single letter.
fn key_entry(label: Str, letters: Str, details: Str) -> Text {
  indent = "{label}A  ".size
  var entry = Text(label), column = label.size, gap = ""
  for part in [letters, details] {
    for word in part.words() {
      width = unicode.display_width(word)
      start = column + gap.size
      if start > indent and start + width > page_columns {
        entry.add("\n{" ".repeat(indent)}{word}")
        column = indent + width
      } else {
        entry.add("{gap}{word}")
        column = start + width
      }

      gap = " "
    }

    gap = "  "
  }

  entry + "\n"
}

fn correct_letters(question: Question) -> Text {
  separator = if question.has_alternatives() { " or " } else { " and " }
  question.key().map(position => "{letter(position)}").join(separator)
}

fn tally(questions: [Shuffled]) -> Text {
  letter_count = questions.map(question => question.order.size).max() else 0
  List
    .filled_by(letter_count, position => {
      "{letter(position)} {questions.count(question => question.printed.key().has(position))}"
    })
    .join(", ")
}
