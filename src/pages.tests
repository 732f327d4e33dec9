// Reads printed papers and keys as a student and a grader would, and compares them with what was
// typed. Nothing here calls the program's own code.
import ./outline_generator { Home, TypedTest }
import ./question_generator { Typed }

data PrintedQuestion { stem: Text, choices: List<Text> = [] }

// `number` is the question's number in the editor.
data KeyEntry { letters: Text, answers: Text, number: Int }

const alphabet = "ABCDEFGHIJKLMNOPQRSTUVWXYZ"

fn letter_at(position: Int) -> Str { alphabet[position..position + 1] }

fn on_one_line(text: Str) -> Text { text.words().list().join(" ") }

// Returns what follows each label, with the rows under it. A row is labeled if it begins as
// `label_at` says that the next one should.
fn labeled(rows: [Str], label_at: fn(Int) -> Text) -> List<List<Str>> {
  var items = List<List<Str>>()
  for row in rows {
    if row.trim_start().strip_prefix(label_at(items.size)) is some(rest) {
      items.push([rest])
    } else if not items.is_empty() {
      items[items.size - 1].push(row)
    }
  }

  items
}

fn questions_on(page: Str) -> List<PrintedQuestion> {
  labeled(page.lines(), index => "{index + 1}. ").map(rows => {
    choices = labeled(rows, position => "{letter_at(position)}. ")
    PrintedQuestion {
      stem: on_one_line(rows[..rows.size - choices.sum(choice => choice.size)].join(" ")),
      choices: choices.map(choice => on_one_line(choice.join(" "))),
    }
  })
}

fn entries_on(key: Str) -> List<KeyEntry> {
  labeled(key.lines(), index => "{index + 1}. ").map(rows => {
    entry = on_one_line(rows.join(" "))
    (letters, some(rest)) = entry.cut_text(" [") else panic("no answers in {entry}")
    (answers, some(ending)) = rest.cut_text("] (question ") else panic("no number in {entry}")
    KeyEntry { letters, answers, number: ending.cut(' ').0.to_int() else panic("no number") }
  })
}

// Returns a row such as "w | x | y: B" for each question, in the paper's order.
pub fn choices_and_letters(page: Str, key: Str) -> List<Text> {
  (printed, entries) = (questions_on(page), entries_on(key))
  List.filled_by(printed.size, at => "{printed[at].choices.join(" | ")}: {entries[at].letters}")
}

// What a choice says, with each reference replaced by the choices that it points to.
fn meaning(choices: [Text], position: Int) -> Text {
  others = match choices[position] {
    "All of the above" | "None of the above" => choices[..position].sorted()
    "Both A and C" => [0, 2].filter_map(at => choices.get(at).map(text => Text(text)))
    "Same as the previous answer" => copy choices[..position].last_items(1)
    else => []
  }

  "{choices[position]} {others}"
}

// Returns the positions on the paper of the choices that were starred.
fn expect_as_typed(typed: Typed, printed: PrintedQuestion, entry: KeyEntry) -> List<Int> {
  (texts, stars) = (typed.wording().choices, typed.stars())
  expect printed.stem == on_one_line(typed.wording().stem)
  expect List.filled_by(printed.choices.size, at => meaning(printed.choices, at)).sorted()
    == List.filled_by(texts.size, at => meaning(texts, at)).sorted()

  starred = List
    .filled_by(texts.size, at => Int(at))
    .filter(at => stars[texts.find(printed.choices[at]) else panic("it's one of those typed")])
  separator = if typed.stem is :several | :choose_two { " and " } else { " or " }
  expect entry.letters == starred.map(at => letter_at(at)).join(separator)
  expect entry.answers == starred.map(at => printed.choices[at]).join(" / ")
  starred
}

// A choice that names others holds them in place, so such a question is passed over.
fn expect_amounts_in_order(typed: [Text], printed: [Text]) {
  if typed.any(text => text is "Both A and C" | "Same as the previous answer") { return }
  for side in printed.split_where(text => text.ends_with(" of the above")) {
    expect question_generator.are_in_order(typed, side.filter_map(text => typed.find(text)))
  }
}

// Expects each question once, with its own choices, and a key that marks just the starred ones.
pub fn expect_paper_and_key(questions: [Typed], page: Str, key: Str) {
  (printed, entries) = (questions_on(page), entries_on(key))
  expect not page.has('*') and not page.contains("//") and printed.size == questions.size
  expect entries.map(entry => entry.number).sorted()
    == List.filled_by(questions.size, index => index + 1)

  in_order = question_generator.with_note(questions, :keep_order)
  var counts = List.filled(printed.map(question => question.choices.size).max() else 0, 0)
  for index, entry in entries {
    (typed, shown) = (questions[entry.number - 1], printed[index])
    for position in expect_as_typed(typed, shown, entry) { counts[position] += 1 }
    if typed.stem is :names_choice or in_order.has(entry.number - 1) {
      expect shown.choices == typed.wording().choices
    } else {
      expect_amounts_in_order(typed.wording().choices, shown.choices)
    }
  }

  tally = List.filled_by(counts.size, position => "{letter_at(position)} {counts[position]}")
  expect key.ends_with("\nCorrect letters: {tally.join(", ")}\n")
}

// Returns the rows that should come between the question before `index` and its own.
fn rows_above(homes: [Home], index: Size, has_scenarios: Bool) -> List<Text> {
  (home, before) = (homes[index], homes.get(index - 1) else Home {})
  var rows = List<Text>()
  if home.heading is some(heading) and before.heading != heading { rows.push(heading) }
  if has_scenarios and home.scenario is some(text) and before.scenario != text {
    numbers =
      List.filled_by(homes.size, at => at + 1).filter(number => homes[number - 1].scenario == text)
    rows.push(match numbers {
      [only] => "Question {only} refers to this scenario:"
      [first, second] => "Questions {first} and {second} refer to this scenario:"
      else => "Questions {numbers[0]} to {numbers[numbers.size - 1]} refer to this scenario:"
    })

    rows.append(text.filter(row => not row.is_empty()))
  }

  rows
}

// Expects the right headings and scenarios above each question, and returns the page without them.
fn without_outline(page: Str, homes: [Home], is_paper: Bool) -> Text {
  var rest = "", above = List<Text>(), index = 0
  for row in page.lines() {
    if row.trim_start().starts_with("{index + 1}. ") {
      expect above == rows_above(homes, index, has_scenarios: is_paper)
      above.clear()
      index += 1
    } else if not ["Form", "Name", "ANSWER", "Correct", " "].any(start => row.starts_with(start))
        and not row.is_empty() {
      above.push(row)
      continue
    }

    rest.add("{row}\n")
  }

  expect above == [] and index == homes.size
  rest
}

// Expects all that, and each question in its own section, and each scenario once, directly above
// exactly its own questions, in order.
pub fn expect_outlined_paper_and_key(typed: TypedTest, page: Str, key: Str) {
  numbers = entries_on(key).map(entry => entry.number)
  homes = numbers.map(number => typed.homes[number - 1])
  expect homes.map(home => home.heading) == typed.homes.map(home => home.heading)
  for index, home in homes {
    if home.scenario is not none and typed.homes.get(numbers[index]) == home {
      expect numbers.get(index + 1) == numbers[index] + 1
    }
  }

  expect_paper_and_key(
    typed.questions,
    without_outline(page, homes, is_paper: true),
    without_outline(key, homes, is_paper: false),
  )
}
