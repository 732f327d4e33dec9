import ./problems { Fault }
import ./question_generator { Answer, Note, Typed, TypedChoice }

// Writes each question on one line, as "stem | choice | *correct choice".
fn summary(text: Str) -> List<Text> {
  parse(text).exam.questions.map(question => {
    choices =
      question.choices.map(choice => if choice.is_correct { "*{choice.text}" } else { choice.text })
    "{question.stem} | {choices.join(" | ")}"
  })
}

// Returns each fault with the line that it's on.
fn faults(text: Str) -> List<(Fault, Text)> {
  parse(text).problems.all().map(problem => (problem.fault, "{text[problem.offset..].cut('\n').0}"))
}

test "the usual layouts all give the same questions" {
  text = each(
    "1. Why?\nA. Heat\n*B. Smoke\n\n2. How?\n*A. Axe\nB. Saw\n",
    "1) Why?\n  a) Heat\n  b) Smoke *\n2) How?\n  a) *Axe\n  b) Saw",
    "\nWhy?\n\nA. Heat\n\nB. Smoke*\n\n\nHow?\n\nA. Axe*\n\nB. Saw\n\n",
    "Why?\n- Heat\n- *Smoke\n// Ask the chief.\n\n// New.\nHow?\n*- Axe\n- Saw",
    "Why?\nHeat\n*Smoke\n\nHow?\n*Axe\nSaw",
  )
  expect summary(text) == ["Why? | Heat | *Smoke", "How? | *Axe | Saw"]
  expect faults(text) == []
}

test "in any layout, each question has the wording and the stars that were typed" (
  questions: List<Typed>,
) {
  exam = parse(each("", "# Title\n") + question_generator.text_of(questions)).exam
  expect exam.wordings() == questions.map(question => question.wording())
  expect exam.questions.map(question => question.choices.map(choice => choice.is_correct))
    == questions.map(question => question.stars())
}

test "a heading at the top is the title" {
  expect parse("\n# Ladders\nWhy?\n*A. x\nB. y").exam.title == "Ladders"
  expect summary("# Ladders\nWhy?\n*A. x\nB. y") == ["Why? | *x | y"]
}

test "a stem may have several lines, and a list of its own" {
  text = "1. Which burn?\nI. Wood\nII. Stone\n*A. I only\nB. II only"
  expect summary(text) == ["Which burn?\nI. Wood\nII. Stone | *I only | II only"]
}

table StemLine | text: Str          | is_numbered: Bool {
  words        | "Week 3 Quiz"      | false
  numbered     | "1. Which burns?"  | true
  bracketed    | "  12) Which?"     | true
  roman        | "II. Stone"        | false
  decimal      | "2.5 inch hose"    | false
  note         | "// 3. Ask first." | false
}

test "a stem's only number has to be on its first line" (first: StemLine, later: List<StemLine>) {
  rows: List<StemLine> = [first] + later.first_items(4)
  stem = rows.filter(line => line is not :note)
  if stem.is_empty() { return }

  typed = rows.map(line => line.text).join("\n")
  before = each("", "# Title\n", "Why?\n*x\ny\n\n")
  found = faults("{before}{typed}\n{each("*A. x\nB. y", "- *x\n- y")}")
  numbered = stem.filter(line => line.is_numbered)
  if numbered.size == 1 and not stem[0].is_numbered {
    expect found == [(:late_number, numbered[0].text)]
  } else {
    expect found == []
  }
}

test "a star in a stem's own list is a problem, and isn't part of the wording" {
  line = each("- *Wood", "-* Wood", "*- Wood", "- Wood *")
  text = "Which burn?\n{line}\n*A. x\nB. y"
  expect summary(text) == ["Which burn?\n- Wood | *x | y"] and faults(text) == [(:stray_star, line)]
}

test "an indented line continues a choice, whichever line has the star" {
  text = each("Why?\nA. Heat *\n   and smoke\nB. No", "Why?\nA. Heat\n   and smoke*\nB. No")
  expect summary(text) == ["Why? | *Heat and smoke | No"] and faults(text) == []
}

test "an indented dash continues a lettered choice" {
  text = "Why?\nA. Wait\n*B. Do these:\n   - vent\n   - search"
  expect summary(text) == ["Why? | Wait | *Do these: - vent - search"] and faults(text) == []
}

table Added | opening: Str {
  words     | ""
  dash      | "- "
  bullet    | "• "
  negative  | "-"
}

test "a line with no letter never adds a choice to a lettered question" (added: Added, place: u8) {
  var typed = ["*A. x", "B. y", "C. z"].map(line => Text(line))
  var expected = typed.map(line => Text(line.last_bytes(1)))
  (at, indent) = (place % 3, each("", "  ", "\t"))
  line = "{indent}{added.opening}more"
  typed.insert(at + 1, line)
  if indent != "" { expected[at].add(" {added.opening}more") }

  text = "Why?\n{typed.join("\n")}"
  expect summary(text) == ["Why? | *{expected.join(" | ")}"]
  expect faults(text) == if indent == "" { [(Fault.stray_line, line)] } else { [] }
}

// What's typed ahead of a choice's letter or a question's number, and the columns at which the line
// and that label start.
table Margin    | text: Str      | line_column: Int | label_column: Int {
  flush         | ""             | 0                | 0
  one           | " "            | 1                | 1
  two           | "  "           | 2                | 2
  no_break      | "\u{a0}\u{a0}" | 2                | 2
  five          | "     "        | 5                | 5
  six           | "      "       | 6                | 6
  tab           | "\t"           | 4                | 4
  space_and_tab | " \t"          | 5                | 5
  star          | "*"            | 0                | 1
  star_apart    | "* "           | 0                | 2
  star_and_tab  | "*\t"          | 0                | 5
  indented_star | "  *"          | 2                | 3
}

// What comes between a choice's first line and the line that's being tried.
table Between    | text: Str       | may_continue: Bool {
  nothing        | ""              | true
  second_line    | "   and more\n" | true
  note           | "// Ask.\n"     | true
  blank          | "\n"            | false
  blank_and_note | "\n// Ask.\n"   | false
  heading        | "## Hose\n"     | false
  question       | "2. How?\n"     | false
}

fn overhanging_lines(text: Str) -> List<Text> {
  faults(text).filter(((fault, _)) => fault is :overhanging_line).map(((_, line)) => line)
}

test "a labeled line is refused just if it's two columns right of a choice that it may continue" {
  for above in Margin.all {
    for below in Margin.all {
      for between in Between.all {
        for (letter, label) in [("B.", "C."), ("b)", "s."), ("(B)", "(C)"), ("B.", "1971.")] {
          line = "{below.text}{label} z"
          is_refused = between.may_continue and below.line_column >= above.label_column + 2
          text = "Why?\nA. x\n\n{above.text}{letter} y\n{between.text}{line}"
          expect overhanging_lines(text) == if is_refused { [line] } else { [] }
        }
      }
    }
  }
}

test "a line is never refused for its indent below a stem's letter, or a choice that has none" {
  stem = each("E. coli is where?", "Which burn?\nI. Wood")
  expect faults("{stem}\n   *A. x\n   B. y") == []

  choices = each("- *x\n- y", "*x\ny")
  expect overhanging_lines("Why?\n{choices}\n   {each("*A. x\n   B. y", "2. How?")}") == []
}

// How the second line of a choice may begin.
type Start = words | dash | letter(u8) | bracketed(u8) | number(u16)

test "a choice that goes on under its own words is kept whole, or the test is refused there" (
  margin: Margin,
  start: Start,
  place: u8,
) {
  rest = match start {
    :words => "more words"
    :dash => "- more"
    :letter(at) => "{Char(u8('B' + at % 4))}. coli"
    :bracketed(at) => "({Char(u8('b' + at % 4))}) more"
    :number(number) => "{number}. Check it."
  }

  var typed = ["A. x", "B. y", "*C. z"].map(line => "{margin.text.replace("*", " ")}{line}")
  (at, line) = (place % 3, "{" ".repeat(margin.label_column + 3)}{rest}")
  typed.insert(at + 1, line)
  text = "1. Why?\n{typed.join("\n")}{each("", "\n", "\n\n")}{each("", "\n2. How?\n*A. x\nB. y")}"
  if start is :words | :dash {
    expect faults(text) == [] and parse(text).exam.questions[0].choices[at].text.ends_with(rest)
  } else {
    expect overhanging_lines(text) == [line] and not parse(text).is_ready()
  }
}

test "a star ahead of a continued line is a problem, and leaves the line in its choice" {
  line = each("*   and smoke", "*\tand smoke", "   *and smoke")
  text = "Why?\nA. Heat\n{line}\nB. No"
  expect summary(text) == ["Why? | *Heat and smoke | No"] and faults(text) == [(:stray_line, line)]
}

test "a line that gives the answer doesn't become part of a choice" {
  text = "Why?\n*A. x\nB. y\nAnswer: A"
  expect summary(text) == ["Why? | *x | y"] and faults(text) == [(:stray_line, "Answer: A")]
}

test "each problem is reported at its line" {
  expect faults("*A. x\nB. y") == [(:no_stem, "*A. x")]
  expect faults("Why?\n*A. x") == [(:too_few_choices, "Why?")]
  expect faults("Why?\nA. x\nB. y") == [(:no_star, "Why?")]
  expect faults("Why?\n* x\n* y") == [(:all_starred, "Why?")]
  expect faults("*Why?\n*A. x\nB. y") == [(:stray_star, "*Why?")]
  expect faults("Why?\n*A. x\nC. y") == [(:wrong_letter, "C. y")]
  expect faults("Why?\n*A. x\nB.") == [(:empty_choice, "B.")]
  expect faults("Why?\n*A. x\nB. x") == [(:repeated_choice, "B. x")]
  expect faults("Why?\n*x\ny\n2. How?") == [(:numbered_choice, "2. How?")]
  expect faults("Why?\n  A. x\n  B. y\n  *z") == [(:stray_line, "  *z")]
}

test "choices that would look the same on paper are repeats" {
  line = each("B. Fire  hose", "B. Fire\those", "B. Fire\u{a0}hose", "B. Fire \u{2003}hose")
  expect faults("Why?\n*A. Fire hose\n{line}") == [(:repeated_choice, line)]
  expect faults("Why?\n*A. Fire hose\nB. Firehose\nC. fire hose") == []
}

test "choices that differ only in how an accent is encoded are repeats" {
  (one, other) = each(
    ("Caf\u{e9}", "Cafe\u{301}"),
    ("Cafe\u{301}", "Caf\u{e9}"),
    ("Vi\u{1ec7}t", "Vie\u{302}\u{323}t"),
    ("q\u{307}\u{323}", "q\u{323}\u{307}"),
    ("a  caf\u{e9}", "a cafe\u{301}"),
  )
  expect faults("1. Which room?\n*A. {one}\nB. {other}\nC. Hall")
    == [(:repeated_choice, "B. {other}")]
}

test "choices that look different aren't repeats" {
  (one, other) = each(("Caf\u{e9}", "Cafe"), ("Caf\u{e9}", "Cafe\u{300}"), ("d²", "d2"))
  expect faults("1. Which room?\n*A. {one}\nB. {other}\nC. Hall") == []
}

test "a star in the middle of a choice is refused, unless it multiplies" {
  line =
    each("B. Heat*.", "B. Heat* (mostly)", "B. Heat (*)", "B. Heat*,gas", "B. Call \"Mayday*\"")
  expect faults("Why?\n*A. x\n{line}\nC. y") == [(:inner_star, line)]
  expect faults("Why?\n*A. x\nB. Do *not*\nC. y")
    == [(:several_stars, "Why?"), (:inner_star, "B. Do *not*")]
  expect faults("Why?\n*A. C * Q\nB. C*L") == []
}

test "a star that clings to a word is refused, whatever punctuation is around the word" {
  (opening, closing) = each(
    ("", "!"),
    ("", "?"),
    ("", "…"),
    ("", "\u{a0}now"),
    ("\"", "\""),
    ("“", "”"),
    ("'", "'"),
    ("‘", "’"),
    ("(", ")"),
    ("[", "]"),
    ("(“", "”)"),
  )
  line = "B. Call {opening}{each("*Mayday", "Mayday*", "**Mayday**")}{closing}"
  expect faults("Select all that apply.\n*A. x\n{line}") == [(:inner_star, line)]
}

test "a star between two terms of a formula is wording" {
  formula = each("29.7*d²*√P", "(a + b)*2", "2*(a + b)", "½*Q", "Q**2", "12\"*3", "5%*Q", "C * Q")
  expect faults("Why?\n*A. x\nB. {formula}") == []
}

test "slashes with no space beside them are wording, even ahead of a note" {
  words = each("See https://example.org", "a//b", "file:///c")
  expect summary("Why?\n*A. x\nB. {words}{each("", " // Ask.")}") == ["Why? | *x | {words}"]
  expect faults("Why?\n*A. x\nB. {words}") == []
}

expect faults("Why?\n*A. x\nB. http://") == []
expect summary("Why?\n*A. x\nB. http:// // Ask.") == ["Why? | *x | http:"]

test "a star beside the slashes doesn't change what's read" {
  (line, words) = each(("B. y *//right", "y"), ("B. y* // right", "y"), ("B. http:// *", "http://"))
  text = "Why?\nA. x\n{line}"
  expect summary(text) == ["Why? | x | *{words}"] and faults(text) == [(:trailing_note, line)]
}

test "with no note, the questions' numbers matter only if one refers to another" {
  expect faults("5. Why?\n*x\ny\n\n6. How?\n*x\ny") == []
  expect faults("5. Why?\n*x\ny\n\n6. How, in question 5?\n*x\ny")
    == [(:misnumbered_with_reference, "5. Why?")]
}

// A slip gives how far a question's number is from its place, or is none if it has no number.
test "whatever keeps the questions in order, just the first wrong number is a problem" (
  slips: List<u8?>,
) {
  var text = "", wrong = List<Text>()
  for index, slip in slips {
    line = if slip is some(gap) { "{index + 1 + Int(gap % 3)}. Why?" } else { "Why?" }
    if slip is some(gap) and gap % 3 != 0 { wrong.push(line) }
    text.add("{if index % 3 == 2 { "## Part\n" } else { "" }}{line}\n*A. x\nB. y\n\n")
  }

  expect faults(text) == []

  (ending, fault) = each(
    ("// keep question order", Fault.misnumbered_with_note),
    ("As in question 1?\n*x\ny", Fault.misnumbered_with_reference),
  )
  expect faults(text + ending) == wrong.first_items(1).map(line => (fault, line))
}

test "the stars have to match what the question asks for" {
  expect faults("Choose two.\n*x\ny\nz") == [(:wrong_star_count, "Choose two.")]
  expect faults(each("Choose two.\n*x\n*y\nz", "Select all that apply.\n*x\n*y")) == []
  expect faults("Why?\n*x\n*y\nz") == [(:several_stars, "Why?")]
  expect faults("Why?\n*x\n*y\nz\n// any one counts") == []
}

test "a note that any one counts excuses no other mistake with the stars" {
  expect faults("Why?\n*x\n*y\n// any one counts") == [(:all_starred, "Why?")]
  expect faults("Why?\nx\ny\n// any one counts") == [(:no_star, "Why?")]
  expect faults("Pick 2.\n*x\ny\nz\n// any one counts") == [(:wrong_star_count, "Pick 2.")]
}

// Returns whether each question keeps its order, and whether any one of its stars counts.
fn notes_in(text: Str) -> List<(Bool, Bool)> {
  parse(text).exam.questions
    .map(question => (question.has_choice_order_note, question.any_one_counts))
}

test "a question may have both notes, in either order" {
  (first, second) =
    each(("// keep order", "// any one counts"), ("// Any one counts.", "//KEEP ORDER"))
  text = each(
    "{first}\nWhy?\nx\ny\n{second}",
    "{first}\n{second}\nWhy?\nx\ny",
    "# Title\n{first}\n{second}\nWhy?\nx\ny",
    "Why?\n{first}\n{second}\nx\ny",
    "Why?\nx\ny\n{first}\n{second}",
  )
  expect notes_in(text) == [(true, true)]
  expect notes_in("{text}\n\nHow?\nx\ny") == [(true, true), (false, false)]
}

test "a note doesn't reach past a blank line or a remark" {
  (note, gap) = (each("// keep order", "// any one counts"), each("", "// Ask the chief."))
  expect notes_in(each("{note}\n{gap}\nWhy?\nx\ny", "Why?\nx\ny\n{gap}\n{note}"))
    == [(false, false)]
}

test "a note between two questions belongs to each that it touches" {
  (why, how) = ("1. Why?\nA. x\nB. y", "2. How?\nA. x\nB. y")
  expect notes_in("{why}\n// keep order\n{how}") == [(true, false), (true, false)]
  expect notes_in("{why}\n// any one counts\n{how}") == [(false, true), (false, true)]
  expect notes_in("{why}\n// any one counts\n// keep order\n{how}")
    == [(false, true), (true, false)]
}

test "a note that any one counts is one problem if two questions would have it" {
  (why, how, note) = ("1. Why?\n*A. x\nB. y", "2. How?\n*A. x\nB. y", "// any one counts")
  between = each(note, "// keep order\n{note}\n// keep order")
  expect faults("{why}\n{between}\n{how}") == [(:shared_note, note)]
  expect faults("{why}\n{between}\n{how}\n{between}\n{why}").size == 2
  expect faults(each("{why}\n{between}\n\n{how}", "{why}\n{note}\n{note}\n{how}")) == []
}

fn expect_own_notes(questions: [Typed]) {
  in_order = question_generator.with_note(questions, :keep_order)
  any_one = question_generator.with_note(questions, :any_one)
  expect notes_in(each("", "# Title\n") + question_generator.text_of(questions))
    == List.filled_by(questions.size, index => (in_order.has(index), any_one.has(index)))

  sharing = question_generator.with_shared_note(questions)
  found = parse(question_generator.text_of(questions)).problems
  for index in 0..questions.size {
    expect found.of(:question(index)).any(problem => problem.fault is :shared_note)
      == sharing.has(index)
  }
}

test "in any layout, each question has just its own notes" (questions: List<Typed>) {
  expect_own_notes(questions)
}

test "every stack of up to four notes between two questions goes to the right ones" {
  choices = [Answer.axe, Answer.bar].map(answer => TypedChoice {
    answer,
    star: :absent,
    is_continued: false,
  })

  second = Typed {
    stem: :plain,
    choices,
    notes: [],
    layout: :lettered,
    spacing: each(:tight, :usual),
    has_number: true,
  }

  var first = second
  for _ in 0..each(1..=4) {
    first.notes.push((each(Note.any_one, :keep_order, :remark), :below))
  }

  expect_own_notes([first, second])
}

test "a question has room for 26 choices" {
  var text = "Why?\n*first"
  for number in 2..=26 { text.add("\nchoice {number}") }
  expect faults(text) == [] and faults("{text}\nlast") == [(:too_many_choices, "last")]
}

expect summary(each("", " \n\n", "// Nothing yet.", "# Title")) == []

test "any text can be read" (pieces: List<Text>) {
  text = pieces.join("\n")
  for problem in parse(text).problems.all() { expect problem.offset <= text.size }
}

const plain = "Why?\n*A. x\nB. y"

test "a question is in the section of the heading above it" {
  exam = parse("# Exam\n{plain}\n## Ladders\n{plain}\n\n{plain}\n\n## Hose\n\n{plain}").exam
  expect exam.title == "Exam" and exam.headings == ["Ladders", "Hose"]
  expect exam.questions.map(question => question.section) == [0, 1, 1, 2]
}

test "a heading ends a question" {
  expect summary("Which cuts?\n*saw\nrope\n## Hose\nWhich sprays?\n*nozzle\nladder")
    == ["Which cuts? | *saw | rope", "Which sprays? | *nozzle | ladder"]
  expect summary("{plain}\n## Hose\nC. z") == ["Why? | *x | y", " | z"]
}

expect summary("{plain}\n  ## 2") == ["Why? | *x | y ## 2"]
expect parse("## Hose\n# Exam\n{plain}").exam.title == ""

test "a heading needs words and questions, and has no star or note" {
  expect faults("## Ladders\n## Hose\n{plain}") == [(:unused_heading, "## Ladders")]
  expect faults("{plain}\n## Hose\n// Later.") == [(:unused_heading, "## Hose")]
  expect faults("##\n{plain}") == [(:empty_heading, "##")]
  expect faults("## Hose // draft\n{plain}") == [(:trailing_note, "## Hose // draft")]

  starred = each("*## Hose", "## *Hose", "## Hose *")
  expect faults("{starred}\n{plain}") == [(:stray_star, starred)]
}

test "a note doesn't reach past a heading" {
  expect notes_in("{plain}\n// any one counts\n## Hose\n{plain}") == [(false, true), (false, false)]
  expect notes_in("{plain}\n## Hose\n// any one counts\n// keep order\n{plain}")
    == [(false, false), (true, true)]
}

test "a scenario has the questions up to a line of dashes, another scenario, a heading or the end" {
  exam = parse(
    "> a\n{plain}\n\n{plain}\n---\n{plain}\n\n> b\n\n{plain}\n\n> c\n{plain}\n## d\n{plain}\n\n> e\n{plain}"
  ).exam
  expect exam.scenarios == ["a", "b", "c", "e"]
  expect exam.questions.map(question => question.scenario) == [0, 0, none, 1, 2, none, 3]
  expect exam.questions.map(question => question.section) == [0, 0, 0, 0, 0, 1, 1]
}

test "a scenario's text keeps its empty rows, and has no notes" {
  expect parse(">\n> One.\n// Ask.\n>\n>Two.\n>\n{plain}").exam.scenarios == ["\nOne.\n\nTwo.\n"]
}

test "a line of dashes ends a question" {
  text = "> Smoke.\nWhy?\n*x\ny\n---\nHow?\n*x\ny"
  expect summary(text) == ["Why? | *x | y", "How? | *x | y"] and faults(text) == []
}

test "a scenario needs words and questions, and has no star or note" {
  expect faults("{each(">", ">\n>")}\n{plain}") == [(:empty_scenario, ">")]
  expect faults(
    each("{plain}\n\n> a\n> b", "> a\n\n> b\n{plain}", "> a\n---\n{plain}", "> a\n## b\n{plain}")
  ) == [(:unused_scenario, "> a")]
  expect faults("> a\n> b // drill\n{plain}") == [(:trailing_note, "> b // drill")]

  starred = each("*> b", "> *b", "> b *", "> *")
  expect faults("> a\n{starred}\n{plain}") == [(:stray_star, starred)]
}

test "a line of dashes has to end a scenario, and has no star or note" {
  above = each("", "{plain}\n", "> a\n{plain}\n---\n", "> a\n{plain}\n## b\n")
  expect faults("{above}---\n{plain}") == [(:stray_end, "---")]
  expect faults("> a\n{plain}\n*---") == [(:stray_star, "*---")]
  expect faults("> a\n{plain}\n--- // end") == [(:trailing_note, "--- // end")]
}

expect faults("## Hose\n> a") == [(:unused_heading, "## Hose"), (:unused_scenario, "> a")]

test "the questions' numbers matter only if a reference leaves its scenario" {
  expect faults("> For the following questions.\n5. In the same scenario?\n*x\ny") == []
  expect faults("> For question 5.\n5. Why?\n*x\ny") == [(:misnumbered_with_reference, "5. Why?")]
}
