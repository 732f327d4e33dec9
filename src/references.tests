// Returns what this text refers to as the last of four choices.
fn as_choice_d(text: Str) -> List<Reference> {
  in_choice(Wording { stem: "Why?", choices: ["w", "x", "y", text] }, 3)
}

test "these speak of a whole group of choices" {
  text = each(
    "All of the above",
    "NONE OF THE ABOVE.",
    "All the above are correct",
    "Any of these",
    "None of the answers above",
    "All of the previous answers",
    "None of the below",
    "Both",
    "Neither is correct",
    "All three",
    "All are acceptable",
    "None of them",
    "All answers are correct",
    "Neither of these",
  )
  expect as_choice_d(text) == [:group]
}

test "these name choices by their letters" {
  text = each(
    "Both A and C",
    "a and c",
    "(a) and (c) only",
    "Neither A nor C",
    "A & C",
    "C, then A",
    "A+C",
    "Answers A, C",
    "A followed by C",
    "A using C's method",
    "Class B foam, as in A and C",
  )
  expect as_choice_d(text) == [:letters([0, 2])]
  expect as_choice_d(each("A through C", "A-C", "a to c", "A, B, and C")) == [:letters([0, 1, 2])]
  expect as_choice_d(
    each(
      "Same as A using foam",
      "A only",
      "A would work too",
      "same as a done twice",
      "A, but slower",
      "choice a done twice",
    )
  ) == [:letters([0])]
  expect as_choice_d("All of the above except B") == [:group, :letters([1])]
}

test "these depend on the order in some other way" {
  text = each(
    "Same as above",
    "As above, with foam",
    "The previous answer, but slower",
    "The first two",
    "Both of the above",
    "Two of the above",
    "The latter",
    "Ditto",
    "First and third",
    "Same as 2",
    "Same as the one before",
    "Both the first and the third",
    "Option 2",
    "Both 1 and 2",
    "Same, but with foam",
    "The above plus gloves",
    "The opposite",
    "The one above",
    "Both choices above",
    "The next choice",
  )
  expect as_choice_d(text).has(:unclear)
}

test "both of the above is a group if only two are above it" {
  expect in_choice(Wording { stem: "Why?", choices: ["x", "y", "Both of the above"] }, 2)
    == [:group]
}

test "the fire service's own letters and directions aren't references" {
  text = each(
    "Class A",
    "Class A and B",
    "Classes A, B, or C",
    "Side C",
    "A Level B suit",
    "A ladder",
    "Use a fog nozzle",
    "100 °C",
    "Above the fire",
    "The floor above",
    "No",
    "Ventilate from above",
    "50 psi or below",
    "Search first",
    "The second floor",
    "Type II",
    "K",
    "All doors",
    "Both hands on the rails",
  )
  expect as_choice_d(text) == []
}

test "All, None or Any depends on the order only beside “above”, or a side of a capital letter" {
  opening = each("All", "None of the", "Any")
  ending =
    each("before the collapse", "after a flashover", "before E", "before Class B", "below grade")
  expect as_choice_d("{opening} crews {ending}") == []
  expect as_choice_d("{opening} crews {each("after c", "go before. C is last")}") == [:letters([2])]
  expect as_choice_d("{each("Send all", "Every", "Anyone's", "No")} crew above the fire") == []
}

expect as_choice_d(each("All of the above tools", "None of these tools above cut steel"))
  == [:group]

expect as_choice_d("All of the above (A and B)") == [:group, :letters([0, 1])]

table Thing | word: Str {
  class     | "Class"
  level     | "level"
  side      | "side"
  shift     | "shift"
  types     | "TYPES"
}

// A joint that `can_list` may come between two names, as in "Class A or B".
table Joint    | text: Str | can_list: Bool {
  also         | " and "   | true
  otherwise    | " or "    | true
  comma        | ", "      | true
  last_comma   | ", and "  | true
  aside        | " (or "   | true
  slash        | "/"       | true
  dash         | " - "     | true
  semicolon    | "; "      | false
  sentence     | ". "      | false
  new_sentence | ". Or "   | false
  colon        | ": "      | false
  opening      | " ("      | false
  closing      | ") and "  | false
  later        | ", then " | false
}

type Letter = a | b | c

// These are typed as "B", "side B", "the far side" and "foam".
type Clause = letter(Letter) | name(Thing, Letter) | place(Thing) | plain

test "a choice names each letter that isn't listed directly after a word such as Class" (
  clauses: List<(Joint, Clause)>,
) {
  var text = "Fog", named = Set<Size>(), is_listing = false
  for (joint, clause) in clauses {
    text.add(joint.text)
    text.add(match clause {
      :letter(letter) => letter.name.upper_ascii()
      :name(thing, letter) => "{thing.word} {letter.name.upper_ascii()}"
      :place(thing) => "the far {thing.word}"
      :plain => "foam"
    })

    is_listing = clause is :name(_, _) or (clause is :letter(_) and is_listing and joint.can_list)
    if clause is :letter(letter) and not is_listing { named.add(Int(letter)) }
  }

  // A dash makes a range.
  if text.has('-') and named.has(0) and named.has(2) { named.add(1) }
  expect as_choice_d(text)
    == if named.is_empty() { [] } else { [Reference.letters(named.keys().sorted())] }
}

table Numbered | stem: Str                                | has_list: Bool {
  no_numbers   | "Which?"                                 | false
  engine       | "What does Engine 1 carry?"              | false
  two_rigs     | "You ride Engine 1. It follows Truck 2." | false
  hose         | "Hose: 1 1/2 inch, or 2 inch?"           | false
  staffing     | "Crew: 1. What now?"                     | false
  in_line      | "Which? 1. Wood 2. Oil"                  | true
  bracketed    | "Which of (1) wood and (2) oil?"         | true
  on_lines     | "Which burn\n1) Wood\n2) Oil"            | true
}

test "numbers are about the choices, unless the stem has a list of its own" (numbered: Numbered) {
  text = each("1 and 2", "Both 1 and 2", "1 & 2", "#1 or #2", "Only one and two are correct")
  expect in_choice(Wording { stem: numbered.stem, choices: ["x", "y", text] }, 2)
    == if numbered.has_list { [] } else { [Reference.unclear] }
}

expect names_a_choice(
  each(
    "Unlike option B, which is safe?",
    "Why is answer (a) wrong?",
    "If the first choice fails, what then?",
  )
)

expect not names_a_choice(
  each(
    "Which of the following statements is true?",
    "Class B fires burn what?",
    "Pick the best answer. A ladder is what?",
    "What is your first response?",
    "Choose the best answer (2 points).",
    "Which is the safest option [1 pt]",
  )
)

test "any wording can be searched" (question: Wording) {
  _ = names_a_choice(question.stem)
  for position in 0..question.choices.size {
    for reference in in_choice(question, position) {
      if reference is :letters(named) { expect named.all(other => other < question.choices.size) }
    }
  }
}

test "wording may depend on the order of the questions" {
  expect names_a_question(
    each(
      "See question #3.",
      "As in Q3",
      "In the scenario above, why?",
      "For the next two questions",
      "In the first question",
    )
  )
  expect not names_a_question(
    each(
      "In the following scenario, why?",
      "Answer the following question.",
      "Question the witness",
    )
  )
}

table Number | digits: Str | word: Str | short_ordinal: Str | ordinal: Str {
  two        | "2"         | "two"     | "2nd"              | "second"
  three      | "3"         | "THREE"   | "3rd"              | "third"
  five       | "5"         | "five"    | "5th"              | "Fifth"
  six        | "6"         | "Six"     | "6TH"              | "sixth"
  twelve     | "12"        | "twelve"  | "12th"             | "twelfth"
  twenty     | "20"        | "twenty"  | "20th"             | "twentieth"
}

fn Number.count(self) -> Str { each(@digits, @word) }
fn Number.place(self) -> Str { each(@short_ordinal, @ordinal) }

test "a question is named by its number, however that's written" (number: Number) {
  (count, place) = (number.count(), number.place())
  expect names_a_question(
    each(
      "In question {count}, why?",
      "As in question {number.digits}a",
      "See {each("Q", "Q ", "Q.", "Q. ", "Q#")}{number.digits}.",
      "Use this for the next {count} questions.",
      "In the {place} question, why?",
    )
  )
}

test "a choice is named by its number, however that's written" (number: Number) {
  (count, place) = (number.count(), number.place())
  expect names_a_choice(
    each(
      "Unlike option {count}, why?",
      "If the {place} choice fails?",
      "Of the first {count} options?",
    )
  )

  text = each(
    "Option {count}",
    "The {place} option",
    "The first {count}",
    "1st and {place}",
    "All {count}",
  )
  choices = List.filled(25, Text("x")) + [text]
  expect in_choice(Wording { stem: "Why?", choices }, 25) != []
}

expect as_choice_d(each("The first 30 seconds", "The 2nd floor", "All 4 sides", "Q = 150")) == []
expect names_a_question(each("In question thirty-one", "In the forty-first question"))
expect not names_a_question("If Q = 150, what's the loss?")

table Gap    | text: Str {
  space      | " "
  two_spaces | "  "
  tab        | "\t"
  line_break | "\n"
  no_break   | "\u{a0}"
}

test "what's between the words of a reference doesn't hide it" (gap: Gap) {
  label = each("B", "(b)", "[B]", "\"B\"", "“B”", "'B'", "‘B’", "#2", "(2)")
  expect names_a_choice("Unlike option {label}, why?".replace(" ", gap.text))
  expect names_a_question("In the previous question, why?".replace(" ", gap.text))

  text = each("First two", "Next choice", "All of the above", "Both A and C", "Class B", "A ladder")
  expect as_choice_d(text.replace(" ", gap.text)) == as_choice_d(text)
}

test "a range names each choice in it, whatever joins its ends" {
  (joint, space) = (each("-", "‐", "‑", "–", "—", "−", "...", "…"), each("", " "))
  expect as_choice_d("A{space}{joint}{space}C") == [:letters([0, 1, 2])]
}

test "a choice that counts its neighbors depends on the order" (number: Number) {
  (count, side) = (number.count(), each("above", "below", "previous", "preceding", "following"))
  opening = each("", "The ", "All ", "None of the ", "Any of the ", "Either of the ")
  text = opening + each("{count} {side}", "{side} {count}") + each("", " are correct", " options")
  expect in_choice(Wording { stem: "Why?", choices: List.filled(25, Text("x")) + [text] }, 25)
    .has(:unclear)
}

expect as_choice_d("Either of these two").has(:unclear)
expect as_choice_d(each("Above 3 feet", "Below 2 psi", "One above the fire", "Above 500")) == []

test "A is a letter as B is, before any word that can't follow an article" {
  rest = each(
    "as well",
    "too",
    "in reverse",
    "at 50 psi",
    "from the roof",
    "on the stairs",
    "by hand",
    "for longer",
    "into the wind",
    "twice",
    "once it's charged",
    "the other way round",
    "does it",
    "has failed",
    "was right",
    "should work",
    "while venting",
    "under cover",
  )
  expect as_choice_d("B {rest}").has(:letters([1])) and as_choice_d("A {rest}").has(:letters([0]))
}

// Returns whether this wording stops the questions from moving: outside a scenario, in its text,
// and in its only, first, middle and last question.
fn stops(text: Str) -> List<Bool> {
  standings: List<Standing> = [
    :outside,
    :scenario_text,
    :in_scenario(is_first: true, is_last: true),
    :in_scenario(is_first: true, is_last: false),
    :in_scenario(is_first: false, is_last: false),
    :in_scenario(is_first: false, is_last: true),
  ]
  standings.map(standing => names_a_question(text, standing))
}

fn in_a_sentence(words: Str) -> Text {
  ending =
    each("", ", why?", ", two crews go.", " 2 crews go.", ", no one goes.", ". 14:30 is late.")
  sentence = "{each("In", "After", "Choose one. After")} {words}{ending}"
  each(sentence, sentence.upper_ascii(), sentence.replace(" ", "\n"))
}

test "any of a scenario's questions may refer to its text" {
  text = in_a_sentence(each("the scenario above", "the above scenario", "the same scenario"))
  expect stops(text) == [true, true, false, false, false, false]
}

test "any but its first may refer to the question above" {
  text = in_a_sentence(each("the previous question", "the question above"))
  expect stops(text) == [true, true, true, true, false, false]
}

test "an amount that follows isn't the question's number" {
  amount = each("2 1/2-inch hose", "50% of the crew", "two or three crews")
  expect stops("In the previous question, {amount} failed.") == stops("In the previous question")
}

test "any but its last may refer to the next question" {
  expect stops(in_a_sentence("the next question")) == [true, true, true, false, false, true]
}

test "its text may refer to the following questions" {
  expect stops(in_a_sentence("the following questions")) == [true, false, true, true, true, true]
}

test "any other reference stops the questions from moving, wherever it is" {
  text = each(
    "the previous scenario",
    "the scenario below",
    "the previous questions",
    "the previous two questions",
    "the second question above",
    "the above question",
    "the last question",
    "the question below",
    "the following two questions",
    "a previous question",
    "the scenario above and question 1",
    "the same scenario as Q2",
    "the following questions (4-6)",
    "the following questions: 2 and 3",
    "the following questions, four to six",
    "the previous question, number 3",
    "the next question #4 asks",
    "the one before the previous question",
    "the question after the next question",
  )
  expect stops("See {text}.") == List.filled(6, true)
}
