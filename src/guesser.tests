import ./wording

// Each question is written as "stem | choice | choice".
fn wordings(questions: [Str]) -> List<Wording> {
  questions.map(question => {
    parts = question.split('|').map(part => Text(part.trim()))
    Wording { stem: parts[0], choices: copy parts[1..] }
  })
}

// Describes the first question's clues of one kind, as "letter: marked words < evidence".
fn noticed(kind: Kind, questions: [Str]) -> List<Text> {
  exam = wordings(questions)
  find_clues(exam)[0].filter(found => found.kind == kind).map(found => {
    marked = found.marks.map(span => span.of(exam[0].choices[found.choice])).join(", ")
    quoted = found.evidence.map(quote => quote.span.of(exam[quote.question].text_of(quote.part)))
    because = if quoted.is_empty() { "" } else { " < {quoted.join(", ")}" }
    "{wording.letter(found.choice)}: {marked}{because}"
  })
}

test "he notices the part of the longest choice that sticks out" {
  expect noticed(:longest, ["Why? | Heat rises | Hot gas expands and is lighter"])
    == ["B: expands and is lighter"]
}

test "he doesn't notice a tie, or a few more characters" {
  expect noticed(:longest, ["Why? | Open the roof now | Shut the door now | No"]) == []
  expect noticed(:longest, ["Why? | Conduction | Radiation"]) == []
  expect noticed(:longest, [
    "Why? | Open the roof above the fire | Shut the door on the far side now",
  ]) == []
  expect noticed(:longest, ["Why? | ééééé | abcde"]) == []
}

test "he notices a word from the question, whatever its ending" {
  question = "Which tool helps with ventilation? | An axe | A ventilating fan | A rope"
  expect noticed(:echo, [question]) == ["B: ventilating < ventilation"]
}

test "a word isn't an echo if it's filler, or if most choices have it" {
  expect noticed(:echo, ["Which is the best? | The axe | A saw"]) == []
  expect noticed(:echo, ["Which ladder? | Roof ladder | Attic ladder | Rope"]) == []
}

test "a half-written question has no clues" {
  expect find_clues(wordings([each("", "Why?", "Why smoke? | Smoke", "Why? | | ")])) == [[]]
}
