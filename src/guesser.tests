import ./wording

// Each question is written as "stem | choice | choice".
fn wordings(questions: [Str]) -> List<Wording> {
  questions.map(question => {
    parts = question.split('|').map(part => Text(part.trim()))
    Wording { stem: parts[0], choices: copy parts[1..] }
  })
}

fn find_clues(exam: [Wording]) -> List<List<Clue>> { take_test(exam).map(each => each.clues) }

// Describes the first question's clues of one kind, as "letter: marked words < evidence".
fn noticed(kind: Kind, questions: [Str]) -> List<Text> {
  exam = wordings(questions)
  find_clues(exam)[0].filter(found => found.kind == kind).map(found => {
    marked = found.marks.map(span => span.of(exam[0].choices[found.choice])).join(", ")
    quoted = found.evidence.map(quote => quote.span.of(exam[quote.question].text_of(quote.part)))
    because = if quoted.is_empty() { "" } else { " < {quoted.join(", ")}" }
    "{wording.letter(found.choice)}: {marked}{because}"
  })
}

test "he notices the part of the longest choice that sticks out" {
  expect noticed(:longest, ["Why? | Heat rises | Hot gas expands and is lighter"])
    == ["B: expands and is lighter"]
}

test "he doesn't notice a tie, or a few more characters" {
  expect noticed(:longest, ["Why? | Open the roof now | Shut the door now | No"]) == []
  expect noticed(:longest, ["Why? | Conduction | Radiation"]) == []
  expect noticed(:longest, [
    "Why? | Open the roof above the fire | Shut the door on the far side now",
  ]) == []
  expect noticed(:longest, ["Why? | ééééé | abcde"]) == []
}

test "he notices a word from the question, whatever its ending" {
  question = "Which tool helps with ventilation? | An axe | A ventilating fan | A rope"
  expect noticed(:echo, [question]) == ["B: ventilating < ventilation"]
}

test "a word isn't an echo if it's filler, or if most choices have it" {
  expect noticed(:echo, ["Which is the best? | The axe | A saw"]) == []
  expect noticed(:echo, ["Which ladder? | Roof ladder | Attic ladder | Rope"]) == []
}

test "a half-written question has no clues" {
  expect find_clues(wordings([each("", "Why?", "Why smoke? | Smoke", "Why? | | ")])) == [[]]
}

test "he notices a telltale an" {
  expect noticed(:article_fits, ["Force it with an: | pike | axe | saw"]) == ["B: axe < an"]
  expect noticed(:article_clashes, ["Use a ___ here. | pike | axe | saw"]) == ["B: axe < a"]
  expect noticed(each(Kind.all), [each("Use a(n): | pike | axe | saw", "Use an | axe | adze")])
    == []
}

test "he notices an An that begins a later sentence" {
  expect noticed(:article_fits, ["It's locked. An ___ opens it. | pike | axe | saw"])
    == ["B: axe < An"]
}

test "he knows that it's an 11mm rope" {
  expect noticed(:article_fits, ["Use an | 9mm rope | 11mm rope | 13mm rope"]) == ["B: 11mm < an"]
}

test "he distrusts absolutes and likes hedges" {
  question = "What's safe? | Always go in | Usually wait | Vent"
  expect noticed(:absolute, [question]) == ["A: Always"]
  expect noticed(:hedged, [question]) == ["B: Usually"]
  expect noticed(:absolute, ["What's safe? | Always go | Never go"]) == []
}

test "he turns that round when the question asks for the wrong statement" {
  question = "What is NOT safe? | Always go in | Usually wait | Vent"
  expect noticed(:absolute_wanted, [question]) == ["A: Always < NOT"]
  expect noticed(:hedged_unwanted, [question]) == ["B: Usually < NOT"]
  expect noticed(each(Kind.absolute, Kind.hedged), [question]) == []
}

test "a choice about other choices has one clue of its own" {
  question = "Use an | axe | adze | B only | A and B | All of the above | None of these"
  expect noticed(:combination, [question]) == ["D: A and B"]
  expect noticed(:all_of_them, [question]) == ["E: All of the above"]
  expect noticed(:none_of_them, [question]) == ["F: None of these"]
  expect noticed(:absolute, [question]) == []
  expect noticed(:longest, ["Why? | x | y | All of the above"]) == []
}

test "he avoids the lowest and highest numbers, wherever they're listed" {
  expect noticed(:extreme_number, ["Flow? | 1,000 gpm | 95 gpm | 12.5 gpm | 150 gpm"])
    == ["A: 1,000", "C: 12.5"]
  expect noticed(:extreme_number, ["Cold? | -20 F | 0 F | 10 F"]) == ["A: 20", "C: 10"]
  expect noticed(:extreme_number, [each("Time? | 30 s | 2 min | 1 hour", "Crew? | 2 | 4")]) == []
}

const prying = "What pries a door? | Pike pole | Halligan bar | Bolt cutters"

test "he finds a choice's wording in another question's stem" {
  expect noticed(:leak, [prying, "Who carries the Halligan bars? | x | y"])
    == ["B: Halligan bar < Halligan bars"]
  expect noticed(:leak, [prying, "How long is a halligan? | x | y"]) == ["B: Halligan < halligan"]
  expect noticed(:leak, [prying]) == []
}

test "another question's choice counts only if it's about the same thing" {
  expect noticed(:leak, [prying, "What next? | Pry with a Halligan bar | Wait"])
    == ["B: Halligan bar < Halligan bar"]
  expect noticed(:leak, [prying, "What's heaviest? | Halligan bar | Axe"]) == []
}

test "wording that's all over the test gives nothing away" {
  other = "How long is a halligan? | x | y"
  expect noticed(:leak, [prying, other, other, other, other]).size == 1
  expect noticed(:leak, [prying, other, other, other, other, other]) == []
}

test "a word that another choice shares gives nothing away" {
  expect noticed(:leak, [
    "Which? | Roof ladder | Attic ladder | Rope",
    "Who holds the ladder? | x | y",
  ]) == []
}

test "every clue points at words that are there, whatever the wording" (exam: List<Wording>) {
  for index, clues in find_clues(exam) {
    for found in clues {
      expect found.marks.all(span => not span.of(exam[index].choices[found.choice]).is_empty())
      expect found.evidence.all(
        quote => not quote.span.of(exam[quote.question].text_of(quote.part)).is_blank()
      )
    }
  }
}
