import ./wording

// Each question is written as "stem | choice | choice".
fn wordings(questions: [Str]) -> List<Wording> {
  questions.map(question => {
    parts = question.split('|').map(part => Text(part.trim()))
    Wording { stem: parts[0], choices: copy parts[1..] }
  })
}

fn find_clues(asked: [Wording], scenarios: [Text] = []) -> List<List<Clue>> {
  take_test(asked, scenarios).map(each => each.clues)
}

fn quoted_words(asked: [Wording], scenarios: [Text], quote: Quote) -> Text {
  match quote.place {
    :question(index, :stem) => quote.span.of(asked[index].stem)
    :question(index, :choice(position)) => quote.span.of(asked[index].choices[position])
    :scenario(index) => quote.span.of(scenarios[index])
  }
}

// Describes the first question's clues of one kind, as "letter: marked words < evidence".
fn noticed(kind: Kind, questions: [Str]) -> List<Text> { noticed_in(kind, wordings(questions), []) }

fn noticed_in(kind: Kind, asked: [Wording], scenarios: [Text]) -> List<Text> {
  find_clues(asked, scenarios)[0].filter(found => found.kind == kind).map(found => {
    marked = found.marks.map(span => span.of(asked[0].choices[found.choice])).join(", ")
    quoted = found.evidence.map(quote => quoted_words(asked, scenarios, quote))
    because = if quoted.is_empty() { "" } else { " < {quoted.join(", ")}" }
    "{wording.letter(found.choice)}: {marked}{because}"
  })
}

test "he notices the part of the longest choice that sticks out" {
  expect noticed(:longest, ["Why? | Heat rises | Hot gas expands and is lighter"])
    == ["B: expands and is lighter"]
}

test "he doesn't notice a tie, or a few more characters" {
  expect noticed(:longest, ["Why? | Open the roof now | Shut the door now | No"]) == []
  expect noticed(:longest, ["Why? | Conduction | Radiation"]) == []
  expect noticed(:longest, [
    "Why? | Open the roof above the fire | Shut the door on the far side now",
  ]) == []
  expect noticed(:longest, ["Why? | ééééé | abcde"]) == []
}

test "he notices a word from the question, whatever its ending" {
  question = "Which tool helps with ventilation? | An axe | A ventilating fan | A rope"
  expect noticed(:echo, [question]) == ["B: ventilating < ventilation"]
}

test "a word isn't an echo if it's filler, or if most choices have it" {
  expect noticed(:echo, ["Which is the best? | The axe | A saw"]) == []
  expect noticed(:echo, ["Which ladder? | Roof ladder | Attic ladder | Rope"]) == []
}

test "a half-written question has no clues" {
  expect find_clues(wordings([each("", "Why?", "Why smoke? | Smoke", "Why? | | ")])) == [[]]
}

test "he notices a telltale an" {
  expect noticed(:article_fits, ["Force it with an: | pike | axe | saw"]) == ["B: axe < an"]
  expect noticed(:article_clashes, ["Use a ___ here. | pike | axe | saw"]) == ["B: axe < a"]
  expect noticed(each(Kind.all), [each("Use a(n): | pike | axe | saw", "Use an | axe | adze")])
    == []
}

test "he notices an An that begins a later sentence" {
  expect noticed(:article_fits, ["It's locked. An ___ opens it. | pike | axe | saw"])
    == ["B: axe < An"]
}

test "he knows that it's an 11mm rope" {
  expect noticed(:article_fits, ["Use an | 9mm rope | 11mm rope | 13mm rope"]) == ["B: 11mm < an"]
}

test "he distrusts absolutes and likes hedges" {
  question = "What's safe? | Always go in | Usually wait | Vent"
  expect noticed(:absolute, [question]) == ["A: Always"]
  expect noticed(:hedged, [question]) == ["B: Usually"]
  expect noticed(:absolute, ["What's safe? | Always go | Never go"]) == []
}

test "he turns that round when the question asks for the wrong statement" {
  question = "What is NOT safe? | Always go in | Usually wait | Vent"
  expect noticed(:absolute_wanted, [question]) == ["A: Always < NOT"]
  expect noticed(:hedged_unwanted, [question]) == ["B: Usually < NOT"]
  expect noticed(each(Kind.absolute, Kind.hedged), [question]) == []
}

test "a choice about other choices has one clue of its own" {
  question = "Use an | axe | adze | B only | A and B | All of the above | None of these"
  expect noticed(:combination, [question]) == ["D: A and B"]
  expect noticed(:all_of_them, [question]) == ["E: All of the above"]
  expect noticed(:none_of_them, [question]) == ["F: None of these"]
  expect noticed(:absolute, [question]) == []
  expect noticed(:longest, ["Why? | x | y | All of the above"]) == []
}

test "he avoids the lowest and highest numbers, wherever they're listed" {
  expect noticed(:extreme_number, ["Flow? | 1,000 gpm | 95 gpm | 12.5 gpm | 150 gpm"])
    == ["A: 1,000", "C: 12.5"]
  expect noticed(:extreme_number, ["Cold? | -20 F | 0 F | 10 F"]) == ["A: 20", "C: 10"]
  expect noticed(:extreme_number, [each("Time? | 30 s | 2 min | 1 hour", "Crew? | 2 | 4")]) == []
}

const prying = "What pries a door? | Pike pole | Halligan bar | Bolt cutters"

test "he finds a choice's wording in another question's stem" {
  expect noticed(:leak, [prying, "Who carries the Halligan bars? | x | y"])
    == ["B: Halligan bar < Halligan bars"]
  expect noticed(:leak, [prying, "How long is a halligan? | x | y"]) == ["B: Halligan < halligan"]
  expect noticed(:leak, [prying]) == []
}

test "another question's choice counts only if it's about the same thing" {
  expect noticed(:leak, [prying, "What next? | Pry with a Halligan bar | Wait"])
    == ["B: Halligan bar < Halligan bar"]
  expect noticed(:leak, [prying, "What's heaviest? | Halligan bar | Axe"]) == []
}

test "wording that's all over the test gives nothing away" {
  other = "How long is a halligan? | x | y"
  expect noticed(:leak, [prying, other, other, other, other]).size == 1
  expect noticed(:leak, [prying, other, other, other, other, other]) == []
}

test "a word that another choice shares gives nothing away" {
  expect noticed(:leak, [
    "Which? | Roof ladder | Attic ladder | Rope",
    "Who holds the ladder? | x | y",
  ]) == []
}

// The same, when the questions at these positions have one scenario.
fn noticed_with(kind: Kind, text: Str, members: [Int], questions: [Str]) -> List<Text> {
  var asked = wordings(questions)
  for index in members { asked[index].scenario = 0 }
  noticed_in(kind, asked, [Text(text)])
}

const carrying = "You carry the Halligan bars."

test "a scenario's words are echoes in its own questions, and are seen elsewhere in the others" {
  questions = [prying, "Why? | x | y"]
  expect noticed_with(:echo, carrying, [0, 1], questions) == ["B: Halligan, bar < Halligan, bars"]
  expect noticed_with(:leak, carrying, [0, 1], questions) == []
  expect noticed_with(:echo, carrying, [1], questions) == []
  expect noticed_with(:leak, carrying, [1], questions) == ["B: Halligan bar < Halligan bars"]
}

test "a word in both the stem and its scenario is one echo" {
  expect noticed_with(:echo, "The attic burns.", [0], ["Attic? | Attic | Porch"])
    == ["A: Attic < Attic, attic"]
}

test "an echo of a scenario isn't also seen elsewhere, just as an echo of a stem isn't" {
  expect noticed_with(:leak, carrying, [0], [prying, "Who has the Halligan bar? | x | y"]) == []
}

test "a scenario counts as one stem, however many questions it has" {
  (own, other) = ("Why? | x | y", "How long is a halligan? | x | y")
  (text, members) = ("A halligan, and another halligan.", [1, 2, 3, 4, 5])
  questions = [prying] + List.filled(5, own) + List.filled(3, other)
  expect noticed_with(:leak, text, members, questions).size == 1
  expect noticed_with(:leak, text, members, questions + [other]) == []
}

test "NOT, a telltale an and a count of choices count only in a stem" {
  var asked = wordings(["Which? | Always go in | Usually wait | Vent"])
  plain = take_test(asked, [])
  asked[0].scenario = 0
  expect take_test(asked, ["It is NOT safe. Choose two. Bring an"]) == plain
}

test "every clue points at words that are there, whatever the wording" (
  questions: List<Wording>,
  scenarios: [Text; 2],
) {
  asked =
    questions.map(question => Wording { ..question, scenario: question.scenario.map(at => at % 2) })
  for index, clues in find_clues(asked, scenarios) {
    for found in clues {
      expect found.marks.all(span => not span.of(asked[index].choices[found.choice]).is_empty())
      expect found.evidence.all(quote => not quoted_words(asked, scenarios, quote).is_blank())
    }
  }
}
