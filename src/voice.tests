import ./grading
import ./question_generator { Typed }

fn verdict_on(text: Str) -> Text { verdict(grading.grade(text, 70).marked[0].guess) }

expect verdict_on("Why?") == "Where are the choices?"
expect verdict_on("Why?\nHeat\nWind") == "No idea. Eeny, meeny…"
expect verdict_on("Use an\naxe\nsaw\nadze") == "Could be A or C."
expect verdict_on("Why?\nRain now\nMay rain") == "I'm leaning toward B."
expect verdict_on("Use an\naxe\nsaw").starts_with("It's A.")

test "every reason names its choice, and quotes words that are on the screen" (
  questions: List<Typed>,
) {
  text = question_generator.text_of(questions)
  written = questions.flat_map(question => [question.wording().stem] + question.wording().choices)
  report = grading.grade(text, 70)
  for index, marked in report.marked {
    for found in marked.guess.clues {
      said = reason(report.draft.exam, index, found)
      expect said.trim_prefix("Not ").starts_with("{letter(found.choice)}")
      (_, some(rest)) = said.cut_text("“") else panic("nothing is quoted in {said}")
      quoted = rest.cut_text("”").0.trim_suffix("…")
      expect written.any(wording => wording.replace("\n", " ").contains(quoted))

      for quote in found.quotes(index) {
        spans = report.draft.passage(quote.place).source_spans(quote.span)
        typed = spans
          .map(span => span.of(text))
          .join(if quote.place is :question(_, :choice(_)) { " " } else { "\n" })
        expect not typed.is_blank() and typed == words_of(report.draft.exam, quote)
      }
    }
  }
}

// Returns his reason for the first clue in the last question.
fn last_reason(text: Str) -> Text {
  report = grading.grade(text, 70)
  index = report.marked.size - 1
  reason(report.draft.exam, index, report.marked[index].guess.clues[0])
}

test "he says when his words come from a scenario" {
  (text, why, look) = ("> The attic burns.\n", "Why?\n*x\ny\n\n", "Where?\n*Attic\nPorch")
  expect last_reason("{text}{look}") == "A echoes the scenario: “Attic”."
  expect last_reason("{text}Attic? {look}") == "A echoes the question: “Attic”."
  expect last_reason("{why}{text}{why}{why}---\n{look}")
    == "A: I saw “attic” in the scenario for questions 2 and 3."
  expect last_reason("{text}---\n{look}") == "A: I saw “attic” in a scenario."
}
