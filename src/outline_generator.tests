// Types generated tests that have sections and scenarios, and models where each question belongs.
import ./question_generator { Typed }

// What's typed above a question.
pub type Opening = nothing | heading | scenario | heading_and_scenario | dashes

// A question that `is_tight` has no blank line that it can do without.
pub data Entry { opening: Opening, question: Typed, correct: u8, is_tight: Bool }

// The heading and the scenario's rows that a question comes under, as they should be printed.
pub data Home { heading: Text? = none, scenario: List<Text>? = none }

pub data TypedTest { text: Text, questions: List<Typed>, homes: List<Home> }

// Returns a test that has no problem, in which no two headings or scenarios have the same words.
// Every number that's typed is 1, unless they `run_on`.
pub fn typed_test(entries: [Entry], run_on: Bool = false) -> TypedTest {
  var whole = TypedTest { text: "", questions: [], homes: [] }, home = Home {}
  for index, Entry { opening, question, correct, is_tight } in entries {
    gap = if is_tight { "" } else { "\n" }
    if opening is :heading | :heading_and_scenario {
      home = Home { heading: "Part {index}" }
      whole.text.add("{gap}## Part {index}\n{gap}")
    } else if opening is :dashes and home.scenario is not none {
      home.scenario = none
      whole.text.add("{gap}---\n{gap}")
    } else {
      whole.text.add("\n")
    }

    if opening is :scenario | :heading_and_scenario {
      home.scenario = ["Story {index} has a Halligan bar.", "", "Choose two."]
      whole.text.add("> Story {index} has a Halligan bar.\n>\n// Ask.\n>Choose two.\n{gap}")
    }

    // Something always parts it from the question above, so the two can't share a note.
    var finished = question_generator.finished(question, correct)
    if finished.spacing is :tight { finished.spacing = :usual }
    (stem, number) = (finished.stem.text.cut('\n').0, if run_on { index + 1 } else { 1 })
    whole.text.add(question_generator.text_of([finished]).replace("1. {stem}", "{number}. {stem}"))
    whole.questions.push(finished)
    whole.homes.push(home)
  }

  whole
}
