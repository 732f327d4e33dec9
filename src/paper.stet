// Deals one shuffled paper from a test.
import random { Rng }
import ./exam { Exam }
import ./shuffled { Shuffled }
import ./spread

pub fn deal(source: Exam, edit rng: Rng) -> List<Shuffled> {
  // Every question is on the paper exactly once.
  claim is_permutation(result.map(question => question.original), source.questions)
  claim if source.keeps_question_order() {
    result.map(question => question.original) == source.questions
  }

  // The number in the key leads to that question in the editor.
  claim every question in result {
    1 <= question.number <= source.questions.size
      and question.original == source.questions[question.number - 1]
  }

  var questions = List<Shuffled>()
  for index, original in source.questions {
    var question = Shuffled.new(index + 1, original)
    question.shuffle(edit rng)
    questions.push(question)
  }

  spread.even_out(edit questions, edit rng)
  if not source.keeps_question_order() { reorder(edit questions, source.scenarios.size, edit rng) }
  questions
}

// Each scenario draws a lot, and so does each question that has none. The lots order each section.
fn reorder(edit questions: List<Shuffled>, scenario_count: Size, edit rng: Rng) {
  var lots = List.filled_by(scenario_count + questions.size, lot => lot)
  rng.shuffle(edit lots)
  questions.sort_by(question => {
    piece = question.original.scenario else (scenario_count + question.number - 1)
    (question.original.section, lots[piece], question.number)
  })
}
