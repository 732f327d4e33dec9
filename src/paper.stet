// Deals one shuffled paper from a test.
import random { Rng }
import ./exam { Exam }
import ./shuffled { Shuffled }
import ./spread

// The sections are in order. A scenario's questions are in their typed order, with no other between
// them.
spec fn keeps_outline(questions: [Shuffled]) -> Bool {
  every last, later in questions {
    every first, earlier in questions[..last] {
      earlier.original.section <= later.original.section
        and if earlier.original.scenario is not none
            and earlier.original.scenario == later.original.scenario
            and earlier.original.section == later.original.section {
              earlier.number < later.number and every at in first..last {
                questions[at].original.scenario == later.original.scenario
              }
            }
    }
  }
}

pub fn deal(exam: Exam, edit rng: Rng) -> List<Shuffled> {
  // Every question is on the paper exactly once.
  claim is_permutation(result.map(question => question.original), exam.questions)
  claim if exam.keeps_question_order() {
    result.map(question => question.original) == exam.questions
  }

  // Otherwise a question moves only within its section, and a scenario only as a whole.
  claim if not exam.keeps_question_order() { keeps_outline(result) }

  // The number in the key leads to that question in the editor.
  claim every question in result {
    1 <= question.number <= exam.questions.size
      and question.original == exam.questions[question.number - 1]
  }

  var questions = List<Shuffled>()
  for index, original in exam.questions {
    var question = Shuffled.new(index + 1, original)
    question.shuffle(edit rng)
    questions.push(question)
  }

  spread.even_out(edit questions, edit rng)
  if not exam.keeps_question_order() { reorder(edit questions, exam.scenarios.size, edit rng) }
  questions
}

// Each scenario draws a lot, and so does each question that has none. The lots order each section.
fn reorder(edit questions: List<Shuffled>, scenario_count: Size, edit rng: Rng) {
  proved require every index, question in questions { question.number == index + 1 }
  claim is_permutation(questions, old questions) and keeps_outline(questions)

  count = questions.size
  var lots = List.filled_by(count + scenario_count, lot => lot)
  spec unshuffled = lots
  rng.shuffle(edit lots)
  proof permutation_distinct(lots, unshuffled, lot => lot)
  questions.sort_by(question => {
    piece = question.original.scenario.map(index => count + index) else (question.number - 1)
    (question.original.section, lots[piece], question.number)
  })
}
