// Deals one shuffled paper from a test.
import random { Rng }
import ./exam { Exam }
import ./shuffled { Shuffled }
import ./spread

pub fn deal(source: Exam, edit rng: Rng) -> List<Shuffled> {
  // Every question is on the paper exactly once.
  claim is_permutation(result.map(question => question.original), source.questions)
  claim if source.keeps_question_order() {
    result.map(question => question.original) == source.questions
  }

  // The number in the key leads to that question in the editor.
  claim every question in result {
    1 <= question.number <= source.questions.size
      and question.original == source.questions[question.number - 1]
  }

  var questions = List<Shuffled>()
  for index, original in source.questions {
    var question = Shuffled.new(index + 1, original)
    question.shuffle(edit rng)
    questions.push(question)
  }

  spread.even_out(edit questions, edit rng)
  if not source.keeps_question_order() { reorder(edit questions, edit rng) }
  questions
}

fn reorder(edit questions: List<Shuffled>, edit rng: Rng) {
  rng.shuffle(edit questions)
  questions.sort_by(question => question.original.section)
}
