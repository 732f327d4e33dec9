// A test as the instructor knows it, with the correct answers.
import ./instruction
import ./references { Standing }
import ./wording { Wording, max_choices }

pub data Choice { text: Text, is_correct: Bool }

// `has_choice_order_note` is true if the instructor has asked for the choices not to be shuffled,
// and `any_one_counts` if the instructor has written that one starred choice is enough. `is_cited`
// is true if some question or scenario names a choice of this one, as in "option B of question 1".
// `section` is the number of headings above it, and `scenario` is a position among the scenarios.
pub data Question {
  stem: Text,
  choices: List<Choice>,
  has_choice_order_note: Bool = false,
  any_one_counts: Bool = false,
  is_cited: Bool = false,
  section: Size = 0,
  scenario: Size? = none,
} where choices.size <= max_choices

// The note is only one of the reasons for `keeps_question_order`.
pub data Exam {
  title: Text,
  questions: List<Question>,
  headings: List<Text> = [],
  scenarios: List<Text> = [],
  has_question_order_note: Bool = false,
}

// Returns what a student sees, which leaves out the stars.
pub fn Question.wording(self) -> Wording {
  claim result.stem == @stem
    and result.scenario == @scenario
    and result.choices.size == @choices.size
  claim every position, choice in @choices { result.choices[position] == choice.text }

  Wording { stem: @stem, choices: @choices.map(choice => choice.text), scenario: @scenario }
}

pub fn Question.correct_count(self) -> Int { @choices.count(choice => choice.is_correct) }

// Returns whether several choices are starred though a student is asked for one, so that a key
// would have to accept any of them.
pub fn Question.has_alternatives(self) -> Bool {
  claim result == (@key().size > 1 and instruction.in_stem(@stem) is :pick_one)

  @correct_count() > 1 and instruction.in_stem(@stem) is :pick_one
}

// Returns the positions of the correct choices, in order.
pub fn Question.key(self) -> List<Size> {
  claim every position in result { position < @choices.size and @choices[position].is_correct }
  claim every position, choice in @choices {
    if choice.is_correct { result.has(position) }
  }

  claim every at in 1..result.size { result[at - 1] < result[at] }

  var positions = List<Size>()
  for position, choice in @choices {
    if choice.is_correct { positions.push(position) }
  }

  positions
}

pub fn Exam.wordings(self) -> List<Wording> { @questions.map(question => question.wording()) }

pub fn Exam.mark_cited(edit self) {
  claim self == Exam { ..old self, questions: @questions }
  claim @questions.size == old @questions.size and @wordings() == old @wordings()
  claim every index, question in @questions {
    question == Question {
      ..(old @questions)[index],
      is_cited: references.cited_questions(old @wordings(), @scenarios).has(index),
    }
  }

  cited = references.cited_questions(@wordings(), @scenarios)
  for index, edit question in @questions { question.is_cited = cited.has(index) }
}

// Returns the position of a scenario's first question and how many it has, or none if it has none.
pub fn Exam.questions_of(self, scenario: Size) -> (Size, Size)? {
  first = try @questions.find_where(question => question.scenario == scenario)
  (first, @questions[first..].count(question => question.scenario == scenario))
}

fn Exam.standing(self, index: Size) -> Standing {
  scenario = @questions[index].scenario else return :outside
  :in_scenario(
    is_first: @questions.get(index - 1)?.scenario != scenario,
    is_last: @questions.get(index + 1)?.scenario != scenario,
  )
}

fn Exam.has_cross_references(self) -> Bool {
  for index, question in @questions {
    standing = @standing(index)
    if references.names_a_question(question.stem, standing)
        or question.choices.any(choice => references.names_a_question(choice.text, standing)) {
      return true
    }
  }

  @scenarios.any(text => references.names_a_question(text, :scenario_text))
}

pub fn Exam.keeps_question_order(self) -> Bool {
  // The claims about a paper's order and its numbers rest on this, so it can't overlook the note.
  claim if @has_question_order_note { result }

  @has_question_order_note or @has_cross_references()
}
