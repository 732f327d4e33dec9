// Finds wording that names a choice of another question, as "option B of question 1" does.
part of references

// Returns the positions of the questions that have a choice named in that way, or by their own
// scenario's text.
pub fn cited_questions(questions: [Wording], scenarios: [Text]) -> Set<Int> {
  var cited = Set<Int>()

  // A question is read as if it had no scenario, since even a reference that stays inside one holds
  // the choices that it names.
  for index, question in questions {
    cited.extend(cited_by(question.stem, :outside, index + 1, questions))
    for choice in question.choices {
      cited.extend(cited_by(choice, :outside, index + 1, questions))
    }
  }

  var first = 0
  for run in questions.chunks_by(question => question.scenario) {
    if run[0].scenario is some(scenario) {
      cited.extend(cited_by(scenarios[scenario], :scenario_text, first + 1, questions))
      if names_own_choice(scenarios[scenario], run) {
        for index in first..first + run.size { cited.add(index) }
      }
    }

    first += run.size
  }

  cited
}

// A story is full of letters, as in "3 a.m." or "the C side", so a bare one counts only in the
// sentence that speaks of "the following questions".
fn names_own_choice(text: Str, questions: [Wording]) -> Bool {
  choice_count = questions.map(question => question.choices.size).max() else 0
  names_a_choice(text) or text.split_in(sentence_ends).any(sentence => {
    unicode.words(sentence.lower_ascii()).join(" ").contains("the following questions")
      and may_name_a_choice(sentence, choice_count)
  })
}

// `own_number` is that of the question that this text is in, or of a scenario's first question.
fn cited_by(text: Str, standing: Standing, own_number: Int, questions: [Wording]) -> List<Int> {
  // This runs at every key, and most wording can be passed over without splitting it.
  lower = text.lower_ascii()
  if not lower.has('q') and not lower.contains("problem") { return [] }
  if not names_a_question(text) { return [] }

  phrase = Phrase.of(text)
  neighbors = (own_number - 1, if standing is :scenario_text { own_number } else { own_number + 1 })
  var cited = List<Int>()
  for index in 0..phrase.words.size {
    if phrase.stays_inside(index, standing) { continue }
    for (first, last) in phrase.question_ranges(index, neighbors, questions.size) {
      for number in max(first, 1)..=min(last, questions.size) {
        if may_name_a_choice(text, questions[number - 1].choices.size) { cited.push(number - 1) }
      }
    }
  }

  cited
}

const sentence_ends = ascii_set(".?!:\n")

// Each sentence is read by itself, since it may begin with the article A.
fn may_name_a_choice(text: Str, choice_count: Size) -> Bool {
  names_a_choice(text)
    or text.split_in(sentence_ends)
      .any(sentence => not Phrase.of(sentence).named_letters(choice_count).is_empty())
}

// Returns the first and last number of each run of questions that this word may name. `neighbors`
// has the numbers of the previous question and the next.
fn Phrase.question_ranges(
  self,
  index: Size,
  neighbors: (Int, Int),
  question_count: Size,
) -> List<(Int, Int)> {
  if @number_after_q(index) is some(number) { return [(number, number)] }
  if not is_question_noun(@word(index)) { return [] }

  var ranges = List<(Int, Int)>()
  numbers = @numbers_after(index).sorted()
  if not numbers.is_empty() { ranges.push((numbers[0], numbers[numbers.size - 1])) }

  // In "the previous two questions", the place comes before the count.
  stated_count = numerals.value(@word(index - 1))
  count = min(stated_count else 1, question_count)
  place_index = index - if stated_count is none { 1 } else { 2 }
  (place, after) = (@word(place_index), @word_after(index))
  (previous, next) = neighbors
  if looks_back(place) or place == "last" or after == "above" {
    ranges.push((previous - count + 1, previous))
  }

  if place is "next" | "following" or after == "below" { ranges.push((next, next + count - 1)) }

  if place is "last" | "final" { ranges.push((question_count - count + 1, question_count)) }
  if numerals.is_ordinal(place)
      and @number_at(place_index) is some(first)
      and first <= question_count {
    ranges.push((first, first + count - 1))
  }

  ranges
}

// Reads the 3 of "question no. 3", or both numbers of "questions 3 to 5".
fn Phrase.numbers_after(self, noun: Size) -> List<Int> {
  var numbers = List<Int>()
  for index in noun + 1..@words.size {
    if @number_at(index) is some(number) {
      numbers.push(number)
      if not @word(noun).ends_with("s") { break }
    } else if @word(index) is not "number" | "no" | "and" | "or"
        and not range_words.has(@word(index)) {
      break
    }
  }

  numbers
}

// Both words of "twenty-one" give 21.
fn Phrase.number_at(self, index: Int) -> Int? {
  word = @word(index).trim_suffix("'s")
  numerals.compound_value(@word(index - 1), word)
    else numerals.compound_value(word, @word(index + 1))
    else numerals.value(word)
    else numerals.ordinal_value(word)
}
