// Finds wording that names a question, and so depends on the order of the questions.
part of references

// "Problem 3" is question 3.
fn is_question_noun(word: Str) -> Bool { word.trim_suffix("s") is "question" | "problem" }

// "Scenario 3" depends on the order too, but doesn't say which question is meant.
fn is_question_or_scenario_noun(word: Str) -> Bool {
  is_question_noun(word) or word.trim_suffix("s") == "scenario"
}

// Reads "Q3", "Q 3", "Q.3" or "Q#3", but not a flow such as "Q = 150".
fn Phrase.number_after_q(self, index: Size) -> Int? {
  rest = try @word(index).strip_prefix("q")
  is_apart = rest.is_empty() and @marks_after(index) is some("" | "." | "#")
  if is_apart { @word(index + 1).to_int() } else { rest.to_int() }
}

// Where some wording is, which decides what it can refer to without leaving its scenario.
pub type Standing = outside | scenario_text | in_scenario(is_first: Bool, is_last: Bool)

// Says whether "the" and these two words refer to something inside the same scenario.
table is_inner_reference(standing: Standing, first: Str, second: Str) -> Bool {
  :in_scenario(_, _)     | "scenario"        | "above"     => true
  :in_scenario(_, _)     | "above" or "same" | "scenario"  => true
  :in_scenario(false, _) | "previous"        | "question"  => true
  :in_scenario(false, _) | "question"        | "above"     => true
  :in_scenario(_, false) | "next"            | "question"  => true
  :scenario_text         | "following"       | "questions" => true
  _                      | _                 | _           => false
}

// Returns whether this noun is part of a reference that stays inside its scenario.
fn Phrase.stays_inside(self, noun: Size, standing: Standing) -> Bool {
  start = noun - if @word(noun - 1) == "the" { 1 } else { 2 }
  if @word(start) != "the" or not is_inner_reference(standing, @word(start + 1), @word(start + 2)) {
    return false
  }

  // "The one before the previous question" may be outside.
  reaches_further = @word(start - 2) is "one" | "question" | "questions"
    and @word(start - 1) is "before" | "after" | "above" | "below" | "preceding" | "following"
    and @word_after(start - 2) != ""
  @word(noun) == "scenario" or not (reaches_further or @gives_own_number(noun))
}

// "The following questions (4-6)" does, but "In the previous question, two crews…" doesn't.
fn Phrase.gives_own_number(self, noun: Size) -> Bool {
  at = noun + if @word(noun + 1) is "number" | "numbers" | "no" { 2 } else { 1 }
  if not numerals.is_number(@word(at)) or @marks_after(noun) is some("." | "?" | "!") {
    return false
  }

  next = @word_after(at)
  if @word(noun) == "questions" {
    return next is "" | "and" | "or" or range_words.has(next) or numerals.is_number(next)
  }

  marks = @marks_after(at - 1) else ""
  marks.has('#') or (next == "" and marks != ",")
}

// Returns whether wording depends on the order of the questions, as "In question 3, …" does. The
// order within its own scenario doesn't count, since that never changes.
pub fn names_a_question(text: Str, standing: Standing = :outside) -> Bool {
  phrase = Phrase.of(text)
  for index, word in phrase.words {
    if phrase.number_after_q(index) is not none { return true }
    if not is_question_or_scenario_noun(word.lower) or phrase.stays_inside(index, standing) {
      continue
    }

    (before, after) = (phrase.word(index - 1), phrase.word(index + 1))
    is_numbered =
      numerals.is_number(after) or after.get(0)?.is_digit() == true or after is "number" | "no"
    is_placed = looks_back(before) or after is "above" | "below" or before is "next" | "last"
    is_counted =
      word.lower.starts_with("question") and (numerals.is_number(before) or is_ordinal(before))
    if is_numbered
        or is_placed
        or (is_counted and (before, word.lower) != ("following", "question")) {
      return true
    }
  }

  false
}
