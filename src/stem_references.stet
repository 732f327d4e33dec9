// Finds a stem that names one of its choices.
part of references

// Returns whether a stem speaks of a choice by its place, as in "Unlike option B, …".
pub fn names_a_choice(stem: Str) -> Bool {
  phrase = Phrase.of(stem)
  for index, word in phrase.words {
    if not is_choice_noun(word.lower) { continue }
    before = phrase.word(index - if numerals.is_number(phrase.word(index - 1)) { 2 } else { 1 })
    if is_ordinal(before) and before != "following" { return true }

    // In "Pick the best answer. A ladder…", the letter starts a new sentence.
    marks = phrase.marks_after(index) else break
    if not can_open_label(marks) { continue }
    next = phrase.word(index + 1)
    if letter_position(next) is not none { return true }

    // In "the best answer (2 points)", the number belongs to the word after it.
    if numerals.is_number(next) and (marks is "" | "#" or phrase.word_after(index + 1) == "") {
      return true
    }
  }

  false
}
