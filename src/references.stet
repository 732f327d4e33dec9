// Finds wording that would mean something else once a test is shuffled. A false alarm only holds
// something in place, while a miss would change its meaning, so whatever is doubtful counts as a
// reference. This file has the words and the helpers that the parts share.
//
// - choice_references finds a choice that refers to others, as "Both A and B" does.
// - stem_references finds a stem that names a choice, as "Unlike option B" does.
// - question_references finds wording that names a question, as "In question 3" does.
// - citations finds which question that is, if one of its choices is named too.
// - letters tells a choice's letter from a name, a unit or the article.
part choice_references, stem_references, question_references, citations, letters

import unicode
import ./amounts
import ./numerals
import ./wording { Wording, position_of_letter }
import ./words { Word, word_set }

// The words that pick out a choice or a question by where it is. One that `is_side` may take in
// all that's on one side, as in "all of the above". One that `is_ordinal` is used as "first" is, as
// in "the last option". One that `looks_back` names an earlier question, as "prior question" does.
table Direction | is_side: Bool | is_ordinal: Bool | looks_back: Bool {
  above         | true          | false            | true
  below         | true          | false            | false
  foregoing     | true          | false            | false
  previous      | true          | true             | true
  preceding     | true          | true             | true
  following     | true          | true             | false
  prior         | false         | true             | true
  earlier       | false         | true             | true
  next          | false         | true             | false
  last          | false         | true             | false
  final         | false         | true             | false
  top           | false         | true             | false
  bottom        | false         | true             | false
  other         | false         | true             | false
  opposite      | false         | true             | false
  reverse       | false         | true             | false
  same          | false         | false            | true
}

fn is_side(word: Str) -> Bool { Direction.from_name(word)?.is_side == true }

fn looks_back(word: Str) -> Bool { Direction.from_name(word)?.looks_back == true }

fn is_ordinal(word: Str) -> Bool {
  Direction.from_name(word)?.is_ordinal == true or numerals.is_ordinal(word)
}

// These mean a choice wherever they are, so they're the only ones that count in a stem.
fn is_choice_noun(word: Str) -> Bool { word.trim_suffix("s") is "choice" | "option" | "answer" }

// Within a choice, a few more do. In a stem, "statement B" or "your first response" is more often
// about the stem's own list, or about the fire.
fn may_be_choice_noun(word: Str) -> Bool {
  is_choice_noun(word) or word.trim_suffix("s") is "response" | "statement" | "alternative" | "item"
}

// These go on from something that's complete, so the word before is neither the article "a", as in
// "A or B", nor a preposition, as in "the one above plus gloves".
const connectors = word_set("""
  and or nor but plus only alone except then is are apply with without if when unless through thru
  to followed before after using combined together instead also again would will can could works
  """)

// These join the two ends of a range, as in "A through C" or "questions 3 to 5".
const range_words = word_set("to through thru")

// A stem, a choice, a scenario's text or a sentence, and its words.
type Phrase { text: Str, words: List<Word> }

fn Phrase.of(text: Str) -> Phrase { Phrase { text, words: words.split(text) } }

// Returns "" past either end.
fn Phrase.word(self, index: Int) -> Str {
  if 0 <= index < @words.size { @words[index].lower } else { "" }
}

// Returns the punctuation between this word and the next, or none after the last word.
fn Phrase.marks_after(self, index: Int) -> Text? {
  next = try @words.get(index + 1)
  unicode.words(@text[@words[index].span.end..next.span.start]).join("")
}

// Returns the next word, or "" if there's none or punctuation comes first.
fn Phrase.word_after(self, index: Int) -> Str {
  if @marks_after(index) is some("" | "-") { @word(index + 1) } else { "" }
}
