// Finds wording that would mean something else once a test is shuffled. A false alarm only holds
// something in place, while a miss would change its meaning, so whatever is doubtful counts as a
// reference. This file has the words and the helpers that the parts share.
//
// - choice_references finds a choice that refers to others, as "Both A and B" does.
// - stem_references finds a stem that names a choice, as "Unlike option B" does.
// - question_references finds wording that names a question, as "In question 3" does.
// - citations finds which question that is, if one of its choices is named too.
// - letters tells a choice's letter from a name, a unit or the article.
part choice_references, stem_references, question_references, citations, letters

import unicode
import ./amounts
import ./numerals
import ./wording { Wording, position_of_letter }
import ./words { Word, word_set }

const directions = word_set("above below preceding previous foregoing following")
const choice_nouns = word_set("""
  choice choices option options answer answers response responses statement statements alternative
  alternatives item items
  """)
const relative_ordinals = word_set("""
  last final next previous preceding prior earlier following top bottom other opposite reverse
  """)
const backward = word_set("previous preceding prior earlier above same")
const connectors = word_set("""
  and or nor but plus only alone except then is are apply with without if when unless through thru
  to followed before after using combined together instead also again would will can could works
  """)
const range_words = word_set("to through thru")

fn is_ordinal(word: Str) -> Bool { relative_ordinals.has(word) or numerals.is_ordinal(word) }

// A stem, a choice, a scenario's text or a sentence, and its words.
type Phrase { text: Str, words: List<Word> }

fn Phrase.of(text: Str) -> Phrase { Phrase { text, words: words.split(text) } }

// Returns "" past either end.
fn Phrase.word(self, index: Int) -> Str {
  if 0 <= index < @words.size { @words[index].lower } else { "" }
}

// Returns the punctuation between this word and the next, or none after the last word.
fn Phrase.marks_after(self, index: Int) -> Text? {
  next = try @words.get(index + 1)
  unicode.words(@text[@words[index].span.end..next.span.start]).join("")
}

// Returns the next word, or "" if there's none or punctuation comes first.
fn Phrase.word_after(self, index: Int) -> Str {
  if @marks_after(index) is some("" | "-") { @word(index + 1) } else { "" }
}
