// Words that make a statement sound too sweeping to be true, or too careful to be false.
import ./words { Word, word_set }

pub type Tone = absolute | hedged

const absolutes = word_set("""
  always never only all every must impossible completely entirely totally absolutely guaranteed
  guarantees regardless solely exclusively cannot nothing everything everyone nobody
  """)

const hedges = word_set("""
  usually often generally typically sometimes may might probably likely normally commonly
  frequently possibly approximately appropriate tends seldom rarely depending depends
  """)

pub fn of(word: Word) -> Tone? {
  if absolutes.has(word.lower) {
    :absolute
  } else if hedges.has(word.lower) {
    :hedged
  } else {
    none
  }
}

// Returns the word by which a stem asks for the wrong statement, as in "Which is NOT true?". A
// plain "not" is too often part of the story, as in "If the pump does not prime, …".
pub fn negation(stem: Str, stem_words: [Word]) -> Word? {
  for index, word in stem_words {
    is_shouted = word.span.of(stem) is "NOT" | "NEVER" | "LEAST" | "FALSE" | "EXCEPT"
    next = stem_words.get(index + 1)?.lower else ""
    is_plain = word.lower is "except" | "incorrect" | "untrue"
      or (word.lower == "not" and next is "true" | "correct")
      or (word.lower == "false"
        and next == ""
        and index > 0
        and stem_words[index - 1].lower == "is")
    if is_shouted or is_plain { return word }
  }

  none
}

fn is_negative(stem: Str) -> Bool { negation(stem, words.split(stem)) is not none }

expect is_negative(
  each("Which is NOT safe?", "All are true except:", "Which is not true?", "Which is false?")
)

expect not is_negative(
  each("If it does not prime, what then?", "True or false?", "What's a false alarm?")
)
