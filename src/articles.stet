// Whether "a" or "an" sounds right before an answer.
import unicode
import ./wording { Span }
import ./words { Word }

pub type Article = a | an

const silent_h = ["hour", "honest", "honor", "honour", "heir"]

const sounds_like_you = [
  "unit", "unif", "union", "uniq", "univ", "use", "usa", "usu", "uti", "ure", "uri", "eu",
]

// Returns the article that the answer has to follow: the stem's last word, or one before a blank.
pub fn before_answer(stem: Str, stem_words: [Word]) -> (Article, Span)? {
  for index, word in stem_words {
    article = Article.from_name(word.lower) else continue

    // A capital A is a name, as in "Class A", unless it starts a sentence.
    is_article = word.span.of(stem) is "a" | "an"
      or index == 0
      or ends_sentence(stem[stem_words[index - 1].span.end..word.span.start])
    is_either = stem[..word.span.start].trim_end().ends_with("/")
      or (index >= 2 and stem_words[index - 2].lower == "a" and stem_words[index - 1].lower == "or")
    is_followed_by_blank = stem[word.span.end..].trim_start().starts_with("_")
    if is_article and not is_either and (is_followed_by_blank or index == stem_words.size - 1) {
      return (article, word.span)
    }
  }

  none
}

// The periods of "N.F.P.A." don't, since no space follows them.
fn ends_sentence(gap: Str) -> Bool {
  gap.has('\n') or (gap.has(' ') and gap.chars.any(char => char is '.' | '?' | '!' | ':'))
}

pub fn Article.fits(self, word: Str) -> Bool { (article_for(word) else self) == self }

// Returns none if it depends on how the word is said, as with "a RIT" and "an SOP".
fn article_for(word: Str) -> Article? {
  lower = word.lower_ascii()
  if not lower[0].is_letter() and not lower[0].is_digit() { return none }
  if lower[0].is_digit() {
    (digits, _) = unicode.split_prefix_where(lower, char => char.is_digit())
    return an_if(lower[0] == '8' or digits is "11" | "18")
  }

  if word == word.upper_ascii() {
    (as_letters, as_word) = (an_if("aefhilmnorsx".has(lower[0])), an_if("aeiou".has(lower[0])))
    is_spelled_out = word.size == 1 or not "aeiouy".has(lower[1])
    return if is_spelled_out or as_letters == as_word { as_letters } else { none }
  }

  if silent_h.any(start => lower.starts_with(start)) { return :an }
  if lower is "one" | "once" or sounds_like_you.any(start => lower.starts_with(start)) { return :a }
  an_if("aeiou".has(lower[0]))
}

fn an_if(has_vowel_sound: Bool) -> Article {
  if has_vowel_sound { :an } else { :a }
}

expect article_for(each("axe", "Engine", "hour", "SCBA", "IC", "8", "18", "X", "uninsulated"))
  == :an

expect article_for(each("halligan", "unit", "one", "PPV", "UL", "24", "180", "European")) != :an
expect article_for(each("RIT", "SOP", "échelle")) is none

test "a number's unit or ending doesn't change its article" (number: u8) {
  expect article_for("{number}{each("mm", "th", "L", ".5in")}") == article_for("{number}")
}

fn ending(stem: Str) -> Article? { before_answer(stem, words.split(stem))?.0 }

expect ending(each("It's called an", "It's called an:", "Use an ____ on a door.", "An ___ cuts."))
  == :an

expect ending(
  each(
    "It's a(n):",
    "It's a/an",
    "It's a or an",
    "Which is Class A?",
    "Is a door open?",
    "What is the N.F.P.A.?",
  )
) is none

test "what comes before its sentence doesn't hide an article" {
  sentence = each("An ___ cuts.", "A ___ cuts.", "Use an", "Is it Class A?", "Side A ___ first.")
  story = each("It's locked. ", "Ready? ", "Mayday!  ", "Complete this: ", "It's locked\n", "\"")
  expect ending(story + sentence) == ending(sentence)
}
