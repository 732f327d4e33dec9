// How many choices a question asks for. Its wording decides, since a student can't count the stars.
import unicode
import ./words { Word }

pub type Count = Int where 2 <= it <= 5
pub type Instruction = pick_one | pick_exactly(Count) | pick_all_that_apply

pub fn in_stem(stem: Str) -> Instruction {
  list = words.split(stem)
  for index, word in list {
    if word.lower == "all"
        and list[index + 1..].first_items(2).map(next => next.lower) == ["that", "apply"] {
      return :pick_all_that_apply
    }

    if word.lower is not "choose" | "select" | "pick" | "mark" | "circle" { continue }

    // It has to be an order, unlike "When you select two hoses, …".
    starts_sentence = index == 0 or stem[list[index - 1].span.end..word.span.start] != " "
    rest = list[index + 1..].first_items(2).filter(next => next.lower != "the")
    amount = rest.first() else continue
    if not starts_sentence or is_hyphenated(stem, amount) { continue }
    if count_of(amount.lower) is some(count) { return :pick_exactly(count) }
    if amount.lower == "all" { return :pick_all_that_apply }
  }

  :pick_one
}

// "two-person", "2 1/2-inch" and "all-purpose" say what to pick, and not how many.
fn is_hyphenated(stem: Str, word: Word) -> Bool {
  rest = stem[word.span.end..]
  after = if word.lower.to_int() is none { rest } else { without_fraction(rest) }
  (hyphen, next) = unicode.split_prefix_where(after, char => not words.is_word_char(char))
  words.hyphens.has(hyphen.trim_suffix("\n")) and not next.is_empty()
}

// Given what follows the first digit of "2 1/2", "2½" or "3/4", skips the rest of that number.
fn without_fraction(text: Str) -> Str {
  (fraction, rest) =
    unicode.split_prefix_where(text.trim_prefix(" "), char => char is '0'..='9' | '/' | '¼'..='¾')
  if fraction.has('/') or fraction is "¼" | "½" | "¾" { rest } else { text }
}

table count_of(word: Str) -> Count? {
  "two" or "2"   => 2
  "three" or "3" => 3
  "four" or "4"  => 4
  "five" or "5"  => 5
  else           => none
}

expect in_stem(
  each("Which burn? (Select ALL that apply.)", "Check all that\napply.", "Select all the fuels.")
) == :pick_all_that_apply

expect in_stem(each("Which burn? Choose TWO.", "Pick the two that burn.", "Which? (select 2)"))
  == :pick_exactly(2)

expect in_stem(
  each(
    "When you select two hoses, why?",
    "Which two burn?",
    "Choose one.",
    "Check all doors for what?",
  )
) == :pick_one
