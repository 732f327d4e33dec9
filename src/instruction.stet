// How many choices a question asks for. Its wording decides, since a student can't count the stars.
import ./words

pub type Count = Int where 2 <= it <= 5
pub type Instruction = pick_one | pick_exactly(Count) | pick_all_that_apply

pub fn in_stem(stem: Str) -> Instruction {
  list = words.split(stem)
  for index, word in list {
    if word.lower == "all"
        and list[index + 1..].first_items(2).map(next => next.lower) == ["that", "apply"] {
      return :pick_all_that_apply
    }

    if word.lower is not "choose" | "select" | "pick" | "mark" | "circle" { continue }

    // It has to be an order, unlike "When you select two hoses, …".
    starts_sentence = index == 0 or stem[list[index - 1].span.end..word.span.start] != " "
    rest = list[index + 1..].first_items(2).filter(next => next.lower != "the")
    if not starts_sentence { continue }
    if rest.first() is some(next) and count_of(next.lower) is some(count) {
      return :pick_exactly(count)
    }

    if rest.first()?.lower == "all" { return :pick_all_that_apply }
  }

  :pick_one
}

table count_of(word: Str) -> Count? {
  "two" or "2"   => 2
  "three" or "3" => 3
  "four" or "4"  => 4
  "five" or "5"  => 5
  else           => none
}

expect in_stem(
  each("Which burn? (Select ALL that apply.)", "Check all that\napply.", "Select all the fuels.")
) == :pick_all_that_apply

expect in_stem(each("Which burn? Choose TWO.", "Pick the two that burn.", "Which? (select 2)"))
  == :pick_exactly(2)

expect in_stem(
  each(
    "When you select two hoses, why?",
    "Which two burn?",
    "Choose one.",
    "Check all doors for what?",
  )
) == :pick_one
