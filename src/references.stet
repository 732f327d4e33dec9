// Finds wording that refers to other choices. A false alarm only holds a choice in place, while a
// miss would change its meaning, so whatever is doubtful counts as a reference.
part citations

import unicode
import ./amounts
import ./numerals
import ./wording { Wording, position_of_letter }
import ./words { Word, word_set }

pub type Reference =
  | group                // "All of the above" speaks of every choice on one side of it.
  | letters(List<Size>)  // "Both A and B" speaks of these positions.
  | unclear              // "Same as the previous answer" may depend on the whole order.

const whole_group = word_set("all none any each every no")
const pair = word_set("both neither either")
const directions = word_set("above below preceding previous foregoing following")
const pointers = word_set("these those them others other listed choices options answers")
const choice_nouns = word_set("""
  choice choices option options answer answers response responses statement statements alternative
  alternatives item items
  """)
const verdicts = word_set("are is correct true right wrong false incorrect apply applies of them")
const relative_ordinals = word_set("""
  last final next previous preceding prior earlier following top bottom other opposite reverse
  """)
const always_unclear = word_set("former latter ditto foregoing aforementioned versa")
const connectors = word_set("""
  and or nor but plus only alone except then is are apply with without if when unless through thru
  to followed before after using combined together instead also again would will can could works
  """)
const never_after_article = word_set("""
  as at by during for from in into of on onto over under until while because so than that the which
  it too once twice does has had was were may might must should
  """)
const range_words = word_set("to through thru")

// After these, "above" and "below" are about a place or an amount.
const places = word_set("""
  from or and floor floors story stories room rooms level levels area attic ceiling roof space
  basement unit
  """)

// Directly after these, a letter is a name, as in "Class A" or "Side C".
const lettered_things = word_set("""
  class classes type types side sides level levels division divisions group groups sector zone
  shift grade category plan hepatitis vitamin appendix figure exposure
  """)

fn is_ordinal(word: Str) -> Bool { relative_ordinals.has(word) or numerals.is_ordinal(word) }

// "The first 2" may count choices, but "The first 30 seconds" can't.
fn can_count_choices(word: Str, choice_count: Size) -> Bool {
  word == "ones" or (numerals.value(word) is some(count) and count <= choice_count)
}

// A choice's text, and its words.
type Phrase { text: Str, words: List<Word> }

fn Phrase.of(text: Str) -> Phrase { Phrase { text, words: words.split(text) } }

// Returns "" past either end.
fn Phrase.word(self, index: Int) -> Str {
  if 0 <= index < @words.size { @words[index].lower } else { "" }
}

// Returns the punctuation between this word and the next, or none after the last word.
fn Phrase.marks_after(self, index: Int) -> Text? {
  next = try @words.get(index + 1)
  unicode.words(@text[@words[index].span.end..next.span.start]).join("")
}

// Returns the next word, or "" if there's none or punctuation comes first.
fn Phrase.word_after(self, index: Int) -> Str {
  if @marks_after(index) is some("" | "-") { @word(index + 1) } else { "" }
}

pub fn in_choice(question: Wording, position: Size) -> List<Reference> {
  phrase = Phrase.of(question.choices[position])
  var found = List<Reference>(), group_end = 0
  if phrase.is_bare_group() { found.push(:group) }

  for index in 0..phrase.words.size {
    if phrase.end_of_group(index, position) is some(end) {
      found.push_unique(:group)
      group_end = end
    }

    if phrase.counts_neighbors(index, question.choices.size) { found.push_unique(:unclear) }
    if index >= group_end and phrase.points_elsewhere(index, question.choices.size) {
      found.push_unique(:unclear)
    }
  }

  if phrase.lists_positions(question)
      or phrase.speaks_of_a_side(question.choices.size, is_group: found.has(:group)) {
    found.push_unique(:unclear)
  }

  named = phrase.named_letters(question.choices.size, except: phrase.unit_letters(question))
  if not named.is_empty() { found.push(:letters(named)) }
  found
}

// "Both", "Neither is correct" or "All three".
fn Phrase.is_bare_group(self) -> Bool {
  (whole_group.has(@word(0)) or pair.has(@word(0)))
    and @word(0) != "no"
    and (@word(1) is "are" | "is" | "would" | "will" | "can"
      or @words[1..].all(word => verdicts.has(word.lower) or numerals.is_number(word.lower)))
}

// If words such as "none of the above" begin at `index`, returns where they end.
fn Phrase.end_of_group(self, index: Int, position: Size) -> Int? {
  is_pair = pair.has(@word(index))
  if not is_pair and not whole_group.has(@word(index)) { return none }

  var at = index + 1
  while @word(at) is "of" | "the" { at += 1 }

  // Below three choices, "both of the above" means the nearest two and not the whole group.
  is_whole = not is_pair or (position <= 2 and @word(at) is not "below" | "following")
  is_group = pointers.has(@word(at)) or (is_whole and directions.has(@word(at)))
  if not is_group { return none }
  if is_whole and pointers.has(@word(at)) and directions.has(@word(at + 1)) {
    at + 2
  } else {
    at + 1
  }
}

// "None of the tools above cut steel" does, and so does "Any choice before C". A group already
// keeps the same choices above it, but not the same ones on each side of a letter.
fn Phrase.speaks_of_a_side(self, choice_count: Size, is_group: Bool) -> Bool {
  if @word(0) is not "all" | "none" | "any" { return false }
  for index, word in @words {
    if word.lower is not "above" | "before" | "after" { continue }
    if word.lower == "above" and not is_group { return true }

    // In "All of the above (A and B)", the bracket only explains.
    marks = @marks_after(index) else break
    is_ahead = if word.lower == "above" { marks == "" } else { can_open_label(marks) }
    if is_ahead and @is_capital_letter(index + 1, choice_count) { return true }
  }

  false
}

fn can_open_label(marks: Str) -> Bool { marks is "" | "#" | "(" | "[" | "\"" | "“" | "'" | "‘" }

fn Phrase.is_capital_letter(self, index: Size, choice_count: Size) -> Bool {
  position = letter_position(@word(index)) else return false
  position < choice_count and @text[@words[index].span.start] is 'A'..='Z'
}

// "The floor above" has none, and "above the fire" has one.
fn Phrase.has_no_object(self, index: Int) -> Bool {
  after = @word_after(index)
  after == "" or connectors.has(after) or choice_nouns.has(after)
}

// "The previous two" are the nearest two, even in a group such as "None of the previous two".
fn Phrase.counts_neighbors(self, index: Int, choice_count: Size) -> Bool {
  (before, word) = (@word(index - 1), @word(index))
  if not directions.has(word) and word is not "these" | "those" { return false }

  is_before_count = can_count_choices(@word_after(index), choice_count)
  is_after_count = can_count_choices(before, choice_count)
  if word is not "above" | "below" { return is_before_count or is_after_count }

  // "Above 3 feet" and "one above the fire" are about places.
  (is_before_count and (before == "the" or @has_no_object(index + 1)))
    or (is_after_count and @has_no_object(index))
}

fn Phrase.points_elsewhere(self, index: Int, choice_count: Size) -> Bool {
  (before, word, after) = (@word(index - 1), @word(index), @word_after(index))
  has_no_object = @has_no_object(index)
  if word is "above" | "below" {
    return before is "the" | "as" | "see" or (has_no_object and not places.has(before))
  }

  if is_ordinal(word) {
    is_counted =
      can_count_choices(after, choice_count) and (index == 0 or before is "the" | "both" | "only")
    is_paired = after is "and" | "or" and is_ordinal(@word(index + 2))
    return choice_nouns.has(after) or is_counted or is_paired or (before == "the" and has_no_object)
  }

  if word == "same" {
    is_compared = after == "as" and letter_position(@word(index + 2)) is none
    return is_compared or @word(index + 1) is "but" | "except"
  }

  always_unclear.has(word) or (choice_nouns.has(word) and numerals.is_number(@word(index + 1)))
}

// "Both 1 and 2" is about the choices, unless the stem has a numbered list.
fn Phrase.lists_positions(self, question: Wording) -> Bool {
  numbers = @words.count(word => can_count_choices(word.lower, question.choices.size))
  joins = @words.count(word => pair.has(word.lower) or word.lower is "and" | "or" | "nor" | "only")
  numbers >= 2
    and (joins >= 1 or @text.has('&'))
    and numbers + joins + @words.count(word => verdicts.has(word.lower)) == @words.size
    and not has_numbered_list(question.stem)
}

// The "1." of "Engine 1." doesn't begin a list, since it goes on from the word before it.
fn has_numbered_list(stem: Str) -> Bool {
  list = words.split(stem)
  list.any(word => word.lower == "2") and list.any(word => {
    (before, after) = (stem[..word.span.start].trim_end_chars(" "), stem[word.span.end..])
    word.lower == "1"
      and after.get(0) is some('.' | ')')
      and before.last_bytes(1) is "" | "\n" | "(" | "." | "?" | ":"
  })
}

fn letter_position(word: Str) -> Size? {
  name = word.trim_suffix("'s")
  if name.size == 1 { position_of_letter(name[0]) } else { none }
}

// The A of "15 A" is only a unit if choice A is "30 A". Returns the positions of such letters.
fn Phrase.unit_letters(self, question: Wording) -> List<Size> {
  Set.of(@words.filter_map(word => letter_position(word.lower))).keys().filter(position => {
    question.choices.get(position) is some(named) and amounts.share_a_unit(@text, named)
  })
}

// Returns the positions that are named by letter, in order.
fn Phrase.named_letters(self, choice_count: Size, except: [Size] = []) -> List<Size> {
  var named = List<Size>(), is_name = false, has_article = false
  for index, word in @words {
    is_name = @begins_names(index) or (is_name and @continues_names(index))
    position = letter_position(word.lower) else continue
    if is_name or position >= choice_count or @text[..word.span.start].ends_with("°") { continue }
    if except.has(position) { continue }
    if @may_be_article(index) { has_article = true } else { named.push_unique(position) }
  }

  if has_article and not named.is_empty() { named.push_unique(0) }
  named.sort()
  is_range = @text.chars.any(char => char is '-' | '\u{2010}'..='\u{2015}' | '−' | '…')
    or @text.contains("..")
    or @words.any(word => range_words.has(word.lower))
  if is_range and named is [first, .., last] {
    return List.filled_by(last - first + 1, step => first + step)
  }

  named
}

// The A of "Class A" or "Class-A" does, but not the B of "at ground level - B on the roof".
fn Phrase.begins_names(self, index: Int) -> Bool {
  if not lettered_things.has(@word(index - 1)) { return false }
  gap = @text[@words[index - 1].span.end..@words[index].span.start]
  letter_position(@word(index)) is not none and (gap == "-" or unicode.trim(gap).is_empty())
}

const clause_ends = ascii_set(".;:?!()[]")

// The list in "Class A, B or C" goes on to its last letter, but "Side C; B is slower" ends at C.
fn Phrase.continues_names(self, index: Int) -> Bool {
  marks = @marks_after(index - 1) else return false
  if @word(index) is "and" | "or" { return marks.trim_suffix("(").find_in(clause_ends) is none }
  letter_position(@word(index)) is not none and marks.find_in(clause_ends) is none
}

fn Phrase.may_be_article(self, index: Int) -> Bool {
  after = @word_after(index)
  can_be_spelled_so = @words[index].span.of(@text) == "a" or (index == 0 and @word(0) == "a")
  can_be_spelled_so
    and after != ""
    and not connectors.has(after)
    and not never_after_article.has(after)
    and letter_position(after) is none
    and not choice_nouns.has(@word(index - 1))
    and @word(index - 2) != "same"
}

// Returns whether a stem speaks of a choice by its place, as in "Unlike option B, …".
pub fn names_a_choice(stem: Str) -> Bool {
  phrase = Phrase.of(stem)
  for index, word in phrase.words {
    if word.lower.trim_suffix("s") is not "choice" | "option" | "answer" { continue }
    before = phrase.word(index - if numerals.is_number(phrase.word(index - 1)) { 2 } else { 1 })
    if is_ordinal(before) and before != "following" { return true }

    // In "Pick the best answer. A ladder…", the letter starts a new sentence.
    marks = phrase.marks_after(index) else break
    if not can_open_label(marks) { continue }
    next = phrase.word(index + 1)
    if letter_position(next) is not none { return true }

    // In "the best answer (2 points)", the number belongs to the word after it.
    if numerals.is_number(next) and (marks is "" | "#" or phrase.word_after(index + 1) == "") {
      return true
    }
  }

  false
}

const question_nouns = word_set("question questions scenario scenarios problem problems")
const backward = word_set("previous preceding prior earlier above same")

// Reads "Q3", "Q 3", "Q.3" or "Q#3", but not a flow such as "Q = 150".
fn Phrase.number_after_q(self, index: Size) -> Int? {
  rest = try @word(index).strip_prefix("q")
  is_apart = rest.is_empty() and @marks_after(index) is some("" | "." | "#")
  if is_apart { @word(index + 1).to_int() } else { rest.to_int() }
}

// Where some wording is, which decides what it can refer to without leaving its scenario.
pub type Standing = outside | scenario_text | in_scenario(is_first: Bool, is_last: Bool)

table is_inner_reference(standing: Standing, first: Str, second: Str) -> Bool {
  :in_scenario(_, _)     | "scenario"        | "above"     => true
  :in_scenario(_, _)     | "above" or "same" | "scenario"  => true
  :in_scenario(false, _) | "previous"        | "question"  => true
  :in_scenario(false, _) | "question"        | "above"     => true
  :in_scenario(_, false) | "next"            | "question"  => true
  :scenario_text         | "following"       | "questions" => true
  _                      | _                 | _           => false
}

// Returns whether this noun is part of a reference that stays inside its scenario.
fn Phrase.stays_inside(self, noun: Size, standing: Standing) -> Bool {
  start = noun - if @word(noun - 1) == "the" { 1 } else { 2 }
  if @word(start) != "the" or not is_inner_reference(standing, @word(start + 1), @word(start + 2)) {
    return false
  }

  // "The one before the previous question" may be outside.
  reaches_further = @word(start - 2) is "one" | "question" | "questions"
    and @word(start - 1) is "before" | "after" | "above" | "below" | "preceding" | "following"
    and @word_after(start - 2) != ""
  @word(noun) == "scenario" or not (reaches_further or @gives_own_number(noun))
}

// "The following questions (4-6)" does, but "In the previous question, two crews…" doesn't.
fn Phrase.gives_own_number(self, noun: Size) -> Bool {
  at = noun + if @word(noun + 1) is "number" | "numbers" | "no" { 2 } else { 1 }
  if not numerals.is_number(@word(at)) or @marks_after(noun) is some("." | "?" | "!") {
    return false
  }

  next = @word_after(at)
  if @word(noun) == "questions" {
    return next is "" | "and" | "or" or range_words.has(next) or numerals.is_number(next)
  }

  marks = @marks_after(at - 1) else ""
  marks.has('#') or (next == "" and marks != ",")
}

// Returns whether wording depends on the order of the questions, as "In question 3, …" does. The
// order within its own scenario doesn't count, since that never changes.
pub fn names_a_question(text: Str, standing: Standing = :outside) -> Bool {
  phrase = Phrase.of(text)
  for index, word in phrase.words {
    if phrase.number_after_q(index) is not none { return true }
    if not question_nouns.has(word.lower) or phrase.stays_inside(index, standing) { continue }

    (before, after) = (phrase.word(index - 1), phrase.word(index + 1))
    is_numbered =
      numerals.is_number(after) or after.get(0)?.is_digit() == true or after is "number" | "no"
    is_placed = backward.has(before) or after is "above" | "below" or before is "next" | "last"
    is_counted =
      word.lower.starts_with("question") and (numerals.is_number(before) or is_ordinal(before))
    if is_numbered
        or is_placed
        or (is_counted and (before, word.lower) != ("following", "question")) {
      return true
    }
  }

  false
}
