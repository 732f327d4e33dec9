// Finds a choice's references to the other choices of its question.
part of references

pub type Reference =
  | group                // "All of the above" speaks of every choice on one side of it.
  | letters(List<Size>)  // "Both A and B" speaks of these positions.
  | unclear              // "Same as the previous answer" may depend on the whole order.

// These can begin a group of any size, as in "none of the above".
const whole_group = word_set("all none any each every no")

// These can begin a group of two, as in "neither of these".
const pair = word_set("both neither either")

// After one of those, these stand for the other choices, as in "all of them".
const pointers = word_set("these those them others other listed choices options answers")

// These only say whether choices are right, as in "Both are correct" or "1 and 2 apply".
const verdicts = word_set("are is correct true right wrong false incorrect apply applies of them")

// These point to another choice whatever is around them. The last is from "vice versa".
const always_unclear = word_set("former latter ditto foregoing aforementioned versa")

// After these, "above" and "below" are about a place or an amount.
const places = word_set("""
  from or and floor floors story stories room rooms level levels area attic ceiling roof space
  basement unit
  """)

pub fn in_choice(question: Wording, position: Size) -> List<Reference> {
  phrase = Phrase.of(question.choices[position])
  group_words = phrase.group_words(position)
  var found = List<Reference>()
  if phrase.is_bare_group() or not group_words.is_empty() {
    found.push(:group)
  } else if phrase.speaks_of_all_above() {
    found.push(:unclear)
  }

  if phrase.depends_on_the_order(question, group_words) { found.push_unique(:unclear) }

  named = phrase.named_letters(question.choices.size, except: phrase.unit_letters(question))
  if not named.is_empty() { found.push(:letters(named)) }
  found
}

// A group's own words, such as its "above", point nowhere else.
fn Phrase.depends_on_the_order(self, question: Wording, group_words: Set<Int>) -> Bool {
  choice_count = question.choices.size
  for index in 0..@words.size {
    if @counts_neighbors(index, choice_count) { return true }
    if not group_words.has(index) and @points_elsewhere(index, choice_count) { return true }
  }

  @lists_positions(question) or @speaks_of_a_side_of_a_letter(choice_count)
}

// "Both", "Neither is correct" or "All three".
fn Phrase.is_bare_group(self) -> Bool {
  (whole_group.has(@word(0)) or pair.has(@word(0)))
    and @word(0) != "no"
    and (@word(1) is "are" | "is" | "would" | "will" | "can"
      or @words[1..].all(word => verdicts.has(word.lower) or numerals.is_number(word.lower)))
}

// Returns the position of each word that's part of a group such as "none of the above".
fn Phrase.group_words(self, position: Size) -> Set<Int> {
  var found = Set<Int>()
  for start in 0..@words.size {
    end = @end_of_group(start, position) else continue
    for index in start..end { found.add(index) }
  }

  found
}

// If words such as "none of the above" begin at `index`, returns where they end.
fn Phrase.end_of_group(self, index: Int, position: Size) -> Int? {
  is_pair = pair.has(@word(index))
  if not is_pair and not whole_group.has(@word(index)) { return none }

  var at = index + 1
  while @word(at) is "of" | "the" { at += 1 }

  // Below three choices, "both of the above" means the nearest two and not the whole group.
  is_whole = not is_pair or (position <= 2 and @word(at) is not "below" | "following")
  is_group = pointers.has(@word(at)) or (is_whole and is_side(@word(at)))
  if not is_group { return none }
  if is_whole and pointers.has(@word(at)) and is_side(@word(at + 1)) { at + 2 } else { at + 1 }
}

fn Phrase.begins_with_all_none_or_any(self) -> Bool { @word(0) is "all" | "none" | "any" }

// "None of the tools above cut steel" does, though it isn't worded as a group.
fn Phrase.speaks_of_all_above(self) -> Bool {
  @begins_with_all_none_or_any() and @words.any(word => word.lower == "above")
}

// "Any choice before C" does. Even a group doesn't keep the same choices on each side of a letter.
fn Phrase.speaks_of_a_side_of_a_letter(self, choice_count: Size) -> Bool {
  if not @begins_with_all_none_or_any() { return false }
  for index, word in @words {
    if word.lower is not "above" | "before" | "after" { continue }

    // In "All of the above (A and B)", the bracket only explains.
    marks = @marks_after(index) else break
    is_ahead = if word.lower == "above" { marks == "" } else { can_open_label(marks) }
    if is_ahead and @is_capital_letter(index + 1, choice_count) { return true }
  }

  false
}

// "The floor above" has none, and "above the fire" has one.
fn Phrase.has_no_object(self, index: Int) -> Bool {
  after = @word_after(index)
  after == "" or connectors.has(after) or may_be_choice_noun(after)
}

// "The previous two" are the nearest two, even in a group such as "None of the previous two".
fn Phrase.counts_neighbors(self, index: Int, choice_count: Size) -> Bool {
  (before, word) = (@word(index - 1), @word(index))
  if not is_side(word) and word is not "these" | "those" { return false }

  is_before_count = can_count_choices(@word_after(index), choice_count)
  is_after_count = can_count_choices(before, choice_count)
  if word is not "above" | "below" { return is_before_count or is_after_count }

  // "Above 3 feet" and "one above the fire" are about places.
  (is_before_count and (before == "the" or @has_no_object(index + 1)))
    or (is_after_count and @has_no_object(index))
}

fn Phrase.points_elsewhere(self, index: Int, choice_count: Size) -> Bool {
  (before, word, after) = (@word(index - 1), @word(index), @word_after(index))
  has_no_object = @has_no_object(index)
  if word is "above" | "below" {
    return before is "the" | "as" | "see" or (has_no_object and not places.has(before))
  }

  if is_ordinal(word) {
    is_counted =
      can_count_choices(after, choice_count) and (index == 0 or before is "the" | "both" | "only")
    is_paired = after is "and" | "or" and is_ordinal(@word(index + 2))
    return may_be_choice_noun(after)
      or is_counted
      or is_paired
      or (before == "the" and has_no_object)
  }

  if word == "same" {
    is_compared = after == "as" and letter_position(@word(index + 2)) is none
    return is_compared or @word(index + 1) is "but" | "except"
  }

  always_unclear.has(word) or (may_be_choice_noun(word) and numerals.is_number(@word(index + 1)))
}

// "Both 1 and 2" is about the choices, unless the stem has a numbered list.
fn Phrase.lists_positions(self, question: Wording) -> Bool {
  numbers = @words.count(word => can_count_choices(word.lower, question.choices.size))
  joins = @words.count(word => pair.has(word.lower) or word.lower is "and" | "or" | "nor" | "only")
  numbers >= 2
    and (joins >= 1 or @text.has('&'))
    and numbers + joins + @words.count(word => verdicts.has(word.lower)) == @words.size
    and not has_numbered_list(question.stem)
}

// The "1." of "Engine 1." doesn't begin a list, since it goes on from the word before it.
fn has_numbered_list(stem: Str) -> Bool {
  list = words.split(stem)
  list.any(word => word.lower == "2") and list.any(word => {
    (before, after) = (stem[..word.span.start].trim_end_chars(" "), stem[word.span.end..])
    word.lower == "1"
      and after.get(0) is some('.' | ')')
      and before.last_bytes(1) is "" | "\n" | "(" | "." | "?" | ":"
  })
}

// "The first 2" may count choices, but "The first 30 seconds" can't.
fn can_count_choices(word: Str, choice_count: Size) -> Bool {
  word == "ones" or (numerals.value(word) is some(count) and count <= choice_count)
}
