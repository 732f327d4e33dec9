// Tells the letter of a choice from a name, a unit or the article "a".
part of references

// Directly after these, a letter is a name, as in "Class A" or "Side C".
const lettered_things = word_set("""
  class classes type types side sides level levels division divisions group groups sector zone
  shift grade category plan hepatitis vitamin appendix figure exposure
  """)

// These can't follow the article "a", so the A of "A from the roof" is a letter.
const never_after_article = word_set("""
  as at by during for from in into of on onto over under until while because so than that the which
  it too once twice does has had was were may might must should
  """)

fn letter_position(word: Str) -> Size? {
  name = word.trim_suffix("'s")
  if name.size == 1 { position_of_letter(name[0]) } else { none }
}

fn can_open_label(marks: Str) -> Bool { marks is "" | "#" | "(" | "[" | "\"" | "“" | "'" | "‘" }

fn Phrase.is_capital_letter(self, index: Size, choice_count: Size) -> Bool {
  position = letter_position(@word(index)) else return false
  position < choice_count and @text[@words[index].span.start] is 'A'..='Z'
}

// The A of "15 A" is only a unit if choice A is "30 A". Returns the positions of such letters.
fn Phrase.unit_letters(self, question: Wording) -> List<Size> {
  Set.of(@words.filter_map(word => letter_position(word.lower))).keys().filter(position => {
    question.choices.get(position) is some(named) and amounts.share_a_unit(@text, named)
  })
}

// Returns the positions that are named by letter, in order.
fn Phrase.named_letters(self, choice_count: Size, except: [Size] = []) -> List<Size> {
  var named = List<Size>(), is_name = false, has_article = false
  for index, word in @words {
    is_name = @begins_names(index) or (is_name and @continues_names(index))
    position = letter_position(word.lower) else continue
    if is_name or position >= choice_count or @text[..word.span.start].ends_with("°") { continue }
    if except.has(position) { continue }
    if @may_be_article(index) { has_article = true } else { named.push_unique(position) }
  }

  if has_article and not named.is_empty() { named.push_unique(0) }
  named.sort()
  is_range = @text.chars.any(char => char is '-' | '\u{2010}'..='\u{2015}' | '−' | '…')
    or @text.contains("..")
    or @words.any(word => range_words.has(word.lower))
  if is_range and named is [first, .., last] {
    return List.filled_by(last - first + 1, step => first + step)
  }

  named
}

// The A of "Class A" or "Class-A" does, but not the B of "at ground level - B on the roof".
fn Phrase.begins_names(self, index: Int) -> Bool {
  if not lettered_things.has(@word(index - 1)) { return false }
  gap = @text[@words[index - 1].span.end..@words[index].span.start]
  letter_position(@word(index)) is not none and (gap == "-" or unicode.trim(gap).is_empty())
}

const clause_ends = ascii_set(".;:?!()[]")

// The list in "Class A, B or C" goes on to its last letter, but "Side C; B is slower" ends at C.
fn Phrase.continues_names(self, index: Int) -> Bool {
  marks = @marks_after(index - 1) else return false
  if @word(index) is "and" | "or" { return marks.trim_suffix("(").find_in(clause_ends) is none }
  letter_position(@word(index)) is not none and marks.find_in(clause_ends) is none
}

fn Phrase.may_be_article(self, index: Int) -> Bool {
  after = @word_after(index)
  can_be_spelled_so = @words[index].span.of(@text) == "a" or (index == 0 and @word(0) == "a")
  can_be_spelled_so
    and after != ""
    and not connectors.has(after)
    and not never_after_article.has(after)
    and letter_position(after) is none
    and not may_be_choice_noun(@word(index - 1))
    and @word(index - 2) != "same"
}
