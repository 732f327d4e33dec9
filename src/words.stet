// Splits wording into words, the way that someone who doesn't understand it would.
import unicode
import ./wording { Span }

// `lower` is the word in lower case, with a plain apostrophe. `root` is that without its ending,
// or none for a word such as "the" that says nothing about the subject.
pub data Word { span: Span, lower: Text, root: Text? }

pub fn word_set(list: Str) -> Set<Text> { Set.of(list.words().map(word => Text(word))) }

const filler = word_set("""
  about above after all also always and answer any are because been before being below best between
  both but called can cannot choose considered correct could does don't during each either every
  except following for from had has have her him his how into its known least may might more most
  must neither never none nor not often one only onto other out over select shall she should some
  such than that the their them then there these they this those through true false under upon use
  used uses using usually was were what when where which while who whom whose why will with within
  would you your an as at be by do if in is it no of on or so to up
  """)

// A plain hyphen, a typeset one, and one that a line can't break at. A dash isn't one.
pub const hyphens = ["-", "\u{2010}", "\u{2011}"]

const endings = ["ions", "ings", "ion", "ing", "ies", "ied", "'s", "es", "ed", "s", "e", "y"]
const min_root_size = 3

pub fn split(text: Str) -> List<Word> {
  claim every word in result { word.span.end <= text.size }

  var found = List<Word>(), start = 0
  for (at, char) in unicode.char_indices(text) {
    if is_word_char(char) or (at > start and joins_word(text, at, char)) { continue }
    if at > start { found.push(word_at(text, Span { start, end: at })) }
    start = at + char.utf8_size()
  }

  if text.size > start { found.push(word_at(text, Span { start, end: text.size })) }
  found
}

pub fn is_word_char(char: Char) -> Bool {
  unicode.is_letter(char) or char.is_digit() or char is '\u{300}'..='\u{36f}'  // Those are accents.
}

// Keeps "don't", "2.5" and "1,000" whole.
fn joins_word(text: Str, at: Int, char: Char) -> Bool {
  next = text.get(at + char.utf8_size()) else return false
  match char {
    '\'' | '’' => next.is_letter()
    '.' | ',' => text[at - 1].is_digit() and next.is_digit()
    else => false
  }
}

fn word_at(text: Str, span: Span) -> Word {
  typed = span.of(text)
  lower = if typed.is_ascii() {
    typed.lower_ascii()
  } else {
    unicode.lower(typed).replace("’", "'")
  }

  // A short word counts only if it's a number or an abbreviation, such as "50" or "CO".
  is_long_enough = typed.size > 2 or (typed.size == 2 and typed == typed.upper_ascii())
  root: Text? = if is_long_enough and not filler.has(lower) { without_ending(lower) } else { none }
  Word { span, lower, root }
}

fn without_ending(word: Str) -> Text {
  if word.ends_with("ss") { return word }
  for ending in endings {
    if word.strip_suffix(ending) is some(root) and root.size >= min_root_size { return root }
  }

  // A short word keeps its y, and has to match its other forms, as "pry" does "pries".
  if word.strip_suffix("y") is some(root) { "{root}i" } else { word }
}

pub fn roots(list: [Word]) -> Set<Text> { Set.of(list.filter_map(word => word.root)) }

expect split("Don’t use 2.5-inch hose, café.").map(word => word.lower)
  == ["don't", "use", "2.5", "inch", "hose", "café"]

expect roots(split("ventilate Ventilation ventilating ventilates")).size == 1
expect roots(split("pry pries pried")).size == 1
expect roots(split("hose hoses gas gases glass glasses supply supplies")).size == 4
expect roots(split("Which of the following is CO at 50?")).keys() == ["co", "50"]
