// Reads a choice that's a number and a unit, such as "1,000 gpm" or "1 3/4 inches". This is
// for the order on the papers. The guesser reads numbers in his own way, as a `Figure`.
import big { Integer }
import unicode
import ./words { hyphens }

// A number is kept exactly, so that "1 1/3" ties with "4/3".
type Fraction { numerator: Integer, denominator: Integer } where denominator.sign() > 0

// `unit` is in lower case, in pieces that are each a word or some punctuation.
pub type Amount { value: Fraction, unit: List<Text> }

const minus_signs = ["-", "−", "–"]
const quarters = ["¼", "½", "¾"]

pub fn parse(text: Str) -> Amount? {
  sign = minus_signs.first_where(each => text.starts_with(each)) else ""
  var (value, unit) = try split_number(text[sign.size..])
  if not sign.is_empty() { value.numerator = value.numerator.neg() }
  Amount { value, unit: split_unit(unit) }
}

// Returns the number that the text begins with, and what follows it.
fn split_number(text: Str) -> (Fraction, Str)? {
  for index, symbol in quarters {
    (before, some(unit)) = text.cut_text(symbol) else continue
    whole = parse_whole_part(before) else continue

    // "½ to ¾ inch" is a range.
    if unit.bytes.any(byte => byte.is_digit()) or quarters.any(each => unit.contains(each)) {
      return none
    }

    return (mixed_number(whole, Integer.from_int(index + 1), Integer.from_int(4)), unit)
  }

  end = (try text.bytes.find_last_where(byte => byte.is_digit())) + 1
  (try parse_number(text[..end]), text[end..])
}

fn parse_number(text: Str) -> Fraction? {
  (before, some(after)) = text.cut('/') else return parse_decimal(text)
  denominator = try parse_whole(after)
  if denominator.is_zero() { return none }

  (whole, part) = unicode.split_suffix_where(before, char => char.is_digit() or char == ',')
  mixed_number(try parse_whole_part(whole), try parse_whole(part), denominator)
}

// Reads what comes before a fraction, such as "", "1", "1 " or "1-".
fn parse_whole_part(text: Str) -> Integer? {
  if text.is_empty() { return Integer.from_int(0) }
  for hyphen in hyphens {
    if text.strip_suffix(hyphen) is some(digits) { return parse_whole(digits) }
  }

  parse_whole(unicode.split_suffix_where(text, char => char.is_space()).0)
}

fn mixed_number(whole: Integer, part: Integer, denominator: Integer) -> Fraction {
  Fraction { numerator: whole.mul(denominator).add(part), denominator }
}

fn parse_decimal(text: Str) -> Fraction? {
  (before, some(decimals)) = text.cut('.')
    else return Fraction { numerator: try parse_whole(text), denominator: Integer.from_int(1) }

  whole = if before.is_empty() { Integer.from_int(0) } else { try parse_whole(before) }
  mixed_number(whole, try parse_digits(decimals), Integer.from_int(10).pow(decimals.size))
}

// Commas have to be where thousands commas go, so "1,5" isn't taken for 15.
fn parse_whole(text: Str) -> Integer? {
  (first, some(rest)) = text.cut(',') else return parse_digits(text)
  if not 1 <= first.size <= 3 or rest.split(',').any(group => group.size != 3) { return none }
  parse_digits(text.replace(",", ""))
}

fn parse_digits(text: Str) -> Integer? {
  if not text.bytes.all(byte => byte.is_digit()) { return none }
  Integer.parse_decimal(text, max_digits: text.size)
}

fn split_unit(text: Str) -> List<Text> {
  var pieces = List<Text>()
  for word in unicode.words(unicode.name_key(text)) {
    var rest = word
    while rest.chars.first() is some(first) {
      is_letter = unicode.is_letter(first)
      (piece, after) =
        unicode.split_prefix_where(rest, char => unicode.is_letter(char) == is_letter)
      pieces.push(piece)
      rest = after
    }
  }

  pieces
}

pub spec fn is_lower(a: Amount, b: Amount) -> Bool {
  a.value.numerator.value() * b.value.denominator.value()
    < b.value.numerator.value() * a.value.denominator.value()
}

// Returns -1, 0 or 1, as this amount's number is lower than the other's, equal to it or higher.
pub fn Amount.compare(self, other: Amount) -> Int {
  claim (result < 0) == is_lower(self, other) and (result > 0) == is_lower(other, self)

  @value.numerator.mul(other.value.denominator)
    .compare(other.value.numerator.mul(@value.denominator))
}

pub fn Amount.has_same_unit(self, other: Amount) -> Bool {
  @unit == other.unit or is_plural_of(@unit, other.unit) or is_plural_of(other.unit, @unit)
}

// Returns whether both texts are amounts, and have the same unit.
pub fn share_a_unit(first: Str, second: Str) -> Bool {
  parse(first) is some(a) and parse(second) is some(b) and a.has_same_unit(b)
}

// Returns whether the two are spelled alike, once any of the first one's words have lost an "s" or
// an "es". Dropping those from both would make "miles" the same as "mils".
fn is_plural_of(plural: [Text], singular: [Text]) -> Bool {
  spelling = singular.join("")
  var ends: List<Int> = [0]  // Where in `spelling` the pieces so far may end.
  for piece in plural {
    var next = List<Int>()
    for form in [piece[..], piece.trim_suffix("s"), piece.trim_suffix("es")] {
      for end in ends {
        if spelling[end..].starts_with(form) { next.push_unique(end + form.size) }
      }
    }

    ends = next
  }

  ends.has(spelling.size)
}
