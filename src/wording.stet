// What a student can see of a question. Nothing here knows which choices are correct.

// Choices are lettered from A to Z.
pub const max_choices = 26

// `scenario` is a position among the test's scenarios.
pub data Wording { stem: Text, choices: List<Text>, scenario: Size? = none }
  where choices.size <= max_choices

// The question itself, or one of its choices.
pub type Part = stem | choice(Size)

// A range of bytes in some text.
pub data Span { start: Size, end: Size } where start <= end

pub fn Span.of(self, text: Str) -> Str { text[@start..@end] }

pub fn Span.touches(self, other: Span) -> Bool { @start <= other.end and other.start <= @end }

pub fn letter(position: Int) -> Char {
  require 0 <= position < max_choices

  Char(u8('A' + position))
}

// Names a run of questions by their numbers, as in "Questions 4 to 6".
pub fn question_numbers(first: Int, count: Int) -> Text {
  match count {
    1 => "Question {first}"
    2 => "Questions {first} and {first + 1}"
    else => "Questions {first} to {first + count - 1}"
  }
}

// Returns the position of the choice that has this letter, in either case.
pub fn position_of_letter(byte: u8) -> Size? {
  if byte.is_letter() { Size(byte.lower_ascii() - 'a') } else { none }
}
