// Takes one line of a test apart into its stars, its label and its words.
import unicode
import ./wording { Span, position_of_letter }

pub type Note = keep_order | any_one_counts | keep_question_order | remark

pub type Label =
  | unlabeled
  | blank
  | note(Note)      // "// for the instructor only"
  | title           // "# Week 3", above everything but blank lines and notes
  | heading         // "## Ladders"
  | scenario        // "> You arrive."
  | scenario_end    // "---"
  | number(Int)     // "12." or "12)"
  | lettered(Size)  // "B.", "b)" or "(b)"
  | bullet          // "-"

// The spans are offsets in the whole test, and neither begins or ends with a star or a space.
// `content` includes the label, and `body` is what follows it. Both stop short of `trailing_note`,
// which is a note that was typed after them. A line that `follows_wording` has only notes, or
// nothing, between it and a line of a question.
pub data Line {
  whole: Span,
  content: Span,
  body: Span,
  trailing_note: Span?,
  label: Label,
  follows_wording: Bool,
  is_indented: Bool,
  has_leading_star: Bool,
  has_trailing_star: Bool,
}

// Returns whether the line is part of a question.
pub fn Line.is_wording(self) -> Bool { @label is :unlabeled | :number(_) | :lettered(_) | :bullet }

pub fn Line.is_divider(self) -> Bool { @label is :heading | :scenario | :scenario_end }

pub fn Line.is_starred(self) -> Bool { @has_leading_star or @has_trailing_star }

// Returns whether this line starts two or more columns to the right of the other's label. A line
// starts at its star if it has one there, so "* B." doesn't overhang "A.".
pub fn Line.overhangs(self, above: Line, source: Str) -> Bool {
  (indent, _) = unicode.split_prefix_where(@whole.of(source), char => char.is_space())
  columns(indent) >= columns(source[above.whole.start..above.content.start]) + 2
}

const tab_columns = 4

fn columns(margin: Str) -> Int { margin.char_count() + margin.count("\t") * (tab_columns - 1) }

// Returns the label and the words, in two pieces if a star comes between them.
pub fn Line.content_without_star(self, source: Str) -> List<Span> {
  label = Span { start: @content.start, end: @body.start }
  if label.of(source).has('*') { [without_padding(source, label), @body] } else { [@content] }
}

// Returns the line as it would be with no star.
pub fn Line.unstarred(self, source: Str) -> Text {
  indent = past_margin_star(source[@whole.start..@content.start]).cut('*').0
  label = source[@content.start..@body.start].replace("*", " ")
  words = "{indent}{label.trim()}{if label.is_empty() { "" } else { " " }}{@body.of(source)}"
  note = @trailing_note else return words
  if note.start == note.end { return words }

  gap = source[@body.end..note.start]
  "{words}{if gap.has('*') { " " } else { gap }}{note.of(source)}"
}

pub spec fn are_in_order(typed_lines: [Line]) -> Bool {
  every index, line in typed_lines {
    every earlier in 0..index { typed_lines[earlier].whole.end < line.whole.start }
  }
}

spec fn has_no_outer_star(source: Str, span: Span) -> Bool {
  span.end <= source.size
    and (span.start == span.end or (source[span.start] != '*' and source[span.end - 1] != '*'))
}

pub fn split(source: Str) -> List<Line> {
  claim are_in_order(result)

  // A star that marks a line is never part of the words that are taken from it.
  claim every line in result {
    has_no_outer_star(source, line.content) and has_no_outer_star(source, line.body)
  }

  var lines = List<Line>(), start = 0, context = Context.top
  for text in source.split('\n') {
    // Every line so far ends before this one starts.
    invariant are_in_order(lines) and every line in lines { line.whole.end < start }

    line = read_line(source, Span { start, end: start + text.size }, context)
    context = context_after(context, line.label)
    lines.push(line)
    start += text.size + 1
  }

  lines
}

// What's above a line decides what it can be. Notes make no difference.
type Context = top | between_questions | in_question

table context_after(context: Context, label: Label) -> Context {
  _    | :note(_) => context
  :top | :blank   => :top
  _    | :blank or :title or :heading or :scenario or :scenario_end => :between_questions
  _    | _        => :in_question
}

fn read_line(source: Str, whole: Span, context: Context) -> Line {
  trailing_note = find_trailing_note(source, whole)
  end = trailing_note?.start else whole.end
  content = without_padding(source, Span { start: whole.start, end })
  indented = past_margin_star(whole.of(source))
  is_indented = indented.starts_with(" ") or indented.starts_with("\t")
  (label, label_size) = read_label(content.of(source), context, is_indented)
  body = without_padding(source, Span { start: content.start + label_size, end: content.end })
  Line {
    whole,
    content,
    body,
    trailing_note,
    label: if whole.of(source).chars.all(char => char.is_space()) { :blank } else { label },
    follows_wording: context is :in_question,
    is_indented,
    has_leading_star: source[whole.start..body.start].has('*'),
    has_trailing_star: source[body.end..end].has('*'),
  }
}

fn find_trailing_note(source: Str, whole: Span) -> Span? {
  if find_note_mark(whole.of(source)) is none { return none }
  typed = without_padding(source, whole)
  if typed.of(source).starts_with("//") { return none }

  // In "http:// *" the note is empty, or the star would change what the guesser reads.
  at = find_note_mark(typed.of(source)) else return Span { start: whole.end, end: whole.end }
  Span { start: typed.start + at, end: whole.end }
}

const gaps = ascii_set(" \t")

// Finds the first "//" that has a space or a tab beside it. A star ahead of it doesn't hide one.
fn find_note_mark(text: Str) -> Size? {
  var from = 0
  while text[from..].find_bytes("//") is some(distance) {
    at = from + distance
    beside = [text[..at].trim_end_chars("*").bytes.last(), text.get(at + 2)]
    if beside.any(byte => byte is some(found) and gaps.has(found)) { return at }
    from = at + 1
  }

  none
}

// A star that's typed ahead of an indent mustn't hide it, or it would change what the guesser
// reads. One space goes with the star, as in "* Axe".
fn past_margin_star(line: Str) -> Str {
  if line.starts_with("*") { line.trim_start_chars("*").trim_prefix(" ") } else { line }
}

fn is_padding(char: Char) -> Bool { char == '*' or char.is_space() }

fn without_padding(source: Str, span: Span) -> Span {
  claim span.start <= result.start and result.end <= span.end
  claim has_no_outer_star(source, result)

  (padding, rest) = unicode.split_prefix_where(span.of(source), is_padding)
  start = span.start + padding.size
  Span { start, end: start + unicode.split_suffix_where(rest, is_padding).0.size }
}

// A note is known by how it begins.
fn read_note(text: Str) -> Note {
  words = unicode.trim_where(text, is_padding).lower_ascii()
  if words.starts_with("keep order") { return :keep_order }
  if words.starts_with("any one counts") { return :any_one_counts }
  if words.starts_with("keep question order") { :keep_question_order } else { :remark }
}

// A star doesn't hide a heading, even in "##* Hose".
fn is_heading(text: Str) -> Bool {
  rest = text.strip_prefix("##") else return false
  rest.is_empty() or rest.trim_start_chars("*").starts_with(" ")
}

// Returns the label that the text begins with, and its size.
fn read_label(text: Str, context: Context, is_indented: Bool) -> (Label, Size) {
  if text.starts_with("//") { return (:note(read_note(text[2..])), 2) }
  if context is :top and text.starts_with("# ") { return (:title, 1) }
  if not is_indented {
    if is_heading(text) { return (:heading, 2) }
    if text == "---" { return (:scenario_end, 3) }
    if text.starts_with(">") and context is not :in_question { return (:scenario, 1) }
  }

  (first, _) = unicode.split_prefix_where(text, char => not is_padding(char))
  if first is "-" | "•" { return (:bullet, first.size) }

  // A bracket ends a label even with no space after it. A period doesn't, as in "2.5" or "a.m.".
  (name, size) = match first.cut(')') {
    (before, some(_)) => (before.trim_prefix("("), before.size + 1)
    else => (first.strip_suffix(".") else "", first.size)
  }

  if name.size == 1 and position_of_letter(name[0]) is some(position) {
    return (:lettered(position), size)
  }

  if name.bytes.all(byte => byte.is_digit()) and name.to_int() is some(number) {
    return (:number(number), size)
  }

  (:unlabeled, 0)
}
