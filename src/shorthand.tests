// Writes a test, a paper or a key on one line, as the tickets do.

const stems = [
  "Which is first?", "What is next?", "Who goes in?", "Where is it?", "When is it over?",
]

// Types a test that has " | " for each line break, "␣" for a space of indent, and Q1 to Q5 for
// questions that have no clue.
pub fn spelled_out(shorthand: Str) -> Text {
  var text = shorthand.split('|').map(line => line.trim()).join("\n").replace("␣", " ")
  for index, stem in stems {
    text = text.replace("Q{index + 1}", "{index + 1}. {stem}\n*A. w\nB. x\nC. y\nD. z")
  }

  text
}

// Returns a paper or a key in the same way, without its choices, its blank rows or its top rows.
pub fn in_brief(page: Str) -> Text {
  var rows = List<Text>(), count = 0
  for row in page.cut_text(if page.contains("Date: ") { "_\n" } else { "\n\n" }).1?.lines()
      else [] {
    if row.strip_prefix("{count + 1}. ") is some(rest) {
      count += 1
      number = stems.find_where(stem => rest == stem).map(index => index + 1)
        else rest.cut_text("(question ").1?.cut(' ').0.to_int()
      rows.push(if number is some(typed) { "Q{typed}" } else { rest })
    } else if not row.is_empty() and not row.starts_with(" ") and not row.starts_with("Correct") {
      rows.push(row)
    }
  }

  rows.join(" | ")
}

// Returns the different papers in an export, in brief and sorted.
pub fn different_papers(pages: [(Text, Text)]) -> List<Text> {
  Set.of(pages.map(((page, _)) => in_brief(page))).keys().sorted()
}
