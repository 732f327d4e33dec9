// Exports tests through the real main, to check what their notes do. The margin and the refusals
// are read by src/screens.tests.
import ./main { expect_keys, export_sixty, exported }
import ./main_stars { one_fuel }
import ./screens { lines_marked, refusal }
import ./shorthand { different_papers, spelled_out }

with main

test "nothing is written while the title or a stem ends in a note" {
  text = each(
    "# Week 3 // draft\n{one_fuel}",
    "1. Which is first? // keep order\n*A. Size-up\nB. Attack",
  )
  expect exported(text) == []
}

test "a web address is printed as it was typed" {
  expect_keys(exported("Where?\nA. Ask\n*B. See https://example.org"), ["See https://example.org"])
}

test "a note that any one counts doesn't reach the key of the question below" {
  first = "1. Which is a fuel?\n*A. Wood\n*B. Oil\nC. Sand\n// any one counts"
  second = "2. Which TWO cut? (Choose two.)\nA. Rope\nB. Hose\n*C. Saw\n*D. Axe"
  pages = exported("{first}\n\n{second}")
  expect pages.size == 12
  for (_, key) in pages {
    expect key.lines().any(row => row.contains(" or ") and row.contains("(question 1 "))
    expect key.lines().any(row => row.contains(" and ") and row.contains("(question 2 "))
  }
}

fn with_note_between(note: Str) -> Text {
  "1. Which is a fuel?\n*A. Wood\nB. Sand\n{note}\n2. Which cuts?\nA. Rope\n*B. Saw"
}

test "two questions may share a note to keep their order" {
  pages = exported(with_note_between("// keep order"))
  expect pages.size == 12
  expect pages.all(((page, _)) => page.contains("A. Wood") and page.contains("A. Rope"))
}

test "two questions may not share a note that any one counts, whatever their stars" {
  expect exported(with_note_between("// any one counts")) == []
}

// The last three questions have these numbers, and the last one refers to the second.
fn kept_in_order(second: Int, third: Int, fourth: Int) -> Text {
  "// keep question order | 1. Which ladder has hooks? | *A. Roof | B. Attic"
    + " | {second}. Which tool cuts? | *A. Saw | B. Rope"
    + " | {third}. Which gas is in smoke? | *A. CO | B. Neon"
    + " | {fourth}. Who carries the tool in #{second}? | *A. Truck | B. Medic"
}

test "a gap in the numbers stops an export if a note keeps the questions in order" {
  expect lines_marked("!", kept_in_order(3, 4, 5)) == ["3. Which tool cuts?"]
  expect exported(spelled_out(kept_in_order(3, 4, 5)), export_sixty) == []
  expect refusal(kept_in_order(3, 4, 5))
    == "Can't export yet. A note keeps the questions in order, so their numbers must run 1, 2, 3."
}

test "without the gap, every paper has the numbers that were typed" {
  pages = exported(spelled_out(kept_in_order(2, 3, 4)), export_sixty)
  expect pages.size == 60
    and different_papers(pages) == [
      "Which ladder has hooks? | Which tool cuts? | Which gas is in smoke? | Who carries the tool in #2?",
    ]
}

test "a gap needs no mending without the note, and the note needs no numbers" {
  typed = each(
    "1. Which cuts? | *A. Saw | B. Rope | 3. Which gas? | *A. CO | B. Neon",
    "// keep question order | Which cuts? | *A. Saw | B. Rope | | Which gas? | *A. CO | B. Neon",
  )
  expect exported(spelled_out(typed), export_sixty).size == 60
}
