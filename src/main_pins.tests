// Checks which choices are pinned: in the margin, which src/screens.tests reads, and on the papers
// that the real main exports.
import ./main { choices_on_sixty, export_sixty, exported }
import ./screens { lines_marked, pins }
import ./shorthand { different_papers, spelled_out }

with main

const which_pattern = "Which pattern do you use? | A. Fog | B. Straight stream | C. Foam"

test "a letter that comes some way after “level”, “side” or “shift” keeps its choice in place" {
  last = each(
    "A at ground level and B on the roof",
    "A on the windward side and B on the leeward side",
    "A for the day shift or B for nights",
  )
  question = "{which_pattern} | *D. {last}"
  expect pins(question) == "ABD"
  expect choices_on_sixty(question) == ["Fog | Straight stream | Foam | {last}: D"]
}

test "such a letter is a reference even if it's the only one" {
  last = "Fog at ground level and B on the roof"
  question = "{which_pattern} | *D. {last}"
  expect pins(question) == "BD"
  expect choices_on_sixty(question)
    == ["Foam | Straight stream | Fog | {last}: D", "Fog | Straight stream | Foam | {last}: D"]
}

expect pins("Which fires? | A. Class A or B | *B. Class A, B or C | C. Class D | D. Side C") == ""

test "a choice that speaks of the tools above it, or of those before C, keeps them all in place" {
  (question, pinned, printed) = each(
    (
      "What cuts steel? | A. Axe | B. Pole | C. Rope | *D. None of the tools above cut steel",
      "ABCD",
      "Axe | Pole | Rope | None of the tools above cut steel: D",
    ),
    (
      "What cuts steel? | A. Axe | B. Pole | C. Rope | *D. All of the tools listed above should be carried",
      "ABCD",
      "Axe | Pole | Rope | All of the tools listed above should be carried: D",
    ),
    (
      "Which cuts? | A. Axe | B. Saw | C. Rope | D. Pole | *E. Any choice before C",
      "ABCDE",
      "Axe | Saw | Rope | Pole | Any choice before C: E",
    ),
  )
  expect pins(question) == pinned
  expect choices_on_sixty(question) == [printed]
}

test "the choices above “All of the above” still move" {
  question = "What goes? | A. Axe | B. Saw | C. Rope | *D. All of the above"
  rows = choices_on_sixty(question)
  expect pins(question) == "D"
  expect rows.size > 1 and rows.all(row => row.ends_with("All of the above: D"))
}

expect pins("Who leaves? | A. The chief | B. The medic | *C. All crews before the collapse") == ""

test "a “statement” is one of the choices in a choice, but not in a stem" {
  expect pins("Why is option B wrong? | *A. Heat | B. Wind") == "AB"
  expect pins("Why is statement B wrong? | *A. Heat | B. Wind") == ""
  expect pins("Why? | A. Heat | B. Wind | C. Rain | *D. The first statement") == "ABCD"
}

test "“problem 1” is question 1 and “scenario 1” isn't, but both keep the questions in order" {
  (noun, pinned) = each(("problem", "*A. Saw | B. Rope"), ("scenario", ""))
  stem = "Why not B in {noun} 1?"
  typed = "1. Which cuts? | *A. Saw | B. Rope | 2. {stem} | *A. Heat | B. Wind"
  expect lines_marked("pin", typed).join(" | ") == pinned

  pages = exported(spelled_out(typed), export_sixty)
  expect different_papers(pages) == ["Which cuts? | {stem}"]
}

test "one pin doesn't show that every reference in a question was found" {
  expect pins("{which_pattern} | *D. A on side C and B on the roof") == "AD"
  expect pins("{which_pattern} | *D. Every choice before C") == "CD"
}
