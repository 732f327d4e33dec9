// Exports tests through the real main, to check that each line is printed where it was meant to be.
// The margin and the refusals are read by src/screens.tests.
import /test/keys { ctrl_e, enter }
import ./main { choices_on_sixty, expect_keys, export_sixty, exported }
import ./pages as reader
import ./question_generator { Typed }
import ./screens { lines_marked, refusal }
import ./shorthand { spelled_out }

with main

// What may go wrong with one question of a test that was finished.
type Slip = nothing | star(u8) | star_without_note(u8) | unstar | replaced_by(Typed)

fn Slip.apply(self, edit question: Typed) {
  match self {
    :nothing => {}
    :star(at) | :star_without_note(at) =>
      question.choices[at % question.choices.size].star = :at_end
    :unstar => for edit choice in question.choices { choice.star = :absent }
    :replaced_by(other) => question = other
  }

  if self is :star_without_note(_) { question.notes.clear() }
}

test "a test is exported as it was typed, unless any one of its questions has a problem" (
  typed: [(Typed, u8); 4],
  slip: Slip,
  place: u8,
) {
  var questions = List<Typed>()
  for (question, correct) in typed {
    questions.push(question_generator.finished(question, correct))
  }

  slip.apply(edit questions[place % 4])

  pages = exported(question_generator.text_of(questions), "{ctrl_e}{enter}")
  expect pages.size == if question_generator.is_ready(questions) { 2 } else { 0 }
  for (page, key) in pages { reader.expect_paper_and_key(questions, page, key) }
}

const which_first = "1. Which is first?\n*A. Size-up\nB. Attack"

test "a heading directly above question 1 isn't printed as its stem" {
  expect exported("Week 3 Quiz\n{which_first}") == []
}

test "that heading is printed once it's a title" {
  pages = exported("# Week 3 Quiz\n{which_first}")
  expect_keys(pages, ["Size-up"])
  expect pages.all(((page, _)) => page.starts_with("Week 3 Quiz\n") and page.contains("\n1. Which"))
}

test "a stem with two numbered lines is printed as a list" {
  pages = exported("Which come first?\n1. Size-up\n2. Attack\n*A. Step 1\nB. Step 2")
  expect pages.size == 12
  expect pages.all(
    ((page, _)) => page.contains("1. Which come first?\n   1. Size-up\n   2. Attack\n")
  )
}

test "a choice may begin with a hash" {
  expect_keys(exported("Which fuel?\n#2 oil\n*#4 oil"), ["#4 oil"])
}

test "a choice may begin with >" {
  pages = exported("What flow is needed?\n> 500 gpm\n*< 500 gpm")
  expect_keys(pages, ["< 500 gpm"])
  expect pages.all(((page, _)) => page.contains(". > 500 gpm\n"))
}

const floodwater = "What is the risk in floodwater? | A. Burns | B. Falls | C. Smoke"

const which_coat = "1. Which coat is approved? | A. Any coat that fits | *B. One that meets NFPA"

test "an indented line that begins as a choice or a question does is refused" {
  (typed, line) = each(
    ("{floodwater} | *D. Infection with | ␣␣␣E. coli", "E. coli"),
    (
      "{which_coat} | ␣␣␣1971. Check its label. | 2. Which gas is in smoke? | *A. CO | B. Neon",
      "1971. Check its label.",
    ),
  )
  expect lines_marked("!", typed) == [line]
  expect exported(spelled_out(typed), export_sixty) == []
  expect refusal(typed)
    == "Can't export yet. Join this line to the line above, or remove its indent."
}

test "with no indented line, that answer is printed whole" {
  for row in choices_on_sixty("{floodwater} | *D. Infection with E. coli") {
    expect row.cut(':').0.split_text(" | ").sorted()
      == ["Burns", "Falls", "Infection with E. coli", "Smoke"]
  }
}

test "choices that are lined up aren't refused for the indent that a star gives them" {
  choices = each(
    "*A. Saw | ␣B. Rope | ␣C. Hose",
    "* A. Saw | ␣␣B. Rope | ␣␣C. Hose",
    "A. Rope | * B. Saw | C. Hose",
    "␣␣␣A. Rope | ␣␣␣*B. Saw | ␣␣␣C. Hose",
  )
  for row in choices_on_sixty("Which cuts? | {choices}") {
    printed = row.cut(':').0.split_text(" | ")
    expect printed.sorted() == ["Hose", "Rope", "Saw"]
    expect printed[row[row.size - 1] - 'A'] == "Saw"
  }
}
