// Checks which problem an export names first. src/draft.tests has the lines that each is found on.
import ./screens { lines_marked, refusal }

test "an export names the title's problem first, then a heading's, and then a question's" {
  question = "Which cuts? | A. Saw | B. Rope"
  all_three = "# Quiz // draft | {question} | ## Hose"
  expect lines_marked("!", all_three) == ["# Quiz // draft", "Which cuts?", "## Hose"]
  expect refusal(all_three) == "Can't export yet. Put the note on its own line."
  expect refusal("# Quiz | {question} | ## Hose")
    == "Can't export yet. This heading has no questions."
  expect refusal("# Quiz | {question}") == "Can't export yet. Star the correct choice."
}

test "an export names an indented line ahead of its question's other problems" {
  typed = "Which cuts? | A. Saw | B. Rope | ␣␣␣E. coli"
  expect lines_marked("!", typed) == ["Which cuts?", "E. coli"]
  expect refusal(typed)
    == "Can't export yet. Join this line to the line above, or remove its indent."
}

test "a wrong number is blamed on a reference, unless a note keeps the questions in order too" {
  typed = "1. Which cuts? | *A. Saw | B. Rope"
    + " | 3. Who carries the tool in question 1? | *A. Truck | B. Medic"
  expect refusal(typed)
    == "Can't export yet. Questions refer to each other, so their numbers must run 1, 2, 3."
  expect refusal("{typed} | // keep question order")
    == "Can't export yet. A note keeps the questions in order, so their numbers must run 1, 2, 3."
}
