// Exports tests through the real main, to check the order of amounts, and of True and False. The
// margin is read by src/screens.tests.
import ./main { choices_on_sixty, export_sixty, exported }
import ./pages as reader
import ./screens { lines_marked, pins }
import ./shorthand { different_papers, spelled_out }

with main

const climbing_angle =
  "What is the climbing angle? | *A. 75 degrees | B. 45 degrees | C. 90 degrees | D. 60 degrees"

const hose_size = "Which hose? | A. 2 1/2 inches | *B. 1 3/4 inches | C. 1 inch | D. 3/4 inch"

test "every paper has the amounts first, from lowest to highest, and the key follows the star" {
  (typed, printed) = each(
    (climbing_angle, "45 degrees | 60 degrees | 75 degrees | 90 degrees: C"),
    (
      "What flow? | *A. 95 gpm | B. 1,000 gpm | C. 250 GPM | D. 12.5gpm",
      "12.5gpm | 95 gpm | 250 GPM | 1,000 gpm: B",
    ),
    ("How cold? | A. 32°F | *B. -40°F | C. 212°F | D. -4°F", "-40°F | -4°F | 32°F | 212°F: A"),
    (hose_size, "3/4 inch | 1 inch | 1 3/4 inches | 2 1/2 inches: C"),
    ("How much? | A. 12 | *B. 1/2 | C. 0.5", "1/2 | 0.5 | 12: A"),
    (
      "What pressure? | A. It depends | B. 100 psi | *C. 50 psi | D. 80 psi",
      "50 psi | 80 psi | 100 psi | It depends: A",
    ),
    (
      "Which flows? Choose two. | *A. 150 gpm | B. 200 gpm | *C. 100 gpm",
      "100 gpm | 150 gpm | 200 gpm: A and B",
    ),
  )
  expect choices_on_sixty(typed) == [printed]
}

test "mixed units, ranges, names and a lone amount are still shuffled" {
  typed = each(
    "How long? | A. 10 seconds | *B. 30 seconds | C. 1 minute | D. 2 minutes",
    "How far? | *A. 5 to 10 feet | B. 10 to 15 feet | C. 15 to 20 feet",
    "Which standard? | *A. NFPA 1001 | B. NFPA 472",
    "How hard? | *A. 50 psi | B. Gently | C. Fully",
  )
  expect Set.of(choices_on_sixty(typed).map(row => Text(row.last_bytes(1)))).size > 1
}

test "the other questions make up for the letters that amounts take" {
  others = "Q1 | Q2 | Q3 | Q4 | Q5 | | Why? | *w | x | y | z"
  pages = exported(spelled_out("{climbing_angle} | | {hose_size} | | {others}"), export_sixty)
  expect pages.size == 60
  for (page, key) in pages {
    expect key.ends_with("A 2, B 2, C 2, D 2\n")
    expect reader.choices_and_letters(page, key).all(row => row.ends_with("C") == row[0].is_digit())
  }
}

test "True is A on every paper, as it was typed, and its question still moves" {
  text = "Heat rises. | False | *True | | Smoke kills. | *TRUE | FALSE | | Water cools. | false. | *true."
  pages = exported(spelled_out(text), export_sixty)
  expect pages.size == 60 and different_papers(pages).size > 1
  for (page, key) in pages {
    expect reader.choices_and_letters(page, key).sorted()
      == ["TRUE | FALSE: A", "True | False: A", "true. | false.: A"]
  }
}

test "hose sizes rise, whether their fractions have a hyphen or a symbol" {
  (typed, printed) = each(
    (
      "Which hose? | A. 2-1/2 inch | *B. 1-3/4 inch | C. 3 inch | D. 1 inch",
      "1 inch | 1-3/4 inch | 2-1/2 inch | 3 inch: B",
    ),
    (
      "Which hose? | A. 2 ½ inches | *B. 1¾ inches | C. ¾ inch | D. 1 inch",
      "¾ inch | 1 inch | 1¾ inches | 2 ½ inches: C",
    ),
  )
  expect choices_on_sixty(typed) == [printed]
}

test "a hyphen between whole numbers makes a range, which is shuffled" {
  rows = choices_on_sixty("How far? | A. 10-15 feet | *B. 5-10 feet | C. 15-20 feet")
  expect Set.of(rows.map(row => Text(row.last_bytes(1)))).size > 1
}

test "a unit that looks like a choice's letter doesn't keep amounts from rising" {
  (question, pinned, printed) = each(
    (
      "When does water boil? | *A. 100 degrees C | B. 40 degrees C | C. 75 degrees C | D. 0 degrees C",
      "",
      "0 degrees C | 40 degrees C | 75 degrees C | 100 degrees C: D",
    ),
    (
      "Which breaker? | A. 30 A | *B. 15 A | C. 20 A | D. None of the above",
      "D",
      "15 A | 20 A | 30 A | None of the above: A",
    ),
  )
  expect pins(question) == pinned
  expect choices_on_sixty(question) == [printed]
}

test "a letter that names something other than an amount with its unit still wins over the order" {
  (question, printed) = each(
    (
      "What flow? | A. The base flow | B. 3 times A | *C. 2 times A",
      "The base flow | 3 times A | 2 times A: C",
    ),
    ("Which? | A. 30 psi | B. 10 psi | *C. Both A and B", "30 psi | 10 psi | Both A and B: C"),
  )
  expect pins(question) == "ABC"
  expect choices_on_sixty(question) == [printed]
}

test "he avoids the highest and lowest floors, though they aren't amounts to the papers" {
  question = "Which floor? | A. Floor 9 | *B. Floor 5 | C. Floor 2"
  expect lines_marked("50%", question) == ["Which floor?"]
  expect Set.of(choices_on_sixty(question).map(row => Text(row.last_bytes(1)))).size > 1
}

test "he finds no ends among fractions, though the papers put them in order" {
  question = "Which hose? | A. 2 1/2 inch | *B. 1 3/4 inch | C. 1 1/2 inch"
  expect lines_marked("33%", question) == ["Which hose?"]
  expect choices_on_sixty(question) == ["1 1/2 inch | 1 3/4 inch | 2 1/2 inch: B"]
}
