// Exports tests through the real main, to check their sections and scenarios.
import /test/keys { ctrl_e, enter }
import ./main { expect_keys, export_sixty, exported }
import ./outline_generator { Entry }
import ./pages as reader
import ./shorthand { different_papers, in_brief, spelled_out }

with main

// Returns the different papers among sixty, for a test whose keys have all that its papers do.
fn sixty_papers(typed: Str) -> List<Text> {
  pages = exported(spelled_out(typed), export_sixty)
  expect pages.size == 60 and pages.all(((page, key)) => in_brief(key) == in_brief(page))
  different_papers(pages)
}

const two_sections = "# Exam | ## Ladders | Q1 | Q2 | Q3 | ## Hose | Q4 | Q5"

test "sections keep their order, and questions move only within theirs" {
  sections = sixty_papers(two_sections).map(paper => paper.split('|').map(row => Text(row.trim())))
  for rows in sections {
    expect rows[0] == "Ladders" and rows[1..4].sorted() == ["Q1", "Q2", "Q3"]
    expect rows[4] == "Hose" and rows[5..].sorted() == ["Q4", "Q5"]
  }

  expect sections.any(rows => rows[..4] != sections[0][..4])
  expect sections.any(rows => rows[4..] != sections[0][4..])
}

test "headings are printed when the questions keep their order" {
  expect sixty_papers("{two_sections} | // keep question order")
    == ["Ladders | Q1 | Q2 | Q3 | Hose | Q4 | Q5"]
}

test "a heading needs no blank line around it" {
  pages =
    exported(spelled_out("Which cuts? | *saw | rope | ## Hose | Which sprays? | *nozzle | ladder"))
  expect pages.size == 12
  for (page, _) in pages {
    expect in_brief(page) == "Which cuts? | Hose | Which sprays?"
    expect page.count("   B. ") == 2 and not page.contains("   C. ")
  }
}

const house_fire =
  "Q1 | | > You arrive at a house fire. | > | > The door is locked. | Q2 | Q3 | --- | Q4"

const story = "refer to this scenario: | You arrive at a house fire. | The door is locked."

test "a scenario moves as one piece, and the letters are even over the whole paper" {
  pages = exported(spelled_out(house_fire), export_sixty)
  expect pages.size == 60
  for (page, key) in pages {
    expect page.contains("\nYou arrive at a house fire.\n\nThe door is locked.\n")
    expect not page.has('>') and not page.contains("---")
    expect key.ends_with("A 1, B 1, C 1, D 1\n")
    expect in_brief(key)
      == in_brief(page).split('|').map(row => row.trim()).filter(row => row.size == 2).join(" | ")
  }

  expect different_papers(pages) == [
    "Q1 | Q4 | Questions 3 and 4 {story} | Q2 | Q3",
    "Q1 | Questions 2 and 3 {story} | Q2 | Q3 | Q4",
    "Q4 | Q1 | Questions 3 and 4 {story} | Q2 | Q3",
    "Q4 | Questions 2 and 3 {story} | Q2 | Q3 | Q1",
    "Questions 1 and 2 {story} | Q2 | Q3 | Q1 | Q4",
    "Questions 1 and 2 {story} | Q2 | Q3 | Q4 | Q1",
  ]
}

test "without its line of dashes, a scenario has the questions up to the end" {
  pages = exported(spelled_out(house_fire.replace("--- | ", "")), export_sixty)
  expect different_papers(pages) == [
    "Q1 | Questions 2 to 4 {story} | Q2 | Q3 | Q4",
    "Questions 1 to 3 {story} | Q2 | Q3 | Q4 | Q1",
  ]
}

test "a scenario may have one question" {
  pages = exported(spelled_out("> Smoke is showing. | Q1 | --- | Q2"), export_sixty)
  expect different_papers(pages) == [
    "Q2 | Question 2 refers to this scenario: | Smoke is showing. | Q1",
    "Question 1 refers to this scenario: | Smoke is showing. | Q1 | Q2",
  ]
}

test "a scenario doesn't say how many choices to mark" {
  text = "> Two crews arrive. Choose two. | 1. Which cuts? | *A. Saw | B. Rope | C. Hose"
  expect_keys(exported(spelled_out(text)), ["Saw"])
}

test "a long scenario is printed whole, in rows that fit the page" {
  long = List.filled_by(200, at => "smoke{at}").join(" ")
  pages = exported(spelled_out("> {long} | Q1"))
  expect pages.size == 12
  for (page, key) in pages {
    expect page.replace("\n", " ").contains(long) and page.lines().all(row => row.size <= 78)
    expect not key.contains("smoke") and not key.contains("scenario")
  }
}

test "a test with sections and scenarios is exported as it was typed" (entries: [Entry; 6]) {
  typed = outline_generator.typed_test(entries)
  pages = exported(typed.text, "{ctrl_e}{enter}")
  expect pages.size == 2
  for (page, key) in pages { reader.expect_outlined_paper_and_key(typed, page, key) }
}
