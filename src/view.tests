// A Session runs the view with no terminal.
import /test/keys {
  backspace, click, ctrl_c, ctrl_e, ctrl_end, ctrl_f, ctrl_g, ctrl_q, ctrl_t, down, end_key, enter,
  escape, f1, shift_tab, tab, up,
}
import ./draft
import ./question_generator { Scrap, Typed }
import ./screens { highlights }

fn frame_after(edit state: App, keys: Str, size: (Int, Int) = (100, 24)) -> tui.Frame {
  var session = ui.Session.new(size)
  session.send_keys(keys)
  session.render((edit provider) => with ui.View = edit provider { show(edit state) })
}

pub fn screen_after(text: Str, keys: Str) -> Text {
  var state = App.new("quiz.txt", text)
  frame_after(edit state, keys).text()
}

test "what's typed is shown, and isn't saved yet" {
  expect screen_after("", "").contains("saved")
  screen = screen_after("", "Which tool?{enter}*axe")
  expect screen.contains("Which tool?") and screen.contains("*axe") and screen.contains("edited")
}

test "a click moves the cursor" {
  var state = App.new("quiz.txt", "Why?\nHeat")
  _ = frame_after(edit state, "{click(30, 5)}!")
  expect state.area.text.value == "Why?\nHeat!"
}

test "a clue is highlighted only if it worked" {
  expect highlights("Use an\nA. * axe\nB. saw") == ["an", "axe"]
  expect highlights("Use an\nA. axe\nB. * saw") == []
  expect highlights("Use an\nA. axe\nB. saw") == []
}

test "wording that leaked is highlighted in both questions" {
  text = "What pries?\n*Halligan bar\nBolt cutters\n\nIs the Halligan bar heavy?\n*Yes\nNo"
  expect highlights(text) == ["Halligan bar", "Halligan bar"]
}

test "the score and the highlights follow a rewrite" {
  text = "Use an\n*axe\nsaw"
  expect screen_after(text, "").contains("Expected score 94% █")
  rewrite = "{end_key}{backspace}(n)"
  expect screen_after(text, rewrite).contains("Expected score 50% (was 94%)")
  expect highlights(text, rewrite) == []
}

test "a line that has a problem is marked" {
  expect screen_after("Why?\n*A. x\nC. y", "").contains("! C. y")
}

expect screen_after("Ladders\n1. Why?\n*A. x\nB. y", ctrl_e)
  .contains("Can't export yet. Remove the line above this one, or make it a title or a note.")

test "the panel has his odds and his reasons for the question at the cursor" {
  text = "Use an\n*axe\nsaw\n\nWhat's safe?\n*Never go\nWait now"
  first = screen_after(text, "")
  expect first.contains("*A █████████░  94% axe") and first.contains("A: “axe” fits after “an”.")
  second = screen_after(text, ctrl_end)
  expect second.contains("Question 2 of 2") and second.contains("Clues that fooled him")
  expect second.contains("Not A: “Never” is too sweeping.")
}

test "the panel explains a problem, or how to begin" {
  expect screen_after("Why?\nHeat\nWind", "").contains("! Star the correct choice.")
  expect screen_after("", "").contains("*B. axe")
}

test "keys don't reach the text while his notes are open" {
  var state = App.new("quiz.txt", "Why?")
  _ = frame_after(edit state, "{ctrl_g}x{enter}y")
  expect state.area.text.value == "yWhy?"
}

fn question_after(text: Str, keys: Str) -> Size? {
  var state = App.new("quiz.txt", text)
  _ = frame_after(edit state, keys)
  state.current_question()
}

const fair_giveaway_unstarred =
  "# Quiz\n\nWhy?\n*Heat\nWind\n\nUse an\n*axe\nsaw\n\nHow?\nRain\nSnow"

test "Tab and Shift-Tab go round the questions" {
  expect ["", tab, "{tab}{tab}{tab}", "{tab}{tab}{tab}{tab}", "{tab}{shift_tab}"].map(
    keys => question_after(fair_giveaway_unstarred, keys)
  ) == [none, 0, 2, 0, 2]
  expect question_after("", "{tab}{shift_tab}{ctrl_f}{ctrl_t}") is none
}

test "Ctrl-F goes to the next giveaway or problem" {
  expect [ctrl_f, "{ctrl_f}{ctrl_f}", "{ctrl_f}{ctrl_f}{ctrl_f}"].map(
    keys => question_after(fair_giveaway_unstarred, keys)
  ) == [1, 2, 1]
  expect screen_after("Why?\n*Heat\nWind", ctrl_f).contains("Nothing to fix")
  expect not screen_after("Why?\n*Heat\nWind", "{ctrl_f}{tab}").contains("Nothing to fix")
}

test "above the first question, the panel lists his easiest ones" {
  screen = screen_after(fair_giveaway_unstarred, "")
  expect screen.contains("94% question 2") and screen.contains("1 problem")
}

test "the help has the notes and the keys, and fits a small terminal" {
  var state = App.new("quiz.txt", "")
  screen = frame_after(edit state, f1, (80, 24)).text()
  for words in [
    "// any one counts",
    "\"## Hose\"",
    "with > are",
    "line of ---",
    "undo, redo",
    "save and quit",
    "close",
    "amounts from lowest to highest, and True before False",
    "Type a question",
  ] {
    expect screen.contains(words)
  }
}

test "any keys can be pressed on a screen of any size" (
  questions: List<Typed>,
  keys: List<(tui.Key, Bool)>,
  columns: u8,
  rows: u8,
) {
  var state = App.new("quiz.txt", question_generator.text_of(questions.first_items(3)))
  var session = ui.Session.new((Int(columns), Int(rows) / 4))
  for (key, is_ctrl) in keys {
    session.send_event(:key(key, if is_ctrl { :ctrl } else { :plain }))
  }

  _ = session.render((edit provider) => with ui.View = edit provider { show(edit state) })
  expect state.report.draft.exam == draft.parse(state.area.text.value).exam
}

test "the choices that won't be shuffled are marked" {
  screen = screen_after("Why?\nA. x\nB. y\n*C. A only", "")
  expect screen.contains("pin A. x") and screen.contains("    B. y") and screen.contains("pin *C.")
}

test "amounts are shown as they were typed, with his chance and no pin" {
  choices = ["*A. 75 degrees", "B. 45 degrees", "C. 90 degrees", "D. 60 degrees"]
  rows = screen_after("What is the climbing angle?\n{choices.join("\n")}", "").lines()[3..8]
  expect rows[0].starts_with(" 33% What is")
  for position, choice in choices { expect rows[position + 1].starts_with("     {choice}") }
}

fn request_after(text: Str, keys: Str) -> app.Request? {
  var state = App.new("quiz.txt", text)
  _ = frame_after(edit state, keys)
  state.request
}

test "Ctrl-E asks how many papers to export" {
  text = "Why?\n*Heat\nWind"
  expect request_after(text, "{ctrl_e}{enter}") == :write_papers(2)
  expect request_after(text, "{ctrl_e}30{enter}") == :write_papers(30)
  expect request_after(
    text,
    each("{ctrl_e}0{enter}", "{ctrl_e}1000{enter}", "{ctrl_e}x{enter}", "{ctrl_e}3{escape}"),
  ) is none
}

const cuts_and_burns = "Which cuts?\n*A. Saw\nB. Rope\n\nWhich burns?\n*A. Wood\nB. Sand"

expect screen_after(cuts_and_burns, "").contains("Expected score 50%")
expect screen_after(cuts_and_burns, "{ctrl_e}0").contains("Type a number from 1 to 999.")

test "the export dialog says when the questions will stay in order" {
  stay = "The questions will stay in order"
  expect screen_after("{cuts_and_burns}\n// keep question order", ctrl_e).contains(stay)
  expect not screen_after(cuts_and_burns, ctrl_e).contains(stay)
}

test "Ctrl-Q quits from the help page that lists it" {
  expect request_after("", "{f1}{ctrl_q}") == :save_and_quit
}

test "Ctrl-Q and Ctrl-C save and quit, whatever is open" (dialog: app.Dialog?) {
  var state = App.new("quiz.txt", "Why?\n*Heat\nWind")
  state.dialog = dialog
  _ = frame_after(edit state, each(ctrl_q, ctrl_c))
  expect state.request == :save_and_quit
}

test "a test that has a problem can't be exported, and the cursor goes to it" {
  expect request_after(each("", fair_giveaway_unstarred), "{ctrl_e}{enter}") is none
  expect question_after(fair_giveaway_unstarred, ctrl_e) == 2
  expect screen_after(fair_giveaway_unstarred, ctrl_e)
    .contains("Can't export yet. Star the correct")
}

const two_starred = "*A. Wood\n*B. Oil\nC. Sand\nD. Water"

test "several stars stop an export if nothing says what they mean" {
  stem = each(
    "Which TWO of the following are fuels?",
    "Please choose two.",
    "Which are fuels? Check all correct answers.",
    "Identify two fuels.",
    "Which is a fuel?",
  )
  text = "{stem}\n{two_starred}"
  expect request_after(text, "{ctrl_e}{enter}") is none

  screen = screen_after(text, ctrl_e)
  expect screen.contains("! {stem}") and screen.contains("No score yet")
  expect screen.words()
    .list()
    .join(" ")
    .contains(
      "Can't export yet. Several choices are starred. Add “Select all that apply” to the question, or the note “// any one counts”."
    )
  for choice in ["Wood", "Oil", "Sand", "Water"] { expect screen.contains("25% {choice}") }
}

// Returns whether the test has no problem, and both the expected score and luck are this
// percentage.
fn scores(text: Str, percent: Int) -> Bool {
  line = Text(screen_after(text, "").lines()[1])
  line.contains("Expected score {percent}%")
    and line.contains("Luck {percent}%")
    and not line.contains("problem")
}

const one_starred = "*A. Wood\nB. Oil\nC. Sand\nD. Water"
const any_one = "Which is a fuel?\n{two_starred}\n// any one counts"

test "the note changes the score only where several stars answer a question that asks for one" {
  note = each("", "\n// any one counts")
  expect scores("Which TWO of the following are fuels? (Choose two.)\n{two_starred}{note}", 17)
  expect scores("Which are fuels? Select all that apply.\n{two_starred}{note}", 7)
  expect scores("Which is a fuel?\n{one_starred}{note}", 25)
  expect scores(any_one, 50) and screen_after(any_one, "").contains("Any one starred choice counts")
}

expect screen_after(
  "Which is a fuel?\n*A. Wood\n*B. Oil\n*C. Sand\n*D. Water\n// any one counts",
  "",
).contains("! Every choice is starred.")

test "a second star is a problem until the first is taken away" {
  (text, star_oil) = ("Which is a fuel?\n{one_starred}", "{down}{down}{ctrl_t}")
  expect screen_after(text, star_oil).contains("! Several choices are starred.")
  expect screen_after(text, "{star_oil}{up}{ctrl_t}").contains("Expected score 25%")
}

test "one question's note doesn't excuse the next question's stars" {
  text = "{any_one}\n\nWhich one cuts?\n*A. Axe\n*B. Saw\nC. Rope\nD. Hose"
  screen = screen_after(text, "")
  expect screen.contains("Expected score 50%") and screen.contains("1 problem")
  expect screen.contains("50% Which is a fuel?") and screen.contains("! Which one cuts?")
  expect request_after(text, "{ctrl_e}{enter}") is none and question_after(text, ctrl_e) == 1
}

test "a number in a hyphenated word doesn't ask for that many choices" {
  text = each(
    "Select the two-person carry.\n*A. Seat\nB. Drag\nC. Cradle",
    "Select the 3-inch hose's main use.\n*A. Supply\nB. Booster\nC. Attack",
  )
  expect request_after(text, "{ctrl_e}{enter}") == :write_papers(2) and scores(text, 33)
}

expect screen_after("Select the two fuels.\n{one_starred}", ctrl_e)
  .contains("Can't export yet. Star as many choices as the question asks for.")

const flashover = "1. What do you do in a flashover?"

test "a note at the end of a line is marked, stops an export and tells him nothing" {
  text = "{flashover}\n*A. Get out // the right one\nB. Run in // wrong, per the chief\nC. Wait"
  screen = screen_after(text, ctrl_e)
  expect screen.contains("! *A. Get out") and screen.contains("! B. Run in")
  expect screen.contains("Can't export yet. Put the note on its own line.")
  expect request_after(text, "{ctrl_e}{enter}") is none

  bare = "{flashover}\n*A. Get out\nB. Run in\nC. Wait"
  expect App.new("quiz.txt", text).report.marked[0].guess
    == App.new("quiz.txt", bare).report.marked[0].guess
}

test "a note at the end of the title is marked and explained, and Ctrl-F goes to it" {
  text = "# Week 3 // draft\n\nWhy?\n*Heat\nWind"
  screen = screen_after(text, each("", "{tab}{ctrl_f}"))
  expect screen.contains("! # Week 3") and screen.contains("! Put the note on its own line.")
  expect screen.contains("Expected score 50%") and screen.contains("1 problem")
}

const fuel = "1. Which is a fuel?\n*A. Wood\n*B. Oil\nC. Sand"
const two_cut = "2. Which TWO cut?\nA. Rope\nB. Hose\n*C. Saw\n*D. Axe"

test "a note that any one counts is a problem on the only line between two questions" {
  text = "{fuel}\n// any one counts\n{two_cut}"
  expect request_after(text, "{ctrl_e}{enter}") is none

  screen = screen_after(text, ctrl_e)
  expect screen.contains("! // any one counts") and screen.contains("No score yet")
  expect screen.contains("Can't export yet. Put a blank line")
  expect not screen.contains("! 1. Which") and not screen.contains("! 2. Which")
}

test "a blank line under that note gives it to the question above" {
  screen = screen_after("{fuel}\n// any one counts\n\n{two_cut}", "")
  expect screen.contains("! 2. Which TWO cut?") and screen.contains("1 problem")
  expect screen.contains("% 1. Which is a fuel?")
}

const q1 = "1. Which is a fuel?\n{one_starred}"

// Returns the panel's title and its words, on one line.
fn panel_after(text: Str, keys: Str) -> Text {
  rows = screen_after(text, keys).lines().map(row => Text(row))
  top = rows.filter_map(row => row.cut_text("╭ ").1?.cut_text(" ─").0)
  (top + rows.filter_map(row => row.split_text("│").get(1))).join(" ").words().list().join(" ")
}

// Expects one mark, on this line, which stops an export and leaves the score alone.
fn expect_one_problem(text: Str, line: Str, message: Str) {
  screen = screen_after(text, "")
  expect screen.lines().filter(row => row.starts_with("   ! ")).map(row => row.cut_text("│").0)
      is [marked]
    and marked.trim().starts_with("! {line}")
  expect screen.contains("Expected score 25%") and screen.contains("1 problem")
  expect request_after(text, "{ctrl_e}{enter}") is none
  expect screen_after(text, ctrl_e).contains("Can't export yet. {message}")
  expect panel_after(text, ctrl_f).contains("! {message}")
}

test "a problem with a heading is marked and stops an export, but isn't a question's" {
  expect_one_problem("## Ladders\n## Hose\n{q1}", "## Ladders", "This heading has no questions.")
  expect_one_problem("##\n{q1}", "##", "This heading has no words.")
  expect_one_problem("## Hose // draft\n{q1}", "## Hose", "Put the note on its own line.")
  expect_one_problem("## Hose *\n{q1}", "## Hose", "A star belongs on a choice.")
}

test "so is a problem with a scenario" {
  (arrive, no_questions) = ("> You arrive.", "This scenario has no questions.")
  expect_one_problem(">\n{q1}", ">", "This scenario has no words.")
  expect_one_problem("{q1}\n\n{arrive}", arrive, no_questions)
  expect_one_problem("{arrive}\n\n> It is dark.\n{q1}", arrive, no_questions)
  expect_one_problem("{q1}\n---\n2. Why?\n*w\nx\ny\nz", "---", "There's no scenario for this line")
  expect_one_problem("{arrive} *\n{q1}", arrive, "A star belongs on a choice.")
  expect_one_problem("{arrive} // from the drill\n{q1}", arrive, "Put the note on its own line.")
}

const smoke = "Smoke is showing from the attic."
const what_first = "1. What is first?\n*A. Radio\nB. Water"
const where_look = "2. Where do you look?\n*A. Attic\nB. Porch\nC. Lobby\nD. Shed"

test "he finds a scenario's wording in its own questions and in others, but reads no heading" {
  (text, chance, marked) = each(
    ("> {smoke}\n{what_first}\n{where_look}", 49, "attic Attic"),
    ("> {smoke}\n{what_first}\n---\n{where_look}", 57, "attic Attic"),
    ("## {smoke}\n{what_first}\n{where_look}", 25, ""),
  )
  expect screen_after(text, "").contains("{chance}% 2. Where do you look?")
  expect highlights(text).join(" ") == marked
}

test "a scenario's wording is highlighted on each row that it's on" {
  text = "> Bring the Halligan\n// Ask.\n>\n> bar.\n{what_first}\n---\nWhat pries?\n*Halligan bar\nBolt cutters"
  expect highlights(text) == ["Halligan", "bar", "Halligan bar"]
}

test "on a heading, the panel has that section's questions, score and luck" {
  expect panel_after("## {smoke}\n{what_first}\n{where_look}", "")
    == "Section 2 questions Expected score 38% Luck 38%"

  text = "Why?\n*x\ny\n## Tools\nUse an\n*axe\nsaw\n\nHow?\nx\ny\n## Later\nWhen?\nx\ny"
  expect panel_after(text, down.repeat(3)) == "Section 2 questions Expected score 94% Luck 50%"
  expect panel_after(text, down.repeat(11)) == "Section 1 question No score yet"
}

const why = "Why?\n*x\ny\n"

test "on a scenario's text or its questions, the panel says which questions share the text" {
  text = "{why}\n> You arrive.\n>\n> It's locked.\n{why}\n{why}---\n{why}"
  for row in 4..14 {
    expect panel_after(text, down.repeat(row))
      .contains("Questions 2 and 3 share the scenario's text.")
  }

  expect panel_after(text, down.repeat(14)) == "Scenario The scenario above ends here."
  expect not panel_after(text, down.repeat(each(0, 15))).contains("scenario")
  expect panel_after(text.replace("---", ""), down.repeat(15))
    .starts_with("Question 4 of 4 Questions 2 to 4 share the scenario's text.")
  expect panel_after("> Go.\n{why}", "") == "Scenario Question 1 alone has the scenario's text."
}

// Returns the line that the cursor is on.
fn line_after(text: Str, keys: Str) -> Text {
  var state = App.new("quiz.txt", text)
  _ = frame_after(edit state, keys)
  text[state.area.cursor()..].cut('\n').0
}

test "Ctrl-F goes round questions, headings and scenarios in their typed order" {
  text = "# Quiz\n##\nUse an\n*axe\nsaw\n---\n> *a\n> b\n> c *\n{why}\nHow?\nx\ny\n## Later"
  expect List.filled_by(8, presses => line_after(text, ctrl_f.repeat(presses + 1)))
    == ["##", "Use an", "---", "> *a", "> c *", "How?", "## Later", "##"]
  expect line_after("## Later", ctrl_f) == "## Later" and line_after("\n---", ctrl_f) == "---"
}

test "from a heading or a scenario, Tab and Shift-Tab go to the nearest question" {
  text = "{why}\nHow?\n*x\ny\n\n{each("## Hose", "> Smoke.")}\nWhen?\n*x\ny"
  expect line_after(text, "{down.repeat(8)}{tab}") == "When?"
  expect line_after(text, "{down.repeat(8)}{shift_tab}") == "How?"
}

test "the panel can be shown on any line of a half-written test" (scraps: List<Scrap>) {
  rows = scraps.first_items(12).map(scrap => scrap.text)
  var state = App.new("quiz.txt", rows.join("\n"))
  for _ in rows { _ = frame_after(edit state, down) }

  // Each problem outside a question is reached within one round.
  found = state.report.draft.problems
  problems = found.subjects()
    .filter(subject => subject is :divider(_))
    .flat_map(subject => copy found.of(subject))
  var reached = Set<Size>()
  for _ in rows {
    _ = frame_after(edit state, ctrl_f)
    reached.add(state.area.cursor())
  }

  expect problems.all(problem => reached.has(problem.offset))
}
