// Types into the built program, PROGRAM, on a terminal of its own, and checks what it draws.
//
// Whole screens are tested in src/view.tests. This is for the real disk, and for large tests.
import exec
import io
import net
import settings
import tasks
import extra/tui
import ./keys { ctrl_e, ctrl_q, down, enter, shift_tab, up }

// What the program sends as it gives the terminal back.
const leave_full_screen = "\x1b[?1049l"

// The running program. `screen` is a terminal emulator, which its output is played on.
type Editor { child: exec.Child, terminal: net.ConnId, screen: tui.Pane }

fn program() -> exec.Command { settings.program("PROGRAM") else panic("PROGRAM isn't set") }

// Waits for the program's first screen.
fn Editor.start(command: exec.Command) -> Editor {
  options = exec.Start {
    input: :terminal,
    output: :terminal,
    rows: 24,
    columns: 80,
    input_permit: exec.any_input(),
  }

  :started(child) = exec.start(command, options) else panic("it didn't start")
  terminal = Exec.stream(child, :input) else panic("it has no terminal")
  var editor = Editor { child, terminal, screen: tui.Pane.new(80, 24, 0) }
  editor.wait_for("The Clever Guesser")
  editor
}

fn Editor.wait_for(edit self, text: Str) {
  while not @screen.frame(0).text().contains(text) {
    output = tasks.limit_waits(60s, () => @terminal.next()) catch _ { none }
    _ = @screen.push(output else panic("it didn't show {text}, but {@screen.frame(0).text()}"))
  }
}

fn Editor.press(edit self, keys: Str, until: Str) {
  @terminal.add(keys.bytes)
  @wait_for(until)
}

fn Editor.quit(take self) {
  @terminal.add(ctrl_q.bytes)

  // Read to the end, since it can't end while the terminal's buffer is full.
  while tasks.limit_waits(10s, () => @terminal.next()) is not none {}
  if not exec.wait_for_end(@child) is :exited(0) { panic("it didn't end cleanly") }
}

// Opens this test in a folder that has no papers yet.
fn open_quiz(text: Str) -> Editor {
  io.remove_tree("papers")
  io.save("quiz.txt", text)
  Editor.start("{program()} quiz.txt")
}

// Exports one paper and quits. Returns the paper and its key.
fn Editor.export_one(take self) -> (Text, Text) {
  @press("{ctrl_e}1{enter}", until: "papers/set-1")
  @quit()
  (io.read_text("papers/set-1/paper-1.txt"), io.read_text("papers/set-1/key-1.txt"))
}

fn on_one_line(page: Str) -> Text { page.words().list().join(" ") }

// Returns a test in which every answer is A, apart from a fifth that are "All of the above".
fn question_bank(count: Int) -> Text {
  var text = ""
  for number in 1..=count {
    (first, last) = if number % 5 == 0 {
      ("A.", "*D. All of the above")
    } else {
      ("*A.", "D. Wait")
    }

    text.add("{number}. What does crew {number} do when smoke banks down in room {number % 97}?\n")
    text.add(
      "{first} Usually cool the smoke\nB. Never vent\nC. Search room {number % 89}\n{last}\n\n"
    )
  }

  text
}

// Returns the same with a heading above every 100 questions, and a scenario above every 5.
fn outlined_bank(count: Int) -> Text {
  var text = ""
  for index, question in question_bank(count).trim().split_text("\n\n") {
    if index % 100 == 0 { text.add("## Part {index / 100}\n") }
    if index % 5 == 0 {
      text.add("> Smoke fills house {index}. Use this for the following questions.\n")
    }

    text.add("{question.replace("What", "In the same scenario, what")}\n\n")
  }

  text
}

// Returns a test in which a fifth of the answers are the lowest of four amounts, and a fifth True.
fn ordered_bank(count: Int) -> Text {
  var text = ""
  for number in 1..=count {
    choices = match number % 5 {
      0 => "1,000 gpm\n*1 3/4 gpm\n95 gpm\n12.5 gpm"
      1 => "False\n*True"
      else => "*Cool\nVent\nSearch\nWait"
    }

    text.add("{number}. What does crew {number} need?\n{choices}\n\n")
  }

  text
}

// Returns a test that's kept in order, and whose questions have hose sizes, breaker sizes or a
// choice that holds the others in place.
fn kept_bank(count: Int) -> Text {
  var text = "// keep question order\n"
  for number in 1..=count {
    choices = match number % 4 {
      0 => "A. 2-1/2 inch\n*B. 1¾ inch\nC. ¾ inch"
      1 => "A. 30 A\n*B. 15 A\nC. 20 A"
      2 => "A. Fog\nB. Foam\nC. Wait\n*D. A at ground level and B on the roof"
      else => "A. Axe\nB. Pole\n*C. None of the tools above cut steel"
    }

    text.add("{number}. What does crew {number} need?\n{choices}\n\n")
  }

  text
}

fn save_a_new_test() {
  io.remove("quiz.txt")
  var editor = Editor.start("{program()} quiz.txt")
  editor.press("Use an{enter}*axe{enter}saw", until: "Expected score 94%")
  editor.quit()
  if io.read_text("quiz.txt") != "Use an\n*axe\nsaw" { panic("it didn't save the test") }
}

fn export_the_most_papers() {
  var editor = open_quiz(question_bank(100))
  editor.press("{ctrl_e}999{enter}", until: "papers/set-1")
  editor.quit()
  if io.list_names("papers/set-1").size != 2 * 999 { panic("some papers or keys are missing") }
}

fn export_beside_earlier_sets() {
  (_, first_key) = open_quiz(question_bank(100)).export_one()
  for number in 2..=3 {
    var editor = Editor.start("{program()} quiz.txt")
    editor.press("{ctrl_e}1{enter}", until: "papers/set-{number}")
    editor.quit()
    if not io.exists("papers/set-{number}/key-1.txt") { panic("set {number} has no key") }
  }

  if io.read_text("papers/set-1/key-1.txt") != first_key { panic("it replaced a key") }
}

fn even_out_the_letters() {
  var editor = open_quiz(question_bank(5000))
  editor.press(shift_tab, until: "Question 5000 of 5000")
  (_, key) = editor.export_one()
  if not key.ends_with("A 1250, B 1250, C 1250, D 1250\n") { panic("the letters aren't even") }
}

fn keep_every_note() {
  notes = "\n// keep order\n// any one counts\n\n"
  bank = question_bank(5000).replace("\nB.", "\n*B.").replace("\n\n", notes)
  (_, key) = open_quiz(bank).export_one()
  if key.count("A or B") != 4000 or key.count("B or D") != 1000 {
    panic("some question lost a note")
  }
}

fn print_the_outline() {
  var editor = open_quiz(outlined_bank(5000))
  editor.wait_for("100 questions")
  editor.press(shift_tab, until: "Questions 4996 to 5000 share")
  (page, _) = editor.export_one()
  if page.count("\nPart ") != 50 or page.count(" refer to this scenario:") != 1000 {
    panic("a heading or a scenario isn't printed once")
  }
}

fn put_amounts_in_order() {
  (page, key) = open_quiz(ordered_bank(5000)).export_one()
  printed = on_one_line(page)
  if printed.count("A. 1 3/4 gpm B. 12.5 gpm C. 95 gpm D. 1,000 gpm") != 1000
      or printed.count("A. True B. False") != 1000 {
    panic("some choices are out of order")
  }

  if not key.ends_with("A 2000, B 1000, C 1000, D 1000\n") {
    panic("the other questions don't make up for the amounts")
  }
}

fn refuse_a_late_mistake() {
  bank = kept_bank(5000)
  for (text, refusal) in [
    (bank.replace("\n4999. ", "\n5000. "), "A note keeps the questions in order"),
    ("{bank.trim()}\n   D. coli", "Join this line to the line above"),
  ] {
    var editor = open_quiz(text)
    editor.press(ctrl_e, until: refusal)
    editor.quit()
    if io.exists("papers") { panic("it exported a test that has a problem") }
  }
}

fn keep_fractions_and_pins() {
  (page, _) = open_quiz(kept_bank(5000)).export_one()
  printed = on_one_line(page)
  for choices in [
    "A. ¾ inch B. 1¾ inch C. 2-1/2 inch",
    "A. 15 A B. 20 A C. 30 A",
    "A. Fog B. Foam C. Wait D. A at ground level",
    "A. Axe B. Pole C. None of the tools above",
  ] {
    if printed.count(choices) != 1250 { panic("some question doesn't have {choices}") }
  }
}

// Only the built program has limits on its files, and a terminal that can really be closed.
fn close_terminal_while_not_saved(quits_first: Bool) {
  text = question_bank(5000)
  io.remove_tree("week3")
  io.make_folders("week3")
  io.save("week3/quiz.txt", text)
  var editor = Editor.start("{program()} week3/quiz.txt")
  io.save("week3/quiz.txt", "other")
  editor.press("x", until: "Not saved")
  if quits_first {
    editor.press(ctrl_q, until: "quit anyway")
    editor.terminal.add("y".bytes)

    // Close it in the moment between the end of the screen and the writing of the copy.
    while editor.terminal.next() is some(output) and not output.contains(leave_full_screen) {}
  }

  _ = Net.close(editor.terminal)
  ending = exec.wait_for_end(editor.child)
  if not quits_first and ending is not :killed(1) { panic("it didn't end by the hangup") }
  if io.read_text("week3/quiz.txt") != "other" { panic("it replaced another program's change") }
  if io.read_text("week3/quiz.txt.rescued-1") != "x{text}" { panic("the typing was lost") }
}

// No step depends on what an earlier one left.
fn main() {
  save_a_new_test()
  export_the_most_papers()
  export_beside_earlier_sets()
  even_out_the_letters()
  keep_every_note()
  print_the_outline()
  put_amounts_in_order()
  refuse_a_late_mistake()
  keep_fractions_and_pins()
  close_terminal_while_not_saved(quits_first: false)
  close_terminal_while_not_saved(quits_first: true)
}
