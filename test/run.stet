// Types into the built program, PROGRAM, on a terminal of its own, and checks what it draws.
//
// Whole screens are tested in src/view.tests. This is for the real disk, and for large tests.
import exec
import io
import net
import settings
import tasks
import extra/tui
import ./keys { ctrl_e, ctrl_q, down, enter, shift_tab, up }

// What the program sends as it gives the terminal back.
const leave_full_screen = "\x1b[?1049l"

// Plays the program's output on `screen`, which is a terminal emulator, until that shows `text`.
fn wait_for(terminal: net.Conn, edit screen: tui.Pane, text: Str) {
  while not screen.frame(0).text().contains(text) {
    output = tasks.limit_waits(60s, () => terminal.next()) catch _ { none }
    _ = screen.push(output else panic("it didn't show {text}, but {screen.frame(0).text()}"))
  }
}

fn start(command: exec.Command) -> exec.Child {
  options = exec.Start {
    input: :terminal,
    output: :terminal,
    rows: 24,
    columns: 80,
    input_permit: exec.any_input(),
  }

  :started(child) = exec.start(command, options) else panic("it didn't start")
  child
}

// Opens quiz.txt, types each group of keys and waits for the text that goes with it, and then
// quits.
fn edit_quiz(steps: [(Str, Str)]) {
  program = settings.program("PROGRAM") else panic("PROGRAM isn't set")
  child = start("{program} quiz.txt")
  terminal = Exec.stream(child, :input) else panic("it has no terminal")
  var screen = tui.Pane.new(80, 24, 0)
  wait_for(terminal, edit screen, "The Clever Guesser")
  for (keys, expected) in steps {
    terminal.add(keys.bytes)
    wait_for(terminal, edit screen, expected)
  }

  terminal.add(ctrl_q.bytes)

  // Read to the end, since it can't end while the terminal's buffer is full.
  while tasks.limit_waits(10s, () => terminal.next()) is not none {}
  if not exec.wait_for_end(child) is :exited(0) { panic("it didn't end cleanly") }
}

// Only the built program has limits on its files, and a terminal that can really be closed.
fn close_terminal_while_not_saved(text: Str, quits_first: Bool) {
  io.remove_tree("week3")
  io.make_folders("week3")
  io.save("week3/quiz.txt", text)
  program = settings.program("PROGRAM") else panic("PROGRAM isn't set")
  child = start("{program} week3/quiz.txt")
  terminal = Exec.stream(child, :input) else panic("it has no terminal")
  var screen = tui.Pane.new(80, 24, 0)
  wait_for(terminal, edit screen, "The Clever Guesser")
  io.save("week3/quiz.txt", "other")
  terminal.add("x".bytes)
  wait_for(terminal, edit screen, "Not saved")
  if quits_first {
    terminal.add(ctrl_q.bytes)
    wait_for(terminal, edit screen, "quit anyway")
    terminal.add("y".bytes)

    // Close it in the moment between the end of the screen and the writing of the copy.
    while terminal.next() is some(output) and not output.contains(leave_full_screen) {}
  }

  _ = Net.close(terminal)
  ending = exec.wait_for_end(child)
  if not quits_first and ending is not :killed(1) { panic("it didn't end by the hangup") }
  if io.read_text("week3/quiz.txt") != "other" { panic("it replaced another program's change") }
  if io.read_text("week3/quiz.txt.rescued-1") != "x{text}" { panic("the typing was lost") }
}

// Returns a test in which every answer is A, apart from a fifth that are "All of the above".
fn question_bank(count: Int) -> Text {
  var text = ""
  for number in 1..=count {
    (first, last) = if number % 5 == 0 {
      ("A.", "*D. All of the above")
    } else {
      ("*A.", "D. Wait")
    }

    text.add("{number}. What does crew {number} do when smoke banks down in room {number % 97}?\n")
    text.add(
      "{first} Usually cool the smoke\nB. Never vent\nC. Search room {number % 89}\n{last}\n\n"
    )
  }

  text
}

// Returns the same with a heading above every 100 questions, and a scenario above every 5.
fn outlined_bank(count: Int) -> Text {
  var text = ""
  for index, question in question_bank(count).trim().split_text("\n\n") {
    if index % 100 == 0 { text.add("## Part {index / 100}\n") }
    if index % 5 == 0 {
      text.add("> Smoke fills house {index}. Use this for the following questions.\n")
    }

    text.add("{question.replace("What", "In the same scenario, what")}\n\n")
  }

  text
}

// Returns a test in which a fifth of the answers are the lowest of four amounts, and a fifth True.
fn ordered_bank(count: Int) -> Text {
  var text = ""
  for number in 1..=count {
    choices = match number % 5 {
      0 => "1,000 gpm\n*1 3/4 gpm\n95 gpm\n12.5 gpm"
      1 => "False\n*True"
      else => "*Cool\nVent\nSearch\nWait"
    }

    text.add("{number}. What does crew {number} need?\n{choices}\n\n")
  }

  text
}

// Returns a test that's kept in order, and whose questions have hose sizes, breaker sizes or a
// choice that holds the others in place.
fn kept_bank(count: Int) -> Text {
  var text = "// keep question order\n"
  for number in 1..=count {
    choices = match number % 4 {
      0 => "A. 2-1/2 inch\n*B. 1¾ inch\nC. ¾ inch"
      1 => "A. 30 A\n*B. 15 A\nC. 20 A"
      2 => "A. Fog\nB. Foam\nC. Wait\n*D. A at ground level and B on the roof"
      else => "A. Axe\nB. Pole\n*C. None of the tools above cut steel"
    }

    text.add("{number}. What does crew {number} need?\n{choices}\n\n")
  }

  text
}

fn export_kept_bank() {
  bank = kept_bank(5000)
  io.save("quiz.txt", bank.replace("\n4999. ", "\n5000. "))
  edit_quiz([(ctrl_e, "A note keeps the questions in order")])
  io.save("quiz.txt", "{bank.trim()}\n   D. coli")
  edit_quiz([(ctrl_e, "Join this line to the line above")])

  io.save("quiz.txt", bank)
  edit_quiz([("{ctrl_e}1{enter}", "papers/set-6")])
  page = io.read_text("papers/set-6/paper-1.txt").words().list().join(" ")
  for choices in [
    "A. ¾ inch B. 1¾ inch C. 2-1/2 inch",
    "A. 15 A B. 20 A C. 30 A",
    "A. Fog B. Foam C. Wait D. A at ground level",
    "A. Axe B. Pole C. None of the tools above",
  ] {
    if page.count(choices) != 1250 { panic("some question doesn't have {choices}") }
  }
}

fn main() {
  edit_quiz([("Use an{enter}*axe{enter}saw", "Expected score 94%")])
  if io.read_text("quiz.txt") != "Use an\n*axe\nsaw" { panic("it didn't save the test") }

  io.save("quiz.txt", question_bank(100))
  edit_quiz([("{ctrl_e}999{enter}", "papers/set-1")])
  if io.list_names("papers/set-1").size != 2 * 999 { panic("some papers or keys are missing") }

  io.save("quiz.txt", question_bank(5000))
  edit_quiz([(shift_tab, "Question 5000 of 5000"), ("{ctrl_e}1{enter}", "papers/set-2")])
  key = io.read_text("papers/set-2/key-1.txt")
  if not key.ends_with("A 1250, B 1250, C 1250, D 1250\n") { panic("the letters aren't even") }

  notes = "\n// keep order\n// any one counts\n\n"
  io.save("quiz.txt", question_bank(5000).replace("\nB.", "\n*B.").replace("\n\n", notes))
  edit_quiz([("{ctrl_e}1{enter}", "papers/set-3")])
  alternatives = io.read_text("papers/set-3/key-1.txt")
  if alternatives.count("A or B") != 4000 or alternatives.count("B or D") != 1000 {
    panic("some question lost a note")
  }

  io.save("quiz.txt", outlined_bank(5000))
  edit_quiz([
    ("", "100 questions"),
    (shift_tab, "Questions 4996 to 5000 share"),
    ("{ctrl_e}1{enter}", "papers/set-4"),
  ])
  outlined = io.read_text("papers/set-4/paper-1.txt")
  if outlined.count("\nPart ") != 50 or outlined.count(" refer to this scenario:") != 1000 {
    panic("a heading or a scenario isn't printed once")
  }

  io.save("quiz.txt", ordered_bank(5000))
  edit_quiz([("{ctrl_e}1{enter}", "papers/set-5")])
  ordered = io.read_text("papers/set-5/paper-1.txt").words().list().join(" ")
  if ordered.count("A. 1 3/4 gpm B. 12.5 gpm C. 95 gpm D. 1,000 gpm") != 1000
      or ordered.count("A. True B. False") != 1000 {
    panic("some choices are out of order")
  }

  if not io.read_text("papers/set-5/key-1.txt").ends_with("A 2000, B 1000, C 1000, D 1000\n") {
    panic("the other questions don't make up for the amounts")
  }

  export_kept_bank()
  for quits_first in [false, true] {
    close_terminal_while_not_saved(question_bank(5000), quits_first)
  }
}
