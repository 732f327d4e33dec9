// Runs the real main, to check how it starts, saves, rescues and writes an export. What the papers
// and keys say is checked in the main_*.tests files.
import tasks
import unix
import /test/keys { ctrl_c, ctrl_e, ctrl_end, ctrl_q, ctrl_s, enter }
import ./question_generator { Typed }

with main

fn last_message() -> Text { Log.lines.last() else "" }

// Runs main while another program writes the file, or removes it if there's no text.
fn main_with_outside_change(delay: Duration, text: Str?) -> u8 {
  (exit_code, _) = tasks.all(
    () => main(),
    () => {
      _ = tasks.sleep(delay)
      if text is some(theirs) { io.save("quiz.txt", theirs) } else { io.remove("quiz.txt") }
    },
  )

  exit_code
}

test "a test opens in a folder that isn't there" {
  run_as_written()
  Env.arguments = ["week3/quiz.txt"]
  Stdin.after(1s, ctrl_q)
  expect main() == 0
}

test "a file that isn't text is left alone" {
  run_as_written()
  Fs.files["quiz.txt"] = [0xff, 0xfe]
  expect main() == 1 and Fs.files["quiz.txt"] == [0xff, 0xfe]
}

test "it says so if there's no terminal" {
  Terminal.attached = false
  expect main() == 1 and Log.lines.any(line => line.contains("can't use the terminal"))
}

const cuts_and_burns = "Which cuts?\n*A. Saw\nB. Rope\n\nWhich burns?\n*A. Wood\nB. Sand"

test "the pass chance follows the pass mark" {
  run_as_written()
  (options, chance) = each(("", 25), ("--pass 50", 75))
  Env.arguments = "quiz.txt {options}".words().map(word => Text(word))
  Fs.files["quiz.txt"] = copy cuts_and_burns.bytes
  Stdin.after(1s, ctrl_q)
  expect main() == 0 and Stdout.out.contains("50%") and Stdout.out.contains("Pass chance {chance}%")
}

test "a pass mark over 100 is refused" {
  Env.arguments = ["quiz.txt", "--pass", "101"]
  expect main() == 2 and Log.lines.any(line => line.contains("--pass must be 0 to 100"))
}

test "quitting saves the test, and puts the terminal back" {
  run_as_written()  // If a key were lost, the program would rightly keep running.
  Stdin.after(1s, "Why?{each(ctrl_q, ctrl_c)}")
  expect main() == 0 and Terminal.mode is :normal
  expect Fs.files["quiz.txt"] == "Why?"
}

test "the test is saved while it's being typed" {
  run_as_written()
  Stdin.after(1s, "Why?")
  Stdin.after(10s, ctrl_q)
  _ = tasks.all(
    () => main(),
    () => {
      _ = tasks.sleep(2500ms)
      expect io.read_text("quiz.txt") == "Why?"
    },
  )
}

test "a signal doesn't lose the last keys" {
  run_as_written()
  Stdin.after(1s, "Why?")
  Signals.after(1100ms, :term)
  _ = main()
  expect Terminal.mode is :normal and Signals.exit_signal == :term
  expect Fs.files["quiz.txt"] == "Why?"
}

test "looking at a test doesn't write its file" {
  run_as_written()
  Stdin.after(5s, ctrl_q)
  expect main() == 0 and not Fs.files.has("quiz.txt")
}

test "a file from Windows keeps its line endings" {
  run_as_written()
  Fs.files["quiz.txt"] = copy "\u{feff}b\r\nc".bytes
  Stdin.after(1s, "a{enter}{ctrl_q}")
  expect main() == 0 and Fs.files["quiz.txt"] == "\u{feff}a\r\nb\r\nc"
}

test "a test that can't be saved is printed, after a warning" {
  run_as_written()
  Fs.free_bytes = 0
  Stdin.after(1s, "Why?{enter}Heat{ctrl_q}")
  Stdin.after(3s, "y")
  expect main() == 1
  expect Stdout.out.contains("Not saved") and Stdout.out.ends_with("Why?\nHeat\n")
  expect last_message().contains("No rescue copy could be written") and io.list_names(".") == []
}

test "a test that's printed keeps its tabs" {
  run_as_written()
  Fs.files["quiz.txt"] = copy "?\n*A.\tHeat\n\trises\nB.\tWind".bytes
  Fs.free_bytes = 0
  Stdin.after(1s, "Why{ctrl_q}y")
  expect main() == 1 and Stdout.out.ends_with("Why?\n*A.\tHeat\n\trises\nB.\tWind\n")
}

test "a test that can't be saved is printed just as it was typed" (questions: [Typed; 3]) {
  run_as_written()
  text = question_generator.text_of(questions)
  Fs.files["quiz.txt"] = copy text.bytes
  Fs.free_bytes = 0
  Stdin.after(1s, "x{ctrl_q}y")
  expect main() == 1 and Stdout.out.ends_with("x{text}")
}

test "what's printed can't control the terminal" {
  run_as_written()
  Fs.files["quiz.txt"] = copy "\t\x1b[2J".bytes
  Fs.free_bytes = 0
  Stdin.after(1s, "x{ctrl_q}y")
  expect main() == 1 and Stdout.out.ends_with("\u{fffd}[2J\n")
}

test "another program's change isn't replaced" {
  run_as_written()
  Stdin.after(2s, "mine")
  Stdin.after(6s, ctrl_q)
  Stdin.after(7s, "y")
  expect main_with_outside_change(1s, "theirs") == 1
  expect Fs.files["quiz.txt"] == "theirs" and Stdout.out.ends_with("mine\n")
}

test "Ctrl-S replaces another program's change, once the instructor has been told" {
  run_as_written()
  Stdin.after(2s, "mine")
  Stdin.after(6s, "{ctrl_s}{ctrl_q}")
  expect main_with_outside_change(1s, "theirs") == 0 and Fs.files["quiz.txt"] == "mine"
}

test "Ctrl-S doesn't replace a change that the instructor hasn't been told about" {
  run_as_written()
  Stdin.after(2s, "mine{ctrl_s}{ctrl_q}y")
  expect main_with_outside_change(1s, "theirs") == 1
  expect Fs.files["quiz.txt"] == "theirs" and Stdout.out.ends_with("mine\n")
}

const quiz = "Why?\n*A. Heat\nB. Wind"
const add_choice = "{ctrl_end}{enter}C. Rain"
const edited_quiz = "{quiz}\nC. Rain"

test "Ctrl-Q asks first if the file was replaced after the last save" {
  run_as_written()
  Fs.files["quiz.txt"] = copy quiz.bytes
  Stdin.after(1s, add_choice)
  Stdin.after(6s, ctrl_q)
  Stdin.after(7s, "y")
  expect main_with_outside_change(4s, "older copy") == 1
  expect Stdout.out.contains("Your changes aren't saved")
    and Stdout.out.ends_with("{edited_quiz}\n")
  expect Fs.files["quiz.txt"] == "older copy" and Fs.files["quiz.txt.rescued-1"] == edited_quiz
}

test "Ctrl-Q writes the file again if it was removed after the last save" {
  run_as_written()
  Fs.files["quiz.txt"] = copy quiz.bytes
  Stdin.after(1s, add_choice)
  Stdin.after(6s, ctrl_q)
  expect main_with_outside_change(4s, none) == 0
  expect io.list_names(".") == ["quiz.txt"] and Fs.files["quiz.txt"] == edited_quiz
}

test "closing the terminal while “Not saved” is showing leaves a rescue copy" {
  run_as_written()
  Fs.files["quiz.txt"] = copy quiz.bytes
  Stdin.after(2s, add_choice)
  Signals.after(6s, :hup)
  _ = main_with_outside_change(1s, "other")
  expect Stdout.out.contains("Not saved") and Signals.exit_signal == :hup
  expect io.list_names(".") == ["quiz.txt", "quiz.txt.rescued-1"]
  expect Fs.files["quiz.txt"] == "other" and Fs.files["quiz.txt.rescued-1"] == edited_quiz
}

test "opening a test names its rescue copy, and the next copy leaves that one alone" {
  run_as_written()
  Fs.files["quiz.txt"] = copy quiz.bytes
  Fs.files["quiz.txt.rescued-1"] = copy "earlier".bytes
  Stdin.after(2s, add_choice)
  Signals.after(6s, :hup)
  _ = main_with_outside_change(1s, "other")
  expect Stdout.out.contains("rescued to quiz.txt.rescued-1")
  expect Fs.files["quiz.txt.rescued-1"] == "earlier"
    and Fs.files["quiz.txt.rescued-2"] == edited_quiz
}

test "only the highest-numbered of a test's own rescue copies is named" {
  run_as_written()
  Env.arguments = ["week3/quiz.txt"]
  for name in ["quiz.txt.rescued-99.bak", "quiz.txt.rescued-", "old quiz.txt.rescued-99"] {
    Fs.files["week3/{name}"] = []
  }

  Fs.files["quiz.txt.rescued-99"] = []
  has_copies = each(true, false)
  if has_copies {
    for number in [2, 9, 10] { Fs.files["week3/quiz.txt.rescued-{number}"] = [] }
  }

  Stdin.after(1s, ctrl_q)
  expect main() == 0 and Stdout.out.contains("rescued") == has_copies
  expect Stdout.out.contains("quiz.txt.rescued-10,") == has_copies
}

// The keys that quit are followed by a yes to any question.
type WayOut = quit_key | interrupt_key | signal(unix.SignalKind)

fn leave_after(delay: Duration, way_out: WayOut) {
  match way_out {
    :quit_key | :interrupt_key => {
      Stdin.after(delay, if way_out is :quit_key { ctrl_q } else { ctrl_c })
      Stdin.after(delay + 1s, "y")
    }
    :signal(kind) => Signals.after(delay, kind)
  }
}

type Obstacle = other_text | not_text | no_access | folder

fn each_way_out() -> WayOut {
  each(WayOut.quit_key, :interrupt_key, :signal(:hup), :signal(:term), :signal(:int))
}

test "every way out leaves the typing in the file, or else in a new copy that it names" {
  run_as_written()
  Fs.files["quiz.txt"] = copy quiz.bytes
  typed_at = each(1s, 3900ms, 5s, 5950ms)
  Stdin.after(typed_at, add_choice)
  leave_after(6s, each_way_out())

  // The file may be put back just as it was opened, or be given the very text that's typed.
  theirs: Str? = each(none, "other", "", quiz, edited_quiz)
  exit_code = main_with_outside_change(4s, theirs)
  found = io.read_text("quiz.txt")
  last_saved = if typed_at == 1s { edited_quiz } else { quiz }
  if theirs is none or theirs == last_saved or theirs == edited_quiz {
    expect exit_code == 0 and found == edited_quiz and io.list_names(".") == ["quiz.txt"]
  } else {
    expect exit_code == 1 and theirs == found and Stdout.out.ends_with("{edited_quiz}\n")
    expect io.list_names(".") == ["quiz.txt", "quiz.txt.rescued-1"]
    expect Fs.files["quiz.txt.rescued-1"] == edited_quiz
      and last_message().ends_with("quiz.txt.rescued-1")
  }
}

test "whatever stops a save, the typing goes to the first free name, and no file is replaced" (
  is_taken: [Bool; 3],
) {
  run_as_written()
  Env.arguments = ["week 3/quiz.txt"]
  io.make_folders("week 3")
  io.save("week 3/quiz.txt", quiz)
  for index, taken in is_taken {
    if taken { io.save("week 3/quiz.txt.rescued-{index + 1}", "earlier") }
  }

  Stdin.after(2s, add_choice)
  leave_after(6s, each_way_out())
  (exit_code, _) = tasks.all(
    () => main(),
    () => {
      _ = tasks.sleep(1s)
      match each(Obstacle.all) {
        :other_text => io.save("week 3/quiz.txt", "other")
        :not_text => io.save("week 3/quiz.txt", [0xff])
        :no_access => Fs.denied = ["week 3/quiz.txt"]
        :folder => {
          io.remove("week 3/quiz.txt")
          io.make_folders("week 3/quiz.txt")
        }
      }
    },
  )

  name = "week 3/quiz.txt.rescued-{(is_taken.find(false) else 3) + 1}"
  expect exit_code == 1 and Fs.files.has(name) and Fs.files[name] == edited_quiz
  expect last_message().contains(name)
  for index, taken in is_taken {
    if taken {
      expect Fs.files["week 3/quiz.txt.rescued-{index + 1}"] == "earlier"
    }
  }
}

test "no way out writes anything if nothing was typed" {
  run_as_written()
  Fs.files["quiz.txt"] = copy quiz.bytes
  leave_after(6s, each_way_out())
  theirs: Str? = each(none, "other")
  expect main_with_outside_change(4s, theirs) == 0
  expect io.list_names(".").map(name => io.read_text("./{name}"))
    == if theirs is none { [] } else { ["other"] }
}

test "a test that's saved needs no room on the disk to quit" {
  run_as_written()
  Stdin.after(1s, "Why?")
  Stdin.after(6s, ctrl_q)
  (exit_code, _) = tasks.all(
    () => main(),
    () => {
      _ = tasks.sleep(4s)
      Fs.free_bytes = 0
      Fs.failing_changes = [0, 0, 0, 0]
    },
  )
  expect exit_code == 0 and Fs.files["quiz.txt"] == "Why?"
}

test "an export of twelve writes just its papers and keys, numbered from 01" {
  expect exported(cuts_and_burns).size == 12

  numbers = "01 02 03 04 05 06 07 08 09 10 11 12".words().list()
  expect io.list_names("papers") == ["set-1"]
  expect io.list_names("papers/set-1")
    == numbers.map(number => "key-{number}.txt") + numbers.map(number => "paper-{number}.txt")
}

test "what has just been typed is exported" {
  run_as_written()
  Env.arguments = ["quiz.txt", "--out", "week3"]
  Stdin.after(1s, "Why?{enter}*Heat{enter}Wind{ctrl_e}1{enter}")
  Stdin.after(2s, ctrl_q)
  expect main() == 0 and Stdout.out.contains("week3/set-1")
  expect io.read_text("week3/set-1/key-1.txt").contains("[Heat] (question 1 in the editor)")
}

test "what was typed before an export is on the disk if the export is killed" {
  run_as_written()
  Fs.snapshot_at = 60
  Stdin.after(1s, "Why?{enter}*Heat{enter}Wind{ctrl_e}99{enter}")
  Stdin.after(20s, ctrl_q)
  expect main() == 0

  killed = Fs.at_snapshot()
  expect killed.is_folder("papers") and not killed.is_folder("papers/set-1")
  expect killed.files.has("quiz.txt") and killed.files["quiz.txt"] == "Why?\n*Heat\nWind"
}

test "an export that fails says why, and editing goes on" {
  run_as_written()
  Fs.files["papers"] = []
  Stdin.after(1s, "Why?{enter}*Heat{enter}Wind{ctrl_e}{enter}")
  Stdin.after(2s, "y{ctrl_q}")
  expect main() == 0 and Stdout.out.contains("Not exported")
  expect Fs.files["quiz.txt"] == "Why?\n*Heat\nWindy"
}
