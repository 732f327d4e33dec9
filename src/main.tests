// These tests run the real main on a fake terminal. Time is simulated, so waiting takes no time.
import tasks
import unix
import /test/keys { ctrl_c, ctrl_e, ctrl_end, ctrl_q, ctrl_s, enter }
import ./drafts { Typed }
import ./pages as reader
import ./screens { lines_marked, pins, refusal }
import ./shorthand { different_papers, spelled_out }

with main

// Runs main while another program writes the file, or removes it if there's no text.
fn main_with_outside_change(delay: Duration, text: Str?) -> u8 {
  (exit_code, _) = tasks.all(
    () => main(),
    () => {
      _ = tasks.sleep(delay)
      if text is some(theirs) { io.save("quiz.txt", theirs) } else { io.remove("quiz.txt") }
    },
  )

  exit_code
}

test "quitting saves the test, and puts the terminal back" {
  run_as_written()  // If a key were lost, the program would rightly keep running.
  Stdin.after(1s, "Why?{each(ctrl_q, ctrl_c)}")
  expect main() == 0 and Terminal.mode is :normal
  expect Fs.files["quiz.txt"] == "Why?"
}

test "the test is saved while it's being typed" {
  run_as_written()
  Stdin.after(1s, "Why?")
  Stdin.after(10s, ctrl_q)
  _ = tasks.all(
    () => main(),
    () => {
      _ = tasks.sleep(2500ms)
      expect io.read_text("quiz.txt") == "Why?"
    },
  )
}

test "a signal doesn't lose the last keys" {
  run_as_written()
  Stdin.after(1s, "Why?")
  Signals.after(1100ms, :term)
  _ = main()
  expect Terminal.mode is :normal and Signals.exit_signal == :term
  expect Fs.files["quiz.txt"] == "Why?"
}

test "looking at a test doesn't write its file" {
  run_as_written()
  Stdin.after(5s, ctrl_q)
  expect main() == 0 and not Fs.files.has("quiz.txt")
}

test "a file from Windows keeps its line endings" {
  run_as_written()
  Fs.files["quiz.txt"] = copy "\u{feff}b\r\nc".bytes
  Stdin.after(1s, "a{enter}{ctrl_q}")
  expect main() == 0 and Fs.files["quiz.txt"] == "\u{feff}a\r\nb\r\nc"
}

test "a test that can't be saved is printed, after a warning" {
  run_as_written()
  Fs.free_bytes = 0
  Stdin.after(1s, "Why?{enter}Heat{ctrl_q}")
  Stdin.after(3s, "y")
  expect main() == 1
  expect Stdout.out.contains("Not saved") and Stdout.out.ends_with("Why?\nHeat\n")
  expect last_message().contains("No rescue copy could be written") and io.list_names(".") == []
}

test "a test that's printed keeps its tabs" {
  run_as_written()
  Fs.files["quiz.txt"] = copy "?\n*A.\tHeat\n\trises\nB.\tWind".bytes
  Fs.free_bytes = 0
  Stdin.after(1s, "Why{ctrl_q}y")
  expect main() == 1 and Stdout.out.ends_with("Why?\n*A.\tHeat\n\trises\nB.\tWind\n")
}

test "a test that can't be saved is printed just as it was typed" (questions: [Typed; 3]) {
  run_as_written()
  text = drafts.text_of(questions)
  Fs.files["quiz.txt"] = copy text.bytes
  Fs.free_bytes = 0
  Stdin.after(1s, "x{ctrl_q}y")
  expect main() == 1 and Stdout.out.ends_with("x{text}")
}

test "what's printed can't control the terminal" {
  run_as_written()
  Fs.files["quiz.txt"] = copy "\t\x1b[2J".bytes
  Fs.free_bytes = 0
  Stdin.after(1s, "x{ctrl_q}y")
  expect main() == 1 and Stdout.out.ends_with("\u{fffd}[2J\n")
}

test "another program's change isn't replaced" {
  run_as_written()
  Stdin.after(2s, "mine")
  Stdin.after(6s, ctrl_q)
  Stdin.after(7s, "y")
  expect main_with_outside_change(1s, "theirs") == 1
  expect Fs.files["quiz.txt"] == "theirs" and Stdout.out.ends_with("mine\n")
}

test "Ctrl-S replaces another program's change, once the instructor has been told" {
  run_as_written()
  Stdin.after(2s, "mine")
  Stdin.after(6s, "{ctrl_s}{ctrl_q}")
  expect main_with_outside_change(1s, "theirs") == 0 and Fs.files["quiz.txt"] == "mine"
}

test "Ctrl-S doesn't replace a change that the instructor hasn't been told about" {
  run_as_written()
  Stdin.after(2s, "mine{ctrl_s}{ctrl_q}y")
  expect main_with_outside_change(1s, "theirs") == 1
  expect Fs.files["quiz.txt"] == "theirs" and Stdout.out.ends_with("mine\n")
}

const quiz = "Why?\n*A. Heat\nB. Wind"
const add_choice = "{ctrl_end}{enter}C. Rain"
const edited_quiz = "{quiz}\nC. Rain"

test "Ctrl-Q asks first if the file was replaced after the last save" {
  run_as_written()
  Fs.files["quiz.txt"] = copy quiz.bytes
  Stdin.after(1s, add_choice)
  Stdin.after(6s, ctrl_q)
  Stdin.after(7s, "y")
  expect main_with_outside_change(4s, "older copy") == 1
  expect Stdout.out.contains("Your changes aren't saved")
    and Stdout.out.ends_with("{edited_quiz}\n")
  expect Fs.files["quiz.txt"] == "older copy" and Fs.files["quiz.txt.rescued-1"] == edited_quiz
}

test "Ctrl-Q writes the file again if it was removed after the last save" {
  run_as_written()
  Fs.files["quiz.txt"] = copy quiz.bytes
  Stdin.after(1s, add_choice)
  Stdin.after(6s, ctrl_q)
  expect main_with_outside_change(4s, none) == 0
  expect io.list_names(".") == ["quiz.txt"] and Fs.files["quiz.txt"] == edited_quiz
}

test "closing the terminal while “Not saved” is showing leaves a rescue copy" {
  run_as_written()
  Fs.files["quiz.txt"] = copy quiz.bytes
  Stdin.after(2s, add_choice)
  Signals.after(6s, :hup)
  _ = main_with_outside_change(1s, "other")
  expect Stdout.out.contains("Not saved") and Signals.exit_signal == :hup
  expect io.list_names(".") == ["quiz.txt", "quiz.txt.rescued-1"]
  expect Fs.files["quiz.txt"] == "other" and Fs.files["quiz.txt.rescued-1"] == edited_quiz
}

test "opening a test names its rescue copy, and the next copy leaves that one alone" {
  run_as_written()
  Fs.files["quiz.txt"] = copy quiz.bytes
  Fs.files["quiz.txt.rescued-1"] = copy "earlier".bytes
  Stdin.after(2s, add_choice)
  Signals.after(6s, :hup)
  _ = main_with_outside_change(1s, "other")
  expect Stdout.out.contains("rescued to quiz.txt.rescued-1")
  expect Fs.files["quiz.txt.rescued-1"] == "earlier"
    and Fs.files["quiz.txt.rescued-2"] == edited_quiz
}

test "only the highest-numbered of a test's own rescue copies is named" {
  run_as_written()
  Env.arguments = ["week3/quiz.txt"]
  for name in ["quiz.txt.rescued-99.bak", "quiz.txt.rescued-", "old quiz.txt.rescued-99"] {
    Fs.files["week3/{name}"] = []
  }

  Fs.files["quiz.txt.rescued-99"] = []
  has_copies = each(true, false)
  if has_copies {
    for number in [2, 9, 10] { Fs.files["week3/quiz.txt.rescued-{number}"] = [] }
  }

  Stdin.after(1s, ctrl_q)
  expect main() == 0 and Stdout.out.contains("rescued") == has_copies
  expect Stdout.out.contains("quiz.txt.rescued-10,") == has_copies
}

test "a test opens in a folder that isn't there" {
  run_as_written()
  Env.arguments = ["week3/quiz.txt"]
  Stdin.after(1s, ctrl_q)
  expect main() == 0
}

// The keys that quit are followed by a yes to any question.
type WayOut = quit_key | interrupt_key | signal(unix.SignalKind)

fn leave_after(delay: Duration, way_out: WayOut) {
  match way_out {
    :quit_key | :interrupt_key => {
      Stdin.after(delay, if way_out is :quit_key { ctrl_q } else { ctrl_c })
      Stdin.after(delay + 1s, "y")
    }
    :signal(kind) => Signals.after(delay, kind)
  }
}

type Obstacle = other_text | not_text | no_access | folder

fn last_message() -> Text { Log.lines.last() else "" }

fn each_way_out() -> WayOut {
  each(WayOut.quit_key, :interrupt_key, :signal(:hup), :signal(:term), :signal(:int))
}

test "every way out leaves the typing in the file, or else in a new copy that it names" {
  run_as_written()
  Fs.files["quiz.txt"] = copy quiz.bytes
  typed_at = each(1s, 3900ms, 5s, 5950ms)
  Stdin.after(typed_at, add_choice)
  leave_after(6s, each_way_out())

  // The file may be put back just as it was opened, or be given the very text that's typed.
  theirs: Str? = each(none, "other", "", quiz, edited_quiz)
  exit_code = main_with_outside_change(4s, theirs)
  found = io.read_text("quiz.txt")
  last_saved = if typed_at == 1s { edited_quiz } else { quiz }
  if theirs is none or theirs == last_saved or theirs == edited_quiz {
    expect exit_code == 0 and found == edited_quiz and io.list_names(".") == ["quiz.txt"]
  } else {
    expect exit_code == 1 and theirs == found and Stdout.out.ends_with("{edited_quiz}\n")
    expect io.list_names(".") == ["quiz.txt", "quiz.txt.rescued-1"]
    expect Fs.files["quiz.txt.rescued-1"] == edited_quiz
      and last_message().ends_with("quiz.txt.rescued-1")
  }
}

test "whatever stops a save, the typing goes to the first free name, and no file is replaced" (
  is_taken: [Bool; 3],
) {
  run_as_written()
  Env.arguments = ["week 3/quiz.txt"]
  io.make_folders("week 3")
  io.save("week 3/quiz.txt", quiz)
  for index, taken in is_taken {
    if taken { io.save("week 3/quiz.txt.rescued-{index + 1}", "earlier") }
  }

  Stdin.after(2s, add_choice)
  leave_after(6s, each_way_out())
  (exit_code, _) = tasks.all(
    () => main(),
    () => {
      _ = tasks.sleep(1s)
      match each(Obstacle.all) {
        :other_text => io.save("week 3/quiz.txt", "other")
        :not_text => io.save("week 3/quiz.txt", [0xff])
        :no_access => Fs.denied = ["week 3/quiz.txt"]
        :folder => {
          io.remove("week 3/quiz.txt")
          io.make_folders("week 3/quiz.txt")
        }
      }
    },
  )

  name = "week 3/quiz.txt.rescued-{(is_taken.find(false) else 3) + 1}"
  expect exit_code == 1 and Fs.files.has(name) and Fs.files[name] == edited_quiz
  expect last_message().contains(name)
  for index, taken in is_taken {
    if taken {
      expect Fs.files["week 3/quiz.txt.rescued-{index + 1}"] == "earlier"
    }
  }
}

test "no way out writes anything if nothing was typed" {
  run_as_written()
  Fs.files["quiz.txt"] = copy quiz.bytes
  leave_after(6s, each_way_out())
  theirs: Str? = each(none, "other")
  expect main_with_outside_change(4s, theirs) == 0
  expect io.list_names(".").map(name => io.read_text("./{name}"))
    == if theirs is none { [] } else { ["other"] }
}

test "a test that's saved needs no room on the disk to quit" {
  run_as_written()
  Stdin.after(1s, "Why?")
  Stdin.after(6s, ctrl_q)
  (exit_code, _) = tasks.all(
    () => main(),
    () => {
      _ = tasks.sleep(4s)
      Fs.free_bytes = 0
      Fs.failing_changes = [0, 0, 0, 0]
    },
  )
  expect exit_code == 0 and Fs.files["quiz.txt"] == "Why?"
}

test "a file that isn't text is left alone" {
  run_as_written()
  Fs.files["quiz.txt"] = [0xff, 0xfe]
  expect main() == 1 and Fs.files["quiz.txt"] == [0xff, 0xfe]
}

test "it says so if there's no terminal" {
  Terminal.attached = false
  expect main() == 1 and Log.lines.any(line => line.contains("can't use the terminal"))
}

const cuts_and_burns = "Which cuts?\n*A. Saw\nB. Rope\n\nWhich burns?\n*A. Wood\nB. Sand"

test "the pass chance follows the pass mark" {
  run_as_written()
  (options, chance) = each(("", 25), ("--pass 50", 75))
  Env.arguments = "quiz.txt {options}".words().map(word => Text(word))
  Fs.files["quiz.txt"] = copy cuts_and_burns.bytes
  Stdin.after(1s, ctrl_q)
  expect main() == 0 and Stdout.out.contains("50%") and Stdout.out.contains("Pass chance {chance}%")
}

test "a pass mark over 100 is refused" {
  Env.arguments = ["quiz.txt", "--pass", "101"]
  expect main() == 2 and Log.lines.any(line => line.contains("--pass must be 0 to 100"))
}

test "an export of twelve writes just its papers and keys, numbered from 01" {
  expect exported(cuts_and_burns).size == 12

  numbers = "01 02 03 04 05 06 07 08 09 10 11 12".words().list()
  expect io.list_names("papers") == ["set-1"]
  expect io.list_names("papers/set-1")
    == numbers.map(number => "key-{number}.txt") + numbers.map(number => "paper-{number}.txt")
}

test "what has just been typed is exported" {
  run_as_written()
  Env.arguments = ["quiz.txt", "--out", "week3"]
  Stdin.after(1s, "Why?{enter}*Heat{enter}Wind{ctrl_e}1{enter}")
  Stdin.after(2s, ctrl_q)
  expect main() == 0 and Stdout.out.contains("week3/set-1")
  expect io.read_text("week3/set-1/key-1.txt").contains("[Heat] (question 1 in the editor)")
}

test "what was typed before an export is on the disk if the export is killed" {
  run_as_written()
  Fs.snapshot_at = 60
  Stdin.after(1s, "Why?{enter}*Heat{enter}Wind{ctrl_e}99{enter}")
  Stdin.after(20s, ctrl_q)
  expect main() == 0

  killed = Fs.at_snapshot()
  expect killed.is_folder("papers") and not killed.is_folder("papers/set-1")
  expect killed.files.has("quiz.txt") and killed.files["quiz.txt"] == "Why?\n*Heat\nWind"
}

test "an export that fails says why, and editing goes on" {
  run_as_written()
  Fs.files["papers"] = []
  Stdin.after(1s, "Why?{enter}*Heat{enter}Wind{ctrl_e}{enter}")
  Stdin.after(2s, "y{ctrl_q}")
  expect main() == 0 and Stdout.out.contains("Not exported")
  expect Fs.files["quiz.txt"] == "Why?\n*Heat\nWindy"
}

const climbing_angle =
  "What is the climbing angle? | *A. 75 degrees | B. 45 degrees | C. 90 degrees | D. 60 degrees"

const hose_size = "Which hose? | A. 2 1/2 inches | *B. 1 3/4 inches | C. 1 inch | D. 3/4 inch"

test "every paper has the amounts first, from lowest to highest, and the key follows the star" {
  (typed, printed) = each(
    (climbing_angle, "45 degrees | 60 degrees | 75 degrees | 90 degrees: C"),
    (
      "What flow? | *A. 95 gpm | B. 1,000 gpm | C. 250 GPM | D. 12.5gpm",
      "12.5gpm | 95 gpm | 250 GPM | 1,000 gpm: B",
    ),
    ("How cold? | A. 32°F | *B. -40°F | C. 212°F | D. -4°F", "-40°F | -4°F | 32°F | 212°F: A"),
    (hose_size, "3/4 inch | 1 inch | 1 3/4 inches | 2 1/2 inches: C"),
    ("How much? | A. 12 | *B. 1/2 | C. 0.5", "1/2 | 0.5 | 12: A"),
    (
      "What pressure? | A. It depends | B. 100 psi | *C. 50 psi | D. 80 psi",
      "50 psi | 80 psi | 100 psi | It depends: A",
    ),
    (
      "Which flows? Choose two. | *A. 150 gpm | B. 200 gpm | *C. 100 gpm",
      "100 gpm | 150 gpm | 200 gpm: A and B",
    ),
  )
  expect choices_on_sixty(typed) == [printed]
}

test "mixed units, ranges, names and a lone amount are still shuffled" {
  typed = each(
    "How long? | A. 10 seconds | *B. 30 seconds | C. 1 minute | D. 2 minutes",
    "How far? | *A. 5 to 10 feet | B. 10 to 15 feet | C. 15 to 20 feet",
    "Which standard? | *A. NFPA 1001 | B. NFPA 472",
    "How hard? | *A. 50 psi | B. Gently | C. Fully",
  )
  expect Set.of(choices_on_sixty(typed).map(row => Text(row.last_bytes(1)))).size > 1
}

test "the other questions make up for the letters that amounts take" {
  others = "Q1 | Q2 | Q3 | Q4 | Q5 | | Why? | *w | x | y | z"
  pages = exported(spelled_out("{climbing_angle} | | {hose_size} | | {others}"), export_sixty)
  expect pages.size == 60
  for (page, key) in pages {
    expect key.ends_with("A 2, B 2, C 2, D 2\n")
    expect reader.choices_and_letters(page, key).all(row => row.ends_with("C") == row[0].is_digit())
  }
}

test "True is A on every paper, as it was typed, and its question still moves" {
  text = "Heat rises. | False | *True | | Smoke kills. | *TRUE | FALSE | | Water cools. | false. | *true."
  pages = exported(spelled_out(text), export_sixty)
  expect pages.size == 60 and different_papers(pages).size > 1
  for (page, key) in pages {
    expect reader.choices_and_letters(page, key).sorted()
      == ["TRUE | FALSE: A", "True | False: A", "true. | false.: A"]
  }
}

const which_pattern = "Which pattern do you use? | A. Fog | B. Straight stream | C. Foam"

test "a letter that comes some way after “level”, “side” or “shift” keeps its choice in place" {
  last = each(
    "A at ground level and B on the roof",
    "A on the windward side and B on the leeward side",
    "A for the day shift or B for nights",
  )
  question = "{which_pattern} | *D. {last}"
  expect pins(question) == "ABD"
  expect choices_on_sixty(question) == ["Fog | Straight stream | Foam | {last}: D"]
}

test "such a letter is a reference even if it's the only one" {
  last = "Fog at ground level and B on the roof"
  question = "{which_pattern} | *D. {last}"
  expect pins(question) == "BD"
  expect choices_on_sixty(question)
    == ["Foam | Straight stream | Fog | {last}: D", "Fog | Straight stream | Foam | {last}: D"]
}

expect pins("Which fires? | A. Class A or B | *B. Class A, B or C | C. Class D | D. Side C") == ""

test "a choice that speaks of the tools above it, or of those before C, keeps them all in place" {
  (question, pinned, printed) = each(
    (
      "What cuts steel? | A. Axe | B. Pole | C. Rope | *D. None of the tools above cut steel",
      "ABCD",
      "Axe | Pole | Rope | None of the tools above cut steel: D",
    ),
    (
      "What cuts steel? | A. Axe | B. Pole | C. Rope | *D. All of the tools listed above should be carried",
      "ABCD",
      "Axe | Pole | Rope | All of the tools listed above should be carried: D",
    ),
    (
      "Which cuts? | A. Axe | B. Saw | C. Rope | D. Pole | *E. Any choice before C",
      "ABCDE",
      "Axe | Saw | Rope | Pole | Any choice before C: E",
    ),
  )
  expect pins(question) == pinned
  expect choices_on_sixty(question) == [printed]
}

test "the choices above “All of the above” still move" {
  question = "What goes? | A. Axe | B. Saw | C. Rope | *D. All of the above"
  rows = choices_on_sixty(question)
  expect pins(question) == "D"
  expect rows.size > 1 and rows.all(row => row.ends_with("All of the above: D"))
}

expect pins("Who leaves? | A. The chief | B. The medic | *C. All crews before the collapse") == ""

test "hose sizes rise, whether their fractions have a hyphen or a symbol" {
  (typed, printed) = each(
    (
      "Which hose? | A. 2-1/2 inch | *B. 1-3/4 inch | C. 3 inch | D. 1 inch",
      "1 inch | 1-3/4 inch | 2-1/2 inch | 3 inch: B",
    ),
    (
      "Which hose? | A. 2 ½ inches | *B. 1¾ inches | C. ¾ inch | D. 1 inch",
      "¾ inch | 1 inch | 1¾ inches | 2 ½ inches: C",
    ),
  )
  expect choices_on_sixty(typed) == [printed]
}

test "a hyphen between whole numbers makes a range, which is shuffled" {
  rows = choices_on_sixty("How far? | A. 10-15 feet | *B. 5-10 feet | C. 15-20 feet")
  expect Set.of(rows.map(row => Text(row.last_bytes(1)))).size > 1
}

test "a unit that looks like a choice's letter doesn't keep amounts from rising" {
  (question, pinned, printed) = each(
    (
      "When does water boil? | *A. 100 degrees C | B. 40 degrees C | C. 75 degrees C | D. 0 degrees C",
      "",
      "0 degrees C | 40 degrees C | 75 degrees C | 100 degrees C: D",
    ),
    (
      "Which breaker? | A. 30 A | *B. 15 A | C. 20 A | D. None of the above",
      "D",
      "15 A | 20 A | 30 A | None of the above: A",
    ),
  )
  expect pins(question) == pinned
  expect choices_on_sixty(question) == [printed]
}

test "a letter that names something other than an amount with its unit still wins over the order" {
  (question, printed) = each(
    (
      "What flow? | A. The base flow | B. 3 times A | *C. 2 times A",
      "The base flow | 3 times A | 2 times A: C",
    ),
    ("Which? | A. 30 psi | B. 10 psi | *C. Both A and B", "30 psi | 10 psi | Both A and B: C"),
  )
  expect pins(question) == "ABC"
  expect choices_on_sixty(question) == [printed]
}

test "an export names the title's problem first, then a heading's, and then a question's" {
  question = "Which cuts? | A. Saw | B. Rope"
  all_three = "# Quiz // draft | {question} | ## Hose"
  expect lines_marked("!", all_three) == ["# Quiz // draft", "Which cuts?", "## Hose"]
  expect refusal(all_three) == "Can't export yet. Put the note on its own line."
  expect refusal("# Quiz | {question} | ## Hose")
    == "Can't export yet. This heading has no questions."
  expect refusal("# Quiz | {question}") == "Can't export yet. Star the correct choice."
}

test "an export names an indented line ahead of its question's other problems" {
  typed = "Which cuts? | A. Saw | B. Rope | ␣␣␣E. coli"
  expect lines_marked("!", typed) == ["Which cuts?", "E. coli"]
  expect refusal(typed)
    == "Can't export yet. Join this line to the line above, or remove its indent."
}

test "a wrong number is blamed on a reference, unless a note keeps the questions in order too" {
  typed = "1. Which cuts? | *A. Saw | B. Rope"
    + " | 3. Who carries the tool in question 1? | *A. Truck | B. Medic"
  expect refusal(typed)
    == "Can't export yet. Questions refer to each other, so their numbers must run 1, 2, 3."
  expect refusal("{typed} | // keep question order")
    == "Can't export yet. A note keeps the questions in order, so their numbers must run 1, 2, 3."
}

test "a “statement” is one of the choices in a choice, but not in a stem" {
  expect pins("Why is option B wrong? | *A. Heat | B. Wind") == "AB"
  expect pins("Why is statement B wrong? | *A. Heat | B. Wind") == ""
  expect pins("Why? | A. Heat | B. Wind | C. Rain | *D. The first statement") == "ABCD"
}

test "“problem 1” is question 1 and “scenario 1” isn't, but both keep the questions in order" {
  (noun, pinned) = each(("problem", "*A. Saw | B. Rope"), ("scenario", ""))
  stem = "Why not B in {noun} 1?"
  typed = "1. Which cuts? | *A. Saw | B. Rope | 2. {stem} | *A. Heat | B. Wind"
  expect lines_marked("pin", typed).join(" | ") == pinned

  pages = exported(spelled_out(typed), export_sixty)
  expect different_papers(pages) == ["Which cuts? | {stem}"]
}

test "one pin doesn't show that every reference in a question was found" {
  expect pins("{which_pattern} | *D. A on side C and B on the roof") == "AD"
  expect pins("{which_pattern} | *D. Every choice before C") == "CD"
}

test "he avoids the highest and lowest floors, though they aren't amounts to the papers" {
  question = "Which floor? | A. Floor 9 | *B. Floor 5 | C. Floor 2"
  expect lines_marked("50%", question) == ["Which floor?"]
  expect Set.of(choices_on_sixty(question).map(row => Text(row.last_bytes(1)))).size > 1
}

test "he finds no ends among fractions, though the papers put them in order" {
  question = "Which hose? | A. 2 1/2 inch | *B. 1 3/4 inch | C. 1 1/2 inch"
  expect lines_marked("33%", question) == ["Which hose?"]
  expect choices_on_sixty(question) == ["1 1/2 inch | 1 3/4 inch | 2 1/2 inch: B"]
}
