// Runs the real main on a fake terminal and disk, for main.tests and the main_*.tests files. Time
// is simulated, so waiting takes no time.
import sockets { FakeSignals }
import system { FakeDisk, FakeEnv, FakeLog, FakeStdin, FakeStdout }
import unix { FakeTerminal }
import /test/keys { ctrl_e, ctrl_q, enter }
import ./pages as reader
import ./shorthand { spelled_out }

with Env = FakeEnv { vars: Map(), arguments: ["quiz.txt"] },
  Fs, Disk, FileInfo, FileControl = FakeDisk.new(),
  Log = FakeLog.new(),
  Signals = FakeSignals.new(),
  Stdin = FakeStdin { input: [], stays_open: true },
  Stdout, Console = FakeStdout.new(),
  Terminal = FakeTerminal.new()

pub const export_twelve = "{ctrl_e}12{enter}"
pub const export_sixty = "{ctrl_e}60{enter}"

// Opens a test, presses these keys and quits. Returns each paper that was exported, with its key.
pub fn exported(text: Str, keys: Str = export_twelve) -> List<(Text, Text)> {
  run_as_written()
  Fs.files["quiz.txt"] = copy text.bytes
  Stdin.after(1s, keys)
  Stdin.after(2s, ctrl_q)
  expect main() == 0

  var pages = List<(Text, Text)>()
  if not io.exists("papers") { return pages }
  for name in io.list_names("papers/set-1") {
    number = name.strip_prefix("paper-") else continue
    pages.push((io.read_text("papers/set-1/{name}"), io.read_text("papers/set-1/key-{number}")))
  }

  pages
}

// Expects twelve papers, each with a key that joins just the letters that these choices have there.
pub fn expect_keys(pages: [(Text, Text)], correct: [Str], separator: Str = "") {
  expect pages.size == 12
  for (page, key) in pages {
    letters = page.lines()
      .filter(line => correct.any(choice => line.ends_with(". {choice}")))
      .map(line => line.trim().first_bytes(1))
    expect letters.size == correct.size and key.contains("\n1. {letters.join(separator)}  [")
    expect not (page + key).lower_ascii().contains("any one")
  }
}

// Returns the different rows that list the choices of a test's only question on sixty papers, each
// with the letters in its key.
pub fn choices_on_sixty(question: Str) -> List<Text> {
  text = spelled_out(question)
  pages = exported(text, export_sixty)
  expect pages.size == 60 and io.read_text("quiz.txt") == text
  Set.of(pages.map(((page, key)) => reader.choices_and_letters(page, key)[0])).keys().sorted()
}
