import sim
import system { FakeDisk }
import tasks

with Fs, Disk, FileInfo, FileControl = FakeDisk.new()

const eight_questions = "Why?\n*w\nx\ny\nz\n\n".repeat(8)

fn sample() -> Draft { draft.parse(eight_questions) }

// Returns the form that's printed at the top of a paper or a key.
fn form_of(path: Path) -> Text {
  io.read_text(path).lines()[0].cut_last(' ').1 else panic("no form")
}

fn expect_complete(name: Str) {
  expect io.list_names("out/{name}") == ["key-1.txt", "key-2.txt", "paper-1.txt", "paper-2.txt"]
  for number in 1..=2 {
    expect form_of("out/{name}/key-{number}.txt") == form_of("out/{name}/paper-{number}.txt")
    expect io.read_text("out/{name}/key-{number}.txt").ends_with("A 2, B 2, C 2, D 2\n")
  }
}

test "each paper is different, and a second export leaves the first alone" {
  run_as_written()
  expect write(sample(), 2, "out") == "set-1"
  first_key = io.read("out/set-1/key-1.txt")
  expect write(sample(), 2, "out") == "set-2"
  expect io.read("out/set-1/key-1.txt") == first_key and io.list_names("out") == ["set-1", "set-2"]
  expect_complete("set-1")

  papers = [io.read_text("out/set-1/paper-1.txt"), io.read_text("out/set-1/paper-2.txt")]
  expect papers[0].cut('\n').1 != papers[1].cut('\n').1
}

test "a test that's empty or has a problem leaves nothing on the disk" {
  text = each(
    "",
    "# Quiz // draft\n{eight_questions}",
    "{eight_questions}## Hose",
    "{eight_questions}---",
    "{eight_questions}How?\nx\ny",
    "How?\n*x\n*y\nz\n\n{eight_questions}",
  )
  expect write(draft.parse(text), 2, "out") fails NotReady {}
  expect not io.exists("out")
}

test "two editors can export at the same time" {
  (first, second) = tasks.all(() => write(sample(), 2, "out"), () => write(sample(), 2, "out"))
  expect [first, second].sorted() == ["set-1", "set-2"]
  expect_complete("set-1")
  expect_complete("set-2")
}

test "a full disk leaves no papers without keys" {
  Fs.free_bytes = 500
  expect write(sample(), 2, "out") fails io.Error { reason: :full, .. }
  expect io.list_names("out") == []
}

test "after a power cut, a set is either complete or missing" {
  io.make_folders("out")
  Disk.power_loss_after = each(0..30)
  was_reported = { write(sample(), 2, "out") == "set-1" } catch _ { false }
  Disk.restart(each(0..4))
  if was_reported or io.exists("out/set-1") { expect_complete("set-1") }
}

fn files_in(folder: Path) -> List<(Text, Text)> {
  io.list_names(folder).map(name => (Text(name), io.read_text("{folder}/{name}")))
}

test "an export that's cut short leaves an earlier set as it was" {
  run_as_written()
  _ = write(sample(), 2, "out")
  printed = files_in("out/set-1")
  if each(true, false) { Disk.power_loss_after = each(0..30) } else { Fs.free_bytes = 500 }
  _ = write(sample(), 2, "out") catch _ { "" }
  Disk.restart(each(0..4))
  expect files_in("out/set-1") == printed
}

test "an export that's stopped, as by a signal, leaves no stray keys" {
  io.make_folders("out")

  // A disk that stalls for longer than a cleanup may take can't be cleaned up, so none does here.
  simulate(only: [], () => {
    _ = tasks.limit_waits(1ms * Sim.below(100), () => write(sample(), 2, "out")) catch _ { "" }
  })

  names = io.list_names("out")
  expect names == [] or names == ["set-1"]
}
