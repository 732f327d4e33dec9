import file_details
import system { FakeDisk }
import tasks

with Fs, Disk, FileInfo, FileControl = FakeDisk.new()

test "what's saved is opened again as it was typed" (lines: List<Text>) {
  // The editor turns a typed or pasted carriage return into a new line.
  text = "Why?\n{lines.join("\n")}".replace("\r", "\n")
  (start, ending) = (each("", byte_order_mark), each("\n", "\r\n"))
  io.save("quiz.txt", "{start}old{ending}")
  var (file, _) = open("quiz.txt")
  file.save("quiz.txt", text)
  expect open("quiz.txt").1 == text
  expect io.read_text("quiz.txt") == start + text.replace("\n", ending)
}

test "after a power cut, the file has all of the old text or all of the new" {
  io.save("quiz.txt", "old")
  var (file, _) = open("quiz.txt")
  Disk.power_loss_after = each(0..12)
  was_reported = {
    file.save("quiz.txt", "new text")
    true
  } catch _ {
    false
  }

  Disk.restart(each(0..4))
  expect io.read_text("quiz.txt") == "new text"
    or (not was_reported and io.read_text("quiz.txt") == "old")
}

test "of two editors that save at the same time, one is told about the other" {
  io.save("quiz.txt", "old")
  simulate(only: [], () => {
    (opened, _) = open("quiz.txt")
    saved = tasks.map(["first", "second"], text => {
      var file = copy opened
      file.save("quiz.txt", text) catch ChangedElsewhere(_) { return "" }
      Text(text)
    })

    expect saved.join("") == io.read_text("quiz.txt")
  })
}

test "a rescue copy has the file's line endings" {
  io.save("quiz.txt", "{byte_order_mark}old\r\n")
  expect io.read_text(open("quiz.txt").0.rescue("quiz.txt", "a\nb")) == "{byte_order_mark}a\r\nb"
}

test "a name that a folder or a link has isn't free for a rescue copy" {
  io.make_folders("quiz.txt.rescued-1")
  file_details.make_symlink(
    each("missing", "/tmp/missing", "quiz.txt.rescued-1"),
    "quiz.txt.rescued-2",
  )
  _ = open("quiz.txt").0.rescue("quiz.txt", "mine")
  expect io.read_text("quiz.txt.rescued-3") == "mine"
}

test "after a power cut, a rescue copy is either whole or missing" {
  (file, _) = open("quiz.txt")
  Disk.power_loss_after = each(0..12)
  was_reported = { file.rescue("quiz.txt", "new text").is_valid() } catch _ { false }
  Disk.restart(each(0..4))
  if was_reported or io.exists("quiz.txt.rescued-1") {
    expect io.read_text("quiz.txt.rescued-1") == "new text"
  }
}

test "two editors that end at the same time each get a rescue copy" {
  (file, _) = open("quiz.txt")
  simulate(only: [], () => {
    copies = tasks.map(["first", "second"], text => file.rescue("quiz.txt", text))
    expect copies.map(rescued => io.read_text(rescued)) == ["first", "second"]
  })
}
