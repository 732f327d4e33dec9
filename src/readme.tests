// Follows the example at the top of README.md, key by key.
import io
import /test/keys { backspace, ctrl_e, ctrl_f, end_key, enter }
import ./main { exported }
import ./view { screen_after }

with main

const sample_bytes: [u8] = embed "../examples/academy.txt"
const reword = "{ctrl_f}{end_key}{backspace}(n)"

fn sample() -> Text { sample_bytes.utf8_lossy() }

test "Ctrl-F finds the sample's first giveaway, and rewording it lowers his score" {
  found = screen_after(sample(), ctrl_f)
  expect found.contains("Expected score 41%") and found.contains("Luck 25%")
  expect found.contains("84% 1. A wooden door can be forced with an")
  expect found.contains("“axe” fits after “an”")

  reworded = screen_after(sample(), reword)
  expect reworded.contains("Expected score 36% (was 41%)")
  expect reworded.contains("25% 1. A wooden door can be forced with a(n)")
}

test "the reworded sample is saved, and exported as two papers and their keys" {
  for (page, key) in exported(sample(), "{reword}{ctrl_e}{enter}") {
    expect page.contains("forced with a(n)") and key.contains("  [axe] (question 1 in the editor)")
  }

  expect io.list_names("papers/set-1") == ["key-1.txt", "key-2.txt", "paper-1.txt", "paper-2.txt"]
  expect io.read_text("quiz.txt") == sample().replace("forced with an", "forced with a(n)")
}
