// Writes a set of papers and keys. Each set gets a new folder, because the papers of an earlier one
// may be in students' hands, and its keys can't be made again.
import io
import random
import ./exam { Exam }
import ./paper
import ./printing { Heading }

pub const max_papers = 999
pub type PaperCount = Int where 1 <= it <= max_papers

// Returns the name of the new folder, which appears only once it's complete.
pub fn write(source: Exam, count: PaperCount, folder: Path) -> Text {
  seed = Random.bytes(8).load_le64(0)
  unfinished: Path = "{folder}/unfinished-{seed.hex(16)}"
  io.make_folders(unfinished)
  {
    write_papers(source, count, seed, unfinished)
    publish(unfinished, folder)
  } catch e {
    io.remove_tree(unfinished) catch _ {}  // The first failure is the one to report.
    fail e
  }
}

fn write_papers(source: Exam, count: PaperCount, seed: u64, folder: Path) {
  set_code = seed.hex(16).first_bytes(6).upper_ascii()
  var rng = random.new(seed)
  for number in 1..=count {
    questions = paper.deal(source, edit rng)
    heading = Heading { title: source.title, form: "{set_code}-{number}" }
    padded = number.zero_pad("{count}".size)
    io.save("{folder}/paper-{padded}.txt", printing.paper(heading, questions), durable: false)
    io.save("{folder}/key-{padded}.txt", printing.answer_key(heading, questions), durable: false)
  }

  io.sync_tree(folder)
}

fn publish(unfinished: Path, folder: Path) -> Text {
  var number = 0
  loop {
    number += 1
    name = "set-{number}"
    io.rename_new(unfinished, "{folder}/{name}") catch io.Error { reason: :exists, .. } { continue }
    return name
  }
}
