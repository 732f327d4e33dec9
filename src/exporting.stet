// Writes a set of papers and keys. Each set gets a new folder, because the papers of an earlier one
// may be in students' hands, and its keys can't be made again.
import io
import random
import ./draft { Draft }
import ./exam { Exam }
import ./instruction
import ./paper
import ./printing
import ./problems { Subject }

pub const max_papers = 999
pub type PaperCount = Int where 1 <= it <= max_papers

// The test has a problem, or has no questions.
pub type NotReady {}

// Returns the name of the new folder, which appears only once it's complete.
pub fn write(parsed: Draft, count: PaperCount, folder: Path) -> Text {
  // A test is refused just if it's empty or has a problem, and then nothing is written.
  spec has_problem = any subject: Subject { parsed.problems.of(subject).size > 0 }
  claim (fails NotReady) == (has_problem or parsed.exam.questions.size == 0)
  claim if has_problem { io.make_folders never called and io.save never called }

  // Whatever was counted as a problem, no paper has a question that can't be marked.
  claim before paper.deal(dealt, _) {
    dealt == parsed.exam and every question in dealt.questions {
      problems.is_fit_to_print(question, instruction.in_stem(question.stem))
    }
  }

  if not parsed.is_ready() { fail NotReady {} }

  seed = Random.bytes(8).load_le64(0)
  unfinished: Path = "{folder}/unfinished-{seed.hex(16)}"
  {
    io.make_folders(unfinished)
    write_papers(parsed.exam, count, seed, unfinished)
    publish(unfinished, folder)
  } catch e {
    // The first failure is the one to report.
    as_cleanup(() => io.remove_tree(unfinished)) catch _ {}
    fail e
  }
}

fn write_papers(exam: Exam, count: PaperCount, seed: u64, folder: Path) {
  set_code = seed.hex(16).first_bytes(6).upper_ascii()
  var rng = random.new(seed)
  for number in 1..=count {
    questions = paper.deal(exam, edit rng)
    form = "{set_code}-{number}"
    padded = number.zero_pad("{count}".size)
    io.save("{folder}/paper-{padded}.txt", printing.paper(exam, form, questions), durable: false)
    io.save("{folder}/key-{padded}.txt", printing.answer_key(exam, form, questions), durable: false)
  }

  io.sync_tree(folder)
}

fn publish(unfinished: Path, folder: Path) -> Text {
  var number = 0
  loop {
    number += 1
    name = "set-{number}"
    io.rename_new(unfinished, "{folder}/{name}") catch io.Error { reason: :exists, .. } { continue }
    return name
  }
}
