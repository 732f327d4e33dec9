// Decides which questions a note belongs to.
import ./lines { Line, Note }
import ./wording { Span }

// A line touches a question if it's among that question's lines, or directly above or below them.
spec fn touches(line: Line, question: Span) -> Bool {
  line.whole.end + 1 >= question.start and line.whole.start - 1 <= question.end
}

// The rule in README.md: a note belongs to each question that it touches. If it touches none, it
// goes with a `partner` note on the line next to it.
spec fn belongs(
  typed_lines: [Line],
  questions: [Span],
  line: Line,
  question: Span,
  partner: Note,
) -> Bool {
  touches(line, question)
    or ((every other in questions { not touches(line, other) }) and any next in typed_lines {
      next.label == :note(partner) and touches(next, line.whole) and touches(next, question)
    })
}

pub spec fn has(
  typed_lines: [Line],
  questions: [Span],
  question: Span,
  wanted: Note,
  partner: Note,
) -> Bool {
  any line in typed_lines {
    line.label == :note(wanted) and belongs(typed_lines, questions, line, question, partner)
  }
}

// The note on this line belongs to the question at `index`, and to another one too.
spec fn is_shared(
  typed_lines: [Line],
  questions: [Span],
  line: Line,
  index: Size,
  partner: Note,
) -> Bool {
  belongs(typed_lines, questions, line, questions[index], partner) and any at, other in questions {
    at != index and belongs(typed_lines, questions, line, other, partner)
  }
}

pub spec fn shares(
  typed_lines: [Line],
  questions: [Span],
  index: Size,
  wanted: Note,
  partner: Note,
) -> Bool {
  any line in typed_lines {
    line.label == :note(wanted) and is_shared(typed_lines, questions, line, index, partner)
  }
}

// Returns whether each question has this note.
pub fn find(typed_lines: [Line], questions: [Span], wanted: Note, partner: Note) -> List<Bool> {
  proved require lines.are_in_order(typed_lines)
  proved require are_whole_questions(typed_lines, questions)
  claim result.size == questions.size
  claim every index, question in questions {
    result[index] == has(typed_lines, questions, question, wanted, partner)
  }

  // A question never gets a note from inside another one.
  claim every index, is_noted in result {
    if is_noted {
      any line in typed_lines {
        line.label == :note(wanted) and every at, other in questions {
          at == index or line.whole.start <= other.start or line.whole.end >= other.end
        }
      }
    }
  }

  spans = note_spans(typed_lines, wanted, partner)
  questions.map(question => spans.any(note => is_beside(note, question)))
}

// Returns each question's notes of this kind that belong to another question too.
pub fn find_shared(
  typed_lines: [Line],
  questions: [Span],
  wanted: Note,
  partner: Note,
) -> List<List<Line>> {
  proved require lines.are_in_order(typed_lines)
  proved require are_whole_questions(typed_lines, questions)
  claim result.size == questions.size
  claim every index, found in result {
    if found.is_empty() { not shares(typed_lines, questions, index, wanted, partner) }
  }

  var found = List.filled(questions.size, List<Line>())
  for index, line in typed_lines {
    invariant every at, shared in found {
      every earlier in typed_lines[..index] {
        if shared.is_empty() and earlier.label == :note(wanted) {
          not is_shared(typed_lines, questions, earlier, at, partner)
        }
      }
    }

    if line.label != :note(wanted) { continue }
    (first, end) = questions_beside(spans_of_note(typed_lines, index, partner), questions)
    prove every at, question in questions {
      if belongs(typed_lines, questions, line, question, partner) { first <= at < end }
    }

    if end - first < 2 { continue }
    for at in first..end { found[at].push(line) }
  }

  found
}

// Returns the range of questions that these neighboring lines are in or next to.
fn questions_beside(spans: [Span], questions: [Span]) -> (Size, Size) {
  proved require every index, question in questions {
    every earlier in 0..index { questions[earlier].end < question.start }
  }

  claim result.1 <= questions.size
  claim every index, question in questions {
    if spans.any(span => is_beside(span, question)) { result.0 <= index < result.1 }
  }

  (
    questions.partition_point(question => spans.all(span => question.end + 1 < span.start)),
    questions.partition_point(question => spans.any(span => question.start <= span.end + 1)),
  )
}

spec fn is_alone(typed_lines: [Line], line: Line) -> Bool {
  every other in typed_lines {
    if touches(other, line.whole) { not other.is_wording() }
  }
}

// Returns where the wanted notes are.
fn note_spans(typed_lines: [Line], wanted: Note, partner: Note) -> List<Span> {
  proved require lines.are_in_order(typed_lines)
  claim every span in result {
    any line in typed_lines {
      line.label == :note(wanted)
        and (span == line.whole
          or (is_alone(typed_lines, line) and any next in typed_lines {
            next.label == :note(partner) and touches(next, line.whole) and span == next.whole
          }))
    }
  }

  claim every line in typed_lines {
    if line.label == :note(wanted) { result.has(line.whole) }
  }

  claim every line in typed_lines {
    every next in typed_lines {
      if line.label == :note(wanted)
          and is_alone(typed_lines, line)
          and next.label == :note(partner)
          and touches(next, line.whole) {
        result.has(next.whole)
      }
    }
  }

  var spans = List<Span>()
  for index, line in typed_lines {
    if line.label == :note(wanted) { spans.append(spans_of_note(typed_lines, index, partner)) }
  }

  spans
}

// Only one of two stacked notes can be next to their question, so a note that's next to none takes
// in its partner's line too.
fn spans_of_note(typed_lines: [Line], index: Size, partner: Note) -> List<Span> {
  proved require lines.are_in_order(typed_lines) and index < typed_lines.size
  spec line = typed_lines[index]
  claim every span in result {
    span == line.whole
      or (is_alone(typed_lines, line) and any next in typed_lines {
        next.label == :note(partner) and touches(next, line.whole) and span == next.whole
      })
  }

  claim result.has(line.whole)
  claim every next in typed_lines {
    if is_alone(typed_lines, line) and next.label == :note(partner) and touches(next, line.whole) {
      result.has(next.whole)
    }
  }

  var spans: List<Span> = [typed_lines[index].whole]
  nearby = lines_beside(typed_lines, index)
  if nearby.any(other => other.is_wording()) { return spans }
  for other in nearby {
    if other.label == :note(partner) { spans.push(other.whole) }
  }

  spans
}

// Returns this line, and those that are directly above and below it.
fn lines_beside(typed_lines: [Line], index: Size) -> List<Line> {
  proved require lines.are_in_order(typed_lines) and index < typed_lines.size
  claim every other in result {
    typed_lines.has(other) and touches(other, typed_lines[index].whole)
  }

  claim every other in typed_lines {
    if touches(other, typed_lines[index].whole) { result.has(other) }
  }

  typed_lines[max(index - 1, 0)..min(index + 2, typed_lines.size)].filter(
    other => is_beside(typed_lines[index].whole, other.whole)
  )
}

// A note goes with the lines that it's among, or on the line next to.
fn is_beside(note: Span, span: Span) -> Bool {
  note.start <= span.end + 1 and span.start <= note.end + 1
}

// Each question begins and ends with a line of wording, they don't overlap, and no wording is
// outside them.
pub spec fn are_whole_questions(typed_lines: [Line], questions: [Span]) -> Bool {
  (every index, question in questions {
    (any line in typed_lines { line.is_wording() and line.whole.start == question.start })
      and (any line in typed_lines { line.is_wording() and line.whole.end == question.end })
      and every earlier in 0..index { questions[earlier].end < question.start }
  })
    and every line in typed_lines {
      if line.is_wording() {
        any question in questions {
          question.start <= line.whole.start and line.whole.end <= question.end
        }
      }
    }
}
