// Draws the typed text, and passes keys and clicks on to it.
import extra/term_ui as ui
import extra/tui { Frame, Run, Style, StyledRange }
import ./app { App }
import ./clue { Quote }
import ./grading { Report }
import ./holds
import ./look
import ./text_area
import ./wording { Span }

// The margin has his chance on each question, and marks each problem and each choice that
// shuffling leaves in place.
const margin = 5

pub fn show(edit state: App) {
  ui.with_size((columns, rows) => {
    state.resize(max(columns - margin, 0), rows)
    ui.canvas((edit frame) => draw(edit frame, state))
    ui.on_event(event => {
      if event is :mouse(mouse) and mouse.act is :press(:left) {
        state.click(mouse.column - margin, mouse.row)
        return true
      }

      state.handle(event)
    })
  })
}

fn draw(edit frame: Frame, state: App) {
  area = state.area
  rows = area.rows[area.top..].first_items(frame.rows)
  if rows.is_empty() { return }

  visible = Span { start: rows[0].start, end: rows[rows.size - 1].end }
  ranges = styles(state.report.value, state.current_question(), visible)
  for row, span in rows {
    text = text_area.as_shown(span.of(area.text.value))
    frame.put_row(margin, row, tui.styled_runs(text, ranges, span.start))
    if margin_mark(state.report.value, span.start) is some(mark) {
      frame.put(0, row, mark.text.pad_start(margin - 1), mark.style)
    }
  }

  (column, row) = area.cursor_cell()
  if state.dialog is none { frame.cursor = (margin + column, row - area.top) }
}

fn margin_mark(report: Report, row_start: Size) -> Run? {
  if report.draft.has_problem_at(row_start) { return Run { text: "!", style: look.problem } }

  index = try report.draft.question_at(row_start)
  source = report.draft.sources[index]
  if source.span.start != row_start {
    position = try source.choices.find_where(choice => choice.span().start == row_start)
    is_free = holds.of(report.draft.exam.questions[index])[position] is :free
    return if is_free { none } else { Run { text: "pin", style: look.muted } }
  }

  chance = try report.marked[index].chance
  Run {
    text: look.percent(chance.with_clues),
    style: look.for_chance(chance.with_clues, chance.by_luck),
  }
}

// Clues that worked are always shown, and the others only in the current question. Later ranges
// win.
fn styles(report: Report, current: Size?, visible: Span) -> List<StyledRange> {
  var ranges = List<StyledRange>(), worked = List<StyledRange>()
  for source in report.draft.sources {
    if not source.span.touches(visible) { continue }
    for line in source.choices.flat_map(choice => choice.lines) {
      if line.is_starred() { ranges.push(styled(line.whole, look.correct)) }
    }
  }

  // A question that's out of sight may have found its evidence in one that's in view.
  for index, marked in report.marked {
    for found in marked.guess.clues {
      has_worked = report.has_worked(index, found)
      if not has_worked and index != current { continue }

      for quote in found.quotes(index) {
        for span in visible_spans(report, quote, visible) {
          if has_worked {
            worked.push(styled(span, look.worked))
          } else {
            ranges.push(styled(span, look.did_not_work))
          }
        }
      }
    }
  }

  ranges + worked
}

fn visible_spans(report: Report, quote: Quote, visible: Span) -> List<Span> {
  passage = report.draft.passage(quote.place)
  if passage.touches(visible) { passage.source_spans(quote.span) } else { [] }
}

fn styled(span: Span, style: Style) -> StyledRange {
  StyledRange { start: span.start, end: span.end, style }
}
