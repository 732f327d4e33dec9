// What the screen shows, and what each key does.
import extra/term_ui as ui
import extra/tui { Run, Style }
import ./app { App }
import ./look
import ./question_view
import ./text_view

// On a screen narrower than this, the guesser goes below the text.
const min_columns_side_by_side = 76

// This runs again after every key or timer, so the state changes only inside a handler.
pub fn show(edit state: App) {
  header(state)
  score_line(state)
  ui.separator()
  body(edit state)
  footer(state)
  shortcuts(edit state)
  match state.dialog {
    some(:notes) => notes_dialog(edit state)
    some(:unsaved) => unsaved_dialog(edit state)
    none => {}
  }
}

fn shortcuts(edit state: App) {
  if ui.is_pressed(:char('s'), mods: :ctrl) { state.request = :save }
  if ui.is_pressed(:char('g'), mods: :ctrl) { state.dialog = :notes }
  if ui.is_pressed(:char('q'), mods: :ctrl) or ui.is_pressed(:char('c'), mods: :ctrl) {
    state.request = :save_and_quit
  }
}

fn header(state: App) {
  ui.row(gap: 2, padding: (1, 0), style: Style { reverse: true }, () => {
    ui.label("The Clever Guesser", style: Style { bold: true })
    ui.label(state.file_name, width: :fill)
    ui.label(if state.is_saved() { "saved" } else { "edited" })
  })
}

fn score_line(state: App) {
  score = state.report.score
    else return ui.label(" No score yet. He needs a question with a starred choice.")
  style = look.for_chance(score.expected, score.by_luck)
  expected = look.percent(score.expected)
  was = if state.first_score is some(first) and look.percent(first.expected) != expected {
    " (was {look.percent(first.expected)})"
  } else {
    ""
  }

  ui.styled_text(
    [
      Run { text: " Expected score " },
      Run { text: expected, style: Style { ..style, bold: true } },
      Run { text: "{was} " },
      Run { text: look.bar(score.expected), style },
      Run { text: "  Luck {look.percent(score.by_luck)}" },
      Run { text: "  Chance to pass {look.percent(score.pass_chance)}" },
    ],
    wraps: false,
  )
}

fn body(edit state: App) {
  ui.with_size((columns, _) => {
    if columns >= min_columns_side_by_side {
      ui.row(height: :fill, () => {
        text_view.show(edit state)
        ui.panel(notes_title(state), width: :percent(45), height: :fill, () => notes(state))
      })
    } else {
      text_view.show(edit state)
      ui.panel(notes_title(state), height: :percent(50), () => notes(state))
    }
  })
}

fn notes_title(state: App) -> Text {
  index = state.current_question() else return "The guesser"
  "Question {index + 1} of {state.report.marked.size}"
}

fn notes(state: App) {
  index = state.current_question() else return question_view.welcome()
  question_view.show(state.report.value, index)
}

// The same notes, for when the panel has no room for them all.
fn notes_dialog(edit state: App) {
  ui.dialog("notes", notes_title(state), width: :fill, () => {
    notes(state)
    close_on_escape(edit state)
  })
}

fn close_on_escape(edit state: App) {
  ui.label("")
  if ui.is_pressed(:escape, help: "close") or ui.is_pressed(:enter) { state.dialog = none }
  ui.key_help()
}

fn footer(state: App) {
  if state.save_error is some(message) { return ui.text(message, style: look.problem) }

  ui.label(" ^G all his notes  ^Q quit", style: Style { dim: true })
}

fn unsaved_dialog(edit state: App) {
  ui.dialog("unsaved", "Your changes aren't saved", gap: 1, () => {
    ui.text("If you quit now, the test will be printed in the terminal for you to copy.")
    if ui.is_pressed(:char('y'), help: "quit anyway") { ui.quit() }
    if ui.is_pressed(:escape, help: "go back") { state.dialog = none }
    ui.key_help()
  })
}
