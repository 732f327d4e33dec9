// What the screen shows, and what each key does.
import extra/term_ui as ui
import extra/tui { Run, Style }
import ./app { App }
import ./look
import ./text_view

// This runs again after every key or timer, so the state changes only inside a handler.
pub fn show(edit state: App) {
  header(state)
  score_line(state)
  ui.separator()
  text_view.show(edit state)
  footer(state)
  shortcuts(edit state)
  if state.dialog is :unsaved { unsaved_dialog(edit state) }
}

fn shortcuts(edit state: App) {
  if ui.is_pressed(:char('s'), mods: :ctrl) { state.request = :save }
  if ui.is_pressed(:char('q'), mods: :ctrl) or ui.is_pressed(:char('c'), mods: :ctrl) {
    state.request = :save_and_quit
  }
}

fn header(state: App) {
  ui.row(gap: 2, padding: (1, 0), style: Style { reverse: true }, () => {
    ui.label("The Clever Guesser", style: Style { bold: true })
    ui.label(state.file_name, width: :fill)
    ui.label(if state.is_saved() { "saved" } else { "edited" })
  })
}

fn score_line(state: App) {
  score = state.report.score
    else return ui.label(" No score yet. He needs a question with a starred choice.")
  style = look.for_chance(score.expected, score.by_luck)
  expected = look.percent(score.expected)
  was = if state.first_score is some(first) and look.percent(first.expected) != expected {
    " (was {look.percent(first.expected)})"
  } else {
    ""
  }

  ui.styled_text(
    [
      Run { text: " Expected score " },
      Run { text: expected, style: Style { ..style, bold: true } },
      Run { text: "{was} " },
      Run { text: look.bar(score.expected), style },
      Run { text: "  Luck {look.percent(score.by_luck)}" },
      Run { text: "  Chance to pass {look.percent(score.pass_chance)}" },
    ],
    wraps: false,
  )
}

fn footer(state: App) {
  if state.save_error is some(message) { return ui.text(message, style: look.problem) }

  ui.label("^Q quit", style: Style { dim: true })
}

fn unsaved_dialog(edit state: App) {
  ui.dialog("unsaved", "Your changes aren't saved", gap: 1, () => {
    ui.text("If you quit now, the test will be printed in the terminal for you to copy.")
    if ui.is_pressed(:char('y'), help: "quit anyway") { ui.quit() }
    if ui.is_pressed(:escape, help: "go back") { state.dialog = none }
    ui.key_help()
  })
}
