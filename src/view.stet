// What the screen shows, and what each key does.
import extra/term_ui as ui
import extra/tui { Run, Style }
import ./app { App }
import ./exporting
import ./look
import ./question_view
import ./text_view

// On a screen narrower than this, the guesser goes below the text.
const min_columns_side_by_side = 76

const help = """
  Type a question, then a choice on each line, with * on the correct one.
  Letters are optional. Indent a line to continue a lettered choice. Leave a
  blank line between questions. Begin with "# Title", and use // for notes.
  For several stars, ask "Select all that apply" or note "// any one counts".
  "## Hose" begins a section, and questions are shuffled only within theirs.
  After a blank line, lines that begin with > are a scenario. It stays with
  the questions below it, up to a line of ---, another scenario or a heading.

  Highlighted words helped him. Underlined words didn't.
  Papers print amounts from lowest to highest, and True before False.
  A choice marked "pin" isn't shuffled. "// keep order" pins a whole question.

  Tab, Shift-Tab   next or previous question
  Ctrl-F           next problem or giveaway
  Ctrl-T           star or unstar this choice
  Ctrl-G           all his notes on this question
  Ctrl-E           export shuffled papers and their keys
  Ctrl-Z, Ctrl-R   undo, redo
  Ctrl-K, Ctrl-Y   cut to the end of the line, paste
  Ctrl-S, Ctrl-Q   save now (it also saves by itself), save and quit
  """

// This runs again after every key or timer, so the state changes only inside a handler.
pub fn show(edit state: App) {
  // A notice stays until the next key, and the keys that quit work even in a dialog.
  ui.intercept_keys(event => {
    state.notice = none
    is_quit = event is :key(:char('q' | 'c'), :ctrl)
    if is_quit { state.request = :save_and_quit }
    is_quit
  })

  shortcuts(edit state)  // These come first, since the text has its own uses for some of the keys.
  header(state)
  score_line(state)
  ui.separator()
  body(edit state)
  footer(state)
  match state.dialog {
    some(:help) => help_dialog(edit state)
    some(:notes) => notes_dialog(edit state)
    some(:exporting) => export_dialog(edit state)
    some(:unsaved) => unsaved_dialog(edit state)
    none => {}
  }
}

fn shortcuts(edit state: App) {
  if ui.is_pressed(:char('s'), mods: :ctrl) { state.request = :save }
  if ui.is_pressed(:char('g'), mods: :ctrl) { state.dialog = :notes }
  if ui.is_pressed(:char('e'), mods: :ctrl) { state.begin_export() }
  if ui.is_pressed(:function(1)) { state.dialog = :help }
  if ui.is_pressed(:char('t'), mods: :ctrl) { state.toggle_star() }
  if ui.is_pressed(:tab) { state.next_question() }
  if ui.is_pressed(:tab, mods: :shift) { state.previous_question() }
  if ui.is_pressed(:char('f'), mods: :ctrl) { state.next_to_fix() }
}

fn header(state: App) {
  ui.row(gap: 2, padding: (1, 0), style: Style { reverse: true }, () => {
    ui.label("The Clever Guesser", style: Style { bold: true })
    ui.label(state.file_name, width: :fill)
    ui.label(if state.is_saved() { "saved" } else { "edited" })
  })
}

fn score_line(state: App) {
  score = state.report.score
    else return ui.label(" No score yet. He needs a question with a starred choice.")
  style = look.for_chance(score.expected, score.by_luck)
  expected = look.percent(score.expected)
  was = if state.first_score is some(first) and look.percent(first.expected) != expected {
    " (was {look.percent(first.expected)})"
  } else {
    ""
  }

  problem_count = state.report.draft.problems.all().size
  problems = if problem_count == 0 {
    ""
  } else {
    "  {problem_count.with_noun("problem", "problems")}"
  }

  ui.styled_text(
    [
      Run { text: " Expected score " },
      Run { text: expected, style: Style { ..style, bold: true } },
      Run { text: "{was} " },
      Run { text: look.bar(score.expected), style },
      Run { text: "  Luck {look.percent(score.by_luck)}" },
      Run { text: "  Pass chance {look.percent(score.pass_chance)}" },
      Run { text: problems, style: look.problem },
    ],
    wraps: false,
  )
}

fn body(edit state: App) {
  ui.with_size((columns, _) => {
    if columns >= min_columns_side_by_side {
      ui.row(height: :fill, () => {
        text_view.show(edit state)
        ui.panel(notes_title(state), width: :percent(45), height: :fill, () => notes(state))
      })
    } else {
      text_view.show(edit state)
      ui.panel(notes_title(state), height: :percent(50), () => notes(state))
    }
  })
}

fn notes_title(state: App) -> Text {
  if state.current_divider() is some(index) {
    return if state.report.draft.outline.dividers[index].role is :heading {
      "Section"
    } else {
      "Scenario"
    }
  }

  index = state.current_question() else return "The guesser"
  "Question {index + 1} of {state.report.marked.size}"
}

fn notes(state: App) {
  if state.current_divider() is some(index) {
    return question_view.show_divider(state.report.value, index)
  }

  index = state.current_question() else return question_view.overview(state.report.value)
  question_view.show(state.report.value, index)
}

// The same notes, for when the panel has no room for them all.
fn notes_dialog(edit state: App) {
  ui.dialog("notes", notes_title(state), width: :fill, () => {
    notes(state)
    close_on_escape(edit state)
  })
}

fn help_dialog(edit state: App) {
  ui.dialog("help", "Help", width: :fill, () => {
    ui.text(help)
    close_on_escape(edit state)
  })
}

fn close_on_escape(edit state: App) {
  ui.label("")
  if ui.is_pressed(:escape, help: "close") or ui.is_pressed(:enter) { state.dialog = none }
  ui.key_help()
}

fn footer(state: App) {
  if state.save_error is some(message) { ui.text(" {message}", style: look.problem) }

  if state.notice is some(notice) { return ui.text(" {notice}", style: Style { bold: true }) }
  ui.label(
    " F1 help  Tab next  ^F next to fix  ^T star  ^G notes  ^E export  ^Q quit",
    style: Style { dim: true },
  )
}

fn export_dialog(edit state: App) {
  ui.dialog("export", "Export papers and keys", () => {
    ui.row(gap: 1, () => {
      ui.label("How many different papers?")
      if ui.text_input(
        "count",
        edit state.typed_paper_count,
        placeholder: "{app.usual_paper_count}",
      ) {
        state.confirm_export()
      }
    })

    if state.paper_count() is none {
      ui.text("Type a number from 1 to {exporting.max_papers}.", style: look.problem)
    }

    if state.report.draft.exam.keeps_question_order() {
      ui.text(
        "The questions will stay in order, since one refers to another or a note asks for it."
      )
    }

    ui.label("")
    ui.label("enter export  escape cancel", style: look.muted)
    if ui.is_pressed(:escape) { state.dialog = none }
  })
}

fn unsaved_dialog(edit state: App) {
  ui.dialog("unsaved", "Your changes aren't saved", gap: 1, () => {
    ui.text(
      "If you quit now, the test will be printed in the terminal, and a rescue copy will be written beside its file if that's possible."
    )
    if ui.is_pressed(:char('y'), help: "quit anyway") { ui.quit() }
    if ui.is_pressed(:escape, help: "go back") { state.dialog = none }
    ui.key_help()
  })
}
