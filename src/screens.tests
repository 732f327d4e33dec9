// Reads back what the editor shows for a test. It runs the view alone, with no terminal or disk.
import extra/term_ui as ui
import extra/tui { Frame }
import ./app { App }
import ./shorthand { spelled_out }
import ./text_view

// Returns the typed text and its margin, without the panel, after these keys.
fn text_frame(text: Str, keys: Str, size: (Int, Int)) -> Frame {
  var state = App.new("quiz.txt", text), session = ui.Session.new(size)
  session.send_keys(keys)
  session.render((edit provider) => with ui.View = edit provider { text_view.show(edit state) })
}

// Returns what's highlighted in the typed text, with a line for each row.
pub fn highlights(text: Str, keys: Str = "") -> List<Text> {
  ui.highlighted_text(text_frame(text, keys, (60, 20))).lines().map(line => Text(line.trim()))
}

// Returns the lines that have this mark in the margin.
pub fn lines_marked(mark: Str, shorthand: Str) -> List<Text> {
  text_frame(spelled_out(shorthand), "", (100, 30))
    .text()
    .lines()
    .filter_map(row => { Text((try row.strip_prefix("{mark.pad_start(4)} ")).trim()) })
}

// Returns the letters of the choices that are marked "pin".
pub fn pins(shorthand: Str) -> Text {
  lines_marked("pin", shorthand).map(line => line.trim_prefix("*").first_bytes(1)).join("")
}

// Returns what the editor says in place of beginning an export.
pub fn refusal(shorthand: Str) -> Text? {
  var state = App.new("quiz.txt", spelled_out(shorthand))
  state.begin_export()
  state.notice
}
