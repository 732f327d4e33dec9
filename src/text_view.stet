// Draws the typed text, and passes keys and clicks on to it.
import extra/term_ui as ui
import extra/tui { Frame }
import ./app { App }
import ./text_area

pub fn show(edit state: App) {
  ui.with_size((columns, rows) => {
    state.resize(columns, rows)
    ui.canvas((edit frame) => draw(edit frame, state))
    ui.on_event(event => {
      if event is :mouse(mouse) and mouse.act is :press(:left) {
        state.click(mouse.column, mouse.row)
        return true
      }

      state.handle(event)
    })
  })
}

fn draw(edit frame: Frame, state: App) {
  area = state.area
  for row, span in area.rows[area.top..].first_items(frame.rows) {
    frame.put(0, row, text_area.as_shown(span.of(area.text.value)), tui.Style {})
  }

  (column, row) = area.cursor_cell()
  if state.dialog is none { frame.cursor = (column, row - area.top) }
}
