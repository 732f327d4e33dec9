// The text that's being edited: its cursor, how it wraps, and which rows are in view.
import unicode
import extra/tui { Editor, Event }
import ./wording { Span }

const wheel_rows = 3

// `text` is the editor's text in one piece, and `rows` is that text wrapped to `columns`. They're
// frozen because the state is copied for each key. `goal_column` is where Up and Down are aiming,
// so that passing a short line doesn't lose it. `revision` goes up whenever the text changes.
pub type TextArea {
  editor: Editor,
  pub readonly text: Frozen<Text>,
  pub readonly rows: Frozen<List<Span>>,
  pub readonly revision: Int = 0,
  pub readonly top: Size = 0,
  columns: Size = 80,
  height: Size = 24,
  goal_column: Size? = none,
}

pub fn TextArea.new(text: Str) -> TextArea {
  var editor = Editor.with_text(text, [])
  editor.set_cursor(0)
  TextArea { editor, text: Frozen.of(Text(text)), rows: Frozen.of(wrap(text, 80)) }
}

// Returns the text as it's drawn. A tab takes one column, so that a row's width is easy to predict.
pub fn as_shown(text: Str) -> Text { text.replace("\t", " ") }

// There's always at least one row. The last column is kept for the cursor.
fn wrap(text: Str, columns: Size) -> List<Span> {
  var rows = List<Span>(), start = 0
  for line in text.split('\n') {
    if line.size < columns or line.is_empty() {
      rows.push(Span { start, end: start + line.size })
    } else {
      var at = start
      for runs in tui.wrap([tui.Run { text: as_shown(line) }], max(columns - 1, 1)) {
        end = at + runs.sum(run => run.text.size)
        rows.push(Span { start: at, end })
        at = end
      }
    }

    start += line.size + 1
  }

  rows
}

pub fn TextArea.cursor(self) -> Size { @editor.before_cursor.size }

pub fn TextArea.row_of(self, offset: Size) -> Size {
  @rows.partition_point(row => row.start <= offset) - 1
}

// Returns the cursor's column, and its row in the whole text.
pub fn TextArea.cursor_cell(self) -> (Size, Size) {
  row = @row_of(@cursor())
  width = tui.display_width(as_shown(@text.value[@rows[row].start..@cursor()]))

  // Spaces at the end of a row may hang past the edge.
  (min(width, max(@columns - 1, 0)), row)
}

// Returns the place in the text that's nearest to a cell.
fn TextArea.offset_at(self, column: Int, row: Int) -> Size {
  if row < 0 { return 0 }
  span = @rows.get(row) else return @text.size
  is_wrapped = @rows.get(row + 1)?.start == span.end
  var offset = span.start, width = 0
  for grapheme in unicode.graphemes(span.of(@text.value)) {
    width += tui.display_width(as_shown(grapheme))

    // The end of a wrapped row is the start of the next one.
    if width > column or (is_wrapped and offset + grapheme.size == span.end) { break }
    offset += grapheme.size
  }

  offset
}

pub fn TextArea.resize(edit self, columns: Size, height: Size) {
  if (columns, height) == (@columns, @height) { return }
  if columns != @columns { @rows = Frozen.of(wrap(@text.value, columns)) }
  (@columns, @height) = (columns, height)
  @bring_into_view(@cursor())
}

// Scrolls as little as it can to bring this place into view.
pub fn TextArea.bring_into_view(edit self, offset: Size) {
  row = @row_of(offset)
  @top = min(max(min(@top, max(@rows.size - @height, 0)), row + 1 - @height), row)
}

pub fn TextArea.move_to(edit self, offset: Size) {
  @editor.set_cursor(offset)
  @goal_column = none
  @bring_into_view(@cursor())
}

fn TextArea.move_by_rows(edit self, count: Int) {
  (column, row) = @cursor_cell()
  goal = @goal_column else column
  @move_to(@offset_at(goal, row + count))
  @goal_column = goal
}

fn TextArea.scroll(edit self, count: Int) {
  @top = (@top + count).clamp(0, @rows.size - 1)
  @move_by_rows(count)
}

pub fn TextArea.click(edit self, column: Int, row: Int) { @move_to(@offset_at(column, @top + row)) }

// This is one step to undo, and leaves the cursor after the new text.
pub fn TextArea.replace(edit self, span: Span, replacement: Str) {
  @editor.end_undo_step()
  _ = @editor.replace(span.start, span.end, replacement)
  @editor.end_undo_step()
  @after_edit()
}

fn TextArea.after_edit(edit self) {
  current = @editor.text()
  if current != @text.value {
    @rows = Frozen.of(wrap(current, @columns))
    @text = Frozen.of(current)
    @revision += 1
  }

  @goal_column = none
  @bring_into_view(@cursor())
}

// Returns false if the event has nothing to do with editing.
pub fn TextArea.handle(edit self, event: Event) -> Bool {
  match event {
    :key(:up, :plain) => @move_by_rows(-1)
    :key(:down, :plain) => @move_by_rows(1)
    :key(:page_up, _) => @scroll(-@height)
    :key(:page_down, _) => @scroll(@height)
    :key(:home, :ctrl) => @move_to(0)
    :key(:end, :ctrl) => @move_to(@text.size)
    :mouse(mouse) if mouse.act is :scroll_up => @scroll(-wheel_rows)
    :mouse(mouse) if mouse.act is :scroll_down => @scroll(wheel_rows)
    else => {
      if not apply(edit @editor, event) { return false }
      @after_edit()
    }
  }

  true
}

fn apply(edit editor: Editor, event: Event) -> Bool {
  match event {
    :key(:enter, :plain) => _ = editor.handle_event(:key(:enter, :shift))
    :key(:char('z'), :ctrl) => _ = editor.undo()
    :key(:char('r'), :ctrl) => _ = editor.redo()
    else => return editor.handle_event(event)
  }

  true
}
