// Returns the text with a bar at the cursor, after these keys are pressed in a box of 12 by 3.
fn after_keys(text: Str, keys: [tui.Key]) -> Text {
  var area = TextArea.new(text)
  area.resize(12, 3)
  for key in keys { _ = area.handle(:key(key, :plain)) }
  "{area.text.value[..area.cursor()]}|{area.text.value[area.cursor()..]}"
}

expect after_keys("ab", [:right, :enter, :char('é')]) == "a\né|b"
expect after_keys("a\nb", [:down, :backspace]) == "a|b"

test "Up and Down keep their column across a short line" {
  expect after_keys("abcd\n\nefgh", [:right, :right, :down, :down]) == "abcd\n\nef|gh"
  expect after_keys("消防\nabcd", [:right, :down]) == "消防\nab|cd"
}

test "Up and Down go by the rows of a wrapped line" {
  expect after_keys("ladder and hose reel", [:right, :down]) == "ladder and h|ose reel"
  expect after_keys("to be laddered up", [:end, :up]) == "to be| laddered up"
}

expect after_keys("1\n2\n3\n4\n5", [:page_down]) == "1\n2\n3\n|4\n5"
expect after_keys("ab", [:down]) == "ab|"

test "an edit can be undone and redone" {
  var area = TextArea.new("")
  _ = area.handle(:paste("a\r\nb"))
  _ = area.handle(:key(:char('z'), :ctrl))
  expect area.text.value == ""
  _ = area.handle(:key(:char('r'), :ctrl))
  expect area.text.value == "a\nb" and area.revision == 3
}

type Step = send(Event) | press(tui.Key) | resize(u8, u8) | click(i8, i8)

test "the cursor stays in view, and the rows hold all of the text" (
  lines: List<Text>,
  steps: List<Step>,
) {
  var area = TextArea.new(lines.join("\n"))
  for step in steps {
    match step {
      :send(event) => _ = area.handle(event)
      :press(key) => _ = area.handle(:key(key, :plain))
      :resize(columns, height) => area.resize(columns, height)
      :click(column, row) => area.click(column, row)
    }

    expect area.top <= area.cursor_cell().1 < area.top + max(area.height, 1)
    expect area.rows.map(row => row.of(area.text.value)).join("") == area.text.replace("\n", "")
  }
}
