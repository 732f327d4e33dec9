// A Session runs the view with no terminal.

fn frame_after(edit state: App, keys: Str, size: (Int, Int) = (100, 24)) -> tui.Frame {
  var session = ui.Session.new(size)
  session.send_keys(keys)
  session.render((edit provider) => with ui.View = edit provider { show(edit state) })
}

fn screen_after(text: Str, keys: Str) -> Text {
  var state = App.new("quiz.txt", text)
  frame_after(edit state, keys).text()
}

test "what's typed is shown, and isn't saved yet" {
  expect screen_after("", "").contains("saved")
  screen = screen_after("", "Which tool?\r*axe")
  expect screen.contains("Which tool?") and screen.contains("*axe") and screen.contains("edited")
}

test "a click moves the cursor" {
  var state = App.new("quiz.txt", "Why?\nHeat")
  _ = frame_after(edit state, "\x1b[<0;30;3M!")
  expect state.area.text.value == "Why?\nHeat!"
}
