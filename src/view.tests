// A Session runs the view with no terminal.

fn frame_after(edit state: App, keys: Str, size: (Int, Int) = (100, 24)) -> tui.Frame {
  var session = ui.Session.new(size)
  session.send_keys(keys)
  session.render((edit provider) => with ui.View = edit provider { show(edit state) })
}

fn screen_after(text: Str, keys: Str) -> Text {
  var state = App.new("quiz.txt", text)
  frame_after(edit state, keys).text()
}

test "what's typed is shown, and isn't saved yet" {
  expect screen_after("", "").contains("saved")
  screen = screen_after("", "Which tool?\r*axe")
  expect screen.contains("Which tool?") and screen.contains("*axe") and screen.contains("edited")
}

test "a click moves the cursor" {
  var state = App.new("quiz.txt", "Why?\nHeat")
  _ = frame_after(edit state, "\x1b[<0;30;5M!")
  expect state.area.text.value == "Why?\nHeat!"
}

// Returns the highlighted wording, with a line for each row. The first row is the title bar.
fn highlights(text: Str, keys: Str = "") -> List<Text> {
  var state = App.new("quiz.txt", text)
  copy ui.highlighted_text(frame_after(edit state, keys))
    .lines()[1..]
    .map(line => Text(line.trim()))
}

test "a clue is highlighted only if it worked" {
  expect highlights("Use an\nA. * axe\nB. saw") == ["an", "axe"]
  expect highlights("Use an\nA. axe\nB. * saw") == []
  expect highlights("Use an\nA. axe\nB. saw") == []
}

test "wording that leaked is highlighted in both questions" {
  text = "What pries?\n*Halligan bar\nBolt cutters\n\nIs the Halligan bar heavy?\n*Yes\nNo"
  expect highlights(text) == ["Halligan bar", "Halligan bar"]
}

test "the score and the highlights follow a rewrite" {
  text = "Use an\n*axe\nsaw"
  expect screen_after(text, "").contains("Expected score 94% █")
  rewrite = "\x1b[F\x7f(n)"
  expect screen_after(text, rewrite).contains("Expected score 50% (was 94%)")
  expect highlights(text, rewrite) == []
}

test "a line that has a problem is marked" {
  expect screen_after("Why?\n*A. x\nC. y", "").contains("! C. y")
}
