import ./draft

// Returns every order that comes up in many shuffles, as the first letters of the choices.
fn orders(text: Str) -> List<Text> {
  var seen = Set<Text>(), rng = random.new(1)
  for _ in 0..200 {
    var question = Shuffled.new(1, draft.parse(text).exam.questions[0])
    question.shuffle(edit rng)
    seen.add(question.printed.choices.map(choice => choice.text.first_bytes(1)).join(""))
  }

  seen.keys().sorted()
}

expect orders("Why?\nx\ny\nz") == ["xyz", "xzy", "yxz", "yzx", "zxy", "zyx"]
expect orders("Why?\nw\nx\nAll of the above\ny\nz") == ["wxAyz", "wxAzy", "xwAyz", "xwAzy"]
expect orders("Why?\nw\nx\ny\nBoth A and C\nz") == ["wxyBz", "wzyBx"]
expect orders("Why?\nx\ny\nThe latter") == ["xyT"]
expect orders("Why?\nx\ny\nz\nNone of the previous two") == ["xyzN"]
expect orders("Why?\nx\ny\nz\nThe two preceding") == ["xyzT"]
