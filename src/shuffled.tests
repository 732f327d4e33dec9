import ./draft

// Returns every order that comes up in many shuffles, as the first letters of the choices.
fn orders(text: Str) -> List<Text> {
  var seen = Set<Text>(), rng = random.new(1)
  for _ in 0..200 {
    var question = Shuffled.new(1, draft.parse(text).exam.questions[0])
    question.shuffle(edit rng)
    seen.add(question.printed.choices.map(choice => choice.text.first_bytes(1)).join(""))
  }

  seen.keys().sorted()
}

expect orders("Why?\nx\ny\nz") == ["xyz", "xzy", "yxz", "yzx", "zxy", "zyx"]
expect orders("Why?\nw\nx\nAll of the above\ny\nz") == ["wxAyz", "wxAzy", "xwAyz", "xwAzy"]
expect orders("Why?\nw\nx\ny\nBoth A and C\nz") == ["wxyBz", "wzyBx"]
expect orders("Why?\nx\ny\nThe latter") == ["xyT"]
expect orders("Why?\nx\ny\nz\nNone of the previous two") == ["xyzN"]
expect orders("Why?\nx\ny\nz\nThe two preceding") == ["xyzT"]

// Amounts come first and rise, and the other choices are shuffled after them.
expect orders("Why?\nx\n3 psi\ny\n1 psi\n2 psi") == ["123xy", "123yx"]
expect orders("Why?\n2/4\n3\n0.5\n.25\n1/2") == [".2013"]
expect orders("Why?\nx\n3 psi\n1 psi\nNone of the above") == ["13xN"]

test "a lone amount, or amounts with mixed units, are shuffled like any other choices" {
  choices = each("1 psi\nx\ny", "2 psi\n1 psi\n3 bar", "2 psi\n1\nx", "1 mil\n2 miles\n3 mile")
  expect orders("Why?\n{choices}").size == 6
}

// An amount that's held stays where it is, and the rest are put in order around it.
expect orders("Why?\n3 psi\n2 psi\n1 psi\n// keep order") == ["321"]
expect orders("Why is option B wrong?\n3 psi\n2 psi\n1 psi") == ["321"]
expect orders("Why?\n3 psi\n2 psi\nSame as above") == ["32S"]
expect orders("Why?\n4 psi\n3 psi\n2 psi\n1 psi\nBoth A and C") == ["4123B"]
expect orders("Why?\nx\n4 psi\nAll of the above\n2 psi\n1 psi") == ["4xA12"]

test "True is above False if they're the only choices" {
  (yes, no) = (each("True", "TRUE.", "TrUe"), each("False", "False.", "FALSE"))
  expect orders("So?\n{each("{yes}\n{no}", "{no}\n{yes}")}") == ["TF"]
}

expect orders("So?\nFalse\nTrue\nMaybe").size == 6
expect orders("So?\n{each("False", "True")}\n{each("true, at night", "true..", "yes")}").size == 2
expect orders("So?\ntrue.\nTrue").size == 2
expect orders("So?\nFalse\nTrue\n// keep order") == ["FT"]
expect orders("Option A is wrong.\nFalse\nTrue") == ["FT"]
