fn parts(text: Str) -> (Label, Text, Bool) {
  line = split(text)[0]
  (line.label, line.body.of(text), line.is_starred())
}

test "a letter may be written in several ways" {
  expect parts(each("B. Axe", "b) Axe", "(B) Axe", "b)Axe", "  B.\tAxe "))
    == (:lettered(1), "Axe", false)
}

test "a star may come before the letter, after it, or at the end" {
  text =
    each("*B. Axe", "* B. Axe", "B. *Axe", "B.* Axe", "B. Axe*", "B. Axe *\u{a0}", "B. **Axe**")
  expect parts(text) == (:lettered(1), "Axe", true)
}

test "a star between words is just wording" {
  expect parts("A. 2 * Q") == (:lettered(0), "2 * Q", false)
}

test "a period inside a word doesn't make a label" {
  text = each("2.5 inch hose", "a.m. shift", "-5 degrees", "Go.", "A ladder")
  expect parts(text) == (:unlabeled, text, false)
}

expect parts("12. Why?") == (:number(12), "Why?", false)
expect parts("- Axe") == (:bullet, "Axe", false)
expect parts("// check this") == (:note(:remark), "check this", false)
expect parts(" \t") == (:blank, "", false)
expect parts("*") == (:unlabeled, "", true)

test "no star is left at either end of a line's words" (text: Text) {
  for line in split(text) {
    body = line.body.of(text)
    expect not body.starts_with("*") and not body.ends_with("*")
  }
}

fn labels(text: Str) -> List<Label> { split(text).map(line => line.label) }

test "the title has only blank lines and notes above it" {
  expect labels("\n// Draft.\n# Week 3\n\n# Week 4")
    == [:blank, :note(:remark), :title, :blank, :unlabeled]
  expect labels("Why?\n# Week 3") == [:unlabeled, :unlabeled]
}

test "a heading begins its line with two hashes, and a star doesn't hide it" {
  expect parts(each("## Hose", "##   Hose ", "## Hose // draft")) == (:heading, "Hose", false)
  expect parts(each("##", "## ")) == (:heading, "", false)
  expect parts(each("*## Hose", "* ## Hose", "##* Hose", "## *Hose", "## Hose *"))
    == (:heading, "Hose", true)

  text = each("##Hose", "### Hose", "#2 oil", "  ## Hose", "##\tHose")
  expect parts(text) == (:unlabeled, text.trim(), false)
}

test "a scenario's text comes at the top or between questions, whatever notes are above it" {
  above = each("", "Why?\n\n", "# Title\n", "Why?\n## Hose\n", "Why?\n---\n", "> Smoke.\n")
  text =
    "{above}{each("", "// Ask.\n")}{each("> Go.", ">Go.", "*> Go.", "> *Go.", "> Go. // Ask.")}"
  line = split(text).last() else panic("there's always a line")
  expect line.label is :scenario and line.body.of(text) == "Go."
}

test "elsewhere, or when it's indented, > is wording" {
  text = each("Why?\n> 500", "Why?\n// Ask.\n> 500", "Why?\n> 400\n> 500", "  > 500")
  line = split(text).last() else panic("there's always a line")
  expect line.label is :unlabeled and line.body.of(text) == "> 500"
}

expect parts(each("---", "--- ", "*---", "--- *", "--- // end")).0 is :scenario_end
expect parts(each("----", "--", "--- or not", "  ---")).0 is :unlabeled
