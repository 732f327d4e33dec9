// Exports tests through the real main, to check what their stars put in the keys.
import /test/keys { ctrl_e, ctrl_t, down, enter, up }
import ./main { expect_keys, export_twelve, exported }

with main

const fuels = "*A. Wood\n*B. Oil\nC. Sand\nD. Water"

test "nothing is written while several stars are unexplained" {
  expect exported("Which TWO of the following are fuels?\n{fuels}") == []
}

test "a question that asks for several is keyed with “and”, whatever its note says" {
  stem = each(
    "Which TWO of the following are fuels? (Choose two.)",
    "Which are fuels? Select all that apply.",
  )
  expect_keys(
    exported("{stem}\n{fuels}\n{each("", "// any one counts")}"),
    ["Wood", "Oil"],
    " and ",
  )
}

test "a question on which any one counts is keyed with “or”" {
  expect_keys(exported("Which is a fuel?\n{fuels}\n// any one counts"), ["Wood", "Oil"], " or ")
}

test "any one can count while the choices keep their order" {
  pages = exported("// ANY ONE COUNTS\nWhich is a fuel?\n{fuels}\n// keep order")
  expect_keys(pages, ["Wood", "Oil"], " or ")
  expect pages.all(((_, key)) => key.contains("1. A or B  ["))
}

pub const one_fuel = "Which is a fuel?\n*A. Wood\nB. Oil\nC. Sand\nD. Water"
const down_to_oil = "{down}{down}"

test "a star that's moved leaves one letter in the key" {
  expect_keys(exported(one_fuel, "{down_to_oil}{ctrl_t}{up}{ctrl_t}{export_twelve}"), ["Oil"])
}

test "a second star that's typed once an export has begun doesn't reach its keys" {
  keys = each("{ctrl_e}{ctrl_t}12{enter}", "{ctrl_e}12{ctrl_t}{enter}", "{ctrl_e}12{enter}{ctrl_t}")
  expect_keys(exported(one_fuel, down_to_oil + keys), ["Wood"])
}

test "a question about a two-person carry or a 3-inch hose has one letter in its key" {
  (text, correct) = each(
    ("Select the two-person carry.\n*A. Seat\nB. Drag\nC. Cradle", "Seat"),
    ("Select the 3-inch hose's main use.\n*A. Supply\nB. Booster\nC. Attack", "Supply"),
  )
  expect_keys(exported(text), [correct])
}
