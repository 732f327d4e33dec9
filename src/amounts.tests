fn amount(text: Str) -> Amount { parse(text) else panic("{text} isn't an amount") }

test "a choice that doesn't begin with a number, or has another digit, isn't an amount" {
  expect parse(each("", "-", ".", "psi", "NFPA 472", "$5", "+5", "- 5", "--5", "- ½")) is none
  expect parse(each("5 to 10 feet", "5-10", "¼ to ½ inch", "2 x 4", "10:30", "5 kg CO2")) is none
}

test "nor is one whose number is malformed" {
  expect parse(each("1,5", "1,0000", "1234,567", ",500", "1,,000", "1.2.3", "0.000,1")) is none
  expect parse(each("1/0", "/4", "1/2/3", "1.5/2", "3 /4", "3/ 4", "1 2 3/4", "- 3/4")) is none
  expect parse(each("1 000", "1/-2", "1 -1/2", "1.-5", "1.+5")) is none
  expect parse(each("1- 1/2", "1--1/2", "1–1/2", "1.5-1/2", "1-1/0", "½½")) is none
}

// Each row is higher than the one before, and the numbers in a row are equal.
const rising: List<List<Text>> = [
  ["-1,000", "−1000"],
  ["-40", "–40"],
  ["-1 3/4", "-1.75", "-7/4"],
  ["-.5", "-1/2"],
  ["0", "-0", "0.00", "0/5"],
  ["1/1,000", "0.001"],
  ["0.3333333333333333333333"],
  ["1/3"],
  ["1/2", "0.5", ".50", "2/4"],
  ["1 1/3", "4/3", "1  1/3", "1\u{a0}1/3"],
  ["007", "7"],
  ["12.5"],
  ["95"],
  ["1,000", "1000"],
  ["1,000.5", "1,000 1/2"],
  ["9,007,199,254,740,992"],
  ["9007199254740993"],
  ["100000000000000000000000000000000000000000"],
]

test "numbers are compared exactly, however they're written" {
  unit = each("", " psi", "°F", "-inch", ".", " ft²", "/min")
  for first_row, firsts in rising {
    for second_row, seconds in rising {
      for first in firsts {
        for second in seconds {
          (a, b) = (amount(first + unit), amount(second + unit))
          expect a.compare(b) == (first_row - second_row).sign() and a.has_same_unit(b)
        }
      }
    }
  }
}

test "a number may be of any length" {
  nines = "9".repeat(6000)
  expect amount("{nines}8").compare(amount("{nines}9")) == -1
}

test "a decimal and a fraction compare as their values do" (
  thousandths: i32,
  top: i16,
  bottom: u8,
) {
  (size, over, under) = (Int(thousandths).abs(), Int(top).abs(), Int(bottom) + 1)
  decimal = "{if thousandths < 0 { "-" } else { "" }}{(size / 1000).with_commas()}"
    + ".{(size % 1000).zero_pad(3)}"
  fraction = "{if top < 0 { "-" } else { "" }}{over / under} {over % under}/{under}"
  expect amount(decimal).compare(amount(fraction))
    == (Int(thousandths) * under - Int(top) * 1000).sign()
}

// Returns a way to write this many quarters.
fn in_quarters(count: Int) -> Text {
  (whole, part) = (count / 4, count % 4)
  if part == 0 { return whole.with_commas() }

  (slashed, symbol) = (["1/4", "1/2", "3/4"][part - 1], ["¼", "½", "¾"][part - 1])
  if whole == 0 { return each(slashed, symbol) }
  joined = "{each(" ", "\u{a0}", "-", "‑")}{each(slashed, symbol)}"
  whole.with_commas() + each(joined, Text(symbol))
}

test "a number of quarters is the same amount, however it's written" (
  count: u16,
  is_negative: Bool,
) {
  (sign, unit) = (if is_negative { "-" } else { "" }, each("", " inch", "-inch", "\""))
  decimal = amount("{sign}{count / 4}.{Int(count % 4) * 25}{unit}")
  expect parse("{sign}{in_quarters(count)}{unit}") is some(found)
    and found.compare(decimal) == 0
    and found.has_same_unit(decimal)
}

test "a range isn't an amount, however its ends are written" {
  from = each(1..=8)
  to = from + each(3..=10)
  expect parse("{in_quarters(from)}{each("-", "–", " - ", " to ")}{in_quarters(to)} inch") is none
}

fn are_same_unit(first: Str, second: Str) -> Bool {
  (a, b) = (amount("1{first}"), amount("2{second}"))
  expect a.has_same_unit(b) == b.has_same_unit(a)
  a.has_same_unit(b)
}

test are_same_unit {
  "gpm", " GPM"                               => true
  " ÅNGSTRÖM", " ångströms"                   => true
  " sq ft", "\u{a0}sqft"                      => true
  "°F", " ° f"                                => true
  " inch", " INCHES"                          => true
  " mile", " miles"                           => true
  " glass", " glasses"                        => true
  " inch.", " inches."                        => true
  " lb/min", " lbs / min"                     => true
  " lbft", " lbs ft"                          => true
  " gallon per minute", " gallons per minute" => true
  " inch each side", " inches each side"      => true
  " saw spare", " saws spares"                => true
  " turn of ½ inch", " turns of ½ inch"       => true
  "", " psi"                                  => false
  "°F", "°C"                                  => false
  " foot", " feet"                            => false
  " psi", " psi."                             => false
  " mil", " mile"                             => false
  " mils", " miles"                           => false
  " pikes", " spikes"                         => false
  " ft", " ft/s"                              => false
}

test "any text can be read, and an amount equals itself" (number: u8, text: Text) {
  if parse(each(text, "{number}{text}")) is some(found) {
    expect found.compare(found) == 0 and found.has_same_unit(found)
  }
}
