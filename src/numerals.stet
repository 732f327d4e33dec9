// Reads a word that's a number, whether it's in digits or spelled out. Words are in lower case.

// Each list goes up by ones to twenty, and then by tens.
const cardinals = numbered("""
  one two three four five six seven eight nine ten eleven twelve thirteen fourteen fifteen sixteen
  seventeen eighteen nineteen twenty thirty forty fifty sixty seventy eighty ninety
  """)

const ordinals = numbered("""
  first second third fourth fifth sixth seventh eighth ninth tenth eleventh twelfth thirteenth
  fourteenth fifteenth sixteenth seventeenth eighteenth nineteenth twentieth thirtieth fortieth
  fiftieth sixtieth seventieth eightieth ninetieth
  """)

fn numbered(list: Str) -> Map<Text, Int> {
  var values = Map<Text, Int>()
  for index, word in list.words().list() {
    values[word] = if index < 20 { index + 1 } else { (index - 17) * 10 }
  }

  values
}

pub fn value(word: Str) -> Int? { word.to_int() else cardinals.get(word) }

pub fn ordinal_value(word: Str) -> Int? {
  ending = word.last_bytes(2)
  in_digits: Int? = if ending is "st" | "nd" | "rd" | "th" {
    word.trim_suffix(ending).to_int()
  } else {
    none
  }

  in_digits else ordinals.get(word)
}

// Reads the two words of "twenty-one" or "twenty-first".
pub fn compound_value(first: Str, second: Str) -> Int? {
  (tens, ones) = (try cardinals.get(first), try (cardinals.get(second) else ordinals.get(second)))
  if tens >= 20 and ones < 10 { tens + ones } else { none }
}

pub fn is_number(word: Str) -> Bool { value(word) is not none }

pub fn is_ordinal(word: Str) -> Bool { ordinal_value(word) is not none }

expect ["7", "one", "nineteen", "ninety", "hose"].map(word => value(word)) == [7, 1, 19, 90, none]
expect is_ordinal(each("1st", "22nd", "3rd", "11th", "ninth"))
expect not is_ordinal(each("", "th", "north", "2", "2in"))
expect compound_value("forty", each("two", "second")) == 42 and compound_value("two", "one") is none
