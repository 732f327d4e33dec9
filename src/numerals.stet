// Reads a word that's a number, whether it's in digits or spelled out. Words are in lower case.
import ./words { word_set }

const up_to_nineteen = """
  one two three four five six seven eight nine ten eleven twelve thirteen fourteen fifteen sixteen
  seventeen eighteen nineteen
  """

const tens = "twenty thirty forty fifty sixty seventy eighty ninety"

fn spelled_values() -> Map<Text, Int> {
  var values = Map<Text, Int>()
  for index, word in up_to_nineteen.words().list() { values[word] = index + 1 }
  for index, word in tens.words().list() { values[word] = (index + 2) * 10 }
  values
}

const spelled = spelled_values()

const spelled_ordinals = word_set("""
  first second third fourth fifth sixth seventh eighth ninth tenth eleventh twelfth thirteenth
  fourteenth fifteenth sixteenth seventeenth eighteenth nineteenth twentieth thirtieth fortieth
  fiftieth sixtieth seventieth eightieth ninetieth
  """)

pub fn value(word: Str) -> Int? { word.to_int() else spelled.get(word) }

pub fn is_number(word: Str) -> Bool { value(word) is not none }

pub fn is_ordinal(word: Str) -> Bool {
  ending = word.last_bytes(2)
  spelled_ordinals.has(word)
    or (ending is "st" | "nd" | "rd" | "th" and word.trim_suffix(ending).to_int() is not none)
}

expect ["7", "one", "nineteen", "ninety", "hose"].map(word => value(word)) == [7, 1, 19, 90, none]
expect is_ordinal(each("1st", "22nd", "3rd", "11th", "ninth"))
expect not is_ordinal(each("", "th", "north", "2", "2in"))
