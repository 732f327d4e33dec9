// The student who knows nothing. He's given only the wording, and looks for clues in it.
part leaks

import unicode
import ./articles
import ./clue { Clue, Kind, Place, Quote }
import ./guess { Guess }
import ./instruction
import ./references { Reference }
import ./tone { Tone }
import ./wording { Span, Wording }
import ./words { Word }

type ReadChoice { text: Str, words: List<Word>, roots: Set<Text>, references: List<Reference> }
  claim every word in @words { word.span.end <= @text.size }

type ReadScenario { index: Size, words: List<Word>, roots: Set<Text> }

// One question, split into words. `index` is its position in the test.
type Reading {
  index: Size,
  scenario: read ReadScenario?,
  stem: Str,
  stem_words: List<Word>,
  choices: List<ReadChoice>,
}

// Returns his guess at each question.
pub fn take_test(questions: [Wording], scenarios: [Text]) -> List<Guess> uses nothing {
  claim result.size == questions.size

  claim every index, attempt in result { attempt.leanings.size == questions[index].choices.size }

  // Each clue marks wording that's there, in the choice that it's about.
  claim every index, attempt in result {
    every found in attempt.clues {
      found.choice < questions[index].choices.size
        and every span in found.marks { span.end <= questions[index].choices[found.choice].size }
    }
  }

  texts = List.filled_by(scenarios.size, index => read_scenario(index, scenarios[index]))
  readings = List.filled_by(questions.size, index => read_question(index, questions[index], texts))
  concordance = Concordance.of(readings, texts)
  readings.map(reading => {
    clues = reading.clues(readings, concordance)
    Guess.new(instruction.in_stem(reading.stem), reading.choices.size, clues)
  })
}

fn read_scenario(index: Size, text: Str) -> ReadScenario {
  found = words.split(text)
  ReadScenario { index, roots: words.roots(found), words: found }
}

fn read_question(index: Size, question: Wording, scenarios: [ReadScenario]) -> Reading {
  claim result.choices.size == question.choices.size
  claim every position, choice in result.choices { choice.text == question.choices[position] }

  choices = List.filled_by(question.choices.size, position => {
    text = question.choices[position]
    found = words.split(text)
    ReadChoice {
      text,
      roots: words.roots(found),
      words: found,
      references: references.in_choice(question, position),
    }
  })

  Reading {
    index,
    scenario: if question.scenario is some(at) { scenarios[at] } else { none },
    stem: question.stem,
    stem_words: words.split(question.stem),
    choices,
  }
}

// Each clue is about one of these choices, and its marks are within that choice's text.
spec fn are_within(clues: [Clue], choices: [ReadChoice]) -> Bool {
  every found in clues {
    found.choice < choices.size
      and every span in found.marks { span.end <= choices[found.choice].text.size }
  }
}

fn Reading.clues(self, readings: [Reading], concordance: Concordance) -> List<Clue> {
  claim are_within(result, @choices)

  found = @longest()
    + @echoes()
    + @grammar()
    + @tones()
    + @catch_alls()
    + @extreme_numbers()
    + @leaks(readings, concordance)

  // Something that every choice has is no reason to pick one.
  found
    .filter(each => found.count(other => other.kind == each.kind) < @choices.size)
    .sorted_by(each => each.choice)
}

fn Reading.quote_stem(self, span: Span) -> Quote { Quote { place: :question(@index, :stem), span } }

// Returns whether a choice's word would be an echo of the stem, or of its scenario's text.
fn Reading.has_heard(self, root: Str, stem_roots: Set<Text>) -> Bool {
  stem_roots.has(root) or (@scenario is some(scenario) and scenario.roots.has(root))
}

fn Reading.is_minority(self, count: Int) -> Bool { count * 2 <= @choices.size }

// He doesn't count characters, so a choice has to be longer by enough to see.
fn is_visibly_longer(length: Int, other: Int) -> Bool {
  length >= other + 4 and length * 5 >= other * 6
}

// Marks the words that stick out past the other choices, which is how much there is to cut.
fn Reading.longest(self) -> List<Clue> {
  claim are_within(result, @choices)

  lengths = @choices.map(choice => choice.text.char_count())
  [.., runner_up, top] = lengths.sorted() else return []
  if not is_visibly_longer(top, runner_up) { return [] }

  position = lengths.find(top) else panic("the top length is one of the lengths")
  choice = @choices[position]
  if choice.catch_all_kind() is not none { return [] }

  (cut, _) = unicode.char_indices(choice.text).get(runner_up) else panic("it's the longer one")
  start = choice.words.first_where(word => word.span.end > cut)?.span.start else cut
  [Clue { kind: :longest, choice: position, marks: [Span { start, end: choice.text.size }] }]
}

// Finds the words of the stem or the scenario in the choices, unless most of the choices have them.
fn Reading.echoes(self) -> List<Clue> {
  claim are_within(result, @choices)

  stem_roots = words.roots(@stem_words)
  var found = List<Clue>()
  for position, choice in @choices {
    echoed = choice.words.filter(word => {
      word.root is some(root)
        and @has_heard(root, stem_roots)
        and @is_minority(@choices.count(other => other.roots.has(root)))
    })

    if echoed.is_empty() { continue }

    echoed_roots = words.roots(echoed)
    var evidence = quotes_of(echoed_roots, @stem_words, :question(@index, :stem))
    if @scenario is some(scenario) {
      evidence += quotes_of(echoed_roots, scenario.words, :scenario(scenario.index))
    }

    found.push(Clue {
      kind: :echo,
      choice: position,
      // allow(slow-guard): it's a few words of one choice.
      marks: echoed.map(word => word.span),
      evidence,
    })
  }

  found
}

fn quotes_of(roots: Set<Text>, list: [Word], place: Place) -> List<Quote> {
  list.filter_map(word => {
    if word.root is some(root) and roots.has(root) {
      Quote { place, span: word.span }
    } else {
      none
    }
  })
}

// Notices when only some of the choices can follow the stem's "a" or "an".
fn Reading.grammar(self) -> List<Clue> {
  claim are_within(result, @choices)

  (article, span) = articles.before_answer(@stem, @stem_words) else return []
  var fitting = List<Clue>(), clashing = List<Clue>()
  for position, choice in @choices {
    if choice.catch_all_kind() is not none { continue }
    first = choice.words.first() else continue
    found = Clue {
      kind: :article_fits,
      choice: position,
      marks: [first.span],
      evidence: [@quote_stem(span)],
    }

    if article.fits(first.span.of(choice.text)) {
      fitting.push(found)
    } else {
      clashing.push(Clue { ..found, kind: :article_clashes })
    }
  }

  // He points at whichever are the odd ones out.
  if fitting.size <= clashing.size { fitting } else { clashing }
}

table tone_kind(sound: Tone, wants_wrong_statement: Bool) -> Kind {
  :absolute | false => :absolute
  :hedged   | false => :hedged
  :absolute | true  => :absolute_wanted
  :hedged   | true  => :hedged_unwanted
}

fn Reading.tones(self) -> List<Clue> {
  claim are_within(result, @choices)

  negation = tone.negation(@stem, @stem_words)
  evidence: List<Quote> = if negation is some(word) { [@quote_stem(word.span)] } else { [] }
  var found = List<Clue>()
  for position, choice in @choices {
    if choice.is_about_others() { continue }
    for sound in Tone.all {
      marks = choice.words.filter(word => tone.of(word) == sound).map(word => word.span)
      if marks.is_empty() { continue }
      found.push(Clue {
        kind: tone_kind(sound, negation is not none),
        choice: position,
        marks,
        evidence,
      })
    }
  }

  found
}

// The "all" of "All of the above" and the "only" of "B only" aren't sweeping statements.
fn ReadChoice.is_about_others(self) -> Bool {
  @catch_all_kind() is not none or (not @references.is_empty() and @roots.is_empty())
}

fn ReadChoice.catch_all_kind(self) -> Kind? {
  first = try @words.first()
  names_several = @references.any(reference => reference is :letters(named) and named.size > 1)
  match first.lower {
    _ if @references.is_empty() => none
    "none" | "neither" => :none_of_them
    "all" | "any" if @references.has(:group) => :all_of_them
    "both" => :combination
    else => if names_several and @roots.is_empty() { :combination } else { none }
  }
}

fn Reading.catch_alls(self) -> List<Clue> {
  claim are_within(result, @choices)

  var found = List<Clue>()
  for position, choice in @choices {
    kind = choice.catch_all_kind() else continue
    found.push(Clue { kind, choice: position, marks: [Span { start: 0, end: choice.text.size }] })
  }

  found
}

// A choice that has one number. `form` is the text on each side of it, such as ("", " psi").
//
// He doesn't read numbers as src/amounts.stet does for the papers, and the two are meant to stay
// apart. "Floor 9" has a figure but isn't an amount, and "1 3/4 inch" is an amount with no figure.
type Figure { choice: Size, span: Span, value: F64, form: (Text, Text) }

fn ReadChoice.figure(self, position: Size) -> Figure? {
  [word] = @words.filter(word => word.lower[0].is_digit()) else return none
  (digits, _) = unicode.split_prefix_where(word.lower, char => char.is_digit() or char is '.' | ',')
  value = try digits.replace(",", "").to_float()
  (before, after) = (@text[..word.span.start], @text[word.span.start + digits.size..])
  is_negative = before == "-"
  Figure {
    choice: position,
    span: word.span,
    value: if is_negative { -value } else { value },
    form: (if is_negative { "" } else { before }, after.trim_suffix("s")),
  }
}

// Writers tend to put wrong numbers on both sides of the right one, so he avoids the two ends.
fn Reading.extreme_numbers(self) -> List<Clue> {
  claim are_within(result, @choices)

  var figures = List<Figure>()
  for position, choice in @choices {
    invariant every figure in figures {
      figure.choice < @choices.size and figure.span.end <= @choices[figure.choice].text.size
    }

    if choice.catch_all_kind() is none { figures.push(choice.figure(position) else return []) }
  }

  [lowest, _, .., highest] = figures.sorted_by(figure => figure.value) else return []
  if figures.any(figure => figure.form != lowest.form) { return [] }
  figures
    .filter(figure => figure.value == lowest.value or figure.value == highest.value)
    .map(figure => Clue { kind: :extreme_number, choice: figure.choice, marks: [figure.span] })
}
