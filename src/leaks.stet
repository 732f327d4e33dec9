// Finds a choice's wording in other questions, and in their scenarios.
part of guesser

// Wording that turns up in more places than this is just the subject's vocabulary.
const max_sightings = 4

// One or two words that aren't filler, by their roots.
type Term { first: Str, second: Str?, span: Span }

fn Term.key(self) -> Text {
  if @second is some(second) { "{@first} {second}" } else { @first }
}

// Where each term is in the whole test. A list stops growing once its term is too common.
type Concordance {
  in_stems: Map<Text, List<Quote>> = Map(),
  in_choices: Map<Text, List<Quote>> = Map(),
}

// Returns the pairs of neighboring words, and then the single words.
fn terms(list: [Word]) -> List<Term> {
  claim every term in result {
    any word in list { term.span.end == word.span.end }
  }

  var pairs = List<Term>(), singles = List<Term>()
  for word in list {
    some(root) = word.root else continue
    if singles.last() is some(previous) {
      span = Span { start: previous.span.start, end: word.span.end }
      pairs.push(Term { first: previous.first, second: root, span })
    }

    singles.push(Term { first: root, second: none, span: word.span })
  }

  pairs + singles
}

// A scenario's text counts as one stem, however many questions it has.
fn Concordance.of(readings: [Reading], scenarios: [ReadScenario]) -> Concordance {
  var concordance = Concordance {}
  for scenario in scenarios {
    record(edit concordance.in_stems, scenario.words, :scenario(scenario.index))
  }

  for reading in readings {
    record(edit concordance.in_stems, reading.stem_words, :question(reading.index, :stem))
    for position, choice in reading.choices {
      record(edit concordance.in_choices, choice.words, :question(reading.index, :choice(position)))
    }
  }

  concordance
}

fn record(edit sightings: Map<Text, List<Quote>>, list: [Word], place: Place) {
  for term in terms(list) {
    edit quotes = sightings.get_or_insert(term.key(), [])
    is_repeat = quotes.last()?.place == place
    if not is_repeat and quotes.size <= max_sightings {
      quotes.push(Quote { place, span: term.span })
    }
  }
}

fn Concordance.rare_sightings(self, term: Term) -> List<Quote> {
  key = term.key()
  var found = List<Quote>()
  if @in_stems.get(key) is some(quotes) and quotes.size <= max_sightings { found.extend(quotes) }
  if @in_choices.get(key) is some(quotes) and quotes.size <= max_sightings { found.extend(quotes) }
  found
}

fn Term.is_among(self, roots: Set<Text>) -> Bool {
  roots.has(@first) and roots.has(@second else @first)
}

fn Reading.leaks(self, readings: [Reading], concordance: Concordance) -> List<Clue> {
  claim are_within(result, @choices)

  stem_roots = words.roots(@stem_words)
  var found = List<Clue>()
  for position, choice in @choices {
    for term in terms(choice.words) {
      if not @is_telling(choice, term, stem_roots) { continue }
      sightings = concordance.rare_sightings(term)
      quote = sightings.first_where(
        quote => @is_given_away(readings, quote.place, term, stem_roots)
      ) else continue

      found.push(Clue { kind: :leak, choice: position, marks: [term.span], evidence: [quote] })
      break
    }
  }

  found
}

// A term has to set its choice apart. One word can only if it's most of the choice.
fn Reading.is_telling(self, choice: ReadChoice, term: Term, stem_roots: Set<Text>) -> Bool {
  (term.second is not none or (choice.roots.size <= 2 and not term.first[0].is_digit()))
    and not [term.first, term.second else term.first].all(root => @has_heard(root, stem_roots))
    and @choices.count(other => term.is_among(other.roots)) == 1
}

// What a stem or a scenario says is taken as fact. Another question's choice may just be a reused
// wrong answer, so it has to link the term to the subject that's being asked about.
fn Reading.is_given_away(
  self,
  readings: [Reading],
  place: Place,
  term: Term,
  subject: Set<Text>,
) -> Bool {
  match place {
    :scenario(index) => index != @scenario?.index
    :question(index, :stem) => index != @index
    :question(index, :choice(position)) => index != @index
      and readings[index].choices[position].roots.any(
        root => subject.has(root) and root != term.first and root != (term.second else "")
      )
  }
}
