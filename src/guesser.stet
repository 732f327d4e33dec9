// The student who knows nothing. He's given only the wording, and looks for clues in it.
import unicode
import ./clue { Clue, Kind, Quote }
import ./wording { Span, Wording }
import ./words { Word }

type ReadChoice { text: Str, words: List<Word>, roots: Set<Text> }

// One question, split into words. `index` is its position in the test.
type Reading { index: Size, stem: Str, stem_words: List<Word>, choices: List<ReadChoice> }

// Returns the clues for each question, in the order of its choices.
pub fn find_clues(questions: [Wording]) -> List<List<Clue>> uses nothing {
  claim result.size == questions.size

  readings = List.filled_by(questions.size, index => read_question(index, questions[index]))
  readings.map(reading => reading.clues())
}

fn read_question(index: Size, question: Wording) -> Reading {
  choices = question.choices.map(text => {
    found = words.split(text)
    ReadChoice { text, roots: words.roots(found), words: found }
  })

  Reading { index, stem: question.stem, stem_words: words.split(question.stem), choices }
}

fn Reading.clues(self) -> List<Clue> {
  found = @longest() + @echoes()

  // Something that every choice has is no reason to pick one.
  found
    .filter(each => found.count(other => other.kind == each.kind) < @choices.size)
    .sorted_by(each => each.choice)
}

fn Reading.quote_stem(self, span: Span) -> Quote { Quote { question: @index, part: :stem, span } }

fn Reading.is_minority(self, count: Int) -> Bool { count * 2 <= @choices.size }

// He doesn't count characters, so a choice has to be longer by enough to see.
fn is_visibly_longer(length: Int, other: Int) -> Bool {
  length >= other + 4 and length * 5 >= other * 6
}

// Marks the words that stick out past the other choices, which is how much there is to cut.
fn Reading.longest(self) -> List<Clue> {
  lengths = @choices.map(choice => choice.text.char_count())
  [.., runner_up, top] = lengths.sorted() else return []
  if not is_visibly_longer(top, runner_up) { return [] }

  position = lengths.find(top) else panic("the top length is one of the lengths")
  choice = @choices[position]
  (cut, _) = unicode.char_indices(choice.text).get(runner_up) else panic("it's the longer one")
  start = choice.words.first_where(word => word.span.end > cut)?.span.start else cut
  [Clue { kind: :longest, choice: position, marks: [Span { start, end: choice.text.size }] }]
}

// Finds the question's words in its choices, unless most of the choices have them.
fn Reading.echoes(self) -> List<Clue> {
  stem_roots = words.roots(@stem_words)
  var found = List<Clue>()
  for position, choice in @choices {
    echoed = choice.words.filter(word => {
      word.root is some(root)
        and stem_roots.has(root)
        and @is_minority(@choices.count(other => other.roots.has(root)))
    })

    if echoed.is_empty() { continue }

    echoed_roots = words.roots(echoed)
    sources = @stem_words.filter(word => word.root is some(root) and echoed_roots.has(root))
    found.push(Clue {
      kind: :echo,
      choice: position,
      marks: echoed.map(word => word.span),
      evidence: sources.map(word => @quote_stem(word.span)),
    })
  }

  found
}
