// What the guesser says about a clue, and what the instructor can do about it.
import unicode
import ./clue { Clue, Kind, Place, Quote }
import ./guess { Guess }
import ./exam { Exam }
import ./wording { letter, question_numbers }

const max_quote_columns = 28

fn quoted(texts: [Str]) -> Text {
  Set.of(texts.map(text => "“{unicode.truncate(text.replace("\n", " "), max_quote_columns)}”"))
    .keys()
    .join(", ")
}

fn words_of(exam: Exam, quote: Quote) -> Str {
  match quote.place {
    :question(index, :stem) => quote.span.of(exam.questions[index].stem)
    :question(index, :choice(position)) =>
      quote.span.of(exam.questions[index].choices[position].text)
    :scenario(index) => quote.span.of(exam.scenarios[index])
  }
}

fn name_of(exam: Exam, place: Place) -> Text {
  match place {
    :question(index, _) => "question {index + 1}"
    :scenario(index) => {
      (first, count) = exam.questions_of(index) else return "a scenario"
      "the scenario for {question_numbers(first + 1, count).lower_ascii()}"
    }
  }
}

// Every reason quotes the words that it rests on. `index` is the question that has the clue.
pub fn reason(exam: Exam, index: Size, found: Clue) -> Text {
  name = letter(found.choice)
  marks = quoted(found.marks.map(span => span.of(exam.questions[index].choices[found.choice].text)))
  evidence = quoted(found.evidence.map(quote => words_of(exam, quote)))
  match found.kind {
    :longest => "{name} is the longest, by {marks}."
    :echo if found.evidence.all(quote => quote.place is :scenario(_)) =>
      "{name} echoes the scenario: {marks}."
    :echo => "{name} echoes the question: {marks}."
    :leak => "{name}: I saw {evidence} in {name_of(exam, found.evidence[0].place)}."
    :article_fits => "{name}: {marks} fits after {evidence}."
    :article_clashes => "Not {name}: {marks} can't follow {evidence}."
    :absolute => "Not {name}: {marks} is too sweeping."
    :hedged => "{name}: {marks} sounds careful."
    :absolute_wanted => "{name}: it asks {evidence}, and {marks} sounds wrong."
    :hedged_unwanted => "Not {name}: it asks {evidence}, and {marks} sounds right."
    :all_of_them => "{name}: {marks} is usually it."
    :combination => "{name}: {marks} took some thought."
    :none_of_them => "Not {name}: {marks} is usually filler."
    :extreme_number => "Not {name}: {marks} is at one end of the range."
  }
}

pub table advice(kind: Kind) -> Str {
  :longest                          => "Trim it, or give the wrong choices as much detail."
  :echo                             => "Use another word, or put this one in wrong choices too."
  :leak                             => "Reword one of the two questions."
  :article_fits or :article_clashes => "End the question with a(n), or move the article into the choices."
  :absolute or :absolute_wanted     => "Drop the absolute, or use one in every choice."
  :hedged or :hedged_unwanted       => "Drop the hedge, or hedge every choice."
  :all_of_them or :combination      => "Ask about one thing, or say “select all that apply”."
  :none_of_them                     => "Put a believable wrong answer in its place."
  :extreme_number                   => "Sometimes let the highest or lowest number be right."
}

// His favorites, in his own words.
pub fn verdict(attempt: Guess) -> Text {
  top = attempt.leanings.max() else return "Where are the choices?"
  var favorites = List<Text>()
  for choice, leaning in attempt.leanings {
    if leaning == top { favorites.push("{letter(choice)}") }
  }

  if favorites.size == attempt.leanings.size { return "No idea. Eeny, meeny…" }
  if favorites.size > 1 { return "Could be {favorites.join(" or ")}." }

  close_rivals = attempt.leanings.count(leaning => leaning > top - 5) - 1
  if close_rivals == 0 {
    "It's {favorites[0]}. Don't ask me why it's true."
  } else {
    "I'm leaning toward {favorites[0]}."
  }
}
