// What the guesser makes of one question, or of a section or a scenario.
import extra/term_ui as ui
import extra/tui { Run, Style }
import ./grading { Chance, Report }
import ./look
import ./problems { Subject }
import ./voice
import ./wording { letter, question_numbers }

const example = """
  1. Force the door with an
  A. pike pole
  *B. axe
  C. hose strap
  """

const overview_size = 8

// For when the cursor isn't in any question.
pub fn overview(report: Report) {
  says("(o_o)", "I know nothing, and I'm going to pass.")
  list_problems(report, :title)
  if report.marked.is_empty() { return welcome() }

  var giveaways = List<(Size, Chance)>()
  for index, marked in report.marked {
    if marked.chance is some(chance) and report.is_giveaway(index) {
      giveaways.push((index, chance))
    }
  }

  giveaways.sort_by(((_, chance)) => chance.by_luck - chance.with_clues)
  if not giveaways.is_empty() { heading("His easiest questions", Style { bold: true }) }
  for (index, chance) in giveaways.first_items(overview_size) {
    ui.label(
      "{look.bar(chance.with_clues)} {look.percent(chance.with_clues).pad_start(4)} question {index + 1}",
      style: look.for_chance(chance.with_clues, chance.by_luck),
    )
  }

  ui.text("\nTab goes to the first question.", style: look.muted)
}

fn welcome() {
  ui.text("\nType a question and its choices, and star the correct one:")
  ui.label("")
  ui.text(example, style: look.muted)
  ui.text("\nLeave a blank line before the next question.")
}

pub fn show_divider(report: Report, index: Size) {
  list_problems(report, :divider(index))

  divider = report.draft.outline.dividers[index]
  match divider.role {
    :heading => section_score(report, divider.section)
    :scenario(scenario) => sharing(report, scenario)
    :scenario_end => if report.draft.problems.of(:divider(index)).is_empty() {
      ui.text("The scenario above ends here.")
    }
  }
}

fn section_score(report: Report, section: Size) {
  count = report.draft.exam.questions.count(question => question.section == section)
  ui.label(count.with_noun("question", "questions"))

  chance = report.section_chance(section) else return ui.label("No score yet")
  ui.label(
    "Expected score {look.percent(chance.with_clues)}",
    style: look.for_chance(chance.with_clues, chance.by_luck),
  )
  ui.label("Luck {look.percent(chance.by_luck)}")
}

// This is how the instructor notices a forgotten "---".
fn sharing(report: Report, scenario: Size) {
  (first, count) = report.draft.exam.questions_of(scenario) else return
  verb = if count == 1 { "alone has" } else { "share" }
  ui.text("{question_numbers(first + 1, count)} {verb} the scenario's text.")
}

pub fn show(report: Report, index: Size) {
  question = report.draft.exam.questions[index]
  if question.scenario is some(scenario) { sharing(report, scenario) }

  marked = report.marked[index]
  says(face(marked.chance), voice.verdict(marked.guess))
  list_problems(report, :question(index))
  ui.label("")

  for position, share in marked.guess.shares() {
    choice = question.choices[position]
    ui.label(
      "{if choice.is_correct { "*" } else { " " }}{letter(position)} {look.bar(share)} {look.percent(share).pad_start(4)} {choice.text}",
      style: if choice.is_correct { look.correct } else { Style {} },
    )
  }

  if marked.chance is some(chance) {
    ui.label(
      "Right {look.percent(chance.with_clues)} of the time. Luck: {look.percent(chance.by_luck)}.",
      style: look.for_chance(chance.with_clues, chance.by_luck),
    )
    if question.has_alternatives() {
      ui.text(
        "Any one starred choice counts. To need them all, say “select all that apply”.",
        style: look.muted,
      )
    }
  }

  clues(report, index)
}

// The face is the editor's comment on how he did, which he himself never finds out.
fn face(chance: Chance?) -> Str {
  Chance { with_clues, by_luck } = chance else return "(o_o)"
  match look.advantage(with_clues, by_luck) {
    :large => "(^o^)"
    :some_help => "(^_^)"
    :slight => if with_clues < by_luck * 0.9 { "(x_x)" } else { "(?_?)" }
  }
}

fn says(expression: Str, words: Str) {
  ui.row(gap: 1, () => {
    ui.label(expression, style: Style { bold: true }, width: :fixed(5))
    ui.text(words, style: Style { italic: true }, width: :fill)
  })
}

fn list_problems(report: Report, subject: Subject) {
  for problem in report.draft.problems.of(subject) {
    item("!", look.problem, problem.fault.message)
  }
}

fn item(bullet: Str, style: Style, text: Str) {
  ui.row(gap: 1, () => {
    ui.label(bullet, style: style, width: :fixed(1))
    ui.text(text, width: :fill)
  })
}

fn heading(title: Str, style: Style) {
  ui.label("")
  ui.styled_text([Run { text: title, style }], wraps: false)
}

fn clues(report: Report, index: Size) {
  marked = report.marked[index]
  worked = marked.guess.clues.filter(found => report.has_worked(index, found))
  others = marked.guess.clues.filter(found => not report.has_worked(index, found))
  if not worked.is_empty() { heading("Clues that worked", look.worked) }
  for found in worked {
    item("•", Style {}, voice.reason(report.draft.exam, index, found))
  }

  if not others.is_empty() {
    heading(
      if marked.chance is none { "Clues" } else { "Clues that fooled him" },
      look.did_not_work,
    )
  }

  for found in others {
    item("•", Style {}, voice.reason(report.draft.exam, index, found))
  }

  if not worked.is_empty() { heading("To fix it", Style { bold: true }) }
  for tip in Set.of(worked.map(found => Text(voice.advice(found.kind)))) {
    item("•", Style {}, tip)
  }
}
