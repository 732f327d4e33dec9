// The editor's state. This module knows nothing about the screen or the disk.
import extra/tui { Event }
import ./draft
import ./exporting { PaperCount }
import ./grading { Percent, Report, Score }
import ./problems { Subject }
import ./text_area { TextArea }

// Work on the disk that a key has asked for.
pub type Request = save | save_and_quit | write_papers(PaperCount)

pub type Dialog = help | notes | exporting | unsaved

// `report` is always about the text in `area`. `first_score` is from when the file was opened, and
// `saved_revision` is the revision of the text that the file holds, or none if it has lost that.
pub type App {
  pub readonly file_name: Text,
  pub readonly area: TextArea,
  pub readonly pass_mark: Percent,
  pub readonly report: Frozen<Report>,
  pub readonly first_score: Score?,
  pub saved_revision: Int? = 0,
  pub save_error: Text? = none,
  pub notice: Text? = none,
  pub typed_paper_count: Text = "",
  pub request: Request? = none,
  pub dialog: Dialog? = none,
}
  claim @report.draft == draft.parse(@area.text.value)

pub fn App.new(file_name: Str, text: Str, pass_mark: Percent = grading.usual_pass_mark) -> App {
  report = grading.grade(text, pass_mark)
  App {
    file_name,
    area: TextArea.new(text),
    pass_mark,
    first_score: report.score,
    report: Frozen.of(report),
  }
}

pub fn App.is_saved(self) -> Bool { @saved_revision == @area.revision }

pub fn App.was_edited(self) -> Bool { @area.revision > 0 }

pub fn App.resize(edit self, columns: Size, rows: Size) { @area.resize(columns, rows) }

pub fn App.click(edit self, column: Int, row: Int) { @area.click(column, row) }

// Returns false if the event has nothing to do with editing.
pub fn App.handle(edit self, event: Event) -> Bool {
  revision = @area.revision
  is_handled = @area.handle(event)
  if @area.revision != revision { @report = graded(@area, @pass_mark) }
  is_handled
}

fn graded(area: TextArea, pass_mark: Percent) -> Frozen<Report> {
  Frozen.of(grading.grade(area.text.value, pass_mark))
}

// Returns the heading, scenario's text or "---" that the cursor is in, or that's nearer above it
// than any question.
pub fn App.current_divider(self) -> Size? { @report.draft.divider_at(@area.cursor()) }

// Returns the question that the cursor is in, or else the nearest one above it, unless a divider is
// nearer.
pub fn App.current_question(self) -> Size? {
  if @current_divider() is none { @question_above() } else { none }
}

fn App.question_above(self) -> Size? { @report.draft.question_at(@area.cursor()) }

// Puts the cursor at the start of a question, with as much of it in view as will fit.
fn App.go_to(edit self, index: Size) {
  span = @report.draft.sources[index].span
  @area.bring_into_view(span.end)
  @area.move_to(span.start)
}

pub fn App.next_question(edit self) {
  count = @report.marked.size
  if count > 0 { @go_to(((@question_above() else -1) + 1) % count) }
}

pub fn App.previous_question(edit self) {
  count = @report.marked.size
  start = @current_question() else ((@question_above() else -1) + 1)
  if count > 0 { @go_to((start + count - 1) % count) }
}

// Goes to the nearest place after the cursor that needs fixing, starting again from the top. The
// title comes only when there's nothing else.
pub fn App.next_to_fix(edit self) {
  nearest = places_to_fix(@report.value)
    .min_by(((subject, offset)) => (subject is :title, offset <= @area.cursor(), offset))
  (subject, offset) = nearest else {
    @notice = "Nothing to fix. No clue is helping him."
    return
  }

  if subject is :question(index) { @go_to(index) } else { @area.move_to(offset) }
}

// A question is one place, however many problems it has.
fn places_to_fix(report: Report) -> List<(Subject, Size)> {
  var places = List<(Subject, Size)>()
  for subject in report.draft.problems.subjects() {
    if subject is :question(index) {
      places.push((subject, report.draft.sources[index].span.start))
    } else {
      for problem in report.draft.problems.of(subject) { places.push((subject, problem.offset)) }
    }
  }

  for index, source in report.draft.sources {
    if report.is_giveaway(index) { places.push((:question(index), source.span.start)) }
  }

  places
}

// Stars the choice at the cursor, or takes its star away.
pub fn App.toggle_star(edit self) {
  choice = @report.draft.choice_at(@area.cursor()) else {
    @notice = "Put the cursor on a choice to star it."
    return
  }

  @area.replace(choice.span(), choice.with_star_toggled(@area.text.value))
  @report = graded(@area, @pass_mark)
}

// A question that has a problem could get a wrong key, so nothing is exported until it's fixed.
pub fn App.begin_export(edit self) {
  if @report.draft.problems.all().first() is some(problem) {
    @area.move_to(problem.offset)
    @notice = "Can't export yet. {problem.fault.message}"
  } else if @report.marked.is_empty() {
    @notice = "There are no questions to export."
  } else {
    @typed_paper_count = ""
    @dialog = :exporting
  }
}

pub const usual_paper_count = 2

// Returns none if what's typed isn't a number of papers.
pub fn App.paper_count(self) -> PaperCount? {
  if @typed_paper_count.is_blank() { return usual_paper_count }
  PaperCount.of(try @typed_paper_count.trim().to_int())
}

pub fn App.confirm_export(edit self) {
  count = @paper_count() else return
  @request = :write_papers(count)
  @dialog = none
}
