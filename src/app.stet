// The editor's state. This module knows nothing about the screen or the disk.
import extra/tui { Event }
import ./grading { Percent, Report, Score }
import ./text_area { TextArea }

// Work on the disk that a key has asked for.
pub type Request = save | save_and_quit

pub type Dialog = notes | unsaved

// `report` is always about the text in `area`. `first_score` is from when the file was opened, and
// `saved_revision` is the revision of the text that the file holds.
pub type App {
  pub readonly file_name: Text,
  pub readonly area: TextArea,
  pub readonly pass_mark: Percent,
  pub readonly report: Frozen<Report>,
  pub readonly first_score: Score?,
  pub saved_revision: Int = 0,
  pub save_error: Text? = none,
  pub request: Request? = none,
  pub dialog: Dialog? = none,
}

pub fn App.new(file_name: Str, text: Str, pass_mark: Percent = grading.usual_pass_mark) -> App {
  report = grading.grade(text, pass_mark)
  App {
    file_name,
    area: TextArea.new(text),
    pass_mark,
    first_score: report.score,
    report: Frozen.of(report),
  }
}

pub fn App.is_saved(self) -> Bool { @saved_revision == @area.revision }

pub fn App.resize(edit self, columns: Size, rows: Size) { @area.resize(columns, rows) }

pub fn App.click(edit self, column: Int, row: Int) { @area.click(column, row) }

// Returns false if the event has nothing to do with editing.
pub fn App.handle(edit self, event: Event) -> Bool {
  revision = @area.revision
  is_handled = @area.handle(event)
  if @area.revision != revision { @regrade() }
  is_handled
}

fn App.regrade(edit self) {
  @report = Frozen.of(grading.grade(@area.text.value, @pass_mark))
}

// Returns the question that the cursor is in, or else the nearest one above it.
pub fn App.current_question(self) -> Size? { @report.draft.question_at(@area.cursor()) }
