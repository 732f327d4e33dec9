// The editor's state. This module knows nothing about the screen or the disk.
import extra/tui { Event }
import ./text_area { TextArea }

// Work on the disk that a key has asked for.
pub type Request = save | save_and_quit

pub type Dialog = unsaved

// `saved_revision` is the revision of the text that the file holds.
pub type App {
  pub readonly file_name: Text,
  pub readonly area: TextArea,
  pub saved_revision: Int = 0,
  pub save_error: Text? = none,
  pub request: Request? = none,
  pub dialog: Dialog? = none,
}

pub fn App.new(file_name: Str, text: Str) -> App { App { file_name, area: TextArea.new(text) } }

pub fn App.is_saved(self) -> Bool { @saved_revision == @area.revision }

pub fn App.resize(edit self, columns: Size, rows: Size) { @area.resize(columns, rows) }

pub fn App.click(edit self, column: Int, row: Int) { @area.click(column, row) }

// Returns false if the event has nothing to do with editing.
pub fn App.handle(edit self, event: Event) -> Bool { @area.handle(event) }
