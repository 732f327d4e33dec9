// guesser FILE
//
// Edits the multiple-choice test in FILE, and saves it as it changes.
import cli
import io
import printf
import screen_io { ScreenIo }
import sockets
import terminal
import extra/term_ui as ui
import ./app { App }
import ./document { ChangedElsewhere, Document }
import ./draft
import ./exporting { NotReady, PaperCount }
import ./grading
import ./view

// There's no second way to write papers, which could miss a problem or export an older text.
claim never uses files except [
  document.open,
  document.last_rescue,
  document.Document.is_intact,
  document.Document.save,
  document.Document.rescue,
  exporting.write,
]

claim never uses exporting.write except [State.write_papers]

// Edits a multiple-choice test, while a student who knows nothing tries to pass it.
data Options {
  file: cli.File,  // the test, which is created if it's new
  out: cli.File?,  // the folder for exported papers (default: papers)
  pass_mark: grading.Percent = grading.usual_pass_mark,  // the percentage that passes
}

Options is cli.Cli {
  file as "FILE", out as "--out FOLDER", pass_mark as "--pass PERCENT"
}

// How long the program has to finish after a signal such as SIGTERM.
const time_to_stop = 5s
const save_interval = 1s

// `has_conflict` is true once the instructor has been told that another program changed the file.
type State { app: App, file: Document, has_conflict: Bool = false }

// A failure is shown until a later save succeeds.
fn State.save(edit self, path: Path, overwrites: Bool = false) {
  claim @app.is_saved() or @app.save_error is not none

  @file.save(path, @app.area.text.value, overwrites) catch e {
    @has_conflict = e is ChangedElsewhere(_)
    @app.save_error = match e {
      ChangedElsewhere(_) =>
        "Not saved: another program changed the file. Ctrl-S replaces it with this text."
      io.Error(reason) => "Not saved: {reason.unquoted()}"
    }

    return
  }

  @has_conflict = false
  @app.save_error = none
  @app.saved_revision = @app.area.revision
}

fn State.save_changes(edit self, path: Path) {
  claim @app.is_saved() or @app.save_error is not none

  if not @app.is_saved() { @save(path) }
}

// Another program may have replaced or removed the file since the last save.
fn State.save_to_leave(edit self, path: Path) {
  if @app.was_edited() and not @file.is_intact(path) { @app.saved_revision = none }
  @save_changes(path)
}

fn State.write_papers(edit self, count: PaperCount, out: Path) {
  // What's exported is the text that's in the editor now.
  claim before exporting.write(parsed, _, _) {
    parsed == draft.parse((old self).app.area.text.value)
  }

  name = exporting.write(@app.report.draft, count, out) catch e {
    @app.notice = match e {
      NotReady(_) => "Not exported: the test has a problem."
      io.Error(reason) => "Not exported: {reason.unquoted()}"
    }

    return
  }

  @app.notice = "Exported {count.with_noun("paper and its key", "papers and their keys")} to {out.display()}/{name}"
}

fn State.do_disk_work(edit self, path: Path, out: Path) {
  // Nothing can be saved during an export, so the text is saved first, or the screen says why not.
  claim before State.write_papers(state, _, _) {
    state.app.is_saved() or state.app.save_error is not none
  }

  if not @app.is_saved() and ui.every("save", save_interval) { @save(path) }

  request = @app.request.take() else return
  match request {
    :save => @save(path, overwrites: @has_conflict)
    :write_papers(count) => {
      @save_changes(path)
      @write_papers(count, out)
    }
    :save_and_quit => {
      @save_to_leave(path)
      if @app.is_saved() { ui.quit() } else { @app.dialog = :unsaved }
    }
  }
}

// However the program ends, the instructor's work has to go somewhere. Returns false if that isn't
// the test's own file.
fn State.keep_work(edit self, path: Path) -> Bool {
  spec typed = (old self).app.area.text.value
  claim if (old self).app.was_edited() {
    ((old self).app.is_saved() and Document.is_intact returned true)
      or Document.save(text: typed) returned _
      or Document.rescue(text: typed) called
  }

  claim before Console.print(_) { Document.rescue called }

  @save_to_leave(path)
  if @app.is_saved() { return true }

  // The copy comes first, since the terminal may be gone.
  outcome: LogLine = {
    "A rescue copy is in {@file.rescue(path, @app.area.text.value).display()}"
  } catch e {
    "No rescue copy could be written: {e}"
  }

  for line in @app.area.text.lines() {
    Console.print(line.split('\t').map(cell => printf.replace_control_chars(cell)).join("\t"))
  }

  Log.line("guesser: the test couldn't be saved, so it's printed above. {outcome}")
  false
}

// Takes over the terminal, runs the view until it ends, and then puts the terminal back.
fn run_on_screen(edit state: State, path: Path, out: Path) {
  (_, received) = terminal.full_screen(time_to_stop, screen => with ScreenIo = screen.io() {
    ui.run(edit state, (edit current, edit provider) => with ui.View = edit provider {
      view.show(edit current.app)
      current.do_disk_work(path, out)
    })
  })

  // If a signal stopped the program, it exits by that signal once main has returned.
  if received is some(signal) { Signals.exit_with_signal(signal) }
}

fn main() -> u8 {
  options = cli.read<Options>("guesser") catch e { return cli.report(e) }
  path = options.file.path()
  out: Path = if options.out is some(folder) { folder.path() } else { "papers" }
  (file, text) = document.open(path) catch e { return io.report(1, "guesser: {e}") }
  var state = State { app: App.new(options.file.text(), text, options.pass_mark), file }

  // A test opens even if its folder is missing or can't be listed.
  rescued = document.last_rescue(options.file.setting()) catch _ { none }
  state.app.notice = rescued.map(name => "Unsaved work was rescued to {name}, beside this file.")

  // The screen takes these signals while it's open. One that came just after it would lose the
  // work.
  sockets.ignore_signals([:hup, :term, :int, :quit], () => {
    var exit_code: u8 = 0
    run_on_screen(edit state, path, out) catch e {
      exit_code = io.report(1, "guesser: can't use the terminal: {e}")
    }

    if state.keep_work(path) { exit_code } else { 1 }
  })
}
