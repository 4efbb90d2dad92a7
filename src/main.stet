// whosays FILE
//
// Shows speakers against speech forms, and looks for a ladder in which using one form implies using
// the ones before it.
import cli
import file_changes
import io
import screen_io { ScreenIo }
import terminal
import extra/term_ui as ui
import extra/tui { Style }
import ./app { App }
import ./sheet_files
import ./study { Study }
import ./study_file { StudyFile }
import ./view

// Looks for the order in which speakers adopt speech forms. The study is kept in FILE, which is
// created if it's missing.
data Options { file: cli.File }

Options is cli.Cli { file as "FILE" }

// How long the program has to finish after a signal such as SIGTERM.
const time_to_stop = 5s

const save_interval = 250ms

// The only way that this program replaces a file is one that checks for other people's changes.
// A table is only ever written under a name that's free.
claim never uses files except [
  file_changes.snapshot,
  file_changes.Snapshot.replace_if_unchanged,
  io.read,
  io.save_new,
]

claim never uses io.save_new except [sheet_files.write_table]
claim never uses file_changes.Snapshot.replace_if_unchanged except [StudyFile.save]

type State { app: App, file: StudyFile, saved_revision: Int = 0, save_failure: Text? = none }

fn State.is_saved(self) -> Bool { @saved_revision == @app.revision }

fn State.save(edit self, path: Path) {
  // **Saved, or not called saved.** Only a write of the present study can clear the warning.
  claim if succeeds {
    @saved_revision == @app.revision
      and last StudyFile.save(study: written) returned _
      and identical(written, @app.ladder.study)
  } else {
    @saved_revision == old @saved_revision and @save_failure == old @save_failure
  }

  @file.save(path, @app.ladder.study)
  (@saved_revision, @save_failure) = (@app.revision, none)
}

fn State.save_or_warn(edit self, path: Path) {
  @save(path) catch e { @save_failure = "{e}" }
}

// An interview can't be repeated, so work goes on after a failure, and the save is tried again.
fn autosave(edit state: State, path: Path) {
  if not state.is_saved() {
    if ui.every("save", save_interval) { state.save_or_warn(path) }

    // Ctrl-Z goes on to suspend the program, and its timers with it.
    ui.intercept_keys(event => {
      if event is :key(:char('z'), :ctrl) { state.save_or_warn(path) }
      false
    })
  }

  if state.save_failure is some(reason) {
    warning = "Not saved: {reason}. If that lasts, the study is printed when you quit, and copied "
      + "to unsaved-N.json if the disk allows."
    ui.text(warning, style: Style { color: :red, bold: true })
  }
}

// Takes over the terminal, runs the view until it ends, and then puts the terminal back.
fn run_on_screen(edit state: State, path: Path) -> ui.Ending {
  options = ui.Options { uses_mouse: false, uses_alt: false }
  (ending, received) = terminal.full_screen(time_to_stop, screen => with ScreenIo = screen.io() {
    ui.run(edit state, options, (edit draft, edit provider) => with ui.View = edit provider {
      view.show(edit draft.app)
      autosave(edit draft, path)
    })
  })

  // If a signal stopped the program, it exits by that signal once main has returned.
  if received is some(signal) { Signals.exit_with_signal(signal) }
  ending
}

fn main() -> u8 {
  options = cli.read<Options>("whosays") catch e { return cli.report(e) }
  path = options.file.path()
  (file, study) = study_file.open(path) catch e {
    return io.report(1, "whosays: can't open the study: {e}")
  }

  var state = State { app: App.new(study), file }
  exit_code: u8 = match run_on_screen(edit state, path) {
    :quit => 0
    :interrupted => 130  // as a shell reports Ctrl-C
  } catch e {
    io.report(1, "whosays: can't use the terminal: {e}")
  }

  if state.is_saved() { return exit_code }
  state.save(path) catch e {
    rescue(state.app.ladder.study)
    return io.report(1, "whosays: can't save the study, so it's printed above: {e}")
  }

  exit_code
}

// A terminal may have closed, or may keep too few lines, so the copy comes first. A disk may be
// full, so the study is printed too.
fn rescue(study: Study) {
  copied: LogLine = "kept a copy in {study_file.save_copy(study)}" catch e {
    "can't keep a copy: {e}"
  }

  Console.print(study_file.encode(study).trim_end())
  Log.line("whosays: {copied}")
}
