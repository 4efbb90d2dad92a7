// whosays FILE
//
// Shows speakers against speech forms, and looks for a ladder in which using one form implies using
// the ones before it.
import cli
import cores
import file_changes
import io
import screen_io { ScreenIo }
import tasks
import terminal
import extra/term_ui as ui
import ./app { App }
import ./background { Jobs, JobsState }
import ./saver { Saves, SavesState }
import ./saver_view
import ./sheet_files
import ./study_file { StudyFile }
import ./unsaved_copy { UnsavedCopy }
import ./view
import ./study_json

// Looks for the order in which speakers adopt speech forms. The study is kept in FILE, which is
// created if it's missing.
data Options { file: cli.File }

Options is cli.Cli { file as "FILE" }

// How long the program has to finish after a signal such as SIGTERM.
const time_to_stop = 5s

// The only way that this program replaces or removes a file is one that checks for other people's
// changes. A table is only ever written under a name that's free.
claim never uses files except [
  file_changes.snapshot,
  file_changes.Snapshot.replace_if_unchanged,
  file_changes.Snapshot.remove_if_unchanged,
  io.is_same_file,
  io.read,
  io.save_new,
]

claim never uses io.save_new except [sheet_files.write_table]
claim never uses file_changes.Snapshot.replace_if_unchanged except [StudyFile.save]
claim never uses file_changes.Snapshot.remove_if_unchanged except [UnsavedCopy.discard]

locked port SavingThread = cores.Crew<StudyFile>

// Runs the view until it ends, and then lets the saver finish.
fn run_view(take opened: App, screen: terminal.Screen) -> (App, ui.Ending) {
  var app = opened
  options = ui.Options { uses_mouse: false, uses_alt: false, redraw_on: saver.attempt_ended }
  ending = with ScreenIo = screen.io(), Jobs = JobsState.new() {
    tasks.cancel_when(
      () => ui.run(edit app, options, (edit draft, edit provider) => with ui.View = edit provider {
        view.show(edit draft)
        Saves.offer(draft.revision, draft.ladder)
        saver_view.flush_before_suspending()
        saver_view.show_warning()
        background.follow(edit draft)
      }),
      () => background.run(),
    )
  }

  Saves.offer(app.revision, app.ladder)
  Saves.close()
  (app, ending)
}

// Takes over the terminal, runs the view and the saver, and then puts the terminal back.
fn run_on_screen(edit app: App, file: StudyFile, path: Path) -> ui.Ending {
  (ending, received) = terminal.full_screen(time_to_stop, screen => {
    (ended, why) = with SavingThread = cores.Crew<StudyFile>.new(1) {
      cores.with_threads(
        SavingThread,
        () => {
          if not SavingThread.start(file) { panic("can't start the thread that saves the study") }
          run_view(copy app, screen)
        },
        opened => tasks.uncanceled(forever, () => saver.run(opened, path)),
      )
    }

    app = ended
    why
  })

  // If a signal stopped the program, it exits by that signal once main has returned.
  if received is some(signal) { Signals.exit_with_signal(signal) }
  ending
}

fn main() -> u8 {
  options = cli.read<Options>("whosays") catch e { return cli.report(e) }
  path = options.file.path()
  (file, study) = study_file.open(path) catch e {
    return io.report(1, "whosays: can't open the study: {e}")
  }

  var app = App.new(study)
  with Saves = SavesState.new(app.ladder) {
    exit_code: u8 = match run_on_screen(edit app, file, path) {
      :quit => 0
      :interrupted => 130  // as a shell reports Ctrl-C
    } catch e {
      io.report(1, "whosays: can't use the terminal: {e}")
    }

    // A disk may be too full for the copy, so the study is printed too.
    failure = Saves.failure() else return exit_code
    Console.print(study_json.encode(app.ladder.study).trim_end())
    Log.line("whosays: {failure.copied}")
    io.report(1, "whosays: can't save the study, so it's printed above: {failure.reason}")
  }
}
