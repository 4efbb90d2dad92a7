// whosays FILE
//
// Shows speakers against speech forms, and looks for a ladder in which using one form implies using
// the ones before it.
import cli
import io
import screen_io { ScreenIo }
import terminal
import extra/term_ui as ui
import ./app { App }
import ./study { Study }
import ./study_file
import ./view

// Looks for the order in which speakers adopt speech forms. FILE holds the study.
data Options { file: cli.File }

Options is cli.Cli { file as "FILE" }

// How long the program has to finish after a signal such as SIGTERM.
const time_to_stop = 5s

fn load(path: Path) -> Study {
  bytes = io.read(path) catch io.Error { reason: :missing, .. } { return Study.new() }
  study_file.decode(bytes)
}

// Takes over the terminal, runs the view until it ends, and then puts the terminal back.
fn run_on_screen(edit app: App) -> ui.Ending {
  (ending, received) = terminal.full_screen(time_to_stop, screen => with ScreenIo = screen.io() {
    ui.run(edit app, (edit draft, edit provider) => with ui.View = edit provider {
      view.show(edit draft)
    })
  })

  // If a signal stopped the program, it exits by that signal once main has returned.
  if received is some(signal) { Signals.exit_with_signal(signal) }
  ending
}

fn main() -> u8 {
  options = cli.read<Options>("whosays") catch e { return cli.report(e) }
  study = load(options.file.path()) catch e {
    return io.report(1, "whosays: can't open the study: {e}")
  }

  var app = App.new(study)
  ending = run_on_screen(edit app) catch e {
    return io.report(1, "whosays: can't use the terminal: {e}")
  }

  match ending {
    :quit => 0
    :interrupted => 130  // as a shell reports Ctrl-C
  }
}
