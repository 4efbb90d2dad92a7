// For tests that run the view in a Session, which needs no terminal.
import extra/term_ui as ui
import extra/tui { Frame }
import ../app { App }
import ../view
import ./studies { study_of }

pub fn app_of(rows: [Str]) -> App { App.new(study_of(rows)) }

// Types the keys, and returns the text on a screen of 80 by 24.
pub fn press(edit app: App, keys: Str) -> Text {
  var session = ui.Session.new((80, 24))
  session.send_keys(keys, uses_alt: false)
  render(edit session, edit app).text()
}

pub fn render(edit session: ui.Session, edit app: App) -> Frame {
  session.render((edit provider) => with ui.View = edit provider { view.show(edit app) })
}

// The screen's text on one line, so that a sentence can be found wherever it wraps.
pub fn unwrapped(screen: Str) -> Text { screen.words().list().join(" ") }

// Stands in for the task that works in the background.
pub fn do_one_step(edit app: App) {
  if app.job() is some(job) { app.accept(job.advanced()) }
}

// Returns the screen once the shuffles or the list of questions have finished.
pub fn finish_job(edit app: App) -> Text {
  while app.job() is not none { do_one_step(edit app) }
  press(edit app, "")
}
