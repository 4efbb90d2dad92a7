// What saving needs from the screen, in every pass.
import extra/term_ui as ui
import extra/tui { Style }
import ./saver { Saves }

// Ctrl-Z goes on to suspend the program, and the saver with it.
pub fn flush_before_suspending() {
  ui.intercept_keys(event => {
    if event is :key(:char('z'), :ctrl) { saver.flush() }
    false
  })
}

// Shows nothing unless the last save failed.
pub fn show_warning() {
  failure = Saves.failure() else return
  warning =
    "Not saved: {failure.reason}. If that lasts, the study is printed when you quit, and copied "
      + "to unsaved-N.json if the disk allows."
  ui.text(warning, style: Style { color: :red, bold: true })
}
