// For tests that run the real main on a simulated machine, with its study in study.json.
import extra/tui
import server/scenarios { HostProcess, becomes_true, read_file, start_command, write_file }
import ../study { Study }
import ../study_json

pub fn screen(app: HostProcess, columns: Size = 80, rows: Size = 24) -> Text {
  var pane = tui.Pane.new(columns, rows, 0)
  _ = pane.push(app.terminal_output().bytes)
  pane.frame(0).text()
}

pub fn start() -> HostProcess {
  app = start_command("study.json", has_terminal: true)
  expect becomes_true(1s, () => screen(app).contains("Who Says It"))
  app
}

pub fn start_with(study: Study) -> HostProcess {
  write_file("study.json", study_json.encode(study))
  start()
}

pub fn saved() -> Study {
  study_json.decode(read_file("study.json") else panic("there's no file"))
}

// The forms with spaces between them, which is empty if there's no file.
pub fn saved_forms() -> Text {
  study_json.decode(read_file("study.json") else return "").forms.join(" ")
}

// The study that was printed once the program had left the full screen.
pub fn printed(app: HostProcess) -> Study {
  leave_full_screen = "\x1b[?1049l"
  study_json.decode(app.stdout().cut_text(leave_full_screen).1 else "")
}
