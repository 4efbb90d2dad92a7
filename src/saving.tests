// These tests run the real main on a simulated machine, where it can be killed or run twice.
import tasks
import extra/tui
import server/scenarios { HostProcess, becomes_true, read_file, start_command }
import ./main
import ./study_file

fn screen(app: HostProcess) -> Text {
  var pane = tui.Pane.new(80, 24, 0)
  _ = pane.push(app.terminal_output().bytes)
  pane.frame(0).text()
}

fn start() -> HostProcess {
  app = start_command("study.json", has_terminal: true)
  expect becomes_true(1s, () => screen(app).contains("Who Says It"))
  app
}

fn saved_forms() -> Text {
  study_file.decode(read_file("study.json") else return "").forms.join(" ")
}

test "a change is saved within a second, and outlasts a kill" with scenarios {
  scenarios.run(main.main, autostart: false, () => {
    first = start()
    first.type_text("finnit\rn\r7/10\r")
    _ = tasks.sleep(1s)
    first.signal(:kill)
    expect screen(start()).contains("7 of 10")
  })
}

test "of two copies on one file, the second to save is told, and overwrites nothing"
    with scenarios {
  scenarios.run(main.main, autostart: false, () => {
    copies = [("first", start()), ("second", start())]
    for (form, app) in copies { app.type_text("f{form}\r") }
    _ = tasks.sleep(1s)
    winner = saved_forms()
    expect winner is "first" | "second"
    for (form, app) in copies {
      expect screen(app).contains("Not saved") == (form != winner)
      app.type_text("q")
      expect app.wait_for_exit(5s) == if form == winner { 0 } else { 1 }
      expect app.stdout().contains("\"{form}\"") == (form != winner)
    }

    expect saved_forms() == winner
  })
}
