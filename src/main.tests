// These tests run the real main on a fake terminal. Time is simulated, so waiting takes no time.
import sockets { FakeSignals }
import system { FakeDisk, FakeEnv, FakeLog, FakeStdin, FakeStdout }
import unix { FakeTerminal }
import ./helpers/keyboard { ctrl_c }

with Env = FakeEnv { vars: Map(), arguments: ["study.json"] },
  Fs, Disk = FakeDisk.new(),
  Log = FakeLog.new(),
  Signals = FakeSignals.new(),
  Stdin = FakeStdin { input: [], stays_open: true },
  Stdout, Console = FakeStdout.new(),
  Terminal = FakeTerminal.new()

const small_study = `
  {"forms": ["innit", "be like"], "speakers": [
    {"code": "S1", "counts": {"innit": {"uses": 9, "chances": 9}}}]}
  `

test "the study is shown until q, and the terminal is put back" {
  // If the q were lost, the program would rightly keep running.
  run_as_written()
  Fs.files["study.json"] = copy small_study.bytes
  Stdin.after(2s, "q")
  expect main() == 0 and Terminal.mode is :normal
  expect Stdout.out.contains("innit") and Stdout.out.contains("●")
}

test "Ctrl-C isn't a success" {
  run_as_written()
  Stdin.after(1s, ctrl_c)
  expect main() == 130
}

test "the terminal is put back after SIGTERM" {
  run_as_written()  // If the signal were lost, the program would rightly keep running.
  Signals.after(1s, :term)
  _ = main()
  expect Terminal.mode is :normal and Signals.exit_signal == :term
}

test "it says so if there's no terminal" {
  Terminal.attached = false
  expect main() == 1 and Log.lines.any(line => line.contains("can't use the terminal"))
}

test "a file that isn't a study is left alone" {
  Fs.files["study.json"] = copy "shopping list".bytes
  Stdin.after(1s, "q")
  expect main() == 1 and Fs.files["study.json"] == "shopping list"
  expect Log.lines.any(line => line.contains("can't open the study"))
}

test "looking at a study doesn't create its file" {
  run_as_written()
  Stdin.after(1s, "vjq")
  expect main() == 0 and not Fs.files.has("study.json")
}

test "the last change is saved, however the program is ended" {
  run_as_written()
  Stdin.after(1s, "finnit\r")
  Stdin.after(2s, "fbe like\r" + each("q", ctrl_c, ""))
  Signals.after(2100ms, :term)
  _ = main()
  expect study_file.open("study.json").1.forms == ["innit", "be like"]
}

test "a study that can't be saved says so, and is printed at the end" {
  run_as_written()
  Fs.free_bytes = 0
  Stdin.after(1s, "finnit\r")
  Stdin.after(2s, "q")
  expect main() == 1
  expect Stdout.out.contains("Not saved") and Stdout.out.contains(`"innit"`)
}
