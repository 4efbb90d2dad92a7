// The README's example, in the real main on a simulated machine.
import tasks
import server/scenarios { HostProcess, becomes_true, read_file, write_file }
import ./helpers/machine { printed, saved, screen, start }
import ./helpers/session { unwrapped }
import ./main
import ./marks { Count }
import ./study_json

const example: Str = embed "../examples/city.json"

// Types the keys, and returns the screen's text on one line once it has the wanted text.
fn press_until(app: HostProcess, keys: Str, wanted: Str) -> Text {
  app.type_text(keys)
  expect becomes_true(60s, () => screen(app).contains(wanted))
  unwrapped(screen(app))
}

test "the example has a staircase that beats both kinds of shuffle, and a first question"
    with scenarios {
  set_time_limit(120s)
  scenarios.run(main.main, autostart: false, () => {
    write_file("study.json", example)
    app = start()
    expect screen(app)
      .contains("14 speakers, 7 forms. 10 exceptions in 85 known cells: a fit of 88.2%.")
    expect press_until(app, "r", "Exceptions went from 10 to 1.").contains("a fit of 98.8%.")

    for (key, average) in [("\t", "11.9"), ("o", "11.2")] {
      shown = press_until(app, key, "Shuffled tables have {average} on average.")
      expect shown.contains("p = 0.001.") and shown.contains("Unequal chances (8 to 40 a cell)")
    }

    expect press_until(app, "\t", "Its lead").contains("lead S3 man as pronoun 5 chances used 0 ")
    app.type_text("q")
    expect app.wait_for_exit(5s) == 0
    expect saved().forms.join(", ")
      == "glottal stop, be like, innit, th-fronting, was levelling, man as pronoun, this is me"
  })
}

test "if someone else adds a blank line, the study is printed and the copy is named"
    with scenarios {
  scenarios.run(main.main, autostart: false, () => {
    write_file("study.json", example)
    app = start()
    write_file("study.json", example + "\n")
    _ = press_until(app, "3/7\r", "Not saved")
    app.type_text("q")
    expect app.wait_for_exit(5s) == 1

    var entered = study_json.decode(example)
    entered.set_count("S1", "be like", Count { uses: 3, chances: 7 })
    expect printed(app) == entered
    expect study_json.decode(read_file("unsaved-1.json") else "") == entered

    [copied, refused] = app.stderr().lines() else panic("it has two lines: {app.stderr()}")
    expect copied == "whosays: kept a copy in unsaved-1.json"
    expect refused.starts_with("whosays: can't save the study, so it's printed above:")
  })
}
