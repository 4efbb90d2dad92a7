// These tests run the real main on a simulated machine.
import random
import tasks
import server/scenarios { HostProcess, becomes_true }
import ./helpers/keyboard { escape }
import ./helpers/machine { screen, start, start_with }
import ./helpers/studies { ladder_grid, study_with }
import ./main

// The result is the same however the work was interrupted, so a new start can check it.
fn expect_same_as_a_new_start(app: HostProcess, keys: Str, finished: Str) {
  expect becomes_true(60s, () => screen(app).contains(finished))
  _ = tasks.sleep(330ms)
  fresh = start()
  fresh.type_text(keys)
  expect becomes_true(60s, () => screen(fresh).contains(finished))
  expect screen(fresh) == screen(app)
}

test "the shuffles finish, for the present study and kind, whatever keys come meanwhile"
    with scenarios {
  set_time_limit(120s)
  scenarios.run(main.main, autostart: false, () => {
    var rng = random.new(each(0..10))
    study = study_with(ladder_grid(edit rng, 20, 6, noise: 0.5, unknown: 0.1))
    app = start_with(study)
    app.type_text("\t")
    for _ in 0..6 {
      _ = tasks.sleep(Duration.from_ms(rng.below(80)))
      app.type_text(["oo", "r", "u", "U", "{escape}0/9\r\t", "\t\t\t\t"][rng.below(6)])
    }

    app.type_text("o")
    _ = tasks.sleep(100ms)
    expect_same_as_a_new_start(app, "\to", "p = ")
  })
}

test "a list that's too slow to come at once is finished, for the present study" with scenarios {
  set_time_limit(120s)
  scenarios.run(main.main, autostart: false, () => {
    var rng = random.new(1)
    var study = study_with(ladder_grid(edit rng, 30, 6, noise: 0.2, unknown: 0.2))
    for form in 0..1000 { study.add_form("form{form}") }
    app = start_with(study)
    app.type_text("\t\t")
    expect becomes_true(1s, () => app.terminal_output().contains("Checked 0 of 1,006 forms"))
    app.type_text("{escape}5/10\r\t\t")
    _ = tasks.sleep(100ms)
    expect_same_as_a_new_start(app, "\t\t", "Its lead")
  })
}
