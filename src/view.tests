// A Session runs the view with no terminal.
import ./helpers { study_of }
import ./marks { Count }

// Types the keys, and returns the text on a screen of 80 by 24.
fn press(edit app: App, keys: Str) -> Text {
  var session = ui.Session.new((80, 24))
  session.send_keys(keys, uses_alt: false)
  render(edit session, edit app).text()
}

fn render(edit session: ui.Session, edit app: App) -> tui.Frame {
  session.render((edit provider) => with ui.View = edit provider { show(edit app) })
}

fn app_of(rows: [Str]) -> App { App.new(study_of(rows)) }

test "the fit counts only the known cells" {
  var app = app_of(["101", "1??"])
  expect press(edit app, "")
    .contains("2 speakers, 3 forms. 1 exception in 4 known cells: a fit of 75.0%.")
}

test "the cell under the cursor is explained, and the cursor stops at the edges" {
  var study = study_of(["101", "x??"])
  study.set_count("S2", "b", Count { uses: 0, chances: 2 })
  var app = App.new(study)
  expect press(edit app, "kh").contains("S1, “a”: 10 of 10 (100.0%), used.")
  expect press(edit app, "").contains("Step 1 of 3, with 1 exception. It ties with step 3.")
  expect press(edit app, "lllll").contains("used where absent is expected.")
  expect press(edit app, "jjj").contains("S2, “c”: not asked.")
  expect press(edit app, "\x1b[D").contains("S2, “b”: 0 of 2, too few chances to tell.")
}

test "v shows the counts, and never cuts one short" {
  var study = study_of(["101"])
  study.set_count("S1", "a", Count { uses: 123_456_789, chances: 123_456_790 })
  var app = App.new(study)
  expect not press(edit app, "").contains("123456789/123456790")
  expect press(edit app, "v").contains("123456789/123456790")
  expect press(edit app, "ll").contains("[10/10]")
}

test "a large table scrolls to the cursor" {
  var app = app_of(List.filled(40, "11111111110000000000"[..]))
  expect press(edit app, "").contains("›") and not press(edit app, "").contains("S40 ")
  screen = press(edit app, "\x1b[F" + "\x1b[6~".repeat(4))
  expect screen.contains("S40 ") and screen.contains("–40 of 40") and screen.contains("S40, “t”")
  expect screen.contains("‹") and not screen.contains("›")
}

test "a screen of any size can be drawn" (columns: u8, rows: u8) {
  var app = app_of(["1x0?", "0101"]), session = ui.Session.new((Int(columns), Int(rows)))
  _ = render(edit session, edit app)
}
