// The Help page.
import ./helpers/keyboard { down_arrow, escape, up_arrow }
import ./helpers/session { app_of, press, render, unwrapped }

test "? shows the keys, and Esc goes back" {
  var app = app_of(["1"])
  expect press(edit app, "?").contains("rename the speaker")
  expect press(edit app, escape).contains("S1, “a”")
}

test "at 80 by 12, the arrows or j and k bring every line of the help into view" {
  (down, up) = each(("j", "k"), (down_arrow, up_arrow))
  var app = app_of(["1"]), session = ui.Session.new((80, 12)), seen = ""
  session.send_keys("?", uses_alt: false)
  top = render(edit session, edit app).text()
  for _ in 0..30 {
    seen.add(render(edit session, edit app).text())
    session.send_keys(down, uses_alt: false)
  }

  // A screen that's high enough has no scroll bar, which takes one column.
  var high_session = ui.Session.new((79, 40))
  for line in render(edit high_session, edit app).text().lines()[1..] {
    expect seen.contains(line.trim())
  }

  expect unwrapped(seen).contains(" i read counts")
    and unwrapped(seen).contains(" e write the table")
  expect unwrapped(seen).contains(" o on the Shuffles page, switch between by form and by speaker")
  expect not seen.contains("…")
  session.send_keys(up.repeat(30), uses_alt: false)
  expect render(edit session, edit app).text() == top
}
