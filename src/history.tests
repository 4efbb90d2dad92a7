// Undoing changes with u, and bringing them back with U.
import random
import ./app { App, Page }
import ./helpers/keyboard { delete_key, erase_line, escape }
import ./helpers/session { app_of, press, unwrapped }
import ./helpers/studies { study_of }
import ./marks { Count }

test "u takes back one change at a time, and returns to its cell" {
  var app = app_of(["10", "x?"])
  _ = press(edit app, "0/9\r\r\rdy")  // The second count is entered as it was, which is no change.
  expect press(edit app, "u").contains("S2, “a”") and app.ladder.rows.size == 2
  expect press(edit app, "u").contains("S1, “a”") and app.ladder.study == study_of(["10", "x?"])
  expect press(edit app, "u").contains("There's nothing to undo.")
}

test "u goes back 1,000 changes, and no further" {
  var app = app_of(["1"])
  for chances in 1..=1002 {
    app.ask(:count("S1", "a"), "0/{chances}")
    app.submit_entry()
  }

  for chances in reverse 2..1002 {
    app.retrace(:undo)
    expect app.ladder.study.count("S1", "a") == Count { uses: 0, chances }
  }

  expect press(edit app, "u").contains("There's nothing to undo.")
  expect app.ladder.study.count("S1", "a") == Count { uses: 0, chances: 2 }

  for chances in 3..=1002 {
    app.retrace(:redo)
    expect app.ladder.study.count("S1", "a") == Count { uses: 0, chances }
  }
}

test "U returns to the change's cell, and is just a letter at a prompt" {
  var app = app_of(["10", "x?"])
  expect press(edit app, "l3/7\rujhU").contains("S1, “b”: 3 of 7")
  expect press(edit app, "unU").contains("code: U") and app.ladder.study == study_of(["10", "x?"])
  expect unwrapped(press(edit app, "{escape}?")).contains("u U undo a change, or bring back")
}

// The last four are entries that change nothing, or that are refused.
const entries: [Str] = [
  "3/7\r",
  "0/1\r",
  delete_key,
  "n\r",
  "fz\r{escape}",
  "N2\r{escape}",
  "F2\r{escape}",
  "dy",
  "Dy",
  "r",
  "s",
  ">",
  "t{erase_line}1 0 50\r",
  "\t\t\r0/0\r{escape}{escape}",
  "\r\r{escape}",
  "t\r",
  "N\r{escape}",
  "9/1\r{escape}",
]

// The model is every version of the study in a line, and a position on that line.
test "on every page, u and U go back and forth through the changes, and say so" (seed: u32) {
  var rng = random.new(seed)
  var app = app_of(["1x0?", "01?1", "??10"])
  var versions: List<Study> = [app.ladder.study], position = 0
  for _ in 0..25 {
    if rng.chance(0.4) {
      revision = app.revision
      _ = press(edit app, "{escape}{entries[rng.below(entries.size)]}{escape}")
      if app.revision == revision { continue }
      position += 1
      versions = versions[..position] + [app.ladder.study]
      continue
    }

    (key, wanted, done, refused) = if rng.chance(0.5) {
      ("u", position - 1, "Undid the last change. U brings it back.", "There's nothing to undo.")
    } else {
      ("U", position + 1, "Brought the change back.", "There's nothing to bring back.")
    }

    screen = press(edit app, "{escape}{"\t".repeat(rng.below(Page.all.size))}{key}")
    is_possible = 0 <= wanted < versions.size
    if is_possible { position = wanted }
    expect screen.contains(if is_possible { done } else { refused })
    expect app.ladder.study == versions[position]
  }
}
