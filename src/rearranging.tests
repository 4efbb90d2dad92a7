// Moving forms and speakers with r, s, < and >.
import ./app { App }
import ./helpers/session { app_of, press }
import ./helpers/studies { grid_of, study_of, study_with }
import ./marks { Count, Mark }
import ./ordering
import ./study { Study }

test "moving a form takes its counts and the cursor along, and places the speakers again" {
  var app = app_of(["01", "0x"])
  screen = press(edit app, "<>")
  expect screen.contains("Exceptions went from 2 to 0.") and screen.contains("S1, “a”: 0 of 10")
  expect app.ladder.rows.map(row => row.placement.step.reached) == [1, 1]
  _ = press(edit app, ">")
  expect app.ladder.study.forms == ["b", "a"] and app.cursor.column == 1
}

test "s puts the highest steps first, and speakers who can't be placed last" {
  var app = app_of(["???", "000", "1x0", "111", "110", "000"])
  expect press(edit app, "js").contains("S2, “a”")
  expect app.ladder.study.speakers == ["S4", "S5", "S3", "S2", "S6", "S1"]
}

test "r finds the staircase, and u puts the table back" {
  rows: List<Str> = ["001", "111", "000", "x01"]
  var app = app_of(rows)
  expect press(edit app, "r").contains("Exceptions went from 2 to 0.")
  expect app.ladder.study.forms == ["c", "a", "b"]
  expect app.ladder.study.speakers == ["S2", "S4", "S1", "S3"] and app.speaker() == "S2"
  expect press(edit app, "r").contains("no better order")
  _ = press(edit app, "u")
  expect app.ladder.study == study_of(rows)
}

test "r keeps the researcher's order when no other is better" {
  var app = app_of(["11", "?1", "0?"])
  _ = press(edit app, "r")
  expect app.ladder.study.forms == ["a", "b"]
}

// These speakers put c before e, e before b and d, and b before a.
test "r finds a ladder with no exceptions, though each speaker shows just one link of it" {
  var app = app_of(["0x???", "?1?1?", "?x?x1", "?0???", "??x?0"])
  expect press(edit app, "r").contains("0 exceptions in 10 known cells")
}

test "r leaves the forms alone while there are no speakers" {
  var app = App.new(Study.new())
  expect press(edit app, "finnit\rfbe like\rr").contains("no better order")
  expect app.ladder.study.forms == ["innit", "be like"]
}

test "r sorts the speakers for the order of forms that it ends on" (rows: List<[Mark; 5]>) {
  var app = App.new(study_with(grid_of(rows)))
  _ = press(edit app, "r")
  expect app.ladder.value.with_speakers_sorted() == app.ladder.study
}

test "r never adds exceptions, and leaves no move that would remove one" (rows: List<[Mark; 5]>) {
  var app = App.new(study_with(grid_of(rows)))
  before = app.ladder.value.exceptions()
  _ = press(edit app, "r")
  expect app.ladder.value.exceptions() <= before
  grid = app.ladder.value.grid()
  expect ordering.improve(grid, ordering.as_given(grid)) == ordering.as_given(grid)
}

test "however the table is rearranged, each cell shows its own count" (choices: List<u8>) {
  var study = study_of(["000", "000", "000"])
  for row, speaker in copy study.speakers {
    for column, form in copy study.forms {
      study.set_count(speaker, form, Count { uses: (row * 3 + column) * 4 % 9, chances: 8 })
    }
  }

  var app = App.new(study)
  keys = choices.first_items(20).map(choice => "{Char("hjkl<>rsu"[Int(choice) % 9])}").join("")
  lines = press(edit app, "v{keys}").lines().map(line => "{line}")
  forms = (lines.first_where(line => line.starts_with("Speaker")) else "").words()
    .list()[3..]
    .map(form => "{form}")
  expect forms.sorted() == ["a", "b", "c"]
  for speaker in study.speakers {
    line = lines.first_where(line => line.starts_with("{speaker} ")) else ""
    shown = line.replace("┃", " ")
      .words()
      .filter(word => word.has('/'))
      .map(word => "{word.trim_chars(ascii_set("[]"))}")
    expect shown == forms.map(form => "{study.count(speaker, form)?.uses else -1}/8")
  }
}
