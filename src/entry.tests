// Typing in and confirming edits on the Table page.
import extra/term_ui as ui
import ./app { App }
import ./helpers/keyboard { backspace, delete_key, erase_line, escape }
import ./helpers/session { app_of, press, render }
import ./helpers/studies { study_of }

test "a study is entered from nothing, and each count moves on to the next cell" {
  var app = App.new(Study.new())
  expect press(edit app, "\r1{backspace}").contains("Press f to add a speech form.")
  expect press(edit app, "finnit\rfbe like\r").contains("Press n to add a speaker.")
  _ = press(edit app, "n\rnF40\rk9/10\r3 10\r0/2\r")
  study = app.ladder.study
  expect study.speakers == ["S1", "F40"] and study.forms == ["innit", "be like"]
  expect study.count("S1", "be like") == Count { uses: 3, chances: 10 }
  expect app.ladder.rows.map(row => row.marks) == [[:used, :variable], [:unknown, :unknown]]
}

test "an answer that's refused changes nothing, and stays to be corrected" {
  var app = app_of(["10"])
  expect press(edit app, "12/1\r").contains("There can't be more uses than chances.")
  expect app.ladder.study == study_of(["10"])
  expect not press(edit app, "5\r").contains("There can't be")
  expect app.ladder.study.count("S1", "a") == Count { uses: 12, chances: 15 }
  expect press(edit app, "fa\r").contains("“a” is already in the table.")
  expect press(edit app, "{escape}nS1\r").contains("“S1” is already in the table.")
}

test "Enter edits a count, Esc leaves it alone and Delete clears it" {
  var app = app_of(["10"])
  expect press(edit app, "\r").contains("S1, a, uses/chances: 10/10")
  _ = press(edit app, "0{escape}")
  expect app.prompt is none and app.ladder.study == study_of(["10"])
  expect press(edit app, delete_key).contains("Cleared 10/10.")
  expect app.ladder.study == study_of(["?0"])
}

test "a code that's already used isn't suggested" {
  var app = app_of(["1"])
  _ = press(edit app, "nS3\rn\r")
  expect app.ladder.study.speakers == ["S1", "S3", "S4"]
}

test "a speaker or a form is renamed, and keeps its counts" {
  var app = app_of(["10", "x?"])
  expect press(edit app, "jN0\rFh\r").contains("S20, “ah”: 5 of 10")
  expect press(edit app, "F{erase_line}b\r").contains("“b” is already in the table.")
}

test "N, F, d and D act on the cursor's speaker or form, wherever it has been moved to" {
  var app = app_of(["000", "1x0", "?11"])
  _ = press(edit app, "s>kN{erase_line}me\rF{erase_line}it\r")
  expect app.ladder.study.speakers == ["S3", "me", "S1"]
    and app.ladder.study.forms == ["b", "it", "c"]
  expect app.ladder.study.count("me", "it") == Count { uses: 10, chances: 10 }
  _ = press(edit app, "dyDy")
  expect app.ladder.study.speakers == ["S3", "S1"] and app.ladder.study.forms == ["b", "c"]
  expect app.ladder.value.grid() == [[:used, :used], [:absent, :absent]]
}

test "a removal has to be confirmed, and leaves the cursor in the table" {
  var app = app_of(["10", "x?"])
  expect press(edit app, "jld").contains("Remove “S2” and its counts?")
  expect press(edit app, "\r{escape}Dn").contains("2 speakers, 2 forms")
  expect press(edit app, "dyDy").contains("S1, “a”") and app.ladder.study == study_of(["1"])
  expect press(edit app, "dyDydyDy").contains("0 speakers, 0 forms")
}

test "new cutoffs change the marks, and not the counts" {
  var app = app_of(["1x0"])
  expect press(edit app, "t").contains("used from %: 5 10 90")
  expect press(edit app, "{erase_line}5 0 50\r").contains("used, 50% or more")
  expect app.ladder.rows[0].marks == [:used, :used, :absent]
  expect press(edit app, "t{erase_line}11 0 50\r").contains("Nothing is known yet.")
  expect app.ladder.study.counts == study_of(["1x0"]).counts
}

test "the cutoffs can be seen as they're typed on a narrow screen" {
  var app = app_of(["1x0"]), session = ui.Session.new((50, 24))
  session.send_keys("t{erase_line}7 15 85", uses_alt: false)
  expect render(edit session, edit app).text().contains("7 15 85")
}
