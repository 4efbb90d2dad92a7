// A Session runs the view with no terminal.
import random
import ./helpers/session { app_of, do_one_step, press, render, unwrapped }
import ./helpers/studies { grid_of, study_of, study_with }
import ./marks { Count, Mark }
import ./ordering
import ./study { Study }

test "the fit counts only the known cells" {
  var app = app_of(["101", "1??"])
  expect press(edit app, "")
    .contains("2 speakers, 3 forms. 1 exception in 4 known cells: a fit of 75.0%.")
}

test "the cell under the cursor is explained, and the cursor stops at the edges" {
  var study = study_of(["101", "x??"])
  study.set_count("S2", "b", Count { uses: 0, chances: 2 })
  var app = App.new(study)
  expect press(edit app, "kh").contains("S1, “a”: 10 of 10 (100.0%), used.")
  expect press(edit app, "").contains("Step 1 of 3, with 1 exception. It ties with step 3.")
  expect press(edit app, "lllll").contains("used where absent is expected.")
  expect press(edit app, "jjj").contains("S2, “c”: not asked.")
  expect press(edit app, "\x1b[D").contains("S2, “b”: 0 of 2, too few chances to tell.")
}

test "a percentage is rounded down, and the legend and the questions count chances alike" {
  var study = study_of(["?"])
  study.set_count("S1", "a", Count { uses: 21, chances: 209 })
  var app = App.new(study)
  expect press(edit app, "").contains("21 of 209 (10.0%), variable.")
  expect press(edit app, "t\x151000 10 90\r").contains("under 1,000 chances")
  expect press(edit app, "\t\t").contains("791 chances")
  expect press(edit app, "\x1bt\x151 10 90\r").contains("under 1 chance ")
}

test "v shows the counts, and never cuts one short" {
  var study = study_of(["101"])
  study.set_count("S1", "a", Count { uses: 123_456_789, chances: 123_456_790 })
  var app = App.new(study)
  expect not press(edit app, "").contains("123456789/123456790")
  expect press(edit app, "v").contains("123456789/123456790")
  expect press(edit app, "ll").contains("[10/10]")
}

test "a large table scrolls to the cursor" {
  var app = app_of(List.filled(40, "11111111110000000000"[..]))
  expect press(edit app, "").contains("›") and not press(edit app, "").contains("S40 ")
  screen = press(edit app, "\x1b[F" + "\x1b[6~".repeat(4))
  expect screen.contains("S40 ") and screen.contains("–40 of 40") and screen.contains("S40, “t”")
  expect screen.contains("‹") and not screen.contains("›")
}

test "a screen of any size can be drawn" (columns: u8, rows: u8) {
  var app = app_of(["1x0?", "0101"]), session = ui.Session.new((Int(columns), Int(rows)))
  _ = render(edit session, edit app)
}

test "a study is entered from nothing, and each count moves on to the next cell" {
  var app = App.new(Study.new())
  expect press(edit app, "\r1\x7f").contains("Press f to add a speech form.")
  expect press(edit app, "finnit\rfbe like\r").contains("Press n to add a speaker.")
  _ = press(edit app, "n\rnF40\rk9/10\r3 10\r0/2\r")
  study = app.ladder.study
  expect study.speakers == ["S1", "F40"] and study.forms == ["innit", "be like"]
  expect study.count("S1", "be like") == Count { uses: 3, chances: 10 }
  expect app.ladder.rows.map(row => row.marks) == [[:used, :variable], [:unknown, :unknown]]
}

test "an answer that's refused changes nothing, and stays to be corrected" {
  var app = app_of(["10"])
  expect press(edit app, "12/1\r").contains("There can't be more uses than chances.")
  expect app.ladder.study == study_of(["10"])
  expect not press(edit app, "5\r").contains("There can't be")
  expect app.ladder.study.count("S1", "a") == Count { uses: 12, chances: 15 }
  expect press(edit app, "fa\r").contains("“a” is already in the table.")
  expect press(edit app, "\x1bnS1\r").contains("“S1” is already in the table.")
}

test "Enter edits a count, Esc leaves it alone and Delete clears it" {
  var app = app_of(["10"])
  expect press(edit app, "\r").contains("S1, a, uses/chances: 10/10")
  _ = press(edit app, "0\x1b")
  expect app.prompt is none and app.ladder.study == study_of(["10"])
  expect press(edit app, "\x1b[3~").contains("Cleared 10/10.")
  expect app.ladder.study == study_of(["?0"])
}

test "a code that's already used isn't suggested" {
  var app = app_of(["1"])
  _ = press(edit app, "nS3\rn\r")
  expect app.ladder.study.speakers == ["S1", "S3", "S4"]
}

test "a speaker or a form is renamed, and keeps its counts" {
  var app = app_of(["10", "x?"])
  expect press(edit app, "jN0\rFh\r").contains("S20, “ah”: 5 of 10")
  expect press(edit app, "F\x15b\r").contains("“b” is already in the table.")
}

test "N, F, d and D act on the cursor's speaker or form, wherever it has been moved to" {
  var app = app_of(["000", "1x0", "?11"])
  _ = press(edit app, "s>kN\x15me\rF\x15it\r")
  expect app.ladder.study.speakers == ["S3", "me", "S1"]
    and app.ladder.study.forms == ["b", "it", "c"]
  expect app.ladder.study.count("me", "it") == Count { uses: 10, chances: 10 }
  _ = press(edit app, "dyDy")
  expect app.ladder.study.speakers == ["S3", "S1"] and app.ladder.study.forms == ["b", "c"]
  expect app.ladder.value.grid() == [[:used, :used], [:absent, :absent]]
}

test "a removal has to be confirmed, and leaves the cursor in the table" {
  var app = app_of(["10", "x?"])
  expect press(edit app, "jld").contains("Remove “S2” and its counts?")
  expect press(edit app, "\r\x1bDn").contains("2 speakers, 2 forms")
  expect press(edit app, "dyDy").contains("S1, “a”") and app.ladder.study == study_of(["1"])
  expect press(edit app, "dyDydyDy").contains("0 speakers, 0 forms")
}

test "new cutoffs change the marks, and not the counts" {
  var app = app_of(["1x0"])
  expect press(edit app, "t").contains("used from %: 5 10 90")
  expect press(edit app, "\x155 0 50\r").contains("used, 50% or more")
  expect app.ladder.rows[0].marks == [:used, :used, :absent]
  expect press(edit app, "t\x1511 0 50\r").contains("Nothing is known yet.")
  expect app.ladder.study.counts == study_of(["1x0"]).counts
}

test "the cutoffs can be seen as they're typed on a narrow screen" {
  var app = app_of(["1x0"]), session = ui.Session.new((50, 24))
  session.send_keys("t\x157 15 85", uses_alt: false)
  expect render(edit session, edit app).text().contains("7 15 85")
}

test "u takes back one change at a time, and returns to its cell" {
  var app = app_of(["10", "x?"])
  _ = press(edit app, "0/9\r\r\rdy")  // The second count is entered as it was, which is no change.
  expect press(edit app, "u").contains("S2, “a”") and app.ladder.rows.size == 2
  expect press(edit app, "u").contains("S1, “a”") and app.ladder.study == study_of(["10", "x?"])
  expect press(edit app, "u").contains("There's nothing to undo.")
}

test "u goes back 1,000 changes, and no further" {
  var app = app_of(["1"])
  for chances in 1..=1002 {
    app.ask(:count("S1", "a"), "0/{chances}")
    app.submit_entry()
  }

  for chances in reverse 2..1002 {
    app.retrace(:undo)
    expect app.ladder.study.count("S1", "a") == Count { uses: 0, chances }
  }

  expect press(edit app, "u").contains("There's nothing to undo.")
  expect app.ladder.study.count("S1", "a") == Count { uses: 0, chances: 2 }

  for chances in 3..=1002 {
    app.retrace(:redo)
    expect app.ladder.study.count("S1", "a") == Count { uses: 0, chances }
  }
}

test "U returns to the change's cell, and is just a letter at a prompt" {
  var app = app_of(["10", "x?"])
  expect press(edit app, "l3/7\rujhU").contains("S1, “b”: 3 of 7")
  expect press(edit app, "unU").contains("code: U") and app.ladder.study == study_of(["10", "x?"])
  expect unwrapped(press(edit app, "\x1b?")).contains("u U undo a change, or bring back")
}

// The last four are entries that change nothing, or that are refused.
const entries: [Str] = [
  "3/7\r", "0/1\r", "\x1b[3~", "n\r", "fz\r\x1b", "N2\r\x1b", "F2\r\x1b", "dy", "Dy", "r", "s", ">",
  "t\x151 0 50\r", "\t\t\r0/0\r\x1b\x1b", "\r\r\x1b", "t\r", "N\r\x1b", "9/1\r\x1b",
]

// The model is every version of the study in a line, and a position on that line.
test "on every page, u and U go back and forth through the changes, and say so" (seed: u32) {
  var rng = random.new(seed)
  var app = app_of(["1x0?", "01?1", "??10"])
  var versions: List<Study> = [app.ladder.study], position = 0
  for _ in 0..25 {
    if rng.chance(0.4) {
      revision = app.revision
      _ = press(edit app, "\x1b{entries[rng.below(entries.size)]}\x1b")
      if app.revision == revision { continue }
      position += 1
      versions = versions[..position] + [app.ladder.study]
      continue
    }

    (key, wanted, done, refused) = if rng.chance(0.5) {
      ("u", position - 1, "Undid the last change. U brings it back.", "There's nothing to undo.")
    } else {
      ("U", position + 1, "Brought the change back.", "There's nothing to bring back.")
    }

    screen = press(edit app, "\x1b{"\t".repeat(rng.below(Page.all.size))}{key}")
    is_possible = 0 <= wanted < versions.size
    if is_possible { position = wanted }
    expect screen.contains(if is_possible { done } else { refused })
    expect app.ladder.study == versions[position]
  }
}

test "moving a form takes its counts and the cursor along, and places the speakers again" {
  var app = app_of(["01", "0x"])
  screen = press(edit app, "<>")
  expect screen.contains("Exceptions went from 2 to 0.") and screen.contains("S1, “a”: 0 of 10")
  expect app.ladder.rows.map(row => row.placement.step.reached) == [1, 1]
  _ = press(edit app, ">")
  expect app.ladder.study.forms == ["b", "a"] and app.cursor.column == 1
}

test "s puts the highest steps first, and speakers who can't be placed last" {
  var app = app_of(["???", "000", "1x0", "111", "110", "000"])
  expect press(edit app, "js").contains("S2, “a”")
  expect app.ladder.study.speakers == ["S4", "S5", "S3", "S2", "S6", "S1"]
}

test "r finds the staircase, and u puts the table back" {
  rows: List<Str> = ["001", "111", "000", "x01"]
  var app = app_of(rows)
  expect press(edit app, "r").contains("Exceptions went from 2 to 0.")
  expect app.ladder.study.forms == ["c", "a", "b"]
  expect app.ladder.study.speakers == ["S2", "S4", "S1", "S3"] and app.speaker() == "S2"
  expect press(edit app, "r").contains("no better order")
  _ = press(edit app, "u")
  expect app.ladder.study == study_of(rows)
}

test "r keeps the researcher's order when no other is better" {
  var app = app_of(["11", "?1", "0?"])
  _ = press(edit app, "r")
  expect app.ladder.study.forms == ["a", "b"]
}

// These speakers put c before e, e before b and d, and b before a.
test "r finds a ladder with no exceptions, though each speaker shows just one link of it" {
  var app = app_of(["0x???", "?1?1?", "?x?x1", "?0???", "??x?0"])
  expect press(edit app, "r").contains("0 exceptions in 10 known cells")
}

test "r leaves the forms alone while there are no speakers" {
  var app = App.new(Study.new())
  expect press(edit app, "finnit\rfbe like\rr").contains("no better order")
  expect app.ladder.study.forms == ["innit", "be like"]
}

test "r sorts the speakers for the order of forms that it ends on" (rows: List<[Mark; 5]>) {
  var app = App.new(study_with(grid_of(rows)))
  _ = press(edit app, "r")
  expect app.ladder.value.with_speakers_sorted() == app.ladder.study
}

test "r never adds exceptions, and leaves no move that would remove one" (rows: List<[Mark; 5]>) {
  var app = App.new(study_with(grid_of(rows)))
  before = app.ladder.value.exceptions()
  _ = press(edit app, "r")
  expect app.ladder.value.exceptions() <= before
  grid = app.ladder.value.grid()
  expect ordering.improve(grid, ordering.as_given(grid)) == ordering.as_given(grid)
}

const letters_and_arrows: [(Str, Str)] = [
  ("h", "\x1b[D"),
  ("j", "\x1b[B"),
  ("k", "\x1b[A"),
  ("l", "\x1b[C"),
]

// The screen is too low for the whole of any page, and the moves run into both ends of each.
test "h, j, k and l do just what the arrows do, on every page" {
  var by_letter = app_of(List.filled(each(0, 1, 9), "1?0"[..]))
  by_letter.open(each(Page.all))
  var by_arrow = copy by_letter
  var letter_session = ui.Session.new((80, 14)), arrow_session = ui.Session.new((80, 14))
  for move in "kjljjk{"j".repeat(20)}lllh{"k".repeat(20)}hhj".chars {
    (letter, arrow) =
      letters_and_arrows.first_where(keys => keys.0 == "{move}") else panic("it's one")
    letter_session.send_keys(letter, uses_alt: false)
    arrow_session.send_keys(arrow, uses_alt: false)
    expect render(edit letter_session, edit by_letter).runs()
      == render(edit arrow_session, edit by_arrow).runs()
  }
}

// Whole commands, so that a short list of them gets past the prompts.
const commands: [Str] = [
  "j", "k", "h", "l", "\x1b[B", "\r", "\x1b", "\t", "?", "v", "r", "s", "<", ">", "u", "U", "n\r",
  "fz\r", "N2\r", "F2\r", "dy", "Dy", "0/9\r", "4/9\r", "9/9\r", "0/1\r", "\x1b[3~",
  "t\x151 0 50\r", "o",
]

test "no keys break the screen or take the cursor off the table" (
  choices: List<u8>,
  columns: u8,
  rows: u8,
) {
  var app = app_of(["1x0?", "0101", "??10"])
  var session = ui.Session.new((Int(columns) % 100, Int(rows) % 40))
  for choice in choices.first_items(30) {
    session.send_keys(commands[Int(choice) % commands.size], uses_alt: false)
    do_one_step(edit app)
    _ = render(edit session, edit app)
    expect (app.speaker() is none) == app.ladder.study.speakers.is_empty()
    expect (app.form() is none) == app.ladder.study.forms.is_empty()
  }
}

test "every key works on every page, however few speakers and forms there are" {
  var app = App.new(Study.new())
  for form in ["a", "b", "c"].first_items(each(0..=3)) { _ = press(edit app, "f{form}\r") }
  _ = press(edit app, "n\r".repeat(each(0..=2)) + "\t".repeat(each(0..Page.all.size)))
  expect press(edit app, each(commands)).contains("Who Says It")
}

test "however the table is rearranged, each cell shows its own count" (choices: List<u8>) {
  var study = study_of(["000", "000", "000"])
  for row, speaker in copy study.speakers {
    for column, form in copy study.forms {
      study.set_count(speaker, form, Count { uses: (row * 3 + column) * 4 % 9, chances: 8 })
    }
  }

  var app = App.new(study)
  keys = choices.first_items(20).map(choice => "{Char("hjkl<>rsu"[Int(choice) % 9])}").join("")
  lines = press(edit app, "v{keys}").lines().map(line => "{line}")
  forms = (lines.first_where(line => line.starts_with("Speaker")) else "").words()
    .list()[3..]
    .map(form => "{form}")
  expect forms.sorted() == ["a", "b", "c"]
  for speaker in study.speakers {
    line = lines.first_where(line => line.starts_with("{speaker} ")) else ""
    shown = line.replace("┃", " ")
      .words()
      .filter(word => word.has('/'))
      .map(word => "{word.trim_chars(ascii_set("[]"))}")
    expect shown == forms.map(form => "{study.count(speaker, form)?.uses else -1}/8")
  }
}
