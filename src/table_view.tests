// The Table page. screen.tests compares it with a slow model.
import ./helpers/keyboard { end_key, erase_line, escape, left_arrow, page_down }
import ./helpers/session { app_of, press }
import ./helpers/studies { study_of }
import ./marks { Count }

fn drawn(study: Study, size: (Int, Int)) -> List<Text> {
  var frame = Frame.new(size)
  draw(edit frame, App.new(study))
  frame.text().lines().map(line => "{line.trim_end()}")
}

test "the table shows each step's edge, the exceptions, the ties and what's unknown" {
  var study = study_of(["11x0", "1011", "1??0", "0000", "????"])
  study.set_count("S3", "b", Count { uses: 0, chances: 4 })
  expect drawn(study, (45, 7))[1..] == [
    "Speaker  Step Exc.    a     b     c     d",
    "S1         3          ●     ●     ◐  ┃  ○",
    "S2         4    1     ●    [○]    ●     ●  ┃",
    "S3         1~         ●  ┃  ?     ·     ○",
    "S4         0       ┃  ○     ○     ○     ○",
    "S5         ?          ·     ·     ·     ·",
  ]
}

test "a long name takes two lines, and is then cut" {
  expect heading_lines("innit", 7) == ["innit"]
  expect heading_lines("glottal stop", 7) == ["glottal", "stop"]
  expect heading_lines("man as a pronoun", 7) == ["man as", "a pron…"]
  expect heading_lines("was levelling", 7) == ["was", "levell…"]
  expect heading_lines("th-fronting", 8) == ["th-", "fronting"]
  expect heading_lines("monophthong", 7) == ["monopht", "hong"]
  expect heading_lines("ら抜き言葉", 5) == ["ら抜", "き言…"]
}

test "any name fits its column" (form: Text, extra_width: u8) {
  width = min_cell_width + extra_width % 8
  lines = heading_lines(form, width)
  expect lines.size <= header_rows and lines.all(line => tui.display_width(line) <= width)
}

test "a count that the screen's edge cuts short doesn't read as another count" {
  var study = study_of(["1"])
  study.set_count("S1", "a", Count { uses: 10, chances: 1200 })
  var app = App.new(study), frame = Frame.new((each(20..40), 3))
  app.shows_counts = true
  draw(edit frame, app)
  shown = frame.text().lines()[2].replace("┃", " ").words().get(2) else ""
  expect shown is "" | "10/1200" or shown.ends_with("…")
}

test "12 exceptions don't show as 1 at the screen's edge" {
  var study = study_of(["10".repeat(12) + "1"])
  study.rename_speaker(0, "Hackney-F-1984-01")
  expect drawn(study, (25, 3))[2] == "Hackney-F-1984-…    1~  …"
}

// Words and numbers, apart from the arrows and the bars.
fn drawn_words(study: Study, columns: Int) -> List<Text> {
  drawn(study, (columns, 4))
    .flat_map(line => line.words().map(word => "{word}"))
    .filter(word => word is not "‹" | "›" | "┃")
}

test "at any width, all that's drawn is whole or ends in an ellipsis" {
  var study = study_of(List.filled(12, "1111111111110101010101010x"[..]))
  study.rename_speaker(0, each("S1", "Hackney-F-1984"))
  study.rename_form(0, "innit")
  whole = drawn_words(study, 400)
  for word in drawn_words(study, each(0..60)) { expect whole.has(word) or word.ends_with("…") }
}

test "the fit counts only the known cells" {
  var app = app_of(["101", "1??"])
  expect press(edit app, "")
    .contains("2 speakers, 3 forms. 1 exception in 4 known cells: a fit of 75.0%.")
}

test "the cell under the cursor is explained, and the cursor stops at the edges" {
  var study = study_of(["101", "x??"])
  study.set_count("S2", "b", Count { uses: 0, chances: 2 })
  var app = App.new(study)
  expect press(edit app, "kh").contains("S1, “a”: 10 of 10 (100.0%), used.")
  expect press(edit app, "").contains("Step 1 of 3, with 1 exception. It ties with step 3.")
  expect press(edit app, "lllll").contains("used where absent is expected.")
  expect press(edit app, "jjj").contains("S2, “c”: not asked.")
  expect press(edit app, left_arrow).contains("S2, “b”: 0 of 2, too few chances to tell.")
}

test "a percentage is rounded down, and the legend and the questions count chances alike" {
  var study = study_of(["?"])
  study.set_count("S1", "a", Count { uses: 21, chances: 209 })
  var app = App.new(study)
  expect press(edit app, "").contains("21 of 209 (10.0%), variable.")
  expect press(edit app, "t{erase_line}1000 10 90\r").contains("under 1,000 chances")
  expect press(edit app, "\t\t").contains("791 chances")
  expect press(edit app, "{escape}t{erase_line}1 10 90\r").contains("under 1 chance ")
}

test "v shows the counts, and never cuts one short" {
  var study = study_of(["101"])
  study.set_count("S1", "a", Count { uses: 123_456_789, chances: 123_456_790 })
  var app = App.new(study)
  expect not press(edit app, "").contains("123456789/123456790")
  expect press(edit app, "v").contains("123456789/123456790")
  expect press(edit app, "ll").contains("[10/10]")
}

test "a large table scrolls to the cursor" {
  var app = app_of(List.filled(40, "11111111110000000000"[..]))
  expect press(edit app, "").contains("›") and not press(edit app, "").contains("S40 ")
  screen = press(edit app, end_key + page_down.repeat(4))
  expect screen.contains("S40 ") and screen.contains("–40 of 40") and screen.contains("S40, “t”")
  expect screen.contains("‹") and not screen.contains("›")
}
