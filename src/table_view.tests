import ./helpers/studies { study_of }
import ./marks { Count }

fn drawn(study: Study, size: (Int, Int)) -> List<Text> {
  var frame = Frame.new(size)
  draw(edit frame, App.new(study))
  frame.text().lines().map(line => "{line.trim_end()}")
}

test "the table shows each step's edge, the exceptions, the ties and what's unknown" {
  var study = study_of(["11x0", "1011", "1??0", "0000", "????"])
  study.set_count("S3", "b", Count { uses: 0, chances: 4 })
  expect drawn(study, (45, 7))[1..] == [
    "Speaker  Step Exc.    a     b     c     d",
    "S1         3          ●     ●     ◐  ┃  ○",
    "S2         4    1     ●    [○]    ●     ●  ┃",
    "S3         1~         ●  ┃  ?     ·     ○",
    "S4         0       ┃  ○     ○     ○     ○",
    "S5         ?          ·     ·     ·     ·",
  ]
}

test "a long name takes two lines, and is then cut" {
  expect heading_lines("innit", 7) == ["innit"]
  expect heading_lines("glottal stop", 7) == ["glottal", "stop"]
  expect heading_lines("man as a pronoun", 7) == ["man as", "a pron…"]
  expect heading_lines("was levelling", 7) == ["was", "levell…"]
  expect heading_lines("th-fronting", 8) == ["th-", "fronting"]
  expect heading_lines("monophthong", 7) == ["monopht", "hong"]
  expect heading_lines("ら抜き言葉", 5) == ["ら抜", "き言…"]
}

test "any name fits its column" (form: Text, extra_width: u8) {
  width = min_cell_width + extra_width % 8
  lines = heading_lines(form, width)
  expect lines.size <= header_rows and lines.all(line => tui.display_width(line) <= width)
}

test "a count that the screen's edge cuts short doesn't read as another count" {
  var study = study_of(["1"])
  study.set_count("S1", "a", Count { uses: 10, chances: 1200 })
  var app = App.new(study), frame = Frame.new((each(20..40), 3))
  app.shows_counts = true
  draw(edit frame, app)
  shown = frame.text().lines()[2].replace("┃", " ").words().get(2) else ""
  expect shown is "" | "10/1200" or shown.ends_with("…")
}

test "12 exceptions don't show as 1 at the screen's edge" {
  var study = study_of(["10".repeat(12) + "1"])
  study.rename_speaker(0, "Hackney-F-1984-01")
  expect drawn(study, (25, 3))[2] == "Hackney-F-1984-…    1~  …"
}

// Words and numbers, apart from the arrows and the bars.
fn drawn_words(study: Study, columns: Int) -> List<Text> {
  drawn(study, (columns, 4))
    .flat_map(line => line.words().map(word => "{word}"))
    .filter(word => word is not "‹" | "›" | "┃")
}

test "at any width, all that's drawn is whole or ends in an ellipsis" {
  var study = study_of(List.filled(12, "1111111111110101010101010x"[..]))
  study.rename_speaker(0, each("S1", "Hackney-F-1984"))
  study.rename_form(0, "innit")
  whole = drawn_words(study, 400)
  for word in drawn_words(study, each(0..60)) { expect whole.has(word) or word.ends_with("…") }
}
