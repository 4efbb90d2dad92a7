// A Session runs the view with no terminal.
import random
import system { FakeDisk }
import ./helpers/session { app_of, do_one_step, finish_job, press, render, unwrapped }
import ./helpers/studies {
  grid_of, ladder_grid, partly_asked_study, study_of, study_with, unfinished_study,
}
import ./job { Job }
import ./marks { Count, Mark }
import ./ordering
import ./questions { Listing }
import ./shuffles { Comparison }
import ./study { CellCounts, Study }

test "the fit counts only the known cells" {
  var app = app_of(["101", "1??"])
  expect press(edit app, "")
    .contains("2 speakers, 3 forms. 1 exception in 4 known cells: a fit of 75.0%.")
}

test "the cell under the cursor is explained, and the cursor stops at the edges" {
  var study = study_of(["101", "x??"])
  study.set_count("S2", "b", Count { uses: 0, chances: 2 })
  var app = App.new(study)
  expect press(edit app, "kh").contains("S1, “a”: 10 of 10 (100.0%), used.")
  expect press(edit app, "").contains("Step 1 of 3, with 1 exception. It ties with step 3.")
  expect press(edit app, "lllll").contains("used where absent is expected.")
  expect press(edit app, "jjj").contains("S2, “c”: not asked.")
  expect press(edit app, "\x1b[D").contains("S2, “b”: 0 of 2, too few chances to tell.")
}

test "a percentage is rounded down, and the legend and the questions count chances alike" {
  var study = study_of(["?"])
  study.set_count("S1", "a", Count { uses: 21, chances: 209 })
  var app = App.new(study)
  expect press(edit app, "").contains("21 of 209 (10.0%), variable.")
  expect press(edit app, "t\x151000 10 90\r").contains("under 1,000 chances")
  expect press(edit app, "\t\t").contains("791 chances")
  expect press(edit app, "\x1bt\x151 10 90\r").contains("under 1 chance ")
}

test "v shows the counts, and never cuts one short" {
  var study = study_of(["101"])
  study.set_count("S1", "a", Count { uses: 123_456_789, chances: 123_456_790 })
  var app = App.new(study)
  expect not press(edit app, "").contains("123456789/123456790")
  expect press(edit app, "v").contains("123456789/123456790")
  expect press(edit app, "ll").contains("[10/10]")
}

test "a large table scrolls to the cursor" {
  var app = app_of(List.filled(40, "11111111110000000000"[..]))
  expect press(edit app, "").contains("›") and not press(edit app, "").contains("S40 ")
  screen = press(edit app, "\x1b[F" + "\x1b[6~".repeat(4))
  expect screen.contains("S40 ") and screen.contains("–40 of 40") and screen.contains("S40, “t”")
  expect screen.contains("‹") and not screen.contains("›")
}

test "a screen of any size can be drawn" (columns: u8, rows: u8) {
  var app = app_of(["1x0?", "0101"]), session = ui.Session.new((Int(columns), Int(rows)))
  _ = render(edit session, edit app)
}

test "a study is entered from nothing, and each count moves on to the next cell" {
  var app = App.new(Study.new())
  expect press(edit app, "\r1\x7f").contains("Press f to add a speech form.")
  expect press(edit app, "finnit\rfbe like\r").contains("Press n to add a speaker.")
  _ = press(edit app, "n\rnF40\rk9/10\r3 10\r0/2\r")
  study = app.ladder.study
  expect study.speakers == ["S1", "F40"] and study.forms == ["innit", "be like"]
  expect study.count("S1", "be like") == Count { uses: 3, chances: 10 }
  expect app.ladder.rows.map(row => row.marks) == [[:used, :variable], [:unknown, :unknown]]
}

test "an answer that's refused changes nothing, and stays to be corrected" {
  var app = app_of(["10"])
  expect press(edit app, "12/1\r").contains("There can't be more uses than chances.")
  expect app.ladder.study == study_of(["10"])
  expect not press(edit app, "5\r").contains("There can't be")
  expect app.ladder.study.count("S1", "a") == Count { uses: 12, chances: 15 }
  expect press(edit app, "fa\r").contains("“a” is already in the table.")
  expect press(edit app, "\x1bnS1\r").contains("“S1” is already in the table.")
}

test "Enter edits a count, Esc leaves it alone and Delete clears it" {
  var app = app_of(["10"])
  expect press(edit app, "\r").contains("S1, a, uses/chances: 10/10")
  _ = press(edit app, "0\x1b")
  expect app.prompt is none and app.ladder.study == study_of(["10"])
  expect press(edit app, "\x1b[3~").contains("Cleared 10/10.")
  expect app.ladder.study == study_of(["?0"])
}

test "a code that's already used isn't suggested" {
  var app = app_of(["1"])
  _ = press(edit app, "nS3\rn\r")
  expect app.ladder.study.speakers == ["S1", "S3", "S4"]
}

test "a speaker or a form is renamed, and keeps its counts" {
  var app = app_of(["10", "x?"])
  expect press(edit app, "jN0\rFh\r").contains("S20, “ah”: 5 of 10")
  expect press(edit app, "F\x15b\r").contains("“b” is already in the table.")
}

test "N, F, d and D act on the cursor's speaker or form, wherever it has been moved to" {
  var app = app_of(["000", "1x0", "?11"])
  _ = press(edit app, "s>kN\x15me\rF\x15it\r")
  expect app.ladder.study.speakers == ["S3", "me", "S1"]
    and app.ladder.study.forms == ["b", "it", "c"]
  expect app.ladder.study.count("me", "it") == Count { uses: 10, chances: 10 }
  _ = press(edit app, "dyDy")
  expect app.ladder.study.speakers == ["S3", "S1"] and app.ladder.study.forms == ["b", "c"]
  expect app.ladder.value.grid() == [[:used, :used], [:absent, :absent]]
}

test "a removal has to be confirmed, and leaves the cursor in the table" {
  var app = app_of(["10", "x?"])
  expect press(edit app, "jld").contains("Remove “S2” and its counts?")
  expect press(edit app, "\r\x1bDn").contains("2 speakers, 2 forms")
  expect press(edit app, "dyDy").contains("S1, “a”") and app.ladder.study == study_of(["1"])
  expect press(edit app, "dyDydyDy").contains("0 speakers, 0 forms")
}

test "new cutoffs change the marks, and not the counts" {
  var app = app_of(["1x0"])
  expect press(edit app, "t").contains("used from %: 5 10 90")
  expect press(edit app, "\x155 0 50\r").contains("used, 50% or more")
  expect app.ladder.rows[0].marks == [:used, :used, :absent]
  expect press(edit app, "t\x1511 0 50\r").contains("Nothing is known yet.")
  expect app.ladder.study.counts == study_of(["1x0"]).counts
}

test "the cutoffs can be seen as they're typed on a narrow screen" {
  var app = app_of(["1x0"]), session = ui.Session.new((50, 24))
  session.send_keys("t\x157 15 85", uses_alt: false)
  expect render(edit session, edit app).text().contains("7 15 85")
}

test "u takes back one change at a time, and returns to its cell" {
  var app = app_of(["10", "x?"])
  _ = press(edit app, "0/9\r\r\rdy")  // The second count is entered as it was, which is no change.
  expect press(edit app, "u").contains("S2, “a”") and app.ladder.rows.size == 2
  expect press(edit app, "u").contains("S1, “a”") and app.ladder.study == study_of(["10", "x?"])
  expect press(edit app, "u").contains("There's nothing to undo.")
}

test "u goes back 1,000 changes, and no further" {
  var app = app_of(["1"])
  for chances in 1..=1002 {
    app.ask(:count("S1", "a"), "0/{chances}")
    app.submit_entry()
  }

  for chances in reverse 2..1002 {
    app.retrace(:undo)
    expect app.ladder.study.count("S1", "a") == Count { uses: 0, chances }
  }

  expect press(edit app, "u").contains("There's nothing to undo.")
  expect app.ladder.study.count("S1", "a") == Count { uses: 0, chances: 2 }

  for chances in 3..=1002 {
    app.retrace(:redo)
    expect app.ladder.study.count("S1", "a") == Count { uses: 0, chances }
  }
}

test "U returns to the change's cell, and is just a letter at a prompt" {
  var app = app_of(["10", "x?"])
  expect press(edit app, "l3/7\rujhU").contains("S1, “b”: 3 of 7")
  expect press(edit app, "unU").contains("code: U") and app.ladder.study == study_of(["10", "x?"])
  expect unwrapped(press(edit app, "\x1b?")).contains("u U undo a change, or bring back")
}

// The last four are entries that change nothing, or that are refused.
const entries: [Str] = [
  "3/7\r", "0/1\r", "\x1b[3~", "n\r", "fz\r\x1b", "N2\r\x1b", "F2\r\x1b", "dy", "Dy", "r", "s", ">",
  "t\x151 0 50\r", "\t\t\r0/0\r\x1b\x1b", "\r\r\x1b", "t\r", "N\r\x1b", "9/1\r\x1b",
]

// The model is every version of the study in a line, and a position on that line.
test "on every page, u and U go back and forth through the changes, and say so" (seed: u32) {
  var rng = random.new(seed)
  var app = app_of(["1x0?", "01?1", "??10"])
  var versions: List<Study> = [app.ladder.study], position = 0
  for _ in 0..25 {
    if rng.chance(0.4) {
      revision = app.revision
      _ = press(edit app, "\x1b{entries[rng.below(entries.size)]}\x1b")
      if app.revision == revision { continue }
      position += 1
      versions = versions[..position] + [app.ladder.study]
      continue
    }

    (key, wanted, done, refused) = if rng.chance(0.5) {
      ("u", position - 1, "Undid the last change. U brings it back.", "There's nothing to undo.")
    } else {
      ("U", position + 1, "Brought the change back.", "There's nothing to bring back.")
    }

    screen = press(edit app, "\x1b{"\t".repeat(rng.below(Page.all.size))}{key}")
    is_possible = 0 <= wanted < versions.size
    if is_possible { position = wanted }
    expect screen.contains(if is_possible { done } else { refused })
    expect app.ladder.study == versions[position]
  }
}

test "moving a form takes its counts and the cursor along, and places the speakers again" {
  var app = app_of(["01", "0x"])
  screen = press(edit app, "<>")
  expect screen.contains("Exceptions went from 2 to 0.") and screen.contains("S1, “a”: 0 of 10")
  expect app.ladder.rows.map(row => row.placement.step.reached) == [1, 1]
  _ = press(edit app, ">")
  expect app.ladder.study.forms == ["b", "a"] and app.cursor.column == 1
}

test "s puts the highest steps first, and speakers who can't be placed last" {
  var app = app_of(["???", "000", "1x0", "111", "110", "000"])
  expect press(edit app, "js").contains("S2, “a”")
  expect app.ladder.study.speakers == ["S4", "S5", "S3", "S2", "S6", "S1"]
}

test "r finds the staircase, and u puts the table back" {
  rows: List<Str> = ["001", "111", "000", "x01"]
  var app = app_of(rows)
  expect press(edit app, "r").contains("Exceptions went from 2 to 0.")
  expect app.ladder.study.forms == ["c", "a", "b"]
  expect app.ladder.study.speakers == ["S2", "S4", "S1", "S3"] and app.speaker() == "S2"
  expect press(edit app, "r").contains("no better order")
  _ = press(edit app, "u")
  expect app.ladder.study == study_of(rows)
}

test "r keeps the researcher's order when no other is better" {
  var app = app_of(["11", "?1", "0?"])
  _ = press(edit app, "r")
  expect app.ladder.study.forms == ["a", "b"]
}

// These speakers put c before e, e before b and d, and b before a.
test "r finds a ladder with no exceptions, though each speaker shows just one link of it" {
  var app = app_of(["0x???", "?1?1?", "?x?x1", "?0???", "??x?0"])
  expect press(edit app, "r").contains("0 exceptions in 10 known cells")
}

test "r leaves the forms alone while there are no speakers" {
  var app = App.new(Study.new())
  expect press(edit app, "finnit\rfbe like\rr").contains("no better order")
  expect app.ladder.study.forms == ["innit", "be like"]
}

test "r sorts the speakers for the order of forms that it ends on" (rows: List<[Mark; 5]>) {
  var app = App.new(study_with(grid_of(rows)))
  _ = press(edit app, "r")
  expect app.ladder.value.with_speakers_sorted() == app.ladder.study
}

test "r never adds exceptions, and leaves no move that would remove one" (rows: List<[Mark; 5]>) {
  var app = App.new(study_with(grid_of(rows)))
  before = app.ladder.value.exceptions()
  _ = press(edit app, "r")
  expect app.ladder.value.exceptions() <= before
  grid = app.ladder.value.grid()
  expect ordering.improve(grid, ordering.as_given(grid)) == ordering.as_given(grid)
}

test "the shuffles judge the displayed order, and say when there's a better one" {
  var app = app_of(["1111", "0111", "0011", "0001", "0000"].flat_map(row => [row, row, row]))
  _ = press(edit app, "\t")
  backward = finish_job(edit app)
  expect backward.contains("This order has 12 exceptions.") and backward.contains("could well")
  expect backward.contains("The search finds an order with 0.")

  _ = press(edit app, "r")
  forward = finish_job(edit app)
  expect forward.contains("0 of 999 fit as well or better: p = 0.001.")
  expect forward.contains("would seldom") and not forward.contains("The search finds")
}

// Starting from the displayed order, r now and then does better than the shuffles' search.
fn app_that_beats_the_search() -> App {
  var rng = random.new(5)
  for _ in 0..300 {
    var study = study_with(ladder_grid(edit rng, 6, 5, noise: 1.0, unknown: 0.2))
    study.order_forms([4, 2, 0, 3, 1])
    var app = App.new(study)
    app.rearrange()
    if app.ladder.value.exceptions() < Comparison.new(study, :by_form).real { return app }
  }

  panic("one of these tables beats the search")
}

test "an order that beats the search is judged as the search's" {
  var app = app_that_beats_the_search()
  _ = press(edit app, "\t")
  screen = finish_job(edit app)
  comparison = app.shuffling.comparison else panic("the shuffles have run")
  as_good = comparison.shuffled.count(exceptions => exceptions <= comparison.real)
  expect screen.contains("This order has {app.ladder.value.exceptions()} exceptions.")
  expect screen.contains("It's counted as {comparison.real},")
  expect screen.contains(
    "{as_good} of 999 fit as well or better: p = 0.{(as_good + 1).zero_pad(3)}."
  )
}

// Half of the speakers use both forms, and half neither. The exact p is 1 in 6, 20 or 252.
test "each of the three verdicts is given to a study whose p is known" {
  (half, verdict) = each(
    (2, "Chance alone could well make a ladder this good."),
    (3, "Too close to 0.05 to call from 999 shuffles."),
    (5, "Chance alone would seldom make a ladder this good."),
  )
  var app = app_of(List.filled(half, "11"[..]) + List.filled(half, "00"[..]))
  _ = press(edit app, "\t")
  expect finish_job(edit app).contains(verdict)
}

test "recoding a speaker leaves the shuffles page just as it was" {
  var app = app_of(["11", "11", "11", "00", "00", "00"])
  _ = press(edit app, "\t")
  before = finish_job(edit app)
  for keys in ["N\x15S7\r", "jjjN\x15S0\r"] {
    _ = press(edit app, "\x1b{keys}\t")
    expect finish_job(edit app) == before
  }

  expect app.ladder.study.speakers == ["S7", "S2", "S3", "S0", "S5", "S6"]
}

test "the shuffles start again when a count changes" {
  var app = app_of(["11", "11", "00", "00"])
  _ = press(edit app, "\t")
  expect not finish_job(edit app).contains("p = 1.000")
  _ = press(edit app, "\x1b0/9\r0/9\r0/9\r0/9\r\t")
  expect finish_job(edit app).contains("p = 1.000")
}

// Each of the rows, that many times.
fn repeated(times: Size, rows: [Str]) -> List<Str> { rows.flat_map(row => List.filled(times, row)) }

// Returns the finished Shuffles page by form, and then by speaker.
fn both_kinds(edit app: App) -> (Text, Text) {
  _ = press(edit app, "\t")
  by_form = unwrapped(finish_job(edit app))
  _ = press(edit app, "o")
  (by_form, unwrapped(finish_job(edit app)))
}

test "the page names each kind, says what it deals and offers o, even before the first shuffle" {
  var app = app_of(["10"])
  by_form = unwrapped(press(edit app, "\t"))
  expect by_form.contains("by form. Each deals every form's known marks out again among the same")
  by_speaker = unwrapped(press(edit app, "o"))
  expect by_speaker.contains("by speaker. Each deals every speaker's known marks out again among")
  expect not by_form.contains("by speaker") and not by_speaker.contains("by form")
  expect press(edit app, "").lines().last() is some(line) and line.contains("o other kind")
}

test "speakers who agree on no order pass by form, but not by speaker" {
  pairs: List<Str> = ["1100", "1010", "1001", "0110", "0101", "0011"]
  var app = app_of(repeated(9, ["1111", "0000"]) + pairs)
  (by_form, by_speaker) = both_kinds(edit app)
  expect by_form.contains("This order has 7 exceptions. Shuffled tables have 17.5 on average.")
  expect by_form.contains("p = 0.001.")
  expect by_speaker.contains("by speaker") and by_speaker.contains("This order has 7 exceptions.")
  expect by_speaker.contains("Chance alone could well make speakers agree this well on an order.")
  expect unwrapped(press(edit app, "o")) == by_form
}

test "one form that nobody uses is enough for both kinds to give a small p" {
  set_time_limit(120s)
  pairs: List<Str> = ["11000", "10100", "10010", "01100", "01010", "00110"]
  var app = app_of(repeated(9, ["11110", "00000"]) + pairs)
  expect press(edit app, "r").contains("7 exceptions")
  (by_form, by_speaker) = both_kinds(edit app)
  expect by_form.contains("17.4 on average.") and by_form.contains("p = 0.001.")
  expect by_speaker.contains("11.2 on average.") and by_speaker.contains("p = 0.004.")

  _ = press(edit app, "o\x1b\x1b[FDy")
  expect app.ladder.study.forms.sorted() == ["a", "b", "c", "d"]
  (_, without_it) = both_kinds(edit app)
  expect without_it.contains("4.2 on average.") and without_it.contains("p = 1.000.")
}

test "a fixed order passes both kinds, each in its own words" {
  var app = app_of(repeated(4, ["0000", "1000", "1100", "1110", "1111"]))
  (by_form, by_speaker) = both_kinds(edit app)
  expect by_form.contains("Chance alone would seldom make a ladder this good.")
  expect by_speaker.contains("Chance alone would seldom make speakers agree this well on an order.")
}

test "speakers who are all alike pass by speaker, but not by form" {
  var app = app_of(repeated(14, ["1x"]))
  (by_form, by_speaker) = both_kinds(edit app)
  expect by_form.contains("p = 1.000.") and by_speaker.contains("would seldom")
  expect by_speaker.cut_text("p = ").1?.first_bytes(5).to_float() is some(p) and p <= 0.005
}

test "speakers who use everything or nothing are no evidence of an order" {
  var app = app_of(repeated(8, ["111", "000"]))
  (by_form, by_speaker) = both_kinds(edit app)
  expect by_form.contains("p = 0.001.")
  expect by_speaker.contains("have 0.0 on average. 999 of 999 fit as well or better: p = 1.000.")
}

const caution_for_10_to_40 = "Unequal chances (10 to 40 a cell) can make p small by themselves."

// Each of five steps has four speakers. The cursor is on the last speaker's first form.
fn app_with_five_steps() -> App {
  var app = app_of(repeated(4, ["0000", "1000", "1100", "1110", "1111"]))
  app.move_cursor(19, 0)
  app
}

test "unequal chances bring a caution and leave p alone, and u takes the caution away" {
  var app = app_with_five_steps()
  equal = both_kinds(edit app)
  for page in [equal.0, equal.1] {
    expect page.contains("p = 0.001. Chance alone would seldom") and not page.contains("Unequal")
  }

  _ = press(edit app, "o\x1b40/40\r")
  unequal = both_kinds(edit app)
  for page in [unequal.0, unequal.1] {
    expect page.contains("p = 0.001. Chance alone would seldom")
    expect page.contains(caution_for_10_to_40)
  }

  _ = press(edit app, "uo\x1b")
  expect both_kinds(edit app) == equal
}

test "a cell that's unknown brings no caution" {
  var app = app_with_five_steps()
  _ = press(edit app, "1/2\r")
  (by_form, by_speaker) = both_kinds(edit app)
  for page in [by_form, by_speaker] {
    expect page.contains("would seldom") and not page.contains("Unequal")
  }
}

test "only the verdict that chance would seldom do it gets the caution" {
  var app = app_of(repeated(8, ["111", "000"]))
  _ = press(edit app, "40/40\r")
  (by_form, by_speaker) = both_kinds(edit app)
  expect by_form.contains("p = 0.001.") and by_form.contains(caution_for_10_to_40)
  expect by_speaker.contains("p = 1.000.") and not by_speaker.contains("Unequal")
}

test "at 80 by 12, the kind, p, verdict and caution are all in view" {
  var app = app_with_five_steps(), session = ui.Session.new((80, 12))
  (keys, kind) = each(("", "Shuffles by form."), ("o", "Shuffles by speaker."))
  _ = press(edit app, "40/40\r\t{keys}")
  _ = finish_job(edit app)
  screen = render(edit session, edit app).text()
  for wanted in [
    kind,
    "This order has 0 exceptions.",
    "p = 0.001.",
    "would seldom",
    caution_for_10_to_40,
  ] {
    expect screen.contains(wanted)
  }
}

// Read from the counts alone, a cell at a time.
fn expected_caution(study: Study) -> Text? {
  chances = study.speakers
    .flat_map(speaker => study.forms.map(form => study.count_so_far(speaker, form).chances))
    .filter(cell => cell >= study.cutoffs.min_chances)
  (fewest, most) = (try chances.min(), try chances.max())
  if fewest == most { return none }
  "Unequal chances ({fewest} to {most} a cell) can make p small by themselves."
}

// They make chances unequal, move them across the cutoff for unknown, and take them away.
const changes_to_chances: [Str] = [
  "40/40\r", "0/5\r", "0/4\r", "0/10\r", "0/9223372036854775807\r", "\x1b[3~", "t\x154 10 90\r",
  "t\x156 10 90\r", "dy", "Dy", "r", "u", "uU",
]

test "from 80 by 12 up, the verdict is in view, with the caution that the present counts call for" {
  set_time_limit(120s)
  var rng = random.new(each(0..25))
  var app = App.new(study_with(ladder_grid(edit rng, 16, 4, noise: 0.1, unknown: 0.1)))
  for _ in 0..5 {
    change = changes_to_chances[rng.below(changes_to_chances.size)]
    _ = press(edit app, "\x1b{change}\t{["", "o", "r", "u"][rng.below(4)]}")
    roomy = unwrapped(finish_job(edit app))
    result = roomy.cut_text(" fit as well or better: ").1 else panic("there's a p")
    verdict = result.words().list().first_items(8).join(" ")
    caution = if verdict.contains("would seldom") {
      expected_caution(app.ladder.study)
    } else {
      none
    }

    for rows in 12..18 {
      var session = ui.Session.new((80 + rng.below(2) * rng.below(40), rows))
      screen = unwrapped(render(edit session, edit app).text())
      expect screen.contains("Shuffles {app.shuffling.kind.name.replace("_", " ")}.")
      expect screen.contains(verdict)
      expect if caution is some(text) {
        screen.contains(text)
      } else {
        not screen.contains("Unequal")
      }
    }
  }
}

test "a change starts both kinds again, and u takes back the change and not the choice" {
  var app = app_of(repeated(14, ["1x"]))
  (by_form, by_speaker) = both_kinds(edit app)
  _ = press(edit app, "\x1bot\x155 10 50\r\t")
  changed = finish_job(edit app)
  expect changed.contains("by speaker") and changed.contains("p = 1.000.")
  _ = press(edit app, "u")
  expect unwrapped(finish_job(edit app))
    == by_speaker.replace("o other kind", "Undid the last change. U brings it back. o other kind")
  expect app.ladder.study == study_of(repeated(14, ["1x"]))

  // This time, the shuffles by speaker are out of sight when the cutoff changes.
  expect press(edit app, "ou").contains("There's nothing to undo.")
  expect unwrapped(finish_job(edit app)).replace("There's nothing to undo. ", "") == by_form
  _ = press(edit app, "\x1bt\x155 10 50\r\to")
  expect finish_job(edit app) == changed
}

test "shuffles that come back after a change or a switch aren't shown" {
  var app = app_of(["11", "11", "00", "00"])
  _ = press(edit app, "\t")
  late = app.job()?.advanced() else panic("there are shuffles to do")
  _ = press(edit app, each("o", "\x1b0/9\r\t"))
  app.accept(late)
  expect app.shuffling.comparison is none
}

test "o does nothing on the other pages" {
  var app = app_of(["1?", "x0"])
  before = press(edit app, each("", "\t\t", "?"))
  expect press(edit app, "o") == before and app.shuffling.kind == :by_form
}

test "each kind ends with the same results, whenever and however often o is pressed" {
  set_time_limit(120s)
  var rng = random.new(each(0..20))
  study = study_with(ladder_grid(edit rng, 60, 12, noise: 0.5, unknown: 0.1))
  var app = App.new(study), session = ui.Session.new((80, 24))
  app.open(:shuffles)
  for _ in 0..12 {
    if rng.chance(0.5) { session.send_keys("o", uses_alt: false) }
    _ = render(edit session, edit app)
    do_one_step(edit app)
    shown = app.shuffling.comparison else continue
    var undisturbed = Comparison.new(study, app.shuffling.kind)
    while undisturbed.shuffled.size < shown.shuffled.size { undisturbed.advance() }
    expect shown.shuffled == undisturbed.shuffled
  }

  expect app.ladder.study == study and app.revision == 0
}

test "a question is explained, and leaves the list once it's answered" {
  var app = app_of(["1?0", "?10", "10?", "100", "100", "110"])
  screen = unwrapped(press(edit app, "\t\t"))
  expect screen.contains("S3 c 5 chances absent 2 S2 a 5 chances used 3 S1 b 5 chances nothing")
  expect screen.contains(
    "evidence for moving it before “b”. That order has 2 more exceptions so far."
  )

  expect press(edit app, "\x1b[B\r").contains("S2, a has 0/0 so far. Add uses/chances:")
  expect press(edit app, "1/2\r").contains("3 chances") and app.questions().size == 3
  expect unwrapped(press(edit app, "\r0/5\r\r9/9\r")).contains(
    "The needed chances can't contradict the order, since any mark that they could give S1 on “b”"
  )
  expect press(edit app, "\r4/9\r\r").contains("nothing left to ask") and app.prompt is none
  expect app.ladder.study.count("S2", "a") == Count { uses: 10, chances: 11 }
}

// The rows of the list of questions, with single spaces.
fn listed(screen: Str) -> List<Text> {
  above_explanation = screen.cut_text("Its lead").1?.cut_text("─").0 else ""
  above_explanation.lines().filter(line => not line.is_blank()).map(line => unwrapped(line))
}

test "the questions on show follow an answer, an undo and r" {
  var app = app_of(["0?1", "01?", "001", "001", "011"])
  before = listed(press(edit app, "\t\t"))
  expect before == ["S1 b 5 chances used or absent -1", "S2 c 5 chances nothing"]
  expect press(edit app, "").contains("That order already has 1 fewer exception.")
  expect listed(press(edit app, "\r1/2\r")) == ["S1 b 3 chances used or absent -1", before[1]]
  expect listed(press(edit app, "u")) == before
  expect listed(press(edit app, "r")) == ["S2 c 5 chances used 2", "S1 b 5 chances nothing"]
  expect listed(press(edit app, "\r9/9\r")) == ["S1 b 5 chances nothing"]
  expect app.ladder.study.count("S2", "c") == Count { uses: 9, chances: 9 }
  expect listed(press(edit app, "uu")) == before
}

test "the one chance that a question asks for settles its cell, and u takes it back" {
  var app = App.new(partly_asked_study())
  before = listed(press(edit app, "\t\t"))
  expect press(edit app, "\r").contains("S3, b has 0/4 so far. Add uses/chances:")
  expect app.input == ""
  expect press(edit app, "0/1\r").contains("It's now 0 of 5, and absent (S3, “b”).")
  expect app.ladder.study.count("S3", "b") == Count { uses: 0, chances: 5 }
  expect app.questions().size == 2
  expect listed(press(edit app, "u")) == before and app.ladder.study == partly_asked_study()
}

test "an answer is judged by itself, and refused if the sum is too large to keep" {
  var app = App.new(partly_asked_study())
  (answer, reason) = each(
    ("2/1", "more uses than chances"),
    ("", "Type the uses and then the chances"),
    ("0/9223372036854775807", "too large to keep"),
    ("0/9223372036854775804", "too large to keep"),
  )
  expect press(edit app, "\t\t\r{answer}\r").contains(reason)
  expect app.prompt is not none and app.ladder.study == partly_asked_study()
  expect press(edit app, "\x150/9223372036854775803\r").contains("0 of 9223372036854775807,")
}

test "u takes back just the last answer, even one that added nothing" {
  var app = App.new(partly_asked_study())
  _ = press(edit app, "\t\t\r0/1\r")
  before = copy app.ladder.study
  _ = press(edit app, "\r{each("0/0", "1/1", "3/10")}\ru")
  expect app.ladder.study == before
}

test "a cell that was cleared holds just its answer" {
  var app = App.new(partly_asked_study())
  _ = press(edit app, "ll\x1b[3~\t\t")
  position = app.questions().find_where(question => question.row == 0) else panic("it's asked")
  expect press(edit app, "{"\x1b[B".repeat(position)}\r3/10\r").contains("3 of 10, and variable")
  expect app.ladder.study.count("S1", "c") == Count { uses: 3, chances: 10 }
}

test "a study ends up with all that it had and all that was answered, and nothing else" (
  seed: u32,
) {
  var rng = random.new(seed)
  var expected = unfinished_study(edit rng)
  var app = App.new(expected)
  _ = press(edit app, "\t\t")
  for _ in 0..6 {
    if app.questions().is_empty() { return }
    position = rng.below(app.questions().size)
    question = copy app.questions()[position]
    (speaker, form) = (expected.speakers[question.row], expected.forms[question.column])
    had = expected.count(speaker, form) else Count { uses: 0, chances: 0 }
    chances = rng.below(6)
    uses = rng.below(chances + 1)

    _ = press(edit app, "{"\x1b[B".repeat(position)}\r{uses}/{chances}\r\x1b[H")
    expected.set_count(speaker, form, Count {
      uses: had.uses + uses,
      chances: had.chances + chances,
    })

    expect app.ladder.study == expected
  }
}

test "one more chance can't make 0/4 used, so that neither ranks nor explains a question" {
  var app = App.new(partly_asked_study())
  screen = unwrapped(press(edit app, "\t\t"))
  expect screen.contains("S3 b 1 chance absent 1 S4 a 3 chances used 3 S5 b 1 chance nothing ─")
  expect screen.contains(
    "turns out to be variable for S3, that's an exception, and evidence for moving it before “a”."
  )
}

test "a count that's corrected in the table changes which answers are possible" {
  var app = App.new(partly_asked_study())
  screen = unwrapped(press(edit app, "jjl2/4\r\t\t"))
  expect app.ladder.study.count("S3", "b") == Count { uses: 2, chances: 4 }
  expect screen.contains("Its lead S3 b 1 chance absent 1 S4")
  expect screen.contains("turns out to be variable for S3")
  expect listed(press(edit app, "\x1bjjh4/4\r\t\t"))
    == ["S3 b 1 chance absent 1", "S5 b 1 chance variable or absent 1", "S4 a 3 chances used 3"]
}

test "j selects the next question, whose answer may leave it in the list" {
  var app = App.new(partly_asked_study())
  expect press(edit app, "\t\tj\r").contains("S4, a has 2/2 so far.")
  screen = press(edit app, "1/1\r")
  expect screen.contains("It's now 3 of 3, and unknown")
  expect listed(screen).has("S4 a 2 chances used 3")
  expect app.ladder.study.count("S4", "a") == Count { uses: 3, chances: 3 }
}

test "the highlighted question stays the one that's being answered" {
  var app = app_of(["1?0", "?10", "10?", "100", "100", "110"]), session = ui.Session.new((80, 24))
  session.send_keys("\t\t\r" + each("\x1b[B", "\x1b[6~", "\x1b[F", "j"), uses_alt: false)
  frame = render(edit session, edit app)
  expect frame.text().contains("S3, c has 0/0 so far. Add uses/chances:")
  expect frame.text().contains("If “c” turns out to be used for S3")
  expect app.selected_question == 0
}

// Puts the list back to its first step, as if the study were too large for it to come at once.
fn start_list_over(edit app: App) { app.accept(:questions(Listing.new(app.ladder))) }

test "a list that comes in steps shows how far it has got, and Enter answers nothing meanwhile" {
  var app = App.new(partly_asked_study())
  app.open(:questions)
  start_list_over(edit app)
  expect press(edit app, "").contains("Checked 0 of 3 forms")
  for checked in 1..=3 {
    do_one_step(edit app)
    expect press(edit app, "j\r3/4\r").contains("Checked {checked} of 3 forms")
    expect app.prompt is none and app.ladder.study == partly_asked_study()
  }

  expect listed(finish_job(edit app))[0] == "S3 b 1 chance absent 1"
}

// 30 × 976 × 1,026 is just over 30 million.
test "a large study's list comes in steps, and starts again after an answer" {
  set_time_limit(120s)
  var study = Study.new(), cells = CellCounts()
  for row in 0..30 {
    for column in 0..976 {
      cells[("S{row}", "f{column}")] = Count { uses: 0, chances: 10 }
    }
  }

  study.set_counts(cells)
  for speaker in ["S0", "S1", "S2"] { study.set_count(speaker, "f0", none) }
  var app = App.new(study)
  expect press(edit app, "\t\t").contains("Checked 0 of 976 forms")
  expect listed(finish_job(edit app)).size == 3
  expect press(edit app, "\r0/5\r").contains("Checked 0 of 976 forms")
  expect listed(finish_job(edit app)).size == 2
}

test "whenever progress comes back, the list on show is the one that a new start gives at once" (
  seed: u32,
) {
  var rng = random.new(seed)
  var app = App.new(unfinished_study(edit rng)), late = List<Job>()
  app.open(:questions)
  start_list_over(edit app)
  for _ in 0..12 {
    if app.job() is some(job) {
      var progress = copy job
      for _ in 0..rng.below(12) {
        if not progress.is_finished() { progress = progress.advanced() }
      }

      late.push(progress)
    }

    keys = ["", "", "", "\r1/2\r", "u", "U", "r", "\x1b5/5\r\t\t", "\x1b>\t\t"][rng.below(9)]
    job_number = app.job_number
    _ = press(edit app, keys)
    if app.job_number != job_number { start_list_over(edit app) }
    if rng.choice(late) is some(progress) { app.accept(progress) }
    screen = press(edit app, "\x00")
    if screen.contains("Checked") { continue }
    var fresh = App.new(app.ladder.study)
    expect screen == press(edit fresh, "\t\t") and app.questions() == fresh.questions()
  }
}

test "? shows the keys, and Esc goes back" {
  var app = app_of(["1"])
  expect press(edit app, "?").contains("rename the speaker")
  expect press(edit app, "\x1b").contains("S1, “a”")
}

test "at 80 by 12, the arrows or j and k bring every line of the help into view" {
  (down, up) = each(("j", "k"), ("\x1b[B", "\x1b[A"))
  var app = app_of(["1"]), session = ui.Session.new((80, 12)), seen = ""
  session.send_keys("?", uses_alt: false)
  top = render(edit session, edit app).text()
  for _ in 0..30 {
    seen.add(render(edit session, edit app).text())
    session.send_keys(down, uses_alt: false)
  }

  // A screen that's high enough has no scroll bar, which takes one column.
  var high_session = ui.Session.new((79, 40))
  for line in render(edit high_session, edit app).text().lines()[1..] {
    expect seen.contains(line.trim())
  }

  expect unwrapped(seen).contains(" i read counts")
    and unwrapped(seen).contains(" e write the table")
  expect unwrapped(seen).contains(" o on the Shuffles page, switch between by form and by speaker")
  expect not seen.contains("…")
  session.send_keys(up.repeat(30), uses_alt: false)
  expect render(edit session, edit app).text() == top
}

test "every new name can be read in full, however long it is and however small the screen"
    with Fs, Disk, FileInfo, FileControl = FakeDisk.new() {
  long_name = List.filled_by(200, word => "w{word}.").join(" ")
  rows = List.filled_by(200, row => "S{row}.,f{row % 25}.,1\n")
  Fs.files["t.csv"] = concat(["speaker,form,used\n", rows.join(""), "S0.,{long_name},1"])
  var app = App.new(Study.new())
  var session = ui.Session.new(each((80, 24), (40, 10)))
  var seen = Set<Text>()
  (down, up) = each(("j", "k"), ("\x1b[B", "\x1b[A"))
  session.send_keys("it.csv\r", uses_alt: false)
  top = render(edit session, edit app).text()
  for _ in 0..270 {
    seen.extend(
      render(edit session, edit app)
        .text()
        .replace("“", " ")
        .replace("”", " ")
        .replace("┃", " ")
        .words()
        .map(word => "{word}")
    )
    session.send_keys(down, uses_alt: false)
  }

  for index in 0..200 {
    expect seen.has("S{index}.") and seen.has("f{index % 25}.") and seen.has("w{index}.")
  }

  session.send_keys(up.repeat(270), uses_alt: false)
  expect render(edit session, edit app).text() == top
}

const letters_and_arrows: [(Str, Str)] = [
  ("h", "\x1b[D"),
  ("j", "\x1b[B"),
  ("k", "\x1b[A"),
  ("l", "\x1b[C"),
]

// The screen is too low for the whole of any page, and the moves run into both ends of each.
test "h, j, k and l do just what the arrows do, on every page" {
  var by_letter = app_of(List.filled(each(0, 1, 9), "1?0"[..]))
  by_letter.open(each(Page.all))
  var by_arrow = copy by_letter
  var letter_session = ui.Session.new((80, 14)), arrow_session = ui.Session.new((80, 14))
  for move in "kjljjk{"j".repeat(20)}lllh{"k".repeat(20)}hhj".chars {
    (letter, arrow) =
      letters_and_arrows.first_where(keys => keys.0 == "{move}") else panic("it's one")
    letter_session.send_keys(letter, uses_alt: false)
    arrow_session.send_keys(arrow, uses_alt: false)
    expect render(edit letter_session, edit by_letter).runs()
      == render(edit arrow_session, edit by_arrow).runs()
  }
}

// Whole commands, so that a short list of them gets past the prompts.
const commands: [Str] = [
  "j", "k", "h", "l", "\x1b[B", "\r", "\x1b", "\t", "?", "v", "r", "s", "<", ">", "u", "U", "n\r",
  "fz\r", "N2\r", "F2\r", "dy", "Dy", "0/9\r", "4/9\r", "9/9\r", "0/1\r", "\x1b[3~",
  "t\x151 0 50\r", "o",
]

test "no keys break the screen or take the cursor off the table" (
  choices: List<u8>,
  columns: u8,
  rows: u8,
) {
  var app = app_of(["1x0?", "0101", "??10"])
  var session = ui.Session.new((Int(columns) % 100, Int(rows) % 40))
  for choice in choices.first_items(30) {
    session.send_keys(commands[Int(choice) % commands.size], uses_alt: false)
    do_one_step(edit app)
    _ = render(edit session, edit app)
    expect (app.speaker() is none) == app.ladder.study.speakers.is_empty()
    expect (app.form() is none) == app.ladder.study.forms.is_empty()
  }
}

test "every key works on every page, however few speakers and forms there are" {
  var app = App.new(Study.new())
  for form in ["a", "b", "c"].first_items(each(0..=3)) { _ = press(edit app, "f{form}\r") }
  _ = press(edit app, "n\r".repeat(each(0..=2)) + "\t".repeat(each(0..Page.all.size)))
  expect press(edit app, each(commands)).contains("Who Says It")
}

test "however the table is rearranged, each cell shows its own count" (choices: List<u8>) {
  var study = study_of(["000", "000", "000"])
  for row, speaker in copy study.speakers {
    for column, form in copy study.forms {
      study.set_count(speaker, form, Count { uses: (row * 3 + column) * 4 % 9, chances: 8 })
    }
  }

  var app = App.new(study)
  keys = choices.first_items(20).map(choice => "{Char("hjkl<>rsu"[Int(choice) % 9])}").join("")
  lines = press(edit app, "v{keys}").lines().map(line => "{line}")
  forms = (lines.first_where(line => line.starts_with("Speaker")) else "").words()
    .list()[3..]
    .map(form => "{form}")
  expect forms.sorted() == ["a", "b", "c"]
  for speaker in study.speakers {
    line = lines.first_where(line => line.starts_with("{speaker} ")) else ""
    shown = line.replace("┃", " ")
      .words()
      .filter(word => word.has('/'))
      .map(word => "{word.trim_chars(ascii_set("[]"))}")
    expect shown == forms.map(form => "{study.count(speaker, form)?.uses else -1}/8")
  }
}

test "r does as well as the shuffles page says it will, from any order" {
  var rng = random.new(4)
  for _ in 0..300 {
    var study = study_with(ladder_grid(edit rng, 8, 7, noise: 1.0, unknown: 0.2))
    study.order_forms([6, 2, 4, 0, 5, 1, 3])
    var app = App.new(study)
    app.rearrange()
    expect app.ladder.value.exceptions() <= Comparison.new(study, :by_form).real
  }
}
