// The Shuffles page.
import random
import ./app { App }
import ./helpers/keyboard { delete_key, end_key, erase_line, escape }
import ./helpers/session { app_of, do_one_step, finish_job, press, render, unwrapped }
import ./helpers/studies { ladder_grid, study_of, study_with }

test "the shuffles judge the displayed order, and say when there's a better one" {
  var app = app_of(["1111", "0111", "0011", "0001", "0000"].flat_map(row => [row, row, row]))
  _ = press(edit app, "\t")
  backward = finish_job(edit app)
  expect backward.contains("This order has 12 exceptions.") and backward.contains("could well")
  expect backward.contains("The search finds an order with 0.")

  _ = press(edit app, "r")
  forward = finish_job(edit app)
  expect forward.contains("0 of 999 fit as well or better: p = 0.001.")
  expect forward.contains("would seldom") and not forward.contains("The search finds")
}

// Starting from the displayed order, r now and then does better than the shuffles' search.
fn app_that_beats_the_search() -> App {
  var rng = random.new(5)
  for _ in 0..300 {
    var study = study_with(ladder_grid(edit rng, 6, 5, noise: 1.0, unknown: 0.2))
    study.order_forms([4, 2, 0, 3, 1])
    var app = App.new(study)
    app.rearrange()
    if app.ladder.value.exceptions() < Comparison.new(study, :by_form).real { return app }
  }

  panic("one of these tables beats the search")
}

test "an order that beats the search is judged as the search's" {
  var app = app_that_beats_the_search()
  _ = press(edit app, "\t")
  screen = finish_job(edit app)
  comparison = app.shuffling.comparison else panic("the shuffles have run")
  as_good = comparison.shuffled.count(exceptions => exceptions <= comparison.real)
  expect screen.contains("This order has {app.ladder.value.exceptions()} exceptions.")
  expect screen.contains("It's counted as {comparison.real},")
  expect screen.contains(
    "{as_good} of 999 fit as well or better: p = 0.{(as_good + 1).zero_pad(3)}."
  )
}

// Half of the speakers use both forms, and half neither. The exact p is 1 in 6, 20 or 252.
test "each of the three verdicts is given to a study whose p is known" {
  (half, verdict) = each(
    (2, "Chance alone could well make a ladder this good."),
    (3, "Too close to 0.05 to call from 999 shuffles."),
    (5, "Chance alone would seldom make a ladder this good."),
  )
  var app = app_of(List.filled(half, "11"[..]) + List.filled(half, "00"[..]))
  _ = press(edit app, "\t")
  expect finish_job(edit app).contains(verdict)
}

test "recoding a speaker leaves the shuffles page just as it was" {
  var app = app_of(["11", "11", "11", "00", "00", "00"])
  _ = press(edit app, "\t")
  before = finish_job(edit app)
  for keys in ["N{erase_line}S7\r", "jjjN{erase_line}S0\r"] {
    _ = press(edit app, "{escape}{keys}\t")
    expect finish_job(edit app) == before
  }

  expect app.ladder.study.speakers == ["S7", "S2", "S3", "S0", "S5", "S6"]
}

test "the shuffles start again when a count changes" {
  var app = app_of(["11", "11", "00", "00"])
  _ = press(edit app, "\t")
  expect not finish_job(edit app).contains("p = 1.000")
  _ = press(edit app, "{escape}0/9\r0/9\r0/9\r0/9\r\t")
  expect finish_job(edit app).contains("p = 1.000")
}

// Each of the rows, that many times.
fn repeated(times: Size, rows: [Str]) -> List<Str> { rows.flat_map(row => List.filled(times, row)) }

// Returns the finished Shuffles page by form, and then by speaker.
fn both_kinds(edit app: App) -> (Text, Text) {
  _ = press(edit app, "\t")
  by_form = unwrapped(finish_job(edit app))
  _ = press(edit app, "o")
  (by_form, unwrapped(finish_job(edit app)))
}

test "the page names each kind, says what it deals and offers o, even before the first shuffle" {
  var app = app_of(["10"])
  by_form = unwrapped(press(edit app, "\t"))
  expect by_form.contains("by form. Each deals every form's known marks out again among the same")
  by_speaker = unwrapped(press(edit app, "o"))
  expect by_speaker.contains("by speaker. Each deals every speaker's known marks out again among")
  expect not by_form.contains("by speaker") and not by_speaker.contains("by form")
  expect press(edit app, "").lines().last() is some(line) and line.contains("o other kind")
}

test "speakers who agree on no order pass by form, but not by speaker" {
  pairs: List<Str> = ["1100", "1010", "1001", "0110", "0101", "0011"]
  var app = app_of(repeated(9, ["1111", "0000"]) + pairs)
  (by_form, by_speaker) = both_kinds(edit app)
  expect by_form.contains("This order has 7 exceptions. Shuffled tables have 17.5 on average.")
  expect by_form.contains("p = 0.001.")
  expect by_speaker.contains("by speaker") and by_speaker.contains("This order has 7 exceptions.")
  expect by_speaker.contains("Chance alone could well make speakers agree this well on an order.")
  expect unwrapped(press(edit app, "o")) == by_form
}

test "one form that nobody uses is enough for both kinds to give a small p" {
  set_time_limit(120s)
  pairs: List<Str> = ["11000", "10100", "10010", "01100", "01010", "00110"]
  var app = app_of(repeated(9, ["11110", "00000"]) + pairs)
  expect press(edit app, "r").contains("7 exceptions")
  (by_form, by_speaker) = both_kinds(edit app)
  expect by_form.contains("17.4 on average.") and by_form.contains("p = 0.001.")
  expect by_speaker.contains("11.2 on average.") and by_speaker.contains("p = 0.004.")

  _ = press(edit app, "o{escape}{end_key}Dy")
  expect app.ladder.study.forms.sorted() == ["a", "b", "c", "d"]
  (_, without_it) = both_kinds(edit app)
  expect without_it.contains("4.2 on average.") and without_it.contains("p = 1.000.")
}

test "a fixed order passes both kinds, each in its own words" {
  var app = app_of(repeated(4, ["0000", "1000", "1100", "1110", "1111"]))
  (by_form, by_speaker) = both_kinds(edit app)
  expect by_form.contains("Chance alone would seldom make a ladder this good.")
  expect by_speaker.contains("Chance alone would seldom make speakers agree this well on an order.")
}

test "speakers who are all alike pass by speaker, but not by form" {
  var app = app_of(repeated(14, ["1x"]))
  (by_form, by_speaker) = both_kinds(edit app)
  expect by_form.contains("p = 1.000.") and by_speaker.contains("would seldom")
  expect by_speaker.cut_text("p = ").1?.first_bytes(5).to_float() is some(p) and p <= 0.005
}

test "speakers who use everything or nothing are no evidence of an order" {
  var app = app_of(repeated(8, ["111", "000"]))
  (by_form, by_speaker) = both_kinds(edit app)
  expect by_form.contains("p = 0.001.")
  expect by_speaker.contains("have 0.0 on average. 999 of 999 fit as well or better: p = 1.000.")
}

const caution_for_10_to_40 = "Unequal chances (10 to 40 a cell) can make p small by themselves."

// Each of five steps has four speakers. The cursor is on the last speaker's first form.
fn app_with_five_steps() -> App {
  var app = app_of(repeated(4, ["0000", "1000", "1100", "1110", "1111"]))
  app.move_cursor(19, 0)
  app
}

test "unequal chances bring a caution and leave p alone, and u takes the caution away" {
  var app = app_with_five_steps()
  equal = both_kinds(edit app)
  for page in [equal.0, equal.1] {
    expect page.contains("p = 0.001. Chance alone would seldom") and not page.contains("Unequal")
  }

  _ = press(edit app, "o{escape}40/40\r")
  unequal = both_kinds(edit app)
  for page in [unequal.0, unequal.1] {
    expect page.contains("p = 0.001. Chance alone would seldom")
    expect page.contains(caution_for_10_to_40)
  }

  _ = press(edit app, "uo{escape}")
  expect both_kinds(edit app) == equal
}

test "a cell that's unknown brings no caution" {
  var app = app_with_five_steps()
  _ = press(edit app, "1/2\r")
  (by_form, by_speaker) = both_kinds(edit app)
  for page in [by_form, by_speaker] {
    expect page.contains("would seldom") and not page.contains("Unequal")
  }
}

test "only the verdict that chance would seldom do it gets the caution" {
  var app = app_of(repeated(8, ["111", "000"]))
  _ = press(edit app, "40/40\r")
  (by_form, by_speaker) = both_kinds(edit app)
  expect by_form.contains("p = 0.001.") and by_form.contains(caution_for_10_to_40)
  expect by_speaker.contains("p = 1.000.") and not by_speaker.contains("Unequal")
}

test "at 80 by 12, the kind, p, verdict and caution are all in view" {
  var app = app_with_five_steps(), session = ui.Session.new((80, 12))
  (keys, kind) = each(("", "Shuffles by form."), ("o", "Shuffles by speaker."))
  _ = press(edit app, "40/40\r\t{keys}")
  _ = finish_job(edit app)
  screen = render(edit session, edit app).text()
  for wanted in [
    kind,
    "This order has 0 exceptions.",
    "p = 0.001.",
    "would seldom",
    caution_for_10_to_40,
  ] {
    expect screen.contains(wanted)
  }
}

// Read from the counts alone, a cell at a time.
fn expected_caution(study: Study) -> Text? {
  chances = study.speakers
    .flat_map(speaker => study.forms.map(form => study.count_so_far(speaker, form).chances))
    .filter(cell => cell >= study.cutoffs.min_chances)
  (fewest, most) = (try chances.min(), try chances.max())
  if fewest == most { return none }
  "Unequal chances ({fewest} to {most} a cell) can make p small by themselves."
}

// They make chances unequal, move them across the cutoff for unknown, and take them away.
const changes_to_chances: [Str] = [
  "40/40\r",
  "0/5\r",
  "0/4\r",
  "0/10\r",
  "0/9223372036854775807\r",
  delete_key,
  "t{erase_line}4 10 90\r",
  "t{erase_line}6 10 90\r",
  "dy",
  "Dy",
  "r",
  "u",
  "uU",
]

test "from 80 by 12 up, the verdict is in view, with the caution that the present counts call for" {
  set_time_limit(120s)
  var rng = random.new(each(0..25))
  var app = App.new(study_with(ladder_grid(edit rng, 16, 4, noise: 0.1, unknown: 0.1)))
  for _ in 0..5 {
    change = changes_to_chances[rng.below(changes_to_chances.size)]
    _ = press(edit app, "{escape}{change}\t{["", "o", "r", "u"][rng.below(4)]}")
    roomy = unwrapped(finish_job(edit app))
    result = roomy.cut_text(" fit as well or better: ").1 else panic("there's a p")
    verdict = result.words().list().first_items(8).join(" ")
    caution = if verdict.contains("would seldom") {
      expected_caution(app.ladder.study)
    } else {
      none
    }

    for rows in 12..18 {
      var session = ui.Session.new((80 + rng.below(2) * rng.below(40), rows))
      screen = unwrapped(render(edit session, edit app).text())
      expect screen.contains("Shuffles {app.shuffling.kind.name.replace("_", " ")}.")
      expect screen.contains(verdict)
      expect if caution is some(text) {
        screen.contains(text)
      } else {
        not screen.contains("Unequal")
      }
    }
  }
}

test "a change starts both kinds again, and u takes back the change and not the choice" {
  var app = app_of(repeated(14, ["1x"]))
  (by_form, by_speaker) = both_kinds(edit app)
  _ = press(edit app, "{escape}ot{erase_line}5 10 50\r\t")
  changed = finish_job(edit app)
  expect changed.contains("by speaker") and changed.contains("p = 1.000.")
  _ = press(edit app, "u")
  expect unwrapped(finish_job(edit app))
    == by_speaker.replace("o other kind", "Undid the last change. U brings it back. o other kind")
  expect app.ladder.study == study_of(repeated(14, ["1x"]))

  // This time, the shuffles by speaker are out of sight when the cutoff changes.
  expect press(edit app, "ou").contains("There's nothing to undo.")
  expect unwrapped(finish_job(edit app)).replace("There's nothing to undo. ", "") == by_form
  _ = press(edit app, "{escape}t{erase_line}5 10 50\r\to")
  expect finish_job(edit app) == changed
}

test "shuffles that come back after a change or a switch aren't shown" {
  var app = app_of(["11", "11", "00", "00"])
  _ = press(edit app, "\t")
  late = app.job()?.advanced() else panic("there are shuffles to do")
  _ = press(edit app, each("o", "{escape}0/9\r\t"))
  app.accept(late)
  expect app.shuffling.comparison is none
}

test "o does nothing on the other pages" {
  var app = app_of(["1?", "x0"])
  before = press(edit app, each("", "\t\t", "?"))
  expect press(edit app, "o") == before and app.shuffling.kind == :by_form
}

test "each kind ends with the same results, whenever and however often o is pressed" {
  set_time_limit(120s)
  var rng = random.new(each(0..20))
  study = study_with(ladder_grid(edit rng, 60, 12, noise: 0.5, unknown: 0.1))
  var app = App.new(study), session = ui.Session.new((80, 24))
  app.open(:shuffles)
  for _ in 0..12 {
    if rng.chance(0.5) { session.send_keys("o", uses_alt: false) }
    _ = render(edit session, edit app)
    do_one_step(edit app)
    shown = app.shuffling.comparison else continue
    var undisturbed = Comparison.new(study, app.shuffling.kind)
    while undisturbed.shuffled.size < shown.shuffled.size { undisturbed.advance() }
    expect shown.shuffled == undisturbed.shuffled
  }

  expect app.ladder.study == study and app.revision == 0
}

test "r does as well as the shuffles page says it will, from any order" {
  var rng = random.new(4)
  for _ in 0..300 {
    var study = study_with(ladder_grid(edit rng, 8, 7, noise: 1.0, unknown: 0.2))
    study.order_forms([6, 2, 4, 0, 5, 1, 3])
    var app = App.new(study)
    app.rearrange()
    expect app.ladder.value.exceptions() <= Comparison.new(study, :by_form).real
  }
}
