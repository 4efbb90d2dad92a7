// The Questions page.
import random
import ./app { App }
import ./helpers/keyboard {
  delete_key, down_arrow, end_key, erase_line, escape, home_key, idle_key, page_down,
}
import ./helpers/session { app_of, do_one_step, finish_job, press, render, unwrapped }
import ./helpers/studies { partly_asked_study, unfinished_study }
import ./job { Job }
import ./marks { Count }
import ./questions { Listing }
import ./study { CellCounts }

test "a question is explained, and leaves the list once it's answered" {
  var app = app_of(["1?0", "?10", "10?", "100", "100", "110"])
  screen = unwrapped(press(edit app, "\t\t"))
  expect screen.contains("S3 c 5 chances absent 2 S2 a 5 chances used 3 S1 b 5 chances nothing")
  expect screen.contains(
    "evidence for moving it before “b”. That order has 2 more exceptions so far."
  )

  expect press(edit app, "{down_arrow}\r").contains("S2, a has 0/0 so far. Add uses/chances:")
  expect press(edit app, "1/2\r").contains("3 chances") and app.questions().size == 3
  expect unwrapped(press(edit app, "\r0/5\r\r9/9\r")).contains(
    "The needed chances can't contradict the order, since any mark that they could give S1 on “b”"
  )
  expect press(edit app, "\r4/9\r\r").contains("nothing left to ask") and app.prompt is none
  expect app.ladder.study.count("S2", "a") == Count { uses: 10, chances: 11 }
}

// The rows of the list of questions, with single spaces.
fn listed(screen: Str) -> List<Text> {
  above_explanation = screen.cut_text("Its lead").1?.cut_text("─").0 else ""
  above_explanation.lines().filter(line => not line.is_blank()).map(line => unwrapped(line))
}

test "the questions on show follow an answer, an undo and r" {
  var app = app_of(["0?1", "01?", "001", "001", "011"])
  before = listed(press(edit app, "\t\t"))
  expect before == ["S1 b 5 chances used or absent -1", "S2 c 5 chances nothing"]
  expect press(edit app, "").contains("That order already has 1 fewer exception.")
  expect listed(press(edit app, "\r1/2\r")) == ["S1 b 3 chances used or absent -1", before[1]]
  expect listed(press(edit app, "u")) == before
  expect listed(press(edit app, "r")) == ["S2 c 5 chances used 2", "S1 b 5 chances nothing"]
  expect listed(press(edit app, "\r9/9\r")) == ["S1 b 5 chances nothing"]
  expect app.ladder.study.count("S2", "c") == Count { uses: 9, chances: 9 }
  expect listed(press(edit app, "uu")) == before
}

test "the one chance that a question asks for settles its cell, and u takes it back" {
  var app = App.new(partly_asked_study())
  before = listed(press(edit app, "\t\t"))
  expect press(edit app, "\r").contains("S3, b has 0/4 so far. Add uses/chances:")
  expect app.input == ""
  expect press(edit app, "0/1\r").contains("It's now 0 of 5, and absent (S3, “b”).")
  expect app.ladder.study.count("S3", "b") == Count { uses: 0, chances: 5 }
  expect app.questions().size == 2
  expect listed(press(edit app, "u")) == before and app.ladder.study == partly_asked_study()
}

test "an answer is judged by itself, and refused if the sum is too large to keep" {
  var app = App.new(partly_asked_study())
  (answer, reason) = each(
    ("2/1", "more uses than chances"),
    ("", "Type the uses and then the chances"),
    ("0/9223372036854775807", "too large to keep"),
    ("0/9223372036854775804", "too large to keep"),
  )
  expect press(edit app, "\t\t\r{answer}\r").contains(reason)
  expect app.prompt is not none and app.ladder.study == partly_asked_study()
  expect press(edit app, "{erase_line}0/9223372036854775803\r")
    .contains("0 of 9223372036854775807,")
}

test "u takes back just the last answer, even one that added nothing" {
  var app = App.new(partly_asked_study())
  _ = press(edit app, "\t\t\r0/1\r")
  before = copy app.ladder.study
  _ = press(edit app, "\r{each("0/0", "1/1", "3/10")}\ru")
  expect app.ladder.study == before
}

test "a cell that was cleared holds just its answer" {
  var app = App.new(partly_asked_study())
  _ = press(edit app, "ll{delete_key}\t\t")
  position = app.questions().find_where(question => question.row == 0) else panic("it's asked")
  expect press(edit app, "{down_arrow.repeat(position)}\r3/10\r").contains("3 of 10, and variable")
  expect app.ladder.study.count("S1", "c") == Count { uses: 3, chances: 10 }
}

test "a study ends up with all that it had and all that was answered, and nothing else" (
  seed: u32,
) {
  var rng = random.new(seed)
  var expected = unfinished_study(edit rng)
  var app = App.new(expected)
  _ = press(edit app, "\t\t")
  for _ in 0..6 {
    if app.questions().is_empty() { return }
    position = rng.below(app.questions().size)
    question = copy app.questions()[position]
    (speaker, form) = (expected.speakers[question.row], expected.forms[question.column])
    had = expected.count(speaker, form) else Count { uses: 0, chances: 0 }
    chances = rng.below(6)
    uses = rng.below(chances + 1)

    _ = press(edit app, "{down_arrow.repeat(position)}\r{uses}/{chances}\r{home_key}")
    expected.set_count(speaker, form, Count {
      uses: had.uses + uses,
      chances: had.chances + chances,
    })

    expect app.ladder.study == expected
  }
}

test "one more chance can't make 0/4 used, so that neither ranks nor explains a question" {
  var app = App.new(partly_asked_study())
  screen = unwrapped(press(edit app, "\t\t"))
  expect screen.contains("S3 b 1 chance absent 1 S4 a 3 chances used 3 S5 b 1 chance nothing ─")
  expect screen.contains(
    "turns out to be variable for S3, that's an exception, and evidence for moving it before “a”."
  )
}

test "a count that's corrected in the table changes which answers are possible" {
  var app = App.new(partly_asked_study())
  screen = unwrapped(press(edit app, "jjl2/4\r\t\t"))
  expect app.ladder.study.count("S3", "b") == Count { uses: 2, chances: 4 }
  expect screen.contains("Its lead S3 b 1 chance absent 1 S4")
  expect screen.contains("turns out to be variable for S3")
  expect listed(press(edit app, "{escape}jjh4/4\r\t\t"))
    == ["S3 b 1 chance absent 1", "S5 b 1 chance variable or absent 1", "S4 a 3 chances used 3"]
}

test "j selects the next question, whose answer may leave it in the list" {
  var app = App.new(partly_asked_study())
  expect press(edit app, "\t\tj\r").contains("S4, a has 2/2 so far.")
  screen = press(edit app, "1/1\r")
  expect screen.contains("It's now 3 of 3, and unknown")
  expect listed(screen).has("S4 a 2 chances used 3")
  expect app.ladder.study.count("S4", "a") == Count { uses: 3, chances: 3 }
}

test "the highlighted question stays the one that's being answered" {
  var app = app_of(["1?0", "?10", "10?", "100", "100", "110"]), session = ui.Session.new((80, 24))
  session.send_keys("\t\t\r" + each(down_arrow, page_down, end_key, "j"), uses_alt: false)
  frame = render(edit session, edit app)
  expect frame.text().contains("S3, c has 0/0 so far. Add uses/chances:")
  expect frame.text().contains("If “c” turns out to be used for S3")
  expect app.selected_question == 0
}

// Puts the list back to its first step, as if the study were too large for it to come at once.
fn start_list_over(edit app: App) { app.accept(:questions(Listing.new(app.ladder))) }

test "a list that comes in steps shows how far it has got, and Enter answers nothing meanwhile" {
  var app = App.new(partly_asked_study())
  app.open(:questions)
  start_list_over(edit app)
  expect press(edit app, "").contains("Checked 0 of 3 forms")
  for checked in 1..=3 {
    do_one_step(edit app)
    expect press(edit app, "j\r3/4\r").contains("Checked {checked} of 3 forms")
    expect app.prompt is none and app.ladder.study == partly_asked_study()
  }

  expect listed(finish_job(edit app))[0] == "S3 b 1 chance absent 1"
}

// 30 × 976 × 1,026 is just over 30 million.
test "a large study's list comes in steps, and starts again after an answer" {
  set_time_limit(120s)
  var study = Study.new(), cells = CellCounts()
  for row in 0..30 {
    for column in 0..976 {
      cells[("S{row}", "f{column}")] = Count { uses: 0, chances: 10 }
    }
  }

  study.set_counts(cells)
  for speaker in ["S0", "S1", "S2"] { study.set_count(speaker, "f0", none) }
  var app = App.new(study)
  expect press(edit app, "\t\t").contains("Checked 0 of 976 forms")
  expect listed(finish_job(edit app)).size == 3
  expect press(edit app, "\r0/5\r").contains("Checked 0 of 976 forms")
  expect listed(finish_job(edit app)).size == 2
}

test "whenever progress comes back, the list on show is the one that a new start gives at once" (
  seed: u32,
) {
  var rng = random.new(seed)
  var app = App.new(unfinished_study(edit rng)), late = List<Job>()
  app.open(:questions)
  start_list_over(edit app)
  for _ in 0..12 {
    if app.job() is some(job) {
      var progress = copy job
      for _ in 0..rng.below(12) {
        if not progress.is_finished() { progress = progress.advanced() }
      }

      late.push(progress)
    }

    keys =
      ["", "", "", "\r1/2\r", "u", "U", "r", "{escape}5/5\r\t\t", "{escape}>\t\t"][rng.below(9)]
    job_number = app.job_number
    _ = press(edit app, keys)
    if app.job_number != job_number { start_list_over(edit app) }
    if rng.choice(late) is some(progress) { app.accept(progress) }
    screen = press(edit app, idle_key)
    if screen.contains("Checked") { continue }
    var fresh = App.new(app.ladder.study)
    expect screen == press(edit fresh, "\t\t") and app.questions() == fresh.questions()
  }
}
