// Reads the table back off the screen, and compares it with a slow model that's worked out from the
// counts alone. The model calls none of the code that marks cells, places speakers or draws them.
import random
import extra/term_ui as ui
import extra/tui { Frame, Style }
import ./app { App }
import ./helpers/keyboard { delete_key, end_key, erase_line, escape, home_key, page_down, page_up }
import ./helpers/session { render, unwrapped }
import ./marks { Count, Cutoffs, Mark }
import ./study { Study }
import ./table_csv
import ./table_view { exception_style, shade }

// The model

fn model_mark(count: Count?, cutoffs: Cutoffs) -> Mark {
  Count { uses, chances } = count else return :unknown
  if chances < cutoffs.min_chances { return :unknown }
  if uses * 100 >= cutoffs.used_percent * chances { return :used }
  if uses * 100 > cutoffs.absent_percent * chances { :variable } else { :absent }
}

// One step, as the marks that it expects and the columns that break it.
data Reading { reached: Int, expected: List<Mark>, broken: List<Int> }

fn Reading.of(marks: [Mark], settled: Size, reached: Size) -> Reading {
  expected = List.filled(settled, Mark.used)
    + List.filled(reached - settled, Mark.variable)
    + List.filled(marks.size - reached, Mark.absent)
  broken = List
    .filled_by(marks.size, column => column)
    .filter(column => marks[column] != :unknown and marks[column] != expected[column])
  Reading { reached, expected, broken }
}

data ModelRow { counts: List<Count?>, marks: List<Mark>, known: Int, best: Reading, is_tied: Bool }

// Tries every step, in the order in which NOTES.md says that they win a tie.
fn ModelRow.of(study: Study, row: Size) -> ModelRow {
  counts = study.forms.map(form => study.count(study.speakers[row], form))
  marks = counts.map(count => model_mark(count, study.cutoffs))
  var readings = List<Reading>()
  for reached in 0..=marks.size {
    for settled in 0..=reached { readings.push(Reading.of(marks, settled, reached)) }
  }

  best = readings.min_by(reading => reading.broken.size) else panic("there's a step 0")
  is_tied =
    readings.any(other => other.broken.size == best.broken.size and other.reached != best.reached)
  ModelRow { counts, known: marks.count(mark => mark != :unknown), marks, best, is_tied }
}

// The words under Step and Exc.
fn ModelRow.placement(self) -> List<Text> {
  if @known == 0 { return ["?"] }
  step: Text = "{@best.reached}{if @is_tied { "~" } else { "" }}"
  if @best.broken.is_empty() { [step] } else { [step, "{@best.broken.size}"] }
}

fn ModelRow.cell(self, column: Size, shows_counts: Bool) -> Text {
  count = @counts[column] else return "·"
  text: Text = match @marks[column] {
    :unknown if shows_counts => "{count.uses}/{count.chances}?"
    _ if shows_counts => "{count.uses}/{count.chances}"
    :used => "●"
    :variable => "◐"
    :absent => "○"
    :unknown => "?"
  }

  if @best.broken.has(column) { "[{text}]" } else { text }
}

// Reading the screen

// A bar is a word by itself. Every character here is one column wide.
data Word { text: Text, left: Int, end: Int, style: Style }

fn words_by_line(frame: Frame) -> List<List<Word>> {
  frame.runs().map(runs => {
    var words = List<Word>(), x = 0
    for run in runs {
      for char in run.text.chars {
        x += 1
        if char == ' ' { continue }
        if char != '┃'
            and edit words.last() is some(last)
            and last.end == x - 1
            and last.text != "┃" {
          last.text.push_char(char)
          last.end = x
        } else {
          words.push(Word { text: "{char}", left: x - 1, end: x, style: run.style })
        }
      }
    }

    words
  })
}

// A form whose heading is on the screen at `x`.
data Heading { column: Size, x: Int }

// Expects the names to be next to each other in `all`, and returns where they are in it.
fn positions(shown: [Text], all: [Text]) -> List<Size> {
  first = all.find(shown[0]) else panic("{shown[0]} isn't in the study")
  expect shown == all[first..].first_items(shown.size)
  List.filled_by(shown.size, offset => Size(first + offset))
}

fn expect_row(words: [Word], headings: [Heading], app: App, row: Size, model: ModelRow) {
  texts = words.filter(word => word.text != "┃").map(word => word.text)
  expect texts[1..]
    == model.placement() + headings.map(heading => model.cell(heading.column, app.shows_counts))

  cells = words.filter(word => word.text != "┃").last_items(headings.size)
  for index, Heading { column, x } in headings {
    expect cells[index].left <= x < cells[index].end
    colors = if model.best.broken.has(column) {
      exception_style
    } else {
      shade(model.best.expected[column])
    }

    is_cursor = row == app.cursor.row and column == app.cursor.column
    expect cells[index].style == Style { ..colors, reverse: is_cursor }
  }

  // A bar stands for the number of forms to its left, including those that have scrolled off.
  first = headings[0].column
  bars = words
    .filter(word => word.text == "┃")
    .map(bar => first + headings.count(heading => heading.x < bar.left))
  has_bar = model.known > 0 and first <= model.best.reached <= first + headings.size
  expect bars == if has_bar { [model.best.reached] } else { [] }
}

fn expect_table(frame: Frame, app: App) {
  study = app.ladder.study
  lines = words_by_line(frame).filter(words => not words.is_empty())
  top = lines.find_where(words => words[0].text == "Speaker") else panic("there's no header")
  bottom = lines.find_where(words => words[0].text.starts_with("─")) else panic("there's no rule")

  names = lines[top][3..].filter(word => word.text is not "‹" | "›")
  columns = positions(names.map(name => name.text), study.forms.map(form => "{form}"))
  headings =
    List.filled_by(names.size, index => Heading { column: columns[index], x: names[index].left })
  expect lines[top].any(word => word.text == "‹") == not columns.has(0)
  expect lines[top].any(word => word.text == "›") == not columns.has(study.forms.size - 1)

  body = lines[top + 1..bottom]
  rows = positions(body.map(words => words[0].text), study.speakers.map(code => "{code}"))
  expect rows.has(app.cursor.row) and columns.has(app.cursor.column)
  text = unwrapped(frame.text())
  range = "{rows[0] + 1}–{rows[0] + rows.size} of {study.speakers.size}"
  expect text.contains(range) == (rows.size < study.speakers.size)

  model = List.filled_by(study.speakers.size, row => ModelRow.of(study, Size(row)))
  for index, row in rows { expect_row(body[index], headings, app, row, model[row]) }
  expect_wording(text, model, app)
}

// The summary above the table, and the two lines that explain the cursor's cell.
fn expect_wording(text: Str, model: [ModelRow], app: App) {
  (broken, known) = (model.sum(row => row.best.broken.size), model.sum(row => row.known))
  totals = ". {broken.with_noun("exception", "exceptions")} in {known} known cell"
  expect text.contains(totals) == (known > 0)

  (row, column) = (model[app.cursor.row], app.cursor.column)
  expect text.contains(
    "{row.marks[column].name} where {row.best.expected[column].name} is expected"
  ) == row.best.broken.has(column)

  // A narrow screen cuts this line with an ellipsis, but only after the "It" of "It ties with".
  exceptions = row.best.broken.size.with_noun("exception", "exceptions")
  placed = "Step {row.best.reached} of {row.marks.size}, with {exceptions}."
  expect text.contains(placed) == (row.known > 0)
  expect text.contains("{placed} It") == (row.known > 0 and row.is_tied)
}

// The table that e writes

fn expect_written_table(app: App) {
  study = app.ladder.study
  var lines: List<Text> = [
    "\u{feff}Speaker,Step,Exceptions{study.forms.map(form => ",{form}").join("")}",
  ]
  for row, speaker in study.speakers {
    model = ModelRow.of(study, row)
    var line = "{speaker},{model.placement()[0]},{model.best.broken.size}"
    for column, mark in model.marks {
      word: Text = if model.counts[column] is none { "" } else { mark.name }
      line.add(if model.best.broken.has(column) { ",[{word}]" } else { ",{word}" })
    }

    lines.push(line)
  }

  expect table_csv.encode(app.ladder.value) == lines.join("\r\n") + "\r\n"
}

// Driving the program

// The counts fall on both sides of each cutoff that `commands` sets, and some speakers have none.
fn random_study(edit rng: random.Rng) -> Study {
  var study = Study.new()
  for column in 0..1 + rng.below(12) { study.add_form("{Char(u8(97 + column))}") }
  for row in 0..1 + rng.below(16) {
    speaker = "S{row}{"x".repeat(rng.below(8))}"
    study.add_speaker(speaker)
    if rng.chance(0.1) { continue }
    for form in copy study.forms {
      chances = rng.below(13)
      uses = [0, chances, rng.below(chances + 1)][rng.below(3)]
      if rng.chance(0.9) { study.set_count(speaker, form, Count { uses, chances }) }
    }
  }

  study
}

const commands: [Str] = [
  "j",
  "k",
  "h",
  "l",
  "lll",
  home_key,
  end_key,
  page_up,
  page_down,
  "v",
  "r",
  "s",
  "<",
  ">",
  "u",
  "t{erase_line}1 0 50\r",
  "t{erase_line}5 10 90\r",
  "t{erase_line}9 40 100\r",
  "0/9\r",
  "4/9\r",
  "120/120\r",
  "0/1\r",
  delete_key,
  "n\r",
  "fz\r{escape}",
  "N2\r{escape}",
  "F{erase_line}y\r{escape}",
  "dy",
  "Dy",
]

test "after any keys, at any size, the screen and the written table show what the counts say" (
  seed: u32,
) {
  set_time_limit(120s)
  var rng = random.new(seed)
  var app = App.new(random_study(edit rng)), session = ui.Session.new((80, 24))
  for _ in 0..12 {
    session.resize((40 + rng.below(60), 18 + rng.below(12)))
    session.send_keys(commands[rng.below(commands.size)], uses_alt: false)
    frame = render(edit session, edit app)
    if app.speaker() is not none and app.form() is not none { expect_table(frame, app) }
    expect_written_table(app)
  }
}
