// Draws the table of speakers against forms, with the staircase shaded and the exceptions marked.
import extra/tui { Frame, Run, Style }
import ./app { App }
import ./ladder { Cell, Ladder, Row }
import ./marks { Mark }
import ./steps { Step }
import ./study { Study }

const header_rows = 2
const max_code_width = 16
const min_cell_width = 5
const max_cell_width = 12

// The room for the Step and Exc. columns, which come after the speaker's code.
const placement_width = 12

pub const exception_style = Style { color: :numbered(231), background: :numbered(160), bold: true }
const heading_style = Style { bold: true }
const cursor_heading_style = Style { bold: true, color: :cyan }

pub table symbol(mark: Mark) -> Str {
  :used     => "●"
  :variable => "◐"
  :absent   => "○"
  :unknown  => "?"
}

pub const unasked_symbol = "·"

// The shade of the part of a row where the speaker's step expects this mark.
pub fn shade(expected: Mark) -> Style {
  match expected {
    :used => Style { color: :numbered(231), background: :numbered(24) }
    :variable => Style { color: :numbered(16), background: :numbered(110) }
    :absent | :unknown => Style {}
  }
}

// The rows or the columns that are on the screen, from `first` up to but not including `end`.
data Window { first: Size, end: Size }

// Keeps the cursor in the middle, as far as the table's edges allow.
fn Window.around(cursor: Size, total: Size, room: Int) -> Window {
  claim result.first <= result.end <= total
  claim if cursor < total { result.first <= cursor < result.end }

  size = min(max(room, 1), total)
  first = (cursor - size / 2).clamp(0, total - size)
  Window { first, end: first + size }
}

// Where things go on the screen. Each cell is followed by one column for the staircase's edge.
data Layout { code_width: Size, cell_width: Size, rows: Window, columns: Window }

fn Layout.of(app: App, width: Size, height: Size) -> Layout {
  study = app.ladder.study
  widest_code = study.speakers.map(code => tui.display_width(code)).max() else 0
  code_width = widest_code.clamp("Speaker".size, max_code_width)

  // One column is left on each side for an arrow, which shows that there are more forms.
  room = width - code_width - placement_width - 2
  share = room / max(study.forms.size, 1) - 1
  needed = if app.shows_counts { widest_count(study) + "[]".size } else { 0 }
  cell_width = max(share.clamp(min_cell_width, max_cell_width), needed)
  Layout {
    code_width,
    cell_width,
    rows: Window.around(app.cursor.row, study.speakers.size, height - header_rows),
    columns: Window.around(app.cursor.column, study.forms.size, room / (cell_width + 1)),
  }
}

// The cells grow to fit this, since a count that was cut short would read as another count.
fn widest_count(study: Study) -> Size {
  var most_chances = 0
  for _, counts in study.counts {
    for _, count in counts.value { most_chances = max(most_chances, count.chances) }
  }

  "{most_chances}/{most_chances}".size
}

fn Layout.left_of(self, column: Size) -> Int {
  @code_width + placement_width + 1 + (column - @columns.first) * (@cell_width + 1)
}

pub fn draw(edit frame: Frame, app: App) {
  layout = Layout.of(app, frame.columns, frame.rows)
  draw_header(edit frame, app, layout)
  for index in layout.rows.first..layout.rows.end { draw_row(edit frame, app, layout, index) }
}

fn draw_header(edit frame: Frame, app: App, layout: Layout) {
  study = app.ladder.study
  bottom = header_rows - 1
  put_cut(edit frame, 0, bottom, "{"Speaker".pad_end(layout.code_width)}  Step Exc.", heading_style)
  if layout.rows.end - layout.rows.first < study.speakers.size {
    shown = "{layout.rows.first + 1}–{layout.rows.end} of {study.speakers.size}"
    put_cut(edit frame, 0, 0, shown, Style { dim: true })
  }

  Window { first, end } = layout.columns
  if first > 0 {
    frame.put(layout.left_of(first) - 1, bottom, "‹", heading_style)
  }

  if end < study.forms.size { frame.put(layout.left_of(end), bottom, "›", heading_style) }
  for column in first..end {
    style = if column == app.cursor.column { cursor_heading_style } else { heading_style }
    lines = heading_lines(study.forms[column], layout.cell_width)
    for offset, line in lines {
      y = header_rows - lines.size + offset
      put_cut(edit frame, layout.left_of(column), y, centered(line, layout.cell_width), style)
    }
  }
}

// Breaks a form's name into one or two lines, after a space or a hyphen if it has one.
fn heading_lines(form: Str, width: Size) -> List<Text> {
  if tui.display_width(form) <= width { return [form] }

  breaks = List.filled_by(form.size, at => at).filter(at => at > 0 and form[at - 1] is ' ' | '-')
  end = breaks.last_where(at => tui.display_width(form[..at].trim()) <= width)
    else breaks.first()
    else tui.wrap([Run { text: form }], width)[0].sum(run => run.text.size)
  [tui.truncate(form[..end].trim(), width), tui.truncate(form[end..].trim(), width)]
}

fn draw_row(edit frame: Frame, app: App, layout: Layout, index: Size) {
  y = header_rows + index - layout.rows.first
  row = app.ladder.rows[index]
  code_style = if index == app.cursor.row { cursor_heading_style } else { Style {} }
  code = tui.truncate(app.ladder.study.speakers[index], layout.code_width)
  put_cut(edit frame, 0, y, code, code_style)
  placement = step_text(row).pad_start(6) + exceptions_text(row).pad_start(4)
  put_cut(edit frame, layout.code_width, y, placement, Style {})

  Window { first, end } = layout.columns
  frame.put(layout.left_of(first) - 1, y, edge_text(row, first), Style {})
  for column in first..end {
    cell = Cell { row: index, column }
    zone = shade(row.expects(column))
    style = Style {
      ..(if row.is_exception(column) { exception_style } else { zone }),
      reverse: cell == app.cursor,
    }

    x = layout.left_of(column)
    text = cell_text(app.ladder.value, cell, app.shows_counts)

    // On a screen too narrow for even one cell, 10/1200 mustn't show as 10/12.
    width = (frame.columns - x).clamp(0, layout.cell_width)
    frame.put(x, y, centered(tui.truncate(text, width), width), style)
    frame.put(x + layout.cell_width, y, edge_text(row, column + 1), zone)
  }
}

// The Step column. A speaker with no known marks isn't shown as being on step 0, which would say
// that every form is absent.
pub fn step_text(row: Row) -> Text {
  proved require steps.is_best(row.marks, row.placement)
  claim if not has_known_cell(row) {
    result == "? "
  } else {
    result == signed_decimal(row.placement.step.reached) + if is_tied(row) { "~" } else { " " }
  }

  if row.known_cells() == 0 { return "? " }
  ties = steps.tied_reaches(row.marks)
  prove if ties.size > 1 {
    ties[0] != ties[1] and ties.has(ties[0]) and ties.has(ties[1])
  }

  "{row.placement.step.reached}{if ties.size > 1 { "~" } else { " " }}"
}

spec fn has_known_cell(row: Row) -> Bool {
  any mark in row.marks { mark != :unknown }
}

// A step that reaches another number of forms has as few exceptions.
spec fn is_tied(row: Row) -> Bool {
  any reached in 0..=row.marks.size {
    reached != row.placement.step.reached
      and steps.can_reach(row.marks, reached, row.placement.exceptions)
  }
}

// The Exc. column.
fn exceptions_text(row: Row) -> Text {
  proved require steps.is_best(row.marks, row.placement)

  // It's the number of this row's cells that are in brackets, on the screen or scrolled off it.
  spec marked = range_list(0, row.marks.size)
    .count(column => breaks_step(row.marks[column], column, row.placement.step))
  claim if marked == 0 { result.is_empty() } else { result == signed_decimal(marked) }

  proof steps.marked_cells_are_counted(row.marks, row.placement.step, row.marks.size)
  if row.placement.exceptions == 0 { "" } else { "{row.placement.exceptions}" }
}

// What's drawn after the first `forms` columns of a row.
fn edge_text(row: Row, forms: Size) -> Str {
  claim result
    == if has_known_cell(row) and forms == row.placement.step.reached { "┃" } else { " " }

  if forms == row.placement.step.reached and row.known_cells() > 0 { "┃" } else { " " }
}

fn cell_text(ladder: Ladder, cell: Cell, shows_counts: Bool) -> Text {
  require cell.row < ladder.rows.size, cell.column < ladder.study.forms.size

  // **The brackets** are around the cells that break the speaker's step, and no others.
  spec speaker = ladder.study.speakers[cell.row]
  spec form = ladder.study.forms[cell.column]
  spec own_mark = ladder.study.mark(speaker, form)
  spec is_marked = breaks_step(own_mark, cell.column, ladder.rows[cell.row].placement.step)
  claim result.starts_with("[") == is_marked and result.ends_with("]") == is_marked

  // A cell shows its own mark or its own count.
  claim match ladder.study.count(speaker, form) {
    none => result == "·"
    some(_) if not shows_counts => result == framed(symbol(own_mark), is_marked)
    some(own) => result == framed(
      signed_decimal(own.uses)
        + "/"
        + signed_decimal(own.chances)
        + if own_mark == :unknown { "?" } else { "" },
      is_marked,
    )
  }

  study = ladder.study
  count = study.count(study.speakers[cell.row], study.forms[cell.column]) else return unasked_symbol
  row = ladder.rows[cell.row]
  mark = row.marks[cell.column]
  text: Text = match mark {
    _ if not shows_counts => symbol(mark)
    :unknown => "{count.uses}/{count.chances}{symbol(mark)}"
    else => "{count.uses}/{count.chances}"
  }

  if row.is_exception(cell.column) { "[{text}]" } else { text }
}

pub spec fn framed(text: [u8], is_marked: Bool) -> [u8] {
  if is_marked { "[" + text + "]" } else { text }
}

// A row should read used, then variable, then absent.
pub spec fn breaks_step(mark: Mark, column: Int, step: Step) -> Bool {
  match mark {
    :unknown => false
    :used => column >= step.settled
    :variable => column < step.settled or column >= step.reached
    :absent => column < step.reached
  }
}

// Text that the screen's edge cuts short ends in an ellipsis, so that 12 doesn't read as 1.
fn put_cut(edit frame: Frame, x: Int, y: Int, text: Str, style: Style) {
  frame.put(x, y, tui.truncate(text.trim_end(), max(frame.columns - x, 0)), style)
}

fn centered(text: Str, width: Size) -> Text {
  spare = max(width - tui.display_width(text), 0)
  "{" ".repeat(spare / 2)}{text}{" ".repeat(spare - spare / 2)}"
}
