// Draws the table of speakers against forms, with the staircase shaded and the exceptions marked.
import extra/tui { Frame, Run, Style }
import ./app { App }
import ./ladder { Cell }
import ./marks { Count, Mark }
import ./study { Study }
import ./table_text { Notation }
import ./wording

const header_rows = 2
const max_code_width = 16
const min_cell_width = 5
const max_cell_width = 12

// The room for the Step and Exc. columns, which come after the speaker's code.
const placement_width = 12

pub const exception_style = Style { color: :numbered(231), background: :numbered(160), bold: true }
const heading_style = Style { bold: true }
const cursor_heading_style = Style { bold: true, color: :cyan }

// The shade of the part of a row where the speaker's step expects this mark.
pub fn shade(expected: Mark) -> Style {
  match expected {
    :used => Style { color: :numbered(231), background: :numbered(24) }
    :variable => Style { color: :numbered(16), background: :numbered(110) }
    :absent | :unknown => Style {}
  }
}

// The rows or the columns that are on the screen, from `first` up to but not including `end`.
data Window { first: Size, end: Size }

// Keeps the cursor in the middle, as far as the table's edges allow.
fn Window.around(cursor: Size, total: Size, room: Int) -> Window {
  claim result.first <= result.end <= total
  claim if cursor < total { result.first <= cursor < result.end }

  size = min(max(room, 1), total)
  first = (cursor - size / 2).clamp(0, total - size)
  Window { first, end: first + size }
}

// Where things go on the screen. Each cell is followed by one column for the staircase's edge.
data Layout { code_width: Size, cell_width: Size, rows: Window, columns: Window }

fn Layout.of(app: App, width: Size, height: Size) -> Layout {
  study = app.ladder.study
  widest_code = study.speakers.map(code => tui.display_width(code)).max() else 0
  code_width = widest_code.clamp("Speaker".size, max_code_width)

  // One column is left on each side for an arrow, which shows that there are more forms.
  room = width - code_width - placement_width - 2
  share = room / max(study.forms.size, 1) - 1
  needed = if app.shows_counts { widest_count(study) + "[]".size } else { 0 }
  cell_width = max(share.clamp(min_cell_width, max_cell_width), needed)
  Layout {
    code_width,
    cell_width,
    rows: Window.around(app.cursor.row, study.speakers.size, height - header_rows),
    columns: Window.around(app.cursor.column, study.forms.size, room / (cell_width + 1)),
  }
}

// The cells grow to fit this, since a count that was cut short would read as another count.
fn widest_count(study: Study) -> Size {
  var most_chances = 0
  for _, counts in study.counts {
    for _, count in counts.value { most_chances = max(most_chances, count.chances) }
  }

  wording.count(Count { uses: most_chances, chances: most_chances }).size
}

fn Layout.left_of(self, column: Size) -> Int {
  @code_width + placement_width + 1 + (column - @columns.first) * (@cell_width + 1)
}

pub fn draw(edit frame: Frame, app: App) {
  layout = Layout.of(app, frame.columns, frame.rows)
  draw_header(edit frame, app, layout)
  for index in layout.rows.first..layout.rows.end { draw_row(edit frame, app, layout, index) }
}

fn draw_header(edit frame: Frame, app: App, layout: Layout) {
  study = app.ladder.study
  bottom = header_rows - 1
  put_cut(edit frame, 0, bottom, "{"Speaker".pad_end(layout.code_width)}  Step Exc.", heading_style)
  if layout.rows.end - layout.rows.first < study.speakers.size {
    shown = "{layout.rows.first + 1}–{layout.rows.end} of {study.speakers.size}"
    put_cut(edit frame, 0, 0, shown, Style { dim: true })
  }

  Window { first, end } = layout.columns
  if first > 0 {
    frame.put(layout.left_of(first) - 1, bottom, "‹", heading_style)
  }

  if end < study.forms.size { frame.put(layout.left_of(end), bottom, "›", heading_style) }
  for column in first..end {
    style = if column == app.cursor.column { cursor_heading_style } else { heading_style }
    lines = heading_lines(study.forms[column], layout.cell_width)
    for offset, line in lines {
      y = header_rows - lines.size + offset
      put_cut(edit frame, layout.left_of(column), y, centered(line, layout.cell_width), style)
    }
  }
}

// Breaks a form's name into one or two lines, after a space or a hyphen if it has one.
fn heading_lines(form: Str, width: Size) -> List<Text> {
  if tui.display_width(form) <= width { return [form] }

  breaks = List.filled_by(form.size, at => at).filter(at => at > 0 and form[at - 1] is ' ' | '-')
  end = breaks.last_where(at => tui.display_width(form[..at].trim()) <= width)
    else breaks.first()
    else tui.wrap([Run { text: form }], width)[0].sum(run => run.text.size)
  [tui.truncate(form[..end].trim(), width), tui.truncate(form[end..].trim(), width)]
}

fn draw_row(edit frame: Frame, app: App, layout: Layout, index: Size) {
  y = header_rows + index - layout.rows.first
  row = app.ladder.rows[index]
  code_style = if index == app.cursor.row { cursor_heading_style } else { Style {} }
  code = tui.truncate(app.ladder.study.speakers[index], layout.code_width)
  put_cut(edit frame, 0, y, code, code_style)
  placement = table_text.step(row).pad_start(6) + table_text.exceptions(row).pad_start(4)
  put_cut(edit frame, layout.code_width, y, placement, Style {})

  notation: Notation = if app.shows_counts { :counts } else { :symbols }
  Window { first, end } = layout.columns
  frame.put(layout.left_of(first) - 1, y, table_text.edge(row, first), Style {})
  for column in first..end {
    cell = Cell { row: index, column }
    zone = shade(row.expects(column))
    style = Style {
      ..(if row.is_exception(column) { exception_style } else { zone }),
      reverse: cell == app.cursor,
    }

    x = layout.left_of(column)
    text = table_text.cell(app.ladder.value, cell, notation)

    // On a screen too narrow for even one cell, 10/1200 mustn't show as 10/12.
    width = (frame.columns - x).clamp(0, layout.cell_width)
    frame.put(x, y, centered(tui.truncate(text, width), width), style)
    frame.put(x + layout.cell_width, y, table_text.edge(row, column + 1), zone)
  }
}

// Text that the screen's edge cuts short ends in an ellipsis, so that 12 doesn't read as 1.
fn put_cut(edit frame: Frame, x: Int, y: Int, text: Str, style: Style) {
  frame.put(x, y, tui.truncate(text.trim_end(), max(frame.columns - x, 0)), style)
}

fn centered(text: Str, width: Size) -> Text {
  spare = max(width - tui.display_width(text), 0)
  "{" ".repeat(spare / 2)}{text}{" ".repeat(spare - spare / 2)}"
}
