// Draws the table of speakers against forms, with the staircase shaded and the exceptions marked.
import extra/tui { Frame, Run, Style }
import ./ladder { Ladder, Row }
import ./marks { Mark }
import ./steps

const header_rows = 2
const max_code_width = 16
const min_cell_width = 5
const max_cell_width = 12

// The room for the Step and Exc. columns, which come after the speaker's code.
const placement_width = 12

pub const exception_style = Style { color: :numbered(231), background: :numbered(160), bold: true }
const heading_style = Style { bold: true }

pub table symbol(mark: Mark) -> Str {
  :used     => "●"
  :variable => "◐"
  :absent   => "○"
  :unknown  => "?"
}

pub const unasked_symbol = "·"

// The shade of the part of a row where the speaker's step expects this mark.
pub fn shade(expected: Mark) -> Style {
  match expected {
    :used => Style { color: :numbered(231), background: :numbered(24) }
    :variable => Style { color: :numbered(16), background: :numbered(110) }
    :absent | :unknown => Style {}
  }
}

// Where things go on the screen. Each cell is followed by one column for the staircase's edge.
data Layout { code_width: Size, cell_width: Size }

fn Layout.of(ladder: Ladder, width: Size) -> Layout {
  widest_code = ladder.study.speakers.map(code => tui.display_width(code)).max() else 0
  code_width = widest_code.clamp("Speaker".size, max_code_width)
  room = width - code_width - placement_width - 1
  share = room / max(ladder.study.forms.size, 1) - 1
  Layout { code_width, cell_width: share.clamp(min_cell_width, max_cell_width) }
}

fn Layout.left_of(self, column: Int) -> Int {
  @code_width + placement_width + 1 + column * (@cell_width + 1)
}

pub fn draw(edit frame: Frame, ladder: Ladder) {
  layout = Layout.of(ladder, frame.columns)
  draw_header(edit frame, ladder, layout)
  for index in 0..ladder.rows.size { draw_row(edit frame, ladder, layout, index) }
}

fn draw_header(edit frame: Frame, ladder: Ladder, layout: Layout) {
  frame.put(0, header_rows - 1, "{"Speaker".pad_end(layout.code_width)}  Step Exc.", heading_style)
  for column, form in ladder.study.forms {
    lines = heading_lines(form, layout.cell_width)
    for offset, line in lines {
      y = header_rows - lines.size + offset
      frame.put(layout.left_of(column), y, centered(line, layout.cell_width), heading_style)
    }
  }
}

// Breaks a form's name into one or two lines, and cuts what's left over.
fn heading_lines(form: Str, width: Size) -> List<Text> {
  lines = tui.wrap([Run { text: form }], width).map(runs => runs.map(run => run.text).join(""))
  if lines.size <= 1 { return [tui.truncate(form, width)] }
  [tui.truncate(lines[0].trim(), width), tui.truncate(lines[1..].join("").trim(), width)]
}

fn draw_row(edit frame: Frame, ladder: Ladder, layout: Layout, index: Size) {
  y = header_rows + index
  row = ladder.rows[index]
  frame.put(0, y, tui.truncate(ladder.study.speakers[index], layout.code_width), Style {})
  frame.put(layout.code_width, y, placement_text(row), Style {})

  reached = row.placement.step.reached
  if reached == 0 and row.known_cells() > 0 { frame.put(layout.left_of(0) - 1, y, "┃", Style {}) }
  for column in 0..row.marks.size {
    zone = shade(row.expects(column))
    style = if row.is_exception(column) { exception_style } else { zone }
    x = layout.left_of(column)
    frame.put(x, y, centered(cell_text(ladder, index, column), layout.cell_width), style)
    frame.put(x + layout.cell_width, y, if column + 1 == reached { "┃" } else { " " }, zone)
  }
}

// The Step and Exc. columns. A speaker with no known marks isn't shown as being on step 0, which
// would say that every form is absent.
fn placement_text(row: Row) -> Text {
  if row.known_cells() == 0 { return "?".pad_start(5) }
  tie = if steps.tied_reaches(row.marks).size > 1 { "~" } else { " " }
  exceptions = if row.placement.exceptions == 0 { "" } else { "{row.placement.exceptions}" }
  step = "{row.placement.step.reached}"
  "{step.pad_start(5)}{tie}{exceptions.pad_start(4)}"
}

fn cell_text(ladder: Ladder, index: Size, column: Size) -> Text {
  row = ladder.rows[index]
  count = ladder.study.count(ladder.study.speakers[index], ladder.study.forms[column])
  text = if count is none { unasked_symbol } else { symbol(row.marks[column]) }
  if row.is_exception(column) { "[{text}]" } else { text }
}

fn centered(text: Str, width: Size) -> Text {
  spare = max(width - tui.display_width(text), 0)
  "{" ".repeat(spare / 2)}{text}{" ".repeat(spare - spare / 2)}"
}
