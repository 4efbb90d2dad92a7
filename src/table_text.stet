// What the table says, on the screen and in the spreadsheet that e writes.
import ./ladder { Cell, Ladder, Row }
import ./marks { Mark }
import ./steps { Step }
import ./wording

// The screen shows symbols or counts, and a spreadsheet gets words.
pub type Notation = symbols | counts | words

pub table symbol(mark: Mark) -> Str {
  :used     => "●"
  :variable => "◐"
  :absent   => "○"
  :unknown  => "?"
}

pub const unasked_symbol = "·"

pub fn cell(ladder: Ladder, position: Cell, notation: Notation) -> Text {
  require position.row < ladder.rows.size, position.column < ladder.study.forms.size

  // **The brackets** are around the cells that break the speaker's step, and no others.
  spec speaker = ladder.study.speakers[position.row]
  spec form = ladder.study.forms[position.column]
  spec own_mark = ladder.study.mark(speaker, form)
  spec is_marked = breaks_step(own_mark, position.column, ladder.rows[position.row].placement.step)
  claim result.starts_with("[") == is_marked and result.ends_with("]") == is_marked

  // A cell shows its own mark or its own count.
  claim match (ladder.study.count(speaker, form), notation) {
    (none, :words) => result.is_empty()
    (none, _) => result == "·"
    (some(_), :words) => result == framed(own_mark.name, is_marked)
    (some(_), :symbols) => result == framed(symbol(own_mark), is_marked)
    (some(own), :counts) => result == framed(
      signed_decimal(own.uses)
        + "/"
        + signed_decimal(own.chances)
        + if own_mark == :unknown { "?" } else { "" },
      is_marked,
    )
  }

  study = ladder.study
  count = study.count(study.speakers[position.row], study.forms[position.column])
    else return if notation == :words { "" } else { unasked_symbol }
  row = ladder.rows[position.row]
  mark = row.marks[position.column]
  text: Text = match notation {
    :words => mark.name
    :symbols => symbol(mark)
    :counts if mark == :unknown => wording.count(count) + symbol(mark)
    :counts => wording.count(count)
  }

  if row.is_exception(position.column) { "[{text}]" } else { text }
}

spec fn framed(text: [u8], is_marked: Bool) -> [u8] {
  if is_marked { "[" + text + "]" } else { text }
}

// A row should read used, then variable, then absent.
spec fn breaks_step(mark: Mark, column: Int, step: Step) -> Bool {
  match mark {
    :unknown => false
    :used => column >= step.settled
    :variable => column < step.settled or column >= step.reached
    :absent => column < step.reached
  }
}

// The Step column. A speaker with no known marks isn't shown as being on step 0, which would say
// that every form is absent.
pub fn step(row: Row) -> Text {
  proved require steps.is_best(row.marks, row.placement)
  claim if not has_known_cell(row) {
    result == "? "
  } else {
    result == signed_decimal(row.placement.step.reached) + if is_tied(row) { "~" } else { " " }
  }

  if row.known_cells() == 0 { return "? " }
  ties = steps.tied_reaches(row.marks)
  prove if ties.size > 1 {
    ties[0] != ties[1] and ties.has(ties[0]) and ties.has(ties[1])
  }

  "{row.placement.step.reached}{if ties.size > 1 { "~" } else { " " }}"
}

spec fn has_known_cell(row: Row) -> Bool {
  any mark in row.marks { mark != :unknown }
}

// A step that reaches another number of forms has as few exceptions.
spec fn is_tied(row: Row) -> Bool {
  any reached in 0..=row.marks.size {
    reached != row.placement.step.reached
      and steps.can_reach(row.marks, reached, row.placement.exceptions)
  }
}

// The Exc. column.
pub fn exceptions(row: Row) -> Text {
  proved require steps.is_best(row.marks, row.placement)

  // It's the number of this row's cells that are in brackets, on the screen or scrolled off it.
  spec marked = range_list(0, row.marks.size)
    .count(column => breaks_step(row.marks[column], column, row.placement.step))
  claim if marked == 0 { result.is_empty() } else { result == signed_decimal(marked) }

  proof steps.marked_cells_are_counted(row.marks, row.placement.step, row.marks.size)
  if row.placement.exceptions == 0 { "" } else { "{row.placement.exceptions}" }
}

// What's drawn after the first `forms` columns of a row.
pub fn edge(row: Row, forms: Size) -> Str {
  claim result
    == if has_known_cell(row) and forms == row.placement.step.reached { "┃" } else { " " }

  if forms == row.placement.step.reached and row.known_cells() > 0 { "┃" } else { " " }
}
