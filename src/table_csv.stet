// Turns the table into CSV, for a spreadsheet.
import csv
import ./app
import ./ladder { Cell, Ladder }
import ./table_text

// Without this, a spreadsheet may misread accents.
const byte_order_mark = "\u{feff}"

// `Writer.for_people` would put most cells in quotes, so `as_text` guards the names instead.
pub fn encode(ladder: Ladder) -> Text {
  var writer = csv.Writer.for_programs(',')
  headings: List<Text> = ["Speaker", "Step", "Exceptions"]
  writer.write_row(headings + ladder.study.forms.map(form => as_text(form)))
  for index, row in ladder.rows {
    writer.write_cell(as_text(ladder.study.speakers[index]))
    writer.write_cell(table_text.step(row).trim_end())
    writer.write_cell("{row.placement.exceptions}")
    for column in 0..row.marks.size {
      writer.write_cell(table_text.cell(ladder, Cell { row: index, column }, :words))
    }

    writer.end_row()
  }

  byte_order_mark + writer.take_text()
}

// Puts a ' before each sign that could start a formula. A spreadsheet that expects semicolons or
// tabs starts a new cell at those, and at a line break, even inside quotes.
fn as_text(name: Str) -> Text {
  var text = "", may_start_cell = true
  for char in name.chars {
    if may_start_cell and is_formula_sign(char) { text.push('\'') }
    may_start_cell = match char {
      ';' | '\t' | '\r' | '\n' => true
      ' ' => may_start_cell
      '"' => may_start_cell and not text.is_empty()  // The quote that begins a name is kept.
      else => false
    }

    text.push_char(char)
  }

  text
}

fn is_formula_sign(char: Char) -> Bool { char is '=' | '+' | '-' | '@' | '＝' | '＋' | '－' | '＠' }
