// Reads the counts in a spreadsheet that was saved as CSV.
import csv
import unicode
import ./marks { Count }
import ./study { CellCounts, Name }
import ./typed

// The cells are in the order of their first counted rows.
pub type Sheet { pub readonly cells: CellCounts = Map(), pub readonly skipped_rows: Int = 0 }

// Why a whole file is refused.
pub type Refusal =
  | not_utf8
  | no_counted_rows
  | missing_heading(Text)
  | repeated_heading(Text)
  | both_kinds
  | bad_row(line: Size, problem: Problem)

pub table Problem  | message: Str {
  broken_quoting   | "the quoting is broken."
  bad_line_ending  | "lines have to end in LF or CR LF."
  wrong_cell_count | "the row doesn't have one cell for each heading."
  blank_name       | "the speaker or the form is blank."
  line_break       | "the speaker or the form has a line break."
  bad_token        | "“used” has to be 1, yes, 0, no, NA or blank."
  not_a_count      | "“uses” and “chances” have to be whole numbers."
  too_many_uses    | "there can't be more uses than chances."
  too_large        | "that would make the count too large to keep."
}

pub fn Refusal.message(self) -> Text {
  match self {
    :not_utf8 => "The file isn't UTF-8. Save it as CSV UTF-8."
    :no_counted_rows => "The file has no row that counts."
    :missing_heading(heading) => "The first row lacks the heading “{heading}”."
    :repeated_heading(heading) => "The first row repeats the heading “{heading}”."
    :both_kinds => "The file has both kinds of heading: “used”, and “uses” with “chances”."
    :bad_row(line, problem) => "Refused at line {line}: {problem.message}"
  }
}

pub fn parse(bytes: [u8]) -> Sheet {
  text = bytes.utf8() else fail Refusal.not_utf8
  separator = separator_of(text)
  strict = without_spaces_around_quotes(text, separator)
  var reader = csv.reader(strict, separator), sheet = Sheet {}
  if not next_row(edit reader) { fail Refusal.no_counted_rows }

  columns = Columns.of(headings_of(reader.row))
  while next_row(edit reader) {
    sheet.add_row(columns, reader.row) catch problem { fail Refusal.bad_row(reader.line, problem) }
  }

  if sheet.cells.is_empty() { fail Refusal.no_counted_rows }
  sheet
}

fn without_spaces_around_quotes(text: Str, separator: csv.Separator) -> Text {
  csv.repair(text, separator, csv.Leniency { trim_around_quotes: true })
}

// Moves on to the next row that isn't blank. Returns false if there's none.
fn next_row(edit reader: csv.Reader) -> Bool {
  loop {
    has_row = reader.next() catch e {
      problem = if e.kind == :bare_cr { Problem.bad_line_ending } else { Problem.broken_quoting }
      fail Refusal.bad_row(reader.line, problem)
    }

    if not has_row { return false }
    if reader.row.any(cell => not unicode.trim(cell).is_empty()) { return true }
  }
}

// If neither gives all the needed headings, the one that comes closer gives the better reason.
fn separator_of(text: Str) -> csv.Separator {
  if missing_headings(text, ';') < missing_headings(text, ',') { ';' } else { ',' }
}

fn missing_headings(text: Str, separator: csv.Separator) -> Int {
  strict = without_spaces_around_quotes(text, separator)
  var reader = csv.reader(strict, separator)
  has_row = next_row(edit reader) catch _ { false }
  headings: List<Text> = if has_row { headings_of(reader.row) } else { [] }
  needed_headings(headings).count(heading => not headings.has(heading))
}

fn headings_of(row: [Text]) -> List<Text> { row.map(cell => unicode.trim(cell).lower_ascii()) }

fn needed_headings(headings: [Text]) -> List<Text> {
  if is_tallies(headings) {
    ["speaker", "form", "uses", "chances"]
  } else {
    ["speaker", "form", "used"]
  }
}

fn is_tallies(headings: [Text]) -> Bool {
  not headings.has("used") and (headings.has("uses") or headings.has("chances"))
}

// Where the needed cells are in each row, which has `size` cells in all.
data Columns { size: Size, speaker: Size, form: Size, kind: Kind }

type Kind = tokens(used: Size) | tallies(uses: Size, chances: Size)

fn Columns.of(headings: [Text]) -> Columns {
  (speaker, form) = (column_of(headings, "speaker"), column_of(headings, "form"))
  if headings.has("used") and headings.has("uses") and headings.has("chances") {
    fail Refusal.both_kinds
  }

  kind = if is_tallies(headings) {
    Kind.tallies(column_of(headings, "uses"), column_of(headings, "chances"))
  } else {
    Kind.tokens(column_of(headings, "used"))
  }

  Columns { size: headings.size, speaker, form, kind }
}

fn column_of(headings: [Text], heading: Text) -> Size {
  if headings.count(other => other == heading) > 1 { fail Refusal.repeated_heading(heading) }
  headings.find(heading) else fail Refusal.missing_heading(heading)
}

fn Sheet.add_row(edit self, columns: Columns, row: [Text]) {
  // **Exactly once, in its own cell.** An uncoded row is in no cell, and is counted as skipped.
  claim if succeeds {
    columns.count_in(row) returns coded and match coded {
      none => identical(@cells, old @cells) and @skipped_rows == old @skipped_rows + 1
      some(count) => name_in(row[columns.speaker]) returns speaker
        and name_in(row[columns.form]) returns form
        and is_counted(old @cells, @cells, (speaker, form), count)
        and @skipped_rows == old @skipped_rows
    }
  }

  if row.size != columns.size { fail Problem.wrong_cell_count }
  count = columns.count_in(row) else {
    @skipped_rows += 1
    return
  }

  cell = (name_in(row[columns.speaker]), name_in(row[columns.form]))
  so_far = @cells.get(cell) else Count { uses: 0, chances: 0 }
  @cells[cell] = so_far.plus(count) else fail Problem.too_large
}

spec fn is_counted(
  before: CellCounts,
  after: CellCounts,
  cell: (Name, Name),
  count: Count,
) -> Bool {
  after.get(cell) is some(sum)
    and marks.is_sum(sum, before.get(cell), count)
    and every other: (Name, Name) { other == cell or after.get(other) == before.get(other) }
}

// Returns none for an uncoded row.
fn Columns.count_in(self, row: [Text]) -> Count? {
  match @kind {
    :tokens(used) => token(unicode.trim(row[used]).lower_ascii())
    :tallies(uses, chances) => tally(row[uses], row[chances])
  }
}

fn token(used: Str) -> Count? {
  match used {
    "1" | "yes" => Count { uses: 1, chances: 1 }
    "0" | "no" => Count { uses: 0, chances: 1 }
    "" | "na" => none
    else => fail Problem.bad_token
  }
}

fn tally(uses_cell: Str, chances_cell: Str) -> Count {
  (uses, chances) = (number_in(uses_cell), number_in(chances_cell))
  if uses > chances { fail Problem.too_many_uses }
  Count { uses, chances }
}

fn number_in(cell: Str) -> Int {
  digits = unicode.trim(cell)
  typed.whole_number(digits) else {
    is_number = not digits.is_empty() and digits.bytes.all(byte => byte.is_digit())
    fail if is_number { Problem.too_large } else { Problem.not_a_count }
  }
}

fn name_in(cell: Str) -> Name {
  if cell.chars.any(char => char is '\n'..='\r' | '\u{85}' | '\u{2028}' | '\u{2029}') {
    fail Problem.line_break
  }

  typed.name(cell) catch _ { fail Problem.blank_name }
}
