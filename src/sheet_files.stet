// The spreadsheets in the working folder.
import io
import unicode
import ./ladder { Ladder }
import ./sheet { Sheet }
import ./table_csv

pub data BadName {}

pub fn read(typed_name: Str) -> Sheet {
  name = unicode.trim(typed_name)
  if name.has('/') or not name.ends_with(".csv") { fail BadName {} }
  sheet.parse(io.read("./{name}"))
}

// Writes the table to a new file, and returns that file's name.
pub fn write_table(ladder: Ladder) -> Text {
  contents = table_csv.encode(ladder)
  var number = 0
  loop {
    number += 1
    name = "table-{number}.csv"
    io.save_new("./{name}", contents) catch io.Error { reason: :exists, .. } { continue }
    return name
  }
}
