// The spreadsheets in the working folder.
import io
import ./ladder { Ladder }
import ./table_csv

// Writes the table to a new file, and returns that file's name.
pub fn write_table(ladder: Ladder) -> Text {
  contents = table_csv.encode(ladder)
  var number = 0
  loop {
    number += 1
    name = "table-{number}.csv"
    io.save_new("./{name}", contents) catch io.Error { reason: :exists, .. } { continue }
    return name
  }
}
