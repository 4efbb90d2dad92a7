import ./helpers { first_study, tokens_csv }
import ./marks { Count }

test "a preview has the totals and the new names" {
  preview = Preview.of(sheet.parse(tokens_csv), first_study())
  expect (preview.chances, preview.sheet.cells.size, preview.filled_cells) == (5, 3, 1)
  expect preview.new_speakers == ["S3"] and preview.new_forms == ["-ing"]
}

test "new names are in the order of their first counted rows" {
  text = "speaker,form,used\nS7,x,NA\nS9,z,1\nS8,y,0\nS9,x,1\nS7,z,1\nS1,a,0"
  preview = Preview.of(sheet.parse(text), first_study())
  expect preview.new_speakers == ["S9", "S8", "S7"] and preview.new_forms == ["z", "y", "x"]
}

test "0/0 is already a count, and the total may be too large for one cell" {
  var study = first_study()
  study.set_count("S2", "b", Count { uses: 0, chances: 0 })
  text = "speaker,form,uses,chances\nS9,a,1,5\nS2,b,0,9223372036854775807"
  preview = Preview.of(sheet.parse(text), study)
  expect preview.filled_cells == 1 and "{preview.chances}" == "9223372036854775812"
}
