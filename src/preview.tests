import ./helpers/studies { study_before_import, tokens_csv }
import ./marks { Count }

test "a preview has the totals and the new names" {
  preview = Preview.of(sheet.parse(tokens_csv), study_before_import())
  expect (preview.chances, preview.sheet.cells.size, preview.filled_cells) == (5, 3, 1)
  expect preview.new_speakers == ["S3"] and preview.new_forms == ["-ing"]
}

test "new names are in the order of their first counted rows" {
  text = "speaker,form,used\nS7,x,NA\nS9,z,1\nS8,y,0\nS9,x,1\nS7,z,1\nS1,a,0"
  preview = Preview.of(sheet.parse(text), study_before_import())
  expect preview.new_speakers == ["S9", "S8", "S7"] and preview.new_forms == ["z", "y", "x"]
}

test "a study that's past a limit only refuses new names of that sort" {
  (mine, more_of_that, more_of_the_other, limit): (Str, Str, Str, Int) =
    each(("N#,a,1", "new,a,1", "S1,new,1", 10_000), ("S1,f#,1", "S1,new,1", "new,a,1", 1000))
  var study = study_before_import()
  rows = List.filled_by(limit, number => mine.replace("#", "{number}")).join("\n")
  study.set_counts(tokens(rows).cells)
  expect Preview.of(tokens(rows), study).filled_cells == limit
  expect Preview.of(tokens(more_of_the_other), study) succeeds
  expect Preview.of(tokens(more_of_that), study) fails _
}

fn tokens(rows: Str) -> Sheet { sheet.parse("speaker,form,used\n{rows}") }

test "0/0 is already a count, and the total may be too large for one cell" {
  var study = study_before_import()
  study.set_count("S2", "b", Count { uses: 0, chances: 0 })
  text = "speaker,form,uses,chances\nS9,a,1,5\nS2,b,0,9223372036854775807"
  preview = Preview.of(sheet.parse(text), study)
  expect preview.filled_cells == 1 and "{preview.chances}" == "9223372036854775812"
}
