// What a spreadsheet would bring into a study, to be looked at before anything changes.
import ./sheet { Sheet }
import ./study { Name, Study }

pub data Preview {
  sheet: Sheet,
  // Each cell's chances fit in an Int, but their total needn't.
  chances: i128,
  // How many of the sheet's cells already have a count in the study.
  filled_cells: Int,
  new_speakers: List<Name>,
  new_forms: List<Name>,
}

// The names on show are the ones that the study would gain.
pub spec fn Preview.is_for(self, study: Study) -> Bool {
  @new_speakers == study.new_speakers(@sheet.cells) and @new_forms == study.new_forms(@sheet.cells)
}

pub fn Preview.of(take sheet: Sheet, study: Study) -> Preview {
  claim result.is_for(study) and identical(result.sheet, old sheet)

  var chances: i128 = 0, filled_cells = 0
  for (speaker, form), count in sheet.cells {
    chances += count.chances
    if study.count(speaker, form) is not none { filled_cells += 1 }
  }

  Preview {
    chances,
    filled_cells,
    new_speakers: study.new_speakers(sheet.cells),
    new_forms: study.new_forms(sheet.cells),
    sheet,
  }
}
