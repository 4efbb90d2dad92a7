// What a spreadsheet would bring into a study, to be looked at before anything changes.
import ./sheet { Sheet }
import ./study { Name, Study }

// Only a spreadsheet's new names are held to these. A study that's typed in or opened isn't.
const max_speakers = 10_000
const max_forms = 1000

// Why a whole file is refused, with how many the study would have had.
pub type TooMany = speakers(Int) | forms(Int)

// The limit comes first, since a long notice is cut short.
pub fn TooMany.message(self) -> Text {
  (limit, total) = match self {
    :speakers(count) => ("{max_speakers.with_commas()} speakers", count)
    :forms(count) => ("{max_forms.with_commas()} forms", count)
  }

  "Refused: the limit is {limit}, and the study would have {total.with_commas()}."
}

pub data Preview {
  sheet: Sheet,
  // Each cell's chances fit in an Int, but their total needn't.
  chances: i128,
  // How many of the sheet's cells already have a count in the study.
  filled_cells: Int,
  new_speakers: List<Name>,
  new_forms: List<Name>,
}

// The names on show are the ones that the study would gain, and it has room for them.
pub spec fn Preview.is_for(self, study: Study) -> Bool {
  @new_speakers == study.new_speakers(@sheet.cells)
    and @new_forms == study.new_forms(@sheet.cells)
    and is_within_limits(@sheet, study)
}

pub spec fn is_within_limits(sheet: Sheet, study: Study) -> Bool {
  study.new_speakers(sheet.cells).size <= max(10_000 - study.speakers.size, 0)
    and study.new_forms(sheet.cells).size <= max(1000 - study.forms.size, 0)
}

pub fn Preview.of(take sheet: Sheet, study: Study) -> Preview {
  claim succeeds == is_within_limits(old sheet, study)
  claim if succeeds { result.is_for(study) and identical(result.sheet, old sheet) }

  (new_speakers, new_forms) = (study.new_speakers(sheet.cells), study.new_forms(sheet.cells))
  (speakers, forms) = (study.speakers.size + new_speakers.size, study.forms.size + new_forms.size)
  if not new_speakers.is_empty() and speakers > max_speakers { fail TooMany.speakers(speakers) }
  if not new_forms.is_empty() and forms > max_forms { fail TooMany.forms(forms) }

  var chances: i128 = 0, filled_cells = 0
  for (speaker, form), count in sheet.cells {
    chances += count.chances
    if study.count(speaker, form) is not none { filled_cells += 1 }
  }

  Preview { sheet, chances, filled_cells, new_speakers, new_forms }
}
