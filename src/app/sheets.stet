// Bringing a spreadsheet's counts in: its name, its preview, and then a or r.
part of app

pub fn App.ask_for_sheet(edit self) { (@prompt, @input) = (:sheet_name, "") }

pub fn App.preview_sheet(edit self, take sheet: Sheet) {
  claim succeeds == preview.is_within_limits(old sheet, old @ladder.study)
  claim identical(@ladder.study, old @ladder.study)
  claim if succeeds {
    @prompt is some(:preview(shown)) and identical(shown.sheet, old sheet)
  } else {
    identical(self, old self)
  }

  (@prompt, @input) = (:preview(Frozen.of(Preview.of(sheet, @ladder.study))), "")
}

pub fn App.preview(self) -> Frozen<Preview>? {
  if @prompt is some(:preview(preview)) { preview } else { none }
}

// Adds the counts on show to the study's. If that's refused, they stay on show.
pub fn App.add_sheet(edit self) {
  // **Whole or not at all,** and just what was shown.
  claim if old @prompt is some(:preview(shown))
      and study.has_room_for(old @ladder.study, shown.sheet.cells) {
    study.are_counts_added(old @ladder.study, @ladder.study, shown.sheet.cells)
  } else {
    identical(@ladder.study, old @ladder.study)
  }

  claim is_not_made_huge(old @ladder.study, @ladder.study)

  preview = @preview() else return
  var edited = copy @ladder.study
  edited.add_counts(preview.sheet.cells) catch e {
    @notice = "Nothing was added, since a sum is too large to keep ({e.speaker}, “{e.form}”)."
    return
  }

  cells = preview.sheet.cells.size.with_noun("cell")
  @finish_sheet(edited, "Added {wording.chances(preview.chances)} to {cells}.")
}

// Replaces the study's counts with those on show, in just the cells that have one.
pub fn App.replace_with_sheet(edit self) {
  claim if old @prompt is some(:preview(shown)) {
    study.are_counts_set(old @ladder.study, @ladder.study, shown.sheet.cells)
  } else {
    identical(@ladder.study, old @ladder.study)
  }

  claim is_not_made_huge(old @ladder.study, @ladder.study)

  preview = @preview() else return
  var edited = copy @ladder.study
  edited.set_counts(preview.sheet.cells)
  cells = preview.sheet.cells.size.with_noun("cell")
  @finish_sheet(edited, "Replaced the counts of {cells} with the file's.")
}

spec fn is_not_made_huge(before: Study, after: Study) -> Bool {
  after.speakers.size <= max(before.speakers.size, 10_000)
    and after.forms.size <= max(before.forms.size, 1000)
}

// If nothing changed, u would take back some earlier change, so it isn't offered.
fn App.finish_sheet(edit self, take edited: Study, report: Str) {
  before = @revision
  @change_to(edited)
  @close_prompt()
  @notice = if @revision == before {
    "The file's counts changed nothing."
  } else {
    "{report} Press u to undo."
  }
}
