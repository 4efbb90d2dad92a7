// Shows what a spreadsheet would bring into the study.
import extra/term_ui as ui
import extra/tui { Style }
import ./preview { Preview }
import ./wording

pub fn show(preview: Preview) {
  ui.separator()

  // The totals scroll too, so that they can't take all of a small screen from the names.
  ui.scroll_list("preview", 1 + preview.new_speakers.size + preview.new_forms.size, index => {
    if index == 0 {
      ui.text(totals(preview), style: Style { bold: true })
    } else {
      ui.text(new_name(preview, index - 1))
    }
  })

  if ui.is_pressed(:char('k')) { ui.scroll_by("preview", -1) }
  if ui.is_pressed(:char('j')) { ui.scroll_by("preview", 1) }
}

fn totals(preview: Preview) -> Text {
  cells = preview.sheet.cells.size.with_noun("cell")
  filled = preview.filled_cells.with_noun("already has", "already have")
  skipped = preview.sheet.skipped_rows.with_noun("uncoded row was", "uncoded rows were")
  speakers = preview.new_speakers.size.with_noun("new speaker")
  forms = preview.new_forms.size.with_noun("new form")
  "The file has {wording.chances(preview.chances)} in {cells}, of which {filled} a count.\n"
    + "{skipped} skipped. It brings {speakers} and {forms}."
}

// The speakers come first, and then the forms.
fn new_name(preview: Preview, index: Int) -> Text {
  if preview.new_speakers.get(index) is some(speaker) { return "New speaker: {speaker}" }
  "New form: “{preview.new_forms[index - preview.new_speakers.size]}”"
}
