// What the screen shows, and what each key does.
import extra/term_ui as ui
import extra/tui { Run, Style }
import ./ladder { Ladder }
import ./marks { Cutoffs }
import ./table_view { shade, symbol }
import ./wording

pub fn show(ladder: Ladder) {
  ui.label("Who Says It Which Way", style: Style { bold: true })
  ui.label(summary(ladder))
  ui.separator()
  ui.canvas((edit frame) => table_view.draw(edit frame, ladder))
  ui.separator()
  ui.styled_text(legend(ladder.study.cutoffs))
  if ui.is_pressed(:char('q'), help: "quit") { ui.quit() }
  ui.key_help()
}

fn summary(ladder: Ladder) -> Text {
  speakers = ladder.study.speakers.size.with_noun("speaker", "speakers")
  forms = ladder.study.forms.size.with_noun("form", "forms")
  known = ladder.known_cells()
  if known == 0 { return "{speakers}, {forms}. Nothing is known yet." }

  exceptions = wording.exceptions(ladder.exceptions())
  cells = known.with_noun("known cell", "known cells")
  fit = wording.percent(known - ladder.exceptions(), known)
  "{speakers}, {forms}. {exceptions} in {cells}: a fit of {fit}."
}

fn legend(cutoffs: Cutoffs) -> List<Run> {
  chances = cutoffs.min_chances.with_noun("chance", "chances")
  [
    Run { text: " {symbol(:used)} ", style: shade(:used) },
    Run { text: " used, {cutoffs.used_percent}% or more  " },
    Run { text: " {symbol(:variable)} ", style: shade(:variable) },
    Run { text: " variable   {symbol(:absent)} absent, {cutoffs.absent_percent}% or less  " },
    Run { text: "[ ]", style: table_view.exception_style },
    Run { text: " exception\n {symbol(:unknown)}  under {chances}   " },
    Run { text: "{table_view.unasked_symbol} not asked   ┃ the speaker's step   ~ tied step" },
  ]
}
