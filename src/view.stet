// What the screen shows, and what each key does.
import extra/term_ui as ui
import ./marks { Mark }
import ./study { Study }

table symbol(mark: Mark) -> Str {
  :used     => "●"
  :variable => "◐"
  :absent   => "○"
  :unknown  => "?"
}

pub fn show(study: Study) {
  ui.column(height: :fill, () => {
    ui.label(study.forms.join(", "))
    for speaker in study.speakers {
      symbols = study.forms.map(form => symbol(study.mark(speaker, form)))
      ui.label("{speaker}  {symbols.join(" ")}")
    }
  })

  if ui.is_pressed(:char('q'), help: "quit") { ui.quit() }
  ui.key_help()
}
