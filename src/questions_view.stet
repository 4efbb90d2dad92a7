// The page that lists what to ask next.
import extra/term_ui as ui
import extra/tui { Style }
import ./questions { Question, Rival }
import ./study { Study }
import ./wording

const columns = [
  ui.TableColumn { title: "Speaker", width: :percent(13) },
  ui.TableColumn { title: "Form" },
  ui.TableColumn { title: "Needs", width: :fixed(11) },
  ui.TableColumn { title: "The order predicts", width: :fixed(19) },
  ui.TableColumn { title: "Its lead", width: :fixed(8) },
]

// The explanation always has this many rows, so that the list doesn't jump.
const explanation_rows = 3

pub fn show_progress(checked_forms: Size, forms: Size) {
  stage = if checked_forms < forms { "Listing" } else { "Ranking" }
  ui.spinner(
    title: "{stage} the questions. Checked {checked_forms.with_commas()} of {forms.with_noun("form")}…"
  )
  ui.progress_bar(checked_forms, forms)
  ui.spacer()
}

// Returns the position of the question that's now selected.
pub fn show(study: Study, questions: [Question], selected: Size) -> Size {
  if questions.is_empty() {
    ui.text("No cell is unknown, so there's nothing left to ask.")
    ui.spacer()
    return 0
  }

  ui.text(
    "Best tests first: where the order's lead over a rival is least, in exceptions.",
    style: Style { dim: true },
  )
  position = ui.table_list(
    "questions",
    columns,
    questions.size,
    selected,
    takes_focus: false,
    (row, column) => { ui.label(cell_text(study, questions[row], column)) },
  )

  ui.separator()
  ui.column(
    height: :fixed(explanation_rows),
    () => ui.text(explanation(study, questions[position])),
  )
  position
}

fn cell_text(study: Study, question: Question, column: Size) -> Text {
  match column {
    0 => study.speakers[question.row]
    1 => study.forms[question.column]
    2 => wording.chances(question.chances_needed)
    3 if question.rival is none => "nothing"
    3 => question.fitting.map(mark => mark.name).join(" or ")
    else => if question.rival is some(rival) { "{rival.margin}" } else { "" }
  }
}

fn explanation(study: Study, question: Question) -> Text {
  speaker = study.speakers[question.row]
  form = study.forms[question.column]
  rival = question.rival
    else return "The needed chances can't contradict the order, since any mark that they could give "
      + "{speaker} on “{form}” would fit."

  side = if rival.column < question.column { "before" } else { "after" }
  "If “{form}” turns out to be {rival.answer.name} for {speaker}, that's an exception, and evidence "
    + "for moving it {side} “{study.forms[rival.column]}”. That order {standing(rival)}."
}

fn standing(rival: Rival) -> Text {
  count = rival.margin.abs()
  match rival.margin.sign() {
    1 => "has {count.with_noun("more exception", "more exceptions")} so far"
    0 => "fits just as well so far"
    else => "already has {count.with_noun("fewer exception", "fewer exceptions")}"
  }
}
