// The page that lists the keys, and says how to read the table.
import extra/term_ui as ui
import extra/tui { Style }

const keys: [(Str, Str)] = [
  ("arrows, h j k l", "move; so do Home, End, Page Up and Page Down"),
  ("n  f", "add a speaker, or a form"),
  ("Enter, a digit", "enter uses and chances, as in 3/10; Delete clears them"),
  ("N  F", "rename the speaker, or the form"),
  ("d  D", "remove the speaker, or the form"),
  ("v", "switch between marks and counts"),
  ("t", "set the cutoffs for unknown, absent and used"),
  ("r", "rearrange the forms and the speakers toward a staircase"),
  ("<  >", "move the form, to try an order of your own"),
  ("s", "sort the speakers by step, and leave the forms"),
  ("i", "read counts from a .csv file, to add or to replace"),
  ("e", "write the table to a new .csv file, for a spreadsheet"),
  ("u  U", "undo a change, or bring back the last one undone"),
  ("Tab", "go on to the shuffles, and then the questions"),
  ("o", "on the Shuffles page, switch between by form and by speaker"),
  ("q", "quit; every change is saved as you go"),
]

const key_width = 17

pub fn show() {
  ui.separator()

  // With the focus, it would scroll by the arrows itself, but Tab would no longer turn the page.
  if ui.is_pressed(:up) or ui.is_pressed(:char('k')) { ui.scroll_by("help", -1) }
  if ui.is_pressed(:down) or ui.is_pressed(:char('j')) { ui.scroll_by("help", 1) }
  ui.scroll("help", takes_focus: false, () => {
    for (key, meaning) in keys {
      ui.row(() => {
        ui.label(key, style: Style { bold: true }, width: :fixed(key_width))
        ui.label(meaning)
      })
    }

    ui.label("")
    ui.text(
      "A speaker on step 3 has taken up the first three forms and none of the rest. The newest of "
        + "the three may still be variable, so a row should read used, then variable, then absent. "
        + "A known cell that doesn't is an exception. The fit is the share of known cells that do."
    )
  })
}
