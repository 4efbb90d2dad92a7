// What the screen shows, and what each key does.
import io
import extra/term_ui as ui
import extra/tui { Run, Style }
import ./app { App, Page }
import ./details
import ./entry { Entry }
import ./help_view
import ./ladder { Ladder }
import ./marks { Cutoffs }
import ./preview { TooMany }
import ./preview_view
import ./questions_view
import ./sheet
import ./sheet_files
import ./shuffles_view
import ./table_text { symbol, unasked_symbol }
import ./table_view { shade }
import ./wording

const notice_style = Style { color: :yellow, bold: true }

// Page Up and Page Down move this many speakers.
const page_rows = 10

// The room for what's typed at a prompt, together with the hint about Esc.
const min_answer_width = 32

// This runs again after every key or timer, so it changes the state only inside a handler.
pub fn show(edit app: App) {
  // A notice stays until the next key, which then goes on as usual.
  ui.intercept_keys(_ => {
    app.notice.clear()
    false
  })

  title_line(app.page)

  // The page only gets the room that's left, so it can't push a prompt or a warning off the screen.
  ui.with_size((_, _) => {
    ui.text(summary(app.ladder.value))
    if app.preview() is some(preview) { return preview_view.show(preview.value) }
    match app.page {
      :ladder => table_page(app)
      :shuffles => shuffles_page(edit app)
      :questions => questions_page(edit app)
      :help => help_view.show()
    }
  })

  ui.label(app.notice, style: notice_style)
  match app.prompt {
    some(:entry(entry)) => entry_prompt(edit app, entry)
    some(:sheet_name) => sheet_name_prompt(edit app)
    some(:preview(_)) => confirm_sheet(edit app)
    none => page_keys(edit app)
  }
}

fn page_keys(edit app: App) {
  if app.page == :ladder {
    if ui.is_pressed(:char('v')) { app.shows_counts = not app.shows_counts }
    cursor_keys(edit app)
    entry_keys(edit app)
    ordering_keys(edit app)
    spreadsheet_keys(edit app)
  } else if ui.is_pressed(:escape, help: "table") {
    app.open(:ladder)
  }

  common_keys(edit app)
  ui.key_help()
}

fn title_line(current: Page) {
  ui.row(gap: 1, () => {
    ui.label("Who Says It Which Way", style: Style { bold: true })
    ui.spacer()
    for page in Page.all {
      ui.label(" {page.title} ", style: Style { reverse: page == current })
    }
  })
}

fn shuffles_page(edit app: App) {
  if ui.is_pressed(:char('o'), help: "other kind") { app.switch_shuffles() }
  ui.separator()
  shuffles_view.show(app.shuffling)
}

fn questions_page(edit app: App) {
  ui.separator()
  if app.listing is some(listing) and not listing.is_finished() {
    return questions_view.show_progress(listing.checked_forms(), app.ladder.study.forms.size)
  }

  selected = questions_view.show(app.ladder.study, app.questions(), app.selected_question)

  // While a count is being typed, the selection stays on the question that it will answer.
  if app.prompt is not none { return }
  app.selected_question = selected
  if ui.is_pressed(:char('k')) { app.move_selection(-1) }
  if ui.is_pressed(:char('j')) { app.move_selection(1) }
  if ui.is_pressed(:enter, help: "answer") { app.ask_for_answer() }
}

fn table_page(app: App) {
  ui.canvas((edit frame) => table_view.draw(edit frame, app))
  ui.separator()
  ui.styled_text(legend(app.ladder.study.cutoffs))
  if app.form() is none {
    ui.label("Press f to add a speech form.")
  } else if app.speaker() is none {
    ui.label("Press n to add a speaker.")
  } else {
    ui.text(details.of_cell(app.ladder.value, app.cursor))
    ui.label(details.of_step(app.ladder.rows[app.cursor.row]))
  }
}

fn entry_prompt(edit app: App, asked: Entry) {
  (title, placeholder): (Text, Text) = match asked {
    :new_speaker =>
      ("New speaker's code:", "{entry.next_code(app.ladder.study)} (use a code, not a name)")
    :new_form => ("New form:", "")
    :count(speaker, form) => ("{cell_name(speaker, form)}, uses/chances:", "as in 3/10")
    :added_count(speaker, form) => {
      so_far = wording.count(app.ladder.study.count_so_far(speaker, form))
      ("{cell_name(speaker, form)} has {so_far} so far. Add uses/chances:", "as in 3/10")
    }
    :rename_speaker(_) => ("Speaker's code:", "")
    :rename_form(_) => ("Form's name:", "")
    :cutoffs => ("Fewest chances, absent up to %, used from %:", "")
    :remove_speaker(row) => return confirm_removal(edit app, app.ladder.study.speakers[row])
    :remove_form(column) => return confirm_removal(edit app, app.ladder.study.forms[column])
  }

  if input_field(title, placeholder, edit app.input) { app.submit_entry() }
  if ui.is_pressed(:escape) { app.close_prompt() }
}

// Returns true when Enter is pressed.
fn input_field(title: Str, placeholder: Str, edit input: Text) -> Bool {
  var is_entered = false

  // The title goes above the answer, if it would leave too little room beside it.
  ui.with_size(height: :fit, (columns, _) => {
    is_above = columns - tui.display_width(title) < min_answer_width
    if is_above { ui.text(title, style: Style { bold: true }) }
    ui.row(gap: 1, () => {
      if not is_above { ui.label(title, style: Style { bold: true }) }
      is_entered = ui.text_input("answer", edit input, placeholder: placeholder)
      ui.label("Esc cancels", style: Style { dim: true })
    })
  })

  is_entered
}

fn cell_name(speaker: Str, form: Str) -> Text { tui.truncate("{speaker}, {form}", 28) }

fn confirm_removal(edit app: App, name: Str) {
  ui.text(
    "Remove “{tui.truncate(name, 30)}” and its counts? y removes, Esc keeps",
    style: notice_style,
  )
  if ui.is_pressed(:char('y')) { app.submit_entry() }
  if ui.is_pressed(:escape) or ui.is_pressed(:char('n')) { app.close_prompt() }
}

fn sheet_name_prompt(edit app: App) {
  if input_field("Read counts from:", "as in tokens.csv", edit app.input) {
    app.preview_sheet(sheet_files.read(app.input)) catch e {
      app.notice = match e {
        sheet_files.BadName(_) => "Type the name of a .csv file in the working folder."
        // The prompt shows the name, and a long one would push the reason off the screen.
        io.Error(failure) => "Can't read {io.Error { ..failure, path: "the file" }.unquoted()}."
        sheet.Refusal(refusal) => refusal.message()
        TooMany(too_many) => too_many.message()
      }
    }
  }

  if ui.is_pressed(:escape) { app.close_prompt() }
}

fn confirm_sheet(edit app: App) {
  ui.text(
    "a adds these counts, r replaces those of the same cells, Esc changes nothing",
    style: notice_style,
  )
  if ui.is_pressed(:char('a')) { app.add_sheet() }
  if ui.is_pressed(:char('r')) { app.replace_with_sheet() }
  if ui.is_pressed(:escape) { app.close_prompt() }
}

fn entry_keys(edit app: App) {
  if ui.is_pressed(:enter, help: "count") { app.ask_for_count(none) }
  for digit in "0123456789".chars {
    if ui.is_pressed(:char(digit)) { app.ask_for_count(digit) }
  }

  if ui.is_pressed(:delete) or ui.is_pressed(:backspace) { app.clear_count() }
  if ui.is_pressed(:char('n'), help: "speaker") { app.ask(:new_speaker) }
  if ui.is_pressed(:char('f'), help: "form") { app.ask(:new_form) }
  if ui.is_pressed(:char('t')) { app.ask_for_cutoffs() }
  if app.speaker() is some(speaker) {
    if ui.is_pressed(:char('N')) { app.ask(:rename_speaker(app.cursor.row), speaker) }
    if ui.is_pressed(:char('d')) { app.ask(:remove_speaker(app.cursor.row)) }
  }

  if app.form() is some(form) {
    if ui.is_pressed(:char('F')) { app.ask(:rename_form(app.cursor.column), form) }
    if ui.is_pressed(:char('D')) { app.ask(:remove_form(app.cursor.column)) }
  }
}

fn common_keys(edit app: App) {
  if ui.is_pressed(:char('r'), help: "rearrange") { app.rearrange() }
  if ui.is_pressed(:char('u')) { app.retrace(:undo) }
  if ui.is_pressed(:char('U')) { app.retrace(:redo) }
  if ui.is_pressed(:tab, help: "page") { app.open_next_page() }
  if ui.is_pressed(:char('?'), help: "help") { app.open(:help) }
  if ui.is_pressed(:char('q'), help: "quit") { ui.quit() }
}

fn ordering_keys(edit app: App) {
  if ui.is_pressed(:char('<')) { app.move_form(-1) }
  if ui.is_pressed(:char('>')) { app.move_form(1) }
  if ui.is_pressed(:char('s')) { app.sort_speakers() }
}

fn spreadsheet_keys(edit app: App) {
  if ui.is_pressed(:char('i')) { app.ask_for_sheet() }
  if ui.is_pressed(:char('e')) {
    app.notice = "Wrote {sheet_files.write_table(app.ladder.value)}." catch e {
      "Can't write {e.unquoted()}."
    }
  }
}

fn cursor_keys(edit app: App) {
  if ui.is_pressed(:up) or ui.is_pressed(:char('k')) { app.move_cursor(-1, 0) }
  if ui.is_pressed(:down) or ui.is_pressed(:char('j')) { app.move_cursor(1, 0) }
  if ui.is_pressed(:left) or ui.is_pressed(:char('h')) { app.move_cursor(0, -1) }
  if ui.is_pressed(:right) or ui.is_pressed(:char('l')) { app.move_cursor(0, 1) }
  if ui.is_pressed(:page_up) { app.move_cursor(-page_rows, 0) }
  if ui.is_pressed(:page_down) { app.move_cursor(page_rows, 0) }
  if ui.is_pressed(:home) { app.move_cursor(0, -app.cursor.column) }
  if ui.is_pressed(:end) { app.move_cursor(0, app.ladder.study.forms.size) }
}

fn summary(ladder: Ladder) -> Text {
  speakers = ladder.study.speakers.size.with_noun("speaker", "speakers")
  forms = ladder.study.forms.size.with_noun("form", "forms")
  known = ladder.known_cells()
  if known == 0 { return "{speakers}, {forms}. Nothing is known yet." }

  exceptions = wording.exceptions(ladder.exceptions())
  cells = known.with_noun("known cell", "known cells")
  fit = wording.percent(known - ladder.exceptions(), known)
  "{speakers}, {forms}. {exceptions} in {cells}: a fit of {fit}."
}

fn legend(cutoffs: Cutoffs) -> List<Run> {
  chances = wording.chances(cutoffs.min_chances)
  [
    Run { text: " {symbol(:used)} ", style: shade(:used) },
    Run { text: " used, {cutoffs.used_percent}% or more  " },
    Run { text: " {symbol(:variable)} ", style: shade(:variable) },
    Run { text: " variable   {symbol(:absent)} absent, {cutoffs.absent_percent}% or less  " },
    Run { text: "[ ]", style: table_view.exception_style },
    Run { text: " exception\n {symbol(:unknown)}  under {chances}   " },
    Run { text: "{unasked_symbol} not asked   ┃ the speaker's step   ~ tied step" },
  ]
}
