// The state of the interface, and what the researcher can do to it. There are no ports here.
import ./entry { Entry }
import ./history { Direction, History }
import ./job { Job, Shuffling }
import ./ladder { Cell, Ladder }
import ./marks { Count }
import ./preview { Preview }
import ./questions { Listing, Question }
import ./sheet { Sheet }
import ./shuffles { Comparison, Kind }
import ./study { Name, Study, is_rearranged }
import ./typed
import ./wording

pub table Page | title: Str {
  ladder       | "Table"
  shuffles     | "Shuffles"
  questions    | "Questions"
  help         | "Help"
}

// What the line at the bottom of the screen is waiting for.
pub type Prompt =
  | entry(Entry)
  | sheet_name
  // A preview holds the counts that it shows, so the file isn't read again.
  | preview(Frozen<Preview>)

pub type App {
  // The whole App is copied at each key, so what's large is Frozen.
  pub readonly ladder: Frozen<Ladder>,
  // Goes up with each change to the study, so that it's plain when there's something to save.
  pub readonly revision: Int = 0,
  pub readonly page: Page = :ladder,
  pub readonly shuffle_kind: Kind = :by_form,
  // These two are only worked out while their pages are open.
  pub readonly comparison: Comparison? = none,
  pub readonly listing: Listing? = none,
  pub selected_question: Size = 0,
  // What the other kind of shuffle had come to when it was last on show.
  other_comparison: Comparison? = none,
  pub readonly cursor: Cell = Cell {},
  pub readonly prompt: Prompt? = none,
  // What's been typed at the prompt.
  pub input: Text = "",
  // What came of the last key, such as why an answer was refused.
  pub notice: Text = "",
  pub shows_counts: Bool = false,
  history: History = History.new(),
  // Tests lower this, so that a small study's questions come in steps too.
  max_quick_work: Int,
}
  // **The questions on show** are those for the present study, in the displayed order.
  claim (@listing is not none) == (@page == :questions)
  claim if @listing is some(listing) { listing.ladder == @ladder }

  // Shuffles are never left over from other counts or cutoffs, or from the other kind.
  claim if @comparison is some(comparison) { comparison.is_for(@ladder.study, @shuffle_kind) }
  claim if @other_comparison is some(other) { other.is_for(@ladder.study, @shuffle_kind.other()) }

  // Nor is a preview, so what it says is true of the study that its counts would go into.
  claim if @prompt is some(:preview(preview)) { preview.value.is_for(@ladder.study) }

  // My choice of shuffles stays until I switch, whatever is changed or undone.
  claim every method except [switch_shuffles] { @shuffle_kind == old @shuffle_kind }

  // **Every change is flagged for saving and can be undone,** whichever method makes it.
  claim every method except [retrace, set_study] {
    if @revision == old @revision {
      identical(@ladder.study, old @ladder.study) and identical(@history, old @history)
    } else {
      @revision > old @revision and history.is_recorded(old @history, @history, old @ladder.study)
    }
  }

pub fn App.new(take study: Study, max_quick_work: Int = questions.default_max_quick_work) -> App {
  App { ladder: Frozen.of(Ladder.of(study)), max_quick_work }
}

// Returns the code of the speaker that the cursor is on, or none if there are no speakers.
pub fn App.speaker(self) -> Name? { try @ladder.study.speakers.get(@cursor.row) }

pub fn App.form(self) -> Name? { try @ladder.study.forms.get(@cursor.column) }

// The cursor stops at the table's edges.
pub fn App.move_cursor(edit self, rows: Int, columns: Int) {
  @cursor = Cell {
    row: nearest_index(@cursor.row + rows, @ladder.study.speakers.size),
    column: nearest_index(@cursor.column + columns, @ladder.study.forms.size),
  }
}

fn nearest_index(wanted: Int, size: Size) -> Size { wanted.clamp(0, max(size - 1, 0)) }

pub fn App.open(edit self, page: Page) {
  @page = page
  (@listing, @selected_question) = (listing_for(page, @ladder, @max_quick_work), 0)
}

fn listing_for(page: Page, ladder: Frozen<Ladder>, max_quick_work: Int) -> Listing? {
  if page == :questions { Listing.new(ladder, max_quick_work) } else { none }
}

// There are none on show until their list is finished.
pub fn App.questions(self) -> [Question] {
  if @listing is some(listing) and listing.ranked is some(ranked) { ranked.value } else { [] }
}

// The selection stops at the ends of the list of questions.
pub fn App.move_selection(edit self, rows: Int) {
  @selected_question = nearest_index(@selected_question + rows, @questions().size)
}

// Asks for the selected question's new uses and chances, and leaves the table's cursor on its cell.
pub fn App.ask_for_answer(edit self) {
  // The answer will be added, and to the cell that the question is about.
  claim if @questions().get(@selected_question) is some(question) {
    @prompt is some(:entry(:added_count(speaker, form)))
      and speaker == @ladder.study.speakers[question.row]
      and form == @ladder.study.forms[question.column]
      and @input.is_empty()
  }

  question = @questions().get(@selected_question) else return
  @cursor = Cell { row: question.row, column: question.column }
  @ask(:added_count(@ladder.study.speakers[question.row], @ladder.study.forms[question.column]))
}

pub fn App.open_next_page(edit self) { @open(Page.all[(Int(@page) + 1) % Page.all.size]) }

// Returns the work that the open page is waiting for, if there's any left.
pub fn App.job(self) -> Job? {
  started: Job = match @page {
    :shuffles => :shuffles(Shuffling.new(@ladder, @shuffle_kind, @comparison))
    :questions => :questions(try @listing)
    :ladder | :help => return none
  }

  if started.is_finished() { none } else { started }
}

// Takes what a job has come to, unless it's for another study, page or kind of shuffle.
pub fn App.accept(edit self, progress: Job) {
  match progress {
    :shuffles(shuffling) => if shuffling.kind == @shuffle_kind and shuffling.ladder == @ladder {
      proof shuffles.equal_studies_share_shuffles(shuffling.ladder.study, @ladder.study)
      @comparison = shuffling.comparison
    }
    :questions(listing) => if @page == :questions and listing.ladder == @ladder {
      @listing = listing
    }
  }
}

// Each kind has its own random numbers, so it goes on later from just where it was.
pub fn App.switch_shuffles(edit self) {
  // **Switching** changes nothing else, so there's nothing to save or to undo.
  claim @shuffle_kind != old @shuffle_kind and identical(self, App {
    ..old self,
    shuffle_kind: @shuffle_kind,
    comparison: old @other_comparison,
    other_comparison: old @comparison,
  })

  @shuffle_kind = @shuffle_kind.other()
  swap(edit @comparison, edit @other_comparison)
}

pub fn App.ask(edit self, take entry: Entry, take input: Text = "") {
  (@prompt, @input) = (:entry(entry), input)
}

pub fn App.close_prompt(edit self) { (@prompt, @input) = (none, "") }

// Asks for the count under the cursor. A digit starts a new one, and otherwise the old one is
// edited.
pub fn App.ask_for_count(edit self, first_digit: Char?) {
  speaker = @speaker() else return
  form = @form() else return
  input: Text = match (first_digit, @ladder.study.count(speaker, form)) {
    (some(digit), _) => "{digit}"
    (none, some(count)) => "{count.uses}/{count.chances}"
    (none, none) => ""
  }

  @ask(:count(speaker, form), input)
}

pub fn App.ask_for_cutoffs(edit self) {
  cutoffs = @ladder.study.cutoffs
  @ask(:cutoffs, "{cutoffs.min_chances} {cutoffs.absent_percent} {cutoffs.used_percent}")
}

// Makes the edit that the prompt asked about. One that's refused stays open, to be corrected.
pub fn App.submit_entry(edit self) {
  claim if old @prompt is some(:entry(entry)) and @prompt is none {
    entry.is_applied(old @input, old @ladder.study, @ladder.study)
  } else {
    identical(@ladder.study, old @ladder.study)
  }

  some(:entry(entry)) = copy @prompt else return
  edited = entry.applied_to(@ladder.study, @input) catch e {
    @notice = match e {
      typed.Mistake(mistake) => mistake.message
      study.NameTaken(taken) => "“{taken.name}” is already in the table."
    }

    return
  }

  // Even an answer of 0/0 is kept for undo, or undoing it would lose the answer before it.
  if entry is :added_count(_, _) { @record(edited) } else { @change_to(edited) }
  @close_prompt()
  @follow_up(entry)
}

// Moves on to what's likely to be entered next, or says what came of an answer.
fn App.follow_up(edit self, entry: Entry) {
  match entry {
    :new_speaker => @cursor = Cell { row: @ladder.rows.size - 1, column: 0 }
    :new_form => @cursor.column = @ladder.study.forms.size - 1
    :count(_, _) => @move_to_next_cell()
    :added_count(speaker, form) => {
      Count { uses, chances } = @ladder.study.count_so_far(speaker, form)
      mark = @ladder.study.mark(speaker, form)

      // The names come last, since a long notice is cut short.
      @notice = "It's now {uses} of {chances}, and {mark.name} ({speaker}, “{form}”)."
    }
    :rename_speaker(_) | :rename_form(_) | :remove_speaker(_) | :remove_form(_) | :cutoffs => {}
  }
}

pub fn App.ask_for_sheet(edit self) { (@prompt, @input) = (:sheet_name, "") }

pub fn App.preview_sheet(edit self, take sheet: Sheet) {
  claim succeeds == preview.is_within_limits(old sheet, old @ladder.study)
  claim identical(@ladder.study, old @ladder.study)
  claim if succeeds {
    @prompt is some(:preview(shown)) and identical(shown.sheet, old sheet)
  } else {
    identical(self, old self)
  }

  (@prompt, @input) = (:preview(Frozen.of(Preview.of(sheet, @ladder.study))), "")
}

pub fn App.preview(self) -> Frozen<Preview>? {
  if @prompt is some(:preview(preview)) { preview } else { none }
}

// Adds the counts on show to the study's. If that's refused, they stay on show.
pub fn App.add_sheet(edit self) {
  // **Whole or not at all,** and just what was shown.
  claim if old @prompt is some(:preview(shown))
      and study.has_room_for(old @ladder.study, shown.sheet.cells) {
    study.are_counts_added(old @ladder.study, @ladder.study, shown.sheet.cells)
  } else {
    identical(@ladder.study, old @ladder.study)
  }

  claim is_not_made_huge(old @ladder.study, @ladder.study)

  preview = @preview() else return
  var edited = copy @ladder.study
  edited.add_counts(preview.sheet.cells) catch e {
    @notice = "Nothing was added, since a sum is too large to keep ({e.speaker}, “{e.form}”)."
    return
  }

  cells = preview.sheet.cells.size.with_noun("cell")
  @finish_sheet(edited, "Added {wording.chances(preview.chances)} to {cells}.")
}

// Replaces the study's counts with those on show, in just the cells that have one.
pub fn App.replace_with_sheet(edit self) {
  claim if old @prompt is some(:preview(shown)) {
    study.are_counts_set(old @ladder.study, @ladder.study, shown.sheet.cells)
  } else {
    identical(@ladder.study, old @ladder.study)
  }

  claim is_not_made_huge(old @ladder.study, @ladder.study)

  preview = @preview() else return
  var edited = copy @ladder.study
  edited.set_counts(preview.sheet.cells)
  cells = preview.sheet.cells.size.with_noun("cell")
  @finish_sheet(edited, "Replaced the counts of {cells} with the file's.")
}

spec fn is_not_made_huge(before: Study, after: Study) -> Bool {
  after.speakers.size <= max(before.speakers.size, 10_000)
    and after.forms.size <= max(before.forms.size, 1000)
}

// If nothing changed, u would take back some earlier change, so it isn't offered.
fn App.finish_sheet(edit self, take edited: Study, report: Str) {
  before = @revision
  @change_to(edited)
  @close_prompt()
  @notice = if @revision == before {
    "The file's counts changed nothing."
  } else {
    "{report} Press u to undo."
  }
}

pub fn App.clear_count(edit self) {
  claim if (old self).speaker() is some(speaker) and (old self).form() is some(form) {
    study.is_count_set(old @ladder.study, @ladder.study, speaker, form, none)
  } else {
    identical(@ladder.study, old @ladder.study)
  }

  speaker = @speaker() else return
  form = @form() else return
  count = @ladder.study.count(speaker, form) else return
  var edited = copy @ladder.study
  edited.set_count(speaker, form, none)
  @change_to(edited)
  @notice = "Cleared {count.uses}/{count.chances}. Press u to undo."
}

// Swaps the form under the cursor with its neighbor, which is at an offset of -1 or 1.
pub fn App.move_form(edit self, offset: Int) {
  claim is_rearranged(old @ladder.study, @ladder.study)

  from = @cursor.column
  to = Size.of(from + offset) else return
  if max(from, to) >= @ladder.study.forms.size { return }

  var moved = copy @ladder.study
  moved.swap_forms(from, to)
  @rearrange_to(moved)
}

pub fn App.sort_speakers(edit self) {
  claim is_rearranged(old @ladder.study, @ladder.study)
  claim @ladder.study.forms == old @ladder.study.forms

  @rearrange_to(@ladder.value.with_speakers_sorted())
}

// Orders both the forms and the speakers toward a staircase.
pub fn App.rearrange(edit self) {
  claim is_rearranged(old @ladder.study, @ladder.study)

  // **Never more exceptions,** and the forms only move if that leaves fewer.
  claim @ladder.value.exceptions() <= (old @ladder.value).exceptions()
  claim @ladder.value.exceptions() < (old @ladder.value).exceptions()
    or @ladder.study.forms == old @ladder.study.forms

  // What the search found isn't lost on its way to the table.
  claim @ladder.value.exceptions() == (old @ladder.value).with_forms_ordered().exceptions()

  // This stands unless the exceptions change.
  @notice = "The search found no better order of forms."
  ordered = @ladder.value.with_forms_ordered()
  @rearrange_to(ordered.with_speakers_sorted())
  proof ladder.same_forms_have_same_exceptions(ordered, @ladder.value)
  @cursor = Cell {}  // This brings the top of the staircase into view.
}

// The cursor stays on the same speaker and form, wherever they go.
fn App.rearrange_to(edit self, take rearranged: Study) {
  proved require is_rearranged(@ladder.study, rearranged)
  claim is_rearranged(old @ladder.study, @ladder.study)
  claim @ladder.study.forms == (old rearranged).forms
  claim @ladder.study.speakers == (old rearranged).speakers

  cursor = Cell {
    row: new_index(@speaker(), rearranged.speakers),
    column: new_index(@form(), rearranged.forms),
  }

  before = @ladder.value.exceptions()
  @change_to(rearranged)
  @cursor = cursor

  after = @ladder.value.exceptions()
  if after != before { @notice = "Exceptions went from {before} to {after}." }
}

fn new_index(name: Name?, names: [Name]) -> Size {
  names.find(name else return 0) else panic("rearranging keeps every name")
}

fn App.move_to_next_cell(edit self) {
  if @cursor.column + 1 < @ladder.study.forms.size {
    @cursor.column += 1
  } else if @cursor.row + 1 < @ladder.rows.size {
    @cursor = Cell { row: @cursor.row + 1, column: 0 }
  }
}

// An edit that makes no difference isn't kept for undo.
fn App.change_to(edit self, take edited: Study) {
  claim @ladder.study == old edited and study.has_same_counts(old edited, @ladder.study)

  if edited != @ladder.study { @record(edited) }
}

// Every new change to the study comes through here.
fn App.record(edit self, take changed: Study) {
  claim identical(@ladder.study, old changed)

  @history.record(@ladder.study, @cursor)
  @set_study(changed)
}

// Undoes a change, or brings one back.
pub fn App.retrace(edit self, direction: Direction) {
  // **Undo** brings back the whole study as it stood before the last change, and **redo** as it
  // stood before the last undo.
  claim if (old @history).ahead(direction).last() is some(nearest) {
    identical(@ladder.study, nearest.study.value)
      and history.is_retraced(old @history, @history, direction, old @ladder.study)
      and @revision > old @revision
  } else {
    identical(@ladder.study, old @ladder.study)
      and identical(@history, old @history)
      and @revision == old @revision
  }

  version = @history.retrace(direction, @ladder.study) else {
    @notice = direction.refusal
    return
  }

  @cursor = version.cursor
  @set_study(version.study.value)
  @notice = direction.report
}

// Puts another study in place, and drops all that was worked out from the last one.
fn App.set_study(edit self, take study: Study) {
  @ladder = Frozen.of(Ladder.of(study))
  @revision += 1
  (@comparison, @other_comparison) = (none, none)
  @close_prompt()
  (@listing, @selected_question) = (listing_for(@page, @ladder, @max_quick_work), 0)
  @move_cursor(0, 0)  // The table may have shrunk.
}

// Once the list is on show, **a cell is listed exactly when it has too few chances now.**
pub proof fn questions_are_up_to_date(app: App, row: Size, column: Size) {
  require app.listing?.ranked is not none
  require row < app.ladder.study.speakers.size, column < app.ladder.study.forms.size

  spec study = app.ladder.study
  spec count = study.count(study.speakers[row], study.forms[column])
  claim questions.asks_about(app.questions(), row, column)
    == ((count?.chances else 0) < study.cutoffs.min_chances)
}
