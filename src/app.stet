// The state of the interface, and the one path by which its study changes. What the researcher can
// do to it is in the parts. There are no ports here.
import ./entry { Entry }
import ./history { Direction, History }
import ./job { Job }
import ./ladder { Cell, Ladder }
import ./marks { Count }
import ./preview { Preview }
import ./questions { Listing, Question }
import ./sheet { Sheet }
import ./shuffles { Shuffling }
import ./study { Name, Study, is_rearranged }
import ./typed
import ./wording

part app/entries, app/pages, app/rearranging, app/sheets

pub table Page | title: Str {
  ladder       | "Table"
  shuffles     | "Shuffles"
  questions    | "Questions"
  help         | "Help"
}

// What the line at the bottom of the screen is waiting for.
pub type Prompt =
  | entry(Entry)
  | sheet_name
  // A preview holds the counts that it shows, so the file isn't read again.
  | preview(Frozen<Preview>)

pub type App {
  // The whole App is copied at each key, so what's large is Frozen.
  pub readonly ladder: Frozen<Ladder>,
  // Goes up with each change to the study, so that it's plain when there's something to save.
  pub readonly revision: Int = 0,
  pub readonly page: Page = :ladder,
  // The shuffles of the kind on show, and those of the other kind, as far as they've got.
  pub readonly shuffling: Shuffling,
  other_shuffling: Shuffling,
  pub readonly listing: Listing? = none,
  // Goes up whenever the open page's job is replaced, so that work on the last one can stop.
  pub readonly job_number: Int = 0,
  pub selected_question: Size = 0,
  pub readonly cursor: Cell = Cell {},
  pub readonly prompt: Prompt? = none,
  // What's been typed at the prompt.
  pub input: Text = "",
  // What came of the last key, such as why an answer was refused.
  pub notice: Text = "",
  pub shows_counts: Bool = false,
  history: History = History.new(),
}
  // **The questions on show** are those for the present study, in the displayed order.
  claim (@listing is not none) == (@page == :questions)
  claim if @listing is some(listing) { listing.ladder == @ladder }

  // Shuffles are never left over from another study, and there's one lot of each kind.
  claim @shuffling.ladder == @ladder and @other_shuffling.ladder == @ladder
  claim @shuffling.kind != @other_shuffling.kind

  // What a preview says is true of the study that its counts would go into.
  claim if @prompt is some(:preview(preview)) { preview.value.is_for(@ladder.study) }

  // My choice of shuffles stays until I switch, whatever is changed or undone.
  claim every method except [switch_shuffles] { @shuffling.kind == old @shuffling.kind }

  // Another study, page or kind always gets a new job number, so the background can't miss it.
  claim every method {
    @job_number > old @job_number
      or (@revision == old @revision
        and @page == old @page
        and @shuffling.kind == old @shuffling.kind
        and @job_number == old @job_number)
  }

  // **Every change is flagged for saving and can be undone,** whichever method makes it.
  claim every method except [retrace, set_study] {
    if @revision == old @revision {
      identical(@ladder.study, old @ladder.study) and identical(@history, old @history)
    } else {
      @revision > old @revision and history.is_recorded(old @history, @history, old @ladder.study)
    }
  }

pub fn App.new(take study: Study) -> App {
  ladder = Frozen.of(Ladder.of(study))
  App {
    ladder,
    shuffling: Shuffling.new(ladder, :by_form),
    other_shuffling: Shuffling.new(ladder, :by_speaker),
  }
}

// Returns the code of the speaker that the cursor is on, or none if there are no speakers.
pub fn App.speaker(self) -> Name? { try @ladder.study.speakers.get(@cursor.row) }

pub fn App.form(self) -> Name? { try @ladder.study.forms.get(@cursor.column) }

// The cursor stops at the table's edges.
pub fn App.move_cursor(edit self, rows: Int, columns: Int) {
  @cursor = Cell {
    row: nearest_index(@cursor.row + rows, @ladder.study.speakers.size),
    column: nearest_index(@cursor.column + columns, @ladder.study.forms.size),
  }
}

fn nearest_index(wanted: Int, size: Size) -> Size { wanted.clamp(0, max(size - 1, 0)) }

pub fn App.close_prompt(edit self) { (@prompt, @input) = (none, "") }

// An edit that makes no difference isn't kept for undo.
fn App.change_to(edit self, take edited: Study) {
  claim @ladder.study == old edited and study.has_same_counts(old edited, @ladder.study)

  if edited != @ladder.study { @record(edited) }
}

// Every new change to the study comes through here.
fn App.record(edit self, take changed: Study) {
  claim identical(@ladder.study, old changed)

  @history.record(@ladder.study, @cursor)
  @set_study(changed)
}

// Undoes a change, or brings one back.
pub fn App.retrace(edit self, direction: Direction) {
  // **Undo** brings back the whole study as it stood before the last change, and **redo** as it
  // stood before the last undo.
  claim if (old @history).ahead(direction).last() is some(nearest) {
    identical(@ladder.study, nearest.study.value)
      and history.is_retraced(old @history, @history, direction, old @ladder.study)
      and @revision > old @revision
  } else {
    identical(@ladder.study, old @ladder.study)
      and identical(@history, old @history)
      and @revision == old @revision
  }

  version = @history.retrace(direction, @ladder.study) else {
    @notice = direction.refusal
    return
  }

  @cursor = version.cursor
  @set_study(version.study.value)
  @notice = direction.report
}

// Puts another study in place, and drops all that was worked out from the last one.
fn App.set_study(edit self, take study: Study) {
  @close_prompt()
  @ladder = Frozen.of(Ladder.of(study))
  @revision += 1
  @shuffling = Shuffling.new(@ladder, @shuffling.kind)
  @other_shuffling = Shuffling.new(@ladder, @other_shuffling.kind)
  (@listing, @selected_question) = (listing_for(@page, @ladder), 0)
  @job_number += 1
  @move_cursor(0, 0)  // The table may have shrunk.
}
