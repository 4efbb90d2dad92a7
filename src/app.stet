// The state of the interface, and what the researcher can do to it. There are no ports here.
import ./ladder { Ladder }
import ./study { Study }

// A position in the displayed table.
pub data Cell { row: Size = 0, column: Size = 0 }

pub type App {
  // The whole App is copied at each key, so what's large is Frozen.
  pub readonly ladder: Frozen<Ladder>,
  pub readonly cursor: Cell = Cell {},
  pub shows_counts: Bool = false,
}

pub fn App.new(take study: Study) -> App { App { ladder: Frozen.of(Ladder.of(study)) } }

// Returns the code of the speaker that the cursor is on, or none if there are no speakers.
pub fn App.speaker(self) -> Text? { try @ladder.study.speakers.get(@cursor.row) }

pub fn App.form(self) -> Text? { try @ladder.study.forms.get(@cursor.column) }

// The cursor stops at the table's edges.
pub fn App.move_cursor(edit self, rows: Int, columns: Int) {
  @cursor = Cell {
    row: nearest_index(@cursor.row + rows, @ladder.study.speakers.size),
    column: nearest_index(@cursor.column + columns, @ladder.study.forms.size),
  }
}

fn nearest_index(wanted: Int, size: Size) -> Size { wanted.clamp(0, max(size - 1, 0)) }
