// The versions of the study that undo and redo can bring back.
import ./ladder { Cell }
import ./study { Study }

const max_undo_steps = 1000

pub table Direction | report: Str                                | refusal: Str {
  undo              | "Undid the last change. U brings it back." | "There's nothing to undo."
  redo              | "Brought the change back."                 | "There's nothing to bring back."
}

// `cursor` is where the change was made.
pub data Version { study: Frozen<Study>, cursor: Cell }

pub type History {
  // How things stood before each change, the oldest first.
  past: List<Version> = [],
  // The study after each change that's been undone, the last undone last.
  undone: List<Version> = [],
}
  claim @past.size + @undone.size <= max_undo_steps

pub fn History.new() -> History { History {} }

// The replaced study is now the newest version, and only the oldest of 1,000 can have made way for
// it. A new change also ends what can be brought back.
pub spec fn is_recorded(before: History, after: History, replaced: Study) -> Bool {
  size = after.past.size
  size == min(before.past.size + 1, 1000)
    and identical(after.past[size - 1].study.value, replaced)
    and identical(after.past[..size - 1], before.past[before.past.size + 1 - size..])
    and after.undone.is_empty()
}

// Keeps the study that a new change replaces.
pub fn History.record(edit self, replaced: Study, cursor: Cell) {
  claim is_recorded(old self, self, replaced)

  @undone.clear()
  if @past.size == max_undo_steps { @past.remove(0) }
  @past.push(Version { study: Frozen.of(replaced), cursor })
}

// The versions that going in this direction can bring back, the nearest last.
pub spec fn History.ahead(self, direction: Direction) -> [Version] {
  if direction == :undo { @past } else { @undone }
}

spec fn History.behind(self, direction: Direction) -> [Version] {
  if direction == :undo { @undone } else { @past }
}

// **Nothing is dropped for good.** The nearest version has been taken, and the study that it
// replaced is the nearest in the other direction.
pub spec fn is_retraced(
  before: History,
  after: History,
  direction: Direction,
  replaced: Study,
) -> Bool {
  (ahead, behind) = (before.ahead(direction), after.behind(direction))
  ahead.size > 0
    and identical(after.ahead(direction), ahead[..ahead.size - 1])
    and behind.last() is some(nearest)
    and identical(nearest.study.value, replaced)
    and identical(behind[..behind.size - 1], before.behind(direction))
}

// Gives the nearest version in that direction in exchange for the present study, if there is one.
pub fn History.retrace(edit self, direction: Direction, present: Study) -> Version? {
  claim if (old self).ahead(direction).last() is some(nearest) {
    result is some(version)
      and identical(version, nearest)
      and is_retraced(old self, self, direction, present)
  } else {
    result is none and identical(self, old self)
  }

  match direction {
    :undo => exchange(edit @past, edit @undone, present)
    :redo => exchange(edit @undone, edit @past, present)
  }
}

fn exchange(edit ahead: List<Version>, edit behind: List<Version>, present: Study) -> Version? {
  version = try ahead.pop()
  behind.push(Version { study: Frozen.of(present), cursor: version.cursor })
  version
}
