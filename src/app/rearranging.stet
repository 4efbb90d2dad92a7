// Moving forms and speakers, by hand or by the search.
part of app

// Swaps the form under the cursor with its neighbor, which is at an offset of -1 or 1.
pub fn App.move_form(edit self, offset: Int) {
  claim is_rearranged(old @ladder.study, @ladder.study)

  from = @cursor.column
  to = Size.of(from + offset) else return
  if max(from, to) >= @ladder.study.forms.size { return }

  var moved = copy @ladder.study
  moved.swap_forms(from, to)
  @rearrange_to(moved)
}

pub fn App.sort_speakers(edit self) {
  claim is_rearranged(old @ladder.study, @ladder.study)
  claim @ladder.study.forms == old @ladder.study.forms

  @rearrange_to(@ladder.value.with_speakers_sorted())
}

// Orders both the forms and the speakers toward a staircase.
pub fn App.rearrange(edit self) {
  claim is_rearranged(old @ladder.study, @ladder.study)

  // **Never more exceptions,** and the forms only move if that leaves fewer.
  claim @ladder.value.exceptions() <= (old @ladder.value).exceptions()
  claim @ladder.value.exceptions() < (old @ladder.value).exceptions()
    or @ladder.study.forms == old @ladder.study.forms

  // What the search found isn't lost on its way to the table.
  claim @ladder.value.exceptions() == (old @ladder.value).with_forms_ordered().exceptions()

  // This stands unless the exceptions change.
  @notice = "The search found no better order of forms."
  ordered = @ladder.value.with_forms_ordered()
  @rearrange_to(ordered.with_speakers_sorted())
  proof ladder.same_forms_have_same_exceptions(ordered, @ladder.value)
  @cursor = Cell {}  // This brings the top of the staircase into view.
}

// The cursor stays on the same speaker and form, wherever they go.
fn App.rearrange_to(edit self, take rearranged: Study) {
  proved require is_rearranged(@ladder.study, rearranged)
  claim is_rearranged(old @ladder.study, @ladder.study)
  claim @ladder.study.forms == (old rearranged).forms
  claim @ladder.study.speakers == (old rearranged).speakers

  cursor = Cell {
    row: new_index(@speaker(), rearranged.speakers),
    column: new_index(@form(), rearranged.forms),
  }

  before = @ladder.value.exceptions()
  @change_to(rearranged)
  @cursor = cursor

  after = @ladder.value.exceptions()
  if after != before { @notice = "Exceptions went from {before} to {after}." }
}

fn new_index(name: Name?, names: [Name]) -> Size {
  names.find(name else return 0) else panic("rearranging keeps every name")
}
