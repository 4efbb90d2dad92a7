import random
import ./helpers/studies { ladder_grid, study_with }

// What NOTES.md says about two speakers who follow each other. `was_above` settles a full tie.
fn may_precede(upper: Row, lower: Row, was_above: Bool) -> Bool {
  (high, low) = (upper.placement, lower.placement)
  if (upper.known_cells() > 0) != (lower.known_cells() > 0) { return upper.known_cells() > 0 }
  if high.step.reached != low.step.reached { return high.step.reached > low.step.reached }
  if high.step.settled != low.step.settled { return high.step.settled > low.step.settled }
  if high.exceptions != low.exceptions { return high.exceptions < low.exceptions }
  was_above
}

test "speakers go by step, then by used forms, then by exceptions, and otherwise stay put" (
  seed: u32,
) {
  var rng = random.new(seed)
  before = study_with(ladder_grid(edit rng, 20, 4, noise: 0.3, unknown: 0.4))
  after = Ladder.of(Ladder.of(before).with_speakers_sorted())
  old_rows = after.study.speakers.map(code => before.speakers.find(code) else panic("it's kept"))
  for row in 1..after.rows.size {
    expect may_precede(after.rows[row - 1], after.rows[row], old_rows[row - 1] < old_rows[row])
  }
}
