// Places one speaker on the ladder. A row is that speaker's marks, in the displayed order of forms.
import ./marks { Mark }

// A speaker on this step has taken up the first `reached` forms, and none of the rest. The first
// `settled` of those are used, and the others are still variable.
pub data Step { settled: Size, reached: Size } where settled <= reached

pub fn Step.expects(self, column: Int) -> Mark {
  if column < @settled { :used } else if column < @reached { :variable } else { :absent }
}

pub fn is_exception(mark: Mark, expected: Mark) -> Bool { mark != :unknown and mark != expected }

// The number of exceptions in the first `end` columns, for a speaker on that step.
spec fn exceptions_before(row: [Mark], end: Int, settled: Int, reached: Int) -> Int {
  if end <= 0 or end > row.size { return 0 }
  column = end - 1
  fits = match row[column] {
    :unknown => true
    :used => column < settled
    :variable => settled <= column < reached
    :absent => reached <= column
  }

  exceptions_before(row, column, settled, reached) + Int(not fits)
}

pub spec fn exceptions_at(row: [Mark], settled: Int, reached: Int) -> Int {
  exceptions_before(row, row.size, settled, reached)
}

// The cells that a step marks as exceptions are as many as `exceptions_at` says.
pub proof fn marked_cells_are_counted(row: [Mark], step: Step, end: Size) {
  require end <= row.size
  claim range_list(0, end).count(column => is_exception(row[column], step.expects(column)))
    == exceptions_before(row, end, step.settled, step.reached)

  if end > 0 { marked_cells_are_counted(row, step, end - 1) }
}

pub data Placement { step: Step, exceptions: Int }

pub spec fn is_best(row: [Mark], placement: Placement) -> Bool {
  placement.step.reached <= row.size
    and placement.exceptions == exceptions_at(row, placement.step.settled, placement.step.reached)
    and every reached in 0..=row.size {
      every settled in 0..=reached { placement.exceptions <= exceptions_at(row, settled, reached) }
    }
}

// Every step that reaches fewer forms has more exceptions, and so does every one that reaches as
// many and settles fewer. With `is_best`, this leaves one step, and so one set of marked cells.
pub spec fn wins_ties(row: [Mark], placement: Placement) -> Bool {
  every reached in 0..=placement.step.reached {
    every settled in 0..=reached {
      if reached < placement.step.reached or settled < placement.step.settled {
        placement.exceptions < exceptions_at(row, settled, reached)
      }
    }
  }
}

// Returns the step with the fewest exceptions. A tie goes to the step that reaches the fewest
// forms, and then to the one that settles the fewest.
pub fn place(row: [Mark]) -> Placement {
  // **Fewest exceptions.** No step has fewer.
  claim is_best(row, result)
  claim wins_ties(row, result)

  best_for_each_reach(row).min_by(placement => placement.exceptions)
    else panic("every ladder has a step 0")
}

// Returns each number of forms that a step with the fewest exceptions may reach, from the lowest.
pub fn tied_reaches(row: [Mark]) -> List<Size> {
  claim every reached in 0..=row.size {
    result.has(reached) == can_reach(row, reached, place(row).exceptions)
  }

  claim every reached in result { reached <= row.size }
  claim every index in 1..result.size { result[index - 1] < result[index] }

  fewest = place(row).exceptions
  best_for_each_reach(row)
    .filter(placement => placement.exceptions == fewest)
    .map(placement => placement.step.reached)
}

// Some step that reaches this many forms has no more exceptions than these.
pub spec fn can_reach(row: [Mark], reached: Int, exceptions: Int) -> Bool {
  any settled in 0..=reached { exceptions_at(row, settled, reached) <= exceptions }
}

// Item n is the best placement among the steps that reach exactly n forms.
fn best_for_each_reach(row: [Mark]) -> List<Placement> {
  claim result.size == row.size + 1
  claim every reached, placement in result { is_best_for_reach(row, reached, placement) }

  // Left of the edge, `best` is the fewest exceptions that any number of settled forms gives, and
  // `as_used` is how many there are if all are settled. `as_absent` counts those right of the edge.
  var best = 0, settled: Size = 0, as_used = 0
  var as_absent = row.count(mark => is_exception(mark, :absent))
  var placements: List<Placement> = [
    Placement { step: Step { settled: 0, reached: 0 }, exceptions: as_absent },
  ]
  for column, mark in row {
    invariant placements.size == column + 1 and settled <= column
    invariant as_used == misses(row, column, :used)
    invariant as_absent == misses(row, row.size, :absent) - misses(row, column, :absent)
    invariant best == left_of_edge(row, settled, column)
    invariant every other in 0..=column { best <= left_of_edge(row, other, column) }
    invariant every other in 0..settled { best < left_of_edge(row, other, column) }
    invariant every reached, placement in placements { is_best_for_reach(row, reached, placement) }

    as_used += Int(is_exception(mark, :used))
    as_absent -= Int(is_exception(mark, :absent))
    best += Int(is_exception(mark, :variable))
    if as_used < best { (best, settled) = (as_used, column + 1) }
    step = Step { settled, reached: column + 1 }
    prove every other in 0..=column + 1 {
      exceptions_at(row, other, column + 1) == left_of_edge(row, other, column + 1) + as_absent
    } by {
      splits_at_edge(row, row.size, other, column + 1)
    }

    placements.push(Placement { step, exceptions: best + as_absent })
  }

  placements
}

spec fn is_best_for_reach(row: [Mark], reached: Int, placement: Placement) -> Bool {
  placement.step.reached == reached
    and placement.exceptions == exceptions_at(row, placement.step.settled, reached)
    and every settled in 0..=reached {
      placement.exceptions <= exceptions_at(row, settled, reached)
    }
    and every settled in 0..placement.step.settled {
      placement.exceptions < exceptions_at(row, settled, reached)
    }
}

// The number of exceptions in the first `end` columns, if the same mark is expected in them all.
spec fn misses(row: [Mark], end: Int, expected: Mark) -> Int {
  if end <= 0 or end > row.size { return 0 }
  row[..end].count(mark => is_exception(mark, expected))
}

spec fn left_of_edge(row: [Mark], settled: Int, reached: Int) -> Int {
  misses(row, settled, :used) + misses(row, reached, :variable) - misses(row, settled, :variable)
}

proof fn splits_at_edge(row: [Mark], end: Int, settled: Int, reached: Int) {
  require 0 <= settled <= reached, 0 <= end <= row.size
  claim exceptions_before(row, end, settled, reached)
    == left_of_edge(row, min(settled, end), min(reached, end))
      + misses(row, end, :absent)
      - misses(row, min(reached, end), :absent)

  if end > 0 { splits_at_edge(row, end - 1, settled, reached) }
}

// The fewest exceptions that any step has.
pub spec fn fewest_exceptions(row: [Mark]) -> Int { fewest_up_to(row, row.size, row.size) }

// Tries the steps that reach fewer forms than this one, or reach as many and settle no more.
spec fn fewest_up_to(row: [Mark], settled: Int, reached: Int) -> Int {
  decreases (reached, settled)

  here = exceptions_at(row, settled, reached)
  if reached <= 0 { return here }
  if settled <= 0 {
    return min(here, fewest_up_to(row, reached - 1, reached - 1))
  }

  min(here, fewest_up_to(row, settled - 1, reached))
}

pub proof fn best_has_fewest(row: [Mark], placement: Placement) {
  require is_best(row, placement)
  claim placement.exceptions == fewest_exceptions(row)

  best_bounds_fewest(row, placement, row.size, row.size)
}

proof fn best_bounds_fewest(row: [Mark], placement: Placement, settled: Int, reached: Int) {
  require is_best(row, placement), 0 <= settled <= reached <= row.size
  decreases (reached, settled)
  claim placement.exceptions <= fewest_up_to(row, settled, reached)
  claim if placement.step.reached < reached
      or (placement.step.reached == reached and placement.step.settled <= settled) {
    placement.exceptions == fewest_up_to(row, settled, reached)
  }

  if settled > 0 {
    best_bounds_fewest(row, placement, settled - 1, reached)
  } else if reached > 0 {
    best_bounds_fewest(row, placement, reached - 1, reached - 1)
  }
}
