// A study with each speaker placed on a step, for the order that it's displayed in.
import ./marks { Mark }
import ./ordering
import ./steps { Placement }
import ./study { Name, Study }

// A position in the displayed table.
pub data Cell { row: Size = 0, column: Size = 0 }

pub data Row { marks: List<Mark>, placement: Placement }

pub fn Row.expects(self, column: Size) -> Mark { @placement.step.expects(column) }

pub fn Row.is_exception(self, column: Size) -> Bool {
  steps.is_exception(@marks[column], @expects(column))
}

pub fn Row.known_cells(self) -> Int { @marks.count(mark => mark != :unknown) }

// Nothing can change a Ladder, so its placements are never left over from another order.
pub type Ladder { pub readonly study: Study, pub readonly rows: List<Row> }
  // Each cell has the mark for its own speaker and form.
  claim @rows.size == @study.speakers.size and every i in 0..@rows.size {
    @rows[i].marks == @study.forms.map(form => @study.mark(@study.speakers[i], form))
  }

  // **Fewest exceptions.** Each speaker is on the best step for the displayed order.
  claim every row in @rows { steps.is_best(row.marks, row.placement) }
  claim every row in @rows { steps.wins_ties(row.marks, row.placement) }

pub fn Ladder.of(take study: Study) -> Ladder {
  claim identical(result.study, old study)

  rows = study.speakers.map(speaker => {
    marks = study.forms.map(form => study.mark(speaker, form))
    Row { placement: steps.place(marks), marks }
  })

  Ladder { study, rows }
}

pub fn Ladder.exceptions(self) -> Int { @rows.sum(row => row.placement.exceptions) }

// The same sum for lemmas, which can't suppose that `exceptions` returns.
pub spec fn Ladder.total_exceptions(self) -> Int { @rows.sum(row => row.placement.exceptions) }

pub fn Ladder.known_cells(self) -> Int { @rows.sum(row => row.known_cells()) }

pub fn Ladder.grid(self) -> List<List<Mark>> { @rows.map(row => row.marks) }

// Returns the ladder with the best order of forms that the search finds. The displayed order may be
// the researcher's own idea, so it's kept unless another is strictly better.
pub fn Ladder.with_forms_ordered(self) -> Ladder {
  claim study.is_rearranged(@study, result.study)
  claim result.exceptions() < @exceptions() or identical(result, self)

  grid = @grid()
  displayed = List.filled_by(@study.forms.size, column => Size(column))

  // The shuffles search the forms in order of names too, so they never know of a better order.
  by_name = displayed.sorted_by(column => @study.forms[column])
  var best = copy self
  for order in [ordering.improve(grid, displayed), ordering.search_from(grid, by_name)] {
    var reordered = copy @study
    reordered.order_forms(order)
    candidate = Ladder.of(reordered)
    if candidate.exceptions() < best.exceptions() { best = candidate }
  }

  best
}

// Returns the study with the speakers on the highest steps at the top. Those who can't be placed
// go last, and speakers who tie stay in the order that they're in.
pub fn Ladder.with_speakers_sorted(self) -> Study {
  claim study.is_rearranged(@study, result) and result.forms == @study.forms

  order = List.filled_by(@rows.size, index => Size(index)).sorted_by(index => {
    Placement { step, exceptions } = @rows[index].placement
    (@rows[index].known_cells() == 0, -step.reached, -step.settled, exceptions)
  })

  var sorted = copy @study
  sorted.order_speakers(order)
  sorted
}

// The order of the speakers has no bearing on the exceptions.
pub proof fn same_forms_have_same_exceptions(before: Ladder, after: Ladder) {
  require study.is_rearranged(before.study, after.study), before.study.forms == after.study.forms
  claim after.total_exceptions() == before.total_exceptions()

  // Each total is a sum over the speakers.
  exceptions_by_speaker(before)
  exceptions_by_speaker(after)

  // Their order doesn't matter, and their marks are the same.
  permutation_sum(
    before.study.speakers,
    after.study.speakers,
    speaker => fewest_for(before.study, speaker),
  )
  sum_same(
    after.study.speakers,
    speaker => fewest_for(before.study, speaker),
    speaker => fewest_for(after.study, speaker),
  )
}

proof fn exceptions_by_speaker(ladder: Ladder) {
  claim ladder.total_exceptions()
    == ladder.study.speakers.sum(speaker => fewest_for(ladder.study, speaker))

  prove every index, row in ladder.rows {
    row.placement.exceptions == fewest_for(ladder.study, ladder.study.speakers[index])
  } by {
    steps.best_has_fewest(row.marks, row.placement)
  }
}

spec fn fewest_for(study: Study, speaker: Name) -> Int {
  steps.fewest_exceptions(study.forms.map(form => study.mark(speaker, form)))
}

// A speaker's count of exceptions is the number of cells that are marked, and none is unknown.
pub proof fn marks_match_the_count(ladder: Ladder, index: Size) {
  require index < ladder.rows.size
  claim range_list(0, ladder.rows[index].marks.size)
      .count(column => ladder.rows[index].is_exception(column))
    == ladder.rows[index].placement.exceptions
  claim every column, mark in ladder.rows[index].marks {
    if mark == :unknown { not ladder.rows[index].is_exception(column) }
  }

  row = ladder.rows[index]

  // `is_best` ties the count to `exceptions_at`, and this ties that to the cells.
  steps.marked_cells_are_counted(row.marks, row.placement.step, row.marks.size)
}

// **Too few chances,** all the way from the count to the table.
pub proof fn few_chances_stay_unknown(ladder: Ladder, row: Size, column: Size) {
  require row < ladder.study.speakers.size, column < ladder.study.forms.size

  spec count = ladder.study.count(ladder.study.speakers[row], ladder.study.forms[column])
  claim (ladder.rows[row].marks[column] == :unknown)
    == ((count?.chances else 0) < ladder.study.cutoffs.min_chances)
}
