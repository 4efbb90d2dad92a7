// Asks how well the table would fit by chance.
import random
import ./ladder { Ladder }
import ./marks { Mark }
import ./ordering
import ./study { Name, Study }

pub const shuffle_count = 999

// The same study always gets the same shuffles, so a result can be repeated and can't be fished
// for.
const seed = 1

// By form asks what would happen if the forms had nothing to do with each other, and by speaker if
// the speakers agreed on no order.
pub type Kind = by_form | by_speaker

// One kind of shuffles for one ladder, which are worked out a few at a time.
pub type Shuffling {
  pub readonly ladder: Frozen<Ladder>,
  pub readonly kind: Kind,
  // This is none before the first step, since even starting one takes a search.
  pub readonly comparison: Comparison? = none,
}
  claim if @comparison is some(comparison) { comparison.is_for(@ladder.study, @kind) }

pub fn Shuffling.new(take ladder: Frozen<Ladder>, kind: Kind) -> Shuffling {
  Shuffling { ladder, kind }
}

pub fn Shuffling.is_finished(self) -> Bool { @comparison?.is_finished() else false }

pub fn Shuffling.advance(edit self) {
  if @comparison is none { @comparison = Comparison.new(@ladder.study, @kind) }
  if edit @comparison is some(comparison) { comparison.advance() }
}

pub type Comparison {
  pub readonly kind: Kind,
  grid: Frozen<List<List<Mark>>>,
  rng: random.Rng,
  // The exceptions that the search leaves in the real table, and in each shuffled one so far.
  pub readonly real: Int,
  pub readonly shuffled: List<Int> = [],
}
  claim @real == searched_exceptions(@grid.value)
  claim @shuffled.size <= shuffle_count

  // **One series for each kind.** The nth shuffle goes by the marks and the kind alone, and not by
  // when it's dealt or what has happened meanwhile.
  claim identical(@rng, rng_after(@grid.value, @kind, @shuffled.size))
  claim every index, exceptions in @shuffled {
    exceptions == next_trial(@grid.value, @kind, rng_after(@grid.value, @kind, index)).exceptions
  }

spec fn rng_after(grid: [List<Mark>], kind: Kind, trials: Int) -> random.Rng {
  if trials <= 0 { return random.new(seed) }
  next_trial(grid, kind, rng_after(grid, kind, trials - 1)).rng
}

pub fn Comparison.new(study: Study, kind: Kind) -> Comparison {
  claim result.is_for(study, kind)

  grid = sorted_grid(study)
  Comparison { kind, real: searched_exceptions(grid), grid: Frozen.of(grid), rng: random.new(seed) }
}

pub spec fn Comparison.is_for(self, study: Study, kind: Kind) -> Bool {
  @grid.value == sorted_grid(study) and @kind == kind
}

// The forms are taken in order of their names, and the rows in order of their marks. Rows that tie
// are alike, so nothing is left of the arrangement or of the speakers' codes.
fn sorted_grid(study: Study) -> List<List<Mark>> {
  forms = study.forms.sorted()
  sorted_rows(study.speakers.map(speaker => forms.map(form => study.mark(speaker, form))))
}

fn sorted_rows(rows: [List<Mark>]) -> List<List<Mark>> {
  rows.sorted_by(row => row.map(mark => u8(Int(mark))))
}

proof fn rows_have_one_sorted_order(first: List<List<Mark>>, second: List<List<Mark>>) {
  require is_permutation(first, second)
  claim sorted_rows(first) == sorted_rows(second)
}

// **The same shuffles,** however the table is arranged and whatever the speakers' codes are.
pub proof fn rearranging_keeps_the_shuffles(before: Study, after: Study, kind: Kind) {
  require study.is_rearranged(before, after)
  claim if Comparison.new(before, kind) returns first
      and Comparison.new(after, kind) returns second {
    identical(first, second)
  }

  // The forms sort alike, so the rows only differ in their order, and they sort alike too.
  spec forms = before.forms.sorted()
  spec rows_before = before.speakers.map(speaker => forms.map(form => before.mark(speaker, form)))
  spec rows_after = after.speakers.map(speaker => forms.map(form => after.mark(speaker, form)))
  prove forms == after.forms.sorted()
  permutation_map(
    before.speakers,
    after.speakers,
    speaker => forms.map(form => before.mark(speaker, form)),
  )
  prove rows_after == after.speakers.map(speaker => forms.map(form => before.mark(speaker, form)))
  prove is_permutation(rows_before, rows_after)
  rows_have_one_sorted_order(rows_before, rows_after)
  prove sorted_grid(before) == sorted_grid(after)
}

pub proof fn recoding_keeps_the_shuffles(
  before: Study,
  after: Study,
  row: Size,
  code: Name,
  kind: Kind,
) {
  require study.is_speaker_renamed(before, after, row, code)
  claim if Comparison.new(before, kind) returns first
      and Comparison.new(after, kind) returns second {
    identical(first, second)
  }

  prove sorted_grid(before) == sorted_grid(after)
}

// Equal studies may keep their counts in different orders.
pub proof fn equal_studies_share_shuffles(first: Study, second: Study) {
  require first == second
  claim sorted_grid(first) == sorted_grid(second)

  prove every speaker: Name, form: Name { first.mark(speaker, form) == second.mark(speaker, form) }
}

fn searched_exceptions(grid: [List<Mark>]) -> Int {
  ordering.exceptions(grid, ordering.search(grid))
}

pub fn Comparison.is_finished(self) -> Bool { @shuffled.size >= shuffle_count }

// A shuffle's work is speakers × forms × forms, and this much takes about a fiftieth of a second.
// No key waits for a step, but the page only learns of shuffles when one ends, and leaving the page
// loses the step in hand. Much shorter steps would spend their time on being handed over.
const work_per_step = 300_000

// Adds one step's shuffles, which is at least one.
pub fn Comparison.advance(edit self) {
  claim (old @shuffled).is_prefix_of(@shuffled) and @grid.value == old @grid.value
  claim @kind == old @kind
  claim (old self).is_finished() or @shuffled.size > old @shuffled.size

  forms = @grid.value.first()?.size else 0
  work = 1 + @grid.value.size * forms * forms
  for _ in 0..min(max(work_per_step / work, 1), shuffle_count - @shuffled.size) {
    trial = next_trial(@grid.value, @kind, @rng)
    @shuffled.push(trial.exceptions)
    @rng = trial.rng
  }
}

// The exceptions that the search leaves in one shuffled table, and the generator for the next.
data Trial { exceptions: Int, rng: random.Rng }

fn next_trial(grid: [List<Mark>], kind: Kind, take rng: random.Rng) -> Trial {
  var dealer = rng
  exceptions = searched_exceptions(shuffle(grid, kind, edit dealer))
  Trial { exceptions, rng: dealer }
}

// By form, each form stays as common as it was. By speaker, each speaker stays as advanced.
fn shuffle(grid: [List<Mark>], kind: Kind, edit rng: random.Rng) -> List<List<Mark>> {
  claim result.size == grid.size
  claim if kind == :by_speaker {
    every index, row in grid { is_dealt_again(row, result[index]) }
  }

  var shuffled = copy grid
  match kind {
    :by_form => for column in ordering.as_given(grid) {
      var marks = grid.map(row => row[column])
      deal_again(edit marks, edit rng)
      for index, edit row in shuffled { row[column] = marks[index] }
    }
    :by_speaker => for edit row in shuffled { deal_again(edit row, edit rng) }
  }

  shuffled
}

// The same marks, with the unknown ones in the same places.
spec fn is_dealt_again(before: [Mark], after: [Mark]) -> Bool {
  after.size == before.size
    and every index, mark in before { (after[index] == :unknown) == (mark == :unknown) }
    and every mark: Mark { after.count_of(mark) == before.count_of(mark) }
}

// Deals the known marks out again among the known cells. Unknown cells stay where they are.
fn deal_again(edit marks: [Mark], edit rng: random.Rng) {
  claim is_dealt_again(old marks, marks)

  var known = marks.filter(mark => mark != :unknown)
  rng.shuffle(edit known)
  for index in 0..marks.size {
    // Each known mark has been dealt, or is still in hand.
    invariant marks[index..] == (old marks)[index..]
    invariant known.size == (old marks)[index..].count(mark => mark != :unknown)
    invariant every mark: Mark {
      marks[..index].count_of(mark) + known.count_of(mark)
        == if mark == :unknown {
          (old marks)[..index].count_of(mark)
        } else {
          (old marks).count_of(mark)
        }
    }

    if marks[index] != :unknown { marks[index] = known.pop() else panic("each has a mark") }
  }
}

// The number that the shuffles are held against. An order that was tuned by hand can beat the
// search, but the shuffled tables had no such help, so it gets no credit for that.
pub fn Comparison.score(self, displayed_exceptions: Int) -> Int { max(displayed_exceptions, @real) }

pub fn Comparison.fit_as_well(self, displayed_exceptions: Int) -> Int {
  // **No credit for help by hand.** A shuffle counts if it matches the displayed order, and also if
  // it only matches what the same search finds in the real table.
  claim result
    == @shuffled.count(exceptions => exceptions <= displayed_exceptions or exceptions <= @real)

  @shuffled.count(exceptions => exceptions <= @score(displayed_exceptions))
}

// The real table counts as one more that fits as well, so this is never 0.
pub fn Comparison.p_value(self, displayed_exceptions: Int) -> F64 {
  F64(@fit_as_well(displayed_exceptions) + 1) / F64(@shuffled.size + 1)
}
