// Ranks the unknown cells by how well asking about them would test the displayed order.
//
// An order is tested by an answer that could count against it and for a rival, which is the same
// order with that form moved. The closer the rival is to winning already, the better the test. Only
// the answers that are possible count, which are those that the cell's missing chances could give.
import ./ladder { Ladder }
import ./marks { Mark }
import ./ordering { Gaps }
import ./study { Study }

const answers: [Mark; 3] = [:used, :variable, :absent]

pub data Rival {
  // The answer that would be an exception in the displayed order, and not in this one.
  answer: Mark,
  // The column that the form has in this order.
  column: Size,
  // How many more exceptions it has than the displayed order. That's below 0 if it's better.
  margin: Int,
}

pub data Question {
  row: Size,
  column: Size,
  chances_needed: Int,
  // The answers that would add no exception, whether or not they're possible.
  fitting: List<Mark>,
  // The closest rival that a possible answer could favor. There's none if every such answer fits.
  rival: Rival?,
}

// A question for each unknown cell of one ladder, which is worked out a form at a time.
pub type Listing {
  pub readonly ladder: Frozen<Ladder>,
  // The questions about the forms that have been checked, until they're ranked.
  by_form: List<Frozen<List<Question>>> = [],
  // The whole list, with the best tests first.
  pub readonly ranked: Frozen<List<Question>>? = none,
}
  claim @by_form.size <= forms_to_check(@ladder.value)
  claim every column, asked in @by_form {
    asked.value == about_form(@ladder.value, column)
      and covers(asked.value, @ladder.value, column, column + 1)
  }

  claim if @ranked is some(questions) {
    covers(questions.value, @ladder.value, 0, @ladder.study.forms.size)
  }

  // Each question is just as it's worked out for this ladder.
  claim if @ranked is some(questions) {
    every question in questions.value { about_form(@ladder.value, question.column).has(question) }
  }

// **Only what's unknown** is asked, and all of it, once, in the columns from `first` up to `end`.
spec fn covers(questions: [Question], ladder: Ladder, first: Int, end: Int) -> Bool {
  (every question in questions {
    first <= question.column < end and is_sound(ladder, question)
  })
    and questions.all_distinct(question => (question.row, question.column))
    and every row, placed in ladder.rows {
      every column, mark in placed.marks {
        if mark == :unknown and first <= column < end { asks_about(questions, row, column) }
      }
    }
}

pub spec fn asks_about(questions: [Question], row: Int, column: Int) -> Bool {
  any question in questions { question.row == row and question.column == column }
}

spec fn is_sound(ladder: Ladder, question: Question) -> Bool {
  is_unknown(ladder, question)
    and needs_the_rest(ladder.study, question)
    and promises_the_possible(ladder.study, question)
}

spec fn is_unknown(ladder: Ladder, question: Question) -> Bool {
  question.row < ladder.rows.size
    and question.column < ladder.rows[question.row].marks.size
    and ladder.rows[question.row].marks[question.column] == :unknown
}

// Nobody is sent to get chances that they already have, or too few to settle the cell.
spec fn needs_the_rest(study: Study, question: Question) -> Bool {
  question.row < study.speakers.size
    and question.column < study.forms.size
    and question.chances_needed >= 1
    and question.chances_needed
        + (study.count(study.speakers[question.row], study.forms[question.column])?.chances else 0)
      == study.cutoffs.min_chances
}

// **No empty promise.** A rival's answer is one that those chances could give.
spec fn promises_the_possible(study: Study, question: Question) -> Bool {
  rival = question.rival else return true
  question.row < study.speakers.size
    and question.column < study.forms.size
    and study.cutoffs.is_possible(
      study.count_so_far(study.speakers[question.row], study.forms[question.column]),
      rival.answer,
    )
}

// A cell takes a sweep along its row, and its question as long as a sweep of this many forms.
const work_per_question = 50

// This much work takes about a third of a second.
const max_quick_work = 30_000_000

pub fn Listing.new(take ladder: Frozen<Ladder>) -> Listing { Listing { ladder } }

// Finishes the list at once if that's little enough work, so that answers can be typed ahead.
pub fn Listing.finish_if_quick(edit self) {
  claim identical(@ladder, old @ladder)

  forms = i128(forms_to_check(@ladder.value))
  is_quick = @ladder.rows.size * forms * (forms + work_per_question) <= max_quick_work
  while is_quick and not @is_finished() { @advance() }
}

pub fn Listing.is_finished(self) -> Bool { @ranked is not none }

// How many forms have been checked, while the list isn't finished.
pub fn Listing.checked_forms(self) -> Size { @by_form.size }

// Checks the next form, or ranks the questions if there are no more.
pub fn Listing.advance(edit self) {
  require @ranked is none
  claim identical(@ladder, old @ladder)
  claim @ranked is not none or @by_form.size == (old @by_form).size + 1

  if @by_form.size < forms_to_check(@ladder.value) {
    @by_form.push(Frozen.of(about_form(@ladder.value, @by_form.size)))
    return
  }

  var questions = joined(@by_form)

  // Between equally close rivals, prefer the sharper prediction, and then the cheaper question.
  // One with no rival predicts nothing, however few answers fit.
  questions.sort_by(
    question => (
      question.rival is none,
      question.rival?.margin else 0,
      if question.rival is none { 0 } else { question.fitting.size },
      question.chances_needed,
    )
  )

  // An unknown cell's question is among its form's, and so it's in the whole list.
  prove every row, placed in @ladder.rows {
    every column, mark in placed.marks {
      if mark == :unknown { asks_about(@by_form[column].value, row, column) }
    }
  }

  (@ranked, @by_form) = (Frozen.of(questions), [])
}

fn joined(by_form: [Frozen<List<Question>>]) -> List<Question> {
  proved require every column, asked in by_form {
    asked.value.all_distinct(question => (question.row, question.column))
      and every question in asked.value { question.column == column }
  }

  claim result.all_distinct(question => (question.row, question.column))
  claim every question in result {
    question.column < by_form.size and by_form[question.column].value.has(question)
  }

  claim every asked in by_form {
    every question in asked.value { result.has(question) }
  }

  var questions = List<Question>()
  for asked in by_form { questions.extend(asked.value) }

  questions
}

// A table with no speakers has no cells to ask about.
fn forms_to_check(ladder: Ladder) -> Size { ladder.rows.first()?.marks.size else 0 }

// Returns a question for each unknown cell of one form, from the top.
fn about_form(ladder: Ladder, column: Size) -> List<Question> {
  require column < forms_to_check(ladder)
  claim covers(result, ladder, column, column + 1)

  study = ladder.study
  grid = ladder.grid()
  order = ordering.as_given(grid)
  margins = ordering.move_costs(grid, order, column)
  var questions = List<Question>(), gaps = Gaps.without(order, column)
  for row, placed in ladder.rows {
    invariant every question in questions { question.column == column and question.row < row }
    invariant every question in questions { is_sound(ladder, question) }
    invariant questions.all_distinct(question => (question.row, question.column))
    invariant every done in 0..row {
      ladder.rows[done].marks[column] != :unknown or asks_about(questions, done, column)
    }

    if placed.marks[column] != :unknown { continue }
    gaps.measure(placed.marks)
    count = study.count_so_far(study.speakers[row], study.forms[column])
    possible = answers.filter(answer => study.cutoffs.can_give(count, answer))
    questions.push(Question {
      row,
      column,
      chances_needed: study.cutoffs.min_chances - count.chances,
      fitting: answers.filter(answer => fits(gaps, column, answer)),
      rival: closest_rival(gaps, column, possible, margins),
    })
  }

  questions
}

// The speaker may move to another step to fit the answer.
fn fits(gaps: Gaps, column: Size, answer: Mark) -> Bool {
  gaps.exceptions(column, answer) == gaps.exceptions(column, :unknown)
}

// Of rivals with the same margin, this picks the smallest move.
fn closest_rival(gaps: Gaps, column: Size, possible: [Mark], margins: [Int]) -> Rival? {
  claim if result is some(rival) { possible.has(rival.answer) }

  var rivals = List<Rival>()
  for answer in possible {
    if fits(gaps, column, answer) { continue }
    for other, margin in margins {
      if fits(gaps, other, answer) { rivals.push(Rival { answer, column: other, margin }) }
    }
  }

  rivals.min_by(rival => (rival.margin, (rival.column - column).abs()))
}
