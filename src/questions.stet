// Ranks the unknown cells by how well asking about them would test the displayed order.
//
// An order is tested by an answer that could count against it and for a rival, which is the same
// order with that form moved. The closer the rival is to winning already, the better the test. Only
// the answers that are possible count, which are those that the cell's missing chances could give.
import ./ladder { Ladder }
import ./marks { Mark }
import ./ordering { Gaps }
import ./study { Study }

const answers: [Mark; 3] = [:used, :variable, :absent]

pub data Rival {
  // The answer that would be an exception in the displayed order, and not in this one.
  answer: Mark,
  // The column that the form has in this order.
  column: Size,
  // How many more exceptions it has than the displayed order. That's below 0 if it's better.
  margin: Int,
}

pub data Question {
  row: Size,
  column: Size,
  chances_needed: Int,
  // The answers that would add no exception, whether or not they're possible.
  fitting: List<Mark>,
  // The closest rival that a possible answer could favor. There's none if every such answer fits.
  rival: Rival?,
}

// Returns a question for each unknown cell, with the best tests first.
pub fn ranked(ladder: Ladder) -> List<Question> {
  // **Only what's unknown** is asked, and all of it, once.
  claim lists_the_unknown(ladder, result)
  claim result.all_distinct(question => (question.row, question.column))

  // Nobody is sent to get chances that they already have, or too few to settle the cell.
  claim every question in result { needs_the_rest(ladder.study, question) }

  // **No empty promise.** A rival's answer is one that those chances could give.
  claim every question in result { promises_the_possible(ladder.study, question) }

  study = ladder.study
  grid = ladder.grid()
  order = ordering.as_given(grid)
  var questions = List<Question>()
  for column in 0..order.size {
    invariant every question in questions { question.column < column }
    invariant every question in questions {
      is_unknown(ladder, question)
        and needs_the_rest(study, question)
        and promises_the_possible(study, question)
    }

    invariant questions.all_distinct(question => (question.row, question.column))
    invariant every row, placed in ladder.rows {
      every done in 0..column {
        placed.marks[done] != :unknown or asks_about(questions, row, done)
      }
    }

    margins = ordering.move_costs(grid, order, column)
    var gaps = Gaps.without(order, column)
    for row, placed in ladder.rows {
      invariant every question in questions {
        question.column < column or (question.column == column and question.row < row)
      }

      invariant every question in questions {
        is_unknown(ladder, question)
          and needs_the_rest(study, question)
          and promises_the_possible(study, question)
      }

      invariant questions.all_distinct(question => (question.row, question.column))
      invariant every other, earlier in ladder.rows {
        every done in 0..column {
          earlier.marks[done] != :unknown or asks_about(questions, other, done)
        }
      }

      invariant every done in 0..row {
        ladder.rows[done].marks[column] != :unknown or asks_about(questions, done, column)
      }

      if placed.marks[column] != :unknown { continue }
      gaps.measure(placed.marks)
      count = study.count_so_far(study.speakers[row], study.forms[column])
      possible = answers.filter(answer => study.cutoffs.can_give(count, answer))
      questions.push(Question {
        row,
        column,
        chances_needed: study.cutoffs.min_chances - count.chances,
        fitting: answers.filter(answer => fits(gaps, column, answer)),
        rival: closest_rival(gaps, column, possible, margins),
      })
    }
  }

  // Between equally close rivals, prefer the sharper prediction, and then the cheaper question.
  // One with no rival predicts nothing, however few answers fit.
  questions.sorted_by(
    question => (
      question.rival is none,
      question.rival?.margin else 0,
      if question.rival is none { 0 } else { question.fitting.size },
      question.chances_needed,
    )
  )
}

pub spec fn lists_the_unknown(ladder: Ladder, questions: [Question]) -> Bool {
  (every question in questions { is_unknown(ladder, question) })
    and every row, placed in ladder.rows {
      every column, mark in placed.marks { mark != :unknown or asks_about(questions, row, column) }
    }
}

pub spec fn asks_about(questions: [Question], row: Int, column: Int) -> Bool {
  any question in questions { question.row == row and question.column == column }
}

spec fn needs_the_rest(study: Study, question: Question) -> Bool {
  question.row < study.speakers.size
    and question.column < study.forms.size
    and question.chances_needed >= 1
    and question.chances_needed
        + (study.count(study.speakers[question.row], study.forms[question.column])?.chances else 0)
      == study.cutoffs.min_chances
}

spec fn promises_the_possible(study: Study, question: Question) -> Bool {
  rival = question.rival else return true
  question.row < study.speakers.size
    and question.column < study.forms.size
    and study.cutoffs.is_possible(
      study.count_so_far(study.speakers[question.row], study.forms[question.column]),
      rival.answer,
    )
}

spec fn is_unknown(ladder: Ladder, question: Question) -> Bool {
  question.row < ladder.rows.size
    and question.column < ladder.rows[question.row].marks.size
    and ladder.rows[question.row].marks[question.column] == :unknown
}

// The speaker may move to another step to fit the answer.
fn fits(gaps: Gaps, column: Size, answer: Mark) -> Bool {
  gaps.exceptions(column, answer) == gaps.exceptions(column, :unknown)
}

// Of rivals with the same margin, this picks the smallest move.
fn closest_rival(gaps: Gaps, column: Size, possible: [Mark], margins: [Int]) -> Rival? {
  claim if result is some(rival) { possible.has(rival.answer) }

  var rivals = List<Rival>()
  for answer in possible {
    if fits(gaps, column, answer) { continue }
    for other, margin in margins {
      if fits(gaps, other, answer) { rivals.push(Rival { answer, column: other, margin }) }
    }
  }

  rivals.min_by(rival => (rival.margin, (rival.column - column).abs()))
}
