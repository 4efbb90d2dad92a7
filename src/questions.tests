import random
import ./helpers/studies { grid_of, ladder_grid, study_of, study_with, unfinished_study }
import ./marks { Count, Cutoffs }

fn ranked(ladder: Ladder) -> List<Question> {
  var listing = Listing.new(Frozen.of(ladder))
  listing.finish_if_quick()
  listing.ranked?.value else panic("a small table's list comes at once")
}

fn cells(questions: [Question]) -> List<(Int, Int)> {
  questions.map(question => (Int(question.row), Int(question.column)))
}

test "a table with nothing unknown has no questions" {
  expect ranked(Ladder.of(study_of(["1x0", "011"]))).is_empty()
  expect ranked(Ladder.of(study_of([]))).is_empty()
}

// Three speakers put a before b, and only two put b before c.
test "the link with the least evidence is tested first, and a cell where anything fits last" {
  questions = ranked(Ladder.of(study_of(["1?0", "?10", "10?", "100", "100", "110"])))
  expect cells(questions) == [(2, 2), (1, 0), (0, 1)]
  expect questions[0].fitting == [:absent]
  expect questions[0].rival == Rival { answer: :used, column: 1, margin: 2 }
  expect questions[2].fitting.size == 3 and questions[2].rival is none
}

test "of two equal tests, the one that needs fewer chances comes first" {
  var study = study_of(["0?", "0?"])
  study.set_count("S2", "b", Count { uses: 0, chances: 3 })
  questions = ranked(Ladder.of(study))
  expect cells(questions) == [(1, 1), (0, 1)]
  expect questions.map(question => question.chances_needed) == [2, 5]
}

test "questions that can't contradict the order go by their chances, however few marks fit" {
  var study = study_of(["0?", "1?"])
  study.cutoffs = Cutoffs { min_chances: 10, absent_percent: 20 }
  study.set_count("S1", "b", Count { uses: 0, chances: 8 })
  study.set_count("S2", "b", Count { uses: 0, chances: 9 })
  questions = ranked(Ladder.of(study))
  expect questions.all(question => question.rival is none)
  expect cells(questions) == [(1, 1), (0, 1)]
  expect questions.map(question => question.fitting.size) == [3, 1]
}

// What NOTES.md says about two questions that follow each other.
fn may_precede(first: Question, second: Question) -> Bool {
  if first.rival?.margin != second.rival?.margin {
    return first.rival is some(rival) and rival.margin < (second.rival?.margin else Int.max_value())
  }

  if first.rival is not none and first.fitting.size != second.fitting.size {
    return first.fitting.size < second.fitting.size
  }

  first.chances_needed <= second.chances_needed
}

test "questions go by lead, then by how few answers fit, and then by the chances needed" (
  seed: u32,
) {
  var rng = random.new(seed)
  var study = study_with(ladder_grid(edit rng, 8, 5, noise: 0.2, unknown: 0.4))
  for speaker in copy study.speakers {
    for form in copy study.forms {
      if study.count(speaker, form) is none {
        study.set_count(speaker, form, Count { uses: 0, chances: rng.below(5) })
      }
    }
  }

  questions = ranked(Ladder.of(each(study, unfinished_study(edit rng))))
  for index in 1..questions.size { expect may_precede(questions[index - 1], questions[index]) }
}

// The exceptions in a table of five forms, once one of them has been moved.
fn after_move(grid: [List<Mark>], from: Size, to: Size) -> Int {
  var order: List<Size> = [0, 1, 2, 3, 4]
  order.insert(to, order.remove(from))
  ordering.exceptions(grid, order)
}

// The marks that come of getting just the chances that are asked for, with each number of uses.
fn outcomes(study: Study, question: Question) -> List<Mark> {
  had = study.count_so_far(study.speakers[question.row], study.forms[question.column])
  chances = had.chances + question.chances_needed
  List.filled_by(question.chances_needed + 1, uses => study.cutoffs.mark(Count {
    uses: had.uses + uses,
    chances,
  }))
}

// Fills in every answer and tries every move.
fn expect_matches_model(study: Study) {
  grid = Ladder.of(study).grid()
  questions = ranked(Ladder.of(study))
  expect Set.of(cells(questions)).size == questions.size
  expect questions.size == grid.sum(row => row.count(mark => mark == :unknown))
  expect questions.map(question => question.rival?.margin else Int.max_value()).is_sorted()

  for question in questions {
    Question { row, column, fitting, rival, .. } = question
    displayed = after_move(grid, column, column)
    var rivals = List<Rival>()
    for answer in answers {
      var answered = copy grid
      answered[row][column] = answer
      expect fitting.has(answer) == (after_move(answered, column, column) == displayed)
      if not outcomes(study, question).has(answer) { continue }
      for to in 0..5 {
        margin = after_move(grid, column, to) - displayed
        if after_move(answered, column, to) - after_move(answered, column, column) < margin {
          rivals.push(Rival { answer, column: to, margin })
        }
      }
    }

    expect rival?.margin == rivals.map(each => each.margin).min()
    if rival is some(closest) { expect rivals.has(closest) }
  }
}

test "each question matches filling in every answer and trying every move" (rows: List<[Mark; 5]>) {
  expect_matches_model(study_with(grid_of(rows.first_items(8))))
}

test "a rival comes from the answers that the needed chances could give, under any cutoffs" (
  seed: u32,
) {
  var rng = random.new(seed)
  expect_matches_model(unfinished_study(edit rng))
}
