import ./helpers/studies { row_of }

// Returns the settled forms, the forms reached and the exceptions.
fn placed(text: Str) -> (Int, Int, Int) {
  placement = place(row_of(text))
  (placement.step.settled, placement.step.reached, placement.exceptions)
}

test "used, then variable, then absent has no exceptions" {
  expect placed("") == (0, 0, 0)
  expect placed("000") == (0, 0, 0)
  expect placed("111") == (3, 3, 0)
  expect placed("11xx0") == (2, 4, 0)
}

test "one stray mark is one exception" {
  expect placed("110110") == (5, 5, 1)
  expect placed("10001") == (1, 1, 1)
  expect placed("x110") == (3, 3, 1)
}

test "unknown marks don't pull a speaker down, as absent ones would" {
  expect placed("1???1") == (5, 5, 0)
  expect placed("10001") == (1, 1, 1)
}

test "a tie goes to the lowest step, and the others are listed" {
  expect placed("101") == (1, 1, 1) and tied_reaches(row_of("101")) == [1, 3]
  expect placed("1??0") == (1, 1, 0) and tied_reaches(row_of("1??0")) == [1, 2, 3]
  expect tied_reaches(row_of("1x0")) == [2]
}

fn marked_columns(text: Str) -> List<Int> {
  row = row_of(text)
  step = place(row).step
  List
    .filled_by(row.size, column => column)
    .filter(column => is_exception(row[column], step.expects(column)))
}

test "on one step, a tie over which cell to mark goes to the reading with the fewest used forms" {
  expect placed("x1x") == (0, 3, 1) and marked_columns("x1x") == [1]
  expect placed("1x1x0") == (1, 4, 1) and marked_columns("1x1x0") == [2]
  expect tied_reaches(row_of("x1x")) == [3]

  // This isn't a tie: marking the variable form takes one exception, and the used ones would take
  // two.
  expect marked_columns("x11x") == [0]
}

fn count_exceptions(row: [Mark], step: Step) -> Int {
  var total = 0
  for column, mark in row { total += Int(is_exception(mark, step.expects(column))) }
  total
}

test "the ties match trying every step" (row: List<Mark>) {
  fewest = place(row).exceptions
  var reaches = List<Size>()
  for reached in 0..=row.size {
    for settled in 0..=reached {
      exceptions = count_exceptions(row, Step { settled, reached })
      expect exceptions >= fewest
      if exceptions == fewest { reaches.push_unique(reached) }
    }
  }

  expect tied_reaches(row) == reaches and place(row).step.reached == reaches[0]
}
