fn usual_mark(uses: Int, chances: Int) -> Mark { Cutoffs {}.mark(Count { uses, chances }) }

test "a form that's never heard is absent only after enough chances" {
  expect Cutoffs {}.mark(none) == :unknown
  expect usual_mark(0, each(0..5)) == :unknown
  expect usual_mark(0, 5) == :absent
}

test "a form that's always heard is unknown too, until there are enough chances" {
  expect usual_mark(4, 4) == :unknown
  expect usual_mark(5, 5) == :used
}

test "a rate that's exactly on a cutoff is absent or used, and nothing is rounded" {
  expect usual_mark(100, 1000) == :absent and usual_mark(101, 1000) == :variable
  expect usual_mark(899, 1000) == :variable and usual_mark(900, 1000) == :used
}

test "the largest counts don't overflow" {
  expect usual_mark(Int.max_value(), Int.max_value()) == :used
  expect usual_mark(Int.max_value() / 2, Int.max_value()) == :variable
}

fn possible(cutoffs: Cutoffs, uses: Int, chances: Int) -> List<Mark> {
  Mark.all.filter(mark => cutoffs.can_give(Count { uses, chances }, mark))
}

test "the last chance of five leaves one or two marks possible" {
  expect possible(Cutoffs {}, 0, 4) == [:variable, :absent]
  expect possible(Cutoffs {}, 2, 4) == [:variable]
  expect possible(Cutoffs {}, 4, 4) == [:used, :variable]
}

test "variable isn't possible if no count falls between the cutoffs" {
  expect possible(Cutoffs { min_chances: 1 }, 0, 0) == [:used, :absent]
  expect possible(Cutoffs { absent_percent: 40, used_percent: 60 }, 0, 0) == [:used, :absent]
}

test "the possible marks are found at once, however many chances are needed" {
  cutoffs = Cutoffs { min_chances: Int.max_value() }
  expect possible(cutoffs, 0, 0) == [:used, :variable, :absent]
  expect possible(cutoffs, Int.max_value() - 1, Int.max_value() - 1) == [:used]
}
