import ./helpers/studies { grid_of, ladder_grid, study_of, study_with, unfinished_study }

fn finished(study: Study, kind: Kind) -> Comparison {
  var comparison = Comparison.new(study, kind)
  while not comparison.is_finished() { comparison.advance() }
  comparison
}

test "a shuffle by form keeps each form's marks, and where the unknown cells are" (
  rows: List<[Mark; 5]>,
  draw: u32,
) {
  var rng = random.new(draw)
  grid = grid_of(rows)
  shuffled = shuffle(grid, :by_form, edit rng)
  for column in 0..5 {
    (before, after) = (grid.map(row => row[column]), shuffled.map(row => row[column]))
    expect before.map(mark => mark == :unknown) == after.map(mark => mark == :unknown)
    expect before.map(mark => Int(mark)).sorted() == after.map(mark => Int(mark)).sorted()
  }
}

test "a shuffle by speaker keeps each speaker's marks, and where the unknown cells are" (
  rows: List<[Mark; 5]>,
  draw: u32,
) {
  var rng = random.new(draw)
  grid = grid_of(rows)
  shuffled = shuffle(grid, :by_speaker, edit rng)
  expect shuffled.size == grid.size
  for index, before in grid {
    after = shuffled[index]
    expect before.map(mark => mark == :unknown) == after.map(mark => mark == :unknown)
    expect before.map(mark => Int(mark)).sorted() == after.map(mark => Int(mark)).sorted()
  }
}

test "a shuffled table gets the search that the real one gets" (draw: u32, kind: Kind) {
  var rng = random.new(draw)
  study = study_with(ladder_grid(edit rng, 9, 6, noise: 0.5, unknown: 0.1))
  var comparison = Comparison.new(study, kind)
  var dealer = copy comparison.rng
  comparison.advance()
  for exceptions in comparison.shuffled.first_items(10) {
    dealt = shuffle(comparison.grid.value, kind, edit dealer)
    expect exceptions == Comparison.new(study_with(dealt), kind).real
  }
}

test "a noisy ladder beats every shuffle" {
  var rng = random.new(2)
  study = study_with(ladder_grid(edit rng, 25, 6, noise: 0.05, unknown: 0.1))
  comparison = finished(study, each(Kind.all))
  expect comparison.shuffled.size == 999 and comparison.p_value(comparison.real) == 0.001
}

test "a perfect fit that any shuffle would have too is no evidence" {
  expect finished(study_of(["10", "10", "11"]), :by_form).p_value(0) == 1.0
  expect finished(study_of(["x0", "11", "00", "1?"]), :by_speaker).p_value(0) == 1.0
  expect finished(study_of([]), each(Kind.all)).p_value(0) == 1.0
}

// Two of four speakers use each form. One deal in six gives both forms to the same two.
test "the p-value is close to one that's worked out by hand" {
  expect (finished(study_of(["11", "11", "00", "00"]), :by_form).p_value(0) - 1.0 / 6.0).abs()
    < 0.03
}

// Two speakers have the same three marks. One deal in six puts them in the same order for both.
test "by speaker too, the p-value is close to one that's worked out by hand" {
  expect (finished(study_of(["1?x0", "1?x0"]), :by_speaker).p_value(0) - 1.0 / 6.0).abs() < 0.03
}

test "pure noise passes for a ladder at most about one time in twenty" {
  set_time_limit(120s)
  kind = each(Kind.all)
  var rng = random.new(3)
  p_values = List.filled_by(60, _ => {
    comparison = finished(study_with(ladder_grid(edit rng, 10, 4, noise: 1.0, unknown: 0.1)), kind)
    comparison.p_value(comparison.real)
  })

  expect p_values.count(p => p <= 0.05) <= 4
}

test "speakers who each follow an order of their own seldom pass for agreeing on one" {
  set_time_limit(120s)
  var rng = random.new(6)
  p_values = List.filled_by(60, _ => {
    rows = List.filled_by(12, _ => ladder_grid(edit rng, 1, 4, noise: 0.0, unknown: 0.1)[0])
    comparison = finished(study_with(rows), :by_speaker)
    comparison.p_value(comparison.real)
  })

  expect p_values.count(p => p <= 0.05) <= 4
}

test "the displayed order doesn't change the shuffles, and gets no credit for beating the search" {
  var study = study_of(["110", "x01", "1?0", "000", "111"])
  kind = each(Kind.all)
  comparison = finished(study, kind)
  study.swap_forms(0, 2)
  study.order_speakers([4, 2, 0, 1, 3])
  expect finished(study, kind).shuffled == comparison.shuffled
  expect comparison.p_value(comparison.real - 1) == comparison.p_value(comparison.real)
  expect comparison.p_value(comparison.real + 1) > comparison.p_value(comparison.real)
}

test "no new codes or arrangement change the shuffles" (draw: u32, kind: Kind) {
  var rng = random.new(draw)
  var study = unfinished_study(edit rng)
  var before = Comparison.new(study, kind)

  var rows = List.filled_by(study.speakers.size, row => Size(row))
  rng.shuffle(edit rows)
  for number, row in rows { study.rename_speaker(row, "R{number}") }
  rng.shuffle(edit rows)
  study.order_speakers(rows)
  study.swap_forms(rng.below(5), rng.below(5))

  var after = Comparison.new(study, kind)
  before.advance()
  after.advance()
  expect after.real == before.real and after.shuffled == before.shuffled
}

// A result may have been published, so it has to be repeatable in later versions too.
test "a study still gets the shuffles by form that it has always got" {
  var rng = random.new(7)
  comparison =
    finished(study_with(ladder_grid(edit rng, 20, 6, noise: 0.5, unknown: 0.2)), :by_form)
  expect comparison.shuffled.first_items(8) == [17, 14, 16, 16, 11, 17, 14, 18]
  expect comparison.shuffled.last_items(4) == [17, 18, 16, 18]
  expect (comparison.real, comparison.shuffled.sum()) == (16, 16_455)
  expect comparison.p_value(16) == 0.478
}
