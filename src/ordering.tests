import random
import ./helpers/studies { grid_of, ladder_grid, row_of }

test "the cost of each move matches placing every speaker afresh" (rows: List<[Mark; 5]>) {
  grid = grid_of(rows)
  order: List<Size> = [3, 0, 4, 1, 2]
  for from in 0..5 {
    for to, cost in move_costs(grid, order, from) {
      var moved = copy order
      moved.insert(to, moved.remove(from))
      expect cost == exceptions(grid, moved) - exceptions(grid, order)
    }
  }
}

test "the search lists each form once, and no one move improves on it" (rows: List<[Mark; 5]>) {
  grid = grid_of(rows)
  order = search(grid)
  expect order.sorted() == as_given(grid)
  for from in 0..order.size { expect move_costs(grid, order, from).all(cost => cost >= 0) }
}

test "a perfect ladder is found, whatever order its forms are in" (seed: u32, forms: u8) {
  var rng = random.new(seed)
  grid = ladder_grid(edit rng, speakers: 20, forms: Int(forms) % 13, noise: 0.0, unknown: 0.0)
  expect exceptions(grid, search(grid)) == 0
}

test "a perfect ladder is found, however many of its cells are unknown" {
  var rng = random.new(each(0..10))
  for _ in 0..100 {
    grid = ladder_grid(edit rng, 1 + rng.below(40), rng.below(21), noise: 0.0, unknown: rng.float())
    expect exceptions(grid, search(grid)) == 0
  }
}

// Tries every way to finish an order.
fn fewest_possible(grid: [List<Mark>], start: [Size]) -> Int {
  rest = as_given(grid).filter(column => not start.has(column))
  rest.map(column => fewest_possible(grid, start + [column])).min() else exceptions(grid, start)
}

test "on small noisy tables, the search nearly always matches trying every order" {
  var rng = random.new(1)
  misses = List.filled_by(100, _ => {
    grid = ladder_grid(edit rng, speakers: 15, forms: 6, noise: 0.15, unknown: 0.2)
    exceptions(grid, search(grid)) - fewest_possible(grid, [])
  })

  expect misses.count(miss => miss == 0) >= 95 and misses.all(miss => miss <= 1)
}

test "a form that slides into a moved one's position is tried too" {
  grid = ["10001", "1110?", "???1?", "x0010"].map(row => row_of(row))
  order = search(grid)
  expect move_costs(grid, order, each(0..5)).all(cost => cost >= 0)
}
