// Searches for an order of forms that has few exceptions. There are too many orders to try them
// all, so it moves one form at a time to its best position, until no such move helps.
//
// A grid is a row of marks for each speaker, and an order is a list of the grid's columns.
import ./marks { Mark }
import ./steps { is_exception }

// The order in which the forms are in the grid. One with no speakers has no columns.
pub fn as_given(grid: [List<Mark>]) -> List<Size> {
  List.filled_by(grid.first()?.size else 0, column => Size(column))
}

pub fn exceptions(grid: [List<Mark>], order: [Size]) -> Int {
  grid.sum(row => steps.place(order.map(column => row[column])).exceptions)
}

pub fn search(grid: [List<Mark>]) -> List<Size> { search_from(grid, as_given(grid)) }

// Starts with the most widely used forms first. `tie_order` ranks those that are equally so.
pub fn search_from(grid: [List<Mark>], tie_order: [Size]) -> List<Size> {
  found = improve(grid, tie_order.sorted_by(column => -spread(grid, column)))
  perfect_order(grid, found) else found
}

// Returns an order with no exceptions, if there is one. Where cells are unknown, it can take
// several moves to get there, none of which helps by itself.
//
// A form can come next if no speaker has got further with one of the rest. Of those that can, this
// takes the first in `preferred`.
fn perfect_order(grid: [List<Mark>], preferred: [Size]) -> List<Size>? {
  var order = List<Size>(), rest = copy preferred
  while not rest.is_empty() {
    var next = copy rest
    for row in grid {
      furthest = rest.map(column => progress(row[column])).max()
      next.retain(column => row[column] == :unknown or progress(row[column]) == furthest)
    }

    chosen = try next.first()
    order.push(chosen)
    rest.retain(column => column != chosen)
  }

  order
}

table progress(mark: Mark) -> Int {
  :used               => 2
  :variable           => 1
  :absent or :unknown => 0
}

// How far a form has spread among the speakers for whom it's known, from 0 to 1.
fn spread(grid: [List<Mark>], column: Size) -> F64 {
  known = grid.count(row => row[column] != :unknown)
  if known == 0 { return 0.0 }
  used = grid.count(row => row[column] == :used)
  variable = grid.count(row => row[column] == :variable)
  (F64(used) + F64(variable) / 2.0) / F64(known)
}

// Each move removes at least one exception, so this ends.
pub fn improve(grid: [List<Mark>], take start: List<Size>) -> List<Size> {
  var order = start, position = 0, forms_left_alone = 0
  while forms_left_alone < order.size {
    changes = move_costs(grid, order, position)
    best = changes.find_min_by(change => change) else panic("a form can stay where it is")
    if changes[best] < 0 {
      order.insert(best, order.remove(position))
      forms_left_alone = 0
    } else {
      forms_left_alone += 1
    }

    position = (position + 1) % order.size
  }

  order
}

// Item n is how many exceptions the table would gain if the form at `position` were moved to n.
pub fn move_costs(grid: [List<Mark>], order: [Size], position: Size) -> List<Int> {
  var gaps = Gaps.without(order, position), totals = List.filled(order.size, 0)
  for row in grid {
    mark = row[order[position]]
    if mark == :unknown { continue }  // It's no exception wherever it goes.
    gaps.measure(row)
    for gap, edit total in totals { total += gaps.exceptions(gap, mark) }
  }

  totals.map(total => total - totals[position])
}

// A number of exceptions for each mark that a step could expect at some position.
data ByExpected { used: Int = 0, variable: Int = 0, absent: Int = 0 }

fn ByExpected.plus(self, mark: Mark) -> ByExpected {
  ByExpected {
    used: @used + Int(is_exception(mark, :used)),
    variable: @variable + Int(is_exception(mark, :variable)),
    absent: @absent + Int(is_exception(mark, :absent)),
  }
}

// The positions at which one form could go among the others. Two sweeps along a speaker's row give
// their exceptions for all of these, where placing them afresh would take a sweep for each.
pub type Gaps { others: List<Size>, fewest: List<ByExpected> }

pub fn Gaps.without(order: [Size], position: Size) -> Gaps {
  var others = copy order
  others.remove(position)
  Gaps { others, fewest: List.filled(order.size, ByExpected {}) }
}

// Finds the fewest exceptions among a speaker's other forms, for each mark that their step could
// expect in each gap.
pub fn Gaps.measure(edit self, row: [Mark]) {
  // Left of a gap, a step expects at least as much use as it does in the gap.
  var left = ByExpected {}
  @fewest[0] = left
  for index, column in @others {
    left = left.plus(row[column])
    left.variable = min(left.variable, left.used)
    left.absent = min(left.absent, left.variable)
    @fewest[index + 1] = left
  }

  // Right of it, a step expects at most as much.
  var right = ByExpected {}
  for index, column in reverse @others {
    right = right.plus(row[column])
    right.variable = min(right.variable, right.absent)
    right.used = min(right.used, right.variable)
    edit fewest = @fewest[index]
    fewest.used += right.used
    fewest.variable += right.variable
    fewest.absent += right.absent
  }
}

// The measured speaker's exceptions, if the form were in that gap and had that mark.
pub fn Gaps.exceptions(self, gap: Size, mark: Mark) -> Int {
  totals = @fewest[gap].plus(mark)
  min(totals.used, min(totals.variable, totals.absent))
}
