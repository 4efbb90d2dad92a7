// Explains the cell that the cursor is on, and its speaker's step, in words.
import ./app
import ./ladder { Cell, Ladder, Row }
import ./steps
import ./wording

pub fn of_cell(ladder: Ladder, cell: Cell) -> Text {
  speaker = ladder.study.speakers[cell.row]
  form = ladder.study.forms[cell.column]
  count = ladder.study.count(speaker, form) else return "{speaker}, “{form}”: not asked."
  row = ladder.rows[cell.row]
  mark = row.marks[cell.column]
  counted = "{speaker}, “{form}”: {count.uses} of {count.chances}"
  if mark == :unknown { return "{counted}, too few chances to tell." }

  marked = "{counted} ({wording.percent(count.uses, count.chances)}), {mark.name}"
  if row.is_exception(cell.column) {
    "{marked} where {row.expects(cell.column).name} is expected."
  } else {
    "{marked}."
  }
}

pub fn of_step(row: Row) -> Text {
  if row.known_cells() == 0 { return "Too little is known to place this speaker." }

  step = row.placement.step
  placed =
    "Step {step.reached} of {row.marks.size}, with {wording.exceptions(row.placement.exceptions)}."
  others = steps.tied_reaches(row.marks).filter(reached => reached != step.reached)
  if others.is_empty() { return placed }
  "{placed} It ties with {if others.size == 1 { "step" } else { "steps" }} {ranges(others)}."
}

// Lists rising numbers, and shortens each run of them to its two ends.
fn ranges(numbers: [Size]) -> Text {
  var text = ""
  for index, number in numbers {
    starts_run = index == 0 or numbers[index - 1] != number - 1
    ends_run = index + 1 == numbers.size or numbers[index + 1] != number + 1
    if starts_run {
      text.add(if index == 0 { "{number}" } else { ", {number}" })
    } else if ends_run {
      text.add("–{number}")
    }
  }

  text
}

expect ranges([1, 3, 4, 5, 7, 8]) == "1, 3–5, 7–8"
