// There are only three names and three positions, so that steps often meet.
type Label = a | b | c
type Position = Size where it < 3

type Edit =
  | add_speaker(Label)
  | add_form(Label)
  | set_count(Position, Position, Count?)
  | bring_in(cells: List<(Label, Label, Count)>, adds: Bool)
  | remove_speaker(Position)
  | remove_form(Position)
  | rename_speaker(Position, Label)
  | rename_form(Position, Label)

// Makes the edit if it's possible, both to the study and to a plain grid that has no names.
fn apply(edit study: Study, edit grid: List<List<Count?>>, step: Edit) {
  (rows, columns) = (study.speakers.size, study.forms.size)
  match step {
    :add_speaker(label) => {
      study.add_speaker(label.name)
      grid.push(List.filled(columns, none))
    }
    :add_form(label) => {
      study.add_form(label.name)
      for edit cells in grid { cells.push(none) }
    }
    :set_count(row, column, count) if row < rows and column < columns => {
      study.set_count(study.speakers[row], study.forms[column], count)
      grid[row][column] = count
    }
    :bring_in(listed, adds) => {
      cells = CellCounts.of_pairs(
        listed.map(((speaker, form, count)) => ((speaker.name, form.name), count))
      )
      bring_in(edit study, edit grid, cells, adds)
    }
    :remove_speaker(row) if row < rows => {
      study.remove_speaker(row)
      grid.remove(row)
    }
    :remove_form(column) if column < columns => {
      study.remove_form(column)
      for edit cells in grid { cells.remove(column) }
    }
    :rename_speaker(row, label) if row < rows => study.rename_speaker(row, label.name)
    :rename_form(column, label) if column < columns => study.rename_form(column, label.name)
    else => {}
  }
}

// The grid takes one cell at a time, and is only kept if every sum fits.
fn bring_in(edit study: Study, edit grid: List<List<Count?>>, cells: CellCounts, adds: Bool) {
  var speakers = copy study.speakers, forms = copy study.forms, next = copy grid
  for (speaker, form), _ in cells {
    speakers.push_unique(speaker)
    forms.push_unique(form)
  }

  next.grow_to(speakers.size, [])
  for edit row in next { row.grow_to(forms.size, none) }
  for (speaker, form), count in cells {
    edit cell = next[speakers.find(speaker) else panic("it's there")][
      forms.find(form) else panic("it's there")
    ]
    had = if adds and cell is some(kept) { kept } else { Count { uses: 0, chances: 0 } }
    if had.chances > Int.max_value() - count.chances {
      before = copy study
      expect study.add_counts(cells) fails SumTooLarge { speaker, form }
      expect study == before
      return
    }

    cell = Count { uses: had.uses + count.uses, chances: had.chances + count.chances }
  }

  if adds { study.add_counts(cells) } else { study.set_counts(cells) }
  expect study.speakers == speakers and study.forms == forms
  grid = next
}

test "counts follow a new name, and don't come back with an old one" (steps: List<Edit>) {
  var study = Study.new(), grid = List<List<Count?>>()
  start: List<Edit> = [
    :add_speaker(:a),
    :add_speaker(:b),
    :add_form(:a),
    :add_form(:b),
    :set_count(0, 0, Count { uses: 1, chances: 2 }),
    :set_count(1, 1, Count { uses: 3, chances: 4 }),
  ]
  for step in start + steps {
    apply(edit study, edit grid, step) catch NameTaken(_) {}
    expect study.speakers.map(speaker => study.forms.map(form => study.count(speaker, form)))
      == grid
  }
}
