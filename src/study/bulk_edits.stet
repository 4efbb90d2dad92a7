// The edits that a spreadsheet makes, to any number of cells at once.
part of study

// The counts of any number of cells, by speaker and form.
pub type CellCounts = Map<(Name, Name), Count>

pub data SumTooLarge { speaker: Name, form: Name }

// Replaces the counts of these cells. Any speaker or form that's new goes last.
pub fn Study.set_counts(edit self, cells: CellCounts) {
  claim are_counts_set(old self, self, cells)

  // `add_speaker`, `add_form` and `set_count` would search the names again for each cell.
  @speakers.append(@new_speakers(cells))
  @forms.append(@new_forms(cells))
  prove every cell, _ in cells { @speakers.has(cell.0) and @forms.has(cell.1) }
  put_counts(edit @counts, grouped_by_speaker(cells))
  prove every speaker: Name, form: Name {
    if @counts.get(speaker)?.value.get(form) is not none { @forms.has(form) }
  }
}

pub spec fn are_counts_set(before: Study, after: Study, cells: CellCounts) -> Bool {
  has_new_names_last(before, after, cells) and every speaker: Name, form: Name {
    after.count(speaker, form) == (cells.get((speaker, form)) else before.count(speaker, form))
  }
}

spec fn has_new_names_last(before: Study, after: Study, cells: CellCounts) -> Bool {
  after.speakers == before.speakers + before.new_speakers(cells)
    and after.forms == before.forms + before.new_forms(cells)
    and after.cutoffs == before.cutoffs
}

// Adds to the counts of these cells. If any sum is too large to keep, nothing changes.
pub fn Study.add_counts(edit self, cells: CellCounts) {
  claim succeeds == has_room_for(old self, cells)
  claim if succeeds { are_counts_added(old self, self, cells) } else { identical(self, old self) }

  var sums = copy cells
  for (speaker, form), edit count in sums {
    count = @count_so_far(speaker, form).plus(count) else fail SumTooLarge { speaker, form }
  }

  prove every speaker: Name, form: Name {
    if cells.get((speaker, form)) is some(added) {
      sums.get((speaker, form)) is some(sum) and marks.is_sum(sum, @count(speaker, form), added)
    }
  }

  @set_counts(sums)
}

pub spec fn has_room_for(study: Study, cells: CellCounts) -> Bool {
  every (speaker, form), added in cells {
    (study.count(speaker, form)?.chances else 0) + added.chances <= Int.max_value()
  }
}

pub spec fn are_counts_added(before: Study, after: Study, cells: CellCounts) -> Bool {
  has_new_names_last(before, after, cells) and every speaker: Name, form: Name {
    if cells.get((speaker, form)) is some(added) {
      after.count(speaker, form) is some(sum)
        and marks.is_sum(sum, before.count(speaker, form), added)
    } else {
      after.count(speaker, form) == before.count(speaker, form)
    }
  }
}

// Returns the cells' speakers who aren't in the study, in the order in which they first appear.
pub fn Study.new_speakers(self, cells: CellCounts) -> List<Name> {
  claim result.all_distinct(speaker => speaker)
  claim every speaker: Name {
    result.has(speaker)
      == (not @speakers.has(speaker) and any cell, _ in cells { cell.0 == speaker })
  }

  new_names(@speakers, cells.keys().map(cell => cell.0))
}

pub fn Study.new_forms(self, cells: CellCounts) -> List<Name> {
  claim result.all_distinct(form => form)
  claim every form: Name {
    result.has(form) == (not @forms.has(form) and any cell, _ in cells { cell.1 == form })
  }

  new_names(@forms, cells.keys().map(cell => cell.1))
}

fn new_names(known: [Name], names: [Name]) -> List<Name> {
  claim result.all_distinct(name => name)
  claim every name: Name {
    result.has(name) == (names.has(name) and not known.has(name))
  }

  var seen = Set.of(known), added = List<Name>()
  for name in names {
    invariant every other: Name { seen.has(other) == (known.has(other) or added.has(other)) }

    if seen.add(name) { added.push(name) }
  }

  added
}

fn grouped_by_speaker(cells: CellCounts) -> Map<Name, Counts> {
  claim every speaker: Name, form: Name {
    result.get(speaker)?.get(form) == cells.get((speaker, form))
  }

  claim every speaker, _ in result {
    any cell, _ in cells { cell.0 == speaker }
  }

  var grouped = Map<Name, Counts>()
  for (speaker, form), count in cells {
    invariant every code: Name, name: Name {
      grouped.get(code)?.get(name)
        == if _rest.has((code, name)) { none } else { cells.get((code, name)) }
    }

    invariant every code, _ in grouped {
      any cell, _ in cells { cell.0 == code }
    }

    grouped.get_or_insert(speaker, Counts()).put(form, count)
  }

  grouped
}

// In a key's handler, each `edit_value` copies all of that speaker's counts, so there's just one.
fn put_counts(edit by_speaker: Map<Name, Frozen<Counts>>, given: Map<Name, Counts>) {
  claim every speaker: Name {
    by_speaker.has(speaker) == ((old by_speaker).has(speaker) or given.has(speaker))
  }

  claim every speaker: Name, form: Name {
    by_speaker.get(speaker)?.value.get(form)
      == (given.get(speaker)?.get(form) else (old by_speaker).get(speaker)?.value.get(form))
  }

  for speaker, more in given {
    invariant every code: Name {
      by_speaker.has(code)
        == ((old by_speaker).has(code) or (given.has(code) and not _rest.has(code)))
    }

    invariant every code: Name, form: Name {
      by_speaker.get(code)?.value.get(form)
        == if _rest.has(code) {
          (old by_speaker).get(code)?.value.get(form)
        } else {
          given.get(code)?.get(form) else (old by_speaker).get(code)?.value.get(form)
        }
    }

    by_speaker.get_or_insert(speaker, Frozen.of(Counts()))
      .edit_value(counts => put_all(edit counts, more))
  }
}

fn put_all(edit counts: Counts, more: Counts) {
  claim every form: Name {
    counts.get(form) == (more.get(form) else (old counts).get(form))
  }

  for form, count in more { counts[form] = count }
}
