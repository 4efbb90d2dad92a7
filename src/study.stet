// What the researcher has entered, and the order in which it's displayed.
import ./marks { Count, Cutoffs, Mark }

part study/bulk_edits

// A speaker's code, or the name of a form.
pub type Name = Text where not it.is_blank(), "a name can't be blank"

// One speaker's counts, by form.
pub type Counts = Map<Name, Count>

pub type Study {
  pub cutoffs: Cutoffs = Cutoffs {},
  // The rows from the top, and the columns from the left.
  pub readonly speakers: List<Name> = [],
  pub readonly forms: List<Name> = [],
  // Counts are kept by name and not by position, so that they can't slip when the order changes.
  pub readonly counts: Map<Name, Frozen<Counts>> = Map(),
}
  // No speaker or form appears twice.
  claim @speakers.all_distinct(speaker => speaker) and @forms.all_distinct(form => form)

  // No count is left behind under an old name, to come back when that name is used again.
  claim every speaker, counts in @counts {
    @speakers.has(speaker) and every form, _ in counts.value { @forms.has(form) }
  }

pub data NameTaken { name: Text }

NameTaken is Shown {
  fn text(self) -> LogLine { "the name {@name} is taken" }
}

pub fn Study.new() -> Study { Study {} }

pub fn Study.count(self, speaker: Name, form: Name) -> Count? {
  counts = try @counts.get(speaker)
  try counts.get(form)
}

// A cell that wasn't asked has had no chances.
pub fn Study.count_so_far(self, speaker: Name, form: Name) -> Count {
  @count(speaker, form) else Count { uses: 0, chances: 0 }
}

pub fn Study.mark(self, speaker: Name, form: Name) -> Mark { @cutoffs.mark(@count(speaker, form)) }

// Returns the fewest and the most chances among the known cells, or none if they all have the same.
pub fn Study.unequal_chances(self) -> (Int, Int)? {
  claim if result is some((fewest, most)) {
    fewest < most and @has_known_cell(fewest) and @has_known_cell(most) and every chances: Int {
      if @has_known_cell(chances) { fewest <= chances <= most }
    }
  } else {
    every first: Int, second: Int {
      if @has_known_cell(first) and @has_known_cell(second) { first == second }
    }
  }

  known = @counts.values()
    .flat_map(counts => counts.value.values())
    .filter(count => @cutoffs.mark(count) != :unknown)
    .map(count => count.chances)
  prove every chances: Int { known.has(chances) == @has_known_cell(chances) }
  (fewest, most) = (try known.min(), try known.max())
  if fewest < most { (fewest, most) } else { none }
}

spec fn Study.has_known_cell(self, chances: Int) -> Bool {
  chances >= @cutoffs.min_chances and any _, counts in @counts {
    any _, count in counts.value { count.chances == chances }
  }
}

// Each edit is followed by a spec function that says all that it does, so **every other count stays
// as it was.**

pub fn Study.add_speaker(edit self, speaker: Name) {
  claim fails == (old @speakers).has(speaker)
  claim if succeeds { is_speaker_added(old self, self, speaker) } else { identical(self, old self) }

  if @speakers.has(speaker) { fail NameTaken { name: speaker } }
  @speakers.push(speaker)
  @counts[speaker] = Frozen.of(Counts())
}

pub spec fn is_speaker_added(before: Study, after: Study, added: Name) -> Bool {
  after.speakers == before.speakers + [added]
    and after.forms == before.forms
    and after.cutoffs == before.cutoffs
    and has_same_counts(before, after)
    and every form: Name { after.count(added, form) is none }
}

pub spec fn has_same_counts(before: Study, after: Study) -> Bool {
  every speaker: Name, form: Name { after.count(speaker, form) == before.count(speaker, form) }
}

pub fn Study.add_form(edit self, form: Name) {
  claim fails == (old @forms).has(form)
  claim if succeeds { is_form_added(old self, self, form) } else { identical(self, old self) }

  if @forms.has(form) { fail NameTaken { name: form } }
  @forms.push(form)
}

pub spec fn is_form_added(before: Study, after: Study, added: Name) -> Bool {
  after.speakers == before.speakers
    and after.forms == before.forms + [added]
    and after.cutoffs == before.cutoffs
    and has_same_counts(before, after)
    and every speaker: Name { after.count(speaker, added) is none }
}

// Replaces one cell's count, or clears it if `count` is none.
pub fn Study.set_count(edit self, speaker: Name, form: Name, count: Count?) {
  require @speakers.has(speaker), @forms.has(form)
  claim is_count_set(old self, self, speaker, form, count)

  @counts.get_or_insert(speaker, Frozen.of(Counts())).edit_value(counts => {
    if count is some(entered) { counts[form] = entered } else { _ = counts.swap_remove(form) }
  })
}

pub spec fn is_count_set(
  before: Study,
  after: Study,
  speaker: Name,
  form: Name,
  count: Count?,
) -> Bool {
  after.speakers == before.speakers
    and after.forms == before.forms
    and after.cutoffs == before.cutoffs
    and after.count(speaker, form) == count
    and every other_speaker: Name, other_form: Name {
      (other_speaker == speaker and other_form == form)
        or after.count(other_speaker, other_form) == before.count(other_speaker, other_form)
    }
}

// Removes the speaker in that row, with their counts.
pub fn Study.remove_speaker(edit self, row: Size) {
  require row < @speakers.size
  claim is_speaker_removed(old self, self, row)

  @counts.swap_remove(@speakers.remove(row))
}

pub spec fn is_speaker_removed(before: Study, after: Study, row: Size) -> Bool {
  row < before.speakers.size
    and after.speakers == before.speakers.without(row)
    and after.forms == before.forms
    and after.cutoffs == before.cutoffs
    and every speaker: Name, form: Name {
      speaker == before.speakers[row] or after.count(speaker, form) == before.count(speaker, form)
    }
}

pub fn Study.remove_form(edit self, column: Size) {
  require column < @forms.size
  claim is_form_removed(old self, self, column)

  form = @forms.remove(column)
  for _, edit shared in @counts { shared.edit_value(counts => _ = counts.swap_remove(form)) }
}

pub spec fn is_form_removed(before: Study, after: Study, column: Size) -> Bool {
  column < before.forms.size
    and after.speakers == before.speakers
    and after.forms == before.forms.without(column)
    and after.cutoffs == before.cutoffs
    and every speaker: Name, form: Name {
      form == before.forms[column] or after.count(speaker, form) == before.count(speaker, form)
    }
}

pub fn Study.rename_speaker(edit self, row: Size, speaker: Name) {
  require row < @speakers.size
  claim fails == ((old @speakers).has(speaker) and (old @speakers)[row] != speaker)
  claim if succeeds {
    is_speaker_renamed(old self, self, row, speaker)
  } else {
    identical(self, old self)
  }

  if @speakers[row] == speaker { return }
  if @speakers.has(speaker) { fail NameTaken { name: speaker } }
  if @counts.swap_remove(@speakers[row]) is some(counts) { @counts[speaker] = counts }
  @speakers[row] = speaker
}

pub spec fn is_speaker_renamed(before: Study, after: Study, row: Size, name: Name) -> Bool {
  row < before.speakers.size
    and after.speakers == before.speakers.with_item_at(row, name)
    and after.forms == before.forms
    and after.cutoffs == before.cutoffs
    and has_same_cells(before, after)
}

// Each position in the table has the same count, whatever its speaker and form are now called.
spec fn has_same_cells(before: Study, after: Study) -> Bool {
  after.speakers.size == before.speakers.size
    and after.forms.size == before.forms.size
    and every row in 0..before.speakers.size {
      every column in 0..before.forms.size {
        after.count(after.speakers[row], after.forms[column])
          == before.count(before.speakers[row], before.forms[column])
      }
    }
}

pub fn Study.rename_form(edit self, column: Size, form: Name) {
  require column < @forms.size
  claim fails == ((old @forms).has(form) and (old @forms)[column] != form)
  claim if succeeds {
    is_form_renamed(old self, self, column, form)
  } else {
    identical(self, old self)
  }

  if @forms[column] == form { return }
  if @forms.has(form) { fail NameTaken { name: form } }
  old_form = replace(edit @forms[column], form)
  move_counts(edit @counts, old_form, form)
}

pub spec fn is_form_renamed(before: Study, after: Study, column: Size, name: Name) -> Bool {
  column < before.forms.size
    and after.speakers == before.speakers
    and after.forms == before.forms.with_item_at(column, name)
    and after.cutoffs == before.cutoffs
    and has_same_cells(before, after)
}

// Moves every speaker's count from one form to another, which has none yet.
fn move_counts(edit by_speaker: Map<Name, Frozen<Counts>>, from: Name, to: Name) {
  proved require from != to and every _, counts in by_speaker { not counts.value.has(to) }
  claim every speaker: Name { by_speaker.has(speaker) == (old by_speaker).has(speaker) }
  claim every speaker, counts in by_speaker {
    is_moved((old by_speaker)[speaker].value, counts.value, from, to)
  }

  for _, edit shared in by_speaker {
    shared.edit_value(counts => if counts.swap_remove(from) is some(count) { counts[to] = count })
  }
}

spec fn is_moved(before: Counts, after: Counts, from: Name, to: Name) -> Bool {
  not after.has(from) and after.get(to) == before.get(from) and every form: Name {
    form == from or form == to or after.get(form) == before.get(form)
  }
}

// **Rearranging.** Two studies differ at most in the order of their speakers and of their forms.
pub spec fn is_rearranged(before: Study, after: Study) -> Bool {
  identical(before.counts, after.counts)
    and before.cutoffs == after.cutoffs
    and is_permutation(before.speakers, after.speakers)
    and is_permutation(before.forms, after.forms)
}

pub proof fn rearranging_keeps_every_count(before: Study, after: Study, speaker: Name, form: Name) {
  require is_rearranged(before, after)
  claim before.count(speaker, form) == after.count(speaker, form)
  claim before.mark(speaker, form) == after.mark(speaker, form)
}

pub fn Study.swap_forms(edit self, first: Size, second: Size) {
  require first < @forms.size, second < @forms.size
  claim is_rearranged(old self, self)

  @forms.swap(first, second)
}

// `order` lists the present rows in their new order.
pub fn Study.order_speakers(edit self, order: [Size]) {
  claim is_rearranged(old self, self) and @forms == old @forms

  @speakers = reordered(@speakers, order)
}

// `order` lists the present columns in their new order.
pub fn Study.order_forms(edit self, order: [Size]) {
  claim is_rearranged(old self, self)

  @forms = reordered(@forms, order)
}

// This sorts the names, so that not even a faulty `order` could drop or repeat one.
fn reordered(names: [Name], order: [Size]) -> List<Name> {
  claim is_permutation(names, result)

  var positions = Map<Name, Int>()
  for position, index in order { positions[names[index]] = position }
  names.sorted_by(name => positions.get(name) else panic("the order lists every name"))
}
