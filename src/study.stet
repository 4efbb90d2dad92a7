// What the researcher has entered, and the order in which it's displayed.
import ./marks { Count, Cutoffs, Mark }

// A speaker's code, or the name of a form.
pub type Name = Text where not it.is_blank(), "a name can't be blank"

// One speaker's counts, by form.
pub type Counts = Map<Name, Count>

pub type Study {
  pub cutoffs: Cutoffs = Cutoffs {},
  // The rows from the top, and the columns from the left.
  pub readonly speakers: List<Name> = [],
  pub readonly forms: List<Name> = [],
  // Counts are kept by name and not by position, so that they can't slip when the order changes.
  pub readonly counts: Map<Name, Frozen<Counts>> = Map(),
}
  // No speaker or form appears twice.
  claim @speakers.all_distinct(speaker => speaker) and @forms.all_distinct(form => form)

pub data NameTaken { name: Text }

NameTaken is Shown {
  fn text(self) -> LogLine { "the name {@name} is taken" }
}

pub fn Study.new() -> Study { Study {} }

pub fn Study.count(self, speaker: Name, form: Name) -> Count? {
  counts = try @counts.get(speaker)
  try counts.get(form)
}

pub fn Study.mark(self, speaker: Name, form: Name) -> Mark { @cutoffs.mark(@count(speaker, form)) }

pub fn Study.add_speaker(edit self, speaker: Name) {
  if @speakers.has(speaker) { fail NameTaken { name: speaker } }
  @speakers.push(speaker)
  @counts[speaker] = Frozen.of(Counts())
}

pub fn Study.add_form(edit self, form: Name) {
  if @forms.has(form) { fail NameTaken { name: form } }
  @forms.push(form)
}

// Replaces one cell's count, or clears it if `count` is none.
pub fn Study.set_count(edit self, speaker: Name, form: Name, count: Count?) {
  require @speakers.has(speaker), @forms.has(form)

  claim @count(speaker, form) == count
  claim every other_speaker: Name, other_form: Name {
    (other_speaker == speaker and other_form == form)
      or @count(other_speaker, other_form) == (old self).count(other_speaker, other_form)
  }

  @counts.get_or_insert(speaker, Frozen.of(Counts())).edit_value(counts => {
    if count is some(entered) { counts[form] = entered } else { _ = counts.swap_remove(form) }
  })
}

// Removes the speaker in that row, with their counts.
pub fn Study.remove_speaker(edit self, row: Size) {
  require row < @speakers.size

  @counts.swap_remove(@speakers.remove(row))
}

pub fn Study.remove_form(edit self, column: Size) {
  require column < @forms.size

  form = @forms.remove(column)
  for _, edit shared in @counts { shared.edit_value(counts => _ = counts.swap_remove(form)) }
}

pub fn Study.rename_speaker(edit self, row: Size, speaker: Name) {
  require row < @speakers.size

  if @speakers[row] == speaker { return }
  if @speakers.has(speaker) { fail NameTaken { name: speaker } }
  if @counts.swap_remove(@speakers[row]) is some(counts) { @counts[speaker] = counts }
  @speakers[row] = speaker
}

pub fn Study.rename_form(edit self, column: Size, form: Name) {
  require column < @forms.size

  if @forms[column] == form { return }
  if @forms.has(form) { fail NameTaken { name: form } }
  old_form = replace(edit @forms[column], form)
  for _, edit shared in @counts {
    shared.edit_value(counts => if counts.swap_remove(old_form) is some(count) {
      counts[form] = count
    })
  }
}

// **Rearranging.** Two studies differ at most in the order of their speakers and of their forms.
pub spec fn is_rearranged(before: Study, after: Study) -> Bool {
  identical(before.counts, after.counts)
    and before.cutoffs == after.cutoffs
    and is_permutation(before.speakers, after.speakers)
    and is_permutation(before.forms, after.forms)
}

pub proof fn rearranging_keeps_every_count(before: Study, after: Study, speaker: Name, form: Name) {
  require is_rearranged(before, after)
  claim before.count(speaker, form) == after.count(speaker, form)
  claim before.mark(speaker, form) == after.mark(speaker, form)
}

pub fn Study.swap_forms(edit self, first: Size, second: Size) {
  require first < @forms.size, second < @forms.size
  claim is_rearranged(old self, self)

  @forms.swap(first, second)
}

// `order` lists the present rows in their new order.
pub fn Study.order_speakers(edit self, order: [Size]) {
  claim is_rearranged(old self, self) and @forms == old @forms

  @speakers = reordered(@speakers, order)
}

// `order` lists the present columns in their new order.
pub fn Study.order_forms(edit self, order: [Size]) {
  claim is_rearranged(old self, self)

  @forms = reordered(@forms, order)
}

// This sorts the names, so that not even a faulty `order` could drop or repeat one.
fn reordered(names: [Name], order: [Size]) -> List<Name> {
  claim is_permutation(names, result)

  var positions = Map<Name, Int>()
  for position, index in order { positions[names[index]] = position }
  names.sorted_by(name => positions.get(name) else panic("the order lists every name"))
}
