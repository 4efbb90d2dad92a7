// The edits that the researcher types in or confirms, and what each does to a study.
import ./marks { Count }
import ./study { Name, Study }
import ./typed

pub type Entry =
  | new_speaker
  | new_form
  | count(speaker: Name, form: Name)
  // The answer to a question.
  | added_count(speaker: Name, form: Name)
  | rename_speaker(row: Size)
  | rename_form(column: Size)
  | remove_speaker(row: Size)
  | remove_form(column: Size)
  | cutoffs

// The study has had this one edit, with what was typed, and no other.
pub spec fn Entry.is_applied(self, input: Text, before: Study, after: Study) -> Bool {
  match self {
    :new_speaker => after.speakers.last() is some(added)
      and (input.is_blank() or typed.name(input) returns code and code == added)
      and study.is_speaker_added(before, after, added)
    :new_form => typed.name(input) returns form and study.is_form_added(before, after, form)
    :count(speaker, form) =>
      typed.count(input) returns count and study.is_count_set(before, after, speaker, form, count)
    :added_count(speaker, form) =>
      typed.count(input) returns added and is_count_added(before, after, speaker, form, added)
    :rename_speaker(row) =>
      typed.name(input) returns speaker and study.is_speaker_renamed(before, after, row, speaker)
    :rename_form(column) =>
      typed.name(input) returns form and study.is_form_renamed(before, after, column, form)
    :remove_speaker(row) => study.is_speaker_removed(before, after, row)
    :remove_form(column) => study.is_form_removed(before, after, column)
    :cutoffs => typed.cutoffs(input) returns cutoffs
      and after.cutoffs == cutoffs
      and after.speakers == before.speakers
      and after.forms == before.forms
      and study.has_same_counts(before, after)
  }
}

// Returns the study with this edit made, or fails with the reason why the input is refused.
pub fn Entry.applied_to(self, before: Study, input: Text) -> Study {
  claim if succeeds { @is_applied(input, before, result) }

  var after = copy before
  match self {
    :new_speaker =>
      after.add_speaker(if input.is_blank() { next_code(before) } else { typed.name(input) })
    :new_form => after.add_form(typed.name(input))
    :count(speaker, form) => after.set_count(speaker, form, typed.count(input))
    :added_count(speaker, form) => add_count(edit after, speaker, form, typed.count(input))
    :rename_speaker(row) => after.rename_speaker(row, typed.name(input))
    :rename_form(column) => after.rename_form(column, typed.name(input))
    :remove_speaker(row) => after.remove_speaker(row)
    :remove_form(column) => after.remove_form(column)
    :cutoffs => after.cutoffs = typed.cutoffs(input)
  }

  after
}

// Speakers are anonymous, so one who isn't given a code gets this one.
pub fn next_code(study: Study) -> Name {
  var number = study.speakers.size + 1
  while study.speakers.has(Name("S{number}")) { number += 1 }
  Name("S{number}")
}

fn add_count(edit answered: Study, speaker: Name, form: Name, added: Count) {
  // **Nothing is lost.** The cell has all that it had, and exactly what's added.
  claim if succeeds {
    is_count_added(old answered, answered, speaker, form, added)
  } else {
    identical(answered, old answered)
  }

  sum = answered.count_so_far(speaker, form).plus(added) else fail typed.Mistake.sum_too_large
  answered.set_count(speaker, form, sum)
}

spec fn is_count_added(
  before: Study,
  after: Study,
  speaker: Name,
  form: Name,
  added: Count,
) -> Bool {
  after.count(speaker, form) is some(sum)
    and marks.is_sum(sum, before.count(speaker, form), added)
    and study.is_count_set(before, after, speaker, form, sum)
}
