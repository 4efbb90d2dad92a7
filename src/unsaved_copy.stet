// This run's one copy, in the working folder, of a study that can't be saved.
import file_changes { Snapshot }
import io
import ./study { Study }
import ./study_file { StudyFile }

pub type UnsavedCopy { kept: CopyFile? = none }

type CopyFile { name: Text, file: StudyFile, written: Study? = none }

pub fn UnsavedCopy.new() -> UnsavedCopy { UnsavedCopy {} }

// Brings the copy up to date, or else makes one, and returns its name.
pub fn UnsavedCopy.keep(edit self, study: Study) -> Text { @update(study) else @create(study) }

// Writes the study under the first free name, and returns that name.
fn UnsavedCopy.create(edit self, study: Study) -> Text {
  var number = 0
  loop {
    number += 1
    name: Text = "unsaved-{number}.json"

    // A taken name isn't even tried. A save that failed could take another run's copy for its own,
    // if they had the same study.
    file = study_file.open_new("./{name}") else continue

    // It's kept before it's written, since a write that fails may have made the file all the same.
    @kept = CopyFile { name, file }
    if @update(study) is not none { return name }
  }
}

// Writes the study to the copy, and returns the copy's name. Returns none if this run has no copy,
// or someone else has changed or removed it.
fn UnsavedCopy.update(edit self, study: Study) -> Text? {
  edit kept = @kept else return none
  path: Path = "./{kept.name}"
  if kept.written == study and kept.file.is_unchanged(path) { return kept.name }

  kept.file.save(path, study) catch io.Error { reason: :changed, .. } {
    @kept = none
    return none
  }

  kept.written = study
  kept.name
}

// Removes the copy, now that the study has been saved at `saved_at`.
pub fn UnsavedCopy.discard(edit self, saved_at: Path) {
  // It only removes what this run wrote.
  claim before Snapshot.remove_if_unchanged(expected, _) {
    old @kept is some(kept) and kept.file.is_own(expected)
  }

  kept = @kept else return
  path: Path = "./{kept.name}"

  // A study that was itself opened from unsaved-1.json, and then deleted, has its copy there.
  if not io.is_same_file(path, saved_at) { kept.file.remove(path) }
  @kept = none
}
