// Keeps a study in a file, and never replaces or removes what someone else has written there.
import file_changes { Snapshot }
import io
import ./study { Study }
import ./study_json

pub type StudyFile {
  // What the file held when this program last read or wrote it.
  contents: Frozen<Snapshot>,
  // What the last save tried to write, if it failed. It may have replaced the file all the same.
  unconfirmed: Frozen<Snapshot>? = none,
}

spec fn StudyFile.is_own(self, snapshot: Snapshot) -> Bool {
  snapshot.bytes == @contents.bytes
    or (@unconfirmed is some(tried) and snapshot.bytes == tried.bytes)
}

// A missing file is an empty study. It isn't created until there's something to save.
pub fn open(path: Path) -> (StudyFile, Study) {
  contents = file_changes.snapshot(path)
  study = if contents.bytes is some(bytes) { study_json.decode(bytes) } else { Study.new() }
  (StudyFile { contents: Frozen.of(contents) }, study)
}

// Fails with `changed` if someone else has written the file, and leaves their work there.
pub fn StudyFile.save(edit self, path: Path, study: Study) {
  // **Nobody's work is overwritten.** It only replaces what this program read or wrote itself.
  claim before Snapshot.replace_if_unchanged(expected, _, _) { (old self).is_own(expected) }

  // Nor does someone else's work come to count as its own, for a later save to replace.
  claim every snapshot: Snapshot {
    if @is_own(snapshot) {
      (old self).is_own(snapshot)
        or snapshot.bytes is some(own) and own == study_json.encode(study).bytes
    }
  }

  claim if succeeds {
    last Snapshot.replace_if_unchanged(_, _, contents) returned _
      and contents == study_json.encode(study).bytes
  }

  found = file_changes.snapshot(path)
  if @unconfirmed is some(tried) and found.bytes == tried.bytes { @contents = tried }

  bytes = study_json.encode(study).into_bytes()
  written = Frozen.of(Snapshot { bytes })
  @unconfirmed = written

  // Replacing writes a temporary file before it checks, and a kill would leave that behind. A
  // missing file still goes on to that, which can tell whether its folder is missing too.
  if found.bytes is not none and found.bytes != @contents.bytes { fail io.error(path, :changed) }
  @contents.value.replace_if_unchanged(path, bytes)
  (@contents, @unconfirmed) = (written, none)
}

// This run's one copy, in the working folder, of a study that can't be saved.
pub type UnsavedCopy { kept: CopyFile? = none }

type CopyFile { name: Text, file: StudyFile, written: Study? = none }

pub fn UnsavedCopy.new() -> UnsavedCopy { UnsavedCopy {} }

// Brings the copy up to date, or makes it under the first free name, and returns its name.
pub fn UnsavedCopy.keep(edit self, study: Study) -> Text {
  var number = 0
  loop {
    if @update(study) is some(name) { return name }
    number += 1
    name: Text = "unsaved-{number}.json"

    // A save that failed could take another run's copy for its own, if they had the same study.
    if file_changes.snapshot("./{name}").bytes is none {
      @kept = CopyFile { name, file: StudyFile { contents: Frozen.of(Snapshot { bytes: none }) } }
    }
  }
}

// Returns none if this run has no copy, or someone else has changed or removed it.
fn UnsavedCopy.update(edit self, study: Study) -> Text? {
  edit kept = @kept else return none
  path: Path = "./{kept.name}"
  if kept.written == study and file_changes.snapshot(path).bytes == kept.file.contents.bytes {
    return kept.name
  }

  kept.file.save(path, study) catch io.Error { reason: :changed, .. } {
    @kept = none
    return none
  }

  kept.written = study
  kept.name
}

// Removes the copy, now that the study has been saved at `saved_at`.
pub fn UnsavedCopy.discard(edit self, saved_at: Path) {
  // It only removes what this run wrote.
  claim before Snapshot.remove_if_unchanged(expected, _) {
    old @kept is some(kept) and kept.file.is_own(expected)
  }

  kept = @kept else return
  path: Path = "./{kept.name}"

  // A study that was itself opened from unsaved-1.json, and then deleted, has its copy there.
  if not io.is_same_file(path, saved_at) { kept.file.contents.value.remove_if_unchanged(path) }
  @kept = none
}
