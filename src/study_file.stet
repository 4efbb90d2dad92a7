// Keeps a study in a file, and never replaces or removes what someone else has written there.
import file_changes { Snapshot }
import io
import ./study { Study }
import ./study_json

pub type StudyFile {
  // What the file held when this program last read or wrote it.
  contents: Frozen<Snapshot>,
  // What the last save tried to write, if it failed. It may have replaced the file all the same.
  unconfirmed: Frozen<Snapshot>? = none,
}

pub spec fn StudyFile.is_own(self, snapshot: Snapshot) -> Bool {
  snapshot.bytes == @contents.bytes
    or (@unconfirmed is some(tried) and snapshot.bytes == tried.bytes)
}

// A missing file is an empty study. It isn't created until there's something to save.
pub fn open(path: Path) -> (StudyFile, Study) {
  contents = file_changes.snapshot(path)
  study = if contents.bytes is some(bytes) { study_json.decode(bytes) } else { Study.new() }
  (StudyFile { contents: Frozen.of(contents) }, study)
}

// Returns a file for its first save to create, or none if the name is taken.
pub fn open_new(path: Path) -> StudyFile? {
  contents = file_changes.snapshot(path)
  if contents.bytes is none { StudyFile { contents: Frozen.of(contents) } } else { none }
}

// Fails with `changed` if someone else has written the file, and leaves their work there.
pub fn StudyFile.save(edit self, path: Path, study: Study) {
  // **Nobody's work is overwritten.** It only replaces what this program read or wrote itself.
  claim before Snapshot.replace_if_unchanged(expected, _, _) { (old self).is_own(expected) }

  // Nor does someone else's work come to count as its own, for a later save to replace.
  claim every snapshot: Snapshot {
    if @is_own(snapshot) {
      (old self).is_own(snapshot)
        or snapshot.bytes is some(own) and own == study_json.encode(study).bytes
    }
  }

  claim if succeeds {
    last Snapshot.replace_if_unchanged(_, _, contents) returned _
      and contents == study_json.encode(study).bytes
  }

  found = file_changes.snapshot(path)
  if @unconfirmed is some(tried) and found.bytes == tried.bytes { @contents = tried }

  bytes = study_json.encode(study).into_bytes()
  written = Frozen.of(Snapshot { bytes })
  @unconfirmed = written

  // Replacing writes a temporary file before it checks, and a kill would leave that behind. A
  // missing file still goes on to that, which can tell whether its folder is missing too.
  if found.bytes is not none and found.bytes != @contents.bytes { fail io.error(path, :changed) }
  @contents.value.replace_if_unchanged(path, bytes)
  (@contents, @unconfirmed) = (written, none)
}

// Returns false if someone has changed or removed the file since it was last read or saved.
pub fn StudyFile.is_unchanged(self, path: Path) -> Bool {
  file_changes.snapshot(path).bytes == @contents.bytes
}

// Fails with `changed` if someone else has written the file, and leaves their work there.
pub fn StudyFile.remove(self, path: Path) { @contents.value.remove_if_unchanged(path) }
