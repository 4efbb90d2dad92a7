// Saves the study on a thread of its own, so that nothing that holds up the screen can hold up a
// save. The screen's thread hands it each change.
//
// A program that's stuck when a signal comes is killed before it reaches its end, so nothing is
// left until then. If a save fails, the copy is made at once.
import tasks
import ./ladder { Ladder }
import ./study { Study }
import ./study_file { StudyFile }
import ./unsaved_copy { UnsavedCopy }

// An interview can't be repeated, so work goes on after a failure, and the save is tried again.
const retry_interval = 250ms

const work_added = tasks.Notify.new()
pub const attempt_ended = tasks.Notify.new()

// What the screen's thread and the saver's share.
pub locked port Saves = SavesState { offer, retry, close, has_work, begin, end, is_idle, failure }

// Why a save failed, and what became of the copy.
pub data Failure { reason: LogLine, copied: LogLine }

pub type SavesState {
  // The latest study, and its App's revision. It comes inside its Ladder because that's what the
  // App keeps Frozen, so an offer shares it between the threads and copies nothing.
  ladder: Frozen<Ladder>,
  revision: Int = 0,
  is_due: Bool = false,
  is_saving: Bool = false,
  is_closed: Bool = false,
  last_failure: Failure? = none,
}
  // **No change is passed over.** It stays due until a save of it begins.
  claim every method except [begin] {
    if old @is_due { @is_due }
  }

  // Only the end of a save can clear the warning.
  claim every method except [end] { @last_failure == old @last_failure }

pub fn SavesState.new(take ladder: Frozen<Ladder>) -> SavesState { SavesState { ladder } }

// Does nothing if this revision was the last to be offered.
pub fn SavesState.offer(edit self, revision: Int, take ladder: Frozen<Ladder>) {
  claim if revision != old @revision { @is_due and identical(@ladder, old ladder) }

  if revision == @revision { return }
  (@revision, @ladder, @is_due) = (revision, ladder, true)
  work_added.wake_all()
}

fn SavesState.retry(edit self) {
  if @last_failure is none { return }
  @is_due = true
  work_added.wake_all()
}

// The saver ends once it has saved what's left, or made a last attempt.
pub fn SavesState.close(edit self) {
  @retry()
  @is_closed = true
  work_added.wake_all()
}

fn SavesState.has_work(self) -> Bool { @is_due or @is_closed }

// Returns the study to save, or none if none is due.
fn SavesState.begin(edit self) -> Frozen<Ladder>? {
  claim (result is not none) == old @is_due
  claim if result is some(ladder) { @is_saving and identical(ladder, @ladder) }

  if not @is_due { return none }
  (@is_due, @is_saving) = (false, true)
  @ladder
}

fn SavesState.end(edit self, take failure: Failure?) {
  claim @last_failure == old failure

  (@is_saving, @last_failure) = (false, failure)
  attempt_ended.wake_all()
}

fn SavesState.is_idle(self) -> Bool { not @is_due and not @is_saving }

// Returns none unless the last save failed.
pub fn SavesState.failure(self) -> Failure? { @last_failure }

// Saves each study that's offered, until `Saves.close`. Those that come during a save make one.
pub fn run(take opened: StudyFile, path: Path) {
  claim before save(_, _, _, saving) {
    last Saves.begin returned some(begun) and identical(begun.study, saving)
  }

  var file = opened, unsaved = UnsavedCopy.new()
  loop {
    timeout = if Saves.failure() is none { forever } else { retry_interval }
    if not work_added.wait_until(timeout, () => Saves.has_work()) { Saves.retry() }
    ladder = Saves.begin() else return
    save(edit file, edit unsaved, path, ladder.study)
  }
}

fn save(edit file: StudyFile, edit unsaved: UnsavedCopy, path: Path, study: Study) {
  // **Saved, or not called saved.** Only a write of this study can clear the warning.
  claim before Saves.end(failure) {
    failure is not none
      or (last StudyFile.save(study: written) returned _ and identical(written, study))
  }

  // **The file or its copy.** The copy is only given up for a study that's been saved.
  claim before Saves.end(failure) { failure is none or UnsavedCopy.keep called }
  claim before UnsavedCopy.discard(_, _) { last StudyFile.save returned _ }

  file.save(path, study) catch e {
    copied: LogLine = "kept a copy in {unsaved.keep(study)}" catch refusal {
      "can't keep a copy: {refusal}"
    }

    return Saves.end(Failure { reason: "{e}", copied })
  }

  // A copy that's left behind loses nothing, and the next save tries again.
  unsaved.discard(path) catch _ {}
  Saves.end(none)
}

// Waits until all that's been offered is saved, or a new attempt has failed.
pub fn flush() {
  Saves.retry()
  _ = attempt_ended.wait_until(() => Saves.is_idle())
}
