// Does the App's job beside the screen, so that no key has to wait for it. One step can take
// minutes, so a job that's no longer wanted is dropped in the middle of one.
import cores
import tasks
import extra/term_ui as ui
import ./app { App }
import ./job { Job }

const progress_interval = 50ms

const job_replaced = tasks.Notify.new()

// What the view and the task that does the work share.
pub shared port Jobs = JobsState { want, is_replaced, take_wanted, report, take_progress }

pub type JobsState {
  // The App's number for the last job that it wanted.
  job_number: Int = 0,
  // The job that's to take the place of the one in hand, if `has_replacement`.
  wanted: Job? = none,
  has_replacement: Bool = false,
  progress: Job? = none,
}

pub fn JobsState.new() -> JobsState { JobsState {} }

fn JobsState.want(edit self, job_number: Int, take wanted: Job?) {
  if @job_number == job_number { return }
  self = JobsState { job_number, wanted, has_replacement: true }
  job_replaced.wake_all()
}

fn JobsState.is_replaced(self) -> Bool { @has_replacement }

fn JobsState.take_wanted(edit self) -> Job? {
  @has_replacement = false
  @wanted.take()
}

fn JobsState.report(edit self, take progress: Job) {
  if not @has_replacement { @progress = progress }
}

fn JobsState.take_progress(edit self) -> Job? { @progress.take() }

// The view calls this in every pass, to hand over the App's job and bring back its progress.
pub fn follow(edit app: App) {
  wanted = app.job()
  is_waiting = wanted is not none
  Jobs.want(app.job_number, wanted)
  if is_waiting and ui.every("progress", progress_interval) {
    if Jobs.take_progress() is some(progress) { app.accept(progress) }
  }
}

// Runs until it's canceled.
pub fn run() {
  while wait_for_replacement() {
    wanted = Jobs.take_wanted() else continue
    tasks.cancel_when(() => work_on(wanted), () => { _ = wait_for_replacement() })
  }
}

// Returns false if the wait is canceled.
fn wait_for_replacement() -> Bool { job_replaced.wait_until(() => Jobs.is_replaced()) }

fn work_on(start: Job) {
  var current = copy start
  while not current.is_finished() {
    current = cores.compute(() => current.advanced()) else return
    Jobs.report(current)
  }
}
