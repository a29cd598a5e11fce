// The schedule, as the repair slots share it.
//
// A call on the port `Board` wakes nobody. That's enough for most of a job's changes, since the
// idle slots look again when the job ends. But what a server says of a copy may give them work at
// once. So a finding, and a job's end, go through the functions here that end in `_and_wake`.
import tasks
import ./copies { CopyId, Status }
import ./grid { Cell }
import ./health { Health }
import ./jobs { Id, Job }
import ./schedule { Schedule }

pub shared port Board = Schedule {
  start_job,
  finish_job,
  is_idle,
  is_surveyed,
  note,
  note_answer,
  doubt,
  settle,
  distrust,
  stop_saving,
  reserve,
  begin_removal,
  end_removal,
  count_upload,
  lose_servers,
  current_scope,
  observation,
  record,
}

// Wakes the idle slots when there may be a new job, or when all the work may be done.
const changed = tasks.Notify.new()

type Turn = job(Job) | all_done

fn next_turn() -> Turn? {
  Board.lose_servers(Health.down_servers(), Clock.now())
  if Board.start_job() is some(job) { return :job(job) }
  if Board.is_idle() and Board.is_surveyed() { :all_done } else { none }
}

// Waits for a job. Returns none once there's no job, and no other slot or answer could bring one.
pub fn wait_for_job() -> Job? {
  if changed.wait_for_item(next_turn) is :ok(:job(job)) { job } else { none }
}

pub fn finish_and_wake(job: Job) {
  Board.finish_job(job.id, job.cell)
  changed.wake_all()
}

pub fn note_and_wake(job: Job, cell: Cell, seen: CopyId, status: Status) {
  Board.note(job.id, cell, seen, status, Clock.now())
  changed.wake_all()
}

pub fn note_answer_and_wake(id: Id, cell: Cell, seen: CopyId, status: Status) {
  if Board.note_answer(id, cell, seen, status, Clock.now()) { changed.wake_all() }
}
