// What passes between the event loop and the disk's thread. The loop hands its records over, and is
// told when they're on disk.
import error
import tasks
import ./records { Record, Restored }

// Records are numbered from the last one that was read at the start.
pub const restored_number = 1

pub data Job { number: Int, record: Frozen<Record> }

pub type Stage = open | closing | closed

// Both threads take its lock, so no method may use the disk.
pub locked port Handover = Mailbox {
  get_stage,
  set_stage,
  put_restored,
  take_restored,
  add_job,
  oldest_job,
  remove_oldest_job,
  ask,
  take_request,
  confirm,
  report,
  has_answer,
  failure_of,
}

const changed = tasks.Notify.new()

pub type Mailbox {
  stage: Stage = :open,
  restored: Restored? = none,
  jobs: Deque<Job> = Deque(),  // The data file has yet to take these.
  last_number: Int = restored_number,
  synced_number: Int = 0,
  is_asked: Bool = false,        // The loop wants the jobs tried, or tried again.
  failure: error.Error? = none,  // since it last asked
}

pub fn Mailbox.new() -> Mailbox { Mailbox {} }

fn Mailbox.get_stage(self) -> Stage { @stage }

fn Mailbox.set_stage(edit self, stage: Stage) {
  @stage = stage
  changed.wake_all()
}

fn Mailbox.put_restored(edit self, take restored: Restored) {
  @restored = restored
  changed.wake_all()
}

fn Mailbox.take_restored(edit self) -> Restored? { @restored.take() }

fn Mailbox.add_job(edit self, take record: Record) -> Int {
  @last_number += 1
  @jobs.push_back(Job { number: @last_number, record: Frozen.of(record) })
  @last_number
}

fn Mailbox.oldest_job(self) -> Job? { @jobs.first() }

fn Mailbox.remove_oldest_job(edit self) { @jobs.pop_front() }

fn Mailbox.ask(edit self) {
  @is_asked = true
  @failure = none
  changed.wake_all()
}

fn Mailbox.take_request(edit self) -> Bool { replace(edit @is_asked, false) }

fn Mailbox.confirm(edit self, number: Int) {
  @synced_number = number
  changed.wake_all()
}

fn Mailbox.report(edit self, take failure: error.Error) {
  @failure = failure
  changed.wake_all()
}

fn Mailbox.has_answer(self, number: Int) -> Bool {
  @synced_number >= number or @failure is not none
}

fn Mailbox.failure_of(self, number: Int) -> error.Error? {
  claim (result is none) == (number <= @synced_number)

  if @synced_number >= number { none } else { @failure else unconfirmed() }
}

pub fn unconfirmed() -> error.Error { error.other("the disk hasn't confirmed them") }

// ## The event loop's side

// Returns none if the task is canceled, as it is when the data can't be opened.
pub fn wait_for_restored() -> Restored? {
  :ok(restored) = changed.wait_for_item(() => Handover.take_restored()) else return none
  restored
}

// Returns the record's number. It's kept until the data file takes it, however many tries that
// needs.
pub fn submit(take record: Record) -> Int { Handover.add_job(record) }

// Has the disk try the records that are waiting. Fails if the disk does, or if the task's time runs
// out before the record with this number has been synced. `meanwhile` has to run until it's
// canceled.
pub fn wait_until_saved(number: Int, meanwhile: fn()) {
  claim if succeeds { Handover.failure_of(number) returned none }

  Handover.ask()
  tasks.cancel_when(meanwhile, () => _ = changed.wait_until(() => Handover.has_answer(number)))
  if Handover.failure_of(number) is some(failure) { fail failure }
}

// Has the disk try what's waiting once more, and close the data file. Returns whether it finished
// in time.
pub fn close(patience: Duration) -> Bool {
  Handover.set_stage(:closing)
  changed.wait_until(patience, () => Handover.get_stage() is :closed)
}

// ## The disk's side

// Waits until the loop wants the jobs tried, or the data file closed. Returns false if the task is
// canceled.
pub fn wait_for_request() -> Bool {
  changed.wait_until(() => Handover.take_request() or Handover.get_stage() is :closing)
}
