// The data folder, and the thread that owns it. Any call on a file can block its thread for as long
// as the disk likes, so the event loop makes none. It hands its records over, and is told when
// they're on disk.
import bytes { Bytes }
import error
import tasks
import server/wal
import ./history { History }
import ./latches { Latches }

// A checkpoint lets saves go on after each record of this many events.
const checkpoint_piece_size = 1000

// The latches stay encoded, since only the last record's are ever read. They're empty in the
// records that a checkpoint puts before its last.
pub data Record is Bytes { events: History, latches: List<u8> }

// What the log holds, which is all that a start or a checkpoint needs. A record is only written
// once the one before has been synced, so only the last one's events can be in doubt.
shared port Written = Contents { get, add }

type Contents { earlier_events: History, last: Record }
  claim @last.events.follows(@earlier_events)

fn Contents.new(take first: Record) -> Contents {
  Contents { earlier_events: History(first.events.first_number()), last: first }
}

fn Contents.get(self) -> Contents { self }

fn Contents.add(edit self, take record: Record) {
  require record.events.follows(@last.events)

  @earlier_events.append(@last.events)
  @last = record
}

// Returns false if the record's events don't go on from the last one's.
fn Contents.replay(edit self, encoded: [u8]) -> Bool {
  // Before there was a history, a record was just the latches.
  record = bytes.try_decode<Record>(encoded)
    else Record { events: History(@last.events.next_number), latches: encoded }

  if @last.events.next_number == 1 {
    self = Contents(record)  // A checkpoint begins with the oldest event that was kept.
  } else if record.events.follows(@last.events) {
    @add(record)
  } else {
    return false
  }

  true
}

// ## Between the two threads

// Records are numbered from the last one that was read at the start.
pub const restored_number = 1

pub type Restored {
  pub readonly latches: Latches,
  pub readonly earlier_events: History,
  pub readonly last_events: History,  // These may not have been synced.
}
  claim @last_events.follows(@earlier_events)

data Job { number: Int, record: Frozen<Record> }

type Stage = open | closing | closed

// Both threads take its lock, so no method may use the disk.
pub locked port Handover = Mailbox {
  get_stage,
  set_stage,
  put_restored,
  take_restored,
  add_job,
  oldest_job,
  remove_oldest_job,
  ask,
  take_request,
  confirm,
  report,
  has_answer,
  failure_of,
}

const changed = tasks.Notify.new()

pub type Mailbox {
  stage: Stage = :open,
  restored: Restored? = none,
  jobs: Deque<Job> = Deque(),  // The log has yet to take these.
  last_number: Int = restored_number,
  synced_number: Int = 0,
  is_asked: Bool = false,        // The loop wants the jobs tried, or tried again.
  failure: error.Error? = none,  // since it last asked
}

pub fn Mailbox.new() -> Mailbox { Mailbox {} }

fn Mailbox.get_stage(self) -> Stage { @stage }

fn Mailbox.set_stage(edit self, stage: Stage) {
  @stage = stage
  changed.wake_all()
}

fn Mailbox.put_restored(edit self, take restored: Restored) {
  @restored = restored
  changed.wake_all()
}

fn Mailbox.take_restored(edit self) -> Restored? { @restored.take() }

fn Mailbox.add_job(edit self, take record: Record) -> Int {
  @last_number += 1
  @jobs.push_back(Job { number: @last_number, record: Frozen.of(record) })
  @last_number
}

fn Mailbox.oldest_job(self) -> Job? { @jobs.first() }

fn Mailbox.remove_oldest_job(edit self) { @jobs.pop_front() }

fn Mailbox.ask(edit self) {
  @is_asked = true
  @failure = none
  changed.wake_all()
}

fn Mailbox.take_request(edit self) -> Bool { replace(edit @is_asked, false) }

fn Mailbox.confirm(edit self, number: Int) {
  @synced_number = number
  changed.wake_all()
}

fn Mailbox.report(edit self, take failure: error.Error) {
  @failure = failure
  changed.wake_all()
}

fn Mailbox.has_answer(self, number: Int) -> Bool {
  @synced_number >= number or @failure is not none
}

fn Mailbox.failure_of(self, number: Int) -> error.Error? {
  claim (result is none) == (number <= @synced_number)

  if @synced_number >= number { none } else { @failure else unconfirmed() }
}

fn unconfirmed() -> error.Error { error.other("the disk hasn't confirmed them") }

// ## The event loop's side

// Returns none if the task is canceled, as it is when the data can't be opened.
pub fn wait_for_restored() -> Restored? {
  :ok(restored) = changed.wait_for_item(() => Handover.take_restored()) else return none
  restored
}

// Returns the record's number. It's kept until the log takes it, however many tries that needs.
pub fn submit(take record: Record) -> Int { Handover.add_job(record) }

// Has the disk try the records that are waiting. Fails if the disk does, or if the task's time runs
// out before the record with this number has been synced. `meanwhile` has to run until it's
// canceled.
pub fn wait_until_saved(number: Int, meanwhile: fn()) {
  claim if succeeds { Handover.failure_of(number) returned none }

  Handover.ask()
  tasks.cancel_when(meanwhile, () => _ = changed.wait_until(() => Handover.has_answer(number)))
  if Handover.failure_of(number) is some(failure) { fail failure }
}

// Has the disk try what's waiting once more, and close the log. Returns whether it finished in
// time.
pub fn close(patience: Duration) -> Bool {
  Handover.set_stage(:closing)
  changed.wait_until(patience, () => Handover.get_stage() is :closed)
}

// ## The disk's side

// Opens the data, and saves records until it's closed. It needs a thread to itself.
pub fn run(folder: Path) {
  claim never uses wal.write except [write]
  claim never uses Handover.confirm except [confirm]

  (writer, contents) = open(folder)
  with wal.Wal = take writer, Written = take contents { keep_saving() }
  Handover.set_stage(:closed)
}

// Hands over what was saved, and returns the providers of wal.Wal and Written.
fn open(folder: Path) -> (wal.Writer, Contents) {
  var contents = Contents(Record { events: History(), latches: bytes.encode(Latches()) })
  writer = wal.open(folder, "latches", record => contents.replay(record))
  latches = bytes.try_decode<Latches>(contents.last.latches)
    else fail error.failed("the saved latches can't be read", :damaged, :store)
  Handover.put_restored(Restored {
    latches,
    earlier_events: contents.earlier_events,
    last_events: contents.last.events,
  })

  (writer, contents)
}

fn keep_saving() { tasks.cancel_when(answer_requests, run_log) }

// A record that the log has taken, and what the log calls it.
type Logged { number: Int, number_in_log: Int }

fn answer_requests() {
  var latest = Logged { number: restored_number, number_in_log: wal.last_seq() }
  while changed.wait_until(() => Handover.take_request() or Handover.get_stage() is :closing) {
    is_last_try = Handover.get_stage() is :closing
    save_jobs(edit latest) catch e { Handover.report(e) }
    if is_last_try { return }
  }
}

fn save_jobs(edit latest: Logged) {
  loop {
    confirm(latest)
    job = Handover.oldest_job() else return
    latest = write(job)
    Handover.remove_oldest_job()
  }
}

fn confirm(record: Logged) {
  // The loop is only told of a record that the log has synced.
  claim before Handover.confirm(number) {
    number == record.number and wal.wait_synced(record.number_in_log) returned true
  }

  if not wal.wait_synced(record.number_in_log) { fail unconfirmed() }
  Handover.confirm(record.number)
}

fn write(job: Job) -> Logged {
  // The log gets the record that was handed over, and a checkpoint gets the same.
  claim before wal.write(encoded) { encoded == bytes.encode(job.record.value) }
  claim after wal.write(_) returned _ { Written.add(job.record.value) called }
  claim if succeeds {
    result.number == job.number
      and any wal.write(_) returned taken { taken == result.number_in_log }
  }

  number_in_log = wal.write(bytes.encode(job.record.value)) catch e { fail error.other("{e}") }
  Written.add(job.record.value)
  Logged { number: job.number, number_in_log }
}

// Syncs the log and makes its checkpoints.
fn run_log() {
  wal.run_writer(
    checkpoint => {
      contents = Written.get()  // a copy, since records are still written meanwhile
      for events in contents.earlier_events.split(checkpoint_piece_size) {
        checkpoint.put(bytes.encode(Record { events, latches: [] }))
        if not checkpoint.yield_now() { return false }
      }

      checkpoint.put(bytes.encode(contents.last))
      true
    },
    record => bytes.try_decode<Record>(record) is not none,
  )
}
