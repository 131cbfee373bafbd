// Keeps the latches on disk. Each record holds all of them, so the last one is the whole state, and
// the first save that works makes up for any number that failed.
import bytes
import error
import logging
import tasks
import server/wal
import ./latches { LatchId, Latches }

const retry_delay = 1s

// The last record that was written, which is all that a checkpoint needs.
pub shared port Newest = NewestRecord { get, set }
pub type NewestRecord { record: List<u8> }

fn NewestRecord.get(self) -> List<u8> { @record }

fn NewestRecord.set(edit self, take record: List<u8>) { @record = record }

// Returns the providers of wal.Wal and Newest, and the latches that were saved.
pub fn open(folder: Path) -> (wal.Writer, NewestRecord, Latches) {
  var newest = NewestRecord { record: bytes.encode(Latches()) }
  writer = wal.open(folder, "latches", record => {
    newest.set(record)
    true
  })

  restored = bytes.try_decode<Latches>(newest.record)
    else fail error.failed("the saved latches can't be read", :damaged, :store)
  (writer, newest, restored)
}

// Syncs the log and makes its checkpoints. It has to run for as long as a Journal is in use.
pub fn run_writer() {
  wal.run_writer(
    checkpoint => {
      checkpoint.put(Newest.get())
      true
    },
    _ => true,  // as in `open`, which decodes only the last record
  )
}

// A record that's in the log, but may not survive a power cut yet.
type Unsynced { number: Int, next_id: LatchId }

pub type Journal {
  has_unwritten_changes: Bool = false,
  unsynced: Unsynced?,
  retry_at: MonotonicTime? = none,             // It's set while saves are failing.
  pub readonly first_unsaved_id: LatchId = 1,  // After a crash, ids from here on may be used again.
}

// After a crash, even what was restored may not be durable, so the first save confirms it.
pub fn Journal.new(restored: Latches) -> Journal {
  Journal { unsynced: Unsynced { number: wal.last_seq(), next_id: restored.next_id } }
}

pub fn Journal.note_change(edit self) { @has_unwritten_changes = true }

pub fn Journal.is_up_to_date(self) -> Bool { not @has_unwritten_changes and @unsynced is none }

pub fn Journal.time_until_save(self) -> Duration {
  if @is_up_to_date() { return forever }
  if @retry_at is some(time) { time - Clock.monotonic() } else { 0s }
}

// If the disk fails, or takes longer than `patience`, that's logged and `is_up_to_date` stays
// false.
pub fn Journal.save(edit self, current: Latches, patience: Duration) {
  // A round's changes have to be saved even if a cancel ended its wait.
  tasks.uncanceled(patience, () => @catch_up(current)) catch e {
    if @retry_at is none { logging.error("can't save the latches", [("reason", "{e}")]) }
    @retry_at = Clock.monotonic() + retry_delay
    return
  }

  if @retry_at is not none { logging.info("the latches are saved again") }
  @retry_at = none
}

// Keeps trying for up to `patience`, even after a cancel. One try isn't enough, since the log
// refuses records for a moment after a failure, though the disk may have recovered.
pub fn Journal.save_with_retries(edit self, current: Latches, patience: Duration) {
  deadline = Clock.monotonic() + patience
  loop {
    @save(current, deadline - Clock.monotonic())
    if @is_up_to_date() or Clock.monotonic() + retry_delay >= deadline { return }
    _ = tasks.uncanceled(patience, () => tasks.sleep(retry_delay))
  }
}

fn Journal.catch_up(edit self, current: Latches) {
  @wait_for_sync()  // so that records don't pile up behind a stalled disk
  if not @has_unwritten_changes { return }

  record = bytes.encode(current)
  @unsynced = Unsynced { number: wal.write(record), next_id: current.next_id }
  @has_unwritten_changes = false
  Newest.set(record)
  @wait_for_sync()
}

fn Journal.wait_for_sync(edit self) {
  Unsynced { number, next_id } = @unsynced else return
  if not wal.wait_synced(number) { fail error.other("the disk hasn't confirmed them") }
  @first_unsaved_id = next_id
  @unsynced = none
}
