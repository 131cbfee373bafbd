// Keeps the latches on disk. Each record holds all of them, so the last one is the whole state, and
// the first save that works makes up for any number that failed.
import bytes
import error
import logging
import tasks
import server/wal
import ./latches { LatchId, Latches }

const retry_delay = 1s

// The last record that was written, which is all that a checkpoint needs.
pub shared port Newest = NewestRecord { get, set }
pub type NewestRecord { record: List<u8> }

fn NewestRecord.get(self) -> List<u8> { @record }

fn NewestRecord.set(edit self, take record: List<u8>) { @record = record }

// Returns the providers of wal.Wal and Newest, and the latches that were saved.
pub fn open(folder: Path) -> (wal.Writer, NewestRecord, Latches) {
  var newest = NewestRecord { record: bytes.encode(Latches()) }
  writer = wal.open(folder, "latches", record => {
    newest.set(record)
    true
  })

  restored = bytes.try_decode<Latches>(newest.record)
    else fail error.failed("the saved latches can't be read", :damaged, :store)
  (writer, newest, restored)
}

// Syncs the log and makes its checkpoints. It has to run for as long as a Journal is in use.
pub fn run_writer() {
  wal.run_writer(
    checkpoint => {
      checkpoint.put(Newest.get())
      true
    },
    _ => true,  // as in `open`, which decodes only the last record
  )
}

// A record that's in the log, but may not survive a power cut yet.
type Unsynced { number: Int, next_id: LatchId }

pub type Journal {
  pub readonly has_unwritten_changes: Bool = false,
  pub readonly written: ProofOnly<Latches>,  // what the log's last record holds
  unsynced: Unsynced?,
  retry_at: MonotonicTime? = none,             // It's set while saves are failing.
  pub readonly first_unsaved_id: LatchId = 1,  // After a crash, ids from here on may be used again.
}
  claim @first_unsaved_id <= @written.next_id
  claim if @unsynced is some(record) {
    record.next_id == @written.next_id
  } else {
    @first_unsaved_id == @written.next_id
  }

// Either the log has these latches, or the journal knows that it has yet to write them.
pub spec fn Journal.tracks(self, current: Latches) -> Bool {
  @written.next_id <= current.next_id and (@has_unwritten_changes or identical(@written, current))
}

// After a crash, even what was restored may not be durable, so the first save confirms it.
pub fn Journal.new(restored: Latches) -> Journal {
  claim not result.is_up_to_date() and result.first_unsaved_id == 1

  Journal {
    written: proof_only(restored),
    unsynced: Unsynced { number: wal.last_seq(), next_id: restored.next_id },
  }
}

pub fn Journal.note_change(edit self) { @has_unwritten_changes = true }

pub fn Journal.is_up_to_date(self) -> Bool {
  // Other claims use this to mean that all is on disk, so it mustn't drift from that.
  claim if result { not @has_unwritten_changes and @unsynced is none }

  not @has_unwritten_changes and @unsynced is none
}

pub fn Journal.time_until_save(self) -> Duration {
  if @is_up_to_date() { return forever }
  if @retry_at is some(time) { time - Clock.monotonic() } else { 0s }
}

// If the disk fails, or takes longer than `patience`, that's logged and `is_up_to_date` stays
// false.
pub fn Journal.save(edit self, current: Latches, patience: Duration) {
  proved require @tracks(current)
  claim @tracks(current)

  // What's written is the latches, and a checkpoint gets the same.
  claim before wal.write(record) { record == bytes.encode(current) }
  claim after wal.write(record) returned _ { Newest.set(record) called }

  // Changes stay unwritten until the log takes them, and unsaved until it has synced that record.
  claim if old @has_unwritten_changes and not @has_unwritten_changes {
    any wal.write(_) returned number {
      if @unsynced is some(record) {
        record.number == number
      } else {
        wal.wait_synced(number) returned true
      }
    }
  } else {
    identical(@written, old @written)
  }

  // A record from an earlier save isn't taken for synced until the log says so either.
  claim if old @unsynced is some(earlier) {
    wal.wait_synced(earlier.number) returned true or identical(@unsynced, old @unsynced)
  }

  // An id is only released along with a record that has it.
  claim @first_unsaved_id == old @first_unsaved_id
    or @unsynced is none
    or (old @unsynced is some(earlier)
      and @first_unsaved_id == earlier.next_id
      and wal.wait_synced(earlier.number) returned true)

  // A round's changes have to be saved even if a cancel ended its wait.
  tasks.uncanceled(patience, () => @catch_up(current)) catch e {
    if @retry_at is none { logging.error("can't save the latches", [("reason", "{e}")]) }
    @retry_at = Clock.monotonic() + retry_delay
    return
  }

  if @retry_at is not none { logging.info("the latches are saved again") }
  @retry_at = none
}

// Keeps trying for up to `patience`, even after a cancel. One try isn't enough, since the log
// refuses records for a moment after a failure, though the disk may have recovered.
pub fn Journal.save_with_retries(edit self, current: Latches, patience: Duration) {
  proved require @tracks(current)
  claim @tracks(current)

  deadline = Clock.monotonic() + patience
  loop {
    @save(current, deadline - Clock.monotonic())
    if @is_up_to_date() or Clock.monotonic() + retry_delay >= deadline { return }
    _ = tasks.uncanceled(patience, () => tasks.sleep(retry_delay))
  }
}

fn Journal.catch_up(edit self, current: Latches) {
  proved require @tracks(current)

  @wait_for_sync()  // so that records don't pile up behind a stalled disk
  if not @has_unwritten_changes { return }

  record = bytes.encode(current)
  @unsynced = Unsynced { number: wal.write(record), next_id: current.next_id }
  @written = proof_only(current)
  @has_unwritten_changes = false
  Newest.set(record)
  @wait_for_sync()
}

fn Journal.wait_for_sync(edit self) {
  Unsynced { number, next_id } = @unsynced else return
  if not wal.wait_synced(number) { fail error.other("the disk hasn't confirmed them") }
  @first_unsaved_id = next_id
  @unsynced = none
}
