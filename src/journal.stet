// Keeps the latches and the history on disk. Each record holds all of the latches, and the events
// since the record before. So a change is saved with its events or not at all, and the first save
// that works makes up for any number that failed.
import bytes { Bytes }
import error
import logging
import tasks
import server/wal
import ./history { History }
import ./latches { LatchId, Latches }

const retry_delay = 1s

// A checkpoint lets the daemon run after each record of this many events.
const checkpoint_piece_size = 1000

// The latches stay encoded, since only the last record's are ever read. They're empty in the
// records that a checkpoint puts before its last.
pub data Record is Bytes { events: History, latches: List<u8> }

// What the log holds, which is all that a start or a checkpoint needs. A record is only written
// once the one before has been synced, so only the last one's events can be in doubt.
pub shared port Written = Contents { get, add }

pub type Contents { earlier_events: History, last: Record }
  claim @last.events.follows(@earlier_events)

fn Contents.new(take first: Record) -> Contents {
  Contents { earlier_events: History(first.events.first_number()), last: first }
}

fn Contents.get(self) -> Contents { self }

fn Contents.add(edit self, take record: Record) {
  require record.events.follows(@last.events)

  @earlier_events.append(@last.events)
  @last = record
}

// Returns false if the record's events don't go on from the last one's.
fn Contents.replay(edit self, encoded: [u8]) -> Bool {
  // Before there was a history, a record was just the latches.
  record = bytes.try_decode<Record>(encoded)
    else Record { events: History(@last.events.next_number), latches: encoded }

  if @last.events.next_number == 1 {
    self = Contents(record)  // A checkpoint begins with the oldest event that was kept.
  } else if record.events.follows(@last.events) {
    @add(record)
  } else {
    return false
  }

  true
}

// Returns the providers of wal.Wal and Written, and the latches that were saved.
pub fn open(folder: Path) -> (wal.Writer, Contents, Latches) {
  var contents = Contents(Record { events: History(), latches: bytes.encode(Latches()) })
  writer = wal.open(folder, "latches", record => contents.replay(record))
  restored = bytes.try_decode<Latches>(contents.last.latches)
    else fail error.failed("the saved latches can't be read", :damaged, :store)
  (writer, contents, restored)
}

// Syncs the log and makes its checkpoints. It has to run for as long as a Journal is in use.
pub fn run_writer() {
  wal.run_writer(
    checkpoint => {
      contents = Written.get()  // a copy, since the daemon goes on writing meanwhile
      for events in contents.earlier_events.split(checkpoint_piece_size) {
        checkpoint.put(bytes.encode(Record { events, latches: [] }))
        if not checkpoint.yield_now() { return false }
      }

      checkpoint.put(bytes.encode(contents.last))
      true
    },
    record => bytes.try_decode<Record>(record) is not none,
  )
}

// A record that's in the log, but may not survive a power cut yet.
type Unsynced { number: Int, next_id: LatchId, events: History }

pub type Journal {
  pub readonly has_unwritten_changes: Bool = false,
  pub readonly written: ProofOnly<Latches>,  // what the log's last record holds
  pub readonly unwritten_events: History,
  pub readonly history: History,  // the events that are on disk
  unsynced: Unsynced?,
  retry_at: MonotonicTime? = none,             // It's set while saves are failing.
  pub readonly first_unsaved_id: LatchId = 1,  // After a crash, ids from here on may be used again.
}
  claim @first_unsaved_id <= @written.next_id
  claim if @unsynced is some(record) {
    record.next_id == @written.next_id
  } else {
    @first_unsaved_id == @written.next_id
  }

  // An event goes from unwritten to unsynced to the history, and keeps its number on the way.
  claim @has_unwritten_changes or @unwritten_events.events.is_empty()
  claim if @unsynced is some(record) {
    record.events.follows(@history) and @unwritten_events.follows(record.events)
  } else {
    @unwritten_events.follows(@history)
  }

// Either the log has these latches, or the journal knows that it has yet to write them.
pub spec fn Journal.tracks(self, current: Latches) -> Bool {
  @written.next_id <= current.next_id and (@has_unwritten_changes or identical(@written, current))
}

// After a crash, even what was restored may not be durable, so the first save confirms it.
pub fn Journal.new(restored: Latches) -> Journal {
  claim not result.is_up_to_date() and result.first_unsaved_id == 1

  Contents { earlier_events, last } = Written.get()
  Journal {
    written: proof_only(restored),
    unwritten_events: History(last.events.next_number),
    history: earlier_events,
    unsynced: Unsynced { number: wal.last_seq(), next_id: restored.next_id, events: last.events },
  }
}

pub fn Journal.note_change(edit self) { @has_unwritten_changes = true }

pub fn Journal.note_event(edit self, time: Moment, what: Str) {
  @has_unwritten_changes = true
  @unwritten_events.add(time, what)
}

pub fn Journal.is_up_to_date(self) -> Bool {
  // Other claims use this to mean that all is on disk, so it mustn't drift from that.
  claim if result { not @has_unwritten_changes and @unsynced is none }
  claim if result { @history.next_number == @unwritten_events.next_number }

  not @has_unwritten_changes and @unsynced is none
}

pub fn Journal.time_until_save(self) -> Duration {
  if @is_up_to_date() { return forever }
  if @retry_at is some(time) { time - Clock.monotonic() } else { 0s }
}

// If the disk fails, or takes longer than `patience`, that's logged and `is_up_to_date` stays
// false.
pub fn Journal.save(edit self, current: Latches, patience: Duration) {
  proved require @tracks(current)
  claim @tracks(current)

  // One record has the latches and the events that were waiting, and a checkpoint gets the same.
  spec record_due = Record { events: old @unwritten_events, latches: bytes.encode(current) }
  claim before wal.write(record) { record == bytes.encode(record_due) }
  claim after wal.write(_) returned _ { Written.add(record_due) called }

  // Changes stay unwritten until the log takes them, and unsaved until it has synced that record.
  claim if old @has_unwritten_changes and not @has_unwritten_changes {
    any wal.write(_) returned number {
      if @unsynced is some(record) {
        record.number == number
      } else {
        wal.wait_synced(number) returned true
      }
    }
  } else {
    identical(@written, old @written)
  }

  // A record from an earlier save isn't taken for synced until the log says so either.
  claim if old @unsynced is some(earlier) {
    wal.wait_synced(earlier.number) returned true or identical(@unsynced, old @unsynced)
  }

  // An id is only released along with a record that has it.
  claim @first_unsaved_id == old @first_unsaved_id
    or @unsynced is none
    or (old @unsynced is some(earlier)
      and @first_unsaved_id == earlier.next_id
      and wal.wait_synced(earlier.number) returned true)

  // Events too are only released along with their record, as they were noted, and then they stay.
  claim @history == old @history
    or (@unsynced is none and wal.wait_synced returned true)
    or (old @unsynced is some(earlier)
      and @history.next_number == earlier.events.next_number
      and wal.wait_synced(earlier.number) returned true)
  claim if @is_up_to_date() {
    every number in (old @unwritten_events).first_number()..old @unwritten_events.next_number {
      @history.event(number) == (old @unwritten_events).event(number)
    }
  }

  claim @history.keeps(old @history)
  claim @unwritten_events.next_number == old @unwritten_events.next_number

  // A round's changes have to be saved even if a cancel ended its wait.
  tasks.uncanceled(patience, () => @catch_up(current)) catch e {
    if @retry_at is none { logging.error("can't save the latches", [("reason", "{e}")]) }
    @retry_at = Clock.monotonic() + retry_delay
    return
  }

  if @retry_at is not none { logging.info("the latches are saved again") }
  @retry_at = none
}

// Keeps trying for up to `patience`, even after a cancel. One try isn't enough, since the log
// refuses records for a moment after a failure, though the disk may have recovered.
pub fn Journal.save_with_retries(edit self, current: Latches, patience: Duration) {
  proved require @tracks(current)
  claim @tracks(current)

  deadline = Clock.monotonic() + patience
  loop {
    @save(current, deadline - Clock.monotonic())
    if @is_up_to_date() or Clock.monotonic() + retry_delay >= deadline { return }
    _ = tasks.uncanceled(patience, () => tasks.sleep(retry_delay))
  }
}

fn Journal.catch_up(edit self, current: Latches) {
  proved require @tracks(current)

  @wait_for_sync()  // so that records don't pile up behind a stalled disk
  if not @has_unwritten_changes { return }

  record = Record { events: @unwritten_events, latches: bytes.encode(current) }
  number = wal.write(bytes.encode(record))
  @unsynced = Unsynced { number, next_id: current.next_id, events: record.events }
  @unwritten_events = History(record.events.next_number)
  @written = proof_only(current)
  @has_unwritten_changes = false
  Written.add(record)
  @wait_for_sync()
}

fn Journal.wait_for_sync(edit self) {
  Unsynced { number, next_id, events } = @unsynced else return
  if not wal.wait_synced(number) { fail error.other("the disk hasn't confirmed them") }
  @first_unsaved_id = next_id
  @history.append(events)
  @unsynced = none
}
