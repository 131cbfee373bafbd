// The event loop's account of which changes and events are on disk, and which have yet to be. It
// decides when to save, and hands each record to the disk's thread through the mailbox.
import bytes
import logging
import tasks
import ./history { History }
import ./latches { LatchId, Latches }
import ./mailbox
import ./records { Record, Restored }

const retry_delay = 1s

// A record that has been handed over, but may not survive a power cut yet.
type Unsynced { number: Int, next_id: LatchId, events: History }

pub type Journal {
  pub readonly has_unwritten_changes: Bool = false,
  pub readonly written: ProofOnly<Latches>,  // what the last record holds
  pub readonly unwritten_events: History,
  pub readonly history: History,  // the events that are on disk
  unsynced: Unsynced?,
  retry_at: MonotonicTime? = none,             // It's set while saves are failing.
  pub readonly first_unsaved_id: LatchId = 1,  // After a crash, ids from here on may be used again.
}
  claim @first_unsaved_id <= @written.next_id
  claim if @unsynced is some(record) {
    record.next_id == @written.next_id
  } else {
    @first_unsaved_id == @written.next_id
  }

  // An event goes from unwritten to unsynced to the history, and keeps its number on the way.
  claim @has_unwritten_changes or @unwritten_events.events.is_empty()
  claim if @unsynced is some(record) {
    record.events.follows(@history) and @unwritten_events.follows(record.events)
  } else {
    @unwritten_events.follows(@history)
  }

// Either the last record has these latches, or the journal knows that it has yet to write them.
pub spec fn Journal.tracks(self, current: Latches) -> Bool {
  @written.next_id <= current.next_id and (@has_unwritten_changes or identical(@written, current))
}

// After a crash, even what was restored may not be durable, so the first save confirms it.
pub fn Journal.new(restored: Restored) -> Journal {
  claim not result.is_up_to_date() and result.first_unsaved_id == 1

  Restored { latches, earlier_events, last_events } = restored
  Journal {
    written: proof_only(latches),
    unwritten_events: History(last_events.next_number),
    history: earlier_events,
    unsynced: Unsynced {
      number: mailbox.restored_number,
      next_id: latches.next_id,
      events: last_events,
    },
  }
}

pub fn Journal.note_change(edit self) { @has_unwritten_changes = true }

pub fn Journal.note_event(edit self, time: Moment, what: Str) {
  @has_unwritten_changes = true
  @unwritten_events.add(time, what)
}

pub fn Journal.is_up_to_date(self) -> Bool {
  // Other claims use this to mean that all is on disk, so it mustn't drift from that.
  claim if result { not @has_unwritten_changes and @unsynced is none }
  claim if result { @history.next_number == @unwritten_events.next_number }

  not @has_unwritten_changes and @unsynced is none
}

pub fn Journal.time_until_save(self) -> Duration {
  if @is_up_to_date() { return forever }
  if @retry_at is some(time) { time - Clock.monotonic() } else { 0s }
}

// If the disk fails, or takes longer than `patience`, that's logged and `is_up_to_date` stays
// false. Each wait for the disk runs `meanwhile`, and cancels it at its end.
pub fn Journal.save(edit self, current: Latches, patience: Duration, meanwhile: fn()) {
  proved require @tracks(current)
  claim @tracks(current)

  // One record has the latches and the events that were waiting.
  claim before mailbox.submit(record) {
    record == Record { events: old @unwritten_events, latches: bytes.encode(current) }
  }

  // Changes stay unwritten until they're handed over, and unsaved until that record is synced.
  claim if old @has_unwritten_changes and not @has_unwritten_changes {
    any mailbox.submit(_) returned number {
      if @unsynced is some(record) {
        record.number == number
      } else {
        mailbox.wait_until_saved(number, _) returned _
      }
    }
  } else {
    identical(@written, old @written)
  }

  // A record from an earlier save isn't taken for synced until the disk says so either.
  claim if old @unsynced is some(earlier) {
    mailbox.wait_until_saved(earlier.number, _) returned _ or identical(@unsynced, old @unsynced)
  }

  // An id is only released along with a record that has it.
  claim @first_unsaved_id == old @first_unsaved_id
    or @unsynced is none
    or (old @unsynced is some(earlier)
      and @first_unsaved_id == earlier.next_id
      and mailbox.wait_until_saved(earlier.number, _) returned _)

  // Events too are only released along with their record, as they were noted, and then they stay.
  claim @history == old @history
    or (@unsynced is none and mailbox.wait_until_saved returned _)
    or (old @unsynced is some(earlier)
      and @history.next_number == earlier.events.next_number
      and mailbox.wait_until_saved(earlier.number, _) returned _)
  claim if @is_up_to_date() {
    every number in (old @unwritten_events).first_number()..old @unwritten_events.next_number {
      @history.event(number) == (old @unwritten_events).event(number)
    }
  }

  claim @history.keeps(old @history)
  claim @unwritten_events.next_number == old @unwritten_events.next_number

  // A round's changes have to be saved even if a cancel ended its wait.
  tasks.uncanceled(patience, () => @catch_up(current, meanwhile)) catch e {
    if @retry_at is none { logging.error("can't save the latches", [("reason", "{e}")]) }
    @retry_at = Clock.monotonic() + retry_delay
    return
  }

  if @retry_at is not none { logging.info("the latches are saved again") }
  @retry_at = none
}

// Keeps trying for up to `patience`, even after a cancel. One try isn't enough, since the data
// file refuses records for a moment after a failure, though the disk may have recovered.
pub fn Journal.save_with_retries(edit self, current: Latches, patience: Duration) {
  proved require @tracks(current)
  claim @tracks(current)

  deadline = Clock.monotonic() + patience
  loop {
    @save(current, deadline - Clock.monotonic(), () => _ = tasks.sleep(forever))
    if @is_up_to_date() or Clock.monotonic() + retry_delay >= deadline { return }
    _ = tasks.uncanceled(patience, () => tasks.sleep(retry_delay))
  }
}

// A disk that's too slow for a clean stop may still take these changes before it's closed. No save
// may follow this.
pub fn Journal.hand_over_rest(self, current: Latches) {
  claim mailbox.submit.calls.size == if @has_unwritten_changes { 1 } else { 0 }
  claim before mailbox.submit(record) {
    record == Record { events: @unwritten_events, latches: bytes.encode(current) }
  }

  if @has_unwritten_changes { _ = mailbox.submit(@next_record(current)) }
}

fn Journal.catch_up(edit self, current: Latches, meanwhile: fn()) {
  proved require @tracks(current)

  @wait_for_sync(meanwhile)  // so that records don't pile up behind a stalled disk
  if not @has_unwritten_changes { return }

  number = mailbox.submit(@next_record(current))
  events = replace(edit @unwritten_events, History(@unwritten_events.next_number))
  @unsynced = Unsynced { number, next_id: current.next_id, events }
  @written = proof_only(current)
  @has_unwritten_changes = false
  @wait_for_sync(meanwhile)
}

fn Journal.next_record(self, current: Latches) -> Record {
  Record { events: @unwritten_events, latches: bytes.encode(current) }
}

fn Journal.wait_for_sync(edit self, meanwhile: fn()) {
  Unsynced { number, next_id, events } = @unsynced else return
  mailbox.wait_until_saved(number, meanwhile)
  @first_unsaved_id = next_id
  @history.append(events)
  @unsynced = none
}
