// Keeps the latches on disk. Each record holds all of them, so the last one is the whole state, and
// the first save that works makes up for any number that failed.
import bytes
import error
import logging
import tasks
import server/wal
import ./latches { LatchId, Latches }

const retry_delay = 1s

pub unique type Journal {
  log: wal.BlockingLog,
  pub readonly is_up_to_date: Bool,
  pub readonly first_unsaved_id: LatchId,  // After a crash, ids from here on may be used again.
  retry_at: MonotonicTime? = none,         // It's set while saves are failing.
}

pub fn open(folder: Path) -> (Journal, Latches) {
  var last_record = bytes.encode(Latches())
  log = wal.open_blocking(folder, "latches", record => {
    last_record = copy record
    true
  })

  restored = bytes.try_decode<Latches>(last_record)
    else fail error.failed("the saved latches can't be read", :damaged, :store)

  // After a crash in the middle of a save, what was just read is only durable once the log has been
  // copied, which a full disk prevents.
  is_durable = log.is_ok()
  first_unsaved_id = if is_durable { restored.next_id } else { 1 }
  (Journal { log, is_up_to_date: is_durable, first_unsaved_id }, restored)
}

pub fn Journal.note_change(edit self) { @is_up_to_date = false }

pub fn Journal.time_until_save(self) -> Duration {
  if @is_up_to_date { return forever }
  if @retry_at is some(time) { time - Clock.monotonic() } else { 0s }
}

// A failure is logged, and leaves `is_up_to_date` false.
pub fn Journal.save(edit self, current: Latches) {
  // The last round's changes have to be saved too, and it runs after a cancel.
  tasks.uncanceled(forever, () => @write(bytes.encode(current))) catch e {
    if @retry_at is none { logging.error("can't save the latches", [("reason", "{e}")]) }
    @retry_at = Clock.monotonic() + retry_delay
    return
  }

  if @retry_at is not none { logging.info("the latches are saved again") }
  @retry_at = none
  @is_up_to_date = true
  @first_unsaved_id = current.next_id
}

fn Journal.write(edit self, record: [u8]) {
  if not @log.repair() { fail error.other("the disk isn't accepting the log") }
  @log.append(record)
  @log.checkpoint_if_due(put => put(record))
}
