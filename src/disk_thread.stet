// The thread that owns the data folder. Any call on a file can block its thread for as long as the
// disk likes, so the event loop makes none. This takes its records from the mailbox, and appends
// them to the data file.
import bytes
import error
import tasks
import server/wal
import ./mailbox { Handover, Job }
import ./records { Contents, Record }

// A checkpoint lets saves go on after each record of this many events.
const checkpoint_piece_size = 1000

// A copy of what the data file holds, from which checkpoints are made.
shared port FileContents = Contents { get, add }

// Opens the data, and saves records until it's closed. It needs a thread to itself.
pub fn run(folder: Path) {
  claim never uses wal.write except [write]
  claim never uses Handover.confirm except [confirm]

  (writer, contents) = open(folder)
  with wal.Wal = take writer, FileContents = take contents { keep_saving() }
  Handover.set_stage(:closed)
}

// Hands over what was saved, and returns the providers of wal.Wal and FileContents.
fn open(folder: Path) -> (wal.Writer, Contents) {
  var contents = Contents.empty()
  writer = wal.open(folder, "latches", record => contents.replay(record))
  restored =
    contents.restore() else fail error.failed("the saved latches can't be read", :damaged, :store)
  Handover.put_restored(restored)
  (writer, contents)
}

fn keep_saving() { tasks.cancel_when(answer_requests, keep_syncing) }

// A record that the data file has taken, and what the file calls it.
type Appended { number: Int, number_in_file: Int }

fn answer_requests() {
  var latest = Appended { number: mailbox.restored_number, number_in_file: wal.last_seq() }
  while mailbox.wait_for_request() {
    is_last_try = Handover.get_stage() is :closing
    save_jobs(edit latest) catch e { Handover.report(e) }
    if is_last_try { return }
  }
}

fn save_jobs(edit latest: Appended) {
  loop {
    confirm(latest)
    job = Handover.oldest_job() else return
    latest = write(job)
    Handover.remove_oldest_job()
  }
}

fn confirm(record: Appended) {
  // The loop is only told of a record that has been synced.
  claim before Handover.confirm(number) {
    number == record.number and wal.wait_synced(record.number_in_file) returned true
  }

  if not wal.wait_synced(record.number_in_file) { fail mailbox.unconfirmed() }
  Handover.confirm(record.number)
}

fn write(job: Job) -> Appended {
  // The data file gets the record that was handed over, and a checkpoint gets the same.
  claim before wal.write(encoded) { encoded == bytes.encode(job.record.value) }
  claim after wal.write(_) returned _ { FileContents.add(job.record.value) called }
  claim if succeeds {
    result.number == job.number
      and any wal.write(_) returned taken { taken == result.number_in_file }
  }

  number_in_file = wal.write(bytes.encode(job.record.value)) catch e { fail error.other("{e}") }
  FileContents.add(job.record.value)
  Appended { number: job.number, number_in_file }
}

// Syncs the data file and makes its checkpoints.
fn keep_syncing() {
  wal.run_writer(
    checkpoint => {
      contents = FileContents.get()  // a copy, since records are still written meanwhile
      for events in contents.earlier_events.split(checkpoint_piece_size) {
        checkpoint.put(bytes.encode(Record { events, latches: [] }))
        if not checkpoint.yield_now() { return false }
      }

      checkpoint.put(bytes.encode(contents.last))
      true
    },
    record => bytes.try_decode<Record>(record) is not none,
  )
}
