// The saved format. The data file is a series of records, each with all of the latches and the
// events since the record before. So a change is saved with its events or not at all, and one
// record makes up for any time that the disk was failing.
import bytes { Bytes }
import ./history { History }
import ./latches { Latches }

// The latches stay encoded, since only the last record's are ever read. They're empty in the
// records that a checkpoint puts before its last.
pub data Record is Bytes { events: History, latches: List<u8> }

// What the data file holds, which is all that a start or a checkpoint needs. A record is only
// written once the one before has been synced, so only the last one's events can be in doubt.
pub type Contents { pub readonly earlier_events: History, pub readonly last: Record }
  claim @last.events.follows(@earlier_events)

fn Contents.new(take first: Record) -> Contents {
  Contents { earlier_events: History(first.events.first_number()), last: first }
}

pub fn Contents.empty() -> Contents {
  Contents(Record { events: History(), latches: bytes.encode(Latches()) })
}

pub fn Contents.get(self) -> Contents { self }

pub fn Contents.add(edit self, take record: Record) {
  require record.events.follows(@last.events)

  @earlier_events.append(@last.events)
  @last = record
}

// Returns false if the record's events don't go on from the last one's.
pub fn Contents.replay(edit self, encoded: [u8]) -> Bool {
  // Before there was a history, a record was just the latches.
  record = bytes.try_decode<Record>(encoded)
    else Record { events: History(@last.events.next_number), latches: encoded }

  if @last.events.next_number == 1 {
    self = Contents(record)  // A checkpoint begins with the oldest event that was kept.
  } else if record.events.follows(@last.events) {
    @add(record)
  } else {
    return false
  }

  true
}

// What the daemon starts from.
pub type Restored {
  pub readonly latches: Latches,
  pub readonly earlier_events: History,
  pub readonly last_events: History,  // These may not have been synced.
}
  claim @last_events.follows(@earlier_events)

// Returns none if the last record's latches can't be read.
pub fn Contents.restore(self) -> Restored? {
  latches = try bytes.try_decode<Latches>(@last.latches)
  Restored { latches, earlier_events: @earlier_events, last_events: @last.events }
}
