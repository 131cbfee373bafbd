// What has to follow each change to the latches: its events and a save, its entry in the log, and a
// new list.
import logging
import ./events
import ./journal { Journal }
import ./latches { Change, Latches }
import ./listing { Health }
import ./register_map { RegisterMap }

pub data Published { list: Text, health: Health }

// It doesn't hold the latches, since it's behind them between a change and the call of `record`.
pub type Recorder {
  pub readonly map: RegisterMap,
  pub journal: Journal,
  pub readonly published: Published? = none,  // It's none once the latches have changed.
}

pub fn Recorder.new(take map: RegisterMap, take journal: Journal) -> Recorder {
  Recorder { map, journal }
}

// `operator` made the changes, or else the controller did.
pub fn Recorder.record(edit self, changes: [Change], now: Moment, operator: Str? = none) {
  // Every change's events join the same save as the change.
  claim if not changes.is_empty() { @journal.has_unwritten_changes and @published is none }
  claim @journal.unwritten_events.next_number
    == old @journal.unwritten_events.next_number
      + changes.sum(change => events.of_change(change, operator).size)

  // What has been written stays as it was, and so does all else if nothing has changed.
  claim identical(@journal.written, old @journal.written)
  claim if changes.is_empty() { identical(self, old self) }

  if changes.is_empty() { return }
  @journal.note_change()
  @published = none

  for at, change in changes {
    invariant @journal.unwritten_events.next_number
      == old @journal.unwritten_events.next_number
        + changes[..at].sum(done => events.of_change(done, operator).size)

    spec first_number = @journal.unwritten_events.next_number
    for count, event in events.of_change(change, operator) {
      invariant @journal.unwritten_events.next_number == first_number + count

      @journal.note_event(now, event.describe(change.id, @map.fault_of(change.source)))
    }

    log_change(change, @map)
  }
}

// It's inline since most changes of a bit that flaps return from it at once.
inline fn log_change(change: Change, map: RegisterMap) {
  message: LogLine = match change.kind {
    :latched => "latched"
    :acknowledged => "acknowledged"
    :unlatched => "unlatched"
    :cleared | :returned => return  // A bit that flaps would flood the log.
  }

  fault = map.fault_of(change.source)
  logging.info(message, [
    ("id", "{change.id}"),
    ("fault", "{fault.name()}"),
    ("severity", "{fault.severity().name}"),
  ])
}

// Makes a new list if the latches or `health` have changed since the last. Returns whether it did.
pub fn Recorder.update_list(edit self, current: Latches, health: Health) -> Bool {
  if @published?.health == health { return false }
  @published = Published { list: listing.text(current, @map, health), health }
  true
}
