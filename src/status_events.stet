// What the history says of the header's word for the controller.
import ./controller { Status }

// The link chatters from this change on, until one status has held for this many silence limits.
const chattering_change = 20
const silences_to_hold = 10

pub type StatusEvent = status(Status) | chattering

pub fn StatusEvent.describe(self) -> Text {
  match self {
    :status(status) => "controller {status.name}"
    :chattering => "controller chattering"
  }
}

pub type StatusTracker {
  silence_limit: Duration,
  pub readonly status: Status = :down,
  changed_at: MonotonicTime,  // or else the start
  change_count: Int = 0,      // since the start, or since a status last held
}

pub fn StatusTracker.new(silence_limit: Duration, now: MonotonicTime) -> StatusTracker {
  StatusTracker { silence_limit, changed_at: now }
}

fn StatusTracker.is_chattering(self) -> Bool { @change_count >= chattering_change }

fn StatusTracker.held_at(self) -> MonotonicTime { @changed_at + @silence_limit * silences_to_hold }

// How long until there's an event, if the status stays as it is.
pub fn StatusTracker.time_until_event(self, now: MonotonicTime) -> Duration {
  if @is_chattering() { @held_at() - now } else { forever }
}

// Returns the events that are due, now that the header says `status`.
pub fn StatusTracker.update(edit self, status: Status, now: MonotonicTime) -> List<StatusEvent> {
  spec has_held = now >= old @changed_at + old @silence_limit * 10
  spec has_changed = status != old @status
  claim @status == status and @changed_at == if has_changed { now } else { old @changed_at }
  claim @change_count
    == (if has_held { 0 } else { old @change_count }) + (if has_changed { 1 } else { 0 })

  // Each change is told before the 20th, which is told as chatter.
  claim if has_changed and @change_count < 20 { result.last() == :status(status) }
  claim result.has(:chattering) == (has_changed and @change_count == 20)

  // A link that chatters then adds nothing to the history, until it's told what has held.
  claim if old @change_count >= 20 {
    result.first() == if has_held { some(:status(old @status)) } else { none }
  } else {
    result.size == if has_changed { 1 } else { 0 }
  }

  var due = List<StatusEvent>()
  if now >= @held_at() {
    if @is_chattering() { due.push(:status(@status)) }
    @change_count = 0
  }

  if status != @status {
    @status = status
    @changed_at = now
    @change_count += 1
    if not @is_chattering() { due.push(:status(status)) }
    if @change_count == chattering_change { due.push(:chattering) }
  }

  due
}
