// The stop, which catches up with the controller and saves what it read.
part of daemon

import logging

// How long a stop keeps trying to save.
const last_save_patience = 5s

// How long a stop waits for words that are on their way, and may take to catch up with them.
const last_read_time = 250ms
const catch_up_timeout = 2s

// How long a stop waits for the subscribers to take what they've been sent.
const drain_timeout = 2s

// Returns whether every word has been read, and every change saved.
fn Daemon.stop(edit self) -> Bool {
  @handle_held()
  @subscribers.close_all(edit @connections)
  has_caught_up = @read_last_words()
  if has_caught_up {
    @recorder.journal.note_event(Clock.now(), "stopped")
  } else {
    logging.error("words from the controller went unread")
  }

  @connections.abort(:controller)
  @recorder.journal.save_with_retries(@latches, last_save_patience)
  @recorder.journal.hand_over_rest(@latches)
  @drain()
  has_caught_up and @recorder.journal.is_up_to_date()
}

// Returns whether it caught up with the controller. A wait looks at the connection even if it has
// no time, so one that finds nothing shows that every word that had arrived has been read.
fn Daemon.read_last_words(edit self) -> Bool {
  claim if result and @controller.is_connected() { last Daemon.handle_events returned :nothing }

  deadline = Clock.monotonic() + catch_up_timeout

  // Only waiting uses this up, so a short gap in a long burst isn't taken for its end.
  var patience = last_read_time
  while @controller.is_connected() {
    waiting_from = Clock.monotonic()
    tasks.uncanceled(min(patience, deadline - waiting_from), () => @connections.wait())
    read_at = Instant.now()
    patience -= read_at.monotonic - waiting_from
    match @handle_events(read_at) {
      :nothing => return true
      :events(controller_bytes) => if controller_bytes > 0 and Clock.monotonic() >= deadline {
        return false
      }
    }
  }

  true
}

fn Daemon.drain(edit self) {
  tasks.uncanceled(drain_timeout, () => {
    while not @connections.is_empty() and tasks.may_wait() {
      @connections.wait()
      while @connections.next() is not none {}
    }
  })
}
