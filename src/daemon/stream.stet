// What the controller's lines do to the latches.
part of daemon

import logging
import ../decoder { Line }
import ../registers { Bit, Position }

fn Daemon.receive_stream(edit self, bytes: [u8], read_at: Instant) {
  for line in @controller.receive(bytes, read_at.monotonic) {
    // A connection's first word is recorded before its faults. Any other change of status waits for
    // the end of the round, as the header does.
    if @status_tracker.status is :down and line is :word(_) { @record_status(read_at) }
    @observe(line, read_at)
  }
}

fn Daemon.observe(edit self, line: Line, read_at: Instant) {
  // A line that isn't blank leaves a fault for each bit that it sets, or else one for itself.
  claim match line {
    :word(reading) => every position: Position {
      if reading.is_set(position) {
        @latches.shows_as_set(:bit(Bit { register: reading.register, position }))
      }
    }
    :unreadable(_) => @latches.shows_as_set(:unreadable_line)
    :blank => identical(@latches, old @latches)
  }

  // A word clears that one if it comes long enough after the last such line, and nothing else does.
  claim @unreadable_at
    == if line is :unreadable(_) { read_at.monotonic } else { old @unreadable_at }
  claim if line is :word(_) {
    if read_at.monotonic - old @unreadable_at >= old @controller.silence_limit {
      not @latches.shows_as_set(:unreadable_line)
    } else {
      @latches.by_source.get(:unreadable_line) == (old @latches.by_source).get(:unreadable_line)
    }
  }

  // No line can remove a fault that nobody has acknowledged.
  claim every source, latch in old @latches.by_source {
    if latch.state is not :acknowledged { @latches.by_source.get(source)?.id == latch.id }
  }

  match line {
    :word(reading) => {
      if read_at.monotonic - @unreadable_at >= @controller.silence_limit {
        @recorder.record(@latches.observe_unreadable(false, read_at.wall), read_at.wall)
      }

      @recorder.record(@latches.observe(reading, read_at.wall), read_at.wall)
    }
    :unreadable(start) => {
      @unreadable_at = read_at.monotonic
      changes = @latches.observe_unreadable(true, read_at.wall)
      if changes.is_empty() { return }  // A flood of these needn't each be made ready for the log.
      with Log = logging.ExtraFields { fields: [("line", "{start}")] } {
        @recorder.record(changes, read_at.wall)
      }
    }
    :blank => {}
  }
}
