// How the daemon takes a time, and how the list, the history and the replies write one.
import time

// One reading of both clocks. Waits are measured on the first, and subscribers are shown the
// second.
pub data Instant { monotonic: MonotonicTime, wall: Moment }

pub fn Instant.now() -> Instant { Instant { monotonic: Clock.monotonic(), wall: Clock.now() } }

// Every time has the same width, so that they sort as text.
pub fn time_text(moment: Moment) -> Text { time.Timestamp.of(moment).format_fixed(6) }
