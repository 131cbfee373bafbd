// How the list, the history and the replies write a time.
import time

// Every time has the same width, so that they sort as text.
pub fn time_text(moment: Moment) -> Text { time.Timestamp.of(moment).format_fixed(6) }
