// The connection to the controller: making it, reading it, and noticing when it has gone quiet.
import logging
import net
import settings
import tasks
import ./decoder { Decoder, Line }

const redial_delay = 1s

// Keeps trying until it connects. Returns none if the task is canceled.
pub fn dial(address: settings.Peer, is_redial: Bool) -> net.Conn? {
  if is_redial and tasks.sleep(redial_delay) is not :woke { return none }

  var has_warned = false
  loop {
    return net.connect(address.host, address.port) catch e {
      if tasks.is_canceled() { return none }
      if not has_warned {
        logging.warn("can't reach the controller", [("reason", "{e}")])
      }

      has_warned = true
      if tasks.sleep(redial_delay) is not :woke { return none }
      continue
    }
  }
}

// One connection's state. An unfinished line is dropped with it, since the start of a word would
// read as another word, and could clear a bit that's set.
type Link {
  decoder: Decoder = Decoder(),
  deadline: MonotonicTime,  // for the next word
  has_sent_word: Bool = false,
  has_warned: Bool = false,
}

pub type Controller {
  pub readonly silence_limit: Duration,
  link: Link? = none,
  pub readonly unreadable_lines: Int = 0,
}

pub fn Controller.new(silence_limit: Duration) -> Controller { Controller { silence_limit } }

pub fn Controller.is_connected(self) -> Bool { @link is not none }

// A connection alone doesn't show that the controller works, so it's up from its first word.
pub fn Controller.is_up(self) -> Bool { @link is some(link) and link.has_sent_word }

// How much longer the controller may go without sending a word.
pub fn Controller.time_left(self) -> Duration {
  if @link is some(link) { link.deadline - Clock.monotonic() } else { forever }
}

pub fn Controller.is_overdue_at(self, time: MonotonicTime) -> Bool {
  @link is some(link) and link.deadline <= time
}

pub fn Controller.connect(edit self) {
  logging.info("connected to the controller")
  @link = Link { deadline: Clock.monotonic() + @silence_limit }
}

pub fn Controller.disconnect(edit self) {
  logging.warn("lost the controller")
  @link = none
}

// Returns the lines that `bytes` completes. A line that can't be read is counted, and the stream
// goes on, since hanging up would lose the words that follow it.
pub fn Controller.receive(edit self, bytes: [u8], read_at: MonotonicTime) -> List<Line> {
  edit link = @link else panic("data only comes while there's a connection")
  lines = link.decoder.feed(bytes)
  for line in lines {
    if line is :word(_) {
      link.has_sent_word = true
      link.deadline = read_at + @silence_limit
      continue
    }

    @unreadable_lines += 1
    if not link.has_warned {
      text = if line is :unreadable(start) { start } else { "" }
      logging.warn("the controller sent an unreadable line", [("line", "{text}")])
      link.has_warned = true
    }
  }

  lines
}
