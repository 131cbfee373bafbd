// The connection to the controller: making it, reading it, and noticing when it, or one of its
// registers, has gone quiet.
import logging
import net
import settings
import tasks
import ./decoder { Decoder, Line }
import ./registers { Register }

const redial_delay = 1s

// Keeps trying until it connects. Returns none if the task is canceled.
pub fn dial(address: settings.Peer, is_redial: Bool) -> net.Conn? {
  if is_redial and tasks.sleep(redial_delay) is not :woke { return none }

  var has_warned = false
  loop {
    return net.connect(address.host, address.port) catch e {
      if tasks.is_canceled() { return none }
      if not has_warned {
        logging.warn("can't reach the controller", [("reason", "{e}")])
      }

      has_warned = true
      if tasks.sleep(redial_delay) is not :woke { return none }
      continue
    }
  }
}

// One connection's state. An unfinished line is dropped with it, since the start of a word would
// read as another word, and could clear a bit that's set.
type Link {
  decoder: Decoder = Decoder(),
  last_word_at: MonotonicTime,  // or else the connection's start
  has_sent_word: Bool = false,
  has_warned: Bool = false,
}

pub type Status = up | partial | down

pub type Controller {
  pub readonly silence_limit: Duration,
  link: Link? = none,

  // How long each watched register has gone without a word. A connection counts from its start to
  // its last word, so a controller that falls silent as a whole isn't partial first.
  silences: Map<Register, Duration>,
  logged_as_overdue: List<Register> = [],
  pub readonly unreadable_lines: Int = 0,
}

pub fn Controller.new(silence_limit: Duration, watched: Set<Register>) -> Controller {
  claim every register: Register {
    result.silences.get(register) == if watched.has(register) { some(0s) } else { none }
  }

  var silences = Map<Register, Duration>()
  for register in watched { silences[register] = 0s }
  Controller { silence_limit, silences }
}

pub fn Controller.is_connected(self) -> Bool { @link is not none }

fn Controller.overdue_registers(self) -> List<Register> {
  @silences.keys().filter(register => @silences[register] >= @silence_limit)
}

// A connection alone doesn't show that the controller works, so it's up from its first word.
pub fn Controller.status(self) -> Status {
  claim if @link is some(link) and link.has_sent_word {
    result is not :down
      and (result is :up) == every _, silence in @silences { silence < @silence_limit }
  } else {
    result is :down
  }

  link = @link else return :down
  if not link.has_sent_word { return :down }
  if @overdue_registers().is_empty() { :up } else { :partial }
}

// Names each register that has become overdue since the last call.
pub fn Controller.log_overdue_registers(edit self) {
  claim @silences == old @silences

  overdue = @overdue_registers()
  for register in overdue {
    if not @logged_as_overdue.has(register) {
      logging.warn("a register has stopped", [("register", "{register}")])
    }
  }

  @logged_as_overdue = overdue
}

// How much longer the controller may go without sending a word.
pub fn Controller.time_left(self) -> Duration {
  if @link is some(link) { link.last_word_at + @silence_limit - Clock.monotonic() } else { forever }
}

// Whether the connection as a whole has gone too long without a word.
pub fn Controller.has_timed_out_at(self, time: MonotonicTime) -> Bool {
  @link is some(link) and link.last_word_at + @silence_limit <= time
}

pub fn Controller.connect(edit self) {
  claim @silences == old @silences

  logging.info("connected to the controller")
  @link = Link { last_word_at: Clock.monotonic() }
}

pub fn Controller.disconnect(edit self) {
  claim @silences == old @silences

  logging.warn("lost the controller")
  @link = none
}

fn add_to_each(edit silences: Map<Register, Duration>, time: Duration) {
  claim every register, silence in old silences { silences.get(register) == silence + time }

  for _, edit silence in silences { silence += time }
}

spec fn has_word_for(lines: [Line], register: Register) -> Bool {
  lines.any(line => line is :word(reading) and reading.register == register)
}

// Returns the lines that `bytes` completes. A line that can't be read is counted, and the stream
// goes on, since hanging up would lose the words that follow it.
pub fn Controller.receive(edit self, bytes: [u8], read_at: MonotonicTime) -> List<Line> {
  // Any word adds the time since the last to each register's silence, and only its own ends that.
  claim old @link is some(before)
    and @link is some(link)
    and link.last_word_at
      == (if result.any(line => line is :word(_)) { read_at } else { before.last_word_at })
    and every register, silence in old @silences {
      @silences.get(register)
        == if has_word_for(result, register) {
          0s
        } else {
          silence + (link.last_word_at - before.last_word_at)
        }
    }

  edit link = @link else panic("data only comes while there's a connection")
  lines = link.decoder.feed(bytes)
  if lines.any(line => line is :word(_)) {
    add_to_each(edit @silences, read_at - link.last_word_at)
    link.has_sent_word = true
    link.last_word_at = read_at
  }

  for line in lines {
    if line is :word(reading) {
      if edit @silences.get(reading.register) is some(silence) { silence = 0s }
      continue
    }

    @unreadable_lines += 1
    if not link.has_warned {
      text = if line is :unreadable(start) { start } else { "" }
      logging.warn("the controller sent an unreadable line", [("line", "{text}")])
      link.has_warned = true
    }
  }

  lines
}
