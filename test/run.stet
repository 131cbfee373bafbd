// Tries the built daemon over real sockets, at its largest: every bit of every register latched,
// a full history, and as many subscribers as it allows.
import net
import tasks
import ./rig { Panel, Rig }
import ./words { all_bits, fill_registers }

// These are the limits that README.md gives.
const register_count = 256
const word_size = 64
const subscriber_count = 256
const kept_events = 100_000
const page_size = 1000

const fault_count = register_count * word_size

// Every history here begins with `started` and `controller up`.
const opening_events = 2

// The one named fault is minor, so it's the last line of any list that has it.
const one_fault_map = `[{"register": 0, "bit": 0, "name": "fan_slow", "severity": "minor"}]`

fn send_every_register(rig: Rig, word: Str) {
  rig.controller.add(fill_registers(register_count, word, from: 0))
}

// ## A full list

// Reads the full list, in which the named fault is last and the unknown ones are in latching order.
fn read_full_list(edit panel: Panel, status: Str) {
  panel.skip_to("faults {fault_count} controller={status} disk=ok")
  for id in 2..=fault_count {
    expected = "{id} critical unknown:{(id - 1) / word_size}:{(id - 1) % word_size} active "
    if not panel.next_line().starts_with(expected) { panic("fault {id} is wrong") }
  }

  if not panel.next_line().starts_with("1 minor fan_slow active ") { panic("fault 1 is wrong") }
}

fn check_every_subscriber_gets_every_fault(rig: Rig) {
  var panels = List.filled_by(subscriber_count, _ => Panel(rig.port))
  send_every_register(rig, all_bits)
  for edit panel in panels { read_full_list(edit panel, "up") }
}

// Leaked connections take every place, and never read. A new panel still gets the list that was
// restored, and acknowledges its faults one by one.
fn check_panel_among_leaks(rig: Rig) {
  _leaked = List.filled_by(subscriber_count, _ => Panel(rig.port))
  var panel = Panel(rig.port)
  read_full_list(edit panel, "down")

  send_every_register(rig, "0x0")
  panel.connection.add(List.filled_by(fault_count, i => "ack {i + 1} ann\n").join(""))
  panel.skip_to("faults 0 controller=up disk=ok")
  rig.stop(is_clean: true)
}

// Every bit latches for the second time. Every place but the logger's is taken by a panel that
// repeats an acknowledgment, as fast as it can. A bit clears meanwhile, and the logger has to be
// told. That takes well under a second.
fn check_flood(rig: Rig) {
  send_every_register(rig, all_bits)
  fan_line = "{fault_count + 1} minor fan_slow"
  var logger = Panel(rig.port)
  logger.skip_to("faults {fault_count} controller=up disk=ok")
  var flooders = List.filled_by(subscriber_count - 1, _ => Panel(rig.port))
  for edit flooder in flooders { flooder.skip_to(fan_line) }

  started_at = Clock.monotonic()
  flood = "ack {fault_count} x\n".repeat(10_000)
  for flooder in flooders { flooder.connection.add(flood) }
  rig.controller.add("0 0xfffffffffffffffe\n")
  logger.skip_to("{fan_line} cleared ")

  delay = Clock.monotonic() - started_at
  if delay > 5s { panic("a flood of requests hid a change for {delay}") }
}

// Each of these goes on from the data that the one before left.
fn check_full_list() {
  var rig = Rig("data", one_fault_map)
  check_every_subscriber_gets_every_fault(rig)
  rig.kill()

  rig.start_again()
  check_panel_among_leaks(rig)

  rig.start_again()
  check_flood(rig)
  rig.kill()
}

// ## A controller that never pauses

// The controller sends as fast as the daemon will take it, for ten seconds, and sets one bit
// after two. The logger has to be told while that goes on, which takes about a tenth of a second.
fn check_endless_stream() {
  rig = Rig("endless", one_fault_map)
  send_every_register(rig, "0x0")
  var logger = Panel(rig.port)
  words = "1 0x0\n".repeat(10_000)
  started_at = Clock.monotonic()
  while Clock.monotonic() - started_at < 2s { rig.controller.add(words) }
  rig.controller.add("0 0x1\n")

  (told_after, _) = tasks.all(
    () => {
      logger.skip_to("1 minor fan_slow active ")
      Clock.monotonic() - started_at
    },
    () => while Clock.monotonic() - started_at < 10s { rig.controller.add(words) },
  )
  if told_after > 7s {
    panic("a controller that never paused hid a fault for {told_after - 2s}")
  }

  rig.kill()
}

// ## A full history

fn oldest_kept(newest: Int) -> Int { max(newest - kept_events + 1, 1) }

// Returns the events of the next page, which has to be full and begin at `first`, in a history that
// ends at `newest`.
fn read_page(edit panel: Panel, first: Int, newest: Int) -> List<Text> {
  var line = panel.next_line()
  while not line.starts_with("events ") { line = panel.next_line() }
  if line != "events {page_size} oldest={oldest_kept(newest)} newest={newest}" {
    panic("a page began with {line}")
  }

  events = List.filled_by(page_size, _ => panel.next_line())
  for at, event in events {
    if not event.starts_with("{first + at} 2") { panic("event {first + at} is {event}") }
  }

  events
}

// Every bit sets and clears in turn this many times, which is more events than the history keeps.
const pass_count = 7
const newest_when_filled = opening_events + pass_count * fault_count

// Returns the oldest page that's left.
fn fill_history(rig: Rig) -> List<Text> {
  var panel = Panel(rig.port)
  for pass in 0..pass_count {
    send_every_register(rig, if pass % 2 == 0 { all_bits } else { "0x0" })
  }

  newest = newest_when_filled
  loop {
    panel.connection.add("history {newest}\n")
    panel.skip_to("events ")
    if panel.lines.line().starts_with("events 1 ") { break }
    _ = tasks.sleep(50ms)
  }

  panel.connection.add("history 1\nhistory\n")
  oldest_page = read_page(edit panel, oldest_kept(newest), newest)
  _ = read_page(edit panel, newest - page_size + 1, newest)
  oldest_page
}

fn keep_asking(connection: net.Conn) {
  requests = "history 1\n".repeat(10_000)
  loop {
    connection.add(requests) catch _ { return }
  }
}

fn keep_reading(connection: net.Conn) {
  var received = List<u8>()
  while Net.read(connection, edit received, 1 << 20) is :ok(_) { received.clear() }
}

// 200 panels ask for history without pause, and half of them never read. Register 0 clears
// meanwhile, and the logger has to be told. That takes about a twentieth of a second.
fn check_history_flood(rig: Rig) {
  var logger = Panel(rig.port)
  logger.skip_to("1 minor fan_slow active ")
  flooders = List.filled_by(200, _ => net.connect("127.0.0.1", rig.port))

  delay = tasks.cancel_when(
    () => {
      _ = tasks.sleep(2s)
      started_at = Clock.monotonic()
      rig.controller.add("0 0x0\n")
      logger.skip_to("1 minor fan_slow cleared ")
      Clock.monotonic() - started_at
    },
    () => _ = tasks.all(
      () => tasks.map(flooders, flooder => keep_asking(flooder)),
      () => tasks.map(flooders[..100], flooder => keep_reading(flooder)),
    ),
  )
  if delay > 2s {
    panic("a flood of requests for history hid a change for {delay}")
  }
}

fn check_full_history() {
  var rig = Rig("full", one_fault_map)
  oldest_page = fill_history(rig)
  check_history_flood(rig)
  rig.kill()
  rig.start_again()

  // Register 0's bits have cleared since, and the daemon has started again. Each of those events
  // pushed an old one out.
  added = word_size + 1
  newest = newest_when_filled + added
  var panel = Panel(rig.port)
  panel.connection.add("history 1\n")
  page = read_page(edit panel, oldest_kept(newest), newest)
  if page[..page_size - added] != oldest_page[added..] { panic("a restart changed the history") }
  rig.kill()
}

// ## Acknowledging the whole list

// Every bit sets and clears, and one request acknowledges them all. That takes about a tenth of a
// second.
fn check_one_ack_all(rig: Rig) {
  var logger = Panel(rig.port), panel = Panel(rig.port)
  for word in [all_bits, "0x0"] { send_every_register(rig, word) }
  logger.skip_to("{fault_count} critical unknown:255:63 cleared ")
  logger.skip_to("1 minor fan_slow cleared ")
  panel.skip_to("{fault_count} critical unknown:255:63 cleared ")

  started_at = Clock.monotonic()
  panel.connection.add("ack all {fault_count} ann\nhistory\n")
  panel.skip_to("ok all {fault_count}")
  delay = Clock.monotonic() - started_at
  if delay > 2s { panic("acknowledging the whole list took {delay}") }

  if not logger.next_line().starts_with("faults 0 ") { panic("the next list wasn't empty") }

  // Each fault was latched, cleared, acknowledged and unlatched.
  newest = opening_events + 4 * fault_count
  _ = read_page(edit panel, newest - page_size + 1, newest)
}

// With every bit but one latched again, 200 panels acknowledge the list up to each of its ids in
// turn. That bit sets meanwhile, and the logger has to be told. That takes under a second.
fn check_ack_all_flood(rig: Rig) {
  last_id = 2 * fault_count - 1
  var logger = Panel(rig.port)
  rig.controller.add("0 0xfffffffffffffffe\n")
  rig.controller.add(fill_registers(register_count - 1, from: 1))
  logger.skip_to("{last_id} critical unknown:255:63 active ")
  var flooders = List.filled_by(200, _ => Panel(rig.port))
  for edit flooder in flooders { flooder.skip_to("{last_id} critical ") }

  started_at = Clock.monotonic()
  flood = List.filled_by(8000, i => "ack all {fault_count + 1 + i} x\n").join("")
  for flooder in flooders { flooder.connection.add(flood) }
  rig.controller.add("0 {all_bits}\n")
  logger.skip_to("{last_id + 1} minor fan_slow active ")

  delay = Clock.monotonic() - started_at
  if delay > 5s {
    panic("a flood of requests for the whole list hid a fault for {delay}")
  }
}

fn check_whole_list() {
  rig = Rig("tripped", one_fault_map)
  check_one_ack_all(rig)
  check_ack_all_flood(rig)
  rig.kill()
}

// ## Stopping

const flap = "5 {all_bits}\n5 0x0\n"

// Starts a stopped daemon again, and expects it to have kept a fault for each bit of register 5,
// and the one that `0 0x2` sets.
fn check_kept(edit rig: Rig, was_clean: Bool) {
  rig.start_again()
  var panel = Panel(rig.port), has_stopped = false
  panel.skip_to("faults ")
  if not panel.lines.line().starts_with("faults {word_size + 1} ") { panic("a stop lost a fault") }

  panel.connection.add("history\n")
  panel.skip_to("events ")
  while not panel.next_line().ends_with(" started") {
    has_stopped = panel.lines.line().ends_with(" stopped")
  }

  if has_stopped != was_clean { panic("the history is wrong about the stop") }
  rig.kill()
}

// What's left of the burst takes about half a second to read.
fn check_stop_after_burst() {
  var rig = Rig("burst", one_fault_map)
  rig.controller.add(flap.repeat(200_000) + "0 0x2\n")
  rig.stop(is_clean: true)
  check_kept(edit rig, was_clean: true)
}

// The controller keeps sending `words`, with `gap` between, until the daemon hangs up.
fn check_stop_in_stream(words: Str, gap: Duration, is_clean: Bool) {
  var rig = Rig("stream-{is_clean}", one_fault_map)
  rig.controller.add("0 0x2\n")
  _ = tasks.all(
    () => {
      _ = tasks.sleep(1s)
      rig.stop(is_clean)
    },
    () => while tasks.sleep(gap) is :woke {
      rig.controller.add(words) catch _ { return }
    },
  )
  check_kept(edit rig, is_clean)
}

fn main() {
  check_full_list()
  check_endless_stream()
  check_full_history()
  check_whole_list()
  check_stop_after_burst()
  check_stop_in_stream(flap.repeat(100_000), gap: 0s, is_clean: false)
  check_stop_in_stream(flap, gap: 10ms, is_clean: true)
}
