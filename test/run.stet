// Tries the built daemon over real sockets, at its largest: every bit of every register latched,
// a full history, and as many subscribers as it allows. PROGRAM is its path, and PORT and the next
// two ports are free.
import exec
import io
import net
import settings
import tasks
import ./rig { Panel, start_daemon }

const fault_count = 256 * 64

// Reads the full list, in which the named fault is last and the unknown ones are in latching order.
fn check_full_list(edit panel: Panel, state: Str) {
  for id in 2..=fault_count {
    expected = "{id} critical unknown:{(id - 1) / 64}:{(id - 1) % 64} {state} "
    if not panel.next_line().starts_with(expected) { panic("fault {id} is wrong") }
  }

  if not panel.next_line().starts_with("1 minor fan_slow {state} ") { panic("fault 1 is wrong") }
}

fn send_every_register(controller_listener: net.Conn, word: Str) -> net.Conn {
  :ok(controller) = Net.accept(controller_listener) else panic("the daemon didn't dial")
  controller.add(List.filled_by(256, register => "{register} {word}\n").join(""))
  controller
}

// Every place but the logger's is taken by a panel that repeats an acknowledgment, as fast as it
// can. A bit clears meanwhile, and the logger has to be told. That takes well under a second.
fn check_flood(port: net.Port, controller: net.Conn) {
  fan_line = "{fault_count + 1} minor fan_slow"
  var logger = Panel(port)
  logger.skip_to("faults {fault_count} controller=up disk=ok")
  var flooders = List.filled_by(255, _ => Panel(port))
  for edit flooder in flooders { flooder.skip_to(fan_line) }

  started_at = Clock.monotonic()
  flood = "ack {fault_count} x\n".repeat(10_000)
  for flooder in flooders { flooder.connection.add(flood) }
  controller.add("0 0xfffffffffffffffe\n")
  logger.skip_to("{fan_line} cleared ")

  delay = Clock.monotonic() - started_at
  if delay > 5s { panic("a flood of requests hid a change for {delay}") }
}

// The controller sends as fast as the daemon will take it, for ten seconds, and sets one bit
// after two. The logger has to be told while that goes on, which takes about a tenth of a second.
fn check_endless_stream(port: net.Port, controller_listener: net.Conn) {
  controller = send_every_register(controller_listener, "0x0")
  var logger = Panel(port)
  words = "1 0x0\n".repeat(10_000)
  started_at = Clock.monotonic()
  while Clock.monotonic() - started_at < 2s { controller.add(words) }
  controller.add("0 0x1\n")

  (told_after, _) = tasks.all(
    () => {
      logger.skip_to("1 minor fan_slow active ")
      Clock.monotonic() - started_at
    },
    () => while Clock.monotonic() - started_at < 10s { controller.add(words) },
  )
  if told_after > 7s {
    panic("a controller that never paused hid a fault for {told_after - 2s}")
  }
}

// Returns the events of the next page, which has to have this header and go on from `first`.
fn read_page(edit panel: Panel, header: Str, first: Int) -> List<Text> {
  var line = panel.next_line()
  while not line.starts_with("events ") { line = panel.next_line() }
  if line != header { panic("a page began with {line}") }

  events = List.filled_by(1000, _ => panel.next_line())
  for at, event in events {
    if not event.starts_with("{first + at} 2") { panic("event {first + at} is {event}") }
  }

  events
}

const full_header = "events 1000 oldest=14691 newest=114690"

// Sets every bit four times, and clears it three times, which is more than the history keeps.
// Returns the controller's connection, and the oldest events that are left.
fn fill_history(port: net.Port, controller_listener: net.Conn) -> (net.Conn, List<Text>) {
  var panel = Panel(port)
  controller = send_every_register(controller_listener, "0xffffffffffffffff")
  for pass in 0..6 {
    word = if pass % 2 == 0 { "0x0" } else { "0xffffffffffffffff" }
    controller.add(List.filled_by(256, register => "{register} {word}\n").join(""))
  }

  loop {
    panel.connection.add("history 114690\n")
    panel.skip_to("events ")
    if panel.lines.line().starts_with("events 1 ") { break }
    _ = tasks.sleep(50ms)
  }

  panel.connection.add("history 1\nhistory\n")
  oldest = read_page(edit panel, full_header, 14691)
  _ = read_page(edit panel, full_header, 113691)
  (controller, oldest)
}

fn keep_asking(connection: net.Conn) {
  requests = "history 1\n".repeat(10_000)
  loop {
    connection.add(requests) catch _ { return }
  }
}

fn keep_reading(connection: net.Conn) {
  var received = List<u8>()
  while Net.read(connection, edit received, 1 << 20) is :ok(_) { received.clear() }
}

// 200 panels ask for history without pause, and half of them never read. A bit clears meanwhile,
// and the logger has to be told. That takes about a twentieth of a second.
fn check_history_flood(port: net.Port, controller: net.Conn) {
  var logger = Panel(port)
  logger.skip_to("1 minor fan_slow active ")
  flooders = List.filled_by(200, _ => net.connect("127.0.0.1", port))

  delay = tasks.cancel_when(
    () => {
      _ = tasks.sleep(2s)
      started_at = Clock.monotonic()
      controller.add("0 0x0\n")
      logger.skip_to("1 minor fan_slow cleared ")
      Clock.monotonic() - started_at
    },
    () => _ = tasks.all(
      () => tasks.map(flooders, flooder => keep_asking(flooder)),
      () => tasks.map(flooders[..100], flooder => keep_reading(flooder)),
    ),
  )
  if delay > 2s {
    panic("a flood of requests for history hid a change for {delay}")
  }
}

fn check_full_history(port: net.Port, controller_port: net.Port, controller_listener: net.Conn) {
  daemon = start_daemon(port, controller_port, "full")
  (controller, oldest) = fill_history(port, controller_listener)
  check_history_flood(port, controller)
  _ = exec.stop(daemon, :kill, 10s)

  // Register 0's 64 bits have cleared since, and the daemon has started again.
  restarted = start_daemon(port, controller_port, "full")
  var panel = Panel(port)
  panel.connection.add("history 1\n")
  kept = read_page(edit panel, "events 1000 oldest=14756 newest=114755", 14756)
  if kept[..935] != oldest[65..] { panic("a restart changed the history") }
  _ = exec.stop(restarted, :kill, 10s)
}

// Every bit sets and clears, and one request acknowledges them all. That takes about a tenth of a
// second. Returns the controller's connection.
fn check_whole_list(port: net.Port, controller_listener: net.Conn) -> net.Conn {
  var logger = Panel(port), panel = Panel(port)
  controller = send_every_register(controller_listener, "0xffffffffffffffff")
  controller.add(List.filled_by(256, register => "{register} 0x0\n").join(""))
  logger.skip_to("{fault_count} critical unknown:255:63 cleared ")
  logger.skip_to("1 minor fan_slow cleared ")
  panel.skip_to("{fault_count} critical unknown:255:63 cleared ")

  started_at = Clock.monotonic()
  panel.connection.add("ack all {fault_count} ann\nhistory\n")
  panel.skip_to("ok all {fault_count}")
  delay = Clock.monotonic() - started_at
  if delay > 2s { panic("acknowledging the whole list took {delay}") }

  if not logger.next_line().starts_with("faults 0 ") { panic("the next list wasn't empty") }
  _ = read_page(edit panel, "events 1000 oldest=1 newest=65538", 64539)
  controller
}

// With every bit latched again, 200 panels acknowledge the list up to each of its ids in turn. A
// bit sets meanwhile, and the logger has to be told. That takes under a second.
fn check_whole_list_flood(port: net.Port, controller: net.Conn) {
  last_id = 2 * fault_count - 1
  var logger = Panel(port)
  controller.add("0 0xfffffffffffffffe\n")
  controller.add(List.filled_by(255, i => "{i + 1} 0xffffffffffffffff\n").join(""))
  logger.skip_to("{last_id} critical unknown:255:63 active ")
  var flooders = List.filled_by(200, _ => Panel(port))
  for edit flooder in flooders { flooder.skip_to("{last_id} critical ") }

  started_at = Clock.monotonic()
  flood = List.filled_by(8000, i => "ack all {fault_count + 1 + i} x\n").join("")
  for flooder in flooders { flooder.connection.add(flood) }
  controller.add("0 0xffffffffffffffff\n")
  logger.skip_to("{last_id + 1} minor fan_slow active ")

  delay = Clock.monotonic() - started_at
  if delay > 5s {
    panic("a flood of requests for the whole list hid a fault for {delay}")
  }
}

const pair = "5 0xffffffffffffffff\n5 0x0\n"

fn start_connected(
  port: net.Port,
  controller_port: net.Port,
  folder: Str,
) -> (exec.Child, net.Conn) {
  controller_listener = net.listen("127.0.0.1", controller_port)
  daemon = start_daemon(port, controller_port, folder)
  :ok(controller) = Net.accept(controller_listener) else panic("the daemon didn't dial")
  (daemon, controller)
}

// Sends SIGTERM, and expects the daemon to have kept register 5's 64 faults and the one that
// `0 0x2` sets.
fn check_stop(
  daemon: exec.Child,
  port: net.Port,
  controller_port: net.Port,
  folder: Str,
  is_clean: Bool,
) {
  :exited(code) = exec.stop(daemon, :term, 10s) else panic("the daemon didn't exit in time")
  if code != (if is_clean { 0 } else { 1 }) { panic("the daemon's exit code was wrong") }

  restarted = start_daemon(port, controller_port, folder)
  var panel = Panel(port), has_stopped = false
  panel.skip_to("faults ")
  if not panel.lines.line().starts_with("faults 65 ") { panic("a stop lost a fault") }

  panel.connection.add("history\n")
  panel.skip_to("events ")
  while not panel.next_line().ends_with(" started") {
    has_stopped = panel.lines.line().ends_with(" stopped")
  }

  if has_stopped != is_clean { panic("the history is wrong about the stop") }
  _ = exec.stop(restarted, :kill, 10s)
}

// What's left of the burst takes about half a second to read.
fn check_stop_after_burst(port: net.Port, controller_port: net.Port) {
  (daemon, controller) = start_connected(port, controller_port, "burst")
  controller.add(pair.repeat(200_000) + "0 0x2\n")
  check_stop(daemon, port, controller_port, "burst", is_clean: true)
}

// The controller keeps sending `words`, with `gap` between, until the daemon hangs up.
fn check_stop_in_stream(
  port: net.Port,
  controller_port: net.Port,
  words: Str,
  gap: Duration,
  is_clean: Bool,
) {
  folder = "stream-{is_clean}"
  (daemon, controller) = start_connected(port, controller_port, folder)
  controller.add("0 0x2\n")
  _ = tasks.all(
    () => {
      _ = tasks.sleep(1s)
      check_stop(daemon, port, controller_port, folder, is_clean)
    },
    () => while tasks.sleep(gap) is :woke {
      controller.add(words) catch _ { return }
    },
  )
}

fn main() {
  port = settings.port("PORT") else panic("PORT isn't set")
  controller_port = net.Port.of(port.number() + 1) else panic("PORT is too high")
  controller_listener = net.listen("127.0.0.1", controller_port)
  io.save("map.json", `[{"register": 0, "bit": 0, "name": "fan_slow", "severity": "minor"}]`)

  first_daemon = start_daemon(port, controller_port)
  var panels = List<Panel>()
  for _ in 0..256 { panels.push(Panel(port)) }
  _first_controller = send_every_register(controller_listener, "0xffffffffffffffff")
  for edit panel in panels {
    panel.skip_to("faults {fault_count} controller=up disk=ok")
    check_full_list(edit panel, "active")
  }

  _ = exec.stop(first_daemon, :kill, 10s)
  daemon = start_daemon(port, controller_port)
  _leaked = List.filled_by(256, _ => Panel(port))  // These take every place, and never read.
  var panel = Panel(port)
  panel.skip_to("faults {fault_count} controller=down disk=ok")
  check_full_list(edit panel, "active")

  _controller = send_every_register(controller_listener, "0x0")
  panel.connection.add(List.filled_by(fault_count, i => "ack {i + 1} ann\n").join(""))
  panel.skip_to("faults 0 controller=up disk=ok")

  if exec.stop(daemon, :term, 10s) is not :exited(0) { panic("the daemon didn't stop cleanly") }

  last_daemon = start_daemon(port, controller_port)
  check_flood(port, send_every_register(controller_listener, "0xffffffffffffffff"))
  _ = exec.stop(last_daemon, :kill, 10s)

  fresh_daemon = start_daemon(port, controller_port, "fresh")
  check_endless_stream(port, controller_listener)
  _ = exec.stop(fresh_daemon, :kill, 10s)

  tripped_daemon = start_daemon(port, controller_port, "tripped")
  check_whole_list_flood(port, check_whole_list(port, controller_listener))
  _ = exec.stop(tripped_daemon, :kill, 10s)

  check_full_history(port, controller_port, controller_listener)

  other_port = net.Port.of(port.number() + 2) else panic("PORT is too high")
  check_stop_after_burst(port, other_port)
  check_stop_in_stream(port, other_port, pair.repeat(100_000), gap: 0s, is_clean: false)
  check_stop_in_stream(port, other_port, pair, gap: 10ms, is_clean: true)
}
