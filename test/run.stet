// Tries the built daemon over real sockets, at its largest: every bit of every register latched,
// and as many subscribers as it allows. PROGRAM is its path, and PORT and the next port are free.
import exec
import io
import net
import settings
import streams { LineReader }
import tasks

const fault_count = 256 * 64

type Panel { connection: net.Conn, lines: LineReader }

fn Panel.new(port: net.Port) -> Panel {
  Panel { connection: net.connect("127.0.0.1", port), lines: LineReader.new(1024) }
}

fn Panel.next_line(edit self) -> Text {
  if not tasks.limit_waits(60s, () => @connection.next_line(edit @lines)) {
    panic("the daemon hung up")
  }

  @lines.line().utf8_lossy()
}

fn Panel.skip_to(edit self, prefix: Str) {
  while not @next_line().starts_with(prefix) {}
}

// Reads the full list, in which the named fault is last and the unknown ones are in latching order.
fn Panel.check_full_list(edit self, state: Str) {
  for id in 2..=fault_count {
    expected = "{id} critical unknown:{(id - 1) / 64}:{(id - 1) % 64} {state} "
    if not @next_line().starts_with(expected) { panic("fault {id} is wrong") }
  }

  if not @next_line().starts_with("1 minor fan_slow {state} ") { panic("fault 1 is wrong") }
}

fn start_daemon(port: net.Port, controller_port: net.Port, folder: Str = "data") -> exec.Child {
  program = Env.get("PROGRAM") else panic("PROGRAM isn't set")
  command = exec.any_program(program, [
    "--listen=127.0.0.1:{port}",
    "--controller=127.0.0.1:{controller_port}",
    "--map=map.json",
    "--data={folder}",
    "--silence=10m",
  ])
  :started(daemon) =
    exec.start(command, exec.Start { output: :pipe }) else panic("the daemon didn't start")
  if Exec.stream(daemon, :output)?.next() is none { panic("the daemon didn't listen") }
  daemon
}

fn send_every_register(controller_listener: net.Conn, word: Str) -> net.Conn {
  :ok(controller) = Net.accept(controller_listener) else panic("the daemon didn't dial")
  controller.add(List.filled_by(256, register => "{register} {word}\n").join(""))
  controller
}

// Every place but the logger's is taken by a panel that repeats an acknowledgment, as fast as it
// can. A bit clears meanwhile, and the logger has to be told. That takes well under a second.
fn check_flood(port: net.Port, controller: net.Conn) {
  fan_line = "{fault_count + 1} minor fan_slow"
  var logger = Panel(port)
  logger.skip_to("faults {fault_count} controller=up disk=ok")
  var flooders = List.filled_by(255, _ => Panel(port))
  for edit flooder in flooders { flooder.skip_to(fan_line) }

  started_at = Clock.monotonic()
  flood = "ack {fault_count} x\n".repeat(10_000)
  for flooder in flooders { flooder.connection.add(flood) }
  controller.add("0 0xfffffffffffffffe\n")
  logger.skip_to("{fan_line} cleared ")

  delay = Clock.monotonic() - started_at
  if delay > 5s { panic("a flood of requests hid a change for {delay}") }
}

// The controller sends as fast as the daemon will take it, for ten seconds, and sets one bit
// after two. The logger has to be told while that goes on, which takes about a tenth of a second.
fn check_endless_stream(port: net.Port, controller_listener: net.Conn) {
  controller = send_every_register(controller_listener, "0x0")
  var logger = Panel(port)
  words = "1 0x0\n".repeat(10_000)
  started_at = Clock.monotonic()
  while Clock.monotonic() - started_at < 2s { controller.add(words) }
  controller.add("0 0x1\n")

  (told_after, _) = tasks.all(
    () => {
      logger.skip_to("1 minor fan_slow active ")
      Clock.monotonic() - started_at
    },
    () => while Clock.monotonic() - started_at < 10s { controller.add(words) },
  )
  if told_after > 7s {
    panic("a controller that never paused hid a fault for {told_after - 2s}")
  }
}

fn main() {
  port = settings.port("PORT") else panic("PORT isn't set")
  controller_port = net.Port.of(port.number() + 1) else panic("PORT is too high")
  controller_listener = net.listen("127.0.0.1", controller_port)
  io.save("map.json", `[{"register": 0, "bit": 0, "name": "fan_slow", "severity": "minor"}]`)

  first_daemon = start_daemon(port, controller_port)
  var panels = List<Panel>()
  for _ in 0..256 { panels.push(Panel(port)) }
  _first_controller = send_every_register(controller_listener, "0xffffffffffffffff")
  for edit panel in panels {
    panel.skip_to("faults {fault_count} controller=up disk=ok")
    panel.check_full_list("active")
  }

  _ = exec.stop(first_daemon, :kill, 10s)
  daemon = start_daemon(port, controller_port)
  _leaked = List.filled_by(256, _ => Panel(port))  // These take every place, and never read.
  var panel = Panel(port)
  panel.skip_to("faults {fault_count} controller=down disk=ok")
  panel.check_full_list("active")

  _controller = send_every_register(controller_listener, "0x0")
  panel.connection.add(List.filled_by(fault_count, i => "ack {i + 1} ann\n").join(""))
  panel.skip_to("faults 0 controller=up disk=ok")

  if exec.stop(daemon, :term, 10s) is not :exited(0) { panic("the daemon didn't stop cleanly") }

  last_daemon = start_daemon(port, controller_port)
  check_flood(port, send_every_register(controller_listener, "0xffffffffffffffff"))
  _ = exec.stop(last_daemon, :kill, 10s)

  fresh_daemon = start_daemon(port, controller_port, "fresh")
  check_endless_stream(port, controller_listener)
  _ = take fresh_daemon
}
