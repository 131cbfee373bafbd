// A daemon with the sample map, whose disk can be made slow by strace. The simulator can't stand in
// for this, since its whole clock stops while the log is in a call on a file. PORT and the next
// port have to be free.
import exec
import io
import net
import settings
import tasks
import time
import ./rig { Panel, start_daemon }

const sample_map: [u8] = embed "../registers.json"

pub const syncs = "fsync,fdatasync"
pub const writes = "pwrite64"

pub data Rig {
  port: net.Port,
  controller_port: net.Port,
  controller_listener: net.Conn,
  daemon: exec.Child,
  controller: net.Conn,
}

pub fn Rig.new(folder: Str) -> Rig {
  port = settings.port("PORT") else panic("PORT isn't set")
  controller_port = net.Port.of(port.number() + 1) else panic("PORT is too high")
  controller_listener = net.listen("127.0.0.1", controller_port)
  io.save("map.json", sample_map)
  daemon = start_daemon(port, controller_port, folder)
  :ok(controller) = Net.accept(controller_listener) else panic("the daemon didn't dial")
  Rig { port, controller_port, controller_listener, daemon, controller }
}

// Delays each of these system calls, until the result is stopped.
pub fn Rig.slow_down(self, calls: Str, delay: Duration) -> exec.Child {
  command = exec.any_program("strace", [
    "--follow-forks",
    "--quiet=all",
    "--output=/dev/null",
    "--attach={Exec.pid(@daemon)}",
    "--trace={calls}",
    "--inject={calls}:delay_enter={delay.ms()}ms",
  ])
  :started(tracer) = exec.start(command) else skip("strace isn't installed")
  if tasks.limit_waits(1s, () => Exec.wait(tracer)) is :exited(_) { skip("strace can't attach") }
  tracer
}

fn skip(reason: Str) -> never {
  path = Env.get("SKIP_FILE") else panic("{reason}")
  io.save("{path}", reason) catch e { panic("{e}") }
  tasks.quit(0)
}

// Returns the first list that a new panel gets once all is saved, after a kill and a restart.
pub fn Rig.saved_list_after_kill(self, folder: Str) -> List<Text> {
  _ = exec.stop(@daemon, :kill, 10s)
  restarted = start_daemon(@port, @controller_port, folder)
  faults = saved_list(@port)
  _ = exec.stop(restarted, :kill, 10s)
  faults
}

// Waits for a list that says `disk=ok`, and returns its faults.
pub fn saved_list(port: net.Port) -> List<Text> {
  var panel = Panel(port)
  loop {
    header = panel.next_line()
    if header.contains(" disk=ok ") and header.words().list() is ["faults", count, ..] {
      size = count.to_int() else panic("a list begins with its size")
      return List.filled_by(size, _ => panel.next_line())
    }
  }
}

// It searches what it's sent in bulk, so that it can keep up with many long lists.
pub type Logger { connection: net.Conn, unfinished_line: List<u8> = [], header: Text = "" }

pub fn Logger.new(port: net.Port) -> Logger {
  Logger { connection: net.connect("127.0.0.1", port) }
}

// Reads until a line has `text`, and returns that line, or none once the time is up.
pub fn Logger.find(edit self, text: Str, limit: Duration) -> Text? {
  tasks.limit_waits(limit, () => {
    while Net.read(@connection, edit @unfinished_line, 1 << 20) is :ok(_) {
      end = @unfinished_line.find_last('\n') else continue
      lines = @unfinished_line[..=end].utf8_lossy()
      @unfinished_line.remove_range(0, end + 1)
      (before, after) = lines.cut_text(text)
      for piece in before.split_text("faults ").list()[1..] { @header = piece.cut('\n').0 }
      if after is some(rest) { return some(text + rest.cut('\n').0) }
    }

    none
  })
}

// Sends `word`, and expects the named fault within a second, with its true time. The disk has to be
// too slow to have saved it.
pub fn Logger.expect_unsaved(edit self, controller: net.Conn, word: Str, name: Str) {
  sent_at = Clock.now()
  controller.add(word)
  line = @find(" {name} ", 1s) else panic("{name} wasn't listed within a second")
  latched_at = time.parse(line.last_bytes(27)) else panic("a fault ends with its time")
  if latched_at - sent_at > 1s { panic("{name} has the wrong time") }
  if not @header.contains(" disk=failing ") { panic("{name} came with {@header}") }
}

// Bit 1 of register 0 changes 20 times a second, and each second another bit of register 255 sets.
pub fn check_new_faults(folder: Str, calls: Str, delay: Duration, is_full: Bool, seconds: Int) {
  rig = Rig(folder)
  var logger = Logger(rig.port)
  if is_full {
    rig.controller.add(List.filled_by(253, i => "{i + 2} 0xffffffffffffffff\n").join(""))
    if logger.find("16192 critical unknown:254:63 ", 30s) is none { panic("they weren't saved") }
  }

  tracer = rig.slow_down(calls, delay)
  tasks.cancel_when(
    () => for bit in 0..seconds {
      next_at = Clock.monotonic() + 1s
      word = "255 0x{((1 << (bit + 1)) - 1).hex(1)}\n"
      logger.expect_unsaved(rig.controller, word, "unknown:255:{bit}")
      _ = logger.find("nothing", next_at - Clock.monotonic())
    },
    () => flap(rig.controller, "0 0x2\n", "0 0x0\n"),
  )

  _ = exec.stop(tracer, :term, 10s)
  faults = saved_list(rig.port)
  if faults.size != seconds + (if is_full { 16193 } else { 1 }) { panic("a fault is missing") }
  if rig.saved_list_after_kill(folder) != faults { panic("a restart changed the list") }
}

pub fn flap(controller: net.Conn, set: Str, clear: Str) {
  var is_set = false
  while tasks.sleep(50ms) is :woke {
    is_set = not is_set
    controller.add(if is_set { set } else { clear }) catch _ { return }
  }
}
