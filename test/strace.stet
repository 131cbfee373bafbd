// Checks of the built daemon on a disk that strace makes slow. The simulator can't stand in for
// this, since its whole clock stops during a call on a file.
import exec
import io
import net
import tasks
import time
import ./rig { Logger, Panel, Rig }
import ./words { fill_registers }

pub const syncs = "fsync,fdatasync"
pub const writes = "pwrite64"

// Delays each of these system calls, until the result is stopped.
pub fn slow_down(rig: Rig, calls: Str, delay: Duration) -> exec.Child {
  command = exec.any_program("strace", [
    "--follow-forks",
    "--quiet=all",
    "--output=/dev/null",
    "--attach={Exec.pid(rig.daemon)}",
    "--trace={calls}",
    "--inject={calls}:delay_enter={delay.ms()}ms",
  ])
  :started(tracer) = exec.start(command) else skip("strace isn't installed")
  if tasks.limit_waits(1s, () => Exec.wait(tracer)) is :exited(_) { skip("strace can't attach") }
  tracer
}

fn skip(reason: Str) -> never {
  path = Env.get("SKIP_FILE") else panic("{reason}")
  io.save("{path}", reason) catch e { panic("{e}") }
  tasks.quit(0)
}

// Waits for a list that says `disk=ok`, and returns its faults.
fn saved_list(port: net.Port) -> List<Text> {
  var panel = Panel(port)
  loop {
    header = panel.next_line()
    if header.contains(" disk=ok ") and header.words().list() is ["faults", count, ..] {
      size = count.to_int() else panic("a list begins with its size")
      return List.filled_by(size, _ => panel.next_line())
    }
  }
}

// Sends `word`, and expects the named fault within a second, with its true time. The disk has to be
// too slow to have saved it.
pub fn expect_unsaved(edit logger: Logger, controller: net.Conn, word: Str, name: Str) {
  sent_at = Clock.now()
  controller.add(word)
  line = logger.find(" {name} ", 1s) else panic("{name} wasn't listed within a second")
  latched_at = time.parse(line.last_bytes(27)) else panic("a fault ends with its time")
  if latched_at - sent_at > 1s { panic("{name} has the wrong time") }
  if not logger.header.contains(" disk=failing ") { panic("{name} came with {logger.header}") }
}

// A full list has every bit of registers 2 to 254.
const registers_to_fill = 253

// Bit 1 of register 0 changes 20 times a second, and each second another bit of register 255 sets.
pub fn check_new_faults(folder: Str, calls: Str, delay: Duration, is_full: Bool, seconds: Int) {
  var rig = Rig(folder)
  var logger = Logger(rig.port)
  filled_count = if is_full { registers_to_fill * 64 } else { 0 }
  if is_full {
    rig.controller.add(fill_registers(registers_to_fill))
    if logger.find("{filled_count} critical unknown:254:63 ", 30s) is none {
      panic("they weren't saved")
    }
  }

  tracer = slow_down(rig, calls, delay)
  tasks.cancel_when(
    () => for bit in 0..seconds {
      next_at = Clock.monotonic() + 1s
      word = "255 0x{((1 << (bit + 1)) - 1).hex(1)}\n"
      expect_unsaved(edit logger, rig.controller, word, "unknown:255:{bit}")
      logger.read_for(next_at - Clock.monotonic())
    },
    () => flap(rig.controller, "0 0x2\n", "0 0x0\n"),
  )

  _ = exec.stop(tracer, :term, 10s)
  faults = saved_list(rig.port)
  if faults.size != filled_count + 1 + seconds { panic("a fault is missing") }

  rig.kill()
  rig.start_again()
  if saved_list(rig.port) != faults { panic("a restart changed the list") }
  rig.kill()
}

fn flap(controller: net.Conn, set: Str, clear: Str) {
  var is_set = false
  while tasks.sleep(50ms) is :woke {
    is_set = not is_set
    controller.add(if is_set { set } else { clear }) catch _ { return }
  }
}
