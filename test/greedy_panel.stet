// A panel's own requests don't keep a fault from it. Real sockets hold megabytes, which the
// simulator's don't.
import net
import tasks
import ./rig { Logger, Rig }
import ./words { fill_registers }

// Their list is more than the daemon queues for one connection.
const register_count = 20
const fault_count = register_count * 64

// A panel asks for the faults' detail much faster than it reads, at 1 MB a second.
fn main() {
  rig = Rig("greedy")
  var logger = Logger(rig.port)
  rig.controller.add(fill_registers(register_count))
  if logger.find("{fault_count} critical ", 30s) is none { panic("they weren't saved") }

  panel = net.connect("127.0.0.1", rig.port)
  requests = List.filled_by(fault_count, i => "detail {i + 1}\n").join("")
  tasks.cancel_when(
    () => {
      _ = read_slowly(panel, 1s)
      rig.controller.add("0 0x2\n")
      if not read_slowly(panel, 10s) { panic("a panel's own requests hid a fault from it") }
    },
    () => loop {
      panel.add(requests) catch _ { return }
    },
  )
}

// Returns whether `overtemperature` came in that time.
fn read_slowly(panel: net.Conn, limit: Duration) -> Bool {
  started_at = Clock.monotonic()
  var received = List<u8>()
  while Clock.monotonic() - started_at < limit {
    :ok(_) = Net.read(panel, edit received, 10_000) else panic("the daemon hung up")
    if received.last_items(11_000).contains("overtemperature") { return true }
    _ = tasks.sleep(started_at + 1us * received.size - Clock.monotonic())
  }

  false
}
