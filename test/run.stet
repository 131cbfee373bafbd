// Tries the built daemon over real sockets. PROGRAM is its path, and PORT is a free port.
import exec
import io
import net
import settings

fn main() {
  program = Env.get("PROGRAM") else panic("PROGRAM isn't set")
  port = settings.port("PORT") else panic("PORT isn't set")
  io.save("map.json", "[]")
  command = exec.any_program(program, [
    "--listen",
    "127.0.0.1:{port}",
    "--controller",
    "127.0.0.1:{port.number() + 1}",
    "--map",
    "map.json",
    "--data",
    "data",
  ])
  :started(daemon) = exec.start(command, exec.Start { output: :pipe, error: :inherit })
    else panic("the daemon didn't start")
  if Exec.stream(daemon, :output)?.next() is none { panic("the daemon didn't start") }

  panel = net.connect("127.0.0.1", port)
  if not (panel.next() else []).starts_with("faults 0") { panic("no list was sent") }
  if exec.stop(daemon, :term, 10s) is not :exited(0) { panic("the daemon didn't stop cleanly") }
}
