// What the scripts share, to drive the built daemon. PROGRAM is its path.
import exec
import net
import streams { LineReader }
import tasks

pub data Panel { connection: net.Conn, lines: LineReader }

pub fn Panel.new(port: net.Port) -> Panel {
  Panel { connection: net.connect("127.0.0.1", port), lines: LineReader.new(1024) }
}

pub fn Panel.next_line(edit self) -> Text {
  if not tasks.limit_waits(60s, () => @connection.next_line(edit @lines)) {
    panic("the daemon hung up")
  }

  @lines.line().utf8_lossy()
}

pub fn Panel.skip_to(edit self, prefix: Str) {
  while not @next_line().starts_with(prefix) {}
}

pub fn start_daemon(port: net.Port, controller_port: net.Port, folder: Str = "data") -> exec.Child {
  program = Env.get("PROGRAM") else panic("PROGRAM isn't set")
  command = exec.any_program(program, [
    "--listen=127.0.0.1:{port}",
    "--controller=127.0.0.1:{controller_port}",
    "--map=map.json",
    "--data={folder}",
    "--silence=10m",
  ])
  :started(daemon) =
    exec.start(command, exec.Start { output: :pipe }) else panic("the daemon didn't start")
  if Exec.stream(daemon, :output)?.next() is none { panic("the daemon didn't listen") }
  daemon
}
