// What the scripts share, to drive the built daemon. PROGRAM is its path, and PORT and the next
// port have to be free.
import exec
import io
import net
import settings
import streams { LineReader }
import tasks

const sample_map: Str = embed "../registers.json"

// ## The daemon and its controller

// A running daemon, and the controller's end of its connection.
pub type Rig {
  pub readonly port: net.Port,
  pub readonly daemon: exec.Child,
  pub readonly controller: net.Conn,
  controller_listener: net.Conn,
  arguments: List<Text>,
}

pub fn Rig.new(folder: Str, map: Str = sample_map) -> Rig {
  port = settings.port("PORT") else panic("PORT isn't set")
  controller_port = net.Port.of(port.number() + 1) else panic("PORT is too high")
  controller_listener = net.listen("127.0.0.1", controller_port)
  io.save("map.json", map)
  arguments: List<Text> = [
    "--listen=127.0.0.1:{port}",
    "--controller=127.0.0.1:{controller_port}",
    "--map=map.json",
    "--data={folder}",
    "--silence=10m",
  ]
  (daemon, controller) = start_daemon(arguments, controller_listener)
  Rig { port, daemon, controller, controller_listener, arguments }
}

// Returns the daemon, and the connection that it makes to the controller.
fn start_daemon(arguments: [Text], controller_listener: net.Conn) -> (exec.Child, net.Conn) {
  program = Env.get("PROGRAM") else panic("PROGRAM isn't set")
  :started(daemon) = exec.start(exec.any_program(program, arguments), exec.Start { output: :pipe })
    else panic("the daemon didn't start")
  if Exec.stream(daemon, :output)?.next() is none { panic("the daemon didn't listen") }
  :ok(controller) = Net.accept(controller_listener) else panic("the daemon didn't dial")
  (daemon, controller)
}

// Starts the daemon on the same data, once it has been killed or stopped.
pub fn Rig.start_again(edit self) {
  (@daemon, @controller) = start_daemon(@arguments, @controller_listener)
}

pub fn Rig.kill(self) { _ = exec.stop(@daemon, :kill, 10s) }

// Sends SIGTERM, and expects the exit code to say whether the stop was clean.
pub fn Rig.stop(self, is_clean: Bool) {
  :exited(code) = exec.stop(@daemon, :term, 10s) else panic("the daemon didn't exit in time")
  if code != (if is_clean { 0 } else { 1 }) { panic("the daemon's exit code was wrong") }
}

// ## Subscribers

// It reads a line at a time.
pub data Panel { connection: net.Conn, lines: LineReader }

pub fn Panel.new(port: net.Port) -> Panel {
  Panel { connection: net.connect("127.0.0.1", port), lines: LineReader.new(1024) }
}

pub fn Panel.next_line(edit self) -> Text {
  if not tasks.limit_waits(60s, () => @connection.next_line(edit @lines)) {
    panic("the daemon hung up")
  }

  @lines.line().utf8_lossy()
}

pub fn Panel.skip_to(edit self, prefix: Str) {
  while not @next_line().starts_with(prefix) {}
}

// It searches what it's sent in bulk, so that it can keep up with many long lists.
pub type Logger {
  connection: net.Conn,
  unfinished_line: List<u8> = [],
  pub readonly header: Text = "",  // of the list that `find` has got to
}

pub fn Logger.new(port: net.Port) -> Logger {
  Logger { connection: net.connect("127.0.0.1", port) }
}

// Reads until a line has `text`, and returns the line from there on, or none once the time is up.
pub fn Logger.find(edit self, text: Str, limit: Duration) -> Text? {
  tasks.limit_waits(limit, () => {
    while @next_lines() is some(lines) {
      (before, after) = lines.cut_text(text)
      for piece in before.split_text("faults ").list()[1..] { @header = piece.cut('\n').0 }
      if after is some(rest) { return some(text + rest.cut('\n').0) }
    }

    none
  })
}

// Waits, and goes on reading meanwhile so that it doesn't fall behind.
pub fn Logger.read_for(edit self, duration: Duration) {
  tasks.limit_waits(duration, () => {
    while @next_lines() is not none {}
  })
}

// Returns one or more whole lines, or none if the connection or the task's time ends first.
fn Logger.next_lines(edit self) -> Text? {
  while Net.read(@connection, edit @unfinished_line, 1 << 20) is :ok(_) {
    end = @unfinished_line.find_last('\n') else continue
    lines = @unfinished_line[..=end].utf8_lossy()
    @unfinished_line.remove_range(0, end + 1)
    return lines
  }

  none
}
