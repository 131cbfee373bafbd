// Latches the faults in a controller's status registers, and serves them to panels and loggers.
// README.md describes the protocols.
import cli
import error
import net
import serving
import settings
import sockets
import system
import tasks
import server/wal
import ./controller { Controller }
import ./daemon { Daemon }
import ./journal
import ./latches { Latches }
import ./register_map { Definition, RegisterMap }

const shutdown_timeout = 10s

data Options is cli.Cli {
  listen: net.Address,        // where panels and loggers connect
  controller: settings.Peer,  // where the controller streams its registers
  map: cli.File,              // the register map, in JSON
  data: cli.File,             // the folder that keeps the latches and the history
  silence: Duration = 10s,    // how long the controller may go without sending a word
}

fn load_map(file: cli.File) -> RegisterMap {
  definitions = settings.json_file<List<Definition>>(file.path())
  RegisterMap(definitions) catch e { fail settings.invalid("--map", "{e}") }
}

// Serves until a signal arrives, and returns whether every change has been saved.
fn serve(options: Options, take map: RegisterMap, take restored: Latches) -> Bool {
  _serving = serving.begin()
  (is_saved, _) = sockets.until_signal([:term, :int], shutdown_timeout, () => {
    listener = net.listen(options.listen.host, options.listen.port)
    port = LocalPort.of_conn(listener) else panic("a TCP listener has a port")
    Console.line("listening on {options.listen.line_with_port(port)}")

    var running = Daemon(listener, map, Controller(options.silence), restored)
    running.run(options.controller)
  })

  is_saved
}

fn main() {
  system.private_file_modes()
  options = cli.read<Options>("fault-latch")
  if options.silence <= 0s { fail settings.invalid("--silence", "must be more than 0s") }
  map = load_map(options.map)

  (writer, contents, restored) = journal.open(options.data.path())
  with wal.Wal = take writer, journal.Written = take contents {
    // The signal doesn't cancel the writer, which is needed for the last save.
    is_saved = tasks.cancel_when(() => serve(options, map, restored), journal.run_writer)
    if not is_saved { fail error.other("stopped with changes that weren't saved") }
  }
}
