// Latches the faults in a controller's status registers, and serves them to panels and loggers.
// README.md describes the protocols.
import cli
import cores
import error
import logging
import net
import serving
import settings
import system
import tasks
import ./controller { Controller }
import ./daemon { Daemon }
import ./disk_thread
import ./mailbox
import ./records { Restored }
import ./register_map { Definition, RegisterMap }

// How long a stop waits for a slow disk to take what's left. One that has hung mustn't prevent it.
const close_patience = 20s

data Options is cli.Cli {
  listen: net.Address,        // where panels and loggers connect
  controller: settings.Peer,  // where the controller streams its registers
  map: cli.File,              // the register map, in JSON
  data: cli.File,             // the folder that keeps the latches and the history
  silence: Duration = 10s,    // how long the controller may go without sending a word
}

fn load_map(file: cli.File) -> RegisterMap {
  definitions = settings.json_file<List<Definition>>(file.path())
  RegisterMap(definitions) catch e { fail settings.invalid("--map", "{e}") }
}

// Serves until a signal arrives, and returns whether the stop was clean.
fn serve(options: Options, take map: RegisterMap, take restored: Restored) -> Bool {
  _serving = serving.begin()
  listener = net.listen(options.listen.host, options.listen.port)
  port = LocalPort.of_conn(listener) else panic("a TCP listener has a port")
  Console.line("listening on {options.listen.line_with_port(port)}")

  var running = Daemon(listener, map, Controller(options.silence, map.registers()), restored)
  tasks.cancel_when(() => running.run(options.controller), () => _ = Signal.wait_for_term())
}

fn run_daemon(options: Options, map: RegisterMap) {
  restored = mailbox.wait_for_restored() else return
  is_clean = serve(options, map, restored)
  if not mailbox.close(close_patience) {
    // Returning would wait for the disk's thread.
    logging.error("stopped without waiting any longer for the disk")
    tasks.quit(if is_clean { 0 } else { 1 })
  }

  if not is_clean { fail error.other("stopped with changes that weren't saved") }
}

fn main() {
  system.private_file_modes()
  options = cli.read<Options>("fault-latch")
  if options.silence <= 0s { fail settings.invalid("--silence", "must be more than 0s") }
  map = load_map(options.map)

  with mailbox.Handover = mailbox.Mailbox() {
    cores.each(2, core => {
      if core == 0 { run_daemon(options, map) } else { disk_thread.run(options.data.path()) }
    })
  }
}
