// Latches the faults in a controller's status registers, and serves them to panels and loggers.
// README.md describes the protocols.
import cli
import net
import serving
import sockets
import system
import ./daemon { Daemon }

const shutdown_timeout = 10s

data Options is cli.Cli {
  listen: net.Address,  // where panels and loggers connect
}

fn main() {
  system.private_file_modes()
  options = cli.read<Options>("fault-latch")

  _serving = serving.begin()
  _ = sockets.until_signal([:term, :int], shutdown_timeout, () => {
    listener = net.listen(options.listen.host, options.listen.port)
    port = LocalPort.of_conn(listener) else panic("a TCP listener has a port")
    Console.line("listening on {options.listen.line_with_port(port)}")

    var running = Daemon(listener)
    running.run()
  })
}
