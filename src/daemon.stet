// The event loop, which owns all of the daemon's state. Each round handles what has arrived, and
// then tells the subscribers.
import conns { Conns }
import net
import tasks
import ./subscribers { Subscribers }

// Whose connection it is.
pub type Peer = subscriber(Int)

const limits = conns.Limits {
  max_unsent_bytes: 64 << 10,
  max_connections: subscribers.max_subscribers,
  idle_timeout: forever,  // A healthy rig is quiet for days. TCP keepalive finds a dead subscriber.
  write_timeout: 60s,
}

// How long a shutdown waits for the subscribers to take what they've been sent.
const drain_timeout = 2s

pub type Daemon { listener: net.Conn, connections: Conns<Peer>, subscribers: Subscribers }

pub fn Daemon.new(take listener: net.Conn) -> Daemon {
  Daemon { listener, connections: Conns<Peer>.new(limits), subscribers: Subscribers() }
}

// Serves until the task is canceled.
pub fn Daemon.run(edit self) {
  while not tasks.is_canceled() { @run_round() }

  @drain()
}

fn Daemon.run_round(edit self) {
  @connections.wait_and_accept([@listener.id()])
  while @connections.next() is some(event) { @handle(event) }

  @subscribers.flush(edit @connections, "faults 0\n")
}

fn Daemon.handle(edit self, take event: conns.Event<Peer>) {
  match take event {
    :accepted(connection, _) => @subscribers.admit(edit @connections, connection)
    :data(:subscriber(number), bytes) => @subscribers.receive(number, bytes)
    :read_closed(:subscriber(number)) => @subscribers.dismiss(number)
    :closed(:subscriber(number), _) => @subscribers.forget(number)
    :writable(_) => {}  // The flush that ends this round sends what was held back.
  }
}

fn Daemon.drain(edit self) {
  @subscribers.close_all(edit @connections)
  tasks.uncanceled(drain_timeout, () => {
    while not @connections.is_empty() and tasks.may_wait() {
      @connections.wait()
      while @connections.next() is not none {}
    }
  })
}
