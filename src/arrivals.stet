// What's read from the connections during a save, and held until the loop can act on it.
import conns { Conns }
import tasks
import ./peers { Peer }
import ./times { Instant }

// Once this much of the controller's stream is held, the rest waits in its socket.
const max_held_bytes = 32 << 10

pub data Arrival { event: conns.Event<Peer>, read_at: Instant }

pub fn Arrival.controller_bytes(self) -> Int {
  if @event is :data(:controller, bytes) { bytes.size } else { 0 }
}

pub type Held { arrivals: List<Arrival> = [] }

pub fn Held.new() -> Held { Held {} }

// Keeps the connections moving until the task is canceled, so that a slow disk neither delays the
// lists that are on their way nor makes a word's time late. Nothing is acted on, since the list
// that follows a save has to be the one that was saved.
//
// It pauses each peer that has sent enough, so nobody can make it hold much more than one read.
pub fn Held.keep_reading(edit self, edit connections: Conns<Peer>) {
  var size = @arrivals.sum(arrival => arrival.controller_bytes())
  while tasks.may_wait() {
    connections.wait()
    read_at = Instant.now()
    while connections.next() is some(event) {
      arrival = Arrival { event, read_at }
      size += arrival.controller_bytes()
      if arrival.event is :data(peer, _) and (peer is :subscriber(_) or size >= max_held_bytes) {
        connections.pause(peer, true)
      }

      @arrivals.push(arrival)
    }
  }
}

// How long ago the oldest arrival was read, or none if nothing is held.
pub fn Held.age(self) -> Duration? {
  oldest = try @arrivals.first()
  Clock.monotonic() - oldest.read_at.monotonic
}

pub fn Held.take_all(edit self) -> List<Arrival> { replace(edit @arrivals, []) }
