// The panels and loggers that are connected, and what each has yet to be sent.
import conns { Conns }
import logging
import net
import streams { LineReader }
import ./daemon { Peer }
import ./places { Place }
import ./protocol { Reply, Request }

pub const max_subscribers = 256

// A subscriber that's leaving is still sent what it's owed, and then it's closing.
type Stage = open | leaving | closing

type Subscriber {
  place: Place,
  lines: LineReader,
  replies: List<Reply> = [],
  needs_list: Bool = true,
  stage: Stage = :open,
}

pub type Subscribers { by_number: Map<Int, Subscriber>, next_number: Int, has_warned: Bool = false }

pub fn Subscribers.new() -> Subscribers { Subscribers { by_number: Map(), next_number: 0 } }

pub fn Subscribers.admit(edit self, edit connections: Conns<Peer>, take connection: net.Conn) {
  if not @make_room(edit connections) {
    _ = Net.write_some(connection, protocol.refusal)  // It's closed whether or not this gets there.
    return
  }

  number = @next_number
  @next_number += 1
  address = Net.peer_key(connection)?.subnet
  if not connections.add(:subscriber(number), connection) { panic("there's room for a subscriber") }
  @by_number[number] = Subscriber {
    place: Place { number, address, heard_at: Clock.monotonic() },
    lines: LineReader.new(protocol.max_line_size),
  }
}

// Returns false if there's no room for a newcomer, and nobody has to give way.
fn Subscribers.make_room(edit self, edit connections: Conns<Peer>) -> Bool {
  if @by_number.size < max_subscribers {
    @has_warned = false
    return true
  }

  taken = @by_number.map((_, subscriber) => subscriber.place).sorted_by(place => place.number)
  place = places.to_give_up(taken) else return false
  if not @has_warned {  // A leak that goes on would flood the log.
    logging.warn("too many subscribers, so some are being dropped")
    @has_warned = true
  }

  // Its :closed event comes before the next newcomer's :accepted, and frees the place.
  connections.abort(:subscriber(place.number))
  true
}

fn Subscribers.at(self, number: Int) -> edit Subscriber {
  @by_number.get(number) else panic("a subscriber is kept until it has closed")
}

// Returns the requests that `bytes` completes, with none for a bad line. Nothing after a bad line
// is read, since it may be the body of a request from a web page.
pub fn Subscribers.receive(edit self, number: Int, take bytes: List<u8>) -> List<Request?> {
  edit subscriber = @at(number)
  var requests = List<Request?>()
  while subscriber.stage is :open {
    line = protocol.next_line(edit subscriber.lines, edit bytes) else break
    request = protocol.parse_request(line)
    if request is none { subscriber.stage = :leaving }
    requests.push(request)
  }

  if not requests.is_empty() { subscriber.place.heard_at = Clock.monotonic() }
  requests
}

pub fn Subscribers.reply(edit self, number: Int, reply: Reply) { @at(number).replies.push(reply) }

pub fn Subscribers.resend_list(edit self, number: Int) { @at(number).needs_list = true }

pub fn Subscribers.dismiss(edit self, number: Int) {
  edit subscriber = @at(number)
  if subscriber.stage is :open { subscriber.stage = :leaving }
}

pub fn Subscribers.forget(edit self, number: Int) { _ = @by_number.swap_remove(number) }

pub fn Subscribers.note_new_list(edit self) {
  claim every _, subscriber in @by_number { subscriber.needs_list }

  for _, edit subscriber in @by_number { subscriber.needs_list = true }
}

// Sends each subscriber its replies, and then `list` if it needs one. What doesn't fit is held back
// for a later flush, so a subscriber that falls behind skips to the latest list.
pub fn Subscribers.flush(edit self, edit connections: Conns<Peer>, list: Str, is_saved: Bool) {
  claim before Subscriber.flush(_, _, _, passed_list, passed_is_saved) {
    passed_list == list and passed_is_saved == is_saved
  }

  claim Subscriber.flush.calls.size == old @by_number.size

  for number, edit subscriber in @by_number {
    subscriber.flush(edit connections, :subscriber(number), list, is_saved)
  }
}

fn Subscriber.flush(
  edit self,
  edit connections: Conns<Peer>,
  peer: Peer,
  list: Str,
  is_saved: Bool,
) {
  // It's sent nothing but its own replies and the whole list.
  claim before Conns<Peer>.send(_, to, bytes) {
    to == peer
      and (bytes == list.bytes or bytes == protocol.reply_lines(old @replies, is_saved).bytes)
  }

  // It's owed the list until its connection has taken it, and is only kept waiting by a full one.
  claim if old @needs_list and not @needs_list {
    any Conns<Peer>.send(_, _, bytes) returned outcome {
      bytes == list.bytes and outcome is not :full
    }
  }

  claim if @needs_list or not @replies.is_empty() { Conns<Peer>.send returned :full }

  // While it's owed replies, its requests aren't read. They are again once it isn't.
  claim any Conns<Peer>.pause(_, paused, is_paused) returned _ {
    paused == peer and is_paused == not @replies.is_empty()
  }

  is_held_back = not @replies.is_empty()
    and connections.send(peer, protocol.reply_lines(@replies, is_saved)) is :full

  // Its requests wait until it has read its replies, so that they can't pile up here.
  connections.pause(peer, is_held_back)
  if is_held_back { return }
  @replies.clear()

  if @needs_list {
    if connections.send(peer, list) is :full { return }
    @needs_list = false
  }

  if @stage is :leaving {
    connections.close(peer)
    @stage = :closing
  }
}

pub fn Subscribers.close_all(self, edit connections: Conns<Peer>) {
  for number, _ in @by_number { connections.close(:subscriber(number)) }
}
