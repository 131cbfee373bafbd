// The panels and loggers that are connected, and what each has yet to be sent.
import conns { Conns }
import logging
import net
import streams { LineReader }
import ./history { History }
import ./peers { Peer }
import ./places { Place }
import ./protocol { Reply, Request }

pub const max_subscribers = 256

// A connection is full if it has something waiting to be written, and would then have more than
// this.
pub const max_unsent_bytes = 64 << 10

// A subscriber that's leaving is still sent what it's owed, and then it's closing.
type Stage = open | leaving | closing

// Whether a subscriber has the latest list. It's late once it has been held back, and no more
// replies may then go before it.
type ListState = sent | due | late

type Message = list | reply

type Subscriber {
  place: Place,
  lines: LineReader,
  replies: Deque<Reply> = Deque(),
  list_state: ListState = :due,
  stage: Stage = :open,
}

pub type Subscribers { by_number: Map<Int, Subscriber>, next_number: Int, has_warned: Bool = false }

pub fn Subscribers.new() -> Subscribers { Subscribers { by_number: Map(), next_number: 0 } }

pub fn Subscribers.admit(edit self, edit connections: Conns<Peer>, take connection: net.Conn) {
  if not @make_room(edit connections) {
    _ = Net.write_some(connection, protocol.refusal)  // It's closed whether or not this gets there.
    return
  }

  number = @next_number
  @next_number += 1
  address = Net.peer_key(connection)?.subnet
  if not connections.add(:subscriber(number), connection) { panic("there's room for a subscriber") }
  @by_number[number] = Subscriber {
    place: Place { number, address, heard_at: Clock.monotonic() },
    lines: LineReader.new(protocol.max_line_size),
  }
}

// Returns false if there's no room for a newcomer, and nobody has to give way.
fn Subscribers.make_room(edit self, edit connections: Conns<Peer>) -> Bool {
  if @by_number.size < max_subscribers {
    @has_warned = false
    return true
  }

  taken = @by_number.map((_, subscriber) => subscriber.place).sorted_by(place => place.number)
  place = places.to_give_up(taken) else return false
  if not @has_warned {  // A leak that goes on would flood the log.
    logging.warn("too many subscribers, so some are being dropped")
    @has_warned = true
  }

  // Its :closed event comes before the next newcomer's :accepted, and frees the place.
  connections.abort(:subscriber(place.number))
  true
}

fn Subscribers.at(self, number: Int) -> edit Subscriber {
  @by_number.get(number) else panic("a subscriber is kept until it has closed")
}

// Returns the requests that `bytes` completes, with none for a bad line. Nothing after a bad line
// is read, since it may be the body of a request from a web page.
pub fn Subscribers.receive(edit self, number: Int, take bytes: List<u8>) -> List<Request?> {
  edit subscriber = @at(number)
  var requests = List<Request?>()
  while subscriber.stage is :open {
    line = protocol.next_line(edit subscriber.lines, edit bytes) else break
    request = protocol.parse_request(line)
    if request is none { subscriber.stage = :leaving }
    requests.push(request)
  }

  if not requests.is_empty() { subscriber.place.heard_at = Clock.monotonic() }
  requests
}

pub fn Subscribers.reply(edit self, number: Int, reply: Reply) {
  @at(number).replies.push_back(reply)
}

pub fn Subscribers.resend_list(edit self, number: Int) { @at(number).note_list_due() }

pub fn Subscribers.dismiss(edit self, number: Int) {
  edit subscriber = @at(number)
  if subscriber.stage is :open { subscriber.stage = :leaving }
}

pub fn Subscribers.forget(edit self, number: Int) { _ = @by_number.swap_remove(number) }

pub fn Subscribers.note_new_list(edit self) {
  claim every _, subscriber in @by_number { subscriber.list_state is not :sent }

  for _, edit subscriber in @by_number { subscriber.note_list_due() }
}

fn Subscriber.note_list_due(edit self) {
  claim (@list_state is :late) == (old @list_state is :late)

  if @list_state is :sent { @list_state = :due }
}

fn Subscriber.is_owed_any(self) -> Bool { @list_state is not :sent or not @replies.is_empty() }

// Sends each subscriber its replies, and `list` if it needs one. What doesn't fit is held back for
// a later flush, so a subscriber that falls behind skips to the latest list.
pub fn Subscribers.flush(
  edit self,
  edit connections: Conns<Peer>,
  list: Str,
  is_saved: Bool,
  history: History,
) {
  claim before Subscriber.flush(_, _, _, passed_list, passed_is_saved, passed_history) {
    passed_list == list and passed_is_saved == is_saved and passed_history == history
  }

  claim Subscriber.flush.calls.size == old @by_number.size

  for number, edit subscriber in @by_number {
    subscriber.flush(edit connections, :subscriber(number), list, is_saved, history)
  }
}

fn Subscriber.flush(
  edit self,
  edit connections: Conns<Peer>,
  peer: Peer,
  list: Str,
  is_saved: Bool,
  history: History,
) {
  // It's sent nothing but its own replies and the whole list.
  claim never uses Conns.send except [Subscriber.send_reply, Subscriber.send_list]
  claim before Subscriber.send_list(_, _, to, passed_list) { to == peer and passed_list == list }
  claim before Subscriber.send_reply(_, _, to, passed_is_saved, passed_history, _) {
    to == peer and passed_is_saved == is_saved and passed_history == history
  }

  // It's owed the list until its connection has taken it, and is only kept waiting by a full one.
  claim if old @list_state is not :sent and @list_state is :sent {
    Subscriber.send_list returned true
  }

  claim if @list_state is not :sent or not @replies.is_empty() { Conns<Peer>.send returned :full }

  // Neither can keep the other waiting: if it's owed both, it gets the list exactly when it gets a
  // reply.
  claim if old @list_state is not :sent and not (old @replies).is_empty() {
    (@list_state is :sent) == (@replies.size != old @replies.size)
  }

  // A list that has been held back only waits for what's already on its way.
  claim @list_state is :sent | :late
  claim before Subscriber.send_reply(_, _, _, _, _, _) {
    old @list_state is not :late or Subscriber.send_list returned true
  }

  // While it's owed replies, its requests aren't read. They are again once it isn't.
  claim any Conns<Peer>.pause(_, paused, is_paused) returned _ {
    paused == peer and is_paused == not @replies.is_empty()
  }

  while @is_owed_any() {
    if not @send_batch(edit connections, peer, list, is_saved, history) { break }
  }

  if @list_state is :due { @list_state = :late }

  // Its requests wait until it has read its replies, so that they can't pile up here.
  connections.pause(peer, not @replies.is_empty())
  if not @is_owed_any() and @stage is :leaving {
    connections.close(peer)
    @stage = :closing
  }
}

// Sends the list, if it's owed, together with some replies. Returns false if the connection is
// full.
//
// Only the first message has to fit, and the rest go with it however long they are. If each had to
// fit by itself, a long one would never get past a stream of short ones.
fn Subscriber.send_batch(
  edit self,
  edit connections: Conns<Peer>,
  peer: Peer,
  list: Str,
  is_saved: Bool,
  history: History,
) -> Bool {
  // It's all or nothing.
  claim if result {
    @list_state is :sent and @replies.size < max(old @replies.size, 1)
  } else {
    @list_state == old @list_state and @replies.size == old @replies.size
  }

  connections.set_max_unsent(peer, max_unsent_bytes)
  var is_first = true, reply_bytes = 0
  while @next_in_batch(reply_bytes) is some(message) {
    is_sent = match message {
      :list => @send_list(edit connections, peer, list)
      :reply => @send_reply(edit connections, peer, is_saved, history, edit reply_bytes)
    }

    if not is_sent {
      if is_first { return false }
      panic("only a batch's first message has to fit")
    }

    if is_first { connections.set_max_unsent(peer, Size.max_items()) }
    is_first = false
  }

  true
}

// A batch takes replies until it has a connection's worth of them.
fn Subscriber.next_in_batch(self, reply_bytes: Int) -> Message? {
  if @list_state is :late { return :list }
  if not @replies.is_empty() and reply_bytes <= max_unsent_bytes { return :reply }
  if @list_state is :due { :list } else { none }
}

// Returns false if the connection is full.
fn Subscriber.send_list(edit self, edit connections: Conns<Peer>, peer: Peer, list: Str) -> Bool {
  claim before Conns<Peer>.send(_, to, bytes) { to == peer and bytes == list.bytes }
  claim any Conns<Peer>.send returned outcome { result == (outcome is not :full) }

  if connections.send(peer, list) is :full { return false }
  @list_state = :sent
  true
}

// Returns false if the connection is full, and otherwise adds its size to `sent_bytes`. A reply
// only becomes text here, since one read can ask for hundreds of megabytes of history.
fn Subscriber.send_reply(
  edit self,
  edit connections: Conns<Peer>,
  peer: Peer,
  is_saved: Bool,
  history: History,
  edit sent_bytes: Int,
) -> Bool {
  require not @replies.is_empty()

  // It's sent the whole of its oldest reply, which it's owed until its connection has taken it.
  claim before Conns<Peer>.send(_, to, bytes) {
    to == peer and bytes == (old @replies)[0].text(is_saved, history).bytes
  }

  claim any Conns<Peer>.send returned outcome {
    match outcome {
      :full => not result and @replies == old @replies
      :queued => result
        and @replies.size == old @replies.size - 1
        and every at in 0..@replies.size { @replies[at] == (old @replies)[at + 1] }
      :closed => result and @replies.is_empty()
    }
  }

  text = @replies[0].text(is_saved, history)
  match connections.send(peer, text) {
    :full => return false
    :queued => @replies.pop_front()
    :closed => @replies.clear()
  }

  sent_bytes += text.size
  true
}

pub fn Subscribers.close_all(self, edit connections: Conns<Peer>) {
  for number, _ in @by_number { connections.close(:subscriber(number)) }
}
