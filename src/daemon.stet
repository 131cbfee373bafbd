// The event loop, which owns all of the daemon's state. Each round handles what has arrived, saves
// it, and only then tells the subscribers. What arrives during the save is held for the next round.
import conns { Conns }
import logging
import net
import settings
import tasks
import ./arrivals { Arrival, Held }
import ./controller { Controller }
import ./decoder { Line }
import ./journal { Journal }
import ./latches { Latch, LatchId, Latches }
import ./listing { Health }
import ./mailbox
import ./peers { Peer }
import ./protocol { Reply, Request }
import ./recorder { Recorder }
import ./records { Restored }
import ./register_map { RegisterMap }
import ./registers { Bit, Position, Source }
import ./status_events { StatusTracker }
import ./subscribers { Subscribers }
import ./times { Instant }

const limits = conns.Limits {
  max_unsent_bytes: subscribers.max_unsent_bytes,
  // One more is the controller's, and another lets a newcomer be accepted while all are taken.
  max_connections: subscribers.max_subscribers + 2,
  idle_timeout: forever,  // A healthy rig is quiet for days. TCP keepalive finds a dead subscriber.
  write_timeout: 60s,
}

// A read from the controller is at most 64 KB, and more is likely to follow one that's this large.
const large_read_size = 32 << 10
const next_read_patience = 10ms

// A controller that's faster than the daemon mustn't put off saving and publishing for good.
const max_reads_per_round = 32

// How long a change may be kept from the subscribers while it's saved.
const change_patience = 500ms

// A new fault can wait for the save before its own too, and still has to be listed within a second.
const new_fault_patience = 900ms
const last_save_patience = 5s

// How long a shutdown waits for words that are on their way, and may take to catch up with them.
const last_read_time = 250ms
const catch_up_timeout = 2s

// How long a shutdown waits for the subscribers to take what they've been sent.
const drain_timeout = 2s

// What one wait on the connections brought.
type Found = nothing | events(controller_bytes: Int)

pub type Daemon {
  listener: net.Conn,
  controller: Controller,
  status_tracker: StatusTracker,
  latches: Latches,
  recorder: Recorder,
  unreadable_at: MonotonicTime,  // the last unreadable line, or else the start
  connections: Conns<Peer> = Conns<Peer>.new(limits),
  held: Held = Held(),  // what was read during the last save
  subscribers: Subscribers = Subscribers(),
}
  // No change to the latches can be made without the journal's knowing.
  claim @recorder.journal.tracks(@latches)

  // Nor can one leave an old list in use.
  claim if @recorder.published is some(last) {
    last.list == listing.text(@latches, @recorder.map, last.health)
  }

pub fn Daemon.new(
  take listener: net.Conn,
  take map: RegisterMap,
  take controller: Controller,
  take restored: Restored,
) -> Daemon {
  Daemon {
    listener,
    status_tracker: StatusTracker(controller.silence_limit, Clock.monotonic()),
    controller,
    recorder: Recorder(map, Journal(restored)),
    latches: restored.latches,
    unreadable_at: Clock.monotonic(),
  }
}

// Serves until the task is canceled. Returns whether every word has been read, and every change
// saved.
pub fn Daemon.run(edit self, controller_address: settings.Peer) -> Bool {
  // These are the only ways to acknowledge, to save and to send, so their claims cover the loop.
  claim never uses Latches.acknowledge except [Daemon.acknowledge]
  claim never uses mailbox.submit except [Journal.save, Journal.hand_over_rest]
  claim never uses Subscribers.flush except [Daemon.publish]
  claim never uses Conns.send except [Subscribers.flush]

  // A call on a file can block its thread for as long as the disk likes, so the loop makes none.
  claim never uses files

  // It only reports a clean stop if it caught up with the controller, and the last record
  // holds the latches, and has been synced.
  claim if result { Daemon.read_last_words returned true }
  claim if result {
    @recorder.journal.is_up_to_date() and identical(@recorder.journal.written, @latches)
  }

  @recorder.journal.note_event(Clock.now(), "started")
  var is_redial = false
  while not tasks.is_canceled() {
    // Dialing can take seconds, so the subscribers are served meanwhile.
    (_, dialed) = tasks.race(
      () => {
        while not tasks.is_canceled() { @run_round() }
      },
      () => controller.dial(controller_address, is_redial),
    )

    connection = take dialed else break
    if not @connections.add(:controller, connection) { panic("there's room for the controller") }
    @controller.connect()
    while @controller.is_connected() and not tasks.is_canceled() { @run_round() }
    is_redial = true
  }

  @handle_held()
  @subscribers.close_all(edit @connections)
  has_caught_up = @read_last_words()
  if has_caught_up {
    @recorder.journal.note_event(Clock.now(), "stopped")
  } else {
    logging.error("words from the controller went unread")
  }

  @connections.abort(:controller)
  @recorder.journal.save_with_retries(@latches, last_save_patience)
  @recorder.journal.hand_over_rest(@latches)
  @drain()
  has_caught_up and @recorder.journal.is_up_to_date()
}

fn Daemon.run_round(edit self) {
  claim Daemon.publish called

  // The number is written out, so that raising the constant doesn't raise it.
  claim Daemon.receive.calls.size <= 32

  first_new_id = @latches.next_id
  held_for = @held.age()
  @handle_held()
  @receive_backlog(if held_for is none { @time_until_due() } else { 0s })
  @controller.log_overdue_registers()  // Until now, a register's word may have been in the backlog.
  @record_status(Instant.now())

  if @recorder.journal.time_until_save() <= 0s {
    @save(save_patience(has_new_fault: @latches.next_id > first_new_id, held_for: held_for else 0s))
  }

  @publish()
}

fn Daemon.time_until_due(self) -> Duration {
  until_event = @status_tracker.time_until_event(Clock.monotonic())
  min(min(@controller.time_left(), @recorder.journal.time_until_save()), until_event)
}

// How long the list waits for a save. `held_for` is what the round's oldest arrival has already
// spent waiting for the save before.
fn save_patience(has_new_fault: Bool, held_for: Duration) -> Duration {
  if has_new_fault { min(change_patience, new_fault_patience - held_for) } else { change_patience }
}

test save_patience {
  true, 0s     => 500ms
  true, 450ms  => 450ms
  false, 450ms => 500ms
}

fn Daemon.save(edit self, patience: Duration) {
  @recorder.journal.save(@latches, patience, () => @held.keep_reading(edit @connections))

  // That may have paused the controller, which nothing else resumes. The flush resumes subscribers.
  @connections.pause(:controller, false)
}

fn Daemon.handle_held(edit self) {
  for arrival in take @held.take_all() { @handle(arrival) }
}

fn Daemon.record_status(edit self, now: Instant) {
  for event in @status_tracker.update(@controller.status(), now.monotonic) {
    @recorder.journal.note_event(now.wall, event.describe())
  }
}

// Reads until the controller has no more waiting. With one read for each save, a slow disk would
// leave the daemon further and further behind it.
fn Daemon.receive_backlog(edit self, timeout: Duration) {
  for count in 0..max_reads_per_round {
    found = @receive(if count == 0 { timeout } else { next_read_patience })
    may_be_behind = found is :events(controller_bytes) and controller_bytes >= large_read_size
    if not may_be_behind or tasks.is_canceled() { return }
  }
}

// Waits for events and handles them.
fn Daemon.receive(edit self, timeout: Duration) -> Found {
  tasks.limit_waits(timeout, () => @connections.wait_and_accept([@listener.id()]))
  read_at = Instant.now()
  found = @handle_events(read_at)

  // Words may have come while the events were handled, so that time doesn't count as silence.
  if @controller.has_timed_out_at(read_at.monotonic) { @connections.abort(:controller) }
  found
}

// Handles the events that the last wait found.
fn Daemon.handle_events(edit self, read_at: Instant) -> Found {
  claim (result is :nothing) == (Daemon.handle never called)

  var has_events = false, controller_bytes = 0
  while @connections.next() is some(event) {
    arrival = Arrival { event, read_at }
    has_events = true
    controller_bytes += arrival.controller_bytes()
    @handle(arrival)
  }

  if has_events { :events(controller_bytes) } else { :nothing }
}

fn Daemon.publish(edit self) {
  // The header says nothing of the controller that wasn't counted for the history.
  proved require @status_tracker.status == @controller.status()

  // The subscribers are given the list of the latches as they are now. It and their replies say
  // that all is saved only if the last record holds those latches, and has been synced.
  claim Subscribers.flush called
  claim before Subscribers.flush(_, _, list, is_saved, _) {
    list == listing.text(old @latches, old @recorder.map, (old self).health())
      and is_saved == (old @recorder.journal).is_up_to_date()
      and (not is_saved or identical(old @recorder.journal.written, old @latches))
  }

  // The only events that they can be shown are those on disk.
  claim before Subscribers.flush(_, _, _, _, shown) { shown == old @recorder.journal.history }

  // A list that's new is owed to all of them.
  claim before Subscribers.flush(_, _, list, _, _) {
    (old @recorder.published)?.list == list or Subscribers.note_new_list called
  }

  health = @health()
  if @recorder.update_list(@latches, health) { @subscribers.note_new_list() }

  published = @recorder.published else panic("there's a list by now")
  @subscribers.flush(edit @connections, published.list, health.is_saved, @recorder.journal.history)
}

fn Daemon.health(self) -> Health {
  // The ids that a list shows are the ones that `acknowledge` accepts.
  claim result.first_unsaved_id == @recorder.journal.first_unsaved_id
  claim result.is_saved == @recorder.journal.is_up_to_date()
  claim result.controller == @controller.status()

  Health {
    controller: @controller.status(),
    unreadable_lines: @controller.unreadable_lines,
    is_saved: @recorder.journal.is_up_to_date(),
    first_unsaved_id: @recorder.journal.first_unsaved_id,
  }
}

fn Daemon.handle(edit self, take arrival: Arrival) {
  // A subscriber isn't read again until the round's flush, so it can't slow the controller's reads.
  claim before Subscribers.receive(_, from, _) {
    Conns<Peer>.pause(_, :subscriber(from), true) called
  }

  Arrival { event, read_at } = take arrival
  match take event {
    :data(:controller, bytes) => {
      for line in @controller.receive(bytes, read_at.monotonic) {
        // A connection's first word is recorded before its faults. Any other change of status waits
        // for the end of the round, as the header does.
        if @status_tracker.status is :down and line is :word(_) { @record_status(read_at) }
        @observe(line, read_at)
      }
    }
    :read_closed(:controller) => @connections.abort(:controller)
    :closed(:controller, _) => @controller.disconnect()
    :accepted(connection, _) => @subscribers.admit(edit @connections, connection)
    :data(:subscriber(number), bytes) => {
      @connections.pause(:subscriber(number), true)
      for request in @subscribers.receive(number, bytes) { @answer(number, request) }
    }
    :read_closed(:subscriber(number)) => @subscribers.dismiss(number)
    :closed(:subscriber(number), _) => @subscribers.forget(number)
    :writable(_) => {}  // The flush that ends this round sends what was held back.
  }
}

fn Daemon.observe(edit self, line: Line, read_at: Instant) {
  // A line that isn't blank leaves a fault for each bit that it sets, or else one for itself.
  claim match line {
    :word(reading) => every position: Position {
      if reading.is_set(position) {
        @latches.shows_as_set(:bit(Bit { register: reading.register, position }))
      }
    }
    :unreadable(_) => @latches.shows_as_set(:unreadable_line)
    :blank => identical(@latches, old @latches)
  }

  // A word clears that one if it comes long enough after the last such line, and nothing else does.
  claim @unreadable_at
    == if line is :unreadable(_) { read_at.monotonic } else { old @unreadable_at }
  claim if line is :word(_) {
    if read_at.monotonic - old @unreadable_at >= old @controller.silence_limit {
      not @latches.shows_as_set(:unreadable_line)
    } else {
      @latches.by_source.get(:unreadable_line) == (old @latches.by_source).get(:unreadable_line)
    }
  }

  // No line can remove a fault that nobody has acknowledged.
  claim every source, latch in old @latches.by_source {
    if latch.state is not :acknowledged { @latches.by_source.get(source)?.id == latch.id }
  }

  match line {
    :word(reading) => {
      if read_at.monotonic - @unreadable_at >= @controller.silence_limit {
        @recorder.record(@latches.observe_unreadable(false, read_at.wall), read_at.wall)
      }

      @recorder.record(@latches.observe(reading, read_at.wall), read_at.wall)
    }
    :unreadable(start) => {
      @unreadable_at = read_at.monotonic
      changes = @latches.observe_unreadable(true, read_at.wall)
      if changes.is_empty() { return }  // A flood of these needn't each be made ready for the log.
      with Log = logging.ExtraFields { fields: [("line", "{start}")] } {
        @recorder.record(changes, read_at.wall)
      }
    }
    :blank => {}
  }
}

fn Daemon.answer(edit self, number: Int, request: Request?) {
  match request {
    some(:list) => @subscribers.resend_list(number)
    some(:ack(id, operator)) => @subscribers.reply(number, @acknowledge(id, operator))
    some(:ack_all(last_id, operator)) =>
      @subscribers.reply(number, @acknowledge_all(last_id, operator))
    some(:detail(id)) => @subscribers.reply(number, @detail(id))
    some(:history(from)) => @subscribers.reply(number, :history(from))
    none => @subscribers.reply(number, :bad_request)
  }
}

fn Daemon.detail(self, id: LatchId) -> Reply {
  // It refuses the ids that `acknowledge` does, and never calls a listed fault gone.
  claim (result == :unknown_id(id)) == (id >= @recorder.journal.first_unsaved_id)
  claim every _, latch in @latches.by_source {
    if latch.id == id and id < @recorder.journal.first_unsaved_id {
      result is :detail(found) and found.value == latch
    }
  }

  if id >= @recorder.journal.first_unsaved_id { return :unknown_id(id) }
  if @latches.with_id(id) is some(latch) { :detail(Box.of(latch)) } else { :gone(id) }
}

// An id that was shown and is no longer latched has been acknowledged before, so it's confirmed
// again. That makes it safe to repeat a request whose reply was lost.
fn Daemon.acknowledge(edit self, id: LatchId, operator: Str) -> Reply {
  // An id is accepted exactly when a list may show it, and any other changes nothing.
  claim if id < old @recorder.journal.first_unsaved_id {
    result == :acknowledged(id)
  } else {
    result == :unknown_id(id) and identical(@latches, old @latches)
  }

  // Once it's accepted, no latch with that id is waiting for an operator, and no later one gets it.
  claim if result is :acknowledged(_) {
    id < @latches.next_id
      and every _, latch in @latches.by_source { latch.id != id or latch.state is :acknowledged }
  }

  // No other fault is touched.
  claim every source, latch in old @latches.by_source {
    latch.id == id or @latches.by_source.get(source) == latch
  }

  if id >= @recorder.journal.first_unsaved_id { return :unknown_id(id) }

  changes = @latches.acknowledge(id)
  if changes.is_empty() { return :acknowledged(id) }  // A flood of repeats needn't read the clock.
  with Log = logging.ExtraFields { fields: [("operator", "{operator}")] } {
    @recorder.record(changes, Clock.now(), operator)
  }

  :acknowledged(id)
}

spec fn once_acknowledged(latch: Latch) -> Latch? {
  if latch.state is :cleared { none } else { Latch { ..latch, state: :acknowledged } }
}

// Ids count up, so a fault that latched after the operator's list was made is above `last_id`, and
// any other that's still latched was on that list.
fn Daemon.acknowledge_all(edit self, last_id: Int, operator: Str) -> Reply {
  // It refuses the ids that `acknowledge` does, and then changes nothing.
  claim if last_id < old @recorder.journal.first_unsaved_id {
    result is :acknowledged_all(_)
  } else {
    result is :unknown_id(id) and id == last_id and identical(@latches, old @latches)
  }

  // Each fault up to that id goes if it has cleared, and otherwise stays as acknowledged.
  claim if result is :acknowledged_all(_) {
    every source, latch in old @latches.by_source {
      if latch.id <= last_id { @latches.by_source.get(source) == once_acknowledged(latch) }
    }
  }

  // A fault that the operator can't have seen is left alone, and none that's set leaves the list.
  claim every source, latch in old @latches.by_source {
    if latch.id > last_id { @latches.by_source.get(source) == latch }
  }

  claim every source: Source {
    if (old @latches).shows_as_set(source) { @latches.shows_as_set(source) }
  }

  // Nothing is saved or sent with the job half done.
  claim never uses mailbox.submit
  claim never uses Conns.send

  if last_id >= @recorder.journal.first_unsaved_id { return :unknown_id(last_id) }

  waiting = listing.waiting_entries(@latches, @recorder.map, last_id)
  for at, entry in waiting {
    invariant every source: Source {
      @latches.by_source.get(source) == match (old @latches.by_source).get(source) {
        some(latch) if waiting[..at].any(done => done.source == source) => once_acknowledged(latch)
        else => (old @latches.by_source).get(source)
      }
    }

    _ = @acknowledge(entry.latch.id, operator)
  }

  :acknowledged_all(waiting.size)
}

// Returns whether it caught up with the controller. A wait looks at the connection even if it has
// no time, so one that finds nothing shows that every word that had arrived has been read.
fn Daemon.read_last_words(edit self) -> Bool {
  claim if result and @controller.is_connected() { last Daemon.handle_events returned :nothing }

  deadline = Clock.monotonic() + catch_up_timeout

  // Only waiting uses this up, so a short gap in a long burst isn't taken for its end.
  var patience = last_read_time
  while @controller.is_connected() {
    waiting_from = Clock.monotonic()
    tasks.uncanceled(min(patience, deadline - waiting_from), () => @connections.wait())
    read_at = Instant.now()
    patience -= read_at.monotonic - waiting_from
    match @handle_events(read_at) {
      :nothing => return true
      :events(controller_bytes) => if controller_bytes > 0 and Clock.monotonic() >= deadline {
        return false
      }
    }
  }

  true
}

fn Daemon.drain(edit self) {
  tasks.uncanceled(drain_timeout, () => {
    while not @connections.is_empty() and tasks.may_wait() {
      @connections.wait()
      while @connections.next() is not none {}
    }
  })
}
