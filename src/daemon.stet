// The event loop, which owns all of the daemon's state. Each round handles what has arrived, saves
// it, and only then tells the subscribers. What arrives during the save is held for the next round.
part daemon/stream, daemon/answers, daemon/stop

import conns { Conns }
import net
import settings
import tasks
import ./arrivals { Arrival, Held }
import ./controller { Controller }
import ./journal { Journal }
import ./latches { Latches }
import ./listing { Health }
import ./mailbox
import ./peers { Peer }
import ./recorder { Recorder }
import ./records { Restored }
import ./register_map { RegisterMap }
import ./status_events { StatusTracker }
import ./subscribers { Subscribers }
import ./times { Instant }

const limits = conns.Limits {
  max_unsent_bytes: subscribers.max_unsent_bytes,
  // One more is the controller's, and another lets a newcomer be accepted while all are taken.
  max_connections: subscribers.max_subscribers + 2,
  idle_timeout: forever,  // A healthy rig is quiet for days. TCP keepalive finds a dead subscriber.
  write_timeout: 60s,
}

// A read from the controller is at most 64 KB, and more is likely to follow one that's this large.
const large_read_size = 32 << 10
const next_read_patience = 10ms

// A controller that's faster than the daemon mustn't put off saving and publishing for good.
const max_reads_per_round = 32

// How long a change may be kept from the subscribers while it's saved.
const change_patience = 500ms

// A new fault can wait for the save before its own too, and still has to be listed within a second.
const new_fault_patience = 900ms

// What one wait on the connections brought.
type Found = nothing | events(controller_bytes: Int)

pub type Daemon {
  listener: net.Conn,
  controller: Controller,
  status_tracker: StatusTracker,
  latches: Latches,
  recorder: Recorder,
  unreadable_at: MonotonicTime,  // the last unreadable line, or else the start
  connections: Conns<Peer> = Conns<Peer>.new(limits),
  held: Held = Held(),  // what was read during the last save
  subscribers: Subscribers = Subscribers(),
}
  // No change to the latches can be made without the journal's knowing.
  claim @recorder.journal.tracks(@latches)

  // Nor can one leave an old list in use.
  claim if @recorder.published is some(last) {
    last.list == listing.text(@latches, @recorder.map, last.health)
  }

pub fn Daemon.new(
  take listener: net.Conn,
  take map: RegisterMap,
  take controller: Controller,
  take restored: Restored,
) -> Daemon {
  Daemon {
    listener,
    status_tracker: StatusTracker(controller.silence_limit, Clock.monotonic()),
    controller,
    recorder: Recorder(map, Journal(restored)),
    latches: restored.latches,
    unreadable_at: Clock.monotonic(),
  }
}

// Serves until the task is canceled. Returns whether every word has been read, and every change
// saved.
pub fn Daemon.run(edit self, controller_address: settings.Peer) -> Bool {
  // These are the only ways to acknowledge, to save and to send, so their claims cover the loop.
  claim never uses Latches.acknowledge except [Daemon.acknowledge]
  claim never uses mailbox.submit except [Journal.save, Journal.hand_over_rest]
  claim never uses Subscribers.flush except [Daemon.publish]
  claim never uses Conns.send except [Subscribers.flush]

  // A call on a file can block its thread for as long as the disk likes, so the loop makes none.
  claim never uses files

  // It only reports a clean stop if it caught up with the controller, and the last record holds the
  // latches, and has been synced.
  claim if result { Daemon.read_last_words returned true }
  claim if result {
    @recorder.journal.is_up_to_date() and identical(@recorder.journal.written, @latches)
  }

  @recorder.journal.note_event(Clock.now(), "started")
  var is_redial = false
  while not tasks.is_canceled() {
    // Dialing can take seconds, so the subscribers are served meanwhile.
    (_, dialed) = tasks.race(
      () => {
        while not tasks.is_canceled() { @run_round() }
      },
      () => controller.dial(controller_address, is_redial),
    )

    connection = take dialed else break
    if not @connections.add(:controller, connection) { panic("there's room for the controller") }
    @controller.connect()
    while @controller.is_connected() and not tasks.is_canceled() { @run_round() }
    is_redial = true
  }

  @stop()
}

fn Daemon.run_round(edit self) {
  claim Daemon.publish called

  // The number is written out, so that raising the constant doesn't raise it.
  claim Daemon.receive.calls.size <= 32

  first_new_id = @latches.next_id
  held_for = @held.age()
  @handle_held()
  @receive_backlog(if held_for is none { @time_until_due() } else { 0s })
  @controller.log_overdue_registers()  // Until now, a register's word may have been in the backlog.
  @record_status(Instant.now())

  if @recorder.journal.time_until_save() <= 0s {
    @save(save_patience(has_new_fault: @latches.next_id > first_new_id, held_for: held_for else 0s))
  }

  @publish()
}

fn Daemon.time_until_due(self) -> Duration {
  until_event = @status_tracker.time_until_event(Clock.monotonic())
  min(min(@controller.time_left(), @recorder.journal.time_until_save()), until_event)
}

// How long the list waits for a save. `held_for` is what the round's oldest arrival has already
// spent waiting for the save before.
fn save_patience(has_new_fault: Bool, held_for: Duration) -> Duration {
  if has_new_fault { min(change_patience, new_fault_patience - held_for) } else { change_patience }
}

test save_patience {
  true, 0s     => 500ms
  true, 450ms  => 450ms
  false, 450ms => 500ms
}

fn Daemon.save(edit self, patience: Duration) {
  @recorder.journal.save(@latches, patience, () => @held.keep_reading(edit @connections))

  // That may have paused the controller, which nothing else resumes. The flush resumes subscribers.
  @connections.pause(:controller, false)
}

fn Daemon.handle_held(edit self) {
  for arrival in take @held.take_all() { @handle(arrival) }
}

fn Daemon.record_status(edit self, now: Instant) {
  for event in @status_tracker.update(@controller.status(), now.monotonic) {
    @recorder.journal.note_event(now.wall, event.describe())
  }
}

// Reads until the controller has no more waiting. With one read for each save, a slow disk would
// leave the daemon further and further behind it.
fn Daemon.receive_backlog(edit self, timeout: Duration) {
  for count in 0..max_reads_per_round {
    found = @receive(if count == 0 { timeout } else { next_read_patience })
    may_be_behind = found is :events(controller_bytes) and controller_bytes >= large_read_size
    if not may_be_behind or tasks.is_canceled() { return }
  }
}

// Waits for events and handles them.
fn Daemon.receive(edit self, timeout: Duration) -> Found {
  tasks.limit_waits(timeout, () => @connections.wait_and_accept([@listener.id()]))
  read_at = Instant.now()
  found = @handle_events(read_at)

  // Words may have come while the events were handled, so that time doesn't count as silence.
  if @controller.has_timed_out_at(read_at.monotonic) { @connections.abort(:controller) }
  found
}

// Handles the events that the last wait found.
fn Daemon.handle_events(edit self, read_at: Instant) -> Found {
  claim (result is :nothing) == (Daemon.handle never called)

  var has_events = false, controller_bytes = 0
  while @connections.next() is some(event) {
    arrival = Arrival { event, read_at }
    has_events = true
    controller_bytes += arrival.controller_bytes()
    @handle(arrival)
  }

  if has_events { :events(controller_bytes) } else { :nothing }
}

fn Daemon.publish(edit self) {
  // The header says nothing of the controller that wasn't counted for the history.
  proved require @status_tracker.status == @controller.status()

  // The subscribers are given the list of the latches as they are now. It and their replies say
  // that all is saved only if the last record holds those latches, and has been synced.
  claim Subscribers.flush called
  claim before Subscribers.flush(_, _, list, is_saved, _) {
    list == listing.text(old @latches, old @recorder.map, (old self).health())
      and is_saved == (old @recorder.journal).is_up_to_date()
      and (not is_saved or identical(old @recorder.journal.written, old @latches))
  }

  // The only events that they can be shown are those on disk.
  claim before Subscribers.flush(_, _, _, _, shown) { shown == old @recorder.journal.history }

  // A list that's new is owed to all of them.
  claim before Subscribers.flush(_, _, list, _, _) {
    (old @recorder.published)?.list == list or Subscribers.note_new_list called
  }

  health = @health()
  if @recorder.update_list(@latches, health) { @subscribers.note_new_list() }

  published = @recorder.published else panic("there's a list by now")
  @subscribers.flush(edit @connections, published.list, health.is_saved, @recorder.journal.history)
}

fn Daemon.health(self) -> Health {
  // The ids that a list shows are the ones that `acknowledge` accepts.
  claim result.first_unsaved_id == @recorder.journal.first_unsaved_id
  claim result.is_saved == @recorder.journal.is_up_to_date()
  claim result.controller == @controller.status()

  Health {
    controller: @controller.status(),
    unreadable_lines: @controller.unreadable_lines,
    is_saved: @recorder.journal.is_up_to_date(),
    first_unsaved_id: @recorder.journal.first_unsaved_id,
  }
}

fn Daemon.handle(edit self, take arrival: Arrival) {
  // A subscriber isn't read again until the round's flush, so it can't slow the controller's reads.
  claim before Subscribers.receive(_, from, _) {
    Conns<Peer>.pause(_, :subscriber(from), true) called
  }

  Arrival { event, read_at } = take arrival
  match take event {
    :data(:controller, bytes) => @receive_stream(bytes, read_at)
    :read_closed(:controller) => @connections.abort(:controller)
    :closed(:controller, _) => @controller.disconnect()
    :accepted(connection, _) => @subscribers.admit(edit @connections, connection)
    :data(:subscriber(number), bytes) => {
      @connections.pause(:subscriber(number), true)
      for request in @subscribers.receive(number, bytes) { @answer(number, request) }
    }
    :read_closed(:subscriber(number)) => @subscribers.dismiss(number)
    :closed(:subscriber(number), _) => @subscribers.forget(number)
    :writable(_) => {}  // The flush that ends this round sends what was held back.
  }
}
