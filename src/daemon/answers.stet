// The answers to the subscribers' requests.
part of daemon

import logging
import ../latches { Latch, LatchId }
import ../protocol { Reply, Request }
import ../registers { Source }

fn Daemon.answer(edit self, number: Int, request: Request?) {
  match request {
    some(:list) => @subscribers.resend_list(number)
    some(:ack(id, operator)) => @subscribers.reply(number, @acknowledge(id, operator))
    some(:ack_all(last_id, operator)) =>
      @subscribers.reply(number, @acknowledge_all(last_id, operator))
    some(:detail(id)) => @subscribers.reply(number, @detail(id))
    some(:history(from)) => @subscribers.reply(number, :history(from))
    none => @subscribers.reply(number, :bad_request)
  }
}

fn Daemon.detail(self, id: LatchId) -> Reply {
  // It refuses the ids that `acknowledge` does, and never calls a listed fault gone.
  claim (result == :unknown_id(id)) == (id >= @recorder.journal.first_unsaved_id)
  claim every _, latch in @latches.by_source {
    if latch.id == id and id < @recorder.journal.first_unsaved_id {
      result is :detail(found) and found.value == latch
    }
  }

  if id >= @recorder.journal.first_unsaved_id { return :unknown_id(id) }
  if @latches.with_id(id) is some(latch) { :detail(Box.of(latch)) } else { :gone(id) }
}

// An id that was shown and is no longer latched has been acknowledged before, so it's confirmed
// again. That makes it safe to repeat a request whose reply was lost.
fn Daemon.acknowledge(edit self, id: LatchId, operator: Str) -> Reply {
  // An id is accepted exactly when a list may show it, and any other changes nothing.
  claim if id < old @recorder.journal.first_unsaved_id {
    result == :acknowledged(id)
  } else {
    result == :unknown_id(id) and identical(@latches, old @latches)
  }

  // Once it's accepted, no latch with that id is waiting for an operator, and no later one gets it.
  claim if result is :acknowledged(_) {
    id < @latches.next_id
      and every _, latch in @latches.by_source { latch.id != id or latch.state is :acknowledged }
  }

  // No other fault is touched.
  claim every source, latch in old @latches.by_source {
    latch.id == id or @latches.by_source.get(source) == latch
  }

  if id >= @recorder.journal.first_unsaved_id { return :unknown_id(id) }

  changes = @latches.acknowledge(id)
  if changes.is_empty() { return :acknowledged(id) }  // A flood of repeats needn't read the clock.
  with Log = logging.ExtraFields { fields: [("operator", "{operator}")] } {
    @recorder.record(changes, Clock.now(), operator)
  }

  :acknowledged(id)
}

spec fn once_acknowledged(latch: Latch) -> Latch? {
  if latch.state is :cleared { none } else { Latch { ..latch, state: :acknowledged } }
}

// Ids count up, so a fault that latched after the operator's list was made is above `last_id`, and
// any other that's still latched was on that list.
fn Daemon.acknowledge_all(edit self, last_id: Int, operator: Str) -> Reply {
  // It refuses the ids that `acknowledge` does, and then changes nothing.
  claim if last_id < old @recorder.journal.first_unsaved_id {
    result is :acknowledged_all(_)
  } else {
    result is :unknown_id(id) and id == last_id and identical(@latches, old @latches)
  }

  // Each fault up to that id goes if it has cleared, and otherwise stays as acknowledged.
  claim if result is :acknowledged_all(_) {
    every source, latch in old @latches.by_source {
      if latch.id <= last_id { @latches.by_source.get(source) == once_acknowledged(latch) }
    }
  }

  // A fault that the operator can't have seen is left alone, and none that's set leaves the list.
  claim every source, latch in old @latches.by_source {
    if latch.id > last_id { @latches.by_source.get(source) == latch }
  }

  claim every source: Source {
    if (old @latches).shows_as_set(source) { @latches.shows_as_set(source) }
  }

  // Nothing is saved or sent with the job half done.
  claim never uses mailbox.submit
  claim never uses Conns.send

  if last_id >= @recorder.journal.first_unsaved_id { return :unknown_id(last_id) }

  waiting = listing.waiting_entries(@latches, @recorder.map, last_id)
  for at, entry in waiting {
    invariant every source: Source {
      @latches.by_source.get(source) == match (old @latches.by_source).get(source) {
        some(latch) if waiting[..at].any(done => done.source == source) => once_acknowledged(latch)
        else => (old @latches.by_source).get(source)
      }
    }

    _ = @acknowledge(entry.latch.id, operator)
  }

  :acknowledged_all(waiting.size)
}
