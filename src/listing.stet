// The list of faults that subscribers are sent, and its order.
import ./controller { Status }
import ./latches { Latch, LatchId, Latches }
import ./register_map { Fault, RegisterMap, Severity }
import ./registers { Source }
import ./times { time_text }

pub data Entry { source: Source, fault: Fault, latch: Latch }

fn Entry.sort_key(self) -> (Int, Int) { (@fault.severity().rank, @latch.id) }

// This is written apart from Severity's ranks, so that it checks them.
spec fn is_more_severe(a: Severity, b: Severity) -> Bool {
  match a {
    :critical => b is not :critical
    :major => b is :minor | :info
    :minor => b is :info
    :info => false
  }
}

spec fn may_precede(first: Entry, second: Entry) -> Bool {
  is_more_severe(first.fault.severity(), second.fault.severity())
    or (first.fault.severity() == second.fault.severity() and first.latch.id <= second.latch.id)
}

pub fn entries(latches: Latches, map: RegisterMap) -> List<Entry> {
  // Each latch is listed once, as the fault that its source decodes to.
  claim result.size == latches.by_source.size
  claim every source, latch in latches.by_source {
    result.has(Entry { source, fault: map.fault_of(source), latch })
  }

  // The most severe fault comes first, and then the one that latched first.
  claim every i in 1..result.size { may_precede(result[i - 1], result[i]) }

  latches.by_source
    .map((source, latch) => Entry { source, fault: map.fault_of(source), latch })
    .sorted_by(entry => entry.sort_key())
}

// The entries up to `last_id` that nobody has acknowledged, from the top of the list down.
pub fn waiting_entries(latches: Latches, map: RegisterMap, last_id: Int) -> List<Entry> {
  claim every entry in result {
    latches.by_source.get(entry.source) == entry.latch
      and entry.latch.is_waiting_up_to(last_id)
      and entry.fault == map.fault_of(entry.source)
  }

  claim every source, latch in latches.by_source {
    if latch.is_waiting_up_to(last_id) {
      result.has(Entry { source, fault: map.fault_of(source), latch })
    }
  }

  claim every i in 1..result.size { may_precede(result[i - 1], result[i]) }

  latches.waiting_up_to(last_id)
    .map(source => Entry { source, fault: map.fault_of(source), latch: latches.by_source[source] })
    .sorted_by(entry => entry.sort_key())
}

// What a subscriber needs to judge how far it can trust the list.
pub data Health {
  controller: Status,
  unreadable_lines: Int,
  is_saved: Bool,
  first_unsaved_id: LatchId,
}

// The list's lines, as README.md gives them.
spec fn header_line(count: Int, health: Health) -> [u8] {
  "faults {count}".bytes
    + status_field(health.controller)
    + (if health.is_saved { " disk=ok" } else { " disk=failing" }).bytes
    + " unreadable={health.unreadable_lines}\n".bytes
}

spec fn status_field(status: Status) -> [u8] {
  match status {
    :up => " controller=up".bytes
    :partial => " controller=partial".bytes
    :down => " controller=down".bytes
  }
}

spec fn fault_line(entry: Entry, first_unsaved_id: LatchId) -> [u8] {
  (if entry.latch.id >= first_unsaved_id { "-".bytes } else { "{entry.latch.id}".bytes })
    + " {entry.fault.severity().name} {entry.fault.name()}".bytes
    + " {entry.latch.state.name} {time_text(entry.latch.latched_at)}\n".bytes
}

pub fn text(latches: Latches, map: RegisterMap, health: Health) -> Text {
  // It's a header that counts the latches, and then a line for each entry, in their order.
  claim result.bytes
    == header_line(latches.by_source.size, health)
      + entries(latches, map).flat_map(entry => fault_line(entry, health.first_unsaved_id))

  listed = entries(latches, map)
  disk = if health.is_saved { "ok" } else { "failing" }
  var lines = "faults {listed.size} controller={health.controller.name} disk={disk}"
  lines.add(" unreadable={health.unreadable_lines}\n")

  for at, Entry { fault, latch, .. } in listed {
    invariant lines.bytes
      == header_line(listed.size, health)
        + listed[..at].flat_map(entry => fault_line(entry, health.first_unsaved_id))

    // An id is withheld until it's saved, since a crash could give it to another fault.
    lines.add(if latch.id < health.first_unsaved_id { "{latch.id}" } else { "-" })
    lines.add(" {fault.severity().name} {fault.name()}")
    lines.add(" {latch.state.name} {time_text(latch.latched_at)}\n")
  }

  lines
}
