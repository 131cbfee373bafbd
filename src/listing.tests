import bytes
import time
import ./register_map { Definition }
import ./registers { Reading }

const healthy = Health {
  controller: :up,
  unreadable_lines: 0,
  is_saved: true,
  first_unsaved_id: 100,
}

fn every_severity_map() -> RegisterMap {
  RegisterMap([
    Definition { register: 0, bit: 0, name: "service_due", severity: :info },
    Definition { register: 0, bit: 1, name: "fan_slow", severity: :minor },
    Definition { register: 0, bit: 2, name: "coolant_low", severity: :major },
    Definition { register: 0, bit: 3, name: "door_open", severity: :critical },
    Definition { register: 0, bit: 4, name: "overtemperature", severity: :critical },
  ])
}

// Reports each word of register 0 at the time that's paired with it, in seconds.
fn latches_after(words: [(u64, Int)]) -> Latches {
  var latches = Latches()
  for (word, seconds) in words {
    _ = latches.observe(Reading { register: 0, word }, Moment.from_seconds(seconds))
  }

  latches
}

test "an empty list is only its header" {
  expect text(Latches(), every_severity_map(), healthy)
    == "faults 0 controller=up disk=ok unreadable=0\n"
}

test "faults are listed by severity, and then by when they latched" {
  latches = latches_after([(0b1_0111, 1), (0b10_0000, 2), (0b1001, 3)])
  expect text(latches, every_severity_map(), healthy) == """
    faults 6 controller=up disk=ok unreadable=0
    4 critical overtemperature cleared 1970-01-01T00:00:01.000000Z
    5 critical unknown:0:5 cleared 1970-01-01T00:00:02.000000Z
    6 critical door_open active 1970-01-01T00:00:03.000000Z
    3 major coolant_low cleared 1970-01-01T00:00:01.000000Z
    2 minor fan_slow cleared 1970-01-01T00:00:01.000000Z
    1 info service_due active 1970-01-01T00:00:01.000000Z

    """
}

test "the fault that latched first stays first if the clock stands still or is set back" {
  latches = latches_after([(0b1_0000, 100), (0b1000, each(100, 5))])
  expect entries(latches, every_severity_map()).map(entry => entry.fault.name())
    == ["overtemperature", "door_open"]
}

type SmallWord = Int where 0 <= it <= 63
type SmallId = Int where 1 <= it <= 12
type Move = word(SmallWord) | ack(SmallId) | save_and_restore

test "the waiting entries are the list's, up to an id, without the acknowledged ones" (
  moves: List<Move>,
) {
  var latches = Latches()
  for move in moves {
    match move {
      :word(word) => _ = latches.observe(Reading { register: 0, word: u64(word) }, Moment.epoch())
      :ack(id) => _ = latches.acknowledge(id)
      :save_and_restore =>
        latches = bytes.try_decode<Latches>(bytes.encode(latches)) else panic("it reads back")
    }
  }

  listed = entries(latches, every_severity_map())
  for last_id in 0..=latches.next_id {
    expect waiting_entries(latches, every_severity_map(), last_id) == listed.filter(
      entry => entry.latch.id <= last_id and entry.latch.state is not :acknowledged
    )
  }
}

test "a time always has six decimals" {
  shown = each(
    "2027-01-07T02:14:09.139000Z",
    "2027-01-07T02:15:00.000000Z",
    "2027-01-07T02:15:00.000001Z",
    "1969-12-31T23:59:59.999990Z",
  )
  var latches = Latches()
  _ = latches.observe(Reading { register: 0, word: 1 }, time.parse(shown) else panic("it's a time"))
  expect text(latches, every_severity_map(), healthy).lines()[1]
    == "1 info service_due active {shown}"
}
