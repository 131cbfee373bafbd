// What the daemon starts on, and what it refuses.
import bytes { Bytes }
import codec
import server/scenarios { send_sigterm }
import ../latches { Latch, LatchId }
import ../main {
  ack, append_record, arguments, ask, faults, history, one_register_map, receive, start_again,
  start_controller, start_daemon, stream, with_daemon, with_machine,
}
import ../registers { Bit }
import ../transcripts { masked }

fn run_to_end(options: [Text] = arguments) -> scenarios.CommandResult {
  scenarios.run_command(options.join(" "))
}

// ## Bad options, and data that's in use

test "the daemon refuses a bad register map" with scenarios {
  (from, to, complaint) = each(
    (`"bit": 1`, `"bit": 0`, "bit 0 of register 0 is defined twice"),
    (`"bit": 1`, `"bit": 64`, "bit must be 0 to 63"),
    ("minor", "mild", "severity"),
    ("overtemperature", "fan_slow", "is used twice"),
  )
  with_machine(one_register_map.replace(from, to), () => {
    outcome = run_to_end()
    expect outcome.exit_code == 2 and outcome.stderr.contains(complaint)
  })
}

test "the daemon refuses to wait no time at all for the controller" with scenarios {
  with_machine(() => {
    outcome = run_to_end(arguments + ["--silence=0s"])
    expect outcome.exit_code == 2 and outcome.stderr.contains("--silence")
  })
}

test "a second daemon on the same data exits with 3, and the first carries on" with scenarios {
  with_daemon(() => {
    start_controller("0 0x1\n")
    expect run_to_end(arguments.map(option => option.replace("8090", "8091"))).exit_code == 3
    expect ack(1) == "ok 1"
    expect faults() == ["1 minor fan_slow acknowledged"]
  })
}

// ## Damaged data

// These have the same layout as the saved latches, and none of their rules.
data ForgedLatches is Bytes { by_bit: Map<Bit, Latch>, next_id: Int }

fn forged_record(ids: [LatchId], next_id: Int) -> List<u8> {
  var by_bit = Map<Bit, Latch>()
  for position, id in ids {
    by_bit[Bit { register: 0, position }] = Latch { id, latched_at: Moment.epoch(), state: :active }
  }

  bytes.encode(ForgedLatches { by_bit, next_id })
}

// Runs `scenario` once a daemon has latched a fault and stopped, and `record` has been added.
fn with_last_record(record: [u8], scenario: fn()) {
  with_daemon(() => {
    start_controller("0 0x1\n")
    send_sigterm()
    append_record(record)
    scenario()
  })
}

test "the last record is the whole state" with scenarios {
  with_last_record(forged_record([4, 7], next_id: 8), () => {
    start_again()
    expect faults() == ["7 critical overtemperature active", "4 minor fan_slow active"]
  })
}

test "if the last record can't be read, the daemon exits with 4 every time" with scenarios {
  record = each(
    copy "nonsense".bytes,
    copy forged_record([4, 7], next_id: 8)[..10],
    forged_record([4, 4], next_id: 8),
    forged_record([4, 7], next_id: 7),
  )
  with_last_record(
    record,
    () => for _ in 0..2 {
      outcome = run_to_end()
      expect outcome.exit_code == 4 and outcome.stderr.contains("the saved latches can't be read")
    },
  )
}

test "if the data file is damaged or cut short, the daemon exits with 4" with scenarios {
  with_daemon(() => {
    start_controller("0 0x1\n")
    stream("0 0x3\n")
    send_sigterm()

    var file = scenarios.read_file_bytes("data/latches.0") else panic("the data file is there")
    middle = (file.find_last_where(byte => byte != 0) else 0) / 2  // The file is padded with zeros.
    if each(true, false) { file[middle] ^= 1 } else { file.truncate(middle) }
    scenarios.write_file("data/latches.0", file)
    expect run_to_end().exit_code == 4
  })
}

// ## Data from earlier versions

// The daemon wrote this before it had a latch for unreadable lines. Its next id is 5.
fn earlier_record() -> List<u8> {
  hex = "82e7280b3c6682a85c45dd000083c74ad85dd066c01af4011e387d046571640682a85c45dd000183c74ad85dd0"
    + "66c0eed4021e387d046571640682a85c45dd18ff183f83c74ad85dd066c05a40041e00910c6871640605"
  codec.from_hex(hex) else panic("that's hex")
}

test "an earlier daemon's data opens with every latch and id" with scenarios {
  with_last_record(earlier_record(), () => {
    start_again()
    start_controller("1 0x1\n")
    expect faults() == [
      "2 critical overtemperature acknowledged",
      "4 critical unknown:255:63 active",
      "5 critical unknown:1:0 active",
      "1 minor fan_slow cleared",
    ]
  })
}

test "times that an earlier daemon saved are listed with six decimals" with scenarios {
  with_last_record(earlier_record(), () => {
    start_again()
    expect receive("viewer").lines()[1..] == [
      "2 critical overtemperature acknowledged 2027-01-07T02:14:09.139000Z",
      "4 critical unknown:255:63 active 2027-01-07T02:15:00.000000Z",
      "1 minor fan_slow cleared 2027-01-07T02:14:09.139000Z",
    ]
  })
}

test "data from before there was a history opens with an empty one" with scenarios {
  with_machine(() => {
    append_record(earlier_record())
    start_daemon()
    expect ask("detail 1\n")
      == ["detail 1 sets=1 last_set=2027-01-07T02:14:09.139000Z last_cleared=-"]
    expect ask("ack 1 a\u{1b}b\n") == ["ok 1"]
    expect masked(history()) == [
      "events 3 oldest=1 newest=3",
      "1 T started",
      "2 T acknowledged 1 minor fan_slow by=a?b",
      "3 T unlatched 1 minor fan_slow sets=1",
    ]
  })
}

test "the whole of an earlier daemon's list can be acknowledged" with scenarios {
  with_machine(() => {
    append_record(earlier_record())
    start_daemon()
    expect ask("ack all 4 ann\n") == ["ok all 2"]
    expect faults()
      == ["2 critical overtemperature acknowledged", "4 critical unknown:255:63 acknowledged"]
  })
}
