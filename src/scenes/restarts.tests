// What outlasts a restart, a kill or a power cut.
import server/scenarios { kill, power_loss, send_sigterm, set_disk_fault, wait }
import ../main {
  Stop, ack, ask, current_list, faults, happenings, header, history, list_after, listed_time,
  patient, receive, send, start_again, start_controller, stop, stream, whole_history, with_daemon,
}
import ../transcripts { is_time, masked }
import /test/words { fill_registers }

// ## Between saves

test "latches, their times and their acknowledgments outlast the daemon" with scenarios {
  with_daemon(() => {
    start_controller("0 0x3\n0 0x2\n1 0x3\n1 0x1\n")
    expect ack(2) == "ok 2" and ack(4) == "ok 4"
    before = copy send("late", "").lines()[1..].join("\n")

    stop(each(Stop.all))
    start_again()
    expect receive("viewer") == "faults 3 controller=down disk=ok unreadable=0\n{before}\n"

    // The acknowledged fault cleared meanwhile, and the id 4 isn't used again.
    start_controller("0 0x0\n1 0x3\n")
    expect faults() == [
      "3 critical unknown:1:0 active",
      "5 critical unknown:1:1 active",
      "1 minor fan_slow cleared",
    ]
  })
}

test "a bit that set again is still set after a restart, so its fault stays" with scenarios {
  with_daemon(() => {
    start_controller("0 0x1\n")
    for word in ["0 0x0\n", "0 0x1\n"] { stream(word) }  // Each is saved by itself.
    stop(each(Stop.all))
    start_again()
    expect faults() == ["1 minor fan_slow active"]
    expect ack(1) == "ok 1"
    expect faults() == ["1 minor fan_slow acknowledged"]
  })
}

test "the latches and the next id outlast a checkpoint" with scenarios {
  with_daemon(() => {
    start_controller("0 0x3\n0 0x0\n")
    expect ack(2) == "ok 2"
    wait(2h)  // The data file gets a checkpoint within an hour of a write.
    power_loss()

    start_again()
    start_controller("0 0x2\n")
    expect faults() == ["3 critical overtemperature active", "1 minor fan_slow cleared"]
  })
}

test "after the map is edited, a latch takes its bit's new name, or becomes unknown"
    with scenarios {
  with_daemon(patient, () => {
    stream("0 0x3\n")
    latched_at = listed_time("fan_slow")
    send_sigterm()
    scenarios.write_file(
      "map.json",
      `[{"register": 0, "bit": 0, "name": "fan_stalled", "severity": "critical"}]`,
    )
    start_again(patient)
    expect receive("viewer").lines()[1..] == [
      "1 critical fan_stalled active {latched_at}",
      "2 critical unknown:0:1 active {latched_at}",
    ]

    expect ack(1) == "ok 1"
    expect masked(history(3)) == [
      "events 5 oldest=1 newest=7",
      "3 T latched 1 minor fan_slow",
      "4 T latched 2 critical overtemperature",
      "5 T stopped",
      "6 T started",
      "7 T acknowledged 1 critical fan_stalled by=ann",
    ]
  })
}

// ## At any moment

test "whatever fails, what was shown as saved is kept" with scenarios {
  with_daemon(() => {
    start_controller("0 0x1\n0 0x0\n1 0x1\n1 0x0\n")
    (reply, shown) = simulate(() => {
      stream("0 0x2\n0 0x0\n")
      (ack(1), current_list())
    })

    power_loss()
    start_again()
    kept = faults()
    expect kept.has("2 critical unknown:1:0 cleared")
    if reply == "ok 1" { expect not kept.any(line => line.contains("fan_slow")) }
    if shown.any(line => line.starts_with("3 ")) {
      expect kept.any(line => line.starts_with("3 critical overtemperature "))
    }
  })
}

test "whatever fails, shown events are kept, and the history agrees with the list" with scenarios {
  with_daemon(() => {
    start_controller("0 0x1\n")
    (reply, received) = simulate(() => {
      stream("0 0x2\n0 0x0\n0 0x6\n")
      reply = ack(1)
      stream("0 0x4\n")
      (reply, send("logger", "history 1\n"))
    })

    power_loss()
    start_again()
    events = whole_history()
    for at, event in events { expect event.starts_with("{at + 1} ") }
    for line in received.split('\n').list().first_items(received.count("\n")) {
      if line.words().list() is [_, time, ..] and is_time(time) { expect events.has(line) }
    }

    expect list_after(events) == faults().sorted()
    if reply == "ok 1" {
      expect events.any(event => event.ends_with("fan_slow by=ann"))
    }
  })
}

test "after a crash in the middle of a save, ids wait until the disk has room" with scenarios {
  with_daemon(() => {
    start_controller("0 0x1\n")
    set_disk_fault(:slow(5s))
    stream("0 0x3\n")
    kill()
    set_disk_fault(:full)
    start_again()
    expect header() == "faults 2 controller=down disk=failing unreadable=0"
    expect faults() == ["- critical overtemperature active", "- minor fan_slow active"]

    set_disk_fault(:ok)
    wait(1m)
    expect faults() == ["2 critical overtemperature active", "1 minor fan_slow active"]
  })
}

test "after a crash in the middle of a save, its events wait for the disk" with scenarios {
  with_daemon(patient, () => {
    stream("0 0x1\n")
    before = history()
    set_disk_fault(:slow(5s))
    stream("0 0x3\n")
    kill()
    set_disk_fault(:full)
    start_again(patient)
    expect history() == before

    set_disk_fault(:ok)
    wait(1m)
    expect happenings(4) == ["latched 2 critical overtemperature", "started"]
  })
}

test "a crash during a checkpoint of a full history loses no event that was shown" with scenarios {
  set_time_limit(120s)
  with_daemon(patient, () => {
    // Sixteen registers flap until they chatter, which fills the history and starts a checkpoint.
    set_disk_fault(:slow(200ms))
    stream((fill_registers(16) + fill_registers(16, "0x0")).repeat(51))
    for register in 20..20 + each(1, 2, 4) { stream("{register} 0x1\n") }
    shown = ask("history\n")
    expect shown.size == 1001

    power_loss()
    set_disk_fault(:ok)
    start_again(patient)
    first = shown[1].cut(' ').0.to_int() else panic("an event begins with its number")
    expect history(first)[1..] == shown[1..]
    expect history()[0].replace("=", " ").words().list() is [_, _, _, oldest, _, newest]
      and oldest.to_int().map(number => number + 99_999) == newest.to_int()
  })
}
