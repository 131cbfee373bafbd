// The requests `ack` and `ack all`.
import sim
import tasks
import server/scenarios { checkpoint, close, power_loss, set_disk_fault, wait, write_bytes }
import ../main {
  Stop, ack, ack_all, ask, current_list, faults, header, history, list_after, patient, receive,
  send, start_again, start_controller, stop, stream, whole_history, with_daemon,
}
import ../transcripts { last_list, masked }

// ## One fault

test "a fault goes once it has cleared and been acknowledged, in either order" with scenarios {
  with_daemon(() => {
    start_controller("0 0x3\n0 0x2\n")
    expect ack(1) == "ok 1"
    expect ack(2) == "ok 2"
    expect faults() == ["2 critical overtemperature acknowledged"]

    stream("0 0x0\n")
    expect faults() == []
  })
}

test "an acknowledgment can be repeated, and never counts for a later latch" with scenarios {
  with_daemon(() => {
    expect ack(1) == "error unknown-id 1"
    start_controller("0 0x1\n0 0x0\n")
    expect faults() == ["1 minor fan_slow cleared"]
    expect ack(1) == "ok 1"

    stream("0 0x1\n0 0x0\n")
    expect ack(1) == "ok 1"
    expect faults() == ["2 minor fan_slow cleared"]
  })
}

test "faults can be acknowledged while the controller is down, and that lasts" with scenarios {
  with_daemon(patient, () => {
    stream("0 0x3\n0 0x2\n")
    close("controller")
    expect header() == "faults 2 controller=down disk=ok unreadable=0"
    expect ack(1) == "ok 1" and ack(2) == "ok 2"
    expect faults() == ["2 critical overtemperature acknowledged"]

    start_controller("0 0x3\n")
    expect faults() == ["2 critical overtemperature acknowledged", "3 minor fan_slow active"]
    expect masked(ask("detail 2\n")) == ["detail 2 sets=1 last_set=T last_cleared=-"]
  })
}

test "each latch, acknowledgment and unlatch is logged once" with scenarios {
  with_daemon(() => {
    since = checkpoint()
    start_controller("0 0x2\n0 0x0\n0 0x2\n")
    for _ in 0..2 { _ = ack(1) }
    stream("0 0x0\n")
    expect since.log_lines().filter(line => line.contains("overtemperature")) == [
      `info: latched id=1 fault="overtemperature" severity="critical"`,
      `info: acknowledged id=1 fault="overtemperature" severity="critical" operator="ann"`,
      `info: unlatched id=1 fault="overtemperature" severity="critical"`,
    ]
  })
}

test "panels that acknowledge at once, as the bit clears, are all confirmed" with scenarios {
  with_daemon(() => {
    start_controller("0 0x3\n")
    since = checkpoint()
    sim.set_max_delay(50ms)  // Otherwise a sync can take many seconds, which is a stalled disk.
    (_, replies) = simulate(
      only: [],
      () => tasks.all(() => stream("0 0x1\n"), () => tasks.map_index(3, i => ack(2, "panel-{i}"))),
    )

    expect replies == ["ok 2", "ok 2", "ok 2"]
    expect faults() == ["1 minor fan_slow active"]
    expect since.log_lines().count(line => line.contains("acknowledged")) == 1
  })
}

// ## The whole list

test "the whole list is acknowledged from the top down, and that's kept" with scenarios {
  with_daemon(patient, () => {
    for words in ["0 0x7\n", "1 0x81\n", "0 0x4\n"] { stream(words) }
    expect ask("ack all 5 ann\n") == ["ok all 5"]
    still_set: List<Text> = [
      "4 critical door_interlock acknowledged",
      "3 major coolant_low acknowledged",
      "5 info service_due acknowledged",
    ]
    expect faults() == still_set
    expect masked(history(10)) == [
      "events 7 oldest=1 newest=16",
      "10 T acknowledged 2 critical overtemperature by=ann",
      "11 T unlatched 2 critical overtemperature sets=1",
      "12 T acknowledged 4 critical door_interlock by=ann",
      "13 T acknowledged 3 major coolant_low by=ann",
      "14 T acknowledged 1 minor fan_slow by=ann",
      "15 T unlatched 1 minor fan_slow sets=1",
      "16 T acknowledged 5 info service_due by=ann",
    ]

    expect ask("ack all 5 bob\n") == ["ok all 0"]
    expect history(17) == ["events 0 oldest=1 newest=16"]

    stop(each(Stop.all))
    start_again(patient)
    expect faults() == still_set
    start_controller("0 0x0\n1 0x0\n")
    expect faults() == []
  })
}

test "a fault that's already acknowledged keeps its operator, and isn't counted" with scenarios {
  with_daemon(patient, () => {
    since = checkpoint()
    stream("0 0x3\n")
    expect ask("ack 1 bob\n") == ["ok 1"]
    expect ask("ack all 2 ann\n") == ["ok all 1"]
    expect masked(history(5)[1..]) == [
      "5 T acknowledged 1 minor fan_slow by=bob",
      "6 T acknowledged 2 critical overtemperature by=ann",
    ]
    expect since.log_lines().filter(line => line.contains("acknowledged")) == [
      `info: acknowledged id=1 fault="fan_slow" severity="minor" operator="bob"`,
      `info: acknowledged id=2 fault="overtemperature" severity="critical" operator="ann"`,
    ]
  })
}

test "the whole list includes unknown bits, unreadable lines and chatter" with scenarios {
  with_daemon(patient, () => {
    for words in ["junk\n", "9 0x1\n", "0 0x2\n0 0x0\n".repeat(250)] { stream(words) }
    expect ask("ack all 3 a\u{1b}b\n") == ["ok all 3"]
    expect masked(history(106)) == [
      "events 4 oldest=1 newest=109",
      "106 T acknowledged 1 critical unreadable:line by=a?b",
      "107 T acknowledged 2 critical unknown:9:0 by=a?b",
      "108 T acknowledged 3 critical overtemperature by=a?b",
      "109 T unlatched 3 critical overtemperature sets=250",
    ]
  })
}

test "on a full disk, the whole list is acknowledged, and saved later" with scenarios {
  with_daemon(patient, () => {
    for words in ["0 0x3\n", "0 0x0\n"] { stream(words) }
    set_disk_fault(:full)
    expect ask("ack all 2 ann\n") == ["unsaved all 2"]
    expect current_list() == ["faults 0 controller=up disk=failing unreadable=0"]
    expect history(7) == ["events 0 oldest=1 newest=6"]
    expect ask("ack all 2 ann\n") == ["unsaved all 0"]

    set_disk_fault(:ok)
    wait(2s)
    expect current_list() == ["faults 0 controller=up disk=ok unreadable=0"]
    expect masked(history(10))
      == ["events 1 oldest=1 newest=10", "10 T unlatched 1 minor fan_slow sets=1"]
  })
}

test "without an operator's name, none of the list is acknowledged" with scenarios {
  with_daemon(patient, () => {
    stream("0 0x1\n")
    _ = receive("panel")
    reply = write_bytes("panel", "ack all 1\n", 1s)
    expect reply.bytes() == "error bad-request\n" and reply.is_closed()
    expect faults() == ["1 minor fan_slow active"]
  })
}

test "a fault that latches while the operator types isn't acknowledged" with scenarios {
  with_daemon(patient, () => {
    stream("0 0x1\n")
    expect last_list(send("panel", "ack all 1 a"))[1..] == ["1 minor fan_slow active"]
    stream("0 0x3\n0 0x1\n")
    expect ask("nn\n") == ["ok all 1"]
    expect faults() == ["2 critical overtemperature cleared", "1 minor fan_slow acknowledged"]

    // Nor does a repeat count for the next latch of a bit that it covered.
    stream("0 0x0\n0 0x1\n")
    expect ask("ack all 1 ann\n") == ["ok all 0"]
    expect faults() == ["2 critical overtemperature cleared", "3 minor fan_slow active"]
  })
}

test "the whole list can't be acknowledged up to an id that no list has shown" with scenarios {
  with_daemon(patient, () => {
    expect ask("ack all 0 ann\nack all 1 ann\n") == ["ok all 0", "error unknown-id 1"]
    stream("0 0x1\n")
    set_disk_fault(:full)
    stream("0 0x3\n")
    expect ask("ack all 2 ann\nack all 99 ann\n") == ["error unknown-id 2", "error unknown-id 99"]
    expect faults() == ["- critical overtemperature active", "1 minor fan_slow active"]
    expect ask("ack all 1 ann\n") == ["unsaved all 1"]
    expect faults() == ["- critical overtemperature active", "1 minor fan_slow acknowledged"]
  })
}

test "the reply for the whole list takes its turn among the others" with scenarios {
  with_daemon(patient, () => {
    stream("0 0x7\n0 0x0\n")
    expect masked(ask("ack 3 bob\ndetail 1\nack all 3 ann\ndetail 1\nhistory 14\n")) == [
      "ok 3",
      "detail 1 sets=1 last_set=T last_cleared=T",
      "ok all 2",
      "gone 1",
      "events 1 oldest=1 newest=14",
      "14 T unlatched 1 minor fan_slow sets=1",
    ]
  })
}

test "panels that acknowledge the whole list at once share out its faults" with scenarios {
  with_daemon(patient, () => {
    stream("0 0x7\n")
    since = checkpoint()
    sim.set_max_delay(50ms)  // Otherwise a sync can take many seconds, which is a stalled disk.
    (_, replies) = simulate(
      only: [],
      () => tasks.all(
        () => stream("0 0x1\n1 0x1\n"),
        () => tasks.map_index(3, i => ack_all(i + 1, "panel-{i}")),
      ),
    )

    counts = replies.filter_map(reply => reply.strip_prefix("ok all ")?.to_int())
    expect counts.size == 3 and counts.sum() == 3
    expect faults() == ["4 critical door_interlock active", "1 minor fan_slow acknowledged"]
    expect since.log_lines().count(line => line.contains("acknowledged")) == 3
  })
}

test "whatever fails, the whole list is acknowledged with its events, or none is" with scenarios {
  with_daemon(patient, () => {
    stream("0 0x7\n1 0x81\n0 0x4\n")
    before = faults()
    after = before
      .filter(line => line.ends_with(" active"))
      .map(line => line.replace(" active", " acknowledged"))
    _ = receive("logger")
    (reply, received) = simulate(() => (ack_all(5), receive("logger")))

    // No list has the job half done. The last may have been cut off by a fault.
    for list in received.split_text("faults ").list()[1..] {
      is_untouched = list.starts_with("5") and not list.contains(" acknowledged ")
      is_done = list.starts_with("3") and not list.contains(" active ")
      expect is_untouched or is_done or list.is_empty()
    }

    power_loss()
    start_again(patient)
    events = whole_history()
    is_kept = faults() == after
    expect is_kept or (faults() == before and not reply.starts_with("ok"))
    expect events.count(event => event.ends_with(" by=ann")) == if is_kept { 5 } else { 0 }
    expect list_after(events) == faults().sorted()
  })
}
