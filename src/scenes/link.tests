// What the header, the log and the history say of the link to the controller.
import time
import server/scenarios {
  checkpoint, close, listen_at, send_sigterm, set_disk_fault, wait, write_bytes, write_bytes_until,
}
import ../main {
  Setup, current_list, faults, happenings, header, history, impatient, keep_sending, no_controller,
  patient, receive, start_again, start_controller, steady, stream, with_daemon,
}
import ../transcripts { last_list, masked }

// Hangs up, and returns as the daemon connects again.
fn reconnect() {
  close("controller")
  listen_at("controller", 9000)
  wait(1s)
}

// What each list that the logger has been sent says of the controller.
fn statuses_shown() -> List<Text> {
  shown = write_bytes("logger", "", 1ms).bytes().utf8_lossy()
  shown.words().filter_map(word => word.strip_prefix("controller=")).map(status => copy status)
}

// ## Losing the controller

test "losing the controller clears no bit, even in the middle of a word" with scenarios {
  with_daemon(() => {
    start_controller("0 0x02\n0 0x0")
    close("controller")
    expect header() == "faults 1 controller=down disk=ok unreadable=0"

    start_controller("\n1 0x0\n")
    expect header() == "faults 1 controller=up disk=ok unreadable=1"
    expect faults() == ["1 critical overtemperature active"]
  })
}

test "a controller that sends no word for ten seconds is shown as down" with scenarios {
  with_daemon(() => {
    start_controller("0 0x0\n")
    wait(8s)
    stream("0 0x0\n")
    wait(8s)
    stream("noise\n")
    expect header() == "faults 1 controller=up disk=ok unreadable=1"

    wait(2s)
    expect last_list(receive("viewer"))
      == ["faults 1 controller=down disk=ok unreadable=1", "1 critical unreadable:line active"]
  })
}

// ## Overdue registers

fn logged_as_overdue(since: scenarios.Checkpoint) -> List<Text> {
  since.log_lines().filter_map(
    line => line.strip_prefix("warn: a register has stopped register=").map(n => copy n)
  )
}

test "a register that stops makes the list partial, until it's back" with scenarios {
  with_daemon(impatient, () => {
    since = checkpoint()
    _ = receive("logger")
    stream("1 0x1\n")
    keep_sending("0 0x0\n", 1s)
    expect header() == "faults 1 controller=up disk=ok unreadable=0"

    keep_sending("0 0x0\n", 1700ms)
    expect last_list(receive("logger"))
      == ["faults 1 controller=partial disk=ok unreadable=0", "1 critical door_interlock active"]
    keep_sending("0 0x0\n", 5s)
    expect logged_as_overdue(since) == ["1"]

    stream("1 0x0\n")
    expect last_list(receive("logger"))
      == ["faults 1 controller=up disk=ok unreadable=0", "1 critical door_interlock cleared"]
    expect not since.was_logged("lost the controller")
  })
}

test "only the map's registers are watched, and not between connections" with scenarios {
  with_daemon(impatient, () => {
    stream("9 0x0\n")
    keep_sending(steady, 5s)
    expect header() == "faults 0 controller=up disk=ok unreadable=0"

    close("controller")
    listen_at("controller", 9000)
    wait(1s)  // The daemon connects again now.
    keep_sending("0 0x0\n", 1s)
    expect header() == "faults 0 controller=up disk=ok unreadable=0"
    keep_sending("0 0x0\n", 2s)
    expect header() == "faults 0 controller=partial disk=ok unreadable=0"
    wait(3s)
    expect header() == "faults 0 controller=down disk=ok unreadable=0"
  })
}

test "with an empty map, no register is watched" with scenarios {
  with_daemon(Setup { ..impatient, map: "[]", silence: 1s }, () => {
    since = checkpoint()
    keep_sending("0 0x1\n", 3s)
    expect current_list()
      == ["faults 1 controller=up disk=ok unreadable=0", "1 critical unknown:0:0 active"]
    expect logged_as_overdue(since) == []
  })
}

test "the log names a register each time that it stops, and not if they all do" with scenarios {
  with_daemon(impatient, () => {
    since = checkpoint()
    for words in ["0 0x0\n", "1 0x0\n", "9 0x0\n"] {
      keep_sending(words, 3s)
      stream(steady)
    }

    expect logged_as_overdue(since) == ["1", "0", "0", "1"]

    _ = receive("logger")
    stream("1 0x0\n")
    stream("0 0x0\n")
    wait(3s)
    expect receive("logger") == no_controller
    expect logged_as_overdue(since).size == 4
  })
}

test "a register isn't taken for stopped because its word is behind a backlog" with scenarios {
  with_daemon(impatient, () => {
    since = checkpoint()
    stream(steady)
    keep_sending("0 0x0\n", 1500ms)
    set_disk_fault(:slow(450ms))
    stream("0 0x1\n")  // Register 1's time runs out during this save, while its word is waiting.
    stream("{"0 0x1\n".repeat(20_000)}1 0x0\n")
    wait(500ms)
    expect header() == "faults 1 controller=up disk=ok unreadable=0"
    expect logged_as_overdue(since) == []
    expect not happenings().has("controller partial")
  })
}

test "a link that keeps dropping doesn't hide a register that has stopped" with scenarios {
  with_daemon(impatient, () => {
    since = checkpoint()
    expect statuses_shown() == ["down"]
    keep_sending("0 0x0\n", 1400ms)
    reconnect()
    expect statuses_shown() == ["up", "down"]

    keep_sending("0 0x0\n", 300ms)
    expect statuses_shown() == ["up"]
    keep_sending("0 0x0\n", 300ms)
    expect statuses_shown() == ["partial"]
    keep_sending("0 0x0\n", 600ms)
    reconnect()
    keep_sending("0 0x0\n", 1500ms)
    expect statuses_shown() == ["down", "partial"]
    expect logged_as_overdue(since) == ["1"]

    stream("1 0x0\n")
    expect statuses_shown() == ["up"]
  })
}

test "the time after a connection's last word isn't a register's silence" with scenarios {
  with_daemon(impatient, () => {
    since = checkpoint()
    _ = statuses_shown()
    stream(steady)
    for _ in 0..3 {
      _ = write_bytes_until("controller", "", 3s, so_far => so_far.is_closed())
      reconnect()
    }

    _ = write_bytes("controller", "0 0x0\n", 500ms)
    stream("1 0x0\n")
    expect statuses_shown() == ["up", "down", "up"]
    expect since.log_lines().count(line => line.contains("connected to the controller")) == 3
    expect logged_as_overdue(since) == []
  })
}

test "a restart begins a register's silence again" with scenarios {
  with_daemon(impatient, () => {
    since = checkpoint()
    keep_sending("0 0x0\n", 3s)
    expect header().contains(" controller=partial ") and logged_as_overdue(since) == ["1"]

    send_sigterm()
    listen_at("controller", 9000)
    start_again(impatient)
    keep_sending("0 0x0\n", 1s)
    expect header().contains(" controller=up ")
    keep_sending("0 0x0\n", 2s)
    expect header().contains(" controller=partial ") and logged_as_overdue(since) == ["1", "1"]
  })
}

// ## The link's events

test "the history has each change of the header's word for the controller" with scenarios {
  with_daemon(impatient, () => {
    keep_sending(steady, 1s)
    stream("junk\n")
    keep_sending(steady, 3s)
    keep_sending("0 0x0\n", 3s)
    keep_sending(steady, 1s)
    if each(true, false) { close("controller") } else { wait(10s) }
    expect happenings() == [
      "started",
      "controller up",
      "latched 1 critical unreadable:line",
      "cleared 1 critical unreadable:line",
      "controller partial",
      "controller up",
      "controller down",
    ]
  })
}

test "each connection's first word is recorded in its turn, before its faults" with scenarios {
  with_daemon(patient, () => {
    stream("junk\n0 0x1\n")
    close("controller")
    start_controller("0 0x0\n")
    expect happenings(2) == [
      "latched 1 critical unreadable:line",
      "controller up",
      "latched 2 minor fan_slow",
      "controller down",
      "controller up",
      "cleared 2 minor fan_slow",
    ]
  })
}

test "a link that keeps dropping is recorded as chattering, until it has held" with scenarios {
  with_daemon(Setup { ..impatient, silence: 1s }, () => {
    words = "0 0x2\n1 0x0\n"
    expect statuses_shown() == ["down"]
    for _ in 0..15 {
      keep_sending(words, 100ms)
      reconnect()
      expect statuses_shown() == ["up", "down"]
    }

    up_at = checkpoint().at
    keep_sending(words, 12s)
    close("controller")
    events = history(20)
    expect masked(events) == [
      "events 5 oldest=1 newest=24",
      "20 T controller down",
      "21 T controller up",
      "22 T controller chattering",
      "23 T controller up",
      "24 T controller down",
    ]
    expect time.parse(events[4][3..30]) is some(held_at)
      and 10_000 <= held_at.ms() - up_at <= 10_020
  })
}

test "a restart ends a link's chatter" with scenarios {
  with_daemon(patient, () => {
    for _ in 0..11 {
      keep_sending(steady, 100ms)
      reconnect()
    }

    stream("0 0x2\n")
    since = checkpoint()
    send_sigterm()
    expect since.exit_codes() == [0]

    start_again(patient)
    start_controller("0 0x2\n")
    expect masked(history(21)) == [
      "events 5 oldest=1 newest=25",
      "21 T controller chattering",
      "22 T latched 1 critical overtemperature",
      "23 T stopped",
      "24 T started",
      "25 T controller up",
    ]
  })
}
