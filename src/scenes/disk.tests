// What subscribers see while the data folder's disk is in trouble.
import tasks
import time
import server/scenarios {
  checkpoint, kill, power_loss, set_disk_fault, wait, write_bytes, write_bytes_until,
}
import ../main {
  ack, ask, chatter, current_list, faults, header, history, listed_time, patient, receive,
  start_again, start_controller, stream, with_daemon,
}
import ../transcripts { last_list, masked }
import /test/words { fill_registers }

// ## A disk that fails

test "a failing disk hides no fault, and the daemon catches up when it recovers" with scenarios {
  with_daemon(() => {
    start_controller("0 0x1\n")
    set_disk_fault(each(:full, :error))
    stream("0 0x3\n0 0x1\n")
    expect ack(1) == "unsaved 1"
    expect ack(2) == "error unknown-id 2"
    expect current_list() == [
      "faults 2 controller=up disk=failing unreadable=0",
      "- critical overtemperature cleared",
      "1 minor fan_slow acknowledged",
    ]

    set_disk_fault(:ok)
    wait(2s)
    saved: List<Text> = ["2 critical overtemperature cleared", "1 minor fan_slow acknowledged"]
    pushed = last_list(receive("viewer"))
    expect pushed[0] == "faults 2 controller=up disk=ok unreadable=0" and pushed[1..] == saved
    expect ack(1) == "ok 1"

    power_loss()
    start_again()
    expect faults() == saved
  })
}

test "a daemon that starts on a full disk still shows its latches" with scenarios {
  with_daemon(() => {
    start_controller("0 0x1\n")
    kill()
    set_disk_fault(:full)
    start_again()
    start_controller("0 0x3\n")
    expect faults() == ["- critical overtemperature active", "1 minor fan_slow active"]

    set_disk_fault(:ok)
    wait(2s)
    expect faults() == ["2 critical overtemperature active", "1 minor fan_slow active"]
  })
}

test "while the disk fails, events wait with their true times" with scenarios {
  with_daemon(patient, () => {
    stream("0 0x0\n")
    set_disk_fault(each(:full, :error, :slow(20s)))
    stream("0 0x2\n")
    wait(1s)
    expect faults() == ["- critical overtemperature active"]
    latched_at = listed_time("overtemperature")
    expect masked(history()) == ["events 2 oldest=1 newest=2", "1 T started", "2 T controller up"]
    expect ask("detail 1\n") == ["error unknown-id 1"]

    set_disk_fault(:ok)
    wait(20s)
    expect header().contains("disk=ok")
    expect history(3)
      == ["events 1 oldest=1 newest=3", "3 {latched_at} latched 1 critical overtemperature"]
  })
}

// ## A slow disk

test "a stalled disk holds a new fault back for less than a second" with scenarios {
  with_daemon(() => {
    start_controller("0 0x1\n")
    _ = receive("viewer")
    set_disk_fault(:slow(5s))
    stream("0 0x3\n")
    wait(500ms)
    expect last_list(receive("viewer")) == [
      "faults 2 controller=up disk=failing unreadable=0",
      "- critical overtemperature active",
      "1 minor fan_slow active",
    ]

    wait(6s)
    expect last_list(receive("viewer")).has("2 critical overtemperature active")
  })
}

// Streams `words` and then a moment's overheating. Returns whether a viewer sees that in time.
fn is_overtemperature_shown(words: Str, limit: Duration) -> Bool {
  _ = receive("viewer")
  (_, received) = tasks.all(
    () => _ = write_bytes("controller", "{words}0 0x2\n0 0x0\n", limit),
    () => write_bytes_until(
      "viewer",
      "",
      limit,
      so_far => so_far.bytes().contains("overtemperature"),
    ),
  )
  received.bytes().contains("overtemperature")
}

test "a slow disk doesn't leave the daemon behind a busy controller" with scenarios {
  with_daemon(() => {
    start_controller("")
    set_disk_fault(:slow(400ms))
    expect is_overtemperature_shown(chatter(1000), 2s)
  })
}

test "whatever the disk's speed and the backlog, a fault waits two saves at most" with scenarios {
  with_daemon(() => {
    start_controller("")
    sync_time = each(10ms, 200ms, 490ms, 700ms, 5s)
    set_disk_fault(:slow(sync_time))
    expect is_overtemperature_shown(
      chatter(each(1, 64, 200, 1500)),
      min(sync_time, 500ms) * 2 + 200ms,
    )
  })
}

// Returns what the logger gets while a bit changes 20 times a second, and for up to 100 ms more.
fn read_while_flapping(duration: Duration) -> Text {
  (received, _) = tasks.all(
    () => write_bytes_until("logger", "", duration, _ => false),
    () => for i in 1..=duration.ms() / 50 { _ = write_bytes("controller", "1 0x{i % 2}\n", 48ms) },
  )
  received.bytes().utf8_lossy()
}

test "however slow the disk, a fault is listed within a second, with its true time" with scenarios {
  set_time_limit(120s)
  with_daemon(() => {
    // The longer list is several times what a connection holds.
    start_controller(fill_registers(each(0, 60)))
    _ = receive("logger")
    set_disk_fault(:slow(each(10ms, 300ms, 490ms, 700ms, 5s)))

    // The fault comes at any point in the saves of a bit that flaps.
    earlier = read_while_flapping(50ms * each(1, 6, 11, 31))
    sent_at = checkpoint().at
    _ = write_bytes("controller", "0 0x2\n", 1ms)
    lines = (earlier + read_while_flapping(900ms)).lines().map(line => copy line)

    at = lines.find_where(line => line.contains(" overtemperature "))
      else panic("it wasn't listed in time")
    expect time.parse(lines[at].last_bytes(27)) is some(latched_at)
      and latched_at.ms() - sent_at <= 50
    list_header = lines[..at].last_where(line => line.starts_with("faults ")) else ""
    expect list_header.contains(" disk=failing ") or not lines[at].starts_with("- ")
  })
}
