// What panels and loggers are sent, and what they may send.
import tasks
import server/scenarios { checkpoint, close, set_disk_fault, wait, write_bytes, write_bytes_until }
import ../main { no_controller, patient, receive, send, start_controller, stream, with_daemon }
import ../transcripts { last_list }
import /test/words { fill_registers }

test "a subscriber gets the list when it connects, and when it asks" with scenarios {
  with_daemon(() => {
    expect receive("panel") == no_controller
    expect send("panel", "li") == ""
    expect send("panel", "st\r\n") == no_controller
  })
}

test "each change is pushed to every subscriber, and a repeated word isn't" with scenarios {
  with_daemon(() => {
    for name in ["panel", "logger"] { _ = receive(name) }
    start_controller("0 0x1\n0 0x2\n7 0x100\n")
    for name in ["panel", "logger"] {
      expect last_list(receive(name)) == [
        "faults 3 controller=up disk=ok unreadable=0",
        "2 critical overtemperature active",
        "3 critical unknown:7:8 active",
        "1 minor fan_slow cleared",
      ]
    }

    stream("0 0x2\n7 0x100\n")
    expect receive("panel") == ""
  })
}

test "a logger that has been quiet for days is still told of a fault" with scenarios {
  with_daemon(() => {
    _ = receive("logger")
    wait(72h)
    expect not write_bytes("logger", "", 1s).is_closed()
    start_controller("0 0x1\n")
    expect last_list(receive("logger"))[1..] == ["1 minor fan_slow active"]
  })
}

test "a bad line closes only its own connection" with scenarios {
  with_daemon(() => {
    _ = receive("panel")
    _ = receive("stranger")
    reply = write_bytes("stranger", each("POST / HTTP/1.1\r\nlist\n", "x".repeat(2000) + "\n"), 1s)
    expect reply.bytes() == "error bad-request\n"
    expect reply.is_closed()
    expect send("panel", "list\n") == no_controller
  })
}

test "a request may be 1,024 bytes with its line ending, and no more" with scenarios {
  with_daemon(() => {
    _ = receive("panel")
    expect send("panel", "list".pad_end(1023) + "\n") == no_controller
    expect send("panel", "list".pad_end(1024) + "\n") == "error bad-request\n"
  })
}

test "dropping subscribers is logged once each time that the places fill up" with scenarios {
  with_daemon(
    () => for round in 0..2 {
      since = checkpoint()
      names = List.filled_by(260, i => "leak-{round}-{i}")
      for name in names { _ = write_bytes(name, "", 10ms) }
      expect since.log_lines().count(line => line.contains("too many subscribers")) == 1
      for name in names { close(name) }
      wait(3s)
    }
  )
}

// Returns what a panel gets while it asks for each id's detail in turn, 20 times a second, and a
// bit changes as often. A write can take 100 ms, so the requests go in twos.
fn poll_while_flapping(edit asked_count: Int, duration: Duration) -> Text {
  var received = ""
  _ = tasks.all(
    () => {
      end = Clock.monotonic() + duration
      while Clock.monotonic() + 110ms < end {
        next_at = Clock.monotonic() + 100ms
        requests = "detail {asked_count + 1}\ndetail {asked_count + 2}\n"
        asked_count += 2
        received.add(write_bytes("panel", requests, 1ms).bytes().utf8_lossy())
        _ = tasks.sleep(next_at - Clock.monotonic())
      }
    },
    () => for i in 1..=duration.ms() / 50 { _ = write_bytes("controller", "1 0x{i % 2}\n", 48ms) },
  )
  received
}

test "a panel that polls gets a long list within a second, and every reply in order"
    with scenarios {
  with_daemon(patient, () => {
    set_disk_fault(:slow(each(100ms, 300ms)))
    stream(fill_registers(20))
    wait(1s)

    var asked_count = 0
    before = poll_while_flapping(edit asked_count, 2s)
    _ = write_bytes("controller", "0 0x2\n", 1ms)
    after = poll_while_flapping(edit asked_count, 1s)
    expect after.contains(" overtemperature ")

    rest = write_bytes_until("panel", "", 2s, _ => false).bytes().utf8_lossy()
    expect (before + after + rest).lines()
        .filter_map(line => line.strip_prefix("detail "))
        .map(reply => copy reply.cut(' ').0)
      == List.filled_by(asked_count, i => "{i + 1}")
  })
}
