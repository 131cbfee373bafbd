// What the daemon makes of the controller's lines.
import time
import server/scenarios { checkpoint, close, kill, wait, write_bytes }
import ../main {
  Stop, ack, current_list, faults, header, impatient, keep_sending, patient, receive, start_again,
  start_controller, steady, stop, stream, with_daemon,
}
import ../transcripts { last_list }

// ## Words

test "a fault has the time when its bit first set" with scenarios {
  with_daemon(() => {
    start_controller("")
    before = checkpoint().at
    stream("0 0x1\n")
    after = checkpoint().at
    for word in ["0 0x0\n", "0 0x1\n"] { stream(word) }
    shown = receive("panel").trim().cut_last(' ').1 else ""
    expect time.parse(shown) is some(latched_at) and before <= latched_at.ms() <= after
  })
}

test "a bit that's set in just one word of a long burst is latched" with scenarios {
  with_daemon(() => {
    quiet = "0 0x0\n".repeat(20_000)
    start_controller("{quiet}0 0x2\n{quiet}")
    expect faults() == ["1 critical overtemperature cleared"]
  })
}

test "a word whose end arrives with the next word is kept, and they share a list" with scenarios {
  with_daemon(() => {
    start_controller("0 0x1\n1 0")
    _ = receive("logger")
    stream("x1\n0 0x0\n")
    received = receive("logger")
    expect received.lines().size == 3
    expect last_list(received)[1..] == ["2 critical unknown:1:0 active", "1 minor fan_slow cleared"]
  })
}

test "a controller that never pauses can't put off saving and publishing" with scenarios {
  with_daemon(() => {
    start_controller("")
    _ = receive("logger")

    // Work takes no time here, so the delay is measured in bytes. The long lines keep this quick.
    megabyte = ("1 0x0".pad_end(1023) + "\n").repeat(1024)
    words = "{megabyte.repeat(each(0, 1, 3))}0 0x1\n{megabyte.repeat(3)}0 0x0\n{megabyte}"
    _ = write_bytes("controller", words, 5s)

    // The fault is shown with its id, so it was saved, before the word that clears it is read.
    received = receive("logger")
    expect received.contains("\n1 minor fan_slow active ")
    expect last_list(received)[1..] == ["1 minor fan_slow cleared"]
  })
}

test "a word may have leading zeros and extra spaces, but no sign or other prefix" with scenarios {
  with_daemon(patient, () => {
    for line in ["007 0x1\n", " 6\t0xA \r\n", "5 0x00000000000000000001\n"] { stream(line) }
    latched: List<Text> = [
      "1 critical unknown:7:0 active",
      "2 critical unknown:6:1 active",
      "3 critical unknown:6:3 active",
      "4 critical unknown:5:0 active",
    ]
    expect header() == "faults 4 controller=up disk=ok unreadable=0" and faults() == latched

    for line in ["3 0X1\n", "4 1\n", "+8 0x1\n"] { stream(line) }
    expect header() == "faults 5 controller=up disk=ok unreadable=3"
    expect faults() == latched + ["5 critical unreadable:line active"]
  })
}

// ## Unreadable lines

test "an unreadable line is counted, and the words around it are kept" with scenarios {
  with_daemon(() => {
    since = checkpoint()
    start_controller("0 0x1\n0 oops\n{"0".repeat(5000)}\n1 0x1\n")
    expect header() == "faults 3 controller=up disk=ok unreadable=2"
    expect since.log_lines().count(line => line.contains("unreadable line")) == 1
    expect faults() == [
      "2 critical unreadable:line active",
      "3 critical unknown:1:0 active",
      "1 minor fan_slow active",
    ]
  })
}

test "an unreadable line latches a fault, which is logged and kept like any other" with scenarios {
  with_daemon(impatient, () => {
    keep_sending(steady, 3s)
    since = checkpoint()
    stream("256 0x1\n")
    expect current_list()
      == ["faults 1 controller=up disk=ok unreadable=1", "1 critical unreadable:line active"]
    expect since.was_logged("256 0x1")

    keep_sending(steady, 1s)
    expect faults() == ["1 critical unreadable:line active"]
    keep_sending(steady, 2s)
    expect faults() == ["1 critical unreadable:line cleared"]

    before = copy receive("late").lines()[1]
    kill()
    start_again(impatient)
    expect receive("viewer") == "faults 1 controller=down disk=ok unreadable=0\n{before}\n"
    expect ack(1) == "ok 1"
    expect faults() == []
  })
}

test "unreadable lines that keep coming share one latch and one acknowledgment" with scenarios {
  with_daemon(impatient, () => {
    too_wide = "0 0x10000000000000001\n"
    keep_sending(steady + too_wide, 1s)
    expect faults() == ["1 critical unreadable:line active"]
    expect ack(1) == "ok 1"
    keep_sending(steady + too_wide, 5s)
    expect faults() == ["1 critical unreadable:line acknowledged"]

    keep_sending(steady, 3s)
    expect faults() == []
    stream(too_wide)
    expect faults() == ["2 critical unreadable:line active"]
  })
}

test "an unreadable line latches in its turn, and time alone doesn't clear it" with scenarios {
  with_daemon(impatient, () => {
    stream("0 0x1\njunk\n0 0x3\n")
    expected: List<Text> = [
      "2 critical unreadable:line active",
      "3 critical overtemperature active",
      "1 minor fan_slow active",
    ]
    expect faults() == expected

    close("controller")
    wait(5s)
    expect faults() == expected
  })
}

test "a blank line is counted, and latches nothing" with scenarios {
  with_daemon(impatient, () => {
    stream("{steady}\n  \n{steady}")
    expect current_list() == ["faults 0 controller=up disk=ok unreadable=2"]
  })
}

test "each line that latches is logged, though it's too long or isn't the first" with scenarios {
  with_daemon(impatient, () => {
    since = checkpoint()
    stream("\nfirst\nsecond\n")
    expect ack(1) == "ok 1"
    keep_sending(steady, 3s)
    stream("third{"!".repeat(5000)}\n")

    fault = `fault="unreadable:line" severity="critical"`
    logged = since.log_lines().filter(line => line.contains(fault))
    expect logged.size == 4
      and logged[..3] == [
        "info: latched id=1 {fault} line=\"first\"",
        "info: acknowledged id=1 {fault} operator=\"ann\"",
        "info: unlatched id=1 {fault}",
      ]
    expect logged[3].starts_with("info: latched id=2 {fault} line=\"third!!!")
  })
}

test "after a restart, the unreadable line's fault takes the whole time to clear" with scenarios {
  with_daemon(impatient, () => {
    stream("junk\n")
    stop(each(Stop.all))
    wait(1m)
    start_again(impatient)
    keep_sending(steady, 1500ms)
    expect faults() == ["1 critical unreadable:line active"]
    keep_sending(steady, 1s)
    expect faults() == ["1 critical unreadable:line cleared"]
  })
}

test "a new connection neither hastens nor puts off the clearing" with scenarios {
  with_daemon(() => {
    start_controller("junk\n")
    close("controller")
    start_controller(steady)
    wait(6s)
    stream(steady)
    expect faults() == ["1 critical unreadable:line active"]
    wait(2s)
    stream(steady)
    expect faults() == ["1 critical unreadable:line cleared"]
  })
}

test "an unreadable line that's cut off by a disconnect is dropped" with scenarios {
  with_daemon(() => {
    start_controller("?".repeat(each(1, 5000)))
    close("controller")
    start_controller(steady)
    expect current_list() == ["faults 0 controller=up disk=ok unreadable=0"]
  })
}
