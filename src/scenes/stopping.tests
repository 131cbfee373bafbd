// What a stop saves and sends, and when it counts as clean.
import tasks
import server/scenarios {
  checkpoint, power_loss, send_sigterm, set_disk_fault, wait, write_bytes, write_bytes_until,
}
import ../main {
  chatter, faults, history, receive, start_again, start_controller, stream, with_daemon,
}
import ../transcripts { last_list }
import /test/words { fill_registers }

test "SIGTERM stops the daemon cleanly, though a subscriber is connected" with scenarios {
  with_daemon(() => {
    _ = receive("panel")
    since = checkpoint()
    send_sigterm()
    expect since.exit_codes() == [0]
    expect write_bytes("panel", "", 1s).is_closed()
  })
}

test "a subscriber that's behind gets the rest of its list as the daemon stops" with scenarios {
  with_daemon(() => {
    _ = receive("slow")
    start_controller(fill_registers(64, from: 0))
    (_, reply) = tasks.all(
      () => send_sigterm(),
      () => {
        wait(500ms)
        write_bytes_until("slow", "", 5s, so_far => so_far.is_closed())
      },
    )

    expect last_list(reply.bytes().utf8_lossy()).size == 1 + 64 * 64
  })
}

// ## With a disk that fails

test "stopping with changes that can't be saved is a failure" with scenarios {
  with_daemon(() => {
    set_disk_fault(:full)
    start_controller("0 0x1\n")
    since = checkpoint()
    send_sigterm()
    expect since.exit_codes() == [1]
    expect since.was_logged("stopped with changes that weren't saved")
  })
}

test "a stop isn't clean if its event can't be saved" with scenarios {
  with_daemon(() => {
    _ = history()
    set_disk_fault(each(:full, :error))
    since = checkpoint()
    send_sigterm()
    expect since.exit_codes() == [1]
  })
}

test "stopping just after the disk has recovered saves what was waiting" with scenarios {
  with_daemon(() => {
    start_controller("0 0x1\n")
    set_disk_fault(each(:full, :error))
    stream("0 0x3\n")
    wait(100ms * each(0..20))  // The stop comes at any point between two of the daemon's tries.
    set_disk_fault(:ok)
    since = checkpoint()
    send_sigterm()
    expect since.exit_codes() == [0]

    power_loss()
    start_again()
    expect faults() == ["2 critical overtemperature active", "1 minor fan_slow active"]
  })
}

// ## With a slow disk

test "a fault that comes during a save is kept, though the daemon is then stopped" with scenarios {
  with_daemon(() => {
    start_controller("")
    set_disk_fault(:slow(450ms))
    for words in ["0 0x1\n", "0 0x3\n0 0x1\n"] { _ = write_bytes("controller", words, 50ms) }
    since = checkpoint()
    send_sigterm()
    expect since.exit_codes() == [0]

    set_disk_fault(:ok)
    start_again()
    expect faults() == ["2 critical overtemperature cleared", "1 minor fan_slow active"]
  })
}

test "a clean stop keeps every fault that the controller had sent" with scenarios {
  with_daemon(() => {
    start_controller("")
    set_disk_fault(:slow(each(10ms, 200ms, 450ms, 1s)))
    backlog = chatter(each(0, 50))
    fault_count = each(1..=8)  // The stop comes at any point in the saves that these cause.
    for i in 0..fault_count {
      _ = write_bytes("controller", "{backlog}{10 + i} 0x1\n{10 + i} 0x0\n", 70ms)
    }

    since = checkpoint()
    send_sigterm()
    expect since.exit_codes() == [0]

    set_disk_fault(:ok)
    start_again()
    expect faults().count(line => not line.contains("unknown:1:0")) == fault_count
  })
}

test "a stop keeps a fault that came while the disk was busy with an earlier one" with scenarios {
  with_daemon(() => {
    start_controller("")
    set_disk_fault(:slow(7s))
    for words in ["0 0x1\n", "0 0x3\n"] { stream(words) }
    since = checkpoint()
    send_sigterm()
    expect since.exit_codes() == [1]  // The disk didn't confirm it in time.

    set_disk_fault(:ok)
    start_again()
    expect faults() == ["2 critical overtemperature active", "1 minor fan_slow active"]
  })
}

test "a disk that has hung doesn't prevent a stop" with scenarios {
  with_daemon(() => {
    start_controller("")
    set_disk_fault(:slow(10m))
    stream("0 0x1\n")
    since = checkpoint()
    send_sigterm()
    expect since.exit_codes() == [1] and since.was_logged("without waiting any longer")
  })
}
