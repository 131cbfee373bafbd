// These tests run the real main on a simulated network, disk and clock.
import server/scenarios { checkpoint, send_sigterm, write_bytes }

fn with_daemon(scenario: fn()) {
  scenarios.run(main, settings: ["--listen", "127.0.0.1:8090"], scenario)
}

// Sends text on the named connection, which stays open, and returns what arrives within a second.
fn send(connection: Str, text: Str) -> Text {
  write_bytes(connection, text, 1s).bytes().utf8_lossy()
}

fn receive(connection: Str) -> Text { send(connection, "") }

test "a subscriber gets the list when it connects, and when it asks" with scenarios {
  with_daemon(() => {
    expect receive("panel") == "faults 0\n"
    expect send("panel", "li") == ""
    expect send("panel", "st\r\n") == "faults 0\n"
  })
}

test "a bad line closes only its own connection" with scenarios {
  with_daemon(() => {
    _ = receive("panel")
    _ = receive("stranger")
    reply = write_bytes("stranger", each("POST / HTTP/1.1\r\nlist\n", "x".repeat(2000) + "\n"), 1s)
    expect reply.bytes() == "error bad-request\n"
    expect reply.is_closed()
    expect send("panel", "list\n") == "faults 0\n"
  })
}

test "SIGTERM stops the daemon cleanly, though a subscriber is connected" with scenarios {
  with_daemon(() => {
    _ = receive("panel")
    since = checkpoint()
    send_sigterm()
    expect since.exit_codes() == [0]
    expect write_bytes("panel", "", 1s).is_closed()
  })
}
