# Status register fault latch
A daemon that reads a controller's status registers, decodes each set bit to a fault, and latches it. It serves the list to panels and loggers, most severe first. A fault stays on the list, even across a restart, until its bit has cleared and an operator has acknowledged it.

## Running it
    stet build
    tmp/main --listen 127.0.0.1:7000 --controller 127.0.0.1:7001 --map registers.json --data data

To try it with no rig, play a controller in a second terminal. Its fan is slow, and it overheats for a moment:

    python3 -c '
    import socket, time
    daemon, _ = socket.create_server(("127.0.0.1", 7001)).accept()
    daemon.sendall(b"0 0x3\n")
    for _ in range(600): daemon.sendall(b"0 0x1\n"); time.sleep(1)'

Then be a panel, in bash:

    exec 3<>/dev/tcp/127.0.0.1/7000; echo "ack 2 ann" >&3; timeout 1 cat <&3

There's no sign-in or encryption, so listen only where every caller is trusted. Each latch, acknowledgment and unlatch is logged to standard error. SIGTERM stops the daemon. It exits with 2 for a bad option or map, 3 if another daemon has the data, 4 if the data is damaged, and 1 for any other failure, such as stopping with changes that it couldn't save.

## The register map
It's a JSON list like registers.json, and is read at startup. Each entry has a `register` (0 to 255), a `bit` (0 to 63, from the least significant), a `name` and a `severity`. From the highest, the severities are `critical`, `major`, `minor` and `info`. A name is up to 64 letters, digits, `_`, `-` or `.`, and no name or bit may be repeated. A bit that isn't in the map is a critical fault named `unknown:REGISTER:BIT`.

## The controller's stream
The daemon connects over TCP, and tries again each second. Each line is a register's number and its whole word in hex, such as `0 0x3`. The controller has to keep sending words, changed or not. After 10 seconds with none (set by `--silence`), the daemon hangs up and connects again.

## Panels and loggers
A subscriber gets the whole list when it connects, and again whenever it changes:

    faults 2 controller=up disk=ok unreadable=0
    2 critical overtemperature cleared 2027-01-07T02:14:09.139744Z
    1 minor fan_slow active 2027-01-07T02:14:09.139744Z

The first line says how many faults follow, and how far to trust them:
- `controller=down` means that no words are arriving, so the list may be out of date.
- `disk=failing` means that a restart could undo recent changes. A new fault is still listed, but its id is `-` until it has been saved.
- `unreadable` counts the controller's lines that couldn't be read, since the daemon started.

Each fault has an id, a severity, a name, a state and the time when it latched. The state is `active` (set), `acknowledged` (and still set) or `cleared` (and not yet acknowledged).

| Send | Reply | Meaning |
|-|-|-|
| `list` | the list | A panel can use this to check that the daemon is alive |
| `ack ID OPERATOR` | `ok ID` | It's acknowledged, and that's on disk. It's safe to send again |
| | `unsaved ID` | It's acknowledged, but the disk is failing, so a restart could bring it back |
| | `error unknown-id ID` | No fault has been listed with that id. Nothing changed |
| anything else | `error bad-request` | The connection is then closed |

OPERATOR is one word, and a line is at most 1,024 bytes, with its ending. A list may arrive before a reply, but replies keep their order.

There are 256 places for subscribers. When all are taken, a newcomer gets one from the address that holds the most, so a logger that leaks connections can't lock the panels out. Among the newer half of that address's connections, the one that has gone longest without a request is reset. A subscriber should reconnect if that happens, and sending `list` now and then makes it less likely. Only if 256 different addresses hold the places does the newcomer get `error too-many-subscribers`.

## What's proved
These are about the functions in latches.stet, register_map.stet and listing.stet.
- After a word is applied, each of its set bits has a latch that isn't marked cleared. No clear bit gets a new one, and other registers' latches are left alone.
- A word removes a latch exactly when its bit is clear and it has been acknowledged. An acknowledgment removes one exactly when it has that id and its bit has cleared, and changes no other.
- No two latches share an id, and a new latch's id is higher than any before it.
- In a map that was accepted, each bit decodes to the name and severity that it was given, or else to an unknown fault with its register and position.
- The list's entries hold each latch once, by severity and then in the order of latching.

## What's only tested
Everything around those rules: reading lines, printing the list, refusing a bad map, logging, reconnecting, slow subscribers, and keeping latches, acknowledgments and ids through kills, power cuts and a failing disk. The whole loop is compared with a model on random words and acknowledgments, and the built daemon is run with all 16,384 bits latched and 256 subscribers.
