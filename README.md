# Status register fault latch
This daemon makes sure that the operators of a test rig see every fault, even one that came and went overnight. The rig's controller streams its status registers, in which each bit stands for a fault such as an overtemperature. When a bit sets, the daemon *latches* its fault: the fault stays on a list, even across a restart, until the bit has cleared and an operator has acknowledged it.

Panels and loggers connect over TCP, and are called *subscribers*. They are sent the list, most severe fault first, and can ask for a history of what happened.

## Try it
Paste this into bash, at the top of the project. It starts the daemon, plays a controller whose fan is slow and which overheats for a moment, and then plays a panel that acknowledges the overheating.

    stet build
    python3 -c '
    import socket, time
    daemon, _ = socket.create_server(("127.0.0.1", 7001)).accept()
    daemon.sendall(b"0 0x3\n0 0x1\n")
    time.sleep(6)' &
    tmp/main --listen 127.0.0.1:7000 --controller 127.0.0.1:7001 \
      --map registers.json --data "$(mktemp -d)" 2>/dev/null &
    sleep 3
    exec 3<>/dev/tcp/127.0.0.1/7000; echo "ack 2 ann" >&3; timeout 1 cat <&3
    exec 3>&-; kill $!

After the build's own lines, it prints this, with your times:

    listening on 127.0.0.1:7000
    faults 2 controller=up disk=ok unreadable=0
    2 critical overtemperature cleared 2027-01-07T02:14:09.139744Z
    1 minor fan_slow active 2027-01-07T02:14:09.139744Z
    ok 2
    faults 1 controller=up disk=ok unreadable=0
    1 minor fan_slow active 2027-01-07T02:14:09.139744Z

The panel's first list has the overtemperature, though its bit has already cleared. Once Ann has acknowledged it, it leaves the list, and only the fan is left.

## What's proved and what's only tested
`stet prove` checks the proofs, and `stet test --scripts` runs the tests. The proofs cover what the daemon decides while it runs. They assume that memory doesn't run out, that a call isn't canceled partway, and that the storage library keeps what it says is on disk.

### Proved
- **Decoding.** After a word, each of its set bits has a fault that isn't marked cleared, and no clear bit gets a new one. The fault has the name and severity that the map gives, or else is critical and named for its bit. A map that repeats a bit or a name is refused.
- **Latching.** A fault leaves the list exactly when it has both cleared and been acknowledged. Each return adds one to its count, and the times of its last return and clearing are kept.
- **Acknowledging.** `ack` changes only the fault with its id, and `ack all` only those up to its id. Nothing is saved or sent until an `ack all` is done.
- **Ids.** No two faults share an id, and a new one is higher than any before it. `ack`, `ack all` and `detail` accept exactly the ids that the list may show, and it shows none until it's on disk. `detail` finds the fault with its id.
- **The list.** It has one line for each fault, by severity and then in the order of latching. It's up to date when it's queued, and every subscriber is due a new one when it changes.
- **Sending.** Lists and replies are queued whole, and are held back only while the connection is full. No reply goes ahead of a list that has been held back, and a subscriber's requests aren't read while its replies are held back.
- **Saving.** Each save has the faults as they are then, with all the events that were waiting. The list says `disk=ok`, a reply says `ok`, or a stop counts as clean only if the disk has confirmed every change and event. A clean stop has also found nothing more waiting from the controller, or lost its connection.
- **Staying responsive.** The loop that serves the subscribers makes no call on a file. It serves them after at most 32 reads, besides what it read during the last save.
- **Making room.** The place that's chosen for a newcomer is the quietest in the newer half of an address that holds the most. There's always a choice if some address holds two.
- **Unreadable lines.** Such a line leaves `unreadable:line` set, and a word clears it exactly when it's read at least `--silence` after the last such line. A blank line changes no fault.
- **Overdue registers.** The header says `up` only if each watched register has been silent for less than `--silence`. Only a register's own word ends its silence, and reconnecting doesn't.
- **The history.** New events take the next numbers, and an event keeps its number and text until there are 100,000 newer ones. Subscribers are only shown events from the disk, and a page covers exactly the kept ones that were asked for. Chatter hides just the events that "The history" below says it does.

### Checked as it runs
- A subscriber that's owed both the list and replies gets both or neither. That relies on its connection taking the second along with the first, which is checked each time.
- At a start, the data is checked for bad checksums, for event numbers that are skipped or repeated, and for ids that are repeated or too high.

### Only tested
The proofs don't reach these parts, so every rule above relies on tests for them.
- **Input.** This covers reading the map's file, telling what each line says, and passing it to the code that acts on it.
- **Output.** This covers the network, the log, and queuing each reply for the right subscriber in its turn. It also covers the wording of times, events and replies apart from `ok`, and the counts in `ok all N` and `unreadable=N`.
- **Events.** Each change to a fault or to the controller's status gets the right events, in order, and only a clean stop records `stopped`.
- **The controller.** The daemon reconnects, says `down` when it should, watches the map's registers, and counts silences from its own start and each connection's.
- **Subscribers.** None can keep a fault from the others, and a place is handed over by the right addresses and times.
- **The disk.** It has a thread to itself, which gets each save in order and reports back. The data is compacted and read back, outlasts restarts, kills and power cuts, and still opens if an earlier version wrote it.
- **Time.** Saves are tried and retried, reads are bounded in size, and a new fault is listed within a second however slow the disk is.
- **Exit codes.** Each failure ends the daemon with the code that's given below.

Most tests run the whole daemon on a simulated network, disk and clock, and some compare it with a separate model on random input. Power cuts are only simulated. The scripts in test/ run the built daemon at its limits, with 16,384 faults, 256 subscribers, a full history, and floods of words and requests. One of them slows the disk with strace, and is skipped where strace can't run. slow/disk.stet has longer runs, which are made by hand.

## Running it on a rig
| Option | What it gives |
|-|-|
| `--listen` | The address where subscribers connect |
| `--controller` | The address where the controller streams its registers |
| `--map` | The register map's file |
| `--data` | The folder that keeps the latches and the history |
| `--silence` | How long the controller may go without sending a word, which is `10s` by default |

**Listen only where every caller is trusted.** There's no sign-in or encryption, so anyone who can reach the port can acknowledge a fault, under any name.

**Send the log to a pipe or a socket,** as a service manager does. Each latch, acknowledgment and unlatch is logged to standard error, and an acknowledgment's entry has the operator's name. If that's a file, the daemon has to wait for it, however slow its disk is.

**Keep the data folder intact.** If it's removed or cut short, latches and events can be lost with no warning, and ids and event numbers may be used again. After a kill or a power cut, the same goes for damage to the last save, which looks like an unfinished write. So a panel should take ids only from its current connection's lists.

Data from a version without the history opens with every latch and id, and an empty history. Its latches start at `sets=1`, with `last_cleared=-`. Such a version can't read what this one has saved, and exits with 4.

The daemon needs about 275 open files. With a full history and all 16,384 bits latched, the folder took up to 30 MB and the daemon about 55 MB of memory. With 1,000-byte operators' names in a quarter of the events, that was 160 MB and 120 MB. Each subscriber can also hold one page and one list that it has yet to take.

SIGTERM stops the daemon, once it has caught up with the controller and saved what it read. If it hasn't caught up in 2 seconds, it saves what it has read, logs that words went unread, and records no `stopped`. A slow disk can make a stop take half a minute.

| Exit code | When |
|-|-|
| 0 | It stopped cleanly |
| 1 | It stopped with words unread, or with changes or events unsaved, `stopped` among them, or it failed in some other way |
| 2 | An option or the map is bad |
| 3 | Another daemon has the data |
| 4 | The data is damaged |

## The register map
The map is a JSON list like registers.json, and is read at startup. Each entry has a `register` (0 to 255), a `bit` (0 to 63, from the least significant), a `name` and a `severity`. From the highest, the severities are `critical`, `major`, `minor` and `info`. A name is up to 64 letters, digits, `_`, `-` or `.`, and no name or bit may be repeated. A bit that isn't in the map is a critical fault named `unknown:REGISTER:BIT`.

## The controller's stream
The daemon connects over TCP, and tries again each second. Each line is a register's number (0 to 255) and its whole word in hex (up to 64 bits), such as `0 0x3`. The word needs its `0x`, in lower case. Leading zeros and extra spaces or tabs are allowed, but a sign isn't. A line is at most 1,024 bytes with its ending, which is LF or CR LF. A connection must begin at the start of a line, or the end of `12 0x0` would clear register 2. A line that's cut off by a disconnect is dropped.

The controller has to keep sending a word for every register that the map names, changed or not. After `--silence` with no word at all, the daemon hangs up and connects again.

A register in the map is *overdue* if other words arrive while it has sent none for that long. The list then says `controller=partial`, and the log names the register once each time. That clears no bit, latches nothing and keeps the connection. A register's silence is added up across connections, since its last word or the daemon's start, and each connection counts from its start to its last word. So it stays overdue on a new connection until it's heard from.

Any other line is counted as unreadable. Unless it's empty or has only spaces, it may have held a set bit, so it also latches one critical fault, `unreadable:line`. The log's `latched` entry has the line. That fault is set until a word arrives at least `--silence` after the last such line, or after the daemon's start if that's later. Otherwise it's like any fault.

## Panels and loggers
A subscriber gets the whole list when it connects, and again whenever it changes:

    faults 2 controller=up disk=ok unreadable=0
    2 critical overtemperature cleared 2027-01-07T02:14:09.139744Z
    1 minor fan_slow active 2027-01-07T02:14:09.139744Z

The first line is the *header*. It says how many faults follow, and how far to trust them:
- `controller=down` means that no words are arriving, so the list may be out of date.
- `controller=partial` means that words are arriving, but a register in the map is overdue, so its faults may be out of date. It's `up` again once none is overdue.
- `disk=failing` means that a restart could undo recent changes, and that the history lacks their events. However slow the disk is, a new fault is still listed within a second, with its true time, but its id is `-` until it has been saved.
- `unreadable` counts the controller's lines that couldn't be read, since the daemon started.

Each fault has an id, a severity, a name, a state and the time when it latched, in UTC and always with six decimals. The state is `active` (set), `acknowledged` (and still set) or `cleared` (and not yet acknowledged).

A fault that *returns*, by setting again before it's acknowledged, keeps its latch, with its id and time, and has to clear again. So one acknowledgment covers both times, and the second is in the history but not the log. An acknowledgment also outlasts a gap in the stream, so a fault that clears and sets again while the daemon isn't connected stays acknowledged.

### Requests
| Send | Reply | Meaning |
|-|-|-|
| `list` | the list | A panel can use this to check that the daemon is alive |
| `ack ID OPERATOR` | `ok ID` | It's acknowledged, and that's on disk with its events. It's safe to send again |
| | `unsaved ID` | It's acknowledged, but the disk is failing, so a restart could bring it back |
| | `error unknown-id ID` | That id hasn't been given out, or is still withheld as `-`. Nothing changed |
| `ack all ID OPERATOR` | `ok all N` | Every fault up to that id is acknowledged, and that's on disk with the events. N of them weren't before, and it may be 0. It's safe to send again |
| | `unsaved all N` | The same, but the disk is failing, so a restart could bring them all back |
| | `error unknown-id ID` | As for `ack`. Nothing changed |
| `detail ID` | `detail ID sets=N last_set=TIME last_cleared=TIME` | N counts the fault's latching and all its returns. `last_cleared` is `-` if it has never cleared |
| | `gone ID` | That fault has left the list |
| | `error unknown-id ID` | As for `ack` |
| `history FROM` | `events N oldest=A newest=B`, and N events | Up to 1,000 events, in order, from number FROM or from A if that's higher. A and B are the lowest and highest numbers that can be had, or 0 if there's none |
| `history` | the same | The newest 1,000 |
| anything else | `error bad-request` | The connection is then closed |

ID and FROM are numbers from 1 up (`ack all` also takes 0), OPERATOR is one word, and a line is at most 1,024 bytes, with its ending. The replies to `ack`, `ack all`, `detail` and `history` keep their order, but lists don't take turns with them. A list may arrive before or after a reply, though never inside one, and several `list` requests may share one. Whatever a subscriber asks, it gets each changed list once it has read what was already on its way, and lists don't keep its replies from it.

To acknowledge the whole list, give `ack all` the highest id that's on it, wherever that stands, or 0 if it shows none. For the list above, that's:

    ack all 2 ann

It does what an `ack` of each fault would, from the top of the list down, with the same events and log entries. The id keeps it to the faults that the operator saw: one that latches while the request is being typed has a higher id, and still needs its own acknowledgment. So does one that's listed with `-`. No list shows the job half done, and a crash keeps all of it or none.

### Slow subscribers, and too many
A very slow logger may see a fault late, behind the lists that are on their way. A subscriber is dropped if there's something to send it and its connection accepts nothing for a minute, even while it's reading older lists.

There are 256 places for subscribers. When all are taken, a newcomer gets one from the address that holds the most, so a logger that leaks connections can't lock the panels out. Among the newer half of that address's connections, the one that has gone longest without a request is reset. A subscriber should reconnect if that happens, and sending `list` now and then makes it less likely. Only if 256 different addresses hold the places does the newcomer get `error too-many-subscribers`.

## The history
Events are numbered from 1 in the order that they happen, whatever the clock does, and are only sent when they're asked for. A logger that was away can ask from the number after its last one.

    events 5 oldest=1 newest=5
    1 2027-01-07T02:14:08.002113Z started
    2 2027-01-07T02:14:09.139744Z controller up
    3 2027-01-07T02:14:09.139744Z latched 1 minor fan_slow
    4 2027-01-07T02:14:09.139744Z latched 2 critical overtemperature
    5 2027-01-07T02:14:09.140021Z cleared 2 critical overtemperature

FAULT is the id, severity and name that the fault had then, even if the map has since been edited. One word's events go from its lowest bit up.

| Event | When |
|-|-|
| `latched FAULT` | It latches, at the time that the list shows |
| `cleared FAULT` | It clears. If it's acknowledged, `unlatched` follows |
| `returned FAULT` | It had cleared, and sets again |
| `chattering FAULT` | It returns for the 50th time. That latch then makes no `cleared` or `returned` events, even after a restart, but `detail` stays exact |
| `acknowledged FAULT by=OPERATOR` | It's first acknowledged. Each control character in the name is shown as `?` |
| `unlatched FAULT sets=N` | It leaves the list. N is as in `detail` |
| `controller up`, `controller partial`, `controller down` | The header's word changes. A connection's first word records this before its faults |
| `controller chattering` | That word changes for the 20th time since the daemon started, or since it last held for ten times `--silence`. Later changes make no events, but the header stays exact. Once the word has held that long, it's recorded, at that time, and the count begins again |
| `started`, `stopped` | The daemon starts, or stops cleanly. Neither comes with a `controller down` |

An event is shown only once it's on disk. While the disk fails, events wait, with their true times. Only the newest 100,000 are kept.
