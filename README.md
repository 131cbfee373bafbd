# Status register fault latch
A daemon that reads a controller's status registers, decodes each set bit to a fault, and latches it. It serves the list to panels and loggers, most severe first. A fault stays on the list, even across a restart, until its bit has cleared and an operator has acknowledged it. A history of events tells what happened meanwhile.

## Running it
    stet build
    tmp/main --listen 127.0.0.1:7000 --controller 127.0.0.1:7001 --map registers.json --data data

To try it with no rig, play a controller in a second terminal. Its fan is slow, and it overheats for a moment:

    python3 -c '
    import socket, time
    daemon, _ = socket.create_server(("127.0.0.1", 7001)).accept()
    daemon.sendall(b"0 0x3\n")
    for _ in range(600): daemon.sendall(b"0 0x1\n"); time.sleep(1)'

Then be a panel, in bash:

    exec 3<>/dev/tcp/127.0.0.1/7000; echo "ack 2 ann" >&3; timeout 1 cat <&3

There's no sign-in or encryption, so anyone who can reach the port can acknowledge a fault, under any name. Listen only where every caller is trusted. Each latch, acknowledgment and unlatch is logged to standard error. Send that to a pipe or a socket, as a service manager does, since the daemon has to wait for a log that's a file, however slow its disk is. It needs about 275 open files.

SIGTERM stops it, once it has caught up with the controller and saved what it read. If it hasn't caught up in 2 seconds, it saves what it has read, logs that words went unread, records no `stopped`, and exits with 1. A slow disk can make a stop take half a minute. The daemon exits with 2 for a bad option or map, 3 if another daemon has the data, 4 if the data is damaged, and 1 for any other failure, such as stopping with changes or events that it couldn't save, `stopped` among them.

Keeping the data folder intact is the site's job. If it's removed or cut short, latches and events can be lost with no warning, and ids and event numbers may be used again. So a panel should take ids only from its current connection's lists. Data from an earlier version opens with every latch and id, and an empty history. Its latches start at `sets=1`, with `last_cleared=-`. There's no going back: a version without the history can't read what this one has saved, and exits with 4.

## The register map
It's a JSON list like registers.json, and is read at startup. Each entry has a `register` (0 to 255), a `bit` (0 to 63, from the least significant), a `name` and a `severity`. From the highest, the severities are `critical`, `major`, `minor` and `info`. A name is up to 64 letters, digits, `_`, `-` or `.`, and no name or bit may be repeated. A bit that isn't in the map is a critical fault named `unknown:REGISTER:BIT`.

## The controller's stream
The daemon connects over TCP, and tries again each second. Each line is a register's number (0 to 255) and its whole word in hex (up to 64 bits), such as `0 0x3`. A line is at most 1,024 bytes, with its ending. A connection must begin at the start of a line, or the end of `12 0x0` would clear register 2. A line that's cut off by a disconnect is dropped.

The controller has to keep sending a word for every register that the map names, changed or not. After 10 seconds with no word at all (set by `--silence`), the daemon hangs up and connects again. If other words arrive while such a register has sent none for that long, the list says `controller=partial`, and the log names the register once each time that it stops. Its silence is added up across connections, since its last word or the daemon's start, and each connection counts from its start to its last word. So it stays overdue on a new connection until it's heard from. That clears no bit, latches nothing and keeps the connection. A register that the map doesn't name isn't watched.

Any other line is counted as unreadable. Unless it's empty or has only spaces, it may have held a set bit, so it also latches one critical fault, `unreadable:line`. The log's `latched` entry has the line. That fault is set until a word arrives at least `--silence` after the last such line, or after the daemon's start if that's later. Otherwise it's like any fault.

## Panels and loggers
A subscriber gets the whole list when it connects, and again whenever it changes:

    faults 2 controller=up disk=ok unreadable=0
    2 critical overtemperature cleared 2027-01-07T02:14:09.139744Z
    1 minor fan_slow active 2027-01-07T02:14:09.139744Z

The first line says how many faults follow, and how far to trust them:
- `controller=down` means that no words are arriving, so the list may be out of date.
- `controller=partial` means that words are arriving, but a register in the map has stopped, so its faults may be out of date. It's `up` again once none is overdue.
- `disk=failing` means that a restart could undo recent changes, and that the history lacks their events. However slow the disk is, a new fault is still listed within a second, with its true time, but its id is `-` until it has been saved.
- `unreadable` counts the controller's lines that couldn't be read, since the daemon started.

Each fault has an id, a severity, a name, a state and the time when it latched, in UTC and always with six decimals. The state is `active` (set), `acknowledged` (and still set) or `cleared` (and not yet acknowledged).

A fault that comes back before it's acknowledged keeps its latch, with its id and time, and has to clear again. So one acknowledgment covers both times, and the second is in the history but not the log. An acknowledgment also outlasts a gap in the stream, so a fault that clears and sets again while the daemon isn't connected stays acknowledged.

| Send | Reply | Meaning |
|-|-|-|
| `list` | the list | A panel can use this to check that the daemon is alive |
| `ack ID OPERATOR` | `ok ID` | It's acknowledged, and that's on disk with its events. It's safe to send again |
| | `unsaved ID` | It's acknowledged, but the disk is failing, so a restart could bring it back |
| | `error unknown-id ID` | That id hasn't been given out, or is still withheld as `-`. Nothing changed |
| `ack all ID OPERATOR` | `ok all N` | Every fault up to that id is acknowledged, and that's on disk with the events. N of them weren't before, and it may be 0. It's safe to send again |
| | `unsaved all N` | The same, but the disk is failing, so a restart could bring them all back |
| | `error unknown-id ID` | As for `ack`. Nothing changed |
| `detail ID` | `detail ID sets=N last_set=TIME last_cleared=TIME` | N counts the fault's latching and all its returns. `last_cleared` is `-` if it has never cleared |
| | `gone ID` | That fault has left the list |
| | `error unknown-id ID` | As for `ack` |
| `history FROM` | `events N oldest=A newest=B`, and N events | Up to 1,000 events, in order, from number FROM or from A if that's higher. A and B are the lowest and highest numbers that can be had, or 0 if there's none |
| `history` | the same | The newest 1,000 |
| anything else | `error bad-request` | The connection is then closed |

ID and FROM are numbers from 1 up (`ack all` also takes 0), OPERATOR is one word, and a line is at most 1,024 bytes, with its ending. The replies to `ack`, `ack all`, `detail` and `history` keep their order, but lists don't take turns with them. A list may arrive before or after a reply, though never inside one, and several `list` requests may share one. Whatever a subscriber asks, it gets each changed list once it has read what was already on its way, and lists don't keep its replies from it.

A very slow logger may see a fault late, behind the lists that are on their way. It may be dropped if its connection accepts nothing for a minute, even while it's reading older lists.

To acknowledge the whole list, give `ack all` the highest id that's on it, wherever that stands, or 0 if it shows none. For the list above, that's:

    ack all 2 ann

It does what an `ack` of each fault would, from the top of the list down, with the same events and log entries. The id keeps it to the faults that the operator saw: one that latches while the request is being typed has a higher id, and still needs its own acknowledgment. So does one that's listed with `-`. No list shows the job half done, and a crash keeps all of it or none.

There are 256 places for subscribers. When all are taken, a newcomer gets one from the address that holds the most, so a logger that leaks connections can't lock the panels out. Among the newer half of that address's connections, the one that has gone longest without a request is reset. A subscriber should reconnect if that happens, and sending `list` now and then makes it less likely. Only if 256 different addresses hold the places does the newcomer get `error too-many-subscribers`.

## The history
Events are numbered from 1 in the order that they happen, whatever the clock does, and are only sent when they're asked for. A logger that was away can ask from the number after its last one.

    events 5 oldest=1 newest=5
    1 2027-01-07T02:14:08.002113Z started
    2 2027-01-07T02:14:09.139744Z controller up
    3 2027-01-07T02:14:09.139744Z latched 1 minor fan_slow
    4 2027-01-07T02:14:09.139744Z latched 2 critical overtemperature
    5 2027-01-07T02:14:09.140021Z cleared 2 critical overtemperature

FAULT is the id, severity and name that the fault had then, even if the map has since been edited. One word's events go from its lowest bit up.

| Event | When |
|-|-|
| `latched FAULT` | It latches, at the time that the list shows |
| `cleared FAULT` | It clears. If it's acknowledged, `unlatched` follows |
| `returned FAULT` | It had cleared, and sets again |
| `chattering FAULT` | It returns for the 50th time. That latch then makes no `cleared` or `returned` events, even after a restart, but `detail` stays exact |
| `acknowledged FAULT by=OPERATOR` | It's first acknowledged. Each control character in the name is shown as `?` |
| `unlatched FAULT sets=N` | It leaves the list. N is as in `detail` |
| `controller up`, `controller partial`, `controller down` | The header's word changes. A connection's first word records this before its faults |
| `controller chattering` | That word changes for the 20th time since the daemon started, or since it last held for ten times `--silence`. Later changes make no events, but the header stays exact. Once the word has held that long, it's recorded, at that time, and the count begins again |
| `started`, `stopped` | The daemon starts, or stops cleanly. Neither comes with a `controller down` |

An event is shown only once it's on disk. While the disk fails, events wait, with their true times. Only the newest 100,000 are kept. With those and all 16,384 bits latched, the data folder took up to 30 MB and the daemon about 55 MB of memory. With 1,000-byte operators' names in a quarter of the events, it was 160 MB and 120 MB. Each subscriber can also hold one page and one list that it has yet to take.

## What's proved
The proofs assume that memory doesn't run out, that a call isn't canceled partway, and that the storage library keeps what it says is on disk.

They cover what the daemon decides while it runs. For every rule below, these parts are only tested:
- **Input:** reading the map's file, telling what each line from the controller or a panel says, and passing it to the code that acts on it.
- **Output:** queuing each reply for the right panel and in its turn, the network, and the log's entries. So is the wording of times, events and replies, apart from the word `ok`.
- **The disk's thread:** passing each save to it, in order, and passing back which one it has confirmed.
- **Restarts:** compacting the data and reading it back, and so that anything outlasts a restart or a crash.
- **Time:** that a save is ever tried, and how long anything takes. That includes how soon a fault is listed, on a slow disk or under a flood of requests.

**Decoding.** A map is refused for a clash exactly when it repeats a bit or a name. Each bit decodes to the name and severity that the map gives it, or else to a critical fault named for its register and position. After a word, each of its set bits has a fault that isn't marked cleared. No clear bit gets a new fault, and other registers' faults are left alone.

**Latching.** A word removes a fault exactly when its bit is clear and it has been acknowledged. `ack` removes the fault with its id if that has cleared, and otherwise marks it acknowledged. It changes no other. Each return adds one to a fault's count, and the times of its last return and clearing are kept. `detail` finds the fault with its id, and refuses the same ids as `ack`.

**Ids.** No two faults share an id, and a new fault's id is higher than any before it. Until an id is on disk, the list shows `-` for it, and `ack` refuses it and changes nothing. Once the list can show an id, `ack` accepts it, and no later fault gets it.

**Acknowledging the whole list.** `ack all` refuses the same ids as `ack`, and then changes no fault. Otherwise each fault up to its id goes if it has cleared, and stays as `acknowledged` if it hasn't. A fault with a higher id is left alone, and none that's set leaves the list. Nothing is saved or sent until all of that is done. The count in its reply is only tested.

**The list.** It has a header that counts the faults, and then one line for each, by severity and then in the order of latching. It's up to date when it's queued for sending, and every subscriber is due a new one when it changes. Lists and replies are sent whole, and are held back only while the connection is full. A subscriber that's owed both gets the list whenever it gets a reply, and a reply whenever it gets the list. That a connection takes the second along with the first is checked each time. No reply is queued ahead of a list that has been held back. The header's `unreadable` count is only tested.

**Saving.** The loop that serves the panels makes no call on the data's files. That it has a thread to itself is only tested. Each save writes the faults as they are then, together with all the events that were waiting. The list says `disk=ok`, a reply says `ok`, or a stop counts as clean only if the disk has confirmed every change and event so far. A stop also counts as clean only if the connection to the controller has ended, or the last look at it found nothing waiting. That only such a stop records `stopped` is only tested.

**Slow and broken subscribers.** A subscriber's requests aren't read while its replies are held back. The place that's chosen for a newcomer is the quietest in the newer half of an address that holds the most, and there's always a choice if some address holds two. Keeping track of addresses and of who's quiet, and handing the place over, are only tested. So is the rule itself, that no subscriber can keep a fault from the others.

**Unreadable lines.** After an unreadable line, `unreadable:line` is listed as a critical fault, and isn't marked cleared. A word clears it exactly when the word is read at least `--silence` after the last such line. A blank line changes no fault, and no line removes a fault that nobody has acknowledged. Counting that time from the daemon's start is only tested.

**Stopped registers.** The header says `up` only if each watched register has been silent for less than `--silence`. Each word adds the time since the last to the others' silence, and only a register's own word ends it. Connecting and hanging up leave it as it was. That a connection's time counts from its start, that the map's registers are the ones that are watched, and when the controller is `down`, are only tested.

**A controller that never pauses.** The daemon stops reading to serve the subscribers after at most 32 reads, besides what it read during the last save. How much that can be, the size of a read, and that it saves then too, are only tested.

**The history.** New events take the next numbers. An event keeps its number and text, and is dropped only when there are 100,000 newer ones. Subscribers are only shown events that the disk has confirmed, or that were read from it at the start. A page covers exactly the kept events among the 1,000 that were asked for. Chatter hides a fault's `cleared` and `returned` exactly from its 50th return on, and never hides `latched`, `acknowledged` or `unlatched`. The controller's status makes an event for each change before the 20th, `controller chattering` for that one, and then none until it has held for ten times `--silence`. That each change to a fault or to the controller's status gets the right events, in order, is only tested.

## What's checked at run time
At a start, the data's checksums are tested, each save's events are tested for numbers that are skipped or repeated, and the restored latches for ids that are repeated or not below the next id. The daemon exits with 4 if any test fails. After a kill or a power cut, the daemon can't tell damage to its last save from an unfinished write, nor a file that was cut short from one that ended there. It then starts from the last save that's left, possibly with no warning, and gives out the later ids and event numbers again.

## What's only tested
Besides what's named above: reconnecting, the exit codes, the retries of a last save, and keeping latches, acknowledgments, ids and events through kills, power cuts and a failing disk. The whole daemon is compared with a model of the list, the history and `detail`, on random words, chatter, unreadable lines, registers that stop, a link that drops, acknowledgments of one fault or of all, restarts and a full disk. A record that an earlier version saved is opened. Keeping up with a busy controller is tested on disks from quick to stalled. The built daemon is run with all 16,384 bits latched, with 256 subscribers, with 256 leaked connections, with 255 panels that flood it with acknowledgments, with one `ack all` for all 16,384 faults, with 200 panels that flood it with those, with a full history that 200 panels ask for without pause, with a controller that sends as fast as it can, with a panel that asks faster than it reads, and with stops during a burst and a flood. Its disk is made slow with strace, in a script that is skipped where strace can't run. slow/disk.stet has longer runs, which are made by hand.
