# Status register fault latch
A daemon that reads a controller's status registers, decodes each set bit to a fault, and latches it. It serves the list to panels and loggers, most severe first. A fault stays on the list, even across a restart, until its bit has cleared and an operator has acknowledged it. A history of events tells what happened meanwhile.

## Running it
    stet build
    tmp/main --listen 127.0.0.1:7000 --controller 127.0.0.1:7001 --map registers.json --data data

To try it with no rig, play a controller in a second terminal. Its fan is slow, and it overheats for a moment:

    python3 -c '
    import socket, time
    daemon, _ = socket.create_server(("127.0.0.1", 7001)).accept()
    daemon.sendall(b"0 0x3\n")
    for _ in range(600): daemon.sendall(b"0 0x1\n"); time.sleep(1)'

Then be a panel, in bash:

    exec 3<>/dev/tcp/127.0.0.1/7000; echo "ack 2 ann" >&3; timeout 1 cat <&3

There's no sign-in or encryption, so anyone who can reach the port can acknowledge a fault, under any name. Listen only where every caller is trusted. Each latch, acknowledgment and unlatch is logged to standard error. The daemon needs about 270 open files. SIGTERM stops it, once it has read and saved what the controller had sent. It exits with 2 for a bad option or map, 3 if another daemon has the data, 4 if the data is damaged, and 1 for any other failure, such as stopping with changes or events that it couldn't save, `stopped` among them.

Keeping the data folder intact is the site's job. If it's removed or cut short, latches and events can be lost with no warning, and ids and event numbers may be used again. So a panel should take ids only from its current connection's lists. Data from an earlier version opens with every latch and id, and an empty history. Its latches start at `sets=1`, with `last_cleared=-`. There's no going back: a version without the history can't read what this one has saved, and exits with 4.

## The register map
It's a JSON list like registers.json, and is read at startup. Each entry has a `register` (0 to 255), a `bit` (0 to 63, from the least significant), a `name` and a `severity`. From the highest, the severities are `critical`, `major`, `minor` and `info`. A name is up to 64 letters, digits, `_`, `-` or `.`, and no name or bit may be repeated. A bit that isn't in the map is a critical fault named `unknown:REGISTER:BIT`.

## The controller's stream
The daemon connects over TCP, and tries again each second. Each line is a register's number (0 to 255) and its whole word in hex (up to 64 bits), such as `0 0x3`. A line is at most 1,024 bytes, with its ending. A connection must begin at the start of a line, or the end of `12 0x0` would clear register 2. A line that's cut off by a disconnect is dropped.

The controller has to keep sending a word for every register that the map names, changed or not. After 10 seconds with no word at all (set by `--silence`), the daemon hangs up and connects again. If other words arrive while such a register has sent none for that long, counting from the connection's start at the earliest, the list says `controller=partial`, and the log names the register once each time that it stops. That clears no bit, latches nothing and keeps the connection. A register that the map doesn't name isn't watched.

Any other line is counted as unreadable. Unless it's empty or has only spaces, it may have held a set bit, so it also latches one critical fault, `unreadable:line`. The log's `latched` entry has the line. That fault is set until a word arrives at least `--silence` after the last such line, or after the daemon's start if that's later. Otherwise it's like any fault.

## Panels and loggers
A subscriber gets the whole list when it connects, and again whenever it changes:

    faults 2 controller=up disk=ok unreadable=0
    2 critical overtemperature cleared 2027-01-07T02:14:09.139744Z
    1 minor fan_slow active 2027-01-07T02:14:09.139744Z

The first line says how many faults follow, and how far to trust them:
- `controller=down` means that no words are arriving, so the list may be out of date.
- `controller=partial` means that words are arriving, but a register in the map has stopped, so its faults may be out of date. It's `up` again once none is overdue.
- `disk=failing` means that a restart could undo recent changes, and that the history lacks their events. A new fault is still listed, but its id is `-` until it has been saved.
- `unreadable` counts the controller's lines that couldn't be read, since the daemon started.

Each fault has an id, a severity, a name, a state and the time when it latched, in UTC and always with six decimals. The state is `active` (set), `acknowledged` (and still set) or `cleared` (and not yet acknowledged).

A fault that comes back before it's acknowledged keeps its latch, so one acknowledgment covers both times, and the second is in the history but not the log. An acknowledgment also outlasts a gap in the stream, so a fault that clears and sets again while the daemon isn't connected stays acknowledged.

| Send | Reply | Meaning |
|-|-|-|
| `list` | the list | A panel can use this to check that the daemon is alive |
| `ack ID OPERATOR` | `ok ID` | It's acknowledged, and that's on disk with its events. It's safe to send again |
| | `unsaved ID` | It's acknowledged, but the disk is failing, so a restart could bring it back |
| | `error unknown-id ID` | That id hasn't been given out, or is still withheld as `-`. Nothing changed |
| `ack all ID OPERATOR` | `ok all N` | Every fault up to that id is acknowledged, and that's on disk with the events. N of them weren't before, and it may be 0. It's safe to send again |
| | `unsaved all N` | The same, but the disk is failing, so a restart could bring them all back |
| | `error unknown-id ID` | As for `ack`. Nothing changed |
| `detail ID` | `detail ID sets=N last_set=TIME last_cleared=TIME` | N counts the fault's latching and all its returns. `last_cleared` is `-` if it has never cleared |
| | `gone ID` | That fault has left the list |
| | `error unknown-id ID` | As for `ack` |
| `history FROM` | `events N oldest=A newest=B`, and N events | Up to 1,000 events, in order, from number FROM or from A if that's higher. A and B are the lowest and highest numbers that can be had, or 0 if there's none |
| `history` | the same | The newest 1,000 |
| anything else | `error bad-request` | The connection is then closed |

ID and FROM are numbers from 1 up (`ack all` also takes 0), OPERATOR is one word, and a line is at most 1,024 bytes, with its ending. The replies to `ack`, `ack all`, `detail` and `history` keep their order, but lists don't take turns with them. A list may arrive before or after a reply, though never inside one, and several `list` requests may share one.

To acknowledge the whole list, give `ack all` the highest id that's on it, wherever that stands, or 0 if it shows none. For the list above, that's:

    ack all 2 ann

It does what an `ack` of each fault would, from the top of the list down, with the same events and log entries. The id keeps it to the faults that the operator saw: one that latches while the request is being typed has a higher id, and still needs its own acknowledgment. So does one that's listed with `-`. No list shows the job half done, and a crash keeps all of it or none.

There are 256 places for subscribers. When all are taken, a newcomer gets one from the address that holds the most, so a logger that leaks connections can't lock the panels out. Among the newer half of that address's connections, the one that has gone longest without a request is reset. A subscriber should reconnect if that happens, and sending `list` now and then makes it less likely. Only if 256 different addresses hold the places does the newcomer get `error too-many-subscribers`.

## The history
Events are numbered from 1 in the order that they happen, whatever the clock does, and are only sent when they're asked for. A logger that was away can ask from the number after its last one.

    events 5 oldest=1 newest=5
    1 2027-01-07T02:14:08.002113Z started
    2 2027-01-07T02:14:09.139744Z controller up
    3 2027-01-07T02:14:09.139744Z latched 1 minor fan_slow
    4 2027-01-07T02:14:09.139744Z latched 2 critical overtemperature
    5 2027-01-07T02:14:09.140021Z cleared 2 critical overtemperature

FAULT is the id, severity and name that the fault had then, even if the map has since been edited. One word's events go from its lowest bit up.

| Event | When |
|-|-|
| `latched FAULT` | It latches, at the time that the list shows |
| `cleared FAULT` | It clears. If it's acknowledged, `unlatched` follows |
| `returned FAULT` | It had cleared, and sets again |
| `chattering FAULT` | It returns for the 50th time. That latch then makes no `cleared` or `returned` events, even after a restart, but `detail` stays exact |
| `acknowledged FAULT by=OPERATOR` | It's first acknowledged. Each control character in the name is shown as `?` |
| `unlatched FAULT sets=N` | It leaves the list. N is as in `detail` |
| `controller up`, `controller partial`, `controller down` | The header's word changes. A connection's first word records this before its faults |
| `started`, `stopped` | The daemon starts, or stops cleanly. Neither comes with a `controller down` |

An event is shown only once it's on disk. While the disk fails, events wait, with their true times. Only the newest 100,000 are kept. With those and all 16,384 bits latched, the data folder took up to 30 MB and the daemon about 55 MB of memory. With 1,000-byte operators' names in a quarter of the events, it was 160 MB and 120 MB. Each subscriber can also hold one page or one list that it has yet to take.

## What's proved
The numbers are those of the rules in NOTES.md. The proofs assume that memory doesn't run out, that a call isn't canceled partway, and that the log keeps what it says it has synced.

**Decoding (1).** A map is refused for a clash exactly when it repeats a bit or a name. In one that was accepted, each bit decodes to the name and severity that it was given, or else to a critical fault named for its register and position. After a word is applied, each of its set bits has a latch that isn't marked cleared. No clear bit gets a new one, and other registers' latches are left alone. Reading the map's file, and getting each word from the stream to the latches, are only tested.

**Latching (2).** A word removes a latch exactly when its bit is clear and it has been acknowledged. An acknowledgment removes one exactly when it has that id and its bit has cleared, and changes no other. Both report each change once, as what it was. Each return adds one to a latch's count, and its times are those of its last return and clearing. `detail` finds the latch with that id, and refuses exactly the ids that `ack` does. Logging the reports and the text of a `detail` are only tested.

**Ids (3).** No two latches share an id, and a new latch's id is higher than any before it. The list shows an id, and the daemon accepts it, exactly when it's below the first unsaved id, which only moves when the log confirms a record. An accepted id is never given to a later latch in that run, and any other id changes nothing. That this lasts across a restart is only tested, and so is getting each request to the latches and its reply back to the right panel.

**The list (4).** Its text is a header that counts the faults, and then one line for each latch, by severity and then in the order of latching. Each round of the loop hands the subscribers the list of the latches as they are then, and a new list is owed to all of them. A subscriber with a place is sent only whole lists and its whole replies, oldest first, and only a full connection holds them back. The header's `unreadable`, the form of a time, the sockets, and when the rounds run are only tested.

**Saving (5).** Every change to the latches is either in the log's last record or marked as waiting for one. `disk=ok`, the word `ok` in a reply, and the loop's report of a clean stop each need a synced record of the latches as they are then. That a save is ever tried, checkpoints, reading the controller's last words at a stop, and reading the record back at a start are only tested.

**Slow and broken subscribers (6).** A subscriber's connection is paused whenever it's read, and the end of the round resumes it unless its replies are held back. When all places are taken, one is chosen to give way unless no address holds two. It's the quietest in the newer half of an address that holds the most. Telling addresses apart, closing that connection, serving the newcomer, what a request costs, and every limit on time are only tested.

**Unreadable lines (7).** Once a line that was found unreadable has been applied, `unreadable:line` is latched as a critical fault, and isn't marked cleared. A blank line changes no latch. A word clears that fault exactly when it's read at least `--silence` after the last such line, and no line removes a fault that nobody has acknowledged. Splitting the stream into lines, telling which kind each is, getting each to the latches, counting from the daemon's start and logging the line are only tested.

**Stopped registers (8).** The header says `up` only if every watched register had sent a word, or the connection had started, less than `--silence` before the last word. Only a register's own word counts for it. That the map's registers are the ones that are watched, when the controller is `down`, and the log's entry are only tested.

**A controller that never pauses (9).** Each round of the loop publishes, and reads at most 32 times. The size of a read, the save in that round, and how long it all takes are only tested.

**The history (10, 13).** Adding events leaves each earlier one's number and text as they were, and drops one only when 100,000 newer ones exist. New events take the next numbers. The subscribers are only shown events from records that the log has confirmed, or that were read at the start. A page covers exactly the kept events among the 1,000 that were asked for. A change's `cleared` or `returned` is left out exactly from the latch's 50th return on, and `latched`, `acknowledged` and `unlatched` never are. The text of an event and of a page, checkpoints, and that all this lasts across a restart are only tested.

**Saving events (11).** Each save writes one record, with the latches as they are then and all the events that were waiting. `disk=ok`, `ok` and a clean stop each need every event to be in the history. The header's word for the controller is always the last one that was recorded. That each change is recorded with the right events, in order, is only tested, and so is all of rule 12.

**The whole list (2, 3, 14).** `ack all` refuses exactly the ids that `ack` does, and then changes no latch. Otherwise each fault up to its id goes if it has cleared, and stays as `acknowledged` if it hasn't. A fault with a higher id is left alone, and none that's set leaves the list. Nothing is saved or sent until all of that is done. The faults are picked out in the list's order, but their events and log entries, the count in the reply, reading the request, and what's left after a crash are only tested.

## What's checked at run time
At a start, the log tests its checksums, each record's events are tested for numbers that are skipped or repeated, and the restored latches for ids that are repeated or not below the next id. The daemon exits with 4 if any test fails. After a kill or a power cut, the log can't tell damage to its last sync from a torn write, nor a file that was cut short from one that ended there. The daemon then starts from the last record that's left, possibly with no warning, and gives out the later ids and event numbers again.

## What's only tested
Besides what's named above: reconnecting, the exit codes, the retries of a last save, and keeping latches, acknowledgments, ids and events through kills, power cuts and a failing disk. The whole daemon is compared with a model of the list, the history and `detail`, on random words, chatter, unreadable lines, registers that stop, acknowledgments of one fault or of all, restarts and a full disk. A record that an earlier version saved is opened. Keeping up with a busy controller is tested on disks from quick to stalled. The built daemon is run with all 16,384 bits latched, with 256 subscribers, with 256 leaked connections, with 255 panels that flood it with acknowledgments, with one `ack all` for all 16,384 faults, with 200 panels that flood it with those, with a full history that 200 panels ask for without pause, and with a controller that sends as fast as it can.
