# Reviews

## 2027-01-07, at 98571af
A second look, mostly at slow and failing disks. There's one new bug, and the last review's bug is much easier to meet than it says. All of this was run on the built daemon, with the sample map unless another is named. A disk was made slow by attaching `strace -f -p PID -e inject=fsync,fdatasync:delay_enter=3000ms`, and made to fail in the same way.

### Bug 1: on a slow disk, every panel can go without a new fault for many seconds, with no warning
**Input.** The controller sends `0 0x1` and `0 0x0` in turn, 120 words in all, 30 ms apart, and then keeps sending `0 0x0` and `1 0x0`. At 280 s from the start, each sync begins to take 3 s. From 301 s, a panel sends `list` about 15 times a second. When one has gone unanswered for 0.2 s, which was at 306 s, the controller sends `0 0x2`.

**Right answer.** Within about half a second, every subscriber gets a list with `overtemperature` and `disk=failing`. NOTES.md says that "a disk that takes over half a second to save counts as failing", and README.md that "a new fault is still listed". At other times on the same disk, that took 0.5 or 0.6 s.

**What it did.** It sent nothing for 12 s, not even to a new subscriber, so the panel's last list still said `controller=up disk=ok`. The fault was then listed with a time that was 12 s late. With syncs of 1 s it was 4 s, and with syncs of 10 s it was 40 s. It happened in every run. In one run SIGTERM came during the silence: the daemon ended by the signal after its grace period, and `overtemperature` was missing after a restart.

Two quicker ways to see it:
- Set every bit of registers 2 to 255, make syncs take 3 s, and flap `0 0x2`. Twice in a minute, a change took 15 s or more to be listed.
- Delay `pwrite64` by 5 s, in place of the syncs. Each new fault then took 9 s to be listed.

### Bug 2: a panel that polls at an ordinary rate never gets a long list
This widens the bug in the review below, which needed a flood of requests and a slow reader. Neither is needed.

**Input.** Each sync takes 100 ms, which doesn't count as failing. The controller sets every bit of registers 2 to 21, which latches 1,280 faults, and then changes bit 0 of register 1 20 times a second. A panel sends `detail 1` 20 times a second, and reads all that it's sent at once. After a second, the controller sends `0 0x2`.

**Right answer.** The panel gets a list with `overtemperature`, since README.md promises the list "whenever it changes". A logger beside it got one in 0.13 s.

**What it did.** In three runs of three, the panel hadn't been told after 60 s. Its replies kept coming, and it never had more than 13 requests waiting. It was the same with syncs of 20 ms, and 100 requests and changes a second. On that disk, with no bit flapping, a panel that acknowledged the faults one by one, 100 a second, was told 12 s late. It wasn't seen with 64 faults, or on a fast disk.

### For the owner to decide
Both of these follow README.md, and both come from a controller that keeps hanging up.
1. **Should a dead register be noticed across connections?** The controller never sent register 1, which has `door_interlock`, and hung up every 8 s. The list said `controller=up` during each connection and never `partial`, and the log never named the register, since its 10 s start again with each connection.
2. **May the controller's own events push the faults' events out of the history?** A controller that hung up after each word made 63 events in 30 s, nearly all `controller up` and `controller down`. At that rate they would replace all 100,000 in about 14 hours. Rule 13 only guards against a latch that chatters.

### Tried, with nothing wrong
- A kill, an I/O error or a full disk at single writes, syncs and truncations, one after another, while 16,256 faults were being acknowledged and the data compacted: 534 runs, each followed by a restart. No confirmed acknowledgment or shown event was found to be lost.
- Syncs or writes that fail for several seconds, and then recovery, a kill and a restart.
- Data from the real builds at 00096c7 and ec63ccf, after a stop and after a kill, and going back to them.
- `touch`, `chmod`, hard links, copies and stray files in a data folder that's in use. A second daemon on the same port.
- `ack all` of 16,384 faults under a 1,000-byte name, four times, and then 250 panels that ask for those events and don't read.
- 690,000 connections in 8 s, and panels that hang up as soon as they have sent `ack`.
- A log that nobody reads, that's closed, or that's on a full device.
- Maps with a byte order mark, repeated, missing or unknown keys, and numbers out of range. Words with signs, tabs, stray returns and too many digits.

Real power cuts and changes to the clock weren't tried.

## 2027-01-07, at 10ac2fd
One bug, which takes a long list and a panel that never stops asking. None was found in `ack all`. All of this was run on the built daemon, with the sample map unless another is named.

### Bug: a panel that keeps asking for `detail` stops getting the list
**Input.** The controller sends `R 0xffffffffffffffff` for each R from 2 to 21, which latches 1,280 faults. A panel polls them: one thread sends `detail 1` to `detail 1280` over and over, without waiting, and another reads steadily at 1 MB/s. After a second, the controller sends `0 0x2`. It needs `--silence 10m`, or a controller that keeps sending.

**Right answer.** The panel gets a list with `overtemperature`, once it has read what was already on its way. README.md says that a subscriber gets the list "whenever it changes", and that "lists don't take turns" with replies. With 64 faults, the same panel gets it in 1.1 s.

**What it did.** In four runs of five, the panel had not been told of the critical fault after 60 s, and in the fifth it took 31 s. Replies kept coming, the connection stayed open, and nothing told the panel that its list was old. Other subscribers were told. In a run at 10 MB/s, the panel read 8 million replies in a minute, and got the list only once it stopped asking.

It was also seen with 1,024 faults, and with `ack` in place of `detail`. With 768 faults the list was only late. It wasn't seen with `history`, or with a panel that has at most 1,280 requests waiting.

### For the owner to decide
1. **Should a stop that leaves words unread exit with 0?** The controller sent 200,000 pairs of `5 0xffffffffffffffff` and `5 0x0` (5.4 MB), and then `0 0x2`. SIGTERM came once its send had returned. In four runs of five, the daemon exited with 0, logged no warning, and had no `overtemperature` after a restart. A burst of 1.5 MB that flapped all 16,384 bits also lost its last line. NOTES.md names the gap ("A stop reads on for a quarter of a second"). But its rule 5 says that a clean stop keeps each fault that the controller had sent, and so does README.md.
2. **May a slow logger be dropped while it's still reading?** With 33 faults and a bit that changed 200 times a second, a logger that read 2 KB/s without pause was reset after 118 s. NOTES.md only drops one that takes nothing for a minute. One that read 10 KB/s was kept, but saw a new critical fault 39 s late, behind the "lists that are already on their way".

These named gaps can also hide a fault. They behave as NOTES.md says, and the owner's earlier answers accept them:
- A fault that came back and cleared again after the operator's list was made goes with `ack all`, as with `ack`.
- After a kill, a data file that was cut short lost a saved `overtemperature`, with only a line in the log, and its id went to `door_interlock`.
- A connection that begins with `2 0x0`, the end of `12 0x0`, removes an acknowledged fault of register 2.

### Tried, with nothing wrong
- A separate model of the list and the history: 2,400 random steps of words, chatter, `ack`, `ack all`, kills and stops, with 190,000 events.
- `ack all` with ids of 0, too high, signed and past 64 bits, with no name or an odd one, at 1,024 and 1,025 bytes, repeated, and from 50 panels at once.
- `ack all` of 16,384 faults took 0.2 s at most, and every entry reached the log, through a file or a pipe. Each of 40 kills around one left all of it or none.
- Writes that fail while over 100,000 events wait, with faults listed as `-`, and then recovery, a kill and a restart.
- A data folder that's moved and put back while in use, one behind a link, and a second daemon on it.
- A daemon that's frozen for longer than `--silence`, a controller that resets with words unread, one that floods, and the daemon as its own controller.
- Subscribers at 256 addresses, and ones that half-close or vanish with replies waiting.
- Empty, malformed and 16,384-entry maps, and very large values of `--silence`.

Power cuts weren't tried.

### What README.md called proved
All 136 claims were still proved in a scratch copy with these three slips, so README.md shouldn't call them proved:
- The history never records `controller partial` or `controller down`.
- A panel's replies are queued newest first.
- A subscriber's requests don't count when choosing the quietest one to drop.

"Only a full connection holds them back" is proved, but the bug above meets it.
