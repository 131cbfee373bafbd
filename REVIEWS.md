# Reviews

## 2027-01-07, at 10ac2fd
One bug, which takes a long list and a panel that never stops asking. None was found in `ack all`. All of this was run on the built daemon, with the sample map unless another is named.

### Bug: a panel that keeps asking for `detail` stops getting the list
**Input.** The controller sends `R 0xffffffffffffffff` for each R from 2 to 21, which latches 1,280 faults. A panel polls them: one thread sends `detail 1` to `detail 1280` over and over, without waiting, and another reads steadily at 1 MB/s. After a second, the controller sends `0 0x2`. It needs `--silence 10m`, or a controller that keeps sending.

**Right answer.** The panel gets a list with `overtemperature`, once it has read what was already on its way. README.md says that a subscriber gets the list "whenever it changes", and that "lists don't take turns" with replies. With 64 faults, the same panel gets it in 1.1 s.

**What it did.** In four runs of five, the panel had not been told of the critical fault after 60 s, and in the fifth it took 31 s. Replies kept coming, the connection stayed open, and nothing told the panel that its list was old. Other subscribers were told. In a run at 10 MB/s, the panel read 8 million replies in a minute, and got the list only once it stopped asking.

It was also seen with 1,024 faults, and with `ack` in place of `detail`. With 768 faults the list was only late. It wasn't seen with `history`, or with a panel that has at most 1,280 requests waiting.

### For the owner to decide
1. **Should a stop that leaves words unread exit with 0?** The controller sent 200,000 pairs of `5 0xffffffffffffffff` and `5 0x0` (5.4 MB), and then `0 0x2`. SIGTERM came once its send had returned. In four runs of five, the daemon exited with 0, logged no warning, and had no `overtemperature` after a restart. A burst of 1.5 MB that flapped all 16,384 bits also lost its last line. NOTES.md names the gap ("A stop reads on for a quarter of a second"). But its rule 5 says that a clean stop keeps each fault that the controller had sent, and so does README.md.
2. **May a slow logger be dropped while it's still reading?** With 33 faults and a bit that changed 200 times a second, a logger that read 2 KB/s without pause was reset after 118 s. NOTES.md only drops one that takes nothing for a minute. One that read 10 KB/s was kept, but saw a new critical fault 39 s late, behind the "lists that are already on their way".

These named gaps can also hide a fault. They behave as NOTES.md says, and the owner's earlier answers accept them:
- A fault that came back and cleared again after the operator's list was made goes with `ack all`, as with `ack`.
- After a kill, a data file that was cut short lost a saved `overtemperature`, with only a line in the log, and its id went to `door_interlock`.
- A connection that begins with `2 0x0`, the end of `12 0x0`, removes an acknowledged fault of register 2.

### Tried, with nothing wrong
- A separate model of the list and the history: 2,400 random steps of words, chatter, `ack`, `ack all`, kills and stops, with 190,000 events.
- `ack all` with ids of 0, too high, signed and past 64 bits, with no name or an odd one, at 1,024 and 1,025 bytes, repeated, and from 50 panels at once.
- `ack all` of 16,384 faults took 0.2 s at most, and every entry reached the log, through a file or a pipe. Each of 40 kills around one left all of it or none.
- Writes that fail while over 100,000 events wait, with faults listed as `-`, and then recovery, a kill and a restart.
- A data folder that's moved and put back while in use, one behind a link, and a second daemon on it.
- A daemon that's frozen for longer than `--silence`, a controller that resets with words unread, one that floods, and the daemon as its own controller.
- Subscribers at 256 addresses, and ones that half-close or vanish with replies waiting.
- Empty, malformed and 16,384-entry maps, and very large values of `--silence`.

Power cuts weren't tried.

### What README.md called proved
All 136 claims were still proved in a scratch copy with these three slips, so README.md shouldn't call them proved:
- The history never records `controller partial` or `controller down`.
- A panel's replies are queued newest first.
- A subscriber's requests don't count when choosing the quietest one to drop.

"Only a full connection holds them back" is proved, but the bug above meets it.
