# Notes

## What must always hold
1. **Nothing that the controller sends is dropped.** Every set bit shows up as exactly one fault: the one that the register map names, or an unknown-bit fault that names its register and position. Every whole line that isn't blank is either decoded or leaves a fault of its own.
2. **A fault stays on the list until it has cleared and an operator has acknowledged it,** in either order. Then it goes.
3. **An acknowledgment counts only for the latch that the operator was shown,** and never for a later one. So `ack all` covers only the faults up to the highest id on the operator's list.
4. **The list has the most severe fault first,** and within a severity, the one that latched first.
5. **A restart or a power cut loses nothing that was shown as saved:** no latch, and no acknowledgment that was confirmed. A stop that exits with 0 has saved every fault whose word had reached the daemon before it.
6. **Nothing keeps a fault from a subscriber that's reading.**
   - Other panels and loggers can't, by being slow or broken, or by any amount of asking for history. Nor does a full history make new faults noticeably later.
   - A controller that never pauses can't put off saving and publishing.
   - However slow the data folder's disk is, the subscriber has a new fault within a second, with its true time, and with `disk=failing` if it isn't saved yet.
   - Whatever the subscriber itself asks, it gets each changed list once it has read what was already on its way. Nor do lists keep its replies from it.
7. **An overdue register never looks healthy.** No word arrives and leaves the list at `controller=up` while a register in the map is overdue, and reconnecting doesn't hide one.
8. **An event is shown only once it's on disk.** It then keeps its number and text through any restart or power cut, until it's too old to keep. No number is skipped or used twice.
9. **The history and the latches agree, even after a crash.** A change is saved with its events, or neither is. One `ack all` is one such change, and no list shows it half done either. `disk=ok`, `ok ID`, `ok all N` and a clean stop's exit code vouch for both the latches and the history.
10. **Only the newest 100,000 events are kept,** so disk and memory stay bounded. Neither one latch that chatters nor a link that keeps dropping can push the others' events out.

## Other rules
These are the ones that neither SPEC.md nor README.md gives.

### Faults
- Faults in one word latch from the lowest bit up. The order of latching doesn't depend on the clock.
- Only a word from the controller clears a bit. Losing the controller or restarting doesn't, and a cleared fault can be acknowledged meanwhile.
- A latch belongs to its bit. If the map is edited, the latch takes the new name and severity at the next start.

### The controller
- What a bit does while the daemon isn't connected is never seen.
- The daemon reads up to 2 MB of the stream between two saves. It falls behind a controller that sends more than that, and the list doesn't say so.
- A line counts as arriving when the daemon reads it. During a save it goes on reading, until it holds 32 KB of the stream.
- A line of only spaces is blank however long it is. A tab isn't a space, so a line of tabs latches `unreadable:line`.
- Besides the line that latches that fault, only the first unreadable or blank line on each connection is logged. The log has about the first 1,000 bytes of a line.
- Registers are judged when a word arrives. So a controller that falls silent as a whole goes from `up` straight to `down`, and no register is logged.

### Subscribers
- Changes that arrive together are sent as one list, and a subscriber that falls behind skips to the latest. The log has every latch, but drops lines if nothing reads it in time.
- A subscriber that shuts down its sending side gets its replies, and is then closed.
- Dropping subscribers to make room is logged once, and not again until a newcomer has found a free place. An IPv6 /64 counts as one address.
- `detail` answers as of its turn among the requests, and like the list it may show changes that aren't saved yet. `history` answers as of when its reply is sent, so it has the events of every `ack` or `ack all` that got `ok` before it, and may have later ones.

### The history
- Apart from a connection's first word, the controller's events are recorded when the header changes, so they come after the faults that were read with them. A controller that hangs up while the daemon is stopping makes no event.
- A word that clears `unreadable:line` does so before its own bits' events.
- The control characters that an event shows as `?` are U+0000 to U+001F and U+007F to U+009F.

### Saving and stopping
- A disk that takes over half a second to save counts as failing. So does one that would keep a new fault waiting over 0.9 seconds, counting the save that was under way when it came. The daemon tries again each second.
- While the disk fails, the history that was saved can still be had, and only the newest 100,000 events wait behind the save that's being tried. Older ones use up their numbers, and are too old to keep by the time that they could be shown.
- After a crash, the events of the last save are withheld, as ids are, until the disk has confirmed them. That can take until it has room for a copy of the data.
- A stop reads on until it has spent a quarter of a second waiting for words, or its 2 seconds are up. It has caught up if it then finds none.
- A stop tries to save for up to 5 seconds. It then counts as failed, but a slow disk gets up to 20 seconds more to take what's left. So a stop that exits with 1 can still leave `stopped` in the history.
