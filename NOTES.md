# Notes

## Open questions
Does "however slow the disk is" cover the disk that the log is on? It's taken to mean the data folder's. If standard error is a file on a disk whose writes are slow, each entry holds the list up for that long. README.md says to use a pipe or a socket, which never does.

## What must always hold
1. Every set bit shows up as exactly one fault: the one that the register map names, or an unknown-bit fault that names its register and position.
2. A fault stays on the list until its bit has cleared and an operator has acknowledged it, in either order. Then it goes.
3. An acknowledgment counts only for the latch that the operator was shown, and never for a later one. So `ack all` covers only the faults up to the highest id on the operator's list.
4. The list has the most severe fault first, and within a severity, the one that latched first.
5. A restart or a power cut loses no latch that the daemon showed as saved, and no acknowledgment that it confirmed. A stop that exits with 0 has saved every fault whose word had reached the daemon before it.
6. No panel or logger can keep the others from seeing a fault by being slow or broken.
7. Every whole line from the controller that isn't blank is either decoded or leaves a fault, which stays until it has cleared and been acknowledged.
8. No word arrives and leaves the list at `controller=up` while a register in the map is overdue. Reconnecting never makes an overdue register look healthy.
9. A controller that never pauses can't put off saving and publishing.
10. An event is shown only once it's on disk. It then keeps its number and text through any restart or power cut, until it's too old to keep. No number is skipped or used twice.
11. The history and the latches agree, even after a crash: a change is saved with its events, or neither is. `disk=ok`, `ok ID`, `ok all N` and a clean stop's exit code vouch for both.
12. No amount of asking for history keeps a fault from the other panels, and a full history doesn't make new faults noticeably later.
13. Only the newest 100,000 events are kept, so disk and memory stay bounded, and neither one latch that chatters nor a link that keeps dropping can push the others' events out.
14. One `ack all` is never half done, in a list or after a crash: all of its acknowledgments are there, with their events, or none is.
15. However slow the disk is, a panel that's reading has a new fault within a second, with its true time, and with `disk=failing` if it isn't saved yet.
16. Whatever a subscriber asks, it gets each changed list once it has read what was already on its way. Nor do lists keep its replies from it.

## Other rules
- The controller's line protocol is fixed: registers are 0 to 255, words are 64 bits, and a connection must begin at the start of a line.
- An unknown bit is critical.
- There's no sign-in. The name that an operator gives is logged and kept in the history, and isn't checked. The control characters that an event shows as `?` are U+0000 to U+001F and U+007F to U+009F.
- When all the places are taken, the busiest address gives way.
- A fault that comes back before it's acknowledged keeps the same latch, with its id and time, and has to clear again.
- An acknowledgment outlasts a gap in the stream.
- `ack all` leaves a fault that's listed with `-` for its id, as `ack` has to. It refuses the ids that `ack` does, so a huge number can't stand for "whatever is there".
- Keeping the data folder intact is the site's job. If it's removed or cut short, ids and event numbers may be used again.
- Faults in one word latch from the lowest bit up. The order of latching doesn't depend on the clock.
- Only a word from the controller clears a bit. Losing the controller or restarting doesn't, and a cleared fault can be acknowledged meanwhile.
- What a bit does while the daemon isn't connected is never seen. A stop reads on until it has spent a quarter of a second waiting for words, or its 2 seconds are up. It has caught up if it then finds none.
- The daemon reads up to 2 MB of the stream between two saves. It falls behind a controller that sends more than that, and the list doesn't say so.
- A line counts as arriving when the daemon reads it. During a save it goes on reading, until it holds 32 KB of the stream.
- A line of only spaces is blank however long it is. A tab isn't a space, so a line of tabs latches `unreadable:line`.
- Besides the line that latches that fault, only the first unreadable or blank line on each connection is logged. The log has about the first 1,000 bytes of a line.
- Registers are judged when a word arrives. So a controller that falls silent as a whole goes from `up` straight to `down`, and no register is logged.
- A latch belongs to its bit. If the map is edited, the latch takes the new name and severity at the next start.
- Changes that arrive together are sent as one list, and a subscriber that falls behind skips to the latest, after the lists that are already on their way. The log has every latch, but drops lines if nothing reads it in time.
- A subscriber that takes nothing for a minute, while there's something to send it, is dropped. One that shuts down its sending side gets its replies, and is then closed.
- Dropping subscribers to make room is logged once, and not again until a newcomer has found a free place. An IPv6 /64 counts as one address.
- A disk that takes over half a second to save counts as failing. So does one that would keep a new fault waiting over 0.9 seconds, counting the save that was under way when it came. The daemon tries again each second, and for up to 5 seconds when it's told to stop. The stop then counts as failed, but a slow disk gets up to 20 seconds more to take what's left.
- Apart from a connection's first word, the controller's events are recorded when the header changes, so they come after the faults that were read with them. A controller that hangs up while the daemon is stopping makes no event.
- A word that clears `unreadable:line` does so before its own bits' events.
- `detail` answers as of its turn among the requests, and like the list it may show changes that aren't saved yet. `history` answers as of when its reply is sent, so it has the events of every `ack` or `ack all` that got `ok` before it, and may have later ones.
- While the disk fails, the history that was saved can still be had, and only the newest 100,000 events wait behind the save that's being tried. Older ones use up their numbers, and are too old to keep by the time that they could be shown.
- After a crash, the events of the last save are withheld, as ids are, until the disk has confirmed them. That can take until it has room for a copy of the data.
- A stop that exits with 1 because the disk didn't confirm its last save in time can still leave `stopped` in the history, if that save turns out to have worked.
