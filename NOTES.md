# Notes

## Open questions
- **What does the controller speak?** The spec doesn't say. The daemon connects to it over TCP, and reads lines that each hold a register's number and its whole word. It takes three things for granted:
  - Registers run from 0 to 255. A word for any other only counts as unreadable, so its bits show no fault. Latching them too would leave the list with no limit.
  - A connection starts at the start of a line. Through a serial bridge it might not, and the end of `12 0x0` would clear register 2. Skipping the first line would lose a word from any other controller.
  - Every register keeps being sent. If just one stops, its faults keep their state, and the list still says `controller=up`.
- **How severe is an unknown bit?** It's `critical`, since nobody has said that it's harmless.
- **Who counts as an operator?** The spec has no sign-in, so anyone who can reach the port can acknowledge a fault. The name that they give is logged, and isn't checked.
- **Who gives way when all 256 places are taken?** A leaked connection can't be told from a quiet logger, so a newcomer takes a place from the address that holds the most (README.md). A quiet subscriber that joins on the leaking machine during the leak can be reset in its turn, and then has to reconnect.
- **Should a fault that comes back need a new acknowledgment?** Until it's acknowledged it keeps one latch, so an operator who saw the first time also dismisses the second, which isn't logged. The alternative is a new id each time, which would make a chattering bit hard to acknowledge.
- **Should an acknowledgment outlast a gap in the stream?** It does, so an acknowledged fault that clears and sets again while the daemon isn't connected stays acknowledged. The alternative is to ask again after every reconnection.
- **Must the daemon notice that its data was removed or cut short?** If the folder is removed while it runs, the list says `disk=ok` until the next change, and a restart begins with no latches. A log that's cut short after a kill loses its later latches with no warning. Either way ids are given out again, so a panel that kept one could acknowledge another fault. Noticing would take a second copy somewhere else.

## What must always hold
1. Every set bit shows up as exactly one fault: the one that the register map names, or an unknown-bit fault that names its register and position.
2. A fault stays on the list until its bit has cleared and an operator has acknowledged it, in either order. Then it goes.
3. An acknowledgment counts only for the latch that the operator was shown, and never for a later one.
4. The list has the most severe fault first, and within a severity, the one that latched first.
5. A restart or a power cut loses no latch that the daemon showed as saved, and no acknowledgment that it confirmed. A clean stop also keeps each fault that the controller had sent.
6. No panel or logger can keep the others from seeing a fault by being slow or broken.

## Other rules
- A bit that sets again before its fault is acknowledged keeps the same latch, with its id and time, and has to clear again.
- Faults in one word latch from the lowest bit up. The order of latching doesn't depend on the clock.
- Only a word from the controller clears a bit. Losing the controller or restarting doesn't, and a cleared fault can be acknowledged meanwhile.
- What a bit does while the daemon isn't connected is never seen. A stop reads on for a quarter of a second, and then hangs up.
- The daemon reads up to 2 MB of the stream between two saves. It falls behind a controller that sends more than that, and the list doesn't say so.
- An unreadable line from the controller is skipped and counted, and only the first on each connection is logged. A line that's cut off by a disconnect is dropped.
- Ids start again from 1 if the data folder is emptied or lost.
- A latch belongs to its bit. If the map is edited, the latch takes the new name and severity at the next start.
- Changes that arrive together are sent as one list, and a subscriber that falls behind skips to the latest, after the lists that are already on their way. The log has every latch, but drops lines if nothing reads it in time.
- A subscriber that takes nothing for a minute, while there's something to send it, is dropped. One that shuts down its sending side gets its replies, and is then closed.
- Dropping subscribers to make room is logged once, and not again until a newcomer has found a free place. An IPv6 /64 counts as one address.
- A disk that takes over half a second to save counts as failing. The daemon tries again each second, and for up to 5 seconds when it's told to stop.
