# Notes

## Open questions
- **What does the controller speak?** The spec doesn't say. The daemon connects to it over TCP, and reads lines that each hold a register's number and its whole word.
- **How severe is an unknown bit?** It's `critical`, since nobody has said that it's harmless.
- **Who counts as an operator?** The spec has no sign-in, so anyone who can reach the port can acknowledge a fault. The name that they give is logged, and isn't checked.

## What must always hold
1. Every set bit shows up as exactly one fault: the one that the register map names, or an unknown-bit fault that names its register and position.
2. A fault stays on the list until its bit has cleared and an operator has acknowledged it, in either order. Then it goes.
3. An acknowledgment counts only for the latch that the operator was shown, and never for a later one.
4. The list has the most severe fault first, and within a severity, the one that latched first.
5. A restart or a power cut loses no latch that the daemon showed as saved, and no acknowledgment that it confirmed.
6. No panel or logger can keep the others from seeing a fault by being slow or broken.
