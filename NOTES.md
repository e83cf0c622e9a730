# Notes

## Open questions about the spec
SPEC.md is a brief, so these were decided here.

- **What does the protocol look like?** It's invented here, and README.md gives it. The input is the warehouse's own journal of what it sent and received.
- **Whose recovery messages are written?** Only the warehouse's, since it can't speak for the gateway. The gateway's side is brought into step by asking it for the numbers that never arrived.
- **Where does outstanding end and missing begin?** A declaration is outstanding while a resend can still deliver it, even if the gateway has said that it lacks it. It's missing when no resend can, so that a clerk has to act.
- **What if the journal has no intact copy of a number that the gateway asks for?** It may have been a declaration, so it's neither resent nor skipped. The link then stays out of step until the line is restored or a reset is agreed.

## Rules that must always hold
1. A gap filler never skips a declaration, or a number that might have been one.
2. A resent declaration has its original number and contents, and is marked as a possible duplicate.
3. Every number that the gateway is still waiting for is answered, or else we're told that it can't be.
4. An old number that arrives without the duplicate mark or an agreed reset is reported as a fault, and isn't believed.
5. A message with the wrong length or checksum is reported as a fault, and isn't believed.
6. Every declaration is on the list, and none is shown as acknowledged unless the gateway acknowledged it.
7. The journal is never overwritten.
