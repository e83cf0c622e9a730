# Notes

## Rules that must always hold
1. A gap filler never skips a declaration, or a number that might have been one.
2. A resent declaration has its original number and contents, and is marked as a possible duplicate.
3. Every number that the gateway is still waiting for is answered, or else we're told that it can't be.
4. An old number that arrives without the duplicate mark or an agreed reset is reported as a fault, and isn't believed.
5. A message with the wrong length or checksum is reported as a fault, and isn't believed.
6. Every declaration is on the list, and none is shown as acknowledged unless the gateway acknowledged it.
7. The journal is never overwritten, and `--out` never replaces a file that holds anything but recovery messages and blank lines.
8. No recovery message is written while both sides have used old numbers in the current series, and we're told why.
9. A comment never hides an intact message without a fault, unless that message comes first in it.
10. A declaration is filed again only if we named it and it's listed as missing, and then just once, with its exact contents, under a number above every other in its series so far. If a named one isn't filed, we're told why.
11. Customs' list never makes a declaration acknowledged. Neither `--confirmed` nor `--refile` changes a resend, a gap filler or a request.
12. `--housekeeping` never changes a counter or a declaration's status. Without it, only the protocol's own types are housekeeping.
13. Once a declaration is listed as acknowledged, no lines added to the journal's end change that, or get it filed again. An acknowledgement with "no intact copy" doesn't cover a declaration that's later sent afresh under its reference.
14. Nothing is written while a proposed reset is unsettled, and we're told why.

## Other rules
### Lines and numbers
- A journal begins at the start of a series. Any numbers before its first are treated as lost.
- A duplicate whose contents differ from the original's is a fault, and isn't believed.
- These count as damaged lines of the warehouse's: a line with no mark, a comment that's a fault by rule 9, a declaration that's marked `<`, and a damaged `<` line with `> LEN=` or `TYPE=DECLARATION|` in it. An acknowledgement that's marked `>` counts as one of the gateway's.
- For rule 9, white space may come between a mark and its message, and anything may come after the message. It comes first if only `#` and white space are before its mark.
- Each damaged line of the warehouse's, even a torn heartbeat or resend, may have been a declaration under its next number, even if a logon then took that number. So the number is listed as missing and isn't skipped, until a clerk restores the line or sets it aside.
- A gap filler in the journal that skips anything but housekeeping is a fault, but the other side is taken to have obeyed it. A declaration that it skipped is missing until it's acknowledged, confirmed, asked for again or filed again. Nor does a gap filler vouch for a number of the warehouse's with no intact copy, which stays missing.

### Requests
- A request or an acknowledgement counts even if earlier numbers haven't arrived.
- The gateway's request lasts through reconnections, until each number has been resent or skipped, or a reset is agreed. A number with no intact copy is neither resent nor skipped.
- A request that goes past the last number sent is a fault, and the rest of it is answered. What lies past that number is listed as missing only until the warehouse sends a fresh number.
- A gap isn't asked for twice, unless the request or its answer may have been lost: after a logon or a logout, any line that isn't believed, a resend of a later number, or the gateway asking for a number that one of the warehouse's requests had.
- No request or new filing is written while the link is logged out, or while the warehouse's next number is in doubt. It's in doubt from a damaged line of its own, or a request past its last number, until it sends a fresh number. The next is then used, even if an earlier damaged line may have had it, and that line's `?` stays on the list.

### Resets
- A proposed reset is unsettled until it's given up, or a reset is agreed.
  - **It's proposed** by a reset logon, even in a side's first message, where it's no fault. The exception is each side's first message in a journal whose first line is an intact reset logon.
  - **It can be agreed until it lapses.** It lapses if the other side sends a plain logon or a logout, or acknowledges a reference that was first declared since. It also lapses if the proposer logs on again or sends anything but 2, 3 and so on, counting on from the end of any gap filler. So it doesn't survive a lost or stray line. Messages that cross an agreed reset stay in their sender's series.
  - **It can't be given up** once the proposer has counted up to its highest number again, if that's above 1, or has sent a fresh number that its new count could have reached. Proposing again doesn't lower what it could have reached.
  - **A damaged line** of the warehouse's counts as its proposal if it shows `RESET=Y|`, or may have been the other half of the gateway's. In pairing, a damaged logon doesn't replace a proposal that its side has open, and one that shows `RESET=Y|` twice awaits no answer, since it may hold both logons. A message that's only marked wrongly isn't searched for `RESET=Y|`.
- If rules 8 and 14 both apply, the unsettled reset is the only reason given. Either is given even if nothing was asked for.

### Declarations
- A declaration that's sent again with exactly the same contents is the same declaration, under any number or series. Different contents under the same reference are a fault, and later acknowledgements of that reference are matched to neither.
- Acknowledgements are matched to declarations in the journal's order, whatever their series, and count even with `--housekeeping ACK`. One for a reference that the journal doesn't have gets its own line on the list.
- New filings are in their order on the list, which also decides who gets the last numbers. Each other named reference is left undone once, after all else and in the order named.

### Files
- In customs' list, LF or CR ends a line, and white space is Unicode's. A list that begins with UTF-16's byte order mark counts as one that can't be read.
- If `--out` is given twice, only the last counts. It won't replace a file that it can't read. `/dev/stdout`, `/dev/stderr`, `/dev/fd/1` and `/dev/fd/2` count as streams even if they lead to a file.
