# Notes

## Rules that must always hold
1. A gap filler never skips a declaration, or a number that might have been one.
2. A resent declaration has its original number and contents, and is marked as a possible duplicate.
3. Every number that the gateway is still waiting for is answered, or else we're told that it can't be.
4. An old number that arrives without the duplicate mark or an agreed reset is reported as a fault, and isn't believed.
5. A message with the wrong length or checksum is reported as a fault, and isn't believed.
6. Every declaration is on the list, and none is shown as acknowledged unless the gateway acknowledged it.
7. The journal is never overwritten, and `--out` never replaces a file that holds anything but recovery messages and blank lines.
8. No recovery message is written while both sides have used old numbers in the current series, and we're told why.
9. A comment never hides an intact message without a fault, unless that message comes first in it.
10. A declaration is filed again only if we named it and it's listed as missing, and then just once, with its exact contents, under a number above every other in its series so far. If a named one isn't filed, we're told why.
11. Customs' list never makes a declaration acknowledged. Neither `--confirmed` nor `--refile` changes a resend, a gap filler or a request.
12. `--housekeeping` never changes a counter or a declaration's status. Without it, only the protocol's own types are housekeeping.
13. Once a declaration is listed as acknowledged, no lines added to the journal's end change that, or get it filed again. An acknowledgement with "no intact copy" doesn't cover a declaration that's later sent afresh under its reference.
14. Nothing is written while a proposed reset is unsettled, and we're told why.

## Other rules
- A journal begins at the start of a series. Any numbers before its first are treated as lost.
- A number is old if it's no higher than one that its sender has already used, even if it would fill a gap.
- A duplicate whose contents differ from the original's is a fault, and isn't believed.
- A request or an acknowledgement counts even if earlier numbers haven't arrived.
- The gateway's request lasts through reconnections, until each number has been resent or skipped, or a reset is agreed. One that goes past the last number sent is a fault, and the rest of it is answered.
- A gap isn't asked for twice, unless the request or its answer may have been lost: after a logon or a logout, any line that isn't believed, a resend of a later number, or the gateway asking for a number that one of the warehouse's requests had.
- No new request is written while the link is logged out, or while the warehouse's next number is in doubt. It's in doubt from a damaged line of its own, or a request past its last number, until it sends a fresh number.
- A line with neither `>` nor `<` counts as a damaged line of the warehouse's. So does a damaged `<` line with `> LEN=` or `TYPE=DECLARATION|` in it, since a line break may have been lost.
- A comment that's a fault by rule 9 counts as a line with no mark does, and nothing in it is believed. A message in a comment is intact if it follows a `>` or `<` and any white space, has the right length and checksum, and has valid fields. Anything may come after it.
- A declaration that's marked `<` counts as a damaged line of the warehouse's, and an acknowledgement that's marked `>` as one of the gateway's.
- A proposed reset lapses if the other side sends a plain logon or a logout, or acknowledges a reference that was first declared since. It also lapses if the proposer logs on again or sends anything but 2, 3 and so on, counting on from the end of any gap filler. Messages that cross an agreed reset stay in their sender's series.
- A damaged line that shows `RESET=Y|` is paired as its side's logon, but doesn't replace a proposal that its side has open. One that shows it twice proposes nothing, since it may hold both logons.
- A journal whose first line is a damaged reset logon doesn't open with a reset, so the other side's reset logon holds everything up.
- Acknowledgements are matched to declarations in the journal's order, whatever their series.
- After a reset that wasn't agreed, nothing is written until the proposer goes back to its old count or a reset is agreed. A side can't go back once it has counted up to its highest number again, if that's above 1, or has sent a fresh number that its new count could have reached. Proposing again doesn't lower what it could have reached.
- A damaged line of the warehouse's counts as its own such reset if the line shows `RESET=Y|`, or may have been the other half of the gateway's. A declaration that's only marked wrongly isn't searched for `RESET=Y|`, since its checksum shows that it's no logon.
- For rule 8, a side has used an old number if it sent one in an intact message with no duplicate mark, other than a logon with `RESET=Y`. We're told even if nothing was asked for. While a reset is unsettled, that's the only reason given.
- A gap filler in the journal that skips anything but housekeeping is a fault, but the other side is taken to have obeyed it. A declaration that it skipped is missing until it's acknowledged, confirmed, asked for again or filed again.
- With `--housekeeping ACK`, the gateway's gap filler isn't a fault for skipping an acknowledgement. The acknowledgement counts just as it would without the option.
- The warehouse's own gap filler doesn't vouch for a number with no intact copy, which stays on the list as missing.
- A declaration that's filed again with exactly the same contents is the same declaration, under any number or series. Different contents under the same reference are a fault, and later acknowledgements of that reference are matched to neither.
- An acknowledgement of a reference that the journal doesn't have gets its own line on the list.
- Customs' list confirms only a missing declaration whose reference isn't shared. The journal's reference has to match exactly, in case too, so one with white space around it can't be confirmed.
- If `--out` is given twice, only the last counts.
- In customs' list, LF or CR ends a line, and white space is Unicode's. A line that isn't UTF-8 is ignored, but a list with UTF-16's byte order mark counts as one that can't be read.
- New filings come after all other recovery messages, in their order on the list, which also decides who gets the last numbers. Each other named reference is left undone once, after all else and in the order named, with the first reason that applies.
- While a reset is unsettled or rule 8 applies, nothing is filed again, and that one reason stands for every named reference. Confirming still works.
- `--out` won't replace a file that it can't read. `/dev/stdout`, `/dev/stderr`, `/dev/fd/1` and `/dev/fd/2` count as streams even if they lead to a file.
- The report replaces control characters, so send the messages from `--out`, which has their exact bytes.

### Decided by the owner
- The protocol is the one that README.md gives, and doesn't change. The input is the warehouse's own journal of what it sent and received.
- Only the warehouse's recovery messages are written, since it can't speak for the gateway. The gateway's side is brought into step by asking it for the numbers that never arrived.
- A declaration is outstanding while a resend can still deliver it, even if the gateway has said that it lacks it. It's missing when no resend can, so that a clerk has to act, unless customs' list confirms it.
- A number that the gateway asks for, and that has no intact copy, is neither resent nor skipped. The link then stays out of step until the line is restored or a reset is agreed.
- A stray line may hold up the link. Each damaged line of the warehouse's, even a torn heartbeat or resend, may have been a declaration under its next number, even if a logon then took that number. So the number is listed as missing and isn't skipped, until a clerk restores the line or sets it aside with `#`.
- A message doesn't name its sender inside its checksum, so housekeeping whose `>` and `<` are swapped is believed as the other side's, with no fault. A request may then take a number that's in use, a gap filler may skip one that was never sent, or a reset may be missed.
- Old numbers from only one side are faults, but hold nothing up. Requests are still answered from the originals, even though that side may be counting afresh.
- A proposed reset doesn't survive a lost or stray line. If the proposer's next number isn't the one expected, the proposal lapses, and the other side's agreement is a fault. Nothing is then written until another reset is agreed.
- A request past the last number is a fault, and is listed as missing only until the warehouse sends a fresh number. After that, those numbers are trusted.
- A message with no mark stays unnoticed in a comment, so rule 9 covers only one that still has its mark.
- Once the warehouse has sent a fresh number, a new filing takes the next, as a request does, even if an earlier damaged line may have had it. The `?` stays on the list.
- A named declaration that's listed as missing is filed again, even if its reference was acknowledged before the journal's first intact copy.
- `--housekeeping DECLARATION` is accepted and changes nothing. A message of a named type whose number can't be skipped is left undone, and isn't resent.
- The questions in REVIEWS.md's two reviews of 2027-01-07 are settled as the program behaves. So the gateway's damaged proposal holds nothing up by itself, and `--out` is checked once, before the journal is read.
