# Reviews

Bugs 1 to 5 have been fixed, and the owner has settled the questions of both reviews.

## 2027-01-07, at 27e5a9a

Three bugs were found, all in the built program.

Journals are in shorthand, with commas between lines. `> 2 DECLARATION REF=GB-1` stands for `> LEN=32|SEQ=2|TYPE=DECLARATION|REF=GB-1|SUM=3264a1cf|`. `RESET` is `LOGON` with `RESET=Y`, `dup` is `DUP=Y`, and `(damaged)` means `SUM=00000000`.

### What was tried
- 3,000 random sessions with lost messages, requests, resets and all the options, against a separately written model. The saved bytes, statuses and exit codes all agreed, and once the messages were added to the journal, nothing more was written.
- 3,000 unruly journals with numbers at the limits, and the example cut short at every byte. None panicked.
- Resets with lost, damaged and crossing logons, odd references and types, a journal given twice over, and a report read as a journal.
- `--out` through a link, to a stream, to a place that can't be written, and to a file that's piped in or replaced during the run.
- Four million lines (2.8 s, 1.8 GB), a 20 MB declaration, and half a million each of resets, damaged lines and declarations with one reference (under a second each).

### Bugs
**1. An acknowledged declaration loses that status at the next reset, and can be filed twice.**

    > 1 RESET, > 2 DECLARATION REF=GB-1, < 2 ACK REF=GB-1, > 3 RESEND FROM=1 TO=1,
    < 1 dup GAPFILL TO=1, > 4 DECLARATION REF=GB-2,
    < 1 RESET, > 1 RESET

The gateway's first logon was lost on the link, and was asked for and skipped. The first six lines rightly show GB-1 as acknowledged, with no fault. Then the gateway proposes a reset, and the warehouse agrees.

- *Right:* GB-1 stays acknowledged, since the gateway acknowledged it after it was sent. GB-2 is missing, since a reset cut it off, and there's no fault. The program says just that if the last two lines are swapped.
- *Seen:* both are "outstanding", in series 2, and "not acknowledged yet". GB-1 also has a line that says "acknowledged" and "the journal has no intact copy", which is false. Line 8 "proposes a reset that wasn't agreed", and nothing is safe to send. The same happens if the gateway's first logon is there, but damaged.
- *Then:* add `> 1 RESET, < 1 RESET`, and GB-1 is missing, because "a reset came before any acknowledgement". `--refile GB-1` writes a new filing of it, where it should say "it's acknowledged".

**2. After a damaged reset logon, agreeing another reset doesn't get the link going.** With `--refile GB-1`:

    > 1 LOGON, < 1 LOGON, > 2 DECLARATION REF=GB-1,
    > 1 RESET (damaged), < 1 RESET,
    > 1 RESET, < 1 RESET

- *Right:* the last two lines are an agreed reset, GB-1 is filed again as number 2, and nothing is left undone. README.md says "If either logon's line is damaged, restore it or agree another reset".
- *Seen:* line 7 "proposes a reset that wasn't agreed", nothing is written, and "nothing is safe to send until the proposed reset is agreed or given up". Two more such resets leave it just as stuck. It works if the gateway proposes the new reset, or if both sides log out first. It fails the same way with the sides swapped.

NOTES.md's rule on when a proposal lapses permits both 1 and 2, so the claims hold of these answers.

**3. `--out` destroys a compressed or UTF-16 journal that's piped in.**

    gzip -c examples/dropped-link.journal > link.gz
    zcat link.gz | tmp/main /dev/stdin --out link.gz

- *Right:* exit with 2 and leave the file alone, as for a plain journal. Rule 7 says that the journal is never overwritten, and NOTES.md that one which is piped in is protected.
- *Seen:* it exits with 0, and link.gz holds only the three recovery messages. The same goes for a UTF-16 journal piped through `iconv`. It takes a clerk's slip, but that's the slip which the check is for.

### For the owner to decide
Each of these was tried, and could hurt, though it looks deliberate. Those that NOTES.md has under "Decided by the owner" aren't asked again.

- **Should a line of customs' list that can't be read stop the run?** A reference is passed over with no warning if it's in Latin-1 (`GB-É`), in UTF-16 with no byte order mark, or after a second byte order mark, as when two lists are joined. `--refile` then files it, though it's on the list.
- **Should the gateway's logon alone end a logout?** After `> 3 LOGOUT, < 3 LOGOUT, < 5 LOGON`, a request is written as number 4, with exit code 0. The warehouse's own logon would take that number too. A new filing is written in the same way.
- **Should a comment that ends in a torn declaration be a fault?** Join a torn `> 3 DECLARATION` to `# note`, and go on with `> 3 LOGON, < 3 RESEND FROM=3`. Number 3 is skipped, nothing is listed for it, and it exits with 0. A last declaration whose `>` has become `#` also vanishes, with exit code 0.
- **Should a damaged line count for each message that it shows?** With declarations 3 and 4 joined on one line, and then `> 4 LOGON, < 3 RESEND FROM=3`, a gap filler skips 4, and only 3 is listed. The line is a fault.
- **Should a duplicate heartbeat vouch for a damaged declaration?** After `> 3 DECLARATION REF=GB-2 (damaged), > 3 dup HEARTBEAT, > 4 HEARTBEAT, < 3 RESEND FROM=3`, number 3 is skipped, and isn't listed. The line is a fault.
- **Should the gateway's damaged proposal hold up resends?** After `< 3 RESEND FROM=2, < 1 RESET (damaged)`, number 2 is resent, though README.md says that nothing is safe to send if either logon is damaged.
- **Should `--out` protect more?** `cat customs.txt | tmp/main link.journal --confirmed /dev/stdin --out customs.txt` replaces customs' list. A journal that's put at `--out` while the input is being read is replaced too.

## 2027-01-07, second review, at cc185c3

Two more bugs were found in the built program, and bug 1 above is wider than it says. The shorthand is as above, and the numbering carries on.

### What was tried
- 5,000 sessions with a simulated gateway on a link with delay in both directions, so that requests, resends and either side's resets cross. No line was damaged, and nothing was lost during a reset. In 4,999, the right declarations were acknowledged, the link got back into step, and after `--confirmed` and `--refile`, customs had each declaration exactly once. The other one stopped at the second question below.
- By hand: resets that are left unsettled, repeated or in a side's first line, lost answers to requests, a duplicate that follows a gap filler, and declarations whose fields resemble the protocol's.
- The options in other orders and spellings, with values that look like options, and with names that aren't UTF-8. Process substitution for all three files, and output that's full, closed or appended to. Nothing was wrong.
- A 2.2 GB journal (7 s). 300,000 each of descending duplicates, widely spaced numbers, gaps, overlapping requests and messages that cross a reset, a comment with a million false starts, and 30,000 new filings (under a second each).

### Bugs
**4. One damaged heartbeat ends the hold on an unsettled reset, and the wrong declaration is resent.**

    > 1 LOGON, < 1 LOGON, > 2 DECLARATION REF=GB-1, > 3 HEARTBEAT,
    > 1 RESET, < 1 RESET (damaged),
    > 2 DECLARATION REF=GB-2, > 3 HEARTBEAT (damaged), > 4 HEARTBEAT,
    < 2 RESEND FROM=2 TO=2

Both sides are counting afresh, so the gateway wants GB-2.

- *Right:* nothing is written, and "nothing is safe to send". README.md says so where either logon is damaged, and NOTES.md that a side which has counted up to its highest number again can't go back. The program does just that if line 8 is intact, and damage shouldn't make it surer.
- *Seen:* GB-1 is resent as number 2, with "Left undone: none". Customs would get GB-1 in place of GB-2, perhaps for a second time. The four faults are reported, and GB-2 is listed as missing. `--refile GB-2` also writes a new filing.
- *Also seen* if the gateway's logon was lost, or line 8 is set aside with `#`. And with both logons intact, if lines 5 and 6 are `< 1 RESET, < 3 HEARTBEAT, > 1 RESET` and the request is number 4. Of that case, the owner has decided that "nothing is then written until another reset is agreed".

README.md warns of a wrong resend where a fresh count goes unseen. Here the reset is in the journal, and is reported.

**5. A proposed reset holds nothing up if it's that side's first line in the journal.**

    > 1 LOGON, > 2 DECLARATION REF=GB-1, < 1 RESET, < 2 RESEND FROM=2
    < 500 HEARTBEAT, > 1 RESET

These are two journals. In the first, the gateway answers a plain logon by proposing a reset. The second was begun just before the warehouse proposed one.

- *Right:* nothing is written, and we're told that the reset is unsettled. README.md's rule 3 says so, and neither proposer has an old count in the journal to go back to. `> 1 LOGON, < 1 LOGON, < 3 HEARTBEAT, > 1 RESET` gets that answer.
- *Seen:* the first resends GB-1 from the old count. The second writes `> 2 RESEND FROM=1 TO=499`, which asks under the new count for numbers of the old. Both exit with 0, and neither mentions the reset.

**Bug 1 needs no lost or damaged logon,** though README.md's first limit says that it does.

    < 1 RESET, < 1 RESET, > 1 RESET, > 1 RESET,
    > 2 DECLARATION REF=GB-1, < 2 ACK REF=GB-1, < 1 RESET, > 1 RESET

The gateway repeats its proposal, and the warehouse answers both. `< 1 LOGON, > 1 RESET` in place of the first four lines has the same effect, and has no fault until the last line.

- *Right:* GB-1 stays acknowledged, and the last two lines are an agreed reset.
- *Seen:* GB-1 is outstanding, with a second line that says "the journal has no intact copy", and nothing is safe to send. With the sides' logons swapped, GB-1 stays acknowledged, but the link is as stuck.

### For the owner to decide
Each of these was tried, and could hurt, though it looks deliberate. The first review's questions aren't asked again.

- **Should two `--confirmed` lists be joined, or refused?** Only the last is read, with no warning, though `--refile` and `--housekeeping` add up. With `--confirmed monday --confirmed tuesday --refile GB-1`, GB-1 is filed again though it's on Monday's list, and it exits with 0.
- **Should a proposer that had sent only its logon be taken to go back?** After `> 1 LOGON, < 1 LOGON, > 1 RESET, > 2 DECLARATION REF=GB-1, < 3 HEARTBEAT`, the proposal is still open, but a request for the gateway's old number 2 is written. After `> 1 LOGON, < 1 LOGON, > 2 DECLARATION REF=GB-1, < 1 RESET, < 2 RESEND FROM=2`, GB-1 is resent from the old count. The reset's line is a fault.
- **Should a gap be asked for again once the gateway has moved on?** After `< 4 HEARTBEAT, > 4 RESEND FROM=2 TO=3, < 2 dup ACK REF=GB-1, < 5 HEARTBEAT, < 6 HEARTBEAT`, the resend of 3 has probably been lost. The counter says "without 3", but nothing is written or left undone, and it exits with 0. If 3 was an acknowledgement, its declaration stays outstanding until a logon.
- **Should a declaration stay outstanding if the gateway may have skipped its acknowledgement?** After `> 2 DECLARATION REF=GB-1, < 3 HEARTBEAT, > 3 RESEND FROM=2 TO=2, < 2 dup GAPFILL TO=2`, nothing more will come. There's no fault, and customs' list can't confirm it until a reset.
- **Should a padded reference match customs' list?** With `REF=GB-1 |`, the same padded reference on the list doesn't confirm it. It's shown as missing, the report doesn't show the space, and `--refile 'GB-1 '` files it again.
- **May a declaration have its own `LEN`, `SUM` or second `TYPE` field?** `GOODS=pipe|LEN=6m|`, `SUM=120|` and `TYPE=spirit|` each make a line with the right checksum a damaged one, which can't be resent or restored. README.md allows "any others", and neither it nor NOTES.md reserves those tags.
- **Should the report say when it has changed a recovery message?** A tab in a declaration is shown as U+FFFD, so the printed resend has the wrong length and checksum. Only NOTES.md says to send from `--out`.
