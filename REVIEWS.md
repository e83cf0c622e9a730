# Reviews

## 2027-01-07, at 27e5a9a

Three bugs were found, all in the built program.

Journals are in shorthand, with commas between lines. `> 2 DECLARATION REF=GB-1` stands for `> LEN=32|SEQ=2|TYPE=DECLARATION|REF=GB-1|SUM=3264a1cf|`. `RESET` is `LOGON` with `RESET=Y`, `dup` is `DUP=Y`, and `(damaged)` means `SUM=00000000`.

### What was tried
- 3,000 random sessions with lost messages, requests, resets and all the options, against a separately written model. The saved bytes, statuses and exit codes all agreed, and once the messages were added to the journal, nothing more was written.
- 3,000 unruly journals with numbers at the limits, and the example cut short at every byte. None panicked.
- Resets with lost, damaged and crossing logons, odd references and types, a journal given twice over, and a report read as a journal.
- `--out` through a link, to a stream, to a place that can't be written, and to a file that's piped in or replaced during the run.
- Four million lines (2.8 s, 1.8 GB), a 20 MB declaration, and half a million each of resets, damaged lines and declarations with one reference (under a second each).

### Bugs
**1. An acknowledged declaration loses that status at the next reset, and can be filed twice.**

    > 1 RESET, > 2 DECLARATION REF=GB-1, < 2 ACK REF=GB-1, > 3 RESEND FROM=1 TO=1,
    < 1 dup GAPFILL TO=1, > 4 DECLARATION REF=GB-2,
    < 1 RESET, > 1 RESET

The gateway's first logon was lost on the link, and was asked for and skipped. The first six lines rightly show GB-1 as acknowledged, with no fault. Then the gateway proposes a reset, and the warehouse agrees.

- *Right:* GB-1 stays acknowledged, since the gateway acknowledged it after it was sent. GB-2 is missing, since a reset cut it off, and there's no fault. The program says just that if the last two lines are swapped.
- *Seen:* both are "outstanding", in series 2, and "not acknowledged yet". GB-1 also has a line that says "acknowledged" and "the journal has no intact copy", which is false. Line 8 "proposes a reset that wasn't agreed", and nothing is safe to send. The same happens if the gateway's first logon is there, but damaged.
- *Then:* add `> 1 RESET, < 1 RESET`, and GB-1 is missing, because "a reset came before any acknowledgement". `--refile GB-1` writes a new filing of it, where it should say "it's acknowledged".

**2. After a damaged reset logon, agreeing another reset doesn't get the link going.** With `--refile GB-1`:

    > 1 LOGON, < 1 LOGON, > 2 DECLARATION REF=GB-1,
    > 1 RESET (damaged), < 1 RESET,
    > 1 RESET, < 1 RESET

- *Right:* the last two lines are an agreed reset, GB-1 is filed again as number 2, and nothing is left undone. README.md says "If either logon's line is damaged, restore it or agree another reset".
- *Seen:* line 7 "proposes a reset that wasn't agreed", nothing is written, and "nothing is safe to send until the proposed reset is agreed or given up". Two more such resets leave it just as stuck. It works if the gateway proposes the new reset, or if both sides log out first. It fails the same way with the sides swapped.

NOTES.md's rule on when a proposal lapses permits both 1 and 2, so the claims hold of these answers.

**3. `--out` destroys a compressed or UTF-16 journal that's piped in.**

    gzip -c examples/dropped-link.journal > link.gz
    zcat link.gz | tmp/main /dev/stdin --out link.gz

- *Right:* exit with 2 and leave the file alone, as for a plain journal. Rule 7 says that the journal is never overwritten, and NOTES.md that one which is piped in is protected.
- *Seen:* it exits with 0, and link.gz holds only the three recovery messages. The same goes for a UTF-16 journal piped through `iconv`. It takes a clerk's slip, but that's the slip which the check is for.

### For the owner to decide
Each of these was tried, and could hurt, though it looks deliberate. Those that NOTES.md has under "Decided by the owner" aren't asked again.

- **Should a line of customs' list that can't be read stop the run?** A reference is passed over with no warning if it's in Latin-1 (`GB-É`), in UTF-16 with no byte order mark, or after a second byte order mark, as when two lists are joined. `--refile` then files it, though it's on the list.
- **Should the gateway's logon alone end a logout?** After `> 3 LOGOUT, < 3 LOGOUT, < 5 LOGON`, a request is written as number 4, with exit code 0. The warehouse's own logon would take that number too. A new filing is written in the same way.
- **Should a comment that ends in a torn declaration be a fault?** Join a torn `> 3 DECLARATION` to `# note`, and go on with `> 3 LOGON, < 3 RESEND FROM=3`. Number 3 is skipped, nothing is listed for it, and it exits with 0. A last declaration whose `>` has become `#` also vanishes, with exit code 0.
- **Should a damaged line count for each message that it shows?** With declarations 3 and 4 joined on one line, and then `> 4 LOGON, < 3 RESEND FROM=3`, a gap filler skips 4, and only 3 is listed. The line is a fault.
- **Should a duplicate heartbeat vouch for a damaged declaration?** After `> 3 DECLARATION REF=GB-2 (damaged), > 3 dup HEARTBEAT, > 4 HEARTBEAT, < 3 RESEND FROM=3`, number 3 is skipped, and isn't listed. The line is a fault.
- **Should the gateway's damaged proposal hold up resends?** After `< 3 RESEND FROM=2, < 1 RESET (damaged)`, number 2 is resent, though README.md says that nothing is safe to send if either logon is damaged.
- **Should `--out` protect more?** `cat customs.txt | tmp/main link.journal --confirmed /dev/stdin --out customs.txt` replaces customs' list. A journal that's put at `--out` while the input is being read is replaced too.
