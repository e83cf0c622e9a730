# Customs Link Resend Resolver

When a bonded warehouse's link to its customs gateway drops, its duty clerks can't tell which goods declarations got through. This command reads the warehouse's record of the link, lists where each declaration stands, and writes the messages that bring both sides back into step. It can also confirm the missing declarations that customs has, and file the rest again. It sends nothing itself.

## Words used here
- The **journal** is the warehouse's record, with a line for each message that it sent or received. Each side numbers its own messages from 1.
- A line is **intact** if its message has the right length, checksum and fields. Otherwise it's **damaged**, and isn't believed. A **fault** is anything that the report finds wrong with a line.
- A **request** asks the other side to send some numbers again. The gateway's numbers that never arrived are its **gaps**.
- A **resend** repeats a message with its original number and contents, and is marked as a possible duplicate.
- **Housekeeping** is the messages that only keep the link running, such as logons, heartbeats and requests. It isn't resent. Instead, a **gap filler** tells the other side to skip those numbers.
- A **reset** is an agreement that both sides will count from 1 again. It begins a new **series** of numbers, and nothing from the earlier series can be resent.
- A number is **old** if it's no higher than one that its sender has already used in the series, even if it would fill a gap. Otherwise it's **fresh**.
- A **new filing** sends a missing declaration again under a fresh number.
- The **recovery messages** are the resends, gap fillers, requests and new filings that the warehouse should send. None are written for the gateway.

## After the link drops
Run the command once the link has logged on again, and both sides' logons are in the journal. To build it and try it on the example:

    stet build
    tmp/main examples/dropped-link.journal --out tmp/recovery

That prints:

    Counters in series 1:
      warehouse has reached 6
      gateway has reached 5, without 3

    Declarations:
      outstanding   GB-1002       series 1, number 3: not acknowledged yet
      outstanding   GB-1003       series 1, number 4: the gateway has asked for it again
      acknowledged  GB-1001       series 1, number 2

    Recovery messages:
      > LEN=62|SEQ=4|DUP=Y|TYPE=DECLARATION|REF=GB-1003|GOODS=port|LITRES=90|SUM=45aecf4e|
      > LEN=30|SEQ=5|DUP=Y|TYPE=GAPFILL|TO=6|SUM=c94e631b|
      > LEN=30|SEQ=7|TYPE=RESEND|FROM=3|TO=3|SUM=e2db3cd7|

    Left undone: none

    Faults: none

Here the gateway has asked for everything from number 4. So the warehouse resends that declaration, skips the heartbeat and the logon that followed it, and asks for the gateway's number 3, which never arrived. "Left undone" would list anything that's needed but can't safely be written.

`--out` saves just the recovery messages, as journal lines. Send them from that file before anything else, since a request or a new filing takes the warehouse's next number, and then add them to the journal. `--out` replaces an existing file only if every line is blank, or an intact resend, gap filler or request of the warehouse's. It can also write to a stream.

| Status | Meaning |
|-|-|
| acknowledged | The gateway has acknowledged its reference. |
| confirmed | It would be missing, but its reference is on a list from customs, and no different declaration shares it. |
| outstanding | It isn't acknowledged yet, and a resend can still deliver it, even if the gateway has said that it lacks it. |
| missing | No resend can deliver it. It may have got through earlier, so check with customs before filing it again. A `?` is a number of which the journal has no intact copy, or that a damaged line may have had. |

| Exit code | Meaning |
|-|-|
| 0 | All is well, or the recovery messages are all that's needed. |
| 1 | There's a fault, something is left undone, or something is missing and isn't being filed again. |
| 2 | It can't start. The command line is wrong, the journal or one of customs' lists can't be read, one file is given for two purposes, or `--out` holds something that it may not replace. |
| 3 | The output can't be written. |

## When declarations are missing
1. **Agree a reset** with the gateway, if the link can't be brought back into step without one. Once both logons are in the journal, whatever wasn't acknowledged is listed as missing.
2. **Check with customs.** Save the references that it has in a UTF-8 file, one on each line. If you have several lists, give `--confirmed` for each. They all count, and naming one twice changes nothing. Blank lines, white space around a reference, a byte order mark and references that the journal doesn't have are ignored.
3. **Run with both options,** giving `--refile` for each missing declaration that customs lacks. Either option also works alone.

       tmp/main link.journal --confirmed customs.txt --refile GB-3002 --refile GB-3003 --out recovery

   The list then has lines like these:

       missing       GB-3002       series 1, number 3: it's being filed again as number 2
       missing       GB-3003       series 1, number 4: it's being filed again as number 3
       confirmed     GB-3001       series 1, number 2: customs has it, but the gateway never acknowledged it

4. **Send the messages** in `recovery`, in order and before anything else. The new filings come last. Each has the declaration's exact contents, a new number and no duplicate mark.
5. **Add them to the journal.** Those declarations are then outstanding, until the gateway acknowledges them. Until you do this, another run would file them again.
6. **Remove the saved file.** `--out` won't replace one that holds a new filing, since it may be the only record of it.

On later runs, leave out `--refile`, but keep giving `--confirmed`, since the journal doesn't record what customs said.

A named reference that isn't filed gets a line under "Left undone", with the first of these reasons that applies:

| Reason | What to do |
|-|-|
| the journal has no intact copy | Check the spelling, or restore its line. |
| its reference is shared | Different declarations have it, so settle them with customs by hand. |
| it's acknowledged, outstanding or confirmed | Nothing, since only a missing one is filed again. |
| the gateway is waiting for a number that can't be answered | Restore that number's line, or agree a reset. |
| the next number isn't known, the link is logged out, or the numbers have run out | Restore the damaged line, log on or agree a reset. |

## When nothing is safe to send
If a side may be counting from 1 again, though no reset was agreed, a number could mean a different message to each side. The command then writes no recovery message, and gives just one of the two reasons below. Nothing is filed again, but confirming still works.

**To get going again, whatever went wrong,** have both sides log out, and then agree a reset, with those four lines intact in the journal and nothing between them. Either side may propose it. Whatever wasn't acknowledged is then listed as missing, so deal with it as above.

**"Nothing is safe to send until the proposed reset is agreed or given up."** The reset is *unsettled*: a side has proposed it, and the journal shows no agreement. If either logon's line is damaged, restore it or agree another reset. The proposer can also give it up by going back to its old count. A fresh number doesn't show that if its new count could have reached it, allowing one number for each of its damaged lines. Only an agreed reset will then do.

**"Both sides have used old numbers and may be counting afresh."** The journal can't say which count the gateway means, so nothing is written for the rest of the series. If the sides did agree a reset, restore the lines of its two logons. Otherwise agree a reset now.

## Skipping routine messages
If your link software sends routine messages of its own, such as `STATUS` polls, give `--housekeeping TYPE` for each of their types, so that declarations don't queue behind them after a drop:

    tmp/main link.journal --housekeeping STATUS --housekeeping PING --out recovery

For that run, those messages count as housekeeping. When the gateway asks for one, a gap filler skips it, along with any housekeeping next to it. A gap filler in the journal, from either side, isn't a fault for skipping one. The type has to match exactly, in case too. The option works with all the others, and never changes a counter or a declaration's status.

**Keep giving the option on later runs,** since the journal doesn't record it. Without it, the gap fillers that skipped those messages are reported as faults, even after a reset.

A declaration is never skipped, so `--housekeeping DECLARATION` changes nothing. Nor is a number skipped if a damaged line may have had it, or anything but housekeeping also used it. It's left undone, as a heartbeat's would be, and nothing is filed again behind it. Restore the damaged line, or agree a reset.

## The protocol
The journal has one message on each line, in the order that the warehouse saw them. Each line begins with a mark, which is `>` for sent and `<` for received. A message is UTF-8, in `TAG=VALUE|` fields, and a value can't hold `|` or a line break. The fields come in this order:

| Field | Meaning |
|-|-|
| `LEN` | The number of bytes between this field's `\|` and `SUM=`. |
| `SEQ` | The message's number, of up to 18 digits. Each side counts all of its own messages from 1, and carries on after a reconnection. |
| `DUP=Y` | Only on a possible duplicate. |
| `TYPE`, and any others | The contents, which a resend repeats byte for byte. |
| `SUM` | The CRC-32 (as in zlib) of the message before `SUM=`, in 8 hex digits. |

| Type | Fields | Housekeeping | Meaning |
|-|-|-|-|
| `LOGON` | optional `RESET=Y` | yes | Connects. |
| `LOGOUT` | | yes | Disconnects. |
| `HEARTBEAT` | | yes | Shows that the link is up. |
| `RESEND` | `FROM`, optional `TO` | yes | Asks for those numbers again. With no `TO`, it asks for all that have been sent since. |
| `GAPFILL` | `TO` | yes | Skips its own number and all up to and including `TO`. |
| `DECLARATION` | `REF` | no | A goods declaration from the warehouse. |
| `ACK` | `REF` | with `--housekeeping` | The gateway has that declaration. |
| anything else | | with `--housekeeping` | Isn't listed. Unless it's housekeeping, it's resent like a declaration. |

**Resets.** One side proposes a reset by sending a `LOGON` with `SEQ=1` and `RESET=Y`, and the other agrees by answering with the same. A proposal is paired with the other side's next reset logon, unless it has lapsed by then. It lapses when the link moves on without an answer, as when the other side logs out. A damaged line that still shows `RESET=Y|` counts as a logon, but only two intact ones agree a reset. NOTES.md has the finer rules.

**Comments.** Blank lines are ignored, and so are comments, which begin with `#`. You can set a message aside by putting `#` before its mark, with one message on each line. But if a mark and an intact message come after anything else in a comment, a line break may have been lost. The fault is "a message follows a comment", and nothing on that line is believed. Put back the line break before each message, or turn each lone CR into a line feed. If a note only quotes the message, set it aside on a line of its own.

## Limits
### Sending the messages
- **Send messages from `--out`, and not from the report.** The report replaces control characters, such as a tab, which spoils a message's length and checksum.
- **Run only once both logons are in the journal.** The gateway's logon alone ends a logout, so a request or a new filing could take the number of the warehouse's own logon.
- **A partly answered request isn't repeated just because the gateway has moved on.** The rest stays as a gap, and is asked for again after the next logon at the latest.
- **A declaration whose acknowledgement the gateway skipped stays outstanding until a reset.** Only then can customs' list confirm it.
- **`--out` is checked once, before the journal is read.** A file that another program puts there afterward is replaced.

### Confirming and filing again
- **Some of customs' references are passed over with no warning, so `--refile` would file them again.** That happens in UTF-16 with no byte order mark, just after a second byte order mark, and on any line that isn't UTF-8. So give each list its own `--confirmed`, and don't join them.
- **A reference that's padded with white space in the journal can't be confirmed,** since it has to match exactly, in case too.
- **A reference may be listed twice:** as missing, and as acknowledged with "the journal has no intact copy". It was then acknowledged before the journal's first intact copy. Check with customs before you name it, since it will be filed again.

### Resets
- **An answer and a new proposal look alike, so the wrong two logons may be paired.** A logon is left over if its partner was lost, set aside or never sent, or is too damaged to show `RESET=Y|` or whose it was. Until it lapses, it's paired with the other side's next proposal. That can pass for an agreed reset, and the real answer is then reported as unsettled. Likewise, an answer that comes after the proposal has lapsed, or that repeats a damaged one, is taken for a new proposal.
- **If an agreed reset is missed, acknowledgements under its new count may not be believed.** So check with customs before you file anything again.
- **The gateway's damaged proposal holds nothing up by itself.** Its line is a fault, but requests are still answered.
- **A lost line can make an unsettled reset seem given up,** and the wrong declaration may then be resent. The same goes for a line that's set aside with `#`, or a line of the gateway's that's so damaged that it counts as the warehouse's. So while a reset is unsettled, don't set lines aside, and if any may be lost, agree a reset before you send anything.
- **Old numbers from only one side hold nothing up,** though that side may be counting afresh. They're reported as faults, but requests are still answered from the old count, which may resend the wrong declaration. So find out why an old number was used before you send anything.

### The journal
- **A declaration can't have its own `LEN`, `SUM`, `SEQ` or `DUP` field, or a second `TYPE` or `REF`.** Its line counts as damaged, even with the right checksum.
- **A damaged line is taken to have had just one number,** the next, even if it holds several messages. If that number next appears on a duplicate, the duplicate is taken to be what the line held.
- **A swapped `>` or `<` is seen only on a declaration or an acknowledgement,** since the mark is outside the checksum. Anything else is believed as the other side's. A request may then take a number that's in use, a gap filler may skip one that was never sent, or a reset may be missed.
- **A comment can hide a message.** It goes unnoticed if its mark becomes `#`, or if it's joined to a comment and is also damaged or unmarked.
- **The journal is held in memory,** which takes about seven to ten times its size. Four million mixed lines (230 MB) take about 2 seconds. Four million declarations take about 6 seconds and 2.5 GB, with 60,000 of them filed again and the rest confirmed.

## What's proved
These hold for any journal and any options. They're about the journal and customs' lists as the command reads them, so the limits above still apply. The numbers in brackets are those of the rules in NOTES.md, and src/rules.stet and src/meaning.stet have the exact terms.

**Reading the journal**
- Every line is read, unless it's blank or a comment. A comment in which a marked, intact message follows other text is a fault, and isn't believed. (5, 9)
- A line with the wrong length or checksum is a fault, and isn't believed. A right length and checksum always pass that check. (5)
- A message is read with the number, duplicate mark, type, range and reference that its line gives. (5)
- An old number without the duplicate mark is a fault. It moves neither counter, and it requests, answers and acknowledges nothing. (4)
- Counting starts again only where one side's reset logon follows the other's, before that proposal has lapsed. (4)
- `--housekeeping` changes neither the series nor either side's highest number. (12)

**The recovery messages**
- A gap filler skips a number only if the current series shows it as housekeeping, no intact declaration has used it, and no damaged line may have had it. (1)
- A resend has its original's number and contents, the duplicate mark, and the right length and checksum. A new request takes a number above the warehouse's highest. (2)
- Unless nothing is safe to send, each number that the gateway is waiting for is resent or skipped if the journal allows it, and is otherwise left undone. No other number is. A request covers only the numbers that may have been sent before it. (3)
- Once both sides have sent an old number with no duplicate mark in the current series, nothing is written, and you're told why. A damaged line or a reset's logon doesn't count as one. (8)
- After an intact proposal that wasn't agreed, nothing is written, and you're told why, until the proposer sends a fresh number that its new count couldn't have reached, or a reset is agreed. That leaves out each side's first message in a journal that opens with a reset's logon. (14)

**The list of declarations**
- Each declaration with an intact line is listed, and those with the same contents count as one. (6)
- It's shown as acknowledged only if the gateway acknowledged its reference before any different, intact declaration had it. It always is if that acknowledgement came after it in the journal, was believed and wasn't a repeat. Of those that share a reference, at most one is. (6)
- A number of the warehouse's with no intact copy is listed as missing, and so is one that its damaged line may have had. (6)
- Customs' list makes nothing acknowledged. A declaration is confirmed only if its reference is on the list and isn't shared, and no such declaration stays missing. (11)

**Filing again**
- A declaration is filed again only if you named it, it's listed as missing and its reference isn't shared. So nothing that was read from customs' list is filed, nor anything that's always shown as acknowledged. (10)
- It's filed once in a run, with its exact contents, and the list gives its new number. The list announces no other filing. (10)
- New filings come last. Each has a number above the warehouse's highest and every message before it, though a damaged line may have had that number. (10)
- Each named reference is filed or left undone, unless nothing is safe to send. (10)
- Neither `--confirmed` nor `--refile` changes what's resent or skipped. (11)

**The program itself**
- At most one file is written, and only after checks that it isn't the journal or any of customs' lists, and that nothing in it would be lost. Contents pass only if each line is blank, or an intact duplicate or request of the warehouse's. (7)
- No index, sum, lookup or range check in the program's own code can fail.

## What's only tested
Apart from the checks on `--out`, the proofs stop at the answer that's worked out, and the text of its recovery messages. Only tests show that:
- The options and customs' lists are read rightly, the report is printed, the messages are saved and the exit code is right.
- The checks on `--out` compare files rightly, read the one that's there, tell it from a stream, and let recovery messages be replaced.
- A message with valid fields is accepted.
- The right two logons are paired, and a reset whose logons are damaged is noticed.
- Logging out and agreeing a reset always gets the link going.
- The gateway's gaps are asked for, no two requests share a number, and neither `--confirmed` nor `--refile` changes a request.
- No request or new filing is written while the next number is in doubt.
- The resends, gap fillers and requests are in order, and neighbouring numbers share a gap filler.
- An unacknowledged declaration is rightly shown as outstanding or missing, an outstanding one isn't confirmed, and each line has the right series and number.
- A declaration stays acknowledged, and isn't filed again, as lines are added to the journal.
- The reason for not filing a named declaration is right, so none is refused without cause.
- `--housekeeping` leaves the gateway's gaps and each declaration's exact status as they were.
- Skipping what isn't housekeeping, a request that goes too far and a reused reference are reported as faults.

## Working on the code
`stet prove --thorough` checks the proofs, and `stet test --thorough --scripts` runs the tests.

Start at src/resolve.stet, which works out the whole answer for src/main.stet. In it, `journal` reads the lines, and `reset_pairing` splits them into series. `series` follows each one, with a `counter` for each side, while `holds` watches for when nothing is safe to send. Then `declarations` makes the list, `recovery` plans the messages, and `filings` adds the new filings.

| Tests | What they cover |
|-|-|
| The .tests file beside a module | That module's rules, mostly in the shorthand of src/helpers.tests. |
| src/main.tests and src/command/ | The whole command, on a simulated machine. |
| src/series_model.tests, src/filings_model.tests | Slow models of a series, and of `--confirmed` and `--refile`. The model of pairing is in src/reset_pairing.tests. |
| src/reset_mishaps.tests | What has to hold however a reset goes wrong. |
| src/housekeeping.tests | Where `--housekeeping` meets the other rules. |
| src/link.tests | A simulated gateway, on a link that loses messages. |
| test/ | The built program, with real files, pipes and large journals. |
