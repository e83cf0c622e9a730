# Customs Link Resend Resolver

Reads a bonded warehouse's journal of its messages with a customs gateway. It lists the declarations that are acknowledged, outstanding or missing, reports faults, and writes the resends, gap fillers and requests that bring both sides back into step. It can also confirm the missing declarations that customs has, and file the rest again.

    stet build
    tmp/main examples/dropped-link.journal --out tmp/recovery

That prints:

    Counters in series 1:
      warehouse has reached 6
      gateway has reached 5, without 3

    Declarations:
      outstanding   GB-1002       series 1, number 3: not acknowledged yet
      outstanding   GB-1003       series 1, number 4: the gateway has asked for it again
      acknowledged  GB-1001       series 1, number 2

    Recovery messages:
      > LEN=62|SEQ=4|DUP=Y|TYPE=DECLARATION|REF=GB-1003|GOODS=port|LITRES=90|SUM=45aecf4e|
      > LEN=30|SEQ=5|DUP=Y|TYPE=GAPFILL|TO=6|SUM=c94e631b|
      > LEN=30|SEQ=7|TYPE=RESEND|FROM=3|TO=3|SUM=e2db3cd7|

    Left undone: none

    Faults: none

Run it once the link has logged on again. `--out` saves just the recovery messages, as journal lines. Send them before anything else, since a request or a new filing takes the warehouse's next number, and then add them to the journal. It replaces an existing file only if every line is blank, or an intact resend, gap filler or request of the warehouse's. It can also write to a stream.

| Status | Meaning |
|-|-|
| acknowledged | The gateway has acknowledged its reference. |
| confirmed | It would be missing, but its reference is on customs' list, and isn't shared. |
| outstanding | It isn't acknowledged yet, and a resend can still deliver it. |
| missing | No resend can deliver it. It may have got through earlier, so check with customs before filing it again. A `?` is a number of which the journal has no intact copy, or that a damaged line may have had. |

It exits with 0 if all is well or the recovery messages are all that's needed, 1 if there's a fault, something left undone or something missing that isn't being filed again, 2 if it can't start, and 3 if the output can't be written. It can't start if the command line is wrong, the journal or one of customs' lists can't be read, one file is given for two purposes, or `--out` holds anything that it may not replace.

## Skipping routine messages
If your link software sends routine messages of its own, such as `STATUS` polls, give `--housekeeping TYPE` for each of their types, so that declarations don't queue behind them after a drop:

    tmp/main link.journal --housekeeping STATUS --housekeeping PING --out recovery

For that run, those messages count as housekeeping. When the gateway asks for one, a gap filler skips it, along with any housekeeping next to it. A gap filler in the journal, from either side, isn't a fault for skipping one. The type has to match exactly, in case too. The option works with all the others, and never changes a counter or a declaration's status.

**Keep giving the option on later runs,** since the journal doesn't record it. Without it, the gap fillers that skipped those messages are reported as faults, even after a reset.

A declaration is never skipped, so `--housekeeping DECLARATION` changes nothing. Nor is a number skipped if a damaged line may have had it, or anything but housekeeping also used it. It's left undone, as a heartbeat's would be, and nothing is filed again behind it. Restore the damaged line, or agree a reset.

## Settling missing declarations
1. **Agree a reset** with the gateway, if the link can't be brought back into step without one. Once both logons are in the journal, whatever wasn't acknowledged is listed as missing.
2. **Check with customs.** Save the references that it has in a UTF-8 file, one on each line. If you have several lists, give `--confirmed` for each. They all count, and naming one twice changes nothing. Blank lines, white space around a reference, a byte order mark and references that the journal doesn't have are ignored.
3. **Run with both options,** giving `--refile` for each missing declaration that customs lacks. Either option also works alone.

   A reference may be listed twice: as missing, and as acknowledged with "the journal has no intact copy". It was then acknowledged before the journal's first intact copy. **Check with customs before you name one of those,** since it will be filed again.

       tmp/main link.journal --confirmed customs.txt --refile GB-3002 --refile GB-3003 --out recovery

   The list then has lines like these:

       missing       GB-3002       series 1, number 3: it's being filed again as number 2
       missing       GB-3003       series 1, number 4: it's being filed again as number 3
       confirmed     GB-3001       series 1, number 2: customs has it, but the gateway never acknowledged it

4. **Send the messages** in `recovery`, in order and before anything else. The new filings come last. Each has the declaration's exact contents, a new number and no duplicate mark.
5. **Add them to the journal.** Those declarations are then outstanding, until the gateway acknowledges them. Until you do this, another run would file them again.
6. **Remove the saved file.** `--out` won't replace one that holds a new filing, since it may be the only record of it.

On later runs, leave out `--refile`, but keep giving `--confirmed`, since the journal doesn't record what customs said.

A named reference that isn't filed gets a line under "Left undone", with the first of these reasons that applies:

| Reason | What to do |
|-|-|
| the journal has no intact copy | Check the spelling, or restore its line. |
| its reference is shared | Different declarations have it, so settle them with customs by hand. |
| it's acknowledged, outstanding or confirmed | Nothing, since only a missing one is filed again. |
| the gateway is waiting for a number that can't be answered | Restore that number's line, or agree a reset. |
| the next number isn't known, the link is logged out, or the numbers have run out | Restore the damaged line, log on or agree a reset. |

While nothing is safe to send, nothing is filed again, and that's the only reason given. Confirming still works.

## The protocol
The journal has one message on each line, in the order that the warehouse saw them: `>` for sent and `<` for received. Blank lines are ignored. So are comments, which begin with `#`, unless a `>` or `<` and an intact message come after something other than `#` and white space. A message is UTF-8, in `TAG=VALUE|` fields, and a value can't hold `|` or a line break. The fields come in this order:

| Field | Meaning |
|-|-|
| `LEN` | The number of bytes between this field's `\|` and `SUM=`. |
| `SEQ` | The message's number, of up to 18 digits. Each side counts all of its own messages from 1, and carries on after a reconnection. |
| `DUP=Y` | Only on a possible duplicate. |
| `TYPE`, and any others | The contents, which a resend repeats byte for byte. |
| `SUM` | The CRC-32 (as in zlib) of the message before `SUM=`, in 8 hex digits. |

| Type | Fields | Housekeeping | Meaning |
|-|-|-|-|
| `LOGON` | optional `RESET=Y` | yes | Connects. |
| `LOGOUT`, `HEARTBEAT` | | yes | |
| `RESEND` | `FROM`, optional `TO` | yes | Asks for those numbers again. With no `TO`, it asks for all that have been sent since. |
| `GAPFILL` | `TO` | yes | Skips its own number and all up to and including `TO`. |
| `DECLARATION` | `REF` | no | A goods declaration from the warehouse. |
| `ACK` | `REF` | only if named | The gateway has that declaration. |
| anything else | | only if named | Otherwise resent like a declaration. It isn't listed. |

A reset is agreed when one side sends a `LOGON` with `SEQ=1` and `RESET=Y`, and the other answers with the same. Both then count in a new *series*, and nothing from the old one can be resent. If either logon's line is damaged, restore it or agree another reset, since nothing is safe to send.

**Which two logons belong together** goes by one rule: a proposal is paired with the other side's next reset logon, unless it has lapsed by then. A damaged line that still shows `RESET=Y|` counts as a logon, but only two intact ones agree a reset. A proposal lapses when the link has moved on without an answer, as when the other side logs out, or acknowledges a reference that was first declared after it. NOTES.md has the finer rules.

That rule has a limit, since an answer and a new proposal look alike. A logon can be left over if its partner was lost, set aside or never sent, or is too damaged to show `RESET=Y|` or whose it was. Until it lapses, it's paired with the other side's next proposal. That can pass for an agreed reset, and the real answer is then reported as unsettled. Likewise, an answer that comes after the proposal has lapsed, or that repeats a damaged one, is taken for a new proposal.

## Getting going again
**This always works, however the logons were paired:** have both sides log out, and then agree a reset, with those four lines intact in the journal and nothing between them. Either side may propose it.

**"Nothing is safe to send until the proposed reset is agreed or given up."** A side has proposed a reset, and the journal shows no agreement. That goes for a proposal in a side's first line too, though it's no fault, unless the journal opens with an intact reset logon. The proposer gives it up by going back to its old count. A fresh number doesn't show that if its new count could have reached it, allowing one number for each of its damaged lines. Only an agreed reset then ends the hold.

Nothing is allowed for a line that's lost or set aside with `#`, or for a line of the gateway's that's so damaged that it counts as the warehouse's. The new count can then seem to jump to the old one, which ends the hold, and the wrong declaration may be resent. So while a reset is unsettled, don't set lines aside, and if any may be lost, agree a reset before you send anything.

**"Both sides have used old numbers and may be counting afresh."** The journal can't say which count the gateway means, so nothing is written for the rest of the series. If the sides did agree a reset, restore the lines of its two logons. Otherwise agree a reset now. Whatever wasn't acknowledged is then listed as missing, so settle it as above.

A fresh count can go unseen if the journal shows old numbers from only one side. They're reported as faults, but requests are still answered from the old count, which may resend the wrong declaration. So find out why an old number was used before you send anything.

**"A message follows a comment."** Nothing on that line is believed. Put back the line break before each message's `>` or `<`, or turn each lone CR into a line feed. If a note only quotes the message, move it to a line of its own with just `#` before its mark. `#` sets aside one message, so give each its own line.

## What's proved and what's tested
These are proved for any journal and any options, except where they say otherwise, and are numbered as the rules in NOTES.md are. Housekeeping includes the types named by `--housekeeping`, but never a declaration. A number is *old* if it's no higher than one that its sender has already used in the series. src/rules.stet and src/meaning.stet have the exact terms.

1. A gap filler skips a number only if the current series shows it as housekeeping, no intact declaration has used it, and no damaged line may have had it.
2. A resend has its original's number and contents, the duplicate mark, and the right length and checksum. A new request or filing takes a number above the warehouse's highest. It's only tested that no two requests share a number, and that no request or filing is written while the next number is in doubt.
3. Each number that the gateway is waiting for is resent or skipped if the journal allows it, and is otherwise left undone. No other number is. A request covers only the numbers that may have been sent before it. While a reset is unsettled or rule 8 applies, nothing is written, and you're told why. Noticing a reset whose logons are damaged is only tested.
4. An old number without the duplicate mark is a fault. It moves neither counter, and it requests, answers and acknowledges nothing. Counting starts again only where one side's reset logon follows the other's, before that proposal has lapsed.
5. Every line is read, unless it's blank or a comment that rule 9 lets pass. One with the wrong length or checksum is a fault, and isn't believed. A message is read with the number, mark, type, range and reference that its line gives. A right length and checksum always pass, but it's only tested that valid fields do.
6. Each declaration with an intact line is listed, and those with the same contents count as one.
   - It's shown as acknowledged only if the gateway acknowledged its reference before any different, intact declaration had it. Of those that share a reference, at most one is.
   - It always is if that acknowledgement came after it in the journal, was believed and wasn't a repeat. But see the first limit below.
   - A number with no intact copy is listed as missing, and so is one that a damaged line of the warehouse's may have had. Whether any other declaration is outstanding or missing is only tested.
7. At most one file is written, and only after checks that it isn't the journal or any of customs' lists, and that nothing in it would be lost. Contents pass only if each line is blank, or an intact duplicate or request of the warehouse's. Comparing files, reading the one at `--out`, telling it from a stream, and that recovery messages do pass are only tested. Another program could also replace the file after the checks.
8. Once both sides have sent an old number with no duplicate mark in the current series, nothing is written, and you're told why. A damaged line or a reset's logon doesn't count as one.
9. A comment is a fault, and isn't believed, if a `>` or `<` and an intact message come after something other than `#` and white space. Any other comment is ignored.
10. A declaration is filed again only if you named it, it's listed as missing and its reference isn't shared. So nothing on customs' list is, nor anything that rule 6 always shows as acknowledged.
    - It's filed once in a run, with its exact contents, and the list gives its new number. The list announces no other filing.
    - New filings come last. Each has a number above the warehouse's highest and every message before it, though a damaged line may have had that number.
    - Each named reference is filed or left undone, unless nothing is safe to send. It's only tested that the reason is right, and so that none is refused without cause.
11. Customs' list makes nothing acknowledged. A declaration is confirmed only if its reference is on the list and isn't shared, and no such declaration stays missing. Neither `--confirmed` nor `--refile` changes what's resent or skipped. It's only tested that they change no request, and that an outstanding declaration isn't confirmed.
12. `--housekeeping` changes neither the series nor either side's highest number. It's only tested that it leaves the gateway's gaps and each declaration's exact status as they were.
13. It's only tested that a declaration stays acknowledged, and isn't filed again, as lines are added to the journal.
14. After an intact proposal that wasn't agreed, nothing is written, and you're told why, until the proposer sends a fresh number that its new count couldn't have reached, or a reset is agreed. That leaves out each side's first line in a journal that opens with a reset's logon. It's only tested that logging out and agreeing a reset always gets the link going.

It's also proved that no index, sum, lookup or range check in the program's own code can fail.

The rules share these limits:
- **It isn't proved that the right two logons are taken as a reset.** The rule that pairs them is tested against a model, and its limit is under "The protocol". If an agreed reset is missed, acknowledgements under its new count may not be believed, so check with customs before you file anything again.
- **A damaged line is taken to have had just one number,** the next, even if it holds several messages. If that number next appears on a duplicate, the duplicate is taken to be what the line held.
- **Some damage isn't seen.** A line's `>` or `<` is outside its checksum, so a swap is seen only on a declaration or an acknowledgement. A message goes unnoticed if its mark becomes `#`, or if it's joined to a comment and is also damaged or unmarked.
- **Reading customs' list is only tested.** A line that isn't UTF-8 is passed over with no warning, and rules 10 and 11 don't cover it.

Apart from rule 7, the proofs stop at the answer that's worked out, and the text of its recovery messages. These are only tested:
- reading the options, printing the report, saving the messages, and the exit code
- asking for the gateway's gaps, the order of the messages beyond rule 10, and that neighbouring numbers share a gap filler
- the series and number on a declaration's line
- the faults for skipping what isn't housekeeping, a request that goes too far and a reused reference

The tests include slow models of a series, of resets, and of `--confirmed` and `--refile`, a simulated gateway on a link that loses messages, and large journals.

The journal is held in memory, which takes about seven times its size. Four million lines (230 MB) take about 6 seconds. Four million declarations take about as long, and 3 GB, with 60,000 of them filed again and the rest confirmed.
